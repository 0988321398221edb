import file_details
import server/scenarios { CommandResult, read_file, run_command, write_file }

type LayoutUse = encode | decode

// Sends or receives 7400, if the layout is `battery_layout(5500)`.
fn use_layout(command: LayoutUse, path: Str) -> CommandResult {
  write_file("input", if command is :encode { "battery_mv\n7400\n" } else { "76c0\n" })
  run_command("{command.name} {path} input")
}

type HandEdit =
  | frame_bits
  | cycle
  | name
  | width
  | low
  | high
  | offset
  | period
  | phase
  | coded_from
  | order

type Step = Int where 1 <= it <= 3

// A layout with room to stay valid after any one edit.
fn roomy_layout(hand_edit: HandEdit?, step: Step) -> Layout {
  reading = Reading { name: "a", width: 8, interval: 99, low: 0, high: 9 }
  var slot = layouts.Slot { reading, offset: 4, period: 4, phase: 0 }
  other = layouts.Slot { ..slot, reading: Reading { ..reading, name: "b" }, offset: 16 }
  var frame_bits = 24, cycle = 8
  match hand_edit {
    none => {}
    some(:frame_bits) => frame_bits += step
    some(:cycle) => cycle += step
    some(:name) => slot.reading.name = "a{step}"
    some(:width) => slot.reading.width += step
    some(:low) => slot.reading.low += step
    some(:high) => slot.reading.high += step
    some(:offset) => slot.offset += step
    some(:period) => slot.period += step
    some(:phase) => slot.phase += step
    some(:coded_from) => slot.coded_from = -step
    some(:order) => return Layout.checked(frame_bits, cycle, [other, slot])
  }

  Layout.checked(frame_bits, cycle, [slot, other])
}

fn make_link(at: Path, target: Path) {
  scenarios.main_host().edit_disk(disk => {
    with Fs, Disk, FileInfo, FileControl = edit disk { file_details.make_symlink(target, at) }
  })
}

type SavedTable = missing | matching | stale | dangling

// Returns the refusal that this table calls for, if it belongs to `battery_layout(5500)`.
fn put_table(path: Path, saved_table: SavedTable) -> CommandResult? {
  match saved_table {
    :missing => {}
    :matching => write_file("{path}", battery_table(5500).replace("\n", "\r\n"))
    :stale => {
      write_file("{path}", battery_table(5000))
      return stale_table("{path}")
    }
    :dangling => {
      make_link(path, "nowhere")
      return refusal("{path}: no such file or folder")
    }
  }

  none
}

test "an edited layout is refused while the ground's table would read 7400 as 6900" with scenarios {
  command = each(LayoutUse.all)
  with_tool(() => {
    write_file("out/layout.json", battery_layout(5500))
    write_file("out/layout.c", battery_table(5000))
    expect use_layout(command, "out/layout.json") == stale_table("out/layout.c")
  })
}

test "any edit that the ground has to know of is refused, until the table is written again" (
  step: Step,
) with scenarios {
  edited = roomy_layout(each(HandEdit.all), step)
  values = samples.generate(edited)
  hex = frames.to_hex(frames.encode_all(edited, values))
  with_tool(() => {
    write_file("log.csv", samples.to_csv(edited, values))
    write_file("pass.hex", hex)
    write_file("f.json", layout_text.to_json(roomy_layout(none, step)))
    write_file("f.c", run_command("table f.json").stdout)

    write_file("f.json", layout_text.to_json(edited))
    expect run_command("encode f.json log.csv") == stale_table("f.c")
    expect run_command("decode f.json pass.hex") == stale_table("f.c")

    write_file("f.c", run_command("table f.json").stdout)
    expect run_command("encode f.json log.csv") == CommandResult { stdout: hex }
    expect run_command("decode f.json pass.hex").exit_code == 0
  })
}

test "a saved table may end any of its lines in CRLF" (has_cr: [Bool; 11]) with scenarios {
  var text = ""
  for i, line in battery_table(5500).lines() {
    text.add(line + if has_cr[i] { "\r\n" } else { "\n" })
  }

  with_tool(() => {
    write_file("f.json", battery_layout(5500))
    write_file("f.c", text)
    expect use_layout(:encode, "f.json") == CommandResult { stdout: "76c0\n" }
    expect use_layout(:decode, "f.json")
      == CommandResult { stdout: "line,turn,reading,value\n1,0,battery_mv,7400\n" }
  })
}

test "a saved table that differs in any other way is refused" with scenarios {
  command = each(LayoutUse.all)
  good = battery_table(5500)
  texts: List<List<u8>> = [
    [],
    good.trim_end().bytes,
    concat([good, "\n"]),
    concat([good, [0xff]]),
    concat(["\u{feff}", good]),
    good.bytes.replace("\n", "\r"),
    good.bytes.replace("\n", "\r\r\n"),
    good.bytes.replace("Don't edit", "Edit"),
  ]

  with_tool(() => {
    write_file("f.json", battery_layout(5500))
    for text in texts {
      write_file("f.c", text)
      expect use_layout(command, "f.json") == stale_table("f.c")
    }
  })
}

test "a saved table that can't be read is refused, but doesn't stop table" with scenarios {
  command = each(LayoutUse.all)
  with_tool(() => {
    write_file("folder.c/x", "")
    write_file("locked.c", battery_table(5500))
    scenarios.main_host().edit_disk(disk => { disk.denied = ["locked.c"] })
    for (name, reason) in [("folder", "it's a folder"), ("locked", "access is denied")] {
      write_file("{name}.json", battery_layout(5500))
      expect use_layout(command, "{name}.json") == refusal("{name}.c: {reason}")
      expect run_command("table {name}.json") == CommandResult { stdout: battery_table(5500) }
    }
  })
}

test "a fault in the layout is reported before its saved table" with scenarios {
  command = each(LayoutUse.all)
  with_tool(() => {
    write_file("f.json", battery_layout(5500).replace(`"offset": 0`, `"offset": 5`))
    write_file("f.c", battery_table(5500))
    expect use_layout(command, "f.json")
      == refusal("f.json: battery_mv lies on the counter or past the frame's end")
  })
}

test "the saved table has .c in place of just the final .json" with scenarios {
  stem = each("a", "out/a", "/tmp/a", "a.v2", "a.json", "a.json/b", "a.", ".a", "", "out/")
  with_tool(() => {
    write_file("layout.c", "")
    write_file("{stem}.json", battery_layout(5500))
    expect use_layout(:encode, "{stem}.json") == CommandResult { stdout: "76c0\n" }
    write_file("{stem}.c", "")
    expect use_layout(:encode, "{stem}.json") == stale_table("{stem}.c")
  })
}

test "a layout whose name doesn't end in .json has no saved table" with scenarios {
  name = each("a", "a.txt", "a.JSON", "a.json.bak", "ajson")
  with_tool(() => {
    write_file(name, battery_layout(5500))
    for stem in ["a", "a.json", name] { write_file("{stem}.c", "") }
    expect use_layout(:encode, name) == CommandResult { stdout: "76c0\n" }
  })
}

test "a link doesn't let an edited layout send 20 for the ground to read as -10" with scenarios {
  with_tool(() => {
    write_file("readings.csv", header + "temp,8,1,-40,125,\n")
    expect run_command("plan readings.csv --frame-bits 16 --out out").exit_code == 0
    make_link("current.json", "out/layout.json")
    write_file("log.csv", "temp\n20\n")
    expect run_command("encode current.json log.csv") == CommandResult { stdout: "3c00\n" }

    write_file("out/layout.json", saved("layout.json").replace("-40", "-10"))
    expect run_command("encode out/layout.json log.csv") == stale_table("out/layout.c")
    expect run_command("encode current.json log.csv") == stale_table("/here/out/layout.c")
  })
}

test "through links, a layout is used just if the tables at both ends allow it" with scenarios {
  (near, far) = (each(SavedTable.all), each(SavedTable.all))
  link: Path = if each(true, false) { "current.json" } else { "current" }
  target: Path = if each(true, false) { "/here/g/v2.json" } else { "/here/g/v2" }
  with_tool(() => {
    write_file("{target}", battery_layout(5500))
    write_file("links/between.c", battery_table(5000))  // A link on the way has no saved table.
    make_link("links/between.json", "../last.json")
    make_link("last.json", target)
    make_link(link, "links/between.json")

    refusals = [
      (link, put_table("current.c", near)),
      (target, put_table("/here/g/v2.c", far)),
    ].filter_map(((path, outcome)) => if "{path}".ends_with(".json") { outcome } else { none })

    write_file("readings.csv", header + "battery_mv,12,1,5500,8600,\n")
    outcomes = LayoutUse.all.map(command => use_layout(command, "{link}"))
      + [run_command("revise {link} readings.csv --out out")]
    for outcome in outcomes {
      expect if refusals.is_empty() { outcome.exit_code == 0 } else { outcome == refusals[0] }
    }

    expect (read_file("out/layout.json") is not none) == refusals.is_empty()
    expect run_command("table {link}") == CommandResult { stdout: battery_table(5500) }
  })
}
