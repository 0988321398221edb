import server/scenarios { CommandResult, read_file, run_command, write_file }

const amp_and_temp = "amp,6,2,-30,30,\ntemp,6,2,-20,40,\n"

fn a_b_and_c() -> Layout {
  old_readings = readings.parse(header + "a,3,4,0,6,\nb,3,4,0,6,\nc,3,4,0,6,\n")
  Layout.checked(8, 4, [
    layouts.Slot { reading: old_readings[0], offset: 2, period: 2, phase: 0 },
    layouts.Slot { reading: old_readings[1], offset: 2, period: 4, phase: 1 },
    layouts.Slot { reading: old_readings[2], offset: 5, period: 4, phase: 0 },
  ])
}

test "a dropped reading's place carries ones, and can't be used until it's reclaimed"
    with scenarios {
  in_orbit(dose_for_amp, () => {
    write_file("log.csv", "mode,volt,dose,temp\n1,37,9,-30\n2,38,10,15\n5,61,11,20\n")
    expect run_command(revise_command)
      == changes("mode,kept volt,kept dose,added temp,kept amp,dropped")
    expect run_command("encode out/layout.json log.csv")
      == CommandResult { stdout: "197f\na8ca\n5fff\n" }

    write_file("colder.csv", dose_for_amp.replace("-20,40", "-40,20"))
    expect run_command("revise out/layout.json colder.csv --out c")
      == refusal("colder.csv: found too little room for the readings that need places: temp")
    expect read_file("c/layout.json") is none

    expect run_command("revise out/layout.json colder.csv --out c --reclaim")
      == changes("mode,kept volt,kept dose,kept temp,moved")
    expect run_command("encode c/layout.json log.csv")
      == CommandResult { stdout: "194a\nafca\n5ffc\n" }
  })
}

test "a new group takes the turns of its first member" with scenarios {
  new_list = header + "mode,3,1,0,5,\ntemp,6,2,-20,40,cell\nvolt,6,2,0,60,cell\namp,6,9,-30,30,\n"
  in_orbit(new_list, () => {
    expect run_command(revise_command) == changes("mode,kept temp,kept volt,moved amp,kept")
    write_file("log.csv", "mode,temp,volt,amp\n3,0,37,-5\n4,21,36,7\n")
    expect run_command("encode out/layout.json log.csv") == CommandResult { stdout: "3fd9\nca64\n" }
  })
}

test "a shorter interval only moves a reading whose turns don't meet it" with scenarios {
  with_tool(() => {
    write_file("a/layout.json", layout_text.to_json(a_b_and_c()))
    write_file("readings.csv", header + "a,3,2,0,6,\nb,3,3,0,6,\nc,3,4,0,6,\n")
    expect run_command(revise_command) == changes("a,kept b,moved c,kept")
  })
}

test "a narrowed reading keeps its place, and from then on has the smaller range" with scenarios {
  in_orbit(header + "mode,3,1,0,4,\nvolt,6,2,0,50,\n" + amp_and_temp, () => {
    expect run_command(revise_command) == changes("mode,narrowed volt,narrowed amp,kept temp,kept")

    hex = "4c99\nff00\n1ffc\n"
    write_file("log.csv", "mode,volt,amp,temp\n4,50,-5,7\n5,50,-5,40\n1,51,30,7\n")
    expect run_command("encode out/layout.json log.csv") == CommandResult { stdout: hex }

    write_file("pass.hex", hex)
    stdout = """
      line,turn,reading,value
      1,0,mode,4
      1,0,volt,50
      1,0,amp,-5
      2,1,mode,out_of_range
      2,1,temp,40
      3,0,mode,1
      3,0,volt,out_of_range
      3,0,amp,30

      """
    expect run_command("decode out/layout.json pass.hex") == CommandResult { stdout }

    expect run_command("revise out/layout.json readings.csv --out c")
      == changes("mode,kept volt,kept amp,kept temp,kept")
    write_file("wider.csv", header + "mode,3,1,0,3,\nvolt,6,2,0,60,\n" + amp_and_temp)
    expect run_command("revise out/layout.json wider.csv --out w")
      == changes("mode,narrowed volt,moved amp,kept temp,kept")
  })
}

test "after a low is raised, the old table and the new one show the same values" with scenarios {
  in_orbit(header + "mode,3,1,2,5,\nvolt,6,2,30,60,\n" + amp_and_temp, () => {
    expect run_command(revise_command) == changes("mode,narrowed volt,narrowed amp,kept temp,kept")
    write_file("log.csv", "mode,volt,amp,temp\n1,37,-5,7\n")
    write_file("pass.hex", run_command("encode out/layout.json log.csv").stdout)

    stdout = "line,turn,reading,value\n1,0,mode,out_of_range\n1,0,volt,37\n1,0,amp,-5\n"
    for folder in ["a", "out"] {
      expect run_command("decode {folder}/layout.json pass.hex") == CommandResult { stdout }
    }
  })
}

test "a group may take the turns of a narrowed member" with scenarios {
  new_list = header + "mode,3,1,0,5,\ntemp,6,2,-20,30,cell\nvolt,6,2,0,60,cell\namp,6,2,-30,30,\n"
  in_orbit(new_list, () => {
    expect run_command(revise_command) == changes("mode,kept temp,narrowed volt,moved amp,kept")
    write_file("log.csv", "mode,temp,volt,amp\n3,1,37,-5\n4,30,36,7\n2,5,35,30\n1,31,60,7\n")
    expect run_command("encode out/layout.json log.csv")
      == CommandResult { stdout: "3fd9\ncca4\n2ffc\n9ffc\n" }
  })
}

test "a narrower range doesn't save a place that's lost to an interval or a width" with scenarios {
  with_tool(() => {
    write_file("a/layout.json", layout_text.to_json(a_b_and_c()))
    write_file("readings.csv", header + "a,3,4,0,0,\nb,3,3,0,5,\nc,2,4,0,2,\n")
    expect run_command(revise_command) == changes("a,narrowed b,moved c,moved")
  })
}

test "the other commands accept a revised folder, and only the old one shows what was dropped"
    with scenarios {
  in_orbit(dose_for_amp, () => {
    expect run_command(revise_command).exit_code == 0
    expect saved("samples.csv").starts_with("mode,volt,dose,temp\n")
    expect run_command("table out/layout.json") == CommandResult { stdout: saved("layout.c") }
    expect run_command("encode out/layout.json out/samples.csv")
      == CommandResult { stdout: saved("frames.hex") }

    write_file("pass.hex", "197f\n")
    stdout = "line,turn,reading,value\n1,0,mode,1\n1,0,volt,37\n"
    expect run_command("decode out/layout.json pass.hex") == CommandResult { stdout }
    expect run_command("decode a/layout.json pass.hex")
      == CommandResult { stdout: stdout + "1,0,amp,out_of_range\n" }
  })
}

test "every command refuses a hand edit that uses retired bits" with scenarios {
  command = each("table f.json", "encode f.json x", "decode f.json x", "revise f.json x --out c")
  in_orbit(header + "mode,3,1,0,5,\n", () => {
    expect run_command(revise_command).exit_code == 0
    write_file("f.json", saved("layout.json").replace(`"width": 3`, `"width": 4`))
    expect run_command(command) == refusal("f.json: mode uses a bit of the retired place of volt")
  })
}

test "revise checks the layout, then its saved table, and then the readings" with scenarios {
  in_orbit(header, () => {
    expect run_command(revise_command) == refusal("readings.csv: there are no readings")
    write_file("a/layout.c", "")
    expect run_command(revise_command) == stale_table("a/layout.c")
    write_file("a/layout.json", orbit_layout.replace(`"amp"`, `"volt"`))
    expect run_command(revise_command) == refusal("a/layout.json: two readings are named volt")
  })
}

test "revise refuses a wrong list just as plan does" with scenarios {
  rows = each("a,2,1,0,1,\na,2,1,0,1,\n", "a,2,1,0,3,\n", "a,2,0,0,1,\n", "a b,2,1,0,1,\n", "a,2\n")
  in_orbit(header + rows, () => {
    outcome = run_command(revise_command)
    expect outcome.exit_code == 1 and outcome == run_command(plan_command)
  })
}

test "revise warns of a misspelled group on standard error" with scenarios {
  in_orbit(header + "temp,6,2,-20,40,cel\n", () => {
    expect run_command(revise_command) == CommandResult {
      ..changes("temp,kept mode,dropped volt,dropped amp,dropped"),
      stderr: "beacon: warning: only one reading is in the group cel\n",
    }
  })
}
