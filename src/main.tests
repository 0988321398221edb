// The helpers that the tests in commands/ and files/ share, and then the tests that span several
// commands. All of them run the real main, and the real C code, on a simulated machine.
import server/scenarios { CommandResult, read_file, run_command, write_file }

const header = "name,width,interval,low,high,group\n"
const wanted = header + "volts,3,1,0,6,\nx,2,2,-1,1,spin\ny,2,5,-1,1,spin\nheat,4,2,10,20,\n"
const plan_command = "plan readings.csv --frame-bits 8 --out out"
const revise_command = "revise a/layout.json readings.csv --out out"

fn with_tool(scene: fn()) {
  scenarios.run(main, autostart: false, files: [("readings.csv", wanted)], scene)
}

fn saved(name: Str) -> Text { read_file("out/{name}") else panic("it wasn't saved") }

fn refusal(message: Str) -> CommandResult {
  CommandResult { exit_code: 1, stderr: "beacon: {message}\n" }
}

fn open_quote(file: Str, line: Int) -> CommandResult {
  refusal("{file}: a quote isn't closed, on line {line}")
}

fn stale_table(path: Str) -> CommandResult {
  advice = "Write it again by `beacon table`, and rebuild the ground station"
  refusal("{path}: it doesn't match the layout. {advice}")
}

fn changes(rows: Str) -> CommandResult {
  CommandResult { stdout: "reading,change\n{rows.replace(" ", "\n")}\n" }
}

fn battery_layout(low: Int) -> Text {
  """
    \{"frame_bits": 16, "cycle": 1, "slots": [\{
      "reading": \{"name": "battery_mv", "width": 12, "interval": 1, "low": {low}, "high": 8600},
      "offset": 0, "period": 1, "phase": 0
    }]}
    """
}

// Folders that are already saved have this very text.
fn battery_table(low: Int) -> Text {
  """
    /* Written by `beacon plan`, together with layout.json. Don't edit it. */
    #include "beacon.h"

    static const struct beacon_row rows[] = \{
      /* name, offset, width, period, phase, low, high */
      \{"battery_mv", 0, 12, 1, 0, {low}, 8600},
    };

    const struct beacon_table beacon_planned_table = \{
      16, 1, 1, rows,
    };

    """
}

const orbit_layout = """
  \{"frame_bits": 16, "cycle": 2, "slots": [
    \{"reading": \{"name": "mode", "width": 3, "interval": 1, "low": 0, "high": 5},
      "offset": 1, "period": 1, "phase": 0},
    \{"reading": \{"name": "volt", "width": 6, "interval": 2, "low": 0, "high": 60},
      "offset": 4, "period": 2, "phase": 0},
    \{"reading": \{"name": "amp", "width": 6, "interval": 2, "low": -30, "high": 30},
      "offset": 10, "period": 2, "phase": 0},
    \{"reading": \{"name": "temp", "width": 6, "interval": 2, "low": -20, "high": 40},
      "offset": 4, "period": 2, "phase": 1}
  ]}
  """

const dose_for_amp = header + "mode,3,1,0,5,\nvolt,6,2,0,60,\ndose,6,2,0,50,\ntemp,6,2,-20,40,\n"

// The folder `a` has `orbit_layout` and its table, and readings.csv has the new list.
fn in_orbit(new_list: Str, scene: fn()) {
  with_tool(() => {
    write_file("a/layout.json", orbit_layout)
    write_file("a/layout.c", run_command("table a/layout.json").stdout)
    write_file("readings.csv", new_list)
    scene()
  })
}

type TurnCount = Int where 1 <= it <= 7
type Slack = Int where 0 <= it <= 3
data Shape { width: readings.Width, low: i32, slack: Slack }

// One reading is in every frame, and `count` groups of two have to take turns beside it.
fn crowded_readings(count: TurnCount, shapes: [Shape; 3]) -> List<Reading> {
  List.filled_by(1 + 2 * count, i => {
    shape = shapes[if i == 0 { 0 } else { 1 + i % 2 }]
    Reading {
      name: "r{i}",
      width: shape.width,
      interval: if i == 0 { 1 } else { count + shape.slack },
      low: shape.low,
      high: shape.low + (1 << shape.width) - 2,
      group: if i == 0 { none } else { "g{(i + 1) / 2}" },
    }
  })
}

// Encodes the rows, whose columns are in reverse order, and returns the hex.
fn encode_rows(asked: [Reading], rows: [List<Int>], first_frame: Int) -> Text {
  var text = asked.reversed().map(reading => reading.name).join(",") + "\n"
  for row in rows {
    text.add(row.reversed().map(value => "{value}").join(",") + "\n")
  }

  write_file("log.csv", text)
  outcome = run_command("encode out/layout.json log.csv --first-frame {first_frame}")
  expect outcome.exit_code == 0
  outcome.stdout
}

// Returns what `decode` prints, by the frame's position and the reading's name.
fn decode_hex(hex: Str) -> Map<(Int, Text), Text> {
  write_file("pass.hex", hex)
  outcome = run_command("decode out/layout.json pass.hex")
  expect outcome.exit_code == 0

  var heard = Map<(Int, Text), Text>()
  for row in outcome.stdout.lines()[1..] {
    [line, _, name, value] = row.split(',').list() else panic("a row has four cells")
    heard[((line.to_int() else panic("lines have numbers")) - 1, name)] = value
  }

  heard
}

test "one list is planned, sent, decoded, narrowed and sent again" with scenarios {
  spin_pair = "x,6,2,-30,30,spin\ny,6,4,-30,30,spin\n"
  with_tool(() => {
    write_file("r.csv", header + "mode,3,1,0,5,bus\nvolt,12,2,5000,8600,\n" + spin_pair)
    expect run_command("plan r.csv --frame-bits 2049 --out p").stderr.contains("--frame-bits")
    expect run_command("plan r.csv --frame-bits 16 --out p") == CommandResult {
      stdout: """
        A cycle is 2 frames of 16 bits, with 1 for the counter.

        reading   bits  period  phase  interval  group
        mode       1-3       1      0         1  bus
        volt      4-15       2      0         2
        x          4-9       2      1         2  spin
        y        10-15       2      1         4  spin

        The old decoder read back all 12 sample frames.
        On the hand-made layout, both encoders gave the same bytes for 48 frames.

        """,
      stderr: "beacon: warning: only one reading is in the group bus\n",
    }

    write_file("s.csv", "mode,volt,x,y\n1,7400,-30,30\n2,7400,0,0\n6,7400,31,5\n")
    expect run_command("encode p/layout.json s.csv --first-frame 101")
      == CommandResult { stdout: "903c\n2960\nffe3\n" }

    write_file("f.hex", "2960\nzz\n\n29\n1f00\nFFE3\n")
    expect run_command("decode p/layout.json f.hex") == CommandResult {
      exit_code: 1,
      stdout: """
        line,turn,reading,value
        1,0,mode,2
        1,0,volt,7400
        5,0,mode,1
        5,0,volt,damaged
        6,1,mode,out_of_range
        6,1,x,out_of_range
        6,1,y,5

        """,
      stderr: """
        f.hex: line 2: it isn't hex
        f.hex: line 4: it's the wrong length for this layout
        f.hex: line 5: volt is damaged
        beacon: f.hex: not all of it could be read

        """,
    }

    write_file("r.csv", header + "mode,3,1,0,5,\nvolt,12,2,6000,8400,\n" + spin_pair)
    expect run_command("revise p/layout.json r.csv --out q")
      == changes("mode,kept volt,narrowed x,kept y,kept")

    write_file("s.csv", "mode,volt,x,y\n2,7400,0,0\n2,7400,0,0\n2,5999,0,0\n")
    expect run_command("encode q/layout.json s.csv")
      == CommandResult { stdout: "2960\na79e\n2fff\n" }
    expect run_command("table q/layout.json") == CommandResult {
      stdout: """
        /* Written by `beacon plan`, together with layout.json. Don't edit it. */
        #include "beacon.h"

        static const struct beacon_row rows[] = \{
          /* name, offset, width, period, phase, low, high */
          \{"mode", 1, 3, 1, 0, 0, 5},
          \{"volt", 4, 12, 2, 0, 5000, 8400},
          \{"x", 4, 6, 2, 1, -30, 30},
          \{"y", 10, 6, 2, 1, -30, 30},
        };

        const struct beacon_table beacon_planned_table = \{
          16, 2, 4, rows,
        };

        """,
    }
  })
}

test "ditto marks don't make plan leave a reading out, or revise drop it" with scenarios {
  with_tool(() => {
    marked = header.replace("\n", ",note\n")
      + [`a,8,1,0,200,,on the bus`, `b,8,1,0,200,,"`, `c,8,1,0,200,,"`, ""].join("\n")
    write_file("readings.csv", marked.replace(`"`, ""))
    expect run_command("plan readings.csv --frame-bits 24 --out a").exit_code == 0

    write_file("readings.csv", marked)
    for command in ["plan readings.csv --frame-bits 24", "revise a/layout.json readings.csv"] {
      expect run_command("{command} --out out") == open_quote("readings.csv", 3)
      expect read_file("out/layout.json") is none
    }
  })
}

// This judges by SPEC.md and the files alone, and never looks at the layout.
test "from the readings to the ground, over two files, all arrives in time, together and unwrapped" (
  count: TurnCount,
  shapes: [Shape; 3],
  first_frame: u16,
  split: TurnCount,
  wild: [Int; 5],
) with scenarios {
  asked = crowded_readings(count, shapes)
  rows = List.filled_by(20, frame => List.filled_by(asked.size, i => {
    reading = asked[i]
    choices = [reading.low + frame, reading.high - frame, reading.high + 1, wild[frame % 5]]
    choices[(frame / count + i) % choices.size]
  }))

  with_tool(() => {
    lines = asked.map(r => "{r.name},{r.width},{r.interval},{r.low},{r.high},{r.group else ""}\n")
    write_file("readings.csv", header + lines.join(""))
    frame_bits = 3 + shapes.sum(shape => shape.width)
    expect run_command("plan readings.csv --frame-bits {frame_bits} --out out").exit_code == 0

    earlier = encode_rows(asked, rows[..split], first_frame)
    heard = decode_hex(earlier + encode_rows(asked, rows[split..], first_frame + split))
    for i, reading in asked {
      var silence = 0
      for frame, row in rows {
        cell = heard.get((frame, reading.name))
        silence = if cell is none { silence + 1 } else { 0 }
        expect silence < reading.interval

        is_in_range = reading.low <= row[i] <= reading.high
        expect cell is none or cell == if is_in_range { "{row[i]}" } else { "out_of_range" }
        for other in asked {
          if reading.group is not none and other.group == reading.group {
            expect heard.has((frame, other.name)) == (cell is not none)
          }
        }
      }
    }
  })
}
