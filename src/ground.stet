// Shows what the old ground decoder makes of a log of frames.
import codec
import ./c_tables { c_table }
import ./layouts { Layout }
import ./legacy { Decoded, Legacy, Table, Value }

// `csv` has a row for each reading in each frame. `problems` has a message for each line of the log
// that was skipped, and for each damaged field.
pub data Report { csv: Text, problems: List<Text> }

table BadFrame | message: Str {
  not_hex      | "it isn't hex"
  wrong_length | "it's the wrong length for this layout"
  wrong_turn   | "its counter is past the cycle's end"
}

// A radio garbles some frames, so one that can't be read doesn't cost the rest of the pass.
pub fn decode_log(layout: Layout, log: [u8]) -> Report {
  ground_table = c_table(layout)
  var report = Report { csv: "line,turn,reading,value\n", problems: [] }
  for index, text in log.utf8_lossy().trim_prefix("\u{feff}").lines() {
    if text.is_blank() { continue }
    line = index + 1
    decoded = decode_line(ground_table, text) catch e {
      report.problems.push("line {line}: {e.message}")
      continue
    }

    for field in decoded.fields {
      name = layout.slots[field.row].reading.name
      report.csv.add("{line},{decoded.turn},{name},{cell(field.value)}\n")
      if field.value is :damaged { report.problems.push("line {line}: {name} is damaged") }
    }
  }

  report
}

fn decode_line(ground_table: Table, text: Str) -> Decoded {
  frame = codec.from_hex(text.trim()) else fail BadFrame.not_hex
  decoded = Legacy.decode(ground_table, [frame]) catch refusal {
    match refusal {
      :bad_length(_) => fail BadFrame.wrong_length
      :bad_turn(_) => fail BadFrame.wrong_turn
      :bad_table => panic("the old decoder takes every checked layout")
    }
  }

  decoded[0]
}

fn cell(value: Value) -> Text {
  match value {
    :good(number) => "{number}"
    :out_of_range => "out_of_range"
    :damaged => "damaged"
  }
}
