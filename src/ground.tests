import ./layouts { Slot }
import ./readings { Reading }

// The counter is the top two bits, and `heat` is the second hex digit.
fn one_nibble() -> Layout {
  reading = Reading { name: "heat", width: 4, interval: 1, low: -5, high: 5 }
  Layout.checked(8, 3, [Slot { reading, offset: 4, period: 1, phase: 0 }])
}

test "values and flags are listed with their line and turn" {
  expect decode_log(one_nibble(), "\u{feff}00\r\n\r\n4A\r\n8f") == Report {
    csv: "line,turn,reading,value\n1,0,heat,-5\n3,1,heat,5\n4,2,heat,out_of_range\n",
    problems: [],
  }
}

test "a garbled line is reported, and the rest are still read" {
  report = decode_log(one_nibble(), concat(["0", [0xff], "\n0000\nc0\n0b\n05\n"]))
  expect report.csv == "line,turn,reading,value\n4,0,heat,damaged\n5,0,heat,0\n"
  expect report.problems == [
    "line 1: it isn't hex",
    "line 2: it's the wrong length for this layout",
    "line 3: its counter is past the cycle's end",
    "line 4: heat is damaged",
  ]
}
