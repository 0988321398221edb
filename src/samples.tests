import ./layouts { Slot }
import ./quoting_helpers { Note, first_wrong_line, refused_line, with_notes }

fn values_sent(low: Int, high: Int) -> List<Int> {
  reading = Reading { name: "a", width: 4, interval: 3, low, high }
  layout = Layout.checked(8, 3, [Slot { reading, offset: 2, period: 3, phase: 2 }])
  generate(layout).chunks(3).map(cycle => cycle[2][0])
}

test "even a slow reading sends both ends of its range, and what's past them" {
  expect values_sent(0, 9).sorted() == [-1, 0, 3, 9, 10, 16]
}

test "a range may touch the end of the numbers" {
  end = each(Int.min_value(), Int.max_value())
  expect values_sent(end, end).has(end)
}

fn a_and_b() -> Layout {
  a = Reading { name: "a", width: 4, interval: 1, low: 0, high: 9 }
  Layout.checked(8, 1, [
    Slot { reading: a, offset: 0, period: 1, phase: 0 },
    Slot { reading: Reading { ..a, name: "b" }, offset: 4, period: 1, phase: 0 },
  ])
}

test "samples read back from their CSV" (pairs: List<(Int, Int)>) {
  var written = List<Sample>()
  for (a, b) in pairs { written.push([a, b]) }
  expect from_csv(a_and_b(), to_csv(a_and_b(), written)) == written
}

test "columns may be in any order, among others" {
  expect from_csv(a_and_b(), "time, b, a\r\n12:00, 2, -1\r\n") == [[-1, 2]]
  expect from_csv(a_and_b(), "a,B\n1,2\n") fails SampleError.no_column("b")
}

test "a cell that isn't a number is never guessed at" {
  cell = each("", "1.5", "x", "18446744073709551617")
  expect from_csv(a_and_b(), "a,b\n1,2\n1,{cell}\n") fails SampleError.not_a_number(3, "b")
}

test "a short or long row, or a repeated column, is refused" {
  text = each("a,b\n1,2\n1\n", "a,b\n1,2,3\n", "a,b, a\n1,2,3\n")
  expect from_csv(a_and_b(), text) fails csv.ParseError { .. }
}

test "in two columns, a blank line isn't a row" {
  expect from_csv(a_and_b(), "a,b\n1,2\n\n3,4\n") == [[1, 2], [3, 4]]
}

fn just_a() -> Layout { Layout.checked(8, 1, [a_and_b().slots[0]]) }

test "it's the file's columns that decide about an empty line, and not the layout's readings" {
  expect from_csv(just_a(), "time,a\n0,1\n\n2,3\n") == [[1], [3]]
}

table Cell       | written: Str | value: Int? {
  empty          | ""           | none
  plain          | "1"          | 1
  padded         | " 2 "        | 2
  quoted         | "\"3\""      | 3
  spaces         | " "          | none
  quoted_nothing | "\"\""       | none
  word           | "x"          | none
}

test "in one column, each value keeps its row's frame, or the first row without one is named" {
  cells = [each(Cell.all), each(Cell.all), each(Cell.all), each(Cell.all)]
  for start in ["a\n", "\n\na\n", "\u{feff}\n\na\n", "\u{feff}\"a\"\n"] {
    rows = cells[..(cells.find_last_where(cell => cell is not :empty) else -1) + 1]
    lines = cells.map(cell => "{cell.written}\n")
    lf = start + lines.join("")
    for text in [lf, lf.trim_suffix("\n"), lf.replace("\n", "\r\n"), lf.replace("\n\n", "\n\r\n")] {
      if rows.find_where(cell => cell.value is none) is some(at) {
        line = (start + lines[..at].join("")).count("\n") + 1
        expect from_csv(just_a(), text) fails SampleError.not_a_number(line, "a")
      } else {
        expect from_csv(just_a(), text).map(row => row.first()) == rows.map(cell => cell.value)
      }
    }
  }
}

test "a missing value is named before a later row that isn't valid CSV" {
  row = each("3,4", "\"3", "3\"", "3\r4", "\"\n\n3\"")
  expect from_csv(just_a(), "a\n1\n\n{row}\n") fails SampleError.not_a_number(3, "a")
  expect from_csv(just_a(), "a\n{row}\n\n1\n") fails csv.ParseError { line: 2, .. }
}

test "whatever the notes, each line is a sample, or the first wrong line is named" {
  column = [each(Note.all), each(Note.all), each(Note.all), each(Note.all)]
  for text in with_notes(["a,b", "1,2", "3,4", "5,6"], column) {
    if first_wrong_line(column) is some(wrong) {
      expect refused_line(() => { _ = from_csv(a_and_b(), text) }) == wrong
    } else {
      expect from_csv(a_and_b(), text) == [[1, 2], [3, 4], [5, 6]]
    }
  }
}
