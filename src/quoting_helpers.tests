// Helpers for the tests of samples and of readings. They give a CSV file a column of notes, some of
// which are wrongly quoted.
import csv

pub table Note | written: Str | is_whole: Bool {
  plain        | `x`          | true
  quoted       | `"x, ""y"""` | true
  ditto        | `"`          | false
  opening      | `"x ""y""`   | false
  closing      | `x"`         | false
}

// Returns these lines with their notes first or last, and with each way to end lines.
pub fn with_notes(lines: [Str], column: [Note]) -> List<Text> {
  first = List.filled_by(lines.size, i => "{column[i].written},{lines[i]}")
  last = List.filled_by(lines.size, i => "{lines[i]},{column[i].written}")
  var texts = List<Text>()
  for rows in [first, last] {
    texts.extend([rows.join("\n"), rows.join("\n") + "\n", "\u{feff}" + rows.join("\r\n") + "\r\n"])
  }

  texts
}

pub fn first_wrong_line(column: [Note]) -> Int? {
  column.find_where(note => not note.is_whole).map(at => at + 1)
}

pub fn refused_line<E>(read_file: fn() fails E | csv.ParseError) -> Int? {
  read_file() catch csv.ParseError(e) { return e.line }
  none
}
