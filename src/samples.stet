// Values to put in frames, which are generated or come from a CSV file.
import csv
import ./frames { Sample }
import ./layouts { Layout }
import ./quotes
import ./readings { Name, Reading }

const probe_count = 6
const byte_order_mark = "\u{feff}"

// Returns whole cycles of samples, in which every reading sends every one of its probes. Neighbors
// send different probes, so that a field which spills into the next one shows.
pub fn generate(layout: Layout) -> List<Sample> {
  claim result.size == probe_count * layout.cycle

  List.filled_by(probe_count * layout.cycle, frame_number => {
    List.filled_by(layout.slots.size, i => {
      values = probes(layout.slots[i].reading)
      values[(frame_number / layout.cycle + i) % values.size]
    })
  })
}

// The values that an encoder is likeliest to get wrong. If it wrapped, the last would read as
// `low`. A range at the very end of the 64-bit numbers has none beyond that end.
fn probes(reading: Reading) -> List<Int> {
  values: [Int?; probe_count] = [
    reading.low,
    reading.high.checked_add(1),
    reading.low + (reading.high - reading.low) / 3,
    reading.low.checked_sub(1),
    reading.high,
    reading.low.checked_add(1 << reading.width),
  ]

  values.filter_map(value => value)
}

// A column for each reading, and a row for each frame.
pub fn to_csv(layout: Layout, samples: [Sample]) -> Text {
  var out = csv.Writer.for_programs(',', line_ending: :lf)
  out.write_row(layout.slots.map(slot => slot.reading.name))
  for sample in samples { out.write_row(sample.map(value => "{value}")) }
  out.take_text()
}

pub type SampleError = no_column(Name) | not_a_number(line: Size, column: Name)

SampleError is Shown {
  fn text(self) -> Text {
    match self {
      :no_column(name) => "there's no column named {name}"
      :not_a_number(line, name) => "line {line}: {name} isn't a whole number that fits 64 bits"
    }
  }
}

pub fn from_csv(layout: Layout, contents: Str) -> List<Sample> {
  text = quotes.cut_at_open_quote(contents)
  has_one_column = csv.named_reader(text, ',').names.size == 1
  if has_one_column { read_rows(layout, keep_empty_rows(text)) } else { read_rows(layout, text) }
}

// The CSV reader skips an empty line, but in one column that's a row whose value is missing. This
// puts a space on each one between the header and the last row, so it's read as a blank cell.
fn keep_empty_rows(text: Str) -> Text {
  var lines = text.split('\n').list()
  header =
    lines.find_where(line => not is_empty_line(line.trim_prefix(byte_order_mark))) else return text
  last_row = lines.find_last_where(line => not is_empty_line(line)) else return text
  for at in header..last_row {
    if is_empty_line(lines[at]) { lines[at] = " " }
  }

  lines.join("\n")
}

fn is_empty_line(line: Str) -> Bool { line is "" | "\r" }

// Columns are found by name. Any others, such as a time, are ignored.
fn read_rows(layout: Layout, text: Str) -> List<Sample> {
  var reader = csv.named_reader(text, ',')
  reader.rename_columns(name => name.trim())
  columns = layout.slots.map(slot => {
    reader.names.find(slot.reading.name) else fail SampleError.no_column(slot.reading.name)
  })

  var samples = List<Sample>()
  while reader.next() {
    samples.push(columns.map(at => {
      reader.row[at].trim().to_int()
        else fail SampleError.not_a_number(reader.line, reader.names[at])
    }))
  }

  samples
}
