// Values to put in frames.
import csv
import ./frames { Sample }
import ./layouts { Layout }
import ./readings { Reading }

const probe_count = 6

// Returns whole cycles of samples, in which every reading sends every one of its probes. Neighbors
// send different probes, so that a field which spills into the next one shows.
pub fn generate(layout: Layout) -> List<Sample> {
  List.filled_by(probe_count * layout.cycle, frame_number => {
    List.filled_by(layout.slots.size, i => {
      values = probes(layout.slots[i].reading)
      values[(frame_number / layout.cycle + i) % values.size]
    })
  })
}

// The values that an encoder is likeliest to get wrong. If it wrapped, the last would read as
// `low`. A range at the very end of the 64-bit numbers has none beyond that end.
fn probes(reading: Reading) -> List<Int> {
  values: [Int?; probe_count] = [
    reading.low,
    reading.high.checked_add(1),
    reading.low + (reading.high - reading.low) / 3,
    reading.low.checked_sub(1),
    reading.high,
    reading.low.checked_add(1 << reading.width),
  ]

  values.filter_map(value => value)
}

// A column for each reading, and a row for each frame.
pub fn to_csv(layout: Layout, samples: [Sample]) -> Text {
  var out = csv.Writer.for_programs(',', line_ending: :lf)
  out.write_row(layout.slots.map(slot => slot.reading.name))
  for sample in samples { out.write_row(sample.map(value => "{value}")) }
  out.take_text()
}
