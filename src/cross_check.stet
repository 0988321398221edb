// Checks our frames against the old C code.
import ./frames { Frame, Sample }
import ./layouts { Layout, Slot }
import ./legacy { Decoded, Field, Legacy, Row, Table }
import ./readings { Reading }

pub type Mismatch = misread(frame_number: Size) | other_bytes(frame_number: Size)

Mismatch is Shown {
  fn text(self) -> Text {
    match self {
      :misread(number) => "the old decoder didn't read back what was put in frame {number}"
      :other_bytes(number) => "the old encoder gives other bytes for frame {number}"
    }
  }
}

pub fn old_table(layout: Layout) -> Table {
  rows = layout.slots.map(slot => Row {
    name: slot.reading.name,
    offset: u16(slot.offset),
    width: u16(slot.reading.width),
    period: u16(slot.period),
    phase: u16(slot.phase),
    low: slot.reading.low,
    high: slot.reading.high,
  })

  Table { frame_bits: u16(layout.frame_bits), cycle: u16(layout.cycle), rows }
}

// The old table doesn't say what was required, so each reading's interval is taken to be its
// period.
pub fn hand_layout() -> Layout {
  hand = Legacy.hand_table()
  slots = hand.rows.map(row => {
    reading = Reading {
      name: row.name,
      width: row.width,
      interval: row.period,
      low: row.low,
      high: row.high,
    }

    Slot { reading, offset: row.offset, period: row.period, phase: row.phase }
  })

  Layout.checked(hand.frame_bits, hand.cycle, slots) catch fault {
    panic("legacy/hand_table.c is wrong: {fault}")
  }
}

// Encodes the samples, and fails unless the old decoder reads all of them back.
pub fn verified_frames(layout: Layout, samples: [Sample], first_frame: Size = 0) -> List<Frame> {
  encoded = frames.encode_all(layout, samples, first_frame)
  decoded = Legacy.decode(old_table(layout), encoded)
  for i, sample in samples {
    number = first_frame + i
    if decoded.get(i) != meaning(layout, number, sample) { fail Mismatch.misread(number) }
  }

  encoded
}

// What the ground should learn from a frame.
fn meaning(layout: Layout, frame_number: Size, sample: [Int]) -> Decoded {
  turn = frame_number % layout.cycle
  var fields = List<Field>()
  for row, slot in layout.slots {
    if not slot.is_due(turn) { continue }
    value: legacy.Value = if slot.reading.allows(sample[row]) {
      :good(sample[row])
    } else {
      :out_of_range
    }

    fields.push(Field { row, value })
  }

  Decoded { turn, fields }
}

// Fails unless both encoders give the same bytes for these samples of the hand-made layout.
pub fn compare_encoders(samples: [Sample]) {
  for number, frame in verified_frames(hand_layout(), samples) {
    if frame != Legacy.encode(number, samples[number]) { fail Mismatch.other_bytes(number) }
  }
}
