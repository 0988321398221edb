// Checks our frames against the old C code. Here "old" always means that code. An "earlier station"
// is one that still has the table of the base, which is the layout that was revised.
import ./c_tables { c_table, hand_layout, is_table_of }
import ./frames { Frame, Sample, is_run }
import ./layouts { Layout, Slot, is_in_frame }
import ./legacy { Decoded, Field, Legacy }
import ./readings { Reading }

pub type Mismatch =
  | misread(frame_number: Size)
  | misread_by_earlier_station(frame_number: Size)
  | other_bytes(frame_number: Size)

Mismatch is Shown {
  fn text(self) -> Text {
    match self {
      :misread(number) => "the old decoder didn't read back what was put in frame {number}"
      :misread_by_earlier_station(number) =>
        "a station with the old table would misread frame {number}"
      :other_bytes(number) => "the old encoder gives other bytes for frame {number}"
    }
  }
}

// A value in range arrives exactly, and any other arrives as the flag.
spec fn arrives_as(heard: legacy.Value, reading: Reading, value: Int) -> Bool {
  if reading.low <= value <= reading.high { heard == :good(value) } else { heard == :out_of_range }
}

// The ground has the frame's turn and every reading that's due, and no value that wasn't sampled.
spec fn is_heard(heard: Decoded, layout: Layout, frame_number: Int, sample: [Int]) -> Bool {
  heard.turn == frame_number % layout.cycle
    and every field in heard.fields {
      layout.slots.get(field.row) is some(slot)
        and sample.get(field.row) is some(value)
        and is_in_frame(slot, layout.cycle, frame_number)
        and arrives_as(field.value, slot.reading, value)
    }
    and every row, slot in layout.slots {
      if is_in_frame(slot, layout.cycle, frame_number) {
        any field in heard.fields { field.row == row }
      }
    }
}

// The old decoder was given these very frames and the layout's table, and heard every sample.
pub spec fn was_read_back(
  run: [Frame],
  layout: Layout,
  samples: [Sample],
  first_frame: Int,
) -> Bool {
  any Legacy.decode(given, sent) returned heard {
    is_table_of(given, layout)
      and sent == run
      and heard.size >= samples.size
      and every i, sample in samples { is_heard(heard[i], layout, first_frame + i, sample) }
  }
}

// Encodes the samples, and fails unless the old decoder reads all of them back.
pub fn verified_frames(layout: Layout, samples: [Sample], first_frame: Size = 0) -> List<Frame> {
  claim if succeeds { is_run(result, layout, samples, first_frame) }
  claim if succeeds { was_read_back(result, layout, samples, first_frame) }

  encoded = frames.encode_all(layout, samples, first_frame)
  decoded = Legacy.decode(c_table(layout), encoded)
  for i, sample in samples {
    number = first_frame + i
    expected = meaning(layout, number, row => arrival(layout.slots[row].reading, sample[row]))

    // What we expect is right, even for a frame that's then refused.
    prove is_heard(expected, layout, number, sample)
    if decoded.get(i) != expected { fail Mismatch.misread(number) }
  }

  encoded
}

// What a station with this layout's table should make of a frame. `shown` gives each row's value.
fn meaning(layout: Layout, frame_number: Size, shown: fn(Size) -> legacy.Value) -> Decoded {
  turn = frame_number % layout.cycle
  var fields = List<Field>()
  for row, slot in layout.slots {
    if slot.is_due(turn) { fields.push(Field { row, value: shown(row) }) }
  }

  Decoded { turn, fields }
}

fn arrival(reading: Reading, value: Int) -> legacy.Value {
  if reading.allows(value) { :good(value) } else { :out_of_range }
}

// A row of the base's table shows its reading as it was sent if it's kept or narrowed, and
// otherwise the flag.
spec fn is_shown_for(shown: legacy.Value, row: Slot, revised: Layout, sample: [Int]) -> Bool {
  if any slot in revised.slots { slot.continues(row) } {
    any i, slot in revised.slots {
      slot.continues(row)
        and sample.get(i) is some(value)
        and arrives_as(shown, slot.reading, value)
    }
  } else {
    shown == :out_of_range
  }
}

// A station with the base's table has the frame's turn, and shows just its rows that are due.
spec fn is_heard_by_earlier_station(
  heard: Decoded,
  base: Layout,
  revised: Layout,
  frame_number: Int,
  sample: [Int],
) -> Bool {
  heard.turn == frame_number % base.cycle
    and every field in heard.fields {
      base.slots.get(field.row) is some(slot)
        and is_in_frame(slot, base.cycle, frame_number)
        and is_shown_for(field.value, slot, revised, sample)
    }
    and every row, slot in base.slots {
      if is_in_frame(slot, base.cycle, frame_number) {
        any field in heard.fields { field.row == row }
      }
    }
}

// Fails unless the old decoder, with the base's table, reads the revised frames as it should.
pub fn check_earlier_station(base: Layout, revised: Layout, samples: [Sample], run: [Frame]) {
  claim if succeeds {
    any Legacy.decode(given, sent) returned heard {
      is_table_of(given, base)
        and sent == run
        and heard.size >= samples.size
        and every i, sample in samples {
          is_heard_by_earlier_station(heard[i], base, revised, i, sample)
        }
    }
  }

  successors = successors_of(base, revised)
  decoded = Legacy.decode(c_table(base), run)
  for number, sample in samples {
    expected = meaning(base, number, row => {
      at = successors[row] else return :out_of_range
      arrival(revised.slots[at].reading, sample[at])
    })

    // As above, this holds even for a frame that's then refused.
    prove is_heard_by_earlier_station(expected, base, revised, number, sample)
    if decoded.get(number) != expected { fail Mismatch.misread_by_earlier_station(number) }
  }
}

// A row's successor is the revised slot that continues it, whether it's kept or narrowed.
spec fn lists_successors(successors: [Size?], base: Layout, revised: Layout) -> Bool {
  successors.size == base.slots.size and every i, row in base.slots {
    match successors[i] {
      some(at) => at < revised.slots.size and revised.slots[at].continues(row)
      none => every slot in revised.slots { not slot.continues(row) }
    }
  }
}

fn successors_of(base: Layout, revised: Layout) -> List<Size?> {
  claim lists_successors(result, base, revised)

  base.slots.map(row => revised.slots.find_where(slot => slot.continues(row)))
}

// The old encoder was given this sample as this frame, and returned these bytes.
spec fn old_encoder_gave(frame: [u8], frame_number: Int, sample: [Int]) -> Bool {
  any Legacy.encode(number, values) returned bytes {
    number == frame_number and values == sample and bytes == frame
  }
}

// For every one of the samples, the old encoder gave the bytes of our frame.
pub spec fn encoders_agreed(samples: [Sample]) -> Bool {
  any verified_frames(layout, given, first_frame) returned ours {
    hand_layout returned layout
      and given == samples
      and first_frame == 0
      and ours.size == samples.size
      and every i, frame in ours { old_encoder_gave(frame, i, samples[i]) }
  }
}

// In some frame with this turn, the old encoder gave the bytes that we send for the same values.
spec fn agreed_on_turn(layout: Layout, turn: Int) -> Bool {
  any Legacy.encode(number, values) returned bytes {
    number % layout.cycle == turn and frames.is_encoding(bytes, layout, number, values)
  }
}

pub spec fn agreed_on_every_turn() -> Bool {
  any hand_layout returned layout {
    every turn in 0..layout.cycle { agreed_on_turn(layout, turn) }
  }
}

pub data TooFewRows { needed: Size, given: Size }

TooFewRows is Shown {
  fn text(self) -> Text {
    "it takes at least {@needed} rows to compare the whole cycle, but the file has {@given}"
  }
}

// Fails unless both encoders give the same bytes for these samples of the hand-made layout, and
// the samples cover its cycle.
pub fn compare_encoders(samples: [Sample]) {
  claim if succeeds { encoders_agreed(samples) }
  claim if succeeds { agreed_on_every_turn() }

  layout = hand_layout()
  ours = verified_frames(layout, samples)
  for number, frame in ours {
    invariant every i in 0..number { old_encoder_gave(ours[i], i, samples[i]) }

    if frame != Legacy.encode(number, samples[number]) { fail Mismatch.other_bytes(number) }
  }

  if samples.size < layout.cycle {
    fail TooFewRows { needed: layout.cycle, given: samples.size }
  }

  // In the first cycle, a frame's number is its turn.
  prove every turn in 0..layout.cycle { agreed_on_turn(layout, turn) }
}
