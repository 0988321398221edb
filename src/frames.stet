// The encoder that replaces legacy/encoder.c. legacy/beacon.h describes the format.
import codec
import ./layouts {
  Layout, Offset, Period, Slot, arrives_within, counter_bits, is_in_frame, uses_bit,
}
import ./readings { flag }

pub type Frame = List<u8>

// The values that were sampled for one frame, in the order of the layout's slots.
pub type Sample = List<Int>

spec fn bit_at(frame: [u8], at: Int) -> Bool {
  0 <= at < frame.size * 8 and has_bit(frame[at / 8], 7 - at % 8)
}

pub spec fn holds(frame: [u8], offset: Int, width: Int, code: u64) -> Bool {
  every at in offset..offset + width { bit_at(frame, at) == has_bit(code, offset + width - 1 - at) }
}

// Past the counter, no bit is set unless a reading or a retired place has it in this frame.
spec fn is_otherwise_zero(frame: [u8], layout: Layout, frame_number: Int) -> Bool {
  every at in counter_bits(layout.cycle)..frame.size * 8 {
    if bit_at(frame, at) {
      any slot in layout.slots { uses_bit(slot, layout.cycle, frame_number, at) }
        or any place in layout.retired { uses_bit(place, layout.cycle, frame_number, at) }
    }
  }
}

pub spec fn is_flagged(frame: [u8], slot: Slot) -> Bool {
  holds(frame, slot.offset, slot.reading.width, u64((1 << slot.reading.width) - 1))
}

// The frame holds its turn, the code of every reading that's due in it, all ones in every retired
// place that's due, and nothing else.
pub spec fn is_encoding(frame: [u8], layout: Layout, frame_number: Int, sample: [Int]) -> Bool {
  frame_number >= 0
    and sample.size == layout.slots.size
    and frame.size == layout.frame_bits.ceil_div(8)
    and holds(frame, 0, counter_bits(layout.cycle), u64(frame_number % layout.cycle))
    and is_otherwise_zero(frame, layout, frame_number)
    and every i, slot in layout.slots {
      if is_in_frame(slot, layout.cycle, frame_number) {
        holds(frame, slot.offset, slot.reading.width, slot.code(sample[i]))
      }
    }
    and every place in layout.retired {
      if is_in_frame(place, layout.cycle, frame_number) { is_flagged(frame, place) }
    }
}

// There's a frame for each sample, in order, and their numbers count up from `first_frame`.
pub spec fn is_run(run: [Frame], layout: Layout, samples: [Sample], first_frame: Int) -> Bool {
  run.size == samples.size
    and every i, frame in run { is_encoding(frame, layout, first_frame + i, samples[i]) }
}

pub fn encode(layout: Layout, frame_number: Size, sample: [Int]) -> Frame {
  require sample.size == layout.slots.size
  claim is_encoding(result, layout, frame_number, sample)

  turn = frame_number % layout.cycle
  var frame = List.filled(layout.frame_bits.ceil_div(8), u8(0))
  put_field(edit frame, 0, counter_bits(layout.cycle), u64(turn))
  for i, slot in layout.slots {
    // Earlier fields stay as they were written, because a Layout's slots share no bit.
    invariant every j, done in layout.slots[..i] {
      if is_in_frame(done, layout.cycle, frame_number) {
        holds(frame, done.offset, done.reading.width, done.code(sample[j]))
      }
    }

    if slot.is_due(turn) {
      put_field(edit frame, slot.offset, slot.reading.width, slot.code(sample[i]))
    }
  }

  for place in layout.retired {
    width = place.reading.width
    if place.is_due(turn) { put_field(edit frame, place.offset, width, u64(flag(width))) }
  }

  frame
}

pub fn encode_all(layout: Layout, samples: [Sample], first_frame: Size = 0) -> List<Frame> {
  claim is_run(result, layout, samples, first_frame)

  List.filled_by(samples.size, i => encode(layout, first_frame + i, samples[i]))
}

// The frame's own counter tells the ground that the reading is in it, and its field has this value.
spec fn delivers(frame: [u8], cycle: Period, slot: Slot, value: Int) -> Bool {
  any turn in 0..cycle {
    holds(frame, 0, counter_bits(cycle), u64(turn))
      and turn % slot.period == slot.phase
      and holds(frame, slot.offset, slot.reading.width, slot.code(value))
  }
}

// Whenever the ground starts to listen, it gets a fresh value of each reading within that reading's
// interval.
pub proof fn no_reading_is_late(
  run: [Frame],
  layout: Layout,
  samples: [Sample],
  first_frame: Size,
  row: Size,
  start: Size,
) {
  require is_run(run, layout, samples, first_frame), row < layout.slots.size
  require first_frame + run.size <= Size.largest()
  require start + layout.slots[row].reading.interval <= run.size
  claim any i in start..start + layout.slots[row].reading.interval {
    delivers(run[i], layout.cycle, layout.slots[row], samples[i][row])
  }

  // A Layout's claim covers every frame number, and so the one where the ground starts.
  spec slot = layout.slots[row]
  prove arrives_within(slot, slot.reading.interval, layout.cycle, first_frame + start)
}

// A file that carries on from an earlier one makes one run with it, so nothing is late in between.
pub proof fn runs_join(
  layout: Layout,
  first_frame: Size,
  earlier: [Frame],
  earlier_samples: [Sample],
  later: [Frame],
  later_samples: [Sample],
) {
  require is_run(earlier, layout, earlier_samples, first_frame)
  require is_run(later, layout, later_samples, first_frame + earlier.size)
  claim is_run(earlier + later, layout, earlier_samples + later_samples, first_frame)
}

// A line for each frame.
pub fn to_hex(frames: [Frame]) -> Text {
  claim result == frames.flat_map(frame => codec.hex_of(frame) + ['\n'])

  frames.map(frame => "{codec.hex(frame)}\n").join("")
}

fn put_field(edit frame: [u8], offset: Offset, width: Int, code: u64) {
  require 0 <= width <= 32, offset + width <= frame.size * 8
  claim holds(frame, offset, width, code)
  claim every at: Int {
    if at < offset or at >= offset + width { bit_at(frame, at) == bit_at(old frame, at) }
  }

  end = offset + width
  for at in offset..end { put_bit(edit frame, at, (code >> (end - 1 - at)) & 1 == 1) }
}

fn put_bit(edit frame: [u8], at: Size, is_set: Bool) {
  require at < frame.size * 8
  claim every bit: Int {
    bit_at(frame, bit) == if bit == at { is_set } else { bit_at(old frame, bit) }
  }

  frame[at / 8] = with_bit(frame[at / 8], 7 - at % 8, is_set)
}

fn with_bit(byte: u8, place: Int, is_set: Bool) -> u8 {
  require 0 <= place < 8
  claim every k in 0..8 {
    has_bit(result, k) == if k == place { is_set } else { has_bit(byte, k) }
  }

  mask = u8(1) << place
  if is_set { byte | mask } else { byte & ~mask }
}
