// The encoder that replaces legacy/encoder.c. legacy/beacon.h describes the format.
import codec
import ./layouts { Layout, Offset, Slot, counter_bits, is_in_frame }

pub type Frame = List<u8>

// The values that were sampled for one frame, in the order of the layout's slots.
pub type Sample = List<Int>

spec fn bit_at(frame: [u8], at: Int) -> Bool {
  0 <= at < frame.size * 8 and has_bit(frame[at / 8], 7 - at % 8)
}

spec fn holds(frame: [u8], offset: Int, width: Int, code: u64) -> Bool {
  every at in offset..offset + width { bit_at(frame, at) == has_bit(code, offset + width - 1 - at) }
}

pub fn encode(layout: Layout, frame_number: Size, sample: [Int]) -> Frame {
  require sample.size == layout.slots.size

  // The finished frame holds its turn, and the code of every reading that's due in it.
  claim result.size == layout.frame_bits.ceil_div(8)
  claim holds(result, 0, counter_bits(layout.cycle), u64(frame_number % layout.cycle))
  claim every i, slot in layout.slots {
    if is_in_frame(slot, layout.cycle, frame_number) {
      holds(result, slot.offset, slot.reading.width, slot.reading.code(sample[i]))
    }
  }

  turn = frame_number % layout.cycle
  var frame = List.filled(layout.frame_bits.ceil_div(8), u8(0))
  put_field(edit frame, 0, counter_bits(layout.cycle), u64(turn))
  for i, slot in layout.slots {
    // Earlier fields stay as they were written, because a Layout's slots share no bit.
    invariant every j, done in layout.slots[..i] {
      if is_in_frame(done, layout.cycle, frame_number) {
        holds(frame, done.offset, done.reading.width, done.reading.code(sample[j]))
      }
    }

    if slot.is_due(turn) {
      put_field(edit frame, slot.offset, slot.reading.width, slot.reading.code(sample[i]))
    }
  }

  frame
}

pub fn encode_all(layout: Layout, samples: [Sample], first_frame: Size = 0) -> List<Frame> {
  List.filled_by(samples.size, i => encode(layout, first_frame + i, samples[i]))
}

// A line for each frame.
pub fn to_hex(frames: [Frame]) -> Text { frames.map(frame => "{codec.hex(frame)}\n").join("") }

fn put_field(edit frame: [u8], offset: Offset, width: Int, code: u64) {
  require 0 <= width <= 32, offset + width <= frame.size * 8
  claim holds(frame, offset, width, code)
  claim every at: Int {
    if at < offset or at >= offset + width { bit_at(frame, at) == bit_at(old frame, at) }
  }

  end = offset + width
  for at in offset..end { put_bit(edit frame, at, (code >> (end - 1 - at)) & 1 == 1) }
}

fn put_bit(edit frame: [u8], at: Size, is_set: Bool) {
  require at < frame.size * 8
  claim every bit: Int {
    bit_at(frame, bit) == if bit == at { is_set } else { bit_at(old frame, bit) }
  }

  frame[at / 8] = with_bit(frame[at / 8], 7 - at % 8, is_set)
}

fn with_bit(byte: u8, place: Int, is_set: Bool) -> u8 {
  require 0 <= place < 8
  claim every k in 0..8 {
    has_bit(result, k) == if k == place { is_set } else { has_bit(byte, k) }
  }

  mask = u8(1) << place
  if is_set { byte | mask } else { byte & ~mask }
}
