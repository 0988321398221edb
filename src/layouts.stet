// Which bits each reading has, and in which frames. The planner, a file and the old C table all
// only propose slots: `Layout.checked` decides, and the claims say what it lets through.
import json { Json }
import ./readings { Interval, Name, Reading, flag, has_room }

// These limits are the old decoder's.
pub const max_frame_bits = 2048
pub const max_cycle = 256

pub type FrameBits = Int where 1 <= it <= max_frame_bits
pub type Offset = Int where 0 <= it < max_frame_bits
pub type Period = Int where 1 <= it <= max_cycle
pub type Turn = Int where 0 <= it < max_cycle  // A frame's place in the cycle.

pub data Slot {
  reading: Reading,
  offset: Offset,
  period: Period,
  phase: Turn,
  coded_from: Int? = none,  // The `low` that it had when it got this place, if that's been raised.
}
  where (coded_from else reading.low) <= reading.low, "coded_from is above low",
    has_room(reading.width, coded_from else reading.low, reading.high),
    "width is too small for coded_from to high and the out-of-range flag"

Slot is Json

pub type Layout {
  pub readonly frame_bits: FrameBits,
  pub readonly cycle: Period,
  pub readonly slots: List<Slot>,
  pub readonly retired: List<Slot>,  // Slots of earlier layouts, which old stations still read.
}
  // Every reading lies after the counter, and inside the frame.
  claim counter_bits(@cycle) <= @frame_bits
  claim every slot in @slots {
    counter_bits(@cycle) <= slot.offset and slot.offset + slot.reading.width <= @frame_bits
  }

  // No two readings share a bit in the same frame.
  claim every i in 0..@slots.size {
    every j in 0..i { share_no_bit(@slots[i], @slots[j], @cycle) }
  }

  // Each reading recurs within its interval.
  claim every slot in @slots { is_never_late(slot, @cycle) }

  // Readings of one group travel together.
  claim every i in 0..@slots.size {
    every j in 0..i { keep_group(@slots[i], @slots[j], @cycle) }
  }

  // A name picks out one reading, as it has to in a file of samples and in what's decoded.
  claim every i in 0..@slots.size {
    every j in 0..i { @slots[i].reading.name != @slots[j].reading.name }
  }

  // A retired place has its bits to itself, as a reading does.
  claim every i in 0..@retired.size { is_set_aside(@frame_bits, @cycle, @slots, @retired, i) }

// The claims count frames from the first one ever sent, so they run on across the cycle's end.
pub spec fn is_in_frame(slot: Slot, cycle: Period, frame: Int) -> Bool {
  frame % cycle % slot.period == slot.phase
}

pub spec fn uses_bit(slot: Slot, cycle: Period, frame: Int, bit: Int) -> Bool {
  is_in_frame(slot, cycle, frame) and slot.offset <= bit < slot.offset + slot.reading.width
}

spec fn share_no_bit(a: Slot, b: Slot, cycle: Period) -> Bool {
  every frame: Size {
    every bit: Int {
      not (uses_bit(a, cycle, frame, bit) and uses_bit(b, cycle, frame, bit))
    }
  }
}

pub spec fn arrives_within(slot: Slot, interval: Interval, cycle: Period, start: Int) -> Bool {
  any wait in 0..interval { is_in_frame(slot, cycle, start + wait) }
}

pub spec fn meets_interval(slot: Slot, interval: Interval, cycle: Period) -> Bool {
  every start: Size { arrives_within(slot, interval, cycle, start) }
}

pub spec fn is_never_late(slot: Slot, cycle: Period) -> Bool {
  meets_interval(slot, slot.reading.interval, cycle)
}

pub spec fn travel_together(a: Slot, b: Slot, cycle: Period) -> Bool {
  every frame: Size { is_in_frame(a, cycle, frame) == is_in_frame(b, cycle, frame) }
}

spec fn keep_group(a: Slot, b: Slot, cycle: Period) -> Bool {
  a.reading.group is none or a.reading.group != b.reading.group or travel_together(a, b, cycle)
}

spec fn can_coexist(a: Slot, b: Slot, cycle: Period) -> Bool {
  a.reading.name != b.reading.name and share_no_bit(a, b, cycle) and keep_group(a, b, cycle)
}

spec fn keeps_the_rules(
  frame_bits: FrameBits,
  cycle: Period,
  slots: [Slot],
  retired: [Slot],
) -> Bool {
  counter_bits(cycle) <= frame_bits
    and every i, slot in slots {
      counter_bits(cycle) <= slot.offset
        and slot.offset + slot.reading.width <= frame_bits
        and is_never_late(slot, cycle)
        and every j in 0..i { can_coexist(slot, slots[j], cycle) }
    }
    and every i in 0..retired.size { is_set_aside(frame_bits, cycle, slots, retired, i) }
}

spec fn is_set_aside(
  frame_bits: FrameBits,
  cycle: Period,
  slots: [Slot],
  retired: [Slot],
  i: Int,
) -> Bool {
  retired.get(i) is some(place)
    and counter_bits(cycle) <= place.offset
    and place.offset + place.reading.width <= frame_bits
    and every slot in slots { share_no_bit(place, slot, cycle) }
    and every j in 0..i { share_no_bit(place, retired[j], cycle) }
}

// There's a slot for each reading, in the list's order and with its requirements unchanged.
pub spec fn is_for(slots: [Slot], wanted: [Reading]) -> Bool {
  slots.size == wanted.size and every i, slot in slots { slot.reading == wanted[i] }
}

// A frame starts with its turn, in this many bits.
pub fn counter_bits(cycle: Period) -> Int {
  claim 0 <= result <= 8 and cycle <= 1 << result
  claim result == 0 or cycle > 1 << (result - 1)  // The old decoder expects as few as will do.

  (cycle - 1).bit_width()
}

pub fn Slot.end(self) -> Int { @offset + @reading.width }
pub fn Slot.is_due(self, turn: Size) -> Bool { turn % @period == @phase }

// The value that a code of 0 stands for, which is the `low` of the ground's table.
pub fn Slot.origin(self) -> Int { @coded_from else @reading.low }

pub fn Slot.code(self, value: Int) -> u64 {
  // A value in range can be recovered exactly, and only the others are flagged.
  claim if @reading.low <= value <= @reading.high { @origin() + result == value }
  claim (result == (1 << @reading.width) - 1) == (value < @reading.low or value > @reading.high)

  // No code is too large for its field, so none loses its top bits.
  claim result < 1 << @reading.width

  u64(if @reading.allows(value) { value - @origin() } else { flag(@reading.width) })
}

// Whether it's the earlier slot's reading, in the same place and with the same codes, so that a
// table with the earlier slot's row still reads it. Its range may be narrower.
pub fn Slot.continues(self, earlier: Slot) -> Bool {
  @offset == earlier.offset
    and @period == earlier.period
    and @phase == earlier.phase
    and @origin() == earlier.origin()
    and @reading.is_within(earlier.reading)
}

pub type Fault =
  | no_room_for_counter
  | misplaced(Name)
  | late(Name)
  | repeated(Name)
  | overlap(Name, Name)
  | separated(Name, Name)
  | retired_misplaced(Name)
  | retired_overlap(Name, Name)
  | uses_retired(reading: Name, retired: Name)

Fault is Shown {
  fn text(self) -> Text {
    match self {
      :no_room_for_counter => "the frame is too small for its counter"
      :misplaced(name) => "{name} lies on the counter or past the frame's end"
      :late(name) => "{name} doesn't recur within its interval"
      :repeated(name) => "two readings are named {name}"
      :overlap(a, b) => "{a} and {b} share a bit in the same frame"
      :separated(a, b) => "{a} and {b} are in one group, but not in the same frames"
      :retired_misplaced(name) =>
        "the retired place of {name} lies on the counter or past the frame's end"
      :retired_overlap(a, b) => "the retired places of {a} and {b} share a bit in the same frame"
      :uses_retired(name, retired) => "{name} uses a bit of the retired place of {retired}"
    }
  }
}

pub fn Layout.checked(
  frame_bits: FrameBits,
  cycle: Period,
  take slots: List<Slot>,
  take retired: List<Slot> = [],
) -> Layout {
  claim if succeeds {
    result.frame_bits == frame_bits and result.cycle == cycle and result.slots == old slots
  }

  claim if succeeds { result.retired == old retired }

  // No good layout is refused.
  claim if keeps_the_rules(frame_bits, cycle, old slots, old retired) { succeeds }

  if counter_bits(cycle) > frame_bits { fail Fault.no_room_for_counter }
  for i, slot in slots {
    name = slot.reading.name
    if slot.offset < counter_bits(cycle) or slot.end() > frame_bits { fail Fault.misplaced(name) }
    if not recurs_within(slot, slot.reading.interval, cycle) { fail Fault.late(name) }
    for j in 0..i { check_pair(slot, slots[j], cycle) }
  }

  for i in 0..retired.size { check_retired(frame_bits, cycle, slots, retired, i) }

  Layout { frame_bits, cycle, slots, retired }
}

fn check_retired(frame_bits: FrameBits, cycle: Period, slots: [Slot], retired: [Slot], i: Size) {
  require i < retired.size
  claim succeeds == is_set_aside(frame_bits, cycle, slots, retired, i)

  place = retired[i]
  name = place.reading.name
  if place.offset < counter_bits(cycle) or place.end() > frame_bits {
    fail Fault.retired_misplaced(name)
  }

  for slot in slots {
    if overlap(place, slot, cycle) { fail Fault.uses_retired(slot.reading.name, name) }
  }

  for j in 0..i {
    if overlap(place, retired[j], cycle) {
      fail Fault.retired_overlap(retired[j].reading.name, name)
    }
  }
}

// Whether the slot's turns meet this interval, which needn't be its own reading's.
pub fn recurs_within(slot: Slot, interval: Interval, cycle: Period) -> Bool {
  claim result == meets_interval(slot, interval, cycle)

  for turn in 0..cycle {
    if not is_due_within(slot, interval, cycle, turn) { return false }
  }

  prove every start: Size { arrives_within(slot, interval, cycle, start) } by {
    every_cycle_is_alike(slot, interval, cycle, start)
  }

  true
}

fn is_due_within(slot: Slot, interval: Interval, cycle: Period, start: Turn) -> Bool {
  claim result == arrives_within(slot, interval, cycle, start)

  for wait in 0..min(interval, cycle) {
    if slot.is_due((start + wait) % cycle) { return true }
  }

  // To wait for longer than a cycle only brings the same turns again.
  prove every wait in 0..interval { not is_in_frame(slot, cycle, start + wait) } by {
    // Whole cycles can be taken off the wait.
    prove (start + wait) % cycle == (start + wait % cycle) % cycle
    prove not is_in_frame(slot, cycle, start + wait % cycle)
  }

  false
}

proof fn every_cycle_is_alike(slot: Slot, interval: Interval, cycle: Period, start: Size) {
  require arrives_within(slot, interval, cycle, start % cycle)
  claim arrives_within(slot, interval, cycle, start)
}

fn check_pair(slot: Slot, earlier: Slot, cycle: Period) {
  claim succeeds == can_coexist(slot, earlier, cycle)

  a = earlier.reading
  b = slot.reading
  if a.name == b.name { fail Fault.repeated(a.name) }
  if overlap(slot, earlier, cycle) { fail Fault.overlap(a.name, b.name) }
  if a.is_sampled_with(b) and not have_same_turns(slot, earlier, cycle) {
    fail Fault.separated(a.name, b.name)
  }
}

fn overlap(a: Slot, b: Slot, cycle: Period) -> Bool {
  claim result != share_no_bit(a, b, cycle)

  if a.end() <= b.offset or b.end() <= a.offset { return false }
  for turn in 0..cycle {
    invariant every frame: Size {
      if frame % cycle < turn {
        not (is_in_frame(a, cycle, frame) and is_in_frame(b, cycle, frame))
      }
    }

    if a.is_due(turn) and b.is_due(turn) {
      spec bit = max(a.offset, b.offset)
      prove uses_bit(a, cycle, turn, bit) and uses_bit(b, cycle, turn, bit)
      return true
    }
  }

  false
}

pub proof fn same_turns_are_as_timely(a: Slot, b: Slot, interval: Interval, cycle: Period) {
  require meets_interval(a, interval, cycle), travel_together(a, b, cycle)
  claim meets_interval(b, interval, cycle)

  prove every start: Size { arrives_within(b, interval, cycle, start) } by {
    // A wait may end past the largest Size, but its frame has the turn of one in the first cycle.
    prove every wait in 0..interval {
      is_in_frame(a, cycle, start + wait) == is_in_frame(b, cycle, start + wait)
    } by {
      spec turn = (start + wait) % cycle
      prove is_in_frame(a, cycle, turn) == is_in_frame(b, cycle, turn)
    }
  }
}

pub fn have_same_turns(a: Slot, b: Slot, cycle: Period) -> Bool {
  claim result == travel_together(a, b, cycle)

  for turn in 0..cycle {
    invariant every frame: Size {
      if frame % cycle < turn { is_in_frame(a, cycle, frame) == is_in_frame(b, cycle, frame) }
    }

    if a.is_due(turn) != b.is_due(turn) { return false }
  }

  true
}
