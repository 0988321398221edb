// What it means for a list only to narrow ranges, and the lemmas behind the claims about that.
part of revision

// The earlier table finds a narrowed reading's exact code if it's in the new range, and else the
// flag.
pub proof fn narrowed_reading_arrives(
  later: Layout,
  frame: [u8],
  frame_number: Size,
  sample: [Int],
  i: Size,
  row: Slot,
) {
  require is_encoding(frame, later, frame_number, sample), i < later.slots.size
  require later.slots[i].continues(row), layouts.is_in_frame(row, later.cycle, frame_number)
  claim if later.slots[i].reading.low <= sample[i] <= later.slots[i].reading.high {
    holds(frame, row.offset, row.reading.width, u64(sample[i] - row.origin()))
      and sample[i] <= row.reading.high
  } else {
    is_flagged(frame, row)
  }
}

// The two differ at most in their ranges, and the new one allows no value that the old one didn't.
spec fn is_narrowing_of(reading: Reading, was: Reading) -> Bool {
  reading.name == was.name
    and reading.width == was.width
    and reading.interval == was.interval
    and reading.group == was.group
    and was.low <= reading.low
    and reading.high <= was.high
}

// The list has just the base's readings, in any order, and any of them may have a narrower range.
spec fn only_narrows(wanted: [Reading], base: Layout) -> Bool {
  has_distinct_names(wanted)
    and every reading in wanted {
      any row in base.slots { is_narrowing_of(reading, row.reading) }
    }
    and every row in base.slots {
      any reading in wanted { reading.name == row.reading.name }
    }
}

spec fn is_unmoved(slot: Slot, base: Layout) -> Bool {
  any row in base.slots { slot.continues(row) }
}

spec fn has_slot_for(slots: [Slot], reading: Reading) -> Bool {
  any slot in slots { slot.reading.name == reading.name }
}

spec fn is_member_in_old_place(slot: Slot, members: [Reading], old_slots: Map<Name, Slot>) -> Bool {
  members.has(slot.reading)
    and old_slots.get(slot.reading.name) is some(row)
    and slot.continues(row)
}

// The members are only narrowed, and their old slots came in time and together.
spec fn can_all_stay(members: [Reading], old_slots: Map<Name, Slot>, cycle: Period) -> Bool {
  every reading in members {
    old_slots.get(reading.name) is some(row)
      and is_narrowing_of(reading, row.reading)
      and is_never_late(row, cycle)
      and every other in members {
        old_slots.get(other.name) is some(beside) and travel_together(row, beside, cycle)
      }
  }
}

proof fn narrowed_group_can_stay(members: [Reading], old_slots: Map<Name, Slot>, base: Layout) {
  require every row in base.slots { old_slots.get(row.reading.name) == row }
  require every reading in members {
    any row in base.slots { is_narrowing_of(reading, row.reading) }
  }

  require every a in members {
    every b in members { a.name == b.name or a.is_sampled_with(b) }
  }

  claim can_all_stay(members, old_slots, base.cycle)
}

// In a group that's only narrowed, every member has the most urgent one's old turns. So any of them
// can lead, and none is left behind.
proof fn narrowed_turns_suit_all(
  members: [Reading],
  old_slots: Map<Name, Slot>,
  urgent: Reading,
  cycle: Period,
) {
  require members.has(urgent)
  claim if can_all_stay(members, old_slots, cycle) {
    old_slots.get(urgent.name) is some(row) and every slot: Slot {
      if is_member_in_old_place(slot, members, old_slots) {
        travel_together(row, slot, cycle) and meets_interval(slot, urgent.interval, cycle)
      }
    }
  }

  if can_all_stay(members, old_slots, cycle) and old_slots.get(urgent.name) is some(row) {
    prove every slot: Slot {
      if travel_together(row, slot, cycle) { meets_interval(slot, urgent.interval, cycle) }
    } by {
      layouts.same_turns_are_as_timely(row, slot, urgent.interval, cycle)
    }
  }
}
