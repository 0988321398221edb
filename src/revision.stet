// Fits a new list of readings into a layout that's in orbit, so that stations which still have an
// old table show no wrong value.
part narrowing_proofs

import ./frames { holds, is_encoding, is_flagged }
import ./layouts {
  Layout, Period, Slot, have_same_turns, is_never_late, meets_interval, recurs_within,
  travel_together,
}
import ./readings { Name, Reading, has_distinct_names }
import ./search/revise_filling { Request }
import ./search/timing { Turns }

pub data NoRoom { names: List<Name> }

NoRoom is Shown {
  fn text(self) -> Text {
    "found too little room for the readings that need places: {@names.join(", ")}"
  }
}

// Every row of the earlier table is continued by a slot of the later layout, or else its place is
// retired.
pub spec fn is_safe_for(later: Layout, earlier: Layout) -> Bool {
  later.frame_bits == earlier.frame_bits
    and later.cycle == earlier.cycle
    and every row in earlier.slots {
      any slot in later.slots { slot.continues(row) }
        or any place in later.retired { place.continues(row) }
    }
}

// Wherever a station with the earlier table looks in a later frame, it finds the flag, or else that
// frame's value of the reading with the same name, coded by the station's own range.
pub proof fn no_wrong_value(
  later: Layout,
  earlier: Layout,
  frame: [u8],
  frame_number: Size,
  sample: [Int],
  row: Slot,
) {
  require is_safe_for(later, earlier), is_encoding(frame, later, frame_number, sample)
  require earlier.slots.has(row), layouts.is_in_frame(row, earlier.cycle, frame_number)
  claim is_flagged(frame, row) or any i, slot in later.slots {
    slot.reading.name == row.reading.name
      and holds(frame, row.offset, row.reading.width, row.code(sample[i]))
  }
}

pub spec fn remembers(later: Layout, earlier: Layout) -> Bool {
  every place in earlier.retired { later.retired.has(place) }
}

// A table that was safe stays safe, and so it does across any number of revisions.
pub proof fn stays_safe(earlier: Layout, base: Layout, revised: Layout) {
  require is_safe_for(base, earlier), is_safe_for(revised, base), remembers(revised, base)
  claim is_safe_for(revised, earlier)
}

pub fn revise(base: Layout, wanted: [Reading], reclaim: Bool) -> Layout {
  // No reading is left out, and none has its requirements eased to make it fit.
  claim if succeeds { layouts.is_for(result.slots, wanted) }
  claim if succeeds { is_safe_for(result, base) }
  claim if succeeds and not reclaim { remembers(result, base) }

  // A list that only narrows ranges is never refused, and moves and retires nothing.
  claim if only_narrows(wanted, base) {
    succeeds
      and every slot in result.slots { is_unmoved(slot, base) }
      and result.retired == if reclaim { [] } else { base.retired }
  }

  readings.check_names(wanted)
  (staying, requests) = sort_out(base, wanted)
  staying_names = Set.of(staying.map(slot => slot.reading.name))

  // Each of the base's slots either stays or is retired now, so none of their bits is free.
  still_retired: List<Slot> = if reclaim { [] } else { base.retired }
  found = revise_filling.fill(requests, base.slots + still_retired, base.frame_bits, base.cycle)
    else fail NoRoom {
      names: wanted.map(reading => reading.name).filter(name => not staying_names.has(name)),
    }

  placed = staying + found
  slots = in_order_of(wanted, placed)
  vacated = base.slots.filter(row => not slots.any(slot => slot.continues(row)))
  prove if only_narrows(wanted, base) {
    every slot in slots { is_unmoved(slot, base) }
  } by {
    prove every slot in placed { wanted.has(slot.reading) and is_unmoved(slot, base) }
  }

  Layout.checked(base.frame_bits, base.cycle, slots, still_retired + vacated) catch fault {
    panic("the revision broke a rule: {fault}")
  }
}

// Returns each reading's slot, which is found by its name.
fn in_order_of(wanted: [Reading], slots: [Slot]) -> List<Slot> {
  claim layouts.is_for(result, wanted)
  claim if has_distinct_names(wanted) and every slot in slots { wanted.has(slot.reading) } {
    every slot in result { slots.has(slot) }
  }

  places = Map.of(slots, slot => (slot.reading.name, slot))
  wanted.map(reading => Slot { ..places[reading.name], reading })
}

// Returns the slots of the readings that stay, whether kept or narrowed, and requests for the rest.
fn sort_out(base: Layout, wanted: [Reading]) -> (List<Slot>, List<Request>) {
  claim every slot in result.0 { wanted.has(slot.reading) and is_unmoved(slot, base) }
  claim if only_narrows(wanted, base) {
    result.1.is_empty() and every reading in wanted { has_slot_for(result.0, reading) }
  }

  // A reading outside any group is treated as a group of its own.
  groups = wanted.group_by(reading => (reading.group is none, reading.group else reading.name))
  old_slots = Map.of(base.slots, slot => (slot.reading.name, slot))
  prove every row in base.slots { old_slots.get(row.reading.name) == row }

  var staying = List<Slot>(), requests = List<Request>()
  for _, members in groups {
    invariant every slot in staying { wanted.has(slot.reading) and is_unmoved(slot, base) }
    invariant if only_narrows(wanted, base) {
      requests.is_empty() and every key, group in groups {
        _rest.has(key) or every reading in group { has_slot_for(staying, reading) }
      }
    }

    prove if only_narrows(wanted, base) { can_all_stay(members, old_slots, base.cycle) } by {
      prove every reading in members { wanted.has(reading) }
      narrowed_group_can_stay(members, old_slots, base)
    }

    in_step = staying_members(members, old_slots, base.cycle)
    others = members.filter(reading => not in_step.any(slot => slot.reading.name == reading.name))
    turns = in_step.first().map(slot => Turns.of(slot))
    staying.extend(in_step)
    if not others.is_empty() { requests.push(Request { readings: others, turns }) }
  }

  (staying, requests)
}

// Returns the slots of a group's members that keep their places. The group takes the first's turns.
fn staying_members(members: [Reading], old_slots: Map<Name, Slot>, cycle: Period) -> List<Slot> {
  claim every slot in result { is_member_in_old_place(slot, members, old_slots) }
  claim if can_all_stay(members, old_slots, cycle) {
    every reading in members { has_slot_for(result, reading) }
  }

  able = members.filter_map(reading => stay(try old_slots.get(reading.name), reading, cycle))
  urgent = members.min_by(reading => reading.interval) else panic("a group has a member")
  proof narrowed_turns_suit_all(members, old_slots, urgent, cycle)
  leader = able.first_where(slot => recurs_within(slot, urgent.interval, cycle)) else return []
  able.filter(slot => have_same_turns(slot, leader, cycle))
}

// Returns the reading in its old place, if it can stay there.
fn stay(old_slot: Slot, reading: Reading, cycle: Period) -> Slot? {
  claim if result is some(slot) { slot.continues(old_slot) and slot.reading == reading }
  claim if is_narrowing_of(reading, old_slot.reading) and is_never_late(old_slot, cycle) {
    result is not none
  }

  if not reading.is_within(old_slot.reading) { return none }

  // An old station adds each code to the `low` in its own table, so the codes can't change.
  coded_from = if reading.low > old_slot.origin() { old_slot.origin() } else { none }
  slot = Slot { ..old_slot, reading, coded_from }
  if recurs_within(slot, reading.interval, cycle) { slot } else { none }
}

// A CSV row for each reading, with what became of it.
pub fn report(base: Layout, revised: Layout) -> Text {
  old_slots = Map.of(base.slots, slot => (slot.reading.name, slot))
  var csv = "reading,change\n"
  for slot in revised.slots {
    change = match old_slots.get(slot.reading.name) {
      some(was) if not slot.continues(was) => "moved"
      some(was) => if was.reading.is_within(slot.reading) { "kept" } else { "narrowed" }
      none => "added"
    }

    csv.add("{slot.reading.name},{change}\n")
  }

  names = Set.of(revised.slots.map(slot => slot.reading.name))
  for slot in base.slots {
    if not names.has(slot.reading.name) { csv.add("{slot.reading.name},dropped\n") }
  }

  csv
}
