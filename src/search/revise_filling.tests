import random
import ../layouts { Layout }
import ../planner
import ../reading_helpers { reading }

fn alone(wanted: Reading) -> Request { Request { readings: [wanted], turns: none } }

fn with_slots(layout: Layout, slots: [Slot]) -> Layout? {
  Layout.checked(layout.frame_bits, layout.cycle, layout.slots + slots) catch _ { return none }
}

// Returns the new slots, once it's sure that they're all there and that they keep the rules.
fn filled(layout: Layout, requests: [Request]) -> List<Slot>? {
  slots = try fill(requests, layout.slots, layout.frame_bits, layout.cycle)
  expect with_slots(layout, slots) is not none
  expect slots.map(slot => slot.reading).sorted_by(placed => placed.name)
    == requests.flat_map(request => request.readings).sorted_by(wanted => wanted.name)
  slots
}

// Slots lie anywhere, as they may by hand, and their periods needn't divide the cycle.
fn scattered_layout(edit rng: random.Rng, frame_bits: FrameBits, cycle: Period) -> Layout {
  var layout = Layout.checked(frame_bits, cycle, [])
  for i in 0..rng.below(12) {
    period = rng.between(1, cycle + 1)
    slot = Slot {
      reading: reading("old{i}", rng.between(1, 3), 99),
      offset: rng.below(frame_bits),
      period,
      phase: rng.below(period),
    }

    layout = with_slots(layout, [slot]) else continue
  }

  layout
}

// Every place where the reading could be added, at a period that divides the cycle.
fn all_places(layout: Layout, wanted: Reading) -> List<Slot> {
  var places = List<Slot>()
  for period in 1..=layout.cycle {
    if layout.cycle % period != 0 { continue }
    for phase in 0..period {
      for offset in 0..layout.frame_bits {
        slot = Slot { reading: wanted, offset, period, phase }
        if with_slots(layout, [slot]) is not none { places.push(slot) }
      }
    }
  }

  places
}

fn can_add(layout: Layout, wanted: [Reading]) -> Bool {
  first = wanted.first() else return true
  all_places(layout, first)
    .any(slot => with_slots(layout, [slot]) is some(fuller) and can_add(fuller, wanted[1..]))
}

test "a lone reading gets a place if there is one, at the longest period with room" (seed: u64) {
  var rng = random.new(seed)
  for cycle in 1..=12 {
    layout = scattered_layout(edit rng, 12, cycle)
    wanted = reading("new", rng.between(1, 6), rng.between(1, 13))
    expect filled(layout, [alone(wanted)]).map(slots => slots[0].period)
      == all_places(layout, wanted).map(slot => slot.period).max()
  }
}

test "a lone reading gets a place in fixed turns if there is one, whatever they are" (seed: u64) {
  var rng = random.new(seed)
  for cycle in 1..=12 {
    layout = scattered_layout(edit rng, 12, cycle)
    wanted = reading("new", rng.between(1, 6), 99)
    for leader in layout.slots {
      places = List
        .filled_by(12, offset => Slot { ..leader, reading: wanted, offset })
        .filter(slot => with_slots(layout, [slot]) is not none)
      turns = Turns { period: leader.period, phase: leader.phase }
      found = filled(layout, [Request { readings: [wanted], turns }])
      expect if found is some(slots) { places.has(slots[0]) } else { places.is_empty() }
    }
  }
}

test "a group and two others get places whenever an exhaustive search finds some" (seed: u64) {
  var rng = random.new(seed)
  for cycle in 1..=4 {
    layout = scattered_layout(edit rng, 11, cycle)
    wanted = List.filled_by(4, i => {
      reading("r{i}", rng.between(2, 4), rng.between(1, 5), if i < 2 { "g" } else { none })
    })

    requests = [Request { readings: wanted[..2], turns: none }, alone(wanted[2]), alone(wanted[3])]
    expect (filled(layout, requests) is not none) == can_add(layout, wanted)
  }
}

test "a group is split among gaps, even where widest-first leaves one out" {
  wall = Slot { reading: reading("wall", 1, 1), offset: 7, period: 1, phase: 0 }
  members = List.filled_by(6, i => reading("r{i}", if i < 2 { 3 } else { 2 }, 1, "g"))
  request = Request { readings: members, turns: none }
  expect filled(Layout.checked(15, 1, [wall]), [request]) is not none
}

test "a fast reading goes at the top of its gap, if that leaves slow ones a longer run" {
  wall = Slot { reading: reading("wall", 3, 2), offset: 5, period: 2, phase: 0 }
  pair = Request { readings: [reading("a", 2, 3, "g"), reading("b", 4, 1, "g")], turns: none }
  requests = [pair, alone(reading("c", 2, 5)), alone(reading("d", 2, 2))]
  expect filled(Layout.checked(11, 2, [wall]), requests) is not none
}

test "a place whose turn never comes takes no bits" {
  idle = Slot { reading: reading("idle", 7, 2), offset: 1, period: 1, phase: 1 }
  expect fill([alone(reading("a", 7, 1))], [idle], 8, 2) is not none
}

const example: [u8] = embed "../../examples/readings.csv"

test "any few readings that are taken out of the example's layout find places again" {
  wanted = readings.parse(example.utf8_lossy())
  full = planner.plan(wanted, 64) else panic("the example fits 64 bits")
  var rng = random.new(1)
  for _ in 0..100 {
    removed = rng.sample(full.slots, rng.between(1, 12))
    left = full.slots.filter(slot => not removed.has(slot))
    groups = removed.map(slot => slot.reading).group_by(each => each.group else each.name)
    requests = groups.values().map(members => {
      leader = left.first_where(slot => slot.reading.is_sampled_with(members[0]))
      turns = leader.map(slot => Turns.of(slot))
      Request { readings: members, turns }
    })

    expect filled(Layout.checked(64, full.cycle, left), requests) is not none
  }
}
