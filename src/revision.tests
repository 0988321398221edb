import random
import ./c_tables { c_table }
import ./legacy { Legacy }
import ./samples

fn nibble(name: Name, interval: Int, group: Name? = none) -> Reading {
  Reading { name, width: 4, interval, low: 0, high: 9, group }
}

// Each reading gets a column of its own, at this period and phase.
fn columns(frame_bits: Int, cycle: Period, rows: [(Name, Int, Int)]) -> Layout {
  Layout.checked(frame_bits, cycle, List.filled_by(rows.size, i => {
    (name, period, phase) = rows[i]
    Slot { reading: nibble(name, 99), offset: layouts.counter_bits(cycle) + 4 * i, period, phase }
  }))
}

fn changes(base: Layout, wanted: [Reading]) -> Text {
  report(base, revise(base, wanted, false)).lines()[1..].join(" ")
}

test "a reading moves if its width changes, its range reaches further or its turns become too few" {
  base = columns(16, 4, [("a", 2, 1)])
  a = nibble("a", 2)
  expect changes(base, [a]) == "a,kept"
  for edited in [
    Reading { ..a, width: 5 },
    Reading { ..a, width: 3, high: 6 },
    Reading { ..a, low: -1 },
    Reading { ..a, high: 10 },
    Reading { ..a, low: 5, high: 10 },
    Reading { ..a, interval: 1 },
    Reading { ..a, interval: 1, high: 8 },
  ] {
    expect changes(base, [edited]) == "a,moved"
  }
}

test "a range may be narrowed at either end, down to one value, but going back takes a new place" {
  (low, high) = each((1, 9), (0, 8), (3, 6), (0, 0), (4, 4), (9, 9))
  base = columns(8, 1, [("a", 1, 0)])
  wide = nibble("a", 1)
  tight = Reading { ..wide, low, high }
  expect changes(base, [tight]) == "a,narrowed"

  narrowed = revise(base, [tight], false)
  expect changes(narrowed, [tight]) == "a,kept"
  expect changes(narrowed, [wide]) == "a,moved"
}

test "codes count from the first low however often it's raised, until the reading moves" {
  var layout = columns(9, 2, [("a", 2, 0)])
  reclaim = each(false, true)
  for low in [2, 2, 5] {
    layout = revise(layout, [Reading { ..nibble("a", 2), low }], reclaim)
    expect layout.slots[0].code(7) == 7
  }

  moved = revise(layout, [Reading { ..nibble("a", 1), low: 6 }], reclaim)
  expect moved.slots[0].code(7) == 1 and moved.retired == layout.slots
}

test "a member with a raised low may lead a group whose other ranges are nothing like its own" {
  base = columns(16, 2, [("a", 2, 1), ("b", 2, 0)])
  leader = Reading { ..nibble("a", 4, "g"), low: 3 }
  follower = Reading { ..nibble("b", 4, "g"), low: 3 }
  urgent = Reading { ..nibble("c", 2, "g"), low: -99, high: -90 }
  expect changes(base, [leader, follower, urgent]) == "a,narrowed b,moved c,added"
}

test "old turns are judged by their gaps, and not by their period" {
  // Turns 3 and 7 leave a gap of 6 across the cycle's end, and turn 2 comes every 10 frames.
  base = columns(24, 10, [("a", 4, 3), ("b", 200, 2)])
  expect changes(base, [nibble("a", 6), nibble("b", 10)]) == "a,kept b,kept"
  expect changes(base, [nibble("a", 5), nibble("b", 9)]) == "a,moved b,moved"
}

test "a group follows its first member whose turns suit them all" {
  base = columns(32, 4, [("slow", 4, 0), ("even", 2, 0), ("odd", 2, 1), ("fast", 1, 0)])
  wanted = [nibble("slow", 4, "g"), nibble("odd", 2, "g"), nibble("even", 2, "g")]
  expect changes(base, wanted + [nibble("fast", 4, "g")])
    == "slow,moved odd,kept even,moved fast,moved"
  expect changes(base, wanted[1..] + [nibble("new", 1, "g")])
    == "odd,moved even,moved new,added slow,dropped fast,dropped"
}

test "members with the same turns are kept, even if their periods differ" {
  base = columns(10, 4, [("a", 4, 1), ("b", 3, 1)])
  expect changes(base, [nibble("a", 4, "g"), nibble("b", 4, "g")]) == "a,kept b,kept"
}

test "a group may have the name of a reading outside it" {
  base = columns(9, 2, [("a", 2, 0), ("b", 2, 1)])
  expect changes(base, [nibble("a", 2), nibble("b", 2, "a")]) == "a,kept b,kept"
}

test "reclaiming frees what was retired before, but not what's retired now" {
  first = columns(8, 1, [("a", 1, 0), ("b", 1, 0)])
  second = revise(first, [nibble("b", 1)], true)
  expect second.retired == [first.slots[0]]
  expect revise(second, [nibble("a", 1)], false) fails NoRoom { names: ["a"] }
  expect revise(second, [nibble("c", 1), nibble("a", 1)], true) fails NoRoom { names: ["c", "a"] }

  third = revise(second, [nibble("a", 1)], true)
  expect third.slots[0].offset == 0 and third.retired == second.slots
}

test "a repeated name is reported before a lack of room" {
  name: Name = each("a", "new")
  expect revise(
    columns(4, 1, [("a", 1, 0)]),
    [nibble(name, 1), nibble(name, 1)],
    false,
  ) fails readings.ListError.repeated(name)
}

// The model of what stays. It works on lists of turns, and shares no helper with the code.
fn turns_of(slot: Slot, cycle: Period) -> List<Int> {
  List.filled_by(cycle, turn => turn).filter(turn => turn % slot.period == slot.phase)
}

fn longest_wait(turns: [Int], cycle: Period) -> Int {
  var longest = turns[0] + cycle - turns[turns.size - 1]
  for i in 1..turns.size { longest = max(longest, turns[i] - turns[i - 1]) }
  longest
}

fn turns_if_it_can_stay(base: Layout, reading: Reading) -> List<Int>? {
  slot = try base.slots.first_where(each => each.reading.name == reading.name)
  was = slot.reading
  if reading.width != was.width or reading.low < was.low or reading.high > was.high { return none }
  turns = turns_of(slot, base.cycle)
  if longest_wait(turns, base.cycle) <= reading.interval { turns } else { none }
}

fn stays(base: Layout, wanted: [Reading], reading: Reading) -> Bool {
  own = turns_if_it_can_stay(base, reading) else return false
  if reading.group is none { return true }

  members = wanted.filter(other => other.group == reading.group)
  for member in members {
    turns = turns_if_it_can_stay(base, member) else continue
    if members.all(other => longest_wait(turns, base.cycle) <= other.interval) {
      return own == turns
    }
  }

  false
}

fn expected_report(base: Layout, wanted: [Reading]) -> Text {
  old_names = base.slots.map(slot => slot.reading.name)
  listed = wanted.map(reading => {
    at = old_names.find(reading.name) else return "{reading.name},added\n"
    if not stays(base, wanted, reading) { return "{reading.name},moved\n" }
    was = base.slots[at].reading
    is_smaller = reading.high - reading.low < was.high - was.low
    "{reading.name},{if is_smaller { "narrowed" } else { "kept" }}\n"
  })

  gone = old_names.filter(name => wanted.all(reading => reading.name != name))
  "reading,change\n" + listed.join("") + gone.map(name => "{name},dropped\n").join("")
}

// As in a layout made by hand, periods needn't divide the cycle.
fn first_layout(edit rng: random.Rng) -> Layout {
  cycle = rng.between(1, 8)
  columns(rng.between(24, 48), cycle, List.filled_by(5, i => {
    period = rng.between(1, cycle + 2)
    (Name("r{i}"), period, rng.below(min(period, cycle)))
  }))
}

fn narrow(edit rng: random.Rng, reading: Reading) -> Reading {
  low = rng.between(reading.low, reading.high)
  Reading { ..reading, low, high: rng.between(low, reading.high) }
}

// With so few names, readings often stay, leave and return.
fn next_list(edit rng: random.Rng, layout: Layout) -> List<Reading> {
  pool = List.filled_by(7, i => {
    var reading =
      layout.slots.first_where(slot => slot.reading.name == "r{i}")?.reading else nibble("r{i}", 8)
    match rng.below(16) {
      0 => reading.width = rng.between(4, 5)
      1 => reading.low = min(rng.between(-3, 0), reading.high)
      2 => reading.high = max(rng.between(8, 10), reading.low)
      3 | 4 => reading.interval = rng.between(1, 9)
      5..=8 => reading.group = "g{rng.below(2)}"
      9 => reading.group = none
      10..=12 => reading = narrow(edit rng, reading)
      else => {}
    }

    reading
  })

  rng.sample(pool, rng.between(4, 7))
}

test "over a series of revisions, what's kept and what's retired follow the model" (seed: u64) {
  var rng = random.new(seed)
  var base = first_layout(edit rng)
  for _ in 0..8 {
    wanted = next_list(edit rng, base)
    reclaim = rng.below(3) == 0
    names = wanted.map(reading => reading.name)
    kept = wanted.filter(reading => stays(base, wanted, reading)).map(reading => reading.name)
    revised = revise(base, wanted, reclaim) catch NoRoom(refusal) {
      expect not refusal.names.is_empty()
      expect refusal.names == names.filter(name => not kept.has(name))
      continue
    }

    expect report(base, revised) == expected_report(base, wanted)
    vacated = base.slots.filter(slot => not kept.has(slot.reading.name))
    expect revised.retired == if reclaim { vacated } else { base.retired + vacated }
    base = revised
  }
}

// This goes by names alone, as someone at the station would.
fn shows_no_wrong_value(station: Layout, flying: Layout) -> Bool {
  values = samples.generate(flying)
  heard = Legacy.decode(c_table(station), frames.encode_all(flying, values))
  for number, sample in values {
    for field in heard[number].fields {
      if field.value is :out_of_range { continue }
      name = station.slots[field.row].reading.name
      column = flying.slots.find_where(slot => slot.reading.name == name) else return false
      if field.value != :good(sample[column]) { return false }
    }
  }

  true
}

test "the old decoder shows no wrong value with any table since the last reclaiming" (seed: u64) {
  var rng = random.new(seed)
  var flying = first_layout(edit rng), stations = List<Layout>()
  for _ in 0..8 {
    reclaim = rng.below(4) == 0
    revised = revise(flying, next_list(edit rng, flying), reclaim) catch NoRoom(_) { continue }
    if reclaim { stations.clear() }
    stations.push(replace(edit flying, revised))
    expect stations.all(station => shows_no_wrong_value(station, flying))
  }
}

// The values that were in range come through, and the flag comes in place of any other.
fn shows_just_the_range(station: Layout, flying: Layout, wanted: [Reading], value: Int) -> Bool {
  values = List.filled(flying.cycle, List.filled(wanted.size, value))
  heard = Legacy.decode(c_table(station), frames.encode_all(flying, values))
  fields = heard.flat_map(frame => frame.fields)
  wanted.all(reading => {
    own = fields.filter(field => station.slots[field.row].reading.name == reading.name)
    is_in_range = reading.low <= value <= reading.high
    not own.is_empty()
      and own.all(field => field.value == if is_in_range { :good(value) } else { :out_of_range })
  })
}

test "narrowing alone moves and retires nothing, and both tables show just the new ranges" (
  seed: u64,
) {
  var rng = random.new(seed)
  var base = first_layout(edit rng)
  for _ in 0..4 {
    base = revise(base, next_list(edit rng, base), false) catch NoRoom(_) { continue }
  }

  var wanted = base.slots.map(slot => narrow(edit rng, slot.reading))
  rng.shuffle(edit wanted)
  reclaim = rng.below(2) == 0
  revised = revise(base, wanted, reclaim)
  expect revised.retired == if reclaim { [] } else { base.retired }

  places = [base, revised].map(layout => {
    Map.of(layout.slots, slot => (slot.reading.name, (slot.offset, slot.period, slot.phase)))
  })

  expect places[0] == places[1]
  for value in -4..=16 {
    expect shows_just_the_range(base, revised, wanted, value)
    expect shows_just_the_range(revised, revised, wanted, value)
  }
}
