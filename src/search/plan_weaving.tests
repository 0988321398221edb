import ../layouts { Layout, Slot }
import ../readings { Reading }

fn slot_of(name: Str, block: Block, place: Place, cycle: Period) -> Slot {
  reading = Reading { name, width: block.width, interval: block.interval, low: 0, high: 0 }
  offset = counter_bits(cycle) + place.offset
  Slot { reading, offset, period: place.period, phase: place.phase }
}

// Returns the cycle that's found, and fails if the places break a rule.
fn woven_cycle(sizes: [(Int, Int)], frame_bits: FrameBits) -> Period? {
  blocks = sizes.map(((width, interval)) => Block { width, interval })
  (cycle, places) = try weave(blocks, frame_bits)
  slots = List.filled_by(blocks.size, i => slot_of("r{i}", blocks[i], places[i], cycle))
  Layout.checked(frame_bits, cycle, slots).cycle
}

type Count = Int where 1 <= it <= 6
type ShortInterval = Int where 1 <= it <= 40

test "whatever it finds keeps the rules, even in the tightest frame" (
  kinds: [(Count, readings.Width, ShortInterval); 4],
  long_interval: readings.Interval,
) {
  var sizes: List<(Int, Int)> = [(5, long_interval)]
  for (count, width, interval) in kinds { sizes.grow_by(count, (width, interval)) }

  var low = 0, high = 1024
  while high - low > 1 {
    middle = (low + high) / 2
    if woven_cycle(sizes, middle) is none { low = middle } else { high = middle }
  }

  expect high <= sizes.sum(size => size.0)
}

// Every set of turns that meets the interval, with a bit for each turn.
fn timely_turns(interval: Int, cycle: Period) -> List<Int> {
  var found = List<Int>()
  for period in 1..=cycle {
    for phase in 0..period {
      slot = slot_of("r", Block { width: 1, interval }, Place { offset: 0, period, phase }, cycle)
      if not layouts.recurs_within(slot, interval, cycle) { continue }
      bits = List.filled_by(cycle, turn => if slot.is_due(turn) { 1 << turn } else { 0 })
      found.push_unique(bits.sum())
    }
  }

  found
}

// Every way to add some of these sets with no turn used twice, as a count and the turns then taken.
fn every_choice(sets: [Int], taken: Int) -> List<(Int, Int)> {
  var choices: List<(Int, Int)> = [(0, taken)]
  for turns in sets {
    choices += choices.filter_map(((count, used)) => {
      if (used & turns) == 0 { (count + 1, used | turns) } else { none }
    })
  }

  choices
}

test "blocks of two intervals share one field whenever an exhaustive search says that they can" {
  cycle = each(2..=10)
  for fast in 2..cycle {
    for slow in fast + 1..=cycle {
      slow_turns = timely_turns(slow, cycle)
      var most_slow = Map<Int, Int>()
      for (fast_count, taken) in every_choice(timely_turns(fast, cycle), 0) {
        edit most = most_slow.get_or_insert(fast_count, 0)
        for (count, _) in every_choice(slow_turns, taken) { most = max(most, count) }
      }

      for fast_count, slow_count in most_slow {
        sizes = List.filled(fast_count, (32, fast)) + List.filled(slow_count, (32, slow))
        expect woven_cycle(sizes, counter_bits(cycle) + 32) is some(found) and found <= cycle
      }
    }
  }
}

test "what fits the tightest frame fits any larger one" {
  for spare in 0..=32 {
    expect woven_cycle(List.filled(1, (32, 3)) + List.filled(5, (32, 8)), 35 + spare) is not none
    expect woven_cycle(List.filled(8, (32, 16)) + List.filled(10, (32, 20)), 39 + spare) is not none
  }
}

fn repeated(kinds: [(Int, Int, Int)]) -> List<(Int, Int)> {
  kinds.flat_map(((count, width, interval)) => List.filled(count, (width, interval)))
}

test "three intervals keep out of each other's way" {
  expect woven_cycle(repeated([(3, 32, 15), (6, 32, 30), (21, 32, 35)]), 40) == 210
  expect woven_cycle(repeated([(2, 32, 8), (5, 32, 12), (6, 32, 18)]), 39) == 72
}

test "intervals that differ a little share a period" {
  expect woven_cycle(repeated([(4, 8, 16), (4, 8, 17), (5, 8, 20), (5, 8, 21)]), 15) == 80
}

test "narrow blocks lie side by side in the turns that wide ones leave" {
  expect woven_cycle(repeated([(2, 16, 3), (4, 32, 8), (1, 20, 8), (1, 12, 8)]), 35) == 8
}

test "wide blocks interlock in one field, and narrow ones in another" {
  expect woven_cycle(repeated([(4, 12, 6), (2, 12, 10), (1, 32, 4), (7, 32, 10)]), 48) == 10
}
