import random
import ./c_tables { c_table }
import ./cross_check
import ./legacy { Legacy }
import ./reading_helpers { reading }
import ./samples

fn planned(wanted: [Reading], frame_bits: FrameBits) -> Layout {
  plan(wanted, frame_bits) else panic("no layout was found")
}

type SmallInterval = Int where 1 <= it <= 12
type Group = gyro | power
data Wish { width: readings.Width, interval: SmallInterval, group: Group? }

test "in the tightest frame, the ground hears everything in time and groups together" (
  wishes: [Wish; 7],
) {
  set_time_limit(5m)  // Each case searches in full at several sizes that are too small.
  wanted = List.filled_by(
    7,
    i => reading("r{i}", wishes[i].width, wishes[i].interval, wishes[i].group?.name),
  )
  layout = planned(wanted, bits_that_suffice(wanted, 1) else panic("seven readings always fit"))
  sent = cross_check.verified_frames(layout, samples.generate(layout))
  heard = Legacy.decode(c_table(layout), sent).map(frame => frame.fields.map(field => field.row))

  for i, wish in wishes {
    expect heard.any(rows => rows.has(i))
    var silence = 0
    for rows in heard {
      silence = if rows.has(i) { 0 } else { silence + 1 }
      expect silence < wish.interval
      for j, other in wishes {
        if wish.group is not none and wish.group == other.group {
          expect rows.has(i) == rows.has(j)
        }
      }
    }
  }
}

test "it fits what was fitted by hand, in no more bits" {
  hand = c_tables.hand_layout()
  expect planned(hand.slots.map(slot => slot.reading), hand.frame_bits).cycle == 8
}

test "readings only take turns if they have to" {
  wanted = [reading("a", 8, Int.max_value()), reading("b", 8, 1000)]
  expect planned(wanted, 16).cycle == 1 and planned(wanted, 15).cycle == 2
  expect plan(wanted, 8) is none  // The counter needs a bit too.
  expect bits_that_suffice(wanted, 8) == 9
}

test "a group comes as often as its most urgent reading" {
  wanted = [
    reading("a", 4, 9, "g"),
    reading("b", 8, 4),
    reading("c", 4, 2, "g"),
    reading("d", 8, 4),
  ]
  expect planned(wanted, 10).slots.map(slot => slot.period) == [2, 4, 2, 4]
}

// Three readings share one byte, and three share the next two. With the counter, that's 27 bits.
test "slow readings take the turns that a fast one leaves, beside readings of another rate" {
  wanted = [
    reading("current", 16, 2),
    reading("temp_x", 8, 3),
    reading("temp_y", 8, 3),
    reading("temp_z", 8, 3),
    reading("uptime", 16, 6),
    reading("resets", 16, 6),
  ]
  expect plan(wanted, 32) is not none
  expect bits_that_suffice(wanted, 8) == 27
}

test "a cycle needn't be a power of two, and can be as long as the old decoder allows" {
  count = each(3, 7, 256)
  expect planned(List.filled_by(count, i => reading("r{i}", 32, count)), 40).cycle == count
}

test "no cycle is passed over for a longer one" {
  count = each(1..=33)
  expect planned(List.filled_by(count, i => reading("r{i}", 32, 256)), 40).cycle == count
}

test "the size that's named is the one that does, in a large frame too" {
  count = each(5, 13, 37, 66)
  wanted = List.filled_by(count, i => reading("r{i}", 31, 1))
  expect bits_that_suffice(wanted, 8) == 31 * count
  expect plan(wanted, 31 * count) is not none
}

test "some readings fit no frame" {
  expect bits_that_suffice(List.filled_by(65, i => reading("r{i}", 32, 1)), 64) is none
}

test "a repeated name is the user's mistake, and not a panic" {
  expect plan([reading("a", 4, 1), reading("a", 4, 1)], 8) fails :repeated("a")
}

// A layout that's written without the planner, in which all the readings are in the same bits.
data Lane { cycle: Period, turns: List<(Period, layouts.Turn)> }

// Expects `plan` to fit the lane's readings, in any order, beside one that's in every frame.
fn expect_as_tight_as(lane: Lane, width: WideWidth, spare: Few, seed: u64) {
  offset = counter_bits(lane.cycle)
  var slots = List.filled_by(lane.turns.size, i => {
    (period, phase) = lane.turns[i]
    Slot { reading: reading("r{i}", width, period), offset, period, phase }
  })

  slots.push(Slot { reading: reading("mode", 3, 1), offset: offset + width, period: 1, phase: 0 })

  var rng = random.new(seed)
  rng.shuffle(edit slots)
  by_hand = Layout.checked(offset + width + 3, lane.cycle, slots)
  expect plan(by_hand.slots.map(slot => slot.reading), by_hand.frame_bits + spare) is not none
}

type WideWidth = Int where 8 <= it <= 32
type Few = Int where 0 <= it <= 3
type Factor = Int where 1 <= it <= 6

test "slow readings fill every turn that fast ones leave, if the cycle cuts their period short" (
  fast: Factor,
  rounds: Factor,
  tail: Factor,
  cut: Factor,
  width: WideWidth,
  spare: Few,
  seed: u64,
) {
  set_time_limit(5m)  // The first search fails in full before the second starts.
  period = fast + tail + cut
  var lane = Lane { cycle: rounds * period + fast + tail, turns: [] }
  for turn in 0..lane.cycle {
    if turn < fast { lane.turns.push((period, turn)) }
    if turn % period >= fast { lane.turns.push((lane.cycle, turn)) }
  }

  expect_as_tight_as(lane, width, spare, seed)
}

test "two intervals with a common factor fill every turn between them" (
  factors: [Factor; 2],
  is_first: [Bool; 6],
  common: Factor,
  width: WideWidth,
  spare: Few,
  seed: u64,
) {
  set_time_limit(5m)  // The first search fails in full before the second starts.
  (first, second) = (common * (factors[0] + 1), common * factors[1])
  var lane = Lane { cycle: first * second / common, turns: [] }
  for turn in 0..lane.cycle {
    period = if is_first[turn % common] { first } else { second }
    if turn < period { lane.turns.push((period, turn)) }
  }

  expect_as_tight_as(lane, width, spare, seed)
}
