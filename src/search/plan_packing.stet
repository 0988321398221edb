// The first search of `plan`. It packs blocks of bits into the empty frames of a cycle, one at a
// time and at periods that divide the cycle. The problem is NP-hard, so this makes two greedy tries
// and then a bounded number of perturbed ones, and it may miss a packing that exists.
import random
import ../layouts { Period, Turn }
import ../readings { Interval }

pub data Block { width: Size, interval: Interval }
pub data Place { offset: Size, period: Period, phase: Turn }

// How many blocks each style may place in its retries. Few blocks get many tries, and many get few.
pub const retry_budget = 4000

// :tight fills one frame before it starts the next, which keeps room for wide, slow blocks. :level
// fills them evenly, so that periods such as 2, 3 and 5 can lie in bands with little waste between.
pub type Style = tight | level

// Returns a place for each block, in frames that have `room` bits. It always gives the same answer.
pub fn pack(blocks: [Block], cycle: Period, room: Size) -> List<Place>? {
  var packer = Packer.new(cycle, room)
  longest = blocks.map(block => longest_period(packer.periods, block.interval))
  var bits_needed = 0
  for i, block in blocks { bits_needed += block.width * (cycle / longest[i]) }
  if bits_needed > room * cycle or blocks.any(block => block.width > room) { return none }

  for attempt in 0..=retry_budget / max(blocks.size, 1) {
    for style in Style.all {
      if packer.place_all(blocks, longest, style) is some(places) { return places }
    }

    packer.noise = random.new(u64(attempt))
  }

  none
}

// A period that divides the cycle leaves the same gap across the cycle's end as anywhere else.
pub fn divisors(cycle: Period) -> List<Period> {
  var periods = List<Period>()
  for period in 1..=cycle {
    if cycle % period == 0 { periods.push(period) }
  }

  periods
}

pub fn longest_period(periods: [Period], interval: Interval) -> Period {
  periods.last_where(period => period <= interval) else panic("1 divides every cycle")
}

// A run of free bits, from `start` up to `end`.
pub data Gap { start: Size, end: Size }

type Packer {
  room: Size,
  periods: List<Period>,
  gaps: List<List<Gap>>,  // For each turn, all of its free bits, from the lowest.
  noise: random.Rng?,     // Only retries have it.
}

fn Packer.new(cycle: Period, room: Size) -> Packer {
  Packer { room, periods: divisors(cycle), gaps: List.filled(cycle, []), noise: none }
}

// Returns a number below `count`, which is 0 except in a retry.
fn Packer.roll(edit self, count: Int) -> Int {
  if edit @noise is some(rng) { rng.below(count) } else { 0 }
}

// Frequent blocks go first, since they need the same bits free in many frames. Among those of one
// period, wide ones go first, so that narrow ones can fill the gaps.
fn Packer.place_all(edit self, blocks: [Block], longest: [Period], style: Style) -> List<Place>? {
  var order = List.filled_by(blocks.size, i => (longest[i], -blocks[i].width * (8 + @roll(8)), i))
  order.sort()
  for edit gaps in @gaps {
    gaps.clear()
    gaps.push(Gap { start: 0, end: @room })
  }

  var places = List.filled(blocks.size, Place { offset: 0, period: 1, phase: 0 })
  for (_, _, i) in order {
    // A retry puts about one block anywhere that it fits, to get away from the greedy choices.
    is_gamble = @roll(blocks.size + 1) == 1
    place = try @choose(blocks[i], style, is_gamble)
    for turn in place.phase..@gaps.size by place.period {
      occupy(edit @gaps[turn], place.offset, place.offset + blocks[i].width)
    }

    places[i] = place
  }

  places
}

// Takes these bits out of the gap that has them.
pub fn occupy(edit gaps: List<Gap>, start: Size, end: Size) {
  at = gaps.find_where(gap => end <= gap.end) else panic("a block only goes in a gap")
  gap = gaps.remove(at)
  if end < gap.end { gaps.insert(at, Gap { start: end, end: gap.end }) }
  if gap.start < start { gaps.insert(at, Gap { start: gap.start, end: start }) }
}

fn Packer.choose(edit self, block: Block, style: Style, is_gamble: Bool) -> Place? {
  var options = @options(block)
  if edit @noise is some(rng) { rng.shuffle(edit options) }
  if is_gamble { return options.first()?.place }
  match style {
    :tight => options.min_by(option => (option.cost, -option.place.offset))?.place
    :level => options.min_by(option => (-option.place.period, option.place.offset))?.place
  }
}

// `cost` counts the block's own bits in a cycle, and the ones that it leaves free just below it.
data Option { place: Place, cost: Int }

fn Packer.options(self, block: Block) -> List<Option> {
  var options = List<Option>()
  for period in @periods {
    if period > block.interval { break }
    for phase in 0..period {
      if @lowest_option(block.width, period, phase) is some(option) { options.push(option) }
    }
  }

  options
}

// Finds the lowest bits that are free in all of these turns. They may lie below other blocks.
fn Packer.lowest_option(self, width: Size, period: Period, phase: Turn) -> Option? {
  var offset: Size = 0
  loop {
    var cost = 0, is_settled = true
    for turn in phase..@gaps.size by period {
      gap = try @gaps[turn].first_where(gap => max(gap.start, offset) + width <= gap.end)

      // If it has to move up, the turns before this one need another look.
      if gap.start > offset and turn > phase { is_settled = false }
      offset = max(gap.start, offset)
      cost += offset + width - gap.start
    }

    if is_settled {
      return Option { place: Place { offset, period, phase }, cost }
    }
  }
}
