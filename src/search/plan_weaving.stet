// The second search of `plan`, for blocks that only fit if their turns interlock closely. Unlike
// the first, it tries periods that don't divide the cycle, and it chooses phases for all the blocks
// of one interval together. It's bounded too, so it may miss a packing that exists.
import ../layouts { FrameBits, Period, Turn, counter_bits, max_cycle }
import ./free_bits { Bands, TurnSet }
import ./plan_blocks { Block, Place, Style }
import ./timing { divisors, longest_period }

// How many steps the most promising cycle gets. The second gets half as many, the third a third,
// and so on. A step is about as much work as looking at one band. With many more, a refusal would
// take over three times as long as the first search alone.
const step_budget = 300_000
const steps_to_handle = 20  // What it costs to sort or place one item or opening.

// Returns the shortest cycle that it can fit, and a place for each block after the counter. It
// always gives the same answer.
pub fn weave(blocks: [Block], frame_bits: FrameBits) -> (Period, List<Place>)? {
  var items = List.filled_by(blocks.size, index => {
    Item { index, width: blocks[index].width, interval: min(blocks[index].interval, max_cycle) }
  })

  items.sort_by_int(item => -item.width)

  // The frame's size has no part in the ranking, so a larger frame takes no steps from any cycle.
  prospects = List.filled_by(max_cycle, i => Prospect.of(items, i + 1))
  for prospect in prospects {
    if prospect.least_bits > frame_bits { continue }
    steps = step_budget / prospects.count(other => other <= prospect)

    // Spare bits leave more choices to try, so the tightest frame is often the easiest to fill.
    for bits in Set.of([prospect.least_bits, frame_bits]) {
      room = bits - counter_bits(prospect.cycle)
      if search(items, prospect.cycle, room, steps) is some(places) {
        return (prospect.cycle, places)
      }
    }
  }

  none
}

data Item { index: Size, width: Size, interval: Period }

fn bits_needed(items: [Item], cycle: Period) -> Int {
  items.sum(item => item.width * cycle.ceil_div(item.interval))
}

// With this cycle, no frame of fewer than `least_bits` will do. `load` is the bits that the items
// need in `max_cycle` frames. A more promising cycle sorts first.
data Prospect { least_bits: Int, load: Int, cycle: Period }

Prospect is Ordered

fn Prospect.of(widest_first: [Item], cycle: Period) -> Prospect {
  var needed = 0, unshared = 0, shared_bits = 0, turns = 0
  for item in widest_first {
    count = cycle.ceil_div(item.interval)
    needed += item.width * count
    if count == cycle {
      unshared += item.width
    } else {
      // Some frame has at least its share of the items so far, and none is narrower than this one.
      turns += count
      shared_bits = max(shared_bits, item.width * turns.ceil_div(cycle))
    }
  }

  least_bits = counter_bits(cycle) + max(needed.ceil_div(cycle), unshared + shared_bits)
  Prospect { least_bits, load: needed * max_cycle / cycle, cycle }
}

// Tries the likeliest choices first, then all the ways that differ from them once, then twice, and
// so on. Plain backtracking would spend every step on the last few choices.
fn search(items: [Item], cycle: Period, room: Size, steps: Int) -> List<Place>? {
  if steps < steps_to_handle * items.size { return none }

  queues = queues_for(items, cycle, room)
  styles = styles_for(items, room)
  places = List.filled(items.size, Place { offset: 0, period: 1, phase: 0 })
  var weaver = Weaver { cycle, places, steps: steps - steps_to_handle * items.size }, detours = 0
  while weaver.has_more and weaver.steps > 0 {
    weaver.has_more = false
    for queue in queues {
      empty = Draft { bands: Bands.new(room), spare: room * cycle - bits_needed(queue, cycle) }
      for style in styles {
        if weaver.finish(empty, queue, style, detours) { return weaver.places }
      }
    }

    detours += 1
  }

  none
}

// If every item takes over half the room, no frame holds two. Each then lies at offset 0, where the
// styles choose alike, so a second would only waste steps.
fn styles_for(items: [Item], room: Size) -> List<Style> {
  can_share_a_frame = items.any(item => 2 * item.width <= room)
  Style.all.filter(style => can_share_a_frame or style is :tight)
}

// The orders in which to place the items: frequent ones first, with or without the narrow ones left
// until last. Each is also tried with intervals that are cut down to divide the cycle, which lets
// items whose intervals differ a little share a period.
fn queues_for(widest_first: [Item], cycle: Period, room: Size) -> List<List<Item>> {
  periods = divisors(cycle)
  even = widest_first.map(item => Item { ..item, interval: longest_period(periods, item.interval) })
  uneven = widest_first.map(item => Item { ..item, interval: min(item.interval, cycle) })

  var queues = List<List<Item>>()
  for items in [even, uneven] {
    if bits_needed(items, cycle) > room * cycle { continue }
    queues.push_unique(items.sorted_by(item => (2 * item.width <= items[0].width, item.interval)))
    queues.push_unique(items.sorted_by(item => item.interval))
  }

  queues
}

// `spare` is how many of a cycle's bits will be left over, if each item that has no place yet gets
// as few turns as it can.
data Draft { bands: Bands, spare: Int }

data Weaver {
  cycle: Period,
  places: List<Place>,    // By each item's index, its place in the latest draft that had it.
  steps: Int,             // How many are left.
  has_more: Bool = true,  // Whether another detour would allow more choices.
}

// Places all of the queue, with at most `detours` choices that aren't the likeliest.
fn Weaver.finish(edit self, draft: Draft, queue: [Item], style: Style, detours: Int) -> Bool {
  if queue.is_empty() { return true }

  var choices = @choices_for(queue), detours_left = detours
  while @advance(edit choices, draft) {
    if detours_left < 0 {
      @has_more = true
      return false
    }

    var fuller = copy draft
    count = @spread(edit fuller, choices.batch, choices.ordered_openings(), style)
    if count == 0 {
      choices.drop_period()  // The first item fits none of its openings, whatever their order.
      continue
    }

    if @finish(fuller, queue[count..], style, detours_left) { return true }
    detours_left = detours - 1  // Each choice after the first is one detour.
  }

  false
}

// The ways to place the front of a queue, from the likeliest. Each gives one period to as many of
// the batch as will fit, and has a stride that says which phases they get.
data Choices {
  batch: [Item],                 // The leading items of one interval.
  rivals: List<Period>,          // The recurring intervals that still need places after those.
  period: Int,                   // It counts down, from just above the batch's interval.
  openings: List<Opening> = [],  // This period's.
  stride_number: Int = 0,
  stride_count: Int = 0,
}

fn Weaver.choices_for(edit self, queue: [Item]) -> Choices {
  interval = queue[0].interval
  batch = queue[..queue.find_where(item => item.interval != interval) else queue.size]
  Choices { batch, rivals: @recurring_intervals(queue[batch.size..]), period: interval + 1 }
}

// Moves on to the next stride, or else to the next shorter period that has openings. Returns false
// if there's none, or the steps run out.
fn Weaver.advance(edit self, edit choices: Choices, draft: Draft) -> Bool {
  choices.stride_number += 1
  if choices.stride_number < choices.stride_count { return true }

  narrowest = choices.batch[choices.batch.size - 1]

  // An item that needs just one turn gains nothing from more.
  shortest = if narrowest.interval == @cycle { @cycle } else { 1 }
  for period in reverse shortest..choices.period {
    if @steps <= 0 { return false }
    openings = @openings(draft, narrowest, period)
    if not openings.is_empty() {
      choices.begin_period(period, openings)
      return true
    }
  }

  false
}

fn Choices.begin_period(edit self, period: Period, take openings: List<Opening>) {
  // A stride spaces the batch's phases, to leave the rivals theirs. That takes a rival, at least
  // two items to space, and more openings than those two would use up anyway.
  does_stride_matter = not @rivals.is_empty() and @batch.size > 1 and openings.size > 2

  // A stride of over half the period is just a shorter one taken backward.
  @stride_count = if does_stride_matter { 1 + period / 2 } else { 1 }
  @stride_number = 0
  @period = period
  @openings = openings
}

fn Choices.drop_period(edit self) { @stride_count = 0 }

fn Choices.ordered_openings(self) -> List<Opening> {
  // Phases that lie a rival's period apart get in the way of the same few of its phases. So that
  // stride comes first, and then 1, 2 and so on.
  stride = if @stride_number == 0 { @rivals.first() else 1 } else { @stride_number }
  clustered(in_strides(@openings, stride), @rivals)
}

// Returns the intervals that need more than one turn in a cycle, in order.
fn Weaver.recurring_intervals(edit self, queue: [Item]) -> List<Period> {
  @steps -= queue.size
  var intervals = List<Period>()
  for item in queue {
    if item.interval < @cycle and intervals.last() != item.interval {
      intervals.push(item.interval)
    }
  }

  intervals
}

// Turns that meet an interval. `extra` is how many more of them there are than it needs.
data Opening { period: Period, phase: Turn, turns: TurnSet, extra: Int }

// Returns the openings of this period that have room for the item.
fn Weaver.openings(edit self, draft: Draft, item: Item, period: Period) -> List<Opening> {
  // The first `rest` phases come once more than the others, which wait `period + rest` frames
  // across the cycle's end.
  (whole, rest) = (@cycle / period, @cycle % period)
  timely = if period + rest <= item.interval { period } else { rest }
  surplus = whole - @cycle.ceil_div(item.interval)

  @steps -= 1
  if surplus * item.width > draft.spare { return [] }

  var openings = List<Opening>()
  for phase in 0..timely {
    @steps -= whole + draft.bands.count()
    extra = if phase < rest { surplus + 1 } else { surplus }
    turns = TurnSet.of(@cycle, period, phase)
    if extra * item.width <= draft.spare and draft.bands.lowest(item.width, turns) is not none {
      openings.push(Opening { period, phase, turns, extra })
    }
  }

  openings
}

// Two periods clash wherever their phases are equal modulo their greatest common divisor. So this
// uses up one remainder before it starts on the next, beginning with those that have least left.
fn clustered(take openings: List<Opening>, rivals: [Period]) -> List<Opening> {
  if rivals.is_empty() { return openings }

  var divisor: Int = openings[0].period
  for rival in rivals { divisor = divisor.gcd(rival) }

  var left = List.filled(divisor, 0)
  for opening in openings { left[opening.phase % divisor] += 1 }
  openings.sort_by(opening => (left[opening.phase % divisor], opening.phase % divisor))
  openings
}

// Orders them by going around the period in strides, and moving on by one on coming back to the
// start. So strides of 4 in a period of 6 give the phases 0, 4, 2, 1, 5, 3.
fn in_strides(openings: [Opening], stride: Period) -> List<Opening> {
  period = openings[0].period
  var by_phase: List<Opening?> = List.filled(period, none)
  for opening in openings { by_phase[opening.phase] = opening }

  lap = period / period.gcd(stride)
  var ordered = List<Opening>()
  for i in 0..period {
    if by_phase[(i * stride + i / lap) % period] is some(opening) { ordered.push(opening) }
  }

  ordered
}

// Puts each item in an opening, until one finds no room, and returns how many it placed. :tight
// takes the first opening with room. :level moves on to a later one if it's lower by the item's
// whole width.
fn Weaver.spread(
  edit self,
  edit draft: Draft,
  batch: [Item],
  openings: [Opening],
  style: Style,
) -> Size {
  @steps -= steps_to_handle * openings.size
  var offsets = List<Size?>()
  for count, item in batch {
    if count == 0 or item.width != batch[count - 1].width {
      offsets = openings.map(opening => draft.bands.lowest(item.width, opening.turns))
      @steps -= openings.size * draft.bands.count()
    }

    @steps -= steps_to_handle + draft.bands.count()
    var best: (Size, Size)? = none
    for at, opening in openings {
      offset = offsets[at] else continue
      if opening.extra * item.width > draft.spare { continue }
      if best is some((_, lowest)) and offset + item.width > lowest { continue }
      best = (at, offset)

      // No later opening can be a whole width lower than an offset that's less than one.
      if style is :tight or offset < item.width { break }
    }

    (at, offset) = best else return count
    chosen = openings[at]
    draft.bands.occupy(offset, item.width, chosen.turns)
    draft.spare -= chosen.extra * item.width
    @places[item.index] = Place { offset, period: chosen.period, phase: chosen.phase }

    // The openings share no turn, so the others keep their offsets.
    offsets[at] = draft.bands.lowest(item.width, chosen.turns)
  }

  batch.size
}
