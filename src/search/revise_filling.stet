// The search of `revise`. It finds places for readings in the bits that a layout leaves free. Those
// bits are often scattered, so unlike in `plan`, a group isn't one block. A lone reading gets a
// place if there is one, but with more, the search is bounded and may miss places that exist.
import ../layouts { FrameBits, Period, Slot, Turn, counter_bits }
import ../readings { Interval, Reading }
import ./free_bits { Gap, Gaps, cut_out }
import ./retries { Noise, retry_count }
import ./timing { Turns, divisors, longest_period }

// Readings that need places in the same turns, which may be fixed already.
pub data Request { readings: List<Reading>, turns: Turns? } where not readings.is_empty()

// Which of the gaps that can hold a reading it gets.
type Preference = smallest_gap | lowest_gap

// A try looks through all the free bits, however few readings it places.
const max_retries = 250

// Returns a slot for each reading, in no special order, with no bit of those that are `taken` from
// one layout. It always gives the same answer.
pub fn fill(
  requests: [Request],
  taken: [Slot],
  frame_bits: FrameBits,
  cycle: Period,
) -> List<Slot>? {
  claim if requests.is_empty() { result is some(slots) and slots.is_empty() }

  free = gaps_around(taken, frame_bits, cycle)
  var filler = Filler { periods: divisors(cycle), gaps: free, noise: Noise.off() }

  // Frequent readings go first, then those with no choice of turns, and then wide ones.
  var queue = requests.sorted_by(
    request => (
      request.turns?.period else longest_period(filler.periods, request.interval()),
      request.turns is none,
      -request.readings.sum(reading => reading.width),
    )
  )

  count = requests.sum(request => request.readings.size)
  for attempt in 0..=min(max_retries, retry_count(count)) {
    var stuck = 0
    for preference in Preference.all {
      filler.gaps = free
      placed = filler.place_until_stuck(queue, preference)
      if placed.size == queue.size { return placed.flat_map(slots => slots) }
      stuck = placed.size
    }

    // What found no room gets the first choice next time.
    queue.insert(0, queue.remove(stuck))
    filler.noise = Noise.for_retry(attempt)
  }

  none
}

fn Request.interval(self) -> Interval {
  @readings.map(reading => reading.interval).min() else panic("a request has a reading")
}

fn gaps_around(taken: [Slot], frame_bits: FrameBits, cycle: Period) -> Gaps {
  var gaps = Gaps.new(cycle, Gap { start: counter_bits(cycle), end: frame_bits })
  for slot in taken {
    // A retired place that was edited by hand may have a phase that never comes.
    if slot.phase < slot.period { gaps.occupy(slot.offset, slot.reading.width, Turns.of(slot)) }
  }

  gaps
}

type Filler { periods: List<Period>, gaps: Gaps, noise: Noise }

// Returns the slots of each request, up to the first that finds no room.
fn Filler.place_until_stuck(
  edit self,
  queue: [Request],
  preference: Preference,
) -> List<List<Slot>> {
  var placed = List<List<Slot>>()
  for request in queue {
    is_gamble = @noise.should_gamble(queue.size)
    slots = @choose(request, preference, is_gamble) else break
    for slot in slots {
      @gaps.occupy(slot.offset, slot.reading.width, Turns.of(slot))
    }

    placed.push(slots)
  }

  placed
}

data Option { slots: List<Slot>, period: Period, cost: Int }

fn Filler.choose(
  edit self,
  request: Request,
  preference: Preference,
  is_gamble: Bool,
) -> List<Slot>? {
  var members = request.readings.sorted_by(reading => -reading.width)
  var choices = @turns_for(request)
  @noise.shuffle(edit members)
  @noise.shuffle(edit choices)

  options = choices.filter_map(turns => @fit(members, turns, preference, is_gamble))
  if is_gamble { return options.first()?.slots }
  options.min_by(option => (-option.period, option.cost))?.slots
}

fn Filler.turns_for(self, request: Request) -> List<Turns> {
  if request.turns is some(fixed) { return [fixed] }

  interval = request.interval()
  @periods
    .filter(period => period <= interval)
    .flat_map(period => List.filled_by(period, phase => Turns { period, phase }))
}

// Puts each reading in turn in the cheapest gap that holds it. A retry may use either end of that.
fn Filler.fit(
  edit self,
  members: [Reading],
  turns: Turns,
  preference: Preference,
  is_gamble: Bool,
) -> Option? {
  var gaps = @gaps.common_to(turns)
  var option = Option { slots: [], period: turns.period, cost: 0 }
  for reading in members {
    roomy = gaps.filter(gap => gap.start + reading.width <= gap.end)
    cheapest = try roomy.find_min_by(gap => cost(gap, preference))
    chosen = roomy[if is_gamble { @noise.roll(roomy.size) } else { cheapest }]
    offset = if @noise.roll(2) == 0 { chosen.start } else { chosen.end - reading.width }
    cut_out(edit gaps, offset, offset + reading.width)
    option.cost += cost(chosen, preference)
    option.slots.push(Slot { reading, offset, period: turns.period, phase: turns.phase })
  }

  option
}

fn cost(gap: Gap, preference: Preference) -> Int {
  match preference {
    :smallest_gap => gap.end - gap.start
    :lowest_gap => gap.start
  }
}
