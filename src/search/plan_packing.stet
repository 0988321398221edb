// The first search of `plan`. It packs blocks of bits into the empty frames of a cycle, one at a
// time and at periods that divide the cycle. The problem is NP-hard, so this makes two greedy tries
// and then a bounded number of perturbed ones, and it may miss a packing that exists.
import ../layouts { Period, Turn }
import ./free_bits { Gap, Gaps }
import ./plan_blocks { Block, Place, Style }
import ./retries { Noise, retry_count }
import ./timing { Turns, divisors, longest_period }

// Returns a place for each block, in frames that have `room` bits. It always gives the same answer.
pub fn pack(blocks: [Block], cycle: Period, room: Size) -> List<Place>? {
  periods = divisors(cycle)
  longest = blocks.map(block => longest_period(periods, block.interval))
  var bits_needed = 0
  for i, block in blocks { bits_needed += block.width * (cycle / longest[i]) }
  if bits_needed > room * cycle or blocks.any(block => block.width > room) { return none }

  var packer = Packer.new(cycle, room)
  for attempt in 0..=retry_count(blocks.size) {
    for style in Style.all {
      if packer.place_all(blocks, longest, style) is some(places) { return places }
    }

    packer.noise = Noise.for_retry(attempt)
  }

  none
}

type Packer {
  whole: Gap,  // All of a frame's room.
  periods: List<Period>,
  gaps: Gaps,
  noise: Noise,
}

fn Packer.new(cycle: Period, room: Size) -> Packer {
  whole = Gap { start: 0, end: room }
  Packer { whole, periods: divisors(cycle), gaps: Gaps.new(cycle, whole), noise: Noise.off() }
}

// Frequent blocks go first, since they need the same bits free in many frames. Among those of one
// period, wide ones go first, so that narrow ones can fill the gaps.
fn Packer.place_all(edit self, blocks: [Block], longest: [Period], style: Style) -> List<Place>? {
  var order =
    List.filled_by(blocks.size, i => (longest[i], -blocks[i].width * (8 + @noise.roll(8)), i))
  order.sort()
  @gaps.reset(@whole)

  var places = List.filled(blocks.size, Place { offset: 0, period: 1, phase: 0 })
  for (_, _, i) in order {
    is_gamble = @noise.should_gamble(blocks.size)
    place = try @choose(blocks[i], style, is_gamble)
    @gaps.occupy(place.offset, blocks[i].width, Turns { period: place.period, phase: place.phase })
    places[i] = place
  }

  places
}

fn Packer.choose(edit self, block: Block, style: Style, is_gamble: Bool) -> Place? {
  var options = @options(block)
  @noise.shuffle(edit options)
  if is_gamble { return options.first()?.place }
  match style {
    :tight => options.min_by(option => (option.cost, -option.place.offset))?.place
    :level => options.min_by(option => (-option.place.period, option.place.offset))?.place
  }
}

data Option { place: Place, cost: Int }

fn Packer.options(self, block: Block) -> List<Option> {
  var options = List<Option>()
  for period in @periods {
    if period > block.interval { break }
    for phase in 0..period {
      (offset, cost) = @gaps.lowest(block.width, Turns { period, phase }) else continue
      options.push(Option { place: Place { offset, period, phase }, cost })
    }
  }

  options
}
