// Which bits are free in which turns of a cycle. `Gaps` keeps that by turn, and `Bands` by bit.
//
// Packing and filling use `Gaps`, since a turn has few gaps however many readings it holds, while
// nearly every reading can add a band. Weaving copies its draft at each choice, so it uses `Bands`,
// which is one flat list. It also counts its steps in bands, so they decide which layouts it finds.
import ../layouts { Period, Turn }
import ./timing { Turns }

// A run of free bits, from `start` up to `end`.
pub data Gap { start: Size, end: Size }

pub type Gaps { by_turn: List<List<Gap>> }  // Each turn's are in order, from the lowest bit.

// Every turn starts with this one gap.
pub fn Gaps.new(cycle: Period, whole: Gap) -> Gaps { Gaps { by_turn: List.filled(cycle, [whole]) } }

// Starts again as `new` does, but reuses the memory.
pub fn Gaps.reset(edit self, whole: Gap) {
  for edit gaps in @by_turn {
    gaps.clear()
    gaps.push(whole)
  }
}

// Returns the lowest offset at which this many bits are free in all of these turns. It comes with a
// cost, which counts those bits in a cycle, and the ones that they'd leave free just below them.
pub fn Gaps.lowest(self, width: Size, turns: Turns) -> (Size, Int)? {
  var offset: Size = 0
  loop {
    var cost = 0, is_settled = true
    for turn in turns.phase..@by_turn.size by turns.period {
      gap = try @by_turn[turn].first_where(gap => max(gap.start, offset) + width <= gap.end)

      // If it has to move up, the turns before this one need another look.
      if gap.start > offset and turn > turns.phase { is_settled = false }
      offset = max(gap.start, offset)
      cost += offset + width - gap.start
    }

    if is_settled { return (offset, cost) }
  }
}

// Returns the bits that are free in all of these turns.
pub fn Gaps.common_to(self, turns: Turns) -> List<Gap> {
  var gaps = @by_turn[turns.phase]
  for turn in turns.phase + turns.period..@by_turn.size by turns.period {
    gaps = intersection(gaps, @by_turn[turn])
  }

  gaps
}

fn intersection(a: [Gap], b: [Gap]) -> List<Gap> {
  var both = List<Gap>(), i = 0, j = 0
  while i < a.size and j < b.size {
    start = max(a[i].start, b[j].start)
    end = min(a[i].end, b[j].end)
    if start < end { both.push(Gap { start, end }) }
    if a[i].end < b[j].end { i += 1 } else { j += 1 }
  }

  both
}

pub fn Gaps.occupy(edit self, offset: Size, width: Size, turns: Turns) {
  for turn in turns.phase..@by_turn.size by turns.period {
    cut_out(edit @by_turn[turn], offset, offset + width)
  }
}

// Takes these bits out of the gap that has them.
pub fn cut_out(edit gaps: List<Gap>, start: Size, end: Size) {
  at = gaps.find_where(gap => end <= gap.end) else panic("a block only goes in a gap")
  gap = gaps.remove(at)
  if end < gap.end { gaps.insert(at, Gap { start: end, end: gap.end }) }
  if gap.start < start { gaps.insert(at, Gap { start: gap.start, end: start }) }
}

// Has a bit for each turn.
pub type TurnSet { words: [u64; 4] = [0; 4] }

pub fn TurnSet.of(cycle: Period, period: Period, phase: Turn) -> TurnSet {
  var turns = TurnSet {}
  for turn in phase..cycle by period { turns.words[turn / 64] |= u64(1) << (turn % 64) }
  turns
}

fn TurnSet.meets(self, other: TurnSet) -> Bool {
  var shared_turns: u64 = 0
  for i, word in @words { shared_turns |= word & other.words[i] }
  shared_turns != 0
}

// The bits from `start` up to `end`, which are all taken in the same turns.
data Band { start: Size, end: Size, taken: TurnSet }

pub type Bands { bands: List<Band> }  // They cover all of the room, from the lowest bit.

pub fn Bands.new(room: Size) -> Bands {
  Bands { bands: [Band { start: 0, end: room, taken: TurnSet {} }] }
}

pub fn Bands.count(self) -> Size { @bands.size }

// Returns the lowest offset at which this many bits are free in all of these turns.
pub fn Bands.lowest(self, width: Size, turns: TurnSet) -> Size? {
  var offset: Size = 0
  for band in @bands {
    if band.taken.meets(turns) { offset = band.end }
    if offset + width <= band.end { return offset }
  }

  none
}

// The offset has to come from `lowest`, so that it's the start of a band.
pub fn Bands.occupy(edit self, offset: Size, width: Size, turns: TurnSet) {
  end = offset + width
  first = @bands.partition_point(band => band.start < offset)
  last = @bands.partition_point(band => band.end < end)
  if end < @bands[last].end {
    @bands.insert(last + 1, Band { ..@bands[last], start: end })
    @bands[last].end = end
  }

  for edit band in @bands[first..last + 1] {
    for i, word in turns.words { band.taken.words[i] |= word }
  }
}
