// Which bits are taken in which turns of a cycle, in a form that's quick to search and to copy.
import ../layouts { Period, Turn }

// Has a bit for each turn.
pub type TurnSet { words: [u64; 4] = [0; 4] }

pub fn TurnSet.of(cycle: Period, period: Period, phase: Turn) -> TurnSet {
  var turns = TurnSet {}
  for turn in phase..cycle by period { turns.words[turn / 64] |= u64(1) << (turn % 64) }
  turns
}

fn TurnSet.meets(self, other: TurnSet) -> Bool {
  var shared_turns: u64 = 0
  for i, word in @words { shared_turns |= word & other.words[i] }
  shared_turns != 0
}

// The bits from `start` up to `end`, which are all taken in the same turns.
data Band { start: Size, end: Size, taken: TurnSet }

pub type Bands { bands: List<Band> }  // They cover all of the room, from the lowest bit.

pub fn Bands.new(room: Size) -> Bands {
  Bands { bands: [Band { start: 0, end: room, taken: TurnSet {} }] }
}

pub fn Bands.count(self) -> Size { @bands.size }

// Returns the lowest offset at which this many bits are free in all of these turns.
pub fn Bands.lowest(self, width: Size, turns: TurnSet) -> Size? {
  var offset: Size = 0
  for band in @bands {
    if band.taken.meets(turns) { offset = band.end }
    if offset + width <= band.end { return offset }
  }

  none
}

// The offset has to come from `lowest`, so that it's the start of a band.
pub fn Bands.occupy(edit self, offset: Size, width: Size, turns: TurnSet) {
  end = offset + width
  first = @bands.partition_point(band => band.start < offset)
  last = @bands.partition_point(band => band.end < end)
  if end < @bands[last].end {
    @bands.insert(last + 1, Band { ..@bands[last], start: end })
    @bands[last].end = end
  }

  for edit band in @bands[first..last + 1] {
    for i, word in turns.words { band.taken.words[i] |= word }
  }
}
