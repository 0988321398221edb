// Chooses a cycle, and each reading's position and turns.
import ./layouts {
  FrameBits, Layout, Period, Slot, counter_bits, is_for, max_cycle, max_frame_bits,
}
import ./readings { Name, Reading }
import ./search/plan_blocks { Block, Place }
import ./search/plan_packing
import ./search/plan_weaving

pub data NoLayout { frame_bits: FrameBits, enough: FrameBits? }

NoLayout is Shown {
  fn text(self) -> Text {
    match @enough {
      some(bits) => "found no layout in {@frame_bits} bits, but {bits} would do"
      none => "found no layout, even in {max_frame_bits} bits"
    }
  }
}

// If `plan` finds nothing, this fails with a frame size that would do.
pub fn plan_or_refuse(wanted: [Reading], frame_bits: FrameBits) -> Layout {
  plan(wanted, frame_bits)
    else fail NoLayout { frame_bits, enough: bits_that_suffice(wanted, frame_bits) }
}

// Returns the layout with the shortest cycle that it finds, so spare bits make readings come
// sooner. Weaving is only a last resort, so that it changes no layout that packing can find.
pub fn plan(wanted: [Reading], frame_bits: FrameBits) -> Layout? {
  // No reading is dropped, and none has its requirements eased to make it fit.
  claim if succeeds and result is some(layout) {
    layout.frame_bits == frame_bits and is_for(layout.slots, wanted)
  }

  claim succeeds == readings.has_distinct_names(wanted)

  readings.check_names(wanted)
  grouped = Grouped.of(wanted)
  (cycle, places) =
    try (pack(grouped.blocks, frame_bits) else plan_weaving.weave(grouped.blocks, frame_bits))
  Layout.checked(frame_bits, cycle, grouped.slots(wanted, cycle, places)) catch fault {
    panic("the planner broke a rule: {fault}")
  }
}

// Returns a size above `too_few` for which `plan` succeeds, as small as bisection can find.
pub fn bits_that_suffice(wanted: [Reading], too_few: FrameBits) -> FrameBits? {
  // In the size that's named, `plan` neither refuses the list nor fails to find a layout.
  claim succeeds == readings.has_distinct_names(wanted)
  claim if succeeds and result is some(bits) {
    if plan(wanted, bits) returns found { found is not none }
  }

  readings.check_names(wanted)
  blocks = Grouped.of(wanted).blocks
  packed = bisect(too_few, max_frame_bits + 1, bits => pack(blocks, bits) is not none)
  FrameBits.of(bisect(too_few, packed, bits => plan_weaving.weave(blocks, bits) is not none))
}

// Looks for a small size that fits, strictly between the two. It tries the largest first, and
// returns `limit` if even that doesn't fit.
fn bisect(too_few: FrameBits, limit: Int, fits: fn(FrameBits) -> Bool) -> Int {
  require limit <= max_frame_bits + 1
  claim result == limit or (too_few < result < limit and fits(result))

  var low: Int = too_few, high = limit, middle = limit - 1
  while high - low > 1 {
    if fits(middle) { high = middle } else { low = middle }
    middle = (low + high) / 2
  }

  high
}

fn pack(blocks: [Block], frame_bits: FrameBits) -> (Period, List<Place>)? {
  for cycle in 1..=max_cycle {
    room = try Size.of(frame_bits - counter_bits(cycle))
    if plan_packing.pack(blocks, cycle, room) is some(places) { return (cycle, places) }
  }

  none
}

// A group is packed as one block, at the rate of its most urgent reading. Any other reading is a
// block by itself. `members` says where each reading is.
type Grouped { blocks: List<Block>, members: List<Member> }
data Member { block: Size, offset: Size }

fn Grouped.of(wanted: [Reading]) -> Grouped {
  var blocks = List<Block>(), members = List<Member>(), block_of_group = Map<Name, Size>()
  for reading in wanted {
    at = if reading.group is some(group) {
      block_of_group.get_or_insert(group, blocks.size)
    } else {
      blocks.size
    }

    if at == blocks.size { blocks.push(Block { width: 0, interval: reading.interval }) }

    edit block = blocks[at]
    members.push(Member { block: at, offset: block.width })
    block.width += reading.width
    block.interval = min(block.interval, reading.interval)
  }

  Grouped { blocks, members }
}

fn Grouped.slots(self, wanted: [Reading], cycle: Period, places: [Place]) -> List<Slot> {
  claim is_for(result, wanted)

  List.filled_by(wanted.size, i => {
    place = places[@members[i].block]
    offset = counter_bits(cycle) + place.offset + @members[i].offset
    Slot { reading: wanted[i], offset, period: place.period, phase: place.phase }
  })
}
