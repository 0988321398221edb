// Marks every bit of every frame that the first `places.size` blocks use.
fn is_sound(blocks: [Block], places: [Place], cycle: Period, room: Size) -> Bool {
  var used = Set<(Int, Int)>()
  for i, place in places {
    if place.period > blocks[i].interval or cycle % place.period != 0 { return false }
    if place.phase >= place.period or place.offset + blocks[i].width > room { return false }
    for turn in place.phase..cycle by place.period {
      for bit in place.offset..place.offset + blocks[i].width {
        if used.has((turn, bit)) { return false }
        used.add((turn, bit))
      }
    }
  }

  true
}

// Tries every place for each block that hasn't got one.
fn can_finish(blocks: [Block], places: List<Place>, cycle: Period, room: Size) -> Bool {
  if not is_sound(blocks, places, cycle, room) { return false }
  block = blocks.get(places.size) else return true
  for period in 1..=block.interval {
    if cycle % period != 0 { continue }
    for phase in 0..period {
      for offset in 0..=room - block.width {
        if can_finish(blocks, places + [Place { offset, period, phase }], cycle, room) {
          return true
        }
      }
    }
  }

  false
}

type Small = Int where 1 <= it <= 6

test "a few blocks are packed whenever an exhaustive search can do it" (
  sizes: [(Small, Small); 4],
  half_cycle: Small,
  room: Small,
) {
  blocks = sizes
    .map(((width, interval)) => Block { width: min(width, room), interval })
    .sorted_by(block => block.interval)
  cycle = 2 * half_cycle
  if pack(blocks, cycle, room) is some(places) {
    expect places.size == 4 and is_sound(blocks, places, cycle, room)
  } else {
    expect not can_finish(blocks, [], cycle, room)
  }
}

// No search of bounded length finds every packing. But one try must not overlook any free bits.
test "a try only gives up at a block for which the earlier ones left no place" (
  sizes: [(Small, Small); 12],
  half_cycle: Small,
  spare: Small,
  style: Style,
) {
  cycle = 2 * half_cycle
  room = 6 + spare
  var packer = Packer.new(cycle, room)

  // They're in the order of a try, so one more at the end doesn't move the others.
  offered = sizes
    .map(((width, wish)) => Block { width, interval: longest_period(packer.periods, wish) })
    .sorted_by(block => (block.interval, -block.width))

  var placed = List<Block>(), places = List<Place>()
  for block in offered {
    blocks = placed + [block]
    if packer.place_all(blocks, blocks.map(b => b.interval), style) is some(found) {
      expect is_sound(blocks, found, cycle, room)
      placed = blocks
      places = found
    } else {
      expect not can_finish(blocks, places, cycle, room)
    }
  }
}

fn fits(sizes: [(Int, Int)], cycle: Period, room: Size) -> Bool {
  blocks = sizes.map(((width, interval)) => Block { width, interval })
  pack(blocks, cycle, room) is some(places) and is_sound(blocks, places, cycle, room)
}

test "frequent blocks leave whole frames free for wide, slow ones" {
  expect fits([(4, 2), (4, 2), (8, 4), (8, 4)], 4, 8)
}

test "periods that don't divide each other can share bits" {
  expect fits([(5, 4), (5, 4), (5, 6), (5, 6), (5, 6)], 12, 5)
}

test "a retry finds what widest-first misses" {
  expect fits([(3, 2), (3, 2), (2, 2), (2, 2), (2, 2), (2, 2)], 2, 7)
}

test "having enough bits on average isn't enough" {
  expect not fits([(1, 2), (1, 3), (1, 6)], 6, 1)
}

test "periods with no common factor each get a band of their own" {
  sizes = [2, 3, 5].flat_map(interval => List.filled(4 * interval, (8, interval)))
  expect fits(sizes, 30, 3 * 4 * 8)
}

// One band is full of blocks of period `other`. Another has `taken` of its `fast` turns filled by
// blocks of that period, and the rest by slow blocks. So every bit is used, and a packing exists.
test "two full bands are packed, whatever their periods" {
  fast = each(1..=7)
  other = each(1..=7)
  cycle = fast * other
  for taken in 0..=fast {
    sizes = List.filled(other, (16, other))
      + List.filled(taken, (16, fast))
      + List.filled((fast - taken) * other, (16, cycle))
    expect fits(sizes, cycle, 32)
  }
}
