type Small = Int where 1 <= it <= 6
type Wishes = List<(Small, Period, Turn)> where it.size <= 24

test "in both forms, the lowest free bits are those that a plain grid gives" (wishes: Wishes) {
  (cycle, room) = (each(7, 256), 12)
  var gaps = Gaps.new(cycle, Gap { start: 0, end: room }), bands = Bands.new(room)
  var grid = Set<(Int, Int)>()
  for (width, period, turn) in wishes {
    phase = turn % period
    due = List.filled_by(cycle, i => i).filter(i => i % period == phase)
    free = List.filled_by(room, bit => due.all(i => not grid.has((i, bit))))
    lowest = List.filled_by(room - width + 1, at => not free[at..at + width].has(false)).find(true)

    turns = TurnSet.of(cycle, period, phase)
    expect bands.lowest(width, turns) == lowest
    expect gaps.lowest(width, Turns { period, phase }).map(found => found.0) == lowest

    offset = lowest else continue
    bands.occupy(offset, width, turns)
    gaps.occupy(offset, width, Turns { period, phase })
    for i in due {
      for bit in offset..offset + width { grid.add((i, bit)) }
    }
  }
}
