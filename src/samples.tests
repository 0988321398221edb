import ./layouts { Slot }

fn values_sent(low: Int, high: Int) -> List<Int> {
  reading = Reading { name: "a", width: 4, interval: 3, low, high }
  layout = Layout.checked(8, 3, [Slot { reading, offset: 2, period: 3, phase: 2 }])
  generate(layout).chunks(3).map(cycle => cycle[2][0])
}

test "even a slow reading sends both ends of its range, and what's past them" {
  expect values_sent(0, 9).sorted() == [-1, 0, 3, 9, 10, 16]
}

test "a range may touch the end of the numbers" {
  end = each(Int.min_value(), Int.max_value())
  expect values_sent(end, end).has(end)
}

fn a_and_b() -> Layout {
  a = Reading { name: "a", width: 4, interval: 1, low: 0, high: 9 }
  Layout.checked(8, 1, [
    Slot { reading: a, offset: 0, period: 1, phase: 0 },
    Slot { reading: Reading { ..a, name: "b" }, offset: 4, period: 1, phase: 0 },
  ])
}

test "samples read back from their CSV" (pairs: List<(Int, Int)>) {
  var written = List<Sample>()
  for (a, b) in pairs { written.push([a, b]) }
  expect from_csv(a_and_b(), to_csv(a_and_b(), written)) == written
}

test "columns may be in any order, among others" {
  expect from_csv(a_and_b(), "time, b, a\r\n12:00, 2, -1\r\n") == [[-1, 2]]
  expect from_csv(a_and_b(), "a,B\n1,2\n") fails SampleError.no_column("b")
}

test "a cell that isn't a number is never guessed at" {
  cell = each("", "1.5", "x", "18446744073709551617")
  expect from_csv(a_and_b(), "a,b\n1,2\n1,{cell}\n") fails SampleError.not_a_number(3, "b")
}

test "a short or long row, or a repeated column, is refused" {
  text = each("a,b\n1,2\n1\n", "a,b\n1,2,3\n", "a,b, a\n1,2,3\n")
  expect from_csv(a_and_b(), text) fails csv.ParseError { .. }
}

test "a blank line isn't a row" {
  expect from_csv(a_and_b(), "a,b\n1,2\n\n3,4\n") == [[1, 2], [3, 4]]
}
