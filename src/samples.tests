import ./layouts { Slot }

fn values_sent(low: Int, high: Int) -> List<Int> {
  reading = Reading { name: "a", width: 4, interval: 3, low, high }
  layout = Layout.checked(8, 3, [Slot { reading, offset: 2, period: 3, phase: 2 }])
  generate(layout).chunks(3).map(cycle => cycle[2][0])
}

test "even a slow reading sends both ends of its range, and what's past them" {
  expect values_sent(0, 9).sorted() == [-1, 0, 3, 9, 10, 16]
}

test "a range may touch the end of the numbers" {
  end = each(Int.min_value(), Int.max_value())
  expect values_sent(end, end).has(end)
}
