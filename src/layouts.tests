// A slot for a reading of four bits.
fn slot_at(
  name: Name,
  offset: Offset,
  period: Period,
  phase: Turn,
  interval: Int = 99,
  group: Name? = none,
) -> Slot {
  Slot {
    reading: Reading { name, width: 4, interval, low: 0, high: 9, group },
    offset,
    period,
    phase,
  }
}

expect [1, 2, 3, 4, 5, 256].map(cycle => counter_bits(cycle)) == [0, 1, 2, 2, 3, 8]

fn field(width: Int, low: Int, high: Int, coded_from: Int? = none) -> Slot {
  reading = Reading { name: "a", width, interval: 1, low, high }
  Slot { reading, offset: 0, period: 1, phase: 0, coded_from }
}

test "the ends of a range are values, and what's past them is the flag" {
  celsius = field(8, -40, 214)
  expect celsius.code(-40) == 0 and celsius.code(214) == 254
  expect celsius.code(each(-41, 215, 216, Int.min_value(), Int.max_value())) == 255
}

test "the widest field doesn't wrap" {
  seconds = field(32, 0, 0xffff_fffe)
  expect seconds.code(0xffff_fffe) == 0xffff_fffe
  expect seconds.code(1 << 32) == 0xffff_ffff
}

test "codes may count from below the range, and the values down there are still flagged" {
  celsius = field(8, -10, 60, coded_from: -40)
  expect celsius.code(-10) == 30 and celsius.code(60) == 100
  expect celsius.code(each(-41, -40, -11, 61, Int.min_value(), Int.max_value())) == 255
}

test "readings may have the same bits only in different frames" {
  _ = Layout.checked(12, 6, [slot_at("a", 3, 2, 0), slot_at("b", 3, 2, 1), slot_at("c", 7, 1, 0)])

  // These two meet only on turn 4, and only in bit 6.
  expect Layout.checked(12, 6, [slot_at("a", 3, 2, 0), slot_at("b", 6, 3, 1)]) fails :overlap(
    "a",
    "b",
  )
}

test "a reading has to lie between the counter and the frame's end" {
  _ = Layout.checked(8, 4, [slot_at("a", each(2, 4), 1, 0)])
  expect Layout.checked(8, 4, [slot_at("a", each(1, 5), 1, 0)]) fails :misplaced("a")
  expect Layout.checked(1, 3, []) fails :no_room_for_counter
}

test "the gap across the cycle's end counts" {
  // Turns 1, 5 and 9 leave a gap of 2 at the end, but turns 3 and 7 leave one of 6.
  _ = Layout.checked(8, 10, [slot_at("a", 4, 4, 1, interval: 4)])
  _ = Layout.checked(8, 10, [slot_at("a", 4, 4, 3, interval: 6)])
  expect Layout.checked(8, 10, [slot_at("a", 4, 4, 3, interval: 5)]) fails :late("a")
}

test "a reading whose turn never comes is late" {
  expect Layout.checked(8, 4, [slot_at("a", 4, 8, 5, interval: Int.max_value())]) fails :late("a")
  expect Layout.checked(8, 4, [slot_at("a", 4, 2, 2)]) fails :late("a")
}

test "a group's readings are in just the same frames" {
  x = slot_at("x", 2, 2, 0, group: "imu")
  _ = Layout.checked(16, 4, [x, slot_at("y", 9, 2, 0, group: "imu")])
  _ = Layout.checked(16, 4, [x, slot_at("y", 9, 2, 1, group: "sun")])
  expect Layout.checked(16, 4, [x, slot_at("y", 9, each(1, 4), 0, group: "imu")]) fails :separated(
    "x",
    "y",
  )
}

test "two readings can't have one name" {
  expect Layout.checked(8, 1, [slot_at("a", 0, 1, 0), slot_at("a", 4, 1, 0)]) fails :repeated("a")
}

test "no reading may use a retired bit in its turns, even under the old name" {
  name: Name = each("a", "b")
  retired = slot_at("a", 3, 2, 0)
  _ = Layout.checked(12, 6, [slot_at(name, 3, 2, 1), slot_at("c", 7, 1, 0)], [retired])
  expect Layout.checked(12, 6, [slot_at(name, 6, 3, 1)], [retired]) fails :uses_retired(name, "a")
}

test "a retired place lies between the counter and the frame's end, and not on another" {
  _ = Layout.checked(10, 4, [], [slot_at("a", 2, 1, 0), slot_at("a", 6, 1, 0)])
  expect Layout.checked(10, 4, [], [slot_at("a", each(1, 7), 1, 0)]) fails :retired_misplaced("a")

  crossing = [slot_at("a", 2, 1, 0), slot_at("b", 5, 4, 3)]
  expect Layout.checked(10, 4, [], crossing) fails :retired_overlap("a", "b")
}

test "a retired place has no interval or group to keep" {
  retired = slot_at("y", 2, 4, 1, interval: 1, group: "imu")
  expect Layout.checked(8, 4, [slot_at("x", 2, 2, 0, group: "imu")], [retired]) succeeds
}
