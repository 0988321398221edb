import ./readings { Reading }

fn two_slots() -> Layout {
  a = Reading { name: "a", width: 4, interval: 3, low: -2, high: 9, group: "g" }
  b = Reading { name: "b", width: 2, interval: 2, low: 0, high: 1 }
  Layout.checked(5, 2, [
    Slot { reading: a, offset: 1, period: 2, phase: 0 },
    Slot { reading: b, offset: 3, period: 2, phase: 1 },
  ])
}

test "a layout reads back from its JSON" { expect from_json(to_json(two_slots())) == two_slots() }

test "every field reads back from the JSON, at any size" (
  cycle: Period,
  width: readings.Width,
  interval: readings.Interval,
  low: Int,
  has_group: Bool,
) {
  group: readings.Name? = if has_group { "g" } else { none }
  high = low.checked_add((1 << width) - 2) else Int.max_value()
  reading = Reading { name: "a", width, interval: max(interval, cycle), low, high, group }
  slot = Slot { reading, offset: 2048 - width, period: cycle, phase: cycle - 1 }
  layout = Layout.checked(2048, cycle, [slot])
  expect from_json(to_json(layout)) == layout
}

test "a file that was edited by hand has to keep the rules" {
  text = to_json(two_slots())
  expect from_json(text.replace(`"phase": 1`, `"phase": 0`)) fails layouts.Fault.overlap("a", "b")
  expect from_json(text.replace(`"interval": 3`, `"interval": 1`)) fails layouts.Fault.late("a")
  expect from_json(text.replace(`"high": 9`, `"high": 15`)) fails json.Error { .. }
  expect from_json(text.replace(`"period": 2`, `"period": 0`)) fails json.Error { .. }
  expect from_json(text.replace(`"group"`, `"gruop"`)) fails json.Error { .. }
}

test "retired places are in the JSON only if there are some, and never in the table" {
  [a, b] = two_slots().slots else panic("it has two slots")
  layout = Layout.checked(5, 2, [a], [b])
  expect from_json(to_json(layout)) == layout
  expect to_c(layout) == to_c(Layout.checked(5, 2, [a]))
  expect not to_json(two_slots()).contains("retired")

  edited = to_json(layout).replace(`"phase": 0`, `"phase": 1`)
  expect from_json(edited) fails layouts.Fault.uses_retired("a", "b")
}

fn with_raised_low() -> Layout {
  Layout.checked(5, 2, [Slot { ..two_slots().slots[0], coded_from: -5 }])
}

test "coded_from is in the JSON only if a slot has it, and is the table's low" {
  expect from_json(to_json(with_raised_low())) == with_raised_low()
  expect to_c(with_raised_low()).contains(`{"a", 1, 4, 2, 0, -5, 9}`)
  expect not to_json(two_slots()).contains("coded_from")
}

test "a coded_from that would make a value wrap or look like the flag is refused" {
  number = each(-1, -6, Int.min_value(), Int.max_value())
  edited = to_json(with_raised_low()).replace(`"coded_from": -5`, "\"coded_from\": {number}")
  expect from_json(edited) fails json.Error { .. }
}

test "the C table has its columns in the order of struct beacon_row" {
  expect to_c(two_slots()).contains("\n" + `  {"a", 1, 4, 2, 0, -2, 9},` + "\n")
  expect to_c(two_slots()).ends_with("  5, 2, 2, rows,\n};\n")
  expect c_number(Int.min_value()) == "INT64_MIN"
}

test "the overview sets each period beside the interval that was asked for" {
  expect overview(two_slots()) == """
    A cycle is 2 frames of 5 bits, with 1 for the counter.

    reading  bits  period  phase  interval  group
    a         1-4       2      0         3  g
    b         3-4       2      1         2

    """
}
