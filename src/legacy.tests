// These tests call the real C code. The bytes that they expect were worked out by hand.

fn lowest_values() -> List<Int> { Legacy.hand_table().rows.map(row => row.low) }

test "the old encoder sends the turn, and then each field from its top bit" {
  var values = lowest_values()
  expect Legacy.encode(13, values) == [0b101_00000, 0, 0, 0, 0, 0, 0, 0]

  values[0] = 5     // mode
  values[1] = 5001  // battery_mv
  values[14] = 1    // antenna_out
  expect Legacy.encode(3, values) == [0b011_101_00, 0, 0b01_000000, 0, 0, 0, 0, 1]
}

test "the old encoder sends all ones for a value that's out of range" {
  var values = lowest_values()
  values[1] = each(4999, 8601, Int.min_value(), Int.max_value())
  expect Legacy.encode(0, values) == [0x03, 0xff, 0xc0, 0, 0, 0, 0, 0]
}

test "the hand-made table describes what the old encoder sends" {
  layout = Legacy.hand_table()
  turn = each(0..8)
  values = layout.rows.map(row => row.high)
  decoded = Legacy.decode(layout, [Legacy.encode(turn, values)])
  expect decoded[0].turn == turn and decoded[0].fields.size == [6, 7, 6, 8, 6, 7, 6, 5][turn]
  for field in decoded[0].fields { expect field.value == :good(values[field.row]) }
}

fn small_table() -> Table {
  row = Row { name: "a", offset: 2, width: 4, period: 3, phase: 1, low: -5, high: 5 }
  Table { frame_bits: 6, cycle: 3, rows: [row] }
}

fn decode_byte(byte: u8) -> List<Value> {
  Legacy.decode(small_table(), [[byte]])[0].fields.map(field => field.value)
}

test "the old decoder follows any table" {
  expect decode_byte(0b00_1010_00) == []
  expect decode_byte(0b01_1010_00) == [:good(5)]
  expect decode_byte(0b01_1011_00) == [:damaged]
  expect decode_byte(0b01_1111_00) == [:out_of_range]
}

test "the old decoder refuses what it can't read" {
  expect decode_byte(0b11_0000_00) fails :bad_turn(0)
  expect Legacy.decode(small_table(), [[0], [0, 0]]) fails :bad_length(1)
  expect Legacy.decode(small_table(), [[]]) fails :bad_length(0)
  expect Legacy.decode(Table { ..small_table(), frame_bits: 5 }, [[0]]) fails :bad_table
}
