// The students' older C code, which is in legacy/. legacy.c answers the port.

// A row of the ground decoder's table. legacy/beacon.h describes the fields.
pub data Row { name: Text, offset: u16, width: u16, period: u16, phase: u16, low: Int, high: Int }
pub data Table { frame_bits: u16, cycle: u16, rows: List<Row> }

pub type Value = good(Int) | out_of_range | damaged
pub data Field { row: Size, value: Value }
pub data Decoded { turn: Size, fields: List<Field> }

// Why the decoder gave up. `frame` is a position in the frames that it was given.
pub type Refusal = bad_table | bad_length(frame: Size) | bad_turn(frame: Size)

pub port Legacy {
  hand_table() readonly -> Table

  // `values` has a value for each row of the hand-made table.
  encode(frame_number: Size, values: [Int]) readonly -> List<u8>

  decode(layout: Table, frames: [List<u8>]) readonly -> List<Decoded> fails Refusal
}
