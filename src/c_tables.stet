// Converts between our layouts and the tables of the old C code.
import ./layouts { Layout, Slot }
import ./legacy { Legacy, Row, Table }
import ./readings { Reading }

spec fn is_row_of(row: Row, slot: Slot) -> Bool {
  row.name == slot.reading.name
    and row.offset == slot.offset
    and row.width == slot.reading.width
    and row.period == slot.period
    and row.phase == slot.phase
    and row.low == slot.origin()
    and row.high == slot.reading.high
}

pub spec fn is_table_of(given: Table, layout: Layout) -> Bool {
  given.frame_bits == layout.frame_bits
    and given.cycle == layout.cycle
    and given.rows.size == layout.slots.size
    and every i, row in given.rows { is_row_of(row, layout.slots[i]) }
}

pub fn c_table(layout: Layout) -> Table {
  claim is_table_of(result, layout)

  rows = layout.slots.map(slot => Row {
    name: slot.reading.name,
    offset: u16(slot.offset),
    width: u16(slot.reading.width),
    period: u16(slot.period),
    phase: u16(slot.phase),
    low: slot.origin(),
    high: slot.reading.high,
  })

  Table { frame_bits: u16(layout.frame_bits), cycle: u16(layout.cycle), rows }
}

// The hand-made table doesn't say what was required, so each reading's interval is taken to be its
// period.
pub fn hand_layout() -> Layout {
  claim any Legacy.hand_table() returned given { is_table_of(given, result) }

  hand = Legacy.hand_table()
  slots = hand.rows.map(row => {
    reading = Reading {
      name: row.name,
      width: row.width,
      interval: row.period,
      low: row.low,
      high: row.high,
    }

    Slot { reading, offset: row.offset, period: row.period, phase: row.phase }
  })

  Layout.checked(hand.frame_bits, hand.cycle, slots) catch fault {
    panic("legacy/hand_table.c is wrong: {fault}")
  }
}
