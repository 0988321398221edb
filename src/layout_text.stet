// A layout as text: JSON for this command to read back, C for the old decoder, and a table for
// people.
import json { Json }
import unicode
import ./layouts { FrameBits, Layout, Period, Slot, counter_bits }

// What a file says. It may have been edited by hand, so it isn't a Layout until it's been checked.
data SavedLayout {
  frame_bits: FrameBits,
  cycle: Period,
  slots: List<Slot>,
  retired: List<Slot>? = none,  // An empty list is left out, so `plan` never writes this field.
}

SavedLayout is Json { is_saved = true }

spec fn describes(saved: SavedLayout, layout: Layout) -> Bool {
  saved.frame_bits == layout.frame_bits
    and saved.cycle == layout.cycle
    and saved.slots == layout.slots
    and (saved.retired else []) == layout.retired
}

pub fn to_json(layout: Layout) -> Text {
  claim any json.encode<SavedLayout>(saved) returned text {
    describes(saved, layout) and result == json.pretty(text) + "\n"
  }

  saved = SavedLayout {
    frame_bits: layout.frame_bits,
    cycle: layout.cycle,
    slots: layout.slots,
    retired: if layout.retired.is_empty() { none } else { layout.retired },
  }

  json.pretty(json.encode(saved)) + "\n"
}

pub fn from_json(text: Str) -> Layout {
  claim if succeeds {
    any json.decode_strict<SavedLayout>(source, _, _) returned saved {
      source == text and describes(saved, result)
    }
  }

  saved = json.decode_strict<SavedLayout>(text)
  Layout.checked(saved.frame_bits, saved.cycle, saved.slots, saved.retired else [])
}

pub fn to_c(layout: Layout) -> Text {
  rows = layout.slots.map(slot => c_row(slot)).join("\n")
  """
    /* Written by `beacon plan`, together with layout.json. Don't edit it. */
    #include "beacon.h"

    static const struct beacon_row rows[] = \{
      /* name, offset, width, period, phase, low, high */
    {rows}
    };

    const struct beacon_table beacon_planned_table = \{
      {layout.frame_bits}, {layout.cycle}, {layout.slots.size}, rows,
    };

    """
}

fn c_row(slot: Slot) -> Text {
  reading = slot.reading
  numbers: [Int; 6] = [
    slot.offset,
    reading.width,
    slot.period,
    slot.phase,
    slot.origin(),
    reading.high,
  ]
  cells = numbers.map(number => c_number(number)).join(", ")
  "  \{\"{reading.name}\", {cells}},"
}

// C has no literal for the lowest 64-bit number.
fn c_number(number: Int) -> Text {
  if number == Int.min_value() { "INT64_MIN" } else { "{number}" }
}

pub fn overview(layout: Layout) -> Text {
  var rows: List<List<Text>> = [["reading", "bits", "period", "phase", "interval", "group"]]
  for slot in layout.slots {
    reading = slot.reading
    bits = "{slot.offset}-{slot.end() - 1}"
    rows.push([
      reading.name,
      bits,
      "{slot.period}",
      "{slot.phase}",
      "{reading.interval}",
      reading.group else "",
    ])
  }

  frames = layout.cycle.with_noun("frame", "frames")
  counter = counter_bits(layout.cycle)
  "A cycle is {frames} of {layout.frame_bits} bits, with {counter} for the counter.\n\n"
    + unicode.format_table(rows, [:left, :right, :right, :right, :right])
}
