// The C side of legacy.stet. It only converts between Stet's types and the old code's.
// files: legacy
// cc: -Ilegacy legacy/encoder.c legacy/decoder.c legacy/hand_table.c
#include <stdlib.h>
#include "beacon.h"
#include "stet.h"

static Table legacy_hand_table(void) {
  Table table = {.frame_bits = beacon_hand_table.frame_bits, .cycle = beacon_hand_table.cycle};
  for (size_t i = 0; i < beacon_hand_table.row_count; i++) {
    struct beacon_row row = beacon_hand_table.rows[i];
    stet_push(&table.rows, (Row){
      .name = stet_string(row.name), .offset = row.offset, .width = row.width,
      .period = row.period, .phase = row.phase, .low = row.low, .high = row.high});
  }
  return table;
}

static Bytes legacy_encode(int64_t frame_number, IntSlice values) {
  if (values.size != BEACON_SENSORS) abort();
  uint8_t frame[BEACON_HAND_BYTES];
  beacon_encode(frame_number, values.data, frame);
  return stet_bytes(frame, sizeof frame);
}

static struct beacon_table to_old_table(Table table) {
  struct beacon_row *rows = stet_allocate(table.rows.size * sizeof *rows);
  for (size_t i = 0; i < table.rows.size; i++) {
    Row row = table.rows.data[i];
    rows[i] = (struct beacon_row){
      .name = row.name.data, .offset = row.offset, .width = row.width,
      .period = row.period, .phase = row.phase, .low = row.low, .high = row.high};
  }
  return (struct beacon_table){table.frame_bits, table.cycle, table.rows.size, rows};
}

static Value from_old_value(struct beacon_value value) {
  switch (value.quality) {
  case BEACON_GOOD: return (Value){.kind = Value_good, .good = value.value};
  case BEACON_OUT_OF_RANGE: return (Value){.kind = Value_out_of_range};
  case BEACON_DAMAGED: return (Value){.kind = Value_damaged};
  }
  abort();
}

static StetOutcome legacy_decode(Table layout, BytesList frames, StetOutcome ok(DecodedList result)) {
  struct beacon_table table = to_old_table(layout);
  struct beacon_value *values = stet_allocate(table.row_count * sizeof *values);

  DecodedList all = {0};
  for (size_t at = 0; at < frames.size; at++) {
    Bytes frame = frames.data[at];
    unsigned turn;
    size_t count;
    switch (beacon_decode(&table, frame.data, frame.size, &turn, values, &count)) {
    case BEACON_OK:
      break;
    case BEACON_BAD_TABLE:
      return fail_with_Refusal((Refusal){.kind = Refusal_bad_table});
    case BEACON_BAD_LENGTH:
      return fail_with_Refusal((Refusal){.kind = Refusal_bad_length, .bad_length = at});
    case BEACON_BAD_TURN:
      return fail_with_Refusal((Refusal){.kind = Refusal_bad_turn, .bad_turn = at});
    }

    Decoded decoded = {.turn = turn};
    for (size_t i = 0; i < count; i++) {
      stet_push(&decoded.fields, (Field){.row = values[i].row, .value = from_old_value(values[i])});
    }
    stet_push(&all, decoded);
  }
  return ok(all);
}
