/* The ground decoder. All that it knows of a layout comes from the table that it's given. */
#include "beacon.h"

static uint64_t get(const uint8_t *frame, unsigned offset, unsigned width) {
  uint64_t code = 0;
  for (unsigned bit = offset; bit < offset + width; bit++)
    code = (code << 1) | ((frame[bit / 8] >> (7 - bit % 8)) & 1);
  return code;
}

static unsigned counter_bits(unsigned cycle) {
  unsigned bits = 0;
  while ((1u << bits) < cycle) bits++;
  return bits;
}

/* Only checks what decoding needs to be safe. Rows that overlap get past this. */
static int is_usable(const struct beacon_table *table) {
  if (table->frame_bits < 1 || table->frame_bits > BEACON_MAX_FRAME_BITS) return 0;
  if (table->cycle < 1 || table->cycle > BEACON_MAX_CYCLE) return 0;
  if (counter_bits(table->cycle) > table->frame_bits) return 0;

  for (size_t i = 0; i < table->row_count; i++) {
    const struct beacon_row *row = &table->rows[i];
    if (row->width < 1 || row->width > BEACON_MAX_WIDTH) return 0;
    if (row->offset + row->width > table->frame_bits) return 0;
    if (row->phase >= row->period || row->low > row->high) return 0;
  }
  return 1;
}

enum beacon_status beacon_decode(const struct beacon_table *table, const uint8_t *frame,
                                 size_t size, unsigned *turn, struct beacon_value *values,
                                 size_t *count) {
  if (!is_usable(table)) return BEACON_BAD_TABLE;
  if (size != (table->frame_bits + 7u) / 8) return BEACON_BAD_LENGTH;

  *turn = (unsigned)get(frame, 0, counter_bits(table->cycle));
  if (*turn >= table->cycle) return BEACON_BAD_TURN;

  *count = 0;
  for (size_t i = 0; i < table->row_count; i++) {
    const struct beacon_row *row = &table->rows[i];
    if (*turn % row->period != row->phase) continue;

    uint64_t code = get(frame, row->offset, row->width);
    struct beacon_value value = {i, BEACON_GOOD, 0};
    if (code == (UINT64_C(1) << row->width) - 1)
      value.quality = BEACON_OUT_OF_RANGE;
    else if (code > (uint64_t)row->high - (uint64_t)row->low)
      value.quality = BEACON_DAMAGED;
    else
      value.value = row->low + (int64_t)code;
    values[(*count)++] = value;
  }
  return BEACON_OK;
}
