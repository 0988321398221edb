/* The beacon's original flight encoder and ground decoder.
 *
 * Bit 0 of a frame is the top bit of its first byte, and every field is sent top bit first. A frame
 * starts with its turn, which is its place in the cycle, in as few bits as the cycle needs. A field
 * holds its value minus the lowest one allowed, or all ones if the value was out of range. Unused
 * bits are zero, as are those that pad the frame to whole bytes.
 */
#ifndef BEACON_H
#define BEACON_H

#include <stddef.h>
#include <stdint.h>

#define BEACON_MAX_FRAME_BITS 2048 /* the 256 bytes of one AX.25 packet */
#define BEACON_MAX_CYCLE 256
#define BEACON_MAX_WIDTH 32

/* One row of a layout table. The reading is sent when turn % period == phase. */
struct beacon_row {
  const char *name;
  uint16_t offset;
  uint16_t width;
  uint16_t period;
  uint16_t phase;
  int64_t low;
  int64_t high;
};

struct beacon_table {
  uint16_t frame_bits;
  uint16_t cycle;
  size_t row_count;
  const struct beacon_row *rows;
};

/* ---- Ground ---- */

enum beacon_quality {
  BEACON_GOOD,
  BEACON_OUT_OF_RANGE,
  BEACON_DAMAGED /* a code that no encoder sends */
};

struct beacon_value {
  size_t row;
  enum beacon_quality quality;
  int64_t value; /* only if it's BEACON_GOOD */
};

enum beacon_status { BEACON_OK, BEACON_BAD_TABLE, BEACON_BAD_LENGTH, BEACON_BAD_TURN };

/* Decodes one frame, in the order of the table. `values` needs room for every row. */
enum beacon_status beacon_decode(const struct beacon_table *table, const uint8_t *frame,
                                 size_t size, unsigned *turn, struct beacon_value *values,
                                 size_t *count);

/* ---- Flight ---- */

/* In the order of the rows of beacon_hand_table. */
enum beacon_sensor {
  MODE, BATTERY_MV, BATTERY_MA,
  GYRO_X, GYRO_Y, GYRO_Z,
  MAG_X, MAG_Y, MAG_Z, SUN_FACE,
  TEMP_BATTERY, TEMP_RADIO, TEMP_PANEL, RESETS, ANTENNA_OUT,
  UPTIME_S, RSSI_DBM,
  BEACON_SENSORS
};

#define BEACON_HAND_BYTES 8

/* What beacon_encode sends. The two are kept in step by hand. */
extern const struct beacon_table beacon_hand_table;

void beacon_encode(uint64_t frame_number, const int64_t sensors[BEACON_SENSORS],
                   uint8_t frame[BEACON_HAND_BYTES]);

#endif
