/* The flight encoder. Its one layout is written out by hand, and it reads no table. */
#include "beacon.h"

/* Shifts the next field in at the low end of `bits`. */
static void put(uint64_t *bits, int width, int64_t value, int64_t low, int64_t high) {
  uint64_t code = (UINT64_C(1) << width) - 1;
  if (value >= low && value <= high) code = (uint64_t)(value - low);
  *bits = (*bits << width) | code;
}

void beacon_encode(uint64_t frame_number, const int64_t sensors[BEACON_SENSORS],
                   uint8_t frame[BEACON_HAND_BYTES]) {
  unsigned turn = frame_number % 8;
  uint64_t bits = turn;

  put(&bits, 3, sensors[MODE], 0, 5);
  put(&bits, 12, sensors[BATTERY_MV], 5000, 8600);
  put(&bits, 12, sensors[BATTERY_MA], -2000, 2000);

  /* Each case fills the other 34 bits. */
  switch (turn) {
  case 0: case 2: case 4: case 6:
    put(&bits, 11, sensors[GYRO_X], -1000, 1000);
    put(&bits, 11, sensors[GYRO_Y], -1000, 1000);
    put(&bits, 11, sensors[GYRO_Z], -1000, 1000);
    bits <<= 1;
    break;
  case 1: case 5:
    put(&bits, 10, sensors[MAG_X], -500, 500);
    put(&bits, 10, sensors[MAG_Y], -500, 500);
    put(&bits, 10, sensors[MAG_Z], -500, 500);
    put(&bits, 3, sensors[SUN_FACE], 0, 6);
    bits <<= 1;
    break;
  case 3:
    put(&bits, 8, sensors[TEMP_BATTERY], -40, 125);
    put(&bits, 8, sensors[TEMP_RADIO], -40, 125);
    put(&bits, 8, sensors[TEMP_PANEL], -100, 150);
    put(&bits, 8, sensors[RESETS], 0, 254);
    put(&bits, 2, sensors[ANTENNA_OUT], 0, 1);
    break;
  case 7:
    put(&bits, 26, sensors[UPTIME_S], 0, 63072000);
    put(&bits, 7, sensors[RSSI_DBM], -130, -20);
    bits <<= 1;
    break;
  }

  for (int i = 0; i < BEACON_HAND_BYTES; i++) frame[i] = (uint8_t)(bits >> (56 - 8 * i));
}
