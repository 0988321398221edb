/* The hand-made layout, as the ground station knows it. */
#include "beacon.h"

static const struct beacon_row rows[BEACON_SENSORS] = {
  /* name, offset, width, period, phase, low, high */
  {"mode",          3,  3, 1, 0,     0,        5},
  {"battery_mv",    6, 12, 1, 0,  5000,     8600},
  {"battery_ma",   18, 12, 1, 0, -2000,     2000},
  {"gyro_x",       30, 11, 2, 0, -1000,     1000},
  {"gyro_y",       41, 11, 2, 0, -1000,     1000},
  {"gyro_z",       52, 11, 2, 0, -1000,     1000},
  {"mag_x",        30, 10, 4, 1,  -500,      500},
  {"mag_y",        40, 10, 4, 1,  -500,      500},
  {"mag_z",        50, 10, 4, 1,  -500,      500},
  {"sun_face",     60,  3, 4, 1,     0,        6},
  {"temp_battery", 30,  8, 8, 3,   -40,      125},
  {"temp_radio",   38,  8, 8, 3,   -40,      125},
  {"temp_panel",   46,  8, 8, 3,  -100,      150},
  {"resets",       54,  8, 8, 3,     0,      254},
  {"antenna_out",  62,  2, 8, 3,     0,        1},
  {"uptime_s",     30, 26, 8, 7,     0, 63072000},
  {"rssi_dbm",     56,  7, 8, 7,  -130,      -20},
};

const struct beacon_table beacon_hand_table = {64, 8, BEACON_SENSORS, rows};
