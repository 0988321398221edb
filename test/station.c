/* A ground station with no Stet in it. run.sh links it with the old decoder and a written layout.c.
 * It reads frames in hex, and prints them as `beacon decode` does. */
#include <inttypes.h>
#include <stdio.h>
#include <stdlib.h>
#include "beacon.h"

extern const struct beacon_table beacon_planned_table;

int main(void) {
  const struct beacon_table *table = &beacon_planned_table;
  struct beacon_value *values = calloc(table->row_count, sizeof *values);
  if (!values) return 1;

  puts("line,turn,reading,value");
  char text[BEACON_MAX_FRAME_BITS / 4 + 2];
  for (int line = 1; fgets(text, sizeof text, stdin); line++) {
    uint8_t frame[BEACON_MAX_FRAME_BITS / 8];
    size_t size = 0, count;
    while (size < sizeof frame && sscanf(text + 2 * size, "%2" SCNx8, &frame[size]) == 1) size++;

    unsigned turn;
    if (beacon_decode(table, frame, size, &turn, values, &count) != BEACON_OK) return 1;
    for (size_t i = 0; i < count; i++) {
      printf("%d,%u,%s,", line, turn, table->rows[values[i].row].name);
      if (values[i].quality == BEACON_GOOD) printf("%" PRId64 "\n", values[i].value);
      else puts(values[i].quality == BEACON_OUT_OF_RANGE ? "out_of_range" : "damaged");
    }
  }

  free(values);
  return 0;
}
