# Satellite Beacon Slot Writer
`beacon` shares the bits of a satellite's beacon frame among fast and slow readings. Slow ones take turns in a repeating cycle. It replaces the older C encoder in legacy/, and the C ground decoder there still reads its frames. legacy/beacon.h describes the frame.

## Running it
It needs a C compiler to build. Keep the folder beacon.foreign beside the program.

    stet build -o tmp/beacon
    tmp/beacon plan examples/readings.csv --frame-bits 64 --out tmp/flight
    tmp/beacon encode tmp/flight/layout.json tmp/flight/samples.csv
    tmp/beacon decode tmp/flight/layout.json tmp/flight/frames.hex
    tmp/beacon compare

**plan** reads a CSV file with a row for each reading:

| Column | Meaning |
|-|-|
| name | letters, digits and underscores |
| width | 1 to 32 bits. All ones means "out of range", so 8 bits hold 255 values |
| interval | it has to arrive at least once in any this many frames in a row |
| low, high | its range, in whole numbers |
| group | readings with the same group name travel together. It may be empty |

It assigns bits and turns, decodes sample frames with the old decoder, and does what `compare` does. Then it writes a new folder with:
- layout.json, for `encode` and `decode`
- layout.c, the same table for the ground station to link with legacy/decoder.c
- samples.csv and frames.hex, in which every reading sends both ends of its range, and values beyond them

**encode** takes a CSV file with a column for each reading, and prints a frame in hex for each row. To carry on after an earlier file of 100 rows, add `--first-frame 100`. Otherwise the cycle starts again, and a slow reading may be late.

**decode** prints what the old decoder reads in such frames.

**compare** checks that the new and the old encoder give the same bytes on the old hand-made layout (legacy/hand_table.c). It uses generated samples, or a CSV file that you name.

The exit code is 1 if the work couldn't be done, and 2 for a wrong command line.

## How sure it is
**Checked on every run.** Every layout, whether it's planned, read from a file or hand-made, has to pass one check before it's used. It's proved that in any layout which passes:
- No two readings share a bit in the same frame, and none lies on the counter or past the frame's end.
- Every reading recurs within its interval, including across the cycle's end.
- The readings of a group are in just the same frames.

Also, the old decoder has to read back every frame before it's written or printed.

**Proved.**
- A value gets the out-of-range flag exactly when it's out of range. Any other is coded exactly, and no code is too wide for its field, so nothing wraps.
- An encoded frame holds its turn, and the code of every reading that's due, all from that frame's own sample.
- A planned layout has the frame size and all the readings that the planner was given, with their requirements unchanged.

**Only tested.**
- That the planner finds a layout, and that the check accepts good ones. The search is bounded, and can miss a very tight fit. On four readings, its packing is compared with an exhaustive search.
- The C code, and that the two encoders agree beyond the samples of a run.
- That unused bits are zero.
- Reading and writing the files, and that the folder appears whole or not at all.
