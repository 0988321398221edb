# Satellite Beacon Slot Writer
`beacon` shares the bits of a satellite's beacon frame among fast and slow readings. Slow ones take turns in a repeating cycle. It replaces the older C encoder in legacy/, and the C ground decoder there still reads its frames. legacy/beacon.h describes the frame.

## Running it
It needs a C compiler to build. Keep the folder beacon.foreign beside the program.

    stet build -o tmp/beacon
    tmp/beacon plan examples/readings.csv --frame-bits 64 --out tmp/flight
    tmp/beacon encode tmp/flight/layout.json tmp/flight/samples.csv
    tmp/beacon decode tmp/flight/layout.json tmp/flight/frames.hex
    tmp/beacon table tmp/flight/layout.json
    tmp/beacon compare

**plan** reads a CSV file with a row for each reading:

| Column | Meaning |
|-|-|
| name | letters, digits and underscores |
| width | 1 to 32 bits. All ones means "out of range", so 8 bits hold 255 values |
| interval | it has to arrive at least once in any this many frames in a row |
| low, high | its range, in whole numbers |
| group | readings with the same group name travel together. It may be empty |

It assigns bits and turns, decodes sample frames with the old decoder, and does what `compare` does. Then it writes a new folder with:
- layout.json, for `encode` and `decode`
- layout.c, the same table for the ground station to link with legacy/decoder.c
- samples.csv and frames.hex, in which every reading sends both ends of its range, and values beyond them

If it finds no layout, it names a frame size that will do. **A refusal doesn't prove that no layout exists,** and the size that it names may not be the smallest. It first tries periods that divide the cycle, and if that fails, any period, but both searches are bounded. They can miss:
- A layout in which readings take nearly every turn of the same bits, mostly with three or more different intervals. That can cost a whole reading's width, however empty the rest of the frame is. For example, 32-bit readings at intervals of 7 (one), 10 (seven) and 19 (two) fit in 37 bits, but `plan` refuses 64.
- The best layout for a long list of mixed widths and intervals, even one that leaves a good part of its bits free. For such a list, a size that works is no promise that every larger one will.

A layout.json that you write by hand is accepted if it keeps the rules.

**revise** fits a whole new list of readings into a layout that's already in orbit, so that ground stations can be rebuilt one at a time. To drop a failed sensor:

    grep -v '^temp_camera,' examples/readings.csv > tmp/readings.csv
    tmp/beacon revise tmp/flight/layout.json tmp/readings.csv --out tmp/revised

It writes a folder as `plan` does, and prints whether each reading was `kept`, `narrowed`, `moved`, `added` or `dropped`:

    reading,change
    mode,kept
    ...
    photos,kept
    temp_camera,dropped

- The frame size and the cycle stay. A reading keeps its place if its name and width are unchanged, its new range lies within its old one, and its turns meet its new interval. A group takes the turns of its first such member that suit all its members, and those in other turns move.
- A reading that stays with a smaller range is `narrowed`, as battery_mv is if its high goes from 8600 to 8400. Either end may come in, down to a single value. Nothing is retired for it, and old and new stations both show a value in the new range exactly, and any other as `out_of_range`.
- From then on, the smaller range is its range, and may be narrowed again. **Undoing a narrowing takes a new place,** as does any range that reaches past the one in the layout.
- A narrowed reading keeps its codes. So if you raise its low, layout.c still has the earlier one, which layout.json records as the slot's `coded_from`. Don't change that by hand, or old stations will show shifted values.
- The old place of a moved or dropped reading is *retired*. Frames carry all ones there, so an old station shows `out_of_range`. **It can't tell a retired reading from one that's out of range.**
- layout.json remembers the retired places, through later revisions too, and an edit that puts a reading on one is refused. Don't delete or change them by hand, since `beacon` can't notice that.
- New places come only from free bits. If it can't place every reading, it writes nothing, and names those that need places.
- Once every station has the table of the layout that you're revising, `--reclaim` frees the places that were already retired in it. **After that, a table older than that layout's may show wrong values.**

**encode** takes a CSV file with a column for each reading, and prints a frame in hex for each row. To carry on after an earlier file of 100 rows, add `--first-frame 100`. Otherwise the cycle starts again, and a slow reading may be late. A file with a missing value is refused, and with just one column, that includes an empty line between the header and the last value.

**decode** prints what the old decoder reads in such frames. A frame doesn't say which layout it was written with, so with any other layout it can show wrong values and no error.

**table** prints a layout's ground table, in the text that `plan` saves as layout.c. After editing f/layout.json by hand, run `beacon table f/layout.json > f/layout.c`, and rebuild the ground station.

A layout's *saved table* is the file at the same path, with `.c` in place of the final `.json`. `encode`, `decode` and `revise` print nothing and fail if it can't be read, or if its text isn't what `table` would print, with CRLF counted as LF. If the layout's path is a symbolic link, the file that it finally leads to has its saved table checked too, after the one beside the link. That check has three limits:
- If there's no such file, or the name doesn't end in `.json`, they go on without it. So a layout can be piped in through /dev/stdin, with no table to check.
- A copy or a hard link can't be traced to its original, so the original's table isn't checked.
- `beacon` can't know which table a station was built with. Rebuilding it is up to you.

**compare** checks that the new and the old encoder give the same bytes on the old hand-made layout (legacy/hand_table.c). It uses generated samples, or a CSV file that you name, which needs at least 8 rows, one for each turn of that layout's cycle.

In any file of samples or readings, **a quoted cell has to close on the line where it opens,** even in the header or a column that's ignored. Otherwise the file is refused, since a note of two lines can't be told from two ditto marks (`"`), which would swallow a row.

The exit code is 1 if the work couldn't be done, and 2 for a wrong command line.

## How sure it is
**Checked on every run.** Every layout, whether it's planned, revised, read from a file or hand-made, has to pass one check before it's used. It's proved that a layout passes exactly if all of these hold:
- Its counter fits the frame. No two readings share a bit in the same frame, and none lies on the counter or past the frame's end.
- Every reading recurs within its interval, including across the cycle's end.
- The readings of a group are in just the same frames.
- No two readings have the same name.
- Each retired place lies between the counter and the frame's end, and shares no bit in the same frame with a reading or another retired place.

The old C code is consulted on every run too, with a table that's made from the layout in use, and not with a saved layout.c. Nothing is proved of that code, but it's proved that these checks are made in full:
- `plan` and `revise` save, and `encode` prints, no frame until the old decoder has read back all of them, with each value that's due either exact or flagged.
- `revise` saves nothing until the old decoder has also read its sample frames with the earlier layout's table, and shown each kept or narrowed reading as it was sent, and all others as flagged.
- `compare` only reports agreement if the old encoder gave our bytes for every sample, and in every turn of the hand-made cycle. `plan` and `revise` save nothing until `compare` has passed.

**Proved.**
- A value gets the out-of-range flag exactly when it's out of range. Any other is coded exactly, and no code is too wide for its field, so nothing wraps.
- An encoded frame holds its turn, and the code of every reading that's due, all from that frame's own sample. Each retired place that's due is all ones. Its other bits are zero.
- `encode` prints a line of hex for each row that it read, in order, and counts the frames on from `--first-frame`.
- Wherever the ground starts to listen in such a run, each reading comes within its interval, if the radio loses no frame. That holds across two files too, if the second one's `--first-frame` carries on from the first. Giving the right number is up to you.
- A planned layout has the frame size that was asked for, and all the readings that were read from the file, with their requirements unchanged.
- `plan` refuses a repeated name whatever the frame size, and finds a layout in any frame size that it names.
- A revised layout has the earlier one's frame size and cycle, and all the readings of the new list, in order and with their requirements unchanged.
- Read with the table of the layout that was revised, each value in a revised frame is exact or flagged. That holds for older tables too, if each revision since started from the one before, with no `--reclaim` or hand edit. It doesn't hold for a new table and old frames, so change the satellite's layout before you rebuild a station.
- With the old table or the new one, a narrowed reading is exact if its value is in the new range, and flagged if it isn't.
- A list that differs from the layout's only by narrower ranges, in any order, is never refused for lack of room, and moves and retires nothing.
- `plan` and `revise` hand on for saving just the layout, samples and frames that they checked, and no other command writes a file.
- `encode`, `decode` and `revise` print and save nothing from a layout until they've read each saved table that it has, beside its path or at the end of its link, and it's what `table` would print. Which names have a saved table, and at what path, is only tested.
- `table` prints the same text for a layout as `plan` hands on for layout.c.
- Apart from saving its folder, a command only looks at the files on its command line and, for `encode`, `decode` and `revise`, the saved tables.
- Every field of a layout goes into layout.json's writer, and comes from its reader, unchanged.
- `decode` fails if it reported a problem.

The proofs start from what the CSV and JSON readers return, and stop at the text that's handed over to be printed or saved. Where they speak of reading with a table, they mean the layout's numbers: that layout.c has those numbers is only tested. They don't say that a command succeeds, or that it never panics.

**Only tested.**
- That the planner finds a layout, which it doesn't always do, and that each search takes the shortest cycle that it can. On four readings, the first search is compared with an exhaustive one over periods that divide the cycle. On twelve, it's tested to overlook no free place at such a period. It also has to fill a frame that's split between readings of two intervals, for any two up to 7. The second is compared with an exhaustive search on readings of one width and two intervals in the same bits, for cycles up to 10. Together they have to match generated layouts in which two intervals fill every turn.
- For any list that does more than narrow ranges: which readings `revise` keeps or narrows, that it retires nothing more than it should, and what `--reclaim` frees. Series of generated revisions are compared with a plain model, and the old decoder reads their frames with every table since the last `--reclaim`.
- That `revise` finds places. If just one reading needs a place, it finds one if there's room in its group's turns or, where those aren't fixed, at a period that divides the cycle, and takes the longest that will do. It tries no other periods. With more readings, the search is bounded, and can miss places that exist. It's compared with an exhaustive search on one reading, and on four.
- The C code and its glue, and that the two encoders agree beyond the samples of a run. They're compared on every value in range, in every turn, of each hand-made reading but uptime_s, which is sampled.
- That a matching saved table is accepted, and that the table's text changes with every edit that the ground has to know of.
- That the generated samples reach both ends of every range.
- Reading the CSV files (including their empty lines, and that no line is swallowed by another), the text of the saved files and the reports, and what `decode` prints. layout.c is linked into a plain C ground station, which has to print the same.
- That the folder appears whole or not at all, and the exit codes.

One test also takes generated readings through `plan`, `encode` and `decode`, and judges what arrives without looking at the layout.
