# Satellite Beacon Slot Writer
A small satellite often has more sensor readings than fit in one beacon frame. `beacon` shares the frame's bits among them, by having the slow ones take turns. You say how wide each reading is and how often it has to arrive. It works out a *layout*, which says where and when each is sent, and then encodes frames by that layout.

It replaces the older C encoder in legacy/. The C ground decoder there still reads its frames, and legacy/beacon.h describes their format.

## From readings to decoded values
Build it from the project's top folder. That needs a C compiler. If you move the program, keep the folder beacon.foreign beside it.

```sh
stet build -o tmp/beacon
```

These four readings have 27 bits between them. Plan a layout that sends them in frames of 16:

```sh
cat > tmp/readings.csv <<END
name,width,interval,low,high,group
mode,3,1,0,5,
battery_mv,12,2,5000,8600,
spin_x,6,4,-30,30,spin
spin_y,6,4,-30,30,spin
END
tmp/beacon plan tmp/readings.csv --frame-bits 16 --out tmp/flight
```
```text
A cycle is 2 frames of 16 bits, with 1 for the counter.

reading      bits  period  phase  interval  group
mode          1-3       1      0         1
battery_mv   4-15       2      0         2
spin_x        4-9       2      1         4  spin
spin_y      10-15       2      1         4  spin

The old decoder read back all 12 sample frames.
On the hand-made layout, both encoders gave the same bytes for 48 frames.
```

The layout repeats after a *cycle* of frames. A frame's *turn* is its position in the cycle, counted from 0, and each frame starts with a *counter* that holds it. A reading's *phase* is the first turn in which it's sent, and its *period* is the number of turns until it's sent again. So here mode is in every frame, while bits 4 to 15 carry battery_mv in turn 0 and both spins in turn 1.

Now encode two *samples*, each of which is a row of values for one frame:

```sh
cat > tmp/samples.csv <<END
mode,battery_mv,spin_x,spin_y
1,7400,-3,12
2,7390,-4,45
END
tmp/beacon encode tmp/flight/layout.json tmp/samples.csv | tee tmp/frames.hex
```
```text
1960
a6bf
```

Then see what the ground makes of those frames:

```sh
tmp/beacon decode tmp/flight/layout.json tmp/frames.hex
```
```text
line,turn,reading,value
1,0,mode,1
1,0,battery_mv,7400
2,1,mode,2
2,1,spin_x,-4
2,1,spin_y,out_of_range
```

Each frame has just the readings that are due in its turn. A value is sent as a *code*, which counts up from the low end of its range. The 45 was outside spin_y's range, so it was sent as all ones, which is the *flag* for "out of range".

## The commands
A command exits with 1 if it couldn't do its work, and with 2 for a wrong command line.

### plan makes a layout
It reads a CSV file with a row for each reading. examples/readings.csv is a longer one, which fits in 64 bits.

| Column | Meaning |
|-|-|
| name | A name has only letters, digits and underscores. |
| width | A reading takes 1 to 32 bits. One code is the flag, so 8 bits hold 255 values, and an on/off reading needs 2 bits. |
| interval | The reading has to arrive at least once in any this many frames in a row. It may come more often. |
| low, high | These whole numbers are the ends of its range. |
| group | Readings with the same group name travel in the same frames. The cell may be empty. |

It writes a new folder with four files:
- layout.json is the layout, which the other commands read.
- layout.c is the same layout as a C *table*. A ground station is built by linking it with legacy/decoder.c.
- samples.csv and frames.hex are for trying a station. In them, every reading sends both ends of its range, and values beyond those.

If `plan` finds no layout, it writes nothing, and names a frame size that will do if it finds one. A layout may exist all the same, as [What the searches can miss](#what-the-searches-can-miss) explains.

`plan` spends spare bits on a shorter cycle, so **a larger frame doesn't always leave more room for a later revision.**

### encode makes frames
It reads a CSV file with a column for each reading, and prints a frame in hex for each row.

- **To carry on after an earlier file of 100 rows, add `--first-frame 100`.** Otherwise the cycle starts again, and a slow reading may be late.
- A file with a missing value is refused. If it has just one column, that includes an empty line between the header and the last value. But a file that was cut off inside its last number can't be noticed, and what's left of that number is sent.
- In any file of samples or readings, **a quoted cell has to close on the line where it opens,** even in the header or a column that's ignored. Otherwise the file is refused, since a note of two lines can't be told from two ditto marks (`"`), which would swallow a row.

### decode reads frames
It prints what the old decoder reads in a file of frames. **A frame doesn't say which layout it was written with,** so with any other layout it can show wrong values and no error.

### revise changes a layout that's in orbit
It fits a whole new list of readings into the layout, so that ground stations can be rebuilt one at a time. This drops mode from the example above, and lowers the top of battery_mv's range:

```sh
grep -v '^mode,' tmp/readings.csv | sed s/8600/8400/ > tmp/new.csv
tmp/beacon revise tmp/flight/layout.json tmp/new.csv --out tmp/revised
```
```text
reading,change
battery_mv,narrowed
spin_x,kept
spin_y,kept
mode,dropped
```

It writes a folder as `plan` does, with the same frame size and cycle as before, and prints what became of each reading.

| Change | Meaning |
|-|-|
| kept | The reading stays in its place. Its name, width and range are unchanged, and its turns meet its new interval. |
| narrowed | It stays in the same way, but with a smaller range inside the old one. Either end may come in, down to a single value. |
| moved | It couldn't stay, and has a new place. |
| added | It's new to the list, and has a new place. |
| dropped | It's no longer in the list. |

A group takes the turns of its first member that could stay and whose turns suit all the members. Those in other turns move.

The old place of a moved or dropped reading is *retired*. Frames carry the flag there, and layout.json remembers the place through later revisions. New places come only from free bits. If `revise` can't place every reading, it writes nothing, and names those that need places. Once every station has the table of the layout that you're revising, `--reclaim` frees the places that were already retired in it.

Take care over these:
- **Change the satellite's layout before you rebuild a station.** A new table can show wrong values in old frames.
- **Start each revision from the one before.** Two revisions of one layout may give the same bits to different readings.
- **After `--reclaim`, a table may show wrong values if it's older than the layout that you revised.**
- A station with an older table shows a retired reading as `out_of_range`, and can't tell it from one that really is.
- Once a reading is narrowed, the smaller range is its range. It may be narrowed again, but undoing that takes a new place, as does any range that reaches past the one in the layout.
- A narrowed reading keeps its codes. So if you raise its low, layout.c still has the earlier one, which layout.json records as `coded_from`. Don't change that by hand, or stations with older tables will show shifted values.
- Don't delete or change the retired places by hand, since `beacon` can't notice that. It does refuse an edit that puts a reading on one.

### table prints a layout's C table
You may write or edit a layout.json by hand, and it's accepted if it keeps the rules. After editing f/layout.json, run `beacon table f/layout.json > f/layout.c`, and rebuild the ground station.

In case you forget, `encode`, `decode` and `revise` look for the layout's *saved table*, which is the file at the same path with `.c` in place of the final `.json`. They print nothing and fail if it can't be read, or if its text isn't what `table` would print, with CRLF counted as LF. If the layout's path is a symbolic link, they then check the saved table of the file that it finally leads to as well. This check has three limits:
- If there's no such file, or the name doesn't end in `.json`, they go on without it. So a layout can be piped in through /dev/stdin, with no table to check.
- A copy or a hard link can't be traced to its original, so the original's table isn't checked.
- `beacon` can't know which table a station was built with. Rebuilding it is up to you.

### compare checks the new encoder against the old one
`beacon compare` checks that both encoders give the same bytes on the old *hand-made layout*, which is in legacy/hand_table.c. It uses generated samples, unless you name a CSV file. That file needs at least 8 rows, one for each turn of that layout's cycle.

## What the searches can miss
The searches for places are bounded. So **a refusal doesn't prove that no layout exists,** and the size that `plan` names may not be the smallest.

`plan` first tries periods that divide the cycle, and if that fails, any period. It can miss a layout in two cases:
- The readings take nearly every turn of the same bits, mostly with three or more different intervals. That can cost a whole reading's width, however empty the rest of the frame is. For example, 32-bit readings at intervals of 7 (one), 10 (seven) and 19 (two) fit in 37 bits, but `plan` refuses 64.
- The list is long, with mixed widths and intervals, even if it would leave a good part of the bits free. For such a list, a size that works is no promise that every larger one will.

`revise` only tries the turns of a reading's group or, where those aren't fixed, periods that divide the cycle. If just one reading needs a place, it finds any room that there is in those, and takes the longest period that will do. With more readings, it can miss places that exist.

## What's proved, and what's only tested
### The main guarantees
These are proved for every input. The first three rest on a check of the layout, which is made on every run.
- **No two readings share a bit in the same frame.**
- **Every reading arrives within its interval,** wherever the ground starts to listen, if the radio loses no frame. That holds across the cycle's end, and from one file to the next if you give the right `--first-frame`.
- **The readings of a group are in just the same frames.**
- **Nothing wraps around.** A value is flagged exactly when it's out of range, and any other is coded exactly.
- **A revision makes no earlier table show a wrong value.** Read with the table of the layout that was revised, each value in a revised frame is exact or flagged. That holds for older tables too, if each revision since started from the one before, with no `--reclaim` or hand edit.

The proofs start from what the CSV and JSON readers return, and stop at the text that's handed over to be printed or saved. Where they speak of reading with a table, they mean the layout's numbers, and it's only tested that layout.c has those numbers. They don't say that a command succeeds, or that it never panics.

### What's checked on every run
The searches themselves aren't proved to keep the rules. Instead, every layout has to pass one check before it's used, wherever it came from. It's proved that a layout passes exactly if it keeps the first three guarantees, its readings have different names, its counter fits the frame, every reading and retired place lies between the counter and the frame's end, and each retired place has its bits to itself in its turns.

Nothing is proved of the old C code. It's run as a check, with a table that's made from the layout in use and not from a saved layout.c. It's proved that these checks are made in full:
- `plan`, `revise` and `encode` save or print no frame until the old decoder has read back all of them, with each value that's due either exact or flagged.
- `revise` also has the old decoder read its sample frames with the earlier layout's table. It saves nothing unless that shows each kept or narrowed reading as it was sent, and all others as flagged.
- `compare` only reports agreement if the old encoder gave our bytes for every sample, and in every turn of the hand-made cycle. `plan` and `revise` save nothing until `compare` has passed.

### What else is proved
**Planning.** A planned layout has the frame size that was asked for, and all the readings of the list with their requirements unchanged. `plan` refuses a repeated name whatever the frame size, and finds a layout in any frame size that it names.

**Revising.** A revised layout has the earlier one's frame size and cycle, and all the readings of the new list, in order and with their requirements unchanged. With either table, a narrowed reading is exact if its value is in the new range, and flagged if it isn't. A list that differs from the layout's only by narrower ranges, in any order, is never refused for lack of room, and moves and retires nothing.

**Frames.** A frame holds its turn, and the code of every reading that's due, all from that frame's own sample. Each retired place that's due is all ones, and the other bits are zero. `encode` prints a line of hex for each row that it read, in order, and counts the frames on from `--first-frame`. `decode` fails if it reported a problem.

**Saved tables.** `encode`, `decode` and `revise` print and save nothing from a layout until they've read each saved table that it has, and found it to be what `table` would print. `table` prints the same text as `plan` hands on for layout.c.

**Files.** `plan` and `revise` hand on for saving just the layout, samples and frames that they checked, and no other command writes a file. Apart from that, a command only looks at the files on its command line and, for `encode`, `decode` and `revise`, the saved tables. Every field of a layout goes into layout.json's writer, and comes from its reader, unchanged.

### What's only tested
- **Finding places** is only tested, and so is taking the shortest cycle or the longest period. Each search is compared with an exhaustive one on small cases, and `plan` has to match generated layouts in which two intervals fill every turn.
- **What `revise` keeps, retires and reclaims** is only tested, unless the list just narrows ranges. Series of generated revisions are compared with a plain model, and the old decoder reads their frames with every table since the last `--reclaim`.
- **The C code and its glue** are only tested, and so is the encoders' agreement beyond the samples of a run. They're compared on every value in range, in every turn, of each hand-made reading but uptime_s, which is sampled.
- **Finding a saved table** is only tested. So is accepting one that matches, and that its text changes with every edit that the ground has to know of.
- **Reading and writing text** is only tested. That covers the CSV files with their empty lines and quotes, the saved files, the reports and what `decode` prints. layout.c is linked into a plain C ground station, which has to print the same as `decode`.
- Tests alone also show that the generated samples reach both ends of every range, that a folder appears whole or not at all, and that the exit codes are right.

One test takes generated readings through `plan`, `encode` and `decode`, and judges what arrives without looking at the layout.

NOTES.md has the rules that every change must keep, and the finer points of each command. AGENTS.md says where things are in the code.
