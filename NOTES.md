# Notes

## Open questions
None.

## Rules that must always hold
1. No two readings share a bit in the same frame, and none lies on the frame counter or past the frame's end.
2. Every reading arrives within its allowed interval, including across the cycle's end, and from one file to the next if `--first-frame` carries on.
3. Readings that must be sampled together travel in the same frames.
4. An out-of-range value arrives as a flag, and never as some other value. A value in range arrives exactly.
5. The old ground decoder reads every frame that we write as we meant it.
6. On the old hand-made layout, our frames are the old encoder's, byte for byte.
7. `encode`, `decode` and `revise` never print or save anything from a layout that differs from a saved table, even through a symbolic link.
8. A folder that any version of `plan` or `revise` wrote is accepted as it stands. So is any valid layout whose saved table came from `table`. The table's text therefore can't change, even in a comment.
9. `compare` only reports agreement once every turn of the hand-made cycle has been compared.
10. A station with the table of the layout that was revised never shows a wrong value from revised frames: each is exact or flagged. Nor does one with any earlier table, across any number of revisions without `--reclaim`.
11. A retired place carries all ones in its turns, and no reading uses its bits then.
12. A revised layout keeps every rule that a planned one does, with the new list's requirements unchanged. Its frame size and cycle stay, and no kept or narrowed reading moves.
13. A narrowed reading arrives exactly when its value is in the new range, and as the flag when it isn't.
14. A list that differs from the layout's only by narrower ranges is never refused for lack of room, and moves and retires nothing.
15. No line of samples or readings is ever swallowed by another.
16. Any frame size that `plan` names does work.

## Other rules
- The format is the old one in legacy/beacon.h, with its limits: 2,048 bits in a frame, 256 frames in a cycle and 32 bits in a reading.
- A field of all ones is the out-of-range flag, so an on/off reading takes 2 bits, and 0 to 4095 takes 13. The flag doesn't say which end of the range was passed.
- A rate is an interval in frames: 4 means at least once in any 4 frames in a row.
- A reading has one position, one period and one phase.
- The planner's search is bounded, and may miss a layout even if it leaves much of the frame free. README.md says which kinds.
- `plan` takes the shortest cycle that its first search can fit, and only if there's none, the shortest that its second can. So a reading may come more often than was asked. A group comes as often as its most urgent reading needs.
- The same readings and frame size always give the same layout. The second search changes none that the first can find, but another version of `beacon` may choose differently, so keep the saved folder.
- If `plan` finds no layout, it writes nothing, and names a frame size that would do if it finds one.
- `plan` only writes to a folder that's new or empty, since an old one may hold the layout that's in orbit.
- `plan` refuses an empty list of readings, or a repeated name, whatever the frame size. A line that can't be read, as with an open quote, is reported before a repeated name. A group with one reading only gets a warning.
- `--frame-bits` includes the counter. It needn't be a multiple of 8.
- layout.json may be edited by hand. It's refused if it breaks a rule or has an unknown field. An edit to an interval or a group needs no new table, since the table holds neither.
- layout.json lists retired places under `retired`, each as its slot last was, and has no such field if there are none. One that lies on the counter, past the frame's end or on another is refused. Its name, range, `coded_from`, interval and group are only a record.
- A reading that stays keeps its codes, or an old station would show its values shifted. So once its `low` is raised, its slot in layout.json has `coded_from`, the `low` that it had when it got its place, and the table has that number as its `low`. No other slot is given the field, and a reading that moves starts again from its own `low`.
- A layout is refused if a slot's `coded_from` is above its `low`, or so far below its `high` that no code is left for the flag. An edit to the `low` of a slot that has `coded_from` needs no new table.
- `revise` compares turns by the frames that they fall in, so a hand-made period needn't divide the cycle to stay. A group's kept members each keep their own period and phase, and the others get those of the member whose turns the group took.
- When several readings need places, `revise` prefers long periods, but may give a shorter one, or miss places that exist. The members of a wholly new group needn't be side by side either.
- If `revise` can't place them all, it names every reading that needs a place, in the list's order. An empty list or a repeated name is reported before that.
- A fault in the layout is reported first, then one in its saved tables, and then one in the samples, frames or readings.
- In a chain of links, only the typed path and the final file have saved tables, each if its own name ends in `.json`, in lower case. A message names the final file's table by its absolute path. A table that's a link to nowhere is refused, as one that can't be read.
- In a file of samples, columns are found by name and others are ignored. Every reading needs a whole number that fits 64 bits in every row, even where it isn't due, or the whole file is refused. So is a file with two columns of one name.
- In a file of samples with just one column, an empty line between the header and the last row is a missing value. Any other empty line is skipped, and gets no frame. A line of spaces is a row, and isn't empty. A refusal names the first line that's wrong.
- `--first-frame` goes up to 4,294,967,295.
- `decode` reports and skips a line that it can't read, and shows a code above the reading's `high` as `damaged`. It prints the rest, and then exits with 1. Like a station, it shows a code below a raised `low` as the value that it stood for, though it's no longer sent.
- Frames carry no layout id and no checksum. So a frame from another layout, or with a flipped bit, can read as valid values.
