# Notes

## Open questions
None.

## Rules that must always hold
1. In any frame, a bit belongs to at most one reading or retired place, and none of those lies on the counter or past the frame's end. A retired place carries all ones in its turns.
2. Every reading arrives within its interval, including across the cycle's end, and from one file to the next if `--first-frame` carries on.
3. Readings that must be sampled together travel in the same frames.
4. A value arrives exactly if it's in its reading's range, and otherwise as the flag. For a narrowed reading, that's the new range.
5. The old ground decoder reads every frame that we write as we meant it.
6. On the hand-made layout, our frames are the old encoder's, byte for byte. `compare` only says so once it has compared every turn of that cycle.
7. `encode`, `decode` and `revise` never print or save anything from a layout that differs from a saved table, even through a symbolic link.
8. A folder that any version of `plan` or `revise` wrote is accepted as it stands. So is any valid layout whose saved table came from `table`. The table's text therefore can't change, even in a comment.
9. A station with the table of the layout that was revised never shows a wrong value from revised frames: each is exact or flagged. Nor does one with any earlier table, across any number of revisions without `--reclaim`.
10. A revised layout keeps every rule that a planned one does, with the new list's requirements unchanged. Its frame size and cycle stay, and no kept or narrowed reading moves. A list that only narrows ranges is never refused for lack of room, and moves and retires nothing.
11. No line of samples or readings is ever swallowed by another.
12. Any frame size that `plan` names does work.

## Other rules
### Planning
- `plan` takes the shortest cycle that its first search can fit, and only if there's none, the shortest that its second can.
- A reading has one position, one period and one phase. A group comes as often as its most urgent reading needs.
- The same readings and frame size always give the same layout. Another version of `beacon` may choose differently, so keep the saved folder.
- `plan` and `revise` only write to a folder that's new or empty, since an old one may hold the layout that's in orbit.
- `plan` and `revise` refuse an empty list or a repeated name before they look for room. A line that can't be read, as with an open quote, is reported before a repeated name. A group with one reading only gets a warning.
- `--frame-bits` includes the counter. It needn't be a multiple of 8.

### Revising
- `revise` compares turns by the frames that they fall in, so a hand-made period needn't divide the cycle to stay. The members of a group that stay each keep their own period and phase, and the others get those of the member whose turns the group took.
- When several readings need places, `revise` prefers long periods, but may give a shorter one. The members of a wholly new group needn't be side by side.
- If `revise` can't place them all, it names every reading that needs a place, in the list's order.
- A slot only gets `coded_from` once its `low` is raised, and it's then the `low` that the reading had when it got its place. A reading that moves starts again from its own `low`.

### Layouts and saved tables
- A layout.json is refused if it has an unknown field. It's also refused if a slot's `coded_from` is above its `low`, or so far below its `high` that no code is left for the flag.
- layout.json lists retired places under `retired`, each as its slot last was, and has no such field if there are none. A retired place's name, range, `coded_from`, interval and group are only a record.
- An edit to an interval, to a group, or to the `low` of a slot that has `coded_from` needs no new table, since the table holds none of those.
- A fault in the layout is reported first, then one in its saved tables, and then one in the samples, frames or readings.
- In a chain of links, only the typed path and the final file have saved tables, each if its own name ends in `.json`, in lower case. A message names the final file's table by its absolute path. A table that's a link to nowhere is refused, as one that can't be read.

### Samples and frames
- The format is the old one in legacy/beacon.h, with its limits: 2,048 bits in a frame and 256 frames in a cycle. It has no checksum, so a frame with a flipped bit can read as valid values. The flag doesn't say which end of the range was passed.
- In a file of samples, columns are found by name and others are ignored. Every reading needs a whole number that fits 64 bits in every row, even where it isn't due, or the whole file is refused. So is a file with two columns of one name.
- An empty line of samples is skipped and gets no frame, except where README.md counts it as a missing value. A line of spaces is a row, and isn't empty. A refusal names the first line that's wrong.
- `--first-frame` goes up to 4,294,967,295.
- `decode` reports and skips a line that it can't read, and shows a code above the reading's `high` as `damaged`. It prints the rest, and then exits with 1.
- Like a station, `decode` shows a code below a raised `low` as the value that it stood for, though it's no longer sent.
