# Reviews

## 2027-01-08, at 9eb9033
One bug, a needless refusal by `plan`. None was found in narrowing.

### Bug: `plan` refuses 64 bits for readings that fit in 35
With this as six.csv, run `beacon plan six.csv --frame-bits 64 --out six`.

    name,width,interval,low,high,group
    fast,32,3,0,1000,
    s1,32,8,0,1000,
    s2,32,8,0,1000,
    s3,32,8,0,1000,
    s4,32,8,0,1000,
    s5,32,8,0,1000,

**The right answer** is a layout. One has a cycle of 8 and every reading at offset 3: `fast` has period 3 and phase 0, and s1 to s5 have period 8 and phases 1, 2, 4, 5 and 7. Written by hand, it passes `beacon`'s check in 64 bits and in 35, and a plain C station hears `fast s1 s2 fast s3 s4 fast s5` over and over, so nothing is late across the cycle's end. README.md and NOTES.md only let the planner miss a layout that "would nearly fill the frame". This one leaves 29 of the 64 bits free in every frame.

**The program** writes nothing, and exits with 1: `found no layout in 64 bits, but 66 would do`. It asks for 66 when given 35 or 40 too. A team with a fixed frame would drop or slow a reading for nothing. The input was built by hand, and no generated list showed this.

### For the owner to decide
Each was seen, and breaks no rule as it stands, but could hurt a user. In the first six, `temp` has the range -40 to 125 and is really 20, and a plain C station shows a wrong value with no warning.
- **A station that's rebuilt before the satellite changes layout.** After a revision adds `temp`, a station with the new table shows -40 for it in the old frames. README.md says that stations can be rebuilt one at a time, and didn't say that the satellite has to go first. It does now.
- **Two revisions of one folder.** One adds `temp`, and the other adds `volts` in the same bits. A station with the first one's table shows a `volts` of 100 as a `temp` of 60.
- **`--reclaim` while one station is behind** gives that same 60.
- **A layout that's reached through a link,** such as current.json to g/layout.json, isn't checked against g/layout.c. With `low` edited to -10, `encode` refuses g/layout.json, but takes the link, and the station shows -10.
- **Hand edits.** If `retired` is deleted after `temp` was dropped, an old station shows -40. If `coded_from` is changed to -10, `encode` says to write the table again, and after that an old station shows -10.
- **A flipped bit** turns 20 into 84, since frames have no checksum.
- **A forgotten `--first-frame`.** Six files of three rows, on the example in 64 bits, never send temp_battery, whose interval is 8.
- **`revise` can refuse one reading that has a place.** Drop `fast` from the 35-bit layout above, and add it back with `--reclaim`: there's "too little room", though its old place is free. The ticket for `revise` only asked for periods that divide the cycle.

### What was tried, and held
- About 11,500 revisions and 1,400 refusals, in chains from planned and hand-made layouts, against a model written for this review. They mixed narrowing, widening, groups, intervals and `--reclaim`, with ranges at both ends of the 64-bit numbers. Frames were decoded with every table since the last `--reclaim`, and judged for values, intervals and groups.
- About 46,000 plans and 22,000 revisions of lists that were built from a known layout, with periods that divide its cycle. None was refused. Of about 9,200 tries at dropping readings and adding them back with `--reclaim`, one was refused, with 17 to place, which the bounded search allows.
- Odd CSV and hex: line endings, a byte-order mark, quotes, empty, short and long rows, repeated headers, misspelled columns and decimals.
- Files cut short, pipes, links, a full standard output, folders that exist or lie in one another, and two plans into one folder at once.
- Size: 3.2 million rows took 9 s and 1.5 GB to encode, and 16 s to decode. 16,128 readings took 5 s to plan, and 12 s to narrow.
