# Reviews

## 2027-01-08, at 9eb9033
One bug, a needless refusal by `plan`. None was found in narrowing.

### Bug: `plan` refuses 64 bits for readings that fit in 35
With this as six.csv, run `beacon plan six.csv --frame-bits 64 --out six`.

    name,width,interval,low,high,group
    fast,32,3,0,1000,
    s1,32,8,0,1000,
    s2,32,8,0,1000,
    s3,32,8,0,1000,
    s4,32,8,0,1000,
    s5,32,8,0,1000,

**The right answer** is a layout. One has a cycle of 8 and every reading at offset 3: `fast` has period 3 and phase 0, and s1 to s5 have period 8 and phases 1, 2, 4, 5 and 7. Written by hand, it passes `beacon`'s check in 64 bits and in 35, and a plain C station hears `fast s1 s2 fast s3 s4 fast s5` over and over, so nothing is late across the cycle's end. README.md and NOTES.md only let the planner miss a layout that "would nearly fill the frame". This one leaves 29 of the 64 bits free in every frame.

**The program** writes nothing, and exits with 1: `found no layout in 64 bits, but 66 would do`. It asks for 66 when given 35 or 40 too. A team with a fixed frame would drop or slow a reading for nothing. The input was built by hand, and no generated list showed this.

### For the owner to decide
Each was seen, and breaks no rule as it stands, but could hurt a user. In the first six, `temp` has the range -40 to 125 and is really 20, and a plain C station shows a wrong value with no warning.
- **A station that's rebuilt before the satellite changes layout.** After a revision adds `temp`, a station with the new table shows -40 for it in the old frames. README.md says that stations can be rebuilt one at a time, and didn't say that the satellite has to go first. It does now.
- **Two revisions of one folder.** One adds `temp`, and the other adds `volts` in the same bits. A station with the first one's table shows a `volts` of 100 as a `temp` of 60.
- **`--reclaim` while one station is behind** gives that same 60.
- **A layout that's reached through a link,** such as current.json to g/layout.json, isn't checked against g/layout.c. With `low` edited to -10, `encode` refuses g/layout.json, but takes the link, and the station shows -10.
- **Hand edits.** If `retired` is deleted after `temp` was dropped, an old station shows -40. If `coded_from` is changed to -10, `encode` says to write the table again, and after that an old station shows -10.
- **A flipped bit** turns 20 into 84, since frames have no checksum.
- **A forgotten `--first-frame`.** Six files of three rows, on the example in 64 bits, never send temp_battery, whose interval is 8.
- **`revise` can refuse one reading that has a place.** Drop `fast` from the 35-bit layout above, and add it back with `--reclaim`: there's "too little room", though its old place is free. The ticket for `revise` only asked for periods that divide the cycle.

### What was tried, and held
- About 11,500 revisions and 1,400 refusals, in chains from planned and hand-made layouts, against a model written for this review. They mixed narrowing, widening, groups, intervals and `--reclaim`, with ranges at both ends of the 64-bit numbers. Frames were decoded with every table since the last `--reclaim`, and judged for values, intervals and groups.
- About 46,000 plans and 22,000 revisions of lists that were built from a known layout, with periods that divide its cycle. None was refused. Of about 9,200 tries at dropping readings and adding them back with `--reclaim`, one was refused, with 17 to place, which the bounded search allows.
- Odd CSV and hex: line endings, a byte-order mark, quotes, empty, short and long rows, repeated headers, misspelled columns and decimals.
- Files cut short, pipes, links, a full standard output, folders that exist or lie in one another, and two plans into one folder at once.
- Size: 3.2 million rows took 9 s and 1.5 GB to encode, and 16 s to decode. 16,128 readings took 5 s to plan, and 12 s to narrow.

## 2027-01-08, a second review, at dc7f1ca
Two bugs, both in how `plan` refuses. Neither gives a wrong value or loses data. The bug above is still open.

### Bug: `plan` refuses 64 bits for 18 slow readings that fit in 39
    { echo name,width,interval,low,high,group
      seq 8 | sed 's/.*/a&,32,16,0,1000,/'
      seq 10 | sed 's/.*/b&,32,20,0,1000,/'; } > two.csv
    beacon plan two.csv --frame-bits 64 --out two

**The right answer** is a layout. One has a cycle of 80 and every reading at offset 7: a1 to a8 have period 16 and phases 0, 2, … 14, and b1 to b10 have period 20 and phases 1, 3, … 19. Written by hand, it passes `beacon`'s check in 64 bits and in 39, and a plain C station hears every reading on time over three cycles. It leaves 25 of the 64 bits free in every frame, so it isn't the nearly full frame that the planner may miss. Unlike in the bug above, every period divides the cycle, so check a fix against both.

**The program** writes nothing, and says `found no layout in 64 bits, but 68 would do`. It asks for 68 when given 39, 40 or 67 too. Of 2,237 lists of 32-bit readings at two intervals, all built to fit in 40 bits or fewer, it refused 207 in 64. In each of those, a reading is due in about 94% of the frames or more.

### Small bug: for a repeated name, `plan` names a frame size that won't do
    { cat examples/readings.csv; sed -n 2p examples/readings.csv; } > twice.csv
    beacon plan twice.csv --frame-bits 64 --out twice

**The right answer** is `two readings are named mode`. NOTES.md says that a size that's named would do, and no size does for this list. Without the repeated row, it fits in 64.

**The program** says `found no layout in 64 bits, but 67 would do`. Given 67, it refuses the repeated name. A team with a fixed frame is told that it lacks room, and isn't told of the slip.

### For the owner to decide
Each was seen, and breaks no rule as it stands.
- **A larger frame can leave less room to revise.** Add `gps_time,32,60,0,4000000000,` to the example. `revise` places it if the example was planned in 64 bits, but finds "too little room" if it was planned in 256. `plan` spends spare bits on a shorter cycle, here of 1 frame, and there's no way to ask it to keep some free. A team would learn this in orbit. A reading of that width and interval is refused at 80, 88, 104, 136, 144, 232, 240 and 248 bits too.
- **"Nearly fill the frame" is loose for long lists.** Of 3,000 lists built from a known layout, with mixed periods and wide groups, `plan` refused 134. At worst it asked for 613 bits where 512 do, for 330 readings. Another layout that it missed used 70% of its cycle's bits.
- **Ditto marks in a column of notes lose samples.** With readings `a` and `b`, the lines `a,b,note`, `1,2,"`, `3,4,"` and `5,6,x` give two frames and no warning, since CSV takes the two marks as one quoted cell. The last row goes out a frame early.
- **Samples cut inside the last number** are sent as they stand, so a last line of `12`, with no line end, arrives as a good value.
- **`--out .` is refused in an empty folder,** with `the path or the operation is invalid`. Its full path works, but the folder is replaced, so a shell that's in it sees no files, and a shared folder's mode goes from 2775 to 755.

### What was tried, and held
- Earlier versions: 398 folders that builds of 73330da and 3cd223a planned. Today's `encode` gave the same frames, and `revise` with the same list gave the same files. Today's `plan` wrote just what 3cd223a did, for all 200 lists.
- The C side: those 200 tables compiled with `-pedantic -Werror` and the address and undefined-behavior sanitizers, and the station agreed with `decode` on 60,000 frames of random bits. `compare` passed 100,000 rows of extreme values.
- Changing one input: for 150 lists near their smallest frame, a larger frame never lost the layout. Nor did dropping a reading of the example, taking a bit off its width, or easing its interval.
- About 6,000 revisions that put back 2 or more readings of a crowded layout, often into a kept group's turns. Six were refused, each with 16 or more to place and the frame at least 97% full.
- Names such as `null`, `none` and `007`; numbers such as `010`, `0x10` and `1e1`; repeated, null and misspelled JSON fields; and paths with odd bytes or several `.json`s, where a stale table was still caught.
- 100 plans killed around the time of saving. Each left a whole folder or none.
- Size: `encode` took 13 s and 3.8 GB for 8 million rows of the example, and 21 s and 7 GB for 604,800 rows of 256 readings. `decode` took 6 s for 86,400 frames with 1,084 readings, and 89 s with 16,128, where a C station takes 8 s. The slowest refusal that was timed, with up to 2,000 readings, took 10 s.
