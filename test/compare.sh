#!/bin/sh
# Has the built program, $PROGRAM, compare both encoders on every value of every hand-made reading,
# in every turn. The one exception is uptime_s, whose 63 million values are only sampled.
set -eu

# Each value of `step` fills one cycle. A reading sweeps from 2 below its range to 2 above it, and
# then starts again. The widest range but uptime's has 4,001 values.
awk -F '[{}", ]+' '
  /^  \{"/ { n++; name[n] = $2; low[n] = $7; high[n] = $8 }
  END {
    for (i = 1; i <= n; i++) printf "%s%s", name[i], (i < n ? "," : "\n")
    for (step = 0; step < 4005; step++) for (turn = 0; turn < 8; turn++) for (i = 1; i <= n; i++) {
      stride = name[i] == "uptime_s" ? 15761 : 1
      value = low[i] - 2 + (step + 37 * i) * stride % (high[i] - low[i] + 5)
      printf "%d%s", value, (i < n ? "," : "\n")
    }
  }
' "$(dirname "$0")/../legacy/hand_table.c" > sweep.csv

"$PROGRAM" compare sweep.csv > report
echo 'On the hand-made layout, both encoders gave the same bytes for 32,040 frames.' | cmp - report
