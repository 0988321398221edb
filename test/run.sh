#!/bin/sh
# Runs the built program, $PROGRAM, on the example and on a large input. It starts in an empty folder.
set -eu
project=$(dirname "$0")/..

# Plans the readings $1 in $2 bits into the folder $3, and tries each file that's written.
plan_and_try() {
  "$PROGRAM" plan "$1" --frame-bits "$2" --out "$3" > report
  grep -q 'The old decoder read back all' report
  grep -q 'both encoders gave the same bytes' report

  "$PROGRAM" encode "$3/layout.json" "$3/samples.csv" > encoded
  cmp encoded "$3/frames.hex"

  "${CC:-cc}" -std=c99 -Wall -Wextra -Werror -I"$project/legacy" -o station \
    "$project/test/station.c" "$project/legacy/decoder.c" "$3/layout.c"
  ./station < "$3/frames.hex" > heard
  "$PROGRAM" decode "$3/layout.json" "$3/frames.hex" > decoded
  cmp heard decoded
}

plan_and_try "$project/examples/readings.csv" 64 flight

# A long run loses no row and no frame. The samples are whole cycles, so their frames repeat too.
repeat() { awk '{ line[NR] = $0 } END { for (n = 0; n < 100000; n++) print line[n % NR + 1] }'; }
{ head -n 1 flight/samples.csv; tail -n +2 flight/samples.csv | repeat; } > long.csv
"$PROGRAM" encode flight/layout.json long.csv > long.hex
repeat < flight/frames.hex | cmp - long.hex
./station < long.hex > heard
"$PROGRAM" decode flight/layout.json long.hex > decoded
cmp heard decoded

# The same readings always give the same files.
"$PROGRAM" plan "$project/examples/readings.csv" --frame-bits 64 --out again > /dev/null
diff -r flight again

# These fill every bit of the largest frame, over the longest cycle.
{
  echo name,width,interval,low,high,group
  echo lowest,24,1,-9223372036854775808,-9223372036854775000,
  seq 59 | sed 's/.*/fast&,32,1,0,4294967294,/'
  seq 1024 | sed 's/.*/slow&,32,256,-2147483648,2147483646,/'
} > large.csv
plan_and_try large.csv 2048 large
grep -q 'A cycle is 256 frames' report
