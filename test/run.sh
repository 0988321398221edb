#!/bin/sh
# Runs the built program, $PROGRAM, on the example and on a large input. It starts in an empty folder.
set -eu
project=$(dirname "$0")/..

# Prints what a plain C station, built with the table of the folder $1, reads on standard input.
station() {
  "${CC:-cc}" -std=c99 -Wall -Wextra -Werror -I"$project/legacy" -o station \
    "$project/test/station.c" "$project/legacy/decoder.c" "$1/layout.c"
  ./station
}

# In the frames $3, a station with the table of the folder $1 has to show just what `decode` does
# with the layout of the folder $2.
expect_same_values() {
  station "$1" < "$3" > heard
  "$PROGRAM" decode "$2/layout.json" "$3" > decoded
  cmp heard decoded
}

# Tries each file in the folder $1.
try_folder() {
  "$PROGRAM" encode "$1/layout.json" "$1/samples.csv" > encoded
  cmp encoded "$1/frames.hex"

  "$PROGRAM" table "$1/layout.json" > table
  cmp table "$1/layout.c"

  expect_same_values "$1" "$1" "$1/frames.hex"
}

# Plans the readings $1 in $2 bits into the folder $3, and tries that. What `plan` printed is left
# in $3.report.
plan_and_try() {
  "$PROGRAM" plan "$1" --frame-bits "$2" --out "$3" > "$3.report"
  grep -q 'The old decoder read back all' "$3.report"
  grep -q 'both encoders gave the same bytes' "$3.report"
  try_folder "$3"
}

# Prints the readings $1, with one value taken off each end of every range that has three or more.
narrow() {
  echo name,width,interval,low,high,group
  tail -n +2 "$1" | while IFS=, read -r name width interval low high group; do
    cut=$((high - low >= 2))
    echo "$name,$width,$interval,$((low + cut)),$((high - cut)),$group"
  done
}

# Narrows the readings $2 of the folder $1, of which $3 can be. A station that wasn't rebuilt has to
# show just what a new one does.
narrow_and_try() {
  narrow "$2" > narrower.csv
  "$PROGRAM" revise "$1/layout.json" narrower.csv --out "$1_narrowed" > report
  test "$(grep -c ',narrowed$' report)" = "$3"
  try_folder "$1_narrowed"
  expect_same_values "$1" "$1_narrowed" "$1_narrowed/frames.hex"
}

plan_and_try "$project/examples/readings.csv" 64 flight

# A long run loses no row and no frame. The samples are whole cycles, so their frames repeat too.
repeat() { awk '{ line[NR] = $0 } END { for (n = 0; n < 100000; n++) print line[n % NR + 1] }'; }
{ head -n 1 flight/samples.csv; tail -n +2 flight/samples.csv | repeat; } > long.csv
"$PROGRAM" encode flight/layout.json long.csv > long.hex
repeat < flight/frames.hex | cmp - long.hex
expect_same_values flight flight long.hex

# The same readings always give the same files.
"$PROGRAM" plan "$project/examples/readings.csv" --frame-bits 64 --out again > /dev/null
diff -r flight again

# Earlier versions gave the example this very table.
test "$(cksum < flight/layout.c)" = '803515026 1195'

# Once a sensor is dropped, a station that wasn't rebuilt shows it as flagged, and the rest as before.
grep -v '^temp_camera,' "$project/examples/readings.csv" > fewer.csv
"$PROGRAM" revise flight/layout.json fewer.csv --out revised > report
test "$(grep -c ',kept$' report)" = 22
try_folder revised
station flight < flight/frames.hex | sed 's/,temp_camera,.*/,temp_camera,out_of_range/' > expected
"$PROGRAM" encode revised/layout.json flight/samples.csv | station flight | cmp - expected

# A station that wasn't rebuilt still reads narrowed ranges.
narrow_and_try flight "$project/examples/readings.csv" 22

# Expects encode to refuse the folder `edited`, even through a link, with $1 in its message.
ln -s edited/layout.json current.json
expect_refusal() {
  for layout in edited/layout.json current.json; do
    status=0
    "$PROGRAM" encode "$layout" battery.csv > encoded 2> message || status=$?
    test "$status" = 1
    test ! -s encoded
    grep -q "edited/layout.c: $1" message
  done
}

# An edited layout is refused until its table is written again, and then the ground reads it right.
printf 'name,width,interval,low,high,group\nbattery_mv,12,1,5000,8600,\n' > wanted.csv
printf 'battery_mv\n7400\n' > battery.csv
"$PROGRAM" plan wanted.csv --frame-bits 16 --out edited > /dev/null
sed 's/"low": 5000/"low": 5500/' edited/layout.json > raised
mv raised edited/layout.json
expect_refusal "it doesn't match"
"$PROGRAM" table edited/layout.json > edited/layout.c

# From another folder, since the limits have to let a table be read wherever it is.
(cd flight && "$PROGRAM" encode ../edited/layout.json ../battery.csv) > encoded
station edited < encoded | grep -qx '1,0,battery_mv,7400'

# It's accepted through a link too, and from a pipe, whose name is a link that leads to no path.
"$PROGRAM" encode current.json battery.csv | cmp - encoded
cat edited/layout.json | "$PROGRAM" encode /dev/stdin battery.csv | cmp - encoded

# A link that leads nowhere doesn't count as having no table.
ln -sf moved.c edited/layout.c
expect_refusal 'no such file'

# These only fit with a period of 3 in a cycle of 8.
{
  echo name,width,interval,low,high,group
  echo fast,32,3,0,1000,
  seq 5 | sed 's/.*/slow&,32,8,0,1000,/'
} > six.csv
plan_and_try six.csv 35 six

# These fill every bit of the largest frame, over the longest cycle.
{
  echo name,width,interval,low,high,group
  echo lowest,24,1,-9223372036854775808,-9223372036854775000,
  seq 59 | sed 's/.*/fast&,32,1,0,4294967294,/'
  seq 1024 | sed 's/.*/slow&,32,256,-2147483648,2147483646,/'
} > large.csv
plan_and_try large.csv 2048 large
grep -q 'A cycle is 256 frames' large.report
narrow_and_try large large.csv 1084

# Half of the slow ones are dropped. New ones need every bit of their places, so those have to be
# reclaimed.
grep -v '^slow[0-9]*[13579],' large.csv > half.csv
"$PROGRAM" revise large/layout.json half.csv --out half > /dev/null
{ cat half.csv; seq 512 | sed 's/.*/new&,32,256,0,9,/'; } > refilled.csv
status=0
"$PROGRAM" revise half/layout.json refilled.csv --out refilled 2> message || status=$?
test "$status" = 1
test ! -e refilled
grep -q 'need places: new1, .*, new512$' message
"$PROGRAM" revise half/layout.json refilled.csv --out refilled --reclaim > report
test "$(grep -c ',added$' report)" = 512
try_folder refilled

# The same revision always gives the same files.
"$PROGRAM" revise half/layout.json refilled.csv --out refilled_again --reclaim > /dev/null
diff -r refilled refilled_again
