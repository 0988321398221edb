#!/bin/sh
# Runs the built program, $PROGRAM, on the example. It starts in an empty folder.
set -eu
project=$(dirname "$0")/..

"$PROGRAM" plan "$project/examples/readings.csv" --frame-bits 72 --out flight > report
grep -q 'The old decoder read back all' report
grep -q 'both encoders gave the same bytes' report

# The same readings always give the same files.
"$PROGRAM" plan "$project/examples/readings.csv" --frame-bits 72 --out again > /dev/null
diff -r flight again
