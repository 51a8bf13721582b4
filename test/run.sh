#!/bin/sh
# Runs the built program, $PROGRAM, on the example. It starts in an empty folder.
set -eu
examples=$(dirname "$0")/../examples

"$PROGRAM" "$examples/sesame.model" "$examples/sesame.results" > report
grep -q '12 sources, in 4,096 combinations' report

# Each source's fraction was worked out by a separate program, with Python's exact fractions.
while read -r fraction; do
  grep -q " $fraction\$" report
done < "$(dirname "$0")/reports/sesame.fractions"

sort "$examples/sesame.results" | "$PROGRAM" "$examples/sesame.model" - > sorted_report
diff report sorted_report

code=0
"$PROGRAM" missing 2> error || code=$?
test "$code" = 2
grep -q 'no such file or folder' error
