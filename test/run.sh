#!/bin/sh
# Runs the built program, $PROGRAM, on the example. It starts in an empty folder.
set -eu
examples=$(dirname "$0")/../examples

"$PROGRAM" "$examples/sesame.model" "$examples/sesame.results" > report
grep -q '12 sources, in 4,096 combinations' report

sort "$examples/sesame.results" | "$PROGRAM" "$examples/sesame.model" - > sorted_report
diff report sorted_report

code=0
"$PROGRAM" missing 2> error || code=$?
test "$code" = 2
grep -q 'no such file or folder' error
