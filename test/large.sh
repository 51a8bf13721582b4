#!/bin/sh
# Runs the built program, $PROGRAM, on models as large as a team is likely to write, and larger.
set -eu

# Writes the files model and results, in which each of $1 sources reaches each of $2 points.
generate() {
  awk -v sources="$1" -v points="$2" 'BEGIN {
    print "allergen: sesame\ntest strip: false positive 1.7%, false negative 8.3%"
    for (p = 0; p < points; p++) {
      print "point p" p ": strip"
      print "p" p ": " (p % 3 ? "negative" : "positive") > "results"
      print "p" p ": " (p % 2 ? "negative" : "positive") > "results"
    }
    for (s = 0; s < sources; s++) {
      print "source s" s ": " (s + 3) "%"
      for (p = 0; p < points; p++) print "reaches p" p ": " (1 + (7 * s + 13 * p) % 97) "%"
    }
  }' > model
}

generate 12 40
"$PROGRAM" model results --top 4096 > report 2> notice
test ! -s notice
test "$(grep -c '[0-9]/[0-9]' report)" = $((12 + 4096))
sort -r results | "$PROGRAM" model - --top 4096 | cmp - report

generate 16 1
"$PROGRAM" model results > report 2> notice
test ! -s notice

generate 17 1
"$PROGRAM" model results > report 2> notice
grep -q 'weighing 131,072 combinations' notice
grep -q '^NEXT SWAB: p0' report
