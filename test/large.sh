#!/bin/sh
# Runs the built program, $PROGRAM, on models as large as a team is likely to write, and larger.
set -eu

# Writes the files model and results, in which each of $1 sources reaches each of $2 points.
generate() {
  awk -v sources="$1" -v points="$2" 'BEGIN {
    print "allergen: sesame\ntest strip: false positive 1.7%, false negative 8.3%"
    for (p = 0; p < points; p++) {
      print "point p" p ": strip"
      print "p" p ": " (p % 3 ? "negative" : "positive") > "results"
      print "p" p ": " (p % 2 ? "negative" : "positive") > "results"
    }
    for (s = 0; s < sources; s++) {
      print "source s" s ": " (s + 3) "%"
      for (p = 0; p < points; p++) print "reaches p" p ": " (1 + (7 * s + 13 * p) % 97) "%"
    }
  }' > model
}

generate 12 40
"$PROGRAM" model results --top 4096 > report 2> notice
test ! -s notice
test "$(grep -c '[0-9]/[0-9]' report)" = $((12 + 4096))
sort -r results | "$PROGRAM" model - --top 4096 | cmp - report

# The same swabs over 20 rounds, in all of which the last source is off.
awk '{ print $0 " in day " (NR * 7 % 20) }' results > by_round
{
  seq -f 'round: day %g' 0 19
  cat model
  echo 'off from: day 0'
} > with_rounds
"$PROGRAM" with_rounds by_round > report
test "$(grep -o 'After day' report | wc -l)" -eq 19
test "$(grep '^ *[0-9]*  s11 ' report | grep -o ' 14\.00%' | wc -l)" -eq 21
grep -q '^  s11  *7/50$' report
sort -r by_round | "$PROGRAM" with_rounds - | cmp - report

# As of day 9, the report is the one for files that were cut there by hand, with a note.
"$PROGRAM" with_rounds by_round --as-of 'day 9' > report
grep -v 'day 1[0-9]$' with_rounds > cut_model
grep -v 'day 1[0-9]$' by_round | "$PROGRAM" cut_model - > by_hand
sed '3,4d' report | cmp - by_hand
test "$(sed -n 3p report)" = 'As of day 9: 40 later swabs not weighed'

# Between them, the note and the table of positives name every point that read positive.
for point in $(grep positive results | cut -d: -f1); do
  grep -Eq "^Positive only in later rounds:.* $point(,|\$)|^  $point \(.* positive" report
done

generate 16 1
"$PROGRAM" model results > report 2> notice
test ! -s notice

generate 17 1
"$PROGRAM" model results > report 2> notice
grep -q 'weighing 131,072 combinations' notice
grep -q '^NEXT SWAB: p0' report
