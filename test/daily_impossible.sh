#!/bin/sh
# Impossible results among months of daily swabs are flagged in seconds.
set -eu
. "$(dirname "$0")/daily_helpers"

# The results that the report picks out, on one line.
conflict() {
  sed -n '/^IMPOSSIBLE/,$p' report | grep '(day' | tr -s ' \n' ' '
}

# Only the bagel line reaches the air vent, and it's off when that reads positive.
positive_vent() {
  sed 's/positive 0.5%/positive 0%/' "$example" | swab_daily "$1" 1 0 0
  sed -i "/^source bagel/a off from: day $1" model
  sed -i "/^air vent.* $1\$/s/negative/positive/" results
}

positive_vent 30
report_in_seconds 1
cmp report "$(dirname "$0")/reports/daily_impossible_30.out"

positive_vent 120
report_in_seconds 1
test "$(conflict)" = ' air vent (day 120) 1 positive '

# The same goes for any point and day, among drawn results from tests that are never wrong. A stray
# source is sure to reach the point, so day 1's negative rules it out. But on a later day the point
# reads positive with every other source off.
sed -n 's/^point \(.*\):.*/\1/p' "$example" > points
day=120
while read -r point; do
  sed -E 's/(positive|negative) [0-9.]*%/\1 0%/g' "$example" | swab_daily 120 "$day" 20 0
  sed -i "/^source /a off in: day $day" model
  printf 'source stray: 1%%\nreaches %s: 100%%\n' "$point" >> model
  sed -i -e "/^$point:.* day 1\$/s/positive/negative/" -e "/ day $day\$/s/positive/negative/" \
    -e "/^$point:.* day $day\$/s/negative/positive/" results
  report_in_seconds 1
  test "$(conflict)" = " $point (day 1) 1 negative $point (day $day) 1 positive "
  day=$((day - 13))
done < points

# Nothing is ranked as of the first day either.
mv report whole
report_in_seconds 1 --as-of 'day 1'
sed -n 3p report | grep -qx 'As of day 1: not ranked, since later swabs make the results impossible'
sed 3d report | cmp - whole
