#!/bin/sh
# Impossible results among months of daily swabs are flagged in seconds.
set -eu
. "$(dirname "$0")/daily_helpers"

# The results that the report picks out, on one line.
conflict() {
  sed -n '/^IMPOSSIBLE/,$p' report | grep '(day' | tr -s ' \n' ' '
}

# Only the bagel line reaches the air vent, and it's off when that reads positive.
sed 's/positive 0.5%/positive 0%/' "$example" | swab_daily 120 1 0 0
sed -i '/^source bagel/a off from: day 120' model
sed -i '/^air vent.* 120$/s/negative/positive/' results
report_in_seconds 1
test "$(conflict)" = ' air vent (day 120) 1 positive '
