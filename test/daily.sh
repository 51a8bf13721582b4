#!/bin/sh
# Months of daily swabs on the example plant are ranked in seconds. Each checksum is that of the
# report, with its exact fractions, from a version that weighed every table afresh and took minutes.
set -eu
. "$(dirname "$0")/daily_helpers"

# Every swab is negative, but for the mixer's on odd days.
alternate() {
  swab_daily "$1" 1 0 0 < "$example"
  sed -i '/^mixer.*[13579]$/s/negative/positive/' results
}

alternate 24
report_in_seconds 0 --brief
cmp report "$(dirname "$0")/reports/daily_24.out"

alternate 120
report_in_seconds 0 --top 20
test "$(cksum < report)" = '3299542365 332538'

# So it is with drawn results and days off, even if hardly any two days are alike.
while read -r seed positive off checksum; do
  swab_daily 120 "$seed" "$positive" "$off" < "$example"
  report_in_seconds 0 --top 20
  test "$(cksum < report)" = "$checksum"
done <<END
3 2 0 1465270708 372966
1 10 5 491797495 364920
2 50 33 2093465697 289951
END
