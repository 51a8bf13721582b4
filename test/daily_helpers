# Helpers for the scripts that run months of daily swabs.
example=$(dirname "$0")/../examples/sesame.model

# Writes the files model and results for the plant on standard input, with every point swabbed once
# a day for $1 days. The seed $2 draws the $3% of swabs that are positive, and the $4% of days on
# which each source is off. Each awk has its own rand, so this has a generator that doesn't vary.
swab_daily() {
  awk -v days="$1" -v state="$2" -v positive="$3" -v off="$4" '
    function happens(percent) {
      state = state * 48271 % 2147483647
      return state % 100 < percent
    }
    BEGIN { for (day = 1; day <= days; day++) print "round: day " day }
    { print }
    /^source / { for (day = 1; day <= days; day++) if (happens(off)) print "off in: day " day }
    /^point / {
      sub(/^point /, "")
      sub(/:.*/, "")
      for (day = 1; day <= days; day++)
        print $0 ": " (happens(positive) ? "positive" : "negative") " in day " day > "results"
    }' > model
}

# Runs the program on those files, and has to get the exit code $1. The rest are options. The limit
# is on the processor's time, so a busy machine doesn't count against it.
report_in_seconds() {
  expected=$1
  shift
  code=0
  (ulimit -t 30; exec "$PROGRAM" model results "$@" > report) || code=$?
  test "$code" = "$expected"
}
