Looking for sesame: 1 source, in 2 combinations
Swabs: 2 positive and 0 negative, at 1 of 2 points
As of second: 2 later swabs not weighed

POSITIVE SWABS
  mixer (first)   1 positive
  mixer (second)  1 positive

ROUNDS
  Round   Results     Sources off
  first   1 positive  (none)
  second  1 positive  rework bin

IMPOSSIBLE UNDER THIS MODEL
  No combination of the listed sources could give these results, so nothing is
  ranked. This much is already impossible:

  mixer (second)  1 positive

  Look for a source or a route that isn't listed, a chance of 0% or 100% that's
  too sure, or a result that was entered wrongly.

These odds only compare the listed sources, using the chances that you gave.
No swab result, and nothing in this report, clears any product for release.
