Looking for sesame: 1 source, in 2 combinations
Swabs: 2 positive and 0 negative, at 1 of 1 point
As of Monday: not ranked, since later swabs make the results impossible

POSITIVE SWABS
  mixer (Monday)   1 positive
  mixer (Tuesday)  1 positive

ROUNDS
  Round    Results     Sources off
  Monday   1 positive  (none)
  Tuesday  1 positive  rework bin

IMPOSSIBLE UNDER THIS MODEL
  No combination of the listed sources could give these results, so nothing is
  ranked. This much is already impossible:

  mixer (Tuesday)  1 positive

  Look for a source or a route that isn't listed, a chance of 0% or 100% that's
  too sure, or a result that was entered wrongly.

These odds only compare the listed sources, using the chances that you gave.
No swab result, and nothing in this report, clears any product for release.
