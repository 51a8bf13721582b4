Looking for sesame: 2 sources, in 4 combinations
Swabs: 2 positive and 1 negative, at 2 of 2 points

POSITIVE SWABS
  mixer (Monday)   1 positive
  mixer (Tuesday)  1 positive

ROUNDS
  Round    Results                 Sources off
  Monday   1 positive              (none)
  Tuesday  1 positive, 1 negative  rework bin

IMPOSSIBLE UNDER THIS MODEL
  No combination of the listed sources could give these results, so nothing is
  ranked. This much is already impossible:

  mixer (Tuesday)  1 positive

  Look for a source or a route that isn't listed, a chance of 0% or 100% that's
  too sure, or a result that was entered wrongly.

These odds only compare the listed sources, using the chances that you gave.
No swab result, and nothing in this report, clears any product for release.
