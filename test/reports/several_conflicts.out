Looking for sesame: 2 sources, in 4 combinations
Swabs: 3 positive and 2 negative, at 5 of 5 points

POSITIVE SWABS
  wrapper  1 positive
  mixer    1 positive
  office   1 positive

IMPOSSIBLE UNDER THIS MODEL
  No combination of the listed sources could give these results, so nothing is
  ranked. This much is already impossible:

  scale  1 negative
  mixer  1 positive

  Look for a source or a route that isn't listed, a chance of 0% or 100% that's
  too sure, or a result that was entered wrongly.

These odds only compare the listed sources, using the chances that you gave.
No swab result, and nothing in this report, clears any product for release.
