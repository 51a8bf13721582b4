Looking for sesame: 2 sources, in 4 combinations
Swabs: 1 positive and 2 negative, at 3 of 3 points

POSITIVE SWABS
  mixer  1 positive

SOURCES
  The chance that each is present. Several can be, so these needn't add to 100%.

  Rank  Source      Before   Now
     1  rework bin  20.00%  100%
     2  gloves      10.00%    0%

WHOLE EXPLANATIONS
  The chance that exactly these sources are present, and no others.

  Rank  Chance  Sources present
     1    100%  rework bin

RESULTS THAT MOVED THE ODDS MOST
  The source that each point's results move furthest, and how they would move it
  if they came first, before all other results, or last.

  Point    Results     Source        If first        If last
  mixer    1 positive  rework bin    20.00% -> 100%  20.00% -> 100%
  wrapper  1 negative  gloves        10.00% -> 0%    10.00% -> 0%
  office   1 negative  (none moved)

NEXT SWAB: no recommendation
  No swab at a listed point is expected to move the odds measurably.

EXACT FRACTIONS: SOURCES
  rework bin  1/1
  gloves      0/1

EXACT FRACTIONS: WHOLE EXPLANATIONS
  rework bin  1/1

These odds only compare the listed sources, using the chances that you gave.
No swab result, and nothing in this report, clears any product for release.
