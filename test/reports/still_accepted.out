Looking for sesame: 2 sources, in 4 combinations
Swabs: 0 positive and 1 negative, at 1 of 2 points

SOURCES
  The chance that each is present. Several can be, so these needn't add to 100%.

  Rank  Source      Before     Now
     1  trays       20.00%  20.00%
     2  rework bin  10.00%   0.56%

WHOLE EXPLANATIONS
  The chance that exactly these sources are present, and no others.

  Rank  Chance  Sources present
     1  79.55%  (none of the listed sources)
     2  19.89%  trays
     3   0.45%  rework bin
     4   0.11%  rework bin + trays

RESULTS THAT MOVED THE ODDS MOST
  The source that each point's results move furthest, and how they would move it
  if they came first, before all other results, or last.

  Point  Results     Source      If first         If last
  mixer  1 negative  rework bin  10.00% -> 0.56%  10.00% -> 0.56%

NEXT SWAB: wrapper
  If it reads  Chance  Source moved most
  positive     19.80%  trays, 20.00% -> 95.96%
  negative     80.20%  trays, 20.00% -> 1.25%

  What one more swab is expected to tell about which sources are present. One
  bit, the most that a swab can give, settles a fifty-fifty question.

   Bits  Point    Test   So far
  0.596  wrapper  strip  untested
  0.032  mixer    strip  1 negative

These odds only compare the listed sources, using the chances that you gave.
No swab result, and nothing in this report, clears any product for release.
