Looking for sesame: 2 sources, in 4 combinations
Swabs: 5 positive and 2 negative, at 3 of 3 points

POSITIVE SWABS
  mixer         2 positive, 1 negative
  finished bar  3 positive

SOURCES
  The chance that each is present. Several can be, so these needn't add to 100%.

  Rank  Source          Before     Now
     1  something else    100%    100%
     2  rework bin      10.00%  87.99%

WHOLE EXPLANATIONS
  The chance that exactly these sources are present, and no others.

  Rank  Chance  Sources present
     1  87.99%  rework bin + something else
        12.01%  (1 other explanation)

RESULTS THAT MOVED THE ODDS MOST
  The source that each point's results move furthest, and how they would move it
  if they came first, before all other results, or last.

  Point  Results                 Source      If first          If last
  mixer  2 positive, 1 negative  rework bin  10.00% -> 87.99%  10.00% -> 87.99%

NEXT SWAB: mixer
  If it reads  Chance  Source moved most
  positive     92.94%  rework bin, 87.99% -> 89.89%
  negative      7.06%  rework bin, 87.99% -> 62.95%

  What one more swab is expected to tell about which sources are present. One
  bit, the most that a swab can give, settles a fifty-fifty question.

   Bits  Point  Test   So far
  0.023  mixer  strip  2 positive, 1 negative

These odds only compare the listed sources, using the chances that you gave.
No swab result, and nothing in this report, clears any product for release.
