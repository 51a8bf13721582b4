Looking for sesame: 1 source, in 2 combinations
Swabs: 1 positive and 2 negative, at 1 of 1 point

POSITIVE SWABS
  mixer #2 (run 1)  1 positive
  mixer #2 (run 2)  2 negative

ROUNDS
  Round  Results     Sources off
  run 1  1 positive  (none)
  run 2  2 negative  (none)

SOURCES
  The chance that each is present. Several can be, so these needn't add to 100%.

  Rank  Source      Before  After run 1     Now
     1  rework bin  10.00%       89.44%  63.11%

WHOLE EXPLANATIONS
  The chance that exactly these sources are present, and no others.

  Rank  Chance  Sources present
     1  63.11%  rework bin
     2  36.89%  (none of the listed sources)

RESULTS THAT MOVED THE ODDS MOST
  The source that each point's results move furthest, and how they would move it
  if they came first, before all other results, or last.

  Point             Results     Source      If first          If last
  mixer #2 (run 1)  1 positive  rework bin  10.00% -> 89.44%  2.20% -> 63.11%
  mixer #2 (run 2)  2 negative  rework bin  10.00% -> 2.20%   89.44% -> 63.11%

NEXT SWAB: mixer #2 (run 2)
  If it reads  Chance  Source moved most
  positive      1.60%  rework bin, 63.11% -> 76.93%
  negative     98.40%  rework bin, 63.11% -> 62.88%

  What one more swab is expected to tell about which sources are present. One
  bit, the most that a swab can give, settles a fifty-fifty question.

   Bits  Point             Test   So far
  0.001  mixer #2 (run 2)  strip  2 negative

EXACT FRACTIONS: SOURCES
  rework bin  1257427/1992502

EXACT FRACTIONS: WHOLE EXPLANATIONS
  rework bin                    1257427/1992502
  (none of the listed sources)  735075/1992502

These odds only compare the listed sources, using the chances that you gave.
No swab result, and nothing in this report, clears any product for release.
