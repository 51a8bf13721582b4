Looking for sesame: 3 sources, in 8 combinations
Swabs: 1 positive and 1 negative, at 1 of 2 points

POSITIVE SWABS
  mixer (Mon 06:00)  1 positive
  mixer (Mon 14:00)  1 negative

ROUNDS
  Round      Results     Sources off
  Mon 06:00  1 positive  gloves
  Mon 14:00  1 negative  mixer seal + gloves
  Tue        untested    mixer seal + gloves

SOURCES
  The chance that each is present. Several can be, so these needn't add to 100%.

  Rank  Source      Before  After Mon 06:00     Now
     1  mixer seal  10.00%           47.67%  61.86%
     2  rework bin  20.00%           62.79%  45.76%
     3  gloves      25.00%           25.00%  25.00%

WHOLE EXPLANATIONS
  The chance that exactly these sources are present, and no others.

  Rank  Chance  Sources present
     1  40.68%  mixer seal
     2  28.60%  rework bin
     3  13.56%  mixer seal + gloves
     4   9.53%  rework bin + gloves
     5   5.72%  rework bin + mixer seal
         1.91%  (1 other explanation)

RESULTS THAT MOVED THE ODDS MOST
  The source that each point's results move furthest, and how they would move it
  if they came first, before all other results, or last.

  Point              Results     Source      If first          If last
  mixer (Mon 06:00)  1 positive  mixer seal  10.00% -> 47.67%  10.00% -> 61.86%
  mixer (Mon 14:00)  1 negative  rework bin  20.00% -> 11.11%  62.79% -> 45.76%

NEXT SWAB: mixer (Tue)
  If it reads  Chance  Source moved most
  positive     22.88%  rework bin, 45.76% -> 100%
  negative     77.12%  rework bin, 45.76% -> 29.67%

  What one more swab is expected to tell about which sources are present. One
  bit, the most that a swab can give, settles a fifty-fifty question.

   Bits  Point          Test     So far
  0.318  mixer (Tue)    perfect  untested
  0.174  wrapper (Tue)  perfect  untested

EXACT FRACTIONS: SOURCES
  mixer seal  73/118
  rework bin  27/59
  gloves      1/4

EXACT FRACTIONS: WHOLE EXPLANATIONS
  mixer seal               24/59
  rework bin               135/472
  mixer seal + gloves      8/59
  rework bin + gloves      45/472
  rework bin + mixer seal  27/472

These odds only compare the listed sources, using the chances that you gave.
No swab result, and nothing in this report, clears any product for release.
