Looking for sesame: 2 sources, in 4 combinations
Swabs: 0 positive and 0 negative, at 0 of 2 points

ROUNDS
  Round   Results   Sources off
  first   untested  (none)
  second  untested  rework bin
  third   untested  (none)
  fourth  untested  rework bin

SOURCES
  The chance that each is present. Several can be, so these needn't add to 100%.

  Rank  Source      Before     Now
     1  rework bin  20.00%  20.00%
     2  gloves       1.00%   1.00%

WHOLE EXPLANATIONS
  The chance that exactly these sources are present, and no others.

  Rank  Chance  Sources present
     1  79.20%  (none of the listed sources)
     2  19.80%  rework bin
     3   0.80%  gloves
     4   0.20%  rework bin + gloves

NEXT SWAB: wrapper (fourth)
  If it reads  Chance  Source moved most
  positive      2.35%  gloves, 1.00% -> 15.82%
  negative     97.65%  gloves, 1.00% -> 0.64%

  What one more swab is expected to tell about which sources are present. One
  bit, the most that a swab can give, settles a fifty-fifty question.

   Bits  Point             Test   So far
  0.011  wrapper (fourth)  strip  untested

These odds only compare the listed sources, using the chances that you gave.
No swab result, and nothing in this report, clears any product for release.
