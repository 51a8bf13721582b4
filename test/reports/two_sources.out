Looking for sesame: 2 sources, in 4 combinations
Swabs: 1 positive and 1 negative, at 2 of 3 points

POSITIVE SWABS
  mixer  1 positive

SOURCES
  The chance that each is present. Several can be, so these needn't add to 100%.

  Rank  Source  Before     Now
     1  tahini  50.00%  93.55%
     2  gloves  25.00%  12.90%

WHOLE EXPLANATIONS
  The chance that exactly these sources are present, and no others.

  Rank  Chance  Sources present
     1  87.10%  tahini
     2   6.45%  gloves
     2   6.45%  gloves + tahini

RESULTS THAT MOVED THE ODDS MOST
  The source that each point's results move furthest, and how they would move it
  if they came first, before all other results, or last.

  Point   Results     Source  If first          If last
  mixer   1 positive  tahini  50.00% -> 80.00%  50.00% -> 93.55%
  packer  1 negative  gloves  25.00% -> 6.90%   40.00% -> 12.90%

NEXT SWAB: packer
  If it reads  Chance  Source moved most
  positive     19.03%  gloves, 12.90% -> 54.24%
  negative     80.97%  gloves, 12.90% -> 3.19%

  What one more swab is expected to tell about which sources are present. One
  bit, the most that a swab can give, settles a fifty-fifty question.

   Bits  Point   Test   So far
  0.201  packer  strip  1 negative

EXACT FRACTIONS: SOURCES
  tahini  29/31
  gloves  4/31

EXACT FRACTIONS: WHOLE EXPLANATIONS
  tahini           27/31
  gloves           2/31
  gloves + tahini  2/31

These odds only compare the listed sources, using the chances that you gave.
No swab result, and nothing in this report, clears any product for release.
