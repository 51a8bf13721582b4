Looking for sesame: 1 source, in 2 combinations
Swabs: 2 positive and 0 negative, at 2 of 2 points
As of Salı: 1 later swab not weighed

POSITIVE SWABS
  mixer (Salı)    1 positive
  İç bant (Salı)  1 positive

ROUNDS
  Round  Results     Sources off
  Salı   2 positive  (none)

SOURCES
  The chance that each is present. Several can be, so these needn't add to 100%.

  Rank  Source      Before     Now
     1  rework bin  10.00%  99.79%

WHOLE EXPLANATIONS
  The chance that exactly these sources are present, and no others.

  Rank  Chance  Sources present
     1  99.79%  rework bin
     2   0.21%  (none of the listed sources)

RESULTS THAT MOVED THE ODDS MOST
  The source that each point's results move furthest, and how they would move it
  if they came first, before all other results, or last.

  Point           Results     Source      If first          If last
  mixer (Salı)    1 positive  rework bin  10.00% -> 89.44%  86.45% -> 99.79%
  İç bant (Salı)  1 positive  rework bin  10.00% -> 86.45%  89.44% -> 99.79%

NEXT SWAB: mixer (Salı)
  If it reads  Chance  Source moved most
  positive     94.56%  rework bin, 99.79% -> >99.99%
  negative      5.44%  rework bin, 99.79% -> 96.26%

  What one more swab is expected to tell about which sources are present. One
  bit, the most that a swab can give, settles a fifty-fifty question.

   Bits  Point           Test   So far
  0.008  mixer (Salı)    strip  1 positive
  0.008  İç bant (Salı)  strip  1 positive

These odds only compare the listed sources, using the chances that you gave.
No swab result, and nothing in this report, clears any product for release.
