Looking for sesame: 2 sources, in 4 combinations
Swabs: 4 positive and 2 negative, at 2 of 2 points

POSITIVE SWABS
  mixer (first)     1 positive, 1 negative
  mixer (third)     1 positive
  mixer (fourth)    1 negative
  wrapper (first)   1 positive
  wrapper (fourth)  1 positive

ROUNDS
  Round   Results                 Sources off
  first   2 positive, 1 negative  (none)
  second  untested                rework bin
  third   1 positive              (none)
  fourth  1 positive, 1 negative  rework bin

SOURCES
  The chance that each is present. Several can be, so these needn't add to 100%.

  Rank  Source      Before  After first  After third     Now
     1  rework bin  20.00%       95.95%       99.89%  99.66%
     2  gloves       1.00%        1.84%        1.27%  19.30%

WHOLE EXPLANATIONS
  The chance that exactly these sources are present, and no others.

  Rank  Chance  Sources present
     1  80.62%  rework bin
     2  19.04%  rework bin + gloves
         0.34%  (2 other explanations)

  The first explanation takes every positive at these points for a false alarm.
  A source or a route that isn't listed could also have caused them, and hasn't
  been weighed.

  wrapper (fourth)  1 positive

RESULTS THAT MOVED THE ODDS MOST
  The source that each point's results move furthest, and how they would move it
  if they came first, before all other results, or last.

  Point            Results     Source      If first          If last
  mixer (third)    1 positive  rework bin  20.00% -> 90.57%  88.42% -> 99.66%
  wrapper (first)  1 positive  rework bin  20.00% -> 85.38%  97.49% -> 99.66%

NEXT SWAB: wrapper (fourth)
  If it reads  Chance  Source moved most
  positive     18.44%  gloves, 19.30% -> 91.25%
  negative     81.56%  gloves, 19.30% -> 3.04%

  What one more swab is expected to tell about which sources are present. One
  bit, the most that a swab can give, settles a fifty-fifty question.

   Bits  Point             Test   So far
  0.469  wrapper (fourth)  strip  1 positive

These odds only compare the listed sources, using the chances that you gave.
No swab result, and nothing in this report, clears any product for release.
