Looking for sesame: 2 sources, in 4 combinations
Swabs: 1 positive and 1 negative, at 2 of 3 points

POSITIVE SWABS
  mixer (Monday)  1 positive

ROUNDS
  Round   Results                 Sources off
  Monday  1 positive, 1 negative  (none)

CHECK THE ERROR RATES OF: old kit
  They add up to 100% or more, so these odds can't count a positive as a sign of
  the allergen. They should say how often the test is wrong, and not how often
  it's right.

SOURCES
  The chance that each is present. Several can be, so these needn't add to 100%.

  Rank  Source      Before     Now
     1  gloves      10.00%  10.00%
     2  rework bin  20.00%   4.35%

WHOLE EXPLANATIONS
  The chance that exactly these sources are present, and no others.

  Rank  Chance  Sources present
     1  86.08%  (none of the listed sources)
     2   9.56%  gloves
     3   3.92%  rework bin
     4   0.44%  rework bin + gloves

  The first explanation takes every positive at these points for a false alarm.
  A source or a route that isn't listed could also have caused them, and hasn't
  been weighed.

  mixer (Monday)  1 positive

RESULTS THAT MOVED THE ODDS MOST
  The source that each point's results move furthest, and how they would move it
  if they came first, before all other results, or last.

  Point             Results     Source      If first          If last
  mixer (Monday)    1 positive  rework bin  20.00% -> 6.63%   13.81% -> 4.35%
  wrapper (Monday)  1 negative  rework bin  20.00% -> 13.81%  6.63% -> 4.35%

NEXT SWAB: scale (Monday)
  If it reads  Chance  Source moved most
  positive     90.75%  gloves, 10.00% -> 5.79%
  negative      9.25%  gloves, 10.00% -> 51.35%

  What one more swab is expected to tell about which sources are present. One
  bit, the most that a swab can give, settles a fifty-fifty question.

   Bits  Point             Test     So far
  0.087  scale (Monday)    old kit  untested
  0.019  mixer (Monday)    old kit  1 positive
  0.003  wrapper (Monday)  strip    1 negative

These odds only compare the listed sources, using the chances that you gave.
No swab result, and nothing in this report, clears any product for release.
