Looking for sesame: 2 sources, in 4 combinations
Swabs: 1 positive and 2 negative, at 3 of 3 points
As of Tuesday: 3 later swabs not weighed
Positive only in later rounds: scale, wrapper

POSITIVE SWABS
  mixer (Monday)  1 positive

ROUNDS
  Round    Results                 Sources off
  Monday   1 positive, 1 negative  (none)
  Tuesday  1 negative              shared scoop

SOURCES
  The chance that each is present. Several can be, so these needn't add to 100%.

  Rank  Source        Before  After Monday     Now
     1  rework bin    20.00%        64.72%  64.72%
     2  shared scoop  10.00%        32.53%  32.53%

WHOLE EXPLANATIONS
  The chance that exactly these sources are present, and no others.

  Rank  Chance  Sources present
     1  57.55%  rework bin
        42.45%  (3 other explanations)

RESULTS THAT MOVED THE ODDS MOST
  The source that each point's results move furthest, and how they would move it
  if they came first, before all other results, or last.

  Point           Results     Source      If first          If last
  mixer (Monday)  1 positive  rework bin  20.00% -> 74.11%  13.81% -> 64.72%

NEXT SWAB: mixer (Tuesday)
  If it reads  Chance  Source moved most
  positive     47.56%  rework bin, 64.72% -> 98.52%
  negative     52.44%  rework bin, 64.72% -> 34.06%

  What one more swab is expected to tell about which sources are present. One
  bit, the most that a swab can give, settles a fifty-fifty question.

   Bits  Point            Test   So far
  0.398  mixer (Tuesday)  strip  untested

These odds only compare the listed sources, using the chances that you gave.
No swab result, and nothing in this report, clears any product for release.
