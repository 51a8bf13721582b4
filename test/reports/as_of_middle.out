Looking for sesame: 2 sources, in 4 combinations
Swabs: 1 positive and 2 negative, at 2 of 3 points
As of Tuesday 06:00: 1 later swab not weighed

POSITIVE SWABS
  mixer (Monday)         1 positive
  mixer (Tuesday 06:00)  1 negative

ROUNDS
  Round          Results                 Sources off
  Monday         1 positive, 1 negative  (none)
  Tuesday 06:00  1 negative              rework bin

SOURCES
  The chance that each is present. Several can be, so these needn't add to 100%.

  Rank  Source        Before  After Monday     Now
     1  rework bin    20.00%        64.72%  72.02%
     2  shared scoop  10.00%        32.53%  20.99%

WHOLE EXPLANATIONS
  The chance that exactly these sources are present, and no others.

  Rank  Chance  Sources present
     1  67.39%  rework bin
     2  16.36%  shared scoop
        16.25%  (2 other explanations)

RESULTS THAT MOVED THE ODDS MOST
  The source that each point's results move furthest, and how they would move it
  if they came first, before all other results, or last.

  Point                  Results     Source        If first          If last
  mixer (Monday)         1 positive  rework bin    20.00% -> 74.11%  13.81% -> 72.02%
  mixer (Tuesday 06:00)  1 negative  shared scoop  10.00% -> 5.77%   32.53% -> 20.99%

NEXT SWAB: scale (Tuesday 06:00)
  If it reads  Chance  Source moved most
  positive     18.62%  shared scoop, 20.99% -> 91.52%
  negative     81.38%  shared scoop, 20.99% -> 4.85%

  What one more swab is expected to tell about which sources are present. One
  bit, the most that a swab can give, settles a fifty-fifty question.

   Bits  Point                  Test   So far
  0.435  scale (Tuesday 06:00)  strip  untested
  0.018  mixer (Tuesday 06:00)  strip  1 negative

EXACT FRACTIONS: SOURCES
  rework bin    106289/147589
  shared scoop  61959/295178

EXACT FRACTIONS: WHOLE EXPLANATIONS
  rework bin    198919/295178
  shared scoop  24150/147589

These odds only compare the listed sources, using the chances that you gave.
No swab result, and nothing in this report, clears any product for release.
