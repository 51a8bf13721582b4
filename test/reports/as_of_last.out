Looking for sesame: 2 sources, in 4 combinations
Swabs: 1 positive and 3 negative, at 2 of 3 points
As of Wednesday: 0 later swabs not weighed

POSITIVE SWABS
  mixer (Monday)         1 positive
  mixer (Tuesday 06:00)  1 negative

ROUNDS
  Round          Results                 Sources off
  Monday         1 positive, 1 negative  (none)
  Tuesday 06:00  1 negative              rework bin
  Wednesday      1 negative              shared scoop

SOURCES
  The chance that each is present. Several can be, so these needn't add to 100%.

  Rank  Source        Before  After Monday  After Tuesday 06:00     Now
     1  rework bin    20.00%        64.72%               72.02%  62.25%
     2  shared scoop  10.00%        32.53%               20.99%  26.07%

WHOLE EXPLANATIONS
  The chance that exactly these sources are present, and no others.

  Rank  Chance  Sources present
     1  58.25%  rework bin
     2  22.07%  shared scoop
     3  15.67%  (none of the listed sources)
     4   4.00%  rework bin + shared scoop

RESULTS THAT MOVED THE ODDS MOST
  The source that each point's results move furthest, and how they would move it
  if they came first, before all other results, or last.

  Point                  Results     Source        If first          If last
  mixer (Monday)         1 positive  rework bin    20.00% -> 74.11%  9.31% -> 62.25%
  mixer (Tuesday 06:00)  1 negative  shared scoop  10.00% -> 5.77%   39.03% -> 26.07%
  wrapper (Monday)       1 negative  rework bin    20.00% -> 13.81%  72.02% -> 62.25%
  wrapper (Wednesday)    1 negative  rework bin    20.00% -> 13.81%  72.02% -> 62.25%

NEXT SWAB: mixer (Wednesday)
  If it reads  Chance  Source moved most
  positive     45.83%  rework bin, 62.25% -> 98.35%
  negative     54.17%  rework bin, 62.25% -> 31.72%

  What one more swab is expected to tell about which sources are present. One
  bit, the most that a swab can give, settles a fifty-fifty question.

   Bits  Point                Test   So far
  0.412  mixer (Wednesday)    strip  untested
  0.012  wrapper (Wednesday)  strip  1 negative

These odds only compare the listed sources, using the chances that you gave.
No swab result, and nothing in this report, clears any product for release.
