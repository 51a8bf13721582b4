Looking for sesame: 2 sources, in 4 combinations
Swabs: 0 positive and 0 negative, at 0 of 3 points
As of Tuesday 06:00: 0 later swabs not weighed

ROUNDS
  Round          Results   Sources off
  Monday         untested  (none)
  Tuesday 06:00  untested  rework bin

SOURCES
  The chance that each is present. Several can be, so these needn't add to 100%.

  Rank  Source        Before     Now
     1  rework bin    20.00%  20.00%
     2  shared scoop  10.00%  10.00%

WHOLE EXPLANATIONS
  The chance that exactly these sources are present, and no others.

  Rank  Chance  Sources present
     1  72.00%  (none of the listed sources)
     2  18.00%  rework bin
     3   8.00%  shared scoop
     4   2.00%  rework bin + shared scoop

NEXT SWAB: scale (Tuesday 06:00)
  If it reads  Chance  Source moved most
  positive      9.92%  shared scoop, 10.00% -> 81.85%
  negative     90.08%  shared scoop, 10.00% -> 2.09%

  What one more swab is expected to tell about which sources are present. One
  bit, the most that a swab can give, settles a fifty-fifty question.

   Bits  Point                  Test   So far
  0.269  scale (Tuesday 06:00)  strip  untested
  0.116  mixer (Tuesday 06:00)  strip  untested

These odds only compare the listed sources, using the chances that you gave.
No swab result, and nothing in this report, clears any product for release.
