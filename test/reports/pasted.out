Looking for sesame: 1 source, in 2 combinations
Swabs: 1 positive and 1 negative, at 1 of 1 point

POSITIVE SWABS
  big mixer (check in 06:00)  1 positive, 1 negative

ROUNDS
  Round           Results                 Sources off
  check in 06:00  1 positive, 1 negative  (none)

SOURCES
  The chance that each is present. Several can be, so these needn't add to 100%.

  Rank  Source      Before     Now
     1  rework bin  12.50%  34.54%

WHOLE EXPLANATIONS
  The chance that exactly these sources are present, and no others.

  Rank  Chance  Sources present
     1  65.46%  (none of the listed sources)
     2  34.54%  rework bin

  The first explanation takes every positive at these points for a false alarm.
  A source or a route that isn't listed could also have caused them, and hasn't
  been weighed.

  big mixer (check in 06:00)  1 positive, 1 negative

RESULTS THAT MOVED THE ODDS MOST
  The source that each point's results move furthest, and how they would move it
  if they came first, before all other results, or last.

  Point                       Results                 Source      If first          If last
  big mixer (check in 06:00)  1 positive, 1 negative  rework bin  12.50% -> 34.54%  12.50% -> 34.54%

NEXT SWAB: big mixer (check in 06:00)
  If it reads  Chance  Source moved most
  positive     30.34%  rework bin, 34.54% -> 95.68%
  negative     69.66%  rework bin, 34.54% -> 7.91%

  What one more swab is expected to tell about which sources are present. One
  bit, the most that a swab can give, settles a fifty-fifty question.

   Bits  Point                       Test         So far
  0.574  big mixer (check in 06:00)  rapid strip  1 positive, 1 negative

EXACT FRACTIONS: SOURCES
  rework bin  181/524

EXACT FRACTIONS: WHOLE EXPLANATIONS
  (none of the listed sources)  343/524
  rework bin                    181/524

These odds only compare the listed sources, using the chances that you gave.
No swab result, and nothing in this report, clears any product for release.
