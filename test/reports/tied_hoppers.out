Looking for sesame: 3 sources, in 8 combinations
Swabs: 1 positive and 0 negative, at 1 of 1 point

POSITIVE SWABS
  mixer  1 positive

SOURCES
  The chance that each is present. Several can be, so these needn't add to 100%.

  Rank  Source         Before     Now
     1  left hopper    10.00%  36.09%
     1  middle hopper  10.00%  36.09%
     1  right hopper   10.00%  36.09%

WHOLE EXPLANATIONS
  The chance that exactly these sources are present, and no others.

  Rank  Chance  Sources present
     1  28.69%  left hopper
     1  28.69%  middle hopper
        42.61%  (6 other explanations, 1 tied with rank 1)

RESULTS THAT MOVED THE ODDS MOST
  The source that each point's results move furthest, and how they would move it
  if they came first, before all other results, or last.

  Point  Results     Source       If first          If last
  mixer  1 positive  left hopper  10.00% -> 36.09%  10.00% -> 36.09%

NEXT SWAB: mixer
  If it reads  Chance  Source moved most
  positive     92.07%  left hopper, 36.09% -> 37.21%
  negative      7.93%  left hopper, 36.09% -> 23.16%

  What one more swab is expected to tell about which sources are present. One
  bit, the most that a swab can give, settles a fifty-fifty question.

   Bits  Point  Test   So far
  0.116  mixer  strip  1 positive

EXACT FRACTIONS: SOURCES
  left hopper    4360793/12082163
  middle hopper  4360793/12082163
  right hopper   4360793/12082163

EXACT FRACTIONS: WHOLE EXPLANATIONS
  left hopper    3466800/12082163
  middle hopper  3466800/12082163

These odds only compare the listed sources, using the chances that you gave.
No swab result, and nothing in this report, clears any product for release.
