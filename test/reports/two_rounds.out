Looking for sesame: 12 sources, in 4,096 combinations
Swabs: 4 positive and 7 negative, at 6 of 10 points

POSITIVE SWABS
  mixer (Monday)       2 positive
  mixer (Tuesday)      2 negative
  depositor (Monday)   1 positive
  depositor (Tuesday)  2 negative
  wrapper (Monday)     1 positive

ROUNDS
  Round    Results                 Sources off
  Monday   4 positive, 3 negative  (none)
  Tuesday  4 negative              rework bin

SOURCES
  The chance that each is present. Several can be, so these needn't add to 100%.

  Rank  Source            Before  After Monday     Now
     1  rework bin        12.00%        42.90%  84.94%
     2  bagel line dust   15.00%        49.70%  51.49%
     3  staff lunches      5.00%        33.66%  34.95%
     4  shared scoop      15.00%        18.18%  13.09%
     5  spice blend       10.00%        33.70%  11.08%
     6  returned pallets   5.00%         9.61%   9.71%
     7  shared trays      20.00%         8.54%   8.51%
     8  fitter's tools     4.00%        12.50%   8.29%
     9  cleaning brushes  10.00%         6.57%   4.89%
    10  oat delivery       8.00%         6.03%   1.77%
    11  mixer seal         6.00%        28.92%   1.54%
    12  release oil        3.00%         0.75%   0.24%

WHOLE EXPLANATIONS
  The chance that exactly these sources are present, and no others.

  Rank  Chance  Sources present
     1  28.61%  rework bin + bagel line dust
     2  18.82%  rework bin + staff lunches
     3   4.23%  rework bin + returned pallets
     4   3.64%  rework bin
     5   3.37%  rework bin + fitter's tools
        41.33%  (4,091 other explanations)

RESULTS THAT MOVED THE ODDS MOST
  The source that each point's results move furthest, and how they would move it
  if they came first, before all other results, or last.

  Point               Results     Source           If first          If last
  wrapper (Monday)    1 positive  bagel line dust  15.00% -> 50.19%  11.67% -> 51.49%
  mixer (Monday)      2 positive  rework bin       12.00% -> 35.16%  50.90% -> 84.94%
  depositor (Monday)  1 positive  rework bin       12.00% -> 35.65%  58.94% -> 84.94%
  mixer (Tuesday)     2 negative  rework bin       12.00% -> 12.00%  59.45% -> 84.94%
  oven belt (Monday)  1 negative  shared trays     20.00% -> 8.53%   20.00% -> 8.51%

NEXT SWAB: air vent (Tuesday)
  If it reads  Chance  Source moved most
  positive     48.20%  bagel line dust, 51.49% -> 99.50%
  negative     51.80%  bagel line dust, 51.49% -> 6.83%

  What one more swab is expected to tell about which sources are present. One
  bit, the most that a swab can give, settles a fifty-fifty question.

   Bits  Point                     Test         So far
  0.791  air vent (Tuesday)        lab ELISA    untested
  0.432  scale (Tuesday)           rapid strip  untested
  0.376  cooling tunnel (Tuesday)  lab ELISA    untested
  0.308  wash sink (Tuesday)       rapid strip  untested
  0.170  oven belt (Tuesday)       rapid strip  untested

These odds only compare the listed sources, using the chances that you gave.
No swab result, and nothing in this report, clears any product for release.
