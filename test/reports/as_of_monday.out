Looking for sesame: 12 sources, in 4,096 combinations
Swabs: 4 positive and 3 negative, at 6 of 10 points
As of Monday: 4 later swabs not weighed

POSITIVE SWABS
  mixer (Monday)      2 positive
  depositor (Monday)  1 positive
  wrapper (Monday)    1 positive

ROUNDS
  Round   Results                 Sources off
  Monday  4 positive, 3 negative  (none)

SOURCES
  The chance that each is present. Several can be, so these needn't add to 100%.

  Rank  Source            Before     Now
     1  bagel line dust   15.00%  49.70%
     2  rework bin        12.00%  42.90%
     3  spice blend       10.00%  33.70%
     4  staff lunches      5.00%  33.66%
     5  mixer seal         6.00%  28.92%
     6  shared scoop      15.00%  18.18%
     7  fitter's tools     4.00%  12.50%
     8  returned pallets   5.00%   9.61%
     9  shared trays      20.00%   8.54%
    10  cleaning brushes  10.00%   6.57%
    11  oat delivery       8.00%   6.03%
    12  release oil        3.00%   0.75%

WHOLE EXPLANATIONS
  The chance that exactly these sources are present, and no others.

  Rank  Chance  Sources present
     1  10.27%  rework bin + bagel line dust
     2   7.11%  spice blend + bagel line dust
     3   6.76%  rework bin + staff lunches
     4   6.60%  mixer seal + bagel line dust
     5   4.72%  spice blend + staff lunches
        64.54%  (4,091 other explanations)

RESULTS THAT MOVED THE ODDS MOST
  The source that each point's results move furthest, and how they would move it
  if they came first, before all other results, or last.

  Point                Results     Source           If first          If last
  wrapper (Monday)     1 positive  bagel line dust  15.00% -> 50.19%  11.58% -> 49.70%
  depositor (Monday)   1 positive  rework bin       12.00% -> 35.65%  29.88% -> 42.90%
  mixer (Monday)       2 positive  rework bin       12.00% -> 35.16%  30.72% -> 42.90%
  oat intake (Monday)  1 negative  oat delivery     8.00% -> 1.66%    24.41% -> 6.03%
  oven belt (Monday)   1 negative  shared trays     20.00% -> 8.53%   20.00% -> 8.54%

NEXT SWAB: air vent (Monday)
  If it reads  Chance  Source moved most
  positive     46.54%  bagel line dust, 49.70% -> 99.46%
  negative     53.46%  bagel line dust, 49.70% -> 6.39%

  What one more swab is expected to tell about which sources are present. One
  bit, the most that a swab can give, settles a fifty-fifty question.

   Bits  Point                    Test         So far
  0.794  air vent (Monday)        lab ELISA    untested
  0.499  scale (Monday)           rapid strip  untested
  0.381  cooling tunnel (Monday)  lab ELISA    untested
  0.336  wash sink (Monday)       rapid strip  untested
  0.223  wrapper (Monday)         lab ELISA    1 positive

These odds only compare the listed sources, using the chances that you gave.
No swab result, and nothing in this report, clears any product for release.
