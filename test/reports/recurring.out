Looking for sesame: 3 sources, in 8 combinations
Swabs: 1 positive and 5 negative, at 2 of 2 points

POSITIVE SWABS
  wrapper (day 1)  1 positive
  wrapper (day 2)  1 negative
  wrapper (day 3)  1 negative

ROUNDS
  Round  Results                 Sources off
  day 1  1 positive, 1 negative  (none)
  day 2  2 negative              rework bin
  day 3  2 negative              (none)

SOURCES
  The chance that each is present. Several can be, so these needn't add to 100%.

  Rank  Source      Before  After day 1  After day 2     Now
     1  gloves      10.00%       71.67%       52.19%  71.23%
     2  rework bin  20.00%       34.31%       52.15%  29.94%
     3  trays       30.00%       25.47%       21.19%  17.37%

WHOLE EXPLANATIONS
  The chance that exactly these sources are present, and no others.

  Rank  Chance  Sources present
     1  58.39%  gloves
     2  23.30%  rework bin
     3  11.67%  gloves + trays
     4   5.47%  rework bin + trays
     5   0.95%  rework bin + gloves
     6   0.22%  rework bin + gloves + trays

RESULTS THAT MOVED THE ODDS MOST
  The source that each point's results move furthest, and how they would move it
  if they came first, before all other results, or last.

  Point            Results     Source      If first          If last
  wrapper (day 1)  1 positive  gloves      10.00% -> 46.75%  2.01% -> 71.23%
  mixer (day 1)    1 negative  rework bin  20.00% -> 6.71%   59.99% -> 29.94%
  mixer (day 3)    1 negative  rework bin  20.00% -> 6.71%   59.99% -> 29.94%
  wrapper (day 2)  1 negative  gloves      10.00% -> 4.56%   85.20% -> 71.23%
  wrapper (day 3)  1 negative  gloves      10.00% -> 4.58%   78.27% -> 71.23%
  mixer (day 2)    1 negative  trays       30.00% -> 24.95%  21.32% -> 17.37%

NEXT SWAB: mixer (day 3)
  If it reads  Chance  Source moved most
  positive     10.36%  rework bin, 29.94% -> 83.21%
  negative     89.64%  rework bin, 29.94% -> 23.78%

  What one more swab is expected to tell about which sources are present. One
  bit, the most that a swab can give, settles a fifty-fifty question.

   Bits  Point            Test   So far
  0.106  mixer (day 3)    strip  1 negative
  0.005  wrapper (day 3)  lab    1 negative

EXACT FRACTIONS: SOURCES
  gloves      1548032986633/2173153876633
  rework bin  1951696652399/6519461629899
  trays       1132105725416/6519461629899

EXACT FRACTIONS: WHOLE EXPLANATIONS
  gloves                       3806827517500/6519461629899
  rework bin                   506237130000/2173153876633
  gloves + trays               253645820000/2173153876633
  rework bin + trays           118883760000/2173153876633
  rework bin + gloves          20605665661/2173153876633
  rework bin + gloves + trays  14516985416/6519461629899

These odds only compare the listed sources, using the chances that you gave.
No swab result, and nothing in this report, clears any product for release.
