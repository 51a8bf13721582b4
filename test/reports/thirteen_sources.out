Looking for sesame: 13 sources, in 8,192 combinations
Swabs: 3 positive and 5 negative, at 8 of 8 points

POSITIVE SWABS
  p2  1 positive
  p5  1 positive
  p7  1 positive

SOURCES
  The chance that each is present. Several can be, so these needn't add to 100%.

  Rank  Source  Before     Now
     1  s7      15.00%  74.91%
     2  s10     21.00%  65.68%
     3  s13     27.00%  36.02%
     4  s12     25.00%  31.49%
     5  s5      11.00%  21.68%
     6  s2       5.00%  16.25%
     7  s11     23.00%   7.43%
     8  s9      19.00%   5.54%
     9  s8      17.00%   4.73%
    10  s4       9.00%   4.44%
    11  s6      13.00%   3.01%
    12  s3       7.00%   1.19%
    13  s1       3.00%   0.38%

WHOLE EXPLANATIONS
  The chance that exactly these sources are present, and no others.

  Rank  Chance  Sources present
     1  16.49%  s7 + s10
     2   8.20%  s7 + s13
     3   7.11%  s10 + s12
     4   6.59%  s7 + s10 + s13
     5   4.96%  s5 + s7
     6   3.35%  s5 + s7 + s10
     7   2.93%  s7 + s10 + s12
     8   2.84%  s10 + s12 + s13
        47.54%  (8,184 other explanations)

RESULTS THAT MOVED THE ODDS MOST
  The source that each point's results move furthest, and how they would move it
  if they came first, before all other results, or last.

  Point  Results     Source  If first          If last
  p7     1 positive  s7      15.00% -> 49.74%  22.39% -> 74.91%
  p2     1 positive  s10     21.00% -> 64.16%  42.82% -> 65.68%
  p5     1 positive  s13     27.00% -> 56.52%  17.79% -> 36.02%
  p4     1 negative  s12     25.00% -> 13.38%  48.25% -> 31.49%
  p8     1 negative  s13     27.00% -> 17.81%  47.73% -> 36.02%
  p3     1 negative  s11     23.00% -> 11.47%  15.67% -> 7.43%
  p1     1 negative  s9      19.00% -> 8.10%   13.55% -> 5.54%
  p6     1 negative  s6      13.00% -> 4.18%   9.68% -> 3.01%

NEXT SWAB: p7
  If it reads  Chance  Source moved most
  positive     91.48%  s7, 74.91% -> 77.50%
  negative      8.52%  s7, 74.91% -> 47.04%

  What one more swab is expected to tell about which sources are present. One
  bit, the most that a swab can give, settles a fifty-fifty question.

   Bits  Point  Test   So far
  0.117  p7     strip  1 positive
  0.044  p5     strip  1 positive
  0.035  p4     strip  1 negative
  0.018  p8     strip  1 negative
  0.017  p2     strip  1 positive
  0.016  p3     strip  1 negative
  0.014  p1     strip  1 negative
  0.012  p6     strip  1 negative

These odds only compare the listed sources, using the chances that you gave.
No swab result, and nothing in this report, clears any product for release.
