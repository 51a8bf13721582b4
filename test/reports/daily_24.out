Looking for sesame: 12 sources, in 4,096 combinations
Swabs: 12 positive and 228 negative, at 10 of 10 points

POSITIVE SWABS
  mixer (day 1)   1 positive
  mixer (day 2)   1 negative
  mixer (day 3)   1 positive
  mixer (day 4)   1 negative
  mixer (day 5)   1 positive
  mixer (day 6)   1 negative
  mixer (day 7)   1 positive
  mixer (day 8)   1 negative
  mixer (day 9)   1 positive
  mixer (day 10)  1 negative
  mixer (day 11)  1 positive
  mixer (day 12)  1 negative
  mixer (day 13)  1 positive
  mixer (day 14)  1 negative
  mixer (day 15)  1 positive
  mixer (day 16)  1 negative
  mixer (day 17)  1 positive
  mixer (day 18)  1 negative
  mixer (day 19)  1 positive
  mixer (day 20)  1 negative
  mixer (day 21)  1 positive
  mixer (day 22)  1 negative
  mixer (day 23)  1 positive
  mixer (day 24)  1 negative

ROUNDS
  Round   Results                 Sources off
  day 1   1 positive, 9 negative  (none)
  day 2   10 negative             (none)
  day 3   1 positive, 9 negative  (none)
  day 4   10 negative             (none)
  day 5   1 positive, 9 negative  (none)
  day 6   10 negative             (none)
  day 7   1 positive, 9 negative  (none)
  day 8   10 negative             (none)
  day 9   1 positive, 9 negative  (none)
  day 10  10 negative             (none)
  day 11  1 positive, 9 negative  (none)
  day 12  10 negative             (none)
  day 13  1 positive, 9 negative  (none)
  day 14  10 negative             (none)
  day 15  1 positive, 9 negative  (none)
  day 16  10 negative             (none)
  day 17  1 positive, 9 negative  (none)
  day 18  10 negative             (none)
  day 19  1 positive, 9 negative  (none)
  day 20  10 negative             (none)
  day 21  1 positive, 9 negative  (none)
  day 22  10 negative             (none)
  day 23  1 positive, 9 negative  (none)
  day 24  10 negative             (none)

SOURCES
  The chance that each is present. Several can be, so these needn't add to 100%.

  Rank  Source            Before  After day 1  After day 2  After day 3  After day 4  After day 5  After day 6  After day 7  After day 8  After day 9  After day 10  After day 11  After day 12  After day 13  After day 14  After day 15  After day 16  After day 17  After day 18  After day 19  After day 20  After day 21  After day 22  After day 23     Now
     1  mixer seal         6.00%       29.80%        7.21%       50.71%        9.96%       64.82%       13.13%       73.59%       16.92%       79.65%        21.45%        84.22%        26.78%        87.79%        32.86%        90.61%        39.58%        92.82%        46.70%        94.53%        53.97%        95.86%        61.07%        96.87%  67.72%
     2  rework bin        12.00%       26.24%        4.61%       13.20%        1.89%        5.00%        0.74%        1.69%        0.28%        0.54%         0.11%         0.17%         0.04%         0.05%         0.01%         0.02%         0.01%        <0.01%        <0.01%        <0.01%        <0.01%        <0.01%        <0.01%        <0.01%  <0.01%
     3  spice blend       10.00%       13.81%        2.69%        4.72%        0.78%        1.28%        0.22%        0.31%        0.06%        0.07%         0.02%         0.02%        <0.01%        <0.01%        <0.01%        <0.01%        <0.01%        <0.01%        <0.01%        <0.01%        <0.01%        <0.01%        <0.01%        <0.01%  <0.01%
     4  returned pallets   5.00%        2.31%        1.02%        0.46%        0.20%        0.09%        0.04%        0.02%        0.01%       <0.01%        <0.01%        <0.01%        <0.01%        <0.01%        <0.01%        <0.01%        <0.01%        <0.01%        <0.01%        <0.01%        <0.01%        <0.01%        <0.01%        <0.01%  <0.01%
     5  shared scoop      15.00%        9.36%        2.00%        1.41%        0.27%        0.18%        0.04%        0.02%       <0.01%       <0.01%        <0.01%        <0.01%        <0.01%        <0.01%        <0.01%        <0.01%        <0.01%        <0.01%        <0.01%        <0.01%        <0.01%        <0.01%        <0.01%        <0.01%  <0.01%
     6  staff lunches      5.00%        1.76%        0.60%        0.20%        0.07%        0.02%        0.01%       <0.01%       <0.01%       <0.01%        <0.01%        <0.01%        <0.01%        <0.01%        <0.01%        <0.01%        <0.01%        <0.01%        <0.01%        <0.01%        <0.01%        <0.01%        <0.01%        <0.01%  <0.01%
     7  oat delivery       8.00%        3.46%        0.21%        0.12%        0.01%       <0.01%       <0.01%       <0.01%       <0.01%       <0.01%        <0.01%        <0.01%        <0.01%        <0.01%        <0.01%        <0.01%        <0.01%        <0.01%        <0.01%        <0.01%        <0.01%        <0.01%        <0.01%        <0.01%  <0.01%
     8  fitter's tools     4.00%        0.66%        0.09%        0.02%       <0.01%       <0.01%       <0.01%       <0.01%       <0.01%       <0.01%        <0.01%        <0.01%        <0.01%        <0.01%        <0.01%        <0.01%        <0.01%        <0.01%        <0.01%        <0.01%        <0.01%        <0.01%        <0.01%        <0.01%  <0.01%
     9  cleaning brushes  10.00%        0.80%        0.05%       <0.01%       <0.01%       <0.01%       <0.01%       <0.01%       <0.01%       <0.01%        <0.01%        <0.01%        <0.01%        <0.01%        <0.01%        <0.01%        <0.01%        <0.01%        <0.01%        <0.01%        <0.01%        <0.01%        <0.01%        <0.01%  <0.01%
    10  release oil        3.00%        0.20%        0.01%       <0.01%       <0.01%       <0.01%       <0.01%       <0.01%       <0.01%       <0.01%        <0.01%        <0.01%        <0.01%        <0.01%        <0.01%        <0.01%        <0.01%        <0.01%        <0.01%        <0.01%        <0.01%        <0.01%        <0.01%        <0.01%  <0.01%
    11  shared trays      20.00%        1.43%        0.08%       <0.01%       <0.01%       <0.01%       <0.01%       <0.01%       <0.01%       <0.01%        <0.01%        <0.01%        <0.01%        <0.01%        <0.01%        <0.01%        <0.01%        <0.01%        <0.01%        <0.01%        <0.01%        <0.01%        <0.01%        <0.01%  <0.01%
    12  bagel line dust   15.00%        0.26%       <0.01%       <0.01%       <0.01%       <0.01%       <0.01%       <0.01%       <0.01%       <0.01%        <0.01%        <0.01%        <0.01%        <0.01%        <0.01%        <0.01%        <0.01%        <0.01%        <0.01%        <0.01%        <0.01%        <0.01%        <0.01%        <0.01%  <0.01%

WHOLE EXPLANATIONS
  The chance that exactly these sources are present, and no others.

  Rank  Chance  Sources present
     1  67.72%  mixer seal
     2  32.28%  (none of the listed sources)
     3  <0.01%  rework bin
     4  <0.01%  spice blend
     5  <0.01%  mixer seal + returned pallets
        <0.01%  (4,091 other explanations)

RESULTS THAT MOVED THE ODDS MOST
  The source that each point's results move furthest, and how they would move it
  if they came first, before all other results, or last.

  Point          Results     Source      If first         If last
  mixer (day 1)  1 positive  mixer seal  6.00% -> 18.26%  4.67% -> 67.72%
  mixer (day 3)  1 positive  mixer seal  6.00% -> 18.26%  4.67% -> 67.72%
  mixer (day 5)  1 positive  mixer seal  6.00% -> 18.26%  4.67% -> 67.72%
  mixer (day 7)  1 positive  mixer seal  6.00% -> 18.26%  4.67% -> 67.72%
  mixer (day 9)  1 positive  mixer seal  6.00% -> 18.26%  4.67% -> 67.72%

NEXT SWAB: mixer (day 24)
  If it reads  Chance  Source moved most
  positive     41.32%  mixer seal, 67.72% -> 98.44%
  negative     58.68%  mixer seal, 67.72% -> 46.10%

  What one more swab is expected to tell about which sources are present. One
  bit, the most that a swab can give, settles a fifty-fifty question.

    Bits  Point               Test         So far
   0.275  mixer (day 24)      rapid strip  1 negative
   0.031  depositor (day 24)  rapid strip  1 negative
  <0.001  slicer (day 24)     rapid strip  1 negative
  <0.001  scale (day 24)      rapid strip  1 negative

These odds only compare the listed sources, using the chances that you gave.
No swab result, and nothing in this report, clears any product for release.
