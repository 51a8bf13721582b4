Looking for sesame: 12 sources, in 4,096 combinations
Swabs: 1 positive and 299 negative, at 10 of 10 points

POSITIVE SWABS
  air vent (day 1)   1 negative
  air vent (day 2)   1 negative
  air vent (day 3)   1 negative
  air vent (day 4)   1 negative
  air vent (day 5)   1 negative
  air vent (day 6)   1 negative
  air vent (day 7)   1 negative
  air vent (day 8)   1 negative
  air vent (day 9)   1 negative
  air vent (day 10)  1 negative
  air vent (day 11)  1 negative
  air vent (day 12)  1 negative
  air vent (day 13)  1 negative
  air vent (day 14)  1 negative
  air vent (day 15)  1 negative
  air vent (day 16)  1 negative
  air vent (day 17)  1 negative
  air vent (day 18)  1 negative
  air vent (day 19)  1 negative
  air vent (day 20)  1 negative
  air vent (day 21)  1 negative
  air vent (day 22)  1 negative
  air vent (day 23)  1 negative
  air vent (day 24)  1 negative
  air vent (day 25)  1 negative
  air vent (day 26)  1 negative
  air vent (day 27)  1 negative
  air vent (day 28)  1 negative
  air vent (day 29)  1 negative
  air vent (day 30)  1 positive

ROUNDS
  Round   Results                 Sources off
  day 1   10 negative             (none)
  day 2   10 negative             (none)
  day 3   10 negative             (none)
  day 4   10 negative             (none)
  day 5   10 negative             (none)
  day 6   10 negative             (none)
  day 7   10 negative             (none)
  day 8   10 negative             (none)
  day 9   10 negative             (none)
  day 10  10 negative             (none)
  day 11  10 negative             (none)
  day 12  10 negative             (none)
  day 13  10 negative             (none)
  day 14  10 negative             (none)
  day 15  10 negative             (none)
  day 16  10 negative             (none)
  day 17  10 negative             (none)
  day 18  10 negative             (none)
  day 19  10 negative             (none)
  day 20  10 negative             (none)
  day 21  10 negative             (none)
  day 22  10 negative             (none)
  day 23  10 negative             (none)
  day 24  10 negative             (none)
  day 25  10 negative             (none)
  day 26  10 negative             (none)
  day 27  10 negative             (none)
  day 28  10 negative             (none)
  day 29  10 negative             (none)
  day 30  1 positive, 9 negative  bagel line dust

IMPOSSIBLE UNDER THIS MODEL
  No combination of the listed sources could give these results, so nothing is
  ranked. This much is already impossible:

  air vent (day 30)  1 positive

  Look for a source or a route that isn't listed, a chance of 0% or 100% that's
  too sure, or a result that was entered wrongly.

These odds only compare the listed sources, using the chances that you gave.
No swab result, and nothing in this report, clears any product for release.
