# Notes

## Open questions about the spec
- **Do two swabs of one point see the same residue?** We assume so: a point is reached or it isn't,
  and only the test's errors differ between its swabs. If the line was cleaned and run again in
  between, the later swab needs a point of its own.
- **Are sources, and their routes to the points, independent?** We assume so, since the spec gives
  one chance for each and nothing that ties them together.
- **What does "moved the odds most" mean, when order mustn't matter?** We weigh a point's results as
  if they had come first and as if they had come last, and take the largest move in any source.
- **What is "most informative"?** We take the swab that is expected to say the most about which
  combination of sources is present (mutual information). Cost and time aren't counted.

## Rules that must always hold
1. A source's odds are exact, and count every combination that it's in, alone or with others.
2. The order in which I enter results never changes the report.
3. A negative swab counts as evidence. A point that nobody swabbed counts as none.
4. Nothing is shown as ruled out, or as certain, unless it exactly is.
5. The report never tells me that a product is safe.
6. Results that can't happen under my model are flagged, and nothing is ranked.
7. A line that I mistyped is refused, and never skipped or guessed at.
