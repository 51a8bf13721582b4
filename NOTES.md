# Notes

## Open questions about the spec
None.

## Rules that must always hold
1. A source's odds are exact, however many rounds there are. They count every combination that it's
   in, alone or with others.
2. The order in which I enter results never changes the report, even with rounds mixed.
3. A negative swab counts as evidence. A point that nobody swabbed counts as none.
4. Nothing is shown as ruled out, or as certain, unless it exactly is.
5. The report never tells me that a product is safe.
6. Results that can't happen under my model are flagged, and nothing is ranked, whatever the
   options.
7. A line that I mistyped is refused. It's never skipped or guessed at, and a name such as `run #2`
   is never silently cut short.
8. Commenting out a source never gives its routes, or its `off` lines, to another source.
9. Every point that read positive is named in the report.
10. If an explanation that isn't listed ties with one that is, the report says so.
11. Swabs from different rounds never count as repeats of each other.
12. A source that was off in every swabbed round keeps exactly its prior chance.
13. A source's Now as of a round is exactly its chance from that round's swabs and the earlier ones.

## Other rules that a user would notice

### Names
- Any run of spaces in a name, even no-break ones, counts as one space. So does a byte-order mark.
- A line is refused if it has a control character, or a mark of direction such as U+200E, even in a
  comment. A tab counts as a space. Any other invisible character, such as a zero-width space,
  counts as nothing in a name. Letters that only look alike, such as Latin and Cyrillic a, differ.
- The Turkish rule for i holds even if the dot is typed as a character of its own. It doesn't go for
  keywords, or for a result's words: `POSİTİVE` is refused.
- Only a round's name can have a colon. A point's can't begin with #, and a test's or a round's
  can't contain one. A round whose name is all invisible is unnamed.
- Names that read like the report's own words, such as `salt + pepper` or `safe line`, are allowed.
- `--as-of` takes a round's name as the report spells it. A # there begins no comment, so `run #2`
  is refused. A bad line in either file is refused before a bad name is.

### The two files
- A model's keywords, such as `source`, are in lower case. A result's words, such as `positive` and
  `in`, may be in any case.
- A model needs at least one point and one source. Nothing in it may be declared twice, and no two
  `off` lines of a source may cover the same round.
- More than 16 sources bring a notice on standard error, since the run may be long. More than 62 are
  refused, since their combinations can't be numbered.
- A bare number is a chance from 0 to 1, so `20` is refused. `01` is refused as `1` is.
- An `untested` line needs no round, but any round that it names has to be declared.
- A digit of any script counts as a digit after a #. After the colon, it does so even with invisible
  characters between the two.
- In the results, a line that begins with # and a digit is refused even if it's indented or has no
  colon. In a model, such a line is a comment.
- Only a comment on a line of its own counts as a commented-out source, and a refusal names the
  nearest one. So an old `source` line can be kept as a comment above the new one, but not between
  that and its routes or `off` lines. `# source gloves: 1` and `# source gloves: 10% #3` both count,
  although neither would be accepted without its first #.
- Of several mistakes in a file, the first line with a control character, a mark of direction or no
  colon is reported. If there's none, it's the first line with any other mistake.

### The report
- Its second line counts every swab that's weighed, and each point once, in however many rounds.
- With rounds, each point's results are weighed and shown round by round, in the positives, the
  moves, the false-alarm warning and the impossible set. The model's order is by point, then by
  round. A round is swabbed if it has a positive or a negative.
- A point is named as positive only in later rounds if it has a positive there and none that's
  weighed. Each is named once, in the model's order, whatever `--top` is, and even if the results
  are impossible. If only later swabs make them so, it's under POSITIVE SWABS instead.
- After ROUNDS, the report warns if a test in use has error rates that add up to 100% or more.
- It also warns of each point that read positive although no source in the first explanation can
  reach it, and lists them all, whatever `--top` is. A source that's off reaches nothing.
- Explanations that tie exactly share a rank. Tied sources and points stay in the model's order, and
  the first of several equally good swabs is the one recommended.
- An explanation that's impossible isn't listed or counted.
- For "moved the odds most", a point's results are weighed as if they had come first and as if they
  had come last, and the largest move in any source counts.
- The "most informative" swab is the one that's expected to say the most about which combination of
  sources is present (mutual information). Cost and time aren't counted.
- A point that was already swabbed may be recommended again. A swab worth less than half a billionth
  of a bit is never recommended, so there may be no recommendation. With rounds, that speaks only
  of the last round declared, or of the one given to `--as-of`.
- For impossible results, the report names one set of points whose results can't all be true. There
  may be others: it's the set that's left after dropping each point that can be, starting from the
  model's last.
