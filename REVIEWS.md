# Reviews

## 2027-01-09, of 0967cf0

One bug, of speed. No wrong odds, panic or lost swab was found in files that are written as
README.md says.

### What was tried
- 10,000 random plants through the built program, against a separate model in exact fractions. They
  had up to five sources and four rounds, with `off` lines, `--as-of`, `--top`, odd names for
  rounds, many ties, and chances of 0, 1 and one in a billion. Every table and exit code agreed.
- About 100 odd inputs: comments that resemble entries, ways to write a chance, invisible and
  control characters, files cut short, doubled, swapped or joined, and bad options. Also a link, a
  pipe, a full disk and the report piped back in.
- The times in README.md, which are about right, and longer runs of rounds.

### Bug: many swabbed rounds take minutes
**Input.** The example plant, with its ten points swabbed once a day for 120 days:

    { cat examples/sesame.model; seq -f 'round: day %g' 120; } > tmp/daily.model
    for day in $(seq 120); do
      sed -n "s/^point \(.*\):.*/\1: negative in day $day/p" examples/sesame.model
    done | sed '/^mixer.*[13579]$/s/negative/positive/' > tmp/daily.results
    tmp/main tmp/daily.model tmp/daily.results --brief

**Right answer.** The same report, in seconds. It's the spec's dozen sources, with 1,200 swabs. A
plain Python script took 3.4 s for the exact Now, with the `After` columns and the moves in floats.
It left out the explanations and the next swab.

**What happened.** It ran for 162 s, with no notice that it would be slow. README.md says that
rounds take longer, but its longest time for them is 50 s. Twice the rounds take four to six times
as long:

| Sources | Points swabbed each round | Rounds | swabs | The script |
|-|-|-|-|-|
| the example's 12 | 10 | 30 | 7 s | |
| the example's 12 | 10 | 60 | 25 s | |
| the example's 12 | 10 | 120 | 162 s | 3.4 s |
| the example's 12 | 10 | 180 | 385 s | 4.2 s |
| 12, each reaching every point | 40 | 20 | 238 s | 13 s |
| 3, each reaching every point | 10 | 365 | 31 s | 0.1 s |

The last two have the chances of test/large.sh. Up to three runs shared four cores.

### For the owner to decide
README.md or NOTES.md names each of these, so they aren't counted as bugs. Each could still mislead
a team, and exits with 0. They're worst first, and each adds to this model:

    allergen: sesame
    test strip: false positive 1%, false negative 5%
    point mixer: strip
    point wrapper: strip
    source rework bin: 10%
      reaches mixer: 80%

1. **Should a # before a digit be refused in a round's name?** Declare `round: run #1`, and forget
   the second round. Enter `mixer: positive in run #1`, and twice `mixer: negative in run #2`. All
   three count as repeats in one round, `run`. The rework bin gets 4.19%, and the positive is called
   a false alarm. As `run 1` and `run 2`, it gets 63.11%. Likewise `off in: run #2` switches it off
   in run #1, and `in Monday #2` means Monday. You asked that # begin a comment there, but this
   works against rules 7 and 11. Declaring both rounds is refused, and the report does show the cut
   name.
2. **Should a commented-out source be noticed if it has a remark?** Add
   `# source gloves: 10% (ruled out)`, and leave its `reaches wrapper: 90%`. A positive at the
   wrapper takes the rework bin from 10% to 90.49%. So do `# source gloves: TBD` and
   `# Source gloves: 10%`, and a leftover `off` line goes to the rework bin too. This is the limit
   that you set, but rule 8 says "never".
3. **Should `--as-of` say that later swabs make the results impossible?** This is NOTES.md's second
   question. Set the false positives to 0%, declare Monday and Tuesday, and add `off in: Tuesday`.
   With a positive at the mixer on each day, `--as-of Monday` gives the rework bin 100%. Only
   `1 later swab not weighed` hints at the swab that disproves the model.
4. **Should a comment that ends in a whole result be refused?** `#mixer: positive` is skipped. So is
   a second file's first result, if `cat` joins it to a file that ends in a comment with no newline:
   `mixer: negative # night shiftwrapper: positive`. Only the count of swabs shows the loss.
5. **Should the report show the routes' chances?** With `reaches wrapper: 0.5` meant as 0.5%, a
   positive there gives the rework bin 84.21% in place of 14.04%. The report shows a prior as it was
   read, but never a route.

One harmless mismatch: NOTES.md says that invisible characters count as nothing in a name, but a
mark of direction, such as U+200E, is refused as a control character. The tests expect that.

## 2027-01-09, of 02b26e2: a second look

The code is the same as above. Two more bugs: one of speed, and a small one in matching names. No
wrong odds, panic or lost swab was found.

### What was tried
- 1,500 random plants against a separate model in exact fractions, on the sources' Now, the next
  swab, its bits and the exit code. They had up to nine sources, or hundreds of repeats at a point
  and chances too small for a float. Rounds were declared among the sources and their `off` lines.
  All agreed.
- About 40 odd inputs: names in other scripts, rounds with `in` in their names, line separators in
  comments, UTF-16, repeated options, a slow pipe, a folder, and closed input and output.
- The times for impossible results, for long decimals and for `--top 4096`. Long decimals add to the
  first review's bug: 12 sources that each reach 40 points, all swabbed in 5 rounds, took 8 s with
  routes in whole percents. With routes such as `0.304347826086957`, from a spreadsheet, it's 133 s.

### Bug 1: impossible results take minutes to be flagged
**Input.** The example plant, swabbed daily for 120 days, with a lab test that gives no false
positives. On the last day the bagel line is off, yet the air vent, which nothing else reaches,
reads positive:

    { seq -f 'round: day %g' 120
      sed -e 's/positive 0.5%/positive 0%/' -e '/^source bagel/a off from: day 120' \
        examples/sesame.model
    } > tmp/off.model
    for day in $(seq 120); do
      sed -n "s/^point \(.*\):.*/\1: negative in day $day/p" examples/sesame.model
    done | sed '/^air vent.* 120$/s/negative/positive/' > tmp/off.results
    tmp/main tmp/off.model tmp/off.results

**Right answer.** Exit 1, naming `air vent (day 120)`, in seconds. That one swab is impossible by
itself, and there's nothing to rank. A plain Python script tried all 4,096 combinations and narrowed
the results to that swab in 0.7 s.

**What happened.** It gave that answer after 223 s, with no notice. This is separate from the first
review's bug, as none of the odds' tables are made. It's slower than the whole ranking for the same
files with that swab negative, which took 107 s. It also depends on the order of the `point` lines:
with the air vent declared first, it took 26 s. Up to three runs shared four cores.

| Rounds | swabs | The script |
|-|-|-|
| 30 | 15 s | 0.2 s |
| 60 | 56 s | 0.4 s |
| 120 | 223 s | 0.7 s |
| 180 | 509 s | 1.1 s |

### Bug 2, small: Turkish names don't match in another case
**Input.** Add `round: Salı` (Tuesday) to the first review's small model, and give `--as-of SALI`,
or the result `mixer: positive in SALI`. Or declare `point İç bant`, and enter `iç bant: positive`.

**Right answer.** A report. Each pair is one word in two cases. NOTES.md says that "names match
whatever their case", and the ticket says so of `--as-of`.

**What happened.** Exit 2, as in `the model has no round named "SALI"`. And `point Izgara` and
`point ızgara` are accepted as two points, where `Grill` and `grill` are refused. German ß, Greek
final sigma and accents typed as two characters all matched.

### For the owner to decide
These are documented too, and the first review didn't list them. Each exits with 0. Apart from the
third, they add to its small model.

1. **Should the false-alarm warning go by chance, and not by whether there's a route?** A positive
   at the wrapper is warned of. Add `source unknown: 100%` with `reaches wrapper: 0.01%`, a
   catch-all as README.md advises, and the warning goes. Yet the model still takes that positive to
   be 99% a false alarm, and the report says so nowhere. README.md warns of this for a catch-all,
   but a route of 0.01% from any source in the first explanation does the same.
2. **Should a report with no rounds say that it takes all swabs to be from one run?** Enter
   `mixer: positive # Monday`, `mixer: negative # Tuesday, after cleaning` and
   `mixer: negative # Wednesday`. They count as repeats, and the rework bin gets 4.19%. As three
   rounds, it gets 32.86%. Only README.md and NOTES.md give the assumption.
3. **Should the warning cover every explanation of rank 1?** Two sources of 5% each reach a belt at
   90%. One also reaches the mixer at 90%, and the other the wrapper. With 10% false positives, 5%
   false negatives and a positive at all three points, they tie at 36.37%. Only the wrapper is
   warned of. Swap the two sources in the file, and only the mixer is.
4. **Should a # before a digit be refused in other values too?** This widens the first review's
   first question. `allergen: Yellow #5` gives `Looking for Yellow`. `point mixer: strip #2` gets
   the rates of `strip`, although no `strip #2` is declared.
