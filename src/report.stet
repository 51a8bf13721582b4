// Puts the odds into words.
import ./evidence { Finding }
import ./explanations
import ./influence { Move }
import ./layout { columns, heading, paragraph }
import ./model { Model }
import ./next_swab { Outcome, nanobits_per_bit }
import ./odds { Odds }
import ./scope { Investigation, Scope }
import ./sections/rankings { explanation_section, fraction_section, source_section }
import ./sections/results {
  impossibility, later_note, positive_section, round_section, summary, test_warning,
}
import ./stages
import ./swabs { Swab }

pub type RowCount = Int where it >= 1, "has to be 1 or more"

// `top` is the most rows that a table may have, apart from the sources', the positives' and the
// rounds'.
pub data Detail { top: RowCount, has_fractions: Bool }

pub data Report { text: Text, is_impossible: Bool }

pub const caution = """

  These odds only compare the listed sources, using the chances that you gave.
  No swab result, and nothing in this report, clears any product for release.

  """

// `every_site` has a finding for each of the model's points in each round, and `as_of` is the
// position of the round that --as-of names.
pub fn write(model: Model, every_site: [Finding], as_of: Size?, detail: Detail) -> Report {
  spec chosen = scope.choose(model, every_site, as_of)
  spec shown = chosen.shown
  claim result.text.ends_with(caution)

  // Every swab has a say in whether the results are possible, whatever the options are.
  claim result.is_impossible == every present in 0..(1 << model.sources.size) {
    odds.weight_of(model.sources, evidence.tested_only(every_site), present) == 0
  }

  claim if result.is_impossible { analysis never called }

  // Each source's Now comes from the rounds that are shown, and the next swab is in the last.
  claim result.is_impossible or any source_section(used, _, now) returned _ {
    used.sources == model.sources and now.follows_from(model.sources, shown.swabbed)
  }

  claim before next_swab.rank(_, _, _, choices) { choices == shown.last_round }

  // Nothing else is cut on its way to the text.
  claim any later_note(later) returned _ { later == chosen.later }
  claim any positive_section(used, tested) returned _ {
    used == shown.model and tested == shown.swabbed
  }

  claim any round_section(used, tested) returned _ {
    used == shown.model and tested == shown.swabbed
  }

  claim before source_section(_, columns_given, _) {
    any stages.earlier(used, tested) returned made {
      made == columns_given and used == shown.model and tested == shown.swabbed
    }
  }

  claim before influence_section(_, tested, _, top) {
    tested == shown.swabbed and top == detail.top
  }

  claim before next_swab_section(given, _, top) { given == shown and top == detail.top }

  covered = scope.choose(model, every_site, as_of)
  body = if covered.is_possible {
    analysis(covered.shown, detail)
  } else {
    impossibility(covered.shown)
  }

  Report { text: opening(covered) + body + caution, is_impossible: not covered.is_possible }
}

// What every report begins with, whether or not its results are possible.
fn opening(covered: Scope) -> Text {
  Investigation { model, swabbed, .. } = covered.shown
  summary(model, swabbed)
    + later_note(covered.later)
    + positive_section(model, swabbed)
    + round_section(model, swabbed)
    + test_warning(model)
}

// The rankings, for results that are possible.
fn analysis(shown: Investigation, detail: Detail) -> Text {
  Investigation { model, swabbed, .. } = shown
  found =
    odds.weigh(model.sources, swabbed) else panic("some of a possible set of results are possible")
  ranking = explanations.rank(model.sources, swabbed, found, detail.top)
  var text = source_section(model, stages.earlier(model, swabbed), found)
    + explanation_section(model, swabbed, ranking)
  if not swabbed.is_empty() { text += influence_section(model, swabbed, found, detail.top) }
  text += next_swab_section(shown, found, detail.top)
  if detail.has_fractions { text += fraction_section(model, found, ranking) }
  text
}

pub proof fn report_ignores_order(
  model: Model,
  entered: [Swab],
  reordered: [Swab],
  as_of: Size?,
  detail: Detail,
) {
  require is_permutation(entered, reordered)

  claim if evidence.gather(model, entered) returns findings {
    if evidence.gather(model, reordered) returns same {
      if write(model, findings, as_of, detail) returns written {
        write(model, same, as_of, detail) == written
      }
    }
  }

  evidence.findings_ignore_order(model, entered, reordered)
}

fn influence_section(model: Model, findings: [Finding], found: Odds, top: RowCount) -> Text {
  proved require found.follows_from(model.sources, findings)

  claim any columns(cells, _) returned laid_out {
    result.ends_with(laid_out)
      and (model.sources.is_empty() or cells.size == 1 + min(top, findings.size))
  }

  var rows: List<List<Text>> = [["Point", "Results", "Source", "If first", "If last"]]
  for one in influence.rank(model.sources, findings, found).first_items(top) {
    finding = findings[one.finding]
    var row: List<Text> = [model.label(finding.site), finding.tally.describe()]
    if one.furthest.yes.is_zero() {
      row.push("(none moved)")
    } else {
      row.append([model.sources[one.source].name, arrow(one.if_first), arrow(one.if_last)])
    }

    rows.push(row)
  }

  heading("RESULTS THAT MOVED THE ODDS MOST")
    + paragraph("""
      The source that each point's results move furthest, and how they would move it if they
      came first, before all other results, or last.
      """)
    + "\n"
    + columns(rows, [])
}

fn arrow(move: Move) -> Text { "{move.before.percent()} -> {move.after.percent()}" }

fn next_swab_section(shown: Investigation, found: Odds, top: RowCount) -> Text {
  proved require found.follows_from(shown.model.sources, shown.swabbed)

  claim any next_swab.rank returned ranked {
    ranked.is_empty() or any columns(cells, _) returned laid_out {
      result.ends_with(laid_out) and cells.size == 1 + min(top, ranked.size)
    }
  }

  Investigation { model, swabbed, last_round } = shown
  candidates = next_swab.rank(model.sources, swabbed, found, last_round)
  best = candidates.first() else return heading("NEXT SWAB: no recommendation")
    + paragraph("No swab at a listed point is expected to move the odds measurably.")

  var outcome_rows: List<List<Text>> = [["If it reads", "Chance", "Source moved most"]]
  for outcome in next_swab.outcomes(model.sources, swabbed, found, best.finding) {
    outcome_rows.push([
      outcome.reading.name,
      outcome.chance.percent(),
      largest_move(model, found, outcome),
    ])
  }

  var site_rows: List<List<Text>> = [["Bits", "Point", "Test", "So far"]]
  for candidate in candidates.first_items(top) {
    finding = candidate.finding
    site_rows.push([
      bits(candidate.nanobits),
      model.label(finding.site),
      finding.point.test.name,
      finding.tally.describe(),
    ])
  }

  heading("NEXT SWAB: {model.label(best.finding.site)}")
    + columns(outcome_rows, [:left, :right, :left])
    + "\n"
    + paragraph("""
      What one more swab is expected to tell about which sources are present. One bit, the
      most that a swab can give, settles a fifty-fifty question.
      """)
    + "\n"
    + columns(site_rows, [:right])
}

fn largest_move(model: Model, found: Odds, outcome: Outcome) -> Text {
  moves = List.filled_by(model.sources.size, source => Move {
    before: found.of_source[source],
    after: outcome.then.of_source[source],
  })

  source = influence.find_longest(moves)
  "{model.sources[source].name}, {arrow(moves[source])}"
}

fn bits(nanobits: Int) -> Text {
  if nanobits < nanobits_per_bit / 1000 { return "<0.001" }
  (F64(nanobits) / F64(nanobits_per_bit)).to_fixed(3)
}
