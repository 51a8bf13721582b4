// The report's tables of how the results moved the odds, and how one more swab would.
import ../evidence { Finding }
import ../influence { Move }
import ../layout { RowCount, columns, heading, paragraph }
import ../model { Model }
import ../next_swab { Outcome, nanobits_per_bit }
import ../odds { Odds }
import ../scope { Investigation }

pub fn influence_section(model: Model, findings: [Finding], found: Odds, top: RowCount) -> Text {
  proved require found.follows_from(model.sources, findings)

  claim any columns(cells, _) returned laid_out {
    result.ends_with(laid_out)
      and (model.sources.is_empty() or cells.size == 1 + min(top, findings.size))
  }

  var rows: List<List<Text>> = [["Point", "Results", "Source", "If first", "If last"]]
  for one in influence.rank(model.sources, findings, found).first_items(top) {
    finding = findings[one.finding]
    var row: List<Text> = [model.label(finding.site), finding.tally.describe()]
    if one.furthest.yes.is_zero() {
      row.push("(none moved)")
    } else {
      row.append([model.sources[one.source].name, arrow(one.if_first), arrow(one.if_last)])
    }

    rows.push(row)
  }

  heading("RESULTS THAT MOVED THE ODDS MOST")
    + paragraph("""
      The source that each point's results move furthest, and how they would move it if they
      came first, before all other results, or last.
      """)
    + "\n"
    + columns(rows, [])
}

fn arrow(move: Move) -> Text { "{move.before.percent()} -> {move.after.percent()}" }

pub fn next_swab_section(shown: Investigation, found: Odds, top: RowCount) -> Text {
  proved require found.follows_from(shown.model.sources, shown.swabbed)

  claim any next_swab.rank returned ranked {
    ranked.is_empty() or any columns(cells, _) returned laid_out {
      result.ends_with(laid_out) and cells.size == 1 + min(top, ranked.size)
    }
  }

  Investigation { model, swabbed, last_round } = shown
  candidates = next_swab.rank(model.sources, swabbed, found, last_round)
  best = candidates.first() else return heading("NEXT SWAB: no recommendation")
    + paragraph("No swab at a listed point is expected to move the odds measurably.")

  var outcome_rows: List<List<Text>> = [["If it reads", "Chance", "Source moved most"]]
  for outcome in next_swab.outcomes(model.sources, swabbed, found, best.finding) {
    outcome_rows.push([
      outcome.reading.name,
      outcome.chance.percent(),
      largest_move(model, found, outcome),
    ])
  }

  var site_rows: List<List<Text>> = [["Bits", "Point", "Test", "So far"]]
  for candidate in candidates.first_items(top) {
    finding = candidate.finding
    site_rows.push([
      bits(candidate.nanobits),
      model.label(finding.site),
      finding.point.test.name,
      finding.tally.describe(),
    ])
  }

  heading("NEXT SWAB: {model.label(best.finding.site)}")
    + columns(outcome_rows, [:left, :right, :left])
    + "\n"
    + paragraph("""
      What one more swab is expected to tell about which sources are present. One bit, the
      most that a swab can give, settles a fifty-fifty question.
      """)
    + "\n"
    + columns(site_rows, [:right])
}

fn largest_move(model: Model, found: Odds, outcome: Outcome) -> Text {
  moves = List.filled_by(model.sources.size, source => Move {
    before: found.of_source[source],
    after: outcome.then.of_source[source],
  })

  source = influence.find_longest(moves)
  "{model.sources[source].name}, {arrow(moves[source])}"
}

fn bits(nanobits: Int) -> Text {
  if nanobits < nanobits_per_bit / 1000 { return "<0.001" }
  (F64(nanobits) / F64(nanobits_per_bit)).to_fixed(3)
}
