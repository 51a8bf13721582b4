// The parts of the report that say what the results were, and rank nothing.
import ../combination
import ../conflict
import ../evidence { Finding }
import ../formulas { can_happen }
import ../layout { columns, heading, paragraph }
import ../model { Model }
import ../scope { Investigation, Later }
import ../swabs { Tally }

pub fn summary(model: Model, findings: [Finding]) -> Text {
  sources = model.sources.size.with_noun("source", "sources")
  combinations = combination.count(model.sources.size).with_commas()
  Tally { positives, negatives } = evidence.total(findings)
  swabbed = Set.of(findings.map(finding => finding.site.point))
  points = model.points.size.with_noun("point", "points")
  "Looking for {model.allergen}: {sources}, in {combinations} combinations\n"
    + "Swabs: {positives} positive and {negatives} negative, at {swabbed.size} of {points}\n"
}

pub fn later_note(later: Later) -> Text {
  match later {
    :not_asked => ""
    :disproving(round) =>
      "As of {round}: not ranked, since later swabs make the results impossible\n"
    :left_out(round, count, positives) => {
      var text = "As of {round}: {count.with_noun("later swab", "later swabs")} not weighed\n"
      if not positives.is_empty() {
        text += "Positive only in later rounds: {positives.join(", ")}\n"
      }

      text
    }
  }
}

// Has every swabbed round of a point that read positive in any.
pub fn positive_section(model: Model, findings: [Finding]) -> Text {
  claim every finding in findings {
    (every other in findings {
      other.site.point != finding.site.point or other.tally.positives == 0
    })
      or any columns(cells, _) returned laid_out {
        result.ends_with(laid_out)
          and any row in cells { row.size == 2 and row[0] == model.label(finding.site) }
      }
  }

  positives = findings.filter(finding => finding.tally.positives > 0)
  if positives.is_empty() { return "" }
  points = Set.of(positives.map(finding => finding.site.point))
  heading("POSITIVE SWABS")
    + results_table(model, findings.filter(finding => points.has(finding.site.point)))
}

pub fn round_section(model: Model, findings: [Finding]) -> Text {
  claim model.rounds.is_empty() or any columns(cells, _) returned laid_out {
    result.ends_with(laid_out)
      and cells.size == 1 + model.rounds.size
      and every at, round in model.rounds {
        cells[1 + at].size == 3 and cells[1 + at][0] == round.name
      }
  }

  if model.rounds.is_empty() { return "" }
  var rows: List<List<Text>> = [["Round", "Results", "Sources off"]]
  for at, round in model.rounds {
    results = evidence.total(findings.filter(finding => finding.site.round == at))
    off = round.off.map(source => model.sources[source].name)
    rows.push([
      round.name,
      results.describe(),
      if off.is_empty() { "(none)" } else { off.join(" + ") },
    ])
  }

  heading("ROUNDS") + columns(rows, [])
}

// Such rates are a valid model, but far likelier to be a test's accuracy entered as its error.
pub fn test_warning(model: Model) -> Text {
  var names = List<Text>()
  for point in model.points {
    if not point.test.is_better_than_guessing() { names.push_unique(point.test.name) }
  }

  if names.is_empty() { return "" }

  heading("CHECK THE ERROR RATES OF: {names.join(", ")}") + paragraph("""
    They add up to 100% or more, so these odds can't count a positive as a sign of the
    allergen. They should say how often the test is wrong, and not how often it's right.
    """)
}

pub fn impossibility(shown: Investigation) -> Text {
  proved require not can_happen(shown.model.sources, shown.swabbed)

  heading("IMPOSSIBLE UNDER THIS MODEL")
    + paragraph("""
      No combination of the listed sources could give these results, so nothing is ranked.
      This much is already impossible:
      """)
    + "\n"
    + results_table(shown.model, conflict.narrow(shown.model.sources, shown.swabbed))
    + "\n"
    + paragraph("""
      Look for a source or a route that isn't listed, a chance of 0% or 100% that's too sure,
      or a result that was entered wrongly.
      """)
}

pub fn results_table(model: Model, findings: [Finding]) -> Text {
  rows: List<List<Text>> =
    findings.map(finding => [model.label(finding.site), finding.tally.describe()])
  columns(rows, [])
}
