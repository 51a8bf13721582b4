// Puts the odds into words.
import ./chance { Chance }
import ./combination
import ./evidence { Finding }
import ./layout { columns, heading, paragraph }
import ./model { Model }
import ./odds { Odds }

pub data Report { text: Text, is_impossible: Bool }

pub const caution = """

  These odds only compare the listed sources, using the chances that you gave.
  No swab result, and nothing in this report, clears any product for release.

  """

pub fn write(model: Model, findings: [Finding]) -> Report {
  claim result.text.ends_with(caution)

  weighed = odds.weigh(model.sources, findings)
  body = if weighed is some(found) { ranking(model, found) } else { impossibility() }
  Report { text: summary(model, findings) + body + caution, is_impossible: weighed is none }
}

fn summary(model: Model, findings: [Finding]) -> Text {
  sources = model.sources.size.with_noun("source", "sources")
  combinations = combination.count(model.sources.size).with_commas()
  positives = findings.sum(finding => finding.tally.positives)
  negatives = findings.sum(finding => finding.tally.negatives)
  points = model.points.size.with_noun("point", "points")
  "Looking for {model.allergen}: {sources}, in {combinations} combinations\n"
    + "Swabs: {positives} positive and {negatives} negative, at {findings.size} of {points}\n"
}

fn impossibility() -> Text {
  heading("IMPOSSIBLE UNDER THIS MODEL")
    + paragraph(
      "No combination of the listed sources could give these results, so nothing is ranked."
    )
    + paragraph(
      "Look for a source or a route that isn't listed, a chance of 0% or 100% that's too sure, or a result that was entered wrongly."
    )
}

fn ranking(model: Model, found: Odds) -> Text { source_section(model, found) }

fn source_section(model: Model, found: Odds) -> Text {
  order = found.likeliest_first()
  ranks = rank_labels(order.map(source => found.of_source[source]))
  var rows: List<List<Text>> = [["Rank", "Source", "Before", "Now"]]
  for at, index in order {
    source = model.sources[index]
    rows.push([ranks[at], source.name, source.prior.percent(), found.of_source[index].percent()])
  }

  heading("SOURCES")
    + paragraph("The chance that each is present. Several can be, so these needn't add to 100%.")
    + "\n"
    + columns(rows, [:right, :left, :right, :right])
}

// Numbers chances that are sorted. Those that are exactly equal share a rank, as in 1, 2, 2, 4.
fn rank_labels(chances: [Chance]) -> List<Text> {
  var labels = List<Text>(), rank = 1
  for at, current in chances {
    if at > 0 and current.compare(chances[at - 1]) != 0 { rank = at + 1 }
    labels.push("{rank}")
  }

  labels
}
