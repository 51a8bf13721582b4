// The report's tables of sources and of whole explanations.
import unicode { Align }
import ../evidence { Finding }
import ../explanations { Ranking }
import ../layout { columns, heading, paragraph }
import ../model { Model, Sources }
import ../odds { Odds }
import ../ranks { is_descending, order_keeps_ranks, rank_among, rank_labels }
import ../stages { Stage }
import ./results { results_table }

pub fn source_section(model: Model, earlier: [Stage], found: Odds) -> Text {
  claim any columns(cells, _) returned laid_out {
    result.ends_with(laid_out)
      and cells.size == 1 + found.of_source.size
      and any source_rows(sources, given, now) returned made {
        sources == model.sources and given == earlier and now == found and cells[1..] == made
      }
  }

  var titles: List<Text> = ["Rank", "Source", "Before"]
  titles.append(earlier.map(stage => "After {model.rounds[stage.round].name}"))
  titles.push("Now")
  var rows: List<List<Text>> = [titles]
  rows.append(source_rows(model.sources, earlier, found))
  heading("SOURCES")
    + paragraph("The chance that each is present. Several can be, so these needn't add to 100%.")
    + "\n"
    + columns(rows, [Align.right, :left] + List.filled(earlier.size + 2, Align.right))
}

fn source_rows(sources: Sources, earlier: [Stage], found: Odds) -> List<List<Text>> {
  claim result.size == found.of_source.size
  claim if found.likeliest_first() returns listed {
    every at, index in listed {
      result[at].size == 4 + earlier.size
        and result[at][0] == decimal(rank_among(found.of_source, found.of_source[index]))
        and result[at][1] == sources[index].name
        and result[at][2] == sources[index].prior.percent()
        and (every column, stage in earlier {
          result[at][3 + column] == stage.then.of_source[index].percent()
        })
        and result[at][3 + earlier.size] == found.of_source[index].percent()
    }
  }

  order = found.likeliest_first()
  chances = order.map(index => found.of_source[index])
  ranks = rank_labels(chances)
  proof order_keeps_ranks(found.of_source, order, chances)
  List.filled_by(order.size, at => {
    source = sources[order[at]]
    var row: List<Text> = [ranks[at], source.name, source.prior.percent()]
    row.append(earlier.map(stage => stage.then.of_source[order[at]].percent()))
    row.push(chances[at].percent())
    row
  })
}

pub fn explanation_section(model: Model, findings: [Finding], ranking: Ranking) -> Text {
  proved require is_descending(ranking.best.map(explanation => explanation.chance))

  ranks = rank_labels(ranking.best.map(explanation => explanation.chance))
  var rows: List<List<Text>> = [["Rank", "Chance", "Sources present"]]
  for at, explanation in ranking.best {
    rows.push([ranks[at], explanation.chance.percent(), explanation.describe(model.sources)])
  }

  if ranking.others > 0 {
    var others = ranking.others.with_noun("other explanation", "other explanations")
    if ranking.others_tied > 0 {
      others += ", {ranking.others_tied.with_commas()} tied with rank {ranks[ranks.size - 1]}"
    }

    rows.push(["", ranking.chance_of_others.percent(), "({others})"])
  }

  heading("WHOLE EXPLANATIONS")
    + paragraph("The chance that exactly these sources are present, and no others.")
    + "\n"
    + columns(rows, [:right, :right, :left])
    + unlisted_source_warning(model, findings, ranking)
}

// The model can only put a positive that it can't explain down to a false alarm, which would be a
// dangerous thing to leave unsaid.
fn unlisted_source_warning(model: Model, findings: [Finding], ranking: Ranking) -> Text {
  unexplained = findings.filter(finding => finding.is_unexplained_by(ranking.best[0].present))
  if unexplained.is_empty() { return "" }
  "\n"
    + paragraph("""
      The first explanation takes every positive at these points for a false alarm. A source or a
      route that isn't listed could also have caused them, and hasn't been weighed.
      """)
    + "\n"
    + results_table(model, unexplained)
}

// Fractions can run to hundreds of digits, so they're kept out of the other tables.
pub fn fraction_section(model: Model, found: Odds, ranking: Ranking) -> Text {
  by_source: List<List<Text>> = found.likeliest_first()
    .map(index => [model.sources[index].name, found.of_source[index].fraction()])
  by_explanation: List<List<Text>> = ranking.best.map(explanation => [
    explanation.describe(model.sources),
    explanation.chance.fraction(),
  ])
  heading("EXACT FRACTIONS: SOURCES")
    + columns(by_source, [])
    + heading("EXACT FRACTIONS: WHOLE EXPLANATIONS")
    + columns(by_explanation, [])
}
