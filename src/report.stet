// Puts the report together. scope.stet decides what it covers, and sections/ has its tables.
import ./evidence { Finding }
import ./explanations
import ./formulas { weight_of }
import ./layout { RowCount }
import ./model { Model }
import ./next_swab
import ./odds
import ./scope { Investigation, Scope }
import ./sections/moves { influence_section, next_swab_section }
import ./sections/rankings { explanation_section, fraction_section, source_section }
import ./sections/results {
  impossibility, later_note, positive_section, round_section, summary, test_warning,
}
import ./stages
import ./swabs { Swab }

// `top` is the most rows that a table may have, apart from the sources', the positives' and the
// rounds'.
pub data Detail { top: RowCount, has_fractions: Bool }

pub data Report { text: Text, is_impossible: Bool }

pub const caution = """

  These odds only compare the listed sources, using the chances that you gave.
  No swab result, and nothing in this report, clears any product for release.

  """

// `every_site` has a finding for each of the model's points in each round, and `as_of` is the
// position of the round that --as-of names.
pub fn write(model: Model, every_site: [Finding], as_of: Size?, detail: Detail) -> Report {
  spec chosen = scope.choose(model, every_site, as_of)
  spec shown = chosen.shown
  claim result.text.ends_with(caution)

  // Every swab has a say in whether the results are possible, whatever the options are.
  claim result.is_impossible == every present in 0..(1 << model.sources.size) {
    weight_of(model.sources, evidence.tested_only(every_site), present) == 0
  }

  claim if result.is_impossible { analysis never called }

  // Each source's Now comes from the rounds that are shown, and the next swab is in the last.
  claim result.is_impossible or any source_section(used, _, now) returned _ {
    used.sources == model.sources and now.follows_from(model.sources, shown.swabbed)
  }

  claim before next_swab.rank(_, _, _, choices) { choices == shown.last_round }

  // Nothing else is cut on its way to the text.
  claim any later_note(later) returned _ { later == chosen.later }
  claim any positive_section(used, tested) returned _ {
    used == shown.model and tested == shown.swabbed
  }

  claim any round_section(used, tested) returned _ {
    used == shown.model and tested == shown.swabbed
  }

  claim before source_section(_, columns_given, _) {
    any stages.earlier(used, tested) returned made {
      made == columns_given and used == shown.model and tested == shown.swabbed
    }
  }

  claim before influence_section(_, tested, _, top) {
    tested == shown.swabbed and top == detail.top
  }

  claim before next_swab_section(given, _, top) { given == shown and top == detail.top }

  covered = scope.choose(model, every_site, as_of)
  body = if covered.is_possible {
    analysis(covered.shown, detail)
  } else {
    impossibility(covered.shown)
  }

  Report { text: opening(covered) + body + caution, is_impossible: not covered.is_possible }
}

// What every report begins with, whether or not its results are possible.
fn opening(covered: Scope) -> Text {
  Investigation { model, swabbed, .. } = covered.shown
  summary(model, swabbed)
    + later_note(covered.later)
    + positive_section(model, swabbed)
    + round_section(model, swabbed)
    + test_warning(model)
}

// The rankings, for results that are possible.
fn analysis(shown: Investigation, detail: Detail) -> Text {
  Investigation { model, swabbed, .. } = shown
  found =
    odds.weigh(model.sources, swabbed) else panic("some of a possible set of results are possible")
  ranking = explanations.rank(model.sources, swabbed, found, detail.top)
  var text = source_section(model, stages.earlier(model, swabbed), found)
    + explanation_section(model, swabbed, ranking)
  if not swabbed.is_empty() { text += influence_section(model, swabbed, found, detail.top) }
  text += next_swab_section(shown, found, detail.top)
  if detail.has_fractions { text += fraction_section(model, found, ranking) }
  text
}

pub proof fn report_ignores_order(
  model: Model,
  entered: [Swab],
  reordered: [Swab],
  as_of: Size?,
  detail: Detail,
) {
  require is_permutation(entered, reordered)

  claim if evidence.gather(model, entered) returns findings {
    if evidence.gather(model, reordered) returns same {
      if write(model, findings, as_of, detail) returns written {
        write(model, same, as_of, detail) == written
      }
    }
  }

  evidence.findings_ignore_order(model, entered, reordered)
}
