// Decides which rounds a report covers, and whether their results may be ranked.
import ./conflict
import ./evidence { Finding, tested_only }
import ./formulas { can_happen }
import ./model { Model }

// A model and what was found in its rounds, which may have been cut after one of them.
pub data Investigation {
  model: Model,
  swabbed: List<Finding>,     // the sites that have results
  last_round: List<Finding>,  // every site of the last round, where the next swab would be taken
}

fn Investigation.new(model: Model, every_site: [Finding]) -> Investigation {
  Investigation {
    model,
    swabbed: tested_only(every_site),
    last_round: evidence.in_round(every_site, model.round_count() - 1),
  }
}

fn Investigation.is_possible(self) -> Bool { conflict.is_possible(@model.sources, @swabbed) }

// What became of the swabs after the round that --as-of names. `positives` names the points that
// read positive only in those.
pub type Later =
  | not_asked
  | left_out(round: Text, count: Int, positives: List<Text>)
  | disproving(round: Text)

// `is_possible` speaks of all of the swabs, even those that aren't shown.
pub data Scope { shown: Investigation, is_possible: Bool, later: Later }

// If `as_of` is the position of a round, the later ones are left out, unless only they make the
// results impossible.
pub fn choose(model: Model, every_site: [Finding], as_of: Size?) -> Scope {
  spec is_cut = can_happen(model.sources, tested_only(every_site))
    or not can_happen(model.sources, tested_only(evidence.as_of(every_site, as_of)))
  spec cut_after = if is_cut { as_of } else { none }
  spec kept = evidence.as_of(every_site, cut_after)
  spec last_kept = cut_after else max(model.rounds.size - 1, 0)
  claim result.is_possible == can_happen(model.sources, tested_only(every_site))
  claim result.shown.model == model.as_of(cut_after) and result.shown.swabbed == tested_only(kept)
  claim result.shown.last_round == kept.filter(finding => finding.site.round == last_kept)

  // The later positives are drawn from every round.
  claim if cut_after is some(last) {
    result.later is :left_out(_, _, names) and names == later_positives(model, every_site, last)
  }

  whole = Investigation(model, every_site)
  is_possible = whole.is_possible()
  last = as_of else return Scope { shown: whole, is_possible, later: :not_asked }
  round = model.rounds[last].name
  earlier = Investigation(model.as_of(last), evidence.as_of(every_site, last))
  if not is_possible and earlier.is_possible() {
    return Scope { shown: whole, is_possible, later: :disproving(round) }
  }

  unweighed = evidence.total(whole.swabbed.filter(finding => finding.site.round > last))
  count = unweighed.positives + unweighed.negatives
  Scope {
    shown: earlier,
    is_possible,
    later: :left_out(round, count, later_positives(model, every_site, last)),
  }
}

// The tables stop at `last`, but no point that read positive may go unnamed.
fn later_positives(model: Model, every_site: [Finding], last: Size) -> List<Text> {
  claim every at, point in model.points {
    spec positives = every_site.filter(one => one.site.point == at and one.tally.positives > 0)
    positives.is_empty() or positives.any(one => one.site.round <= last) or result.has(point.name)
  }

  positives = every_site.filter(finding => finding.tally.positives > 0).map(finding => finding.site)
  var names = List<Text>()
  for at, point in model.points {
    is_listed = positives.any(site => site.point == at and site.round <= last)
    if positives.any(site => site.point == at) and not is_listed { names.push(point.name) }
  }

  names
}
