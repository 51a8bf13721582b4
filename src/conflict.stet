// Tells whether results are impossible, and narrows them down to the ones that are worth checking.
import ./combination { Combination, SourceIndex, includes }
import ./evidence { Finding }
import ./formulas { can_happen, fit, fit_of_all, prior_of, weight_of }
import ./model { Sources }
import ./weights

// Given findings that are impossible together, returns some that still are, none of which can be
// spared. There may be other such sets.
pub fn narrow(sources: Sources, findings: [Finding]) -> List<Finding> {
  proved require not can_happen(sources, findings)

  claim every named in result { findings.has(named) }
  claim not can_happen(sources, result)
  claim every at in 0..result.size { can_happen(sources, result.without(at)) }

  var kept = copy findings
  for at in reverse 0..findings.size {
    invariant every needed in at..kept.size { can_happen(sources, kept.without(needed)) }

    spec before = kept
    spared = kept.remove(at)
    prove every needed in at..kept.size { can_happen(sources, kept.without(needed)) } by {
      fewer_can_happen(sources, before.without(needed + 1), at)
    }

    prove kept[..at] + [spared] + kept[at..] == before
    if is_possible(sources, kept) { kept.insert(at, spared) }
  }

  kept
}

// A source that isn't ruled out can only help to explain the results. So if any combination could
// give them, the one with all of those sources could, and no other has to be tried.
pub fn is_possible(sources: Sources, findings: [Finding]) -> Bool {
  claim result == can_happen(sources, findings)

  widest = all_suspects(sources, findings)
  proof formulas.fits_all_or_none(findings, widest)
  prove every present in 0..(1 << sources.size) {
    if weight_of(sources, findings, present) > 0 { weight_of(sources, findings, widest) > 0 }
  } by {
    widest_fits_too(sources, findings, present, widest)
  }

  not weights.prior_weight(sources, widest).is_zero()
    and findings.all(finding => finding.allows(widest))
}

spec fn has_all_suspects(widest: Combination, sources: Sources, findings: [Finding]) -> Bool {
  widest < 1 << sources.size and every at, source in sources {
    includes(widest, at)
      == (source.prior.yes.value() > 0 and every finding in findings { not finding.rules_out(at) })
  }
}

fn all_suspects(sources: Sources, findings: [Finding]) -> Combination {
  claim has_all_suspects(result, sources, findings)

  combination.of(List.filled_by(sources.size, at => {
    not sources[at].prior.yes.is_zero() and not findings.any(finding => finding.rules_out(at))
  }))
}

proof fn widest_fits_too(
  sources: Sources,
  findings: [Finding],
  present: Combination,
  widest: Combination,
) {
  require present < 1 << sources.size, weight_of(sources, findings, present) > 0
  require has_all_suspects(widest, sources, findings)

  claim weight_of(sources, findings, widest) > 0

  prove prior_of(sources, sources.size, present) > 0 and fit_of_all(findings, present) > 0

  formulas.fits_all_or_none(findings, present)
  formulas.fits_all_or_none(findings, widest)
  formulas.priors_all_or_none(sources, sources.size, present)

  // A combination that fits has no source that's ruled out, so the widest has all that it has.
  prove every finding in findings {
    every source: SourceIndex {
      not (includes(present, source) and finding.rules_out(source))
    }
  } by {
    evidence.more_sources_still_fit(finding, present, widest)
  }

  prove every source: SourceIndex {
    source < sources.size or not (includes(present, source) or includes(widest, source))
  }

  // The sources that it adds aren't ruled out either, so they spoil no finding.
  prove every finding in findings { fit(finding.point, finding.tally, widest) > 0 } by {
    evidence.more_sources_still_fit(finding, present, widest)
  }
}

proof fn fewer_can_happen(sources: Sources, findings: [Finding], at: Size) {
  require at < findings.size, can_happen(sources, findings)

  claim can_happen(sources, findings.without(at))

  prove every present in 0..(1 << sources.size) {
    if weight_of(sources, findings, present) > 0 {
      weight_of(sources, findings.without(at), present) > 0
    }
  } by {
    formulas.fits_all_or_none(findings, present)
  }
}
