// Narrows impossible results down to the ones that are worth checking.
import ./combination { Combination }
import ./evidence { Finding, fit }
import ./model { Sources }
import ./odds { fit_of_all, prior_of, weight_of }

pub spec fn can_happen(sources: Sources, findings: [Finding]) -> Bool {
  any present in 0..(1 << sources.size) { weight_of(sources, findings, present) > 0 }
}

// Given findings that are impossible together, returns some that still are, none of which can be
// spared. There may be other such sets.
pub fn narrow(sources: Sources, findings: [Finding]) -> List<Finding> {
  proved require not can_happen(sources, findings)

  claim every named in result { findings.has(named) }
  claim not can_happen(sources, result)
  claim every at in 0..result.size { can_happen(sources, result.without(at)) }

  var kept = copy findings
  for at in reverse 0..findings.size {
    invariant every needed in at..kept.size { can_happen(sources, kept.without(needed)) }

    spec before = kept
    spared = kept.remove(at)
    prove every needed in at..kept.size { can_happen(sources, kept.without(needed)) } by {
      fewer_can_happen(sources, before.without(needed + 1), at)
    }

    prove kept[..at] + [spared] + kept[at..] == before
    if is_possible(sources, kept) { kept.insert(at, spared) }
  }

  kept
}

// This asks the same as `odds.weigh`, but stops at the first answer and multiplies far less.
fn is_possible(sources: Sources, findings: [Finding]) -> Bool {
  claim result == can_happen(sources, findings)

  for present in 0..combination.count(sources.size) {
    proof fits_all_or_none(findings, present)
    if odds.prior_weight(sources, present).is_zero() { continue }
    if findings.all(finding => not finding.likelihood(present).is_zero()) { return true }
  }

  false
}

proof fn fits_all_or_none(findings: [Finding], present: Combination) {
  claim (fit_of_all(findings, present) > 0)
    == every finding in findings { fit(finding.point, finding.tally, present) > 0 }

  if not findings.is_empty() { fits_all_or_none(findings[..findings.size - 1], present) }
}

proof fn fewer_can_happen(sources: Sources, findings: [Finding], at: Size) {
  require at < findings.size, can_happen(sources, findings)

  claim can_happen(sources, findings.without(at))

  prove every present in 0..(1 << sources.size) {
    if weight_of(sources, findings, present) > 0 {
      weight_of(sources, findings.without(at), present) > 0
    }
  } by {
    fits_all_or_none(findings, present)
  }
}
