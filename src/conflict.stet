// Narrows impossible results down to the ones that are worth checking.
import ./combination
import ./evidence { Finding }
import ./model { Sources }
import ./odds

// Given findings that are impossible together, returns some that still are, none of which can be
// spared. There may be other such sets.
pub fn narrow(sources: Sources, findings: [Finding]) -> List<Finding> {
  var kept = copy findings
  for at in reverse 0..findings.size {
    spared = kept.remove(at)
    if is_possible(sources, kept) { kept.insert(at, spared) }
  }

  kept
}

// This asks the same as `odds.weigh`, but stops at the first answer and multiplies far less.
fn is_possible(sources: Sources, findings: [Finding]) -> Bool {
  for present in 0..combination.count(sources.size) {
    if odds.prior_weight(sources, present).is_zero() { continue }
    if findings.all(finding => not finding.likelihood(present).is_zero()) { return true }
  }

  false
}
