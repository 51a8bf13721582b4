// Chooses the swab that's expected to say the most about which sources are present.
//
// That's the mutual information between its reading and the combination: how unsure the reading is
// now, less how unsure it would still be, on average, if the combination were known. It takes
// logarithms, so this is the one place that uses floats.
import big { Nat }
import math { ExactSum }
import ./chance { Chance }
import ./combination { Combination }
import ./evidence { Finding }
import ./model { Sources }
import ./odds { Odds }
import ./sums { Sums }
import ./swabs { Reading }
import ./weights

// Information is rounded to billionths of a bit, so that noise in the floats can't pass for some.
pub const nanobits_per_bit = 1_000_000_000

// A site that could be swabbed next, with its results so far, and what the swab would be worth.
pub data Candidate { finding: Finding, nanobits: Int }

// The findings at a site after one more swab, for each way that it could read.
type Trial { if_positive: Finding, if_negative: Finding }

fn Trial.new(finding: Finding) -> Trial {
  Trial { if_positive: finding.after(:positive), if_negative: finding.after(:negative) }
}

// A site's earlier results count here, since they hint at whether it was reached.
fn Trial.chance_of_positive(self, present: Combination) -> F64 {
  positive = @if_positive.likelihood(present)
  ratio(positive, positive.add(@if_negative.likelihood(present)))
}

// Lists those of the `choices` where a swab would tell something, best first. Those that tie stay
// in order. `swabbed` has the findings that the odds came from.
pub fn rank(
  sources: Sources,
  swabbed: [Finding],
  found: Odds,
  choices: [Finding],
) -> List<Candidate> {
  proved require found.follows_from(sources, swabbed)

  claim every candidate in result { choices.has(candidate.finding) }

  trials = choices.map(finding => Trial(finding))
  var positive = List.filled(trials.size, ExactSum.new())
  var noise = List.filled(trials.size, ExactSum.new())
  for present in 0..combination.count(sources.size) {
    weight = found.weight(sources, swabbed, present)
    if weight.is_zero() { continue }
    share = ratio(weight, found.total)
    for at, trial in trials {
      if_known = trial.chance_of_positive(present)
      positive[at].add_product(share, if_known)
      noise[at].add_product(share, entropy(if_known))
    }
  }

  List
    .filled_by(trials.size, at => {
      bits = entropy(positive[at].value()) - noise[at].value()
      nanobits = (bits * F64(nanobits_per_bit)).round().to_int() else panic("it's at most one bit")
      Candidate { finding: choices[at], nanobits }
    })
    .filter(candidate => candidate.nanobits > 0)
    .sorted_by(candidate => -candidate.nanobits)
}

// Either number may be far too large for a float, so they're divided first.
fn ratio(part: Nat, whole: Nat) -> F64 {
  part.to_integer().divide_to_float(whole.to_integer())
    else panic("a possible combination gives one reading or the other")
}

// The bits of doubt in a reading that's positive with this chance.
fn entropy(positive: F64) -> F64 {
  if positive <= 0.0 or positive >= 1.0 { return 0.0 }
  negative = 1.0 - positive
  -(positive * positive.log2() + negative * negative.log2())
}

// One way that a swab could read, with its exact chance and the odds that it would lead to.
pub data Outcome { reading: Reading, chance: Chance, then: Odds }

// The ways that one more swab at the site of `chosen` could read. It leaves out a reading that
// can't happen.
pub fn outcomes(
  sources: Sources,
  swabbed: [Finding],
  found: Odds,
  chosen: Finding,
) -> List<Outcome> {
  proved require found.follows_from(sources, swabbed)

  swabbed_at = swabbed.find_where(finding => finding.site == chosen.site)
  trial = Trial(chosen)
  var if_positive = Sums(sources.size), if_negative = Sums(sources.size)
  for present in 0..combination.count(sources.size) {
    // One more swab can't make a combination possible again.
    var others = found.weight(sources, swabbed, present)
    if others.is_zero() { continue }
    if swabbed_at is some(at) {
      others = weights.weight_without_one(sources, swabbed, at, present, others)
    }

    if_positive.add(present, others.mul(trial.if_positive.likelihood(present)))
    if_negative.add(present, others.mul(trial.if_negative.likelihood(present)))
  }

  var possible = List<(Reading, Odds)>(), total = Nat.zero()
  for (reading, sums) in [(Reading.positive, if_positive), (Reading.negative, if_negative)] {
    then = odds.from_sums(sums) else continue

    // Both readings make the same number of swabs, so their weights share a denominator.
    total = total.add(then.total)
    possible.push((reading, then))
  }

  possible.map(((reading, then)) => Outcome {
    reading,
    chance: Chance.of(then.total, total) else panic("a part is within the total"),
    then,
  })
}
