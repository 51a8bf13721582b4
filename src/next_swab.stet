// Chooses the swab that's expected to say the most about which sources are present.
//
// That's the mutual information between its reading and the combination: how unsure the reading is
// now, less how unsure it would still be, on average, if the combination were known. It takes
// logarithms, so this is the one place that uses floats.
import big { Nat }
import math { ExactSum }
import ./chance { Chance }
import ./combination { Combination }
import ./evidence { Finding }
import ./model { Sources }
import ./odds { Odds, Sums }
import ./swabs { Reading }

// Information is rounded to billionths of a bit, so that noise in the floats can't pass for some.
pub const nanobits_per_bit = 1_000_000_000

// `point` is a position in the findings given to `rank`.
pub data Candidate { point: Int, nanobits: Int }

// The findings at a point after one more swab, for each way that it could read.
type Trial { if_positive: Finding, if_negative: Finding }

fn Trial.new(finding: Finding) -> Trial {
  Trial { if_positive: finding.after(:positive), if_negative: finding.after(:negative) }
}

// A point's earlier results count here, since they hint at whether it was reached.
fn Trial.chance_of_positive(self, present: Combination) -> F64 {
  positive = @if_positive.likelihood(present)
  ratio(positive, positive.add(@if_negative.likelihood(present)))
}

// Lists the points where a swab in this round would tell something, best first. Those that tie stay
// in the model's order.
pub fn rank(sources: Sources, every_site: [Finding], found: Odds, round: Size) -> List<Candidate> {
  proved require found.follows_from(sources, evidence.tested_only(every_site))

  claim every candidate in result { every_site[candidate.point].site.round == round }

  findings = evidence.tested_only(every_site)
  in_round =
    List.filled_by(every_site.size, at => at).filter(at => every_site[at].site.round == round)
  trials = in_round.map(at => Trial(every_site[at]))
  var positive = List.filled(trials.size, ExactSum.new())
  var noise = List.filled(trials.size, ExactSum.new())
  for present in 0..combination.count(sources.size) {
    weight = found.weight(sources, findings, present)
    if weight.is_zero() { continue }
    share = ratio(weight, found.total)
    for point, trial in trials {
      if_known = trial.chance_of_positive(present)
      positive[point].add_product(share, if_known)
      noise[point].add_product(share, entropy(if_known))
    }
  }

  List
    .filled_by(trials.size, point => {
      bits = entropy(positive[point].value()) - noise[point].value()
      nanobits = (bits * F64(nanobits_per_bit)).round().to_int() else panic("it's at most one bit")
      Candidate { point: in_round[point], nanobits }
    })
    .filter(candidate => candidate.nanobits > 0)
    .sorted_by(candidate => -candidate.nanobits)
}

// Either number may be far too large for a float, so they're divided first.
fn ratio(part: Nat, whole: Nat) -> F64 {
  part.to_integer().divide_to_float(whole.to_integer())
    else panic("a possible combination gives one reading or the other")
}

// The bits of doubt in a reading that's positive with this chance.
fn entropy(positive: F64) -> F64 {
  if positive <= 0.0 or positive >= 1.0 { return 0.0 }
  negative = 1.0 - positive
  -(positive * positive.log2() + negative * negative.log2())
}

// One way that a swab could read, with its exact chance and the odds that it would lead to.
pub data Outcome { reading: Reading, chance: Chance, then: Odds }

// Leaves out a reading that can't happen.
pub fn outcomes(sources: Sources, every_site: [Finding], found: Odds, point: Int) -> List<Outcome> {
  proved require found.follows_from(sources, evidence.tested_only(every_site))

  findings = evidence.tested_only(every_site)
  swabbed_at = findings.find_where(finding => finding.site == every_site[point].site)
  trial = Trial(every_site[point])
  var if_positive = Sums(sources.size), if_negative = Sums(sources.size)
  for present in 0..combination.count(sources.size) {
    // One more swab can't make a combination possible again.
    var others = found.weight(sources, findings, present)
    if others.is_zero() { continue }
    if swabbed_at is some(at) {
      others = odds.weight_without_one(sources, findings, at, present, others)
    }

    if_positive.add(present, others.mul(trial.if_positive.likelihood(present)))
    if_negative.add(present, others.mul(trial.if_negative.likelihood(present)))
  }

  var possible = List<(Reading, Odds)>(), total = Nat.zero()
  for (reading, sums) in [(Reading.positive, if_positive), (Reading.negative, if_negative)] {
    then = sums.odds() else continue

    // Both readings make the same number of swabs, so their weights share a denominator.
    total = total.add(then.total)
    possible.push((reading, then))
  }

  possible.map(((reading, then)) => Outcome {
    reading,
    chance: Chance.of(then.total, total) else panic("a part is within the total"),
    then,
  })
}
