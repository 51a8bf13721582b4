// What a model means. The proofs hold the program to these formulas, which are never run.
//
// By Bayes' rule, a source's chance is its `source_weight` over the `total_weight`, and a whole
// explanation's is its `weight_of` over the same total.
//
// Each formula gives a whole number: a chance, times a denominator that's the same for every
// combination. That cancels when combinations are compared, so it's never worked out.
part proofs/products

import big { power }
import ./combination { Combination, SourceIndex, includes }
import ./evidence { Finding }
import ./model { Point, Route, Sources, Test }
import ./swabs { Tally }

// The common denominator of a point's routes.
pub spec fn all_ways(routes: [Route]) -> Int {
  claim result > 0

  last = routes.last() else return 1
  all_ways(routes[..routes.size - 1]) * last.reach.whole.value()
}

// Out of `all_ways`, those in which every source that's present misses the point.
pub spec fn clean_ways(routes: [Route], present: Combination) -> Int {
  claim 0 <= result <= all_ways(routes)

  last = routes.last() else return 1
  misses = if includes(present, last.source) { last.reach.no } else { last.reach.whole }
  clean_ways(routes[..routes.size - 1], present) * misses.value()
}

// At a point that was reached, a positive is right and a negative is false. Each case is multiplied
// by the other's denominator, so that they share one.
pub spec fn fit_if_reached(method: Test, tally: Tally) -> Int {
  claim result >= 0

  power(method.false_negative.no.value(), tally.positives)
    * power(method.false_negative.yes.value(), tally.negatives)
    * power(method.false_positive.whole.value(), tally.positives + tally.negatives)
}

// At a clean point, a positive is false and a negative is right.
pub spec fn fit_if_clean(method: Test, tally: Tally) -> Int {
  claim result >= 0

  power(method.false_positive.yes.value(), tally.positives)
    * power(method.false_positive.no.value(), tally.negatives)
    * power(method.false_negative.whole.value(), tally.positives + tally.negatives)
}

// The law of total probability, over whether the point was reached.
pub spec fn fit(point: Point, tally: Tally, present: Combination) -> Int {
  claim result >= 0

  clean = clean_ways(point.routes, present)
  (all_ways(point.routes) - clean) * fit_if_reached(point.test, tally)
    + clean * fit_if_clean(point.test, tally)
}

// Given the combination, the sites are independent.
pub spec fn fit_of_all(findings: [Finding], present: Combination) -> Int {
  claim result >= 0

  last = findings.last() else return 1
  fit_of_all(findings[..findings.size - 1], present) * fit(last.point, last.tally, present)
}

// The prior chance of a combination among the first `count` sources, times a fixed denominator.
pub spec fn prior_of(sources: Sources, count: Int, present: Combination) -> Int {
  claim result >= 0

  if count <= 0 or count > sources.size { return 1 }
  prior = sources[count - 1].prior
  share = if includes(present, count - 1) { prior.yes } else { prior.no }
  prior_of(sources, count - 1, present) * share.value()
}

// The chance that exactly this combination is present and gives these results, times a fixed
// denominator.
pub spec fn weight_of(sources: Sources, findings: [Finding], present: Combination) -> Int {
  claim result >= 0

  prior_of(sources, sources.size, present) * fit_of_all(findings, present)
}

// The total weight of the first `count` combinations.
pub spec fn total_weight(sources: Sources, findings: [Finding], count: Combination) -> Int {
  range_list(0, count).sum(present => weight_of(sources, findings, present))
}

// The same, for just those that include `source`.
pub spec fn source_weight(
  sources: Sources,
  findings: [Finding],
  count: Combination,
  source: SourceIndex,
) -> Int {
  range_list(0, count).sum(present => if includes(present, source) {
    weight_of(sources, findings, present)
  } else {
    0
  })
}

pub spec fn can_happen(sources: Sources, findings: [Finding]) -> Bool {
  any present in 0..(1 << sources.size) { weight_of(sources, findings, present) > 0 }
}
