// The results at each site, and how well they fit a combination of sources, as formulas.stet says.
part proofs/allowed, proofs/gathering

import big { Nat }
import ./combination { Combination, SourceIndex, includes }
import ./formulas { all_ways, clean_ways, fit, fit_if_clean, fit_if_reached }
import ./model { Model, Point, Route, Site }
import ./swabs { Reading, Swab, Tally }

// A site's results, and their likelihood if some source reached it and if none did. `point` is the
// site's point as it is in that round.
pub type Finding {
  pub readonly site: Site,
  pub readonly point: Point,
  pub readonly tally: Tally,
  if_reached: Nat,
  if_clean: Nat,
  ways: Nat,
}
  claim @ways.value() == all_ways(@point.routes)
  claim @if_reached.value() == fit_if_reached(@point.test, @tally)
  claim @if_clean.value() == fit_if_clean(@point.test, @tally)

pub fn Finding.new(site: Site, point: Point, tally: Tally) -> Finding {
  claim result.site == site and result.point == point and result.tally == tally

  false_positive = point.test.false_positive
  false_negative = point.test.false_negative
  swab_count = tally.positives + tally.negatives
  if_reached = false_negative.no.pow(tally.positives)
    .mul(false_negative.yes.pow(tally.negatives))
    .mul(false_positive.whole.pow(swab_count))
  if_clean = false_positive.yes.pow(tally.positives)
    .mul(false_positive.no.pow(tally.negatives))
    .mul(false_negative.whole.pow(swab_count))
  var ways = Nat.from_u64(1)
  for route in point.routes { ways = ways.mul(route.reach.whole) }

  Finding { site, point, tally, if_reached, if_clean, ways }
}

// What the finding would be after one more swab.
pub fn Finding.after(self, reading: Reading) -> Finding {
  claim result.site == @site and result.point == @point
  claim result.tally.positives == @tally.positives + if reading is :positive { 1 } else { 0 }
  claim result.tally.negatives == @tally.negatives + if reading is :negative { 1 } else { 0 }

  var tally = @tally
  match reading {
    :positive => tally.positives += 1
    :negative => tally.negatives += 1
  }

  Finding(@site, @point, tally)
}

pub fn Finding.likelihood(self, present: Combination) -> Nat {
  claim result.value() == fit(@point, @tally, present)

  var clean = Nat.from_u64(1)
  for at, route in @point.routes {
    invariant clean.value() == clean_ways(@point.routes[..at], present)

    clean =
      clean.mul(if includes(present, route.source) { route.reach.no } else { route.reach.whole })
  }

  reached = @ways.checked_sub(clean) else panic("the clean ways are among all ways")
  reached.mul(@if_reached).add(clean.mul(@if_clean))
}

// Whether the two are of one point, with the same results and sources off, whatever their rounds.
pub fn Finding.is_like(self, other: Finding) -> Bool {
  @site.point == other.site.point
    and @tally == other.tally
    and @point.routes == other.point.routes
    and @point.test == other.point.test
}

// Whether this combination could give these results. It takes no arithmetic.
pub fn Finding.allows(self, present: Combination) -> Bool {
  claim result == (fit(@point, @tally, present) > 0)

  (not @if_reached.is_zero() and can_reach(@point.routes, present))
    or (not @if_clean.is_zero() and can_miss(@point.routes, present))
}

// Whether the results show that the point was clean, although this source is sure to reach it.
pub fn Finding.rules_out(self, source: SourceIndex) -> Bool {
  @if_reached.is_zero()
    and @point.routes.any(route => route.source == source and route.reach.no.is_zero())
}

// Whether the point read positive, although this combination is sure to leave it clean.
pub fn Finding.is_unexplained_by(self, present: Combination) -> Bool {
  claim result
    == (@tally.positives > 0 and clean_ways(@point.routes, present) == all_ways(@point.routes))

  @tally.positives > 0 and not can_reach(@point.routes, present)
}

fn can_reach(routes: [Route], present: Combination) -> Bool {
  claim result == (clean_ways(routes, present) < all_ways(routes))

  proof reaching_takes_a_route(routes, present)
  routes.any(route => includes(present, route.source) and not route.reach.yes.is_zero())
}

fn can_miss(routes: [Route], present: Combination) -> Bool {
  claim result == (clean_ways(routes, present) > 0)

  proof missing_takes_every_route(routes, present)
  not routes.any(route => includes(present, route.source) and route.reach.no.is_zero())
}

// One finding for each site, by point and then by round, whether or not it was swabbed.
pub fn gather(model: Model, results: [Swab]) -> List<Finding> {
  claim result.size == model.points.size * model.round_count()
  claim every at, finding in result {
    model.has(finding.site)
      and finding.site.point * model.round_count() + finding.site.round == at
      and finding.point == model.point_at(finding.site)
      and finding.tally == swabs.tally(results, finding.site)
  }

  rounds = model.round_count()
  List.filled_by(model.points.size * rounds, at => {
    site = Site { point: at / rounds, round: at % rounds }
    Finding(site, model.point_at(site), swabs.tally(results, site))
  })
}

pub fn tested_only(findings: [Finding]) -> List<Finding> {
  claim result == findings.filter(finding => finding.tally.positives + finding.tally.negatives > 0)

  findings.filter(finding => not finding.tally.is_untested())
}

// The results of all of these sites together.
pub fn total(findings: [Finding]) -> Tally {
  Tally {
    positives: findings.sum(finding => finding.tally.positives),
    negatives: findings.sum(finding => finding.tally.negatives),
  }
}

pub fn in_round(findings: [Finding], round: Size) -> List<Finding> {
  findings.filter(finding => finding.site.round == round)
}

// The findings of this round and the earlier ones. If there's none, they're all kept.
pub fn as_of(findings: [Finding], round: Size?) -> List<Finding> {
  claim if round is some(last) {
    result == findings.filter(finding => finding.site.round <= last)
  } else {
    result == findings
  }

  last = round else return findings
  findings.filter(finding => finding.site.round <= last)
}
