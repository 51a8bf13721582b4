// What one more negative swab does to the odds, whatever the other results are.
//
// It needn't lower every source that reaches its point. If just one of two suspects is needed to
// explain a positive elsewhere, a negative that counts more against one counts for the other.
part of odds

// Whether the results so far leave it open that the point was reached, and also that it wasn't.
// Only a test that's never wrong in one direction can settle that.
pub spec fn is_open(finding: Finding) -> Bool {
  fit_if_reached(finding.point.test, finding.tally) > 0
    and fit_if_clean(finding.point.test, finding.tally) > 0
}

pub spec fn has_one_more_negative(later: Finding, earlier: Finding) -> Bool {
  later.point == earlier.point
    and later.tally.positives == earlier.tally.positives
    and later.tally.negatives == earlier.tally.negatives + 1
}

// Whatever a point's earlier results were, one more negative makes it likelier that it's clean.
pub proof fn negative_points_to_clean(earlier: Finding, later: Finding) {
  require earlier.point.test.is_better_than_guessing(), is_open(earlier)
  require has_one_more_negative(later, earlier)

  spec method = earlier.point.test
  claim fit_if_clean(method, later.tally) * fit_if_reached(method, earlier.tally)
    > fit_if_reached(method, later.tally) * fit_if_clean(method, earlier.tally)

  spec if_reached = method.false_negative.yes.value() * method.false_positive.whole.value()
  spec if_clean = method.false_positive.no.value() * method.false_negative.whole.value()
  prove if_clean > if_reached
  prove fit_if_reached(method, later.tally) == fit_if_reached(method, earlier.tally) * if_reached
  prove fit_if_clean(method, later.tally) == fit_if_clean(method, earlier.tally) * if_clean
}

// So it too shifts the odds toward whichever combination is likelier to leave the point clean.
pub proof fn every_negative_is_evidence(
  earlier: Finding,
  later: Finding,
  cleaner: Combination,
  dirtier: Combination,
) {
  require earlier.point.test.is_better_than_guessing(), is_open(earlier)
  require has_one_more_negative(later, earlier)
  require clean_ways(earlier.point.routes, cleaner) > clean_ways(earlier.point.routes, dirtier)

  spec point = earlier.point
  claim fit(point, later.tally, cleaner) * fit(point, earlier.tally, dirtier)
    > fit(point, later.tally, dirtier) * fit(point, earlier.tally, cleaner)

  negative_points_to_clean(earlier, later)
  spec shift = fit_if_clean(point.test, later.tally) * fit_if_reached(point.test, earlier.tally)
    - fit_if_reached(point.test, later.tally) * fit_if_clean(point.test, earlier.tally)
  spec gap = clean_ways(point.routes, cleaner) - clean_ways(point.routes, dirtier)
  prove fit(point, later.tally, cleaner) * fit(point, earlier.tally, dirtier)
      - fit(point, later.tally, dirtier) * fit(point, earlier.tally, cleaner)
    == shift * gap * all_ways(point.routes)
}

// A point's first negative favors the cleaner combination. `every_negative_is_evidence` only says
// so of a point that's open, so without this, a slip in `is_open` could leave it saying nothing.
pub proof fn negative_is_evidence(point: Point, cleaner: Combination, dirtier: Combination) {
  require point.test.is_better_than_guessing()
  require clean_ways(point.routes, cleaner) > clean_ways(point.routes, dirtier)

  claim fit(point, Tally { negatives: 1 }, cleaner) > fit(point, Tally { negatives: 1 }, dirtier)

  spec one = Tally { negatives: 1 }
  spec gap = fit_if_clean(point.test, one) - fit_if_reached(point.test, one)

  // The two fits differ by this gap, times the difference in their clean ways.
  prove gap > 0
}

// A negative lowers exactly the sources that would be likelier if its point was reached than if it
// was clean, and raises those that would be less likely.
pub proof fn negative_moves_sources_toward_clean(
  sources: Sources,
  findings: [Finding],
  at: Size,
  later: Finding,
  before: Odds,
  after: Odds,
  source: SourceIndex,
) {
  require at < findings.size, source < sources.size
  require has_one_more_negative(later, findings[at])
  require later.point.test.is_better_than_guessing(), is_open(findings[at])
  require before.follows_from(sources, findings)
  require after.follows_from(sources, findings.with_item_at(at, later))

  spec others = findings.without(at)
  spec routes = later.point.routes
  spec all = split(sources, others, routes, 1 << sources.size, none)
  spec own = split(sources, others, routes, 1 << sources.size, some(source))
  claim before.of_source[source].exceeds(after.of_source[source])
    == (own.reached * all.clean > own.clean * all.reached)
  claim after.of_source[source].exceeds(before.of_source[source])
    == (own.reached * all.clean < own.clean * all.reached)

  spec method = later.point.test
  spec earlier = findings[at]
  prove findings.with_item_at(at, later).without(at) == others
  negative_points_to_clean(earlier, later)
  sums_split(sources, findings, at, 1 << sources.size, source)
  sums_split(sources, findings.with_item_at(at, later), at, 1 << sources.size, source)
  mixes_compare(
    own,
    all,
    Split {
      reached: fit_if_reached(method, earlier.tally),
      clean: fit_if_clean(method, earlier.tally),
    },
    Split {
      reached: fit_if_reached(method, later.tally),
      clean: fit_if_clean(method, later.tally),
    },
  )
}

// In particular, a negative where only one source can reach always lowers that source, unless it
// was already certain or ruled out.
pub proof fn negative_lowers_a_lone_suspect(
  sources: Sources,
  findings: [Finding],
  at: Size,
  later: Finding,
  before: Odds,
  after: Odds,
  suspect: SourceIndex,
) {
  require at < findings.size, suspect < sources.size
  require has_one_more_negative(later, findings[at])
  require later.point.test.is_better_than_guessing(), is_open(findings[at])
  require before.follows_from(sources, findings)
  require after.follows_from(sources, findings.with_item_at(at, later))
  require is_only_route(later.point.routes, suspect), before.of_source[suspect].is_in_doubt()

  claim before.of_source[suspect].exceeds(after.of_source[suspect])

  spec others = findings.without(at)
  spec routes = later.point.routes
  spec own = split(sources, others, routes, 1 << sources.size, some(suspect))
  negative_moves_sources_toward_clean(sources, findings, at, later, before, after, suspect)
  sums_split(sources, findings, at, 1 << sources.size, suspect)
  lone_suspect_splits(sources, others, routes, 1 << sources.size, suspect)
  prove own.reached > 0
}

spec fn is_only_route(routes: [Route], suspect: SourceIndex) -> Bool {
  routes.size == 1 and routes[0].source == suspect and routes[0].reach.yes.value() > 0
}

// A weight, for a point that was reached and for one that's clean.
spec data Split { reached: Int, clean: Int }

spec fn Split.mix(self, fits: Split) -> Int { @reached * fits.reached + @clean * fits.clean }

// The weight of the first `count` combinations under the other points' findings, split by whether
// they reach the point that has these routes. With a `source`, only those that include it count.
spec fn split(
  sources: Sources,
  others: [Finding],
  routes: [Route],
  count: Combination,
  source: SourceIndex?,
) -> Split {
  claim result.reached >= 0 and result.clean >= 0

  if count == 0 { return Split { reached: 0, clean: 0 } }
  present = count - 1
  so_far = split(sources, others, routes, present, source)
  if source is some(needed) and not includes(present, needed) { return so_far }
  share = weight_of(sources, others, present)
  clean = clean_ways(routes, present)
  Split {
    reached: so_far.reached + share * (all_ways(routes) - clean),
    clean: so_far.clean + share * clean,
  }
}

proof fn sums_split(
  sources: Sources,
  findings: [Finding],
  at: Size,
  count: Combination,
  source: SourceIndex,
) {
  require at < findings.size

  spec point = findings[at].point
  spec tally = findings[at].tally
  spec fits = Split {
    reached: fit_if_reached(point.test, tally),
    clean: fit_if_clean(point.test, tally),
  }

  claim total_weight(sources, findings, count)
    == split(sources, findings.without(at), point.routes, count, none).mix(fits)
  claim source_weight(sources, findings, count, source)
    == split(sources, findings.without(at), point.routes, count, some(source)).mix(fits)

  if count > 0 {
    sums_split(sources, findings, at, count - 1, source)
    formulas.one_fit_factors_out(findings, at, count - 1)
    spec added = weight_of(sources, findings, count - 1)
    prove added
      == weight_of(sources, findings.without(at), count - 1) * fit(point, tally, count - 1)
    prove total_weight(sources, findings, count)
      == total_weight(sources, findings, count - 1) + added
    prove source_weight(sources, findings, count, source)
      == source_weight(sources, findings, count - 1, source)
        + if includes(count - 1, source) { added } else { 0 }
  }
}

proof fn mixes_compare(own: Split, all: Split, earlier: Split, later: Split) {
  require later.clean * earlier.reached > later.reached * earlier.clean

  spec fall = own.mix(earlier) * all.mix(later) - own.mix(later) * all.mix(earlier)
  spec lean = own.reached * all.clean - own.clean * all.reached
  claim (fall > 0) == (lean > 0) and (fall < 0) == (lean < 0)

  // The other terms cancel, and the second factor is positive.
  prove fall == lean * (later.clean * earlier.reached - later.reached * earlier.clean)
}

proof fn lone_suspect_splits(
  sources: Sources,
  others: [Finding],
  routes: [Route],
  count: Combination,
  suspect: SourceIndex,
) {
  require is_only_route(routes, suspect)

  spec all = split(sources, others, routes, count, none)
  spec own = split(sources, others, routes, count, some(suspect))
  claim own.reached == all.reached and own.clean <= all.clean
  claim if own.clean > 0 { own.reached > 0 }

  if count > 0 {
    lone_suspect_splits(sources, others, routes, count - 1, suspect)
    prove all_ways(routes) == routes[0].reach.whole.value()
    prove clean_ways(routes, count - 1)
      == if includes(count - 1, suspect) {
        routes[0].reach.no.value()
      } else {
        routes[0].reach.whole.value()
      }
  }
}
