// Being off says nothing about being present, so a source that's never swabbed while it runs keeps
// its prior chance.
//
// Each combination that has the source is paired with the one that differs only by lacking it. The
// two fit the results equally, so their weights are in the ratio of the source's prior.
part of odds

pub proof fn always_off_keeps_its_prior(
  model: Model,
  results: [Swab],
  as_of: Size?,
  found: Odds,
  source: SourceIndex,
) {
  require source < model.sources.size
  require every swab in results {
    model.is_off(source, swab.site.round) or (as_of is some(last) and swab.site.round > last)
  }

  claim if evidence.gather(model, results) returns every_site {
    if found.follows_from(model.sources, evidence.tested_only(evidence.as_of(every_site, as_of))) {
      found.of_source[source].equals(model.sources[source].prior)
    }
  }

  if evidence.gather(model, results) returns every_site {
    spec findings = evidence.tested_only(evidence.as_of(every_site, as_of))
    prove every finding in findings { model.is_off(source, finding.site.round) }
    unrouted_keeps_its_prior(model.sources, findings, source)
  }
}

spec fn has_no_route(findings: [Finding], source: SourceIndex) -> Bool {
  every finding in findings {
    every route in finding.point.routes { route.source != source }
  }
}

proof fn unrouted_keeps_its_prior(sources: Sources, findings: [Finding], source: SourceIndex) {
  require source < sources.size, has_no_route(findings, source)

  spec all = 1 << sources.size
  spec prior = sources[source].prior
  claim source_weight(sources, findings, all, source) * prior.whole.value()
    == total_weight(sources, findings, all) * prior.yes.value()

  pairs_balance(sources, findings, source, all)
  last_ones_all_have_it(sources, findings, source, all)
}

// The weight of those of the first `count` combinations that lack the source.
spec fn weight_without(
  sources: Sources,
  findings: [Finding],
  count: Combination,
  source: SourceIndex,
) -> Int {
  total_weight(sources, findings, count) - source_weight(sources, findings, count, source)
}

// A combination's partner comes 2^source places before it.
proof fn pairs_balance(
  sources: Sources,
  findings: [Finding],
  source: SourceIndex,
  count: Combination,
) {
  require source < sources.size, count <= 1 << sources.size, has_no_route(findings, source)

  spec step = 1 << source
  spec prior = sources[source].prior
  claim source_weight(sources, findings, count, source) * prior.no.value()
    == weight_without(sources, findings, max(count - step, 0), source) * prior.yes.value()

  if count > 0 {
    pairs_balance(sources, findings, source, count - 1)
    one_more(sources, findings, source, count - 1)
    if count > step {
      spec partner = count - 1 - step
      one_more(sources, findings, source, partner)
      step_flips_it(partner, source)
      if not includes(partner, source) { partners_balance(sources, findings, source, partner) }
    } else {
      prove not includes(count - 1, source)
    }
  }
}

proof fn last_ones_all_have_it(
  sources: Sources,
  findings: [Finding],
  source: SourceIndex,
  count: Combination,
) {
  require source < sources.size, (1 << sources.size) - (1 << source) <= count <= 1 << sources.size

  spec start = (1 << sources.size) - (1 << source)
  claim weight_without(sources, findings, count, source)
    == weight_without(sources, findings, start, source)

  if count > start {
    last_ones_all_have_it(sources, findings, source, count - 1)
    one_more(sources, findings, source, count - 1)
    near_the_end_has_it(sources.size, count - 1, source)
  }
}

proof fn one_more(
  sources: Sources,
  findings: [Finding],
  source: SourceIndex,
  present: Combination,
) {
  require present < 1 << sources.size

  spec added = weight_of(sources, findings, present)
  claim total_weight(sources, findings, present + 1)
    == total_weight(sources, findings, present) + added
  claim source_weight(sources, findings, present + 1, source)
    == source_weight(sources, findings, present, source)
      + if includes(present, source) { added } else { 0 }
}

proof fn partners_balance(
  sources: Sources,
  findings: [Finding],
  source: SourceIndex,
  lacking: Combination,
) {
  require source < sources.size, lacking + (1 << source) < 1 << sources.size
  require not includes(lacking, source), has_no_route(findings, source)

  spec having = lacking + (1 << source)
  spec prior = sources[source].prior
  claim weight_of(sources, findings, having) * prior.no.value()
    == weight_of(sources, findings, lacking) * prior.yes.value()

  step_flips_it(lacking, source)
  prove every other in 0..combination.max_sources {
    other == source or includes(having, other) == includes(lacking, other)
  }

  priors_balance(sources, sources.size, source, having, lacking)
  findings_fit_both(findings, source, having, lacking)
}

spec fn differ_by(source: SourceIndex, having: Combination, lacking: Combination) -> Bool {
  includes(having, source)
    and not includes(lacking, source)
    and every other in 0..combination.max_sources {
      other == source or includes(having, other) == includes(lacking, other)
    }
}

proof fn priors_balance(
  sources: Sources,
  count: Int,
  source: SourceIndex,
  having: Combination,
  lacking: Combination,
) {
  require 0 <= count <= sources.size, source < sources.size, differ_by(source, having, lacking)

  spec prior = sources[source].prior
  claim if count <= source {
    prior_of(sources, count, having) == prior_of(sources, count, lacking)
  } else {
    prior_of(sources, count, having) * prior.no.value()
      == prior_of(sources, count, lacking) * prior.yes.value()
  }

  if count > 0 { priors_balance(sources, count - 1, source, having, lacking) }
}

proof fn findings_fit_both(
  findings: [Finding],
  source: SourceIndex,
  having: Combination,
  lacking: Combination,
) {
  require has_no_route(findings, source), differ_by(source, having, lacking)

  claim fit_of_all(findings, having) == fit_of_all(findings, lacking)

  if findings.last() is some(last) {
    findings_fit_both(findings[..findings.size - 1], source, having, lacking)
    routes_miss_for_both(last.point.routes, source, having, lacking)
  }
}

proof fn routes_miss_for_both(
  routes: [Route],
  source: SourceIndex,
  having: Combination,
  lacking: Combination,
) {
  require differ_by(source, having, lacking), every route in routes { route.source != source }

  claim clean_ways(routes, having) == clean_ways(routes, lacking)

  if not routes.is_empty() {
    routes_miss_for_both(routes[..routes.size - 1], source, having, lacking)
  }
}

proof fn step_flips_it(present: Combination, source: SourceIndex) {
  require present < 1 << combination.max_sources
  decreases source

  claim includes(present + (1 << source), source) != includes(present, source)

  if source > 0 { step_flips_it(present / 2, source - 1) }
}

proof fn near_the_end_has_it(sources: SourceCount, present: Combination, source: SourceIndex) {
  require source < sources, (1 << sources) - (1 << source) <= present < 1 << sources

  claim includes(present, source)

  if source > 0 { near_the_end_has_it(sources - 1, present / 2, source - 1) }
}
