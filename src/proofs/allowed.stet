// Lemmas for telling, with no arithmetic, which combinations could give a finding.
part of evidence

// No combination that fits has a source that's ruled out, and any other source can be added to it.
pub proof fn more_sources_still_fit(finding: Finding, fewer: Combination, more: Combination) {
  require fit(finding.point, finding.tally, fewer) > 0

  claim every source: SourceIndex { not (includes(fewer, source) and finding.rules_out(source)) }
  claim if (every source: SourceIndex {
    if includes(more, source) { not finding.rules_out(source) } else { not includes(fewer, source) }
  }) {
    fit(finding.point, finding.tally, more) > 0
  }

  prove finding.allows(fewer)
  prove finding.allows(more) == (fit(finding.point, finding.tally, more) > 0)
}

proof fn reaching_takes_a_route(routes: [Route], present: Combination) {
  claim (clean_ways(routes, present) < all_ways(routes)) == any route in routes {
    includes(present, route.source) and route.reach.yes.value() > 0
  }

  if not routes.is_empty() { reaching_takes_a_route(routes[..routes.size - 1], present) }
}

proof fn missing_takes_every_route(routes: [Route], present: Combination) {
  claim (clean_ways(routes, present) == 0) == any route in routes {
    includes(present, route.source) and route.reach.no.value() == 0
  }

  if not routes.is_empty() {
    missing_takes_every_route(routes[..routes.size - 1], present)
  }
}
