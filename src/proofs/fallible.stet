// However many negatives come in, tests that can be wrong never clear a suspect.
part of odds

pub proof fn fallible_tests_rule_out_no_source(
  sources: Sources,
  findings: [Finding],
  suspect: SourceIndex,
) {
  require suspect < sources.size
  require every source in sources { source.prior.is_in_doubt() }
  require every finding in findings { finding.point.test.is_fallible() }

  claim source_weight(sources, findings, 1 << sources.size, suspect) > 0

  // The combination in which the suspect acts alone always keeps some weight.
  spec alone = 1 << suspect
  doubtful_priors_allow_anything(sources, sources.size, alone)
  fallible_findings_allow_anything(findings, alone)
  source_weight_covers_each(sources, findings, 1 << sources.size, suspect, alone)
}

proof fn source_weight_covers_each(
  sources: Sources,
  findings: [Finding],
  count: Combination,
  source: SourceIndex,
  present: Combination,
) {
  require present < count, includes(present, source)

  claim source_weight(sources, findings, count, source) >= weight_of(sources, findings, present)

  if present < count - 1 {
    source_weight_covers_each(sources, findings, count - 1, source, present)
  }
}

proof fn doubtful_priors_allow_anything(sources: Sources, count: Int, present: Combination) {
  require every source in sources { source.prior.is_in_doubt() }

  claim prior_of(sources, count, present) > 0
}

proof fn fallible_findings_allow_anything(findings: [Finding], present: Combination) {
  require every finding in findings { finding.point.test.is_fallible() }

  claim fit_of_all(findings, present) > 0

  if findings.last() is some(last) {
    // Each finding is a factor that isn't 0.
    fallible_results_always_fit(last.point, last.tally, present)
    fallible_findings_allow_anything(findings[..findings.size - 1], present)
  }
}

pub proof fn fallible_results_always_fit(point: Point, tally: Tally, present: Combination) {
  require point.test.is_fallible()

  claim fit(point, tally, present) > 0

  // Both fits are products of such powers, and `fit` is a mix of the two.
  positive_power(point.test.false_negative.no.value(), tally.positives)
  positive_power(point.test.false_negative.yes.value(), tally.negatives)
}

proof fn positive_power(base: Int, exponent: Int) {
  require base > 0, exponent >= 0

  claim power(base, exponent) > 0
}
