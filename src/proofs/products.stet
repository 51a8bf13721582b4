// General lemmas about weights, each of which is a product with a factor for every source and every
// finding.
part of formulas

pub proof fn fits_multiply(some_findings: [Finding], more: [Finding], present: Combination) {
  claim fit_of_all(some_findings + more, present)
    == fit_of_all(some_findings, present) * fit_of_all(more, present)

  if not more.is_empty() { fits_multiply(some_findings, more[..more.size - 1], present) }
}

pub proof fn one_fit_factors_out(findings: [Finding], at: Size, present: Combination) {
  require at < findings.size

  claim fit_of_all(findings, present)
    == fit_of_all(findings.without(at), present)
      * fit(findings[at].point, findings[at].tally, present)

  spec before = findings[..findings.size - 1]
  if at < findings.size - 1 {
    one_fit_factors_out(before, at, present)
    prove findings.without(at)[..findings.size - 2] == before.without(at)
  }
}

pub proof fn one_fit_divides_out(
  sources: Sources,
  findings: [Finding],
  at: Size,
  present: Combination,
) {
  require at < findings.size, fit(findings[at].point, findings[at].tally, present) > 0

  spec factor = fit(findings[at].point, findings[at].tally, present)
  spec rest = weight_of(sources, findings.without(at), present)
  claim rest == weight_of(sources, findings, present) / factor

  one_fit_factors_out(findings, at, present)
}

pub proof fn fits_all_or_none(findings: [Finding], present: Combination) {
  claim (fit_of_all(findings, present) > 0)
    == every finding in findings { fit(finding.point, finding.tally, present) > 0 }

  if not findings.is_empty() { fits_all_or_none(findings[..findings.size - 1], present) }
}

pub proof fn priors_all_or_none(sources: Sources, count: Size, present: Combination) {
  require count <= sources.size

  claim (prior_of(sources, count, present) > 0) == every at in 0..count {
    if includes(present, at) {
      sources[at].prior.yes.value() > 0
    } else {
      sources[at].prior.no.value() > 0
    }
  }

  if count > 0 { priors_all_or_none(sources, count - 1, present) }
}
