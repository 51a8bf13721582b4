// Lemmas for the odds with one finding left out.
part of influence

proof fn misfit_leaves_no_weight(
  sources: Sources,
  findings: [Finding],
  misfit: Size,
  at: Size,
  present: Combination,
) {
  require misfit < findings.size, at < findings.size
  require fit(findings[misfit].point, findings[misfit].tally, present) == 0

  claim at == misfit or weight_of(sources, findings.without(at), present) == 0

  if at != misfit {
    formulas.one_fit_factors_out(
      findings.without(at),
      if misfit < at { misfit } else { misfit - 1 },
      present,
    )
  }
}

// Findings that are alike make the same moves, so one's can stand for the other's.
proof fn alike_move_alike(
  sources: Sources,
  findings: [Finding],
  known: Influence,
  same: Influence,
) {
  require known.is_exact(sources, findings), 0 <= same.finding < findings.size
  require findings[known.finding].is_like(findings[same.finding])
  require same.source == known.source,
    same.if_first == known.if_first,
    same.if_last == known.if_last

  claim same.is_exact(sources, findings)

  spec one = known.finding
  spec other = same.finding
  spec all = 1 << sources.size
  prove every present in 0..all {
    fit_of_all(findings.without(one), present) == fit_of_all(findings.without(other), present)
  } by {
    either_leaves_the_same(findings, min(one, other), max(one, other), present)
  }

  same_fits_same_sums(sources, findings.without(one), findings.without(other), all, known.source)
  same_fits_same_sums(
    sources,
    findings[one..one + 1],
    findings[other..other + 1],
    all,
    known.source,
  )
}

proof fn either_leaves_the_same(
  findings: [Finding],
  early: Size,
  late: Size,
  present: Combination,
) {
  require early <= late < findings.size, findings[early].is_like(findings[late])

  claim fit_of_all(findings.without(early), present) == fit_of_all(findings.without(late), present)

  if early < late {
    formulas.one_fit_factors_out(findings.without(early), late - 1, present)
    formulas.one_fit_factors_out(findings.without(late), early, present)
    prove findings.without(early).without(late - 1) == findings.without(late).without(early)
  }
}

proof fn same_fits_same_sums(
  sources: Sources,
  findings: [Finding],
  others: [Finding],
  count: Combination,
  source: SourceIndex,
) {
  require every present in 0..count { fit_of_all(findings, present) == fit_of_all(others, present) }

  claim total_weight(sources, findings, count) == total_weight(sources, others, count)
  claim source_weight(sources, findings, count, source)
    == source_weight(sources, others, count, source)

  if count > 0 {
    same_fits_same_sums(sources, findings, others, count - 1, source)
  }
}
