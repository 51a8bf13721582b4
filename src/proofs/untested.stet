// Points that nobody swabbed are left out of the sums. That's proved here to change no odds.
part of odds

pub proof fn untested_points_change_no_odds(sources: Sources, every_site: [Finding]) {
  spec tested = evidence.tested_only(every_site)
  claim match (weigh(sources, every_site), weigh(sources, tested)) {
    (none, none) => true
    (some(full), some(short)) => every source in 0..sources.size {
      full.of_source[source].equals(short.of_source[source])
    }
    else => false
  }

  spec all = 1 << sources.size
  prove every present in 0..all {
    weight_of(sources, every_site, present)
      == untested_ways(every_site) * weight_of(sources, swabbed(every_site), present)
  } by {
    untested_scales_weight(sources, every_site, present)
  }

  untested_scales_total(sources, every_site, all)
  prove every source in 0..sources.size {
    source_weight(sources, every_site, all, source)
      == untested_ways(every_site) * source_weight(sources, swabbed(every_site), all, source)
  } by {
    untested_scales_source(sources, every_site, all, source)
  }
}

pub proof fn untested_points_change_no_explanation(
  sources: Sources,
  every_site: [Finding],
  present: Combination,
) {
  spec tested = evidence.tested_only(every_site)
  spec all = 1 << sources.size
  claim weight_of(sources, every_site, present) * total_weight(sources, tested, all)
    == weight_of(sources, tested, present) * total_weight(sources, every_site, all)

  untested_scales_weight(sources, every_site, present)
  untested_scales_total(sources, every_site, all)
}

spec fn swabbed(findings: [Finding]) -> [Finding] {
  findings.filter(finding => finding.tally.positives + finding.tally.negatives > 0)
}

// The untested points multiply every weight by this one number, which then cancels.
spec fn untested_ways(findings: [Finding]) -> Int {
  claim result > 0

  last = findings.last() else return 1
  is_swabbed = last.tally.positives + last.tally.negatives > 0
  untested_ways(findings[..findings.size - 1])
    * if is_swabbed { 1 } else { all_ways(last.point.routes) }
}

proof fn untested_scales_fit(findings: [Finding], present: Combination) {
  claim fit_of_all(findings, present)
    == untested_ways(findings) * fit_of_all(swabbed(findings), present)

  if findings.last() is some(last) {
    spec before = findings[..findings.size - 1]
    untested_scales_fit(before, present)
    if last.tally.positives + last.tally.negatives > 0 {
      prove fit_of_all(swabbed(findings), present)
        == fit_of_all(swabbed(before), present) * fit(last.point, last.tally, present)
    }
  }
}

proof fn untested_scales_weight(sources: Sources, findings: [Finding], present: Combination) {
  claim weight_of(sources, findings, present)
    == untested_ways(findings) * weight_of(sources, swabbed(findings), present)

  untested_scales_fit(findings, present)
}

proof fn untested_scales_total(sources: Sources, findings: [Finding], count: Combination) {
  claim total_weight(sources, findings, count)
    == untested_ways(findings) * total_weight(sources, swabbed(findings), count)

  if count > 0 {
    untested_scales_total(sources, findings, count - 1)
    untested_scales_weight(sources, findings, count - 1)
  }
}

proof fn untested_scales_source(
  sources: Sources,
  findings: [Finding],
  count: Combination,
  source: SourceIndex,
) {
  claim source_weight(sources, findings, count, source)
    == untested_ways(findings) * source_weight(sources, swabbed(findings), count, source)

  if count > 0 {
    untested_scales_source(sources, findings, count - 1, source)
    untested_scales_weight(sources, findings, count - 1)
  }
}
