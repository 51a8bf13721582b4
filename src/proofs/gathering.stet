// What a finding can't depend on: the order of the swabs, or those of other rounds.
part of evidence

// The report is made from the findings alone, so it can't depend on the order either.
pub proof fn findings_ignore_order(model: Model, results: [Swab], reordered: [Swab]) {
  require is_permutation(results, reordered)

  claim gather(model, results) == gather(model, reordered)
}

// Whatever is swabbed in other rounds, a round's findings stay as they are. Each finding is a
// factor of its own in the odds, so no swab can count as a repeat of one from another round.
pub proof fn rounds_share_no_swabs(model: Model, results: [Swab], others: [Swab], round: Size) {
  require results.filter(swab => swab.site.round == round)
    == others.filter(swab => swab.site.round == round)

  claim if gather(model, results) returns findings {
    if gather(model, others) returns same {
      every at, finding in findings {
        if finding.site.round == round { finding == same[at] }
      }
    }
  }
}
