// The odds as they stood after earlier rounds.
import ./combination { Combination }
import ./evidence { Finding }
import ./formulas { fit_of_all, weight_of }
import ./model { Model, Sources }
import ./odds { Odds }
import ./sums { Sums, adding_covers_one_more }
import ./weights

// The odds from a round and those before it. `round` is a position in the model's rounds.
pub data Stage { round: Size, then: Odds }

// Lists a stage for each swabbed round but the latest, in time order. The findings are those that
// were swabbed, and they have to be possible.
pub fn earlier(model: Model, findings: [Finding]) -> List<Stage> {
  claim every stage in result {
    stage.round < model.rounds.size
      and stage.then.follows_from(
        model.sources,
        findings.filter(one => one.site.round <= stage.round),
      )
  }

  claim every round in 0..model.rounds.size {
    result.any(stage => stage.round == round)
      == (findings.any(one => one.site.round == round)
        and findings.any(one => one.site.round > round))
  }

  claim every at in 1..result.size { result[at - 1].round < result[at].round }

  rounds = List.filled_by(model.rounds.size, round => round).filter(round => {
    findings.any(one => one.site.round == round) and findings.any(one => one.site.round > round)
  })

  if rounds.is_empty() { return [] }
  sums = sums_after_each(model.sources, findings, rounds)
  stages = List.filled_by(rounds.size, at => Stage {
    round: rounds[at],
    then: odds.from_sums(sums[at]) else panic("some of a possible set of results are possible"),
  })

  prove every round in 0..model.rounds.size {
    stages.any(stage => stage.round == round) == rounds.has(round)
  }

  stages
}

spec fn up_to(findings: [Finding], round: Int) -> [Finding] {
  findings.filter(one => one.site.round <= round)
}

// The round that's listed before this one, or one that no finding comes before.
fn previous(rounds: [Int], at: Size) -> Int {
  if at == 0 { -1 } else { rounds[at - 1] }
}

// One pass serves all of the rounds, since a combination's weight after each is its weight after
// the one before, times the likelihood of the findings in between.
fn sums_after_each(sources: Sources, findings: [Finding], rounds: [Int]) -> List<Sums> {
  proved require every at, round in rounds { previous(rounds, at) < round }

  claim result.size == rounds.size
  claim every at, sum in result {
    sum.covers(sources, up_to(findings, rounds[at]), 1 << sources.size)
  }

  batches = List.filled_by(rounds.size, at => {
    findings.filter(one => previous(rounds, at) < one.site.round <= rounds[at])
  })

  var sums = List.filled(rounds.size, Sums(sources.size))
  for present in 0..combination.count(sources.size) {
    invariant every at, sum in sums { sum.covers(sources, up_to(findings, rounds[at]), present) }

    var weight = weights.prior_weight(sources, present)
    for at, batch in batches {
      invariant weight.value() == weight_of(sources, up_to(findings, previous(rounds, at)), present)
      invariant every other, sum in sums {
        sum.covers(
          sources,
          up_to(findings, rounds[other]),
          if other < at { present + 1 } else { present },
        )
      }

      proof rounds_multiply(findings, previous(rounds, at), rounds[at], present)
      weight = weight.mul(weights.likelihood(batch, present))
      spec before = sums[at]
      spec so_far = up_to(findings, rounds[at])
      prove weight.value() == weight_of(sources, so_far, present)
      sums[at].add(present, weight)
      proof adding_covers_one_more(before, sums[at], sources, so_far, present)
    }
  }

  sums
}

proof fn rounds_multiply(findings: [Finding], after: Int, last: Int, present: Combination) {
  require after <= last

  claim fit_of_all(up_to(findings, last), present)
    == fit_of_all(up_to(findings, after), present)
      * fit_of_all(findings.filter(one => after < one.site.round <= last), present)

  if not findings.is_empty() {
    rounds_multiply(findings[..findings.size - 1], after, last, present)
  }
}
