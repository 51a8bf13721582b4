// The odds as they stood after earlier rounds.
import ./evidence { Finding }
import ./model { Model }
import ./odds { Odds }

// The odds from a round and those before it. `round` is a position in the model's rounds.
pub data Stage { round: Size, then: Odds }

// Lists a stage for each swabbed round but the latest, in time order. The findings are those that
// were swabbed, and they have to be possible.
pub fn earlier(model: Model, findings: [Finding]) -> List<Stage> {
  claim every stage in result {
    stage.round < model.rounds.size
      and stage.then.follows_from(
        model.sources,
        findings.filter(one => one.site.round <= stage.round),
      )
  }

  claim every round in 0..model.rounds.size {
    result.any(stage => stage.round == round)
      == (findings.any(one => one.site.round == round)
        and findings.any(one => one.site.round > round))
  }

  claim every at in 1..result.size { result[at - 1].round < result[at].round }

  var stages = List<Stage>()
  for round in 0..model.rounds.size {
    if not findings.any(one => one.site.round == round) { continue }
    if not findings.any(one => one.site.round > round) { continue }
    then = odds.weigh(model.sources, findings.filter(one => one.site.round <= round))
      else panic("some of a possible set of results are possible")
    stages.push(Stage { round, then })
  }

  stages
}
