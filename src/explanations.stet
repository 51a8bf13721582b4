// Ranks whole explanations. Each says that exactly these sources are present, and no others.
import big { Nat }
import ./chance { Chance }
import ./combination { Combination }
import ./evidence { Finding }
import ./model { Sources }
import ./odds { Odds }

pub data Explanation { present: Combination, chance: Chance }

pub data Ranking {
  best: List<Explanation>,
  others: Int,  // how many more are possible
  chance_of_others: Chance,
}

// Lists the `limit` likeliest of those that are possible. Those that tie stay in numerical order.
pub fn rank(sources: Sources, findings: [Finding], found: Odds, limit: Int) -> Ranking {
  proved require found.follows_from(sources, findings)

  claim every listed in result.best {
    listed.chance.yes.value() == odds.weight_of(sources, findings, listed.present)
      and listed.chance.whole == found.total
  }

  var best = List<Explanation>(), others = 0, weight_of_others = Nat.zero()
  for present in 0..combination.count(sources.size) {
    weight = odds.weight(sources, findings, present)
    if weight.is_zero() { continue }
    place = best.partition_point(kept => kept.chance.yes.compare(weight) >= 0)
    best.insert(place, Explanation { present, chance: found.share(weight) })
    if best.size > limit and best.pop() is some(dropped) {
      others += 1
      weight_of_others = weight_of_others.add(dropped.chance.yes)
    }
  }

  Ranking { best, others, chance_of_others: found.share(weight_of_others) }
}

pub fn Explanation.describe(self, sources: Sources) -> Text {
  var names = List<Text>()
  for at, source in sources {
    if combination.includes(@present, at) { names.push(source.name) }
  }

  if names.is_empty() { "(none of the listed sources)" } else { names.join(" + ") }
}
