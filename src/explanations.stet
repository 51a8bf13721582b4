// Ranks whole explanations. Each says that exactly these sources are present, and no others.
import big { Nat }
import ./chance { Chance }
import ./combination { Combination }
import ./evidence { Finding }
import ./formulas { total_weight, weight_of }
import ./model { Sources }
import ./odds { Odds }

pub data Explanation { present: Combination, chance: Chance }

pub data Ranking {
  best: List<Explanation>,
  others: Int,       // how many more are possible
  others_tied: Int,  // how many of those are exactly as likely as the last of the best
  chance_of_others: Chance,
}

// Those that tie go in numerical order, so nothing comes before itself.
spec fn Explanation.comes_before(self, weight: Int, present: Int) -> Bool {
  @chance.yes.value() > weight or (@chance.yes.value() == weight and @present < present)
}

// How many of the first `count` combinations could give these findings.
pub spec fn possible_count(sources: Sources, findings: [Finding], count: Combination) -> Int {
  range_list(0, count).count(present => weight_of(sources, findings, present) > 0)
}

// How many of the first `count` combinations have exactly this weight.
pub spec fn count_with_weight(
  sources: Sources,
  findings: [Finding],
  count: Combination,
  weight: Int,
) -> Int {
  range_list(0, count).count(present => weight_of(sources, findings, present) == weight)
}

pub spec fn listed_with_weight(best: [Explanation], weight: Int) -> Int {
  best.count(listed => listed.chance.yes.value() == weight)
}

// Whether these are the `limit` likeliest of the first `count` combinations, in order and with
// their exact weights.
pub spec fn are_likeliest(
  best: [Explanation],
  sources: Sources,
  findings: [Finding],
  count: Combination,
  limit: Int,
) -> Bool {
  best.size == min(limit, possible_count(sources, findings, count))
    and (every listed in best {
      listed.present < count
        and listed.chance.yes.value() == weight_of(sources, findings, listed.present)
        and listed.chance.yes.value() > 0
    })
    and (every later in 0..best.size {
      every earlier in 0..later {
        best[earlier].comes_before(best[later].chance.yes.value(), best[later].present)
      }
    })
    and every present in 0..count {
      weight_of(sources, findings, present) == 0
        or (any listed in best { listed.present == present })
        or (best.size == limit and every listed in best {
          listed.comes_before(weight_of(sources, findings, present), present)
        })
    }
}

// The greatest of the weights that were added, and how many times it was.
type Heaviest { weight: Nat, count: Int }

fn Heaviest.add(edit self, weight: Nat) {
  order = weight.compare(@weight)
  if order > 0 { self = Heaviest { weight, count: 0 } }
  if order >= 0 { @count += 1 }
}

// Whether, of the first `count` combinations, every possible one that weighs as much as this or
// more is either in `best` or counted here.
spec fn Heaviest.completes(
  self,
  best: [Explanation],
  sources: Sources,
  findings: [Finding],
  count: Combination,
) -> Bool {
  every weight: Nat {
    if weight.value() > 0 and weight.value() >= @weight.value() {
      count_with_weight(sources, findings, count, weight.value())
        == listed_with_weight(best, weight.value())
          + if weight.value() == @weight.value() { @count } else { 0 }
    }
  }
}

// Lists the `limit` likeliest of those that are possible.
pub fn rank(sources: Sources, findings: [Finding], found: Odds, limit: Int) -> Ranking {
  proved require limit > 0
  proved require found.follows_from(sources, findings)

  spec all = 1 << sources.size
  claim are_likeliest(result.best, sources, findings, all, limit)
  claim every listed in result.best { listed.chance.whole == found.total }
  claim not result.best.is_empty()

  // What isn't listed is all accounted for.
  claim result.best.size + result.others == possible_count(sources, findings, all)
  claim result.chance_of_others.whole == found.total
  claim result.best.sum(listed => listed.chance.yes.value()) + result.chance_of_others.yes.value()
    == found.total.value()

  // Each one that ties with the last one listed is either listed or counted as tied.
  claim if result.best.last() is some(last) {
    listed_with_weight(result.best, last.chance.yes.value()) + result.others_tied
      == count_with_weight(sources, findings, all, last.chance.yes.value())
  }

  var best = List<Explanation>(), others = 0, weight_of_others = Nat.zero()
  var heaviest_other = Heaviest { weight: Nat.zero(), count: 0 }
  for present in 0..combination.count(sources.size) {
    invariant are_likeliest(best, sources, findings, present, limit)
    invariant best.size + others == possible_count(sources, findings, present)
    invariant best.sum(listed => listed.chance.yes.value()) + weight_of_others.value()
      == total_weight(sources, findings, present)
    invariant best.size == limit or heaviest_other.weight.value() == 0
    invariant every listed in best { listed.chance.yes.value() >= heaviest_other.weight.value() }
    invariant heaviest_other.completes(best, sources, findings, present)

    weight = found.weight(sources, findings, present)
    prove total_weight(sources, findings, present + 1)
      == total_weight(sources, findings, present) + weight.value()
    if weight.is_zero() { continue }
    place = best.partition_point(kept => kept.chance.yes.compare(weight) >= 0)
    best.insert(place, Explanation { present, chance: found.share(weight) })
    prove best.sum(listed => listed.chance.yes.value()) + weight_of_others.value()
      == total_weight(sources, findings, present) + weight.value()
    prove heaviest_other.completes(best, sources, findings, present + 1)
    if best.size > limit and best.pop() is some(dropped) {
      others += 1
      weight_of_others = weight_of_others.add(dropped.chance.yes)
      heaviest_other.add(dropped.chance.yes)
    }
  }

  last_weight = best[best.size - 1].chance.yes
  others_tied = if last_weight.compare(heaviest_other.weight) == 0 {
    heaviest_other.count
  } else {
    0
  }

  Ranking { best, others, others_tied, chance_of_others: found.share(weight_of_others) }
}

pub fn Explanation.describe(self, sources: Sources) -> Text {
  var names = List<Text>()
  for at, source in sources {
    if combination.includes(@present, at) { names.push(source.name) }
  }

  if names.is_empty() { "(none of the listed sources)" } else { names.join(" + ") }
}
