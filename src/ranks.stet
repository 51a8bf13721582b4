// The ranks that the report prints beside chances.
part proofs/ranks

import ./chance { Chance }

pub spec fn is_descending(chances: [Chance]) -> Bool {
  every later in 0..chances.size {
    every earlier in 0..later { not chances[later].exceeds(chances[earlier]) }
  }
}

pub spec fn rank_among(chances: [Chance], one: Chance) -> Int {
  1 + chances.count(other => other.exceeds(one))
}

// Numbers chances that are sorted. Those that are exactly equal share a rank, as in 1, 2, 2, 4.
pub fn rank_labels(chances: [Chance]) -> List<Text> {
  proved require is_descending(chances)

  claim result.size == chances.size
  claim every at, label in result { label == decimal(rank_among(chances, chances[at])) }

  var labels = List<Text>(), rank = 1
  for at, current in chances {
    invariant rank == if at == 0 { 1 } else { rank_among(chances, chances[at - 1]) }

    proof rank_follows_the_last(chances, at)
    if at > 0 and current.compare(chances[at - 1]) != 0 { rank = at + 1 }
    labels.push("{rank}")
  }

  labels
}
