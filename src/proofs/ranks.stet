// Lemmas for the ranks that the report prints.
part of ranks

proof fn rank_follows_the_last(chances: [Chance], at: Size) {
  require is_descending(chances), at < chances.size

  claim rank_among(chances, chances[at])
    == if at > 0 and chances[at].equals(chances[at - 1]) {
      rank_among(chances, chances[at - 1])
    } else {
      at + 1
    }

  if at > 0 and chances[at].equals(chances[at - 1]) {
    prove every other in chances {
      other.exceeds(chances[at]) == other.exceeds(chances[at - 1])
    } by {
      chance.chances_are_ordered(other, chances[at - 1], chances[at])
    }
  } else {
    prove every earlier in 0..at { chances[earlier].exceeds(chances[at]) }

    prove chances[at..].count(other => other.exceeds(chances[at])) == 0
  }
}

pub proof fn order_keeps_ranks(chances: [Chance], order: [Int], ordered: [Chance]) {
  require is_permutation(order, range_list(0, chances.size)), ordered.size == order.size
  require every at, index in order { 0 <= index < chances.size and ordered[at] == chances[index] }

  claim every one in ordered { rank_among(ordered, one) == rank_among(chances, one) } by {
    prove ordered.count(other => other.exceeds(one))
      == order.count(index => 0 <= index < chances.size and chances[index].exceeds(one))
  }
}
