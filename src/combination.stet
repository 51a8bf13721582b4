// A combination says exactly which sources are present. It's a number, with a bit for each source.

// This is as many as an Int can number. Time runs out long before, since each source doubles it.
pub const max_sources = 62

pub type SourceCount = Int where 0 <= it <= max_sources
pub type SourceIndex = Int where 0 <= it < max_sources
pub type Combination = Int where it >= 0

// The combinations of this many sources are the numbers below the result.
pub fn count(sources: SourceCount) -> Int { 1 << sources }

pub fn includes(combination: Combination, source: SourceIndex) -> Bool {
  (combination >> source) % 2 == 1
}

// The number of the combination in which just the sources that are marked are present.
pub spec fn number_of(is_present: [Bool]) -> Int {
  claim 0 <= result < 1 << is_present.size

  first = is_present.first() else return 0
  2 * number_of(is_present[1..]) + if first { 1 } else { 0 }
}

// The combination in which just the sources that are marked are present.
pub fn of(is_present: [Bool]) -> Combination {
  require is_present.size <= max_sources

  claim result < count(is_present.size)
  claim every source, is_marked in is_present { includes(result, source) == is_marked }

  var number = 0
  for at, is_marked in reverse is_present {
    invariant number == number_of(is_present[at..])

    number = 2 * number + if is_marked { 1 } else { 0 }
  }

  prove every source, is_marked in is_present { includes(number, source) == is_marked } by {
    every_set_has_a_number(is_present, source)
  }

  number
}

// With the next lemma, this shows that a sum over the numbers counts each set of sources once.
pub proof fn every_set_has_a_number(is_present: [Bool], source: SourceIndex) {
  require source < is_present.size <= max_sources

  claim number_of(is_present) < count(is_present.size)
  claim includes(number_of(is_present), source) == is_present[source]

  if source > 0 { every_set_has_a_number(is_present[1..], source - 1) }
}

pub proof fn no_set_has_two_numbers(sources: SourceCount, one: Combination, other: Combination) {
  require one < count(sources), other < count(sources)
  require every source in 0..sources { includes(one, source) == includes(other, source) }

  claim one == other

  if sources > 0 {
    prove every source in 0..sources - 1 {
      includes(one / 2, source) == includes(other / 2, source)
    } by {
      prove includes(one, source + 1) == includes(other, source + 1)
    }

    no_set_has_two_numbers(sources - 1, one / 2, other / 2)
  }
}

test "the numbers cover each subset of the sources once" {
  subsets =
    List.filled_by(count(3), number => [0, 1, 2].filter(each_one => includes(number, each_one)))
  expect "{subsets}" == "[[], [0], [1], [0, 1], [2], [0, 2], [1, 2], [0, 1, 2]]"
}
