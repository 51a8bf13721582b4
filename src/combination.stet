// A combination says exactly which sources are present. It's a number, with a bit for each source.

// This is as many as an Int can number. Time runs out long before, since each source doubles it.
pub const max_sources = 62

pub type SourceCount = Int where 0 <= it <= max_sources
pub type SourceIndex = Int where 0 <= it < max_sources
pub type Combination = Int where it >= 0

// The combinations of this many sources are the numbers below the result.
pub fn count(sources: SourceCount) -> Int { 1 << sources }

pub fn includes(combination: Combination, source: SourceIndex) -> Bool {
  (combination >> source) % 2 == 1
}

test "the numbers cover each subset of the sources once" {
  subsets =
    List.filled_by(count(3), number => [0, 1, 2].filter(each_one => includes(number, each_one)))
  expect "{subsets}" == "[[], [0], [1], [0, 1], [2], [0, 2], [1, 2], [0, 1, 2]]"
}
