// Which results moved the odds most.
//
// How far a result moves the odds depends on what was known before it, but the report mustn't
// depend on the order of entry. So each point's results are weighed as if they had come first, and
// as if they had come last. Either alone would mislead: two results that prove the same thing both
// change nothing when they come last, and one that only tells two suspects apart does little when
// it's first.
import big { Nat }
import ./chance { Chance }
import ./combination
import ./evidence { Finding }
import ./model { Sources }
import ./odds { Odds, Sums }

pub data Move { before: Chance, after: Chance }

fn Move.length(self) -> Chance { @before.distance(@after) }

// Returns the position of the first, if several tie.
pub fn find_longest(moves: [Move]) -> Int {
  require not moves.is_empty()

  var longest = 0
  for at, move in moves {
    if move.length().compare(moves[longest].length()) > 0 { longest = at }
  }

  longest
}

// The source that a finding moves furthest, and how. Both are positions in the lists given to
// `rank`.
pub data Influence { finding: Int, source: Int, if_first: Move, if_last: Move, furthest: Chance }

// Lists the findings by how far they move a source. Those that tie stay in the model's order.
pub fn rank(sources: Sources, findings: [Finding], found: Odds) -> List<Influence> {
  proved require found.follows_from(sources, findings)

  var influences = List<Influence>()
  for finding, without in odds_without_each(sources, findings) {
    alone = odds.weigh(sources, findings[finding..finding + 1])
      else panic("some of a possible set of results are possible")
    var by_source = List.filled_by(sources.size, source => {
      if_first = Move { before: sources[source].prior, after: alone.of_source[source] }
      if_last = Move { before: without.of_source[source], after: found.of_source[source] }
      Influence { finding, source, if_first, if_last, furthest: longer_of(if_first, if_last) }
    })

    sort_furthest_first(edit by_source)
    influences.extend(by_source.first_items(1))
  }

  sort_furthest_first(edit influences)
  influences
}

fn longer_of(one: Move, other: Move) -> Chance {
  moves = [one, other]
  moves[find_longest(moves)].length()
}

fn sort_furthest_first(edit influences: [Influence]) {
  influences.sort_with((a, b) => a.furthest.compare(b.furthest) > 0)
}

// For each finding, the odds from all the others. One pass shares the likelihoods among them all,
// where a call of `odds.weigh` for each would work them out again.
fn odds_without_each(sources: Sources, findings: [Finding]) -> List<Odds> {
  var sums = List.filled(findings.size, Sums(sources.size))
  for present in 0..combination.count(sources.size) {
    likelihoods = findings.map(finding => finding.likelihood(present))
    for at, weight in products_without_each(odds.prior_weight(sources, present), likelihoods) {
      sums[at].add(present, weight)
    }
  }

  sums.map(sum => sum.odds() else panic("some of a possible set of results are possible"))
}

// For each factor, `start` times all the others. It can't divide, since a factor may be 0.
fn products_without_each(start: Nat, factors: [Nat]) -> List<Nat> {
  var products = List<Nat>(), earlier = start
  for factor in factors {
    products.push(earlier)
    earlier = earlier.mul(factor)
  }

  var later = Nat.from_u64(1)
  for at, factor in reverse factors {
    products[at] = products[at].mul(later)
    later = later.mul(factor)
  }

  products
}
