// Which results moved the odds most.
//
// How far a result moves the odds depends on what was known before it, but the report mustn't
// depend on the order of entry. So each point's results are weighed as if they had come first, and
// as if they had come last. Either alone would mislead: two results that prove the same thing both
// change nothing when they come last, and one that only tells two suspects apart does little when
// it's first.
import big { Nat }
import ./chance { Chance }
import ./combination { Combination, SourceIndex }
import ./evidence { Finding, fit }
import ./model { Sources }
import ./odds { Odds, Sums, fit_of_all, source_weight, total_weight, weight_of }

pub data Move { before: Chance, after: Chance }

fn Move.length(self) -> Chance { @before.distance(@after) }

// Returns the position of the first, if several tie.
pub fn find_longest(moves: [Move]) -> Int {
  require not moves.is_empty()

  var longest = 0
  for at, move in moves {
    if move.length().compare(moves[longest].length()) > 0 { longest = at }
  }

  longest
}

// The source that a finding moves furthest, and how. Both are positions in the lists given to
// `rank`.
pub data Influence { finding: Int, source: Int, if_first: Move, if_last: Move, furthest: Chance }

spec fn is_chance_of(
  share: Chance,
  source: SourceIndex,
  sources: Sources,
  findings: [Finding],
) -> Bool {
  share.yes.value() == source_weight(sources, findings, 1 << sources.size, source)
    and share.whole.value() == total_weight(sources, findings, 1 << sources.size)
}

// Whether its moves are between the source's odds with no findings and with this one alone, and
// between its odds with all the others and with all of them.
pub spec fn Influence.is_exact(self, sources: Sources, findings: [Finding]) -> Bool {
  0 <= @finding < findings.size
    and 0 <= @source < sources.size
    and @if_first.before == sources[@source].prior
    and is_chance_of(@if_first.after, @source, sources, findings[@finding..@finding + 1])
    and is_chance_of(@if_last.before, @source, sources, findings.without(@finding))
    and is_chance_of(@if_last.after, @source, sources, findings)
}

// Lists the findings by how far they move a source. Those that tie stay in the model's order.
pub fn rank(sources: Sources, findings: [Finding], found: Odds) -> List<Influence> {
  proved require found.follows_from(sources, findings)

  claim every one in result { one.is_exact(sources, findings) }
  claim if not sources.is_empty() {
    is_permutation(result.map(one => one.finding), range_list(0, findings.size))
  }

  var influences = List<Influence>()
  for finding, without in odds_without_each(sources, findings) {
    // Sorting and picking keep what's true of every item.
    invariant every one in influences { one.is_exact(sources, findings) }
    invariant if not sources.is_empty() {
      influences.map(one => one.finding) == range_list(0, finding)
    }

    alone = odds.weigh(sources, findings[finding..finding + 1])
      else panic("some of a possible set of results are possible")
    var by_source = List.filled_by(sources.size, source => {
      if_first = Move { before: sources[source].prior, after: alone.of_source[source] }
      if_last = Move { before: without.of_source[source], after: found.of_source[source] }
      Influence { finding, source, if_first, if_last, furthest: longer_of(if_first, if_last) }
    })

    // Each move's ends come from the odds that `weigh` or `odds_without_each` proved.
    prove every one in by_source { one.is_exact(sources, findings) }
    sort_furthest_first(edit by_source)
    influences.extend(by_source.first_items(1))
  }

  sort_furthest_first(edit influences)
  influences
}

fn longer_of(one: Move, other: Move) -> Chance {
  moves = [one, other]
  moves[find_longest(moves)].length()
}

fn sort_furthest_first(edit influences: [Influence]) {
  claim is_permutation(influences, old influences)

  influences.sort_with((a, b) => a.furthest.compare(b.furthest) > 0)
}

// For each finding, the odds from all the others. One pass shares the likelihoods among them all,
// where a call of `odds.weigh` for each would work them out again.
fn odds_without_each(sources: Sources, findings: [Finding]) -> List<Odds> {
  claim result.size == findings.size
  claim every at, without in result { without.follows_from(sources, findings.without(at)) }

  var sums = List.filled(findings.size, Sums(sources.size))
  for present in 0..combination.count(sources.size) {
    invariant every at, sum in sums { sum.covers(sources, findings.without(at), present) }

    weights = weights_without_each(sources, findings, present)
    for at, weight in weights {
      invariant every other, sum in sums {
        sum.covers(sources, findings.without(other), if other < at { present + 1 } else { present })
      }

      spec before = sums[at]
      sums[at].add(present, weight)
      proof odds.adding_covers_one_more(before, sums[at], sources, findings.without(at), present)
    }
  }

  sums.map(sum => sum.odds() else panic("some of a possible set of results are possible"))
}

// For each finding, the prior times the others' likelihoods. It can't divide, since one may be 0.
fn weights_without_each(sources: Sources, findings: [Finding], present: Combination) -> List<Nat> {
  claim result.size == findings.size
  claim every at, weight in result {
    weight.value() == weight_of(sources, findings.without(at), present)
  }

  spec prior = odds.prior_of(sources, sources.size, present)
  factors = findings.map(finding => finding.likelihood(present))
  var products = List<Nat>(), earlier = odds.prior_weight(sources, present)
  for at, factor in factors {
    invariant products.size == at and earlier.value() == prior * fit_of_all(findings[..at], present)

    // This pass gives each product the factors before its own, and the next one those after it.
    invariant every done, product in products {
      product.value() == prior * fit_of_all(findings[..done], present)
    }

    products.push(earlier)
    earlier = earlier.mul(factor)
  }

  var later = Nat.from_u64(1)
  for at, factor in reverse factors {
    invariant products.size == findings.size
      and later.value() == fit_of_all(findings[at..], present)
    invariant every waiting in 0..at {
      products[waiting].value() == prior * fit_of_all(findings[..waiting], present)
    }

    invariant every done in at..products.size {
      products[done].value() == weight_of(sources, findings.without(done), present)
    }

    proof odds.fits_multiply(findings[..at], findings[at + 1..], present)
    proof odds.fits_multiply(findings[at..at + 1], findings[at + 1..], present)
    prove findings[at..] == findings[at..at + 1] + findings[at + 1..]
    products[at] = products[at].mul(later)
    later = later.mul(factor)
  }

  products
}
