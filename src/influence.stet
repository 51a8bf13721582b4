// Which results moved the odds most.
//
// How far a result moves the odds depends on what was known before it, but the report mustn't
// depend on the order of entry. So each site's results are weighed as if they had come first, and
// as if they had come last. Either alone would mislead: two results that prove the same thing both
// change nothing when they come last, and one that only tells two suspects apart does little when
// it's first.
part proofs/alike

import big { Nat }
import ./chance { Chance }
import ./combination { Combination, SourceIndex }
import ./evidence { Finding }
import ./formulas { fit, fit_of_all, source_weight, total_weight, weight_of }
import ./model { Sources }
import ./odds { Odds }
import ./sums { Sums, adding_covers_one_more }
import ./weights

pub data Move { before: Chance, after: Chance }

fn Move.length(self) -> Chance { @before.distance(@after) }

// Returns the position of the first, if several tie.
pub fn find_longest(moves: [Move]) -> Int {
  require not moves.is_empty()

  lengths = moves.map(move => move.length())
  var longest = 0
  for at, length in lengths {
    if length.compare(lengths[longest]) > 0 { longest = at }
  }

  longest
}

// The source that a finding moves furthest, and how. Both are positions in the lists given to
// `rank`.
pub data Influence { finding: Int, source: Int, if_first: Move, if_last: Move, furthest: Chance }

spec fn is_chance_of(
  share: Chance,
  source: SourceIndex,
  sources: Sources,
  findings: [Finding],
) -> Bool {
  share.yes.value() == source_weight(sources, findings, 1 << sources.size, source)
    and share.whole.value() == total_weight(sources, findings, 1 << sources.size)
}

// Whether its moves are between the source's odds with no findings and with this one alone, and
// between its odds with all the others and with all of them.
pub spec fn Influence.is_exact(self, sources: Sources, findings: [Finding]) -> Bool {
  0 <= @finding < findings.size
    and 0 <= @source < sources.size
    and @if_first.before == sources[@source].prior
    and is_chance_of(@if_first.after, @source, sources, findings[@finding..@finding + 1])
    and is_chance_of(@if_last.before, @source, sources, findings.without(@finding))
    and is_chance_of(@if_last.after, @source, sources, findings)
}

// Lists the findings by how far they move a source. Those that tie stay in the model's order.
pub fn rank(sources: Sources, findings: [Finding], found: Odds) -> List<Influence> {
  proved require found.follows_from(sources, findings)

  claim every one in result { one.is_exact(sources, findings) }
  claim if not sources.is_empty() {
    is_permutation(result.map(one => one.finding), range_list(0, findings.size))
  }

  if sources.is_empty() { return [] }

  // Daily swabs give the same few findings over and over, and each is only weighed the first time.
  (firsts, kinds) = sort_into_kinds(findings)
  without = odds_without_each(sources, findings, found, firsts)
  by_kind = List.filled_by(firsts.size, kind => {
    influence_of(sources, findings, firsts[kind], without[kind], found)
  })

  var influences = List<Influence>()
  for finding, kind in kinds {
    // Each finding takes its kind's moves, which are exact for it too.
    invariant every one in influences { one.is_exact(sources, findings) }
    invariant influences.map(one => one.finding) == range_list(0, finding)

    same = Influence { ..by_kind[kind], finding }
    proof alike_move_alike(sources, findings, by_kind[kind], same)
    influences.push(same)
  }

  sort_furthest_first(edit influences)
  influences
}

// Returns the position of the first finding of each kind, and each finding's kind.
fn sort_into_kinds(findings: [Finding]) -> (List<Size>, List<Size>) {
  claim result.1.size == findings.size and every first in result.0 { first < findings.size }
  claim every at, kind in result.1 {
    kind < result.0.size and findings[result.0[kind]].is_like(findings[at])
  }

  var firsts = List<Size>(), kinds = List<Size>()
  for at, finding in findings {
    // Each finding so far is like the first of its kind.
    invariant kinds.size == at and every first in firsts { first < at }
    invariant every done, kind in kinds {
      kind < firsts.size and findings[firsts[kind]].is_like(findings[done])
    }

    kind = firsts.find_last_where(first => findings[first].is_like(finding)) else firsts.size
    if kind == firsts.size { firsts.push(at) }
    kinds.push(kind)
  }

  (firsts, kinds)
}

fn influence_of(
  sources: Sources,
  findings: [Finding],
  finding: Size,
  without: Odds,
  found: Odds,
) -> Influence {
  proved require finding < findings.size and not sources.is_empty()
  proved require without.follows_from(sources, findings.without(finding))
  proved require found.follows_from(sources, findings)

  claim result.finding == finding and result.is_exact(sources, findings)

  alone = odds.weigh(sources, findings[finding..finding + 1])
    else panic("some of a possible set of results are possible")
  var by_source = List.filled_by(sources.size, source => {
    if_first = Move { before: sources[source].prior, after: alone.of_source[source] }
    if_last = Move { before: without.of_source[source], after: found.of_source[source] }
    Influence { finding, source, if_first, if_last, furthest: longer_of(if_first, if_last) }
  })

  // Each move's ends come from odds that were proved, and sorting keeps what's true of every item.
  prove every one in by_source { one.finding == finding and one.is_exact(sources, findings) }
  sort_furthest_first(edit by_source)
  by_source[0]
}

fn longer_of(one: Move, other: Move) -> Chance {
  (first, second) = (one.length(), other.length())
  if second.compare(first) > 0 { second } else { first }
}

fn sort_furthest_first(edit influences: [Influence]) {
  claim is_permutation(influences, old influences)

  influences.sort_with((a, b) => a.furthest.compare(b.furthest) > 0)
}

// For the finding at each of these positions, the odds from all the others.
fn odds_without_each(
  sources: Sources,
  findings: [Finding],
  found: Odds,
  chosen: [Size],
) -> List<Odds> {
  proved require found.follows_from(sources, findings)
  proved require every at in chosen { at < findings.size }

  claim result.size == chosen.size
  claim every at, without in result { without.follows_from(sources, findings.without(chosen[at])) }

  var sums = List.filled(chosen.size, Sums(sources.size))
  for present in 0..combination.count(sources.size) {
    invariant every at, sum in sums { sum.covers(sources, findings.without(chosen[at]), present) }

    without_each = weights_without_each(sources, findings, found, chosen, present)
    for at, weight in without_each {
      invariant every other, sum in sums {
        sum.covers(
          sources,
          findings.without(chosen[other]),
          if other < at { present + 1 } else { present },
        )
      }

      spec before = sums[at]
      spec others = findings.without(chosen[at])
      sums[at].add(present, weight)
      proof adding_covers_one_more(before, sums[at], sources, others, present)
    }
  }

  sums.map(sum => odds.from_sums(sum) else panic("some of a possible set of results are possible"))
}

// For the finding at each of these positions, the prior times the others' likelihoods.
fn weights_without_each(
  sources: Sources,
  findings: [Finding],
  found: Odds,
  chosen: [Size],
  present: Combination,
) -> List<Nat> {
  proved require found.follows_from(sources, findings)
  proved require every at in chosen { at < findings.size }

  claim result.size == chosen.size
  claim every at, weight in result {
    weight.value() == weight_of(sources, findings.without(chosen[at]), present)
  }

  // If this combination can't give a finding, every weight that keeps that one is 0.
  weight = found.weight(sources, findings, present)
  misfit = if weight.is_zero() { findings.find_where(one => not one.allows(present)) } else { none }
  List.filled_by(chosen.size, kind => {
    at = chosen[kind]
    if misfit is some(other) and other != at {
      proof misfit_leaves_no_weight(sources, findings, other, at, present)
      return Nat.zero()
    }

    weights.weight_without_one(sources, findings, at, present, weight)
  })
}
