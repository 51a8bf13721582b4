// Bayes' rule, summed exactly over every combination of sources.
//
// Combinations are visited one at a time. Their weights are kept for the other tables, but only as
// many as fit in a fixed space, so memory doesn't double with each source.
part proofs/fallible, proofs/negatives, proofs/off, proofs/untested

import big { Nat, power }
import ./chance { Chance }
import ./combination { Combination, SourceCount, SourceIndex, includes }
import ./evidence { Finding }
import ./formulas {
  all_ways, clean_ways, fit, fit_if_clean, fit_if_reached, fit_of_all, prior_of, source_weight,
  total_weight, weight_of,
}
import ./model { Model, Point, Route, Sources }
import ./swabs { Swab, Tally }

pub fn prior_weight(sources: Sources, present: Combination) -> Nat {
  claim result.value() == prior_of(sources, sources.size, present)

  var product = Nat.from_u64(1)
  for at, source in sources {
    product = product.mul(if includes(present, at) { source.prior.yes } else { source.prior.no })
  }

  product
}

pub fn weight(sources: Sources, findings: [Finding], present: Combination) -> Nat {
  claim result.value() == weight_of(sources, findings, present)

  prior_weight(sources, present).mul(likelihood(findings, present))
}

// It multiplies half by half, since long numbers are quickest to multiply by others as long.
pub fn likelihood(findings: [Finding], present: Combination) -> Nat {
  claim result.value() == fit_of_all(findings, present)

  if findings.is_empty() { return Nat.from_u64(1) }
  if findings.size == 1 { return findings[0].likelihood(present) }
  half = findings.size / 2
  proof formulas.fits_multiply(findings[..half], findings[half..], present)
  likelihood(findings[..half], present).mul(likelihood(findings[half..], present))
}

// A combination's weight without the finding at this position, given its weight with them all.
pub fn weight_without_one(
  sources: Sources,
  findings: [Finding],
  at: Size,
  present: Combination,
  with_all: Nat,
) -> Nat {
  proved require at < findings.size and with_all.value() == weight_of(sources, findings, present)

  claim result.value() == weight_of(sources, findings.without(at), present)

  // Dividing is quicker than multiplying the others, unless they're few and long. It fails for 0.
  are_few_and_long = findings.size <= 4 and with_all.bit_length() > 2048
  if not are_few_and_long and with_all.div_rem(findings[at].likelihood(present)) is some(division) {
    proof formulas.one_fit_divides_out(sources, findings, at, present)
    return division.quotient
  }

  proof formulas.fits_multiply(findings[..at], findings[at + 1..], present)
  weight(sources, findings[..at], present).mul(likelihood(findings[at + 1..], present))
}

// Running totals of weights: over all combinations, and over those that include each source.
//
// Of a source's two totals, with it and without it, `resting` has the one that the latest weight
// wasn't added to. So it only changes when the source comes or goes, which for most is seldom.
pub type Sums { pub readonly total: Nat, latest: Combination, resting: List<Nat> }
  claim @resting.size <= combination.max_sources
  claim every sum in @resting { sum.value() <= @total.value() }

pub spec fn Sums.by_source(self) -> [Int] {
  range_list(0, @resting.size).map(source => {
    resting = @resting[source].value()
    if includes(@latest, source) { @total.value() - resting } else { resting }
  })
}

pub fn Sums.new(sources: SourceCount) -> Sums {
  claim result.total.value() == 0 and result.by_source().size == sources
  claim every sum in result.by_source() { sum == 0 }

  Sums { total: Nat.zero(), latest: 0, resting: List.filled(sources, Nat.zero()) }
}

pub fn Sums.add(edit self, present: Combination, amount: Nat) {
  claim @total.value() == (old @total).value() + amount.value()
  claim @by_source().size == (old self).by_source().size
  claim every source, sum in @by_source() {
    sum
      == (old self).by_source()[source] + if includes(present, source) { amount.value() } else { 0 }
  }

  @turn_to(present)
  @total = @total.add(amount)
}

fn Sums.turn_to(edit self, present: Combination) {
  claim @latest == present and @total == old @total and @resting.size == (old @resting).size
  claim every source, sum in @resting {
    spec before = (old @resting)[source].value()
    sum.value()
      == if includes(present, source) == includes(old @latest, source) {
        before
      } else {
        @total.value() - before
      }
  }

  for source in 0..@resting.size {
    if includes(present, source) != includes(@latest, source) {
      @resting[source] =
        @total.checked_sub(@resting[source]) else panic("a part is within the total")
    }
  }

  @latest = present
}

// Whether these are the sums over the first `count` combinations.
pub spec fn Sums.covers(self, sources: Sources, findings: [Finding], count: Combination) -> Bool {
  @total.value() == total_weight(sources, findings, count)
    and @by_source().size == sources.size
    and every source in 0..sources.size {
      @by_source()[source] == source_weight(sources, findings, count, source)
    }
}

pub proof fn adding_covers_one_more(
  before: Sums,
  after: Sums,
  sources: Sources,
  findings: [Finding],
  present: Combination,
) {
  require present < 1 << sources.size, before.covers(sources, findings, present)
  require after.total.value() == before.total.value() + weight_of(sources, findings, present)
  require after.by_source().size == before.by_source().size
  require every source in 0..sources.size {
    after.by_source()[source]
      == before.by_source()[source]
        + if includes(present, source) { weight_of(sources, findings, present) } else { 0 }
  }

  claim after.covers(sources, findings, present + 1)
}

// The chance of each source, in the model's order, and the total weight that they're shares of.
// `kept` has the weights of the first so many combinations, and may be empty.
pub type Odds { pub readonly total: Nat, pub readonly of_source: List<Chance>, kept: List<Nat> }
  claim every share in @of_source { share.whole == @total }

// Whether these are the odds that Bayes' rule gives for these sources and findings.
pub spec fn Odds.follows_from(self, sources: Sources, findings: [Finding]) -> Bool {
  all = 1 << sources.size
  @total.value() == total_weight(sources, findings, all)
    and @total.value() > 0
    and @of_source.size == sources.size
    and every source, share in @of_source {
      share.yes.value() == source_weight(sources, findings, all, source) and share.whole == @total
    }
    and every present, kept in @kept { kept.value() == weight_of(sources, findings, present) }
}

// A combination's weight, which is only worked out again if it wasn't kept.
pub fn Odds.weight(self, sources: Sources, findings: [Finding], present: Combination) -> Nat {
  proved require @follows_from(sources, findings)

  claim result.value() == weight_of(sources, findings, present)

  if present < @kept.size { @kept[present] } else { weight(sources, findings, present) }
}

// The chance of some combinations, given their weight under the same findings.
pub fn Odds.share(self, part: Nat) -> Chance {
  claim result.yes == part and result.whole == @total

  Chance.of(part, @total) else panic("a part is within the total")
}

// The positions of the sources. Those that tie stay in the model's order.
pub fn Odds.likeliest_first(self) -> List<Int> {
  claim is_permutation(result, range_list(0, @of_source.size))
  claim result.size == @of_source.size and every source in result { 0 <= source < @of_source.size }
  claim every later in 0..result.size {
    every earlier in 0..later {
      @of_source[result[earlier]].exceeds(@of_source[result[later]])
        or (@of_source[result[earlier]].equals(@of_source[result[later]])
          and result[earlier] < result[later])
    }
  }

  var order = List.filled_by(@of_source.size, source => source)
  order.sort_with((a, b) => @of_source[a].yes.compare(@of_source[b].yes) > 0)
  order
}

// Returns none if nothing has any weight.
pub fn Sums.odds(self) -> Odds? {
  claim (result is none) == (@total.value() == 0)
  claim if result is some(odds) {
    odds.total == @total
      and odds.kept.is_empty()
      and odds.of_source.size == @by_source().size
      and every source, share in odds.of_source {
        share.yes.value() == @by_source()[source] and share.whole == @total
      }
  }

  if @total.is_zero() { return none }

  // Where no source is present, each one's resting total is the one with it.
  var settled = copy self
  settled.turn_to(0)
  of_source =
    settled.resting.map(sum => Chance.of(sum, @total) else panic("a part is within the total"))
  Odds { total: @total, of_source, kept: [] }
}

// This holds all of a dozen sources' weights after two years of daily swabs.
const room_for_weights = 128 << 20

fn bytes_to_keep(weight: Nat) -> Int { 64 + weight.bit_length() / 8 }

// Returns none if the results are impossible under the model.
pub fn weigh(sources: Sources, findings: [Finding]) -> Odds? {
  spec all = 1 << sources.size
  claim (result is none) == every present in 0..all { weight_of(sources, findings, present) == 0 }
  claim if result is some(odds) { odds.follows_from(sources, findings) }

  // With just one finding, a weight is as quick to work out again as to keep.
  var room = if findings.size > 1 { room_for_weights } else { 0 }
  var sums = Sums(sources.size), kept = List<Nat>()
  for present in 0..combination.count(sources.size) {
    invariant sums.covers(sources, findings, present)
    invariant room <= 0 or kept.size == present

    amount = weight(sources, findings, present)
    sums.add(present, amount)
    if room > 0 {
      room -= bytes_to_keep(amount)
      kept.push(amount)
    }
  }

  Odds { ..try sums.odds(), kept }
}
