// Bayes' rule, summed exactly over every combination of sources.
//
// Combinations are visited one at a time. Their weights are kept for the other tables, but only as
// many as fit in a fixed space, so memory doesn't double with each source.
part proofs/fallible, proofs/negatives, proofs/off, proofs/untested

import big { Nat, power }
import ./chance { Chance }
import ./combination { Combination, SourceCount, SourceIndex, includes }
import ./evidence { Finding }
import ./formulas {
  all_ways, clean_ways, fit, fit_if_clean, fit_if_reached, fit_of_all, prior_of, source_weight,
  total_weight, weight_of,
}
import ./model { Model, Point, Route, Sources }
import ./sums { Sums }
import ./swabs { Swab, Tally }
import ./weights

// The chance of each source, in the model's order, and the total weight that they're shares of.
// `kept` has the weights of the first so many combinations, and may be empty.
pub type Odds { pub readonly total: Nat, pub readonly of_source: List<Chance>, kept: List<Nat> }
  claim every share in @of_source { share.whole == @total }

// Whether these are the odds that Bayes' rule gives for these sources and findings.
pub spec fn Odds.follows_from(self, sources: Sources, findings: [Finding]) -> Bool {
  all = 1 << sources.size
  @total.value() == total_weight(sources, findings, all)
    and @total.value() > 0
    and @of_source.size == sources.size
    and every source, share in @of_source {
      share.yes.value() == source_weight(sources, findings, all, source) and share.whole == @total
    }
    and every present, kept in @kept { kept.value() == weight_of(sources, findings, present) }
}

// A combination's weight, which is only worked out again if it wasn't kept.
pub fn Odds.weight(self, sources: Sources, findings: [Finding], present: Combination) -> Nat {
  proved require @follows_from(sources, findings)

  claim result.value() == weight_of(sources, findings, present)

  if present < @kept.size { @kept[present] } else { weights.weight(sources, findings, present) }
}

// The chance of some combinations, given their weight under the same findings.
pub fn Odds.share(self, part: Nat) -> Chance {
  claim result.yes == part and result.whole == @total

  Chance.of(part, @total) else panic("a part is within the total")
}

// The positions of the sources. Those that tie stay in the model's order.
pub fn Odds.likeliest_first(self) -> List<Int> {
  claim is_permutation(result, range_list(0, @of_source.size))
  claim result.size == @of_source.size and every source in result { 0 <= source < @of_source.size }
  claim every later in 0..result.size {
    every earlier in 0..later {
      @of_source[result[earlier]].exceeds(@of_source[result[later]])
        or (@of_source[result[earlier]].equals(@of_source[result[later]])
          and result[earlier] < result[later])
    }
  }

  var order = List.filled_by(@of_source.size, source => source)
  order.sort_with((a, b) => @of_source[a].yes.compare(@of_source[b].yes) > 0)
  order
}

// Returns none if nothing has any weight.
pub fn from_sums(sums: Sums) -> Odds? {
  claim (result is none) == (sums.total.value() == 0)
  claim if result is some(odds) {
    odds.total == sums.total
      and odds.kept.is_empty()
      and odds.of_source.size == sums.by_source().size
      and every source, share in odds.of_source {
        share.yes.value() == sums.by_source()[source] and share.whole == sums.total
      }
  }

  if sums.total.is_zero() { return none }
  of_source = sums.with_each_source()
    .map(sum => Chance.of(sum, sums.total) else panic("a part is within the total"))
  Odds { total: sums.total, of_source, kept: [] }
}

// This holds all of a dozen sources' weights after two years of daily swabs.
const room_for_weights = 128 << 20

fn bytes_to_keep(weight: Nat) -> Int { 64 + weight.bit_length() / 8 }

// Returns none if the results are impossible under the model.
pub fn weigh(sources: Sources, findings: [Finding]) -> Odds? {
  spec all = 1 << sources.size
  claim (result is none) == every present in 0..all { weight_of(sources, findings, present) == 0 }
  claim if result is some(odds) { odds.follows_from(sources, findings) }

  // With just one finding, a weight is as quick to work out again as to keep.
  var room = if findings.size > 1 { room_for_weights } else { 0 }
  var sums = Sums(sources.size), kept = List<Nat>()
  for present in 0..combination.count(sources.size) {
    invariant sums.covers(sources, findings, present)
    invariant room <= 0 or kept.size == present

    amount = weights.weight(sources, findings, present)
    sums.add(present, amount)
    if room > 0 {
      room -= bytes_to_keep(amount)
      kept.push(amount)
    }
  }

  Odds { ..try from_sums(sums), kept }
}
