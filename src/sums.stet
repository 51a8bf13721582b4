// Running totals of weights: over all combinations, and over those that include each source.
import big { Nat }
import ./combination { Combination, SourceCount, includes }
import ./evidence { Finding }
import ./formulas { source_weight, total_weight, weight_of }
import ./model { Sources }

// Of a source's two totals, with it and without it, `resting` has the one that the latest weight
// wasn't added to. So it only changes when the source comes or goes, which for most is seldom.
pub type Sums { pub readonly total: Nat, latest: Combination, resting: List<Nat> }
  claim @resting.size <= combination.max_sources
  claim every sum in @resting { sum.value() <= @total.value() }

pub spec fn Sums.by_source(self) -> [Int] {
  range_list(0, @resting.size).map(source => {
    resting = @resting[source].value()
    if includes(@latest, source) { @total.value() - resting } else { resting }
  })
}

pub fn Sums.new(sources: SourceCount) -> Sums {
  claim result.total.value() == 0 and result.by_source().size == sources
  claim every sum in result.by_source() { sum == 0 }

  Sums { total: Nat.zero(), latest: 0, resting: List.filled(sources, Nat.zero()) }
}

pub fn Sums.add(edit self, present: Combination, amount: Nat) {
  claim @total.value() == (old @total).value() + amount.value()
  claim @by_source().size == (old self).by_source().size
  claim every source, sum in @by_source() {
    sum
      == (old self).by_source()[source] + if includes(present, source) { amount.value() } else { 0 }
  }

  @turn_to(present)
  @total = @total.add(amount)
}

fn Sums.turn_to(edit self, present: Combination) {
  claim @latest == present and @total == old @total and @resting.size == (old @resting).size
  claim every source, sum in @resting {
    spec before = (old @resting)[source].value()
    sum.value()
      == if includes(present, source) == includes(old @latest, source) {
        before
      } else {
        @total.value() - before
      }
  }

  for source in 0..@resting.size {
    if includes(present, source) != includes(@latest, source) {
      @resting[source] =
        @total.checked_sub(@resting[source]) else panic("a part is within the total")
    }
  }

  @latest = present
}

// For each source, the total over the combinations that include it.
pub fn Sums.with_each_source(self) -> List<Nat> {
  claim result.size == @by_source().size
  claim every source, sum in result { sum.value() == @by_source()[source] }

  // Where no source is present, each one's resting total is the one with it.
  var settled = copy self
  settled.turn_to(0)
  settled.resting
}

// Whether these are the sums over the first `count` combinations.
pub spec fn Sums.covers(self, sources: Sources, findings: [Finding], count: Combination) -> Bool {
  @total.value() == total_weight(sources, findings, count)
    and @by_source().size == sources.size
    and every source in 0..sources.size {
      @by_source()[source] == source_weight(sources, findings, count, source)
    }
}

pub proof fn adding_covers_one_more(
  before: Sums,
  after: Sums,
  sources: Sources,
  findings: [Finding],
  present: Combination,
) {
  require present < 1 << sources.size, before.covers(sources, findings, present)
  require after.total.value() == before.total.value() + weight_of(sources, findings, present)
  require after.by_source().size == before.by_source().size
  require every source in 0..sources.size {
    after.by_source()[source]
      == before.by_source()[source]
        + if includes(present, source) { weight_of(sources, findings, present) } else { 0 }
  }

  claim after.covers(sources, findings, present + 1)
}
