// Random plants of any size and with any chances, and a slow model to check their reports against.
//
// The model calls none of the program. It works in real probabilities, swab by swab, where the
// program has weights and tallies. Unlike small_world's, it doesn't list each route's two cases,
// which is what lets it reach a dozen sources.
import random { Rng }
import ./ratio { Ratio, total }

// `reach` has a chance for each point, and `off` lists rounds.
pub data Suspect { prior: Ratio, reach: List<Ratio>, off: List<Int> = [] }
pub data Spot { false_positive: Ratio, false_negative: Ratio }
pub data Place { point: Int, round: Int = 0 }
pub data Taken { place: Place, is_positive: Bool }
pub data Plant { sources: List<Suspect>, points: List<Spot>, rounds: Int = 0, taken: List<Taken> }

// The ends of the range, and chances that round to them, are far commoner here than in real models.
fn any_chance(edit rng: Rng) -> Ratio {
  whole = 2 + rng.below(999)
  match rng.below(16) {
    0 => Ratio(0, 1)
    1 => Ratio(1, 1)
    2 => Ratio(1, 2)
    3 => Ratio(1, 1_000_003)
    4 => Ratio(1_000_002, 1_000_003)
    else => Ratio(1 + rng.below(whole - 1), whole)
  }
}

// A test that's never wrong can make results impossible.
fn any_error_rate(edit rng: Rng) -> Ratio {
  if rng.below(4) == 0 { Ratio(0, 1) } else { any_chance(edit rng) }
}

pub fn Plant.random(seed: u64, source_count: Int, point_count: Int) -> Plant {
  var rng = random.new(seed), plant = Plant { sources: [], points: [], taken: [] }
  for _ in 0..point_count {
    false_positive = any_error_rate(edit rng)
    plant.points.push(Spot { false_positive, false_negative: any_error_rate(edit rng) })
  }

  for at in 0..source_count {
    var source = Suspect { prior: any_chance(edit rng), reach: [] }
    for _ in 0..point_count {
      source.reach.push(if rng.below(3) == 0 { Ratio(0, 1) } else { any_chance(edit rng) })
    }

    // A twin makes exact ties.
    if at > 0 and rng.below(5) == 0 { source = plant.sources[rng.below(at)] }
    plant.sources.push(source)
  }

  for _ in 0..rng.below(2 * point_count + 2) {
    plant.taken.push(Taken {
      place: Place { point: rng.below(point_count) },
      is_positive: rng.below(2) == 0,
    })
  }

  plant
}

// The same plant, with its swabs spread over some rounds, and sources off in some of those.
pub fn Plant.in_rounds(self, seed: u64, rounds: Int) -> Plant {
  var rng = random.new(seed), plant = Plant { ..self, rounds }
  for edit swab in plant.taken { swab.place.round = rng.below(rounds) }
  for edit source in plant.sources {
    for round in 0..rounds {
      if rng.below(3) == 0 { source.off.push(round) }
    }
  }

  plant
}

// The same plant, with each point swabbed once in each of these rounds, so that results recur.
pub fn Plant.swabbed_daily(self, seed: u64, rounds: Int) -> Plant {
  var rng = random.new(seed), plant = @in_rounds(rng.next(), rounds)
  plant.taken = plant.places().map(place => Taken { place, is_positive: rng.below(4) == 0 })
  plant
}

// The plant as if its files had been cut by hand, to leave out the rounds after this one.
pub fn Plant.cut_after(self, last: Int) -> Plant {
  Plant {
    sources: @sources.map(source => Suspect {
      ..source,
      off: source.off.filter(round => round <= last),
    }),
    points: @points,
    rounds: last + 1,
    taken: @taken.filter(swab => swab.place.round <= last),
  }
}

// A plant with no rounds is run once.
pub fn Plant.runs(self) -> Int { max(@rounds, 1) }

// By point, and then by round.
pub fn Plant.places(self) -> List<Place> {
  var places = List<Place>()
  for point in 0..@points.size {
    for round in 0..@runs() { places.push(Place { point, round }) }
  }

  places
}

pub fn Plant.label(self, place: Place) -> Text {
  if @rounds == 0 { "p{place.point}" } else { "p{place.point} (r{place.round})" }
}

pub fn Plant.model_text(self) -> Text {
  var text = "allergen: sesame\n"
  for round in 0..@rounds { text.add("round: r{round}\n") }
  for at, point in @points {
    text.add("test t{at}: false positive {point.false_positive.fraction()}, ")
    text.add("false negative {point.false_negative.fraction()}\npoint p{at}: t{at}\n")
  }

  for at, source in @sources {
    text.add("source s{at}: {source.prior.fraction()}\n")
    for round in source.off { text.add("off in: r{round}\n") }
    for point, reach in source.reach {
      if not reach.is_zero() { text.add("reaches p{point}: {reach.fraction()}\n") }
    }
  }

  text
}

pub fn Taken.reading(self) -> Text {
  if @is_positive { "positive" } else { "negative" }
}

pub fn Plant.results_text(self) -> Text {
  var text = ""
  for swab in @taken {
    text.add("p{swab.place.point}: {swab.reading()}")
    text.add(if @rounds == 0 { "\n" } else { " in r{swab.place.round}\n" })
  }

  text
}

// A set of sources, with its chance, and the chance that it leaves each place clean.
pub data Case { present: List<Int>, chance: Ratio, clean: Map<Place, Ratio> }

fn Suspect.misses(self, place: Place) -> Ratio {
  if @off.has(place.round) { Ratio(1, 1) } else { @reach[place.point].complement() }
}

// Every set of sources before any swab, in the order in which the report lists those that tie.
pub fn Plant.cases(self) -> List<Case> {
  nothing = Case {
    present: [],
    chance: Ratio(1, 1),
    clean: Map.of(@places(), place => (place, Ratio(1, 1))),
  }

  var cases: List<Case> = [nothing]
  for at, source in @sources {
    absent =
      cases.map(case => Case { ..case, chance: case.chance.times(source.prior.complement()) })
    present = cases.map(case => Case {
      present: case.present + [at],
      chance: case.chance.times(source.prior),
      clean: Map.of(@places(), place => (place, case.clean[place].times(source.misses(place)))),
    })

    cases = absent + present
  }

  cases
}

// Each case's chance becomes that of its being so and giving these swabs.
pub fn Plant.joint(self, cases: [Case], taken: [Taken]) -> List<Case> {
  var joint = copy cases
  for place in @places() {
    point = @points[place.point]
    var if_reached = Ratio(1, 1), if_clean = Ratio(1, 1)
    for swab in taken.filter(each_one => each_one.place == place) {
      if_reached = if_reached.times(chance_that(not swab.is_positive, point.false_negative))
      if_clean = if_clean.times(chance_that(swab.is_positive, point.false_positive))
    }

    for edit case in joint {
      clean = case.clean[place]
      case.chance =
        case.chance.times(clean.times(if_clean).plus(clean.complement().times(if_reached)))
    }
  }

  joint
}

fn chance_that(is_wrong: Bool, error_rate: Ratio) -> Ratio {
  if is_wrong { error_rate } else { error_rate.complement() }
}

pub fn chance_of(cases: [Case]) -> Ratio { total(cases.map(case => case.chance)) }

pub fn Plant.source_odds(self, joint: [Case]) -> List<Ratio> {
  all = chance_of(joint)
  List.filled_by(
    @sources.size,
    at => chance_of(joint.filter(case => case.present.has(at))).over(all),
  )
}

// The bits of doubt about which case is so.
pub fn doubt(joint: [Case]) -> F64 {
  all = chance_of(joint)
  var bits = 0.0
  for case in joint {
    share = if case.chance.is_zero() { 0.0 } else { case.chance.over(all).to_float() }
    if share > 0.0 { bits -= share * share.log2() }
  }

  bits
}
