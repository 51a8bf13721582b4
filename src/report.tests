// These tests read the tables back from the report's text, and compare them with the slow model's.
import random { Rng }
import ./model_file
import ./plant { Case, Place, Plant, Spot, Suspect, Taken, chance_of, doubt }
import ./ratio { Ratio }

fn report_on(plant: Plant, top: RowCount, as_of: Size? = none) -> Report {
  model = model_file.parse(plant.model_text())
  results = swabs.parse(plant.results_text(), model)
  write(model, evidence.gather(model, results), as_of, Detail { top, has_fractions: true })
}

// The rows of the tables under a heading, with " | " between their cells. Only a table has two
// spaces inside a line.
fn rows_under(text: Str, title: Str) -> List<Text> {
  (_, section) = text.cut_text("\n\n{title}\n")
  var rows = List<Text>()
  for line in (section else "").lines() {
    if not line.is_empty() and not line.starts_with("  ") { break }
    cells = line.split_text("  ").map(cell => cell.trim()).filter(cell => not cell.is_empty())
    if cells.size > 1 { rows.push(cells.join(" | ")) }
  }

  rows
}

// The positions of the values. Those that tie stay in order.
fn largest_first(values: [Ratio]) -> List<Int> {
  var order = List.filled_by(values.size, at => at)
  order.sort_with((a, b) => values[a].exceeds(values[b]))
  order
}

fn rank_of(value: Ratio, values: [Ratio]) -> Int { 1 + values.count(other => other.exceeds(value)) }

fn check_sources(text: Str, plant: Plant, cases: [Case], now: [Ratio]) {
  var rounds = Set.of(plant.taken.map(swab => swab.place.round)).keys().sorted()
  _ = rounds.pop()
  earlier = rounds.map(round => {
    plant.source_odds(plant.joint(cases, plant.taken.filter(swab => swab.place.round <= round)))
  })

  titles = rounds.map(round => "After r{round} | ").join("")
  var rows: List<Text> = ["Rank | Source | Before | {titles}Now"], fractions = List<Text>()
  for at in largest_first(now) {
    before = plant.sources[at].prior
    after = earlier.map(then => "{then[at].percent()} | ").join("")
    rows.push("{rank_of(now[at], now)} | s{at} | {before.percent()} | {after}{now[at].percent()}")
    fractions.push("s{at} | {now[at].fraction()}")
  }

  expect rows_under(text, "SOURCES") == rows
  expect rows_under(text, "EXACT FRACTIONS: SOURCES") == fractions
}

fn check_explanations(text: Str, plant: Plant, joint: [Case], top: Int) {
  all = chance_of(joint)
  possible = joint.filter(case => not case.chance.is_zero())
  chances = possible.map(case => case.chance.over(all))
  order = largest_first(chances)
  var rows: List<Text> = ["Rank | Chance | Sources present"], fractions = List<Text>()
  for at in order.first_items(top) {
    var names = possible[at].present.map(source => "s{source}").join(" + ")
    if names.is_empty() { names = "(none of the listed sources)" }
    rows.push("{rank_of(chances[at], chances)} | {chances[at].percent()} | {names}")
    fractions.push("{names} | {chances[at].fraction()}")
  }

  if order.size > top {
    rest = ratio.total(order[top..].map(at => chances[at]))
    noun = if order.size == top + 1 { "explanation" } else { "explanations" }
    last = chances[order[top - 1]]
    tied = order[top..].count(at => chances[at] == last)
    tie = if tied == 0 {
      ""
    } else {
      ", {tied.with_commas()} tied with rank {rank_of(last, chances)}"
    }

    rows.push("{rest.percent()} | ({(order.size - top).with_commas()} other {noun}{tie})")
  }

  // No positive is written off in silence, where the first explanation can't have caused it.
  written_off = swabbed_places(plant).filter(place => {
    plant.taken.has(Taken { place, is_positive: true })
      and possible[order[0]].clean[place] == Ratio(1, 1)
  })

  expect text.contains("false alarm") == not written_off.is_empty()
  rows.append(written_off.map(place => row_for(plant, place)))

  expect rows_under(text, "WHOLE EXPLANATIONS") == rows
  expect rows_under(text, "EXACT FRACTIONS: WHOLE EXPLANATIONS") == fractions
}

fn counted(taken: [Taken]) -> Text {
  var counts = List<Text>()
  for reading in ["positive", "negative"] {
    count = taken.count(swab => swab.reading() == reading)
    if count > 0 { counts.push("{count} {reading}") }
  }

  if counts.is_empty() { "untested" } else { counts.join(", ") }
}

fn results_at(plant: Plant, place: Place) -> Text {
  counted(plant.taken.filter(swab => swab.place == place))
}

fn row_for(plant: Plant, place: Place) -> Text {
  "{plant.label(place)} | {results_at(plant, place)}"
}

fn swabbed_points(plant: Plant) -> List<Int> {
  Set.of(plant.taken.map(swab => swab.place.point)).keys().sorted()
}

fn swabbed_places(plant: Plant) -> List<Place> {
  plant.places().filter(place => plant.taken.any(swab => swab.place == place))
}

fn shift(before: Ratio, after: Ratio) -> Text { "{before.percent()} -> {after.percent()}" }

fn check_moves(text: Str, plant: Plant, cases: [Case], now: [Ratio], top: Int) {
  var rows = List<Text>(), furthest = List<Ratio>()
  for place in swabbed_places(plant) {
    alone = plant.source_odds(plant.joint(cases, plant.taken.filter(swab => swab.place == place)))
    without = plant.source_odds(plant.joint(cases, plant.taken.filter(swab => swab.place != place)))
    lengths = List.filled_by(now.size, at => {
      if_first = plant.sources[at].prior.distance(alone[at])
      if_last = without[at].distance(now[at])
      if if_first.exceeds(if_last) { if_first } else { if_last }
    })

    at = largest_first(lengths)[0]
    moved = if lengths[at].is_zero() {
      "(none moved)"
    } else {
      "s{at} | {shift(plant.sources[at].prior, alone[at])} | {shift(without[at], now[at])}"
    }

    rows.push("{row_for(plant, place)} | {moved}")
    furthest.push(lengths[at])
  }

  var expected = largest_first(furthest).first_items(top).map(at => rows[at])
  if not expected.is_empty() {
    expected.insert(0, "Point | Results | Source | If first | If last")
  }

  expect rows_under(text, "RESULTS THAT MOVED THE ODDS MOST") == expected
}

// How much doubt one more swab at a point is expected to remove, and the rows for its readings.
data Prospect { bits: F64, rows: List<Text> }

fn prospect(plant: Plant, cases: [Case], place: Place) -> Prospect {
  joint = plant.joint(cases, plant.taken)
  now = plant.source_odds(joint)
  var found = Prospect { bits: doubt(joint), rows: ["If it reads | Chance | Source moved most"] }
  for swab in [Taken { place, is_positive: true }, Taken { place, is_positive: false }] {
    then = plant.joint(cases, plant.taken + [swab])
    likelihood = chance_of(then).over(chance_of(joint))
    if likelihood.is_zero() { continue }
    found.bits -= likelihood.to_float() * doubt(then)
    after = plant.source_odds(then)
    at = largest_first(List.filled_by(now.size, source => now[source].distance(after[source])))[0]
    found.rows.push(
      "{swab.reading()} | {likelihood.percent()} | s{at}, {shift(now[at], after[at])}"
    )
  }

  found
}

// The program rounds to a billionth of a bit, and floats add a little noise.
const rounding = 0.501e-9

fn check_next_swab(text: Str, plant: Plant, cases: [Case], top: Int) {
  places = plant.places().filter(place => place.round == plant.runs() - 1)
  prospects = places.map(place => prospect(plant, cases, place))
  var left =
    List.filled_by(prospects.size, point => point).filter(point => prospects[point].bits > 0.5e-9)
  title =
    text.lines().first_where(line => line.starts_with("NEXT SWAB: ")) else panic("it's missing")
  expect (title == "NEXT SWAB: no recommendation") == left.is_empty()
  if left.is_empty() { return }

  rows = rows_under(text, title)
  header = rows.find("Bits | Point | Test | So far") else panic("it's missing")
  expect rows.size - header - 1 == min(top, left.size)
  for place, row in rows[header + 1..] {
    (shown, rest) = row.cut_text(" | ")
    point = left.first_where(
      at => rest == "{plant.label(places[at])} | t{at} | {results_at(plant, places[at])}"
    ) else panic("this row is for no point that's left: {row}")
    worth = prospects[point].bits
    expect left.all(other => prospects[other].bits < worth + 2.0 * rounding)
    expect (shown == "<0.001") == (worth < 0.001 - rounding)
    if shown != "<0.001" {
      expect ((shown.to_float() else -1.0) - worth).abs() < 0.0005 + rounding
    }

    if place == 0 {
      expect title == "NEXT SWAB: {plant.label(places[point])}"
        and rows[..header] == prospects[point].rows
    }

    left.retain(other => other != point)
  }
}

fn can_give(plant: Plant, cases: [Case], places: [Place]) -> Bool {
  not chance_of(plant.joint(cases, plant.taken.filter(swab => places.has(swab.place)))).is_zero()
}

fn check_conflict(text: Str, plant: Plant, cases: [Case]) {
  rows = rows_under(text, "IMPOSSIBLE UNDER THIS MODEL")
  named = swabbed_places(plant).filter(place => rows.has(row_for(plant, place)))
  expect named.size == rows.size and not can_give(plant, cases, named)
  expect named.all(spared => can_give(plant, cases, named.filter(place => place != spared)))

  // Where several sets would do, each place is dropped if it can be, starting with the last.
  var kept = swabbed_places(plant)
  for spared in reverse swabbed_places(plant) {
    others = kept.filter(place => place != spared)
    if not can_give(plant, cases, others) { kept = others }
  }

  expect rows == kept.map(place => row_for(plant, place))
  expect not ["Rank", "NEXT SWAB", "->", "/"].any(sign => text.contains(sign))
}

fn check_positives(text: Str, plant: Plant) {
  rows = swabbed_places(plant)
    .filter(place => plant.taken.any(swab => swab.place.point == place.point and swab.is_positive))
    .map(place => row_for(plant, place))
  expect rows_under(text, "POSITIVE SWABS") == rows
  expect text.lines().find("POSITIVE SWABS") == if rows.is_empty() { none } else { 3 }
}

fn check_rounds(text: Str, plant: Plant) {
  var rows = List.filled_by(plant.rounds, round => {
    off = List
      .filled_by(plant.sources.size, at => at)
      .filter(at => plant.sources[at].off.has(round))
    names = if off.is_empty() { "(none)" } else { off.map(at => "s{at}").join(" + ") }
    "r{round} | {counted(plant.taken.filter(swab => swab.place.round == round))} | {names}"
  })

  if not rows.is_empty() { rows.insert(0, "Round | Results | Sources off") }
  expect rows_under(text, "ROUNDS") == rows

  headings = text.lines()[2..].filter(line => not line.is_empty() and not line.starts_with(" "))
  position = if plant.taken.any(swab => swab.is_positive) { 1 } else { 0 }
  expect headings.find("ROUNDS") == if plant.rounds == 0 { none } else { position }
}

// These are the parts that every report has.
fn check_frame(text: Str, plant: Plant) {
  positives = plant.taken.count(swab => swab.is_positive)
  counts = "{positives} positive and {plant.taken.size - positives} negative"
  expect text.contains(
    "\nSwabs: {counts}, at {swabbed_points(plant).size} of {plant.points.size} point"
  )

  guesses = List.filled_by(plant.points.size, at => at).filter(at => {
    not Ratio(1, 1).exceeds(plant.points[at].false_positive.plus(plant.points[at].false_negative))
  })

  warning = "\nCHECK THE ERROR RATES OF: {guesses.map(at => "t{at}").join(", ")}\n"
  expect if guesses.is_empty() { not text.contains("CHECK") } else { text.contains(warning) }

  body = text.strip_suffix(
    "No swab result, and nothing in this report, clears any product for release.\n"
  ) else panic("the caution is missing")
  expect not ["safe", "free", "clear", "clean", "release", "product"].any(
    word => body.lower_ascii().contains(word)
  )
}

// Returns false if the results are impossible.
fn check_report(plant: Plant, top: RowCount) -> Bool {
  written = report_on(plant, top)
  cases = plant.cases()
  joint = plant.joint(cases, plant.taken)
  check_frame(written.text, plant)
  check_positives(written.text, plant)
  check_rounds(written.text, plant)
  expect written.is_impossible == chance_of(joint).is_zero()
  if written.is_impossible {
    check_conflict(written.text, plant, cases)
    return false
  }

  now = plant.source_odds(joint)
  check_sources(written.text, plant, cases, now)
  check_explanations(written.text, plant, joint, top)
  check_moves(written.text, plant, cases, now, top)
  check_next_swab(written.text, plant, cases, top)
  true
}

fn positive_points(plant: Plant) -> List<Text> {
  swabbed_points(plant)
    .filter(point => plant.taken.any(swab => swab.place.point == point and swab.is_positive))
    .map(point => "p{point}")
}

fn with_note(written: Report, note: Str) -> Text {
  lines = written.text.lines().map(line => "{line}\n")
  "{lines[..2].join("")}{note}\n{lines[2..].join("")}"
}

// If only the later swabs are impossible, the report is the one for the whole files.
fn check_as_of(plant: Plant, last: Size, top: RowCount) {
  cut = plant.cut_after(last)
  is_possible = check_report(cut, top)
  if is_possible and not check_report(plant, top) {
    expect report_on(plant, top, as_of: last) == Report {
      text: with_note(
        report_on(plant, top),
        "As of r{last}: not ranked, since later swabs make the results impossible",
      ),
      is_impossible: true,
    }

    return
  }

  later = plant.taken.size - cut.taken.size
  var note = "As of r{last}: {later} later swab{if later == 1 { "" } else { "s" }} not weighed"
  unlisted = positive_points(plant).filter(name => not positive_points(cut).has(name))
  if not unlisted.is_empty() {
    note.add("\nPositive only in later rounds: {unlisted.join(", ")}")
  }

  expect report_on(plant, top, as_of: last)
    == Report { text: with_note(report_on(cut, top), note), is_impossible: not is_possible }
}

// The kinds of report on a random plant, and how many seeds of each are always tried.
table Drawing   | fixed_seeds: Int {
  one_run       | 300
  in_rounds     | 300
  swabbed_daily | 200
  as_of_a_round | 300
}

fn Drawing.check(self, seed: u64) {
  var rng = random.new(seed)
  match self {
    :one_run => {
      plant = draw_plant(edit rng, most_sources: 6, most_points: 5)
      _ = check_report(plant, 1 + rng.below(9))
    }
    :in_rounds => {
      plant = draw_plant_in_rounds(edit rng)
      _ = check_report(plant, 1 + rng.below(9))
    }
    :swabbed_daily => {
      plant = draw_plant(edit rng, most_sources: 3, most_points: 3)
      _ = check_report(plant.swabbed_daily(rng.next(), 2 + rng.below(5)), 1 + rng.below(18))
    }
    :as_of_a_round => {
      plant = draw_plant_in_rounds(edit rng)
      check_as_of(plant, rng.below(plant.rounds), 1 + rng.below(9))
    }
  }
}

fn draw_plant(edit rng: Rng, most_sources: Int, most_points: Int) -> Plant {
  Plant.random(rng.next(), 1 + rng.below(most_sources), 1 + rng.below(most_points))
}

fn draw_plant_in_rounds(edit rng: Rng) -> Plant {
  draw_plant(edit rng, most_sources: 4, most_points: 5).in_rounds(rng.next(), 1 + rng.below(5))
}

// Each kind has a test of its own, since the time for generated seeds is set for each test.
test "a report with no rounds matches the slow model" (seed: u64) { Drawing.one_run.check(seed) }

test "a report with rounds matches the slow model" (seed: u64) { Drawing.in_rounds.check(seed) }

test "a report on daily swabs matches the slow model" (seed: u64) {
  Drawing.swabbed_daily.check(seed)
}

test "a report as of a round is the slow model's for files cut there, with a note" (seed: u64) {
  Drawing.as_of_a_round.check(seed)
}

// A quick run tries too few seeds to meet a tie, or a table that's longer than --top.
test "each kind of report matches the slow model on its first few hundred plants" {
  set_time_limit(120s)
  drawing = each(Drawing.all)
  for seed in 0..drawing.fixed_seeds { drawing.check(u64(seed)) }
}

// These seeds give plants with a swab at every point.
test "a report on a dozen sources matches the slow model, whether or not it's impossible" {
  set_time_limit(120s)
  (seed, is_possible) = each((4, true), (5, true), (3, false))
  plant = Plant.random(u64(seed), 12, 4)
  expect swabbed_points(plant).size == 4
  expect check_report(plant, 20) == is_possible
}

test "a tie is reported wherever --top cuts it" {
  // Five twins tie in groups of 1, 5, 10, 10, 5 and 1, which are met in no order of likelihood.
  twin = Suspect { prior: Ratio(each(1, 2, 3), 4), reach: [Ratio(1, 2)] }
  plant = Plant { ..Plant.random(0, 0, 1), sources: List.filled(5, twin), taken: [] }
  expect check_report(plant, each(1..=33))
}

test "the count of a large tie has commas" {
  twin = Suspect { prior: Ratio(1, 2), reach: [Ratio(0, 1)] }
  plant = Plant { ..Plant.random(0, 0, 1), sources: List.filled(10, twin), taken: [] }
  expect report_on(plant, 2).text.contains("(1,022 other explanations, 1,022 tied with rank 1)\n")
}

test "the tables of a plant with many points are as long as --top allows" {
  set_time_limit(120s)
  spot = Spot { false_positive: Ratio(1, 10), false_negative: Ratio(1, 5) }
  suspect = Suspect { prior: Ratio(1, 3), reach: List.filled_by(40, at => Ratio(at + 1, 50)) }
  plant = Plant {
    sources: [suspect],
    points: List.filled(40, spot),
    taken: List.filled_by(40, point => Taken {
      place: Place { point },
      is_positive: point % 2 == 0,
    }),
  }

  expect check_report(plant, each(7, 39, 40, 41))
}

test "hundreds of repeats at a few points match the slow model" {
  spot = Spot { false_positive: Ratio(49, 100), false_negative: Ratio(48, 97) }
  suspect = Suspect { prior: Ratio(1, 3), reach: [Ratio(1, 2), Ratio(4, 5), Ratio(1, 9)] }
  plant = Plant {
    sources: [suspect, Suspect { ..suspect, reach: suspect.reach.reversed() }],
    points: List.filled(3, spot),
    taken: List.filled_by(300, at => Taken {
      place: Place { point: at % 3 },
      is_positive: at % 7 < 4,
    }),
  }

  expect check_report(plant, 3)
}

test "a plant with many rounds has a row and a column for each, whatever --top is" {
  set_time_limit(120s)
  spot = Spot { false_positive: Ratio(1, 10), false_negative: Ratio(1, 5) }
  suspect = Suspect { prior: Ratio(1, 3), reach: [Ratio(1, 2)], off: [3, 39] }
  plant = Plant {
    sources: [suspect, Suspect { ..suspect, off: [4] }],
    points: [spot],
    rounds: 40,
    taken: List.filled_by(40, round => Taken {
      place: Place { point: 0, round },
      is_positive: round % 3 == 0,
    }),
  }

  expect check_report(plant, 1)
}
