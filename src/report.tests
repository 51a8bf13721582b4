// These tests read the tables back from the report's text, and compare them with the slow model's.
import random
import ./model_file
import ./plant { Case, Plant, chance_of }
import ./ratio { Ratio }

fn report_on(plant: Plant, top: RowCount) -> Report {
  model = model_file.parse(plant.model_text())
  results = swabs.parse(plant.results_text(), model.points)
  write(model, evidence.gather(model.points, results), Detail { top, has_fractions: true })
}

// The rows of the tables under a heading, with " | " between their cells. Only a table has two
// spaces inside a line.
fn rows_under(text: Str, title: Str) -> List<Text> {
  (_, section) = text.cut_text("\n\n{title}\n")
  var rows = List<Text>()
  for line in (section else "").lines() {
    if not line.is_empty() and not line.starts_with("  ") { break }
    cells = line.split_text("  ").map(cell => cell.trim()).filter(cell => not cell.is_empty())
    if cells.size > 1 { rows.push(cells.join(" | ")) }
  }

  rows
}

// The positions of the values. Those that tie stay in order.
fn largest_first(values: [Ratio]) -> List<Int> {
  var order = List.filled_by(values.size, at => at)
  order.sort_with((a, b) => values[a].exceeds(values[b]))
  order
}

fn rank_of(value: Ratio, values: [Ratio]) -> Int { 1 + values.count(other => other.exceeds(value)) }

fn check_sources(text: Str, plant: Plant, now: [Ratio]) {
  var rows: List<Text> = ["Rank | Source | Before | Now"], fractions = List<Text>()
  for at in largest_first(now) {
    before = plant.sources[at].prior
    rows.push("{rank_of(now[at], now)} | s{at} | {before.percent()} | {now[at].percent()}")
    fractions.push("s{at} | {now[at].fraction()}")
  }

  expect rows_under(text, "SOURCES") == rows
  expect rows_under(text, "EXACT FRACTIONS: SOURCES") == fractions
}

fn check_explanations(text: Str, plant: Plant, joint: [Case], top: Int) {
  all = chance_of(joint)
  possible = joint.filter(case => not case.chance.is_zero())
  chances = possible.map(case => case.chance.over(all))
  order = largest_first(chances)
  var rows: List<Text> = ["Rank | Chance | Sources present"], fractions = List<Text>()
  for at in order.first_items(top) {
    var names = possible[at].present.map(source => "s{source}").join(" + ")
    if names.is_empty() { names = "(none of the listed sources)" }
    rows.push("{rank_of(chances[at], chances)} | {chances[at].percent()} | {names}")
    fractions.push("{names} | {chances[at].fraction()}")
  }

  if order.size > top {
    rest = ratio.total(order[top..].map(at => chances[at]))
    noun = if order.size == top + 1 { "explanation" } else { "explanations" }
    rows.push("{rest.percent()} | ({(order.size - top).with_commas()} other {noun})")
  }

  expect rows_under(text, "WHOLE EXPLANATIONS") == rows
  expect rows_under(text, "EXACT FRACTIONS: WHOLE EXPLANATIONS") == fractions
  expect text.contains("false alarm")
    == (possible[order[0]].present.is_empty() and plant.taken.any(swab => swab.is_positive))
}

// Returns false if the results are impossible.
fn check_report(plant: Plant, top: RowCount) -> Bool {
  written = report_on(plant, top)
  cases = plant.cases()
  joint = plant.joint(cases, plant.taken)
  expect written.is_impossible == chance_of(joint).is_zero()
  if written.is_impossible { return false }

  now = plant.source_odds(joint)
  check_sources(written.text, plant, now)
  check_explanations(written.text, plant, joint, top)
  true
}

test "the report on a random plant matches the slow model" (seed: u64) {
  var rng = random.new(seed)
  plant = Plant.random(rng.next(), 1 + rng.below(6), 1 + rng.below(5))
  _ = check_report(plant, 1 + rng.below(9))
}

test "so does the report on a dozen sources" { expect check_report(Plant.random(1, 12, 3), 20) }
