// Generated cases of three sources, three points and two rounds or none, and a slow model to check
// them against.
//
// The model calls none of the program. It lists every way that the sources and each of their routes
// could turn out in each round, and multiplies the chances of all that happened, swab by swab.
import ./evidence { Finding }
import ./model { Model }
import ./model_file
import ./swabs

// Every chance is in quarters, so the model is exact in Ints, and 0, 1 and ties are common.
pub type Quarters = Int where 0 <= it <= 4
pub type Index = Int where 0 <= it <= 2
pub type Day = monday | tuesday
pub data Taken { point: Index, day: Day, is_positive: Bool }
pub type FewSwabs = List<Taken> where it.size <= 6

pub data World {
  priors: [Quarters; 3],
  reach: [[Quarters; 3]; 3],  // by source, and then by point
  false_positive: [Quarters; 3],
  false_negative: [Quarters; 3],
  is_off: [[Bool; 2]; 3],  // by source, and then by day
  has_rounds: Bool,        // if not, the days count for nothing
  taken: FewSwabs,
}

pub fn World.is_off_on(self, day: Day, source: Int) -> Bool {
  @has_rounds and @is_off[source][Int(day)]
}

pub fn World.model_text(self) -> Text {
  var text = "allergen: sesame\n"
  if @has_rounds { text.add("round: monday\nround: tuesday\n") }
  for point in 0..3 {
    text.add("test t{point}: false positive {@false_positive[point]}/4, ")
    text.add("false negative {@false_negative[point]}/4\npoint p{point}: t{point}\n")
  }

  for source in 0..3 {
    text.add("source s{source}: {@priors[source]}/4\n")
    for day in Day.all {
      if @is_off_on(day, source) { text.add("off in: {day.name}\n") }
    }

    for point, reach in @reach[source] {
      if reach > 0 { text.add("reaches p{point}: {reach}/4\n") }
    }
  }

  text
}

pub fn World.results_text(self, taken: [Taken]) -> Text {
  var text = ""
  for swab in taken {
    text.add("p{swab.point}: {if swab.is_positive { "positive" } else { "negative" }}")
    text.add(if @has_rounds { " in {swab.day.name}\n" } else { "\n" })
  }

  text
}

// What the report calls the place where a swab was taken.
pub fn World.label(self, swab: Taken) -> Text {
  if @has_rounds { "p{swab.point} ({swab.day.name})" } else { "p{swab.point}" }
}

// The world as the program reads it.
pub fn World.model(self) -> Model { model_file.parse(@model_text()) }

pub fn World.findings(self) -> List<Finding> { evidence.tested_only(@every_site()) }

pub fn World.every_site(self) -> List<Finding> {
  model = @model()
  evidence.gather(model, swabs.parse(@results_text(@taken), model))
}

fn has_bit(bits: Int, position: Int) -> Bool { (bits & (1 << position)) != 0 }

fn quarters_for(happened: Bool, chance: Int) -> Int {
  if happened { chance } else { 4 - chance }
}

// For each of the eight combinations, the chance that it's present and gives these swabs, out of
// 4^(3 + 9 * runs + swabs).
pub fn World.joint(self, taken: [Taken]) -> List<Int> {
  List.filled_by(8, present => {
    var product = 1
    for source in 0..3 {
      product *= quarters_for(has_bit(present, source), @priors[source])
    }

    if not @has_rounds { return product * @chance_of_run(present, taken) }
    for day in Day.all {
      running = [0, 1, 2].filter(source => has_bit(present, source) and not @is_off_on(day, source))
      product *= @chance_of_run(
        running.sum(source => 1 << source),
        taken.filter(swab => swab.day == day),
      )
    }

    product
  })
}

fn World.chance_of_run(self, present: Int, taken: [Taken]) -> Int {
  var sum = 0
  for open_routes in 0..512 { sum += @chance_of_story(present, open_routes, taken) }
  sum
}

fn World.chance_of_story(self, present: Int, open_routes: Int, taken: [Taken]) -> Int {
  var product = 1, is_reached = [false; 3]
  for source in 0..3 {
    for point in 0..3 {
      is_open = has_bit(open_routes, 3 * source + point)
      product *= quarters_for(is_open, @reach[source][point])
      if is_open and has_bit(present, source) { is_reached[point] = true }
    }
  }

  for swab in taken {
    product *= if is_reached[swab.point] {
      quarters_for(not swab.is_positive, @false_negative[swab.point])
    } else {
      quarters_for(swab.is_positive, @false_positive[swab.point])
    }
  }

  product
}

pub fn weight_with(joint: [Int], source: Int) -> Int {
  var sum = 0
  for present, weight in joint {
    if has_bit(present, source) { sum += weight }
  }

  sum
}

pub fn fraction(part: Int, whole: Int) -> Text {
  common = part.gcd(whole)
  "{part / common}/{whole / common}"
}

// Each source's chance in lowest terms.
pub fn World.source_fractions(self, taken: [Taken]) -> List<Text> {
  joint = @joint(taken)
  List.filled_by(3, source => fraction(weight_with(joint, source), joint.sum()))
}
