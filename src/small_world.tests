// Generated cases of three sources and three points, and a slow model to check them against.
//
// The model calls none of the program. It lists every way that the sources and each of their routes
// could turn out, and multiplies the chances of all that happened, swab by swab.
import ./evidence { Finding }
import ./model { Model }
import ./model_file
import ./swabs

// Every chance is in quarters, so the model is exact in Ints, and 0, 1 and ties are common.
pub type Quarters = Int where 0 <= it <= 4
pub type Index = Int where 0 <= it <= 2
pub data Taken { point: Index, is_positive: Bool }
pub type FewSwabs = List<Taken> where it.size <= 6

pub data World {
  priors: [Quarters; 3],
  reach: [[Quarters; 3]; 3],  // by source, and then by point
  false_positive: [Quarters; 3],
  false_negative: [Quarters; 3],
  taken: FewSwabs,
}

pub fn World.model_text(self) -> Text {
  var text = "allergen: sesame\n"
  for point in 0..3 {
    text.add("test t{point}: false positive {@false_positive[point]}/4, ")
    text.add("false negative {@false_negative[point]}/4\npoint p{point}: t{point}\n")
  }

  for source in 0..3 {
    text.add("source s{source}: {@priors[source]}/4\n")
    for point, reach in @reach[source] {
      if reach > 0 { text.add("reaches p{point}: {reach}/4\n") }
    }
  }

  text
}

pub fn results_text(taken: [Taken]) -> Text {
  taken
    .map(swab => "p{swab.point}: {if swab.is_positive { "positive" } else { "negative" }}\n")
    .join("")
}

// The world as the program reads it.
pub fn World.model(self) -> Model { model_file.parse(@model_text()) }

pub fn World.findings(self) -> List<Finding> { evidence.tested_only(@every_point()) }

pub fn World.every_point(self) -> List<Finding> {
  points = @model().points
  evidence.gather(points, swabs.parse(results_text(@taken), points))
}

fn has_bit(bits: Int, position: Int) -> Bool { (bits & (1 << position)) != 0 }

fn quarters_for(happened: Bool, chance: Int) -> Int {
  if happened { chance } else { 4 - chance }
}

// For each of the eight combinations, the chance that it's present and gives these swabs, out of
// 4^(12 + swabs).
pub fn World.joint(self, taken: [Taken]) -> List<Int> {
  List.filled_by(8, present => {
    var sum = 0
    for open_routes in 0..512 { sum += @chance_of_story(present, open_routes, taken) }
    sum
  })
}

fn World.chance_of_story(self, present: Int, open_routes: Int, taken: [Taken]) -> Int {
  var product = 1, is_reached = [false; 3]
  for source in 0..3 {
    product *= quarters_for(has_bit(present, source), @priors[source])
    for point in 0..3 {
      is_open = has_bit(open_routes, 3 * source + point)
      product *= quarters_for(is_open, @reach[source][point])
      if is_open and has_bit(present, source) { is_reached[point] = true }
    }
  }

  for swab in taken {
    product *= if is_reached[swab.point] {
      quarters_for(not swab.is_positive, @false_negative[swab.point])
    } else {
      quarters_for(swab.is_positive, @false_positive[swab.point])
    }
  }

  product
}

pub fn weight_with(joint: [Int], source: Int) -> Int {
  var sum = 0
  for present, weight in joint {
    if has_bit(present, source) { sum += weight }
  }

  sum
}

pub fn fraction(part: Int, whole: Int) -> Text {
  common = part.gcd(whole)
  "{part / common}/{whole / common}"
}

// Each source's chance in lowest terms.
pub fn World.source_fractions(self, taken: [Taken]) -> List<Text> {
  joint = @joint(taken)
  List.filled_by(3, source => fraction(weight_with(joint, source), joint.sum()))
}
