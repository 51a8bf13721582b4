// Swab results. They're counted up for each point, which is where their order is forgotten.
import unicode
import ./entries { Comment, Mistake }
import ./model { Point, find_point }

pub type Reading = positive | negative

// `point` is a position in the model's points.
pub data Swab { point: Size, reading: Reading }

pub data Tally { positives: Size = 0, negatives: Size = 0 }

// Reads a results file, which has a line such as "mixer: positive" for each swab.
pub fn parse(text: Str, points: [Point]) -> List<Swab> {
  // No entry is skipped unless it says "untested", and each swab is at a point that gets tallied.
  claim if succeeds {
    result.size == entries.parse(text)
      .count(line => line is :entry(entry) and entry.value.lower_ascii() != "untested")
  }

  claim if succeeds {
    every swab in result { swab.point < points.size }
  }

  var swabs = List<Swab>()
  for line in entries.parse(text) {
    if line is :comment(comment) { refuse_if_numbered(comment) }
    :entry(entry) = line else continue
    point = find_point(points, entry.subject)
      else fail entry.mistake("the model has no point named \"{entry.subject}\"")
    word = entry.value.lower_ascii()
    if word == "untested" { continue }
    reading = Reading.from_name(word)
      else fail entry.mistake("expected positive, negative or untested, but got \"{entry.value}\"")
    swabs.push(Swab { point, reading })
  }

  swabs
}

// A line such as "#3 mixer: positive" is likelier to be a result than a comment.
fn refuse_if_numbered(comment: Comment) {
  if comment.text.chars.first() is some(first) and unicode.is_digit(first) {
    fail Mistake {
      line_number: comment.line_number,
      message: "no point's name begins with #; a space after the # makes this a comment",
    }
  }
}

pub fn tally(swabs: [Swab], point: Size) -> Tally {
  claim result.positives == swabs.count_of(Swab { point, reading: :positive })
  claim result.negatives == swabs.count_of(Swab { point, reading: :negative })

  // No swab is dropped, even if it repeats another.
  claim result.positives + result.negatives == swabs.count(swab => swab.point == point)

  Tally {
    positives: swabs.count(swab => swab.point == point and swab.reading is :positive),
    negatives: swabs.count(swab => swab.point == point and swab.reading is :negative),
  }
}

pub proof fn tally_ignores_order(swabs: [Swab], reordered: [Swab], point: Size) {
  require is_permutation(swabs, reordered)

  claim tally(swabs, point) == tally(reordered, point)
}

pub fn Tally.is_untested(self) -> Bool { @positives == 0 and @negatives == 0 }

pub fn Tally.describe(self) -> Text {
  match (@positives, @negatives) {
    (0, 0) => "untested"
    (_, 0) => "{@positives} positive"
    (0, _) => "{@negatives} negative"
    else => "{@positives} positive, {@negatives} negative"
  }
}
