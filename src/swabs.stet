// Swab results. They're counted up for each site, which is where their order is forgotten.
import unicode
import ./entries { Comment, Entry, Line, Mistake }
import ./model { Model, Site }
import ./names { Names }

pub type Reading = positive | negative

pub data Swab { site: Site, reading: Reading }

pub data Tally { positives: Size = 0, negatives: Size = 0 }

spec fn is_swab(line: Line) -> Bool {
  line is :entry(entry) and entry.value.lower_ascii().cut_text(" in ").0 != "untested"
}

// Reads a results file, which has a line such as "mixer: positive in Monday" for each swab.
pub fn parse(text: Str, model: Model) -> List<Swab> {
  // No entry is skipped unless it says "untested", and each swab is at a site that gets tallied.
  claim if succeeds {
    result.size == entries.lines_of(text).count(line => is_swab(line))
  }

  claim if succeeds {
    not entries.lines_of(text).any(line => line is :entry(entry) and entry.is_cut_short())
  }

  claim if succeeds {
    every swab in result { model.has(swab.site) }
  }

  (points, rounds) = (model.point_names(), model.round_names())
  var swabs = List<Swab>()

  // For the proof, `done` counts the lines that the closure has been given.
  spec lines = entries.lines_of(text) catch _ { [] }
  spec var done = 0
  entries.read(text, line => {
    invariant swabs.size == lines[..done].count(earlier => is_swab(earlier))

    spec done += 1
    match line {
      :entry(entry) => if parse_swab(entry, model, points, rounds) is some(swab) {
        swabs.push(swab)
      }
      :comment(comment) => refuse_if_numbered(comment)
    }
  })

  swabs
}

// Returns none for an "untested" line, whose names still have to be the model's.
fn parse_swab(entry: Entry, model: Model, points: Names, rounds: Names) -> Swab? {
  claim if succeeds { (result is not none) == is_swab(:entry(entry)) }

  point = points.find(entry.subject)
    else fail entry.mistake("the model has no point named \"{entry.subject}\"")
  (word, round_name) = split_result(entry.value)
  round = if round_name is some(name) {
    rounds.find(name) else fail entry.mistake("the model has no round named \"{name}\"")
  } else {
    0
  }

  if word == "untested" { return none }
  if round_name is none and model.rounds.first() is some(first) {
    fail entry.mistake("expected a result and its round, such as \"positive in {first.name}\"")
  }

  reading = Reading.from_name(word)
    else fail entry.mistake("expected positive, negative or untested, but got \"{entry.value}\"")
  Swab { site: Site { point, round }, reading }
}

// Splits "Positive IN Monday" into "positive" and "Monday". The name is left as it was typed, since
// a refusal quotes it.
fn split_result(value: Str) -> (Text, Text?) {
  lowered = value.lower_ascii()
  (word, some(_)) = lowered.cut_text(" in ") else return (lowered, none)

  // Lowering ASCII letters moves no byte, so the name starts at the same place in both.
  (word, value[word.size + " in ".size..])
}

// A line such as "#3 mixer: positive" is likelier to be a result than a comment.
fn refuse_if_numbered(comment: Comment) {
  if comment.text.chars.first() is some(first) and unicode.is_digit(first) {
    fail Mistake {
      line_number: comment.line_number,
      message: "no point's name begins with #; a space after the # makes this a comment",
    }
  }
}

pub fn tally(swabs: [Swab], site: Site) -> Tally {
  claim result.positives == swabs.count_of(Swab { site, reading: :positive })
  claim result.negatives == swabs.count_of(Swab { site, reading: :negative })

  // No swab is dropped, even if it repeats another.
  claim result.positives + result.negatives == swabs.count(swab => swab.site == site)

  Tally {
    positives: swabs.count(swab => swab.site == site and swab.reading is :positive),
    negatives: swabs.count(swab => swab.site == site and swab.reading is :negative),
  }
}

pub proof fn tally_ignores_order(swabs: [Swab], reordered: [Swab], site: Site) {
  require is_permutation(swabs, reordered)

  claim tally(swabs, site) == tally(reordered, site)
}

pub fn Tally.is_untested(self) -> Bool { @positives == 0 and @negatives == 0 }

pub fn Tally.describe(self) -> Text {
  match (@positives, @negatives) {
    (0, 0) => "untested"
    (_, 0) => "{@positives} positive"
    (0, _) => "{@negatives} negative"
    else => "{@positives} positive, {@negatives} negative"
  }
}
