// Swab results. They're counted up for each site, which is where their order is forgotten.
import unicode
import ./entries { Comment, Entry, Mistake }
import ./model { Model, Site }
import ./names { Names }

pub type Reading = positive | negative

pub data Swab { site: Site, reading: Reading }

pub data Tally { positives: Size = 0, negatives: Size = 0 }

// Reads a results file, which has a line such as "mixer: positive in Monday" for each swab.
pub fn parse(text: Str, model: Model) -> List<Swab> {
  // No entry is skipped unless it says "untested", and each swab is at a site that gets tallied.
  claim if succeeds {
    result.size == entries.parse(text).count(
      line => line is :entry(entry) and entry.value.lower_ascii().cut_text(" in ").0 != "untested"
    )
  }

  claim if succeeds { not entries.parse(text).any(line => line is :cut_short(_)) }
  claim if succeeds {
    every swab in result { model.has(swab.site) }
  }

  (points, rounds) = (model.point_names(), model.round_names())
  var swabs = List<Swab>()
  for line in entries.parse(text) {
    if line is :comment(comment) { refuse_if_numbered(comment) }
    if line is :cut_short(mistake) { fail mistake }
    :entry(entry) = line else continue
    point = points.find(entry.subject)
      else fail entry.mistake("the model has no point named \"{entry.subject}\"")
    lowered = entry.value.lower_ascii()
    (word, round_name) = lowered.cut_text(" in ")
    var round = 0
    if round_name is some(name) {
      round = parse_round(entry.value.last_bytes(name.size), entry, rounds)
    }

    if word == "untested" { continue }
    if round_name is none and model.rounds.first() is some(first) {
      fail entry.mistake("expected a result and its round, such as \"positive in {first.name}\"")
    }

    reading = Reading.from_name(word)
      else fail entry.mistake("expected positive, negative or untested, but got \"{entry.value}\"")
    swabs.push(Swab { site: Site { point, round }, reading })
  }

  swabs
}

fn parse_round(name: Str, entry: Entry, rounds: Names) -> Size {
  rounds.find(name) else fail entry.mistake("the model has no round named \"{name}\"")
}

// A line such as "#3 mixer: positive" is likelier to be a result than a comment.
fn refuse_if_numbered(comment: Comment) {
  if comment.text.chars.first() is some(first) and unicode.is_digit(first) {
    fail Mistake {
      line_number: comment.line_number,
      message: "no point's name begins with #; a space after the # makes this a comment",
    }
  }
}

pub fn tally(swabs: [Swab], site: Site) -> Tally {
  claim result.positives == swabs.count_of(Swab { site, reading: :positive })
  claim result.negatives == swabs.count_of(Swab { site, reading: :negative })

  // No swab is dropped, even if it repeats another.
  claim result.positives + result.negatives == swabs.count(swab => swab.site == site)

  Tally {
    positives: swabs.count(swab => swab.site == site and swab.reading is :positive),
    negatives: swabs.count(swab => swab.site == site and swab.reading is :negative),
  }
}

pub proof fn tally_ignores_order(swabs: [Swab], reordered: [Swab], site: Site) {
  require is_permutation(swabs, reordered)

  claim tally(swabs, site) == tally(reordered, site)
}

pub fn Tally.is_untested(self) -> Bool { @positives == 0 and @negatives == 0 }

pub fn Tally.describe(self) -> Text {
  match (@positives, @negatives) {
    (0, 0) => "untested"
    (_, 0) => "{@positives} positive"
    (0, _) => "{@negatives} negative"
    else => "{@positives} positive, {@negatives} negative"
  }
}
