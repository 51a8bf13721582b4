// Reads a model file. README.md describes the format.
import ./chance { Chance }
import ./combination { SourceIndex, max_sources }
import ./entries { Comment, Entry, Mistake }
import ./model { Model, Point, Round, Route, Source, Sources, Test }
import ./names { Names, name_key }

// What the lines so far have declared. Each list of names is in step with the list that it names.
type Draft {
  allergen: Text? = none,
  tests: List<Test> = [],
  points: List<Point> = [],
  rounds: List<Round> = [],
  sources: Sources = [],
  removed: List<SourceIndex> = [],  // those with an "off from" line, which covers rounds to come
  commented_source: Text? = none,   // the name on the latest source line, if that's commented out
  test_names: Names = Names.of([]),
  point_names: Names = Names.of([]),
  round_names: Names = Names.of([]),
  source_names: Names = Names.of([]),
}

pub fn parse(text: Str) -> Model {
  var draft = Draft {}
  entries.read(text, line => match line {
    :entry(entry) => draft.add(entry)
    :comment(comment) => draft.note(comment)
  })

  allergen = draft.allergen else fail missing("allergen")
  if draft.points.is_empty() { fail missing("point") }
  if draft.sources.is_empty() { fail missing("source") }
  Model { allergen, sources: draft.sources, points: draft.points, rounds: draft.rounds }
}

fn missing(keyword: Str) -> Mistake {
  Mistake { line_number: none, message: "there's no \"{keyword}\" line" }
}

fn Draft.add(edit self, entry: Entry) {
  match entry.subject.cut(' ') {
    ("allergen", none) => @set_allergen(entry)
    ("round", none) => @add_round(entry)
    ("test", some(name)) => @add_test(name, entry)
    ("point", some(name)) => @add_point(name, entry)
    ("source", some(name)) => @add_source(name, entry)
    ("reaches", some(name)) => @add_route(name, entry)
    ("off", some("in")) => @switch_off(entry, is_for_good: false)
    ("off", some("from")) => @switch_off(entry, is_for_good: true)
    else => fail entry.mistake(
      "expected \"allergen:\", \"test NAME:\", \"point NAME:\", \"source NAME:\", "
        + "\"reaches POINT:\", \"round:\", \"off in:\" or \"off from:\""
    )
  }
}

// A bare 1 counts as a chance here, since the line is a source's whichever chance it meant.
fn Draft.note(edit self, comment: Comment) {
  entry = comment.uncommented() else return
  if entry.subject.cut(' ') is ("source", some(name)) and Chance.parse(entry.value) is not none {
    @commented_source = name
  }
}

fn declare(edit declared: Names, noun: Str, name: Str, entry: Entry) {
  if not declared.add(name) {
    fail entry.mistake("there's already a {noun} named \"{name}\"")
  }
}

fn look_up(declared: Names, noun: Str, name: Str, entry: Entry) -> Size {
  declared.find(name) else fail entry.mistake("no {noun} named \"{name}\" comes before this line")
}

fn Draft.set_allergen(edit self, entry: Entry) {
  if @allergen is not none { fail entry.mistake("the allergen is already named") }
  if entry.value.is_empty() { fail entry.mistake("expected the allergen's name") }
  @allergen = entry.value
}

fn Draft.add_round(edit self, entry: Entry) {
  name = round_name(entry)
  declare(edit @round_names, "round", name, entry)
  @rounds.push(Round { name, off: @removed })
}

fn round_name(entry: Entry) -> Text {
  if name_key(entry.value).is_empty() { fail entry.mistake("expected the round's name") }
  entry.value
}

fn Draft.add_test(edit self, name: Str, entry: Entry) {
  declare(edit @test_names, "test", name, entry)
  if name.contains("#") {
    fail entry.mistake("a test's name can't contain #, which begins a comment in a point's line")
  }

  (false_positive, false_negative) = split_error_rates(entry.value)
    else fail entry.mistake("expected rates such as \"false positive 2%, false negative 10%\"")
  @tests.push(Test {
    name,
    false_positive: parse_chance(false_positive, entry),
    false_negative: parse_chance(false_negative, entry),
  })
}

fn split_error_rates(text: Str) -> (Text, Text)? {
  (first, second) = text.cut(',')
  false_positive = try first.strip_prefix("false positive ")
  false_negative = try (try second).trim().strip_prefix("false negative ")
  (false_positive.trim(), false_negative)
}

fn Draft.add_point(edit self, name: Str, entry: Entry) {
  declare(edit @point_names, "point", name, entry)
  if name_key(name).starts_with("#") {
    fail entry.mistake("a point's name can't begin with #, or its results would be comments")
  }

  its_test = @tests[look_up(@test_names, "test", entry.value, entry)]
  @points.push(Point { name, test: its_test, routes: [] })
}

fn Draft.add_source(edit self, name: Str, entry: Entry) {
  declare(edit @source_names, "source", name, entry)
  if @sources.size == max_sources {
    fail entry.mistake("more than {max_sources} sources have too many combinations to count")
  }

  @sources.push(Source { name, prior: parse_chance(entry.value, entry) })
  @commented_source = none
}

// The lines that belong to the latest source, as a refusal speaks of them.
table SourceLine | noun: Str | kind: Str {
  route          | "route"   | `a "reaches" line`
  off            | "line"    | `an "off" line`
}

fn Draft.owner_of(self, line: SourceLine, entry: Entry) -> SourceIndex {
  if @commented_source is some(name) {
    fail entry.mistake(
      "the source \"{name}\" is commented out, so comment out this {line.noun} too"
    )
  }

  SourceIndex.of(@sources.size - 1) else fail entry.mistake("{line.kind} has to follow its source")
}

fn Draft.add_route(edit self, point_name: Str, entry: Entry) {
  source = @owner_of(:route, entry)
  index = look_up(@point_names, "point", point_name, entry)
  edit routes = @points[index].routes
  if routes.any(route => route.source == source) {
    fail entry.mistake("this source already reaches \"{point_name}\"")
  }

  routes.push(Route { source, reach: parse_chance(entry.value, entry) })
}

fn Draft.switch_off(edit self, entry: Entry, is_for_good: Bool) {
  source = @owner_of(:off, entry)
  first = look_up(@round_names, "round", round_name(entry), entry)
  end = if is_for_good { @rounds.size } else { first + 1 }
  for edit round in @rounds[first..end] {
    if round.off.has(source) {
      fail entry.mistake("this source is already off in \"{round.name}\"")
    }

    round.off.push(source)
  }

  if is_for_good { @removed.push(source) }
}

fn parse_chance(text: Str, entry: Entry) -> Chance {
  // This is the one whole percentage that would be another valid chance if its % was forgotten.
  if text.parse_digits(10) is some(1) {
    fail entry.mistake("\"{text}\" could mean 1% or 100%, so write one of those")
  }

  Chance.parse(text)
    else fail entry.mistake("\"{text}\" isn't a chance from 0 to 1, such as 20%, 0.2 or 1/5")
}
