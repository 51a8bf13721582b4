import ./characters { invisible_characters }
import ./typos

const small_model = """
  allergen: sesame
  test rapid strip: false positive 2%, false negative 1/10
  point Mixer #2: Rapid Strip
  source tahini tote: 0.2
    reaches mixer #2: 75%
  """

fn refusal(text: Str) -> Text {
  _ = parse(text) catch e { return "{e.line_number else 0}: {e.message}" }
  "accepted"
}

fn refusal_of_sixth_line(line: Str) -> Text { refusal("{small_model}\n{line}") }

test "each number lands in its own place" {
  parsed = parse("{small_model}\nsource gloves: 5%\nsource rework: 1%\nreaches mixer #2: 1/3")
  expect parsed.allergen == "sesame"
  expect parsed.sources.map(source => "{source.name} {source.prior.fraction()}")
    == ["tahini tote 1/5", "gloves 1/20", "rework 1/100"]

  point = parsed.points[0]
  expect point.name == "Mixer #2"
  expect point.test.false_positive.fraction() == "1/50"
  expect point.test.false_negative.fraction() == "1/10"
  expect point.routes.map(route => "{route.source} {route.reach.fraction()}") == ["0 3/4", "2 1/3"]
}

test "nothing may be given twice" {
  expect refusal_of_sixth_line("allergen: milk") == "6: the allergen is already named"
  expect refusal_of_sixth_line("test RAPID strip: false positive 0, false negative 0")
    == `6: there's already a test named "RAPID strip"`
  expect refusal_of_sixth_line("point mixer #2: rapid strip")
    == `6: there's already a point named "mixer #2"`
  expect refusal_of_sixth_line("source tahini  tote: 1%")
    == `6: there's already a source named "tahini tote"`
  expect refusal_of_sixth_line("reaches mixer #2: 1%")
    == `6: this source already reaches "mixer #2"`
}

test "a name has to be declared before it's used" {
  expect refusal_of_sixth_line("point oven: lab") == `6: no test named "lab" comes before this line`
  expect refusal_of_sixth_line("reaches oven: 1%")
    == `6: no point named "oven" comes before this line`
  expect refusal("reaches oven: 1%") == `1: a "reaches" line has to follow its source`
}

test "part of a name isn't taken for the whole" {
  expect refusal_of_sixth_line("point oven: {each("", "rapid", "strip", "rapid strips")}")
    .starts_with("6: no test named")
  expect refusal_of_sixth_line("reaches {each("mixer", "#2", "mixer #22")}: 1%")
    .starts_with("6: no point named")
}

test "a mistyped line is refused" {
  expect refusal_of_sixth_line("source gloves: 20")
    == `6: "20" isn't a chance from 0 to 1, such as 20%, 0.2 or 1/5`
  expect refusal_of_sixth_line(each("sauce gloves: 2%", "source: 2%"))
    .starts_with(`6: expected "allergen:"`)
  expect refusal_of_sixth_line(
    each("test lab: false positive 1%", "test lab: false negative 1%, false positive 2%")
  ).starts_with("6: expected rates")
  expect refusal_of_sixth_line("point #3: rapid strip").starts_with("6: a point's name can't")
  expect refusal("allergen:") == "1: expected the allergen's name"
}

test "wherever a whole percentage loses its %, it's refused or still means the same" {
  // The * stands for the chance.
  line = each(
    "source gloves: *",
    "reaches oven:*  # a guess",
    "test lab: false positive * , false negative 5%\npoint belt: lab",
    "test lab: false positive 5%, false negative *\npoint belt: lab",
  )
  text = "{small_model}\npoint oven: rapid strip\n{line}"
  zeros = "0".repeat(each(0, 1, 30))
  for number in 0..=100 {
    meant = parse(text.replace("*", "{zeros}{number}%"))
    parsed = parse(text.replace("*", "{zeros}{number}")) catch mistake {
      expect number > 0 and mistake.line_number == some(7)
      expect mistake.message.contains("1% or 100%") == (number == 1)
      continue
    }

    expect parsed == meant
  }

  expect parse(text.replace("*", each("1.0", "1.", "1/1"))) == parse(text.replace("*", "100%"))
}

test "a test's name has no #, or a point that asked for kit #2 would get kit" {
  its_use = each("", "\npoint oven: kit #2")
  expect refusal_of_sixth_line("test kit #2: false positive 0, false negative 0{its_use}")
    .starts_with("6: a test's name can't contain #")
}

// Text that's pasted from a spreadsheet or a web page often has no-break spaces.
test "any kind of space in a name is a space" {
  space = each("\u{a0}", "\u{2009}", "\u{3000}", " \u{a0}")
  expect refusal_of_sixth_line("source tahini{space}tote: 1%")
    == `6: there's already a source named "tahini tote"`
  expect refusal_of_sixth_line("reaches mixer{space}#2: 1%")
    == `6: this source already reaches "mixer #2"`
}

test "a space can't hide the # that would turn a point's results into comments" {
  expect refusal_of_sixth_line("point \u{a0}#3: rapid strip").starts_with("6: a point's name can't")
}

test "a name is taken as it looks, whatever invisible character it has and wherever" {
  // The * stands for the character.
  (line, answer) = each(
    ("source *tahini tote*: 1%", "6: there's already a source"),
    ("source ta*hini * tote: 1%", "6: there's already a source"),
    ("point * mixer #*2: rapid strip", "6: there's already a point"),
    ("test rapid* strip: false positive 0, false negative 0", "6: there's already a test"),
    ("reaches mixer #2*: 1%", "6: this source already reaches"),
    ("point *#3: rapid strip", "6: a point's name can't begin with #"),
    ("point * *#3: rapid strip", "6: a point's name can't begin with #"),
    ("point oven*: *rapid strip", "accepted"),
    ("source tahini*tote: 1%", "accepted"),
  )
  for hidden in invisible_characters() {
    expect refusal_of_sixth_line(line.replace("*", "{hidden}")).starts_with(answer)
  }
}

test "a model needs an allergen, a point and a source" {
  lines = small_model.lines()
  expect refusal("") == `0: there's no "allergen" line`
  expect refusal(lines[..2].join("\n")) == `0: there's no "point" line`
  expect refusal(lines[..3].join("\n")) == `0: there's no "source" line`
}

test "there can't be more sources than combinations can number" {
  more = List.filled_by(62, number => "source {number}: 1%")
  expect refusal("{small_model}\n{more[..61].join("\n")}") == "accepted"
  expect refusal("{small_model}\n{more.join("\n")}")
    == "67: more than 62 sources have too many combinations to count"
}

test "a model's line with one wrong key is refused or read, and never skipped" {
  lines = "{small_model}\npoint oven: rapid strip\nsource gloves: 5%\nreaches oven: 1/3".lines()
  at = each(0..lines.size)
  for typo in typos.of(lines[at]) {
    text = "{lines[..at].join("\n")}\n{typo}\n{lines[at + 1..].join("\n")}"
    parsed = parse(text) catch _ { continue }
    expect parsed.sources.size == 2
    expect parsed.points.map(point => point.routes.map(route => Int(route.source))) == [[0], [1]]
  }
}

test "whichever lines are commented out, a route is its own source's or is refused" {
  // Each source's routes have its own prior as their chance, so a stray one shows.
  lines = [
    "source bin: 1%",
    "reaches mixer #2: 1%",
    "source  glove #2 : 2/100 # a guess",
    "reaches mixer #2: 2%",
    "point oven: rapid strip",
    "reaches oven: 2%",
    "source Trays: .03",
    "reaches oven: 3%",
  ]

  // Where each route is, and its source's place and name.
  routes = [(1, 0, "bin"), (3, 2, "glove #2"), (5, 2, "glove #2"), (7, 6, "Trays")]
  head = small_model.lines()[..3].join("\n")
  prefix = each("#", "# ", "\t  ##  ", "# #\u{a0}#\t", "\u{feff}#\u{feff}")
  for chosen in 0..(1 << lines.size) {
    // The point's line always stays, since routes need it.
    is_out = List.filled_by(lines.size, at => (chosen >> at) % 2 == 1 and at != 4)
    body = List.filled_by(lines.size, at => if is_out[at] { prefix + lines[at] } else { lines[at] })
    text = "{head}\n{body.join("\n")}\nsource last: 4%"
    kept = routes.filter(((at, _, _)) => not is_out[at])
    if kept.first_where(((_, source_at, _)) => is_out[source_at]) is some((at, _, name)) {
      expect refusal(text).starts_with("{at + 4}: the source \"{name}\" is commented out")
      continue
    }

    parsed = parse(text)
    read_routes = parsed.points.flat_map(point => point.routes)
    expect read_routes.size == kept.size
    expect read_routes.all(route => route.reach == parsed.sources[route.source].prior)
  }
}

test "a source with a bare 1 can't give its routes away by being commented out" {
  expect refusal_of_sixth_line("point oven: rapid strip\n# source gloves: 1\nreaches oven: 5%")
    .starts_with(`8: the source "gloves" is commented out`)
}

test "a source that ends in a # and a number can't give its routes away by being commented out" {
  expect refusal_of_sixth_line("point oven: rapid strip\n# source gloves: 10% #3\nreaches oven: 5%")
    .starts_with(`8: the source "gloves" is commented out`)
}

test "a comment that isn't a whole source line leaves the routes below it alone" {
  comment = each(
    "# source of this figure: the audit",
    "# source gloves: 20",
    "# source gloves: 10% or so",
    "# source gloves 10%",
    "# source: 10%",
    "# sources of dust: 10%",
    "# Source gloves: 10%",
    "# old source gloves: 10%",
    "#2 in the audit",
    "reaches belt: 5%  # source audit: 6%",
  )
  points = "point oven: rapid strip\npoint belt: rapid strip"
  parsed = parse("{small_model}\n{points}\n{comment}\nreaches oven: 1%")
  expect parsed.points[1].routes.map(route => Int(route.source)) == [0]
}

test "rounds are kept in order wherever they're declared, and may have a colon" {
  parsed = parse("round: Tuesday  06:00 # wet clean\n{small_model}\nround:Monday")
  expect parsed.rounds.map(round => round.name) == ["Tuesday 06:00", "Monday"]
  expect parse(small_model).rounds.is_empty()
}

test "a round needs a name of its own" {
  expect refusal_of_sixth_line("round:{each("", " # 2", " \u{200b}", "\u{ad} \u{200b}")}")
    == "6: expected the round's name"
  expect refusal_of_sixth_line(
    "round: Mon 06:00\nround: {each("MON  06:00", "Mon\u{ad} 06:00 # 2")}"
  ).starts_with("7: there's already a round named")
  expect refusal_of_sixth_line(each("round Mon 06:00", "Round: Monday"))
    .starts_with(`6: expected "allergen:"`)
}

test "an off line needs a source above it, and a round that's declared" {
  off = each("off in", "off from")
  expect refusal("round: a\n{off}: a") == `2: an "off" line has to follow its source`
  expect refusal_of_sixth_line("{off}: a{each("", "\nround: a")}")
    == `6: no round named "a" comes before this line`
  expect refusal_of_sixth_line("round: a\n{off}: # a") == "7: expected the round's name"
  expect refusal_of_sixth_line("round: a\n# source gloves: {each("1", "1%")}\n{off}: a")
    == `8: the source "gloves" is commented out, so comment out this line too`
}

test "an off line with one wrong key is refused, unless it still says the same" {
  line = each("off in: Monday", "off from: Monday")
  head = "round: Monday\nround: Tuesday\n{small_model}"
  for typo in typos.of(line) {
    parsed = parse("{head}\n{typo}") catch _ { continue }
    expect parsed == parse("{head}\n{line}")
  }
}

// An off line names one of the rounds that come before it.
type Step = round | source | off_in(u8) | off_from(u8)
data Span { source: Int, first: Int, last: Int }

fn check_off_lines(steps: [Step]) {
  var text = "round: r0\n{small_model}", rounds = 1, source = 0, spans = List<Span>()
  for at, step in steps {
    match step {
      :round => {
        text.add("\nround: r{rounds}")
        rounds += 1
      }
      :source => {
        source += 1
        text.add("\nsource s{source}: 1%")
      }
      :off_in(choice) | :off_from(choice) => {
        first = Int(choice) % rounds
        (word, last) = if step is :off_in(_) { ("in", first) } else { ("from", Int.max_value()) }
        text.add("\noff {word}: R{first}")
        if spans.any(span => span.source == source and span.first <= last and first <= span.last) {
          expect refusal(text).starts_with("{at + 7}: this source is already off in")
          return
        }

        spans.push(Span { source, first, last })
      }
    }
  }

  expect parse(text).rounds.map(round => round.off.map(off => Int(off)))
    == List.filled_by(rounds, round => {
      spans.filter(span => span.first <= round <= span.last).map(span => span.source).sorted()
    })
}

test "in any five lines, a source is off in just the rounds that it says, and never twice" {
  choices: List<Step> = [:round, :source, :off_in(0), :off_in(1), :off_from(0), :off_from(1)]
  for number in 0..choices.size.pow(5) {
    check_off_lines(List.filled_by(5, at => choices[number / choices.size.pow(at) % choices.size]))
  }
}

test "in a long model, a source is off in just the rounds that it says, and never twice" (
  steps: List<Step>,
) {
  check_off_lines(steps.first_items(60))
}

test "a damaged model is read or refused, and never crashes" (position: u16, new_byte: u8?) {
  var damaged = copy small_model.bytes
  index = Int(position) % damaged.size
  if new_byte is some(byte) { damaged[index] = byte } else { damaged.truncate(index) }
  _ = refusal(damaged.utf8_lossy())
}
