import ./model { Round }
import ./model_file
import ./typos

fn two_points() -> Model {
  model_file.parse("""
    allergen: sesame
    test strip: false positive 2%, false negative 10%
    point mixer: strip
    point oven: strip
    source tahini: 20%
    """)
}

test "each line is one swab, and an untested line is none" {
  swabs = parse("oven: negative\nMixer: POSITIVE\noven: untested\noven: negative", two_points())
  expect swabs.size == 3
  expect tally(swabs, Site { point: 0 }) == Tally { positives: 1 }
  expect tally(swabs, Site { point: 1 }) == Tally { negatives: 2 }
}

test "a mistyped result is refused" {
  expect parse("mixer: positive\nmixr: negative", two_points()) fails Mistake {
    line_number: some(2),
    message: `the model has no point named "mixr"`,
  }

  expect parse(
    each("oven:", "oven: negtive", "oven: positive, negative"),
    two_points(),
  ) fails Mistake { line_number: some(1), .. }
}

test "a result with one wrong key is refused, unless it still says the same" {
  line = each("mixer: positive", "oven: negative", "oven: untested")
  model = two_points()
  for typo in typos.of(line) {
    swabs = parse("mixer: negative\n{typo}", model) catch mistake {
      expect mistake.line_number == some(2)
      continue
    }

    expect typo.lower_ascii().replace(" ", "").trim_suffix("#") == line.replace(" ", "")
    expect swabs == parse("mixer: negative\n{line}", model)
  }
}

test "a tally is described by its counts" {
  expect Tally {}.describe() == "untested"
  expect Tally { positives: 2 }.describe() == "2 positive"
  expect Tally { negatives: 1 }.describe() == "1 negative"
  expect Tally { positives: 1, negatives: 3 }.describe() == "1 positive, 3 negative"
}

// `typed` is what someone who sees the piece would type for it.
table Piece        | text: Str  | typed: Str {
  letter           | "a"        | "a"
  capital          | "A"        | "A"
  hash             | "#"        | "#"
  space            | " "        | " "
  tab              | "\t"       | " "
  no_break_space   | "\u{a0}"   | " "
  byte_order_mark  | "\u{feff}" | " "
  zero_width_space | "\u{200b}" | ""
  soft_hyphen      | "\u{ad}"   | ""
}

type Name = List<Piece> where it.size <= 4

fn spelled(name: [Piece]) -> Text { name.map(piece => piece.text).join("") }

test "whatever a point is called, a result for it is counted there" (name: Name, other: Name) {
  parsed = model_file.parse("""
    allergen: sesame
    test strip: false positive 2%, false negative 10%
    point {spelled(other)}: strip
    point {spelled(name)}: strip
    source tahini: 20%
    """) catch _ {
    return
  }

  typed = name.map(piece => piece.typed).join("")
  expect parse("{each(spelled(name), typed)}: positive", parsed)
    == [Swab { site: Site { point: 1 }, reading: :positive }]
}

test "a line that begins with # and a number is refused, whatever else it has" (
  number: u16,
  rest: Name,
) {
  indent = each("", " \t", "\u{a0}", "\u{feff}")
  numbered = "{each("{number}", "\u{ff13}")}{spelled(rest)}{each("", " mixer: positive")}"
  model = two_points()
  expect parse("oven: negative\n{indent}#{numbered}", model) fails Mistake {
    line_number: some(2),
    ..,
  }

  // Anything between the two, such as the space that the refusal suggests, makes it a comment.
  expect parse("oven: negative\n{indent}#{each(" ", "\t", "#", "mixer")}{numbered}", model)
    == [Swab { site: Site { point: 1 }, reading: :negative }]
}

test "after a result, a # and a number is a comment only with a space between them" {
  expect parse("#\noven: negative #2 of the day", two_points()) fails Mistake {
    line_number: some(2),
    ..,
  }

  expect parse("ovn: negative\noven: negative #2", two_points()) fails Mistake {
    line_number: some(1),
    ..,
  }

  expect parse("#\noven: negative # 2 of the day", two_points()).size == 1
}

fn three_rounds() -> Model {
  Model {
    ..two_points(),
    rounds: ["Mon 06:00", "Mon", "in in"].map(name => Round { name, off: [] }),
  }
}

test "a result is counted in the round that it names, and in no other" {
  results = """
    oven: negative in mon
    oven: Positive  IN  MON\u{a0}06:00 # in Mon
    oven: untested in Mon
    mixer: untested
    oven: negative in M\u{ad}on
    mixer: positive in in in
    """
  expect parse(results, three_rounds()) == [
    Swab { site: Site { point: 1, round: 1 }, reading: :negative },
    Swab { site: Site { point: 1, round: 0 }, reading: :positive },
    Swab { site: Site { point: 1, round: 1 }, reading: :negative },
    Swab { site: Site { point: 0, round: 2 }, reading: :positive },
  ]
}

test "a round has to be declared, even for an untested point or in a model with none" {
  line = "oven: {each("positive", "negative", "untested")} in"
  model = each(two_points(), three_rounds())
  expect parse("\n{line} Tue", model) fails Mistake {
    line_number: some(2),
    message: `the model has no round named "Tue"`,
  }

  expect parse("{line}{each("", " # Mon", " \u{200b}", " 06:00")}", model) fails Mistake { .. }
}

test "a positive or a negative needs its round, if the model has any" {
  line = "oven: {each("positive", "negative")}{each("", " # in Mon", " Mon", " on Mon")}"
  expect parse(line, three_rounds()) fails Mistake {
    line_number: some(1),
    message: `expected a result and its round, such as "positive in Mon 06:00"`,
  }
}

test "a result with a round and one wrong key is refused, unless it still says the same" {
  line = each("mixer: positive in Mon", "oven: negative in Mon")
  model = three_rounds()
  for typo in typos.of(line) {
    swabs = parse(typo, model) catch _ { continue }
    expect swabs == parse(line, model)
  }
}
