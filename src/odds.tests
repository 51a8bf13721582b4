import ./model_file
import ./samples { two_sources }
import ./small_world { Index, World, fraction }
import ./swabs

// The gloves' chance, and then the tahini's.
fn fractions(results: Str, model_text: Str = two_sources) -> Text {
  parsed = model_file.parse(model_text)
  findings = evidence.gather(parsed, swabs.parse(results, parsed))
  odds = weigh(parsed.sources, findings) else return "impossible"
  odds.of_source.map(share => share.fraction()).join(" ")
}

test "with no results, the odds are the priors" {
  expect fractions(each("", "packer: untested")) == "1/4 1/2"
}

// Tahini alone has 3/8, the gloves alone 1/8 and both 1/8.
test "sources can be present together, so their odds may add up to more than 1" {
  expect fractions("mixer: positive") == "2/5 4/5"
}

// The negative leaves 9/10 of tahini alone, and 2/10 of the others: 27, 2 and 2.
test "a negative counts against one source, and so for another" {
  expect fractions("mixer: positive\npacker: negative") == "4/31 29/31"
}

// The gloves' odds of 1 to 3 are multiplied by 2/9 each time.
test "each repeated negative lowers a lone suspect again, and never to 0" {
  expect fractions("packer: negative\n".repeat(2)) == "4/247 1/2"
  expect fractions("packer: negative\n".repeat(3)) == "8/2195 1/2"
}

// Tahini alone now keeps 83/100 of its 3/8, and the others 20/100 of their 1/8: 249, 20 and 20.
test "a negative can raise a source that reaches its point, if it counts more against a rival" {
  leaky = two_sources + "  reaches packer: 1/10"
  expect fractions("mixer: positive", leaky) == "2/5 4/5"
  expect fractions("mixer: positive\npacker: negative", leaky) == "40/289 269/289"
}

test "results that can't happen have no odds" {
  expect fractions(each("office: positive", "mixer: positive\nmixer: negative")) == "impossible"
}

// Clean twice is 1/4 of the gloves' 1/4, against 3/4. As repeats, it would be 1/2 of that.
test "swabs from different rounds aren't repeats" {
  model_text = two_sources.replace("source tahini", "  reaches office: 1/2\nsource tahini")
    + "round: a\nround: b"
  expect fractions("office: negative in a\noffice: negative in a", model_text) == "1/7 1/2"
  expect fractions("office: negative in a\noffice: negative in b", model_text) == "1/13 1/2"
  expect fractions("office: positive in a\noffice: negative in a", model_text) == "impossible"
  expect fractions("office: positive in a\noffice: negative in b", model_text) == "1/1 1/2"
}

test "a source that was off in every swabbed round keeps its prior" (world: World, source: Index) {
  var without = World { ..world, has_rounds: true }
  for swab in world.taken { without.is_off[source][Int(swab.day)] = true }
  odds = weigh(without.model().sources, without.findings()) else return
  expect odds.of_source[source].fraction() == fraction(world.priors[source], 4)
}

test "the odds match the slow model" (world: World) {
  odds = weigh(world.model().sources, world.findings())
  expect (odds is none) == (world.joint(world.taken).sum() == 0)
  if odds is some(found) {
    expect found.of_source.map(share => share.fraction()) == world.source_fractions(world.taken)
  }
}
