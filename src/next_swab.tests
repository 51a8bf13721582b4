import ./model { Site }
import ./model_file
import ./small_world { Index, Taken, World, fraction }

// The lab test at the mixer settles a coin toss, and the same goes for the scale. The gloves are
// less in doubt, and nothing reaches the office.
const plant = """
  allergen: sesame
  test lab: false positive 0, false negative 0
  test strip: false positive 10%, false negative 10%
  point office: strip
  point packer: lab
  point mixer: lab
  point scale: lab
  source tahini: 1/2
    reaches mixer: 100%
    reaches scale: 100%
  source gloves: 1/4
    reaches packer: 100%
  """

fn candidates(results: Str, model_text: Str = plant) -> List<Text> {
  parsed = model_file.parse(model_text)
  every_site = evidence.gather(parsed, swabs.parse(results, parsed))
  swabbed = evidence.tested_only(every_site)
  found = odds.weigh(parsed.sources, swabbed) else panic("it's possible")
  rank(parsed.sources, swabbed, found, every_site)
    .map(one => "{one.finding.point.name} {one.nanobits}")
}

test "a coin toss is worth a bit, ties keep their order, and noise alone is worth nothing" {
  expect candidates("") == ["mixer 1000000000", "scale 1000000000", "packer 811278124"]
}

test "what's settled isn't swabbed again" {
  expect candidates("mixer: positive") == ["packer 811278124"]
  expect candidates("mixer: positive\npacker: negative").is_empty()
}

// These are worth 0.75 and 0.38 billionths of a bit.
test "a swab is recommended down to half a billionth of a bit" {
  expect candidates("mixer: positive", plant.replace("1/4", "1/49000000000")) == ["packer 1"]
  expect candidates("mixer: positive", plant.replace("1/4", "1/100000000000")).is_empty()
}

// The doubt about the combination, in bits. The program works from the doubt about the reading.
fn doubt(joint: [Int]) -> F64 {
  var bits = 0.0
  for weight in joint {
    share = F64(weight) / F64(joint.sum())
    if weight > 0 { bits -= share * share.log2() }
  }

  bits
}

// The next swab is taken in the last round.
fn with_one_more(world: World, point: Index, is_positive: Bool) -> List<Taken> {
  var taken = copy world.taken[..]
  taken.push(Taken { point, day: :tuesday, is_positive })
  taken
}

// A finding for each point, in that round.
fn last_round(world: World) -> List<Finding> {
  evidence.in_round(world.every_site(), if world.has_rounds { 1 } else { 0 })
}

test "a swab's worth is the doubt that it's expected to remove in the slow model" (world: World) {
  sources = world.model().sources
  found = odds.weigh(sources, world.findings()) else return
  ranked = rank(sources, world.findings(), found, last_round(world))
  expect ranked.map(one => (-one.nanobits, one.finding.site.point)).is_sorted()

  now = world.joint(world.taken)
  for point in 0..3 {
    var removed = doubt(now)
    for is_positive in [true, false] {
      then = world.joint(with_one_more(world, point, is_positive))
      removed -= F64(then.sum()) / F64(4 * now.sum()) * doubt(then)
    }

    site = Site { point, round: if world.has_rounds { 1 } else { 0 } }
    nanobits = ranked.first_where(one => one.finding.site == site)?.nanobits else 0
    expect (F64(nanobits) - removed * 1e9).abs() < 0.501
  }
}

test "the outcomes of a swab match the slow model" (world: World, point: Index) {
  sources = world.model().sources
  so_far = odds.weigh(sources, world.findings()) else return
  now = world.joint(world.taken).sum()
  var expected = List<(Bool, Text, List<Text>)>()
  for is_positive in [true, false] {
    taken = with_one_more(world, point, is_positive)
    then = world.joint(taken).sum()
    if then > 0 {
      expected.push((is_positive, fraction(then, 4 * now), world.source_fractions(taken)))
    }
  }

  found = outcomes(sources, world.findings(), so_far, last_round(world)[point]).map(one => {
    (
      one.reading is :positive,
      one.chance.fraction(),
      one.then.of_source.map(share => share.fraction()),
    )
  })

  expect found == expected
}
