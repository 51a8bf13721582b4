import ./model_file

// The likelihoods of results at one point, with neither source, the first, the second and both.
fn likelihoods(tally: Tally) -> Text {
  model = model_file.parse("""
    allergen: sesame
    test strip: false positive 1/10, false negative 1/5
    point mixer: strip
    source tahini: 20%
      reaches mixer: 1/2
    source gloves: 10%
      reaches mixer: 1/4
    """)
  finding = Finding(Site { point: 0 }, model.points[0], tally)
  List.filled_by(4, present => finding.likelihood(present).decimal()).join(" ")
}

// The point is reached with a chance of 0, 4/8, 2/8 or 5/8, and these are out of 8 * 10 * 5.
test "a positive favors sources that reach the point, and a negative counts against them" {
  expect likelihoods(Tally { positives: 1 }) == "40 180 110 215"
  expect likelihoods(Tally { negatives: 1 }) == "360 220 290 185"
}

test "an untested point favors nothing" { expect likelihoods(Tally {}) == "8 8 8 8" }

// Reached is 4/5 * 1/5 = 400/2500, and clean is 1/10 * 9/10 = 225/2500.
test "repeated swabs of a point see the same residue" {
  expect likelihoods(Tally { positives: 1, negatives: 1 }) == "1800 2500 2150 2675"
}
