// Small models that several files of tests start from. Each ends with a newline, so that lines can
// be added to it.

pub const one_source = """
  allergen: sesame
  test strip: false positive 1%, false negative 5%
  point mixer: strip
  source rework bin: 10%
    reaches mixer: 80%

  """

// Under this one, a positive that the rework bin can't have caused is impossible.
pub const no_false_positives: Text = one_source.replace("positive 1%", "positive 0%")

// Either source explains a positive at the mixer, but only the gloves reach the packer.
pub const two_sources = """
  allergen: sesame
  test strip: false positive 10%, false negative 20%
  test perfect: false positive 0, false negative 0
  point mixer: perfect
  point packer: strip
  point office: perfect
  source gloves: 1/4
    reaches mixer: 100%
    reaches packer: 100%
  source tahini: 1/2
    reaches mixer: 100%

  """

pub const two_rounds_model: Str = embed "../examples/two_rounds.model"
pub const two_rounds_results: Str = embed "../examples/two_rounds.results"
