// Rounds, and the sources that are off in them.
import random
import server/scenarios { CommandResult, run_command, write_file }
import ../samples { no_false_positives, one_source, two_rounds_model, two_rounds_results }
import ./running { refused, run_on, saved_report, with_model }

const four_rounds = """
  allergen: sesame
  test strip: false positive 2%, false negative 10%
  point mixer: strip
  point wrapper: strip
  round: first
  round: second
  round: third
  round: fourth
  source rework bin: 20%
    reaches mixer: 85%
    off in: fourth
    reaches wrapper: 60%
    off in: second
  source gloves: 1%
    reaches wrapper: 40%
  """

test "rounds are listed before any is swabbed, and the last has the next swab" with scenarios {
  with_model(four_rounds, () => {
    expect run_command("-b model") == CommandResult { stdout: saved_report("planned_rounds") }
  })
}

test "each swabbed round but the latest has a column, in any order of entry" (seed: u64)
    with scenarios {
  var results = [
    "wrapper: positive in fourth",
    "mixer: positive in third",
    "mixer: negative in fourth",
    "wrapper: positive in first",
    "mixer: positive in first",
    "mixer: negative in first",
  ]

  var rng = random.new(seed)
  if each(false, true) { rng.shuffle(edit results) }
  with_model(four_rounds, () => {
    write_file("results", results.join("\n"))
    expect run_command("--top 2 -b model results")
      == CommandResult { stdout: saved_report("four_rounds") }
  })
}

test "negatives in a run without the rework bin point at the rework bin" with scenarios {
  set_time_limit(120s)
  with_model(two_rounds_model, () => {
    expect run_command("-b model -", input: two_rounds_results)
      == CommandResult { stdout: saved_report("two_rounds") }
  })
}

test "off from covers a round that's declared later" with scenarios {
  model_text = """
    allergen: sesame
    test perfect: false positive 0%, false negative 0%
    round: Mon 06:00
    round: Mon 14:00  # after the wet clean
    point mixer: perfect
    point wrapper: perfect
    source rework bin: 20%
      reaches mixer: 50%
      reaches wrapper: 30%
    source mixer seal: 10%
      off from: MON 14:00
      reaches mixer: 80%
    source gloves: 25%
      off from: Mon 06:00
      reaches mixer: 60%
      reaches wrapper: 90%
    round: Tue
    """
  results = """
    mixer: negative in mon  14:00
    wrapper: untested in Tue
    mixer: positive in Mon 06:00
    """
  with_model(model_text, () => {
    write_file("results", results)
    expect run_command("model results") == CommandResult { stdout: saved_report("off_from") }
  })
}

test "results that recur in several rounds each have a row among the moves" with scenarios {
  model_text = """
    allergen: sesame
    test strip: false positive 2%, false negative 10%
    test lab: false positive 0%, false negative 5%
    round: day 1
    round: day 2
    round: day 3
    point mixer: strip
    point wrapper: lab
    source rework bin: 20%
      reaches mixer: 80%
      reaches wrapper: 40%
      off in: day 2
    source gloves: 10%
      reaches wrapper: 60%
    source trays: 30%
      reaches mixer: 25%
    """
  results = """
    mixer: negative in day 1
    wrapper: positive in day 1
    mixer: negative in day 2
    wrapper: negative in day 2
    mixer: negative in day 3
    wrapper: negative in day 3
    """
  with_model(model_text, () => {
    write_file("results", results)
    expect run_command("model results --top 6")
      == CommandResult { stdout: saved_report("recurring") }
  })
}

test "a source that's off can't explain a positive" with scenarios {
  model_text = no_false_positives + """
    round: Monday
    round: Tuesday
      off in: Tuesday
    point wrapper: strip
    source gloves: 10%
      reaches wrapper: 40%
    """
  results = """
    mixer: positive in Tuesday
    wrapper: negative in Tuesday
    mixer: positive in Monday
    """
  with_model(model_text, () => {
    expect run_on(results)
      == CommandResult { exit_code: 1, stdout: saved_report("impossible_round") }
  })
}

test "a result with no round is refused, unless it's untested" with scenarios {
  with_model(four_rounds, () => {
    write_file("results", "mixer: positive in first\nwrapper: untested\nwrapper: negative\n")
    expect run_command("model results")
      == refused(`results:3: expected a result and its round, such as "positive in first"`)
  })
}

test "an off line is refused under a commented-out source, or if it overlaps another"
    with scenarios {
  head = one_source + "round: Monday\nround: Tuesday\n"
  with_model(head + "# source gloves: 10%\n#   reaches mixer: 40%\n  off in: Tuesday\n", () => {
    expect run_on("mixer: positive in Monday\n")
      == refused(`model:10: the source "gloves" is commented out, so comment out this line too`)

    write_file("model", head + "  off in: Tuesday\n  off from: Monday\n")
    expect run_on("mixer: positive in Monday\n")
      == refused(`model:9: this source is already off in "Tuesday"`)
  })
}
