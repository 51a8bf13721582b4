// Results that are impossible under the model. rounds.tests and as_of.tests have more.
import server/scenarios { CommandResult, run_command, write_file }
import ../samples { no_false_positives, two_sources }
import ./running { run_on, saved_report, with_model }

test "impossible results are flagged, with no ranking" with scenarios {
  with_model(two_sources, () => {
    expect run_on("mixer: positive\noffice: positive\npacker: negative")
      == CommandResult { exit_code: 1, stdout: saved_report("impossible") }
  })
}

test "an impossible report names the positives that aren't in its conflict too" with scenarios {
  with_model(no_false_positives + "point office: strip", () => {
    expect run_command("model - --brief", input: "office: positive\nmixer: positive\n")
      == CommandResult { exit_code: 1, stdout: saved_report("two_positives_impossible") }
  })
}

test "of several impossible sets, the one named is left by dropping points from the last"
    with scenarios {
  model_text = """
    allergen: sesame
    test perfect: false positive 0%, false negative 0%
    point wrapper: perfect
    point scale: perfect
    point mixer: perfect
    point belt: perfect
    point office: perfect
    source rework bin: 20%
      reaches wrapper: 50%
      reaches scale: 100%
      reaches mixer: 80%
      reaches belt: 100%
    source gloves: 10%
      reaches wrapper: 60%
    """
  results = """
    office: positive
    belt: negative
    mixer: positive
    scale: negative
    wrapper: positive
    """
  with_model(model_text, () => {
    write_file("results", results)
    expect run_command("model results")
      == CommandResult { exit_code: 1, stdout: saved_report("several_conflicts") }
  })
}
