// Results that are impossible under the model. rounds.tests and as_of.tests have more.
import server/scenarios { CommandResult, run_command }
import ../samples { no_false_positives, two_sources }
import ./running { run_on, saved_report, with_model }

test "impossible results are flagged, with no ranking" with scenarios {
  with_model(two_sources, () => {
    expect run_on("mixer: positive\noffice: positive\npacker: negative")
      == CommandResult { exit_code: 1, stdout: saved_report("impossible") }
  })
}

test "an impossible report names the positives that aren't in its conflict too" with scenarios {
  with_model(no_false_positives + "point office: strip", () => {
    expect run_command("model - --brief", input: "office: positive\nmixer: positive\n")
      == CommandResult { exit_code: 1, stdout: saved_report("two_positives_impossible") }
  })
}
