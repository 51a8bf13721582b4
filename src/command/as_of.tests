// The report as of an earlier round.
import server/scenarios { CommandResult, run_command, write_file }
import ../samples { no_false_positives, one_source, two_rounds_model, two_rounds_results }
import ../small_world { World }
import ./running { refused, saved_report, with_model }

const three_rounds = """
  allergen: sesame
  test strip: false positive 2%, false negative 10%
  round: Monday
  round: Tuesday 06:00
  round: Wednesday
  point scale: strip
  point mixer: strip
  point wrapper: strip
  source rework bin: 20%
    reaches mixer: 80%
    reaches wrapper: 40%
    off in: Tuesday 06:00
  source shared scoop: 10%
    reaches scale: 90%
    reaches mixer: 50%
    off from: Wednesday
  """

const three_rounds_results = """
  wrapper: negative in Wednesday
  mixer: negative in Tuesday 06:00
  scale: untested in Wednesday
  mixer: positive in Monday
  wrapper: negative in Monday
  """

test "as of Monday, the report has Monday's odds and Monday's next swab" with scenarios {
  set_time_limit(120s)
  with_model(two_rounds_model, () => {
    write_file("results", two_rounds_results)
    expect run_command("model results --as-of Monday --brief")
      == CommandResult { stdout: saved_report("as_of_monday") }
  })
}

test "the fractions as of Monday match the slow model, whatever possible swabs Tuesday has" (
  drawn: World,
) with scenarios {
  world = World { ..drawn, has_rounds: true }
  known = world.taken.filter(swab => swab.day is :monday)
  with_model(world.model_text(), () => {
    outcome = run_command("model - --as-of monday", input: world.results_text(world.taken))
    if world.joint(world.taken).sum() == 0 {
      expect outcome.exit_code == 1 and not outcome.stdout.contains("Rank")
      return
    }

    for source, fraction in world.source_fractions(known) {
      expect outcome.stdout.contains("\n  s{source}  {fraction}\n")
    }
  })
}

test "as of the last round, every swab is weighed" with scenarios {
  with_model(three_rounds, () => {
    write_file("results", three_rounds_results)
    expect run_command("model results --as-of Wednesday --brief")
      == CommandResult { stdout: saved_report("as_of_last") }
  })
}

test "--as-of chooses a first swab in a round that isn't the last declared" with scenarios {
  with_model(three_rounds, () => {
    expect run_command("model --as-of 'Tuesday 06:00' --brief")
      == CommandResult { stdout: saved_report("as_of_no_results") }
  })
}

test "a point that read positive only in later rounds is named, but not weighed" with scenarios {
  later = """
    wrapper: positive in Wednesday
    mixer: positive in Wednesday
    scale: positive in Wednesday
    wrapper: positive in Wednesday
    """
  expected = saved_report("as_of_middle").replace(
    "1 later swab not weighed\n",
    "5 later swabs not weighed\nPositive only in later rounds: scale, wrapper\n",
  )
  with_model(three_rounds, () => {
    write_file("results", "{later}\n{three_rounds_results}")
    expect run_command("model results --as-of 'Tuesday 06:00' --top 2")
      == CommandResult { stdout: expected }
  })
}

test "points that read positive only later are in the model's order, whatever --top is"
    with scenarios {
  model_text = """
    allergen: sesame
    test strip: false positive 2%, false negative 10%
    round: Monday
    round: Tuesday
    round: Wednesday
    point scale: strip
    point mixer: strip
    point wrapper: strip
    source rework bin: 20%
      reaches mixer: 80%
      reaches wrapper: 40%
    source shared scoop: 10%
      reaches scale: 90%
      reaches mixer: 50%
      off in: Tuesday
    """
  results = """
    wrapper: positive in Wednesday
    mixer: positive in Monday
    scale: negative in Tuesday
    mixer: positive in Wednesday
    scale: positive in Wednesday
    wrapper: negative in Monday
    """
  with_model(model_text, () => {
    write_file("results", results)
    expect run_command("model results --as-of Tuesday --top 1 --brief")
      == CommandResult { stdout: saved_report("as_of_later_positives") }
  })
}

test "the report stops at a round that made the results impossible, but not before it"
    with scenarios {
  model_text = no_false_positives + """
    point wrapper: strip
      reaches wrapper: 40%
    round: first
    round: second
    round: third
      off from: second
    """
  results = """
    mixer: positive in first
    mixer: positive in second
    mixer: negative in third
    wrapper: negative in third
    """
  with_model(model_text, () => {
    write_file("results", results)
    expect run_command("model results --as-of second --brief")
      == CommandResult { exit_code: 1, stdout: saved_report("as_of_impossible") }

    earlier = run_command("model results --as-of first")
    note = "As of first: not ranked, since later swabs make the results impossible\n"
    expect earlier.exit_code == 1
    expect earlier.stdout
      == run_command("model results").stdout.replace("points\n", "points\n{note}")
  })
}

test "an earlier round isn't ranked if later swabs make the results impossible" with scenarios {
  model_text = no_false_positives + "round: Monday\nround: Tuesday\n  off in: Tuesday\n"
  with_model(model_text, () => {
    write_file("results", "mixer: positive in Monday\nmixer: positive in Tuesday\n")
    expect run_command("model results --as-of monday")
      == CommandResult { exit_code: 1, stdout: saved_report("impossible_later") }
  })
}

test "--as-of matches a round's name as the files do" with scenarios {
  name =
    each("tuesday  06:00", " TUESDAY\t06:00 ", "Tues\u{200b}day\u{a0}06:00", "Tuesday\u{feff}06:00")
  with_model(three_rounds, () => {
    expect run_command("model - --as-of '{name}' --top 2", input: three_rounds_results)
      == CommandResult { stdout: saved_report("as_of_middle") }
  })
}

test "--as-of takes a round whose name looks like an option" with scenarios {
  with_model(three_rounds + "\nround: -night", () => {
    expect run_command("model --as-of -night").stdout.contains("\nAs of -night: 0 later swabs")
  })
}

test "--as-of refuses a name that's no round's, even if the model has none" with scenarios {
  name = each("Thursday", "Tuesday", "Monday #2", "")
  with_model(three_rounds, () => {
    write_file("results", three_rounds_results)
    expect run_command("model results --as-of '{name}'")
      == refused("--as-of: the model has no round named \"{name}\"")

    write_file("model", one_source)
    write_file("results", "mixer: negative\n")
    expect run_command("model results --as-of Monday")
      == refused(`--as-of: the model has no round named "Monday"`)
  })
}

test "a bad line is refused even in a round that isn't weighed" with scenarios {
  with_model(three_rounds, () => {
    write_file("results", "mixer: positive in Monday\nwraper: negative in Wednesday\n")
    expect run_command("model results --as-of {each("Monday", "Thursday")}")
      == refused(`results:2: the model has no point named "wraper"`)
  })
}

test "the help shows --as-of" with scenarios {
  with_model(three_rounds, () => {
    expect run_command("--help").stdout.contains("--as-of ROUND  weigh only this round")
  })
}
