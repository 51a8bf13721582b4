// The report's warnings, and that nothing in it reads as an all-clear.
import server/scenarios { CommandResult, run_command, write_file }
import ../samples { one_source, two_sources }
import ./running { run_on, saved_report, with_model }

test "a positive that's put down to a false alarm comes with a warning" with scenarios {
  with_model(two_sources, () => {
    expect run_on("mixer: negative\npacker: positive").stdout.contains("false alarm")
    expect not run_on(each("mixer: negative", "mixer: positive")).stdout.contains("false alarm")
  })
}

test "the false-alarm warning isn't lost when a positive somewhere else has a source"
    with scenarios {
  with_model(two_sources + "point finished bar: strip", () => {
    alone = "finished bar: positive\n".repeat(3)
    expect run_on(each(alone, alone + "mixer: positive")).stdout.contains("false alarm")
  })
}

test "a positive that only a catch-all source explains is still named" with scenarios {
  model_text = one_source + """
    test lab: false positive 0.5%, false negative 2%
    point wrapper: strip
    point finished bar: lab
    source something else: 100%
      reaches mixer: 1%
      reaches wrapper: 1%
      reaches finished bar: 1%
    """
  results = """
    finished bar: positive
    mixer: positive
    finished bar: positive
    wrapper: negative
    mixer: negative
    mixer: positive
    finished bar: positive
    """
  with_model(model_text, () => {
    expect run_command("model - --top 1 --brief", input: results)
      == CommandResult { stdout: saved_report("catch_all") }
  })
}

test "a test that's no better than guessing is pointed out" with scenarios {
  with_model(two_sources, () => {
    write_file("swapped", two_sources.replace("negative 20%", each("negative 90%", "negative 95%")))
    write_file("poor", two_sources.replace("negative 20%", "negative 89.9%"))
    expect run_command("swapped").stdout.contains("CHECK THE ERROR RATES OF: strip\n")
    expect not run_command("poor").stdout.contains("CHECK")
  })
}

test "a poor test is named once, however many points use it" with scenarios {
  with_model(two_sources.replace("false negative 0", "false negative 1.0"), () => {
    expect run_command("model").stdout.contains("CHECK THE ERROR RATES OF: perfect\n")
  })
}

test "the warning about error rates follows the rounds, and the odds still use those rates"
    with scenarios {
  model_text = """
    allergen: sesame
    test strip: false positive 2%, false negative 10%
    test old kit: false positive 95%, false negative 90%
    round: Monday
    point mixer: old kit
    point scale: old kit
    point wrapper: strip
    source rework bin: 20%
      reaches mixer: 80%
      reaches wrapper: 40%
    source gloves: 10%
      reaches scale: 50%
    """
  results = """
    mixer: positive in Monday
    wrapper: negative in Monday
    """
  with_model(model_text, () => {
    write_file("results", results)
    expect run_command("model results --brief")
      == CommandResult { stdout: saved_report("poor_test") }
  })
}

// No list of banned words could stop these from coming to sound like an all-clear.
test "the notes that could reassure a reader keep their wording" with scenarios {
  with_model(two_sources, () => {
    printed = run_on("mixer: negative\npacker: positive").stdout.words().list().join(" ")
    expect printed.contains(
      "(none of the listed sources) The first explanation takes every positive at these points for "
        + "a false alarm. A source or a route that isn't listed could also have caused them, and "
        + "hasn't been weighed. packer 1 positive RESULTS"
    )
    expect printed.contains(
      "no recommendation No swab at a listed point is expected to move the odds measurably. EXACT"
    )
  })
}

test "even with every source ruled out, no product is called safe" with scenarios {
  with_model(two_sources, () => {
    printed = run_on("mixer: negative\npacker: negative\noffice: negative").stdout
    expect printed.contains("tahini  50.00%   0%")
    expect printed.ends_with("clears any product for release.\n")
    expect not printed.lower_ascii().contains(each("safe", "free"))
  })
}
