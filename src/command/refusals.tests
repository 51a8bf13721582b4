// Slips in the two files that are refused, and the lines that only resemble them.
import server/scenarios { CommandResult, run_command, write_file }
import ../samples { one_source, two_sources }
import ./running { refused, run_on, saved_report, with_model }

test "a bad file is refused by name and line, with no report" with scenarios {
  with_model(two_sources, () => {
    write_file("results", "mixer: positive\npackr: negative\n")
    write_file("empty", "")
    write_file("binary", [u8(0xff)])
    expect run_command("model results")
      == refused(`results:2: the model has no point named "packr"`)
    expect run_command("empty") == refused(`empty: there's no "allergen" line`)
    expect run_command("model binary") == refused("binary: it isn't UTF-8 text")
    expect run_command(each("absent", "model absent")) == refused("absent: no such file or folder")
    expect run_command("").exit_code == 2
  })
}

test "a bare 1 is refused, since it may have lost its %" with scenarios {
  with_model(one_source + "point wrapper: strip\n  reaches wrapper: 1", () => {
    expect run_on("wrapper: negative")
      == refused(`model:7: "1" could mean 1% or 100%, so write one of those`)
  })
}

test "a route is refused if its source is commented out" with scenarios {
  model_text = one_source + """
    point wrapper: strip
    # source gloves: 10%
      reaches wrapper: 90%
    """
  with_model(model_text, () => {
    expect run_on("wrapper: positive")
      == refused(`model:8: the source "gloves" is commented out, so comment out this route too`)
  })
}

test "a result that begins with a point's number is refused, and not skipped" with scenarios {
  model_text = one_source.replace("mixer", "mixer #3") + "point wrapper: strip"
  with_model(model_text, () => {
    write_file("results", "wrapper: negative\n#3 mixer: positive\n")
    expect run_command("model results") == refused(
      "results:2: no point's name begins with #; a space after the # makes this a comment"
    )
  })
}

test "comments and chances that only resemble a refused line are accepted" with scenarios {
  model_text = one_source.replace("  reaches mixer: 80%\n", "") + """
    point wrapper: strip
      # source of this figure: the audit
      reaches mixer: 1.0
      reaches wrapper: 0
    # source gloves: 10%
    #   reaches wrapper: 90%
    source trays: 20%
      reaches wrapper: 1/1
    """
  with_model(model_text, () => {
    write_file("results", "#mixer: positive\n# 3 mixer: positive\nmixer: negative\n")
    expect run_command("model results --brief")
      == CommandResult { stdout: saved_report("still_accepted") }
  })
}

fn cut_short(place: Str) -> CommandResult {
  refused("{place}: a # and a digit would cut this short; a space after the # makes it a comment")
}

test "two numbered runs are refused, and not counted as one" with scenarios {
  with_model(one_source + "round: run #1\n", () => {
    write_file("results", "mixer: positive in run #1\n" + "mixer: negative in run #2\n".repeat(2))
    expect run_command("model results") == cut_short("model:6")

    write_file("model", one_source + "round: Monday\n")
    write_file("results", "mixer: positive in Monday\nmixer: negative in Monday #2\n")
    expect run_command("model results") == cut_short("results:2")
  })
}

test "a numbered test or allergen is refused, and not cut short" with scenarios {
  with_model(one_source.replace(": strip", ": strip #2"), () => {
    expect run_command("model") == cut_short("model:3")

    write_file("model", one_source.replace("sesame", "Yellow #5"))
    expect run_command("model") == cut_short("model:1")
  })
}

test "a number in a point's name, or further into a comment, is accepted" with scenarios {
  model_text = """
    #1 line, after the refit
    allergen: sesame
    test strip: false positive 1%, false negative 5%
    round: run 1  # 2 people on shift
    round: run 2  #after the wet clean
    point mixer #2: strip
    source rework bin: 10%  # audit #4
      reaches mixer #2: 80%
    """
  results = """
    mixer #2: positive in run 1  # swab #2
    mixer #2: negative in run 2
    mixer #2: negative in run 2
    """
  with_model(model_text, () => {
    expect run_on(results) == CommandResult { stdout: saved_report("numbered_comments") }
  })
}

test "a numbered value is refused in its turn, after any mistake above it" with scenarios {
  with_model(one_source, () => {
    write_file("results", "mixer: negative\nmixr: positive\nmixer: negative #2\n")
    expect run_command("model results") == refused(`results:2: the model has no point named "mixr"`)
  })
}

test "a numbered value is refused before any other mistake in its line or below" with scenarios {
  with_model(one_source, () => {
    expect run_on("mixr: negative #2\nmixr: positive\n") == cut_short("-:1")

    write_file("model", "sauce gloves: 10% #2\nreaches oven: 5%\n")
    expect run_command("model") == cut_short("model:1")
  })
}

test "a line that can't be read at all is refused before any mistake above it" with scenarios {
  (line, message) = each(
    ("point be\u{200e}lt: strip", "this line has a control character"),
    ("point belt strip", `expected a colon, as in "NAME: VALUE"`),
  )
  with_model(one_source + "  reaches oven: {each("5%", "5% #2")}\n{line}\n", () => {
    write_file("results", "mixer: negative\n")
    expect run_command("model results") == refused("model:7: {message}")
  })
}
