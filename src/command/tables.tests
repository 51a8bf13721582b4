// The report's tables: their ranks, their lengths, the moves and the next swab.
import server/scenarios { CommandResult, run_command, write_file }
import ../report
import ../samples { two_sources }
import ./running { run_on, saved_report, with_model }

test "sources that tie share a rank" with scenarios {
  with_model(two_sources + "source rework: 0.5", () => {
    printed = run_command("model").stdout
    expect ["1  tahini", "1  rework", "3  gloves"].all(row => printed.contains(row))
  })
}

test "five explanations are listed unless --top says otherwise" with scenarios {
  with_model(two_sources + "source rework: 0.5", () => {
    expect run_command("model").stdout.contains("(3 other explanations, 3 tied with rank 5)")
  })
}

test "explanations past --top are added up in one row" with scenarios {
  with_model(two_sources, () => {
    expect run_command("model --top 1").stdout
      .contains("62.50%  (3 other explanations, 1 tied with rank 1)")
    expect run_command("model --top 2").stdout.contains("25.00%  (2 other explanations)")
    expect run_command("model --top 0").exit_code == 2
  })
}

test "the row for unlisted explanations says how many tie with the last one listed" with scenarios {
  model_text = """
    allergen: sesame
    test strip: false positive 1%, false negative 5%
    point mixer: strip
    source left hopper: 10%
      reaches mixer: 90%
    source middle hopper: 10%
      reaches mixer: 90%
    source right hopper: 10%
      reaches mixer: 90%
    """
  with_model(model_text, () => {
    expect run_command("model - --top 2", input: "mixer: positive\n")
      == CommandResult { stdout: saved_report("tied_hoppers") }
  })
}

const thirteen_sources: Str = embed "../../test/models/thirteen_sources.model"

test "every source has a row, and the other tables have as many as --top asks for" with scenarios {
  set_time_limit(120s)
  results = """
    p1: negative
    p2: positive
    p3: negative
    p4: negative
    p5: positive
    p6: negative
    p7: positive
    p8: negative
    """
  with_model(thirteen_sources, () => {
    expect run_command("model - --top 8 --brief", input: results)
      == CommandResult { stdout: saved_report("thirteen_sources") }
  })
}

test "--brief leaves out the fractions, and nothing else" with scenarios {
  with_model(two_sources, () => {
    (before_fractions, _) = run_command("model").stdout.cut_text("\nEXACT FRACTIONS")
    expect run_command("model --brief").stdout == before_fractions + report.caution
  })
}

test "a result that moves nothing says so" with scenarios {
  with_model(two_sources, () => {
    expect run_on("office: negative").stdout.contains("office  1 negative  (none moved)\n")
  })
}

test "a first swab is recommended before there are any results" with scenarios {
  with_model(two_sources, () => {
    printed = run_command("model").stdout
    expect printed.contains("NEXT SWAB: mixer\n")
    expect printed.contains("positive     62.50%  tahini, 50.00% -> 80.00%")
    expect printed.contains("0.954  mixer   perfect  untested")
  })
}

test "no swab is recommended when none would tell anything" with scenarios {
  with_model(two_sources, () => {
    expect run_on("mixer: negative").stdout.contains("NEXT SWAB: no recommendation\n")
  })
}

test "a settled investigation has one explanation, and no next swab" with scenarios {
  model_text = """
    allergen: sesame
    test perfect: false positive 0%, false negative 0%
    point mixer: perfect
    point wrapper: perfect
    point office: perfect
    source rework bin: 20%
      reaches mixer: 80%
    source gloves: 10%
      reaches wrapper: 100%
    """
  results = """
    office: negative
    wrapper: negative
    mixer: positive
    """
  with_model(model_text, () => {
    write_file("results", results)
    expect run_command("model results") == CommandResult { stdout: saved_report("settled") }
  })
}
