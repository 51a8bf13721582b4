// These tests run the real main on a simulated machine.
import random
import server/scenarios { CommandResult, run_command, start_command, write_file }
import ./samples { no_false_positives, one_source, two_sources }
import ./small_world { World }
import ./command/running { run_on, saved_report, with_model }

test "the whole report, for a case that can be worked by hand" with scenarios {
  with_model(two_sources, () => {
    write_file("results", "mixer: positive\npacker: negative\n")
    expect run_command("model results") == CommandResult { stdout: saved_report("two_sources") }
  })
}

test "impossible results are flagged, with no ranking" with scenarios {
  with_model(two_sources, () => {
    expect run_on("mixer: positive\noffice: positive\npacker: negative")
      == CommandResult { exit_code: 1, stdout: saved_report("impossible") }
  })
}

test "an untested line is the same as no line, and a negative isn't" with scenarios {
  with_model(two_sources, () => {
    without_results = run_command("model")
    expect run_on(each("", "packer: untested")) == without_results
    expect run_on("packer: negative").stdout.contains("gloves  25.00%   6.90%")
  })
}

test "sources that tie share a rank" with scenarios {
  with_model(two_sources + "source rework: 0.5", () => {
    printed = run_command("model").stdout
    expect ["1  tahini", "1  rework", "3  gloves"].all(row => printed.contains(row))
  })
}

test "explanations past --top are added up in one row" with scenarios {
  with_model(two_sources, () => {
    expect run_command("model --top 1").stdout
      .contains("62.50%  (3 other explanations, 1 tied with rank 1)")
    expect run_command("model --top 2").stdout.contains("25.00%  (2 other explanations)")
    expect run_command("model --top 0").exit_code == 2
  })
}

test "that row says how many of them tie with the last one listed" with scenarios {
  model_text = """
    allergen: sesame
    test strip: false positive 1%, false negative 5%
    point mixer: strip
    source left hopper: 10%
      reaches mixer: 90%
    source middle hopper: 10%
      reaches mixer: 90%
    source right hopper: 10%
      reaches mixer: 90%
    """
  with_model(model_text, () => {
    expect run_command("model - --top 2", input: "mixer: positive\n")
      == CommandResult { stdout: saved_report("tied_hoppers") }
  })
}

test "a positive that's put down to a false alarm comes with a warning" with scenarios {
  with_model(two_sources, () => {
    expect run_on("mixer: negative\npacker: positive").stdout.contains("false alarm")
    expect not run_on(each("mixer: negative", "mixer: positive")).stdout.contains("false alarm")
  })
}

test "that warning isn't lost when a positive somewhere else has a source" with scenarios {
  with_model(two_sources + "point finished bar: strip", () => {
    alone = "finished bar: positive\n".repeat(3)
    expect run_on(each(alone, alone + "mixer: positive")).stdout.contains("false alarm")
  })
}

test "a positive that only a catch-all source explains is still named" with scenarios {
  model_text = one_source + """
    test lab: false positive 0.5%, false negative 2%
    point wrapper: strip
    point finished bar: lab
    source something else: 100%
      reaches mixer: 1%
      reaches wrapper: 1%
      reaches finished bar: 1%
    """
  results = """
    finished bar: positive
    mixer: positive
    finished bar: positive
    wrapper: negative
    mixer: negative
    mixer: positive
    finished bar: positive
    """
  with_model(model_text, () => {
    expect run_command("model - --top 1 --brief", input: results)
      == CommandResult { stdout: saved_report("catch_all") }
  })
}

test "an impossible report names the positives that aren't in its conflict too" with scenarios {
  with_model(no_false_positives + "point office: strip", () => {
    expect run_command("model - --brief", input: "office: positive\nmixer: positive\n")
      == CommandResult { exit_code: 1, stdout: saved_report("two_positives_impossible") }
  })
}

// No list of banned words could stop these from coming to sound like an all-clear.
test "the notes that could reassure a reader keep their wording" with scenarios {
  with_model(two_sources, () => {
    printed = run_on("mixer: negative\npacker: positive").stdout.words().list().join(" ")
    expect printed.contains(
      "(none of the listed sources) The first explanation takes every positive at these points for "
        + "a false alarm. A source or a route that isn't listed could also have caused them, and "
        + "hasn't been weighed. packer 1 positive RESULTS"
    )
    expect printed.contains(
      "no recommendation No swab at a listed point is expected to move the odds measurably. EXACT"
    )
  })
}

test "thousands of negatives all count, and still rule nothing out" with scenarios {
  with_model(two_sources, () => {
    printed = run_on("packer: negative\n".repeat(3000)).stdout
    expect printed.contains("Swabs: 0 positive and 3000 negative, at 1 of 3 points\n")
    expect printed.contains("gloves  25.00%  <0.01%\n")
  })
}

test "five explanations are listed unless --top says otherwise" with scenarios {
  with_model(two_sources + "source rework: 0.5", () => {
    expect run_command("model").stdout.contains("(3 other explanations, 3 tied with rank 5)")
  })
}

const thirteen_sources: Str = embed "../test/models/thirteen_sources.model"

test "every source has a row, and the other tables have as many as --top asks for" with scenarios {
  set_time_limit(120s)
  results = """
    p1: negative
    p2: positive
    p3: negative
    p4: negative
    p5: positive
    p6: negative
    p7: positive
    p8: negative
    """
  with_model(thirteen_sources, () => {
    expect run_command("model - --top 8 --brief", input: results)
      == CommandResult { stdout: saved_report("thirteen_sources") }
  })
}

test "a result that moves nothing says so" with scenarios {
  with_model(two_sources, () => {
    expect run_on("office: negative").stdout.contains("office  1 negative  (none moved)\n")
  })
}

test "a first swab is recommended before there are any results" with scenarios {
  with_model(two_sources, () => {
    printed = run_command("model").stdout
    expect printed.contains("NEXT SWAB: mixer\n")
    expect printed.contains("positive     62.50%  tahini, 50.00% -> 80.00%")
    expect printed.contains("0.954  mixer   perfect  untested")
  })
}

test "no swab is recommended when none would tell anything" with scenarios {
  with_model(two_sources, () => {
    expect run_on("mixer: negative").stdout.contains("NEXT SWAB: no recommendation\n")
  })
}

test "a test that's no better than guessing is pointed out" with scenarios {
  with_model(two_sources, () => {
    write_file("swapped", two_sources.replace("negative 20%", each("negative 90%", "negative 95%")))
    write_file("poor", two_sources.replace("negative 20%", "negative 89.9%"))
    expect run_command("swapped").stdout.contains("CHECK THE ERROR RATES OF: strip\n")
    expect not run_command("poor").stdout.contains("CHECK")
  })
}

test "a poor test is named once, however many points use it" with scenarios {
  with_model(two_sources.replace("false negative 0", "false negative 1.0"), () => {
    expect run_command("model").stdout.contains("CHECK THE ERROR RATES OF: perfect\n")
  })
}

test "--brief leaves out the fractions, and nothing else" with scenarios {
  with_model(two_sources, () => {
    (before_fractions, _) = run_command("model").stdout.cut_text("\nEXACT FRACTIONS")
    expect run_command("model --brief").stdout == before_fractions + report.caution
  })
}

test "the printed fractions match the slow model" (world: World) with scenarios {
  if world.joint(world.taken).sum() == 0 { return }
  with_model(world.model_text(), () => {
    printed = run_on(world.results_text(world.taken)).stdout
    for source, fraction in world.source_fractions(world.taken) {
      expect printed.contains("\n  s{source}  {fraction}\n")
    }
  })
}

test "even with every source ruled out, no product is called safe" with scenarios {
  with_model(two_sources, () => {
    printed = run_on("mixer: negative\npacker: negative\noffice: negative").stdout
    expect printed.contains("tahini  50.00%   0%")
    expect printed.ends_with("clears any product for release.\n")
    expect not printed.lower_ascii().contains(each("safe", "free"))
  })
}

test "any order of results gives one report, which flags just the impossible" (
  world: World,
  seed: u64,
) with scenarios {
  var shuffled = copy world.taken[..], rng = random.new(seed)
  rng.shuffle(edit shuffled)
  is_impossible = world.joint(world.taken).sum() == 0
  with_model(world.model_text(), () => {
    outcome = run_on(world.results_text(world.taken))
    expect run_on(world.results_text(shuffled)) == outcome
    expect outcome.exit_code == if is_impossible { 1 } else { 0 }
    expect outcome.stdout.contains("IMPOSSIBLE") == is_impossible
    expect outcome.stdout.contains("Rank") == not is_impossible
    expect not outcome.stdout.lower_ascii().contains("safe")
  })
}

test "a report that can't be written is an error" with scenarios {
  with_model(two_sources, () => {
    process = start_command("model")
    process.close_output()
    expect process.wait_for_exit(1m) == 3
  })
}
