// Names and lines that are typed in different ways, or pasted from elsewhere.
import server/scenarios { CommandResult, run_command, write_file }
import ../samples { one_source, two_sources }
import ./running { refused, run_on, saved_report, with_model }

// The thorough tests damage these files, so they have every part of the two formats.
test "a case gives the same report, however its files are written" with scenarios {
  pasted_model = """
    \u{feff}# Line 2, after the café's order
    allergen: sesame  # declared: none

    test strip: false positive .1, false negative 20.0 %
    test perfect: false positive 0%, false negative 0/3
    point mixer: Perfect
    point packer:\tstrip
    source gloves: 0.25
    \treaches MIXER: 100%
    \treaches pack\u{ad}er: 2 / 2
    point office\u{a0}: perfect
    source tahini: 50%
      reaches mixer: 1.0
    """
  with_model(pasted_model.replace("\n", "\r\n"), () => {
    write_file(
      "results",
      "# Tuesday\r\nPacker: NEGATIVE # 6:00\n\noffice: untested\nmixer:positive",
    )
    expect run_command("model results") == CommandResult { stdout: saved_report("two_sources") }
  })
}

test "pasted files are read as they look, even where a round's name has the word in"
    with scenarios {
  model_text = """
    \u{feff}allergen: sesame
    test rapid strip: false positive 2%, false negative 10%
    round: check in 06:00
    point big\u{a0}mixer:\tRapid  Strip
    source rework bin: 1/8
    \treaches BIG mi\u{200b}xer: 0.75

    """
  results = """
    Big Mixer: POSITIVE IN Check\u{a0}In 06:00
    big mixer: untested
    big mixer: negative in check in 06:00
    """
  with_model(model_text.replace("\n", "\r\n"), () => {
    expect run_on(results.replace("\n", "\r\n")) == CommandResult { stdout: saved_report("pasted") }
  })
}

// A zero-width space often comes along with text that's pasted from a web page or a chat.
test "an invisible character can't hide a positive, or let a source in twice" with scenarios {
  with_model(two_sources, () => {
    write_file("hidden", two_sources + "point \u{200b}#3 belt: strip")
    write_file("twice", two_sources + "source tahini\u{200b}: 1/2")
    expect run_command("hidden -", input: "#3 belt: positive")
      == refused("hidden:12: a point's name can't begin with #, or its results would be comments")
    expect run_command("twice")
      == refused("twice:12: there's already a source named \"tahini\u{200b}\"")
  })
}

test "Turkish names match in another case, and are printed as declared" with scenarios {
  model_text = one_source + """
    point İç bant: strip
      reaches iç bant: 60%
    round: Salı
    round: Çarşamba
    """
  results = """
    MİXER: positive in SALI
    iç bant: positive in salı
    İÇ BANT: negative in ÇARŞAMBA
    """
  with_model(model_text, () => {
    expect run_command("model - --as-of SALI --brief", input: results)
      == CommandResult { stdout: saved_report("turkish") }
  })
}

test "a Turkish name can't be declared again in another case" with scenarios {
  with_model(one_source + "point Izgara: strip\npoint ızgara: strip\n", () => {
    expect run_on("mixer: negative") == refused(`model:7: there's already a point named "ızgara"`)
  })
}
