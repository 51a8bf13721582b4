// One whole run of the real main, on a simulated machine. The tests of each rule are in command/.
import server/scenarios { CommandResult, run_command, start_command, write_file }
import ./samples { two_sources }
import ./command/running { saved_report, with_model }

test "the whole report, for a case that can be worked by hand" with scenarios {
  with_model(two_sources, () => {
    write_file("results", "mixer: positive\npacker: negative\n")
    expect run_command("model results") == CommandResult { stdout: saved_report("two_sources") }
  })
}

test "a report that can't be written is an error" with scenarios {
  with_model(two_sources, () => {
    process = start_command("model")
    process.close_output()
    expect process.wait_for_exit(1m) == 3
  })
}
