// Helpers for the tests in this folder, which run the real main on a simulated machine.
import server/scenarios { CommandResult, run_command }
import ../main

pub fn with_model(model_text: Str, scene: fn()) {
  scenarios.run(main.main, autostart: false, files: [("model", model_text)], scene)
}

pub fn run_on(results: Str) -> CommandResult { run_command("model -", input: results) }

const saved_reports = embed "../../test/reports/"

// The text of test/reports/NAME.out.
pub fn saved_report(name: Str) -> Text {
  (_, contents) = saved_reports.first_where(((file, _)) => file == "{name}.out")
    else panic("there's no saved report named {name}")
  contents.utf8() else panic("a report is text")
}

pub fn refused(message: Str) -> CommandResult {
  CommandResult { exit_code: 2, stderr: "swabs: {message}\n" }
}
