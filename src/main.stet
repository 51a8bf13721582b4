// The swabs command. It reads a model and its results, and prints the report.
import cli
import io
import system
import ./combination
import ./entries { Mistake }
import ./evidence
import ./layout
import ./model { Model }
import ./model_file
import ./report
import ./swabs { Swab }

// Weighs possible allergen sources against swab results, and picks the next swab.
data Options {
  model: cli.File,           // the sources, swab points and tests
  results: cli.FileOrDash?,  // a line for each swab, such as "mixer: positive"; - is standard input
  top: layout.RowCount = 5,  // how many explanations and points to list
  brief: Bool,               // leave out the exact fractions
  as_of: cli.AnyText?,       // weigh only this round and the earlier ones
}

Options is cli.Cli {
  model as "MODEL",
  results as "RESULTS",
  top as "-n --top N",
  brief as "-b --brief",
  as_of as "--as-of ROUND"
}

const exit_impossible: u8 = 1
const exit_bad_input: u8 = 2
const exit_output_lost: u8 = 3

// Up to here, a report takes a few seconds.
const quick_source_count = 16

type Failure { exit_code: u8, message: Text }
  claim @exit_code >= 2

fn bad_input(file_name: Str, mistake: Mistake) -> Failure {
  place = if mistake.line_number is some(line) { "{file_name}:{line}" } else { "{file_name}" }
  Failure { exit_code: exit_bad_input, message: "{place}: {mistake.message}" }
}

// Reads standard input if there's no path.
fn read_and_parse<T: Owned>(path: Path?, name: Str, parse: fn(Str) -> T fails Mistake) -> T {
  contents = io.reader_or_stdin(path).read_all() catch e {
    fail Failure { exit_code: exit_bad_input, message: e.unquoted() }
  }

  text = contents.utf8()
    else fail bad_input(name, Mistake { line_number: none, message: "it isn't UTF-8 text" })
  parse(text) catch mistake { fail bad_input(name, mistake) }
}

fn round_named(name: Str, model: Model) -> Size {
  model.round_names().find(name) else fail Failure {
    exit_code: exit_bad_input,
    message: "--as-of: the model has no round named \"{name}\"",
  }
}

fn run(options: Options) -> u8 {
  // The report is printed whole, with its caution, and nothing else is.
  claim if succeeds {
    any report.write returned made {
      io.printed() == made.text.bytes and result == if made.is_impossible { 1 } else { 0 }
    }
  }

  // It's made from the model and all of the results that were read, with the options as given.
  claim before report.write(reported, every_site, last_round, asked) {
    read_and_parse<Model> returned reported
      and (any evidence.gather(used, counted) returned gathered {
        gathered == every_site
          and used == reported
          and if options.results is none {
            counted.is_empty()
          } else {
            any read_and_parse<List<Swab>> returned entered { entered == counted }
          }
      })
      and asked == report.Detail { top: options.top, has_fractions: not options.brief }
      and if options.as_of is some(name) {
        last_round is not none and last_round == reported.round_names().find(name.text())
      } else {
        last_round is none
      }
  }

  model = read_and_parse(options.model.path(), options.model.text(), model_file.parse)
  results = if options.results is some(file) {
    read_and_parse(file.path(), file.text(), text => swabs.parse(text, model))
  } else {
    []
  }

  as_of = if options.as_of is some(name) { round_named(name.text(), model) } else { none }
  if model.sources.size > quick_source_count {
    combinations = combination.count(model.sources.size).with_commas()
    io.print_error("swabs: weighing {combinations} combinations; each source doubles the time")
  }

  detail = report.Detail { top: options.top, has_fractions: not options.brief }
  written = report.write(model, evidence.gather(model, results), as_of, detail)
  io.write_stdout(written.text) catch e {
    fail Failure { exit_code: exit_output_lost, message: "the report is incomplete: {e}" }
  }

  if written.is_impossible { exit_impossible } else { 0 }
}

fn main() -> u8 {
  // No failure can pass for a report, whether of a ranking or of impossible results.
  claim if run failed _ { result >= 2 }
  claim every run returned exit_code { result == exit_code }

  options = cli.read<Options>("swabs") catch e { return cli.report(e) }
  run(options) catch failure {
    io.report(failure.exit_code, "swabs: {system.unquoted_line(failure.message)}")
  }
}
