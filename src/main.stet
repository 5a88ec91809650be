// The command: reads a closure as JSON, settles it and prints the result.
import cli
import depot_jobs { Closure, EmployeeId, Mistake, Settlement }
import io
import system

// Settles employees' claims to the remaining jobs when a depot closes.
data Options {
  file: cli.FileOrDash?,  // the closure, as JSON (standard input if left out)
  explain: Text?,         // print only the chain behind this employee's outcome
  json: Bool,             // print the whole settlement as JSON
} where not (json and explain is not none), "--json and --explain can't be used together"

Options is cli.Cli { file as "FILE", explain as "--explain EMPLOYEE" }

type Failure = bad_input(Text) | read_failed(Text) | write_failed(Text)

fn read_closure(file: cli.FileOrDash?) -> Closure {
  input = io.reader_or_stdin(file?.path()).read_all() catch e { fail Failure.read_failed("{e}") }

  depot_jobs.read_json(input) catch e {
    // The error's own text hides ids, which the user needs to find the mistake.
    fail Failure.bad_input(if e.path.is_empty() { "{e.reason}" } else { "{e.path}: {e.reason}" })
  }
}

fn render(settled: Settlement, options: Options) -> Text {
  if options.json { return depot_jobs.json_report(settled) }
  id = options.explain else return depot_jobs.text_report(settled)
  depot_jobs.explain(settled, EmployeeId(id))
    else fail Failure.bad_input("the employee {id} isn't listed")
}

fn print(output: Str) {
  io.with_stdout(add => add(output)) catch e {
    fail Failure.write_failed("the output is incomplete: {e.text()}")
  }
}

fn run(options: Options) {
  settled = depot_jobs.settle(read_closure(options.file)) catch Mistake(mistake) {
    fail Failure.bad_input("{mistake}")
  }

  print(render(settled, options))
}

// Prints the message on standard error, with any control characters escaped, and returns the code.
fn report_error(exit_code: u8, message: Str) -> u8 {
  io.report(exit_code, "depot-jobs: {system.unquoted_line(message)}")
}

fn report_failure(failure: Failure) -> u8 {
  match failure {
    :bad_input(message) => report_error(1, message)
    :read_failed(message) => report_error(2, message)
    :write_failed(message) => report_error(3, message)
  }
}

fn main() -> u8 {
  // The help is printed here, so that losing it is reported like any other output.
  options = cli.read<Options>("depot-jobs", prints_help: false) catch e {
    if e.reason is not :help { return cli.report(e) }
    print(e.help.map(line => "{line}\n").join("")) catch failure { return report_failure(failure) }
    return 0
  }

  run(options) catch failure { return report_failure(failure) }
  0
}
