// The crimp-mailer command. This is the only module that reaches the outside world.
import cli
import io
import system
import ./report { Report }
import ./results

// Reads a day's continuity results.
data Options {
  file: cli.File,  // the tester's CSV file
}

Options is cli.Cli { file as "FILE" }

// The ways that a run can fail. Each one holds the message for the user.
type Failure = bad_input(Text)

fn read_results(file: cli.File) -> results.Results {
  bytes = io.read(file.path()) catch e { fail Failure.bad_input("{e}") }
  results.read(bytes) catch problem { fail Failure.bad_input("{file.text()}, line 1: {problem}") }
}

fn run(options: Options) {
  report = Report.new(options.file.text(), read_results(options.file))
  Console.print(report.draft().trim_end())
}

fn report_error(exit_code: u8, message: Str) -> u8 {
  io.report(exit_code, "crimp-mailer: {system.unquoted_line(message)}")
}

fn main() -> u8 {
  options = cli.read<Options>("crimp-mailer") catch e { return cli.report(e) }
  run(options) catch failure {
    return match failure {
      :bad_input(message) => report_error(2, message)
    }
  }

  0
}
