// The command line of watch-aging. This is the only module that reads files or prints.
import cli
import io
import system
import ./cell { Percent }
import ./daily
import ./monthly
import ./study
import ./summary

pub type Report = summary | months | days

// Ages a watch battery through its wearers' routines, and finds when it starts to shut down early.
data Options {
  study: cli.FileOrDash,      // the study, as JSON, or - for standard input
  report: Report = :summary,  // what to print
  margins: Bool,              // also report when the watch could first shut down
  wearer: Text?,              // try only this wearer
  ceiling: Percent?,          // try only this charge ceiling
  rule: Text?,                // try only this rule
}

Options is cli.Cli {
  study as "STUDY"
  report as "--report"
  margins as "--margins"
  wearer as "--wearer NAME"
  ceiling as "--ceiling PERCENT"
  rule as "--rule NAME"
}

// Returns the report, and its lines for standard error.
fn report(source: [u8], options: Options) -> (Text, List<Text>) {
  chosen = study.parse(source).narrowed(options.wearer, options.ceiling, options.rule)
  results = chosen.run(options.margins)
  match options.report {
    :summary => (summary.report(results), [])
    :months => (monthly.report(results), [])
    :days => (daily.report(results), daily.warnings(results))
  }
}

fn complain(exit_code: u8, message: Str) -> u8 {
  io.report(exit_code, "watch-aging: {system.unquoted_line(message)}")
}

fn main() -> u8 {
  options = cli.read<Options>("watch-aging") catch e { return cli.report(e) }
  source = io.reader_or_stdin(options.study.path()).read_all() catch e { return complain(2, "{e}") }
  (text, warnings) = report(source, options) catch mistake { return complain(1, mistake.message) }

  // These go first, since a reader that stops early, such as head, ends the program.
  for warning in warnings { io.print_error("watch-aging: {warning}") }
  io.with_stdout(print => print(text)) catch e {
    return complain(3, "the output is incomplete: {e.text()}")
  }

  0
}
