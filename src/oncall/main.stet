// The command: reads a team's file, and prints its report for a range of days.

must only panic explicitly

import cli
import io
import oncall { Span, Team, WallTime }
import system
import time
import ./json_report
import ./text_report

// Prints who is on call, the uncovered stretches, and each person's pay and share of holidays.
data Options {
  file: cli.File,
  from: time.Date,  // the first day
  to: time.Date,    // the last day, which is included
  json: Bool,       // print JSON instead of tables
} where from <= to, "--from is after --to"

Options is cli.Cli { file as "FILE", from as "--from DATE", to as "--to DATE" }

fn report_error(exit_code: u8, message: Str) -> u8 {
  io.report(exit_code, "oncall: {system.unquoted_line(message)}")
}

fn main() -> u8 {
  options = cli.read<Options>("oncall") catch e { return cli.report(e) }
  day_after = options.to.plus_days(1)
    else return cli.report(cli.invalid("oncall", "--to must be before 9999-12-31"))
  period = Span { from: WallTime.start_of(options.from), until: WallTime.start_of(day_after) }

  source = io.read(options.file.path()) catch e { return report_error(2, "{e}") }
  report = oncall.report(Team.from_json(source), period) catch e { return report_error(1, "{e}") }
  output = if options.json { json_report.render(report) } else { text_report.render(report) }
  io.write_stdout(output) catch e { return report_error(3, "the output is incomplete: {e}") }

  0
}
