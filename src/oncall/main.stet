// The command: reads a team's file, and prints its report for a range of days, or the candidates to
// relieve someone.

must only panic explicitly

import cli
import io
import oncall { Span, Team, WallTime }
import system
import time
import ./json_report
import ./text_report

// Prints who is on call, the uncovered stretches, and each person's pay and share of holidays,
// or else who could relieve someone.
data Options {
  file: cli.File,
  from: time.Date,   // the first day
  to: time.Date,     // the last day, which is included
  json: Bool,        // print JSON instead of tables
  relieve: Text?,    // list who could relieve this person, in place of the report
  start: WallTime?,  // when that relief starts, such as "2027-01-18 09:00"
  end: WallTime?,    // when it ends
} where from <= to, "--from is after --to"

Options is cli.Cli {
  file as "FILE",
  from as "--from DATE",
  to as "--to DATE",
  relieve as "--relieve NAME",
  start as "--start TIME",
  end as "--end TIME"
}

type Request = report | candidates(person: Text, during: Span)

fn Options.request(self, period: Span) -> Request fails cli.Error {
  if @relieve is none and @start is none and @end is none { return :report }
  (some(person), some(from), some(until)) = (@relieve, @start, @end)
    else fail cli.invalid("oncall", "--relieve, --start and --end must be given together")
  if from.minute >= until.minute { fail cli.invalid("oncall", "--start must be before --end") }

  during = Span { from, until }
  if not period.contains(during) {
    fail cli.invalid("oncall", "--start and --end must be within the days from --from to --to")
  }

  :candidates(person, during)
}

fn answer(request: Request, team: Team, period: Span, as_json: Bool) -> Text {
  match request {
    :report => {
      report = oncall.report(team, period)
      if as_json { json_report.render(report) } else { text_report.render(report) }
    }
    :candidates(person, during) => {
      found = oncall.candidates(team, period, person, during)
      if as_json {
        json_report.render_candidates(found)
      } else {
        text_report.render_candidates(found)
      }
    }
  }
}

fn report_error(exit_code: u8, message: Str) -> u8 {
  io.report(exit_code, "oncall: {system.unquoted_line(message)}")
}

fn main() -> u8 {
  options = cli.read<Options>("oncall") catch e { return cli.report(e) }
  day_after = options.to.plus_days(1)
    else return cli.report(cli.invalid("oncall", "--to must be before 9999-12-31"))
  period = Span { from: WallTime.start_of(options.from), until: WallTime.start_of(day_after) }
  request = options.request(period) catch e { return cli.report(e) }

  source = io.read(options.file.path()) catch e { return report_error(2, "{e}") }
  output = answer(request, Team.from_json(source), period, options.json) catch e {
    return report_error(1, "{e}")
  }

  io.write_stdout(output) catch e { return report_error(3, "the output is incomplete: {e}") }

  0
}
