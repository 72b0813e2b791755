// Lays a report or a list of candidates out as tables, for people to read.
import oncall { Candidate, Gap, Report, Statement }
import unicode

pub fn render(report: Report) -> Text {
  [
    "Timeline\n{timeline_table(report)}",
    "Uncovered\n{uncovered_table(report)}",
    "Standby pay\n{pay_table(report.statements)}",
    "Holidays\n{holiday_table(report.statements)}",
  ].join("\n")
}

pub fn render_candidates(candidates: [Candidate]) -> Text {
  headings: List<Text> = ["Person", "Uncovered", "No second", "Longest run", "Hours first"]
  rows: List<List<Text>> = candidates.map(candidate => [
    candidate.person,
    hours(candidate.uncovered),
    hours(candidate.no_second),
    hours(candidate.longest_run),
    hours(candidate.time_first),
  ])
  "Candidates\n{layout(headings, rows, [:left, :right, :right, :right, :right])}"
}

fn timeline_table(report: Report) -> Text {
  rows: List<List<Text>> = report.timeline.map(shift => [
    local_time(report, shift.from),
    local_time(report, shift.until),
    shift.cover.first() else "UNCOVERED",
    shift.cover.second() else "-",
  ])
  layout(["From", "Until", "First", "Second"], rows, [])
}

fn uncovered_table(report: Report) -> Text {
  rows: List<List<Text>> = report.uncovered.map(gap => [
    local_time(report, gap.from),
    local_time(report, gap.until),
    hours(gap.until - gap.from),
    explain(gap.reason),
  ])
  layout(["From", "Until", "Hours", "Why"], rows, [:left, :left, :right])
}

fn pay_table(statements: [Statement]) -> Text {
  rows: List<List<Text>> = statements.map(statement => [
    statement.person,
    hours(statement.standby.first.total()),
    hours(statement.standby.second.total()),
    "{statement.pay}",
  ])
  layout(["Person", "Hours first", "Hours second", "Pay"], rows, [:left, :right, :right, :right])
}

fn holiday_table(statements: [Statement]) -> Text {
  var rows = List<List<Text>>()
  for statement in statements {
    share = statement.holiday_share else continue
    rows.push([
      statement.person,
      hours(statement.standby.first.holiday),
      "{share.first}%",
      hours(statement.standby.second.holiday),
      "{share.second}%",
    ])
  }

  layout(["Person", "Hours first", "Share", "Hours second", "Share"], rows, [
    :left,
    :right,
    :right,
    :right,
    :right,
  ])
}

fn layout(take headings: List<Text>, rows: [List<Text>], alignments: [unicode.Align]) -> Text {
  if rows.is_empty() { "None.\n" } else { unicode.format_table([headings] + rows, alignments) }
}

table explain(gap: Gap) -> Str {
  :no_rotation => "no layer applies"
  :all_absent  => "everyone who could be called is absent"
}

fn hours(length: Duration) -> Text { "{length / 1h}:{(length / 1m % 60).zero_pad(2)}" }

fn local_time(report: Report, moment: Moment) -> Text { report.zone.format("%a %F %R %Z", moment) }
