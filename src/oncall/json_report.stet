// Writes a report or a list of candidates as JSON, for a pager or a payroll system. Moments are in
// UTC.
import json { Json }
import oncall { Candidate, HolidayShare, Money, Name, Report, TimeSpent, Uncovered }

data Document { timeline: List<ShiftRow>, uncovered: List<Uncovered>, people: List<PersonRow> }
data ShiftRow { from: Moment, until: Moment, first: Name?, second: Name? }
data Seconds { weekday: Int, weekend: Int, holiday: Int }

data PersonRow {
  person: Name,
  seconds_first: Seconds,
  seconds_second: Seconds,
  pay: Money,
  holiday_share: HolidayShare?,
}

data CandidateList { candidates: List<CandidateRow> }

// The figures are in seconds.
data CandidateRow {
  person: Name,
  uncovered: Int,
  no_second: Int,
  longest_run: Int,
  time_first: Int,
}

Document is Json
CandidateList is Json
ShiftRow is Json { writes_null = true }
PersonRow is Json { writes_null = true }

pub fn render(report: Report) -> Text {
  timeline = report.timeline.map(shift => ShiftRow {
    from: shift.from,
    until: shift.until,
    first: shift.cover.first(),
    second: shift.cover.second(),
  })

  people = report.statements.map(statement => PersonRow {
    person: statement.person,
    seconds_first: in_seconds(statement.standby.first),
    seconds_second: in_seconds(statement.standby.second),
    pay: statement.pay,
    holiday_share: statement.holiday_share,
  })

  json.encode(Document { timeline, uncovered: report.uncovered, people }) + "\n"
}

pub fn render_candidates(found: [Candidate]) -> Text {
  candidates = found.map(candidate => CandidateRow {
    person: candidate.person,
    uncovered: candidate.uncovered.seconds(),
    no_second: candidate.no_second.seconds(),
    longest_run: candidate.longest_run.seconds(),
    time_first: candidate.time_first.seconds(),
  })

  json.encode(CandidateList { candidates }) + "\n"
}

fn in_seconds(spent: TimeSpent) -> Seconds {
  Seconds {
    weekday: spent.weekday.seconds(),
    weekend: spent.weekend.seconds(),
    holiday: spent.holiday.seconds(),
  }
}
