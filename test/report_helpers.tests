// Turns a report into short lines of text, for tests to compare.
import oncall { Report, Team }
import ../src/helpers { describe, example, late_march }

pub fn pay_slips(found: Report) -> List<Text> {
  found.statements.map(statement => "{statement.person} {statement.pay}")
}

pub fn shift_starts(found: Report) -> List<Text> {
  found.timeline.map(shift => "{found.zone.format("%a %R %Z", shift.from)} {describe(shift.cover)}")
}

// Lists the shifts that aren't in the example's own report.
pub fn new_shifts(found: Report) -> List<Text> {
  usual = oncall.report(Team.from_json(example), late_march)
  found.timeline.filter(shift => not usual.timeline.has(shift)).map(shift => {
    (from, until) =
      (found.zone.format("%d %R", shift.from), found.zone.format("%d %R", shift.until))
    "{from} to {until} {describe(shift.cover)}"
  })
}
