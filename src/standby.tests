import ./helpers { london, span, weekly }
import ./schedule { Schedule }

fn tally_of(
  from: Str,
  until: Str,
  holidays: [Str] = [],
  weekend: [Weekday] = [:saturday, :sunday],
) -> Tally {
  schedule = Schedule { layers: [weekly(["Ann", "Bo"])], when_absent: :next_in_rotation }
  dates = holidays.map(text => time.Date.parse(text) else panic("a test's date is valid"))
  calendar = Calendar { weekend: Set.of(weekend), holidays: Set.of(dates) }
  tally(timeline.flatten(schedule, span(from, until)), calendar, london())
}

test "a week is split into weekdays and the weekend, for the first and the second" {
  totals = tally_of("2027-03-01 09:00", "2027-03-08 09:00")
  one_week = TimeSpent { weekday: 120h, weekend: 48h }
  expect totals.by_person
    == Map.of_pairs([("Ann", Standby { first: one_week }), ("Bo", Standby { second: one_week })])
}

test "a holiday on a weekend counts once, as a holiday" {
  totals = tally_of("2027-03-05 00:00", "2027-03-08 00:00", holidays: ["2027-03-06", "2027-03-06"])
  expect totals.by_person.get("Ann")?.first
    == TimeSpent { weekday: 24h, weekend: 24h, holiday: 24h }
}

test "a handover splits a holiday between two people" {
  totals = tally_of("2027-03-08 00:00", "2027-03-09 00:00", holidays: ["2027-03-08"])
  expect totals.by_person.get("Ann")
    == Standby { first: TimeSpent { holiday: 9h }, second: TimeSpent { holiday: 15h } }
}

test "the weekend can be on other days" {
  totals = tally_of("2027-03-05 12:00", "2027-03-08 00:00", weekend: [:friday, :saturday])
  expect totals.whole_period == TimeSpent { weekday: 24h, weekend: 36h }
}

test "the time that passes is counted when the clocks change" {
  expect tally_of("2027-10-31 00:00", "2027-11-01 00:00").whole_period == TimeSpent { weekend: 25h }
}

test "uncovered time belongs to the period, and to no person" {
  totals = tally_of("2027-03-01 00:00", "2027-03-01 09:00")
  expect totals.by_person.is_empty() and totals.whole_period == TimeSpent { weekday: 9h }
}
