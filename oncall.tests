// Whole reports, and the teams and periods that get one. The library's other subjects each have a
// file in test/.
import json
import ./src/helpers {
  easter, example, example_with, late_march, span, wall_time, weekend_window, weekly,
}
import ./test/report_helpers { pay_slips, shift_starts }

test "the example's Easter weekend has a timeline, a gap and everyone's pay" {
  found = report(Team.from_json(example), easter)
  expect shift_starts(found) == [
    "Fri 00:00 GMT Cy/Ann",
    "Fri 18:00 GMT Eve/Dee",
    "Sat 00:00 GMT Dee",
    "Sun 12:00 BST all_absent",
    "Sun 18:00 BST Dee",
    "Mon 00:00 BST Eve/Dee",
    "Mon 09:00 BST Ann/Bo",
  ]
  expect found.uncovered.map(gap => (gap.until - gap.from, gap.reason)) == [(6h, Gap.all_absent)]

  // Dee is first for 41 weekend hours, since the clocks go forward, and second for 15 holiday
  // hours.
  expect pay_slips(found) == ["Ann 97.50", "Bo 18.75", "Cy 90.00", "Dee 141.75", "Eve 75.00"]
}

test "a top layer whose windows are left out applies all week" {
  all_week = Team.from_json(example_with(",\n        \"only\": [{weekend_window}]", ""))
  expect pay_slips(report(all_week, late_march))
    == ["Ann 0.00", "Bo 0.00", "Cy 0.00", "Dee 466.50", "Eve 316.50"]
}

test "the lists of swaps, reliefs, absences, holidays and weekend days may be empty" {
  var bare = Team.from_json(example)
  bare.schedule = Schedule { ..bare.schedule, swaps: [], reliefs: [], absences: [] }
  bare.pay = Terms { ..bare.pay, holidays: [], weekend_days: [] }
  written = json.encode(bare)
  expect written.count(":[]") == 5

  found = report(Team.from_json(written), late_march)
  expect found.uncovered.is_empty()
  expect pay_slips(found) == ["Ann 178.50", "Bo 31.50", "Cy 210.00", "Dee 49.00", "Eve 128.50"]
}

test "a team that is written out and read back gets the same report" {
  original = Team.from_json(example)
  read_back = Team.from_json(json.encode(original))
  expect read_back == original

  (before, after) = (report(original, late_march), report(read_back, late_march))
  expect after.timeline == before.timeline and after.uncovered == before.uncovered
  expect after.statements == before.statements
}

test "a team that is built in code is checked too" {
  short_handed = Team { ..Team.from_json(example), people: ["Ann", "Bo", "Cy", "Dee"] }
  expect report(short_handed, easter) fails Problem.unknown_person("Eve", "layers[0]")
}

test "a period that leaves the calendar in UTC is refused" {
  in_tokyo = Team { ..Team.from_json(example), zone: "Asia/Tokyo" }
  in_denver = Team { ..in_tokyo, zone: "America/Denver" }
  first_day = span("0000-01-01 00:00", "0000-01-02 00:00")
  last_day = span("9999-12-31 00:00", "9999-12-31 23:59")
  expect report(in_tokyo, first_day) fails OutsideCalendar {}
  expect report(in_denver, last_day) fails OutsideCalendar {}
  expect report(in_denver, first_day).timeline.size == 1
    and report(in_tokyo, last_day).timeline.size == 2
}

test "a day that the clocks skip has no timeline and no pay" {
  in_samoa = Team { ..Team.from_json(example), zone: "Pacific/Apia" }
  found = report(in_samoa, span("2011-12-30 00:00", "2011-12-31 00:00"))
  expect found.timeline.is_empty() and found.statements.all(statement => statement.pay == 0)
}

// Text that's copied from a calendar or a chat often brings such a mark with it.
test "an invisible mark doesn't make a second Ann, to be her own backup" {
  pasted = Team.from_json(example.replace(`"Cy"`, `"Ann\u200e"`))
  expect report(pasted, easter) fails Problem.listed_twice("Ann\u{200e}")
}

test "a placeholder is paid and counts as cover, unless it's absent" {
  daily = Layer {
    people: ["Ann", "TBD"],
    starts: wall_time("2027-01-04 00:00"),
    turn: TurnLength { hours: 24 },
  }

  var vacant = Team {
    ..Team.from_json(example),
    people: ["Ann", "TBD"],
    schedule: Schedule { layers: [daily], when_absent: :backup_only },
  }

  two_days = span("2027-01-04 00:00", "2027-01-06 00:00")
  counted = report(vacant, two_days)
  expect shift_starts(counted) == ["Mon 00:00 GMT Ann/TBD", "Tue 00:00 GMT TBD/Ann"]
  expect pay_slips(counted) == ["Ann 60.00", "TBD 60.00"]

  vacant.schedule.absences.push(Absence {
    person: "TBD",
    during: span("2027-01-01 00:00", "2028-01-01 00:00"),
  })

  skipped = report(vacant, two_days)
  expect shift_starts(skipped) == ["Mon 00:00 GMT Ann"]
  expect pay_slips(skipped) == ["Ann 96.00", "TBD 0.00"]
}

test "an absence ends at a repeated time's first showing, or can be written to outlast the repeat" {
  (until, back) = each(("01:30", "Sun 01:30 BST Ann"), ("02:00", "Sun 02:00 GMT Ann"))
  away = Absence { person: "Ann", during: span("2027-10-31 00:00", "2027-10-31 {until}") }
  alone = Team {
    ..Team.from_json(example),
    schedule: Schedule { layers: [weekly(["Ann"])], absences: [away], when_absent: :backup_only },
  }

  expect shift_starts(report(alone, span("2027-10-31 00:00", "2027-11-01 00:00")))
    == ["Sun 00:00 BST all_absent", back]
}
