import json
import tzdata
import ./src/helpers {
  at, chain, describe, example, example_relieving, example_with, example_with_last_resort, relief,
  span, thursday, wall_time, weekend_window, weekly, zone_named, example_with_flo,
}

const easter = span("2027-03-26 00:00", "2027-03-30 00:00")
const late_march = span("2027-03-22 00:00", "2027-04-01 00:00")

fn pay_slips(found: Report) -> List<Text> {
  found.statements.map(statement => "{statement.person} {statement.pay}")
}

test "the example's Easter weekend has a timeline, a gap and everyone's pay" {
  found = report(Team.from_json(example), easter)
  expect shift_starts(found) == [
    "Fri 00:00 GMT Cy/Ann",
    "Fri 18:00 GMT Eve/Dee",
    "Sat 00:00 GMT Dee",
    "Sun 12:00 BST all_absent",
    "Sun 18:00 BST Dee",
    "Mon 00:00 BST Eve/Dee",
    "Mon 09:00 BST Ann/Bo",
  ]
  expect found.uncovered.map(gap => (gap.until - gap.from, gap.reason)) == [(6h, Gap.all_absent)]

  // Dee is first for 41 weekend hours, since the clocks go forward, and second for 15 holiday
  // hours.
  expect pay_slips(found) == ["Ann 97.50", "Bo 18.75", "Cy 90.00", "Dee 141.75", "Eve 75.00"]
}

test "a top layer whose windows are left out applies all week" {
  all_week = Team.from_json(example_with(",\n        \"only\": [{weekend_window}]", ""))
  expect pay_slips(report(all_week, late_march))
    == ["Ann 0.00", "Bo 0.00", "Cy 0.00", "Dee 466.50", "Eve 316.50"]
}

test "the lists of swaps, reliefs, absences, holidays and weekend days may be empty" {
  var bare = Team.from_json(example)
  bare.schedule = Schedule { ..bare.schedule, swaps: [], reliefs: [], absences: [] }
  bare.pay = Terms { ..bare.pay, holidays: [], weekend_days: [] }
  written = json.encode(bare)
  expect written.count(":[]") == 5

  found = report(Team.from_json(written), late_march)
  expect found.uncovered.is_empty()
  expect pay_slips(found) == ["Ann 178.50", "Bo 31.50", "Cy 210.00", "Dee 49.00", "Eve 128.50"]
}

test "a team that is written out and read back gets the same report" {
  original = Team.from_json(example)
  read_back = Team.from_json(json.encode(original))
  expect read_back == original

  (before, after) = (report(original, late_march), report(read_back, late_march))
  expect after.timeline == before.timeline and after.uncovered == before.uncovered
  expect after.statements == before.statements
}

test "a team that is built in code is checked too" {
  short_handed = Team { ..Team.from_json(example), people: ["Ann", "Bo", "Cy", "Dee"] }
  expect report(short_handed, easter) fails team.Problem.unknown_person("Eve", "layers[0]")
}

test "a period that leaves the calendar in UTC is refused" {
  in_tokyo = Team { ..Team.from_json(example), zone: "Asia/Tokyo" }
  in_denver = Team { ..in_tokyo, zone: "America/Denver" }
  first_day = span("0000-01-01 00:00", "0000-01-02 00:00")
  last_day = span("9999-12-31 00:00", "9999-12-31 23:59")
  expect report(in_tokyo, first_day) fails OutsideCalendar {}
  expect report(in_denver, last_day) fails OutsideCalendar {}
  expect report(in_denver, first_day).timeline.size == 1
    and report(in_tokyo, last_day).timeline.size == 2
}

test "a day that the clocks skip has no timeline and no pay" {
  in_samoa = Team { ..Team.from_json(example), zone: "Pacific/Apia" }
  found = report(in_samoa, span("2011-12-30 00:00", "2011-12-31 00:00"))
  expect found.timeline.is_empty() and found.statements.all(statement => statement.pay == 0)
}

// Text that's copied from a calendar or a chat often brings such a mark with it.
test "an invisible mark doesn't make a second Ann, to be her own backup" {
  pasted = Team.from_json(example.replace(`"Cy"`, `"Ann\u200e"`))
  expect report(pasted, easter) fails Problem.listed_twice("Ann\u{200e}")
}

fn shift_starts(found: Report) -> List<Text> {
  found.timeline.map(shift => "{found.zone.format("%a %R %Z", shift.from)} {describe(shift.cover)}")
}

test "a placeholder is paid and counts as cover, unless it's absent" {
  daily = Layer {
    people: ["Ann", "TBD"],
    starts: wall_time("2027-01-04 00:00"),
    turn: TurnLength { hours: 24 },
  }

  var vacant = Team {
    ..Team.from_json(example),
    people: ["Ann", "TBD"],
    schedule: Schedule { layers: [daily], when_absent: :backup_only },
  }

  two_days = span("2027-01-04 00:00", "2027-01-06 00:00")
  counted = report(vacant, two_days)
  expect shift_starts(counted) == ["Mon 00:00 GMT Ann/TBD", "Tue 00:00 GMT TBD/Ann"]
  expect pay_slips(counted) == ["Ann 60.00", "TBD 60.00"]

  vacant.schedule.absences.push(Absence {
    person: "TBD",
    during: span("2027-01-01 00:00", "2028-01-01 00:00"),
  })

  skipped = report(vacant, two_days)
  expect shift_starts(skipped) == ["Mon 00:00 GMT Ann"]
  expect pay_slips(skipped) == ["Ann 96.00", "TBD 0.00"]
}

test "an absence ends at a repeated time's first showing, or can be written to outlast the repeat" {
  (until, back) = each(("01:30", "Sun 01:30 BST Ann"), ("02:00", "Sun 02:00 GMT Ann"))
  away = Absence { person: "Ann", during: span("2027-10-31 00:00", "2027-10-31 {until}") }
  alone = Team {
    ..Team.from_json(example),
    schedule: Schedule { layers: [weekly(["Ann"])], absences: [away], when_absent: :backup_only },
  }

  expect shift_starts(report(alone, span("2027-10-31 00:00", "2027-11-01 00:00")))
    == ["Sun 00:00 BST all_absent", back]
}

test "two people swap back for a while by splitting their swap" {
  var split = Team.from_json(example)
  split.schedule.swaps = [
    Swap { between: ("Cy", "Bo"), during: span("2027-03-23 00:00", "2027-03-23 12:00") },
    Swap { between: ("Cy", "Bo"), during: span("2027-03-23 18:00", "2027-03-24 00:00") },
  ]

  expect shift_starts(report(split, span("2027-03-23 00:00", "2027-03-24 00:00")))
    == ["Tue 00:00 GMT Bo/Ann", "Tue 12:00 GMT Cy/Ann", "Tue 18:00 GMT Bo/Ann"]
}

// Lists the shifts that aren't in the example's own report.
fn new_shifts(found: Report) -> List<Text> {
  usual = report(Team.from_json(example), late_march)
  found.timeline.filter(shift => not usual.timeline.has(shift)).map(shift => {
    (from, until) =
      (found.zone.format("%d %R", shift.from), found.zone.format("%d %R", shift.until))
    "{from} to {until} {describe(shift.cover)}"
  })
}

test "Ann takes Cy's Thursday night" {
  relieved = example_relieving([relief("Cy", "Ann", "03-25 18:00", "03-26 09:00")])
  expect Team.from_json(json.encode(relieved)) == relieved

  found = report(relieved, late_march)
  expect new_shifts(found)
    == ["24 09:00 to 25 18:00 Cy/Ann", "25 18:00 to 26 09:00 Ann/Bo", "26 09:00 to 26 18:00 Cy/Ann"]
  expect pay_slips(found) == ["Ann 279.75", "Bo 87.00", "Cy 177.00", "Dee 159.75", "Eve 79.50"]
}

test "a relief comes after a swap, and chooses an absent person's stand-in" {
  found = report(
    example_relieving([
      relief("Bo", "Eve", "03-23 18:00", "03-24 09:00"),
      relief("Dee", "Bo", "03-28 12:00", "03-28 18:00"),
    ]),
    late_march,
  )
  expect new_shifts(found) == ["23 18:00 to 24 09:00 Eve/Ann", "28 12:00 to 28 18:00 Bo"]
  expect found.uncovered.is_empty()
  expect pay_slips(found) == ["Ann 237.00", "Bo 60.75", "Cy 234.00", "Dee 159.75", "Eve 109.50"]
}

test "an absent reliever is skipped, and the relieved person still isn't called" {
  saturday = relief("Dee", "Eve", "03-27 00:00", "03-27 12:00")
  var relieved = example_relieving([saturday])
  covered = report(relieved, late_march)
  expect new_shifts(covered) == ["27 00:00 to 27 12:00 Cy", "27 12:00 to 28 12:00 Dee"]
  expect pay_slips(covered) == ["Ann 237.00", "Bo 72.75", "Cy 270.00", "Dee 123.75", "Eve 79.50"]

  relieved.schedule.absences.push(Absence { person: "Cy", during: saturday.during })
  left = report(relieved, late_march)
  expect new_shifts(left) == ["27 00:00 to 27 12:00 all_absent", "27 12:00 to 28 12:00 Dee"]
  expect pay_slips(left) == ["Ann 237.00", "Bo 72.75", "Cy 234.00", "Dee 123.75", "Eve 79.50"]
}

test "places pass along a chain of reliefs, in either order of the list" {
  found = report(example_relieving(each(chain, chain.reversed())), late_march)
  expect new_shifts(found) == [
    "24 09:00 to 25 00:00 Cy/Ann",
    "25 00:00 to 25 12:00 Dee/Ann",
    "25 12:00 to 25 18:00 Eve/Ann",
    "25 18:00 to 26 00:00 Dee/Ann",
    "26 00:00 to 26 18:00 Cy/Ann",
  ]
  expect pay_slips(found) == ["Ann 237.00", "Bo 72.75", "Cy 186.00", "Dee 195.75", "Eve 91.50"]
}

test "a relief that would close a loop can start as another in it ends" {
  closed = example_relieving(chain + [relief("Eve", "Cy", "03-25 18:00", "03-25 20:00")])
  (found, without) = (report(closed, late_march), report(example_relieving(chain), late_march))
  expect found.timeline == without.timeline and found.statements == without.statements
}

const sunday_afternoon = span("2027-03-28 12:00", "2027-03-28 18:00")

test "the candidates for Dee's Sunday afternoon leave out Eve, who is absent" {
  expect candidates(Team.from_json(example), late_march, "Dee", sunday_afternoon) == [
    Candidate { person: "Bo", no_second: 47h, longest_run: 15h, time_first: 21h },
    Candidate { person: "Cy", no_second: 47h, longest_run: 57h, time_first: 96h },
    Candidate { person: "Ann", no_second: 47h, longest_run: 63h, time_first: 69h },
  ]
}

test "one minute of an absence or a relief rules a candidate out, but one that only touches doesn't" {
  (from, until, is_listed) = each(
    ("03-28 09:00", "03-28 12:00", true),
    ("03-28 09:00", "03-28 12:01", false),
    ("03-28 17:59", "03-28 20:00", false),
    ("03-28 18:00", "03-28 20:00", true),
  )

  away = relief("Bo", "Ann", from, until)
  var busy = example_relieving([away])
  busy.schedule.absences.push(Absence { person: "Cy", during: away.during })
  listed = candidates(busy, late_march, "Dee", sunday_afternoon).map(found => found.person)
  expect listed.has("Ann") and listed.size == if is_listed { 3 } else { 1 }
}

test "a search is refused for a mistaken team, name or stretch" {
  relieved = example_relieving([relief("Dee", "Ann", "03-28 17:59", "03-28 20:00")])
  expect candidates(
    relieved,
    late_march,
    "Dee",
    sunday_afternoon,
  ) fails CannotRelieve.already_relieved("Dee", 0)
  expect candidates(
    relieved,
    late_march,
    "dee",
    sunday_afternoon,
  ) fails CannotRelieve.unknown_person("dee")
  expect candidates(relieved, easter, "Cy", late_march) fails CannotRelieve.outside_period
  expect candidates(
    Team { ..relieved, people: ["Dee"] },
    late_march,
    "Dee",
    sunday_afternoon,
  ) fails Problem.unknown_person("Eve", "layers[0]")
}

test "nobody is listed whose relief would be refused for its pay" {
  var costly = Team.from_json(example)
  costly.schedule.layers = [Layer { ..weekly(["Ann", "Bo"]), turn: TurnLength { hours: 120 } }]
  costly.pay.first = Rates {
    weekday: 500_000_000_000_000,
    weekend: 500_000_000_000_000,
    holiday: 500_000_000_000_000,
  }

  expect report(costly, late_march).uncovered.is_empty()
  expect candidates(costly, late_march, "Ann", late_march) fails PayTooLarge { person: "Bo" }
}

test "the last resort fills the example's gap, and is second where it had none" {
  (name, ann_pay, flo_pay) = each(("Flo", "237.00", "48.75"), ("Ann", "285.75", "0.00"))
  named = example_with_last_resort(name)
  expect Team.from_json(json.encode(named)) == named

  found = report(named, late_march)
  expect new_shifts(found) == [
    "27 00:00 to 28 12:00 Dee/{name}",
    "28 12:00 to 28 18:00 {name}",
    "28 18:00 to 29 00:00 Dee/{name}",
  ]
  expect found.uncovered.is_empty()
  expect pay_slips(found)
    == ["Ann {ann_pay}", "Bo 72.75", "Cy 234.00", "Dee 159.75", "Eve 79.50", "Flo {flo_pay}"]
}

test "the last resort isn't called while the policy has people left" {
  var named = example_with_last_resort("Flo"), unnamed = example_with_flo()
  named.schedule.when_absent = each(Policy.next_in_rotation, Policy.layer_below)
  unnamed.schedule.when_absent = named.schedule.when_absent

  (found, without) = (report(named, late_march), report(unnamed, late_march))
  expect found.timeline == without.timeline and found.uncovered == without.uncovered
  expect found.statements == without.statements
}

test "the last resort doesn't cover time when no layer applies" {
  var weekends_only = example_with_last_resort("Flo")
  _ = weekends_only.schedule.layers.remove(1)
  weekends_only.schedule.when_absent = each(Policy.all)

  found = report(weekends_only, late_march)
  expect new_shifts(found) == [
    "22 09:00 to 26 18:00 no_rotation",
    "27 00:00 to 28 12:00 Dee/Flo",
    "28 12:00 to 28 18:00 Flo",
    "28 18:00 to 29 00:00 Dee/Flo",
    "29 09:00 to 01 00:00 no_rotation",
  ]
  expect found.uncovered.map(gap => gap.reason) == [Gap.no_rotation, Gap.no_rotation]
  expect pay_slips(found)
    == ["Ann 0.00", "Bo 0.00", "Cy 0.00", "Dee 159.75", "Eve 79.50", "Flo 48.75"]
}

test "a relief or a swap passes the last resort's duty on" {
  evening = relief("Flo", "Bo", "03-28 15:00", "03-28 21:00")
  var passed = example_with_last_resort("Flo")
  if each(true, false) {
    passed.schedule.reliefs.push(evening)
  } else {
    passed.schedule.swaps.push(Swap { between: ("Flo", "Bo"), during: evening.during })
  }

  found = report(passed, late_march)
  expect new_shifts(found) == [
    "27 00:00 to 28 12:00 Dee/Flo",
    "28 12:00 to 28 15:00 Flo",
    "28 15:00 to 28 18:00 Bo",
    "28 18:00 to 28 21:00 Dee/Bo",
    "28 21:00 to 29 00:00 Dee/Flo",
  ]
  expect pay_slips(found)
    == ["Ann 237.00", "Bo 84.00", "Cy 234.00", "Dee 159.75", "Eve 79.50", "Flo 37.50"]
}

test "the last resort backs up a rotation of one, and has that share of the holidays" {
  var alone = example_with_last_resort("Flo")
  alone.schedule.layers = [Layer { ..weekly(["Ann"]), starts: wall_time("2027-01-04 09:00") }]
  alone.schedule.when_absent = each(Policy.all)

  found = report(alone, span("2027-03-26 00:00", "2027-03-27 00:00"))
  expect shift_starts(found) == ["Fri 00:00 GMT Ann/Flo"]
  expect pay_slips(found)
    == ["Ann 120.00", "Bo 0.00", "Cy 0.00", "Dee 0.00", "Eve 0.00", "Flo 30.00"]
  expect found.statements[5].holiday_share == HolidayShare { first: 0.0, second: 100.0 }
}

// Returns the clocks that a team's report goes by, or none if that zone is refused.
fn clocks_of(name: Str) -> Zone? {
  found = report(Team { ..Team.from_json(example), zone: name }, easter) catch _ { return none }
  found.zone
}

const january = Moment.from_seconds(60 * at("2027-01-15 12:00"))
const july = Moment.from_seconds(60 * at("2027-07-15 12:00"))

test "a team that writes what its own time is called gets its own clocks all year, or is refused" {
  var misled = List<Text>()
  for place in tzdata.names() {
    real = zone_named(place)
    for called in [january, july].map(day => real.offset_at(day).name) {
      used = clocks_of(called) else continue
      if [january, july].any(day => used.offset_at(day).seconds != real.offset_at(day).seconds) {
        _ = misled.push_unique("{called} in {place}")
      }
    }
  }

  // These three names are accepted though they're wrong in these places, and README.md says so.
  expect misled == [
    "CET in Africa/Algiers",
    "EET in Africa/Tripoli",
    "CET in Africa/Tunis",
    "HST in America/Adak",
    "HST in America/Atka",
    "EET in Europe/Kaliningrad",
    "EET in Libya",
    "HST in US/Aleutian",
  ]
}

test "a zone whose name ends in signed hours is that far ahead of UTC, or is refused" {
  for name in tzdata.names() {
    sign = name.find_in(ascii_set("+-")) else continue
    hours = name[sign..].to_int() else continue
    used = clocks_of(name)?.offset_at(january).seconds
    expect used is none or used == hours * 3600
  }
}

test "a report or a search is refused for EST, MST and the zones with GMT, and for no other" {
  for name in tzdata.names() {
    moved = Team { ..Team.from_json(example), zone: name }
    if name is "EST" | "MST" or name.starts_with("GMT") or name.starts_with("Etc/GMT") {
      expect report(moved, easter) fails Problem.misleading_zone(name)
      expect candidates(moved, easter, "Dee", sunday_afternoon) fails Problem.misleading_zone(name)
    } else {
      expect report(moved, easter).zone.name() == name
    }
  }
}

const thursday_afternoon = span("2027-03-25 12:00", "2027-03-25 18:00")

fn flo_relieving_cy() -> Team {
  var relieved = example_with_flo()
  relieved.schedule.reliefs.push(Relief { person: "Cy", by: "Flo", during: thursday })
  relieved
}

test "a swap doesn't move the places that someone holds as a reliever" {
  var swapped = flo_relieving_cy()
  swapped.schedule.swaps.push(Swap { between: ("Flo", "Bo"), during: thursday_afternoon })

  found = report(swapped, thursday)
  expect shift_starts(found) == ["Thu 00:00 GMT Flo/Ann"]
  expect pay_slips(found)
    == ["Ann 12.00", "Bo 0.00", "Cy 0.00", "Dee 0.00", "Eve 0.00", "Flo 48.00"]
}

test "a reliever's places are moved by a further relief, or a swap in the relieved person's name" {
  var passed = flo_relieving_cy()
  if each(true, false) {
    passed.schedule.reliefs.push(Relief { person: "Flo", by: "Bo", during: thursday_afternoon })
  } else {
    passed.schedule.swaps.push(Swap { between: ("Cy", "Bo"), during: thursday_afternoon })
  }

  found = report(passed, thursday)
  expect shift_starts(found)
    == ["Thu 00:00 GMT Flo/Ann", "Thu 12:00 GMT Bo/Ann", "Thu 18:00 GMT Flo/Ann"]
  expect pay_slips(found)
    == ["Ann 12.00", "Bo 12.00", "Cy 0.00", "Dee 0.00", "Eve 0.00", "Flo 36.00"]
}

test "adding someone to a layer deals its past turns again" {
  var joined = example_with_flo()
  joined.schedule.layers[1].people.push("Flo")

  slips = pay_slips(report(joined, late_march))
  expect slips.has("Cy 0.00") and slips.has("Flo 264.00")
}

test "someone joins or leaves by a new layer, and the past stays as it was" {
  (line, turns) =
    each(("Bo Cy Flo Ann", "Bo/Cy Cy/Flo Flo/Ann"), ("Bo Ann", "Bo/Ann Ann/Bo Bo/Ann"))
  people = Names.of(line.words().filter_map(name => Name.of(name))) else panic("it names someone")
  handover = wall_time("2027-04-05 09:00")
  var changed = example_with_flo()
  changed.schedule.layers[1].ends = handover
  changed.schedule.layers.push(Layer { ..weekly(people), starts: handover })

  (found, usual) = (report(changed, late_march), report(Team.from_json(example), late_march))
  expect found.timeline == usual.timeline
  expect pay_slips(found) == pay_slips(usual) + ["Flo 0.00"]

  tuesdays = ["06", "13", "20"].flat_map(
    day => report(changed, span("2027-04-{day} 00:00", "2027-04-{day} 23:59")).timeline
  )
  expect tuesdays.map(shift => describe(shift.cover)).join(" ") == turns
}
