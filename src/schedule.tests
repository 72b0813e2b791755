import ./helpers { at, describe, span, usual }

const first_week = span("2027-03-01 09:00", "2027-03-08 09:00")

fn swapping(pairs: [(Name, Name)]) -> Schedule {
  Schedule { ..usual, swaps: pairs.map(between => Swap { between, during: first_week }) }
}

fn who(schedule: Schedule, time: Str) -> Text { describe(schedule.cover_at(at(time))) }

test "a swap puts one person in the other's place, whichever is named first" {
  expect who(swapping([("Ann", "Cy")]), "2027-03-02 12:00") == "Cy/Bo"
  expect who(swapping([("Cy", "Ann")]), "2027-03-02 12:00") == "Cy/Bo"
  expect who(swapping([("Bo", "Guest")]), "2027-03-02 12:00") == "Ann/Guest"
}

test "someone who swaps with their backup becomes the backup" {
  expect who(swapping([("Ann", "Bo")]), "2027-03-02 12:00") == "Bo/Ann"
}

test "a swap applies in every layer" {
  schedule = swapping([("Ann", "Dee")])
  expect who(schedule, "2027-03-02 12:00") == "Dee/Bo"
  expect who(schedule, "2027-03-06 12:00") == "Ann/Eve"
}

test "a place that was swapped can be swapped again" {
  expect who(swapping([("Ann", "Cy"), ("Cy", "Eve")]), "2027-03-02 12:00") == "Eve/Bo"
}

test "the turns after a swap are the usual ones" {
  schedule = swapping([("Ann", "Cy")])
  expect who(schedule, "2027-03-08 09:00") == "Bo/Cy"
  expect who(schedule, "2027-03-15 09:00") == "Cy/Ann"
}

test "someone who is swapped in while absent is skipped" {
  away = Absence { person: "Cy", during: first_week }
  expect who(Schedule { ..swapping([("Ann", "Cy")]), absences: [away] }, "2027-03-02 12:00")
    == "Bo/Ann"
}

test "a swap puts nobody on call where no layer applies" {
  expect who(Schedule { ..swapping([("Ann", "Cy")]), layers: [] }, "2027-03-02 12:00")
    == "no_rotation"
}

fn relieving(pairs: [(Name, Name)]) -> Schedule {
  Schedule {
    ..usual,
    reliefs: pairs.map(((person, by)) => Relief { person, by, during: first_week }),
  }
}

test "a reliever takes the person's place and keeps their own, and needn't be in any layer" {
  expect who(relieving([("Ann", "Cy")]), "2027-03-02 12:00") == "Cy/Bo"
  expect who(relieving([("Ann", "Bo")]), "2027-03-02 12:00") == "Bo/Cy"
  expect who(relieving([("Cy", "Ann")]), "2027-03-02 12:00") == "Ann/Bo"
  expect who(relieving([("Bo", "Guest")]), "2027-03-02 12:00") == "Ann/Guest"
}

test "a relief applies in every layer, and the second may then come from below" {
  expect who(relieving([("Eve", "Dee"), ("Ann", "Cy")]), "2027-03-06 12:00") == "Dee/Cy"
}

test "no policy calls someone who is relieved, even to fill a gap" {
  var schedule = relieving([("Ann", "Bo"), ("Cy", "Bo")])
  schedule.absences = [Absence { person: "Bo", during: first_week }]
  schedule.when_absent = each(Policy.all)
  expect who(schedule, "2027-03-02 12:00") == "all_absent"
}

test "places pass along a chain, even through someone who is absent" {
  var schedule = relieving([("Ann", "Dee"), ("Dee", "Eve"), ("Eve", "Guest")])
  schedule.reliefs.swap(each(0..3), each(0..3))
  schedule.absences = [Absence { person: "Dee", during: first_week }]
  expect who(schedule, "2027-03-02 12:00") == "Guest/Bo"
}

test "the turns after a relief are the usual ones" {
  expect who(relieving([("Bo", "Ann")]), "2027-03-08 09:00") == "Bo/Cy"
}

// In the first week, Ann is first and Bo second. Guest is in no layer.
fn resorting_to(take last_resort: Name, absent: [Name]) -> Schedule {
  Schedule {
    ..usual,
    absences: absent.map(person => Absence { person, during: first_week }),
    when_absent: :backup_only,
    last_resort,
  }
}

test "the last resort takes the first empty place, if there is one" {
  expect who(resorting_to("Guest", []), "2027-03-02 12:00") == "Ann/Bo"
  expect who(resorting_to("Guest", ["Bo"]), "2027-03-02 12:00") == "Ann/Guest"
  expect who(resorting_to("Guest", ["Ann"]), "2027-03-02 12:00") == "Bo/Guest"
  expect who(resorting_to("Guest", ["Ann", "Bo"]), "2027-03-02 12:00") == "Guest"
}

test "a last resort who is absent isn't called" {
  expect who(resorting_to("Guest", ["Bo", "Guest"]), "2027-03-02 12:00") == "Ann"
  expect who(resorting_to("Guest", ["Ann", "Bo", "Guest"]), "2027-03-02 12:00") == "all_absent"
}

test "a last resort who is already first isn't their own backup" {
  expect who(resorting_to("Ann", ["Bo"]), "2027-03-02 12:00") == "Ann"
  expect who(resorting_to("Bo", ["Ann"]), "2027-03-02 12:00") == "Bo"

  var relieved = resorting_to("Guest", ["Bo"])
  relieved.reliefs = [Relief { person: "Guest", by: "Ann", during: first_week }]
  expect who(relieved, "2027-03-02 12:00") == "Ann"
}

test "the last resort's duty passes through swaps and then reliefs, even while they're absent" {
  var schedule = resorting_to("Guest", ["Bo", "Guest"])
  schedule.swaps = [Swap { between: ("Cy", "Guest"), during: first_week }]
  expect who(schedule, "2027-03-02 12:00") == "Ann/Cy"

  schedule.reliefs = relieving([("Dee", "Eve"), ("Cy", "Dee")]).reliefs
  expect who(schedule, "2027-03-02 12:00") == "Ann/Eve"
}

test "a duty that's passed to someone absent doesn't go back to the last resort" {
  var schedule = resorting_to("Guest", ["Ann", "Bo", "Cy"])
  if each(true, false) {
    schedule.swaps = [Swap { between: ("Guest", "Cy"), during: first_week }]
  } else {
    schedule.reliefs = [Relief { person: "Guest", by: "Cy", during: first_week }]
  }

  expect who(schedule, "2027-03-02 12:00") == "all_absent"
}
