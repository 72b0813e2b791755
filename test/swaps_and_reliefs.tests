// What swaps and reliefs do to a report, alone and together.
import json
import oncall { Absence, Relief, Swap, Team, report }
import ../src/helpers {
  chain, example, example_relieving, example_with_flo, late_march, relief, span, thursday,
}
import ./report_helpers { new_shifts, pay_slips, shift_starts }

const thursday_afternoon = span("2027-03-25 12:00", "2027-03-25 18:00")

fn flo_relieving_cy() -> Team {
  var relieved = example_with_flo()
  relieved.schedule.reliefs.push(Relief { person: "Cy", by: "Flo", during: thursday })
  relieved
}

test "two people swap back for a while by splitting their swap" {
  var split = Team.from_json(example)
  split.schedule.swaps = [
    Swap { between: ("Cy", "Bo"), during: span("2027-03-23 00:00", "2027-03-23 12:00") },
    Swap { between: ("Cy", "Bo"), during: span("2027-03-23 18:00", "2027-03-24 00:00") },
  ]

  expect shift_starts(report(split, span("2027-03-23 00:00", "2027-03-24 00:00")))
    == ["Tue 00:00 GMT Bo/Ann", "Tue 12:00 GMT Cy/Ann", "Tue 18:00 GMT Bo/Ann"]
}

test "Ann takes Cy's Thursday night" {
  relieved = example_relieving([relief("Cy", "Ann", "03-25 18:00", "03-26 09:00")])
  expect Team.from_json(json.encode(relieved)) == relieved

  found = report(relieved, late_march)
  expect new_shifts(found)
    == ["24 09:00 to 25 18:00 Cy/Ann", "25 18:00 to 26 09:00 Ann/Bo", "26 09:00 to 26 18:00 Cy/Ann"]
  expect pay_slips(found) == ["Ann 279.75", "Bo 87.00", "Cy 177.00", "Dee 159.75", "Eve 79.50"]
}

test "a relief comes after a swap, and chooses an absent person's stand-in" {
  found = report(
    example_relieving([
      relief("Bo", "Eve", "03-23 18:00", "03-24 09:00"),
      relief("Dee", "Bo", "03-28 12:00", "03-28 18:00"),
    ]),
    late_march,
  )
  expect new_shifts(found) == ["23 18:00 to 24 09:00 Eve/Ann", "28 12:00 to 28 18:00 Bo"]
  expect found.uncovered.is_empty()
  expect pay_slips(found) == ["Ann 237.00", "Bo 60.75", "Cy 234.00", "Dee 159.75", "Eve 109.50"]
}

test "an absent reliever is skipped, and the relieved person still isn't called" {
  saturday = relief("Dee", "Eve", "03-27 00:00", "03-27 12:00")
  var relieved = example_relieving([saturday])
  covered = report(relieved, late_march)
  expect new_shifts(covered) == ["27 00:00 to 27 12:00 Cy", "27 12:00 to 28 12:00 Dee"]
  expect pay_slips(covered) == ["Ann 237.00", "Bo 72.75", "Cy 270.00", "Dee 123.75", "Eve 79.50"]

  relieved.schedule.absences.push(Absence { person: "Cy", during: saturday.during })
  left = report(relieved, late_march)
  expect new_shifts(left) == ["27 00:00 to 27 12:00 all_absent", "27 12:00 to 28 12:00 Dee"]
  expect pay_slips(left) == ["Ann 237.00", "Bo 72.75", "Cy 234.00", "Dee 123.75", "Eve 79.50"]
}

test "places pass along a chain of reliefs, in either order of the list" {
  found = report(example_relieving(each(chain, chain.reversed())), late_march)
  expect new_shifts(found) == [
    "24 09:00 to 25 00:00 Cy/Ann",
    "25 00:00 to 25 12:00 Dee/Ann",
    "25 12:00 to 25 18:00 Eve/Ann",
    "25 18:00 to 26 00:00 Dee/Ann",
    "26 00:00 to 26 18:00 Cy/Ann",
  ]
  expect pay_slips(found) == ["Ann 237.00", "Bo 72.75", "Cy 186.00", "Dee 195.75", "Eve 91.50"]
}

test "a relief that would close a loop can start as another in it ends" {
  closed = example_relieving(chain + [relief("Eve", "Cy", "03-25 18:00", "03-25 20:00")])
  (found, without) = (report(closed, late_march), report(example_relieving(chain), late_march))
  expect found.timeline == without.timeline and found.statements == without.statements
}

test "a swap doesn't move the places that someone holds as a reliever" {
  var swapped = flo_relieving_cy()
  swapped.schedule.swaps.push(Swap { between: ("Flo", "Bo"), during: thursday_afternoon })

  found = report(swapped, thursday)
  expect shift_starts(found) == ["Thu 00:00 GMT Flo/Ann"]
  expect pay_slips(found)
    == ["Ann 12.00", "Bo 0.00", "Cy 0.00", "Dee 0.00", "Eve 0.00", "Flo 48.00"]
}

test "a reliever's places are moved by a further relief, or a swap in the relieved person's name" {
  var passed = flo_relieving_cy()
  if each(true, false) {
    passed.schedule.reliefs.push(Relief { person: "Flo", by: "Bo", during: thursday_afternoon })
  } else {
    passed.schedule.swaps.push(Swap { between: ("Cy", "Bo"), during: thursday_afternoon })
  }

  found = report(passed, thursday)
  expect shift_starts(found)
    == ["Thu 00:00 GMT Flo/Ann", "Thu 12:00 GMT Bo/Ann", "Thu 18:00 GMT Flo/Ann"]
  expect pay_slips(found)
    == ["Ann 12.00", "Bo 12.00", "Cy 0.00", "Dee 0.00", "Eve 0.00", "Flo 36.00"]
}
