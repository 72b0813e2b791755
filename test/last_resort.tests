// What naming a last resort does to a report.
import json
import oncall { Gap, HolidayShare, Layer, Policy, Swap, Team, report }
import ../src/helpers {
  example_with_flo, example_with_last_resort, late_march, relief, span, wall_time, weekly,
}
import ./report_helpers { new_shifts, pay_slips, shift_starts }

test "the last resort fills the example's gap, and is second where it had none" {
  (name, ann_pay, flo_pay) = each(("Flo", "237.00", "48.75"), ("Ann", "285.75", "0.00"))
  named = example_with_last_resort(name)
  expect Team.from_json(json.encode(named)) == named

  found = report(named, late_march)
  expect new_shifts(found) == [
    "27 00:00 to 28 12:00 Dee/{name}",
    "28 12:00 to 28 18:00 {name}",
    "28 18:00 to 29 00:00 Dee/{name}",
  ]
  expect found.uncovered.is_empty()
  expect pay_slips(found)
    == ["Ann {ann_pay}", "Bo 72.75", "Cy 234.00", "Dee 159.75", "Eve 79.50", "Flo {flo_pay}"]
}

test "the last resort isn't called while the policy has people left" {
  var named = example_with_last_resort("Flo"), unnamed = example_with_flo()
  named.schedule.when_absent = each(Policy.next_in_rotation, Policy.layer_below)
  unnamed.schedule.when_absent = named.schedule.when_absent

  (found, without) = (report(named, late_march), report(unnamed, late_march))
  expect found.timeline == without.timeline and found.uncovered == without.uncovered
  expect found.statements == without.statements
}

test "the last resort doesn't cover time when no layer applies" {
  var weekends_only = example_with_last_resort("Flo")
  _ = weekends_only.schedule.layers.remove(1)
  weekends_only.schedule.when_absent = each(Policy.all)

  found = report(weekends_only, late_march)
  expect new_shifts(found) == [
    "22 09:00 to 26 18:00 no_rotation",
    "27 00:00 to 28 12:00 Dee/Flo",
    "28 12:00 to 28 18:00 Flo",
    "28 18:00 to 29 00:00 Dee/Flo",
    "29 09:00 to 01 00:00 no_rotation",
  ]
  expect found.uncovered.map(gap => gap.reason) == [Gap.no_rotation, Gap.no_rotation]
  expect pay_slips(found)
    == ["Ann 0.00", "Bo 0.00", "Cy 0.00", "Dee 159.75", "Eve 79.50", "Flo 48.75"]
}

test "a relief or a swap passes the last resort's duty on" {
  evening = relief("Flo", "Bo", "03-28 15:00", "03-28 21:00")
  var passed = example_with_last_resort("Flo")
  if each(true, false) {
    passed.schedule.reliefs.push(evening)
  } else {
    passed.schedule.swaps.push(Swap { between: ("Flo", "Bo"), during: evening.during })
  }

  found = report(passed, late_march)
  expect new_shifts(found) == [
    "27 00:00 to 28 12:00 Dee/Flo",
    "28 12:00 to 28 15:00 Flo",
    "28 15:00 to 28 18:00 Bo",
    "28 18:00 to 28 21:00 Dee/Bo",
    "28 21:00 to 29 00:00 Dee/Flo",
  ]
  expect pay_slips(found)
    == ["Ann 237.00", "Bo 84.00", "Cy 234.00", "Dee 159.75", "Eve 79.50", "Flo 37.50"]
}

test "the last resort backs up a rotation of one, and has that share of the holidays" {
  var alone = example_with_last_resort("Flo")
  alone.schedule.layers = [Layer { ..weekly(["Ann"]), starts: wall_time("2027-01-04 09:00") }]
  alone.schedule.when_absent = each(Policy.all)

  found = report(alone, span("2027-03-26 00:00", "2027-03-27 00:00"))
  expect shift_starts(found) == ["Fri 00:00 GMT Ann/Flo"]
  expect pay_slips(found)
    == ["Ann 120.00", "Bo 0.00", "Cy 0.00", "Dee 0.00", "Eve 0.00", "Flo 30.00"]
  expect found.statements[5].holiday_share == HolidayShare { first: 0.0, second: 100.0 }
}
