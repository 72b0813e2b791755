import zone
import ./helpers { at, window }
import ./wall { WallTime }

test "a window that runs past Sunday is open from its start until its end" {
  weekend = window("Fri 18:00", "Mon 09:00")
  expect not weekend.has(at("2027-03-05 17:59")) and weekend.has(at("2027-03-05 18:00"))
  expect weekend.has(at("2027-03-08 08:59")) and not weekend.has(at("2027-03-08 09:00"))
}

test "a window inside one day is closed on the others" {
  lunch = window("Wed 12:00", "Wed 13:00")
  expect lunch.has(at("2027-03-03 12:30")) and not lunch.has(at("2027-03-04 12:30"))
  expect lunch.next_change(at("2027-03-03 12:00")) == at("2027-03-03 13:00")
  expect lunch.next_change(at("2027-03-03 13:00")) == at("2027-03-10 12:00")
}

test "weekdays agree with the calendar" (moment: WallTime) {
  expect Int(weekday_at(moment.minute)) + 1 == moment.date().weekday()
}

test "a weekday is written as the calendar abbreviates it" (moment: WallTime) {
  expect "{weekday_at(moment.minute)}" == zone.format("%a", moment.date().start_of_day())
}

test "a time of the week reads back as it was printed" (moment: WeekTime) {
  expect WeekTime.read("{moment}") == moment
}

test "a time of the week needs a weekday and a time" {
  expect WeekTime.read(each("Fri", "18:00", "Fry 18:00", "Fri 24:00")) is none
}
