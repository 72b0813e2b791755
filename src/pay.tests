import ./helpers { london, span, weekly }
import ./schedule { Schedule }

const terms = Terms {
  first: Rates { weekday: 2, weekend: 3, holiday: 5 },
  second: Rates { weekday: 0.5, weekend: 0.75, holiday: 1.25 },
}

fn first_week(pay_terms: Terms) -> List<Statement> {
  schedule = Schedule { layers: [weekly(["Ann", "Bo"])], when_absent: :next_in_rotation }
  stretches = timeline.flatten(schedule, span("2027-03-01 00:00", "2027-03-09 00:00"))
  statements(["Ann", "Bo", "Cy"], stretches, pay_terms, london())
}

fn march(days: [Int]) -> List<time.Date> {
  days.map(day => time.Date.of(2027, 3, day) else panic("March has that day"))
}

test "each role and kind of day has its own rate" {
  // Ann is first for 111 weekday hours, the weekend and 9 hours of the holiday, and then second.
  paid = first_week(Terms { ..terms, holidays: march([8]) }).map(statement => statement.pay)
  expect paid[0] == 429.75  // 111 * 2 + 48 * 3 + 9 * 5 + 15 * 1.25
  expect paid[1] == 177.75  // 111 * 0.5 + 48 * 0.75 + 9 * 1.25 + 15 * 5
  expect paid[2] == 0
}

test "pay is rounded once, and half a cent rounds up" {
  third_of_a_cent = TimeSpent { weekday: 1m }
  slow = Rates { weekday: 0.2, weekend: 0.3, holiday: 0 }
  slow_terms = Terms { first: slow, second: slow }
  expect pay_for(Standby { first: third_of_a_cent }, slow_terms) == 0
  expect pay_for(Standby { first: third_of_a_cent, second: third_of_a_cent }, slow_terms) == 0.01
  expect pay_for(Standby { first: TimeSpent { weekend: 1m } }, slow_terms) == 0.01
}

test "pay that is too large is refused" {
  lavish = Rates { ..terms.first, weekday: 900_000_000_000_000 }
  expect first_week(Terms { ..terms, first: lavish }) fails PayTooLarge { person: "Ann" }
}

test "a share is of all the period's holiday time, covered or not" {
  // The first 9 hours of March 1 are uncovered, and March 20 is outside the period.
  shares = first_week(Terms { ..terms, holidays: march([1, 8, 20]) })
    .map(statement => statement.holiday_share)
  expect shares[0] == HolidayShare { first: 50.0, second: 31.3 }
  expect shares[1] == HolidayShare { first: 31.3, second: 50.0 }
  expect shares[2] == HolidayShare { first: 0, second: 0 }
}

test "there are no shares in a period without holidays" {
  expect first_week(terms).all(statement => statement.holiday_share is none)
}
