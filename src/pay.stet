// Prices each person's time on call, and works out their share of the holidays.
import time
import zone { Zone }
import ./names { Name }
import ./standby { Calendar, Duty, Standby, TimeSpent }
import ./timeline { Stretch }
import ./week { Weekday }

pub type Money = Decimal(2)
pub type Percent = Decimal(1)
pub type FineMoney = Decimal(4)
pub type HourlyRate = FineMoney where it >= 0, "can't be negative"

pub data Rates { weekday: HourlyRate, weekend: HourlyRate, holiday: HourlyRate }

pub data Terms {
  first: Rates,
  second: Rates,
  weekend_days: List<Weekday> = [:saturday, :sunday],
  holidays: List<time.Date> = [],
}

// How much of the period's holiday time someone spent in each role.
pub data HolidayShare { first: Percent, second: Percent }

pub data Statement {
  person: Name,
  standby: Standby,
  pay: Money,
  holiday_share: HolidayShare?,  // None if the period has no holidays.
}

pub data PayTooLarge { person: Name }

PayTooLarge is Shown {
  fn text(self) -> Text { "the pay for {@person} is too large to work out" }
}

// An exact price is a time in microseconds, multiplied by a rate in hundredths of a cent an hour.
// Dividing it by the microseconds in an hour, and by 100, gives cents.
const price_units_per_cent = 3_600_000_000 * 100

pub fn Terms.calendar(self) -> Calendar {
  claim every day: Weekday { result.weekend.has(day) == @weekend_days.has(day) }
  claim every date: time.Date { result.holidays.has(date) == @holidays.has(date) }

  Calendar { weekend: Set.of(@weekend_days), holidays: Set.of(@holidays) }
}

// What's owed before any rounding, in 360,000,000,000ths of a cent.
pub spec fn earnings(on_call: Standby, terms: Terms) -> Int {
  earnings_at(terms.first, on_call.first) + earnings_at(terms.second, on_call.second)
}

spec fn earnings_at(rates: Rates, spent: TimeSpent) -> Int {
  spent.weekday.micros() * rates.weekday.units
    + spent.weekend.micros() * rates.weekend.units
    + spent.holiday.micros() * rates.holiday.units
}

// Says that no rate is over ten million an hour, so that any period's pay fits in Money.
pub spec fn Terms.is_modest(self) -> Bool {
  every rates in [@first, @second] {
    rates.weekday <= 10_000_000 and rates.weekend <= 10_000_000 and rates.holiday <= 10_000_000
  }
}

// Half a cent goes to the person.
pub spec fn is_nearest_cent(paid: Money, earned: Int) -> Bool {
  -180_000_000_000 < paid.units * 360_000_000_000 - earned <= 180_000_000_000
}

// Returns a statement for each of `people`, in that order, even if they were never on call.
pub fn statements(
  people: [Name],
  stretches: [Stretch],
  terms: Terms,
  in_zone: Zone,
) -> List<Statement> {
  proved require timeline.are_end_to_end(stretches)

  claim if terms.is_modest() { succeeds }
  claim if succeeds { terms.calendar() returns _ }
  claim if succeeds { result.map(statement => statement.person) == people }
  claim if succeeds {
    every statement in result {
      is_nearest_cent(statement.pay, earnings(statement.standby, terms))
    }
  }

  claim if succeeds {
    every statement in result {
      every duty: Duty {
        if duty.person == statement.person {
          statement.standby.in_role(duty.role).on(duty.kind)
            == standby.time_in_stretches(duty, stretches, terms.calendar(), in_zone)
        }
      }
    }
  }

  totals = standby.tally(stretches, terms.calendar(), in_zone)
  people.map(person => {
    on_call = totals.by_person.get(person) else Standby {}
    Statement {
      person,
      standby: on_call,
      pay: pay_for(on_call, terms) else fail PayTooLarge { person },
      holiday_share: holiday_share(on_call, totals.whole_period.holiday),
    }
  })
}

// Rounds once, on the total, with half a cent going to the person. Returns none if the amount
// doesn't fit in Money.
fn pay_for(on_call: Standby, terms: Terms) -> Money? {
  spec earned = earnings(on_call, terms)

  claim if result is some(paid) { is_nearest_cent(paid, earned) }
  claim if 0 <= earned <= Int.max_value() * 360_000_000_000 { result is not none }
  claim if terms.is_modest() { result is not none }

  exact = price(on_call.first, terms.first) + price(on_call.second, terms.second)
  cents = (exact + price_units_per_cent / 2).floor_div(price_units_per_cent)
  Money.units(try Int.of(cents))
}

fn price(spent: TimeSpent, rates: Rates) -> i128 {
  price_at(rates.weekday, spent.weekday)
    + price_at(rates.weekend, spent.weekend)
    + price_at(rates.holiday, spent.holiday)
}

fn price_at(rate: HourlyRate, length: Duration) -> i128 { i128(rate.units) * length.micros() }

fn holiday_share(on_call: Standby, all_holidays: Duration) -> HolidayShare? {
  if all_holidays == 0s { return none }

  HolidayShare {
    first: percent(on_call.first.holiday, all_holidays),
    second: percent(on_call.second.holiday, all_holidays),
  }
}

fn percent(part: Duration, whole: Duration) -> Percent {
  Percent.from_ratio(100 * part.seconds(), whole.seconds(), :half_up)
    else panic("a share is at most 100%")
}
