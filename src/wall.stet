// Times as the clock on the team's wall shows them. A schedule is written and flattened in these,
// where every day has 24 hours, so a 09:00 handover stays at 09:00 when the clocks change.
import time

pub const minutes_per_day = 24 * 60
pub const minutes_per_week = 7 * minutes_per_day

// The range of a `time.Date`, from the year 0 to 9999.
pub const first_minute = -719_528 * minutes_per_day
pub const last_minute = 2_932_897 * minutes_per_day - 1

// Minutes since the wall clock showed 1970-01-01 00:00.
pub type Minute = Int where first_minute <= it <= last_minute

// A date and a time of day, written as "2027-03-01 09:00".
pub data WallTime { minute: Minute }

// The minutes from `from` up to `until`, which isn't included.
pub data Span { from: WallTime, until: WallTime }
  where from.minute < until.minute, "must end after it starts"

pub fn WallTime.start_of(date: time.Date) -> WallTime {
  WallTime { minute: date.day_number() * minutes_per_day }
}

pub fn WallTime.date(self) -> time.Date {
  time.Date.from_day_number(@minute.floor_div(minutes_per_day))
}

pub WallTime is Shown, FromText {
  misfit = "must be a date and a time, such as 2027-03-01 09:00"

  fn text(self) -> Text { "{@date()} {format_time_of_day(@minute)}" }

  fn read(text: Str) -> WallTime? {
    (date, time_of_day) = text.cut(' ')
    midnight = WallTime.start_of(try time.Date.parse(date))
    WallTime { minute: midnight.minute + try parse_time_of_day(try time_of_day) }
  }
}

pub fn Span.has(self, minute: Int) -> Bool { @from.minute <= minute < @until.minute }

pub fn Span.overlaps(self, other: Span) -> Bool {
  @from.minute < other.until.minute and other.from.minute < @until.minute
}

pub fn Span.contains(self, other: Span) -> Bool {
  @from.minute <= other.from.minute and other.until.minute <= @until.minute
}

// Returns the first minute after `now` at which the span starts or ends, or the largest Int if it's
// over.
pub fn Span.next_change(self, now: Minute) -> Int {
  if now < @from.minute { return @from.minute }
  if now < @until.minute { @until.minute } else { Int.max_value() }
}

pub spec fn Span.is_within_a_day(self) -> Bool {
  @from.minute.floor_div(minutes_per_day) == (@until.minute - 1).floor_div(minutes_per_day)
}

pub fn Span.split_at_midnight(self) -> List<Span> {
  claim result.first()?.from == @from and result.last()?.until == @until
  claim every i in 1..result.size { result[i - 1].until == result[i].from }
  claim every part in result { part.is_within_a_day() }

  var parts = List<Span>(), from = @from
  while from.minute < @until.minute {
    next_midnight = WallTime.start_of(from.date()).minute + minutes_per_day
    until = WallTime { minute: min(next_midnight, @until.minute) }
    parts.push(Span { from, until })
    from = until
  }

  parts
}

// Reads HH:MM as the minutes since midnight.
pub fn parse_time_of_day(text: Str) -> Int? {
  if text.size != "HH:MM".size { return none }
  parsed = try time.TimeOfDay.parse(text)
  parsed.hour * 60 + parsed.minute
}

pub fn format_time_of_day(minute: Int) -> Text {
  since_midnight = minute.floor_mod(minutes_per_day)
  "{(since_midnight / 60).zero_pad(2)}:{(since_midnight % 60).zero_pad(2)}"
}
