// Hours that come round every week, such as Friday evening to Monday morning.
import ./wall { Minute, minutes_per_day, minutes_per_week }

pub table Weekday | abbreviation: Str {
  monday          | "Mon"
  tuesday         | "Tue"
  wednesday       | "Wed"
  thursday        | "Thu"
  friday          | "Fri"
  saturday        | "Sat"
  sunday          | "Sun"
}

pub Weekday is Shown, FromText {
  misfit = "must be Mon, Tue, Wed, Thu, Fri, Sat or Sun"

  fn text(self) -> Text { @abbreviation }

  fn read(text: Str) -> Weekday? { Weekday.all.first_where(day => day.abbreviation == text) }
}

// Minutes since Monday 00:00.
pub type MinuteOfWeek = Int where 0 <= it < minutes_per_week

// A weekday and a time of day, written as "Fri 18:00".
pub data WeekTime { minute: MinuteOfWeek }

pub WeekTime is Shown, FromText {
  misfit = "must be a weekday and a time, such as Fri 18:00"

  fn text(self) -> Text {
    "{Weekday.all[@minute / minutes_per_day]} {wall.format_time_of_day(@minute)}"
  }

  fn read(text: Str) -> WeekTime? {
    (day, time_of_day) = text.cut(' ')
    midnight = Int(try Weekday.read(day)) * minutes_per_day
    WeekTime { minute: midnight + try wall.parse_time_of_day(try time_of_day) }
  }
}

// A window may run on past Sunday night.
pub data Window { from: WeekTime, until: WeekTime }
  where from != until, "can't start and end at the same time"

pub fn weekday_at(minute: Minute) -> Weekday {
  Weekday.all[minute_of_week(minute) / minutes_per_day]
}

// 1970-01-05 was a Monday.
pub spec fn since_monday(minute: Int) -> Int {
  (minute - 4 * minutes_per_day).floor_mod(minutes_per_week)
}

pub spec fn Window.is_open(self, minute: Int) -> Bool {
  (opens, closes, now) = (@from.minute, @until.minute, since_monday(minute))
  if opens < closes { opens <= now < closes } else { now >= opens or now < closes }
}

pub fn Window.has(self, minute: Minute) -> Bool {
  claim result == @is_open(minute)

  // The window is open if it's going to close before it next opens.
  @until.next_after(minute) < @from.next_after(minute)
}

// Returns the first minute after `now` at which the window opens or closes.
pub fn Window.next_change(self, now: Minute) -> Int {
  claim result > now
  claim every later: Minute {
    if now <= later < result { @has(later) == @has(now) }
  }

  min(@from.next_after(now), @until.next_after(now))
}

fn WeekTime.next_after(self, now: Minute) -> Int {
  ahead = @minute - minute_of_week(now)
  now + if ahead > 0 { ahead } else { ahead + minutes_per_week }
}

fn minute_of_week(minute: Minute) -> MinuteOfWeek {
  // 1970 began on a Thursday.
  (minute + Int(Weekday.thursday) * minutes_per_day).floor_mod(minutes_per_week)
}
