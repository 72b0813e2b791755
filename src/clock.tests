import tzdata
import ./helpers { london, span, wall_time }

fn in_utc(text: Str) -> Text { zone.format("%F %R", moment_of(wall_time(text), london())) }

test "a time that the clocks skip means the moment of the jump" {
  expect in_utc("2027-03-28 00:59") == "2027-03-28 00:59"
  expect in_utc(each("2027-03-28 01:00", "2027-03-28 01:59", "2027-03-28 02:00"))
    == "2027-03-28 01:00"
  expect in_utc("2027-03-28 02:01") == "2027-03-28 01:01"
}

test "a time that the clocks repeat means its first showing" {
  expect in_utc("2027-10-31 01:30") == "2027-10-31 00:30"
  expect in_utc("2027-10-31 02:00") == "2027-10-31 02:00"
}

test "a day is shorter or longer when the clocks change" {
  expect elapsed(span("2027-03-28 00:00", "2027-03-29 00:00"), london()) == 23h
  expect elapsed(span("2027-10-31 00:00", "2027-11-01 00:00"), london()) == 25h
}

// Samoa skipped all of 2011-12-30, and Lord Howe moves its clocks by half an hour.
test "time never runs backward across a year of odd clock changes" {
  name = each("Pacific/Apia", "Australia/Lord_Howe", "America/Sao_Paulo", "Africa/Casablanca")
  in_zone = tzdata.load(name) else panic("it has a zone")
  year = span("2011-02-01 00:00", "2012-02-01 00:00")
  for minute in year.from.minute..year.until.minute by 15 {
    step = Span { from: WallTime { minute }, until: WallTime { minute: minute + 15 } }
    expect elapsed(step, in_zone) >= 0s
  }
}
