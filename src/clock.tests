import tzdata
import ./helpers { at, london, span, wall_time, zone_named }

fn in_utc(text: Str) -> Text { zone.format("%F %R", moment_of(wall_time(text), london())) }

// Returns the time that really passes during a span.
fn elapsed(span: Span, in_zone: Zone) -> Duration {
  moment_of(span.until, in_zone) - moment_of(span.from, in_zone)
}

test "a time that the clocks skip means the moment of the jump" {
  expect in_utc("2027-03-28 00:59") == "2027-03-28 00:59"
  expect in_utc(each("2027-03-28 01:00", "2027-03-28 01:59", "2027-03-28 02:00"))
    == "2027-03-28 01:00"
  expect in_utc("2027-03-28 02:01") == "2027-03-28 01:01"
}

test "a time that the clocks repeat means its first showing" {
  expect in_utc("2027-10-31 01:30") == "2027-10-31 00:30"
  expect in_utc("2027-10-31 02:00") == "2027-10-31 02:00"
}

test "a day is shorter or longer when the clocks change" {
  expect elapsed(span("2027-03-28 00:00", "2027-03-29 00:00"), london()) == 23h
  expect elapsed(span("2027-10-31 00:00", "2027-11-01 00:00"), london()) == 25h
}

// Samoa skipped all of 2011-12-30, and Lord Howe moves its clocks by half an hour.
test "time never runs backward across a year of odd clock changes" {
  name = each("Pacific/Apia", "Australia/Lord_Howe", "America/Sao_Paulo", "Africa/Casablanca")
  in_zone = zone_named(name)
  year = span("2011-02-01 00:00", "2012-02-01 00:00")
  for minute in year.from.minute..year.until.minute by 15 {
    step = Span { from: WallTime { minute }, until: WallTime { minute: minute + 15 } }
    expect elapsed(step, in_zone) >= 0s
  }
}

// The zone library's own answer, which it finds another way.
fn looked_up(wall_time: WallTime, in_zone: Zone) -> Moment? {
  local = Zone.new_utc().to_local(Moment.from_seconds(60 * wall_time.minute))
  match in_zone.to_moment(local) {
    :unique(moment) | :ambiguous(moment, _) => moment
    :skipped(before_jump, _) => in_zone.next_change(before_jump)
  }
}

// Returns both ends of the calendar, and the minutes around both sides of each change up to 2040.
fn awkward_times(in_zone: Zone) -> List<WallTime> {
  var times: List<WallTime> = [wall_time("0000-01-01 00:00"), wall_time("9999-12-31 23:59")]
  var after = Moment.from_seconds(60 * at("1800-01-01 00:00"))
  while in_zone.next_change(after) is some(change)
      and change.seconds() < 60 * at("2040-01-01 00:00") {
    for offset in [in_zone.offset_at(after), in_zone.offset_at(change)] {
      shown = (change.seconds() + offset.seconds).floor_div(60)
      for minute in shown - 1..=shown + 1 { times.push(WallTime { minute }) }
    }

    after = change
  }

  times
}

test "every zone agrees with the zone library, at each of its clock changes" {
  for name in tzdata.names() {
    in_zone = zone_named(name)
    for time in awkward_times(in_zone) {
      expect (name, time, looked_up(time, in_zone)) == (name, time, some(moment_of(time, in_zone)))
    }
  }
}
