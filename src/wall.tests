import ./helpers { at, span }

test "a wall time counts minutes from 1970" {
  expect at("1970-01-02 01:01") == 24 * 60 + 61
  expect at("1969-12-31 23:59") == -1
}

test "a wall time reads back as it was printed" (moment: WallTime) {
  expect WallTime.read("{moment}") == moment
}

test "a time must be a whole minute of a real day" {
  text = each("2027-03-01", "2027-02-29 09:00", "2027-03-01 24:00", "2027-03-01 09:00:30", "")
  expect WallTime.read(text) is none
}

test "a span has its first minute, and not the one where it ends" {
  morning = span("2027-03-01 09:00", "2027-03-01 12:00")
  expect morning.has(at("2027-03-01 09:00")) and morning.has(at("2027-03-01 11:59"))
  expect not morning.has(at("2027-03-01 08:59")) and not morning.has(at("2027-03-01 12:00"))
}

test "a span is split at each midnight inside it" {
  expect span("1969-12-30 18:00", "1970-01-01 00:00").split_at_midnight()
    == [span("1969-12-30 18:00", "1969-12-31 00:00"), span("1969-12-31 00:00", "1970-01-01 00:00")]
}
