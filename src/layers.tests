import ./helpers { at, wall_time, weekends, weekly }

test "the turn passes on at each handover, and comes round again" {
  layer = weekly(["Ann", "Bo", "Cy"])
  expect layer.line_at(at("2027-03-08 08:59")) == ["Ann", "Bo", "Cy"]
  expect layer.line_at(at("2027-03-08 09:00")) == ["Bo", "Cy", "Ann"]
  expect layer.line_at(at("2027-03-22 09:00")) == ["Ann", "Bo", "Cy"]
}

test "a layer has nobody before it starts or once it ends" {
  layer = Layer { ..weekly(["Ann"]), ends: wall_time("2027-03-03 12:00") }
  expect layer.line_at(at(each("2027-03-01 08:59", "2027-03-03 12:00"))).is_empty()
  expect layer.line_at(at(each("2027-03-01 09:00", "2027-03-03 11:59"))) == ["Ann"]
}

test "a weekend layer has a new person each weekend, and nobody in between" {
  layer = weekends(["Dee", "Eve"])
  expect layer.line_at(at("2027-03-06 12:00")) == ["Dee", "Eve"]
  expect layer.line_at(at("2027-03-10 12:00")).is_empty()
  expect layer.line_at(at("2027-03-13 12:00")) == ["Eve", "Dee"]
}

test "a list of windows can't be built empty" { expect Windows.of(List<Window>()) is none }

test "a turn is a whole number of hours, days or weeks" {
  expect TurnLength.read("12h")?.hours == 12
  expect TurnLength.read("3d")?.hours == 72
  expect TurnLength.read("2w")?.hours == 336
  expect TurnLength.read(each("0d", "-1d", "7", "d", "1.5d", "9223372036854775807w")) is none
}
