import ./cover
import ./helpers { describe, london, span }

fn on_call(take person: Text, from: Str, until: Str) -> Stretch {
  Stretch { during: span(from, until), cover: cover.choose([[person]], [], :backup_only) }
}

fn lengths(stretches: [Stretch]) -> List<(Text, Duration)> {
  period = Span {
    from: stretches[0].during.from,
    until: stretches[stretches.size - 1].during.until,
  }

  in_real_time(stretches, period, london())
    .map(shift => (describe(shift.cover), shift.until - shift.from))
}

test "neighbors with the same cover are one shift" {
  stretches = [
    on_call("Ann", "2027-03-01 00:00", "2027-03-01 01:00"),
    on_call("Ann", "2027-03-01 01:00", "2027-03-01 03:00"),
    on_call("Bo", "2027-03-01 03:00", "2027-03-01 04:00"),
  ]
  expect lengths(stretches) == [("Ann", 3h), ("Bo", 1h)]
}

test "a stretch that the clocks skip never happens" {
  stretches = [
    on_call("Ann", "2027-03-28 00:00", "2027-03-28 01:15"),
    on_call("Bo", "2027-03-28 01:15", "2027-03-28 01:45"),
    on_call("Ann", "2027-03-28 01:45", "2027-03-28 03:00"),
  ]
  expect lengths(stretches) == [("Ann", 2h)]
}

test "the repeated hour goes to whoever is on call as the clocks go back" {
  stretches = [
    on_call("Ann", "2027-10-31 00:00", "2027-10-31 01:30"),
    on_call("Bo", "2027-10-31 01:30", "2027-10-31 03:00"),
  ]
  expect lengths(stretches) == [("Ann", 90m), ("Bo", 150m)]
}
