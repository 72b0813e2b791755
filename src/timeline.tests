import ./helpers { describe, span, usual }
import ./schedule { Absence }

fn starts(schedule: Schedule, from: Str, until: Str) -> List<Text> {
  flatten(schedule, span(from, until))
    .map(stretch => "{stretch.during.from} {describe(stretch.cover)}")
}

test "a weekend layer hides the weekly one, which carries on underneath" {
  expect starts(usual, "2027-03-01 09:00", "2027-03-13 00:00") == [
    "2027-03-01 09:00 Ann/Bo",
    "2027-03-05 18:00 Dee/Eve",
    "2027-03-08 09:00 Bo/Cy",
    "2027-03-12 18:00 Eve/Dee",
  ]
}

test "the time before the first handover is uncovered" {
  expect starts(usual, "2027-03-01 00:00", "2027-03-02 00:00")
    == ["2027-03-01 00:00 no_rotation", "2027-03-01 09:00 Ann/Bo"]
}

test "someone who is absent is skipped for just that long" {
  dentist = Absence { person: "Ann", during: span("2027-03-02 10:00", "2027-03-02 10:01") }
  expect starts(Schedule { ..usual, absences: [dentist] }, "2027-03-02 00:00", "2027-03-03 00:00")
    == ["2027-03-02 00:00 Ann/Bo", "2027-03-02 10:00 Bo/Cy", "2027-03-02 10:01 Ann/Bo"]
}
