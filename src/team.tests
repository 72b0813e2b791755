import ./helpers { example, example_with, span }

fn complaint(part: Str, replacement: Str) -> Text {
  {
    team = Team.from_json(example_with(part, replacement))
    team.validate()
    _ = team.time_zone()
  } catch e {
    return "{e}"
  }

  "accepted"
}

test "a team reads back as it was written" {
  team = Team.from_json(example)
  team.validate()
  expect team.schedule.layers.size == 2 and team.pay.second.holiday == 1.25
  expect Team.from_json(json.encode(team)) == team
}

test "a name has to be one of the people, wherever it's used" {
  expect complaint(`["Dee", "Eve"]`, `["Dee", "Eva"]`)
    == `"schedule.layers[0]": Eva isn't one of the people`
  expect complaint(`["Cy", "Bo"]`, `["Cy", "bo"]`)
    == `"schedule.swaps[0]": bo isn't one of the people`
  expect complaint(`"person": "Dee"`, `"person": "Di"`)
    == `"schedule.absences[1]": Di isn't one of the people`
}

test "nobody is listed twice, however they're spelled" {
  expect complaint(`"Cy", "Dee"`, `"Cy", "cy", "Dee"`) == `"people": cy is listed twice`
}

test "the zone has to exist" {
  expect complaint("London", "Londres")
    == `"zone": Europe/Londres isn't a time zone, such as Europe/London`
}

test "the same two people can swap back to back, but not twice at once" {
  monday = Swap { between: ("Ann", "Bo"), during: span("2027-03-01 09:00", "2027-03-02 09:00") }
  tuesday = Swap { between: ("Bo", "Ann"), during: span("2027-03-02 09:00", "2027-03-03 09:00") }
  check_swaps([monday, tuesday, Swap { ..monday, between: ("Ann", "Cy") }])
  expect check_swaps([monday, monday]) fails :swaps_cancel_out(0, 1)
  expect check_swaps([
    tuesday,
    monday,
    Swap { ..tuesday, during: monday.during },
  ]) fails :swaps_cancel_out(1, 2)
}

test "a value that makes no sense is refused, with its place" {
  expect complaint(`"backup_only"`, `"skip"`)
    == `"schedule.when_absent": must be next_in_rotation, layer_below or backup_only`
  expect complaint("2027-03-28 18:00", "2027-03-28 12:00")
    == `"schedule.absences[1].during": must end after it starts`
  expect complaint("Mon 09:00", "Fri 18:00")
    == `"schedule.layers[0].only[0]": can't start and end at the same time`
  expect complaint(`["Cy", "Bo"]`, `["Bo", "Bo"]`)
    == `"schedule.swaps[0]": must be between two different people`
  expect complaint(`["Dee", "Eve"]`, `[]`) == `"schedule.layers[0].people": must name someone`
  expect complaint(`"1w"}`, `"1w", "ends": "2027-01-01 00:00"}`)
    == `"schedule.layers[1]": must end after it starts`
  expect complaint("0.50", "-0.50") == `"pay.second.weekday": can't be negative`
  expect complaint(`"Cy", "Dee"`, `"Cy", " ", "Dee"`) == `"people[3]": can't be blank`
}

test "a misspelled field is refused" {
  expect complaint(`"absences"`, `"absenses"`).contains("absenses isn't allowed here")
}
