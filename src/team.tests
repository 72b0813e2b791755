import ./layers { Layer }
import ./helpers { example, example_with, relief, span, wall_time, weekend_window }

fn complaint(part: Str, replacement: Str) -> Text {
  {
    team = Team.from_json(example_with(part, replacement))
    team.validate()
    _ = team.time_zone()
  } catch e {
    return "{e}"
  }

  "accepted"
}

test "a team reads back as it was written" {
  team = Team.from_json(example)
  team.validate()
  expect team.schedule.layers.size == 2 and team.pay.second.holiday == 1.25
  expect Team.from_json(json.encode(team)) == team
}

test "a team with any layers reads back as it was written" (drawn: List<Layer>) {
  var team = Team.from_json(example)
  team.schedule.layers = drawn
  expect Team.from_json(json.encode(team)) == team
}

test "a name has to be one of the people, wherever it's used" {
  expect complaint(`["Dee", "Eve"]`, `["Dee", "Eva"]`)
    == `"schedule.layers[0]": Eva isn't one of the people`
  expect complaint(`["Cy", "Bo"]`, `["Cy", "bo"]`)
    == `"schedule.swaps[0]": bo isn't one of the people`
  expect complaint(`"person": "Dee"`, `"person": "Di"`)
    == `"schedule.absences[1]": Di isn't one of the people`
}

test "a last resort is one of the people, or null for none" {
  (value, why) = each(
    (`"Ann"`, "accepted"),
    ("null", "accepted"),
    (`"Zed"`, `"schedule.last_resort": Zed isn't one of the people`),
    (`"ann"`, `"schedule.last_resort": ann isn't one of the people`),
    (`""`, `"schedule.last_resort": can't be blank`),
  )

  expect complaint(`"when_absent"`, `"last_resort": ` + value + `, "when_absent"`) == why
}

test "nobody is listed twice, however they're spelled" {
  expect complaint(`"Cy", "Dee"`, `"Cy", "cy", "Dee"`) == `"people": cy is listed twice`
}

test "the zone has to exist" {
  expect complaint("London", "Londres")
    == `"zone": Europe/Londres isn't a time zone, such as Europe/London`
}

test "a misleading zone passes validate, and is refused by time_zone" {
  team = Team { ..Team.from_json(example), zone: "EST" }
  expect team.validate() succeeds
  expect team.time_zone() fails :misleading_zone("EST")
}

test "the same two people can swap back to back, but not twice at once" {
  monday = Swap { between: ("Ann", "Bo"), during: span("2027-03-01 09:00", "2027-03-02 09:00") }
  tuesday = Swap { between: ("Bo", "Ann"), during: span("2027-03-02 09:00", "2027-03-03 09:00") }
  check_no_swaps_cancel_out([monday, tuesday, Swap { ..monday, between: ("Ann", "Cy") }])
  expect check_no_swaps_cancel_out([monday, monday]) fails :swaps_cancel_out(0, 1)
  expect check_no_swaps_cancel_out([
    tuesday,
    monday,
    Swap { ..tuesday, during: monday.during },
  ]) fails :swaps_cancel_out(1, 2)
}

test "a value that makes no sense is refused, with its place" {
  expect complaint(`"backup_only"`, `"skip"`)
    == `"schedule.when_absent": must be next_in_rotation, layer_below or backup_only`
  expect complaint("2027-03-28 18:00", "2027-03-28 12:00")
    == `"schedule.absences[1].during": must end after it starts`
  expect complaint("Mon 09:00", "Fri 18:00")
    == `"schedule.layers[0].only[0]": can't start and end at the same time`
  expect complaint(`["Cy", "Bo"]`, `["Bo", "Bo"]`)
    == `"schedule.swaps[0]": must be between two different people`
  expect complaint(`["Dee", "Eve"]`, `[]`) == `"schedule.layers[0].people": must name someone`
  expect complaint(`"1w"}`, `"1w", "ends": "2027-01-01 00:00"}`)
    == `"schedule.layers[1]": must end after it starts`
  expect complaint("0.50", "-0.50") == `"pay.second.weekday": can't be negative`
  expect complaint(`"Cy", "Dee"`, `"Cy", " ", "Dee"`) == `"people[3]": can't be blank`
}

test "an empty list of windows is refused, even in a layer that's hidden or has ended" {
  why = "must have a window, or be left out for all week"
  ended = `{"people": ["Ann"], "starts": "2026-01-05 09:00", "turn": "1w", `
    + `"ends": "2026-02-02 09:00", "only": []}`
  expect complaint(weekend_window, "") == `"schedule.layers[0].only": ` + why
  expect complaint(`"1w"}`, `"1w", "only": []}`) == `"schedule.layers[1].only": ` + why
  expect complaint(`"1w"}`, `"1w"}, ` + ended) == `"schedule.layers[2].only": ` + why
}

test "a layer's end may be null, but its windows may not" {
  expect Team.from_json(example_with(`"1w"}`, `"1w", "ends": null}`)) == Team.from_json(example)
  expect complaint(`"1w"}`, `"1w", "only": null}`) == `"schedule.layers[1].only": is null`
}

test "a layer can end a minute after it starts, but not as it starts" {
  expect complaint(`"1w"}`, `"1w", "ends": "2027-01-04 09:01"}`) == "accepted"
  expect complaint(`"1w"}`, `"1w", "ends": "2027-01-04 09:00"}`)
    == `"schedule.layers[1]": must end after it starts`
}

test "a misspelled field is refused" {
  expect complaint(`"absences"`, `"absenses"`).contains("absenses isn't allowed here")
  expect complaint(`"only"`, `"onyl"`).contains("onyl isn't allowed here")
}

test "json.decode skips a misspelled field, as README.md warns" {
  misspelled = example_with(`"absences"`, `"absenses"`)
  expect json.decode<Team>(misspelled).schedule.absences.is_empty()
}

test "a relief has to name two different people of the team" {
  (names, why) = each(
    (`"person": "Ann", "by": "Ann"`, "must be by someone else"),
    (`"person": "Ann", "by": "Zed"`, "Zed isn't one of the people"),
    (`"person": "Zed", "by": "Ann"`, "Zed isn't one of the people"),
  )

  during = `"during": {"from": "2027-03-25 12:00", "until": "2027-03-25 18:00"}`
  reliefs = `[{"person": "Cy", "by": "Dee", ` + during + "}, \{{names}, {during}}]"
  expect complaint(`"absences"`, `"reliefs": ` + reliefs + `, "absences"`)
    == `"schedule.reliefs[1]": ` + why
}

test "someone can be relieved back to back, but not twice at once" {
  thursday = relief("Cy", "Dee", "03-25 00:00", "03-26 00:00")
  friday = relief("Cy", "Bo", "03-26 00:00", "03-27 00:00")
  check_no_reliefs_overlap([friday, thursday, Relief { ..thursday, person: "Ann" }])
  expect check_no_reliefs_overlap([thursday, thursday]) fails :reliefs_overlap(0, 1)
  expect check_no_reliefs_overlap([
    thursday,
    friday,
    relief("Cy", "Ann", "03-26 23:59", "03-28 00:00"),
  ]) fails :reliefs_overlap(1, 2)
}

test "a loop is blamed on a relief that's in it, and not on one that leads into it" {
  expect check_no_reliefs_loop([
    relief("Ann", "Bo", "03-25 12:00", "03-26 00:00"),
    relief("Bo", "Cy", "03-25 00:00", "03-26 00:00"),
    relief("Cy", "Bo", "03-25 06:00", "03-26 00:00"),
  ]) fails Problem.reliefs_loop(1, wall_time("2027-03-25 12:00"))
}

test "reliefs that would go round are accepted if they're never all in force at once" {
  check_no_reliefs_loop([
    relief("Ann", "Bo", "03-25 00:00", "03-25 12:00"),
    relief("Bo", "Cy", "03-25 06:00", "03-25 18:00"),
    relief("Cy", "Ann", "03-25 12:00", "03-26 00:00"),
  ])
}
