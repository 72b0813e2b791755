// These tests run the real main on a simulated machine.
import json
import server/scenarios { CommandResult, run_command, write_file }
import ../helpers {
  chain, example, example_relieving, example_with, example_with_flo, example_with_last_resort,
  relief, span, thursday, weekend_window,
}

import ../reliefs { Relief }
import ../schedule { Absence }
import ../swaps { Swap }

with scenarios

const example_report: [u8] = embed "../../examples/report.txt"
const leave: [u8] = embed "../../examples/leave.json"

// Its report has odd minutes, both kinds of gap, and a holiday whose first hour comes twice.
// The two reports were worked out by hand.
const havana: [u8] = embed "samples/havana.json"
const havana_tables: [u8] = embed "samples/havana-report.txt"
const havana_json: [u8] = embed "samples/havana-report.json"

// Sets up a machine on which team.json holds this, and runs the scene there.
fn with_team(file: [u8], scene: fn()) {
  scenarios.run(main, autostart: false, files: [("team.json", file)], scene)
}

const thursday_command = "team.json --from 2027-03-25 --to 2027-03-25"

// Searches the example's last ten days of March. The times are written as "03-25 18:00".
fn search_command(person: Str, start: Str, end: Str) -> Text {
  "team.json --from 2027-03-22 --to 2027-03-31 --relieve '{person}' --start '2027-{start}' --end '2027-{end}'"
}

fn example_renaming(for_cy: Str, for_ann: Str) -> List<u8> {
  example.replace("Cy", for_cy).replace("Ann", for_ann)
}

// The example with a further swap between each of these pairs, for all of its Thursday.
fn example_swapping(pairs: [(Text, Text)]) -> Team {
  var team = Team.from_json(example)
  for (one, other) in pairs {
    team.schedule.swaps.push(Swap { between: (one, other), during: thursday })
  }

  team
}

// Runs a command that has to succeed, and returns its lines with one space between their words.
fn printed_rows(command: Str) -> List<Text> {
  ended = run_command(command)
  expect ended.exit_code == 0
  ended.stdout.lines().map(line => line.words().list().join(" "))
}

fn refusal(why: Str) -> CommandResult { CommandResult { exit_code: 1, stderr: "oncall: {why}\n" } }

test "the example prints its report" {
  with_team(example, () => {
    expect run_command("team.json --from 2027-03-22 --to 2027-03-31")
      == CommandResult { stdout: example_report.utf8_lossy() }
  })
}

test "a quiet day says that it has no gaps and no holidays" {
  with_team(example, () => {
    printed = run_command("team.json --from 2027-03-03 --to 2027-03-03").stdout
    expect printed.contains("Uncovered\nNone.\n") and printed.ends_with("Holidays\nNone.\n")
  })
}

test "--json gives the same report to programs" {
  with_team(example, () => {
    report = json.parse(run_command("team.json --from 2027-03-28 --to 2027-03-29 --json").stdout)
    expect report.at("timeline").item(0).json()
      == `{"from":"2027-03-28T00:00:00.000Z","until":"2027-03-28T11:00:00.000Z","first":"Dee","second":null}`
    expect report.at("timeline").item(3).at("second").text() == "Dee"
    expect report.at("uncovered").json()
      == `[{"from":"2027-03-28T11:00:00.000Z","until":"2027-03-28T17:00:00.000Z","reason":"all_absent"}]`

    dee = report.at("people").item(3)
    expect dee.at("person").text() == "Dee" and dee.at("pay").json() == "62.25"
    expect dee.at("seconds_first").json() == `{"weekday":0,"weekend":61200,"holiday":0}`
    expect dee.at("seconds_second").json() == `{"weekday":0,"weekend":0,"holiday":32400}`
    expect dee.at("holiday_share").json() == `{"first":0.0,"second":37.5}`
  })
}

test "all of an awkward report is printed, as tables and as JSON" {
  with_team(havana, () => {
    command = "team.json --from 2024-11-02 --to 2024-11-04"
    expect run_command(command) == CommandResult { stdout: havana_tables.utf8_lossy() }
    expect run_command("{command} --json")
      == CommandResult { stdout: json.parse(havana_json).json() + "\n" }
  })
}

test "someone who is listed twice in a layer gets two turns, and isn't their own backup" {
  (day, crew) = each(("05", "Ann Bo"), ("12", "Ann Bo"), ("19", "Bo Ann"))
  with_team(example_with(`["Ann", "Bo", "Cy"]`, `["Ann", "Ann", "Bo"]`), () => {
    rows = printed_rows("team.json --from 2027-01-{day} --to 2027-01-{day}")
    expect rows[2].ends_with("00:00 GMT {crew}") and rows[3].is_empty()
  })
}

test "a rate has up to four decimal places, which all count toward pay" {
  (rate, paid) = each(("2.0002", "48.00"), ("2.0003", "48.01"))
  with_team(example_with("2.00", rate), () => {
    expect printed_rows(thursday_command).has("Cy 24:00 0:00 {paid}")
  })
}

test "a rate with five decimal places exits with 1" {
  with_team(example_with("2.00", "2.00001"), () => {
    expect run_command(thursday_command)
      == refusal(`"pay.first.weekday": must have at most 4 digits after the point`)
  })
}

test "a mistake in the team's file exits with 1" {
  with_team(example_with(`"person": "Dee"`, `"person": "Di"`), () => {
    expect run_command("team.json --from 2027-03-22 --to 2027-03-31")
      == refusal(`"schedule.absences[1]": Di isn't one of the people`)
  })
}

test "of several mistakes, a person listed twice is named first, and the zone last" {
  (mended, why) = each(
    (0, `"people": ann is listed twice`),
    (1, `"schedule.absences[2]": Zed isn't one of the people`),
    (2, `"schedule.swaps[2]": overlaps swaps[1] between the same two people, and would undo it`),
    (3, `"schedule.reliefs[1]": overlaps reliefs[0] of the same person`),
    (4, `"zone": EST may not match your clocks, so name a place, such as Europe/London`),
  )

  var team = Team { ..Team.from_json(example), zone: "EST" }
  if mended < 1 { team.people.push("ann") }
  if mended < 2 {
    team.schedule.absences.push(Absence { person: "Zed", during: thursday })
  }

  if mended < 3 {
    team.schedule.swaps = example_swapping([("Ann", "Bo"), ("Ann", "Bo")]).schedule.swaps
  }

  if mended < 4 {
    team.schedule.reliefs = [
      Relief { person: "Cy", by: "Dee", during: thursday },
      Relief { person: "Cy", by: "Eve", during: thursday },
    ]
  }

  with_team(json.encode(team), () => { expect run_command(thursday_command) == refusal(why) })
}

test "an empty list of windows exits with 1, and prints no report" {
  flags = each("", " --json")
  with_team(example_with(weekend_window, ""), () => {
    expect run_command("team.json --from 2027-03-22 --to 2027-03-31{flags}")
      == refusal(`"schedule.layers[0].only": must have a window, or be left out for all week`)
  })
}

test "a missing file or a wrong command line exits with 2" {
  with_team(example, () => {
    expect run_command("x --from 2027-03-22 --to 2027-03-31")
      == CommandResult { exit_code: 2, stderr: "oncall: \"x\": no such file or folder\n" }
    expect run_command("team.json --from 2027-03-22 --to 2027-03-21")
      == CommandResult { exit_code: 2, stderr: "oncall: --from is after --to (see --help)\n" }
    expect run_command("team.json --from 9999-12-31 --to 9999-12-31").exit_code == 2
  })
}

test "overlapping swaps are made in the order that they're listed" {
  pairs: List<(Text, Text)> = [("Cy", "Dee"), ("Dee", "Eve")]
  (listed, first) = each((pairs, "Eve"), (pairs.reversed(), "Dee"))
  with_team(json.encode(example_swapping(listed)), () => {
    rows = printed_rows(thursday_command)
    expect rows[2] == "Thu 2027-03-25 00:00 GMT Fri 2027-03-26 00:00 GMT {first} Ann"
    expect rows.has("{first} 24:00 0:00 48.00") and rows.has("Ann 0:00 24:00 12.00")
  })
}

test "two swaps between the same people exit with 1, even with another between them" {
  swapped = example_swapping([("Ann", "Bo"), ("Bo", "Cy"), ("Ann", "Bo")])
  with_team(json.encode(swapped), () => {
    expect run_command(thursday_command) == refusal(
      `"schedule.swaps[3]": overlaps swaps[1] between the same two people, and would undo it`
    )
  })
}

test "a loop of reliefs exits with 1, even in an hour that the clocks skip" {
  looped = example_relieving([
    relief("Dee", "Ann", "03-28 01:10", "03-28 01:40"),
    relief("Ann", "Dee", "03-28 01:10", "03-28 01:40"),
  ])
  with_team(json.encode(looped), () => {
    expect run_command("team.json --from 2027-03-28 --to 2027-03-28")
      == refusal(`"schedule.reliefs[0]": is part of a loop of reliefs at 2027-03-28 01:10`)
  })
}

test "reliefs that overlap or form a loop exit with 1, even outside the period" {
  period = each("--from 2027-03-22 --to 2027-03-31", "--from 2027-04-05 --to 2027-04-11")
  (added, why) = each(
    (
      relief("Eve", "Cy", "03-25 17:59", "03-25 20:00"),
      "is part of a loop of reliefs at 2027-03-25 17:59",
    ),
    (relief("Cy", "Bo", "03-25 23:00", "03-26 09:00"), "overlaps reliefs[1] of the same person"),
  )

  with_team(json.encode(example_relieving(chain + [added])), () => {
    expect run_command("team.json {period}") == refusal("\"schedule.reliefs[2]\": {why}")
  })
}

test "--relieve lists the candidates in place of the report, as a table or as JSON" {
  command = "team.json --from 2027-01-05 --to 2027-02-14 --relieve Cy "
    + `--start "2027-01-18 09:00" --end "2027-01-25 09:00"`
  with_team(leave, () => {
    expect run_command(command) == CommandResult {
      stdout: """
        Candidates
        Person  Uncovered  No second  Longest run  Hours first
        Ann          0:00       0:00       168:00       321:00
        Eve          0:00       0:00       168:00       336:00
        Bo           0:00       0:00       336:00       336:00
        Dee          0:00       0:00       336:00       336:00

        """,
    }

    expect run_command("{command} --json").stdout.starts_with(
      `{"candidates":[{"person":"Ann","uncovered":0,"no_second":0,"longest_run":604800,"time_first":1155600},`
    )
  })
}

test "each of a candidate's figures is printed in its own place" {
  command = search_command("Dee", "03-28 12:00", "03-28 17:30")
  with_team(example, () => {
    expect run_command(command).stdout.lines()[2]
      == "Bo           0:30      46:30        15:00        20:30"
    expect json.parse(run_command("{command} --json").stdout).at("candidates").item(0).json()
      == `{"person":"Bo","uncovered":1800,"no_second":167400,"longest_run":54000,"time_first":73800}`
  })
}

test "an absence in an hour that the clocks skip rules a candidate out, but adds no time" {
  (is_bo_absent, listed) = each((false, "Ann Bo Cy"), (true, "Ann Cy"))
  skipped = span("2027-03-28 01:10", "2027-03-28 01:40")
  var team = Team.from_json(example)
  if is_bo_absent {
    team.schedule.absences.push(Absence { person: "Bo", during: skipped })
  }

  command = "team.json --from 2027-03-28 --to 2027-03-28 --relieve Dee "
    + `--start "2027-03-28 00:00" --end "2027-03-28 06:00"`
  with_team(json.encode(team), () => {
    expect printed_rows(command)[2..] == listed.words().map(name => "{name} 6:00 17:00 5:00 5:00")
  })
}

test "a search that finds nobody says so, and exits with 0" {
  command = search_command("Cy", "03-22 00:00", "04-01 00:00")
  others_away = [
    relief("Ann", "Cy", "03-22 00:00", "03-22 00:01"),
    relief("Bo", "Cy", "03-31 23:59", "04-01 00:00"),
  ]
  with_team(json.encode(example_relieving(others_away)), () => {
    expect run_command(command) == CommandResult { stdout: "Candidates\nNone.\n" }
    expect run_command("{command} --json") == CommandResult { stdout: `{"candidates":[]}` + "\n" }
  })
}

test "a search exits with 1 if the team is refused" {
  relieved = example_relieving([relief("Ann", "Zed", "04-25 18:00", "04-26 09:00")])
  with_team(json.encode(relieved), () => {
    expect run_command(search_command("Cy", "03-26 08:00", "03-26 12:00"))
      == refusal(`"schedule.reliefs[0]": Zed isn't one of the people`)
  })
}

test "a search exits with 1 for an unknown name, or someone who is already relieved" {
  relieved = example_relieving([relief("Cy", "Ann", "03-25 18:00", "03-26 09:00")])
  with_team(json.encode(relieved), () => {
    expect run_command(search_command("Cy", "03-26 08:00", "03-26 12:00"))
      == refusal(`"schedule.reliefs[0]": Cy is already relieved during that stretch`)

    expect run_command(search_command("Cy", "03-26 09:00", "03-26 12:00")).exit_code == 0
    expect run_command(search_command("Zed", "03-26 08:00", "03-26 12:00"))
      == refusal("Zed isn't one of the people")
    expect run_command(search_command("", "03-26 08:00", "03-26 12:00")).exit_code == 1
  })
}

test "a search's three options come together, and give a stretch within the period" {
  (start, end) = (`--start "2027-03-26 08:00"`, `--end "2027-03-26 12:00"`)
  partial: List<Text> = [
    "--relieve Cy",
    start,
    end,
    "--relieve Cy {start}",
    "--relieve Cy {end}",
    "{start} {end}",
  ]
  relieved = example_relieving([relief("Cy", "Ann", "03-25 18:00", "03-26 09:00")])
  with_team(json.encode(relieved), () => {
    for options in partial {
      expect run_command("team.json --from 2027-03-22 --to 2027-03-31 {options}") == CommandResult {
        exit_code: 2,
        stderr: "oncall: --relieve, --start and --end must be given together (see --help)\n",
      }
    }

    expect run_command(search_command("Cy", "03-31 18:00", "04-01 00:00")).exit_code == 0
    expect run_command(search_command("Cy", "03-31 18:00", "04-01 00:01")).exit_code == 2
    expect run_command(search_command("Cy", "03-21 23:59", "03-22 09:00")).exit_code == 2
    expect run_command(search_command("Cy", "03-23 09:00", "03-23 09:00")).exit_code == 2
    expect run_command(search_command("Cy", "03-23 09:01", "03-23 09:00")).exit_code == 2
    expect run_command(search_command("Cy", "03-23", "03-24")).exit_code == 2
  })
}

test "a search's figures take the last resort into account" {
  with_team(json.encode(example_with_last_resort("Flo")), () => {
    expect run_command(search_command("Cy", "03-25 18:00", "03-26 09:00")) == CommandResult {
      stdout: """
        Candidates
        Person  Uncovered  No second  Longest run  Hours first
        Flo          0:00       6:00        15:00        21:00
        Bo           0:00       6:00        15:00        30:00
        Eve          0:00       6:00        15:00        30:00
        Dee          0:00       6:00        35:00        65:00
        Ann          0:00       6:00        63:00        78:00

        """,
    }
  })
}

test "an unknown last resort exits with 1" {
  command = each(
    "team.json --from 2027-03-22 --to 2027-03-31",
    search_command("Cy", "03-25 18:00", "03-26 09:00"),
  )

  with_team(json.encode(example_with_last_resort("Zed")), () => {
    expect run_command(command) == refusal(`"schedule.last_resort": Zed isn't one of the people`)
  })
}

test "a last resort that's null is the same as one that's left out" {
  left_out = json.encode(example_with_flo())
  null = left_out.replace(`"when_absent"`, `"last_resort": null, "when_absent"`)
  expect not left_out.contains("last_resort") and null.contains("last_resort")

  command = "team.json --from 2027-03-22 --to 2027-03-31"
  with_team(null, () => {
    printed = run_command(command)
    expect printed.stdout.contains("Sun 2027-03-28 12:00 BST  Sun 2027-03-28 18:00 BST  UNCOVERED")
    expect printed.stdout.contains("Flo            0:00          0:00    0.00")

    write_file("team.json", left_out)
    expect run_command(command) == printed
  })
}

test "a zone such as EST or GMT exits with 1, in any season and in a search" {
  name = each("EST", "MST", "GMT", "GMT0", "Etc/GMT", "Etc/GMT+2", "Etc/GMT-14")
  command = each(
    "team.json --from 2027-03-28 --to 2027-03-28",
    "team.json --from 2027-01-12 --to 2027-01-12",
    search_command("Cy", "03-25 18:00", "03-26 09:00"),
  )

  with_team(json.encode(Team { ..Team.from_json(example), zone: name }), () => {
    expect run_command(command) == refusal(
      "\"zone\": {name} may not match your clocks, so name a place, such as Europe/London"
    )
  })
}

test "a name with GMT in it that isn't a zone is refused as unknown" {
  with_team(example_with("Europe/London", "GMT+2"), () => {
    expect run_command(thursday_command)
      == refusal(`"zone": GMT+2 isn't a time zone, such as Europe/London`)
  })
}

test "other zones are accepted, with or without summer time" {
  (name, from, until) = each(
    ("America/New_York", 16, 22),
    ("EST5EDT", 16, 22),
    ("UTC", 12, 18),
    ("Etc/UTC", 12, 18),
    ("Africa/Abidjan", 12, 18),
    ("Greenwich", 12, 18),
    ("CET", 10, 16),
    ("America/Panama", 17, 23),
  )

  with_team(json.encode(Team { ..Team.from_json(example), zone: name }), () => {
    report = json.parse(run_command("team.json --from 2027-03-28 --to 2027-03-28 --json").stdout)
    expect report.at("uncovered").json()
      == "[\{\"from\":\"2027-03-28T{from}:00:00.000Z\",\"until\":\"2027-03-28T{until}:00:00.000Z\",\"reason\":\"all_absent\"}]"
  })
}

test "a Turkish or Greek name and its capitals exit with 1" {
  (one, other) =
    each(("Işık", "IŞIK"), ("Ali", "ALİ"), ("İpek", "ipek"), ("Νίκος", "ΝΙΚΟΣ"), ("Ελένη", "ΕΛΕΝΗ"))

  with_team(example_renaming(one, other), () => {
    expect run_command(thursday_command) == refusal("\"people\": {one} is listed twice")
  })
}

test "names that are only alike are two people, and are printed as they were written" {
  (one, other) = each(
    ("Zoë", "Zoe"),
    ("Gül", "Gul"),
    ("Νίκος", "Νίκη"),
    ("O'Neil", "O’Neil"),
    ("Ali", "Ali\u{fff9}"),
    ("Ali", "Ali\u{1d159}"),
  )
  with_team(example_renaming(one, other), () => {
    rows = printed_rows(thursday_command)
    expect rows[2] == "Thu 2027-03-25 00:00 GMT Fri 2027-03-26 00:00 GMT {one} {other}"
    expect rows.has("{one} 24:00 0:00 48.00") and rows.has("{other} 0:00 24:00 12.00")
  })
}

test "a blank Braille cell in a name counts as a space" {
  (one, other, why) = each(
    ("Cy", "\u{2800}", `"people[0]": can't be blank`),
    ("Ali", "Ali\u{2800}", `"people": Ali is listed twice`),
    ("Jo Lee", "Jo\u{2800}Lee", `"people": Jo Lee is listed twice`),
  )

  with_team(example_renaming(one, other), () => {
    expect run_command(thursday_command) == refusal(why)
  })
}
