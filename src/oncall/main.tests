// These tests run the real main on a simulated machine.
import json
import server/scenarios { CommandResult, run_command }
import ../helpers { chain, example, example_relieving, example_with, relief, weekend_window }

with scenarios

const example_report: [u8] = embed "../../examples/report.txt"

// Its report has odd minutes, both kinds of gap, and a holiday whose first hour comes twice.
// The two reports were worked out by hand.
const havana: [u8] = embed "samples/havana.json"
const havana_tables: [u8] = embed "samples/havana-report.txt"
const havana_json: [u8] = embed "samples/havana-report.json"

fn with_files(scene: fn()) {
  typo = example_with(`"person": "Dee"`, `"person": "Di"`)
  scenarios.run(
    main,
    autostart: false,
    files: [
      ("team.json", example),
      ("typo.json", typo),
      ("havana.json", havana),
      ("no_windows.json", example_with(weekend_window, "")),
    ],
    scene,
  )
}

test "the example prints its report" {
  with_files(() => {
    expect run_command("team.json --from 2027-03-22 --to 2027-03-31")
      == CommandResult { stdout: example_report.utf8_lossy() }
  })
}

test "a quiet day says that it has no gaps and no holidays" {
  with_files(() => {
    printed = run_command("team.json --from 2027-03-03 --to 2027-03-03").stdout
    expect printed.contains("Uncovered\nNone.\n") and printed.ends_with("Holidays\nNone.\n")
  })
}

test "--json gives the same report to programs" {
  with_files(() => {
    report = json.parse(run_command("team.json --from 2027-03-28 --to 2027-03-29 --json").stdout)
    expect report.at("timeline").item(0).json()
      == `{"from":"2027-03-28T00:00:00.000Z","until":"2027-03-28T11:00:00.000Z","first":"Dee","second":null}`
    expect report.at("timeline").item(3).at("second").text() == "Dee"
    expect report.at("uncovered").json()
      == `[{"from":"2027-03-28T11:00:00.000Z","until":"2027-03-28T17:00:00.000Z","reason":"all_absent"}]`

    dee = report.at("people").item(3)
    expect dee.at("person").text() == "Dee" and dee.at("pay").json() == "62.25"
    expect dee.at("seconds_first").json() == `{"weekday":0,"weekend":61200,"holiday":0}`
    expect dee.at("seconds_second").json() == `{"weekday":0,"weekend":0,"holiday":32400}`
    expect dee.at("holiday_share").json() == `{"first":0.0,"second":37.5}`
  })
}

test "all of an awkward report is printed, as tables and as JSON" {
  with_files(() => {
    command = "havana.json --from 2024-11-02 --to 2024-11-04"
    expect run_command(command) == CommandResult { stdout: havana_tables.utf8_lossy() }
    expect run_command("{command} --json")
      == CommandResult { stdout: json.parse(havana_json).json() + "\n" }
  })
}

test "a mistake in the team's file exits with 1" {
  with_files(() => {
    expect run_command("typo.json --from 2027-03-22 --to 2027-03-31") == CommandResult {
      exit_code: 1,
      stderr: "oncall: \"schedule.absences[1]\": Di isn't one of the people\n",
    }
  })
}

test "an empty list of windows exits with 1, and prints no report" {
  flags = each("", " --json")
  with_files(() => {
    expect run_command("no_windows.json --from 2027-03-22 --to 2027-03-31{flags}")
      == CommandResult {
        exit_code: 1,
        stderr: "oncall: \"schedule.layers[0].only\": must have a window, or be left out for all week\n",
      }
  })
}

test "a missing file or a wrong command line exits with 2" {
  with_files(() => {
    expect run_command("x --from 2027-03-22 --to 2027-03-31")
      == CommandResult { exit_code: 2, stderr: "oncall: \"x\": no such file or folder\n" }
    expect run_command("team.json --from 2027-03-22 --to 2027-03-21")
      == CommandResult { exit_code: 2, stderr: "oncall: --from is after --to (see --help)\n" }
    expect run_command("team.json --from 9999-12-31 --to 9999-12-31").exit_code == 2
  })
}

fn with_team(team: Team, scene: fn()) {
  scenarios.run(main, autostart: false, files: [("team.json", json.encode(team).bytes)], scene)
}

test "reliefs that overlap or form a loop exit with 1, even outside the period" {
  period = each("--from 2027-03-22 --to 2027-03-31", "--from 2027-04-05 --to 2027-04-11")
  (added, why) = each(
    (
      relief("Eve", "Cy", "03-25 17:59", "03-25 20:00"),
      "is part of a loop of reliefs at 2027-03-25 17:59",
    ),
    (relief("Cy", "Bo", "03-25 23:00", "03-26 09:00"), "overlaps reliefs[1] of the same person"),
  )

  with_team(example_relieving(chain + [added]), () => {
    expect run_command("team.json {period}")
      == CommandResult { exit_code: 1, stderr: "oncall: \"schedule.reliefs[2]\": {why}\n" }
  })
}
