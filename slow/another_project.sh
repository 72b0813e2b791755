#!/bin/sh
# Another project has to be able to add the library, and use it with no grants.
# Run this from the top of the project. With an empty cache, `stet add` takes over a minute.
set -eu

library=$PWD
scratch=$(mktemp -d)
trap 'rm -rf "$scratch"' EXIT
cd "$scratch"

stet new payroll tool empty
cd payroll
stet add "$library" ops/oncall
cp "$library/examples/team.json" src/

cat > src/main.stet <<'STET'
import ops/oncall { Layer, Rates, Relief, Schedule, Span, Team, Terms, TurnLength, WallTime }

const example: [u8] = embed "team.json"

fn at(text: Str) -> WallTime { WallTime.read(text) else panic("a test's time is valid") }

fn pay_slips(team: Team) -> Text {
  period = Span { from: at("2027-03-22 00:00"), until: at("2027-04-01 00:00") }
  report = oncall.report(team, period) catch oncall.Problem(problem) { return "{problem}" }
  report.statements.map(statement => "{statement.person} {statement.pay}").join(", ")
}

fn relieve_cy(edit team: Team, period: Span, during: Span) -> Bool {
  found = oncall.candidates(team, period, "Cy", during)
  best = found.first() else return false
  team.schedule.reliefs.push(Relief { person: "Cy", by: best.person, during })
  true
}

fn main() {
  flat = Rates { weekday: 1, weekend: 1, holiday: 1 }
  layer = Layer { people: ["Ann"], starts: at("2027-01-01 00:00"), turn: TurnLength { hours: 24 } }
  built = Team {
    zone: "UTC",
    people: ["Ann"],
    schedule: Schedule { layers: [layer], when_absent: :backup_only },
    pay: Terms { first: flat, second: flat },
  }

  Console.print(pay_slips(Team.from_json(example)))
  Console.print(pay_slips(built))
  Console.print(pay_slips(Team { ..built, people: [] }))

  var relieved = Team.from_json(example)
  night = Span { from: at("2027-03-25 18:00"), until: at("2027-03-26 09:00") }
  if relieve_cy(edit relieved, night, night) { Console.print(pay_slips(relieved)) }

  var team = Team.from_json(example)
  team.people.push("Flo")
  team.schedule.last_resort = "Flo"
  Console.print(pay_slips(team))
}
STET

stet run > printed.txt
diff - printed.txt <<'TEXT'
Ann 237.00, Bo 72.75, Cy 234.00, Dee 159.75, Eve 79.50
Ann 240.00
"schedule.layers[0]": Ann isn't one of the people
Ann 279.75, Bo 87.00, Cy 177.00, Dee 159.75, Eve 79.50
Ann 237.00, Bo 72.75, Cy 234.00, Dee 159.75, Eve 79.50, Flo 48.75
TEXT
