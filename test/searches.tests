// Searches for someone to relieve a person.
import oncall {
  Absence, Candidate, CannotRelieve, Layer, PayTooLarge, Problem, Rates, Team, TurnLength,
  candidates, report,
}
import ../src/helpers {
  easter, example, example_relieving, late_march, relief, sunday_afternoon, weekly,
}

test "the candidates for Dee's Sunday afternoon leave out Eve, who is absent" {
  expect candidates(Team.from_json(example), late_march, "Dee", sunday_afternoon) == [
    Candidate { person: "Bo", no_second: 47h, longest_run: 15h, time_first: 21h },
    Candidate { person: "Cy", no_second: 47h, longest_run: 57h, time_first: 96h },
    Candidate { person: "Ann", no_second: 47h, longest_run: 63h, time_first: 69h },
  ]
}

test "one minute of an absence or a relief rules a candidate out, but one that only touches doesn't" {
  (from, until, is_listed) = each(
    ("03-28 09:00", "03-28 12:00", true),
    ("03-28 09:00", "03-28 12:01", false),
    ("03-28 17:59", "03-28 20:00", false),
    ("03-28 18:00", "03-28 20:00", true),
  )

  away = relief("Bo", "Ann", from, until)
  var busy = example_relieving([away])
  busy.schedule.absences.push(Absence { person: "Cy", during: away.during })
  listed = candidates(busy, late_march, "Dee", sunday_afternoon).map(found => found.person)
  expect listed.has("Ann") and listed.size == if is_listed { 3 } else { 1 }
}

test "a search is refused for a mistaken team, name or stretch" {
  relieved = example_relieving([relief("Dee", "Ann", "03-28 17:59", "03-28 20:00")])
  expect candidates(
    relieved,
    late_march,
    "Dee",
    sunday_afternoon,
  ) fails CannotRelieve.already_relieved("Dee", 0)
  expect candidates(
    relieved,
    late_march,
    "dee",
    sunday_afternoon,
  ) fails CannotRelieve.unknown_person("dee")
  expect candidates(relieved, easter, "Cy", late_march) fails CannotRelieve.outside_period
  expect candidates(
    Team { ..relieved, people: ["Dee"] },
    late_march,
    "Dee",
    sunday_afternoon,
  ) fails Problem.unknown_person("Eve", "layers[0]")
}

test "nobody is listed whose relief would be refused for its pay" {
  var costly = Team.from_json(example)
  costly.schedule.layers = [Layer { ..weekly(["Ann", "Bo"]), turn: TurnLength { hours: 120 } }]
  costly.pay.first = Rates {
    weekday: 500_000_000_000_000,
    weekend: 500_000_000_000_000,
    holiday: 500_000_000_000_000,
  }

  expect report(costly, late_march).uncovered.is_empty()
  expect candidates(costly, late_march, "Ann", late_march) fails PayTooLarge { person: "Bo" }
}
