// Short ways to write the values that tests need.
import tzdata
import zone { Zone }
import ./cover { Cover }
import ./layers { Layer, Names, TurnLength }
import ./names { Name }
import ./reliefs { Relief }
import ./schedule { Schedule }
import ./team { Team }
import ./wall { Minute, Span, WallTime }
import ./week { WeekTime, Window }

pub fn wall_time(text: Str) -> WallTime { WallTime.read(text) else panic("a test's time is valid") }

pub fn at(text: Str) -> Minute { wall_time(text).minute }

pub fn span(from: Str, until: Str) -> Span {
  Span { from: wall_time(from), until: wall_time(until) }
}

// The times are in 2027, and are written as "03-25 18:00".
pub fn relief(take person: Name, take by: Name, from: Str, until: Str) -> Relief {
  Relief { person, by, during: span("2027-{from}", "2027-{until}") }
}

pub fn window(from: Str, until: Str) -> Window {
  Window { from: week_time(from), until: week_time(until) }
}

fn week_time(text: Str) -> WeekTime { WeekTime.read(text) else panic("a test's time is valid") }

// Hands over on Mondays at 09:00, from 2027-03-01.
pub fn weekly(take people: Names) -> Layer {
  Layer { people, starts: wall_time("2027-03-01 09:00"), turn: TurnLength { hours: 7 * 24 } }
}

// Runs from Friday 18:00 to Monday 09:00, with the first weekend on 2027-03-05.
pub fn weekends(take people: Names) -> Layer {
  Layer { ..weekly(people), only: [window("Fri 18:00", "Mon 09:00")] }
}

// A weekend layer above a weekly one, with no swaps, reliefs or absences.
pub const usual = Schedule {
  layers: [weekends(["Dee", "Eve"]), weekly(["Ann", "Bo", "Cy"])],
  when_absent: :next_in_rotation,
}

// Gives "Ann/Bo" for a first and a second, "Ann" for a first alone, or the reason for a gap.
pub fn describe(cover: Cover) -> Text {
  match cover {
    :covered(crew) => if crew.second is some(second) { "{crew.first}/{second}" } else { crew.first }
    :uncovered(gap) => gap.name
  }
}

pub fn zone_named(name: Str) -> Zone { tzdata.load(name) else panic("a test's zone exists") }

// In 2027, London skips 01:00 to 02:00 on March 28, and repeats that hour on October 31.
pub fn london() -> Zone { zone_named("Europe/London") }

pub const example: [u8] = embed "../examples/team.json"

pub const easter = span("2027-03-26 00:00", "2027-03-30 00:00")
pub const late_march = span("2027-03-22 00:00", "2027-04-01 00:00")

// Nobody is on call in the example, since Dee and Eve are both absent.
pub const sunday_afternoon = span("2027-03-28 12:00", "2027-03-28 18:00")

// On this day, the example has Cy first and Ann second.
pub const thursday = span("2027-03-25 00:00", "2027-03-26 00:00")

// The only window of the example's top layer.
pub const weekend_window = `{"from": "Fri 18:00", "until": "Mon 09:00"}`

// Returns the example team's file with one part of it changed.
pub fn example_with(part: Str, replacement: Str) -> List<u8> {
  if not example.contains(part) { panic("the example has that part") }
  example.replace(part, replacement)
}

pub fn example_relieving(take reliefs: List<Relief>) -> Team {
  var team = Team.from_json(example)
  team.schedule.reliefs = reliefs
  team
}

// The example team with Flo, who is in no layer, at the end of its people.
pub fn example_with_flo() -> Team {
  var team = Team.from_json(example)
  team.people.push("Flo")
  team
}

pub fn example_with_last_resort(take last_resort: Name) -> Team {
  var team = example_with_flo()
  team.schedule.last_resort = last_resort
  team
}

// On the example's Thursday, Cy's place passes to Dee, and for the afternoon on to Eve.
pub const chain: List<Relief> = [
  relief("Dee", "Eve", "03-25 12:00", "03-25 18:00"),
  relief("Cy", "Dee", "03-25 00:00", "03-26 00:00"),
]
