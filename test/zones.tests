// Which zones are refused, tried on every built-in one.
import oncall { Problem, Team, candidates, report }
import tzdata
import zone { Zone }
import ../src/helpers { at, easter, example, sunday_afternoon, zone_named }

const january = Moment.from_seconds(60 * at("2027-01-15 12:00"))
const july = Moment.from_seconds(60 * at("2027-07-15 12:00"))

// Returns the clocks that a team's report goes by, or none if that zone is refused.
fn clocks_of(name: Str) -> Zone? {
  found = report(Team { ..Team.from_json(example), zone: name }, easter) catch _ { return none }
  found.zone
}

test "a team that writes what its own time is called gets its own clocks all year, or is refused" {
  var misled = List<Text>()
  for place in tzdata.names() {
    real = zone_named(place)
    for called in [january, july].map(day => real.offset_at(day).name) {
      used = clocks_of(called) else continue
      if [january, july].any(day => used.offset_at(day).seconds != real.offset_at(day).seconds) {
        _ = misled.push_unique("{called} in {place}")
      }
    }
  }

  // These three names are accepted though they're wrong in these places, and README.md says so.
  expect misled == [
    "CET in Africa/Algiers",
    "EET in Africa/Tripoli",
    "CET in Africa/Tunis",
    "HST in America/Adak",
    "HST in America/Atka",
    "EET in Europe/Kaliningrad",
    "EET in Libya",
    "HST in US/Aleutian",
  ]
}

test "a zone whose name ends in signed hours is that far ahead of UTC, or is refused" {
  for name in tzdata.names() {
    sign = name.find_in(ascii_set("+-")) else continue
    hours = name[sign..].to_int() else continue
    used = clocks_of(name)?.offset_at(january).seconds
    expect used is none or used == hours * 3600
  }
}

test "a report or a search is refused for EST, MST and the zones with GMT, and for no other" {
  for name in tzdata.names() {
    moved = Team { ..Team.from_json(example), zone: name }
    if name is "EST" | "MST" or name.starts_with("GMT") or name.starts_with("Etc/GMT") {
      expect report(moved, easter) fails Problem.misleading_zone(name)
      expect candidates(moved, easter, "Dee", sunday_afternoon) fails Problem.misleading_zone(name)
    } else {
      expect report(moved, easter).zone.name() == name
    }
  }
}
