// All that a manager supplies, and the checks that span its parts.
import json { Json }
import tzdata
import unicode
import zone { Zone }
import ./layers { Name }
import ./pay { Terms }
import ./schedule { Schedule }
import ./swaps { Swap }

pub data Team {
  zone: Text,  // An IANA name, such as Europe/London.
  people: List<Name>,
  schedule: Schedule,
  pay: Terms,
}

pub Team is Json

pub type Problem =
  | unknown_zone(Text)
  | listed_twice(Name)
  | unknown_person(name: Name, place: Text)
  | swaps_cancel_out(earlier: Size, later: Size)

Problem is Shown {
  fn text(self) -> Text {
    match self {
      :unknown_zone(name) => "\"zone\": {name} isn't a time zone, such as Europe/London"
      :listed_twice(name) => "\"people\": {name} is listed twice"
      :unknown_person(name, place) => "\"schedule.{place}\": {name} isn't one of the people"
      :swaps_cancel_out(earlier, later) => "\"schedule.swaps[{later}]\": overlaps swaps[{earlier}] between the same two people, and would undo it"
    }
  }
}

// Refuses unknown fields, since a misspelled "absences" would put absent people on call.
pub fn from_json(source: [u8]) -> Team { json.decode_strict<Team>(source) }

pub fn Team.time_zone(self) -> Zone { tzdata.load(@zone) else fail Problem.unknown_zone(@zone) }

// Fails with the first mistake that would give a wrong timeline without anyone noticing.
pub fn Team.validate(self) {
  check_people(@people)
  check_names(@schedule, Set.of(@people))
  check_swaps(@schedule.swaps)
}

// "Ann" and "ann" are taken for one person, who could otherwise be their own backup.
fn check_people(people: [Name]) {
  var keys = Set<Text>()
  for person in people {
    if not keys.add(unicode.name_key(person)) { fail Problem.listed_twice(person) }
  }
}

// A misspelled name would go unpaid, or be called while its owner is absent.
fn check_names(schedule: Schedule, people: Set<Name>) {
  for index, layer in schedule.layers {
    for person in layer.people { check_name(person, people, "layers[{index}]") }
  }

  for index, swap in schedule.swaps {
    for person in [swap.between.0, swap.between.1] { check_name(person, people, "swaps[{index}]") }
  }

  for index, absence in schedule.absences {
    check_name(absence.person, people, "absences[{index}]")
  }
}

fn check_name(person: Name, people: Set<Name>, place: Str) {
  if not people.has(person) { fail Problem.unknown_person(person, place) }
}

// If both people write down the same swap, the second entry would swap them back.
fn check_swaps(swaps: [Swap]) {
  for later, swap in swaps {
    if swaps[..later].find_where(other => swap.undoes(other)) is some(earlier) {
      fail Problem.swaps_cancel_out(earlier, later)
    }
  }
}
