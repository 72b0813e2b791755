// All that a manager supplies, and the checks that span its parts.
import json { Json }
import tzdata
import zone { Zone }
import ./names { Name, are_different_people, person_key }
import ./pay { Terms }
import ./reliefs { Relief, last_reliever }
import ./schedule { Schedule }
import ./swaps { Swap }
import ./wall { WallTime }

pub data Team {
  zone: Text,  // An IANA name, such as Europe/London.
  people: List<Name>,
  schedule: Schedule,
  pay: Terms,
}

pub Team is Json

pub type Problem =
  | unknown_zone(Text)
  | misleading_zone(Text)
  | listed_twice(Name)
  | unknown_person(name: Name, place: Text)
  | swaps_cancel_out(earlier: Size, later: Size)
  | reliefs_overlap(earlier: Size, later: Size)
  | reliefs_loop(index: Size, at: WallTime)

Problem is Shown {
  fn text(self) -> Text {
    match self {
      :unknown_zone(name) => "\"zone\": {name} isn't a time zone, such as Europe/London"
      :misleading_zone(name) =>
        "\"zone\": {name} may not match your clocks, so name a place, such as Europe/London"
      :listed_twice(name) => "\"people\": {name} is listed twice"
      :unknown_person(name, place) => "\"schedule.{place}\": {name} isn't one of the people"
      :swaps_cancel_out(earlier, later) => "\"schedule.swaps[{later}]\": overlaps swaps[{earlier}] between the same two people, and would undo it"
      :reliefs_overlap(earlier, later) =>
        "\"schedule.reliefs[{later}]\": overlaps reliefs[{earlier}] of the same person"
      :reliefs_loop(index, at) =>
        "\"schedule.reliefs[{index}]\": is part of a loop of reliefs at {at}"
    }
  }
}

// Refuses unknown fields, since a misspelled "absences" would put absent people on call.
pub fn Team.from_json(source: [u8]) -> Team fails json.Error { json.decode_strict<Team>(source) }

// EST, MST and GMT have no summer time, unlike New York, Denver and London, and Etc/GMT+2 is two
// hours behind UTC.
pub fn Team.has_misleading_zone(self) -> Bool {
  @zone == "EST" or @zone == "MST" or @zone.contains("GMT")
}

// Refuses a zone that's unknown or misleading. This is the only check of the zone.
pub fn Team.time_zone(self) -> Zone fails Problem {
  named = tzdata.load(@zone) else fail Problem.unknown_zone(@zone)
  if @has_misleading_zone() { fail Problem.misleading_zone(@zone) }
  named
}

// Says that `validate` finds no mistake, so it says nothing about the zone.
pub spec fn Team.is_valid(self) -> Bool {
  are_different_people(@people)
    and names_only(@schedule, @people)
    and swaps.none_cancel_out(@schedule.swaps)
    and reliefs.have_no_overlap(@schedule.reliefs)
    and reliefs.have_no_loop(@schedule.reliefs)
}

pub spec fn names_only(schedule: Schedule, people: [Name]) -> Bool {
  (every layer in schedule.layers {
    every person in layer.people { people.has(person) }
  })
    and (every swap in schedule.swaps { people.has(swap.between.0) and people.has(swap.between.1) })
    and (every relief in schedule.reliefs { people.has(relief.person) and people.has(relief.by) })
    and (every absence in schedule.absences { people.has(absence.person) })
    and (if schedule.last_resort is some(person) { people.has(person) })
}

// Fails with the first mistake in the people or the schedule that would give a wrong timeline
// without anyone noticing. It doesn't look at the zone, so a team in EST passes. `time_zone`
// refuses that one, and a report calls both, in that order.
pub fn Team.validate(self) fails Problem {
  claim succeeds == @is_valid()

  check_people(@people)
  check_names(@schedule, @people)
  check_no_swaps_cancel_out(@schedule.swaps)
  check_no_reliefs_overlap(@schedule.reliefs)
  check_no_reliefs_loop(@schedule.reliefs)
}

// "Ann" and "ann" are taken for one person, who could otherwise be their own backup.
fn check_people(people: [Name]) {
  claim succeeds == are_different_people(people)

  var keys = Set<Text>()
  for done, person in people {
    invariant are_different_people(people[..done])
    invariant every key: Text {
      keys.has(key) == any earlier in 0..done { person_key(people[earlier]) == key }
    }

    if not keys.add(person_key(person)) { fail Problem.listed_twice(person) }
  }
}

// A misspelled name would go unpaid, or be called while its owner is absent.
fn check_names(schedule: Schedule, listed: [Name]) {
  claim succeeds == names_only(schedule, listed)

  people = Set.of(listed)
  for index, layer in schedule.layers {
    invariant every earlier in schedule.layers[..index] {
      every person in earlier.people { listed.has(person) }
    }

    for person in layer.people { check_name(person, people, "layers[{index}]") }
  }

  for index, swap in schedule.swaps {
    invariant every earlier in schedule.swaps[..index] {
      listed.has(earlier.between.0) and listed.has(earlier.between.1)
    }

    check_name(swap.between.0, people, "swaps[{index}]")
    check_name(swap.between.1, people, "swaps[{index}]")
  }

  for index, relief in schedule.reliefs {
    invariant every earlier in schedule.reliefs[..index] {
      listed.has(earlier.person) and listed.has(earlier.by)
    }

    check_name(relief.person, people, "reliefs[{index}]")
    check_name(relief.by, people, "reliefs[{index}]")
  }

  for index, absence in schedule.absences {
    check_name(absence.person, people, "absences[{index}]")
  }

  if schedule.last_resort is some(person) { check_name(person, people, "last_resort") }
}

fn check_name(person: Name, people: Set<Name>, place: Str) {
  if not people.has(person) { fail Problem.unknown_person(person, place) }
}

// If both people write down the same swap, the second entry would swap them back.
fn check_no_swaps_cancel_out(listed: [Swap]) {
  claim succeeds == swaps.none_cancel_out(listed)

  for later, swap in listed {
    if listed[..later].find_where(other => swap.undoes(other)) is some(earlier) {
      fail Problem.swaps_cancel_out(earlier, later)
    }
  }
}

// With two relievers at once, the order of the list would decide which of them is called.
fn check_no_reliefs_overlap(listed: [Relief]) {
  claim succeeds == reliefs.have_no_overlap(listed)

  for later, relief in listed {
    if reliefs.find_during(relief.person, relief.during, listed[..later]) is some(earlier) {
      fail Problem.reliefs_overlap(earlier, later)
    }
  }
}

// A loop would hand the places back to someone who is relieved. It can only form as a relief
// starts.
fn check_no_reliefs_loop(listed: [Relief]) {
  proved require reliefs.have_no_overlap(listed)

  claim succeeds == reliefs.have_no_loop(listed)

  for relief in listed {
    start = relief.during.from
    holder = last_reliever(relief.person, reliefs.in_force(listed, start.minute))

    // This finds one that's in the loop itself, whereas `relief` may only lead into it.
    if listed.find_where(other => other.person == holder and other.during.has(start.minute))
        is some(index) {
      prove not reliefs.have_no_loop(listed) by {
        if reliefs.have_no_loop(listed) {
          reliefs.only_loops_end_badly(relief.person, listed, start.minute)
        }
      }

      fail Problem.reliefs_loop(index, start)
    }
  }

  proof reliefs.loops_show_at_a_start(listed)
}
