// Who could relieve someone for a stretch, and how the period would turn out if they did.
import ./layers { Name }
import ./reliefs { Relief }
import ./schedule { Schedule }
import ./shifts { Shift }
import ./team { Team }
import ./wall { Span }

// The figures are for the whole period, as it would be with this person as the reliever.
pub data Candidate {
  person: Name,
  uncovered: Duration = 0s,
  no_second: Duration = 0s,    // The time with a first and no second.
  longest_run: Duration = 0s,  // As first. A change of second doesn't break it.
  time_first: Duration = 0s,
}

pub type CannotRelieve =
  | outside_period
  | unknown_person(Text)
  | already_relieved(person: Name, index: Size)

CannotRelieve is Shown {
  fn text(self) -> Text {
    match self {
      :outside_period => "the stretch has to lie within the period"
      :unknown_person(name) => "{name} isn't one of the people"
      :already_relieved(name, index) =>
        "\"schedule.reliefs[{index}]\": {name} is already relieved during that stretch"
    }
  }
}

// Returns a relief by each candidate, in the order of the team's people.
pub fn possible_reliefs(team: Team, name: Str, during: Span) -> List<Relief> fails CannotRelieve {
  person =
    team.people.first_where(listed => listed == name) else fail CannotRelieve.unknown_person(name)
  if reliefs.find_during(person, during, team.schedule.reliefs) is some(index) {
    fail CannotRelieve.already_relieved(person, index)
  }

  team.people
    .filter(other => other != person and is_free(other, during, team.schedule))
    .map(by => Relief { person, by, during })
}

fn is_free(person: Name, during: Span, schedule: Schedule) -> Bool {
  reliefs.find_during(person, during, schedule.reliefs) is none
    and not schedule.absences.any(
      absence => absence.during.overlaps(during) and absence.person == person
    )
}

// Reads a candidate's figures from the timeline that has their relief in it.
pub fn Candidate.measure(take person: Name, timeline: [Shift]) -> Candidate {
  var found = Candidate { person }, run = 0s
  for shift in timeline {
    length = shift.until - shift.from
    if shift.cover is :covered(crew) {
      if crew.second is none { found.no_second += length }
    } else {
      found.uncovered += length
    }

    if shift.cover.first() == found.person {
      run += length
      found.longest_run = max(found.longest_run, run)
      found.time_first += length
    } else {
      run = 0s
    }
  }

  found
}

// Lower is better.
pub fn Candidate.rank(self) -> (Duration, Duration, Duration, Duration) {
  (@uncovered, @no_second, @longest_run, @time_first)
}
