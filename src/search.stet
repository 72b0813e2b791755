// Who could relieve someone for a stretch, and how the period would turn out if they did.
import zone { Zone }
import ./clock { moment_of }
import ./names { Name }
import ./pay { PayTooLarge }
import ./reliefs { Relief }
import ./schedule { Schedule }
import ./shifts { Shift }
import ./team { Team }
import ./timeline { Stretch }
import ./wall { Minute, Span }

// The figures are for the whole period, as it would be with this person as the reliever.
pub data Candidate {
  person: Name,
  uncovered: Duration = 0s,
  no_second: Duration = 0s,    // The time with a first and no second.
  longest_run: Duration = 0s,  // As first. A change of second doesn't break it.
  time_first: Duration = 0s,
}

pub type CannotRelieve =
  | outside_period
  | unknown_person(Text)
  | already_relieved(person: Name, index: Size)

CannotRelieve is Shown {
  fn text(self) -> Text {
    match self {
      :outside_period => "the stretch has to lie within the period"
      :unknown_person(name) => "{name} isn't one of the people"
      :already_relieved(name, index) =>
        "\"schedule.reliefs[{index}]\": {name} is already relieved during that stretch"
    }
  }
}

pub spec fn is_unrelieved(person: Name, during: Span, schedule: Schedule) -> Bool {
  every relief in schedule.reliefs {
    if relief.person == person { not relief.during.overlaps(during) }
  }
}

// Says that the relief is between two of the people, neither of whom is relieved during it, and
// that the reliever isn't absent during it.
pub spec fn is_possible(relief: Relief, team: Team) -> Bool {
  team.people.has(relief.person)
    and team.people.has(relief.by)
    and is_unrelieved(relief.person, relief.during, team.schedule)
    and is_unrelieved(relief.by, relief.during, team.schedule)
    and every absence in team.schedule.absences {
      if absence.person == relief.by { not absence.during.overlaps(relief.during) }
    }
}

// A possible relief can't close a loop, since its reliever passes nothing on.
pub proof fn stays_valid(usual: Team, relief: Relief, relieved: Team) {
  spec listed = relieved.schedule.reliefs

  require usual.is_valid() and is_possible(relief, usual)
  require relieved.people == usual.people and relieved.schedule.adds(relief, usual.schedule)

  claim relieved.is_valid()

  prove every minute: Minute {
    every ring: [Relief] { not reliefs.goes_round(ring, listed, minute) }
  }
}

// Returns a relief by each candidate, in the order of the team's people.
pub fn possible_reliefs(team: Team, name: Str, during: Span) -> List<Relief> fails CannotRelieve {
  claim if succeeds {
    every relief in result {
      relief.person == name and relief.during == during and is_possible(relief, team)
    }
  }

  person =
    team.people.first_where(listed => listed == name) else fail CannotRelieve.unknown_person(name)
  if reliefs.find_during(person, during, team.schedule.reliefs) is some(index) {
    fail CannotRelieve.already_relieved(person, index)
  }

  team.people
    .filter(other => other != person and is_free(other, during, team.schedule))
    .map(by => Relief { person, by, during })
}

fn is_free(person: Name, during: Span, schedule: Schedule) -> Bool {
  reliefs.find_during(person, during, schedule.reliefs) is none
    and not schedule.absences.any(
      absence => absence.during.overlaps(during) and absence.person == person
    )
}

// Says that these are the figures of the schedule's timeline.
pub spec fn Candidate.fits(self, schedule: Schedule, period: Span, in_zone: Zone) -> Bool {
  every all_shifts: [Shift] {
    if shifts.are_timeline(
      all_shifts,
      schedule,
      moment_of(period.from, in_zone),
      moment_of(period.until, in_zone),
      in_zone,
    ) {
      if Candidate.measure(@person, all_shifts) returns measured { measured == self }
    }
  }
}

// Works out the figures for one relief, given the usual stretches before it and after it. This
// fails if the relief would get the team refused for its pay.
pub fn try_out(
  relief: Relief,
  team: Team,
  period: Span,
  before: [Stretch],
  after: [Stretch],
  in_zone: Zone,
) -> Candidate fails PayTooLarge {
  proved require timeline.run_end_to_end(before, period.from.minute, relief.during.from.minute)
  proved require timeline.run_end_to_end(after, relief.during.until.minute, period.until.minute)
  proved require every stretch in before {
    stretch.during.until.minute <= relief.during.from.minute and stretch.follows(team.schedule)
  }

  proved require every stretch in after {
    relief.during.until.minute <= stretch.during.from.minute and stretch.follows(team.schedule)
  }

  claim if succeeds { result.person == relief.by }
  claim every relieved: Schedule {
    if succeeds and relieved.adds(relief, team.schedule) { result.fits(relieved, period, in_zone) }
  }

  changed = team.schedule.with_relief(relief)
  stretches = before + timeline.flatten(changed, relief.during) + after
  prove every stretch in before { stretch.follows(changed) } by {
    still_follows(stretch, team.schedule, relief, changed)
  }

  prove every stretch in after { stretch.follows(changed) } by {
    still_follows(stretch, team.schedule, relief, changed)
  }

  prove every stretch in stretches { stretch.follows(changed) }

  _ = pay.statements(team.people, stretches, team.pay, in_zone)
  real_shifts = shifts.in_real_time(stretches, period, in_zone)
  spec start = moment_of(period.from, in_zone)
  spec end = moment_of(period.until, in_zone)
  prove every shift in real_shifts { shift.follows(changed, in_zone) }
  prove every other: [Shift] {
    if shifts.are_timeline(other, changed, start, end, in_zone) { other == real_shifts }
  } by {
    shifts.only_one_timeline(other, real_shifts, changed, start, end, in_zone)
  }

  Candidate.measure(relief.by, real_shifts)
}

proof fn still_follows(stretch: Stretch, usual: Schedule, relief: Relief, changed: Schedule) {
  require changed.adds(relief, usual)
  require stretch.follows(usual) and not stretch.during.overlaps(relief.during)

  claim stretch.follows(changed)

  prove every minute: Minute {
    if stretch.during.has(minute) { changed.gives(stretch.cover, minute) }
  } by {
    if stretch.during.has(minute) {
      schedule.a_relief_changes_no_other_minute(changed, usual, usual.reliefs.size, minute)
    }
  }
}

// Reads a candidate's figures from the timeline that has their relief in it.
pub fn Candidate.measure(take person: Name, all_shifts: [Shift]) -> Candidate {
  claim result.person == old person

  var found = Candidate { person }, run = 0s
  for shift in all_shifts {
    length = shift.until - shift.from
    if shift.cover is :covered(crew) {
      if crew.second is none { found.no_second += length }
    } else {
      found.uncovered += length
    }

    if shift.cover.first() == found.person {
      run += length
      found.longest_run = max(found.longest_run, run)
      found.time_first += length
    } else {
      run = 0s
    }
  }

  found
}

// Lower is better.
pub fn Candidate.rank(self) -> (Duration, Duration, Duration, Duration) {
  (@uncovered, @no_second, @longest_run, @time_first)
}
