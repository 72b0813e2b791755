// The library's entry point, and all that other programs can import. It uses no ports.
//
//     report = oncall.report(oncall.Team.from_json(source), period)

pub module

must only panic explicitly

import time
import tzdata
import zone { Zone }
import ./src/clock { is_during, moment_of }
import ./src/cover
import ./src/layers
import ./src/names
import ./src/paid_time { time_in_shifts }
import ./src/pay
import ./src/reliefs
import ./src/schedule
import ./src/search
import ./src/shifts
import ./src/standby { Duty, time_in_stretches }
import ./src/swaps
import ./src/team
import ./src/timeline
import ./src/wall
import ./src/week

// What a caller supplies.
pub type Team = team.Team
pub type Name = names.Name
pub type Names = layers.Names
pub type Schedule = schedule.Schedule
pub type Layer = layers.Layer
pub type TurnLength = layers.TurnLength
pub type Hours = layers.Hours
pub type Windows = layers.Windows
pub type Window = week.Window
pub type WeekTime = week.WeekTime
pub type MinuteOfWeek = week.MinuteOfWeek
pub type Weekday = week.Weekday
pub type Swap = swaps.Swap
pub type Relief = reliefs.Relief
pub type Absence = schedule.Absence
pub type Policy = cover.Policy
pub type Terms = pay.Terms
pub type Rates = pay.Rates
pub type HourlyRate = pay.HourlyRate
pub type FineMoney = pay.FineMoney
pub type Span = wall.Span
pub type WallTime = wall.WallTime
pub type Minute = wall.Minute

// What's in a report.
pub type Shift = shifts.Shift
pub type Cover = cover.Cover
pub type Crew = cover.Crew
pub type Gap = cover.Gap
pub type Statement = pay.Statement
pub type Standby = standby.Standby
pub type TimeSpent = standby.TimeSpent
pub type Money = pay.Money
pub type HolidayShare = pay.HolidayShare
pub type Percent = pay.Percent

// What a search for a reliever finds.
pub type Candidate = search.Candidate

// What the claims on `report` also speak of.
pub type Role = cover.Role
pub type DayKind = standby.DayKind
pub type Calendar = standby.Calendar

// Why a team or a search may be refused.
pub type Problem = team.Problem
pub type PayTooLarge = pay.PayTooLarge
pub type CannotRelieve = search.CannotRelieve

pub data Uncovered { from: Moment, until: Moment, reason: Gap }

pub data Report {
  zone: Zone,
  timeline: List<Shift>,
  uncovered: List<Uncovered>,   // The timeline's shifts that have nobody on call.
  statements: List<Statement>,  // In the order of the team's people.
}

pub data OutsideCalendar {}

OutsideCalendar is Shown {
  fn text(self) -> Text { "the period has to be within the years 0 to 9999 in UTC" }
}

pub spec fn respects_absences(shift: Shift, schedule: Schedule, in_zone: Zone) -> Bool {
  every absence in schedule.absences {
    every moment: Moment {
      if shift.has(moment) and is_during(moment, absence.during, in_zone) {
        not shift.cover.calls(absence.person)
      }
    }
  }
}

// Says that the gaps are just the shifts with nobody on call, in the same order.
pub spec fn lists_the_gaps(gaps: [Uncovered], all_shifts: [Shift]) -> Bool {
  empty = all_shifts.filter(shift => shift.cover is :uncovered(_))
  gaps.size == empty.size and every i, gap in gaps {
    gap.from == empty[i].from
      and gap.until == empty[i].until
      and empty[i].cover == :uncovered(gap.reason)
  }
}

pub fn report(team: Team, period: Span) -> Report fails Problem | OutsideCalendar | PayTooLarge {
  claim terminates
  claim if succeeds {
    shifts.fill(
      result.timeline,
      moment_of(period.from, result.zone),
      moment_of(period.until, result.zone),
    )
  }

  claim if succeeds {
    shifts.run_end_to_end(
      result.timeline,
      moment_of(period.from, result.zone),
      moment_of(period.until, result.zone),
    )
  }

  claim if succeeds { shifts.are_joined(result.timeline) }
  claim if succeeds { lists_the_gaps(result.uncovered, result.timeline) }

  // Each moment of the period has one first responder or is in one gap, and never both.
  claim if succeeds {
    every moment: Moment {
      result.timeline.count(shift => shift.has(moment) and shift.cover is :covered(_))
          + result.uncovered.count(gap => gap.from <= moment < gap.until)
        == if is_during(moment, period, result.zone) { 1 } else { 0 }
    }
  }

  claim if succeeds {
    tzdata.load(team.zone) is some(named) and identical(result.zone, named)
  }

  claim if succeeds {
    every shift in result.timeline { shift.follows(team.schedule, result.zone) }
  }

  // Nobody is on call while absent.
  claim if succeeds {
    every shift in result.timeline { respects_absences(shift, team.schedule, result.zone) }
  }

  claim if succeeds {
    result.statements.map(statement => statement.person) == team.people
  }

  claim if succeeds {
    every statement in result.statements {
      pay.is_nearest_cent(statement.pay, pay.earnings(statement.standby, team.pay))
    }
  }

  // Each person is paid for just their time in the timeline.
  claim if succeeds { team.pay.calendar() returns _ }
  claim if succeeds {
    every statement in result.statements {
      every duty: Duty {
        if duty.person == statement.person {
          statement.standby.in_role(duty.role).on(duty.kind)
            == time_in_shifts(duty, result.timeline, team.pay.calendar(), result.zone)
        }
      }
    }
  }

  // A mistaken team is refused, and a sound one gets its report.
  claim if succeeds { team.is_valid() }
  claim if succeeds { not team.has_misleading_zone() }
  claim if team.is_valid()
      and not team.has_misleading_zone()
      and team.pay.is_modest()
      and tzdata.load(team.zone) is some(named)
      and time.min_millis <= moment_of(period.from, named).ms()
      and moment_of(period.until, named).ms() <= time.max_millis {
    succeeds
  }

  team.validate()
  in_zone = team.time_zone()
  (start, end) = (moment_of(period.from, in_zone), moment_of(period.until, in_zone))

  // Any other moment would be printed as the nearest one that has a date.
  if start.ms() < time.min_millis or end.ms() > time.max_millis { fail OutsideCalendar {} }

  stretches = timeline.flatten(team.schedule, period)
  real_shifts = shifts.in_real_time(stretches, period, in_zone)
  statements = pay.statements(team.people, stretches, team.pay, in_zone)
  prove every shift in real_shifts { shift.follows(team.schedule, in_zone) }
  prove every duty: Duty {
    time_in_stretches(duty, stretches, team.pay.calendar(), in_zone)
      == time_in_shifts(duty, real_shifts, team.pay.calendar(), in_zone)
  } by {
    paid_time.stretches_match_shifts(
      duty,
      stretches,
      real_shifts,
      period,
      team.schedule,
      team.pay.calendar(),
      in_zone,
    )
  }

  Report { zone: in_zone, timeline: real_shifts, uncovered: gaps_in(real_shifts), statements }
}

// Lists who could relieve the person for a stretch of the period, best first.
pub fn candidates(team: Team, period: Span, person: Str, during: Span) -> List<Candidate>
    fails Problem | OutsideCalendar | PayTooLarge | CannotRelieve {
  claim terminates
  claim if succeeds { report(team, period) returns _ }
  claim if succeeds {
    every candidate in result {
      every relief: Relief {
        if relief.person == person and relief.by == candidate.person and relief.during == during {
          search.is_possible(relief, team) and every relieved: Schedule {
            if relieved.adds(relief, team.schedule) {
              candidate.fits(relieved, period, report(team, period).zone)
            }
          }
        }
      }
    }
  }

  if not period.contains(during) { fail CannotRelieve.outside_period }

  // A team is refused just as it would be for its report, even if there's no candidate.
  in_zone = report(team, period).zone

  // A relief changes nothing outside its stretch, so the rest of the period is flattened just once.
  before = timeline.flatten_between(team.schedule, period.from, during.from)
  after = timeline.flatten_between(team.schedule, during.until, period.until)
  search.possible_reliefs(team, person, during)
    .map(relief => search.try_out(relief, team, period, before, after, in_zone))
    .sorted_by(candidate => candidate.rank())
}

fn gaps_in(all_shifts: [Shift]) -> List<Uncovered> {
  claim lists_the_gaps(result, all_shifts)
  claim every moment: Moment {
    all_shifts.count(shift => shift.has(moment) and shift.cover is :covered(_))
        + result.count(gap => gap.from <= moment < gap.until)
      == all_shifts.count(shift => shift.has(moment))
  }

  all_shifts.filter_map(as_uncovered)
}

fn as_uncovered(shift: Shift) -> Uncovered? {
  :uncovered(reason) = shift.cover else return none
  Uncovered { from: shift.from, until: shift.until, reason }
}
