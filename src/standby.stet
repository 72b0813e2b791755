// Adds up how long each person was on call, by the kind of day.
import time
import zone { Zone }
import ./clock { minute_at, moment_of }
import ./cover { Cover, Role }
import ./names { Name }
import ./timeline { Stretch }
import ./wall { Minute, Span, WallTime }
import ./week { Weekday }

// Stet's own limits, in microseconds. Sums of Durations are clamped to their range, so the proofs
// have to show that no total leaves it.
const moment_limit = 1 << 59    // No Moment is further than this from 1970.
const duration_limit = 1 << 60  // No Duration is longer than this.

pub type DayKind = weekday | weekend | holiday

// Each day runs from midnight to midnight.
pub data Calendar { weekend: Set<Weekday>, holidays: Set<time.Date> }

pub data TimeSpent { weekday: Duration = 0s, weekend: Duration = 0s, holiday: Duration = 0s }
pub data Standby { first: TimeSpent = TimeSpent {}, second: TimeSpent = TimeSpent {} }

pub data Tally {
  by_person: Map<Name, Standby> = Map(),   // Only those who were on call.
  whole_period: TimeSpent = TimeSpent {},  // Covered or not.
}

pub spec fn Calendar.kind_at(self, minute: Minute) -> DayKind {
  date = time.Date.from_day_number(minute.floor_div(24 * 60))
  if @holidays.has(date) { return :holiday }
  if @weekend.has(Weekday.all[date.weekday() - 1]) { :weekend } else { :weekday }
}

// Counts the microseconds between two moments that fall on this kind of day.
pub spec fn Calendar.time_on(
  self,
  kind: DayKind,
  from: Moment,
  until: Moment,
  in_zone: Zone,
) -> Int {
  decreases until.micros() - from.micros()
  claim 0 <= result <= max(0, until.micros() - from.micros())

  if until <= from { return 0 }
  last = until - 1us
  @time_on(kind, from, last, in_zone)
    + if @kind_at(minute_at(last, in_zone)) == kind { 1 } else { 0 }
}

// In microseconds.
pub spec fn TimeSpent.on(self, kind: DayKind) -> Int {
  match kind {
    :weekday => @weekday.micros()
    :weekend => @weekend.micros()
    :holiday => @holiday.micros()
  }
}

pub spec fn Standby.in_role(self, role: Role) -> TimeSpent {
  if role is :first { @first } else { @second }
}

// One person, in one role, on one kind of day. Each has its own total.
pub data Duty { person: Name, role: Role, kind: DayKind }

pub spec fn Tally.time_for(self, duty: Duty) -> Int {
  if @by_person.get(duty.person) is some(standby) {
    standby.in_role(duty.role).on(duty.kind)
  } else {
    0
  }
}

pub spec fn time_in_stretches(
  duty: Duty,
  stretches: [Stretch],
  calendar: Calendar,
  in_zone: Zone,
) -> Int {
  stretches.sum(stretch => if stretch.cover.holder(duty.role) == duty.person {
    calendar.time_on(
      duty.kind,
      moment_of(stretch.during.from, in_zone),
      moment_of(stretch.during.until, in_zone),
      in_zone,
    )
  } else {
    0
  })
}

pub fn tally(stretches: [Stretch], calendar: Calendar, in_zone: Zone) -> Tally {
  proved require timeline.are_end_to_end(stretches)

  claim every duty: Duty {
    result.time_for(duty) == time_in_stretches(duty, stretches, calendar, in_zone)
  }

  var totals = Tally {}
  for done, stretch in stretches {
    // The totals are exact so far, because none has been clamped to a Duration's range.
    invariant every duty: Duty {
      totals.time_for(duty) == time_in_stretches(duty, stretches[..done], calendar, in_zone)
    }

    invariant every duty: Duty {
      0
        <= totals.time_for(duty)
        <= if done == 0 { 0 } else { since_ever(stretches[done - 1].during.until, in_zone) }
    }

    totals.add_stretch(stretch, calendar, in_zone)
  }

  totals
}

// The microseconds since the earliest Moment. No total can be more than this by that time, and this
// is never over `duration_limit`.
spec fn since_ever(wall_time: WallTime, in_zone: Zone) -> Int {
  moment_of(wall_time, in_zone).micros() + moment_limit
}

fn Tally.add_stretch(edit self, stretch: Stretch, calendar: Calendar, in_zone: Zone) {
  spec start = moment_of(stretch.during.from, in_zone)
  spec end = moment_of(stretch.during.until, in_zone)
  proved require every duty: Duty {
    0 <= @time_for(duty) <= since_ever(stretch.during.from, in_zone)
  }

  claim every duty: Duty {
    @time_for(duty)
      == (old self).time_for(duty)
        + if stretch.cover.holder(duty.role) == duty.person {
          calendar.time_on(duty.kind, start, end, in_zone)
        } else {
          0
        }
  }

  parts = stretch.during.split_at_midnight()
  var now = moment_of(stretch.during.from, in_zone)
  for done, part in parts {
    invariant now == if done == 0 { start } else { moment_of(parts[done - 1].until, in_zone) }
    invariant start <= now
    invariant every duty: Duty {
      @time_for(duty)
        == (old self).time_for(duty)
          + if stretch.cover.holder(duty.role) == duty.person {
            calendar.time_on(duty.kind, start, now, in_zone)
          } else {
            0
          }
    }

    until = moment_of(part.until, in_zone)
    proof one_day_has_one_kind(calendar, start, part, until, in_zone)
    @add(stretch.cover, calendar.kind_of_day(part.from), until - now)
    now = until
  }
}

fn Tally.add(edit self, cover: Cover, kind: DayKind, length: Duration) {
  proved require length >= 0s
  proved require every duty: Duty { 0 <= @time_for(duty) <= duration_limit - length.micros() }

  claim every duty: Duty {
    @time_for(duty)
      == (old self).time_for(duty)
        + if cover.holder(duty.role) == duty.person and duty.kind == kind {
          length.micros()
        } else {
          0
        }
  }

  @whole_period.add(kind, length)
  :covered(crew) = cover else return
  @by_person.get_or_insert(crew.first, Standby {}).first.add(kind, length)
  if crew.second is some(backup) {
    @by_person.get_or_insert(backup, Standby {}).second.add(kind, length)
  }
}

proof fn one_day_has_one_kind(
  calendar: Calendar,
  start: Moment,
  part: Span,
  until: Moment,
  in_zone: Zone,
) {
  spec from = moment_of(part.from, in_zone)

  require part.is_within_a_day(), start <= from <= until <= moment_of(part.until, in_zone)
  decreases until.micros() - from.micros()

  claim every kind: DayKind {
    calendar.time_on(kind, start, until, in_zone)
      == calendar.time_on(kind, start, from, in_zone)
        + if calendar.kind_at(part.from.minute) == kind {
          until.micros() - from.micros()
        } else {
          0
        }
  }

  if from < until {
    one_day_has_one_kind(calendar, start, part, until - 1us, in_zone)
    clock.minute_is_in_span(until - 1us, part, in_zone)
  }
}

pub fn TimeSpent.total(self) -> Duration { @weekday + @weekend + @holiday }

fn TimeSpent.add(edit self, kind: DayKind, length: Duration) {
  match kind {
    :weekday => @weekday += length
    :weekend => @weekend += length
    :holiday => @holiday += length
  }
}

fn Calendar.kind_of_day(self, wall_time: WallTime) -> DayKind {
  claim result == @kind_at(wall_time.minute)

  if @holidays.has(wall_time.date()) { return :holiday }
  if @weekend.has(week.weekday_at(wall_time.minute)) { :weekend } else { :weekday }
}
