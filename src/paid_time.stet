// Pay is added up from the wall-clock stretches, and the report shows shifts. This proves that the
// two hold the same time, since both follow the schedule. None of it runs.
import zone { Zone }
import ./clock { minute_at, moment_of }
import ./cover { Cover, Role }
import ./names { Name }
import ./schedule { Schedule }
import ./shifts { Shift }
import ./standby { Calendar, Duty, time_in_stretches }
import ./timeline { Stretch }
import ./wall { Minute, Span }

// Adds up the shifts in which the person has the role, as far as they fall on the kind of day.
pub spec fn time_in_shifts(
  duty: Duty,
  all_shifts: [Shift],
  calendar: Calendar,
  in_zone: Zone,
) -> Int {
  all_shifts.sum(shift => if shift.cover.holder(duty.role) == duty.person {
    calendar.time_on(duty.kind, shift.from, shift.until, in_zone)
  } else {
    0
  })
}

// The same for all kinds of day together, in microseconds.
pub spec fn length_of_shifts(person: Name, role: Role, all_shifts: [Shift]) -> Int {
  all_shifts.sum(shift => if shift.cover.holder(role) == person {
    (shift.until - shift.from).micros()
  } else {
    0
  })
}

pub proof fn kinds_add_up(
  person: Name,
  role: Role,
  all_shifts: [Shift],
  calendar: Calendar,
  in_zone: Zone,
) {
  claim length_of_shifts(person, role, all_shifts)
    == time_in_shifts(Duty { person, role, kind: :weekday }, all_shifts, calendar, in_zone)
      + time_in_shifts(Duty { person, role, kind: :weekend }, all_shifts, calendar, in_zone)
      + time_in_shifts(Duty { person, role, kind: :holiday }, all_shifts, calendar, in_zone)

  if all_shifts.last() is some(last) {
    kinds_add_up(person, role, all_shifts[..all_shifts.size - 1], calendar, in_zone)
    each_moment_has_one_kind(calendar, last.from, last.until, in_zone)
  }
}

proof fn each_moment_has_one_kind(calendar: Calendar, from: Moment, until: Moment, in_zone: Zone) {
  require from <= until
  decreases until.micros() - from.micros()

  claim until.micros() - from.micros()
    == calendar.time_on(:weekday, from, until, in_zone)
      + calendar.time_on(:weekend, from, until, in_zone)
      + calendar.time_on(:holiday, from, until, in_zone)

  if from < until {
    each_moment_has_one_kind(calendar, from, until - 1us, in_zone)
  }
}

pub proof fn stretches_match_shifts(
  duty: Duty,
  stretches: [Stretch],
  all_shifts: [Shift],
  period: Span,
  schedule: Schedule,
  calendar: Calendar,
  in_zone: Zone,
) {
  spec start = moment_of(period.from, in_zone)

  require timeline.run_end_to_end(stretches, period.from.minute, period.until.minute)
  require shifts.run_end_to_end(all_shifts, start, moment_of(period.until, in_zone))
  require every stretch in stretches { stretch.follows(schedule) }
  require every shift in all_shifts { shift.follows(schedule, in_zone) }

  claim time_in_stretches(duty, stretches, calendar, in_zone)
    == time_in_shifts(duty, all_shifts, calendar, in_zone)

  meter = Meter { duty, schedule, calendar, in_zone, start }
  stretches_add_up(meter, stretches)
  shifts_add_up(meter, all_shifts)
}

// Measures the time that the schedule gives to a duty, from `start` on.
spec data Meter { duty: Duty, schedule: Schedule, calendar: Calendar, in_zone: Zone, start: Moment }

spec fn Meter.reading(self, moment: Moment) -> Int {
  decreases moment.micros() - @start.micros()

  if moment <= @start { return 0 }
  @reading(moment - 1us) + if @runs_in(minute_at(moment - 1us, @in_zone)) { 1 } else { 0 }
}

spec fn Meter.runs_in(self, minute: Minute) -> Bool {
  @calendar.kind_at(minute) == @duty.kind
    and @schedule.cover_at(minute) returns _
    and @schedule.cover_at(minute).holder(@duty.role) == @duty.person
}

proof fn one_cover_adds_up(meter: Meter, cover: Cover, from: Moment, until: Moment) {
  require meter.start <= from <= until
  require every moment: Moment {
    if from <= moment < until {
      meter.schedule.gives(cover, minute_at(moment, meter.in_zone))
    }
  }

  decreases until.micros() - from.micros()

  claim meter.reading(until)
    == meter.reading(from)
      + if cover.holder(meter.duty.role) == meter.duty.person {
        meter.calendar.time_on(meter.duty.kind, from, until, meter.in_zone)
      } else {
        0
      }

  if from < until { one_cover_adds_up(meter, cover, from, until - 1us) }
}

proof fn stretches_add_up(meter: Meter, stretches: [Stretch]) {
  spec end = if stretches.last() is some(last) {
    moment_of(last.during.until, meter.in_zone)
  } else {
    meter.start
  }

  require timeline.are_end_to_end(stretches)
  require if stretches.size > 0 {
    moment_of(stretches[0].during.from, meter.in_zone) == meter.start
  }

  require every stretch in stretches { stretch.follows(meter.schedule) }

  claim meter.start <= end
  claim time_in_stretches(meter.duty, stretches, meter.calendar, meter.in_zone)
    == meter.reading(end)

  if stretches.last() is some(last) {
    stretches_add_up(meter, stretches[..stretches.size - 1])
    prove every moment: Moment {
      if clock.is_during(moment, last.during, meter.in_zone) {
        meter.schedule.gives(last.cover, minute_at(moment, meter.in_zone))
      }
    }

    one_cover_adds_up(meter, last.cover, moment_of(last.during.from, meter.in_zone), end)
  }
}

proof fn shifts_add_up(meter: Meter, all_shifts: [Shift]) {
  spec end = all_shifts.last()?.until else meter.start

  require shifts.run_end_to_end(all_shifts, meter.start, end)
  require every shift in all_shifts { shift.follows(meter.schedule, meter.in_zone) }

  claim meter.start <= end
  claim time_in_shifts(meter.duty, all_shifts, meter.calendar, meter.in_zone) == meter.reading(end)

  if all_shifts.last() is some(last) {
    shifts_add_up(meter, all_shifts[..all_shifts.size - 1])
    one_cover_adds_up(meter, last.cover, last.from, end)
  }
}
