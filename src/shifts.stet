// The timeline in real time, as it's reported.
import zone { Zone }
import ./clock { is_during, minute_at, moment_of }
import ./cover { Cover }
import ./schedule { Schedule }
import ./timeline { Stretch }
import ./wall { Span }

pub data Shift { from: Moment, until: Moment, cover: Cover } where from < until

pub fn Shift.has(self, moment: Moment) -> Bool { @from <= moment < @until }

// Says that each moment from `start` up to `end` is in exactly one shift, and no other is in any.
pub spec fn fill(shifts: [Shift], start: Moment, end: Moment) -> Bool {
  every moment: Moment {
    shifts.count(shift => shift.has(moment)) == if start <= moment < end { 1 } else { 0 }
  }
}

// Says that at each of its moments, the shift has the cover of a stretch that's then in force.
internal spec fn Shift.comes_from(self, stretches: [Stretch], in_zone: Zone) -> Bool {
  every moment: Moment {
    if @has(moment) {
      any stretch in stretches {
        stretch.cover == @cover and is_during(moment, stretch.during, in_zone)
      }
    }
  }
}

// Says that at each of its moments, the shift has the cover that the schedule gives.
pub spec fn Shift.follows(self, schedule: Schedule, in_zone: Zone) -> Bool {
  every moment: Moment {
    if @has(moment) { schedule.gives(@cover, minute_at(moment, in_zone)) }
  }
}

pub spec fn run_end_to_end(shifts: [Shift], start: Moment, end: Moment) -> Bool {
  if shifts.size == 0 { return start == end }

  shifts[0].from == start
    and shifts[shifts.size - 1].until == end
    and every i in 1..shifts.size { shifts[i - 1].until == shifts[i].from }
}

// Says that no shift has the same cover as the one before it.
pub spec fn are_joined(shifts: [Shift]) -> Bool {
  every i in 1..shifts.size { shifts[i - 1].cover != shifts[i].cover }
}

pub spec fn are_timeline(
  shifts: [Shift],
  schedule: Schedule,
  start: Moment,
  end: Moment,
  in_zone: Zone,
) -> Bool {
  run_end_to_end(shifts, start, end)
    and are_joined(shifts)
    and every shift in shifts { shift.follows(schedule, in_zone) }
}

// However a schedule's timeline is worked out, it has the same shifts.
pub proof fn only_one_timeline(
  one: [Shift],
  other: [Shift],
  schedule: Schedule,
  start: Moment,
  end: Moment,
  in_zone: Zone,
) {
  decreases one.size

  claim if are_timeline(one, schedule, start, end, in_zone)
      and are_timeline(other, schedule, start, end, in_zone) {
    one == other
  }

  if are_timeline(one, schedule, start, end, in_zone)
      and are_timeline(other, schedule, start, end, in_zone) {
    last_shift(one, schedule, start, end, in_zone)
    last_shift(other, schedule, start, end, in_zone)  // The argument is the same for both.
    if one.last() is some(a) and other.last() is some(b) {
      prove a.has(end - 1us) and b.has(end - 1us)
      prove a.cover == b.cover

      // If one began sooner, it would have the moment before the other, when the cover was
      // different.
      prove if a.from < b.from { a.has(b.from - 1us) }
      prove if b.from < a.from { b.has(a.from - 1us) }  // Nor can the other begin sooner.

      // So the last shifts are the same, which leaves those before them.
      prove a == b
      only_one_timeline(
        one[..one.size - 1],
        other[..other.size - 1],
        schedule,
        start,
        a.from,
        in_zone,
      )
    }
  }
}

// The last shift reaches back to the start or to a change of cover, and the rest are a timeline
// too.
proof fn last_shift(
  shifts: [Shift],
  schedule: Schedule,
  start: Moment,
  end: Moment,
  in_zone: Zone,
) {
  spec rest = shifts[..max(shifts.size - 1, 0)]

  require are_timeline(shifts, schedule, start, end, in_zone)
  decreases shifts.size

  claim if shifts.last() is some(last) {
    start <= last.from
      and are_timeline(rest, schedule, start, last.from, in_zone)
      and (last.from == start
        or not schedule.gives(last.cover, minute_at(last.from - 1us, in_zone)))
  }

  if shifts.last() is some(last) and rest.last() is some(previous) {
    last_shift(rest, schedule, start, last.from, in_zone)

    // So the cover just before the last shift is that of its neighbor, which differs.
    prove previous.has(last.from - 1us)
  }
}

// Leaves out the stretches that the clocks skip, and joins neighbors that have the same cover.
pub fn in_real_time(stretches: [Stretch], period: Span, in_zone: Zone) -> List<Shift> {
  proved require timeline.run_end_to_end(stretches, period.from.minute, period.until.minute)

  claim fill(result, moment_of(period.from, in_zone), moment_of(period.until, in_zone))
  claim run_end_to_end(result, moment_of(period.from, in_zone), moment_of(period.until, in_zone))
  claim every shift in result { shift.comes_from(stretches, in_zone) }
  claim are_joined(result)

  start = moment_of(period.from, in_zone)
  var shifts = List<Shift>(), from = start
  for done, stretch in stretches {
    invariant start <= from and fill(shifts, start, from)
    invariant run_end_to_end(shifts, start, from)
    invariant from
      == if done > 0 { moment_of(stretches[done - 1].during.until, in_zone) } else { start }

    prove from == moment_of(stretch.during.from, in_zone)
    until = moment_of(stretch.during.until, in_zone)
    if until != from {
      append(edit shifts, Shift { from, until, cover: stretch.cover })
    }

    from = until
  }

  shifts
}

fn append(edit shifts: List<Shift>, take next: Shift) {
  require if shifts.last() is some(last) { last.until == next.from }

  claim shifts.last()?.until == old next.until
  claim every moment: Moment {
    shifts.count(shift => shift.has(moment))
      == (old shifts).count(shift => shift.has(moment)) + if (old next).has(moment) { 1 } else { 0 }
  }

  if shifts.last() is some(last) and last.cover == next.cover {
    shifts[shifts.size - 1].until = next.until
  } else {
    shifts.push(next)
  }
}
