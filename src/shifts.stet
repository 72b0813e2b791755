// The timeline in real time, as it's reported.
import zone { Zone }
import ./clock { moment_of }
import ./cover { Cover }
import ./timeline { Stretch }

pub data Shift { from: Moment, until: Moment, cover: Cover } where from < until

pub fn Shift.has(self, moment: Moment) -> Bool { @from <= moment < @until }

// Says that each moment from `start` up to `end` is in exactly one shift, and no other is in any.
pub spec fn fill(shifts: [Shift], start: Moment, end: Moment) -> Bool {
  every moment: Moment {
    shifts.count(shift => shift.has(moment)) == if start <= moment < end { 1 } else { 0 }
  }
}

// Leaves out the stretches that the clocks skip, and joins neighbors that have the same cover. The
// stretches have to run end to end from `start`.
pub fn in_real_time(stretches: [Stretch], start: Moment, in_zone: Zone) -> List<Shift> {
  claim if stretches.last() is some(last) {
    fill(result, start, moment_of(last.during.until, in_zone))
  }

  var shifts = List<Shift>(), from = start
  for done, stretch in stretches {
    invariant start <= from and fill(shifts, start, from)
    invariant if shifts.last() is some(last) { last.until == from }
    invariant if done > 0 { from == moment_of(stretches[done - 1].during.until, in_zone) }

    until = moment_of(stretch.during.until, in_zone)
    if until != from {
      append(edit shifts, Shift { from, until, cover: stretch.cover })
    }

    from = until
  }

  shifts
}

fn append(edit shifts: List<Shift>, take next: Shift) {
  require if shifts.last() is some(last) { last.until == next.from }

  claim shifts.last()?.until == old next.until
  claim every moment: Moment {
    shifts.count(shift => shift.has(moment))
      == (old shifts).count(shift => shift.has(moment)) + if (old next).has(moment) { 1 } else { 0 }
  }

  if shifts.last() is some(last) and last.cover == next.cover {
    shifts[shifts.size - 1].until = next.until
  } else {
    shifts.push(next)
  }
}
