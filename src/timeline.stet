// Flattens a schedule into stretches of wall-clock time.
import ./cover { Cover }
import ./schedule { Schedule }
import ./wall { Minute, Span, WallTime }

pub data Stretch { during: Span, cover: Cover }

pub spec fn are_end_to_end(stretches: [Stretch]) -> Bool {
  every i in 1..stretches.size { stretches[i - 1].during.until == stretches[i].during.from }
}

// Says that the stretches run end to end, from one minute up to another.
pub spec fn run_end_to_end(stretches: [Stretch], from: Int, until: Int) -> Bool {
  if stretches.size == 0 { return from == until }

  stretches[0].during.from.minute == from
    and stretches[stretches.size - 1].during.until.minute == until
    and are_end_to_end(stretches)
}

// Says that in each of its minutes, the stretch has the cover that the schedule gives.
pub spec fn Stretch.follows(self, schedule: Schedule) -> Bool {
  every minute: Minute {
    if @during.has(minute) { schedule.gives(@cover, minute) }
  }
}

// Cuts the period wherever anything in the schedule starts or ends, so neighbors may have the same
// cover.
pub fn flatten(schedule: Schedule, period: Span) -> List<Stretch> {
  claim run_end_to_end(result, period.from.minute, period.until.minute)
  claim every minute: Minute {
    result.count(stretch => stretch.during.has(minute)) == if period.has(minute) { 1 } else { 0 }
  }

  claim every stretch in result { stretch.follows(schedule) }
  claim every stretch in result { period.contains(stretch.during) }

  var stretches = List<Stretch>(), from = period.from
  while from.minute < period.until.minute {
    until = WallTime { minute: min(schedule.next_change(from.minute), period.until.minute) }
    stretches.push(Stretch { during: Span { from, until }, cover: schedule.cover_at(from.minute) })
    from = until
  }

  stretches
}

// The same for a period that may be empty.
pub fn flatten_between(schedule: Schedule, from: WallTime, until: WallTime) -> List<Stretch> {
  require from.minute <= until.minute

  claim run_end_to_end(result, from.minute, until.minute)
  claim every stretch in result { stretch.follows(schedule) }
  claim every stretch in result {
    from.minute <= stretch.during.from.minute and stretch.during.until.minute <= until.minute
  }

  if from == until { [] } else { flatten(schedule, Span { from, until }) }
}
