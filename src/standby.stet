// Adds up how long each person was on call, by the kind of day.
import time
import zone { Zone }
import ./clock
import ./layers { Name }
import ./timeline { Stretch }
import ./wall { WallTime }
import ./week { Weekday }

pub type DayKind = weekday | weekend | holiday

// Each day runs from midnight to midnight.
pub data Calendar { weekend: Set<Weekday>, holidays: Set<time.Date> }

pub data TimeSpent { weekday: Duration = 0s, weekend: Duration = 0s, holiday: Duration = 0s }
pub data Standby { first: TimeSpent = TimeSpent {}, second: TimeSpent = TimeSpent {} }

pub data Tally {
  by_person: Map<Name, Standby> = Map(),   // Only those who were on call.
  whole_period: TimeSpent = TimeSpent {},  // Covered or not.
}

pub fn tally(stretches: [Stretch], calendar: Calendar, in_zone: Zone) -> Tally {
  var totals = Tally {}
  for stretch in stretches {
    for part in stretch.during.split_at_midnight() {
      kind = calendar.kind_of_day(part.from)
      length = clock.elapsed(part, in_zone)
      totals.whole_period.add(kind, length)
      :covered(crew) = stretch.cover else continue
      totals.by_person.get_or_insert(crew.first, Standby {}).first.add(kind, length)
      if crew.second is some(backup) {
        totals.by_person.get_or_insert(backup, Standby {}).second.add(kind, length)
      }
    }
  }

  totals
}

pub fn TimeSpent.total(self) -> Duration { @weekday + @weekend + @holiday }

fn TimeSpent.add(edit self, kind: DayKind, length: Duration) {
  match kind {
    :weekday => @weekday += length
    :weekend => @weekend += length
    :holiday => @holiday += length
  }
}

fn Calendar.kind_of_day(self, moment: WallTime) -> DayKind {
  if @holidays.has(moment.date()) { return :holiday }
  if @weekend.has(week.weekday_at(moment.minute)) { :weekend } else { :weekday }
}
