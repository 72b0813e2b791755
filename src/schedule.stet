// The layers and the one-off changes to them, and who that puts on call in any one minute.
import ./cover { Cover, Policy }
import ./layers { Layer, Name }
import ./wall { Minute, Span }

pub data Absence { person: Name, during: Span }

pub data Schedule {
  layers: List<Layer>,  // From the top down.
  absences: List<Absence> = [],
  when_absent: Policy,
}

pub fn Schedule.cover_at(self, minute: Minute) -> Cover {
  claim every absence in @absences {
    if absence.during.has(minute) { not result.calls(absence.person) }
  }

  cover.choose(@lines_at(minute), @absent_at(minute), @when_absent)
}

// Returns a minute after `now`, before which the cover stays the same.
pub fn Schedule.next_change(self, now: Minute) -> Int {
  claim result > now
  claim every later: Minute {
    if now <= later < result { @cover_at(later) == @cover_at(now) }
  }

  var next = Int.max_value()
  for layer in @layers { next = min(next, layer.next_change(now)) }
  for absence in @absences { next = min(next, absence.during.next_change(now)) }

  prove every layer in @layers { next <= layer.next_change(now) }
  prove every absence in @absences { next <= absence.during.next_change(now) }
  prove every later: Minute {
    if now <= later < next { @lines_at(later) == @lines_at(now) }
  }

  prove every later: Minute {
    if now <= later < next { @absent_at(later) == @absent_at(now) }
  } by {
    if now <= later < next {
      filter_same(
        @absences,
        absence => absence.during.has(later),
        absence => absence.during.has(now),
      )
    }
  }

  next
}

fn Schedule.lines_at(self, minute: Minute) -> List<List<Name>> {
  @layers.map(layer => layer.line_at(minute))
}

fn Schedule.absent_at(self, minute: Minute) -> List<Name> {
  @absences.filter(absence => absence.during.has(minute)).map(absence => absence.person)
}
