// Turns wall-clock times into real moments.
import time
import zone { Zone }
import ./wall { Span, WallTime, minutes_per_day }

// Returns the first moment at which the zone's clocks show this time or a later one. So a time that
// the clocks repeat means its first showing, one that they skip means the moment of the jump, and a
// later time never gives an earlier moment.
pub fn moment_of(wall_time: WallTime, in_zone: Zone) -> Moment {
  since_midnight = wall_time.minute.floor_mod(minutes_per_day)
  local = zone.LocalTime {
    date: wall_time.date(),
    time: time.TimeOfDay {
      hour: since_midnight / 60,
      minute: since_midnight % 60,
      second: 0,
      ms: 0,
    },
  }

  match in_zone.to_moment(local) {
    :unique(moment) | :ambiguous(moment, _) => moment
    :skipped(before_jump, _) => in_zone.next_change(before_jump) else panic("the clocks jump")
  }
}

// Returns the time that really passes during a span.
pub fn elapsed(span: Span, in_zone: Zone) -> Duration {
  moment_of(span.until, in_zone) - moment_of(span.from, in_zone)
}
