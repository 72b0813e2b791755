// Turns wall-clock times into real moments.
import zone { Zone }
import ./wall { Minute, Span, WallTime }

// A `zone.Offset` is always less than this.
const offset_limit = 170h

// Says that at this moment the zone's clocks show this time or a later one.
pub spec fn shows_at_least(moment: Moment, wall_time: WallTime, in_zone: Zone) -> Bool {
  moment.micros() + 1_000_000 * in_zone.offset_at(moment).seconds >= 60_000_000 * wall_time.minute
}

// Returns the first moment at which the zone's clocks show this time or a later one. So a time that
// the clocks repeat means its first showing, and one that they skip means the moment of the jump.
pub fn moment_of(wall_time: WallTime, in_zone: Zone) -> Moment {
  claim never panics
  claim terminates
  claim shows_at_least(result, wall_time, in_zone)
  claim every earlier: Moment {
    if earlier < result { not shows_at_least(earlier, wall_time, in_zone) }
  }

  // This starts too early for any zone, and tries each of the zone's offsets in turn.
  in_utc = Moment.from_seconds(60 * wall_time.minute)
  var from = in_utc - offset_limit
  loop {
    decreases in_utc.micros() + offset_limit.micros() - from.micros()
    invariant every earlier: Moment {
      if earlier < from { not shows_at_least(earlier, wall_time, in_zone) }
    }

    reached = max(from, in_utc - 1s * in_zone.offset_at(from).seconds)
    change = in_zone.next_change(from) else return reached
    if reached < change { return reached }
    from = change
  }
}

// A later time never gives an earlier moment, whatever the zone's rules are.
pub proof fn time_runs_forward(earlier: WallTime, later: WallTime, in_zone: Zone) {
  require earlier.minute <= later.minute

  claim moment_of(earlier, in_zone) <= moment_of(later, in_zone)
}

pub spec fn is_during(moment: Moment, span: Span, in_zone: Zone) -> Bool {
  moment_of(span.from, in_zone) <= moment < moment_of(span.until, in_zone)
}

// The minute of the schedule that's in force at a moment. It's the latest that the zone's clocks
// have reached, so it stands still while they repeat themselves.
pub spec fn minute_at(moment: Moment, in_zone: Zone) -> Minute {
  latest_reached(moment, wall.last_minute, in_zone)
}

spec fn latest_reached(moment: Moment, limit: Minute, in_zone: Zone) -> Minute {
  decreases limit - wall.first_minute
  claim result == wall.first_minute or moment_of(WallTime { minute: result }, in_zone) <= moment
  claim every reached: WallTime {
    if reached.minute <= limit and moment_of(reached, in_zone) <= moment {
      reached.minute <= result
    }
  }

  if limit == wall.first_minute or moment_of(WallTime { minute: limit }, in_zone) <= moment {
    return limit
  }

  latest_reached(moment, limit - 1, in_zone)
}

pub proof fn minute_is_in_span(moment: Moment, span: Span, in_zone: Zone) {
  require is_during(moment, span, in_zone)

  about is_during(moment, span, in_zone)
  claim span.has(minute_at(moment, in_zone))
}
