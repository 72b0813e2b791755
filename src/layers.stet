// One rotation, taken by itself. Whose turn it is follows from the time alone, so nothing that
// happens during one turn can shift the next.
import json { Json }
import ./names { Name }
import ./wall { Minute, WallTime }
import ./week { Window }

pub type Names = List<Name> where it.size > 0, "must name someone"

// No turn can be longer than the calendar, which has 10,000 years.
pub type Hours = Int where 1 <= it <= 10_000 * 366 * 24

// Written as "12h", "3d" or "1w".
pub data TurnLength { hours: Hours }

pub TurnLength is Shown, FromText {
  misfit = "must be a number of hours, days or weeks, such as 12h, 3d or 1w"

  fn text(self) -> Text { "{@hours}h" }

  fn read(text: Str) -> TurnLength? {
    for (unit, hours) in [("h", 1), ("d", 24), ("w", 7 * 24)] {
      digits = text.strip_suffix(unit) else continue
      count = try Hours.of(try digits.parse_digits(10))
      return TurnLength { hours: try Hours.of(count * hours) }
    }

    none
  }
}

// An empty list could mean either "never" or "always".
pub type Windows = List<Window> where it.size > 0, "must have a window, or be left out for all week"

pub data Layer {
  people: Names,     // In the order of their turns. Someone who is listed twice gets two.
  starts: WallTime,  // The first handover.
  turn: TurnLength,
  only: Windows? = none,  // Without this, the layer applies all week.
  ends: WallTime? = none,
}
  where (if ends is some(end) { starts.minute < end.minute } else { true }),
    "must end after it starts"

// A layer as it's written in JSON, where `ends` may be null but `only` may not. Some programs write
// an empty list as null, which would otherwise be read as all week.
pub data WrittenLayer {
  people: Names,
  starts: WallTime,
  turn: TurnLength,
  only: Windows? = none,
  ends: WallTime?? = none,  // A null is some(none).
}

pub WrittenLayer is Json { null_is_none = false }

pub Layer is StandIn {
  rejection = "must end after it starts"

  fn stand_in(self) -> WrittenLayer {
    ends: WallTime?? = if @ends is some(end) { some(some(end)) } else { none }
    WrittenLayer { people: @people, starts: @starts, turn: @turn, only: @only, ends }
  }

  fn from_stand_in(take written: WrittenLayer) -> Layer? {
    WrittenLayer { people, starts, turn, only, ends } = take written
    if ends is some(some(end)) and end.minute <= starts.minute { return none }
    Layer { people, starts, turn, only, ends: ends else none }
  }
}

pub spec fn Layer.is_in_force(self, minute: Int) -> Bool {
  is_open = if @only is some(windows) {
    any window in windows { window.is_open(minute) }
  } else {
    true
  }

  is_open
    and @starts.minute <= minute
    and (if @ends is some(end) { minute < end.minute } else { true })
}

// Each handover moves everyone up one place, and sends the head of the line to the back.
pub spec fn Layer.line_due(self, minute: Int) -> [Name] {
  if not @is_in_force(minute) { return [] }

  handovers = (minute - @starts.minute) / (60 * @turn.hours)
  range_list(0, @people.size).map(place => @people[(handovers + place).floor_mod(@people.size)])
}

// Returns the layer's people in the order that it would call them, starting with whoever's turn it
// is. The list is empty while the layer doesn't apply.
pub fn Layer.line_at(self, minute: Minute) -> List<Name> {
  claim result == @line_due(minute)

  if not @applies_at(minute) { return [] }

  position = @turns_before(minute).floor_mod(@people.size)
  @people[position..] + @people[..position]
}

// Returns a minute after `now`, before which the layer's line stays the same.
pub fn Layer.next_change(self, now: Minute) -> Int {
  claim result > now
  claim every later: Minute {
    if now <= later < result { @line_at(later) == @line_at(now) }
  }

  if now < @starts.minute { return @starts.minute }
  if @has_ended(now) { return Int.max_value() }

  var next = @starts.minute + (@turns_before(now) + 1) * @turn_minutes()
  if @ends is some(end) { next = min(next, end.minute) }
  if @only is some(windows) {
    for window in windows { next = min(next, window.next_change(now)) }
  }

  prove every later: Minute {
    if now <= later < next { @turns_before(later) == @turns_before(now) }
  }

  prove every later: Minute {
    if now <= later < next { @applies_at(later) == @applies_at(now) }
  }

  next
}

fn Layer.applies_at(self, minute: Minute) -> Bool {
  claim result == @is_in_force(minute)

  is_open = if @only is some(windows) { windows.any(window => window.has(minute)) } else { true }
  is_open and @starts.minute <= minute and not @has_ended(minute)
}

fn Layer.has_ended(self, minute: Minute) -> Bool { @ends is some(end) and end.minute <= minute }

fn Layer.turns_before(self, minute: Minute) -> Int {
  (minute - @starts.minute).floor_div(@turn_minutes())
}

fn Layer.turn_minutes(self) -> Int { @turn.hours * 60 }
