// One-off swaps. A swap renames people in the layers' lines while it lasts, and the layers never
// hear of it.
import ./names { Name }
import ./wall { Minute, Span }

// Each of the two takes whatever place the other would have had, if any.
pub data Swap { between: (Name, Name), during: Span }
  where between.0 != between.1, "must be between two different people"

// Says that no two swaps cancel out, as they would if they shared a minute and were between the
// same two people.
pub spec fn none_cancel_out(swaps: [Swap]) -> Bool {
  every later, swap in swaps {
    every earlier in 0..later { not swap.clashes_with(swaps[earlier]) }
  }
}

// Says that the two swaps cancel out. Callers can use this and `undoes`, so both keep their names.
pub spec fn Swap.clashes_with(self, other: Swap) -> Bool {
  pair = [other.between.0, other.between.1]
  pair.has(@between.0)
    and pair.has(@between.1)
    and max(@during.from.minute, other.during.from.minute)
      < min(@during.until.minute, other.during.until.minute)
}

// Returns true if the two swaps cancel out.
pub fn Swap.undoes(self, other: Swap) -> Bool {
  claim result == @clashes_with(other)

  @during.overlaps(other.during)
    and (@between == other.between or (@between.1, @between.0) == other.between)
}

pub fn in_force(swaps: [Swap], minute: Minute) -> List<Swap> {
  swaps.filter(swap => swap.during.has(minute))
}

// Who has this person's place once all of these swaps have been made.
pub spec fn holder_after(person: Name, swaps: [Swap]) -> Name {
  claim result == person
    or any swap in swaps { result == swap.between.0 or result == swap.between.1 }

  last = swaps.last() else return person
  before = holder_after(person, swaps[..swaps.size - 1])
  if before == last.between.0 { return last.between.1 }
  if before == last.between.1 { last.between.0 } else { before }
}

// Returns who ends up in this person's place, once the swaps have been made in order.
pub fn replacement(person: Name, swaps: [Swap]) -> Name {
  claim result == holder_after(person, swaps)

  var holder = person
  for swap in swaps {
    (one, other) = swap.between
    if holder == one { holder = other } else if holder == other { holder = one }
  }

  holder
}
