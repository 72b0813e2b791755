// Reliefs. Like a swap, a relief renames people in the layers' lines while it lasts, but only one
// way, so the relieved person is left in none of them.
import ./layers { Name }
import ./wall { Minute, Span }

// The reliever, `by`, takes whatever places `person` would have had, and keeps their own.
pub data Relief { person: Name, by: Name, during: Span }
  where person != by, "must be by someone else"

// Says that nobody has two reliefs that share a minute.
pub spec fn have_no_overlap(reliefs: [Relief]) -> Bool {
  every later, relief in reliefs {
    every earlier in 0..later {
      other = reliefs[earlier]
      if other.person == relief.person {
        other.during.until.minute <= relief.during.from.minute
          or relief.during.until.minute <= other.during.from.minute
      }
    }
  }
}

// Says that each of these relievers is relieved by one of them, so that some go round in a loop.
spec fn go_round(ring: [Relief]) -> Bool {
  ring.size > 0 and every relief in ring {
    any next in ring { next.person == relief.by }
  }
}

pub spec fn have_no_loop(reliefs: [Relief]) -> Bool {
  every minute: Minute {
    every ring: List<Relief> {
      if (every relief in ring { reliefs.has(relief) and relief.during.has(minute) }) {
        not go_round(ring)
      }
    }
  }
}

pub fn in_force(reliefs: [Relief], minute: Minute) -> List<Relief> {
  reliefs.filter(relief => relief.during.has(minute))
}

// Returns the position of the first of the person's reliefs that shares a minute with the span.
pub fn find_during(person: Name, span: Span, reliefs: [Relief]) -> Size? {
  reliefs.find_where(relief => relief.during.overlaps(span) and relief.person == person)
}

// Who has this person's places once they've passed along the chain of these reliefs. Each relief is
// used only once, so that even a loop comes to an end.
pub spec fn end_of_chain(person: Name, reliefs: [Relief]) -> Name {
  decreases reliefs.size
  claim result == person or any relief in reliefs { result == relief.by }

  index = reliefs.find_where(relief => relief.person == person) else return person
  end_of_chain(reliefs[index].by, reliefs.without(index))
}

// Returns who ends up in this person's places, given the reliefs that are in force.
pub fn last_reliever(take person: Name, reliefs: [Relief]) -> Name {
  claim result == end_of_chain(old person, reliefs)

  // Most people aren't relieved, and this saves copying the list for them.
  if not reliefs.any(relief => relief.person == person) { return person }

  var holder = person, unused = copy reliefs
  while unused.find_where(relief => relief.person == holder) is some(index) {
    holder = unused.remove(index).by
  }

  holder
}
