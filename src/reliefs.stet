// Reliefs. Like a swap, a relief renames people in the layers' lines while it lasts, but only one
// way, so the relieved person is left in none of them.
import ./names { Name }
import ./wall { Minute, Span }

// The reliever, `by`, takes whatever places `person` would have had, and keeps their own.
pub data Relief { person: Name, by: Name, during: Span }
  where person != by, "must be by someone else"

// Says that nobody has two reliefs that share a minute.
pub spec fn have_no_overlap(reliefs: [Relief]) -> Bool {
  every later, relief in reliefs {
    every earlier in 0..later {
      other = reliefs[earlier]
      if other.person == relief.person {
        other.during.until.minute <= relief.during.from.minute
          or relief.during.until.minute <= other.during.from.minute
      }
    }
  }
}

// Says that the ring's reliefs are in force together, and each one's reliever is relieved by one of
// them. That takes a loop.
pub spec fn goes_round(ring: [Relief], reliefs: [Relief], minute: Minute) -> Bool {
  ring.size > 0 and every relief in ring {
    reliefs.has(relief) and relief.during.has(minute) and relieves(ring, relief.by)
  }
}

pub spec fn have_no_loop(reliefs: [Relief]) -> Bool {
  every minute: Minute {
    every ring: [Relief] { not goes_round(ring, reliefs, minute) }
  }
}

spec fn relieves(reliefs: [Relief], person: Name) -> Bool {
  any relief in reliefs { relief.person == person }
}

pub fn in_force(reliefs: [Relief], minute: Minute) -> List<Relief> {
  reliefs.filter(relief => relief.during.has(minute))
}

// Returns the position of the first of the person's reliefs that shares a minute with the span.
pub fn find_during(person: Name, span: Span, reliefs: [Relief]) -> Size? {
  reliefs.find_where(relief => relief.during.overlaps(span) and relief.person == person)
}

// Who has this person's places once they've passed along the chain of these reliefs. Each relief is
// used only once, so that even a loop comes to an end.
pub spec fn end_of_chain(person: Name, reliefs: [Relief]) -> Name {
  decreases reliefs.size
  claim result == person or any relief in reliefs { result == relief.by }

  index = reliefs.find_where(relief => relief.person == person) else return person
  end_of_chain(reliefs[index].by, reliefs.without(index))
}

// Returns who ends up in this person's places, given the reliefs that are in force.
pub fn last_reliever(take person: Name, reliefs: [Relief]) -> Name {
  claim result == end_of_chain(old person, reliefs)

  // Most people aren't relieved, and this saves copying the list for them.
  if not reliefs.any(relief => relief.person == person) { return person }

  var holder = person, unused = copy reliefs
  while unused.find_where(relief => relief.person == holder) is some(index) {
    invariant end_of_chain(holder, unused) == end_of_chain(old person, reliefs)

    holder = unused.remove(index).by
  }

  holder
}

// Says that the person's places end up with someone who isn't relieved in that minute.
pub spec fn ends_well(person: Name, reliefs: [Relief], minute: Minute) -> Bool {
  holder = end_of_chain(person, reliefs.filter(relief => relief.during.has(minute)))
  every relief in reliefs {
    if relief.during.has(minute) { relief.person != holder }
  }
}

// The reliefs that the person's places pass through.
spec fn links(person: Name, reliefs: [Relief]) -> [Relief] {
  spec end = end_of_chain(person, reliefs)

  decreases reliefs.size

  claim result.size <= reliefs.size and every link in result { reliefs.has(link) }
  claim person == end or relieves(result, person)
  claim every link in result { link.by == end or relieves(result, link.by) }
  claim if relieves(reliefs, end) { relieves(result, end) }

  index = reliefs.find_where(relief => relief.person == person) else return []
  [reliefs[index]] + links(reliefs[index].by, reliefs.without(index))
}

// If a chain ended with someone who is relieved, its own links would go round.
pub proof fn only_loops_end_badly(person: Name, reliefs: [Relief], minute: Minute) {
  require have_no_loop(reliefs)

  claim ends_well(person, reliefs, minute)

  current = reliefs.filter(relief => relief.during.has(minute))
  ring = links(person, current)
  prove every link in ring { reliefs.has(link) and link.during.has(minute) }
  prove not goes_round(ring, reliefs, minute)
}

// A loop is all there when the last of its reliefs starts, so only those minutes need checking.
pub proof fn loops_show_at_a_start(reliefs: [Relief]) {
  require have_no_overlap(reliefs)
  require every relief in reliefs { ends_well(relief.person, reliefs, relief.during.from.minute) }

  claim have_no_loop(reliefs)

  prove every minute: Minute {
    every ring: [Relief] { not goes_round(ring, reliefs, minute) }
  } by {
    ring_is_found(ring, reliefs, minute)
  }
}

proof fn ring_is_found(ring: [Relief], reliefs: [Relief], minute: Minute) {
  require have_no_overlap(reliefs)

  claim if goes_round(ring, reliefs, minute) {
    any relief in reliefs {
      not ends_well(relief.person, reliefs, relief.during.from.minute)
    }
  }

  if goes_round(ring, reliefs, minute)
      and ring.max_by(relief => relief.during.from.minute) is some(last) {
    start = last.during.from.minute
    current = reliefs.filter(relief => relief.during.has(start))

    // The whole ring is in force by then, and nobody in it has another relief to leave it by.
    prove every relief in ring { relief.during.has(start) }
    no_way_out(last.person, ring, current)
    prove not ends_well(last.person, reliefs, start)
  }
}

proof fn no_way_out(person: Name, ring: [Relief], reliefs: [Relief]) {
  require relieves(ring, person)
  require every relief in reliefs {
    if relieves(ring, relief.person) { relieves(ring, relief.by) }
  }

  decreases reliefs.size

  claim relieves(ring, end_of_chain(person, reliefs))

  if reliefs.find_where(relief => relief.person == person) is some(index) {
    no_way_out(reliefs[index].by, ring, reliefs.without(index))
  }
}
