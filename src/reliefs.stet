// Reliefs. Like a swap, a relief renames people in the layers' lines while it lasts, but only one
// way, so the relieved person is left in none of them.
import ./layers { Name }
import ./wall { Span }

// The reliever, `by`, takes whatever places `person` would have had, and keeps their own.
pub data Relief { person: Name, by: Name, during: Span }
  where person != by, "must be by someone else"

// Who has this person's places once they've passed along the chain of these reliefs. Each relief is
// used only once, so that even a loop comes to an end.
pub spec fn end_of_chain(person: Name, reliefs: [Relief]) -> Name {
  decreases reliefs.size
  claim result == person or any relief in reliefs { result == relief.by }

  index = reliefs.find_where(relief => relief.person == person) else return person
  end_of_chain(reliefs[index].by, reliefs.without(index))
}

// Returns who ends up in this person's places, given the reliefs that are in force.
pub fn last_reliever(take person: Name, reliefs: [Relief]) -> Name {
  claim result == end_of_chain(old person, reliefs)

  // Most people aren't relieved, and this saves copying the list for them.
  if not reliefs.any(relief => relief.person == person) { return person }

  var holder = person, unused = copy reliefs
  while unused.find_where(relief => relief.person == holder) is some(index) {
    holder = unused.remove(index).by
  }

  holder
}
