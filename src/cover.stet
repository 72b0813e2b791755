// Chooses who is first and second on call, from the layers' lines and who is absent.
import ./layers { Name }

// Who stands in for an absent person.
pub type Policy =
  | next_in_rotation  // Everyone behind them moves up, and then the layers below are called.
  | layer_below       // The layers below are called first, and then the rest of their own.
  | backup_only       // The backup steps up, and nobody else is called in.

pub type Crew { pub readonly first: Name, pub readonly second: Name? }
  // Nobody is their own backup.
  claim @second != @first

pub Crew is Equal

pub type Gap = no_rotation | all_absent
pub type Cover = covered(Crew) | uncovered(Gap)

pub fn Cover.first(self) -> Name? {
  if self is :covered(crew) { crew.first } else { none }
}

pub fn Cover.second(self) -> Name? {
  if self is :covered(crew) { crew.second } else { none }
}

pub spec fn Cover.calls(self, person: Name) -> Bool {
  self is :covered(crew) and (crew.first == person or crew.second == person)
}

// `lines` has a line for each layer, from the top down, which is empty if the layer doesn't apply.
pub fn choose(lines: [List<Name>], absent: [Name], policy: Policy) -> Cover {
  claim every person in absent { not result.calls(person) }
  claim if policy is not :backup_only and result is :uncovered(_) {
    every line in lines {
      every person in line { absent.has(person) }
    }
  }

  // Whoever's turn it is in the top layer takes it, unless they're absent.
  claim if lines.first_where(line => not line.is_empty()) is some(line)
      and not absent.has(line[0]) {
    result.first() == line[0]
  }

  top = lines.find_where(line => not line.is_empty()) else return :uncovered(:no_rotation)
  below = lines[top + 1..].flat_map(line => line)
  everyone = lines[top] + below
  planned_first = everyone.first_items(1)
  planned_second = everyone.filter(person => person != everyone[0]).first_items(1)
  stand_ins = match policy {
    :next_in_rotation => everyone
    :layer_below => below + lines[top]
    :backup_only => copy planned_second
  }

  first = (planned_first + stand_ins).first_where(person => not absent.has(person))
    else return :uncovered(:all_absent)
  second =
    (planned_second + stand_ins).first_where(person => person != first and not absent.has(person))
  :covered(Crew { first, second })
}
