// Chooses who is first and second on call, from the layers' lines, who is absent and any last
// resort.
import ./names { Name }

// Who stands in for an absent person.
pub type Policy =
  | next_in_rotation  // Everyone behind them moves up, and then the layers below are called.
  | layer_below       // The layers below are called first, and then the rest of their own.
  | backup_only       // The backup steps up, and nobody else is called in.

pub type Crew { pub readonly first: Name, pub readonly second: Name? }
  // Nobody is their own backup.
  claim @second != @first

pub Crew is Equal

pub type Gap = no_rotation | all_absent
pub type Cover = covered(Crew) | uncovered(Gap)

pub fn Cover.first(self) -> Name? {
  if self is :covered(crew) { crew.first } else { none }
}

pub fn Cover.second(self) -> Name? {
  if self is :covered(crew) { crew.second } else { none }
}

pub type Role = first | second

pub spec fn Cover.holder(self, role: Role) -> Name? {
  :covered(crew) = self else return none
  if role is :first { crew.first } else { crew.second }
}

pub spec fn Cover.calls(self, person: Name) -> Bool {
  self is :covered(crew) and (crew.first == person or crew.second == person)
}

// Says that the person is first, or else that both places are taken.
pub spec fn Cover.has_no_room_for(self, person: Name) -> Bool {
  self is :covered(crew) and (crew.first == person or crew.second is not none)
}

// Says that the person heads the order, or is the next different person in it.
pub spec fn is_planned(person: Name, order: [Name]) -> Bool {
  any place, name in order {
    name == person and every ahead in 0..place { order[ahead] == order[0] }
  }
}

// `order` is all the layers' lines, one after another from the top down.
pub spec fn Policy.may_call(self, person: Name, order: [Name]) -> Bool {
  if self is :backup_only { is_planned(person, order) } else { order.has(person) }
}

// `lines` has a line for each layer, from the top down, which is empty if the layer doesn't apply.
// `last_resort` is whoever has that duty, and is skipped while absent like anyone else.
pub fn choose(
  lines: [List<Name>],
  absent: [Name],
  policy: Policy,
  last_resort: Name? = none,
) -> Cover {
  by_policy = choose_by_policy(lines, absent, policy)
  person = last_resort else return by_policy
  if absent.has(person) { by_policy } else { by_policy.with_last_resort(person) }
}

// Gives the last resort the first place that the policy left empty. Time with no rotation is meant
// to have nobody, and someone who is already first can't be their own backup.
pub fn Cover.with_last_resort(take self, person: Name) -> Cover {
  match self {
    :uncovered(:all_absent) => :covered(Crew { first: person, second: none })
    :covered(crew) if crew.second is none and crew.first != person =>
      :covered(Crew { first: crew.first, second: person })
    else => self
  }
}

fn choose_by_policy(lines: [List<Name>], absent: [Name], policy: Policy) -> Cover {
  spec order = lines.flat_map(line => line)

  claim every person in absent { not result.calls(person) }
  claim every person: Name {
    if result.calls(person) { policy.may_call(person, order) }
  }

  claim (result is :uncovered(:no_rotation)) == order.is_empty()

  // Neither place is left empty while someone could take it.
  claim every person in order {
    if policy.may_call(person, order) and not absent.has(person) { result.has_no_room_for(person) }
  }

  // Only an absence takes someone off call.
  claim every person in order {
    if is_planned(person, order) and not absent.has(person) { result.calls(person) }
  }

  // Whoever's turn it is in the top layer takes it, unless they're absent.
  claim if order.first() is some(head) and not absent.has(head) { result.first() == head }

  top = lines.find_where(line => not line.is_empty()) else return :uncovered(:no_rotation)
  below = lines[top + 1..].flat_map(line => line)
  everyone = lines[top] + below
  prove everyone == order
  planned_first = everyone.first_items(1)
  planned_second = everyone.filter(person => person != everyone[0]).first_items(1)
  proof who_is_planned(order)
  prove every person: Name {
    is_planned(person, order) == (person == everyone[0] or planned_second == [person])
  }

  stand_ins = match policy {
    :next_in_rotation => everyone
    :layer_below => below + lines[top]
    :backup_only => copy planned_second
  }

  prove every person in order {
    if policy.may_call(person, order) { person == everyone[0] or stand_ins.has(person) }
  }

  first = (planned_first + stand_ins).first_where(person => not absent.has(person))
    else return :uncovered(:all_absent)
  second =
    (planned_second + stand_ins).first_where(person => person != first and not absent.has(person))
  :covered(Crew { first, second })
}

proof fn who_is_planned(order: [Name]) {
  require order.size > 0

  spec backup = order.filter(person => person != order[0]).first()

  claim every person: Name {
    is_planned(person, order) == (person == order[0] or backup == person)
  }
}
