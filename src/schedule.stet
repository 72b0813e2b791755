// The layers and the one-off changes to them, and who that puts on call in any one minute.
import ./cover { Cover, Policy, Role, is_planned }
import ./layers { Layer }
import ./names { Name }
import ./reliefs { Relief, end_of_chain, last_reliever }
import ./swaps { Swap, holder_after, replacement }
import ./wall { Minute, Span }

pub data Absence { person: Name, during: Span }

pub data Schedule {
  layers: List<Layer>,     // From the top down.
  swaps: List<Swap> = [],  // Those that overlap are made in this order.
  reliefs: List<Relief> = [],
  absences: List<Absence> = [],
  when_absent: Policy,
  last_resort: Name? = none,  // Fills in once the policy has called everyone that it can.
}

pub fn Schedule.with_relief(self, take relief: Relief) -> Schedule {
  Schedule { ..self, reliefs: @reliefs + [relief] }
}

// Says that this is the usual schedule with the relief added.
pub spec fn Schedule.adds(self, relief: Relief, usual: Schedule) -> Bool {
  @reliefs == usual.reliefs + [relief] and self == Schedule { ..usual, reliefs: @reliefs }
}

// Everyone in the layers that apply, from the top down and in turn, once the swaps and then the
// reliefs have been made.
pub spec fn Schedule.order_at(self, minute: Minute) -> [Name] {
  @layers.flat_map(layer => @holders_in(layer, minute))
}

spec fn Schedule.holders_in(self, layer: Layer, minute: Minute) -> [Name] {
  layer.line_due(minute).map(person => @holder_for(person, minute))
}

// Says that the person has the last resort's duty, once the swaps and then the reliefs have been
// made.
pub spec fn Schedule.is_last_resort(self, person: Name, minute: Minute) -> Bool {
  @last_resort is some(named) and person == @holder_for(named, minute)
}

// Who has this person's duties in that minute: swaps are made first, and then reliefs.
spec fn Schedule.holder_for(self, person: Name, minute: Minute) -> Name {
  swaps_in_force = @swaps.filter(swap => swap.during.has(minute))
  reliefs_in_force = @reliefs.filter(relief => relief.during.has(minute))
  end_of_chain(holder_after(person, swaps_in_force), reliefs_in_force)
}

pub spec fn Schedule.is_absent(self, person: Name, minute: Minute) -> Bool {
  any absence in @absences { absence.person == person and absence.during.has(minute) }
}

pub fn Schedule.cover_at(self, minute: Minute) -> Cover {
  spec order = @order_at(minute)

  claim every absence in @absences {
    if absence.during.has(minute) { not result.calls(absence.person) }
  }

  claim every person: Name {
    if result.calls(person) {
      @when_absent.may_call(person, order) or @is_last_resort(person, minute)
    }
  }

  claim (result is :uncovered(:no_rotation)) == order.is_empty()
  claim every person in order {
    if @when_absent.may_call(person, order) and not @is_absent(person, minute) {
      result.has_no_room_for(person)
    }
  }

  claim every person in order {
    if is_planned(person, order) and not @is_absent(person, minute) { result.calls(person) }
  }

  claim if order.first() is some(head) and not @is_absent(head, minute) { result.first() == head }

  claim every person: Name {
    if @is_last_resort(person, minute) and not @is_absent(person, minute) and not order.is_empty() {
      result.has_no_room_for(person)
    }
  }

  // Absences come last, so that someone who is brought in while absent is skipped like anyone else.
  swaps_in_force = swaps.in_force(@swaps, minute)
  reliefs_in_force = reliefs.in_force(@reliefs, minute)
  lines = with_places_passed_on(@lines_at(minute), swaps_in_force, reliefs_in_force)
  absent = @absent_at(minute)
  prove lines.flat_map(line => line) == order by { joined_lines(self, lines, minute, lines.size) }
  prove every person in absent { @is_absent(person, minute) }
  last_resort = @last_resort.map(named => passed_on(named, swaps_in_force, reliefs_in_force))
  cover.choose(lines, absent, @when_absent, last_resort)
}

// Says that this is the schedule's cover for the minute.
pub spec fn Schedule.gives(self, cover: Cover, minute: Minute) -> Bool {
  @cover_at(minute) returns _ and @cover_at(minute) == cover
}

// Taking a swap out of a schedule changes no minute outside that swap, before it or after it.
pub proof fn a_swap_changes_no_other_minute(
  with_swap: Schedule,
  without: Schedule,
  index: Size,
  minute: Minute,
) {
  require index < with_swap.swaps.size and without.swaps == with_swap.swaps.without(index)
  require with_swap == Schedule { ..without, swaps: with_swap.swaps }
  require not with_swap.swaps[index].during.has(minute)

  claim with_swap.cover_at(minute) == without.cover_at(minute)
}

// Taking a relief out of a schedule changes no minute outside that relief.
pub proof fn a_relief_changes_no_other_minute(
  with_relief: Schedule,
  without: Schedule,
  index: Size,
  minute: Minute,
) {
  require index < with_relief.reliefs.size and without.reliefs == with_relief.reliefs.without(index)
  require with_relief == Schedule { ..without, reliefs: with_relief.reliefs }
  require not with_relief.reliefs[index].during.has(minute)

  claim if without.cover_at(minute) returns _ {
    with_relief.gives(without.cover_at(minute), minute)
  }
}

// Naming a last resort only fills empty places, and only with whoever has that duty.
pub proof fn a_last_resort_only_fills_in(
  named: Schedule,
  without: Schedule,
  minute: Minute,
  role: Role,
) {
  require without == Schedule { ..named, last_resort: none }

  spec usual = without.cover_at(minute).holder(role)
  spec holder = named.cover_at(minute).holder(role)

  claim holder == usual
    or (usual is none and holder is some(person) and named.is_last_resort(person, minute))
}

// Someone who is relieved can't be called, because they're left in no layer's line, and don't have
// the last resort's duty.
pub proof fn the_relieved_are_in_no_line(schedule: Schedule, relief: Relief, minute: Minute) {
  require reliefs.have_no_loop(schedule.reliefs)
  require schedule.reliefs.has(relief) and relief.during.has(minute)

  claim not schedule.order_at(minute).has(relief.person)
  claim not schedule.is_last_resort(relief.person, minute)

  prove every person: Name {
    end_of_chain(person, schedule.reliefs.filter(other => other.during.has(minute)))
      != relief.person
  } by {
    reliefs.only_loops_end_badly(person, schedule.reliefs, minute)
  }
}

// Returns a minute after `now`, before which the cover stays the same.
pub fn Schedule.next_change(self, now: Minute) -> Int {
  claim result > now
  claim every later: Minute {
    if now <= later < result and @cover_at(now) returns _ { @gives(@cover_at(now), later) }
  }

  // No proof here needs this, but a caller's may, and it doesn't follow from the claim above.
  claim every absence in @absences { result <= absence.during.next_change(now) }

  var next = Int.max_value()
  for layer in @layers { next = min(next, layer.next_change(now)) }
  for swap in @swaps { next = min(next, swap.during.next_change(now)) }
  for relief in @reliefs { next = min(next, relief.during.next_change(now)) }
  for absence in @absences { next = min(next, absence.during.next_change(now)) }

  // Nothing starts or ends before `next`, so each thing that the cover is made from stays the same.
  prove every layer in @layers { next <= layer.next_change(now) }
  prove every swap in @swaps { next <= swap.during.next_change(now) }
  prove every later: Minute {
    if now <= later < next { @lines_at(later) == @lines_at(now) }
  }

  prove every later: Minute {
    if now <= later < next { @absent_at(later) == @absent_at(now) }
  } by {
    if now <= later < next {
      filter_same(
        @absences,
        absence => absence.during.has(later),
        absence => absence.during.has(now),
      )
    }
  }

  prove every later: Minute {
    if now <= later < next { swaps.in_force(@swaps, later) == swaps.in_force(@swaps, now) }
  } by {
    if now <= later < next {
      filter_same(@swaps, swap => swap.during.has(later), swap => swap.during.has(now))
    }
  }

  prove every relief in @reliefs { next <= relief.during.next_change(now) }
  prove every later: Minute {
    if now <= later < next {
      reliefs.in_force(@reliefs, later) == reliefs.in_force(@reliefs, now)
    }
  } by {
    if now <= later < next {
      filter_same(@reliefs, relief => relief.during.has(later), relief => relief.during.has(now))
    }
  }

  next
}

fn Schedule.lines_at(self, minute: Minute) -> List<List<Name>> {
  @layers.map(layer => layer.line_at(minute))
}

fn Schedule.absent_at(self, minute: Minute) -> List<Name> {
  @absences.filter(absence => absence.during.has(minute)).map(absence => absence.person)
}

fn with_places_passed_on(
  lines: [List<Name>],
  swaps: [Swap],
  reliefs: [Relief],
) -> List<List<Name>> {
  lines.map(line => line.map(person => passed_on(person, swaps, reliefs)))
}

// Returns who has this person's duties, once the swaps and then the reliefs have been made.
fn passed_on(person: Name, swaps: [Swap], reliefs: [Relief]) -> Name {
  last_reliever(replacement(person, swaps), reliefs)
}

proof fn joined_lines(schedule: Schedule, lines: [List<Name>], minute: Minute, count: Int) {
  require 0 <= count <= lines.size, lines.size == schedule.layers.size
  require every i, line in lines { line == schedule.holders_in(schedule.layers[i], minute) }

  claim lines[..count].flat_map(line => line)
    == schedule.layers[..count].flat_map(layer => schedule.holders_in(layer, minute))

  if count > 0 { joined_lines(schedule, lines, minute, count - 1) }
}
