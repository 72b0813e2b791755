// Rules about whole reports, which follow from the claims on `oncall.report`, and two about single
// layers. None of this runs.
import zone { Zone }
import ./src/clock { is_during, minute_at, moment_of }
import ./src/cover { Role, is_planned }
import ./src/layers { Layer }
import ./src/names { Name }
import ./oncall { Candidate, Report, candidates, report }
import ./src/paid_time { length_of_shifts }
import ./src/pay { Statement }
import ./src/reliefs { Relief }
import ./src/schedule { Schedule }
import ./src/search
import ./src/shifts
import ./src/team { Team, names_only }
import ./src/wall { Minute, Span }

// Taking a swap away changes nobody's place at any moment outside that swap. The two reports may
// even be for different periods.
pub proof fn a_swap_shifts_no_other_turn(
  with_swap: Team,
  without: Team,
  index: Size,
  periods: (Span, Span),
  moment: Moment,
) {
  require index < with_swap.schedule.swaps.size
  require without.schedule.swaps == with_swap.schedule.swaps.without(index)
  require with_swap.schedule == Schedule { ..without.schedule, swaps: with_swap.schedule.swaps }
  require with_swap.zone == without.zone

  claim if report(with_swap, periods.0) returns swapped
      and report(without, periods.1) returns usual
      and not is_during(moment, with_swap.schedule.swaps[index].during, swapped.zone) {
    every shift in swapped.timeline {
      every other in usual.timeline {
        if shift.has(moment) and other.has(moment) { shift.cover == other.cover }
      }
    }
  }

  if report(with_swap, periods.0) returns swapped {
    during = with_swap.schedule.swaps[index].during
    minute = minute_at(moment, swapped.zone)
    prove if swapped.timeline.any(shift => shift.has(moment)) {
      is_during(moment, periods.0, swapped.zone)
    }

    if is_during(moment, periods.0, swapped.zone) and not is_during(moment, during, swapped.zone) {
      // A moment that's outside the swap in real time is outside it on the wall clock too.
      prove not during.has(minute)
      schedule.a_swap_changes_no_other_minute(with_swap.schedule, without.schedule, index, minute)
    }
  }
}

// The same goes for a relief.
pub proof fn a_relief_changes_nothing_outside_it(
  with_relief: Team,
  without: Team,
  index: Size,
  periods: (Span, Span),
  moment: Moment,
) {
  require index < with_relief.schedule.reliefs.size
  require without.schedule.reliefs == with_relief.schedule.reliefs.without(index)
  require with_relief.schedule
    == Schedule { ..without.schedule, reliefs: with_relief.schedule.reliefs }
  require with_relief.zone == without.zone

  claim if report(with_relief, periods.0) returns relieved
      and report(without, periods.1) returns usual
      and not is_during(moment, with_relief.schedule.reliefs[index].during, relieved.zone) {
    every shift in relieved.timeline {
      every other in usual.timeline {
        if shift.has(moment) and other.has(moment) { shift.cover == other.cover }
      }
    }
  }

  if report(with_relief, periods.0) returns relieved {
    during = with_relief.schedule.reliefs[index].during
    minute = minute_at(moment, relieved.zone)
    prove if relieved.timeline.any(shift => shift.has(moment)) {
      is_during(moment, periods.0, relieved.zone)
    }

    if is_during(moment, periods.0, relieved.zone)
        and not is_during(moment, during, relieved.zone) {
      // As for a swap, the moment is outside the relief on the wall clock too.
      prove not during.has(minute)
      schedule.a_relief_changes_no_other_minute(
        with_relief.schedule, without.schedule, index, minute,
      )
    }
  }
}

pub proof fn nobody_is_on_call_while_relieved(
  team: Team,
  period: Span,
  relief: Relief,
  moment: Moment,
) {
  require team.schedule.reliefs.has(relief)

  claim if report(team, period) returns found and is_during(moment, relief.during, found.zone) {
    every shift in found.timeline {
      if shift.has(moment) { not shift.cover.calls(relief.person) }
    }
  }

  if report(team, period) returns found and is_during(moment, relief.during, found.zone) {
    schedule.the_relieved_are_in_no_line(team.schedule, relief, minute_at(moment, found.zone))
    turns_are_kept(team, period, moment, relief.person)
  }
}

// Adding a listed candidate's relief is accepted, and its report has the figures that were shown.
pub proof fn a_candidate_is_as_shown(
  usual: Team,
  period: Span,
  relief: Relief,
  shown: Candidate,
  relieved: Team,
) {
  require relieved.schedule.adds(relief, usual.schedule)
  require relieved == Team { ..usual, schedule: relieved.schedule }
  require shown.person == relief.by

  claim if candidates(usual, period, relief.person, relief.during) returns listed
      and listed.has(shown) {
    relieved.is_valid()
      and (if report(relieved, period) returns found {
        Candidate.measure(relief.by, found.timeline) == shown
      })
  }

  if candidates(usual, period, relief.person, relief.during) returns listed and listed.has(shown) {
    search.stays_valid(usual, relief, relieved)
    if report(relieved, period) returns found {
      prove shown.fits(relieved.schedule, period, found.zone)
    }
  }
}

// A report has no gap, and no first without a second, while someone is there to take the place whom
// the policy may call. The same goes for whoever has the last resort's duty, while a layer applies.
pub proof fn nobody_is_left_idle(team: Team, period: Span, moment: Moment, person: Name) {
  claim if report(team, period) returns found {
    minute = minute_at(moment, found.zone)
    order = team.schedule.order_at(minute)
    may_call = team.schedule.when_absent.may_call(person, order)
      or (team.schedule.is_last_resort(person, minute) and not order.is_empty())
    is_there = not is_away(person, moment, team.schedule, found.zone)
    every shift in found.timeline {
      if shift.has(moment) and may_call and is_there { shift.cover.has_no_room_for(person) }
    }
  }

  if report(team, period) returns found {
    absent_means_away(team.schedule, found, period, moment, person)
  }
}

// Whoever is first or second without a last resort has that same place with one.
pub proof fn a_last_resort_takes_no_place(
  named: Team,
  without: Team,
  period: Span,
  moment: Moment,
  role: Role,
) {
  require without.schedule == Schedule { ..named.schedule, last_resort: none }
  require without.zone == named.zone

  claim if report(named, period) returns filled and report(without, period) returns usual {
    every shift in filled.timeline {
      every other in usual.timeline {
        if shift.has(moment) and other.has(moment) and other.cover.holder(role) is some(person) {
          shift.cover.holder(role) == person
        }
      }
    }
  }

  if report(named, period) returns filled {
    schedule.a_last_resort_only_fills_in(
      named.schedule,
      without.schedule,
      minute_at(moment, filled.zone),
      role,
    )
  }
}

// Whoever's turn it is goes first, and the backup is on call too, unless they're absent. Nobody but
// the last resort is called whom the policy may not call, and a gap blames the layers just when
// none of them applies.
pub proof fn turns_are_kept(team: Team, period: Span, moment: Moment, person: Name) {
  claim if report(team, period) returns found {
    minute = minute_at(moment, found.zone)
    order = team.schedule.order_at(minute)
    may_call = team.schedule.when_absent.may_call(person, order)
      or team.schedule.is_last_resort(person, minute)
    is_there = not is_away(person, moment, team.schedule, found.zone)
    every shift in found.timeline {
      if shift.has(moment) {
        (if is_there and order.first() == person { shift.cover.first() == person })
          and (if is_there and is_planned(person, order) { shift.cover.calls(person) })
          and (if shift.cover.calls(person) { may_call })
          and (shift.cover is :uncovered(:no_rotation)) == order.is_empty()
      }
    }
  }

  if report(team, period) returns found {
    absent_means_away(team.schedule, found, period, moment, person)
  }
}

spec fn is_away(person: Name, moment: Moment, schedule: Schedule, in_zone: Zone) -> Bool {
  any absence in schedule.absences {
    absence.person == person and is_during(moment, absence.during, in_zone)
  }
}

proof fn absent_means_away(
  schedule: Schedule,
  found: Report,
  period: Span,
  moment: Moment,
  person: Name,
) {
  require shifts.fill(
    found.timeline,
    moment_of(period.from, found.zone),
    moment_of(period.until, found.zone),
  )

  claim if found.timeline.any(shift => shift.has(moment)) {
    schedule.is_absent(person, minute_at(moment, found.zone))
      == is_away(person, moment, schedule, found.zone)
  }
}

// The time that someone is paid for in a role comes to just the length of their shifts in it.
pub proof fn paid_time_is_time_on_call(team: Team, period: Span, role: Role) {
  claim if report(team, period) returns found {
    every statement in found.statements {
      spent = statement.standby.in_role(role)
      spent.weekday.micros() + spent.weekend.micros() + spent.holiday.micros()
        == length_of_shifts(statement.person, role, found.timeline)
    }
  }

  if report(team, period) returns found {
    prove every statement in found.statements {
      spent = statement.standby.in_role(role)
      spent.on(:weekday) + spent.on(:weekend) + spent.on(:holiday)
        == length_of_shifts(statement.person, role, found.timeline)
    } by {
      paid_time.kinds_add_up(
        statement.person,
        role,
        found.timeline,
        team.pay.calendar(),
        found.zone,
      )
    }
  }
}

// Nobody is on call without being paid, or is paid twice.
pub proof fn whoever_is_on_call_has_one_statement(team: Team, period: Span, person: Name) {
  claim if report(team, period) returns found
      and found.timeline.any(shift => shift.cover.calls(person)) {
    found.statements.count(statement => statement.person == person) == 1
  }

  if report(team, period) returns found
      and found.timeline.first_where(shift => shift.cover.calls(person)) is some(shift) {
    minute = minute_at(shift.from, found.zone)

    // The shift has the cover of its first minute, which calls only those who have a duty then.
    prove shift.has(shift.from) and team.schedule.gives(shift.cover, minute)
    prove team.schedule.order_at(minute).has(person) or team.schedule.is_last_resort(person, minute)
    only_the_people_have_duties(team, minute)

    one_statement_each(found.statements, person)
    if team.people.find(person) is some(place) { prove found.statements[place].person == person }
  }
}

proof fn only_the_people_have_duties(team: Team, minute: Minute) {
  require names_only(team.schedule, team.people)

  claim every person in team.schedule.order_at(minute) { team.people.has(person) }
  claim every person: Name {
    if team.schedule.is_last_resort(person, minute) { team.people.has(person) }
  }
}

proof fn one_statement_each(statements: [Statement], person: Name) {
  require every later, statement in statements {
    every earlier in 0..later { statements[earlier].person != statement.person }
  }

  claim statements.count(statement => statement.person == person) <= 1

  if statements.size > 0 {
    one_statement_each(statements[..statements.size - 1], person)
  }
}

// A layer that has a list of windows has a window in it, and puts nobody in line outside them.
pub proof fn a_layer_keeps_to_its_windows(layer: Layer, minute: Minute) {
  claim if layer.only is some(windows) {
    windows.size > 0
      and (layer.line_at(minute).is_empty() or any window in windows { window.is_open(minute) })
  }
}

// Nothing is lost between a layer and the record that JSON holds for it.
pub proof fn a_layer_survives_its_stand_in(layer: Layer) {
  claim Layer.from_stand_in(layer.stand_in()) == layer
}
