// Compares whole reports with a slow model, which walks through real time half an hour at a step,
// reading the wall clock as it goes. It shares no logic with the library.
import random
import ./cover { Policy }
import ./helpers { at, describe }
import ./layers { Layer, Name, TurnLength }
import ./oncall
import ./pay { Rates, Terms }
import ./schedule { Absence, Schedule }
import ./swaps { Swap }
import ./team { Team }
import ./wall { Span, WallTime }
import ./week { WeekTime, Window }

const people: List<Name> = ["Ann", "Bo", "Cy", "Dee", "Eve"]
const step = 30m
const steps = 4 * 48

// Each period runs for four days from a Friday, and the clocks change on its Sunday.
table Season | friday: Str {
  spring     | "2027-03-26 00:00"
  autumn     | "2027-10-29 00:00"
}

// Draws times from a little before the period to a little after it.
type Draw { rng: random.Rng, friday: Int }

fn Draw.time(edit self) -> WallTime {
  // A third of them are in the small hours of Sunday, around the clock change.
  half_hours = if @rng.below(3) == 0 { 2 * 48 + @rng.below(6) } else { @rng.below(steps + 40) - 20 }
  WallTime { minute: @friday + 30 * half_hours }
}

fn Draw.span(edit self) -> Span {
  (a, b) = (@time().minute, @time().minute)
  Span { from: WallTime { minute: min(a, b) }, until: WallTime { minute: max(a, b) + 30 } }
}

fn Draw.person(edit self) -> Name { people[@rng.below(people.size)] }

fn Draw.layer(edit self) -> Layer {
  var names = [@person()] + List<Name>(), only = List<Window>()
  for _ in 0..@rng.below(4) { names.push(@person()) }
  for _ in 0..@rng.below(3) {
    from = @rng.below(7 * 48)
    until = (from + 1 + @rng.below(7 * 48 - 1)) % (7 * 48)
    only.push(Window {
      from: WeekTime { minute: 30 * from },
      until: WeekTime { minute: 30 * until },
    })
  }

  life = @span()
  Layer {
    people: names,
    starts: WallTime { minute: life.from.minute - 24 * 60 * @rng.below(3) },
    turn: TurnLength { hours: 1 + @rng.below(30) },
    only,
    ends: if @rng.below(4) == 0 { life.until } else { none },
  }
}

fn Draw.schedule(edit self, when_absent: Policy) -> Schedule {
  var schedule = Schedule { layers: [], when_absent }
  for _ in 0..@rng.below(4) { schedule.layers.push(@layer()) }
  for _ in 0..@rng.below(8) {
    schedule.absences.push(Absence { person: @person(), during: @span() })
  }

  for _ in 0..@rng.below(5) {
    (a, b) = (@person(), @person())

    // The library refuses these, as team.tests shows.
    if a == b or schedule.swaps.any(swap => swap.between == (a, b) or swap.between == (b, a)) {
      continue
    }

    schedule.swaps.push(Swap { between: (a, b), during: @span() })
  }

  schedule
}

fn is_during(span: Span, now: Int) -> Bool { span.from.minute <= now and now < span.until.minute }

fn is_open(window: Window, now: Int) -> Bool {
  since_monday = (now - at("2027-01-04 00:00")) % (7 * 24 * 60)
  (from, until) = (window.from.minute, window.until.minute)
  if from < until {
    from <= since_monday < until
  } else {
    since_monday >= from or since_monday < until
  }
}

// Each layer is a queue, whose head goes to the back at every handover.
fn queues(schedule: Schedule, now: Int) -> List<List<Name>> {
  var found = List<List<Name>>()
  for layer in schedule.layers {
    if now < layer.starts.minute or (layer.ends is some(end) and now >= end.minute) { continue }
    if layer.only.size > 0 and not layer.only.any(window => is_open(window, now)) { continue }

    var queue: List<Name> = copy layer.people
    var handover = layer.starts.minute + 60 * layer.turn.hours
    while handover <= now {
      head = queue.remove(0)
      queue.push(head)
      handover += 60 * layer.turn.hours
    }

    for swap in schedule.swaps.filter(swap => is_during(swap.during, now)) {
      (a, b) = swap.between
      queue = queue.map(name => if name == a { b } else if name == b { a } else { name })
    }

    found.push(queue)
  }

  found
}

// Returns the first and the second, as far as there are any.
fn on_call(schedule: Schedule, now: Int) -> List<Name> {
  stack = queues(schedule, now)
  var order = List<Name>(), present = copy people
  for name in stack.flat_map(queue => queue) { _ = order.push_unique(name) }
  for absence in schedule.absences {
    if is_during(absence.during, now) { present.retain(name => name != absence.person) }
  }

  planned = order.first_items(2)
  match schedule.when_absent {
    :next_in_rotation => copy order.filter(name => present.has(name)).first_items(2)
    :backup_only => planned.filter(name => present.has(name))
    :layer_below => {
      if stack.is_empty() { return [] }
      stand_ins = stack[1..].flat_map(queue => queue) + stack[0]
      var chosen = List<Name>()
      for name in planned {
        free = ([name] + stand_ins).filter(each => present.has(each) and not chosen.has(each))
        chosen.extend(free.first_items(1))
      }

      chosen
    }
  }
}

// No two rates are the same, and half an hour at each is a whole number of cents.
const first_rates = Rates { weekday: 2.00, weekend: 3.14, holiday: 5.02 }
const second_rates = Rates { weekday: 0.46, weekend: 0.74, holiday: 1.22 }

test "a report agrees with the model" (
  seed: Int,
  season: Season,
  policy: Policy,
  holiday_offset: u8,
) {
  var draw = Draw { rng: random.new(seed), friday: at(season.friday) }
  from = WallTime { minute: draw.friday }
  until = WallTime { minute: draw.friday + 30 * steps }
  holiday = from.date().plus_days(holiday_offset % 4) else panic("it's in 2027")
  schedule = draw.schedule(policy)
  terms = Terms { first: first_rates, second: second_rates, holidays: [holiday] }
  report = oncall.report(
    Team { zone: "Europe/London", people, schedule, pay: terms },
    Span { from, until },
  )

  var moment = report.zone.start_of_day(from.date()), now = from.minute
  var cents = Map<Name, Int>(), holiday_steps = Map<(Name, Int), Int>(), all_holiday_steps = 0
  expect report.timeline.first()?.from == moment
  loop {
    // The schedule stands still while the clocks repeat an hour.
    local = report.zone.to_local(moment)
    now = max(now, local.date.day_number() * 24 * 60 + local.time.hour * 60 + local.time.minute)
    if now >= until.minute { break }

    expected = on_call(schedule, now)
    gap = if queues(schedule, now).is_empty() { "no_rotation" } else { "all_absent" }
    shifts = report.timeline.filter(shift => shift.from <= moment and moment + step <= shift.until)
    expect shifts.map(shift => describe(shift.cover))
      == [if expected.is_empty() { gap } else { expected.join("/") }]
    expect report.uncovered.any(each => each.from <= moment < each.until) == expected.is_empty()

    if local.date == holiday { all_holiday_steps += 1 }
    for role, name in expected {
      rates = if role == 0 { first_rates } else { second_rates }
      rate = if local.date == holiday {
        rates.holiday
      } else if local.date.weekday() >= 6 {
        rates.weekend
      } else {
        rates.weekday
      }

      cents.get_or_insert(name, 0) += rate.units / 200
      if local.date == holiday { holiday_steps.increment((name, role)) }
    }

    moment += step
  }

  expect report.timeline.last()?.until == moment
  expect report.statements.map(statement => statement.person) == people
  for statement in report.statements {
    expect statement.pay.units == (cents.get(statement.person) else 0)
    share = statement.holiday_share else panic("the period has a holiday")
    for role, percent in [share.first, share.second] {
      taken = holiday_steps.get((statement.person, role)) else 0
      expect percent.units == (2000 * taken + all_holiday_steps) / (2 * all_holiday_steps)
    }
  }
}
