// Compares whole reports with a slow model, which walks through real time in small steps, reading
// the wall clock as it goes. It shares no logic with the library.
import random
import time
import ./cover { Policy }
import ./helpers { at, describe, zone_named }
import ./layers { Layer, TurnLength }
import ./names { Name }
import ../oncall
import ./pay { Rates, Statement, Terms }
import ./reliefs { Relief }
import ./schedule { Absence, Schedule }
import ./search { Candidate, CannotRelieve }
import ./standby { Standby, TimeSpent }
import ./swaps { Swap }
import ./team { Problem, Team }
import ./wall { Span, WallTime }
import ./week { WeekTime, Weekday, Window }

const people: List<Name> = ["Ann", "Bo", "Cy", "Dee", "Eve"]
const day = 24 * 60
const a_monday = at("2027-01-04 00:00")

// Each is a change of the clocks, at about this midnight.
table Change       | zone: Str             | midnight: Str {
  london_spring    | "Europe/London"       | "2027-03-28 00:00"  // 01:00 jumps to 02:00.
  london_autumn    | "Europe/London"       | "2027-10-31 00:00"  // 02:00 goes back to 01:00.
  no_midnight      | "Africa/Cairo"        | "2024-04-26 00:00"  // 00:00 jumps to 01:00.
  last_hour_twice  | "America/Santiago"    | "2024-04-07 00:00"  // 00:00 goes back to 23:00.
  first_hour_twice | "America/Havana"      | "2024-11-03 00:00"  // 01:00 goes back to 00:00.
  no_last_hour     | "America/Nuuk"        | "2024-03-31 00:00"  // 23:00 jumps to 00:00.
  back_a_date      | "America/St_Johns"    | "2010-11-07 00:00"  // 00:01 goes back to 23:01.
  quarter_hour     | "Asia/Kathmandu"      | "1986-01-01 00:00"  // 00:00 jumps to 00:15.
  half_hour        | "Australia/Lord_Howe" | "2024-04-07 00:00"  // 02:00 goes back to 01:30.
  no_day           | "Pacific/Apia"        | "2011-12-31 00:00"  // The day before is skipped.
  day_twice        | "Pacific/Kwajalein"   | "1969-10-01 00:00"  // 00:00 goes back 23 hours.
}

// Draws times that are a multiple of `grain` minutes, in the four days around `midnight` or a
// little outside them.
type Draw { rng: random.Rng, midnight: Int, grain: Int }

// Most are on a half hour, so that things often start or end together.
fn Draw.past_half_hour(edit self) -> Int {
  if @rng.below(3) == 0 { @grain * @rng.below(30 / @grain) } else { 0 }
}

fn Draw.time(edit self) -> WallTime {
  // A third of them are around the clock change.
  half_hours = if @rng.below(3) == 0 { @rng.below(9) - 3 } else { @rng.below(232) - 116 }
  WallTime { minute: @midnight + 30 * half_hours + @past_half_hour() }
}

fn Draw.span(edit self) -> Span {
  (a, b) = (@time().minute, @time().minute)
  until = if a == b { a + @grain } else { max(a, b) }
  Span { from: WallTime { minute: min(a, b) }, until: WallTime { minute: until } }
}

fn Draw.four_days(self) -> Span {
  Span {
    from: WallTime { minute: @midnight - 2 * day },
    until: WallTime { minute: @midnight + 2 * day },
  }
}

fn Draw.person(edit self) -> Name { people[@rng.below(people.size)] }

fn Draw.layer(edit self) -> Layer {
  var names = [@person()] + List<Name>(), windows = List<Window>()
  for _ in 0..@rng.below(4) { names.push(@person()) }
  for _ in 0..@rng.below(3) {
    from = @rng.below(7 * 48)
    until = (from + 1 + @rng.below(7 * 48 - 1)) % (7 * 48)
    windows.push(Window {
      from: WeekTime { minute: 30 * from + @past_half_hour() },
      until: WeekTime { minute: 30 * until + @past_half_hour() },
    })
  }

  life = @span()
  Layer {
    people: names,
    starts: WallTime { minute: life.from.minute - day * @rng.below(3) },
    turn: TurnLength { hours: 1 + @rng.below(30) },
    only: if windows.is_empty() { none } else { windows },
    ends: if @rng.below(4) == 0 { life.until } else { none },
  }
}

// Half are between the same two people as an earlier swap, and half of those start as it ends.
fn Draw.swap(edit self, earlier_swaps: [Swap]) -> Swap {
  pair = @rng.sample(people, 2)
  fresh = Swap { between: (pair[0], pair[1]), during: @span() }
  earlier = @rng.choice(earlier_swaps) else return fresh
  if @rng.below(2) == 0 { return fresh }

  (a, b) = earlier.between
  from = earlier.during.until
  straight_after = Span {
    from,
    until: WallTime { minute: from.minute + 30 * (1 + @rng.below(48)) },
  }

  Swap {
    between: if @rng.below(2) == 0 { (a, b) } else { (b, a) },
    during: if @rng.below(2) == 0 { straight_after } else { fresh.during },
  }
}

// Half relieve the reliever of an earlier one, which makes chains and loops common.
fn Draw.relief(edit self, earlier_reliefs: [Relief]) -> Relief {
  var person = @person()
  if @rng.choice(earlier_reliefs) is some(earlier) and @rng.below(2) == 0 { person = earlier.by }
  others = people.filter(name => name != person)
  Relief { person, by: others[@rng.below(others.size)], during: @span() }
}

fn Draw.schedule(edit self, when_absent: Policy) -> Schedule {
  var schedule = Schedule { layers: [], when_absent }
  for _ in 0..@rng.below(4) { schedule.layers.push(@layer()) }
  for _ in 0..@rng.below(8) {
    schedule.absences.push(Absence { person: @person(), during: @span() })
  }

  for _ in 0..@rng.below(7) { schedule.swaps.push(@swap(schedule.swaps)) }
  for _ in 0..@rng.below(7) { schedule.reliefs.push(@relief(schedule.reliefs)) }
  if @rng.below(2) == 0 { schedule.last_resort = @person() }

  schedule
}

// Any days may be the weekend, and one or two of the four are holidays.
fn Draw.terms(edit self) -> Terms {
  var terms = Terms {
    first: Rates { weekday: 2.0001, weekend: 3.1416, holiday: 5.02 },
    second: Rates { weekday: 0.46, weekend: 0.7071, holiday: 1.2345 },
  }

  if @rng.below(3) > 0 { terms.weekend_days = @rng.sample(Weekday.all, @rng.below(8)) }
  for _ in 0..2 {
    terms.holidays.push(date_of(@midnight + day * (@rng.below(4) - 2)))
  }

  terms
}

fn Draw.team(edit self, in_zone: Str, policy: Policy) -> Team {
  Team { zone: in_zone, people, schedule: @schedule(policy), pay: @terms() }
}

fn date_of(now: Int) -> time.Date { time.Date.from_day_number(now.floor_div(day)) }

fn is_during(span: Span, now: Int) -> Bool { span.from.minute <= now and now < span.until.minute }

fn is_open(window: Window, now: Int) -> Bool {
  since_monday = (now - a_monday).floor_mod(7 * day)
  (from, until) = (window.from.minute, window.until.minute)
  if from < until {
    from <= since_monday < until
  } else {
    since_monday >= from or since_monday < until
  }
}

// Each layer is a queue, whose head goes to the back at every handover.
fn queues(schedule: Schedule, now: Int) -> List<List<Name>> {
  var found = List<List<Name>>()
  for layer in schedule.layers {
    if now < layer.starts.minute or (layer.ends is some(end) and now >= end.minute) { continue }
    if layer.only is some(windows) and not windows.any(window => is_open(window, now)) { continue }

    var queue: List<Name> = copy layer.people
    var handover = layer.starts.minute + 60 * layer.turn.hours
    while handover <= now {
      head = queue.remove(0)
      queue.push(head)
      handover += 60 * layer.turn.hours
    }

    found.push(renamed(queue, schedule, now))
  }

  found
}

fn renamed(take names: List<Name>, schedule: Schedule, now: Int) -> List<Name> {
  var queue = names
  for swap in schedule.swaps.filter(swap => is_during(swap.during, now)) {
    (a, b) = swap.between
    queue = queue.map(name => if name == a { b } else if name == b { a } else { name })
  }

  reliefs = schedule.reliefs.filter(relief => is_during(relief.during, now))
  while reliefs.first_where(relief => queue.has(relief.person)) is some(relief) {
    queue = queue.map(name => if name == relief.person { relief.by } else { name })
  }

  queue
}

// Returns the first and the second, as far as there are any.
fn on_call(schedule: Schedule, now: Int) -> List<Name> {
  stack = queues(schedule, now)
  var present = copy people
  for absence in schedule.absences {
    if is_during(absence.during, now) { present.retain(name => name != absence.person) }
  }

  var called = called_by(schedule.when_absent, stack, present)
  if schedule.last_resort is some(named) and not stack.is_empty() {
    for name in renamed([named], schedule, now) {
      if present.has(name) { _ = called.push_unique(name) }
    }
  }

  copy called.first_items(2)
}

fn called_by(policy: Policy, stack: [List<Name>], present: [Name]) -> List<Name> {
  var order = List<Name>()
  for name in stack.flat_map(queue => queue) { _ = order.push_unique(name) }

  planned = order.first_items(2)
  match policy {
    :next_in_rotation => copy order.filter(name => present.has(name)).first_items(2)
    :backup_only => planned.filter(name => present.has(name))
    :layer_below => {
      if stack.is_empty() { return [] }
      stand_ins = stack[1..].flat_map(queue => queue) + stack[0]
      var chosen = List<Name>()
      for name in planned {
        free = ([name] + stand_ins).filter(each => present.has(each) and not chosen.has(each))
        chosen.extend(free.first_items(1))
      }

      chosen
    }
  }
}

fn add_time(edit spent: TimeSpent, step: Duration, terms: Terms, now: Int) {
  date = date_of(now)
  if terms.holidays.has(date) {
    spent.holiday += step
  } else if terms.weekend_days.has(Weekday.all[date.weekday() - 1]) {
    spent.weekend += step
  } else {
    spent.weekday += step
  }
}

data ModelShift { from: Moment, until: Moment, who: Text }

data Model {
  timeline: List<ModelShift> = [],
  standby: Map<Name, Standby> = Map(),
  whole_period: TimeSpent = TimeSpent {},
}

fn walk(team: Team, period: Span, step: Duration) -> Model {
  in_zone = zone_named(team.zone)

  // No zone is a day ahead of UTC, so this is before the period.
  var moment = Moment.from_seconds(60 * (period.from.minute - day)), now = Int.min_value()
  var model = Model {}
  loop {
    // The schedule stands still while the clocks repeat themselves.
    local = in_zone.to_local(moment)
    now = max(now, local.date.day_number() * day + local.time.hour * 60 + local.time.minute)
    if now >= period.until.minute { return model }
    if now >= period.from.minute { model.record(team, now, moment, step) }
    moment += step
  }
}

fn Model.record(edit self, team: Team, now: Int, moment: Moment, step: Duration) {
  names = on_call(team.schedule, now)
  who = if names.size > 0 {
    names.join("/")
  } else if queues(team.schedule, now).is_empty() {
    "no_rotation"
  } else {
    "all_absent"
  }

  if @timeline.last()?.who != who {
    @timeline.push(ModelShift { from: moment, until: moment, who })
  }

  @timeline[@timeline.size - 1].until += step

  add_time(edit @whole_period, step, team.pay, now)
  for role, name in names {
    edit standby = @standby.get_or_insert(name, Standby {})
    edit spent = if role == 0 { standby.first } else { standby.second }
    add_time(edit spent, step, team.pay, now)
  }
}

// In 6,000ths of a cent.
fn owed(spent: TimeSpent, rates: Rates) -> Int {
  spent.weekday / 1m * rates.weekday.units
    + spent.weekend / 1m * rates.weekend.units
    + spent.holiday / 1m * rates.holiday.units
}

fn expect_statement(statement: Statement, model: Model, terms: Terms) {
  standby = model.standby.get(statement.person) else Standby {}
  expect statement.standby == standby
  expect statement.pay.units
    == (owed(standby.first, terms.first) + owed(standby.second, terms.second) + 3000) / 6000

  all_holidays = model.whole_period.holiday / 1m
  expect (statement.holiday_share is none) == (all_holidays == 0)
  share = statement.holiday_share else return
  for (percent, spent) in [(share.first, standby.first), (share.second, standby.second)] {
    expect percent.units == (2000 * (spent.holiday / 1m) + all_holidays) / (2 * all_holidays)
  }
}

// Finds the first swap that shares a minute with an earlier one between the same two people.
fn first_to_cancel_out(swaps: [Swap]) -> (Size, Size)? {
  for later, swap in swaps {
    for earlier, other in swaps[..later] {
      names = Set.of([swap.between.0, swap.between.1, other.between.0, other.between.1])
      last_start = max(swap.during.from.minute, other.during.from.minute)
      if names.size == 2
          and is_during(swap.during, last_start)
          and is_during(other.during, last_start) {
        return (earlier, later)
      }
    }
  }

  none
}

fn share_a_minute(a: Span, b: Span) -> Bool {
  is_during(a, b.from.minute) or is_during(b, a.from.minute)
}

fn first_overlap(reliefs: [Relief]) -> (Size, Size)? {
  for later, relief in reliefs {
    for earlier, other in reliefs[..later] {
      if relief.person == other.person and share_a_minute(relief.during, other.during) {
        return (earlier, later)
      }
    }
  }

  none
}

// Chains are worn away from both ends, which leaves just the loops.
fn loops_at(reliefs: [Relief], now: Int) -> List<Relief> {
  var left = reliefs.filter(relief => is_during(relief.during, now))
  for _ in 0..left.size {
    left = left.filter(
      relief => left.any(next => next.person == relief.by)
        and left.any(last => last.by == relief.person)
    )
  }

  left
}

fn has_loop(reliefs: [Relief], step: Duration) -> Bool {
  var now = reliefs.map(relief => relief.during.from.minute).min() else return false
  while reliefs.any(relief => now < relief.during.until.minute) {
    if not loops_at(reliefs, now).is_empty() { return true }
    now += step / 1m
  }

  false
}

fn blamed_for_loop(team: Team, period: Span) -> (Size, WallTime)? {
  _ = oncall.report(team, period) catch Problem.reliefs_loop(index, at) { return (index, at) }
  none
}

// Swaps that cancel out, and reliefs that overlap or loop, have to be refused. Each is then taken
// out so that the rest can be compared.
fn without_mistakes(take drawn: Team, period: Span, step: Duration) -> Team {
  var team = drawn
  while first_to_cancel_out(team.schedule.swaps) is some((earlier, later)) {
    expect oncall.report(team, period) fails Problem.swaps_cancel_out(earlier, later)
    _ = team.schedule.swaps.remove(later)
  }

  while first_overlap(team.schedule.reliefs) is some((earlier, later)) {
    expect oncall.report(team, period) fails Problem.reliefs_overlap(earlier, later)
    _ = team.schedule.reliefs.remove(later)
  }

  while has_loop(team.schedule.reliefs, step) {
    (index, time_of_loop) = blamed_for_loop(team, period) else panic("a loop is refused")
    expect loops_at(team.schedule.reliefs, time_of_loop.minute).has(team.schedule.reliefs[index])
    _ = team.schedule.reliefs.remove(index)
  }

  team
}

fn expect_agreement(drawn: Team, period: Span, step: Duration) {
  team = without_mistakes(drawn, period, step)
  report = oncall.report(team, period)
  model = walk(team, period, step)
  expect report.timeline.map(shift => (shift.from, shift.until, describe(shift.cover)))
    == model.timeline.map(shift => (shift.from, shift.until, shift.who))
  expect report.uncovered.map(gap => (gap.from, gap.until, gap.reason.name))
    == model.timeline
      .filter(shift => shift.who == "no_rotation" or shift.who == "all_absent")
      .map(shift => (shift.from, shift.until, shift.who[..]))

  expect report.statements.map(statement => statement.person) == people
  for statement in report.statements { expect_statement(statement, model, team.pay) }
}

// Steps of half an hour are cheap, so this one tries the most schedules.
test "a report agrees with the model, on half hours" (seed: Int, policy: Policy) {
  // The other two changes aren't on a half hour.
  change = each(Change.all.filter(change => change is not :back_a_date | :quarter_hour))
  var draw = Draw { rng: random.new(seed), midnight: at(change.midnight), grain: 30 }
  expect_agreement(draw.team(change.zone, policy), draw.four_days(), 30m)
}

test "a report agrees with the model, to the minute and over any period" (
  seed: Int,
  change: Change,
  policy: Policy,
) {
  var draw = Draw { rng: random.new(seed), midnight: at(change.midnight), grain: 1 }
  team = draw.team(change.zone, policy)
  expect_agreement(team, draw.span(), 1m)
}

fn model_candidate(person: Name, timeline: [ModelShift]) -> Candidate {
  var found = Candidate { person }
  for index, shift in timeline {
    length = shift.until - shift.from
    if shift.who == "no_rotation" or shift.who == "all_absent" { found.uncovered += length }
    if people.any(name => name == shift.who) { found.no_second += length }
    if not shift.who.starts_with(person) { continue }

    found.time_first += length
    end = timeline[index..].first_where(later => not later.who.starts_with(person))?.from
      else timeline[timeline.size - 1].until
    found.longest_run = max(found.longest_run, end - shift.from)
  }

  found
}

fn place_in_list(found: Candidate) -> List<Int> {
  figures = [found.uncovered, found.no_second, found.longest_run, found.time_first]
  figures.map(figure => figure.seconds())
    + [people.find(found.person) else panic("it's one of the people")]
}

test "a search agrees with the model, and each candidate's relief is accepted" (
  seed: Int,
  policy: Policy,
) {
  change = each(Change.all.filter(change => change is not :back_a_date | :quarter_hour))
  var draw = Draw { rng: random.new(seed), midnight: at(change.midnight), grain: 30 }
  (person, during, other) = (draw.person(), draw.span(), draw.span())
  period = Span {
    from: WallTime { minute: min(during.from.minute, other.from.minute) },
    until: WallTime { minute: max(during.until.minute, other.until.minute) },
  }

  team = without_mistakes(draw.team(change.zone, policy), period, 30m)
  relieved = team.schedule.reliefs
    .filter(relief => share_a_minute(relief.during, during))
    .map(relief => relief.person)
  absent = team.schedule.absences
    .filter(absence => share_a_minute(absence.during, during))
    .map(absence => absence.person)
  if relieved.has(person) {
    expect oncall.candidates(team, period, person, during) fails CannotRelieve.already_relieved(
      _, _,
    )
    return
  }

  var expected = List<Candidate>()
  for by in people.filter(
    name => name != person and not relieved.has(name) and not absent.has(name)
  ) {
    var changed = copy team
    changed.schedule.reliefs.push(Relief { person, by, during })
    _ = oncall.report(changed, period)
    expected.push(model_candidate(by, walk(changed, period, 30m).timeline))
  }

  expect oncall.candidates(team, period, person, during) == expected.sorted_by(place_in_list)
}

test "the clocks do change near each of those midnights" {
  change = each(Change.all)
  in_zone = zone_named(change.zone)
  midnight = Moment.from_seconds(60 * at(change.midnight))
  expect in_zone.offset_at(midnight - 24h).seconds != in_zone.offset_at(midnight + 24h).seconds
}
