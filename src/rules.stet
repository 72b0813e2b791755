// Rules about whole reports, which follow from the claims on `oncall.report`. None of this runs.
import ./clock { is_during, minute_at }
import ./oncall { report }
import ./schedule { Schedule }
import ./team { Team }
import ./wall { Span }

// Taking a swap away changes nobody's place at any moment outside that swap. The two reports may
// even be for different periods.
pub proof fn a_swap_shifts_no_other_turn(
  with_swap: Team,
  without: Team,
  index: Size,
  periods: (Span, Span),
  moment: Moment,
) {
  require index < with_swap.schedule.swaps.size
  require without.schedule.swaps == with_swap.schedule.swaps.without(index)
  require with_swap.schedule == Schedule { ..without.schedule, swaps: with_swap.schedule.swaps }
  require with_swap.zone == without.zone

  claim if report(with_swap, periods.0) returns swapped
      and report(without, periods.1) returns usual
      and not is_during(moment, with_swap.schedule.swaps[index].during, swapped.zone) {
    every shift in swapped.timeline {
      every other in usual.timeline {
        if shift.has(moment) and other.has(moment) { shift.cover == other.cover }
      }
    }
  }

  if report(with_swap, periods.0) returns swapped {
    during = with_swap.schedule.swaps[index].during
    minute = minute_at(moment, swapped.zone)
    prove if swapped.timeline.any(shift => shift.has(moment)) {
      is_during(moment, periods.0, swapped.zone)
    }

    if is_during(moment, periods.0, swapped.zone) and not is_during(moment, during, swapped.zone) {
      prove not during.has(minute)
      schedule.a_swap_shifts_no_other_turn(with_swap.schedule, without.schedule, index, minute)
    }
  }
}
