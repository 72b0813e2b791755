# Layered on-call rotations

A library that flattens stacked rotations, swaps and absences into one timeline of who is first and
second on call. It also gives the uncovered stretches, each person's standby pay and their share of
holidays. A small command drives it.

## The command

    stet build
    tmp/main examples/team.json --from 2027-03-22 --to 2027-03-31

That prints [examples/report.txt](examples/report.txt). Both days are included. Add `--json` for
output that a program can read, with times in UTC. It exits with 0 even if there are gaps, 1 if the
team is refused, 2 for a wrong command line or a file that can't be read, and 3 if output was lost.

## The team's file
Start from [examples/team.json](examples/team.json). Times are written `2027-03-22 09:00`, on the
team's wall clock. A stretch includes its `from` and stops just before its `until`.

| Field | Meaning |
|-|-|
| `zone` | The team's time zone, such as `Europe/London`. |
| `people` | Everyone who is named anywhere else, spelled the same way. |
| `schedule.layers` | The rotations, from the top down. In each, `people` take turns of length `turn` (`12h`, `3d`, `1w`) from the handover at `starts`. Optionally it applies `only` in some weekly windows, or `ends`. |
| `schedule.swaps` | Optional. The two people `between` trade places `during` a stretch. |
| `schedule.absences` | Optional. A `person` can't be called `during` a stretch. |
| `schedule.when_absent` | One of the policies below. |
| `pay.first`, `pay.second` | Hourly rates for a `weekday`, a `weekend` day and a `holiday`. |
| `pay.holidays` | Optional dates. |
| `pay.weekend_days` | Optional, and `["Sat", "Sun"]` if it's left out. |

The top layer that applies decides: whoever's turn it is goes first, and the next person is second.
If one of them is absent:

| Policy | Who stands in |
|-|-|
| `next_in_rotation` | Everyone behind them moves up. If that layer runs out, the layers below are called. |
| `layer_below` | The layers below fill just the empty place. If they can't, the rest of the top layer does. |
| `backup_only` | The backup steps up, and nobody else is called in. |

## The library
`oncall.report` takes a `Team`, which can be read from JSON or built in code, and any span of time.
It touches no file and no clock. From a module in src/:

```stet
import ./oncall
import ./team
import ./wall { Span }

pub fn pay_slips(source: [u8], period: Span) -> List<Text> {
  report = oncall.report(team.from_json(source), period)
  report.statements.map(statement => "{statement.person} is owed {statement.pay}")
}
```

Ten years with 60 people, 1,770 swaps and 6,000 absences take about a second. The time grows with
the square of the number of swaps and absences.

## What's proved
The schedule is flattened in wall-clock time, and then placed in real time. For calls that return:

- Every moment of the period is in exactly one shift, which either has one first responder or is
  listed as uncovered.
- Nobody is their own backup.
- In wall-clock time, nobody is on call during any part of their absence.
- In wall-clock time, taking a swap away changes no minute outside that swap.
- Given each layer's order and a list of who is absent, whoever heads the top layer is first unless
  they're on that list. Except under `backup_only`, there's a gap only if everyone is on it.
- Given a person's time on call, their pay is the exact amount rounded to the nearest cent.

## What's only tested
Whose turn it is in a layer, who a swap or a policy puts in a place, that nobody is skipped outside
their absences, and that each shift keeps its people when it's placed in real time. Also adding up
time on call, holiday shares, reading the file and printing the report. Besides examples, whole
reports on generated schedules are compared with a slow model, over weekends when the clocks change.
That time never runs backward in a zone is checked as the program runs.
