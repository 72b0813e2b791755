# Layered on-call rotations

This program tells a manager who is on call, and what each person is owed for it. You write the team's
rotations, swaps, absences and standby rates in one file. The program flattens them into one timeline
of who is first and who is second on call, and gives the stretches that nobody covers, each person's
standby pay and their share of the holidays. It can also find someone to take over a person's duties
for a while. It's a Stet library, with a small command that drives it.

## Printing a report
The team in [examples/team.json](examples/team.json) has a weekly rotation, a weekend rotation above
it, one swap and two absences. From this folder, build the command and ask for ten days of March:

    stet build src/oncall/main.stet -o tmp/oncall
    tmp/oncall examples/team.json --from 2027-03-22 --to 2027-03-31

The report includes both of those days:

    Timeline
    From                      Until                     First      Second
    Mon 2027-03-22 00:00 GMT  Mon 2027-03-22 09:00 GMT  Dee        Eve
    Mon 2027-03-22 09:00 GMT  Tue 2027-03-23 18:00 GMT  Cy         Ann
    Tue 2027-03-23 18:00 GMT  Wed 2027-03-24 09:00 GMT  Bo         Ann
    Wed 2027-03-24 09:00 GMT  Fri 2027-03-26 18:00 GMT  Cy         Ann
    Fri 2027-03-26 18:00 GMT  Sat 2027-03-27 00:00 GMT  Eve        Dee
    Sat 2027-03-27 00:00 GMT  Sun 2027-03-28 12:00 BST  Dee        -
    Sun 2027-03-28 12:00 BST  Sun 2027-03-28 18:00 BST  UNCOVERED  -
    Sun 2027-03-28 18:00 BST  Mon 2027-03-29 00:00 BST  Dee        -
    Mon 2027-03-29 00:00 BST  Mon 2027-03-29 09:00 BST  Eve        Dee
    Mon 2027-03-29 09:00 BST  Thu 2027-04-01 00:00 BST  Ann        Bo

    Uncovered
    From                      Until                     Hours  Why
    Sun 2027-03-28 12:00 BST  Sun 2027-03-28 18:00 BST   6:00  everyone who could be called is absent

    Standby pay
    Person  Hours first  Hours second     Pay
    Ann           63:00        105:00  237.00
    Bo            15:00         63:00   72.75
    Cy            90:00          0:00  234.00
    Dee           50:00         15:00  159.75
    Eve           15:00          9:00   79.50

    Holidays
    Person  Hours first  Share  Hours second  Share
    Ann           15:00  31.3%         18:00  37.5%
    Bo             0:00   0.0%         15:00  31.3%
    Cy            18:00  37.5%          0:00   0.0%
    Dee            0:00   0.0%         15:00  31.3%
    Eve           15:00  31.3%          0:00   0.0%

Add `--json` for output that a program can read, with times in UTC. The command exits with 0 even if
there are gaps. It exits with 1 if the team is refused, 2 for a wrong command line or a file that
can't be read, and 3 if output was lost.

## The team's file
Start from a copy of the example, and read the [warnings](#warnings) before you rely on your report.
Times are written `2027-03-22 09:00`, on the team's wall clock. A stretch includes its `from` and stops
just before its `until`. A field that the program doesn't know is refused.

| Field | Meaning |
|-|-|
| `zone` | The team's time zone, such as `Europe/London`. [Some are refused](#name-a-place-as-the-zone). |
| `people` | Everyone who is named anywhere else, spelled the same way. |
| `schedule.layers` | The rotations, from the top down. In each, `people` take turns of length `turn` (`12h`, `3d`, `1w`) from the handover at `starts`. Optionally it applies `only` in some weekly windows, or `ends`. |
| `schedule.swaps` | Optional. The two people `between` trade places `during` a stretch. |
| `schedule.reliefs` | Optional. A `person` is relieved `by` someone else `during` a stretch. |
| `schedule.absences` | Optional. A `person` can't be called `during` a stretch. |
| `schedule.when_absent` | One of the [policies](#who-is-on-call) below. |
| `schedule.last_resort` | Optional. One of `people`, who fills in when the policy runs out. Left out or `null`, there's none. |
| `pay.first`, `pay.second` | Hourly rates for a `weekday`, a `weekend` day and a `holiday`. |
| `pay.holidays` | Optional dates. |
| `pay.weekend_days` | Optional, and `["Sat", "Sun"]` if it's left out. |

## Who is on call
The top layer that applies decides. Whoever's turn it is goes first, and the next different person is
second, as their backup. If one of them is absent, the team's policy says who stands in:

| Policy | Who stands in |
|-|-|
| `next_in_rotation` | Everyone behind them moves up. If that layer runs out, the layers below are called. |
| `layer_below` | The next person in the layers below fills the empty place, or else the next in the top layer. If that's the backup, they move up, and their place is filled the same way. |
| `backup_only` | The backup steps up, and nobody else in the layers is called in. |

### The last resort
Under every policy, a last resort fills in once the policy has called everyone that it can. Name
one in the schedule, as in `"last_resort": "Flo"`. They may be in any layer or in none.

| The policy leaves | With a last resort |
|-|-|
| A first and a second | Nothing changes. |
| A first and no second | The last resort is second, unless they're already first. |
| Nobody, since all are absent | The last resort is first, with no second. |
| Nobody, since no layer applies | The time stays uncovered. |

A last resort who is absent isn't called, so there can still be gaps. A swap or a relief passes the
duty on, just as it does a place in a layer. The time counts like any other toward pay, holiday
shares and the figures of `--relieve`.

### A swap, a relief or an absence?
There are three ways to make a one-off change, and none of them shifts the turns that come after it.

| To say | Use | What happens |
|-|-|-|
| "Cy and Bo trade places" | A swap | Each takes the other's places, so Cy may still be the backup. To be unreachable, Cy needs an absence too. |
| "Ann takes Cy's Thursday night" | A relief | Ann takes all of Cy's places and keeps her own. Cy isn't called at all. |
| "Cy is away" | An absence | Cy isn't called, and the policy decides who stands in, if anyone. |

A relief is written in the schedule like this:

    "reliefs": [
      {"person": "Cy", "by": "Ann", "during": {"from": "2027-03-25 18:00", "until": "2027-03-26 09:00"}}
    ]

Swaps are made first, then reliefs, then the policy skips the absent, and then any last resort fills
in. So to choose the stand-in for someone's leave, write both an absence and a relief. A relief is
refused if it's by the same person, overlaps another of that person's, or is part of a loop.
[NOTES.md](NOTES.md) has the finer rules, such as those for chains of reliefs, absent relievers and pay.

## Finding someone to relieve a person
In [examples/leave.json](examples/leave.json), Cy is away for a week of January. This asks who could
take it:

    tmp/oncall examples/leave.json --from 2027-01-05 --to 2027-02-14 \
      --relieve Cy --start "2027-01-18 09:00" --end "2027-01-25 09:00"

It prints the candidates, best first:

    Candidates
    Person  Uncovered  No second  Longest run  Hours first
    Ann          0:00       0:00       168:00       321:00
    Eve          0:00       0:00       168:00       336:00
    Bo           0:00       0:00       336:00       336:00
    Dee          0:00       0:00       336:00       336:00

That lists everyone else who is neither absent nor relieved at any minute of the stretch. The figures
are for the whole period, as it would be with that relief added: the time that's uncovered, the time
with a first and no second, and the candidate's longest unbroken run and total time as first. The
list is sorted by them in that order, lowest first, and then by the order of `people`. A run is cut
off at the period's ends, so include the turns on either side of the stretch.

`--json` gives the figures in seconds. The command exits with 0 even if there's no candidate. It exits
with 1 if the team is refused, the name is unknown or that person is already relieved during part of
the stretch. It exits with 2 unless the three options come together, the start is before the end, and
the stretch lies within the period.

## Warnings

### Name a place as the zone
`EST`, `MST` and every zone with `GMT` in its name are refused, whatever the period, because they can
put people on call during their absence. `EST`, `MST` and `GMT` have no summer time, so every summer
handover in New York, Denver or London would be an hour late, and `Etc/GMT+2` is two hours behind UTC,
not ahead. For clocks that never change, write `UTC` or a place that keeps them, such as
`America/Panama` or `America/Phoenix`.

No other zone is refused, so `Greenwich`, `HST`, `CET` and `EET` are accepted though they may not match
your clocks. `Greenwich` and `Etc/Greenwich` are an hour late in London's summer, as `HST` is in the
Aleutians'. `CET` in Algiers or Tunis, and `EET` in Tripoli or Kaliningrad, add a summer time that
those places don't have.

### When someone joins or leaves
**Changing a layer's `people`, `starts` or `turn` deals its past turns again,** and so changes pay that's
already been paid, with no warning. If you add Flo to the example's weekly layer in April, Cy's pay for
March 22 to 31 falls from 234.00 to 0.00, and Flo gets 264.00.

Instead, end the layer at a handover, and start a new one beside it at that same time, headed by
whoever is due next. Here Flo, who is added to the team's `people` too, joins on April 5, when Bo is due:

    {"people": ["Ann", "Bo", "Cy"], "starts": "2027-01-04 09:00", "turn": "1w", "ends": "2027-04-05 09:00"},
    {"people": ["Bo", "Cy", "Flo", "Ann"], "starts": "2027-04-05 09:00", "turn": "1w"}

If the old layer has an `only`, give the new one the same. Someone who leaves is left out of the new
layer, but stays in the old one and in the team's `people`.

### A swap with a reliever
**A swap doesn't move the places that someone holds as a reliever,** since swaps are made before
reliefs. Say that it's Cy's turn, and Flo relieves Cy for all of Thursday. After a swap between Flo and
Bo for the afternoon, Flo is still first, and there's no warning. To give Bo that afternoon, write one
of these instead:

- A further relief: `"person": "Flo", "by": "Bo"`. Bo takes all of Flo's places, and Flo isn't called.
- A swap in the relieved person's name: `"between": ["Cy", "Bo"]`. Bo takes Cy's places, and Flo, as
  Cy's reliever, takes Bo's.

### Other things to watch for
- **To stop using a layer, give it an `ends`.** Deleting it takes away its past turns too.
- **Leave `only` out for a layer that applies all week.** `"only": []` could mean never or always, so
  it's refused, in old files too.
- **An absence that ends in a repeated hour** ends at the first showing of its time. If you mean the
  later one, write the first time after the repeat. When London's clocks go back, that's `02:00`.
  Nothing can start or end in the second pass through that hour, and a time that the clocks skip means
  the moment of the jump.
- **Overlapping swaps between the same two people** are refused. To swap back for a while, split the
  swap in two: one that stops when they swap back, and one that starts when they trade again.
- **There are no vacant places.** A placeholder such as `TBD` is paid and counts as cover, unless you
  give it an absence for as long as the place is vacant.
- **Names that only look alike are different people.** Characters that only some fonts leave blank,
  such as U+FFF9 and U+1D159, still tell names apart.

## The library
`oncall.report` takes a `Team`, which can be read from JSON or built in code, and any span of time.
It touches no file and no clock. Add it to a Stet project with `stet add DIR ops/oncall`, where DIR
is this folder. [oncall.stet](oncall.stet) lists the types that it exports. To name a last
resort in code, write `team.schedule.last_resort = "Flo"`.

**Read a team with `Team.from_json`, and never with `json.decode<Team>`.** That one silently skips a
misspelled field such as `absenses`, and the report then puts absent people on call.

```stet
import ops/oncall { Relief, Span, Team }

pub fn pay_slips(source: [u8], period: Span) -> List<Text> {
  report = oncall.report(Team.from_json(source), period)
  report.statements.map(statement => "{statement.person} is owed {statement.pay}")
}

// Has the best candidate relieve Cy, and returns false if there's none.
pub fn relieve_cy(edit team: Team, period: Span, during: Span) -> Bool {
  found = oncall.candidates(team, period, "Cy", during)
  best = found.first() else return false
  team.schedule.reliefs.push(Relief { person: "Cy", by: best.person, during })
  true
}
```

## Speed
Ten years with 60 people, 1,770 swaps and 6,000 absences take about a second. The time grows with
the square of the number of swaps, reliefs and absences, so four times as many take over ten seconds.
A search of one such year takes under a second for a day's stretch. It grows with the stretch, which
is worked out again for each candidate. The slowest that was tried took 49 seconds, with 55 candidates
for a stretch of a whole year that had 8,770 swaps, reliefs and absences.

## What's proved
These hold of what `oncall.report` and `oncall.candidates` return, for any team, period and zone, even
when the clocks change. The claims are on those two functions, in proved.stet, and on `Crew` in
src/cover.stet.

- Every moment of the period has exactly one first responder or is in exactly one uncovered stretch,
  and never both. The uncovered list has just the timeline's gaps, in order, each with the right
  reason.
- A new shift starts only when the first, the second or the reason for a gap changes.
- Nobody is their own backup.
- Nobody is on call at any moment of their absence.
- Nobody is on call at any moment when they're relieved.
- Taking a swap or a relief away changes nobody's place at any moment outside it.
- A layer that has a list of windows applies only while one of them is open.
- Time when no layer applies is uncovered, even with a last resort.
- Whoever's turn it is in the top layer that applies is first, unless they're absent. Their backup,
  the next different person in line, is on call too unless absent.
- Only the last resort and those whom the policy may call are ever on call. `backup_only` may call the
  person whose turn it is and their backup. The other policies may call anyone in a layer that applies.
- While a layer applies, neither place is left empty if one of those people could take it, which means
  that they're neither absent nor already first.
- Whoever is first or second without a last resort has that same place with one.
- Each of `people` has one pay statement, and nobody else is ever on call. A statement's time is just
  that person's time in the timeline, as first and as second, on each kind of day. Their pay is that
  time at the team's rates, rounded to the nearest cent.
- A team is refused if it has an unknown name or zone, a zone that counts as misleading, a person twice,
  overlapping swaps between the same two people, overlapping reliefs of one person, or reliefs that form
  a loop at any minute. Any other team, once it's been read, gets its report if the period is within the
  years 0 to 9999 and no rate is over ten million an hour.
- No listed candidate is absent or relieved during the stretch. If you add a candidate's relief, the
  team is accepted, under the same limit on rates, and its timeline gives the figures that were shown.

In all of these:

- A turn, a place in a layer or the last resort's duty belongs to whoever has it after any swaps and
  reliefs.
- A person is one entry in `people`. If someone is listed under two spellings that are both accepted,
  such as `O'Neil` and `O’Neil`, they can be their own backup, or be on call while absent.
- A wall-clock time means the first moment at which the zone's clocks show that time or a later one.
  So an absence that ends during a repeated hour is over for all of the second pass.

The proofs start from a `Team` and stop at a `Report` or a list of candidates. They take the
built-in zone rules, and the claims of Stet's own libraries, as given. Both functions always come to an
end, and no index, overflow or range check in this project can fail. The one explicit panic, below,
isn't ruled out.

## What's only tested
- When the person whose turn it is or their backup is absent, the tests check which stand-in the policy
  picks, and whether a stand-in or the backup goes first. That choice affects pay.
- They check that the order of the list of reliefs doesn't matter, and which mistake or relief a refusal
  names.
- They check that a search lists everyone who is free, in the right order, that it's refused when it
  should be, and that a candidate's four figures are added up correctly from the timeline.
- They check which spellings of a name count as the same person, and which names are blank.
- They try every built-in zone, to check that those which count as misleading are just `EST`, `MST` and
  the ones with `GMT` in their names.
- They check holiday shares.
- They check how the team's file is read, which includes refusing an empty list of windows, and that a
  team which is written out as JSON reads back the same.
- They check the command line, the printed report and the exit codes.

Besides examples, whole reports on generated teams are compared with a slow model, to the minute, and
searches to the half hour. It runs across eleven clock changes in ten zones, including those at
midnight and one that skips a day, with any weekend days, with several swaps between the same two
people, with chains and loops of reliefs, and with and without a last resort. A script checks the
built program's JSON over ten busy years, and a year's search against the report with each relief
added. Another, slow/another_project.sh, uses the library from a new project, and is run by hand.

Run `stet prove --thorough` for the proofs, and `stet test --thorough --scripts` for the tests.

## What's checked as it runs
A caller's code panics if it builds a value that breaks its type's rule, such as a `Span` that ends
before it starts, an empty list of `Windows`, or a `Relief` of someone by themselves. In a file, such
a value is refused. The program's one explicit panic is for a holiday share that can't be worked out,
which would take a bug.
