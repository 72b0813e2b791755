#!/usr/bin/env python3
"""Runs the built program on ten busy years and a year's search, and checks what it prints."""
import bisect
import itertools
import json
import os
import random
import subprocess
import tempfile
from datetime import datetime, timedelta
from decimal import Decimal

START, END = datetime(2027, 1, 1), datetime(2037, 1, 1)
PEOPLE = [f"Person {number}" for number in range(60)]
rng = random.Random(1)


def draw_span():
    start = START + timedelta(minutes=rng.randrange(3650 * 24 * 60))
    end = start + timedelta(minutes=rng.randrange(1, 7 * 24 * 60))
    return {"from": f"{start:%Y-%m-%d %H:%M}", "until": f"{end:%Y-%m-%d %H:%M}"}


def moment(text):
    return datetime.fromisoformat(text.removesuffix("Z"))


def overlap(a, b):
    return a["from"] < b["until"] and b["from"] < a["until"]


def run(team, *options):
    with tempfile.NamedTemporaryFile("w") as file:
        json.dump(team, file)
        file.flush()
        command = [os.environ["PROGRAM"], file.name, "--json", *options]
        printed = subprocess.run(command, check=True, stdout=subprocess.PIPE, timeout=60).stdout
    return json.loads(printed, parse_float=Decimal)


pairs = [[a, b] for a in PEOPLE for b in PEOPLE if a < b]
absences = [{"person": rng.choice(PEOPLE), "during": draw_span()} for _ in range(6000)]
swaps = [{"between": pair, "during": draw_span()} for pair in pairs]

# Each is by someone later in the list, so there are chains but no loops. Person 0 is never relieved.
reliefs = []
while len(reliefs) < 2000:
    person, by = (PEOPLE[number] for number in sorted(rng.sample(range(1, 60), 2)))
    during = draw_span()
    if not any(other["person"] == person and overlap(other["during"], during) for other in reliefs):
        reliefs.append({"person": person, "by": by, "during": during})

weekend = {"from": "Fri 18:00", "until": "Mon 09:00"}
BUSY_TEAM = {
    "zone": "UTC",
    "people": PEOPLE,
    "schedule": {
        "layers": [
            {"people": PEOPLE[:20], "starts": "2027-01-01 18:00", "turn": "1w", "only": [weekend]},
            {"people": PEOPLE, "starts": "2027-01-01 09:00", "turn": "12h"},
        ],
        "swaps": swaps,
        "reliefs": reliefs,
        "absences": absences,
        "when_absent": "backup_only",
    },
    "pay": {
        "first": {"weekday": 60, "weekend": 60, "holiday": 60},  # 1.00 a minute
        "second": {"weekday": 0, "weekend": 0, "holiday": 0},
    },
}


def busy_team_with(**changes):
    """Returns the busy team with these fields of its schedule replaced."""
    return {**BUSY_TEAM, "schedule": {**BUSY_TEAM["schedule"], **changes}}


def check(report):
    shifts = report["timeline"]
    starts = [moment(shift["from"]) for shift in shifts]
    ends = [moment(shift["until"]) for shift in shifts]

    assert starts + [END] == [START] + ends, "the timeline has a hole or an overlap"
    assert all(s["second"] is None or s["second"] != s["first"] for s in shifts), "own backup"

    gaps = [(gap["from"], gap["until"]) for gap in report["uncovered"]]
    assert gaps and gaps == [(s["from"], s["until"]) for s in shifts if s["first"] is None]

    for away in absences + reliefs:
        first = bisect.bisect_right(ends, moment(away["during"]["from"]))
        last = bisect.bisect_left(starts, moment(away["during"]["until"]))
        for shift in shifts[first:last]:
            assert away["person"] not in (shift["first"], shift["second"]), (away, shift)

    minutes = dict.fromkeys(PEOPLE, 0)
    for shift, start, end in zip(shifts, starts, ends):
        if shift["first"] is not None:
            minutes[shift["first"]] += (end - start) // timedelta(minutes=1)
    assert {row["person"]: row["pay"] for row in report["people"]} == minutes


decade = ["--from", "2027-01-01", "--to", "2036-12-31"]
without = run(BUSY_TEAM, *decade)
check(without)

# The last resort is in the layers, and has swaps, reliefs and absences like anyone else.
named = run(busy_team_with(last_resort=PEOPLE[30]), *decade)
check(named)
assert len(named["uncovered"]) < len(without["uncovered"])


def seconds(some_shifts):
    return sum((moment(s["until"]) - moment(s["from"])) // timedelta(seconds=1) for s in some_shifts)


year = ["--from", "2030-01-01", "--to", "2030-12-31"]
leave = {"from": "2030-06-01 09:00", "until": "2030-07-01 09:00"}
found = run(BUSY_TEAM, *year, "--relieve", PEOPLE[0], "--start", leave["from"], "--end", leave["until"])
busy = {away["person"] for away in absences + reliefs if overlap(away["during"], leave)}

rows = []
for by in (person for person in PEOPLE[1:] if person not in busy):
    relief = {"person": PEOPLE[0], "by": by, "during": leave}
    timeline = run(busy_team_with(reliefs=reliefs + [relief]), *year)["timeline"]
    runs = [seconds(group) for first, group in itertools.groupby(timeline, lambda s: s["first"]) if first == by]
    rows.append({
        "person": by,
        "uncovered": seconds(s for s in timeline if s["first"] is None),
        "no_second": seconds(s for s in timeline if s["first"] is not None and s["second"] is None),
        "longest_run": max(runs, default=0),
        "time_first": sum(runs),
    })
assert len(rows) > 10 and found["candidates"] == sorted(rows, key=lambda row: list(row.values())[1:])
