#!/usr/bin/env python3
"""Runs the built program on ten busy years, and checks the rules on what it prints."""
import bisect
import json
import os
import random
import subprocess
import tempfile
from datetime import datetime, timedelta
from decimal import Decimal

START, END = datetime(2027, 1, 1), datetime(2037, 1, 1)
PEOPLE = [f"Person {number}" for number in range(60)]
rng = random.Random(1)


def draw_span():
    start = START + timedelta(minutes=rng.randrange(3650 * 24 * 60))
    end = start + timedelta(minutes=rng.randrange(1, 7 * 24 * 60))
    return {"from": f"{start:%Y-%m-%d %H:%M}", "until": f"{end:%Y-%m-%d %H:%M}"}


def moment(text):
    return datetime.fromisoformat(text.removesuffix("Z"))


pairs = [[a, b] for a in PEOPLE for b in PEOPLE if a < b]
absences = [{"person": rng.choice(PEOPLE), "during": draw_span()} for _ in range(6000)]
weekend = {"from": "Fri 18:00", "until": "Mon 09:00"}
team = {
    "zone": "UTC",
    "people": PEOPLE,
    "schedule": {
        "layers": [
            {"people": PEOPLE[:20], "starts": "2027-01-01 18:00", "turn": "1w", "only": [weekend]},
            {"people": PEOPLE, "starts": "2027-01-01 09:00", "turn": "12h"},
        ],
        "swaps": [{"between": pair, "during": draw_span()} for pair in pairs],
        "absences": absences,
        "when_absent": "backup_only",
    },
    "pay": {
        "first": {"weekday": 60, "weekend": 60, "holiday": 60},  # 1.00 a minute
        "second": {"weekday": 0, "weekend": 0, "holiday": 0},
    },
}
with tempfile.NamedTemporaryFile("w") as file:
    json.dump(team, file)
    file.flush()
    command = [os.environ["PROGRAM"], file.name, "--from", "2027-01-01", "--to", "2036-12-31", "--json"]
    printed = subprocess.run(command, check=True, stdout=subprocess.PIPE, timeout=60).stdout

report = json.loads(printed, parse_float=Decimal)
shifts = report["timeline"]
starts = [moment(shift["from"]) for shift in shifts]
ends = [moment(shift["until"]) for shift in shifts]

assert starts + [END] == [START] + ends, "the timeline has a hole or an overlap"
assert all(s["second"] is None or s["second"] != s["first"] for s in shifts), "own backup"

gaps = [(gap["from"], gap["until"]) for gap in report["uncovered"]]
assert gaps and gaps == [(s["from"], s["until"]) for s in shifts if s["first"] is None]

for absence in absences:
    first = bisect.bisect_right(ends, moment(absence["during"]["from"]))
    last = bisect.bisect_left(starts, moment(absence["during"]["until"]))
    for shift in shifts[first:last]:
        assert absence["person"] not in (shift["first"], shift["second"]), (absence, shift)

minutes = dict.fromkeys(PEOPLE, 0)
for shift, start, end in zip(shifts, starts, ends):
    if shift["first"] is not None:
        minutes[shift["first"]] += (end - start) // timedelta(minutes=1)
assert {row["person"]: row["pay"] for row in report["people"]} == minutes
