#!/usr/bin/env python3
"""Runs the built program on 3.2 million quotes with a hundred thousand outages.

A is quoted every millisecond. B copies it 2 ms later, but only for the first 12 ms of every 20.
"""
import itertools
import json
import os
import random
import subprocess

MILLISECOND = 10**6
OPEN = 1_799_073_000 * 10**9
OUTAGES = 100_000
LENGTH = 20 * OUTAGES  # in milliseconds


def write_feed(name, quotes):
    with open(name, "w") as file:
        file.write("time,bid,ask\n")
        file.writelines(f"{OPEN + ms * MILLISECOND},{bid},{bid + 2}\n" for ms, bid in quotes)


def run(options):
    arguments = f"a.csv b.csv --sessions sessions.csv --clock-uncertainty 500us --max-gap 5ms {options}"
    return subprocess.check_output([os.environ["PROGRAM"], *arguments.split()], text=True, timeout=60)


random.seed(1)
bids = list(itertools.accumulate(random.choices([-1, 1], k=LENGTH + 2), initial=100_000))
write_feed("a.csv", ((ms, bids[ms + 2]) for ms in range(LENGTH)))
write_feed("b.csv", ((ms, bids[ms]) for ms in range(LENGTH) if ms % 20 < 12))
with open("sessions.csv", "w") as file:
    file.write(f"start,end\n{OPEN},{OPEN + LENGTH * MILLISECOND}\n")

text = run("")
print(text)
assert "Likely lead: A leads B by 2ms.\n" in text
assert "Outages of over 5ms: 0 in A and 100,000 in B, taking 15m0s of 33m20s of open time.\n" in text
assert text.count("  B     9ms\n") == 10

report = json.loads(run("--json"))
assert len(report["outages"]) == OUTAGES
assert [report[feed]["tally"]["in_outage"] for feed in "ab"] == [8 * OUTAGES, 0]
assert [report["overall"][feed]["changes"] for feed in "ab"] == [11 * OUTAGES, 11 * OUTAGES]

# Of the 11 changes that B has in each piece, A's piece has 9.
assert abs(report["overall"]["best"]["plain"] - 9 / 11) < 1e-3
