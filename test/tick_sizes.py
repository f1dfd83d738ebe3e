#!/usr/bin/env python3
"""Runs the built program on simulated markets whose prices are rounded to ticks of different sizes.

A is near 5000, moves by 0.25 and is quoted 40 times a second. B is near 500, moves by 0.01 and is
quoted 25 times a second. So most quotes repeat the mid, and A's do so for longer.
"""
import json
import math
import os
import random
import subprocess

SECOND = 10**9
MILLISECOND = 10**6
SESSION_SECONDS = 1800
OPENS = [(1_799_073_000 + day * 86_400) * SECOND for day in range(5)]
SESSIONS = [(start, start + SESSION_SECONDS * SECOND) for start in OPENS]
CORRELATION = 0.9
VOLATILITY = 0.00277  # a session
A_RATE, B_RATE = 40, 25


def write_quote(file, time, log_price, tick):
    bid = round(math.exp(log_price) / tick) * tick
    file.write(f"{time},{bid:.2f},{bid + tick:.2f}\n")


def write_session(a_file, b_file, start, end, a_lead):
    a, b, time = math.log(5000), math.log(500), start
    while time < end:
        wait = random.expovariate(A_RATE + B_RATE)
        time += round(wait * SECOND)
        size = VOLATILITY * math.sqrt(wait / SESSION_SECONDS)
        shock = random.gauss(0, size)
        a += shock
        b += CORRELATION * shock + math.sqrt(1 - CORRELATION**2) * random.gauss(0, size)
        if random.random() < A_RATE / (A_RATE + B_RATE):
            write_quote(a_file, time, a, 0.25)
        else:
            write_quote(b_file, time + a_lead, b, 0.01)


def report_on(a_lead):
    with open("sessions.csv", "w") as file:
        file.write("start,end\n" + "".join(f"{start},{end}\n" for start, end in SESSIONS))
    with open("a.csv", "w") as a_file, open("b.csv", "w") as b_file:
        a_file.write("time,bid,ask\n")
        b_file.write("time,bid,ask\n")
        for start, end in SESSIONS:
            write_session(a_file, b_file, start, end, a_lead)
    arguments = "a.csv b.csv --sessions sessions.csv --clock-uncertainty 3ms --json"
    return json.loads(subprocess.check_output([os.environ["PROGRAM"], *arguments.split()]))


random.seed(1)
for a_lead, verdict in [(-10 * MILLISECOND, "b_leads"), (0, "unresolved"), (10 * MILLISECOND, "a_leads")]:
    report = report_on(a_lead)
    best = report["overall"]["best"]
    print(f"with A ahead by {a_lead}ns:", best, report["consistency"])
    assert report["overall"]["lead"] == verdict
    assert abs(best["shift_ns"] - a_lead) <= MILLISECOND
    assert abs(best["without_jitter"] - CORRELATION) < 0.05
    assert report["consistency"][verdict] == len(SESSIONS)
