#!/usr/bin/env python3
"""Compares the built program's JSON with a slow reference, on small and dirty random feeds.

The reference follows README.md's words, in plain floats, and tries every pair of intervals.
"""
import json
import math
import os
import random
import subprocess
from collections import Counter
from statistics import median

BASE = 1_799_073_000_000_000_001  # Floats can't tell instants near this one apart.
SESSIONS = [(BASE + 20, BASE + 300), (BASE + 300, BASE + 500), (BASE + 600, BASE + 880)]
SHIFTS = range(-12, 13, 3)
SLOW_SCALE = 3
FACTOR = 8


def random_feed():
    cents, quotes = 10_000, []
    for time in sorted(BASE + random.randrange(900) for _ in range(400)):
        cents += random.choice([-3, -1, 0, 0, 1, 3])
        sound = [(cents, cents + 2), (cents - 1, cents + 3)] * 15
        faulty = [(0, cents), (cents, cents - 1), (cents - 90, cents + 90), (cents + 700, cents + 702)]
        quotes.append((time, *random.choice(sound + faulty)))
    return quotes[200:] + quotes[:200]


def clean(quotes, tally):
    def keep(reason, items, kept):
        tally[reason] += len(items) - len(kept)
        return kept

    quotes = keep("bad_price", quotes, [q for q in quotes if q[1] > 0 and q[2] > 0])
    quotes = keep("crossed", quotes, [q for q in quotes if q[1] <= q[2]])
    spreads = [ask - bid for _, bid, ask in quotes if ask > bid]
    quotes = keep("wide_spread", quotes, [q for q in quotes if q[2] - q[1] <= FACTOR * median(spreads)])
    ticks = keep("superseded", quotes, sorted({t: math.log((bid + ask) / 2) for t, bid, ask in quotes}.items()))
    prices = [price for _, price in ticks]
    moves = [abs(y - x) for x, y in zip(prices, prices[1:]) if x != y]
    if len(ticks) >= 11 and moves:
        windows = [prices[min(max(i - 5, 0), len(prices) - 11) :][:11] for i in range(len(prices))]
        ticks = keep("spike", ticks, [t for t, w in zip(ticks, windows) if abs(t[1] - median(w)) <= FACTOR * median(moves)])
    new_prices = keep("unchanged", ticks, [t for i, t in enumerate(ticks) if i == 0 or t[1] != ticks[i - 1][1]])
    tally["used"] += len(new_prices)
    return ticks, new_prices


def changes_by_session(quotes, halts, tally):
    """Gives three lists of each session's changes, as (stretch, from, to, size).

    Volatility takes those over one new price, and over the slow scale. The covariance takes those
    from each quote to the next, repeats included.
    """
    stretches = {}
    for quote in quotes:
        session = next((i for i, (start, end) in enumerate(SESSIONS) if start <= quote[0] < end), None)
        if session is None:
            tally["outside_sessions"] += 1
        elif any(start <= quote[0] < end for start, end in halts):
            tally["in_halt"] += 1
        else:
            stretches.setdefault((session, sum(end <= quote[0] for _, end in halts)), []).append(quote)
    found = [([], [], []) for _ in SESSIONS]
    for stretch, its_quotes in stretches.items():
        passed, new_prices = clean(its_quotes, tally)
        for changes, ticks, span in zip(found[stretch[0]], [new_prices, new_prices, passed], [1, SLOW_SCALE, 1]):
            changes += [(stretch, x[0], y[0], y[1] - x[1]) for x, y in zip(ticks, ticks[span:])]
    return found


def assert_near(found, expected, scale):
    assert abs(found - expected) <= 1e-6 * scale, (found, expected)


def check(figures, a, b):
    realized = []
    for name, (fast, slow, _) in [("a", a), ("b", b)]:
        fast_sum, slow_sum = (sum(change[3] ** 2 for change in changes) for changes in (fast, slow))
        two_scale = (slow_sum / len(slow) * len(fast) - fast_sum) / (SLOW_SCALE - 1)
        assert figures[name]["changes"] == len(fast)
        assert_near(figures[name]["realized"], fast_sum, fast_sum)
        assert_near(figures[name]["two_scale"]["variance"], two_scale, fast_sum)
        realized.append(fast_sum)
    scale = math.sqrt(math.prod(realized))
    assert [point["shift_ns"] for point in figures["curve"]] == list(SHIFTS)
    for shift, point in zip(SHIFTS, figures["curve"]):
        covariance = sum(
            x * y
            for a_stretch, a_from, a_to, x in a[2]
            for b_stretch, b_from, b_to, y in b[2]
            if a_stretch == b_stretch and a_from + shift < b_to and b_from < a_to + shift
        )
        assert_near(point["covariance"], covariance, scale)
        assert_near(point["plain"], covariance / scale, 1)
    assert abs(figures["best"]["plain"]) == max(abs(point["plain"]) for point in figures["curve"])
    assert figures["lead"] == "unresolved" or abs(figures["best"]["shift_ns"]) >= 5


def write(name, header, rows):
    with open(name, "w") as file:
        file.write(header + "\n" + "".join(",".join(map(str, row)) + "\n" for row in rows))


for seed in range(20):
    random.seed(seed)
    feeds = {"a": random_feed(), "b": random_feed()}
    halts = [(BASE + start, BASE + start + random.randint(1, 25)) for start in random.sample(range(900), 4)]
    write("sessions.csv", "start,end", SESSIONS)
    write("halts.csv", "start,end", halts)
    for name, quotes in feeds.items():
        write(f"{name}.csv", "time,bid,ask", quotes)
    arguments = (
        "a.csv b.csv --sessions sessions.csv --halts halts.csv --clock-uncertainty 5ns --json "
        f"--step 3ns --shifts 4 --slow-scale {SLOW_SCALE} --outlier-factor {FACTOR}"
    )
    report = json.loads(subprocess.check_output([os.environ["PROGRAM"], *arguments.split()]))
    changes = []
    for name, quotes in feeds.items():
        tally = Counter()
        changes.append(changes_by_session(quotes, halts, tally))
        assert +Counter(report[name]["tally"]) == +tally, (seed, report[name]["tally"], tally)
    for session, a, b in zip(report["sessions"], *changes, strict=True):
        check(session["estimate"], a, b)
    check(report["overall"], *([sum(scale, []) for scale in zip(*feed)] for feed in changes))
