#!/usr/bin/env python3
"""Compares the built program's JSON with a slow reference, on small and dirty random feeds.

The reference follows README.md's words, in plain floats, and tries every pair of intervals. Each
case is run with the files in both orders, with and without --max-gap, and with and without clock
uncertainties for the sessions.
"""
import json
import math
import os
import random
import subprocess
from collections import Counter
from datetime import datetime
from statistics import median

BASE = 1_799_073_000_000_000_001  # Floats can't tell instants near this one apart.
SESSIONS = [(BASE + 20, BASE + 300), (BASE + 300, BASE + 500), (BASE + 600, BASE + 880)]
STEP = 3
SHIFTS = range(-12, 13, STEP)
SLOW_SCALE = 3
FACTOR = 8
UNCERTAINTY = 5


def random_feed(moves=(-3, -1, 0, 0, 1, 3)):
    cents, quotes = 10_000, []
    for time in sorted(BASE + random.randrange(900) for _ in range(400)):
        cents += random.choice(moves)
        sound = [(cents, cents + 2), (cents - 1, cents + 3)] * 15
        faulty = [(0, cents), (cents, cents - 1), (cents - 90, cents + 90), (cents + 700, cents + 702)]
        quotes.append((time, *random.choice(sound + faulty)))
    return quotes[200:] + quotes[:200]


def clean(quotes, tally):
    def keep(reason, items, kept):
        tally[reason] += len(items) - len(kept)
        return kept

    quotes = keep("bad_price", quotes, [q for q in quotes if q[1] > 0 and q[2] > 0])
    quotes = keep("crossed", quotes, [q for q in quotes if q[1] <= q[2]])
    spreads = [ask - bid for _, bid, ask in quotes if ask > bid]
    quotes = keep("wide_spread", quotes, [q for q in quotes if q[2] - q[1] <= FACTOR * median(spreads)])
    mids = keep("superseded", quotes, sorted({t: (bid + ask) / 2 for t, bid, ask in quotes}.items()))
    ticks = [(time, math.log(mid)) for time, mid in mids]
    moves = [abs(y - x) for (_, x), (_, y) in zip(ticks, ticks[1:]) if x != y]

    def distance(points, i):
        return abs(points[i][1] - median(price for _, price in points[min(max(i - 5, 0), len(points) - 11) :][:11]))

    def is_spike(i):
        if moves and distance(ticks, i) > FACTOR * median(moves):
            return True
        return len(moves) < 11 and spreads and distance(mids, i) > FACTOR * median(spreads)

    return keep("spike", ticks, [tick for i, tick in enumerate(ticks) if len(ticks) < 11 or not is_spike(i)])


def stretches_of(halts):
    """Gives each stretch as (session, start, end)."""
    found = []
    for session, bounds in enumerate(SESSIONS):
        is_open = {now for now in range(*bounds) if not any(start <= now < end for start, end in halts)}
        starts = sorted(now for now in is_open if now - 1 not in is_open)
        ends = sorted(now + 1 for now in is_open if now + 1 not in is_open)
        found += [(session, start, end) for start, end in zip(starts, ends)]
    return found


def passed_by_stretch(quotes, halts, tally):
    stretches = {stretch: [] for stretch in stretches_of(halts)}
    for quote in quotes:
        if not any(start <= quote[0] < end for start, end in SESSIONS):
            tally["outside_sessions"] += 1
        elif any(start <= quote[0] < end for start, end in halts):
            tally["in_halt"] += 1
        else:
            next(its_quotes for (_, start, end), its_quotes in stretches.items() if start <= quote[0] < end).append(quote)
    return {stretch: clean(its_quotes, tally) for stretch, its_quotes in stretches.items()}


def outages_of(passed, feed, max_gap):
    """Gives each of a feed's outages as (start, feed, end)."""
    found = []
    for (_, start, end), ticks in passed.items():
        times = [start, *(time for time, _ in ticks), end]
        found += [(x, feed, y) for x, y in zip(times, times[1:]) if max_gap and y - x > max_gap]
    return found


def changes_by_session(passed, outages, tally):
    """Gives three lists of each session's changes, as (piece, from, to, size).

    Volatility takes those over one new price, and over the slow scale. The covariance takes those
    from each quote to the next, repeats included.
    """
    pieces = {}
    for stretch, ticks in passed.items():
        for tick in ticks:
            if any(start < tick[0] < end for start, _, end in outages):
                tally["in_outage"] += 1
            else:
                pieces.setdefault((*stretch, sum(end <= tick[0] for _, _, end in outages)), []).append(tick)
    found = [([], [], []) for _ in SESSIONS]
    for piece, kept in pieces.items():
        new_prices = [t for i, t in enumerate(kept) if i == 0 or t[1] != kept[i - 1][1]]
        tally["used"] += len(new_prices)
        tally["unchanged"] += len(kept) - len(new_prices)
        for changes, ticks, span in zip(found[piece[0]], [new_prices, new_prices, kept], [1, SLOW_SCALE, 1]):
            changes += [(piece, x[0], y[0], y[1] - x[1]) for x, y in zip(ticks, ticks[span:])]
    return found


def assert_near(found, expected, scale):
    assert abs(found - expected) <= 1e-6 * scale, (found, expected)


def verdict_of(figures, uncertainty):
    strongest = max(abs(point["covariance"]) for point in figures["curve"])
    best = [point for point in figures["curve"] if abs(point["covariance"]) == strongest]
    shifts = [point["shift_ns"] for point in best]
    assert figures["best"] == min(best, key=lambda point: abs(point["shift_ns"]))
    if min(shifts) >= uncertainty + STEP:
        return ("a_leads", None)
    if max(shifts) <= -(uncertainty + STEP):
        return ("b_leads", None)
    if 0 in shifts:
        return ("unresolved", "no_shift")
    if min(map(abs, shifts)) < uncertainty:
        return ("unresolved", "within_uncertainty")
    return ("unresolved", "tied" if min(shifts) < 0 < max(shifts) else "within_a_step")


def has_mixed_signs(report):
    best = [session["estimate"]["best"]["covariance"] for session in report["sessions"]]
    smaller, larger = sorted([sum(x for x in best if x > 0), sum(-x for x in best if x < 0)])
    return smaller > larger / 5


def check_consistency(report):
    estimates = [session["estimate"] for session in report["sessions"]]
    leads = Counter(figures["lead"] for figures in estimates)
    shifts = [figures["best"]["shift_ns"] for figures in estimates]
    assert report["consistency"] == {
        **{name: leads[name] for name in ["a_leads", "b_leads", "unresolved"]},
        "best_shifts": {"lowest": min(shifts), "median": median(shifts), "highest": max(shifts)},
    }


def check_cautions(report, changes):
    counts = [n for feed in changes for fast, _, _ in feed for n in Counter(change[0] for change in fast).values()]
    has_short = any(n < 20 * SLOW_SCALE and max(n, 2**3) < SLOW_SCALE**3 for n in counts)
    assert report["cautions"].count("slow_scale_too_long") == has_short
    is_within_a_step = report["overall"].get("unresolved_because") == "within_a_step"
    assert report["cautions"].count("step_too_coarse") == is_within_a_step
    moves = {name: sum(len(fast) for fast, _, _ in feed) for name, feed in zip("ab", changes)}
    has_few_repeats = any(
        report["overall"]["lead"] == f"{leader}_leads"
        and 10 * moves[leader] < 9 * moves[other]
        and report[leader]["tally"]["unchanged"] < 3 * moves[leader]
        for leader, other in ["ab", "ba"]
    )
    assert report["cautions"].count("few_repeats") == has_few_repeats


def nanoseconds(timestamp):
    seconds, _, fraction = timestamp.removesuffix("Z").partition(".")
    return int(datetime.fromisoformat(seconds + "+00:00").timestamp()) * 10**9 + int(fraction.ljust(9, "0"))


def check_outages(report, outages, halts, max_gap):
    assert [(nanoseconds(each["start"]), each["feed"], nanoseconds(each["end"])) for each in report["outages"]] == outages
    taken = {now for start, _, end in outages for now in range(start, end)}
    open_time = sum(end - start for _, start, end in stretches_of(halts))
    assert (report["max_gap_ns"], report["open_ns"], report["outage_ns"]) == (max_gap, open_time, len(taken))
    for session, (start, end) in zip(report["sessions"], SESSIONS):
        assert session["outage_ns"] == sum(start <= now < end for now in taken)
    assert (report["cautions"][-1:] == ["much_outage"]) == (10 * len(taken) > open_time)


def check(figures, a, b, uncertainty, is_mixed=False):
    realized, without_jitter = [], []
    for name, (fast, slow, _) in [("a", a), ("b", b)]:
        fast_sum, slow_sum = (sum(change[3] ** 2 for change in changes) for changes in (fast, slow))
        two_scale = (slow_sum / len(slow) * len(fast) - fast_sum) / (SLOW_SCALE - 1)
        assert figures[name]["changes"] == len(fast)
        assert_near(figures[name]["realized"], fast_sum, fast_sum)
        assert_near(figures[name]["two_scale"]["variance"], two_scale, fast_sum)
        assert_near(figures[name]["two_scale"]["jitter"] * 2 * len(fast), fast_sum - two_scale, fast_sum)
        realized.append(fast_sum)
        without_jitter.append(two_scale)
    scale = math.sqrt(math.prod(realized))
    assert [point["shift_ns"] for point in figures["curve"]] == list(SHIFTS)
    for shift, point in zip(SHIFTS, figures["curve"]):
        covariance = sum(
            x * y
            for a_piece, a_from, a_to, x in a[2]
            for b_piece, b_from, b_to, y in b[2]
            if a_piece == b_piece and a_from + shift < b_to and b_from < a_to + shift
        )
        assert_near(point["covariance"], covariance, scale)
        assert_near(point["plain"], covariance / scale, 1)
        assert ("without_jitter" in point) == (min(without_jitter) > 0)
        if "without_jitter" in point:
            assert_near(point["without_jitter"] * math.sqrt(math.prod(without_jitter)), covariance, scale)
    assert figures["unshifted"] == figures["curve"][SHIFTS.index(0)]
    assert abs(figures["best"]["plain"]) == max(abs(point["plain"]) for point in figures["curve"])
    assert figures["lead"] == "unresolved" or abs(figures["best"]["shift_ns"]) >= uncertainty + STEP
    expected = verdict_of(figures, uncertainty)
    assert (figures["lead"], figures.get("unresolved_because")) == (("unresolved", "mixed_signs") if is_mixed else expected)


def check_run(names, feeds, halts, max_gap, own=None):
    """Runs the program on the two feeds that are named, and gives its overall verdict.

    `own` has each session's own clock uncertainty, or None for an empty cell.
    """
    rows = [(*bounds, "" if ns is None else f"{ns}ns") for bounds, ns in zip(SESSIONS, own)] if own else SESSIONS
    write("sessions.csv", "start,end,clock_uncertainty" if own else "start,end", random.sample(rows, len(rows)))
    own = own or [None] * len(SESSIONS)
    arguments = (
        f"{names[0]} {names[1]} --sessions sessions.csv --halts halts.csv --clock-uncertainty {UNCERTAINTY}ns "
        f"--json --step {STEP}ns --shifts 4 --slow-scale {SLOW_SCALE} --outlier-factor {FACTOR}"
    )
    if max_gap:
        arguments += f" --max-gap {max_gap}ns"
    report = json.loads(subprocess.check_output([os.environ["PROGRAM"], *arguments.split()]))
    assert (report["step_ns"], report["widest_shift_ns"], report["clock_uncertainty_ns"]) == (STEP, 12, UNCERTAINTY)
    tallies = [Counter(), Counter()]
    passed = [passed_by_stretch(feeds[name], halts, tally) for name, tally in zip(names, tallies)]
    outages = sorted(outages_of(passed[0], "a", max_gap) + outages_of(passed[1], "b", max_gap))
    changes = [changes_by_session(its_passed, outages, tally) for its_passed, tally in zip(passed, tallies)]
    for summary, name, tally in zip([report["a"], report["b"]], names, tallies):
        quotes = feeds[name]
        assert Counter(summary["tally"]) == tally, (summary["tally"], tally)
        assert summary["quotes"] == len(quotes)
        assert summary["out_of_order"] == sum(below[0] < above[0] for above, below in zip(quotes, quotes[1:]))
    assert [session.get("clock_uncertainty_ns") for session in report["sessions"]] == own
    in_force = [UNCERTAINTY if ns is None else ns for ns in own]
    for session, a, b, uncertainty in zip(report["sessions"], *changes, in_force, strict=True):
        check(session["estimate"], a, b, uncertainty)
    pooled = [[sum(scale, []) for scale in zip(*feed)] for feed in changes]
    check(report["overall"], *pooled, max(UNCERTAINTY, *in_force), has_mixed_signs(report))
    check_consistency(report)
    check_cautions(report, changes)
    if max_gap:
        check_outages(report, outages, halts, max_gap)
    return report["overall"]["lead"]


def check_quiet_feed(halts):
    """Compares just the counts, since a price that seldom moves leaves too little for the figures."""
    quotes, tally = random_feed(moves=[0] * 20 + [-1, 1, 16, 17]), Counter()
    write("quiet.csv", "time,bid,ask", quotes)
    arguments = f"quiet.csv quiet.csv --sessions sessions.csv --halts halts.csv --clock-uncertainty 0 --json --outlier-factor {FACTOR}"
    report = json.loads(subprocess.check_output([os.environ["PROGRAM"], *arguments.split()]))
    changes_by_session(passed_by_stretch(quotes, halts, tally), [], tally)
    assert Counter(report["a"]["tally"]) == tally, (report["a"]["tally"], tally)


def write(name, header, rows):
    with open(name, "w") as file:
        file.write(header + "\n" + "".join(",".join(map(str, row)) + "\n" for row in rows))


verdicts, verdicts_with_gap, verdicts_with_own = set(), set(), set()
for seed in range(20):
    print("seed", seed)
    random.seed(seed)
    feeds = {"a.csv": random_feed(), "b.csv": random_feed()}
    halts = [(BASE + start, BASE + start + random.randint(1, 25)) for start in random.sample(range(900), 4)]
    own = [random.choice([None, None, 0, 3, 6, 7, 10]) for _ in SESSIONS]
    write("halts.csv", "start,end", halts)
    for name, quotes in feeds.items():
        write(name, "time,bid,ask", quotes)
    for names in [["a.csv", "b.csv"], ["b.csv", "a.csv"]]:
        verdicts.add(check_run(names, feeds, halts, None))
        verdicts_with_gap.add(check_run(names, feeds, halts, 7 + seed // 2))
        verdicts_with_own.add(check_run(names, feeds, halts, 12 if seed % 2 else None, own))
    check_quiet_feed(halts)

assert verdicts == verdicts_with_gap == verdicts_with_own == {"a_leads", "b_leads", "unresolved"}, "the cases no longer reach every verdict"
