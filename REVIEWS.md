# Reviews

Each review describes the commit that it names. Bugs 1 to 3, items 1 and 8, and the caution in item 3
have been dealt with since. README.md gives today's rules and their limits.

## 2027-01-08, of 9e5fea6: two bugs

**What I tried,** on the built program: odd CSV (a byte order mark, line ends, quoting, files cut short,
doubled, linked or piped), the edges of times, prices, lengths of time and options, and 4 million quotes
that were reversed, all tied or all outages. On 300 random calendars in shuffled order, each session
with its own clock uncertainty gave just what a run with that value as the option gave. None of those
showed a bug. Simulated markets whose truth is known showed two. Both are run with:

    leadlag a.csv b.csv --sessions s.csv --clock-uncertainty 500us

### Bug 1. Complete feeds with few repeats get the wrong leader, with no caution

**Input:** `python3 gen.py 2 1`, with the script below. **B moves first, by 2ms,** and the correlation is
0.6. A's tick is 0.25 and B's is 0.01. Each market quotes when its price changes, as an exchange's feed
does, and also repeats its quote about once a second. Every quote that was sent is in the files.

    import math, random, sys
    lead_ms, repeats = int(sys.argv[1]), float(sys.argv[2])
    random.seed(1)
    a, b, s = (open(name + ".csv", "w") for name in "abs")
    print("start,end", file=s)
    for f in a, b: print("time,bid,ask", file=f)
    for day in range(5):
        t = (1_799_073_000 + day * 86_400) * 10**9
        end, x, y, shown = t + 1800 * 10**9, 5000, 500, {}
        print(f"{t},{end}", file=s)
        while t < end:
            wait = random.expovariate(200)
            t += round(wait * 1e9)
            z, w = (random.gauss(0, 0.00277 * math.sqrt(wait / 1800)) for _ in "zw")
            x, y = x * math.exp(z), y * math.exp(0.6 * z + 0.8 * w)
            f, p, tick, at = random.choice([(a, x, 0.25, t + lead_ms * 10**6), (b, y, 0.01, t)])
            bid = round(p / tick) * tick
            if random.random() < repeats / 100 or bid != shown.get(f):
                print(f"{at},{bid:.2f},{bid + tick:.2f}", file=f)
            shown[f] = bid

**Right answer:** B leads, or the lead is unresolved, or at least a caution. NOTES.md's rule 5 says that
the named leader is the one that moved first. Its one exception is a feed that was cut down to its price
changes, and README.md's cure is "Give it every quote, repeats included", which this does.

**What it did:** "A leads B by 9ms", "A leads in 5" of 5 sessions, a correlation without jitter of 0.927,
and no caution. It counts 8,080 and 6,937 unchanged quotes, so the feeds don't look cut down. Seeds 2, 3
and 4 also name A in all five sessions, and only the last has a caution, about chance. With no true
lead and two repeats a second (`gen.py 0 2`), it says "A leads B by 6ms", again with no caution. The same
prices with 100 quotes a second (`gen.py 2 100`) give "B leads A by 2ms" and 0.653.

### Bug 2. Jitter that lingers for a quote or two inflates the two-scale volatility

**Input:** `python3 jitter.py 0.5`, with the script below. Both markets follow one price, whose
volatility is 0.200%. Each quote has 0.005% of jitter, and keeps half of the error of the quote before.

    import math, random, sys
    keep = float(sys.argv[1])
    random.seed(1)
    a, b = open("a.csv", "w"), open("b.csv", "w")
    open("s.csv", "w").write("start,end\n0,1000000000000\n")
    for f in a, b: print("time,bid,ask", file=f)
    x, error = 0, {a: 0, b: 0}
    for i in range(100_000):
        x += random.gauss(0, 0.002 / math.sqrt(100_000))
        f = random.choice([a, b])
        error[f] = keep * error[f] + random.gauss(0, 5e-5 * math.sqrt(1 - keep**2))
        mid = 100 * math.exp(x + error[f])
        print(f"{i * 10**7},{mid - 0.005:.6f},{mid + 0.005:.6f}", file=f)

**Right answer:** about 0.200%, or a caution. NOTES.md's rule 6 says that jitter doesn't inflate the
two-scale volatility, and neither of the two limits that README.md gives for the default scale is this.

**What it did:** 0.271% and 0.270%, and a correlation without jitter of 0.545 for a true 1. No caution
points to it. With `0.9`, A's is 0.319%. It's 0.194% with `0`, and 0.207% with `0.5` and `--slow-scale 500`.

### For the owner to decide

These follow README.md or NOTES.md, but could hurt. "The demo" is README.md's, whose true lead is 4ms.

1. **A wild quote is kept if the price doesn't otherwise change in its stretch,** since it then sets the
   median change itself. Of 21 quotes at 100.00 with the 11th at 1000.00, none is a spike, and realized
   volatility is 326%. In the demo, one such quote in two quiet seconds between halts turned the five
   days' answer into "B leads A by 23ms", with only the caution about chance. Should it be dropped?
2. **A misspelled column is ignored without a word.** With 10ms for every session of the demo, under the
   header `clock uncertainty`, which is how the report spells it, it says "A leads B by 4ms". Should a
   near miss such as that, `clock-uncertainty` or JSON's `clock_uncertainty_ns` be refused?
3. **The overall lead goes by the worst clock,** which is NOTES.md's open question. With 10ms for one
   day of the demo, it's unresolved as "smaller than the clock uncertainty", while A leads in the other
   four, and nothing says which day did that. With 1µs for every day and 10ms as the option, it's
   unresolved while A leads in all five. With 10ms for every day and 3.5ms as the option, a caution says
   to lower `--step`, which can't help.
4. **A finer step lets noise past the clock uncertainty.** Under `--clock-uncertainty 4500us --step 100us`,
   the demo's 4ms is counted as A's lead in two of five sessions. The overall lead stays unresolved.
5. **A frozen feed gets no caution,** even with `--max-gap`. Freezing the demo's fund for a third of the
   time gave a correlation without jitter of 0.496 for a true 0.8.
6. **The limits that you've accepted can be larger than README.md's examples.** `gen.py 0 100`, with a
   tick of 1 for A, gives a two-scale volatility of 0.084% for a true 0.277%.
7. **Time grows with sessions times halts.** On 4 million quotes, which take 2 seconds with one session,
   2,500 sessions and 10,000 halts took 3, 20,000 of each took 22 with the halts shuffled, and 100,000
   of each took 64 with them in order. I doubt that a real calendar is so large.

## 2027-01-08, of 754d649: one more bug

**What I tried,** on the built program, where the review above hadn't looked. Simulated markets: days
that differ in correlation, quote rate and jitter, leads off the grid or beyond it, coarse timestamps, a
feed against its own delayed copy, and sessions cut into up to 4,000 stretches. Files: newest first,
overlapping exports, CSV inside a cell, other encodings, and two symbols in one. Also 6,000 random texts
as a clock uncertainty, and 2 million quotes with awkward spreads, 200,000 halts or 250 sessions.
Nothing panicked or took over 5 seconds. Of 800 pairs of unrelated markets, some with momentum or heavy
tails, none got a leader without the caution about chance. I didn't retry the two bugs above, since no
code has changed.

### Bug 3. The overall lead is false if the correlation changes sign between sessions

**Input:** `python3 signs.py 2 4 0.5:30 0.5:30 -0.5:90 -0.5:90`, with the script below, and then

    leadlag a.csv b.csv --sessions s.csv --clock-uncertainty 500us

**A moves first, by 4ms, in all four sessions.** The correlation is 0.5 on two quiet days, with 30 quotes
a second, and -0.5 on two busy ones, with 90. Shares and bonds can change sides like that. The clocks
agree, and there's no jitter.

    import math, random, sys
    random.seed(int(sys.argv[1]))
    lead = round(float(sys.argv[2]) * 1e6)
    days = [map(float, day.split(":")) for day in sys.argv[3:]]
    a, b, s = (open(name + ".csv", "w") for name in "abs")
    print("start,end", file=s)
    for f in a, b: print("time,bid,ask", file=f)
    for day, (rho, rate) in enumerate(days):
        t = (1_799_073_000 + day * 86_400) * 10**9
        end, x, y = t + 3600 * 10**9, 5000, 110
        print(f"{t},{end}", file=s)
        while t < end:
            wait = random.expovariate(2 * rate)
            t += round(wait * 1e9)
            z, w = (random.gauss(0, 0.004 * math.sqrt(wait / 3600)) for _ in "zw")
            x, y = x * math.exp(z), y * math.exp(rho * z + math.sqrt(1 - rho**2) * w)
            f, p, at = random.choice([(a, x, t), (b, y, t + lead)])
            print(f"{at},{p - 0.005:.6f},{p + 0.005:.6f}", file=f)

**Right answer:** A leads by about 4ms, or the lead is unresolved, or at least a caution. NOTES.md's rule
5 says that the named leader is the one that moved first. README.md does define the likely lead by the
covariance summed over sessions, but gives no such limit, and no owner would want a leader that every
session contradicts.

**What it did,** with no caution:

    Likely lead: B leads A by 34ms.
    Consistency: of 4 sessions, A leads in 4, B in 0, and the lead is unresolved in 0.

- Seeds 1 to 6 name B four times, by 32ms to 34ms, and A twice, by 40ms and 41ms. None has a caution.
- With no true lead (`0` in place of `4`), it says "B leads A by 38ms", again with no caution,
  though all four sessions are unresolved.
- With 0.5 on all four days, it says "A leads B by 4ms".
- It needs no fine balance. I drew 20 sets of four 20-minute days, each day with a correlation of 0.3 to
  0.6 of either sign, and 30 to 120 quotes a second. With no caution, three sets named B, and three more
  put A's 4ms at 30ms or over.

### More for the owner to decide

These follow README.md, but could hurt. None gets a caution unless I say so.

8. **A file that's newest first can reverse the leader, if quotes share an instant.** Rows "may be in any
   order", but the later row at an instant is kept, and there it's the older quote. I gave each of the
   demo's future quotes an earlier one at the same instant, with the price before it. Oldest first, that
   gives "A leads B by 4ms". Newest first, it gives "B leads A by 5ms", and B in all five sessions. Only
   the count of rows out of order hints at it. Should such a file be read backwards, or get a caution?
9. **A step that's coarse for the quote rate makes the correlation vanish.** With 5,000 quotes a second
   and a lead of 4.5ms, the default step gives 0.232 for a true 0.8, and `--step 100us` gives 0.799.
   README.md doesn't say that the step affects the correlation.
10. **Halts in the wrong unit are ignored.** With the demo's halt in milliseconds since 1970, it lies
    outside every session, which is allowed, so a change spans the real halt. The report gives a lead of
    2ms, and a volatility of 0.674% for a true 0.2%. Should it say when no halt touches any session?
11. **Coarse timestamps pass for a lead.** With the demo's fund stamped to the 100ms below, it says "B
    leads A by 90ms". The clock uncertainty has to cover that, but README.md speaks only of how far apart
    the clocks are.
12. **Coverage goes by time, though the open moves most.** On days whose volatility starts at seven times
    its later level, a feed that missed the first 9% of each gave a correlation of 0.546 for a true 0.8.
13. **A stray `"` in an ignored column can swallow rows.** Two cells that held just that, 14,000 rows
    apart, made one cell of everything between, as standard CSV has it. Those quotes are in no count.
14. **Dropping much of a feed gets no caution of its own.** With 30% of the demo's future rows from a
    second contract, priced 1% higher, 69,231 quotes were dropped as spikes, and the volatility was 9.2%.
    The one caution was about chance.
