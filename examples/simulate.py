"""Writes two made-up feeds, and their calendar, for trying leadlag.

usage: python3 simulate.py FOLDER [SESSIONS [SECONDS]]

The future moves 4 ms before the fund. Their true correlation is 0.8, each has a volatility of
0.01% per square root of a second, and each quote has 0.001% of jitter. Prices jump between
sessions and across one halt, and a few quotes are crossed or wild.
"""
import math
import os
import random
import sys

SECOND = 10**9
FIRST_OPEN = 1_799_073_000 * SECOND  # 2027-01-04T14:30:00Z
LEAD = 4_000_000
CORRELATION = 0.8
VOLATILITY = 1e-4
JITTER = 1e-5
QUOTES_PER_SECOND = 200  # from both feeds together
FUTURE_SHARE = 0.6


def write_quote(file, time, log_price):
    mid = math.exp(log_price + random.gauss(0, JITTER))
    bid, ask = mid * 0.99999, mid * 1.00001
    fault = random.random()
    if fault < 0.0002:
        bid, ask = ask, bid
    elif fault < 0.0004:
        bid, ask = bid * 1.1, ask * 1.1
    file.write(f"{time},{bid:.6f},{ask:.6f}\n")


def write_stretch(future_file, fund_file, start, end):
    jump = random.gauss(0, 0.02)
    future, fund = math.log(5000) + jump, math.log(500) + jump
    own_share = math.sqrt(1 - CORRELATION**2)
    time = start
    while True:
        wait = random.expovariate(QUOTES_PER_SECOND)
        time += round(wait * SECOND)
        if time >= end:
            return
        size = VOLATILITY * math.sqrt(wait)
        shock = random.gauss(0, size)
        future += shock
        fund += CORRELATION * shock + own_share * random.gauss(0, size)
        if random.random() < FUTURE_SHARE:
            write_quote(future_file, time, future)
        else:
            write_quote(fund_file, time + LEAD, fund)


def write_periods(name, periods):
    with open(name, "w") as file:
        file.write("start,end\n" + "".join(f"{start},{end}\n" for start, end in periods))


def main(folder, days=5, seconds=400):
    random.seed(1)
    os.makedirs(folder, exist_ok=True)
    os.chdir(folder)
    opens = [FIRST_OPEN + day * 86_400 * SECOND for day in range(int(days))]
    length = int(seconds) * SECOND
    sessions = [(start, start + length) for start in opens]
    halt = (FIRST_OPEN + length // 2, FIRST_OPEN + length // 2 + SECOND)
    write_periods("sessions.csv", sessions)
    write_periods("halts.csv", [halt])
    with open("future.csv", "w") as future_file, open("fund.csv", "w") as fund_file:
        future_file.write("time,bid,ask\n")
        fund_file.write("time,bid,ask\n")
        for start, end in [(FIRST_OPEN, halt[0]), (halt[1], FIRST_OPEN + length)] + sessions[1:]:
            write_stretch(future_file, fund_file, start, end)


if __name__ == "__main__":
    if not 2 <= len(sys.argv) <= 4:
        sys.exit(__doc__)
    main(*sys.argv[1:])
