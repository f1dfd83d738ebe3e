// Quotes that repeat the mid, as most do when prices move in ticks, and the caution on having few.
import json
import random
import server/scenarios
import ../analysis {
  Market, Settings, Showing, market_showing, market_with, one_session, overall_of, quotes_of,
  rising, second, session_from, under, usual,
}
import ../calendar { Period }
import ../cleaning { Quote }
import ../lead { Grid }
import ../main {
  OneMove, coarse_rise, compare_rows, early_rise, fine_rise, periods_csv, quote_rows, saved_report,
  steady_rows, with_tool,
}
import ../samples { simulated_feeds }
import ../ticks { Series }

test "a rise comes after the last repeat" with scenarios {
  with_tool(() => {
    expect compare_rows(coarse_rise.rows(), fine_rise.rows()) == saved_report("one_rise.txt")
    expect compare_rows(coarse_rise.rows(), fine_rise.rows(), "--clock-uncertainty 2001us")
      == saved_report("one_rise_unresolved.txt")
  })
}

test "a repeat that's crossed, superseded or in a halt starts no interval" with scenarios {
  a = quote_rows([(0, 10_000), (3, 10_000)], 25)
    + quote_rows([(4, 10_025)], -25)
    + quote_rows([(5, 10_000), (5, 10_025), (9, 10_025), (12, 10_025)], 25)
    + quote_rows([(14, 10_100), (18, 10_100), (19, 10_125), (24, 10_125)], 25)
  b = quote_rows([(0, 5000), (1, 5000), (2, 5010), (9, 5010)], 1)
    + quote_rows([(14, 5050), (16, 5050), (17, 5060), (24, 5060)], 1)
  with_tool(() => {
    scenarios.write_file("halts.csv", periods_csv([(10, 14)]))
    expect compare_rows(a, b, "--halts halts.csv --clock-uncertainty 500us")
      == saved_report("repeats_and_halt.txt")
  })
}

data Interval { start: Int, end: Int, change: Int }

// An interval from each sound quote to the next, unless it meets the halt.
fn plain_intervals(quotes: [Quote], halt: Period) -> List<Interval> {
  sound = quotes.filter(quote => quote.bid < quote.ask)
  mids = sound.map(quote => ticks.log_price_of((quote.bid + quote.ask) / 2.0))
  var intervals = List<Interval>()
  for i in 1..sound.size {
    (start, end) = (sound[i - 1].time, sound[i].time)
    if end < halt.start or halt.end <= start {
      intervals.push(Interval { start, end, change: mids[i] - mids[i - 1] })
    }
  }

  intervals
}

fn plain_covariance(a: [Interval], b: [Interval], halt: Period, shift: Int) -> i128 {
  var total: i128 = 0
  for x in a {
    for y in b {
      is_same_stretch = (x.end < halt.start) == (y.end < halt.start)
      if is_same_stretch and x.start + shift < y.end and y.start < x.end + shift {
        total += i128(x.change) * y.change
      }
    }
  }

  total
}

test "every quote that passes cleaning ends one interval and starts the next" (
  steps: List<(Showing, Showing)>,
  halted_step: u8,
) {
  market = market_showing(steps)
  halt = Period { start: Int(halted_step) * 1000, end: Int(halted_step) * 1000 + 1000 }
  a = plain_intervals(market.a, halt)
  b = plain_intervals(market.b, halt)
  overall = Market { ..market, halts: [halt] }.analyze().overall
  expect (overall is none) == (a.all(x => x.change == 0) or b.all(y => y.change == 0))
  found = overall else return
  for point in found.curve {
    expect point.covariance == plain_covariance(a, b, halt, point.shift)
  }
}

test "a market with coarse ticks that follows isn't named as the leader" with scenarios {
  coarse = steady_rows(
    [
      0, 0, 0, -25, -25, 0, 0, -25, -25, -25, -25, -25, -25, -25, -25, -25, -25, -25, 0, -25, 0, 0,
      0, 0,
    ],
    25,
  )
  fine = steady_rows(
    [0, -5, -5, 5, 5, -5, -5, -15, -15, -10, -10, -20, -15, -25, -20, -10, 0, -5, 0, 5, 5, 0, 5, 5],
    1,
  )
  with_tool(() => {
    expect compare_rows(coarse, fine) == saved_report("coarse_first.txt")
    expect compare_rows(fine, coarse) == saved_report("fine_first.txt")
  })
}

test "ticks of different sizes don't make a lead where there's none" with scenarios {
  coarse = steady_rows(
    [0, 0, 0, 0, 0, -25, -25, -25, -25, -25, -25, 0, 0, 0, -25, -25, -25, -25, 0, 0, 0, 0, 0, 0],
    25,
  )
  fine = steady_rows(
    [10, 15, 5, 5, 5, -5, -15, -20, -10, -5, -5, 5, 5, 5, -5, -5, -5, -10, 0, 0, 5, 10, 20, 10],
    1,
  )
  with_tool(() => {
    expect compare_rows(coarse, fine) == saved_report("no_lead.txt")
  })
}

fn only_changes(quotes: [Quote]) -> List<Quote> {
  var sound = quotes.filter(quote => quote.bid < quote.ask)
  sound.dedup_by(quote => quote.bid.bits())
  sound
}

test "repeats make no difference to volatility" (steps: List<(Showing, Showing)>) {
  market = market_showing(steps)
  whole = market.analyze()
  cut_down = Market { ..market, a: only_changes(market.a), b: only_changes(market.b) }.analyze()
  expect whole.overall?.a == cut_down.overall?.a and whole.overall?.b == cut_down.overall?.b
  expect whole.a.tally.used == cut_down.a.quotes
}

test "the time that a feed covers includes its repeats" {
  var market = market_with([5000])
  market.b.truncate(market.b.size / 2)
  expect market.analyze().cautions == [:uneven_coverage]
  market.b.push(Quote { ..market.b[market.b.size - 1], time: market.a[market.a.size - 1].time })
  expect market.analyze().cautions == []
}

test "a leader whose price changes less often gets a caution, unless it has three repeats a change"
    with scenarios {
  a = OneMove { ..early_rise, first: 7, last: 22 }.rows()
  more = quote_rows([(7, 9999), (9, 9999), (10, 9999), (11, 10_049), (22, 10_049)], 2)
  b = quote_rows([(7, 4999), (13, 4999), (14, 5024), (16, 5024), (17, 5029), (22, 5029)], 2)
  with_tool(() => {
    expect compare_rows(a, b) == saved_report("few_repeats.txt")
    expect compare_rows(more, b) == saved_report("three_repeats.txt")
    expect json.parse(compare_rows(b, a, "--clock-uncertainty 500us --json").stdout)
        .at("cautions")
        .json()
      == `["few_repeats","could_be_chance"]`
  })
}

test "a leader is flagged under nine tenths of the changes and three repeats each, in the sessions that count" {
  (changes, repeats, is_due) = each((17, 50, true), (17, 51, false), (18, 0, false))
  (skipped_changes, skipped_repeats) = each((0, 0), (0, 100), (100, 0))
  early = rising(0, skipped_changes, skipped_repeats) + rising(second, changes, repeats)
  late = rising(second + 5000, 20, each(0, 100))
  sessions = [session_from(0, second), session_from(second, 2 * second)]
  for (a, b) in [(early, late), (late, early)] {
    analysis = Market { a, b, sessions }.analyze()
    expect overall_of(analysis).lead.verdict is :a_leads | :b_leads
    expect analysis.cautions.find(:few_repeats) == if is_due { 0 } else { none }
    expect not Market { a, b, sessions }.analyze(under(second)).cautions.has(:few_repeats)
  }
}

// Shows a walk in whole ticks, as an exchange would: at each change, and now and then as a repeat.
fn exchange_quotes(walk: Series, tick_size: F64, repeat_chance: F64, seed: Int) -> List<Quote> {
  var rng = random.new(seed), quotes = List<Quote>()
  for quote in quotes_of(walk, 0, 1.0) {
    price = (quote.bid / tick_size).round() * tick_size
    if quotes.last()?.bid != price or rng.chance(repeat_chance) {
      quotes.push(Quote { ..quote, bid: price, ask: price })
    }
  }

  quotes
}

type Coarseness = Int where 8 <= it <= 20
type Percent = Int where 0 <= it <= 100
type Lag = Int where 0 <= it <= 2000

test "however seldom it repeats, a coarse market that isn't ahead leads only with a caution on repeats" (
  coarseness: Coarseness,
  repeated: Percent,
  lag: Lag,
  seed: u16,
) {
  (early, late) = simulated_feeds(seed, 200_000, 0.8, lag)
  fine = exchange_quotes(early, 1e-4, F64(repeated) / 100.0, seed)
  coarse = exchange_quotes(late, F64(coarseness) * 1e-4, F64(repeated) / 100.0, seed)
  settings = Settings { ..usual, grid: Grid { step: 1000, each_way: 30 } }
  for (a, b, false_lead) in [
    (coarse, fine, lead.Verdict.a_leads),
    (fine, coarse, lead.Verdict.b_leads),
  ] {
    analysis = one_session(a, b).analyze(settings)
    expect overall_of(analysis).lead.verdict != false_lead or analysis.cautions.has(:few_repeats)
  }
}
