import ./samples { Move, series_of, series_of_moves }

fn clean(quotes: [Quote], factor: OutlierFactor?, edit tally: Tally) -> Series {
  passed = apply_rules(quotes, factor, edit tally)
  to_series(passed, edit tally)
}

// Returns the times of the series' ticks, and the tally.
fn cleaned(quotes: [Quote], factor: OutlierFactor? = 50.0) -> (List<Int>, Tally) {
  var tally = Tally {}
  series = clean(quotes, factor, edit tally)
  (series.map(tick => tick.time), tally)
}

fn quotes_of(rows: [(Int, F64, F64)]) -> List<Quote> {
  rows.map(((time, bid, ask)) => Quote { time, bid, ask })
}

// Thirty quotes whose mid moves by a cent each time, with an offset added.
fn bouncing(offset: fn(Int) -> F64) -> List<Quote> {
  List.filled_by(30, i => {
    bid = 100.0 + 0.01 * F64(i % 2) + offset(i)
    Quote { time: i, bid, ask: bid + 0.01 }
  })
}

test "the price is the mid" {
  var tally = Tally {}
  expect clean(quotes_of([(7, 1.0, 3.0)]), none, edit tally)
    == [Tick { time: 7, log_price: 69_314_718_056 }]
}

test "a side that's missing, zero, negative or infinite spoils a quote" {
  bad = each(F64.nan(), 0.0, -1.0, F64.infinity())
  expect cleaned(quotes_of([(1, bad, 2.0), (2, 1.0, bad)])) == ([], Tally { bad_price: 2 })
}

test "a crossed quote is dropped, and a locked one is kept" {
  expect cleaned(quotes_of([(1, 2.0, 1.0), (2, 2.0, 2.0)])) == ([2], Tally { crossed: 1, used: 1 })
}

test "the last sound quote at an instant wins" {
  var tally = Tally {}
  series = clean(quotes_of([(1, 5.0, 5.0), (1, 1.0, 1.0), (1, 9.0, 8.0)]), none, edit tally)
  expect series == [Tick { time: 1, log_price: 0 }]
  expect tally == Tally { crossed: 1, superseded: 1, used: 1 }
}

test "a repeat counts as unchanged, and starts the next interval" {
  quotes = quotes_of([(1, 0.1, 0.5), (2, 0.2, 0.4), (3, 0.3, 0.5), (4, 0.3, 0.5)])
  expect cleaned(quotes) == ([1, 2, 3, 4], Tally { unchanged: 2, used: 2 })
}

test "a run of repeats makes one interval" {
  expect merge_repeats(series_of([(0, 5), (1, 5), (2, 5), (4, 5), (5, 9), (6, 9), (7, 9)]))
    == series_of([(0, 5), (4, 5), (5, 9), (7, 9)])
}

test "a repeat that's rounded a unit away changes by exactly zero, and two units are a change" {
  expect merge_repeats(series_of([(0, 5), (1, 4), (2, 6), (3, 7), (4, 8)]))
    == series_of([(0, 5), (2, 5), (3, 7), (4, 7)])
}

test "a repeat with a wide spread starts no interval" {
  quotes = quotes_of([(1, 99.0, 101.0), (2, 99.0, 101.0), (3, 1.0, 199.0), (4, 100.0, 102.0)])
  expect cleaned(quotes) == ([1, 2, 4], Tally { wide_spread: 1, unchanged: 1, used: 2 })
  expect cleaned(quotes, none) == ([1, 3, 4], Tally { unchanged: 2, used: 2 })
}

test "a spread is wide only above the factor times the median" {
  quotes = quotes_of([(1, 1.0, 2.0), (2, 2.0, 3.0), (3, 3.0, 4.0), (4, 1.0, 51.0), (5, 1.0, 52.0)])
  expect cleaned(quotes) == ([1, 2, 3, 4], Tally { wide_spread: 1, used: 4 })
  expect cleaned(quotes, none).1 == Tally { used: 5 }
}

test "a spread of 50 cents isn't over 50 times one of a cent" {
  quotes = quotes_of([(1, 50.00, 50.01), (2, 50.00, 50.01), (3, 50.00, 50.50)])
  expect cleaned(quotes).1 == Tally { unchanged: 1, used: 2 }
}

test "a feed that's mostly locked keeps its other quotes" {
  expect cleaned(quotes_of([(1, 1.0, 1.0), (2, 2.0, 2.0), (3, 3.0, 4.0)])).1 == Tally { used: 3 }
}

test "a spike of up to five quotes is dropped, wherever it is" {
  length = each(1, 5)
  start = each(0, 12, 30 - length)
  height = each(-20.0, 20.0)
  quotes = bouncing(i => if start <= i < start + length { height } else { 0.0 })
  (times, tally) = cleaned(quotes)
  expect tally.spike == length
  expect not times.any(time => start <= time < start + length)
  expect cleaned(quotes, none).1 == Tally { used: 30 }
}

test "a jump that lasts six quotes is kept, and so is a small spike" {
  expect cleaned(bouncing(i => if 12 <= i < 18 { 20.0 } else { 0.0 })).1 == Tally { used: 30 }
  expect cleaned(bouncing(i => if i >= 15 { -20.0 } else { 0.0 })).1 == Tally { used: 30 }
  expect cleaned(bouncing(i => if i == 15 { 0.4 } else { 0.0 })).1 == Tally { used: 30 }
}

type Place = Int where 0 <= it < 40
type StretchSize = Int where 11 <= it <= 40
type RunLength = Int where 1 <= it <= 5
type Dollars = Int where 2 <= it <= 90

test "a few wild quotes are dropped, and no others, however seldom the price moves" (
  size: StretchSize,
  rises: List<Place>,
  start: Place,
  length: RunLength,
  height: Dollars,
  is_above: Bool,
) {
  first = start % (size - length + 1)
  var quotes = List<Quote>(), sound_times = List<Int>(), cents = 10_000
  for time in 0..size {
    if rises.has(time) { cents += 1 }
    is_wild = first <= time < first + length
    if not is_wild { sound_times.push(time) }
    offset = if not is_wild { 0 } else if is_above { 100 * height } else { -100 * height }
    quotes.push(Quote {
      time,
      bid: F64(cents + offset) / 100.0,
      ask: F64(cents + offset + 1) / 100.0,
    })
  }

  var tally = Tally {}
  expect apply_rules(quotes, 50.0, edit tally).map(tick => Int(tick.time)) == sound_times
  expect tally == Tally { spike: length }
}

test "any floats at all make a series" (rows: List<(u8, F64, F64)>) {
  quotes = rows.map(((time, bid, ask)) => Quote { time, bid, ask }).sorted_by(quote => quote.time)
  var tally = Tally {}
  var prices = clean(quotes, 50.0, edit tally).map(tick => tick.log_price)
  prices.dedup()
  expect prices.size == tally.used
}

// The claims take the medians, the test for a spike and the mid's formula on trust, so the rest of
// these tests check them.

fn plain_median(values: [Int]) -> F64? {
  rising = values.sorted()
  if rising.is_empty() { return none }
  F64(rising[(rising.size - 1) / 2] + rising[rising.size / 2]) / 2.0
}

test "the median spread leaves out locked quotes" (spreads: List<u8>) {
  quotes = spreads.map(spread => Quote { time: 0, bid: 1.0, ask: 1.0 + F64(spread) })
  nonzero = spreads.map(spread => Int(spread)).filter(spread => spread != 0)
  expect median_spread(quotes) == plain_median(nonzero)
}

// These prices move as the log prices do, so that either limit on spikes gives the same answer.
fn mids_along(series: Series) -> List<Mid> {
  series.map(tick => Mid { tick, price: F64(tick.log_price + 3001) })
}

test "the median change leaves out repeats" (first: Move, moves: List<Move>) {
  sizes = moves.map(move => Int(move.change).abs()).filter(size => size > 1)
  mids = mids_along(series_of_moves([first] + moves))
  expect spike_limits(mids, 1.0, none).log_price == plain_median(sizes)
}

test "a spike is beyond the limit from the median of the 11 nearest" (
  moves: [Move; 16],
  limit: u8,
) {
  series = series_of_moves(moves)
  mids = mids_along(series)
  limits = each(
    SpikeLimits { log_price: F64(limit), quiet_price: none },
    SpikeLimits { log_price: none, quiet_price: F64(limit) },
  )
  for at, tick in series {
    by_distance = List.filled_by(series.size, i => i).sorted_by(i => (i - at).abs())
    middle = by_distance[..11].map(i => series[i].log_price).sorted()[5]
    expect is_spike(mids, at, limits) == ((tick.log_price - middle).abs() > limit)
  }
}

test "a price that never moves has no spikes" {
  quotes = List.filled_by(20, i => Quote { time: i, bid: 1.0, ask: 2.0 })
  expect cleaned(quotes) == ([0, 19], Tally { unchanged: 19, used: 1 })
}

type Cents = Int where 1 <= it <= 1_000_000_000

test "the same mid is a repeat at any spread, and half a cent more is a change" (
  bid: Cents,
  spread: u16,
  narrowing: Cents,
) {
  ask = bid + 2 * narrowing + spread
  in_cents = [(0, bid, ask), (1, bid + narrowing, ask - narrowing), (2, bid, ask + 1)]
  quotes =
    quotes_of(in_cents.map(((time, low, high)) => (time, F64(low) / 100.0, F64(high) / 100.0)))
  expect cleaned(quotes, none) == ([0, 1, 2], Tally { unchanged: 1, used: 2 })
}

type UpTo100 = Int where 1 <= it <= 100

test "at any price, a spread at the limit is kept, and one that's a tick wider is dropped" (
  usual_bid: Cents,
  bid: Cents,
  usual: UpTo100,
  factor: UpTo100,
) {
  in_ticks = [
    (0, usual_bid, usual),
    (1, usual_bid, usual),
    (2, usual_bid, usual),
    (3, bid, factor * usual),
    (4, bid, factor * usual + 1),
  ]
  for per_dollar in [100.0, 1e5, 1e8] {
    quotes = in_ticks.map(((time, low, spread)) => Quote {
      time,
      bid: F64(low) / per_dollar,
      ask: F64(low + spread) / per_dollar,
    })

    limit = wide_spread_limit(quotes, OutlierFactor(F64(factor)))
    expect without_wide_spreads(quotes, limit) == quotes[..4]
  }
}

fn spikes_among(bids: [F64], spread: F64 = 0.01, factor: OutlierFactor? = 50.0) -> Int {
  quotes =
    List.filled_by(bids.size, time => Quote { time, bid: bids[time], ask: bids[time] + spread })
  cleaned(quotes, factor).1.spike
}

fn with_one_wild(size: Size) -> List<F64> {
  List.filled_by(size, i => if i == 5 { 1000.0 } else { 100.0 })
}

test "a wild quote is kept among ten, with no spread to go by, or if outliers are kept" {
  expect spikes_among(with_one_wild(11)) == 1
  expect spikes_among(with_one_wild(10)) == 0
  expect spikes_among(with_one_wild(11), spread: 0.0) == 0
  expect spikes_among(with_one_wild(11), factor: none) == 0
}

test "the spreads set a limit on spikes only below 11 changes" {
  // Five lone quotes are a dollar up, and then the price may rise for good.
  last_rise = each(0.0, 1.0)
  bids = List.filled_by(70, i => if i >= 60 {
    100.0 + last_rise
  } else if i < 50 and i % 10 == 5 {
    101.0
  } else {
    100.0
  })

  expect spikes_among(bids) == if last_rise == 0.0 { 5 } else { 0 }
}

test "the median change still sets a limit in a quiet stretch" {
  bids = List.filled_by(20, i => if i == 10 { 101.0 } else { 100.0 + 0.01 * F64(min(i, 5)) })
  expect spikes_among(bids, spread: 1.0) == 1
}

test "the limit on spikes goes by every sound spread, even one that's wide or superseded" {
  // The median spread is 2 cents, but would be 1 without the rows that are dropped.
  bids = List.filled_by(11, i => if i == 5 { each(100.99, 101.01) } else { 100.0 })
  quiet = List.filled_by(11, i => (i + 1, bids[i], bids[i] + 0.01))
  superseded = List.filled(10, (1, 100.0, 100.03))
  quotes = quotes_of([(0, 50.0, 150.0)] + superseded + quiet)
  expect cleaned(quotes).1.spike == if bids[5] > 101.0 { 1 } else { 0 }
}

test "at any price, a mid at the limit in a quiet stretch is kept, and one a tick further is dropped" (
  low: Cents,
  spread: UpTo100,
  factor: UpTo100,
) {
  (extra, is_above) = (each(0, 1), each(true, false))
  high = low + factor * spread + extra
  (usual, odd) = if is_above { (low, high) } else { (high, low) }
  for per_dollar in [100.0, 1e5, 1e8] {
    quotes = List.filled_by(11, time => {
      bid = if time == 5 { odd } else { usual }
      Quote { time, bid: F64(bid) / per_dollar, ask: F64(bid + spread) / per_dollar }
    })

    expect cleaned(quotes, OutlierFactor(F64(factor))).1.spike == extra
  }
}
