// Turns one stretch's quotes into a series of mid prices, and counts what it drops.
part cleaning_rules

import sorted
import ./ticks { Change, Instant, LogPrice, Series, Tick, changes_in, count_prices, log_price_of }

// A side that's missing is NaN.
pub data Quote { time: Instant, bid: F64, ask: F64 }

// How many times its median a spread or a jump has to exceed, to be an outlier.
pub type OutlierFactor = F64 where it >= 1.0, "has to be at least 1"

// What became of a feed's quotes. Each is counted under the first of these that fits it.
pub data Tally {
  outside_sessions: Int = 0,
  in_halt: Int = 0,
  bad_price: Int = 0,
  crossed: Int = 0,
  wide_spread: Int = 0,
  superseded: Int = 0,
  spike: Int = 0,
  in_outage: Int = 0,
  unchanged: Int = 0,
  used: Int = 0,
}

pub spec fn Tally.total(self) -> Int {
  @outside_sessions
    + @in_halt
    + @bad_price
    + @crossed
    + @wide_spread
    + @superseded
    + @spike
    + @in_outage
    + @unchanged
    + @used
}

pub fn Tally.add(edit self, other: Tally) {
  @outside_sessions += other.outside_sessions
  @in_halt += other.in_halt
  @bad_price += other.bad_price
  @crossed += other.crossed
  @wide_spread += other.wide_spread
  @superseded += other.superseded
  @spike += other.spike
  @in_outage += other.in_outage
  @unchanged += other.unchanged
  @used += other.used
}

fn Quote.has_prices(self) -> Bool {
  @bid > 0.0 and @ask > 0.0 and @bid.is_finite() and @ask.is_finite()
}

fn Quote.spread(self) -> F64 { @ask - @bid }

fn Quote.mid_price(self) -> F64 { @bid + @spread() / 2.0 }

fn Quote.tick(self) -> Tick { Tick { time: @time, log_price: log_price_of(@mid_price()) } }

// Equal mids from different bids and asks can differ in a float's last bit, and so round to log
// prices that are one unit apart.
fn is_change(from: Tick, to: Tick) -> Bool { (to.log_price - from.log_price).abs() > 1 }

fn median(values: [F64]) -> F64? { sorted.quantiles(values, [0.5]).map(found => found[0]) }

// Zero spreads are left out of the median, or a feed that's often locked would lose all the rest.
fn median_spread(quotes: [Quote]) -> F64? {
  median(quotes.map(quote => quote.spread()).filter(spread => spread > 0.0))
}

// Floats don't hold decimal prices exactly, so a spread or a jump that's at the limit can come out
// above it. This is enough for a price of up to a billion spreads.
const rounding_margin = 1.000_001

// There's no limit if outliers are kept, or if every spread is zero.
fn wide_spread_limit(quotes: [Quote], factor: OutlierFactor?) -> F64? {
  claim identical(result, widest_allowed(quotes, factor))

  // `passing` takes this median too, so a proof about it has to show that it doesn't panic.
  claim if factor is not none { median_spread(quotes) returns _ }

  (try factor) * (try median_spread(quotes)) * rounding_margin
}

fn without_wide_spreads(take quotes: List<Quote>, limit: F64?) -> List<Quote> {
  claim identical(result, narrow_quotes(old quotes, limit))

  if limit is some(widest) { quotes.retain(quote => quote.spread() <= widest) }
  quotes
}

// Of several quotes at one instant, the last is what the market was left showing.
fn last_at_each_instant(quotes: [Quote]) -> List<Quote> {
  claim identical(result, latest_quotes(quotes, quotes.size))

  var kept = List<Quote>()
  for i, quote in quotes {
    if i + 1 == quotes.size or quotes[i + 1].time != quote.time { kept.push(quote) }
  }

  kept
}

// A log price is too coarse to give the price back, so a spike is judged with both.
data Mid { tick: Tick, price: F64 }

// This takes the quotes, so that their memory is freed before the spikes are looked for.
fn mids_of(take quotes: List<Quote>) -> List<Mid> {
  claim identical(result, quoted_mids(old quotes))

  quotes.map(quote => Mid { tick: quote.tick(), price: quote.mid_price() })
}

fn change_sizes(mids: [Mid]) -> List<F64> {
  var changes = List<F64>()
  for i in 1..mids.size {
    (from, to) = (mids[i - 1].tick, mids[i].tick)
    if is_change(from, to) { changes.push(F64((to.log_price - from.log_price).abs())) }
  }

  changes
}

// With fewer changes than this, a wild quote's own can set their median.
const least_busy_changes = 11

fn is_quiet(change_count: Int) -> Bool { change_count < least_busy_changes }

// How far a mid may be from its window's median. In any stretch, the median change limits its log
// price. In a quiet one that can't be trusted alone, so the limit on spreads applies to its price.
data SpikeLimits { log_price: F64?, quiet_price: F64? }

fn spike_limits(mids: [Mid], factor: OutlierFactor, spread_limit: F64?) -> SpikeLimits {
  changes = change_sizes(mids)
  SpikeLimits {
    log_price: median(changes).map(usual => factor * usual),
    quiet_price: if is_quiet(changes.size) { spread_limit } else { none },
  }
}

// A mid is compared with this many of its nearest, itself included.
const spike_window = 11

// Whether a mid is further than `limit` from its window's median. After a jump that lasts, most of
// the window has jumped too, so that isn't a spike. `rise` gives how far above the mid another is.
fn stands_out(mids: [Mid], at: Int, limit: F64, rise: fn(Mid) -> F64) -> Bool {
  require 0 <= at < mids.size, mids.size >= spike_window

  start = (at - spike_window / 2).clamp(0, mids.size - spike_window)
  window = mids[start..start + spike_window]
  far_above = window.count(other => rise(other) > limit)
  far_below = window.count(other => -rise(other) > limit)
  max(far_above, far_below) > spike_window / 2
}

fn is_spike(mids: [Mid], at: Int, limits: SpikeLimits) -> Bool {
  require 0 <= at < mids.size, mids.size >= spike_window

  mid = mids[at]
  if limits.log_price is some(limit)
      and stands_out(mids, at, limit, other => F64(other.tick.log_price - mid.tick.log_price)) {
    return true
  }

  limits.quiet_price is some(limit)
    and stands_out(mids, at, limit, other => other.price - mid.price)
}

fn ticks_without_spikes(
  take quotes: List<Quote>,
  factor: OutlierFactor?,
  spread_limit: F64?,
) -> List<Tick> {
  claim result == steady_ticks(old quotes, factor, spread_limit)

  // `passing` takes this median too, so the proof of `apply_rules` has to show that it doesn't
  // panic. Without this claim, that takes a long search.
  claim if factor is not none and (old quotes).size >= spike_window {
    median(change_sizes(quoted_mids(old quotes))) returns _
  }

  times = factor else return quotes.map(quote => quote.tick())
  if quotes.size < spike_window { return quotes.map(quote => quote.tick()) }
  mids = mids_of(quotes)
  limits = spike_limits(mids, times, spread_limit)
  var kept = List<Tick>()
  for at, mid in mids {
    if not is_spike(mids, at, limits) { kept.push(mid.tick) }
  }

  kept
}

pub spec fn are_consecutive(ticks: [Tick], from: Int, to: Int) -> Bool {
  any i in 1..ticks.size { ticks[i - 1].time == from and ticks[i].time == to }
}

// Two repeats of one mid can be a unit to either side of it.
spec fn is_clear_move(from: Tick, to: Tick) -> Bool { (to.log_price - from.log_price).abs() > 2 }

spec fn ends_a_change(series: [Tick], tick: Tick) -> Bool {
  any i in 1..series.size {
    series[i] == tick and series[i - 1].log_price != tick.log_price
  }
}

// A repeat shows that the price hadn't moved yet, so it ends an interval whose change is exactly
// zero. Such intervals add nothing to a covariance, so a run of them is merged into one, which
// keeps the scan quick when most quotes are repeats.
fn merge_repeats(ticks: [Tick]) -> List<Tick> {
  // Each tick is a quote's own, or carries the price before it to the time of a repeat.
  claim every i, tick in result {
    ticks.has(tick)
      or (i > 0
        and tick.log_price == result[i - 1].log_price
        and ticks.any(given => given.time == tick.time and not is_change(tick, given)))
  }

  // A price change's interval starts at the quote just before the one that showed it.
  claim every i in 1..result.size {
    if result[i - 1].log_price != result[i].log_price {
      are_consecutive(ticks, result[i - 1].time, result[i].time)
    }
  }

  // Rounding never passes for a change, and no move is merged away.
  claim every i in 1..result.size { (result[i].log_price - result[i - 1].log_price).abs() != 1 }
  claim every i in 1..ticks.size {
    if is_clear_move(ticks[i - 1], ticks[i]) { ends_a_change(result, ticks[i]) }
  }

  claim changes_in(result) == quoted_changes(ticks)

  // The series covers all the time that the quotes do.
  claim result.first()?.time == ticks.first()?.time and result.last()?.time == ticks.last()?.time

  var kept = List<Tick>()
  for at, tick in ticks {
    invariant kept.last()?.time == ticks[..at].last()?.time
    invariant at == 0 or kept.last()?.log_price == standing_price(ticks[..at])

    // What's kept so far has exactly the changes of the quotes so far.
    invariant changes_in(kept) == quoted_changes(ticks[..at])

    if kept.last() is some(previous) and not is_change(previous, tick) {
      if kept is [.., before, _] and before.log_price == previous.log_price { _ = kept.pop() }
      kept.push(Tick { time: tick.time, log_price: previous.log_price })
    } else {
      kept.push(tick)
    }
  }

  kept
}

fn without_unsound(quotes: [Quote], edit tally: Tally) -> List<Quote> {
  claim identical(result, sound_quotes(quotes))
  claim tally.bad_price == old tally.bad_price + quotes.count(quote => not quote.is_priced())
  claim tally.crossed == old tally.crossed + quotes.count(quote => quote.is_crossed())
  claim tally.total() == old tally.total() + quotes.size - result.size
  claim tally == Tally { ..old tally, bad_price: tally.bad_price, crossed: tally.crossed }

  proof sound_is_priced_and_not_crossed(quotes)
  var sound = quotes.filter(quote => quote.has_prices())
  tally.bad_price += quotes.size - sound.size
  tally.crossed += sound.count(quote => quote.bid > quote.ask)
  sound.retain(quote => not (quote.bid > quote.ask))
  sound
}

// Applies the rules in turn, and counts each quote that's dropped under the first that drops it.
// Takes quotes in time order. With no factor, it keeps outliers.
pub fn apply_rules(quotes: [Quote], factor: OutlierFactor?, edit tally: Tally) -> List<Tick> {
  proved require every i in 1..quotes.size { quotes[i - 1].time <= quotes[i].time }

  spec narrow = narrow_quotes(sound_quotes(quotes), widest_allowed(sound_quotes(quotes), factor))
  spec latest = latest_quotes(narrow, narrow.size)
  claim result == passing(quotes, factor)
  claim tally.total() == old tally.total() + quotes.size - result.size
  claim tally.bad_price == old tally.bad_price + quotes.count(quote => not quote.is_priced())
  claim tally.crossed == old tally.crossed + quotes.count(quote => quote.is_crossed())
  claim tally.wide_spread == old tally.wide_spread + sound_quotes(quotes).size - narrow.size
  claim tally.superseded == old tally.superseded + narrow.size - latest.size
  claim tally.spike == old tally.spike + latest.size - result.size

  var left = without_unsound(quotes, edit tally)
  sound_count = left.size
  spread_limit = wide_spread_limit(left, factor)
  left = without_wide_spreads(left, spread_limit)
  tally.wide_spread += sound_count - left.size

  narrow_count = left.size
  left = last_at_each_instant(left)
  tally.superseded += narrow_count - left.size

  latest_count = left.size
  ticks = ticks_without_spikes(left, factor, spread_limit)
  tally.spike += latest_count - ticks.size
  ticks
}

// Takes the quotes that passed the rules, and counts each as used or unchanged.
pub fn to_series(passed: [Tick], edit tally: Tally) -> Series {
  claim every tick in result { passed.any(given => given.time == tick.time) }
  claim tally.total() == old tally.total() + passed.size

  // The first price and each new one is the mid of a quote that passed, at that quote's time.
  claim every i, tick in result {
    if i == 0 or tick.log_price != result[i - 1].log_price { passed.has(tick) }
  }

  claim result.first()?.time == passed.first()?.time and result.last()?.time == passed.last()?.time

  // The series has exactly those quotes' changes, and each starts at the last quote that passed.
  claim changes_in(result) == quoted_changes(passed)
  claim every i in 1..result.size {
    if result[i - 1].log_price != result[i].log_price {
      are_consecutive(passed, result[i - 1].time, result[i].time)
    }
  }

  spec used = min(passed.size, 1) + quoted_changes(passed).size
  claim tally.used == old tally.used + used
  claim tally.unchanged == old tally.unchanged + passed.size - used

  series = merge_repeats(passed)
  price_count = count_prices(series)
  tally.unchanged += passed.size - price_count
  tally.used += price_count
  series  // allow(slow-guard): checking the order takes one pass, and the scan takes hundreds
}
