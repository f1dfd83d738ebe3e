// Cleaning as README.md defines it, for claims to compare the code with. It shares only the medians
// and the test for a spike with the code. Those can't take a list of over `1 << 48` items, which no
// real list has.
part of cleaning

spec fn Quote.is_priced(self) -> Bool {
  0.0 < @bid and @bid.is_finite() and 0.0 < @ask and @ask.is_finite()
}

spec fn Quote.is_crossed(self) -> Bool { @is_priced() and @bid > @ask }

spec fn sound_quotes(quotes: [Quote]) -> [Quote] {
  claim result.size <= quotes.size

  quotes.filter(quote => quote.is_priced() and quote.bid <= quote.ask)
}

spec fn narrow_quotes(quotes: [Quote], factor: OutlierFactor?) -> [Quote] {
  require quotes.size <= 1 << 48
  claim result.size <= quotes.size

  times = factor else return quotes
  usual = median_spread(quotes) else return quotes
  quotes.filter(quote => quote.ask - quote.bid <= times * usual * 1.000_001)
}

// The quotes before `end` that the next doesn't supersede.
spec fn latest_quotes(quotes: [Quote], end: Int) -> [Quote] {
  require 0 <= end <= quotes.size
  claim result.size <= end
  claim every kept in result {
    any i in 0..end { identical(quotes[i], kept) }
  }

  if end == 0 { return [] }
  is_superseded = end < quotes.size and quotes[end].time == quotes[end - 1].time
  latest_quotes(quotes, end - 1) + if is_superseded { [] } else { [quotes[end - 1]] }
}

// The prover doesn't know that a sound quote's logarithm is always in range, so this needs an
// `else`.
spec fn log_mid(quote: Quote) -> LogPrice {
  mid = quote.bid + (quote.ask - quote.bid) / 2.0
  units = (mid.ln() * 1e11).round().to_int() else return 0
  LogPrice.of(units) else 0
}

spec fn mid_ticks(quotes: [Quote]) -> [Tick] {
  claim result.size == quotes.size
  claim every tick in result { is_mid_of_one(tick, quotes) }

  quotes.map(quote => Tick { time: quote.time, log_price: log_mid(quote) })
}

spec fn is_mid_of_one(tick: Tick, quotes: [Quote]) -> Bool {
  any quote in quotes { quote.time == tick.time and tick.log_price == log_mid(quote) }
}

// The ticks before `end` that aren't spikes.
spec fn unspiked(ticks: [Tick], end: Int, limit: F64) -> [Tick] {
  require 0 <= end <= ticks.size, 11 <= ticks.size <= 1 << 48
  claim every tick in result { ticks[..end].has(tick) }

  if end == 0 { return [] }
  unspiked(ticks, end - 1, limit)
    + if is_spike(ticks, end - 1, limit) { [] } else { [ticks[end - 1]] }
}

spec fn steady_ticks(ticks: [Tick], factor: OutlierFactor?) -> [Tick] {
  require ticks.size <= 1 << 48
  claim every tick in result { ticks.has(tick) }

  times = factor else return ticks
  if ticks.size < 11 { return ticks }
  usual = median_change(ticks) else return ticks
  unspiked(ticks, ticks.size, times * usual)
}

// The time and the mid of each quote that passes cleaning.
pub spec fn passing(quotes: [Quote], factor: OutlierFactor?) -> [Tick] {
  opaque

  require quotes.size <= 1 << 48

  // No price is made up, or taken from a quote that's crossed or has a bad side.
  claim every tick in result { is_mid_of_one(tick, sound_quotes(quotes)) }
  claim every tick in result { is_mid_of_one(tick, quotes) }

  narrow = narrow_quotes(sound_quotes(quotes), factor)
  latest = mid_ticks(latest_quotes(narrow, narrow.size))
  prove every tick in latest { is_mid_of_one(tick, narrow) }
  prove every tick in latest { is_mid_of_one(tick, sound_quotes(quotes)) }
  prove every tick in latest { is_mid_of_one(tick, quotes) }
  steady_ticks(latest, factor)
}

// The last price that was used. A mid within one unit of it is a repeat.
spec fn standing_price(passed: [Tick]) -> Int {
  require passed.size > 0

  mid = passed[passed.size - 1].log_price
  if passed.size == 1 { return mid }
  standing = standing_price(passed[..passed.size - 1])
  if -1 <= mid - standing <= 1 { standing } else { mid }
}

// Each quote that isn't a repeat ends a change, whose interval starts at the quote just before it,
// even if that one was a repeat.
pub spec fn quoted_changes(passed: [Tick]) -> [Change] {
  [.., before, last] = passed else return []
  earlier = passed[..passed.size - 1]
  amount = last.log_price - standing_price(earlier)
  if -1 <= amount <= 1 { return quoted_changes(earlier) }
  quoted_changes(earlier) + [Change { from: before.time, to: last.time, amount }]
}

proof fn sound_is_priced_and_not_crossed(quotes: [Quote]) {
  claim identical(
    sound_quotes(quotes),
    quotes.filter(quote => quote.has_prices()).filter(quote => not (quote.bid > quote.ask)),
  )

  spec priced = quotes.filter(quote => quote.has_prices())
  claim quotes.size - priced.size == quotes.count(quote => not quote.is_priced())
  claim priced.count(quote => quote.bid > quote.ask) == quotes.count(quote => quote.is_crossed())
  claim priced.size == sound_quotes(quotes).size + quotes.count(quote => quote.is_crossed())
}
