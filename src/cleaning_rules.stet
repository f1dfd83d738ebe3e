// Cleaning as README.md defines it, for claims to compare the code with. It shares only the
// medians, the sizes of the changes and the test for a spike with the code. Those can't take a list
// of over `1 << 48` items, which no real list has.
part of cleaning

spec fn Quote.is_priced(self) -> Bool {
  0.0 < @bid and @bid.is_finite() and 0.0 < @ask and @ask.is_finite()
}

spec fn Quote.is_crossed(self) -> Bool { @is_priced() and @bid > @ask }

spec fn sound_quotes(quotes: [Quote]) -> [Quote] {
  claim result.size <= quotes.size

  quotes.filter(quote => quote.is_priced() and quote.bid <= quote.ask)
}

spec fn widest_allowed(sound: [Quote], factor: OutlierFactor?) -> F64? {
  require sound.size <= 1 << 48

  times = factor else return none
  usual = median_spread(sound) else return none
  times * usual * 1.000_001
}

spec fn narrow_quotes(quotes: [Quote], limit: F64?) -> [Quote] {
  claim result.size <= quotes.size

  widest = limit else return quotes
  quotes.filter(quote => quote.ask - quote.bid <= widest)
}

// The quotes before `end` that the next doesn't supersede.
spec fn latest_quotes(quotes: [Quote], end: Int) -> [Quote] {
  require 0 <= end <= quotes.size
  claim result.size <= end
  claim every kept in result {
    any i in 0..end { identical(quotes[i], kept) }
  }

  if end == 0 { return [] }
  is_superseded = end < quotes.size and quotes[end].time == quotes[end - 1].time
  latest_quotes(quotes, end - 1) + if is_superseded { [] } else { [quotes[end - 1]] }
}

spec fn halfway(quote: Quote) -> F64 { quote.bid + (quote.ask - quote.bid) / 2.0 }

// The prover doesn't know that a sound quote's logarithm is always in range, so this needs an
// `else`.
spec fn log_mid(quote: Quote) -> LogPrice {
  units = (halfway(quote).ln() * 1e11).round().to_int() else return 0
  LogPrice.of(units) else 0
}

spec fn mid_ticks(quotes: [Quote]) -> [Tick] {
  claim result.size == quotes.size
  claim every tick in result { is_mid_of_one(tick, quotes) }

  quotes.map(quote => Tick { time: quote.time, log_price: log_mid(quote) })
}

spec fn is_mid_of_one(tick: Tick, quotes: [Quote]) -> Bool {
  any quote in quotes { quote.time == tick.time and tick.log_price == log_mid(quote) }
}

spec fn quoted_mids(quotes: [Quote]) -> [Mid] {
  claim result.size == quotes.size
  claim every i, mid in result { mid.tick == mid_ticks(quotes)[i] }

  quotes.map(quote => Mid {
    tick: Tick { time: quote.time, log_price: log_mid(quote) },
    price: halfway(quote),
  })
}

// The ticks before `end` that aren't spikes.
spec fn unspiked(mids: [Mid], end: Int, limits: SpikeLimits) -> [Tick] {
  require 0 <= end <= mids.size, 11 <= mids.size <= 1 << 48
  claim every tick in result {
    any i in 0..end { mids[i].tick == tick }
  }

  if end == 0 { return [] }
  unspiked(mids, end - 1, limits)
    + if is_spike(mids, end - 1, limits) { [] } else { [mids[end - 1].tick] }
}

spec fn steady_ticks(quotes: [Quote], factor: OutlierFactor?, spread_limit: F64?) -> [Tick] {
  require quotes.size <= 1 << 48
  claim every tick in result { mid_ticks(quotes).has(tick) }

  times = factor else return mid_ticks(quotes)
  if quotes.size < 11 { return mid_ticks(quotes) }
  mids = quoted_mids(quotes)
  changes = change_sizes(mids)
  unspiked(mids, mids.size, SpikeLimits {
    log_price: if median(changes) is some(usual) { times * usual } else { none },
    quiet_price: if changes.size < 11 { spread_limit } else { none },
  })
}

// The time and the mid of each quote that passes cleaning.
pub spec fn passing(quotes: [Quote], factor: OutlierFactor?) -> [Tick] {
  opaque

  require quotes.size <= 1 << 48

  // No price is made up, or taken from a quote that's crossed or has a bad side.
  claim every tick in result { is_mid_of_one(tick, sound_quotes(quotes)) }

  spread_limit = widest_allowed(sound_quotes(quotes), factor)
  narrow = narrow_quotes(sound_quotes(quotes), spread_limit)
  latest = latest_quotes(narrow, narrow.size)
  prove every tick in mid_ticks(latest) { is_mid_of_one(tick, narrow) }
  prove every tick in mid_ticks(latest) { is_mid_of_one(tick, sound_quotes(quotes)) }
  steady_ticks(latest, factor, spread_limit)
}

// The last price that was used. A mid within one unit of it is a repeat.
spec fn standing_price(passed: [Tick]) -> Int {
  require passed.size > 0

  mid = passed[passed.size - 1].log_price
  if passed.size == 1 { return mid }
  standing = standing_price(passed[..passed.size - 1])
  if -1 <= mid - standing <= 1 { standing } else { mid }
}

// Each quote that isn't a repeat ends a change, whose interval starts at the quote just before it,
// even if that one was a repeat.
pub spec fn quoted_changes(passed: [Tick]) -> [Change] {
  [.., before, last] = passed else return []
  earlier = passed[..passed.size - 1]
  amount = last.log_price - standing_price(earlier)
  if -1 <= amount <= 1 { return quoted_changes(earlier) }
  quoted_changes(earlier) + [Change { from: before.time, to: last.time, amount }]
}

proof fn sound_is_priced_and_not_crossed(quotes: [Quote]) {
  claim identical(
    sound_quotes(quotes),
    quotes.filter(quote => quote.has_prices()).filter(quote => not (quote.bid > quote.ask)),
  )

  spec priced = quotes.filter(quote => quote.has_prices())
  claim quotes.size - priced.size == quotes.count(quote => not quote.is_priced())
  claim priced.count(quote => quote.bid > quote.ask) == quotes.count(quote => quote.is_crossed())
  claim priced.size == sound_quotes(quotes).size + quotes.count(quote => quote.is_crossed())
}
