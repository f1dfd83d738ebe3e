// Times and prices as whole numbers, so that the estimators' sums are exact.

// Nanoseconds since 1970 in UTC. None is negative, so the difference of any two fits in an Int.
pub type Instant = Int where it >= 0

// The natural logarithm of a price, in units of 1e-11. The range covers every positive F64.
pub type LogPrice = Int where -75_000_000_000_000 <= it <= 75_000_000_000_000

pub const log_price_units = 1e11

pub fn log_price_of(price: F64) -> LogPrice {
  require price > 0.0, price.is_finite()

  LogPrice((price.ln() * log_price_units).round().to_int() else panic("a logarithm is small"))
}

// Converts a product of two changes in LogPrice to a product of two log returns.
pub fn to_variance(squared_units: i128) -> F64 {
  F64(squared_units) / (log_price_units * log_price_units)
}

pub data Tick { time: Instant, log_price: LogPrice }

// One market's prices while trading was unbroken. Each tick and the next bound one interval. Its
// change is zero if the later tick repeats the price.
pub type Series = List<Tick> where is_in_order(it)

pub fn is_in_order(ticks: [Tick]) -> Bool {
  every i in 1..ticks.size { ticks[i - 1].time < ticks[i].time }
}

// A move in the log price, and the interval in which it happened.
pub spec data Change { from: Int, to: Int, amount: Int }

// A series' intervals, without those in which the price stood still.
pub spec fn changes_in(ticks: [Tick]) -> [Change] {
  [.., before, last] = ticks else return []
  earlier = changes_in(ticks[..ticks.size - 1])
  amount = last.log_price - before.log_price
  if amount == 0 {
    earlier
  } else {
    earlier + [Change { from: before.time, to: last.time, amount }]
  }
}

// Counts the first price and each change of it, but no repeats.
pub fn count_prices(ticks: [Tick]) -> Int {
  claim result == min(ticks.size, 1) + changes_in(ticks).size

  var count = 0
  for i, tick in ticks {
    if i == 0 or tick.log_price != ticks[i - 1].log_price { count += 1 }
  }

  count
}

expect log_price_of(1.0) == 0
expect log_price_of(2.0) == 69_314_718_056
expect log_price_of(5e-324) < 0 < log_price_of(F64.max_value())
