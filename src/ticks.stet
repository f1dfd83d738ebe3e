// Times and prices as whole numbers, so that the estimators' sums are exact.

// Nanoseconds since 1970 in UTC. None is negative, so the difference of any two fits in an Int.
pub type Instant = Int where it >= 0

// The natural logarithm of a price, in units of 1e-11. The range covers every positive F64.
pub type LogPrice = Int where -75_000_000_000_000 <= it <= 75_000_000_000_000

pub data Tick { time: Instant, log_price: LogPrice }

// One market's prices while trading was unbroken. Each tick and the next make one price change,
// over the interval between their times.
pub type Series = List<Tick> where is_in_order(it)

pub fn is_in_order(ticks: [Tick]) -> Bool {
  every i in 1..ticks.size { ticks[i - 1].time < ticks[i].time }
}
