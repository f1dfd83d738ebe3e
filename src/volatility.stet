// Realized variance, and the two-scale estimate that removes quote jitter from it.
//
// Over k ticks, a squared change averages k times the true variance per tick, plus twice the
// jitter's variance. Measuring it over one tick and over many gives two equations for those two
// unknowns. This is the estimator of Zhang, Mykland and Ait-Sahalia (2005), in its unbiased form.
//
// Both scales count only the ticks that show a new price, and pass over repeats.
import ./ticks { Series, count_prices, to_variance }

// How many ticks a change spans on the slow scale.
pub type SlowScale = Int where it >= 2

// Variances of the log price, over the whole time that was measured.
pub data Variance {
  changes: Int,
  realized: F64,
  two_scale: TwoScale?,  // none if no series is as long as the slow scale
}

pub data TwoScale {
  slow_scale: SlowScale,
  variance: F64,  // Jitter can make this negative in a small sample.
  jitter: F64,    // the variance of one quote's error, which can be negative too
}

data Squares { sum: i128 = 0, count: Int = 0 }

// Adds the square of each of a series' changes over `span` ticks.
fn Squares.add(edit self, series: Series, span: Int) {
  require span >= 1

  var prices = series.map(tick => tick.log_price)
  prices.dedup()
  for i in span..prices.size {
    change = prices[i] - prices[i - span]
    @sum += i128(change) * change
    @count += 1
  }
}

fn Squares.mean(self) -> F64 { to_variance(@sum) / F64(@count) }

// The cube root of a series' changes. It grows with the data, so that it outlasts jitter that
// lingers for a few ticks, and slowly, so that the estimate stays precise.
fn own_slow_scale(series: Series) -> SlowScale {
  prices = count_prices(series)
  var scale: SlowScale = 2
  while (scale + 1).pow(3) < prices { scale += 1 }
  scale
}

fn default_slow_scale(all_series: [Series]) -> SlowScale {
  all_series.map(own_slow_scale).max() else 2
}

// The changes of any number of series, over one tick and over one slow scale.
data Scales { slow_scale: SlowScale, fast: Squares = Squares {}, slow: Squares = Squares {} }

fn Scales.add(edit self, series: Series) {
  @fast.add(series, 1)
  @slow.add(series, @slow_scale)
}

fn Scales.solve(self) -> Variance {
  Scales { slow_scale, fast, slow } = self
  realized = to_variance(fast.sum)
  if slow.count == 0 {
    return Variance { changes: fast.count, realized, two_scale: none }
  }

  per_tick = (slow.mean() - fast.mean()) / F64(slow_scale - 1)
  variance = per_tick * F64(fast.count)
  jitter = (fast.mean() - per_tick) / 2.0
  Variance { changes: fast.count, realized, two_scale: TwoScale { slow_scale, variance, jitter } }
}

// A series has fewer slow changes than fast ones, so it weighs less on the slow scale. The
// shortfall is under 5% if it's this many slow scales long.
const least_slow_scales = 20

// Whether this scale would take some of the series' movement for jitter.
pub fn is_short(series: Series, slow_scale: SlowScale) -> Bool {
  changes = count_prices(series) - 1
  0 < changes < i128(slow_scale) * least_slow_scales and own_slow_scale(series) < slow_scale
}

// Adds a series that was measured by itself. A single change can't show its own jitter, so it's
// taken to have that of the others.
fn Variance.add(edit self, short: Variance) {
  @changes += short.changes
  @realized += short.realized
  if edit @two_scale is some(total) {
    total.variance += short.two_scale?.variance else (short.realized - 2.0 * total.jitter)
  }
}

// Measures the series together. But one that's too short for the default slow scale would have its
// movement taken for jitter, so it's measured by itself, on its own smaller scale.
pub fn estimate(all_series: [Series], chosen_scale: SlowScale?) -> Variance {
  slow_scale = chosen_scale else default_slow_scale(all_series)
  var together = Scales { slow_scale }, apart = List<Variance>()
  for series in all_series {
    if chosen_scale is none and is_short(series, slow_scale) {
      var alone = Scales { slow_scale: own_slow_scale(series) }
      alone.add(series)
      apart.push(alone.solve())
    } else {
      together.add(series)
    }
  }

  var total = together.solve()
  for short in apart { total.add(short) }
  total
}

// Returns the two-scale variance, unless there's no estimate or the jitter has swamped it.
pub fn Variance.without_jitter(self) -> F64? {
  estimated = try @two_scale
  if estimated.variance > 0.0 { estimated.variance } else { none }
}

// Returns the jitter's variance, unless there's no estimate or the prices show no jitter.
pub fn Variance.measured_jitter(self) -> F64? {
  estimated = try @two_scale
  if estimated.jitter > 0.0 { estimated.jitter } else { none }
}
