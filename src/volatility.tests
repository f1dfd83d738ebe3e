import random
import ./samples { Move, jittery_walk, series_of, series_of_moves }
import ./ticks { Tick }

const one = 100_000_000_000  // a log return of 1

fn series_with(log_prices: [Int]) -> Series {
  series_of(List.filled_by(log_prices.size, i => (i, log_prices[i] * one)))
}

test "an example worked by hand" {
  // The squares are 4, 1, 9 and 4 over one tick, and 1, 4 and 25 over two.
  expect estimate([series_with([0, 2, 1, 4, 6])], 2) == Variance {
    changes: 4,
    realized: 18.0,
    two_scale: TwoScale { slow_scale: 2, variance: (10.0 - 4.5) * 4.0, jitter: -0.5 },
  }
}

test "neither scale reaches from one series into the next" {
  before = series_with([0, 2, 1, 4, 6])
  expect estimate([before, series_with([1, 3, 2])], 2)
    == estimate([before, series_with([501, 503, 502])], 2)
}

test "jitter inflates the realized variance, and not the two-scale one" {
  jitter = each(0.0, 1e-4, 3e-4)
  found = estimate([jittery_walk(each(0..3), 40_000, jitter)], none)
  true_variance = 40_000.0 * 1e-8
  two_scale = found.two_scale else panic("the walk is long enough")
  expect (found.realized / (true_variance + 80_000.0 * jitter * jitter) - 1.0).abs() < 0.03
  expect (two_scale.variance / true_variance - 1.0).abs() < 0.1
  expect (two_scale.jitter - jitter * jitter).abs() < 2e-9
}

// Each step is an odd number, and jitter moves a price by an even one, so it never makes a repeat.
fn jittered(steps: [i8], jitter: Int, signs: Int) -> Series {
  var prices = List<Int>(), level = 0
  for i, step in steps {
    level += 2 * (Int(step) % 8) + 1
    prices.push(level + if ((signs >> i) & 1) == 1 { jitter } else { -jitter })
  }

  series_with(prices)
}

type SmallJitter = Int where 1 <= it <= 20
type SmallScale = Int where 2 <= it <= 4

test "over every pattern of jitter, the two-scale variance averages what it is with none" (
  before_halt: [i8; 5],
  after_halt: [i8; 3],
  jitter: SmallJitter,
  slow_scale: SmallScale,
) {
  true_prices = [jittered(before_halt, 0, 0), jittered(after_halt, 0, 0)]
  without = estimate(true_prices, slow_scale).two_scale else panic("the series is long enough")
  var variance_sum = 0.0, jitter_sum = 0.0
  for signs in 0..256 {
    quoted = [jittered(before_halt, jitter, signs), jittered(after_halt, jitter, signs >> 5)]
    found = estimate(quoted, slow_scale).two_scale else panic("the series is long enough")
    variance_sum += found.variance
    jitter_sum += found.jitter
  }

  expect (variance_sum / 256.0 - without.variance).abs() < 1e-8
  expect (jitter_sum / 256.0 - without.jitter - F64(jitter * jitter)).abs() < 1e-8
}

test "a quote that flickers by a tick among repeats doesn't inflate the two-scale variance" {
  tick_size = one / 10_000
  var rng = random.new(each(0..3)), level = 0, true_moves = 0, quoted = List<Tick>()
  flicker_rate = each(0.02, 0.3)
  for time in 0..200_000 {
    if rng.chance(0.1) {
      level += 2 * rng.below(2) - 1
      true_moves += 1
    }

    flicker = if rng.chance(flicker_rate) { 2 * rng.below(2) - 1 } else { 0 }
    quoted.push(Tick { time, log_price: (level + flicker) * tick_size })
  }

  found = estimate([quoted], none)
  true_variance = F64(true_moves) * 1e-8
  expect found.realized > 1.3 * true_variance
  expect found.without_jitter() is some(variance) and (variance / true_variance - 1.0).abs() < 0.1
}

test "a burst between two halts isn't taken for jitter" {
  calm = jittery_walk(1, 50_000, step: 3e-5)
  burst = jittery_walk(2, 30, step: 5e-3)
  found = estimate([calm, burst, calm], none)
  expect found.without_jitter() is some(variance) and variance > 0.5 * found.realized
}

fn two_scale_variance(all_series: [Series]) -> F64 {
  estimate(all_series, none).two_scale?.variance else panic("a series is long enough")
}

type FewChanges = Int where 1 <= it <= 7
type ManyChanges = Int where 27 <= it <= 400

test "over every pattern of rises and falls, a short stretch adds its own variance" (
  long_changes: ManyChanges,
  short_changes: FewChanges,
  seed: Int,
) {
  calm = jittery_walk(seed, long_changes, 1e-4)
  patterns = 1 << short_changes
  var total = 0.0
  for signs in 0..patterns {
    var prices: List<Int> = [0]
    for i in 0..short_changes { prices.push(prices[i] + 2 * ((signs >> i) & 1) - 1) }
    total += two_scale_variance([calm, series_with(prices)])
  }

  added = total / F64(patterns) - two_scale_variance([calm])
  expect (added - F64(short_changes)).abs() < 1e-6
}

test "every stretch counts in the changes and the realized variance" (moves: List<List<Move>>) {
  stretches = moves.map(own => series_of_moves(own)) + [jittery_walk(1, 200, step: 1e-9)]
  alone = stretches.map(series => estimate([series], none))
  found = estimate(stretches, none)
  expect found.changes == alone.sum(own => own.changes)
  expect (found.realized / alone.sum(own => own.realized)).is_near(1.0, 1e-12)
}

test "stretches of any length keep their movement, and lose their jitter" {
  changes = each(1, 2, 5, 19, 20, 21, 60, 399, 400, 2000)
  jitter = each(0.0, 1e-3)
  count = 40_000 / changes
  var stretches = List.filled_by(count, seed => jittery_walk(seed, changes, jitter, step: 1e-3))
  stretches.push(jittery_walk(count, 8000, jitter))
  true_variance = F64(count * changes) * 1e-6 + 8000.0 * 1e-8
  expect (two_scale_variance(stretches) / true_variance - 1.0).abs() < 0.1
}

test "pure bounce has no variance without jitter" {
  found = estimate([series_with([0, 1, 0, 1, 0, 1])], none)
  expect found.realized == 5.0
  expect found.without_jitter() is none
}

test "a series shorter than the slow scale has no two-scale estimate" {
  expect estimate([], none) == Variance { changes: 0, realized: 0.0, two_scale: none }
  expect estimate([series_with([0, 1])], none)
    == Variance { changes: 1, realized: 1.0, two_scale: none }
  expect estimate([series_with([0, 1, 2])], each(3, Int.max_value())).two_scale is none
}

test "the slow scale is the cube root of the changes, and at least 2" {
  scales = [0, 26, 27, 999, 1000].map(n => default_slow_scale([jittery_walk(1, n)]))
  expect scales == [2, 2, 3, 9, 10]
}

test "the slow scale goes by the longest stretch alone" {
  stretches = [60, 64, 63].map(changes => jittery_walk(1, changes))
  expect default_slow_scale(stretches) == 4
}
