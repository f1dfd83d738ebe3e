import random
import ./samples { series_of }
import ./ticks { Tick, log_price_of }

const one = 100_000_000_000  // a log return of 1

fn series_with(log_prices: [Int]) -> Series {
  series_of(List.filled_by(log_prices.size, i => (i, log_prices[i] * one)))
}

fn jittery_walk(seed: Int, changes: Size, step: F64, jitter: F64) -> Series {
  var rng = random.new(seed), level = 0.0, walk = List<Tick>()
  for time in 0..=changes {
    level += step * rng.normal()
    walk.push(Tick { time, log_price: log_price_of((level + jitter * rng.normal()).exp()) })
  }

  walk
}

test "an example worked by hand" {
  // The squares are 4, 1, 9 and 4 over one tick, and 1, 4 and 25 over two.
  expect estimate([series_with([0, 2, 1, 4, 6])], 2) == Variance {
    changes: 4,
    realized: 18.0,
    two_scale: TwoScale { slow_scale: 2, variance: (10.0 - 4.5) * 4.0, jitter: -0.5 },
  }
}

test "neither scale reaches from one series into the next" {
  before = series_with([0, 2, 1, 4, 6])
  expect estimate([before, series_with([1, 3, 2])], 2)
    == estimate([before, series_with([501, 503, 502])], 2)
}

test "jitter inflates the realized variance, and not the two-scale one" {
  jitter = each(0.0, 1e-4, 3e-4)
  found = estimate([jittery_walk(each(0..3), 40_000, 1e-4, jitter)], none)
  true_variance = 40_000.0 * 1e-8
  two_scale = found.two_scale else panic("the walk is long enough")
  expect (found.realized / (true_variance + 80_000.0 * jitter * jitter) - 1.0).abs() < 0.03
  expect (two_scale.variance / true_variance - 1.0).abs() < 0.1
  expect (two_scale.jitter - jitter * jitter).abs() < 2e-9
}

test "pure bounce has no variance without jitter" {
  found = estimate([series_with([0, 1, 0, 1, 0, 1])], none)
  expect found.realized == 5.0
  expect found.without_jitter() is none
}

test "a series shorter than the slow scale has no two-scale estimate" {
  expect estimate([], none) == Variance { changes: 0, realized: 0.0, two_scale: none }
  expect estimate([series_with([0, 1])], none)
    == Variance { changes: 1, realized: 1.0, two_scale: none }
  expect estimate([series_with([0, 1, 2])], each(3, Int.max_value())).two_scale is none
}

test "the slow scale is the cube root of the changes, and at least 2" {
  scales = [0, 26, 27, 999, 1000].map(n => default_slow_scale([jittery_walk(1, n, 1e-4, 0.0)]))
  expect scales == [2, 2, 3, 9, 10]
}
