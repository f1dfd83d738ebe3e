// Made-up markets that several modules' tests share.
import random
import ./ticks { Series, Tick, log_price_of }

// Few values, so that two generated series often tick at the same instant.
type Gap = Int where 1 <= it <= 4

pub data Move { gap: Gap, change: i8 }

pub fn series_of_moves(moves: [Move]) -> Series {
  var ticks = List<Tick>(), time = 0, log_price = 0
  for move in moves {
    time += move.gap
    log_price += move.change
    ticks.push(Tick { time, log_price })
  }

  ticks
}

// Each point is a time and a log price.
pub fn series_of(points: [(Int, Int)]) -> Series {
  points.map(((time, log_price)) => Tick { time, log_price })
}

// Two random walks with correlated steps of 1e-4, of which each feed sees about one step in five.
// A step takes a microsecond, and B shows it `delay` nanoseconds after A does.
pub fn simulated_feeds(seed: Int, steps: Size, correlation: F64, delay: Int) -> (Series, Series) {
  var rng = random.new(seed), a = List<Tick>(), b = List<Tick>(), a_level = 0.0, b_level = 0.0
  own_share = (1.0 - correlation * correlation).sqrt()
  for step in 0..steps {
    shock = rng.normal()
    a_level += 1e-4 * shock
    b_level += 1e-4 * (correlation * shock + own_share * rng.normal())
    time = 1_000_000 + step * 1000
    if rng.chance(0.2) {
      a.push(Tick { time, log_price: log_price_of(a_level.exp()) })
    }

    if rng.chance(0.2) {
      b.push(Tick { time: time + delay, log_price: log_price_of(b_level.exp()) })
    }
  }

  (a, b)
}

// A random walk, with an error in each quote that keeps `lingering` times the one before.
pub fn jittery_walk(
  seed: Int,
  changes: Size,
  jitter: F64 = 0.0,
  lingering: F64 = 0.0,
  step: F64 = 1e-4,
) -> Series {
  var rng = random.new(seed), walk = List<Tick>(), level = 0.0, error = 0.0
  for time in 0..=changes {
    level += step * rng.normal()
    error = lingering * error + jitter * (1.0 - lingering * lingering).sqrt() * rng.normal()
    walk.push(Tick { time, log_price: log_price_of((level + error).exp()) })
  }

  walk
}
