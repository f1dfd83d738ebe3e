// Made-up markets that several modules' tests share.
import ./ticks { Series, Tick }

// Few values, so that two generated series often tick at the same instant.
type Gap = Int where 1 <= it <= 4

pub data Move { gap: Gap, change: i8 }

pub fn series_of_moves(moves: [Move]) -> Series {
  var ticks = List<Tick>(), time = 0, log_price = 0
  for move in moves {
    time += move.gap
    log_price += move.change
    ticks.push(Tick { time, log_price })
  }

  ticks
}

// Each point is a time and a log price.
pub fn series_of(points: [(Int, Int)]) -> Series {
  points.map(((time, log_price)) => Tick { time, log_price })
}
