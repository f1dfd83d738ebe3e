import ./samples { Move, series_of, series_of_moves }

// Tries every pair, and looks for a nanosecond that both intervals contain.
fn plain_covariance(a: [Tick], b: [Tick], shift: Int) -> Int {
  var total = 0
  for i in 1..a.size {
    for j in 1..b.size {
      var is_shared = false
      for time in a[i - 1].time..a[i].time {
        if b[j - 1].time <= time + shift < b[j].time { is_shared = true }
      }

      if is_shared {
        total += (a[i].log_price - a[i - 1].log_price) * (b[j].log_price - b[j - 1].log_price)
      }
    }
  }

  total
}

type SmallShift = Int where -12 <= it <= 12

test "matches a sum over every pair" (a_moves: List<Move>, b_moves: List<Move>, shift: SmallShift) {
  a = series_of_moves(a_moves)
  b = series_of_moves(b_moves)
  expect covariance(a, b, shift) == plain_covariance(a, b, shift)
  expect covariance(b, a, -shift) == covariance(a, b, shift)
}

test "an example worked by hand" {
  a = series_of([(0, 0), (10, 2), (20, 5)])
  b = series_of([(5, 0), (8, 10), (15, 110), (30, 1110)])
  expect covariance(a, b, 0) == 2 * (10 + 100) + 3 * (100 + 1000)
  expect covariance(a, b, 15) == 2 * 1000 + 3 * 1000
}

test "intervals that only touch don't count, and those that share a nanosecond do" {
  start = 1_800_000_000_000_000_000
  a = series_of([(start, 0), (start + 10, 2)])
  b = series_of([(start + 10, 0), (start + 20, 3)])
  expect [0, 1, 19, 20].map(shift => covariance(a, b, shift)) == [0, 6, 6, 0]
}

test "the widest times, shifts and prices don't overflow" {
  a = series_of([(0, -75_000_000_000_000), (Int.max_value(), 75_000_000_000_000)])
  expect covariance(a, a, 0) == i128(150_000_000_000_000) * 150_000_000_000_000
  expect covariance(a, a, each(Int.min_value(), Int.max_value())) == 0
}

test "the chance variance adds up the square of what each change gains" (
  a_moves: List<Move>,
  b_moves: List<Move>,
  shift: SmallShift,
) {
  a = series_of_moves(a_moves)
  b = series_of_moves(b_moves)
  var expected = 0
  for i in 1..a.size {
    change = a[i - 1..i + 1]
    expected += (plain_covariance(change, b, shift) - plain_covariance(change, b, 0)).pow(2)
  }

  expect chance_variance(a, b, shift) == F64(expected)
}
