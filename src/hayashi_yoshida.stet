// The Hayashi-Yoshida covariance of two series that tick at different instants.
//
// A shift of s compares A at time t with B at time t + s, so a positive shift fits best when A
// moves first.
import ./ticks { Series, Tick }

// Whether the interval that ends at a[i] shares any time with the one that ends at b[j]. Two that
// only touch don't.
pub spec fn overlaps(a: [Tick], i: Int, b: [Tick], j: Int, shift: Int) -> Bool {
  require 1 <= i < a.size, 1 <= j < b.size

  max(a[i - 1].time + shift, b[j - 1].time) < min(a[i].time + shift, b[j].time)
}

// The products of A's change i with each of B's changes before `end` that overlaps it.
pub spec fn row_sum(a: [Tick], i: Int, b: [Tick], end: Int, shift: Int) -> Int {
  require 1 <= i < a.size, end <= b.size

  if end <= 1 { return 0 }
  j = end - 1
  product = (a[i].log_price - a[i - 1].log_price) * (b[j].log_price - b[j - 1].log_price)
  row_sum(a, i, b, j, shift) + if overlaps(a, i, b, j, shift) { product } else { 0 }
}

// The estimator as it's defined, for A's changes before `end`: it visits every pair once.
pub spec fn pair_sum(a: [Tick], end: Int, b: [Tick], shift: Int) -> Int {
  require end <= a.size

  if end <= 1 { return 0 }
  pair_sum(a, end - 1, b, shift) + row_sum(a, end - 1, b, b.size, shift)
}

// Returns the covariance in squared units of LogPrice, after one pass over each series.
pub fn covariance(a: Series, b: Series, shift: Int) -> i128 {
  tested claim result == pair_sum(a, a.size, b, shift)

  if b.is_empty() { return 0 }

  // The changes of B that overlap one of A's are consecutive, so they add up to the move from
  // b[first] to b[last].
  var total: i128 = 0
  var first = 0, last = 0
  for i in 1..a.size {
    while first + 1 < b.size and b[first + 1].time - a[i - 1].time <= shift { first += 1 }
    while last + 1 < b.size and b[last].time - a[i].time < shift { last += 1 }
    total += i128(a[i].log_price - a[i - 1].log_price) * (b[last].log_price - b[first].log_price)
  }

  total
}
