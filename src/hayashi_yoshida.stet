// The Hayashi-Yoshida covariance of two series that tick at different instants.
//
// A shift of s compares A at time t with B at time t + s, so a positive shift fits best when A
// moves first.
import ./ticks { Change, Series, Tick, changes_in }

// Whether the interval that ends at a[i] shares any time with the one that ends at b[j]. Two that
// only touch don't.
pub spec fn overlaps(a: [Tick], i: Int, b: [Tick], j: Int, shift: Int) -> Bool {
  require 1 <= i < a.size, 1 <= j < b.size

  max(a[i - 1].time + shift, b[j - 1].time) < min(a[i].time + shift, b[j].time)
}

// The products of A's change i with each of B's changes before `end` that overlaps it.
pub spec fn row_sum(a: [Tick], i: Int, b: [Tick], end: Int, shift: Int) -> Int {
  require 1 <= i < a.size, end <= b.size

  if end <= 1 { return 0 }
  j = end - 1
  product = (a[i].log_price - a[i - 1].log_price) * (b[j].log_price - b[j - 1].log_price)
  row_sum(a, i, b, j, shift) + if overlaps(a, i, b, j, shift) { product } else { 0 }
}

// The estimator as it's defined, for A's changes before `end`: it visits every pair once.
pub spec fn pair_sum(a: [Tick], end: Int, b: [Tick], shift: Int) -> Int {
  require end <= a.size

  if end <= 1 { return 0 }
  pair_sum(a, end - 1, b, shift) + row_sum(a, end - 1, b, b.size, shift)
}

pub spec fn overlap_product(a: Change, b: Change, shift: Int) -> Int {
  if max(a.from + shift, b.from) < min(a.to + shift, b.to) { a.amount * b.amount } else { 0 }
}

// The same estimator in terms of the changes alone, so that it doesn't matter how a series holds
// its repeats.
pub spec fn overlap_sum(a: [Change], b: [Change], shift: Int) -> Int {
  a.sum(a_change => b.sum(b_change => overlap_product(a_change, b_change, shift)))
}

// The changes of B that overlap one of A's are consecutive, so they add up to the move from
// b[first] to b[last].
data Window { first: Size = 0, last: Size = 0 }

// Moves the window forward to A's change i, and returns how far B moves within it.
inline fn Window.advance(edit self, a: [Tick], i: Int, b: [Tick], shift: Int) -> Int {
  while @first + 1 < b.size and b[@first + 1].time - a[i - 1].time <= shift { @first += 1 }
  while @last + 1 < b.size and b[@last].time - a[i].time < shift { @last += 1 }
  b[@last].log_price - b[@first].log_price
}

// Returns the covariance in squared units of LogPrice, after one pass over each series.
pub fn covariance(a: Series, b: Series, shift: Int) -> i128 {
  claim result == pair_sum(a, a.size, b, shift)
  claim result == overlap_sum(changes_in(a), changes_in(b), shift) by {
    repeats_add_nothing(a, a.size, b, shift)
  }

  if a.is_empty() or b.is_empty() { return 0 }
  var total: i128 = 0
  var window = Window {}
  for i in 1..a.size {
    // The total is the definition's, for the changes of A that are done.
    invariant total == pair_sum(a, i, b, shift)

    total += i128(a[i].log_price - a[i - 1].log_price) * window.advance(a, i, b, shift)
    proof overlaps_are_consecutive(a, i, b, window.first, window.last, shift)
    proof row_telescopes(a, i, b, window.first, window.last, b.size, shift)
  }

  total
}

// Returns the variance that `covariance(a, b, shift) - covariance(a, b, 0)` would have if each of
// A's changes took its sign from the toss of a coin.
pub fn chance_variance(a: Series, b: Series, shift: Int) -> F64 {
  if b.is_empty() { return 0.0 }
  var total = 0.0, shifted = Window {}, unshifted = Window {}
  for i in 1..a.size {
    extra_move = shifted.advance(a, i, b, shift) - unshifted.advance(a, i, b, 0)
    total += (F64(a[i].log_price - a[i - 1].log_price) * F64(extra_move)).powi(2)
  }

  total
}

pub proof fn swapping_negates_the_shift(a: [Change], b: [Change], shift: Int) {
  claim overlap_sum(b, a, -shift) == overlap_sum(a, b, shift)

  // Both sides add up the same table of products, one by its rows and one by its columns.
  sum_by_rows_or_columns(
    a,
    b,
    (x, y) => overlap_product(x, y, shift),
    x => b.sum(y => overlap_product(x, y, shift)),
    y => a.sum(x => overlap_product(y, x, -shift)),
  )
}

// The rest of this file proves the claims on `covariance`.

proof fn overlaps_are_consecutive(a: Series, i: Int, b: Series, first: Int, last: Int, shift: Int) {
  require 1 <= i < a.size, 0 <= first < b.size, 0 <= last < b.size
  require first == 0 or b[first].time <= a[i - 1].time + shift
  require first + 1 == b.size or b[first + 1].time > a[i - 1].time + shift
  require last == 0 or b[last - 1].time < a[i].time + shift
  require last + 1 == b.size or b[last].time >= a[i].time + shift
  claim first <= last
  claim every j in 1..b.size { overlaps(a, i, b, j, shift) == (first < j <= last) }
}

proof fn row_telescopes(a: [Tick], i: Int, b: [Tick], first: Int, last: Int, end: Int, shift: Int) {
  require 1 <= i < a.size, 0 <= first <= last < b.size, 1 <= end <= b.size
  require every j in 1..b.size { overlaps(a, i, b, j, shift) == (first < j <= last) }

  spec reached = max(first, min(end - 1, last))
  claim row_sum(a, i, b, end, shift)
    == (a[i].log_price - a[i - 1].log_price) * (b[reached].log_price - b[first].log_price)

  if end > 1 { row_telescopes(a, i, b, first, last, end - 1, shift) }
}

proof fn repeats_add_nothing_to_row(a: [Tick], i: Int, b: [Tick], end: Int, shift: Int) {
  require 1 <= i < a.size, 0 <= end <= b.size

  spec change = Change {
    from: a[i - 1].time,
    to: a[i].time,
    amount: a[i].log_price - a[i - 1].log_price,
  }

  claim row_sum(a, i, b, end, shift)
    == changes_in(b[..end]).sum(other => overlap_product(change, other, shift))
  claim if change.amount == 0 { row_sum(a, i, b, end, shift) == 0 }

  if end > 1 { repeats_add_nothing_to_row(a, i, b, end - 1, shift) }
}

proof fn repeats_add_nothing(a: [Tick], end: Int, b: [Tick], shift: Int) {
  require 0 <= end <= a.size
  claim pair_sum(a, end, b, shift) == overlap_sum(changes_in(a[..end]), changes_in(b), shift)

  if end > 1 {
    repeats_add_nothing(a, end - 1, b, shift)
    repeats_add_nothing_to_row(a, end - 1, b, b.size, shift)
  }
}
