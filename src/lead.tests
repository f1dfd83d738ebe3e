import ./samples { series_of, simulated_feeds }

// The covariances are for shifts of -20, -10, 0, 10 and 20.
fn decide_on(covariances: [Int], uncertainty: Int) -> (Int, Verdict) {
  curve = List.filled_by(5, i => Point { shift: (i - 2) * 10, covariance: covariances[i] })
  lead = decide(curve, Conditions { uncertainty, step: 10 })
  (lead.peak.shift, lead.verdict)
}

test "a lead is resolved from the clock uncertainty plus a step up" {
  expect decide_on([1, 2, 3, 4, 9], each(0, 9, 10)) == (20, :a_leads)
  expect decide_on([9, 1, 3, 2, 4], each(0, 9, 10)) == (-20, :b_leads)
  expect decide_on([1, 2, 3, 4, 9], each(11, 20)) == (20, :unresolved(:within_a_step))
  expect decide_on([9, 1, 3, 2, 4], each(11, 20)) == (-20, :unresolved(:within_a_step))
}

test "a lead of one step is resolved only by perfect clocks" {
  expect decide_on([1, 2, 3, 9, 4], 0) == (10, :a_leads)
  expect decide_on([1, 9, 3, 2, 4], 0) == (-10, :b_leads)
  expect decide_on([1, 2, 3, 9, 4], each(1, 9, 10)) == (10, :unresolved(:within_a_step))
  expect decide_on([1, 9, 3, 2, 4], each(1, 9, 10)) == (-10, :unresolved(:within_a_step))
  expect decide_on([1, 2, 3, 9, 4], 11) == (10, :unresolved(:within_uncertainty))
  expect decide_on([1, 9, 3, 2, 4], 11) == (-10, :unresolved(:within_uncertainty))
}

test "the uncertainty plus a step may be more than an Int holds" {
  most = Int.max_value()
  curve = [Point { shift: each(most, -most), covariance: 1 }]
  conditions = Conditions { uncertainty: each(1, most), step: most }
  expect decide(curve, conditions).verdict == :unresolved(:within_a_step)
}

test "perfect clocks don't turn a zero shift into a lead" {
  expect decide_on([1, 2, 9, 2, 1], 0) == (0, :unresolved(:no_shift))
  expect decide_on([0, 0, 0, 0, 0], 0) == (0, :unresolved(:no_covariance))
}

test "a tie never strengthens a lead" {
  expect decide_on([1, 2, 3, 9, 9], 15) == (10, :unresolved(:within_uncertainty))
  expect decide_on([9, 9, 3, 2, 1], 5) == (-10, :unresolved(:within_a_step))
  expect decide_on([9, 9, 3, 2, 1], 0) == (-10, :b_leads)
  expect decide_on([1, 2, 9, 9, 9], 0) == (0, :unresolved(:no_shift))
  expect decide_on([-9, 2, 3, 9, 1], each(0, 5)) == (10, :unresolved(:tied))
}

test "a planted lead is found, whichever feed is first and whatever the correlation's sign" {
  delay = each(-7000, 0, 3000)
  (a, b) = simulated_feeds(1, 30_000, each(0.8, -0.8), delay)
  grid = Grid { step: 1000, each_way: 10 }
  conditions = Conditions { uncertainty: 0, step: grid.step }
  expect decide(scan([a], [b], grid), conditions).peak.shift == delay
  expect decide(scan([b], [a], grid), conditions).peak.shift == -delay
}

test "no shift pairs a change with one in another stretch" {
  a: List<Series> = [series_of([(0, 0), (10, 5)]), []]
  b: List<Series> = [[], series_of([(20, 0), (30, 5)])]
  expect scan(a, b, Grid { step: 10, each_way: 3 }).all(point => point.covariance == 0)
}

test "the grid is even about zero, out to the widest shift" {
  expect Grid { step: 5, each_way: 2 }.shifts() == [-10, -5, 0, 5, 10]
  expect Grid { step: 5, each_way: 0 }.shifts() == [0]
  expect Grid { step: Int.max_value(), each_way: 1 }.shifts()[0] == -Int.max_value()
  expect not fits_in_shift(Int.max_value(), 2)
}
