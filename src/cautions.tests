import ./lead { Grid }
import ./samples { series_of, simulated_feeds }

fn cautions_for(
  a: Series,
  b: Series,
  grid: Grid = Grid { step: 1000, each_way: 8 },
) -> List<Caution> {
  curve = lead.scan([a], [b], grid)
  about_scan([a], [b], curve, lead.decide(curve, 0, grid.step))
}

test "a real lead needs no caution" {
  (a, b) = simulated_feeds(each(0..3), 10_000, each(0.8, -0.8), 5000)
  expect cautions_for(a, b) == []
  expect cautions_for(b, a) == []
}

test "unrelated markets never get a lead without a caution" {
  (a, b) = simulated_feeds(each(0..30), 2000, 0.0, 0)
  curve = lead.scan([a], [b], Grid { step: 1000, each_way: 8 })
  found = lead.decide(curve, 0, 1000)
  expect found.verdict is :unresolved(_) or about_scan([a], [b], curve, found).has(:could_be_chance)
}

test "a lead beyond the grid is flagged" {
  (a, b) = simulated_feeds(1, 10_000, 0.8, each(-12_000, 12_000))
  expect cautions_for(a, b) == [:peak_at_edge]
}

test "steps finer than the quotes can tell apart are flagged" {
  wide = series_of([(0, 0), (100, 5)])
  expect cautions_for(wide, wide, Grid { step: 1, each_way: 2 }) == [:flat_peak]
}

test "a feed that stops early is flagged" {
  (a, b) = simulated_feeds(1, 10_000, 0.8, 5000)
  expect cautions_for(a, copy b[..b.size * 8 / 10]) == [:uneven_coverage]
  expect cautions_for(a, []) == [:uneven_coverage]
}

test "coverage is uneven below 90%" {
  whole = series_of([(0, 0), (1000, 5)])
  for (start, end, is_uneven) in [(100, 1000, false), (101, 1000, true), (0, 899, true)] {
    shorter = series_of([(start, 0), (end, 5)])
    expect has_uneven_coverage([whole], [shorter]) == is_uneven
    expect has_uneven_coverage([shorter], [whole]) == is_uneven
  }
}

// A rises now and then, and B follows in two halves, 5 microseconds later.
fn echoed_rises(count: Int) -> (Series, Series) {
  var a = List<(Int, Int)>(), b = List<(Int, Int)>()
  for i in 0..count {
    (time, price) = (i * 100_000, 2 * i)
    a.extend([(time, price), (time + 1000, price + 2)])
    b.extend([(time + 5000, price), (time + 5500, price + 1), (time + 6000, price + 2)])
  }

  (series_of(a), series_of(b))
}

// With 16 other shifts, n equal rises are significant at 5% once n passes 2 ln(32 / 0.05), or 12.9.
test "twelve echoed rises could be chance, and thirteen couldn't, whichever feed is first" {
  count = each(12, 13)
  (a, b) = echoed_rises(count)
  expect cautions_for(a, b).has(:could_be_chance) == (count == 12)
  expect cautions_for(b, a).has(:could_be_chance) == (count == 12)
}

test "chance is judged on all the stretches together" {
  count = each(12, 13)
  (a_early, b_early) = echoed_rises(6)
  (a_late, b_late) = echoed_rises(count - 6)
  (a, b) = each(([a_early, a_late], [b_early, b_late]), ([b_early, b_late], [a_early, a_late]))
  curve = lead.scan(a, b, Grid { step: 1000, each_way: 8 })
  expect about_scan(a, b, curve, lead.decide(curve, 0, 1000)).has(:could_be_chance) == (count == 12)
}
