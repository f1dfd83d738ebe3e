import ./lead { Grid }
import ./samples { series_of, simulated_feeds }

fn cautions_for(
  a: Series,
  b: Series,
  grid: Grid = Grid { step: 1000, each_way: 8 },
) -> List<Caution> {
  curve = lead.scan([a], [b], grid)
  about_scan([a], [b], curve, lead.decide(curve, 0))
}

test "a real lead needs no caution" {
  (a, b) = simulated_feeds(each(0..3), 10_000, each(0.8, -0.8), 5000)
  expect cautions_for(a, b) == []
  expect cautions_for(b, a) == []
}

test "unrelated markets never get a lead without a caution" {
  (a, b) = simulated_feeds(each(0..30), 2000, 0.0, 0)
  curve = lead.scan([a], [b], Grid { step: 1000, each_way: 8 })
  found = lead.decide(curve, 0)
  expect found.verdict is :unresolved(_) or about_scan([a], [b], curve, found).has(:could_be_chance)
}

test "a lead beyond the grid is flagged" {
  (a, b) = simulated_feeds(1, 10_000, 0.8, each(-12_000, 12_000))
  expect cautions_for(a, b) == [:peak_at_edge]
}

test "steps finer than the quotes can tell apart are flagged" {
  wide = series_of([(0, 0), (100, 5)])
  expect cautions_for(wide, wide, Grid { step: 1, each_way: 2 }) == [:flat_peak]
}

test "a feed that stops early is flagged" {
  (a, b) = simulated_feeds(1, 10_000, 0.8, 5000)
  expect cautions_for(a, copy b[..b.size * 8 / 10]) == [:uneven_coverage]
  expect cautions_for(a, []) == [:uneven_coverage]
}
