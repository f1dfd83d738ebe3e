import ./lead { Conditions, Grid }
import ./samples { series_of, simulated_feeds, jittery_walk }

const usual_grid = Grid { step: 1000, each_way: 8 }

// The clocks are perfect.
fn estimate_of(a: [Series], b: [Series], grid: Grid = usual_grid) -> Estimate {
  curve = lead.scan(a, b, grid)
  Estimate {
    a: volatility.estimate(a, none),
    b: volatility.estimate(b, none),
    lead: lead.decide(curve, Conditions { uncertainty: 0, step: grid.step }),
    curve,
  }
}

// The cautions on one session with no repeats or outages.
fn cautions_for(a: Series, b: Series, grid: Grid = usual_grid) -> List<Caution> {
  (overall, pooled_a, pooled_b) =
    (estimate_of([a], [b], grid), PooledFeed { series: [a] }, PooledFeed { series: [b] })
  about(Findings {
    overall,
    a: pooled_a,
    b: pooled_b,
    chosen_scale: none,
    skipped_sessions: 0,
    open_time: 1,
    outage_time: 0,
  })
}

test "a real lead needs no caution" {
  (a, b) = simulated_feeds(each(0..3), 10_000, each(0.8, -0.8), 5000)
  expect cautions_for(a, b) == []
  expect cautions_for(b, a) == []
}

test "unrelated markets never get a lead without a caution" {
  (a, b) = simulated_feeds(each(0..30), 2000, 0.0, 0)
  expect estimate_of([a], [b]).lead.verdict is :unresolved(_)
    or cautions_for(a, b).has(:could_be_chance)
}

test "a lead beyond the grid is flagged" {
  (a, b) = simulated_feeds(1, 10_000, 0.8, each(-12_000, 12_000))
  expect cautions_for(a, b) == [:peak_at_edge]
}

test "steps finer than the quotes can tell apart are flagged" {
  wide = series_of([(0, 0), (100, 5)])
  expect cautions_for(wide, wide, Grid { step: 1, each_way: 2 }) == [:flat_peak]
}

test "a feed that stops early is flagged" {
  (a, b) = simulated_feeds(1, 10_000, 0.8, 5000)
  expect cautions_for(a, copy b[..b.size * 8 / 10]) == [:uneven_coverage]
  expect cautions_for(a, []) == [:uneven_coverage]
}

test "coverage is uneven below 90%" {
  whole = series_of([(0, 0), (1000, 5)])
  for (start, end, is_uneven) in [(100, 1000, false), (101, 1000, true), (0, 899, true)] {
    shorter = series_of([(start, 0), (end, 5)])
    expect has_uneven_coverage([whole], [shorter]) == is_uneven
    expect has_uneven_coverage([shorter], [whole]) == is_uneven
  }
}

// A rises now and then, and B follows in two halves, 5 microseconds later.
fn echoed_rises(count: Int) -> (Series, Series) {
  var a = List<(Int, Int)>(), b = List<(Int, Int)>()
  for i in 0..count {
    (time, price) = (i * 100_000, 2 * i)
    a.extend([(time, price), (time + 1000, price + 2)])
    b.extend([(time + 5000, price), (time + 5500, price + 1), (time + 6000, price + 2)])
  }

  (series_of(a), series_of(b))
}

// With 16 other shifts, n equal rises are significant at 5% once n passes 2 ln(32 / 0.05), or 12.9.
test "twelve echoed rises could be chance, and thirteen couldn't, whichever feed is first" {
  count = each(12, 13)
  (a, b) = echoed_rises(count)
  expect cautions_for(a, b).has(:could_be_chance) == (count == 12)
  expect cautions_for(b, a).has(:could_be_chance) == (count == 12)
}

test "chance is judged on all the stretches together" {
  count = each(12, 13)
  (a_early, b_early) = echoed_rises(6)
  (a_late, b_late) = echoed_rises(count - 6)
  (a, b) = each(([a_early, a_late], [b_early, b_late]), ([b_early, b_late], [a_early, a_late]))
  expect lead_could_be_chance(estimate_of(a, b), a, b) == (count == 12)
}

fn is_scale_flagged(all_series: [Series]) -> Bool {
  depends_on_slow_scale(all_series, volatility.estimate(all_series, none))
}

test "slow scales are compared from 10,000 changes up, in all the stretches together" {
  rest = each(3999, 4000)
  stretches = [6000, rest].map(changes => jittery_walk(1, changes, 5e-4, lingering: 0.5))
  expect is_scale_flagged(stretches) == (rest == 4000)
}

test "jitter that doesn't linger needs no longer slow scale" {
  expect not is_scale_flagged([jittery_walk(each(0..3), 50_000, each(0.0, 3e-4))])
}

test "the volatilities have to differ by over a tenth of the reported one, either way" {
  walk = jittery_walk(1, 10_000)
  longer = volatility.estimate([walk], 40)
  two_scale = longer.two_scale else panic("the walk is long enough")
  for (ratio, is_due) in [(0.899, true), (0.901, false), (1.099, false), (1.101, true)] {
    variance = two_scale.variance / (ratio * ratio)
    reported = Variance {
      ..longer,
      two_scale: volatility.TwoScale { ..two_scale, slow_scale: 10, variance },
    }

    expect depends_on_slow_scale([walk], reported) == is_due
  }
}

// Returns enough stretches with these prices to make 10,000 changes.
fn copies_of(prices: [Int]) -> List<Series> {
  List.filled(
    10_000 / (prices.size - 1),
    series_of(List.filled_by(prices.size, i => (i, prices[i]))),
  )
}

test "a two-scale volatility that's missing counts as zero, on either scale" {
  missing_on_both = copies_of([0, 1])
  missing_on_longer = copies_of([0, 1, 2])
  missing_on_default = copies_of([0, 3, 1, 4, 2, 5, 3, 6, 4, 7, 5])
  expect volatility.estimate(missing_on_default, none).without_jitter() is none
  expect not is_scale_flagged(missing_on_both)
  expect is_scale_flagged(missing_on_longer) and is_scale_flagged(missing_on_default)
}
