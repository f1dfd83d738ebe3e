// The figures for markets whose truth is known, and the caution on a correlation beyond 1.
import ../analysis { Market, market_with, one_session, overall_of, quotes_showing }

test "the planted lead, correlation and variance are found" {
  found = overall_of(market_with([5000, 5000, 5000]).analyze())
  expect found.lead.peak.shift == 5000 and found.lead.verdict == :a_leads
  expect (found.correlation(found.lead.peak) - 0.8).abs() < 0.04
  expect found.correlation(found.unshifted()) < 0.7
  expect (found.a.realized / 30_000e-8 - 1.0).abs() < 0.05
}

test "a correlation below -1 is flagged, and one of -1 isn't" {
  two_rises = quotes_showing([:sound(1), :sound(2), :sound(3)])
  one_rise = quotes_showing([:sound(1), :nothing, :sound(3)])
  one_fall = quotes_showing([:sound(3), :nothing, :sound(1)])
  market = one_session(two_rises, one_fall)
  expect market.analyze().cautions.has(:correlation_beyond_one)
  expect not Market { ..market, a: one_rise }.analyze().cautions.has(:correlation_beyond_one)
}
