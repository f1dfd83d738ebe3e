// No shift is the best if the opposite one fits as well, or if the covariance is zero throughout.
import server/scenarios
import ../analysis { Consistency, one_session, overall_of, quotes_showing, under }
import ../cleaning { Quote }
import ../main { OneMove, compare_rows, quote_rows, saved_report, with_tool }

test "shifts that fit equally well in both directions leave the lead unresolved" with scenarios {
  a = OneMove { at: 11, from: 10_000, to: 10_050 }.rows()
  b = quote_rows([(5, 5000), (7, 5000), (8, 5025), (13, 5025), (14, 5000), (20, 5000)], 2)
  with_tool(() => {
    expect compare_rows(a, b, shifts: 3) == saved_report("tied.txt")
  })
}

test "a shift that ties with its opposite is unresolved, and negative whichever feed is first" {
  one_rise = quotes_showing([:sound(1), :sound(1), :sound(2), :sound(2)])
  rise_and_fall = quotes_showing([:sound(1), :sound(2), :sound(2), :sound(1)])
  (a, b) = each((one_rise, rise_and_fall), (rise_and_fall, one_rise))
  found = overall_of(one_session(a, b).analyze(under(0)))
  expect found.lead.verdict == :unresolved(:tied) and found.lead.peak.shift == -1000
}

test "a session whose best shift ties with its opposite puts neither feed ahead in the median" {
  market = one_session(
    quotes_showing([:sound(1), :sound(1), :sound(2), :sound(2)]),
    quotes_showing([:sound(1), :sound(2), :sound(2), :sound(1)]),
  )
  expect market.analyze().consistency()
    == Consistency { a_leads: 0, b_leads: 0, unresolved: 1, best_shifts: none }
}

test "changes that no shift brings together leave the lead unresolved" with scenarios {
  a = quote_rows([(5, 10_000), (6, 10_050), (40, 10_050)], 2)
  b = quote_rows([(5, 5000), (39, 5000), (40, 5025)], 2)
  with_tool(() => {
    expect compare_rows(a, b) == saved_report("no_covariance.txt")
  })
}

test "a session whose changes never overlap is unresolved, and has no best shift" {
  early = quotes_showing([:sound(1), :sound(2)])
  late = early.map(quote => Quote { ..quote, time: quote.time + 1_000_000 })
  analysis = one_session(early, late).analyze()
  expect overall_of(analysis).lead.verdict == :unresolved(:no_covariance)
  expect analysis.consistency()
    == Consistency { a_leads: 0, b_leads: 0, unresolved: 1, best_shifts: none }
}
