// Sessions and halts: which are refused or skipped, and how the rest are compared.
import server/scenarios
import ../analysis {
  Consistency, Market, ShiftRange, market_with, overall_of, second, session_from,
}
import ../calendar { Period }
import ../cleaning { Quote }
import ../main {
  at_ms, coarse_rise, compare, compare_rows, fine_rise, open, periods_csv, quote_rows, refusal,
  saved_report, with_tool,
}

test "sessions that overlap by a nanosecond are refused, in either order" with scenarios {
  (early, late) = ("{open},{at_ms(50) + 1}\n", "{at_ms(50)},{at_ms(100)}\n")
  rows = each(late + early, early + late)
  with_tool(() => {
    scenarios.write_file("day.csv", "start,end\n{rows}")
    expect compare("early.csv late.csv") == refusal(
      "day.csv: the sessions that start at 2027-01-04T14:30:00Z and 2027-01-04T14:30:00.05Z overlap"
    )
  })
}

test "a jump across a halt changes nothing" {
  var market = market_with([5000])
  market.halts = [Period { start: 5_000_000, end: 5_000_001 }]
  before = overall_of(market.analyze())
  for edit quote in market.b {
    if quote.time > 5_000_000 {
      quote = Quote { ..quote, bid: quote.bid * 2.0, ask: quote.ask * 2.0 }
    }
  }

  after = overall_of(market.analyze())
  expect (after.b.realized / before.b.realized - 1.0).abs() < 1e-6
  expect (after.correlation(after.lead.peak) - before.correlation(before.lead.peak)).abs() < 1e-6
  expect overall_of(Market { ..market, halts: [] }.analyze()).b.realized
    > 1000.0 * before.b.realized
}

test "a session in which a feed only repeats its mid is skipped" with scenarios {
  a = coarse_rise.rows() + quote_rows([(10, 10_100), (14, 10_100), (19, 10_100)], 25)
  b = fine_rise.rows() + quote_rows([(10, 5050), (12, 5060), (19, 5060)], 1)
  with_tool(() => {
    expect compare_rows(a, b, sessions: periods_csv([(0, 10), (10, 20)]))
      == saved_report("only_repeats.txt")
  })
}

test "a session in which one feed is silent stays out of the overall figures" {
  var market = market_with([5000, 5000])
  market.b.retain(quote => quote.time < second)
  analysis = market.analyze()
  expect analysis.sessions[1].estimate is none
  expect analysis.overall == analysis.sessions[0].estimate
  expect analysis.consistency().sessions() == 1
  expect analysis.cautions == [:sessions_skipped]
}

test "with no quotes there's no estimate" {
  analysis = Market { sessions: [session_from(0, 1)] }.analyze()
  expect analysis.overall is none
  expect analysis.consistency()
    == Consistency { a_leads: 0, b_leads: 0, unresolved: 0, best_shifts: none }
}

test "sessions that disagree are counted" {
  expect market_with([5000, -4000, 1000, 6000]).analyze().consistency() == Consistency {
    a_leads: 2,
    b_leads: 1,
    unresolved: 1,
    best_shifts: ShiftRange { lowest: -4000, median: 3000, highest: 6000 },
  }
}
