// Outages: what --max-gap leaves out, and how it's reported.
import json
import server/scenarios { CommandResult }
import ../analysis {
  Activity, Market, Settings, Showing, Step, market_showing, market_with, overall_of,
  quotes_showing, second, session_from, usual,
}
import ../calendar { Period }
import ../cleaning { Quote }
import ../lead
import ../main { at_ms, compare_rows, periods_csv, quote_rows, refusal, saved_report, with_tool }

// B's bid every 2 ms, in cents from $100. A shows each one 2 ms earlier.
const drift = [
  -3, -6, -9, -27, -15, -33, -45, -51, -51, -69, -54, -60, -75, -81, -69, -72, -84, -72, -78, -66,
  -72, -78, -63, -66, -54, -57, -66, -60, -60, -39, -39, -51, -45, -54, -60, -45, -48, -54, -48,
  -63, -81, -84, -90, -90, -93, -87, -99, -102, -90, -90, -81, -96, -93, -93, -117, -114, -123,
  -129, -123, -117, -132, -123, -123, -141, -135, -132, -111, -117, -132, -135,
]

// Each span is the time of its first quote and of its last, in milliseconds.
fn drift_rows(spans: [(Int, Int)], steps_ahead: Int) -> Text {
  var quotes = List<(Int, Int)>()
  for (first, last) in spans {
    for ms in first..=last by 2 { quotes.push((ms, 10_000 + drift[ms / 2 + steps_ahead])) }
  }

  quote_rows(quotes, 2)
}

fn a_rows(spans: [(Int, Int)]) -> Text { drift_rows(spans, 1) }

fn b_rows(spans: [(Int, Int)]) -> Text { drift_rows(spans, 0) }

fn with_gap(time: Str) -> Text { "--clock-uncertainty 500us --max-gap {time}" }

test "a silence that's longer than --max-gap is left out, and one of exactly that isn't"
    with scenarios {
  (a, b) = (a_rows([(0, 58)]), b_rows([(0, 20), (40, 58)]))
  with_tool(() => {
    expect compare_rows(a, b, with_gap("10000us"), periods_csv([(0, 60)]))
      == saved_report("one_outage.txt")
    expect compare_rows(a, b, with_gap("20000us"), periods_csv([(0, 60)]))
      == saved_report("exactly_max_gap.txt")
  })
}

test "a repeat ends a silence, and a quote that's dropped doesn't" with scenarios {
  b = b_rows([(0, 10)])
    + quote_rows([(16, 9967), (22, 9967)], 2)
    + b_rows([(26, 34)])
    + "{at_ms(38)},100.10,100.00\n{at_ms(42)},0.00,100.00\n"
    + quote_rows([(46, 9928)], 2)
    + b_rows([(48, 58)])
  with_tool(() => {
    expect compare_rows(a_rows([(0, 58)]), b, with_gap("10000us"), periods_csv([(0, 60)]))
      == saved_report("unsound_quotes_outage.txt")
  })
}

test "outages that overlap or touch are listed separately, and their time is taken once"
    with scenarios {
  (a, b) = (a_rows([(0, 16), (32, 98)]), b_rows([(0, 22), (40, 40), (54, 98)]))
  with_tool(() => {
    expect compare_rows(a, b, with_gap("10000us")) == saved_report("overlapping_outages.txt")
  })
}

test "a halt is no outage, and a tenth of the open time gets no caution" with scenarios {
  (a, b) = (a_rows([(0, 56), (70, 70), (84, 134)]), b_rows([(6, 56), (84, 138)]))
  with_tool(() => {
    scenarios.write_file("halts.csv", periods_csv([(60, 80)]))
    expect compare_rows(a, b, "--halts halts.csv {with_gap("5000us")}", periods_csv([(0, 140)]))
      == saved_report("outages_and_halt.txt")
  })
}

test "a session that's skipped still has its outage and its open time" with scenarios {
  (a, b) = (a_rows([(0, 28), (100, 128)]), b_rows([(0, 28)]))
  with_tool(() => {
    expect compare_rows(a, b, with_gap("10000us"), periods_csv([(0, 30), (100, 130)]))
      == saved_report("silent_session.txt")
  })
}

test "with nothing left to estimate, the ten longest outages are still shown" with scenarios {
  a = quote_rows([(0, 9994), (4, 9973), (8, 9967), (14, 9949), (18, 9946), (21, 9937)], 2)
  b = quote_rows([(0, 9997), (4, 9991), (10, 9967), (13, 9961), (17, 9940), (21, 9934)], 2)
  with_tool(() => {
    expect compare_rows(a, b, with_gap("2000us"), periods_csv([(0, 25)])) == CommandResult {
      ..saved_report("all_outage.txt"),
      exit_code: 1,
      stderr: "leadlag: there's no session in which both feeds' prices change\n",
    }
  })
}

test "--max-gap drops any fraction of a nanosecond, and has to be at least one" with scenarios {
  (a, b) = (a_rows([(0, 4)]), b_rows([(0, 4)]))
  with_tool(() => {
    expect compare_rows(a, b, with_gap("1.9ns")).stdout.contains("Outages of over 1ns: 3 in A")
    for time in ["0s", "0.9ns", "-1ns"] {
      expect compare_rows(a, b, "--clock-uncertainty 500us --max-gap={time}")
        == refusal("--max-gap: has to be at least 1ns (see --help)")
    }
  })
}

test "JSON lists every outage, earliest first and then A's, with the time that they took"
    with scenarios {
  (a, b) = (a_rows([(0, 16), (32, 40), (54, 98)]), b_rows([(0, 12), (40, 40), (52, 98)]))
  with_tool(() => {
    document = json.parse(
      compare_rows(a, b, "--json {with_gap("10ms")}", periods_csv([(0, 100), (200, 205)])).stdout
    )
    expect document.at("max_gap_ns").int() == 10_000_000
    expect document.at("open_ns").int() == 105_000_000
    expect document.at("outage_ns").int() == 42_000_000
    expect document.at("sessions").item(0).at("outage_ns").int() == 42_000_000
    expect document.at("sessions").item(1).at("outage_ns").int() == 0
    expect document.at("a").at("tally").at("in_outage").int() == 6
    expect document.at("b").at("tally").at("in_outage").int() == 1
    expect document.at("cautions").json().ends_with(`"sessions_skipped","much_outage"]`)
    listed: List<Text> = [
      `{"feed":"b","start":"2027-01-04T14:30:00.012Z","end":"2027-01-04T14:30:00.04Z"}`,
      `{"feed":"a","start":"2027-01-04T14:30:00.016Z","end":"2027-01-04T14:30:00.032Z"}`,
      `{"feed":"a","start":"2027-01-04T14:30:00.04Z","end":"2027-01-04T14:30:00.054Z"}`,
      `{"feed":"b","start":"2027-01-04T14:30:00.04Z","end":"2027-01-04T14:30:00.052Z"}`,
    ]
    expect document.at("outages").json() == "[{listed.join(",")}]"
  })
}

test "JSON has the fields for outages exactly when --max-gap is given, even if there are none"
    with scenarios {
  (a, b) = (a_rows([(0, 98)]), b_rows([(0, 98)]))
  with_tool(() => {
    without = compare_rows(a, b, "--json --clock-uncertainty 500us").stdout
    var given = compare_rows(a, b, "--json {with_gap("2ms")}").stdout
    for field in [
      `"max_gap_ns":2000000,`,
      `"open_ns":100000000,`,
      `"outage_ns":0,`,
      `"outages":[],`,
      `"in_outage":0,`,
    ] {
      expect given.contains(field)
      given = given.replace(field, "")
    }

    expect given == without
  })
}

test "a jump across an outage in either feed changes nothing, on either scale" {
  var market = market_with([5000])
  market.sessions = [session_from(1_000_000, 11_000_000)]
  market.b.retain(quote => not (5_000_000 < quote.time < 5_500_000))
  settings = Settings { ..usual, max_gap: 100_000 }
  before = overall_of(market.analyze(settings))
  edit jumping = if each(true, false) { market.a } else { market.b }
  for edit quote in jumping {
    if quote.time > 5_250_000 {
      quote = Quote { ..quote, bid: quote.bid * 2.0, ask: quote.ask * 2.0 }
    }
  }

  after = overall_of(market.analyze(settings))
  expect after.correlation(after.lead.peak).is_near(before.correlation(before.lead.peak), 1e-6)
  expect (after.corrected_correlation(after.lead.peak) else 0.0).is_near(
    before.corrected_correlation(before.lead.peak) else 1.0,
    1e-6,
  )
}

test "no shift pairs changes from opposite sides of an outage" {
  a = quotes_showing([:sound(1), :sound(2), :nothing, :sound(2), :sound(2)])
  b = quotes_showing([:sound(1), :sound(1), :sound(1), :sound(1), :sound(2)])
  (max_gap, verdict) =
    each((2000, lead.Verdict.a_leads), (1999, lead.Verdict.unresolved(:no_covariance)))
  sessions = [session_from(0, 5000)]
  found = overall_of(Market { a, b, sessions }.analyze(Settings { ..usual, max_gap }))
  expect found.lead.verdict == verdict
}

test "outages give the figures that listing them as halts would" (
  steps: List<(Showing, Showing)>,
  gap: Step,
) {
  market = market_showing(steps)
  cut = market.analyze(Settings { ..usual, max_gap: gap })
  halts =
    cut.outages().map(listed => Period { start: listed.outage.start + 1, end: listed.outage.end })
  halted = Market { ..market, halts }.analyze()
  expect cut.overall == halted.overall
  expect cut.cautions.filter(caution => caution != :much_outage) == halted.cautions
}

test "outages are flagged, last of all, once they take over a tenth of the open time" {
  extra = each(0, 1)
  busy = Activity.moving(4).quotes(0)
  sessions = [session_from(0, 9900), session_from(second, second + 1100 + extra)]
  settings = Settings { ..usual, slow_scale: 3, max_gap: 1000 }
  cautions = Market { a: busy, b: busy, sessions }.analyze(settings).cautions
  expect cautions.has(:slow_scale_too_long)
  expect cautions.find(:much_outage) == if extra == 1 { cautions.size - 1 } else { none }
}
