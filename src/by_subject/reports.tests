// What the two reports hold, and the order of their cautions.
import json
import server/scenarios { CommandResult }
import ../analysis { one_session, quotes_of }
import ../cleaning { Quote }
import ../main {
  compare, compare_rows, open, periods_csv, quote_rows, saved_report, sessions_csv, with_tool,
}
import ../samples { jittery_walk }

// The figures were worked out separately, from the estimators' definitions.
const whole_report = """
  A is early.csv, and B is late.csv.

  Likely lead: A leads B by 30ns.
  Consistency: of 1 session, A leads in 1, B in 0, and the lead is unresolved in 0.
  Their best shifts run from 30ns to 30ns, with a median of 30ns.

  Caution: The best shift fits no better than chance would explain, compared with no shift.
  Caution: One feed covers much less time than the other, so the correlations are understated.
  Caution: A correlation is beyond 1 in size. There may be too few quotes to estimate it.

  Shifts of up to 50ns each way were tried, in steps of 10ns. A positive one has A first.
  The clock uncertainty is 5ns.

  Correlation        shift  plain  without jitter
  with no shift         0s  0.249           0.804
  at the best shift   30ns  1.000           3.235

  Volatility per session  realized  two-scale    jitter  changes  slow scale
  A                         5.840%     3.247%  1.21362%        8     2 ticks
  B                         5.840%     3.247%  1.21362%        8     2 ticks

  Session               leader  best shift  correlation  without jitter  two-scale A  two-scale B
  2027-01-04T14:30:00Z       A        30ns        1.000           3.235       3.247%       3.247%

  Quotes              A  B
  read                9  9
    outside sessions  0  0
    in a halt         0  0
    bad price         0  0
    crossed           0  0
    wide spread       0  0
    superseded        0  0
    spike             0  0
    unchanged         0  0
    used              9  9
  out of order        0  0

  """

test "the whole report" with scenarios {
  with_tool(() => {
    expect compare("early.csv late.csv") == CommandResult { stdout: whole_report }
  })
}

test "JSON names the leader, and has the report's cautions" with scenarios {
  with_tool(() => {
    document = json.parse(compare("early.csv late.csv", "--clock-uncertainty 5ns --json").stdout)
    expect document.at("overall").at("lead").text() == "a_leads"
    expect document.at("cautions").json()
      == `["could_be_chance","uneven_coverage","correlation_beyond_one"]`
  })
}

test "JSON has the verdict, the curve and every session" with scenarios {
  with_tool(() => {
    scenarios.write_file(
      "day.csv",
      "start,end\n{open + 1001},{open + 2000}\n{open},{open + 1001}\n",
    )
    document = json.parse(compare("late.csv early.csv", "--clock-uncertainty 31ns --json").stdout)
    overall = document.at("overall")
    expect overall.at("lead").text() == "unresolved"
    expect overall.at("unresolved_because").text() == "within_uncertainty"
    expect overall.at("best").at("shift_ns").int() == -30
    expect overall.at("best").at("plain").float().is_near(1.0, 1e-12)
    expect overall.at("curve").item(10).at("shift_ns").int() == 50
    expect document.at("consistency").at("unresolved").int() == 1
    expect document.at("sessions").item(1).json()
      == `{"start":"2027-01-04T14:30:00.000001001Z","end":"2027-01-04T14:30:00.000002Z"}`
  })
}

test "with nothing to estimate, it shows where the quotes went" with scenarios {
  with_tool(() => {
    scenarios.write_file("halts.csv", "start,end\n{open + 10},{open + 100}\n")
    result = compare("early.csv late.csv", "--clock-uncertainty 5ns --halts halts.csv")
    expect result.exit_code == 1
    expect result.stderr == "leadlag: there's no session in which both feeds' prices change\n"
    expect result.stdout.contains("  in a halt         8  7\n")
  })
}

test "JSON is printed even with nothing to estimate" with scenarios {
  a = quote_rows([0, 4, 8, 12, 16, 20].map(ms => (ms, 10_000)), 2)
  b = quote_rows([(0, 5000), (4, 5010), (20, 5020)], 2)
  options = "--max-gap 5000us --clock-uncertainty 500us --json"
  with_tool(() => {
    expect compare_rows(a, b, options, sessions_csv([(0, 24, "2ms")])) == CommandResult {
      ..saved_report("nothing_to_estimate.json"),
      exit_code: 1,
      stderr: "leadlag: there's no session in which both feeds' prices change\n",
    }
  })
}

test "the cautions are printed in their order" with scenarios {
  a = quote_rows([(5, 10_000), (10, 10_000), (11, 10_020), (12, 10_050), (20, 10_050)], 2)
  b = quote_rows([(13, 5000), (17, 5025), (20, 5025)], 2)
  options = "--slow-scale 3 --max-gap 8000us --clock-uncertainty 2500us"
  with_tool(() => {
    expect compare_rows(a, b, options, periods_csv([(5, 21), (100, 110)]), 6)
      == saved_report("seven_cautions.txt")
  })
}

test "the cautions on repeats and on a short slow scale come first, in that order" {
  early = quotes_of(jittery_walk(1, 12_000, 5e-4, lingering: 0.5), 0, 1.0)
  late = early.map(quote => Quote { ..quote, time: quote.time + 5000 })
  market = one_session(copy early[..10_500], late)
  expect market.analyze().cautions.first_items(3)
    == [:few_repeats, :slow_scale_too_short, :uneven_coverage]
}
