// Sessions that have their own clock uncertainty, and what that does to the overall lead.
import server/scenarios { CommandResult }
import ../analysis {
  Analysis, Consistency, Market, Showing, UncertainSteps, market_with, overall_of, second,
  two_sessions, under,
}
import ../cautions { Caution }
import ../estimates { Estimate }
import ../lead { Lead }
import ../main {
  at_ms, compare_rows, early_rise, late_rise, lead_line, quote_rows, refusal, saved_report,
  sessions_csv, with_tool,
}

// One session's bids, a millisecond apart, in cents from $100.
type Bids = [Int; 24]

// B shows the same bids as A, `delay` milliseconds later. Days are 100 ms apart.
data Day { number: Int, bids: Bids, delay: Int }

fn day_rows(day: Day, delay: Int) -> Text {
  first = 100 * day.number + 10 + delay
  quote_rows(List.filled_by(day.bids.size, i => (first + i, 10_000 + day.bids[i])), 2)
}

// Each session is a day's number, and the rest of its row.
fn compare_days(
  days: [Day],
  sessions: [(Int, Str)],
  options: Str = "--clock-uncertainty 500us",
  column: Str = "clock_uncertainty",
) -> CommandResult {
  a = days.map(day => day_rows(day, 0)).join("")
  b = days.map(day => day_rows(day, day.delay)).join("")
  listed = sessions.map(((day, rest)) => (100 * day, 100 * day + 50, rest))
  compare_rows(a, b, options, sessions_csv(listed, column), shifts: 6)
}

const wide_swings: Bids = [
  -9, -27, -18, -36, -18, 0, 18, 36, 27, 9, 27, 9, 27, 45, 27, 45, 54, 45, 27, 36, 18, 0, -18, -36,
]

const small_swings: Bids = [
  -6, -12, -18, -15, -18, -15, -12, -15, -21, -24, -18, -12, -9, -3, 0, -6, -12, -9, -3, 0, 6, 12,
  9, 6,
]

fn two_days(first_delay: Int) -> List<Day> {
  [
    Day { number: 0, bids: wide_swings, delay: first_delay },
    Day { number: 1, bids: small_swings, delay: 2 },
  ]
}

test "a session's own uncertainty can leave its lead unresolved" with scenarios {
  with_tool(() => {
    expect compare_days(two_days(5), [(0, ""), (1, "3ms")]) == saved_report("own_larger.txt")
  })
}

test "a session's own uncertainty can be zero, and resolve its lead" with scenarios {
  first_bids: Bids = [
    -9, -18, -9, 9, -9, -27, -9, 0, -9, -18, 0, 18, 36, 27, 18, 9, 27, 9, -9, -18, -36, -27, -45,
    -36,
  ]
  second_bids: Bids = [
    -3, 0, -6, 0, 6, 3, -3, -9, -15, -9, -6, -12, -15, -12, -9, -12, -18, -15, -18, -24, -21, -18,
    -21, -24,
  ]
  days = [
    Day { number: 0, bids: first_bids, delay: -4 },
    Day { number: 1, bids: second_bids, delay: -1 },
  ]
  with_tool(() => {
    expect compare_days(days, [(0, ""), (1, "0ns")], "--clock-uncertainty 2000us")
      == saved_report("own_zero.txt")
  })
}

test "a session's own uncertainty is rounded up, and stays with it in any order" with scenarios {
  first_bids: Bids = [
    3, 6, 0, 6, 3, -3, -6, -12, -9, -3, -6, 0, -6, -9, -15, -18, -12, -9, -12, -6, -9, -15, -18,
    -12,
  ]
  second_bids: Bids = [
    -6, 0, 3, -3, -9, -12, -6, -3, 0, -6, -3, 3, 0, 6, 0, -3, 0, -6, 0, 3, -3, 0, 6, 9,
  ]
  third_bids: Bids = [
    12, 0, 24, 0, -24, -48, -36, -60, -72, -96, -120, -96, -72, -96, -108, -132, -108, -132, -156,
    -168, -192, -168, -192, -204,
  ]
  days = [
    Day { number: 0, bids: first_bids, delay: 2 },
    Day { number: 1, bids: second_bids, delay: 2 },
    Day { number: 2, bids: third_bids, delay: 5 },
  ]
  cells: [Str] = ["1ms", " 1.0000001ms ", " "]
  order = each([0, 1, 2], [0, 2, 1], [1, 0, 2], [1, 2, 0], [2, 0, 1], [2, 1, 0])
  with_tool(() => {
    expect compare_days(days, order.map(day => (day, cells[day])), column: "Clock_Uncertainty")
      == saved_report("own_unsorted.txt")
  })
}

test "a skipped session's own uncertainty brings in the column, but isn't shown there"
    with scenarios {
  last_bids: Bids = [
    -3, 0, 6, 3, 0, -6, -12, -15, -18, -21, -15, -21, -15, -9, -3, 3, 9, 6, 12, 6, 12, 9, 3, 6,
  ]
  days = [
    Day { number: 0, bids: wide_swings, delay: 4 },
    Day { number: 2, bids: last_bids, delay: -2 },
  ]
  with_tool(() => {
    for own in ["250us", "1h"] {
      expect compare_days(days, [(0, ""), (1, own), (2, "")]) == saved_report("own_skipped.txt")
    }
  })
}

test "a column of empty cells changes nothing, and nor does one among the halts" with scenarios {
  with_tool(() => {
    scenarios.write_file(
      "halts.csv",
      "start,end,clock_uncertainty\n{at_ms(45)},{at_ms(48)},unknown\n",
    )
    expect compare_days(
      two_days(4),
      [(0, ""), (1, "")],
      "--halts halts.csv --clock-uncertainty 500us",
    ) == saved_report("own_all_empty.txt")
  })
}

test "a mistake in the column is refused with its file and line, and the option is still needed"
    with scenarios {
  days = two_days(4)
  with_tool(() => {
    expect compare_days(days, [(0, "1ms"), (1, "soon")]) == refusal(
      "sessions.csv: line 3: a clock uncertainty has to be a length of time, such as 50us, or empty"
    )
    expect compare_days(days, [(0, "-1ms"), (1, "")])
      == refusal("sessions.csv: line 2: a clock uncertainty can't be negative")
    expect compare_days(
      days,
      [(0, "1ms,1ms"), (1, ",")],
      column: "clock_uncertainty,clock_uncertainty",
    )
      == refusal(
        "sessions.csv: line 1: the header has more than one column named clock_uncertainty"
      )
    expect compare_days(days, [(0, "1ms"), (1, "1ms")], "")
      == refusal("--clock-uncertainty is needed (see --help)")
  })
}

test "JSON gains a field for just the sessions that have a value, skipped or not" with scenarios {
  options = "--clock-uncertainty 500us --json"
  with_tool(() => {
    empty = [(0, ""), (1, ""), (2, "")]
    without = compare_days(two_days(4), empty, options, column: "notes").stdout
    expect compare_days(two_days(4), empty, options).stdout == without

    given = compare_days(two_days(4), [(2, "1h"), (1, ""), (0, "0")], options).stdout
    expect given
      == without
        .replace(`14:30:00.05Z"`, `14:30:00.05Z","clock_uncertainty_ns":0`)
        .replace(`14:30:00.25Z"`, `14:30:00.25Z","clock_uncertainty_ns":3600000000000`)
    expect given.count("clock_uncertainty_ns") == 3
  })
}

fn Market.with_own(self, uncertainties: [Int?]) -> Market {
  var market = copy self
  for i, own in uncertainties { market.sessions[i].clock_uncertainty = own }
  market
}

fn Analysis.verdicts(self) -> List<lead.Verdict?> {
  @sessions.map(session => session.estimate?.lead.verdict)
}

test "a session goes by its own clock uncertainty, larger or smaller, and the counts follow" {
  market = market_with([5000, 5000, 5000, -2000, -2000])
  analysis = market.with_own([4000, 4001, 5001, none, 0]).analyze()
  expect analysis.verdicts() == [
    :a_leads,
    :unresolved(:within_a_step),
    :unresolved(:within_uncertainty),
    :unresolved(:within_a_step),
    :b_leads,
  ]

  expect analysis.consistency()
    == Consistency { ..market.analyze().consistency(), a_leads: 1, b_leads: 1, unresolved: 3 }
}

fn in_nanoseconds(steps: [UncertainSteps?]) -> List<Int?> {
  steps.map(given => given.map(count => count * 1000))
}

fn without_verdict(estimate: Estimate?) -> Estimate? {
  found = try estimate
  Estimate { ..found, lead: Lead { ..found.lead, verdict: :a_leads } }
}

test "a session's own uncertainty does for it what the option would, and changes no figure" (
  steps: List<(Showing, Showing)>,
  own: [UncertainSteps?; 2],
  option: UncertainSteps,
) {
  plain = two_sessions(steps)
  analysis = two_sessions(steps).with_own(in_nanoseconds(own)).analyze(under(option * 1000))
  for i, session in analysis.sessions {
    expect session.estimate
      == plain.analyze(under((own[i] else option) * 1000)).sessions[i].estimate
  }

  before = plain.analyze(under(option * 1000))
  expect analysis.a == before.a and analysis.b == before.b
  expect without_verdict(analysis.overall) == without_verdict(before.overall)
  expect analysis.consistency().best_shifts == before.consistency().best_shifts
}

test "clocks that differ by less than the sessions' own uncertainty give no overall lead"
    with scenarios {
  with_tool(() => {
    expect lead_line(compare_days(two_days(2), [(0, "3ms"), (1, "3ms")]))
      == "Likely lead: unresolved, because the best shift is smaller than the clock uncertainty."
  })
}

test "the overall lead has to clear every session's uncertainty, or it could be their clocks" {
  market = market_with([5000, 5000])
  other: Int? = each(none, 0)
  cases: List<(Int, lead.Verdict, List<Caution>)> = [
    (4000, :a_leads, []),
    (4001, :unresolved(:within_a_step), [:step_too_coarse]),
    (5001, :unresolved(:within_uncertainty), []),
    (Int.max_value(), :unresolved(:within_uncertainty), []),
  ]
  for (own, verdict, doubts) in cases {
    for analysis in [
      market.with_own([own, other]).analyze(),
      market.with_own([other, own]).analyze(),
    ] {
      expect overall_of(analysis).lead.verdict == verdict and analysis.cautions == doubts
    }
  }
}

test "a skipped session's uncertainty has no effect on the overall lead" {
  var market = market_with([5000, 5000]).with_own([none, second])
  market.b.retain(quote => quote.time < second)
  expect overall_of(market.analyze()).lead.verdict == :a_leads
}

test "the overall lead, its reason and the cautions are what the worst clocks alone would give" (
  steps: List<(Showing, Showing)>,
  own: [UncertainSteps?; 2],
  option: UncertainSteps,
) {
  analysis = two_sessions(steps).with_own(in_nanoseconds(own)).analyze(under(option * 1000))
  var worst: Int = option
  for i, session in analysis.sessions {
    if session.estimate is not none { worst = max(worst, own[i] else option) }
  }

  plain = two_sessions(steps).analyze(under(worst * 1000))
  expect analysis.overall == plain.overall and analysis.cautions == plain.cautions
}

test "no finer step is advised for a lead that's under the sessions' own uncertainty"
    with scenarios {
  (a, b) = (early_rise.rows() + early_rise.rows(100), late_rise.rows() + late_rise.rows(100))
  sessions = sessions_csv([(0, 100, "10ms"), (100, 200, "10ms")])
  with_tool(() => {
    expect compare_rows(a, b, "--clock-uncertainty 2500us", sessions)
      == saved_report("own_over_option.txt")
  })
}

test "a finer step is advised only if the lead reaches every session's uncertainty" {
  own = [each(0, 2000, 2001), each(0, 2000, 2001)]
  analysis = market_with([2000, 2000]).with_own([own[0], own[1]]).analyze()
  expect analysis.cautions.has(:step_too_coarse) == own.all(given => given <= 2000)
}
