// These tests run the real main on a simulated machine.
import json
import server/scenarios { CommandResult, run_command }
import ./samples
import ./ticks

const open = 1_799_073_000_000_000_000  // 2027-01-04T14:30:00Z

// The quotes of a market that ticks every 10 ns, from `start`.
fn quotes_from(start: Int) -> Text {
  var text = "time,bid,ask\n"
  for i, bid in [100, 102, 101, 104, 106, 105, 108, 107, 110] {
    text.add("{start + 10 * i},{bid},{bid + 1}\n")
  }

  text
}

// The market in late.csv copies the one in early.csv, 30 ns later.
fn with_tool(scene: fn()) {
  early = quotes_from(open)
  late = quotes_from(open + 30)
  files: [(Str, [u8])] = [
    ("early.csv", early),
    ("late.csv", late),
    ("day.csv", "start,end\n2027-01-04T09:30:00-05:00,2027-01-04T16:00:00-05:00\n"),
  ]

  scenarios.run(main, autostart: false, files: files, scene)
}

fn compare(feeds: Str, options: Str = "--clock-uncertainty 5ns") -> CommandResult {
  run_command("{feeds} --sessions day.csv --step 10ns --shifts 5 {options}")
}

fn lead_line(result: CommandResult) -> Text { result.stdout.lines()[2] }

fn refusal(message: Str) -> CommandResult {
  CommandResult { exit_code: 2, stderr: "leadlag: {message}\n" }
}

// The figures were worked out separately, from the estimators' definitions.
const whole_report = """
  A is early.csv, and B is late.csv.

  Likely lead: A leads B by 30ns.
  Consistency: of 1 session, A leads in 1, B in 0, and the lead is unresolved in 0.
  Their best shifts run from 30ns to 30ns, with a median of 30ns.

  Caution: The best shift fits no better than chance would explain, compared with no shift.
  Caution: One feed covers much less time than the other, so the correlations are understated.
  Caution: A correlation is beyond 1 in size. There may be too few quotes to estimate it.

  Shifts of up to 50ns each way were tried, in steps of 10ns. A positive one has A first.
  The clock uncertainty is 5ns.

  Correlation        shift  plain  without jitter
  with no shift         0s  0.249           0.804
  at the best shift   30ns  1.000           3.235

  Volatility per session  realized  two-scale    jitter  changes  slow scale
  A                         5.840%     3.247%  1.21362%        8     2 ticks
  B                         5.840%     3.247%  1.21362%        8     2 ticks

  Session               leader  best shift  correlation  without jitter  two-scale A  two-scale B
  2027-01-04T14:30:00Z       A        30ns        1.000           3.235       3.247%       3.247%

  Quotes              A  B
  read                9  9
    outside sessions  0  0
    in a halt         0  0
    bad price         0  0
    crossed           0  0
    wide spread       0  0
    superseded        0  0
    spike             0  0
    unchanged         0  0
    used              9  9
  out of order        0  0

  """

test "the whole report" with scenarios {
  with_tool(() => {
    expect compare("early.csv late.csv") == CommandResult { stdout: whole_report }
  })
}

test "the market that moves first is named, down to the uncertainty plus a step" with scenarios {
  with_tool(() => {
    expect lead_line(compare("late.csv early.csv")) == "Likely lead: B leads A by 30ns."
    expect lead_line(compare("early.csv late.csv", "--clock-uncertainty 20ns"))
      == "Likely lead: A leads B by 30ns."
    for uncertain in ["20.1ns", "21ns", "30ns"] {
      expect lead_line(compare("early.csv late.csv", "--clock-uncertainty {uncertain}"))
        == "Likely lead: unresolved, because the best shift is within a step of the clock uncertainty."
    }

    expect lead_line(compare("early.csv late.csv", "--clock-uncertainty 31ns"))
      == "Likely lead: unresolved, because the best shift is smaller than the clock uncertainty."
    expect lead_line(compare("early.csv early.csv", "--clock-uncertainty 0"))
      == "Likely lead: unresolved, because the feeds fit best with no shift."
  })
}

test "a lead is unresolved if the uncertainty is larger by any part of a nanosecond"
    with scenarios {
  with_tool(() => {
    expect lead_line(compare("early.csv late.csv", "--clock-uncertainty 30.1ns"))
      == "Likely lead: unresolved, because the best shift is smaller than the clock uncertainty."
  })
}

test "with nothing to estimate, it shows where the quotes went" with scenarios {
  with_tool(() => {
    scenarios.write_file("halts.csv", "start,end\n{open + 10},{open + 100}\n")
    result = compare("early.csv late.csv", "--clock-uncertainty 5ns --halts halts.csv")
    expect result.exit_code == 1
    expect result.stderr == "leadlag: there's no session in which both feeds' prices change\n"
    expect result.stdout.contains("  in a halt         8  7\n")
  })
}

test "a bad file is named, and nothing is reported" with scenarios {
  with_tool(() => {
    expect compare("early.csv x.csv") == refusal("x.csv: no such file or folder")
    scenarios.write_file("x.csv", "time,bid,ask\n1,2,3\n2,two,3\n")
    expect compare("early.csv x.csv")
      == refusal("x.csv: line 3: a bid or an ask has to be a number, or empty")
    scenarios.write_file("day.csv", "start,end\n")
    expect compare("early.csv late.csv") == refusal("day.csv: there are no sessions")
    scenarios.write_file("day.csv", "start,end\n0,10\n9,20\n")
    expect compare("early.csv late.csv") == refusal(
      "day.csv: the sessions that start at 1970-01-01T00:00:00Z and 1970-01-01T00:00:00.000000009Z overlap"
    )
  })
}

test "a time that would have to be rounded stops the run, in any file" with scenarios {
  inexact = "2027-01-04T14:30:00.0000000001Z"
  name = each("early.csv", "late.csv", "day.csv", "halts.csv")
  with_tool(() => {
    scenarios.write_file("halts.csv", "start,end\n")
    scenarios.write_file(name, "time,bid,ask,start,end\n{inexact},1,2,0,{inexact}\n")
    expect compare("early.csv late.csv", "--clock-uncertainty 5ns --halts halts.csv")
      == refusal("{name}: line 2: a time can't be finer than a nanosecond, or in a leap second")
  })
}

test "a spread is wide above 50 times the median, unless an option says otherwise" with scenarios {
  with_tool(() => {
    wide_rows = "{open + 90},100,150\n{open + 100},100,150.5\n{open + 110},100,100000\n"
    scenarios.write_file("early.csv", quotes_from(open) + wide_rows)
    for (option, dropped) in [("", 2), ("--outlier-factor 51", 1), ("--keep-outliers", 0)] {
      result = compare("early.csv late.csv", "--clock-uncertainty 5ns --json {option}")
      expect json.parse(result.stdout).at("a").at("tally").at("wide_spread").int() == dropped
    }
  })
}

test "by default it tries 100 steps of a millisecond each way" with scenarios {
  with_tool(() => {
    result = run_command("early.csv late.csv --sessions day.csv --clock-uncertainty 0")
    expect result.stdout.contains("Shifts of up to 100ms each way were tried, in steps of 1ms.")
  })
}

test "JSON names the leader, and has the report's cautions" with scenarios {
  with_tool(() => {
    document = json.parse(compare("early.csv late.csv", "--clock-uncertainty 5ns --json").stdout)
    expect document.at("overall").at("lead").text() == "a_leads"
    expect document.at("cautions").json()
      == `["could_be_chance","uneven_coverage","correlation_beyond_one"]`
  })
}

test "JSON says when a lead is within a step, with that caution and not the one on chance"
    with scenarios {
  with_tool(() => {
    document = json.parse(compare("early.csv late.csv", "--clock-uncertainty 21ns --json").stdout)
    for figures in [document.at("overall"), document.at("sessions").item(0).at("estimate")] {
      expect figures.at("lead").text() == "unresolved"
      expect figures.at("unresolved_because").text() == "within_a_step"
    }

    expect document.at("cautions").json()
      == `["uneven_coverage","step_too_coarse","correlation_beyond_one"]`
  })
}

test "a bad option is refused" with scenarios {
  with_tool(() => {
    for (options, message) in [
      ("", "--clock-uncertainty is needed"),
      ("--clock-uncertainty 5", "--clock-uncertainty"),
      ("--clock-uncertainty=-1ns", "can't be negative"),
      ("--clock-uncertainty 0 --step 0", "has to be at least 1ns"),
      ("--clock-uncertainty 0 --step 2000000h", "over 292 years"),
      ("--clock-uncertainty 0 --slow-scale 1", "--slow-scale"),
      ("--clock-uncertainty 0 --outlier-factor 0.5", "has to be at least 1"),
    ] {
      result = run_command("early.csv late.csv --sessions day.csv --shifts 5 {options}")
      expect result.exit_code == 2 and result.stdout == ""
      expect result.stderr.contains(message)
    }
  })
}

test "an option that's given twice is refused, so that neither value is ignored" with scenarios {
  with_tool(() => {
    scenarios.write_file("a_halts.csv", "start,end\n{open + 41},{open + 42}\n")
    scenarios.write_file("b_halts.csv", "start,end\n")
    options = "--clock-uncertainty 5ns --halts a_halts.csv"
    for (name, value) in [
      ("--halts", "b_halts.csv"),
      ("--sessions", "day.csv"),
      ("--clock-uncertainty", "0"),
      ("--shifts", "6"),
    ] {
      expect compare("early.csv late.csv", "{options} {name} {value}")
        == refusal("{name} was given twice (see --help)")
    }
  })
}

test "JSON has the verdict, the curve and every session" with scenarios {
  with_tool(() => {
    scenarios.write_file(
      "day.csv",
      "start,end\n{open + 1001},{open + 2000}\n{open},{open + 1001}\n",
    )
    document = json.parse(compare("late.csv early.csv", "--clock-uncertainty 31ns --json").stdout)
    overall = document.at("overall")
    expect overall.at("lead").text() == "unresolved"
    expect overall.at("unresolved_because").text() == "within_uncertainty"
    expect overall.at("best").at("shift_ns").int() == -30
    expect overall.at("best").at("plain").float().is_near(1.0, 1e-12)
    expect overall.at("curve").item(10).at("shift_ns").int() == 50
    expect document.at("consistency").at("unresolved").int() == 1
    expect document.at("sessions").item(1).json()
      == `{"start":"2027-01-04T14:30:00.000001001Z","end":"2027-01-04T14:30:00.000002Z"}`
  })
}

type Offset = Int where 0 <= it <= 60

fn csv_of(rows: [(Offset, F64)]) -> Text {
  "time,bid,ask\n" + rows.map(((offset, price)) => "{open + offset},{price},{price}\n").join("")
}

fn is_newest_first(rows: [(Offset, F64)]) -> Bool {
  moves = List.filled_by(max(rows.size - 1, 0), i => Int(rows[i + 1].0) - rows[i].0)
  moves.has(0) and moves.count(move => move < 0) > moves.count(move => move > 0)
}

test "any prices give a report, unless they're newest first" (
  a: List<(Offset, F64)>,
  b: List<(Offset, F64)>,
  as_json: Bool,
) with scenarios {
  with_tool(() => {
    scenarios.write_file("a.csv", csv_of(a))
    scenarios.write_file("b.csv", csv_of(b))
    result =
      compare("a.csv b.csv", "--clock-uncertainty 15ns {if as_json { "--json" } else { "" }}")
    if is_newest_first(a) or is_newest_first(b) {
      expect result.exit_code == 2
        and result.stdout == ""
        and result.stderr.contains("newest first")
      return
    }

    has_estimate = result.stdout.contains(if as_json { `"overall"` } else { "Likely lead" })
    expect result.exit_code == if has_estimate { 0 } else { 1 }
    expect not ["NaN", "inf", "null"].any(word => result.stdout.contains(word))
  })
}

// The next tests are of prices that move in ticks, so that most quotes repeat the mid.

fn at_ms(ms: Int) -> Int { open + ms * 1_000_000 }

fn dollars(cents: Int) -> Text { "{cents / 100}.{(cents % 100).zero_pad(2)}" }

// Each quote is a time in milliseconds and a bid in cents.
fn quote_rows(quotes: [(Int, Int)], spread: Int) -> Text {
  quotes.map(((ms, bid)) => "{at_ms(ms)},{dollars(bid)},{dollars(bid + spread)}\n").join("")
}

// A quote each millisecond, whose bid is so many cents from $100.
fn steady_rows(offsets: [Int], spread: Int) -> Text {
  quote_rows(List.filled_by(offsets.size, ms => (ms, 10_000 + offsets[ms])), spread)
}

fn periods_csv(periods: [(Int, Int)]) -> Text {
  "start,end\n" + periods.map(((start, end)) => "{at_ms(start)},{at_ms(end)}\n").join("")
}

// Each session is its start and end in milliseconds, and the rest of its row.
fn sessions_csv(sessions: [(Int, Int, Str)], column: Str = "clock_uncertainty") -> Text {
  rows = sessions.map(((start, end, rest)) => "{at_ms(start)},{at_ms(end)},{rest}\n")
  "start,end,{column}\n" + rows.join("")
}

const first_100ms = periods_csv([(0, 100)])

// Takes each feed's rows without their header, and the whole of the sessions file.
fn compare_rows(
  a: Str,
  b: Str,
  options: Str = "--clock-uncertainty 500us",
  sessions: Str = first_100ms,
  shifts: Int = 5,
) -> CommandResult {
  scenarios.write_file("a.csv", "time,bid,ask\n{a}")
  scenarios.write_file("b.csv", "time,bid,ask\n{b}")
  scenarios.write_file("sessions.csv", sessions)
  run_command("a.csv b.csv --sessions sessions.csv --shifts {shifts} {options}")
}

// A price that's quoted four times, and moves once. The times are in milliseconds, and the rest is
// in cents.
data OneMove { first: Int = 5, at: Int, last: Int = 20, from: Int, to: Int, spread: Int = 2 }

// The old bid is repeated a millisecond before the move.
fn OneMove.rows(self, start: Int = 0) -> Text {
  quotes = [(@first, @from), (@at - 1, @from), (@at, @to), (@last, @to)]
  quote_rows(quotes.map(((ms, bid)) => (start + ms, bid)), @spread)
}

const early_rise = OneMove { at: 11, from: 9999, to: 10_049 }
const late_rise = OneMove { at: 14, from: 4999, to: 5024 }
const late_fall = OneMove { at: 14, from: 5024, to: 4999 }

const reports = embed "reports/"

fn saved_report(name: Str) -> CommandResult {
  (_, contents) = reports.first_where(file => file.0 == name) else panic("there's no such report")
  CommandResult { stdout: contents.utf8_lossy() }
}

test "a market with coarse ticks that follows isn't named as the leader" with scenarios {
  coarse = steady_rows(
    [
      0, 0, 0, -25, -25, 0, 0, -25, -25, -25, -25, -25, -25, -25, -25, -25, -25, -25, 0, -25, 0, 0,
      0, 0,
    ],
    25,
  )
  fine = steady_rows(
    [0, -5, -5, 5, 5, -5, -5, -15, -15, -10, -10, -20, -15, -25, -20, -10, 0, -5, 0, 5, 5, 0, 5, 5],
    1,
  )
  with_tool(() => {
    expect compare_rows(coarse, fine) == saved_report("coarse_first.txt")
    expect compare_rows(fine, coarse) == saved_report("fine_first.txt")
  })
}

test "ticks of different sizes don't make a lead where there's none" with scenarios {
  coarse = steady_rows(
    [0, 0, 0, 0, 0, -25, -25, -25, -25, -25, -25, 0, 0, 0, -25, -25, -25, -25, 0, 0, 0, 0, 0, 0],
    25,
  )
  fine = steady_rows(
    [10, 15, 5, 5, 5, -5, -15, -20, -10, -5, -5, 5, 5, 5, -5, -5, -5, -10, 0, 0, 5, 10, 20, 10],
    1,
  )
  with_tool(() => {
    expect compare_rows(coarse, fine) == saved_report("no_lead.txt")
  })
}

const coarse_rise = OneMove { first: 0, at: 5, last: 9, from: 10_000, to: 10_025, spread: 25 }
const fine_rise = OneMove { first: 0, at: 3, last: 9, from: 5000, to: 5010, spread: 1 }

test "a rise comes after the last repeat" with scenarios {
  with_tool(() => {
    expect compare_rows(coarse_rise.rows(), fine_rise.rows()) == saved_report("one_rise.txt")
    expect compare_rows(coarse_rise.rows(), fine_rise.rows(), "--clock-uncertainty 2001us")
      == saved_report("one_rise_unresolved.txt")
  })
}

test "a repeat that's crossed, superseded or in a halt starts no interval" with scenarios {
  a = quote_rows([(0, 10_000), (3, 10_000)], 25)
    + quote_rows([(4, 10_025)], -25)
    + quote_rows([(5, 10_000), (5, 10_025), (9, 10_025), (12, 10_025)], 25)
    + quote_rows([(14, 10_100), (18, 10_100), (19, 10_125), (24, 10_125)], 25)
  b = quote_rows([(0, 5000), (1, 5000), (2, 5010), (9, 5010)], 1)
    + quote_rows([(14, 5050), (16, 5050), (17, 5060), (24, 5060)], 1)
  with_tool(() => {
    scenarios.write_file("halts.csv", periods_csv([(10, 14)]))
    expect compare_rows(a, b, "--halts halts.csv --clock-uncertainty 500us")
      == saved_report("repeats_and_halt.txt")
  })
}

test "a session in which a feed only repeats its mid is skipped" with scenarios {
  a = coarse_rise.rows() + quote_rows([(10, 10_100), (14, 10_100), (19, 10_100)], 25)
  b = fine_rise.rows() + quote_rows([(10, 5050), (12, 5060), (19, 5060)], 1)
  with_tool(() => {
    expect compare_rows(a, b, sessions: periods_csv([(0, 10), (10, 20)]))
      == saved_report("only_repeats.txt")
  })
}

test "shifts that fit equally well in both directions leave the lead unresolved" with scenarios {
  a = OneMove { at: 11, from: 10_000, to: 10_050 }.rows()
  b = quote_rows([(5, 5000), (7, 5000), (8, 5025), (13, 5025), (14, 5000), (20, 5000)], 2)
  with_tool(() => {
    expect compare_rows(a, b, shifts: 3) == saved_report("tied.txt")
  })
}

test "changes that no shift brings together leave the lead unresolved" with scenarios {
  a = quote_rows([(5, 10_000), (6, 10_050), (40, 10_050)], 2)
  b = quote_rows([(5, 5000), (39, 5000), (40, 5025)], 2)
  with_tool(() => {
    expect compare_rows(a, b) == saved_report("no_covariance.txt")
  })
}

test "the cautions are printed in their order" with scenarios {
  a = quote_rows([(5, 10_000), (10, 10_000), (11, 10_020), (12, 10_050), (20, 10_050)], 2)
  b = quote_rows([(13, 5000), (17, 5025), (20, 5025)], 2)
  options = "--slow-scale 3 --max-gap 8000us --clock-uncertainty 2500us"
  with_tool(() => {
    expect compare_rows(a, b, options, periods_csv([(5, 21), (100, 110)]), 6)
      == saved_report("seven_cautions.txt")
  })
}

// B shows these bids from 7 ms on, in cents from $100, with spreads of 2 cents.
const plain_bids = [
  0, 2, 4, 1, 4, 2, -1, -3, -6, -4, -1, -3, 0, -3, -5, -8, -10, -7, -5, -7, -4, -6, -9, -11,
]

// A shows the same mids 2 ms earlier, but for one spike. One of its spreads is 20 cents, and
// another is `wide` cents.
fn compare_with_outliers(wide: Int, spike: Int, option: Str) -> CommandResult {
  var a = "", b = ""
  for i, bid in plain_bids {
    spread = if i == 6 { wide } else if i == 9 { 20 } else { 2 }
    mid = 10_001 + bid + if i == 15 { spike } else { 0 }
    a.add(quote_rows([(5 + i, mid - spread / 2)], spread))
    b.add(quote_rows([(7 + i, 10_000 + bid)], 2))
  }

  compare_rows(a, b, "--clock-uncertainty 500us {option}")
}

test "--outlier-factor sets the limit on both spreads and spikes" with scenarios {
  with_tool(() => {
    expect compare_with_outliers(22, 60, "--outlier-factor 10")
      == saved_report("outlier_factor.txt")
  })
}

test "--keep-outliers keeps both wide spreads and spikes" with scenarios {
  with_tool(() => {
    expect compare_with_outliers(222, 360, "--keep-outliers") == saved_report("keep_outliers.txt")
  })
}

test "times may have any offset, and columns and rows any order" with scenarios {
  a = """
    Ask,venue,Time,Bid
    90.02,"X,Y",2027-01-04T09:29:59.999-05:00,90.00
    100.01,"X,Y",2027-01-04T09:30:00.005-05:00,99.99
    100.51,"X,Y",2027-01-04T09:30:00.011-05:00,100.49
    100.01,"X,Y",2027-01-04T09:30:00.010-05:00,99.99
    100.51,"X,Y",2027-01-04T09:30:00.020-05:00,100.49
    110.02,"X,Y",2027-01-04T09:30:00.100-05:00,110.00

    """
  b = late_fall.rows()
  sessions = "end,start\n2027-01-04T15:30:00.100+01:00,2027-01-04T14:30:00Z\n"
  with_tool(() => {
    scenarios.write_file("a.csv", a)
    scenarios.write_file("b.csv", "time,bid,ask\n{b}")
    scenarios.write_file("sessions.csv", sessions)
    expect run_command("a.csv b.csv --sessions sessions.csv --clock-uncertainty 500us --shifts 5")
      == saved_report("times_with_offsets.txt")
  })
}

test "sessions that overlap by a nanosecond are refused, in either order" with scenarios {
  (early, late) = ("{open},{at_ms(50) + 1}\n", "{at_ms(50)},{at_ms(100)}\n")
  rows = each(late + early, early + late)
  with_tool(() => {
    scenarios.write_file("day.csv", "start,end\n{rows}")
    expect compare("early.csv late.csv") == refusal(
      "day.csv: the sessions that start at 2027-01-04T14:30:00Z and 2027-01-04T14:30:00.05Z overlap"
    )
  })
}

test "JSON is printed even with nothing to estimate" with scenarios {
  a = quote_rows([0, 4, 8, 12, 16, 20].map(ms => (ms, 10_000)), 2)
  b = quote_rows([(0, 5000), (4, 5010), (20, 5020)], 2)
  options = "--max-gap 5000us --clock-uncertainty 500us --json"
  with_tool(() => {
    expect compare_rows(a, b, options, sessions_csv([(0, 24, "2ms")])) == CommandResult {
      ..saved_report("nothing_to_estimate.json"),
      exit_code: 1,
      stderr: "leadlag: there's no session in which both feeds' prices change\n",
    }
  })
}

// The next tests compare a feed with its own copy.

// Each quote's time since the first, and its bid's distance from $100.
data Walk { micros: List<Int>, cents: List<Int> }

const first_walk = Walk {
  micros: [
    0, 1734, 2297, 4094, 5791, 6839, 7843, 10062, 12208, 12608, 13515, 15727, 17006, 17143, 19101,
    21051, 23074, 25224, 26655, 26990, 28295, 29294, 31101, 31927, 34082, 34364, 35943, 37529,
    39551, 40797, 40987,
  ],
  cents: [
    0, -3, -4, -3, -6, -9, -12, -15, -16, -14, -15, -12, -15, -13, -11, -12, -11, -9, -10, -13, -14,
    -11, -14, -13, -10, -9, -10, -8, -6, -3, -4,
  ],
}

const second_walk = Walk {
  micros: [
    0, 1465, 3621, 5417, 5649, 6572, 7867, 9566, 10079, 11845, 13300, 13706, 15497, 16242, 18254,
    20407, 21172,
  ],
  cents: [0, 3, 1, -2, -3, -5, -6, -4, -3, -4, -3, -4, -5, -8, -9, -11, -9],
}

const third_walk = Walk {
  micros: [
    0, 1834, 3600, 4034, 4960, 6136, 8141, 9478, 11333, 12178, 14027, 15658, 17149, 19324, 21415,
    22647, 23548, 24440, 25640, 27074, 28747, 29348, 30596, 30753, 32827, 33762, 34156, 34676,
    36915, 38962, 40775,
  ],
  cents: [
    0, -2, -3, 0, -2, -5, -6, -3, -5, -7, -5, -8, -7, -10, -9, -12, -10, -11, -12, -10, -8, -11,
    -12, -9, -7, -5, -4, -3, -4, -2, -1,
  ],
}

fn walk_rows(walk: Walk, start_micros: Int) -> Text {
  var rows = ""
  for i, micros in walk.micros {
    bid = 10_000 + walk.cents[i]
    rows.add("{open + (start_micros + micros) * 1000},{dollars(bid)},{dollars(bid + 2)}\n")
  }

  rows
}

test "a clock difference isn't rounded up into a lead" with scenarios {
  (a, b) = (walk_rows(first_walk, 5000), walk_rows(first_walk, 5700))
  with_tool(() => {
    expect compare_rows(a, b, "--clock-uncertainty 1000us") == saved_report("clock_difference.txt")
  })
}

test "the clock uncertainty plus a step is enough for a lead, and no less is" with scenarios {
  (a, b) = (walk_rows(first_walk, 7000), walk_rows(first_walk, 5000))
  with_tool(() => {
    expect compare_rows(a, b, "--clock-uncertainty 1000us") == saved_report("a_step_clear.txt")
    expect compare_rows(a, b, "--clock-uncertainty 1001us")
      == saved_report("just_within_a_step.txt")
  })
}

test "a session within a step of the uncertainty is unresolved, and stays in the range"
    with scenarios {
  a = walk_rows(first_walk, 5000) + walk_rows(second_walk, 105_000) + walk_rows(third_walk, 205_000)
  b = walk_rows(first_walk, 8000) + walk_rows(second_walk, 104_000) + walk_rows(third_walk, 208_000)
  with_tool(() => {
    expect compare_rows(a, b, sessions: periods_csv([(0, 100), (100, 200), (200, 300)]))
      == saved_report("one_session_within_a_step.txt")
  })
}

test "a finer step resolves a smaller lead" with scenarios {
  (a, b) = (walk_rows(first_walk, 5000), walk_rows(first_walk, 6000))
  with_tool(() => {
    expect compare_rows(a, b, "--step 250us --clock-uncertainty 500us", shifts: 8)
      == saved_report("finer_step.txt")
  })
}

// This has 100 changes, which is 20 slow scales of 5.
const long_walk = Walk {
  micros: [
    0, 211, 910, 1368, 1595, 2352, 2994, 3494, 3991, 4042, 4628, 5230, 5698, 6305, 6869, 7542, 7680,
    8415, 9071, 9711, 10172, 10703, 11457, 12117, 12629, 12759, 13512, 14128, 14182, 14850, 15332,
    15889, 16563, 16773, 16818, 17244, 17494, 18031, 18330, 18641, 19305, 20045, 20542, 20897,
    21155, 21763, 22074, 22570, 22864, 23413, 23877, 24098, 24565, 24867, 25515, 26122, 26861,
    27261, 27537, 28080, 28352, 28992, 29090, 29455, 29519, 30140, 30425, 30714, 30964, 31253,
    31595, 32298, 32341, 33065, 33642, 33928, 34586, 35209, 35900, 36355, 36932, 37188, 37615,
    37737, 38477, 38770, 39195, 39407, 40040, 40533, 41118, 41603, 41983, 42581, 42657, 43312,
    43714, 43980, 44486, 44717, 44846,
  ],
  cents: [
    0, -2, 1, -1, -2, 1, 3, 2, 5, 4, 2, 4, 7, 9, 10, 9, 7, 10, 13, 16, 14, 12, 9, 6, 8, 11, 9, 10,
    12, 9, 7, 10, 13, 11, 8, 6, 7, 9, 7, 10, 7, 9, 7, 10, 11, 12, 11, 13, 16, 17, 15, 17, 18, 20,
    22, 21, 19, 20, 23, 20, 23, 24, 21, 20, 18, 16, 13, 11, 13, 15, 16, 15, 18, 17, 20, 19, 20, 19,
    17, 15, 12, 9, 6, 4, 5, 4, 3, 4, 2, 3, 1, 2, 1, 0, 1, -2, -1, 1, 3, 5, 2,
  ],
}

fn compare_after_halt(walk: Walk, options: Str) -> CommandResult {
  scenarios.write_file("halts.csv", periods_csv([(50, 58)]))
  a = walk_rows(long_walk, 1000) + walk_rows(walk, 60_000)
  b = walk_rows(long_walk, 4000) + walk_rows(walk, 63_000)
  compare_rows(a, b, "--halts halts.csv --clock-uncertainty 500us {options}")
}

test "a stretch that's short for the chosen slow scale gets a caution" with scenarios {
  burst = Walk { micros: [0, 933, 1282, 2287, 3385], cents: [0, 18, -4, -26, -51] }
  with_tool(() => {
    expect compare_after_halt(burst, "--slow-scale 5") == saved_report("short_stretch.txt")
    expect json.parse(compare_after_halt(burst, "--slow-scale 5 --json").stdout)
        .at("cautions")
        .json()
      == `["could_be_chance","uneven_coverage","correlation_beyond_one","slow_scale_too_long"]`
  })
}

test "a stretch of 20 slow scales isn't short, and nor is one with no change" with scenarios {
  with_tool(() => {
    expect compare_after_halt(Walk { micros: [0], cents: [0] }, "--slow-scale 5")
      == saved_report("no_short_stretch.txt")
  })
}

fn compare_with_shifts(shifts: Int) -> CommandResult {
  walk = Walk { micros: [0, 1734, 2297], cents: [0, -3, -4] }
  compare_rows(walk_rows(walk, 5000), walk_rows(walk, 8000), shifts: shifts)
}

const too_many_shifts = "--shifts must be from 0 to 100000 (see --help)"

test "up to 100000 shifts are tried, and no more" with scenarios {
  with_tool(() => {
    for (shifts, widest) in [(0, "0s"), (100_000, "1m40s")] {
      result = compare_with_shifts(shifts)
      expect result.exit_code == 0 and result.stdout.contains("Shifts of up to {widest} each way")
    }

    expect compare_with_shifts(100_001) == refusal(too_many_shifts)
    expect compare_with_shifts(-1) == refusal(too_many_shifts)
  })
}

// The files are missing, and the step makes the grid too wide, but neither is what's reported.
test "too many shifts are refused first, however many digits they have" with scenarios {
  with_tool(() => {
    for digits in 6..=45 {
      options = "--sessions day.csv --clock-uncertainty 0 --step 24h --shifts {"9".repeat(digits)}"
      expect run_command("x.csv y.csv {options}") == refusal(too_many_shifts)
    }
  })
}

// The next tests are of outages.

// B's bid every 2 ms, in cents from $100. A shows each one 2 ms earlier.
const drift = [
  -3, -6, -9, -27, -15, -33, -45, -51, -51, -69, -54, -60, -75, -81, -69, -72, -84, -72, -78, -66,
  -72, -78, -63, -66, -54, -57, -66, -60, -60, -39, -39, -51, -45, -54, -60, -45, -48, -54, -48,
  -63, -81, -84, -90, -90, -93, -87, -99, -102, -90, -90, -81, -96, -93, -93, -117, -114, -123,
  -129, -123, -117, -132, -123, -123, -141, -135, -132, -111, -117, -132, -135,
]

// Each span is the time of its first quote and of its last, in milliseconds.
fn drift_rows(spans: [(Int, Int)], steps_ahead: Int) -> Text {
  var quotes = List<(Int, Int)>()
  for (first, last) in spans {
    for ms in first..=last by 2 { quotes.push((ms, 10_000 + drift[ms / 2 + steps_ahead])) }
  }

  quote_rows(quotes, 2)
}

fn a_rows(spans: [(Int, Int)]) -> Text { drift_rows(spans, 1) }

fn b_rows(spans: [(Int, Int)]) -> Text { drift_rows(spans, 0) }

fn with_gap(time: Str) -> Text { "--clock-uncertainty 500us --max-gap {time}" }

test "a silence that's longer than --max-gap is left out, and one of exactly that isn't"
    with scenarios {
  (a, b) = (a_rows([(0, 58)]), b_rows([(0, 20), (40, 58)]))
  with_tool(() => {
    expect compare_rows(a, b, with_gap("10000us"), periods_csv([(0, 60)]))
      == saved_report("one_outage.txt")
    expect compare_rows(a, b, with_gap("20000us"), periods_csv([(0, 60)]))
      == saved_report("exactly_max_gap.txt")
  })
}

test "a repeat ends a silence, and a quote that's dropped doesn't" with scenarios {
  b = b_rows([(0, 10)])
    + quote_rows([(16, 9967), (22, 9967)], 2)
    + b_rows([(26, 34)])
    + "{at_ms(38)},100.10,100.00\n{at_ms(42)},0.00,100.00\n"
    + quote_rows([(46, 9928)], 2)
    + b_rows([(48, 58)])
  with_tool(() => {
    expect compare_rows(a_rows([(0, 58)]), b, with_gap("10000us"), periods_csv([(0, 60)]))
      == saved_report("unsound_quotes_outage.txt")
  })
}

test "outages that overlap or touch are listed separately, and their time is taken once"
    with scenarios {
  (a, b) = (a_rows([(0, 16), (32, 98)]), b_rows([(0, 22), (40, 40), (54, 98)]))
  with_tool(() => {
    expect compare_rows(a, b, with_gap("10000us")) == saved_report("overlapping_outages.txt")
  })
}

test "a halt is no outage, and a tenth of the open time gets no caution" with scenarios {
  (a, b) = (a_rows([(0, 56), (70, 70), (84, 134)]), b_rows([(6, 56), (84, 138)]))
  with_tool(() => {
    scenarios.write_file("halts.csv", periods_csv([(60, 80)]))
    expect compare_rows(a, b, "--halts halts.csv {with_gap("5000us")}", periods_csv([(0, 140)]))
      == saved_report("outages_and_halt.txt")
  })
}

test "a session that's skipped still has its outage and its open time" with scenarios {
  (a, b) = (a_rows([(0, 28), (100, 128)]), b_rows([(0, 28)]))
  with_tool(() => {
    expect compare_rows(a, b, with_gap("10000us"), periods_csv([(0, 30), (100, 130)]))
      == saved_report("silent_session.txt")
  })
}

test "with nothing left to estimate, the ten longest outages are still shown" with scenarios {
  a = quote_rows([(0, 9994), (4, 9973), (8, 9967), (14, 9949), (18, 9946), (21, 9937)], 2)
  b = quote_rows([(0, 9997), (4, 9991), (10, 9967), (13, 9961), (17, 9940), (21, 9934)], 2)
  with_tool(() => {
    expect compare_rows(a, b, with_gap("2000us"), periods_csv([(0, 25)])) == CommandResult {
      ..saved_report("all_outage.txt"),
      exit_code: 1,
      stderr: "leadlag: there's no session in which both feeds' prices change\n",
    }
  })
}

test "--max-gap drops any fraction of a nanosecond, and has to be at least one" with scenarios {
  (a, b) = (a_rows([(0, 4)]), b_rows([(0, 4)]))
  with_tool(() => {
    expect compare_rows(a, b, with_gap("1.9ns")).stdout.contains("Outages of over 1ns: 3 in A")
    for time in ["0s", "0.9ns", "-1ns"] {
      expect compare_rows(a, b, "--clock-uncertainty 500us --max-gap={time}")
        == refusal("--max-gap: has to be at least 1ns (see --help)")
    }
  })
}

test "JSON lists every outage, earliest first and then A's, with the time that they took"
    with scenarios {
  (a, b) = (a_rows([(0, 16), (32, 40), (54, 98)]), b_rows([(0, 12), (40, 40), (52, 98)]))
  with_tool(() => {
    document = json.parse(
      compare_rows(a, b, "--json {with_gap("10ms")}", periods_csv([(0, 100), (200, 205)])).stdout
    )
    expect document.at("max_gap_ns").int() == 10_000_000
    expect document.at("open_ns").int() == 105_000_000
    expect document.at("outage_ns").int() == 42_000_000
    expect document.at("sessions").item(0).at("outage_ns").int() == 42_000_000
    expect document.at("sessions").item(1).at("outage_ns").int() == 0
    expect document.at("a").at("tally").at("in_outage").int() == 6
    expect document.at("b").at("tally").at("in_outage").int() == 1
    expect document.at("cautions").json().ends_with(`"sessions_skipped","much_outage"]`)
    listed: List<Text> = [
      `{"feed":"b","start":"2027-01-04T14:30:00.012Z","end":"2027-01-04T14:30:00.04Z"}`,
      `{"feed":"a","start":"2027-01-04T14:30:00.016Z","end":"2027-01-04T14:30:00.032Z"}`,
      `{"feed":"a","start":"2027-01-04T14:30:00.04Z","end":"2027-01-04T14:30:00.054Z"}`,
      `{"feed":"b","start":"2027-01-04T14:30:00.04Z","end":"2027-01-04T14:30:00.052Z"}`,
    ]
    expect document.at("outages").json() == "[{listed.join(",")}]"
  })
}

test "JSON has the fields for outages exactly when --max-gap is given, even if there are none"
    with scenarios {
  (a, b) = (a_rows([(0, 98)]), b_rows([(0, 98)]))
  with_tool(() => {
    without = compare_rows(a, b, "--json --clock-uncertainty 500us").stdout
    var given = compare_rows(a, b, "--json {with_gap("2ms")}").stdout
    for field in [
      `"max_gap_ns":2000000,`,
      `"open_ns":100000000,`,
      `"outage_ns":0,`,
      `"outages":[],`,
      `"in_outage":0,`,
    ] {
      expect given.contains(field)
      given = given.replace(field, "")
    }

    expect given == without
  })
}

// The next tests are of sessions that have their own clock uncertainty.

// One session's bids, a millisecond apart, in cents from $100.
type Bids = [Int; 24]

const wide_swings: Bids = [
  -9, -27, -18, -36, -18, 0, 18, 36, 27, 9, 27, 9, 27, 45, 27, 45, 54, 45, 27, 36, 18, 0, -18, -36,
]

const small_swings: Bids = [
  -6, -12, -18, -15, -18, -15, -12, -15, -21, -24, -18, -12, -9, -3, 0, -6, -12, -9, -3, 0, 6, 12,
  9, 6,
]

// B shows the same bids as A, `delay` milliseconds later. Days are 100 ms apart.
data Day { number: Int, bids: Bids, delay: Int }

fn day_rows(day: Day, delay: Int) -> Text {
  first = 100 * day.number + 10 + delay
  quote_rows(List.filled_by(day.bids.size, i => (first + i, 10_000 + day.bids[i])), 2)
}

// Each session is a day's number, and the rest of its row.
fn compare_days(
  days: [Day],
  sessions: [(Int, Str)],
  options: Str = "--clock-uncertainty 500us",
  column: Str = "clock_uncertainty",
) -> CommandResult {
  a = days.map(day => day_rows(day, 0)).join("")
  b = days.map(day => day_rows(day, day.delay)).join("")
  listed = sessions.map(((day, rest)) => (100 * day, 100 * day + 50, rest))
  compare_rows(a, b, options, sessions_csv(listed, column), shifts: 6)
}

fn two_days(first_delay: Int) -> List<Day> {
  [
    Day { number: 0, bids: wide_swings, delay: first_delay },
    Day { number: 1, bids: small_swings, delay: 2 },
  ]
}

test "a session's own uncertainty can leave its lead unresolved" with scenarios {
  with_tool(() => {
    expect compare_days(two_days(5), [(0, ""), (1, "3ms")]) == saved_report("own_larger.txt")
  })
}

test "a session's own uncertainty can be zero, and resolve its lead" with scenarios {
  first: Bids = [
    -9, -18, -9, 9, -9, -27, -9, 0, -9, -18, 0, 18, 36, 27, 18, 9, 27, 9, -9, -18, -36, -27, -45,
    -36,
  ]
  second: Bids = [
    -3, 0, -6, 0, 6, 3, -3, -9, -15, -9, -6, -12, -15, -12, -9, -12, -18, -15, -18, -24, -21, -18,
    -21, -24,
  ]
  days = [Day { number: 0, bids: first, delay: -4 }, Day { number: 1, bids: second, delay: -1 }]
  with_tool(() => {
    expect compare_days(days, [(0, ""), (1, "0ns")], "--clock-uncertainty 2000us")
      == saved_report("own_zero.txt")
  })
}

test "a session's own uncertainty is rounded up, and stays with it in any order" with scenarios {
  first: Bids = [
    3, 6, 0, 6, 3, -3, -6, -12, -9, -3, -6, 0, -6, -9, -15, -18, -12, -9, -12, -6, -9, -15, -18,
    -12,
  ]
  second: Bids = [
    -6, 0, 3, -3, -9, -12, -6, -3, 0, -6, -3, 3, 0, 6, 0, -3, 0, -6, 0, 3, -3, 0, 6, 9,
  ]
  third: Bids = [
    12, 0, 24, 0, -24, -48, -36, -60, -72, -96, -120, -96, -72, -96, -108, -132, -108, -132, -156,
    -168, -192, -168, -192, -204,
  ]
  days = [
    Day { number: 0, bids: first, delay: 2 },
    Day { number: 1, bids: second, delay: 2 },
    Day { number: 2, bids: third, delay: 5 },
  ]
  cells: [Str] = ["1ms", " 1.0000001ms ", " "]
  order = each([0, 1, 2], [0, 2, 1], [1, 0, 2], [1, 2, 0], [2, 0, 1], [2, 1, 0])
  with_tool(() => {
    expect compare_days(days, order.map(day => (day, cells[day])), column: "Clock_Uncertainty")
      == saved_report("own_unsorted.txt")
  })
}

test "a skipped session's own uncertainty brings in the column, but isn't shown there"
    with scenarios {
  last: Bids = [
    -3, 0, 6, 3, 0, -6, -12, -15, -18, -21, -15, -21, -15, -9, -3, 3, 9, 6, 12, 6, 12, 9, 3, 6,
  ]
  days = [Day { number: 0, bids: wide_swings, delay: 4 }, Day { number: 2, bids: last, delay: -2 }]
  with_tool(() => {
    for own in ["250us", "1h"] {
      expect compare_days(days, [(0, ""), (1, own), (2, "")]) == saved_report("own_skipped.txt")
    }
  })
}

test "a column of empty cells changes nothing, and nor does one among the halts" with scenarios {
  with_tool(() => {
    scenarios.write_file(
      "halts.csv",
      "start,end,clock_uncertainty\n{at_ms(45)},{at_ms(48)},unknown\n",
    )
    expect compare_days(
      two_days(4),
      [(0, ""), (1, "")],
      "--halts halts.csv --clock-uncertainty 500us",
    ) == saved_report("own_all_empty.txt")
  })
}

test "a mistake in the column is refused with its file and line, and the option is still needed"
    with scenarios {
  days = two_days(4)
  with_tool(() => {
    expect compare_days(days, [(0, "1ms"), (1, "soon")]) == refusal(
      "sessions.csv: line 3: a clock uncertainty has to be a length of time, such as 50us, or empty"
    )
    expect compare_days(days, [(0, "-1ms"), (1, "")])
      == refusal("sessions.csv: line 2: a clock uncertainty can't be negative")
    expect compare_days(
      days,
      [(0, "1ms,1ms"), (1, ",")],
      column: "clock_uncertainty,clock_uncertainty",
    )
      == refusal(
        "sessions.csv: line 1: the header has more than one column named clock_uncertainty"
      )
    expect compare_days(days, [(0, "1ms"), (1, "1ms")], "")
      == refusal("--clock-uncertainty is needed (see --help)")
  })
}

test "clocks that differ by less than the sessions' own uncertainty give no overall lead"
    with scenarios {
  with_tool(() => {
    expect lead_line(compare_days(two_days(2), [(0, "3ms"), (1, "3ms")]))
      == "Likely lead: unresolved, because the best shift is smaller than the clock uncertainty."
  })
}

test "JSON gains a field for just the sessions that have a value, skipped or not" with scenarios {
  options = "--clock-uncertainty 500us --json"
  with_tool(() => {
    empty = [(0, ""), (1, ""), (2, "")]
    without = compare_days(two_days(4), empty, options, column: "notes").stdout
    expect compare_days(two_days(4), empty, options).stdout == without

    given = compare_days(two_days(4), [(2, "1h"), (1, ""), (0, "0")], options).stdout
    expect given
      == without
        .replace(`14:30:00.05Z"`, `14:30:00.05Z","clock_uncertainty_ns":0`)
        .replace(`14:30:00.25Z"`, `14:30:00.25Z","clock_uncertainty_ns":3600000000000`)
    expect given.count("clock_uncertainty_ns") == 3
  })
}

// The rest of these tests are of answers that could mislead.

test "no finer step is advised for a lead that's under the sessions' own uncertainty"
    with scenarios {
  (a, b) = (early_rise.rows() + early_rise.rows(100), late_rise.rows() + late_rise.rows(100))
  sessions = sessions_csv([(0, 100, "10ms"), (100, 200, "10ms")])
  with_tool(() => {
    expect compare_rows(a, b, "--clock-uncertainty 2500us", sessions)
      == saved_report("own_over_option.txt")
  })
}

// B follows A in each session, but falls in the third.
fn compare_with_one_fall(count: Size, options: Str = "--clock-uncertainty 500us") -> CommandResult {
  starts = List.filled_by(count, i => 100 * i)
  a = starts.map(start => early_rise.rows(start))
  b = starts.map(start => if start == 200 { late_fall.rows(start) } else { late_rise.rows(start) })
  sessions = periods_csv(starts.map(start => (start, start + 100)))
  compare_rows(a.join(""), b.join(""), options, sessions)
}

test "there's no overall lead if over a fifth as much covariance has the other sign"
    with scenarios {
  with_tool(() => {
    expect compare_with_one_fall(5) == saved_report("mixed_signs.txt")
    expect compare_with_one_fall(6) == saved_report("a_fifth_opposed.txt")
    document = json.parse(compare_with_one_fall(5, "--clock-uncertainty 500us --json").stdout)
    expect document.at("overall").at("unresolved_because").text() == "mixed_signs"
  })
}

test "a leader whose price changes less often gets a caution, unless it has three repeats a change"
    with scenarios {
  a = OneMove { ..early_rise, first: 7, last: 22 }.rows()
  more = quote_rows([(7, 9999), (9, 9999), (10, 9999), (11, 10_049), (22, 10_049)], 2)
  b = quote_rows([(7, 4999), (13, 4999), (14, 5024), (16, 5024), (17, 5029), (22, 5029)], 2)
  with_tool(() => {
    expect compare_rows(a, b) == saved_report("few_repeats.txt")
    expect compare_rows(more, b) == saved_report("three_repeats.txt")
    expect json.parse(compare_rows(b, a, "--clock-uncertainty 500us --json").stdout)
        .at("cautions")
        .json()
      == `["few_repeats","could_be_chance"]`
  })
}

test "jitter that lingers gets a caution, once, unless the slow scale was chosen" with scenarios {
  rows = samples.jittery_walk(1, 10_000, 5e-4, lingering: 0.5)
    .map(tick => {
      price = (F64(tick.log_price) / ticks.log_price_units).exp()
      "{open + tick.time},{price},{price}\n"
    })
    .join("")
  with_tool(() => {
    expect compare_rows(rows, rows).stdout.lines().filter(line => line.starts_with("Caution")) == [
      "Caution: The figures without jitter depend on the slow scale. Try a longer --slow-scale.",
      "Caution: A correlation is beyond 1 in size. There may be too few quotes to estimate it.",
    ]
    for (option, count) in [("", 1), ("--slow-scale 21", 0)] {
      result = compare_rows(rows, rows, "--clock-uncertainty 500us --json {option}")
      expect result.stdout.count(`"slow_scale_too_short"`) == count
    }
  })
}

test "a file that's newest first is refused if two rows share an instant, and only then"
    with scenarios {
  tied = quote_rows([(20, 10_049), (11, 10_049), (11, 9999), (10, 9999), (5, 9999)], 2)
  untied = quote_rows([(20, 10_049), (11, 10_049), (10, 9999), (5, 9999)], 2)
  problem = "line 4: this row has the same time as the one above, and the file looks newest first. "
    + "Give the quotes in the order in which they were sent"
  with_tool(() => {
    expect compare_rows(tied, late_rise.rows()) == refusal("a.csv: {problem}")
    expect compare_rows(late_rise.rows(), tied, "--clock-uncertainty 500us --json")
      == refusal("b.csv: {problem}")
    expect compare_rows(untied, late_rise.rows()) == saved_report("reversed_without_ties.txt")
  })
}

test "a wild quote is dropped in a quiet stretch, and a jump that lasts is kept" with scenarios {
  a = steady_rows(
    List.filled_by(21, ms => if ms == 5 { 89_999 } else if ms < 11 { -1 } else { 49 }),
    2,
  )
  b = OneMove { ..late_rise, first: 0 }.rows()
  with_tool(() => { expect compare_rows(a, b) == saved_report("quiet_spike.txt") })
}
