// Helpers that run the real main on a simulated machine, for the tests in by_subject/.
import server/scenarios { CommandResult, run_command }

pub const open = 1_799_073_000_000_000_000  // 2027-01-04T14:30:00Z

// The quotes of a market that ticks every 10 ns, from `start`.
pub fn quotes_from(start: Int) -> Text {
  var text = "time,bid,ask\n"
  for i, bid in [100, 102, 101, 104, 106, 105, 108, 107, 110] {
    text.add("{start + 10 * i},{bid},{bid + 1}\n")
  }

  text
}

// The market in late.csv copies the one in early.csv, 30 ns later.
pub fn with_tool(scene: fn()) {
  early = quotes_from(open)
  late = quotes_from(open + 30)
  files: [(Str, [u8])] = [
    ("early.csv", early),
    ("late.csv", late),
    ("day.csv", "start,end\n2027-01-04T09:30:00-05:00,2027-01-04T16:00:00-05:00\n"),
  ]

  scenarios.run(main, autostart: false, files: files, scene)
}

pub fn compare(feeds: Str, options: Str = "--clock-uncertainty 5ns") -> CommandResult {
  run_command("{feeds} --sessions day.csv --step 10ns --shifts 5 {options}")
}

pub fn lead_line(result: CommandResult) -> Text { result.stdout.lines()[2] }

pub fn refusal(message: Str) -> CommandResult {
  CommandResult { exit_code: 2, stderr: "leadlag: {message}\n" }
}

pub fn at_ms(ms: Int) -> Int { open + ms * 1_000_000 }

fn dollars(cents: Int) -> Text { "{cents / 100}.{(cents % 100).zero_pad(2)}" }

// Each quote is a time in milliseconds and a bid in cents.
pub fn quote_rows(quotes: [(Int, Int)], spread: Int) -> Text {
  quotes.map(((ms, bid)) => "{at_ms(ms)},{dollars(bid)},{dollars(bid + spread)}\n").join("")
}

// A quote each millisecond, whose bid is so many cents from $100.
pub fn steady_rows(offsets: [Int], spread: Int) -> Text {
  quote_rows(List.filled_by(offsets.size, ms => (ms, 10_000 + offsets[ms])), spread)
}

pub fn periods_csv(periods: [(Int, Int)]) -> Text {
  "start,end\n" + periods.map(((start, end)) => "{at_ms(start)},{at_ms(end)}\n").join("")
}

// Each session is its start and end in milliseconds, and the rest of its row.
pub fn sessions_csv(sessions: [(Int, Int, Str)], column: Str = "clock_uncertainty") -> Text {
  rows = sessions.map(((start, end, rest)) => "{at_ms(start)},{at_ms(end)},{rest}\n")
  "start,end,{column}\n" + rows.join("")
}

const first_100ms = periods_csv([(0, 100)])

// Takes each feed's rows without their header, and the whole of the sessions file.
pub fn compare_rows(
  a: Str,
  b: Str,
  options: Str = "--clock-uncertainty 500us",
  sessions: Str = first_100ms,
  shifts: Int = 5,
) -> CommandResult {
  scenarios.write_file("a.csv", "time,bid,ask\n{a}")
  scenarios.write_file("b.csv", "time,bid,ask\n{b}")
  scenarios.write_file("sessions.csv", sessions)
  run_command("a.csv b.csv --sessions sessions.csv --shifts {shifts} {options}")
}

// A price that's quoted four times, and moves once. The times are in milliseconds, and the rest is
// in cents.
pub data OneMove { first: Int = 5, at: Int, last: Int = 20, from: Int, to: Int, spread: Int = 2 }

// The old bid is repeated a millisecond before the move.
pub fn OneMove.rows(self, start: Int = 0) -> Text {
  quotes = [(@first, @from), (@at - 1, @from), (@at, @to), (@last, @to)]
  quote_rows(quotes.map(((ms, bid)) => (start + ms, bid)), @spread)
}

pub const early_rise = OneMove { at: 11, from: 9999, to: 10_049 }
pub const late_rise = OneMove { at: 14, from: 4999, to: 5024 }
pub const late_fall = OneMove { at: 14, from: 5024, to: 4999 }
pub const coarse_rise = OneMove { first: 0, at: 5, last: 9, from: 10_000, to: 10_025, spread: 25 }
pub const fine_rise = OneMove { first: 0, at: 3, last: 9, from: 5000, to: 5010, spread: 1 }

const reports = embed "reports/"

pub fn saved_report(name: Str) -> CommandResult {
  (_, contents) = reports.first_where(file => file.0 == name) else panic("there's no such report")
  CommandResult { stdout: contents.utf8_lossy() }
}

// Each quote's time since the first, and its bid's distance from $100.
pub data Walk { micros: List<Int>, cents: List<Int> }

pub fn walk_rows(walk: Walk, start_micros: Int) -> Text {
  var rows = ""
  for i, micros in walk.micros {
    bid = 10_000 + walk.cents[i]
    rows.add("{open + (start_micros + micros) * 1000},{dollars(bid)},{dollars(bid + 2)}\n")
  }

  rows
}
