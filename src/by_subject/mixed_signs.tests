// There's no overall lead if the correlation changes sign between sessions.
import json
import server/scenarios { CommandResult }
import ../analysis {
  Market, Settings, overall_of, overall_verdict, quotes_of, second, session_from, usual,
}
import ../lead { Grid }
import ../main {
  compare_rows, early_rise, late_fall, late_rise, periods_csv, saved_report, with_tool,
}
import ../samples { simulated_feeds }

// B follows A in each session, but falls in the third.
fn compare_with_one_fall(count: Size, options: Str = "--clock-uncertainty 500us") -> CommandResult {
  starts = List.filled_by(count, i => 100 * i)
  a = starts.map(start => early_rise.rows(start))
  b = starts.map(start => if start == 200 { late_fall.rows(start) } else { late_rise.rows(start) })
  sessions = periods_csv(starts.map(start => (start, start + 100)))
  compare_rows(a.join(""), b.join(""), options, sessions)
}

test "there's no overall lead if over a fifth as much covariance has the other sign"
    with scenarios {
  with_tool(() => {
    expect compare_with_one_fall(5) == saved_report("mixed_signs.txt")
    expect compare_with_one_fall(6) == saved_report("a_fifth_opposed.txt")
    document = json.parse(compare_with_one_fall(5, "--clock-uncertainty 500us --json").stdout)
    expect document.at("overall").at("unresolved_because").text() == "mixed_signs"
  })
}

test "signs are weighed at each session's own best shift, resolved or not, if it has one" {
  sign = each(1, -1)
  leading = [0, 0, 0, 0, 10 * sign]
  expect overall_verdict([leading, [0, 0, -2 * sign, 0, 0]]) == :a_leads
  expect overall_verdict([leading, [0, 0, -3 * sign, 0, 0]]) == :unresolved(:mixed_signs)
  expect overall_verdict([leading, [0, -3 * sign, 0, 3, 0]]) == :a_leads
}

test "mixed signs come after no covariance, and before any other reason" {
  expect overall_verdict([[0, 0, 0, 0, 1], [0, 0, 0, 0, -1]]) == :unresolved(:no_covariance)
  expect overall_verdict([[0, 0, 2, 0, 0], [0, 0, -1, 0, 0]]) == :unresolved(:mixed_signs)
  expect overall_verdict([[0, 0, 0, 0, 1], [-1, 0, 0, 0, 0]]) == :unresolved(:mixed_signs)
}

// A quiet day has a third as many quotes.
data Day { is_inverse: Bool, is_quiet: Bool }

test "whatever sign each session's correlation has, a lead that's named is the true one" (
  days: [Day; 4],
  seed: u16,
) {
  var market = Market {}
  for i, day in days {
    (a, b) = simulated_feeds(Int(seed) + i, 10_000, if day.is_inverse { -0.8 } else { 0.8 }, 10_000)
    stride = if day.is_quiet { 3 } else { 1 }
    market.a.append(quotes_of(a, i * second, 1.0).chunks(stride).map(run => run[0]))
    market.b.append(quotes_of(b, i * second, 1.0).chunks(stride).map(run => run[0]))
    market.sessions.push(session_from(i * second, (i + 1) * second))
  }

  settings = Settings { ..usual, grid: Grid { step: 5000, each_way: 6 } }
  found = overall_of(market.analyze(settings)).lead
  has_one_sign = days.all(day => day.is_inverse == days[0].is_inverse)
  if has_one_sign or found.verdict is :a_leads | :b_leads {
    expect found.verdict == :a_leads and found.peak.shift == 10_000
  }
}
