// Wide spreads and spikes, and the two options for them.
import json
import server/scenarios { CommandResult }
import ../main {
  OneMove, compare, compare_rows, late_rise, open, quote_rows, quotes_from, saved_report,
  steady_rows, with_tool,
}

test "a spread is wide above 50 times the median, unless an option says otherwise" with scenarios {
  with_tool(() => {
    wide_rows = "{open + 90},100,150\n{open + 100},100,150.5\n{open + 110},100,100000\n"
    scenarios.write_file("early.csv", quotes_from(open) + wide_rows)
    for (option, dropped) in [("", 2), ("--outlier-factor 51", 1), ("--keep-outliers", 0)] {
      result = compare("early.csv late.csv", "--clock-uncertainty 5ns --json {option}")
      expect json.parse(result.stdout).at("a").at("tally").at("wide_spread").int() == dropped
    }
  })
}

// B shows these bids from 7 ms on, in cents from $100, with spreads of 2 cents.
const plain_bids = [
  0, 2, 4, 1, 4, 2, -1, -3, -6, -4, -1, -3, 0, -3, -5, -8, -10, -7, -5, -7, -4, -6, -9, -11,
]

// A shows the same mids 2 ms earlier, but for one spike. One of its spreads is 20 cents, and
// another is `wide` cents.
fn compare_with_outliers(wide: Int, spike: Int, option: Str) -> CommandResult {
  var a = "", b = ""
  for i, bid in plain_bids {
    spread = if i == 6 { wide } else if i == 9 { 20 } else { 2 }
    mid = 10_001 + bid + if i == 15 { spike } else { 0 }
    a.add(quote_rows([(5 + i, mid - spread / 2)], spread))
    b.add(quote_rows([(7 + i, 10_000 + bid)], 2))
  }

  compare_rows(a, b, "--clock-uncertainty 500us {option}")
}

test "--outlier-factor sets the limit on both spreads and spikes" with scenarios {
  with_tool(() => {
    expect compare_with_outliers(22, 60, "--outlier-factor 10")
      == saved_report("outlier_factor.txt")
  })
}

test "--keep-outliers keeps both wide spreads and spikes" with scenarios {
  with_tool(() => {
    expect compare_with_outliers(222, 360, "--keep-outliers") == saved_report("keep_outliers.txt")
  })
}

test "a wild quote is dropped in a quiet stretch, and a jump that lasts is kept" with scenarios {
  a = steady_rows(
    List.filled_by(21, ms => if ms == 5 { 89_999 } else if ms < 11 { -1 } else { 49 }),
    2,
  )
  b = OneMove { ..late_rise, first: 0 }.rows()
  with_tool(() => { expect compare_rows(a, b) == saved_report("quiet_spike.txt") })
}
