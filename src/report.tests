import ./cleaning { Tally }
import ./outages { Outage }

// Every count is different, so that one in the wrong place shows.
fn summary_times(scale: Int) -> FeedSummary {
  tally = Tally {
    outside_sessions: scale,
    in_halt: 2 * scale,
    bad_price: 3 * scale,
    crossed: 4 * scale,
    wide_spread: 5 * scale,
    superseded: 6 * scale,
    spike: 7 * scale,
    unchanged: 8 * scale,
    used: 9 * scale,
  }

  FeedSummary { quotes: 45 * scale, out_of_order: 10 * scale, tally }
}

test "each count is shown under its own reason and feed" {
  expect quote_table(summary_times(1), summary_times(100), false) == """
    Quotes               A      B
    read                45  4,500
      outside sessions   1    100
      in a halt          2    200
      bad price          3    300
      crossed            4    400
      wide spread        5    500
      superseded         6    600
      spike              7    700
      unchanged          8    800
      used               9    900
    out of order        10  1,000

    """
}

test "counts of outages have commas" {
  outages = List.filled_by(1234, i => Outage { start: 2 * i, end: 2 * i + 2 })
  summary = FeedSummary { ..summary_times(1), outages }
  settings = Settings { grid: lead.Grid { step: 1, each_way: 0 }, clock_uncertainty: 0 }
  analysis = Analysis {
    settings,
    a: summary,
    b: summary,
    sessions: [],
    overall: none,
    cautions: [],
  }

  expect outage_line(analysis, 1).starts_with("Outages of over 1ns: 1,234 in A and 1,234 in B, ")
}
