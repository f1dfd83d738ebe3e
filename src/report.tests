import ./cleaning { Tally }

// Every count is different, so that one in the wrong place shows.
fn summary_times(scale: Int) -> FeedSummary {
  tally = Tally {
    outside_sessions: scale,
    in_halt: 2 * scale,
    bad_price: 3 * scale,
    crossed: 4 * scale,
    wide_spread: 5 * scale,
    superseded: 6 * scale,
    spike: 7 * scale,
    unchanged: 8 * scale,
    used: 9 * scale,
  }

  FeedSummary { quotes: 45 * scale, out_of_order: 10 * scale, tally }
}

test "each count is shown under its own reason and feed" {
  expect quote_table(summary_times(1), summary_times(100), false) == """
    Quotes               A      B
    read                45  4,500
      outside sessions   1    100
      in a halt          2    200
      bad price          3    300
      crossed            4    400
      wide spread        5    500
      superseded         6    600
      spike              7    700
      unchanged          8    800
      used               9    900
    out of order        10  1,000

    """
}
