// What the pieces have to be, in terms of the quotes and the calendar. Each name says whether it
// covers one stretch or a whole session.
part of pieces

// Part of a stretch. Its quotes are cleaned with all of the stretch's, and not by themselves.
pub spec data Piece { stretch: Period, period: Period }

// One feed's outages, which the other feed has no part in.
spec fn stretch_outages(feed: Feed, stretch: Period, rules: CutRules) -> [Outage] {
  outages.outages_among(feed.passed(stretch, rules.outlier_factor), stretch, rules.max_gap)
}

// Counts a feed's quotes that passed cleaning, and lie strictly inside an outage of either feed.
spec fn stretch_quotes_in_outages(
  feed: Feed,
  other: Feed,
  stretch: Period,
  rules: CutRules,
) -> Int {
  opaque
  feed.passed(stretch, rules.outlier_factor).count(
    tick => outages.is_inside(stretch_outages(feed, stretch, rules), tick.time)
      or outages.is_inside(stretch_outages(other, stretch, rules), tick.time)
  )
}

spec fn stretch_pieces(a: Feed, b: Feed, stretch: Period, rules: CutRules) -> [Piece] {
  opaque
  both = stretch_outages(a, stretch, rules) + stretch_outages(b, stretch, rules)
  outages.pieces_around(both, stretch).map(period => Piece { stretch, period })
}

pub spec fn session_outages(
  feed: Feed,
  session: Period,
  halts: [Period],
  rules: CutRules,
) -> [Outage] {
  calendar.open_runs(session, halts).flat_map(stretch => stretch_outages(feed, stretch, rules))
}

pub spec fn session_quotes_in_outages(
  feed: Feed,
  other: Feed,
  session: Period,
  halts: [Period],
  rules: CutRules,
) -> Int {
  stretches = calendar.open_runs(session, halts)
  stretches.sum(stretch => stretch_quotes_in_outages(feed, other, stretch, rules))
}

pub spec fn session_pieces(
  a: Feed,
  b: Feed,
  session: Period,
  halts: [Period],
  rules: CutRules,
) -> [Piece] {
  opaque
  calendar.open_runs(session, halts).flat_map(stretch => stretch_pieces(a, b, stretch, rules))
}

spec fn lies_in(series: [Tick], start: Int, end: Int) -> Bool {
  every tick in series { start <= tick.time < end }
}

spec fn ticks_in(passed: [Tick], period: Period) -> [Tick] {
  passed.filter(tick => period.holds(tick.time))
}

// The price changes between the piece's quotes that pass cleaning.
pub spec fn Piece.changes(self, feed: Feed, factor: OutlierFactor?) -> [Change] {
  opaque
  cleaning.quoted_changes(ticks_in(feed.passed(@stretch, factor), @period))
}

spec fn has_changes_of(
  all_series: [Series],
  feed: Feed,
  pieces: [Piece],
  factor: OutlierFactor?,
) -> Bool {
  all_series.size == pieces.size
    and every i, piece in pieces { changes_in(all_series[i]) == piece.changes(feed, factor) }
}

// Whether the market was open at every instant from a series' first tick to its last.
spec fn is_unbroken(series: [Tick], session: Period, halts: [Period]) -> Bool {
  every from in series {
    every to in series {
      session.start <= from.time
        and to.time < session.end
        and every halt in halts { to.time < halt.start or halt.end <= from.time }
    }
  }
}

// Whether each price change runs from one quote that passed to the next.
spec fn joins_neighbors(series: [Tick], passed: [Tick]) -> Bool {
  every i in 1..series.size {
    series[i].log_price == series[i - 1].log_price
      or cleaning.are_consecutive(passed, series[i - 1].time, series[i].time)
  }
}

// A series merges a run of repeats into one interval, which may be of any length.
spec fn has_no_long_change(series: [Tick], max_gap: MaxGap?) -> Bool {
  limit = max_gap else return true
  every i in 1..series.size {
    series[i].log_price == series[i - 1].log_price or series[i].time - series[i - 1].time <= limit
  }
}

// Whether both series are wholly before the outage, or both wholly after it.
spec fn are_on_one_side(a: [Tick], b: [Tick], outage: Outage) -> Bool {
  ((every tick in a { tick.time <= outage.start })
      and (every tick in b { tick.time <= outage.start }))
    or ((every tick in a { outage.end <= tick.time })
      and (every tick in b { outage.end <= tick.time }))
}

spec fn Cut.avoids(self, outages: [Outage]) -> Bool {
  @a.series.size == @b.series.size and every i in 0..@a.series.size {
    every outage in outages { are_on_one_side(@a.series[i], @b.series[i], outage) }
  }
}

spec fn CutFeed.lies_in(self, start: Int, end: Int) -> Bool {
  (every series in @series { lies_in(series, start, end) })
    and every outage in @outages { start <= outage.start and outage.end <= end }
}

// Whether each of the session's quotes was counted once, and as halted only if a halt holds it.
spec fn counts_session(tally: Tally, feed: Feed, session: Period, halts: [Period]) -> Bool {
  tally.total() == feed.quotes_in(session).size
    and tally.in_halt == feed.count_halted([session], halts)
    and tally.outside_sessions == 0
}

// Without a longest gap, the pieces are the stretches, and have all of their changes.
pub proof fn no_gap_cuts_nothing(a: Feed, b: Feed, stretch: Period, factor: OutlierFactor?) {
  spec whole = Piece { stretch, period: stretch }
  claim stretch_pieces(a, b, stretch, CutRules { outlier_factor: factor }) == [whole]
  claim whole.changes(a, factor) == cleaning.quoted_changes(a.passed(stretch, factor))

  calendar.no_halts_leave_one_run(stretch)
  filter_all(a.passed(stretch, factor), tick => stretch.holds(tick.time))
}

pub proof fn swapping_keeps_the_pieces(
  a: Feed,
  b: Feed,
  session: Period,
  halts: [Period],
  rules: CutRules,
) {
  claim session_pieces(a, b, session, halts, rules) == session_pieces(b, a, session, halts, rules)

  prove every stretch in calendar.open_runs(session, halts) {
    stretch_pieces(a, b, stretch, rules) == stretch_pieces(b, a, stretch, rules)
  } by {
    outages.order_of_feeds_is_ignored(
      stretch_outages(a, stretch, rules),
      stretch_outages(b, stretch, rules),
      stretch,
    )
  }
}

// No tick is in two pieces.
proof fn sizes_add_up(passed: [Tick], pieces: [Period]) {
  require every i in 1..pieces.size { pieces[i - 1].end < pieces[i].start }
  claim pieces.sum(piece => ticks_in(passed, piece).size)
      + passed.count(tick => not is_within(pieces, tick.time))
    == passed.size

  if pieces.size > 0 {
    sizes_add_up(passed, pieces[..pieces.size - 1])
    last_piece_adds(passed, pieces)
  }
}

proof fn last_piece_adds(passed: [Tick], pieces: [Period]) {
  require pieces.size > 0

  spec earlier = pieces[..pieces.size - 1]
  spec last = pieces[pieces.size - 1]

  require every piece in earlier { piece.end <= last.start }

  claim passed.count(tick => not is_within(earlier, tick.time))
    == passed.count(tick => not is_within(pieces, tick.time)) + ticks_in(passed, last).size
}
