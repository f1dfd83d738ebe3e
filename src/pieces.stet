// Cleans both feeds in one session, and gives each a series for every piece of it. Halts cut a
// session into stretches, and an outage in either feed cuts a stretch into pieces.
part piece_rules

import ./calendar { Period, is_within }
import ./cleaning { OutlierFactor, Tally }
import ./feed { Feed }
import ./outages { MaxGap, Outage }
import ./ticks { Change, Series, Tick, changes_in }

// With no factor, outliers are kept. With no longest gap there are no outages, so each stretch is
// one piece.
pub data CutRules { outlier_factor: OutlierFactor? = none, max_gap: MaxGap? = none }

// One feed's series for each piece and its own outages, both in time order, and what became of its
// quotes.
pub data CutFeed { series: List<Series> = [], outages: List<Outage> = [], tally: Tally = Tally {} }

fn CutFeed.append(edit self, take later: CutFeed) {
  @series.append(later.series)
  @outages.append(later.outages)
  @tally.add(later.tally)
}

// Both feeds over one stretch, or one session. Their series at one position are from the same
// piece. Times are in nanoseconds.
pub data Cut {
  a: CutFeed = CutFeed {},
  b: CutFeed = CutFeed {},
  open_time: Int = 0,
  outage_time: Int = 0,
}

fn Cut.append(edit self, take later: Cut) {
  @a.append(later.a)
  @b.append(later.b)
  @open_time += later.open_time
  @outage_time += later.outage_time
}

// One feed's series in all the sessions that weren't skipped, and how many of its quotes there
// repeated the mid.
pub data PooledFeed { series: List<Series> = [], repeats: Int = 0 }

pub fn PooledFeed.add(edit self, take cut: CutFeed) {
  @repeats += cut.tally.unchanged
  @series.append(cut.series)
}

fn ticks_during(passed: Series, piece: Period) -> [Tick] {
  claim result == ticks_in(passed, piece)
  claim every i in 1..result.size {
    cleaning.are_consecutive(passed, result[i - 1].time, result[i].time)
  }

  first = passed.partition_point(tick => tick.time < piece.start)
  end = passed.partition_point(tick => tick.time < piece.end)
  proof feed.filter_is_a_slice(passed, tick => piece.holds(tick.time), first, end)
  passed[first..end]
}

// Returns a series for each piece, and counts the quotes that none of them holds.
fn split(passed: Series, pieces: [Period], edit tally: Tally) -> List<Series> {
  proved require every i in 1..pieces.size { pieces[i - 1].end < pieces[i].start }
  claim result.size == pieces.size
  claim every i, piece in pieces {
    changes_in(result[i]) == cleaning.quoted_changes(ticks_in(passed, piece))
  }

  claim every i, piece in pieces { lies_in(result[i], piece.start, piece.end) }
  claim every series in result { joins_neighbors(series, passed) }
  claim tally.total() == old tally.total() + passed.size
  claim tally.in_outage
      == old tally.in_outage + passed.count(tick => not is_within(pieces, tick.time)) by {
    sizes_add_up(passed, pieces)
  }

  var all_series = List<Series>(), in_outage = passed.size
  for at, piece in pieces {
    invariant all_series.size == at
    invariant in_outage == passed.size - pieces[..at].sum(done => ticks_in(passed, done).size)

    kept = ticks_during(passed, piece)
    in_outage -= kept.size
    all_series.push(cleaning.to_series(kept, edit tally))
  }

  tally.in_outage += in_outage
  all_series
}

fn cut_stretch(a: Feed, b: Feed, stretch: Period, rules: CutRules) -> Cut {
  spec its_pieces = stretch_pieces(a, b, stretch, rules)
  claim has_changes_of(result.a.series, a, its_pieces, rules.outlier_factor)
  claim has_changes_of(result.b.series, b, its_pieces, rules.outlier_factor)
  claim result.a.lies_in(stretch.start, stretch.end)
  claim result.b.lies_in(stretch.start, stretch.end)
  claim result.avoids(result.a.outages)
  claim result.avoids(result.b.outages)
  claim every series in result.a.series { has_no_long_change(series, rules.max_gap) }
  claim every series in result.b.series { has_no_long_change(series, rules.max_gap) }
  claim result.a.tally.total() == a.quotes_in(stretch).size
  claim result.b.tally.total() == b.quotes_in(stretch).size
  claim result.a.tally.outside_sessions == 0 and result.a.tally.in_halt == 0
  claim result.b.tally.outside_sessions == 0 and result.b.tally.in_halt == 0
  claim result.a.tally.in_outage == stretch_quotes_in_outages(a, b, stretch, rules)
  claim result.b.tally.in_outage == stretch_quotes_in_outages(b, a, stretch, rules)
  claim result.a.outages == stretch_outages(a, stretch, rules)
  claim result.b.outages == stretch_outages(b, stretch, rules)

  var a_tally = Tally {}, b_tally = Tally {}
  a_passed = a.clean(stretch, rules.outlier_factor, edit a_tally)
  b_passed = b.clean(stretch, rules.outlier_factor, edit b_tally)
  a_outages = outages.find(a_passed, stretch, rules.max_gap)
  b_outages = outages.find(b_passed, stretch, rules.max_gap)
  both = a_outages + b_outages
  pieces = outages.pieces_left(stretch, both)

  // Each quote that passed is in a piece, or else inside one feed's outage.
  prove every tick in a_passed + b_passed {
    is_within(pieces, tick.time)
      != (outages.is_inside(a_outages, tick.time) or outages.is_inside(b_outages, tick.time))
  }

  a_series = split(a_passed, pieces, edit a_tally)
  b_series = split(b_passed, pieces, edit b_tally)
  Cut {
    a: CutFeed { series: a_series, outages: a_outages, tally: a_tally },
    b: CutFeed { series: b_series, outages: b_outages, tally: b_tally },
    open_time: stretch.length(),
    outage_time: outages.time_taken(stretch, both),
  }
}

pub fn cut_session(a: Feed, b: Feed, session: Period, halts: [Period], rules: CutRules) -> Cut {
  // No price change, over one tick or many, spans a halt or a session boundary.
  claim every series in result.a.series { is_unbroken(series, session, halts) }
  claim every series in result.b.series { is_unbroken(series, session, halts) }

  // No price change spans any part of either feed's outage, and none can be paired across one.
  claim result.avoids(result.a.outages)
  claim result.avoids(result.b.outages)

  // No price change takes longer than the longest gap.
  claim every series in result.a.series { has_no_long_change(series, rules.max_gap) }
  claim every series in result.b.series { has_no_long_change(series, rules.max_gap) }

  // Every piece has its series, with all of its changes.
  spec pieces = session_pieces(a, b, session, halts, rules)
  claim has_changes_of(result.a.series, a, pieces, rules.outlier_factor)
  claim has_changes_of(result.b.series, b, pieces, rules.outlier_factor)

  claim counts_session(result.a.tally, a, session, halts)
  claim counts_session(result.b.tally, b, session, halts)

  // Every outage is listed, and just the quotes that passed and lie inside one are counted there.
  claim result.a.outages == session_outages(a, session, halts, rules)
  claim result.b.outages == session_outages(b, session, halts, rules)
  claim result.a.tally.in_outage == session_quotes_in_outages(a, b, session, halts, rules)
  claim result.b.tally.in_outage == session_quotes_in_outages(b, a, session, halts, rules)

  stretches = calendar.stretches(session, halts)
  var cut = Cut {}
  for at, stretch in stretches {
    spec done = stretches[..at]
    spec reached = if at == 0 { session.start } else { stretches[at - 1].end }
    spec pieces_done = done.flat_map(each => stretch_pieces(a, b, each, rules))

    // Each stretch's series and outages come after all that's been cut so far.
    invariant cut.a.lies_in(session.start, reached)
    invariant cut.b.lies_in(session.start, reached)
    invariant cut.avoids(cut.a.outages) and cut.avoids(cut.b.outages)

    // Each piece so far has its series in both feeds.
    invariant has_changes_of(cut.a.series, a, pieces_done, rules.outlier_factor)
      and has_changes_of(cut.b.series, b, pieces_done, rules.outlier_factor)

    // A's quotes are counted wherever they lie inside either feed's outage.
    invariant cut.a.tally.in_outage
      == done.sum(each => stretch_quotes_in_outages(a, b, each, rules))

    // B's quotes are counted as A's are, with the feeds swapped.
    invariant cut.b.tally.in_outage
      == done.sum(each => stretch_quotes_in_outages(b, a, each, rules))

    // Every quote of those stretches is counted, and no other.
    invariant cut.a.tally.total() == done.sum(each => a.quotes_in(each).size)
    invariant cut.b.tally.total() == done.sum(each => b.quotes_in(each).size)
    invariant cut.a.tally.outside_sessions == 0 and cut.a.tally.in_halt == 0
    invariant cut.b.tally.outside_sessions == 0 and cut.b.tally.in_halt == 0

    cut.append(cut_stretch(a, b, stretch, rules))
  }

  proof feed.rest_are_halted(a, session, halts, stretches)
  proof feed.rest_are_halted(b, session, halts, stretches)
  cut.a.tally.in_halt += a.count_between(stretches, session)
  cut.b.tally.in_halt += b.count_between(stretches, session)
  cut
}
