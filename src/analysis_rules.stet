// What an analysis has to say, in terms of the quotes and the calendar. The claims on `analyze` use
// these words.
part of analysis

spec fn uncertainty_in(session: Session, settings: Settings) -> Int {
  if session.clock_uncertainty is some(own) { own } else { settings.clock_uncertainty }
}

// This is apart from `Settings.cut_rules`, so that a slip there doesn't change the claims too.
spec fn rules_in(settings: Settings) -> CutRules {
  CutRules { outlier_factor: settings.outlier_factor, max_gap: settings.max_gap }
}

// The grid can round a difference between the clocks to the shift on either side of it. This says
// that no market is named if the best shift could be such a difference.
spec fn respects_clocks(estimate: Estimate?, uncertainty: Int, step: Int) -> Bool {
  some(found) = estimate else return true
  every difference: Int {
    if -uncertainty < difference < uncertainty
        and -step <= found.lead.peak.shift - difference <= step {
      found.lead.verdict is :unresolved(_)
    }
  }
}

// This is `Lead.is_right_for`, for an estimate that may be missing.
spec fn is_judged_under(estimate: Estimate?, conditions: Conditions) -> Bool {
  opaque
  if estimate is some(found) { found.lead.is_right_for(found.curve, conditions) }
}

spec fn session_conditions(session: Session, settings: Settings) -> Conditions {
  Conditions { uncertainty: uncertainty_in(session, settings), step: settings.grid.step }
}

spec fn overall_conditions(sessions: [SessionResult], settings: Settings) -> Conditions {
  Conditions {
    uncertainty: largest_uncertainty(sessions, settings),
    step: settings.grid.step,
    has_mixed_signs: signs_disagree(sessions),
  }
}

// The largest of the option's uncertainty and those of the sessions that weren't skipped.
spec fn largest_uncertainty(sessions: [SessionResult], settings: Settings) -> Int {
  claim Int.min_value() <= result <= Int.max_value()

  last = sessions.last() else return settings.clock_uncertainty
  earlier = largest_uncertainty(sessions[..sessions.size - 1], settings)
  if last.estimate is none { earlier } else { max(earlier, last.uncertainty(settings)) }
}

spec fn signs_disagree(sessions: [SessionResult]) -> Bool {
  positive = sessions.sum(session => max(best_covariance(session.estimate), 0))
  negative = sessions.sum(session => max(-best_covariance(session.estimate), 0))
  5 * positive > negative and 5 * negative > positive
}

spec fn accounts_for(
  summary: FeedSummary,
  feed: Feed,
  sessions: [Period],
  halts: [Period],
) -> Bool {
  summary.quotes == feed.quotes.size
    and summary.tally.total() == feed.quotes.size
    and summary.tally.outside_sessions
      == feed.quotes.count(quote => not is_within(sessions, quote.time))
    and summary.tally.in_halt == feed.count_halted(sessions, halts)
}

// Whether a feed's summary lists just its outages, and counts just the quotes inside either feed's.
spec fn reports_outages(
  summary: FeedSummary,
  feed: Feed,
  other: Feed,
  sessions: [Period],
  halts: [Period],
  rules: CutRules,
) -> Bool {
  summary.outages
      == sessions.flat_map(session => pieces.session_outages(feed, session, halts, rules))
    and summary.tally.in_outage == sessions.sum(
      session => pieces.session_quotes_in_outages(feed, other, session, halts, rules)
    )
}

// Each overlapping pair of changes counts once, if both are in the same piece.
spec fn covariance_in(
  a: Feed,
  b: Feed,
  pieces: [Piece],
  factor: OutlierFactor?,
  shift: Int,
) -> Int {
  pieces.sum(piece => overlap_sum(piece.changes(a, factor), piece.changes(b, factor), shift))
}

spec fn moves_in(feed: Feed, pieces: [Piece], factor: OutlierFactor?) -> Bool {
  any piece in pieces { piece.changes(feed, factor).size > 0 }
}

// Whether a session is skipped just when a price never changes, and otherwise has the right curve.
spec fn measures(
  estimate: Estimate?,
  a: Feed,
  b: Feed,
  pieces: [Piece],
  settings: Settings,
) -> Bool {
  opaque
  factor = settings.outlier_factor
  both_move = moves_in(a, pieces, factor) and moves_in(b, pieces, factor)
  found = estimate else return not both_move
  both_move and follows_grid(found.curve, settings.grid) and every point in found.curve {
    point.covariance == covariance_in(a, b, pieces, factor, point.shift)
  }
}

spec fn covariance_at(session: SessionResult, i: Int) -> Int {
  if session.estimate is some(found) and 0 <= i < found.curve.size {
    found.curve[i].covariance
  } else {
    0
  }
}

spec fn adds_up(curve: [Point], sessions: [SessionResult], grid: Grid) -> Bool {
  follows_grid(curve, grid) and every i, point in curve {
    point.covariance == sessions.sum(session => covariance_at(session, i))
  }
}

// The rest of this file is only for the proof of `analyze`.

spec fn is_counted_up_to(
  tally: Tally,
  feed: Feed,
  sessions: [Period],
  end: Int,
  halts: [Period],
) -> Bool {
  require 0 <= end <= sessions.size

  done = sessions[..end]
  tally.outside_sessions == feed.quotes.size - feed.count_within(sessions)
    and tally.total() == tally.outside_sessions + done.sum(session => feed.quotes_in(session).size)
    and tally.in_halt == done.sum(session => feed.count_halted([session], halts))
}
