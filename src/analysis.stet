// Runs the estimators on each session, and on all of them together.
part analysis_rules, swapping

import ./calendar { Period, Session, Sessions, is_within, periods_of }
import ./cautions { Caution, Findings }
import ./cleaning { OutlierFactor, Tally }
import ./estimates { Estimate, best_covariance }
import ./feed { Feed }
import ./hayashi_yoshida { overlap_sum }
import ./lead { Conditions, Grid, Point, Shift, follows_grid }
import ./outages { MaxGap, Outage }
import ./pieces { Cut, CutFeed, CutRules, Piece, PooledFeed, session_pieces }
import ./ticks { Series, changes_in, count_prices }
import ./volatility { SlowScale }

pub data Settings {
  grid: Grid,
  clock_uncertainty: Int,  // in nanoseconds, for any session that doesn't have its own
  slow_scale: SlowScale? = none,
  outlier_factor: OutlierFactor? = none,  // none keeps outliers
  max_gap: MaxGap? = none,                // none looks for no outages
}

fn Settings.cut_rules(self) -> CutRules {
  CutRules { outlier_factor: @outlier_factor, max_gap: @max_gap }
}

// A session has no estimate if either feed's price never changed in it. Its open time is what
// halts leave, and includes the time that outages took. Both are in nanoseconds.
pub data SessionResult {
  period: Period,
  own_uncertainty: Int? = none,
  open_time: Int,
  outage_time: Int,
  estimate: Estimate?,
}

// The clock uncertainty that a session goes by.
pub fn SessionResult.uncertainty(self, settings: Settings) -> Int {
  @own_uncertainty else settings.clock_uncertainty
}

spec fn SessionResult.verdict(self) -> lead.Verdict? { @estimate?.lead.verdict }

pub fn total_open_time(sessions: [SessionResult]) -> Int {
  sessions.sum(session => session.open_time)
}

pub fn total_outage_time(sessions: [SessionResult]) -> Int {
  sessions.sum(session => session.outage_time)
}

pub data FeedSummary { quotes: Int, out_of_order: Int, tally: Tally, outages: List<Outage> = [] }

pub data Analysis {
  settings: Settings,
  a: FeedSummary,
  b: FeedSummary,
  sessions: List<SessionResult>,
  overall: Estimate?,  // for the sessions that have an estimate, if any has
  cautions: List<Caution>,
}

fn has_change(all_series: [Series]) -> Bool {
  claim result == any series in all_series { changes_in(series).size > 0 }

  all_series.any(series => count_prices(series) >= 2)
}

fn estimate_from(
  a: [Series],
  b: [Series],
  take curve: List<Point>,
  conditions: Conditions,
  slow_scale: SlowScale?,
) -> Estimate {
  claim respects_clocks(result, conditions.uncertainty, conditions.step)
  claim if conditions.has_mixed_signs { result.lead.verdict is :unresolved(_) }
  claim is_judged_under(result, conditions)
  claim result.curve == old curve

  Estimate {
    a: volatility.estimate(a, slow_scale),
    b: volatility.estimate(b, slow_scale),
    lead: lead.decide(curve, conditions),
    curve,
  }
}

fn measure(session: Session, cut: Cut, settings: Settings) -> SessionResult {
  (a, b) = (cut.a.series, cut.b.series)
  var measured = SessionResult {
    period: session.period,
    own_uncertainty: session.clock_uncertainty,
    open_time: cut.open_time,
    outage_time: cut.outage_time,
    estimate: none,
  }

  if has_change(a) and has_change(b) {
    curve = lead.scan(a, b, settings.grid)
    conditions = Conditions {
      uncertainty: measured.uncertainty(settings),
      step: settings.grid.step,
    }

    measured.estimate = estimate_from(a, b, curve, conditions, settings.slow_scale)
  }

  measured
}

fn summed_curve(sessions: [SessionResult], grid: Grid) -> List<Point> {
  claim adds_up(result, sessions, grid)

  var sum = grid.shifts().map(shift => Point { shift, covariance: 0 })
  for session in sessions {
    if session.estimate is some(found) {
      for i, point in found.curve { sum[i].covariance += point.covariance }
    }
  }

  sum
}

// Sessions of opposite signs cancel in the overall curve, and what's left can peak at any shift.
fn has_mixed_signs(sessions: [SessionResult]) -> Bool {
  claim result == signs_disagree(sessions)

  var positive: i128 = 0, negative: i128 = 0
  for at, session in sessions {
    invariant positive == sessions[..at].sum(done => max(best_covariance(done.estimate), 0))
    invariant negative == sessions[..at].sum(done => max(-best_covariance(done.estimate), 0))

    if session.estimate?.best_point() is some(best) {
      if best.covariance > 0 { positive += best.strength() } else { negative += best.strength() }
    }
  }

  5 * min(positive, negative) > max(positive, negative)
}

// The overall curve mixes the clocks of all the sessions that weren't skipped. So its lead goes by
// the worst of those and the option's.
fn overall_uncertainty(sessions: [SessionResult], settings: Settings) -> Int {
  claim result == largest_uncertainty(sessions, settings)
  claim result >= settings.clock_uncertainty
  claim every session in sessions {
    if session.estimate is not none { result >= session.uncertainty(settings) }
  }

  var largest = settings.clock_uncertainty
  for session in sessions {
    if session.estimate is not none { largest = max(largest, session.uncertainty(settings)) }
  }

  largest
}

// Takes each feed's series in the sessions that weren't skipped.
fn overall_estimate(
  a: [Series],
  b: [Series],
  sessions: [SessionResult],
  settings: Settings,
) -> Estimate? {
  claim (result is none) == every session in sessions { session.estimate is none }
  claim if result is some(overall) { adds_up(overall.curve, sessions, settings.grid) }
  claim respects_clocks(result, settings.clock_uncertainty, settings.grid.step)
  claim every session in sessions {
    if session.estimate is not none {
      respects_clocks(result, session.uncertainty(settings), settings.grid.step)
    }
  }

  claim if result is some(overall) and signs_disagree(sessions) {
    overall.lead.verdict is :unresolved(_)
  }

  claim is_judged_under(result, overall_conditions(sessions, settings))

  if sessions.all(session => session.estimate is none) { return none }
  conditions = Conditions {
    uncertainty: overall_uncertainty(sessions, settings),
    step: settings.grid.step,
    has_mixed_signs: has_mixed_signs(sessions),
  }

  estimate_from(a, b, summed_curve(sessions, settings.grid), conditions, settings.slow_scale)
}

fn cautions_on(
  overall: Estimate?,
  a: PooledFeed,
  b: PooledFeed,
  sessions: [SessionResult],
  settings: Settings,
) -> List<Caution> {
  found = overall else return []
  cautions.about(Findings {
    overall: found,
    a,
    b,
    chosen_scale: settings.slow_scale,
    skipped_sessions: sessions.count(session => session.estimate is none),
    open_time: total_open_time(sessions),
    outage_time: total_outage_time(sessions),
  })
}

// Counts just the quotes that are outside the sessions, until each session is added.
fn summary_of(feed: Feed, sessions: Sessions) -> FeedSummary {
  FeedSummary {
    quotes: feed.size(),
    out_of_order: feed.out_of_order,
    tally: feed.start_tally(periods_of(sessions)),
  }
}

fn FeedSummary.add(edit self, cut: CutFeed) {
  @tally.add(cut.tally)
  @outages.extend(cut.outages)
}

pub fn analyze(
  a: Feed,
  b: Feed,
  sessions: Sessions,
  halts: [Period],
  settings: Settings,
) -> Analysis {
  spec periods = periods_of(sessions)
  spec rules = rules_in(settings)

  // No difference between the clocks is rounded up into a lead, overall or in any session.
  claim respects_clocks(result.overall, settings.clock_uncertainty, settings.grid.step)
  claim every i, session in result.sessions {
    respects_clocks(session.estimate, uncertainty_in(sessions[i], settings), settings.grid.step)
  }

  // Nor is one that's within the uncertainty of any session that the overall curve draws on.
  claim every i, session in result.sessions {
    if session.estimate is not none {
      respects_clocks(result.overall, uncertainty_in(sessions[i], settings), settings.grid.step)
    }
  }

  // Every session is reported, with the covariance of all its pieces at each shift.
  claim result.sessions.size == sessions.size
  claim every i, session in result.sessions {
    session.period == periods[i]
      and measures(session.estimate, a, b, session_pieces(a, b, periods[i], halts, rules), settings)
  }

  // The overall curve is the sum of the sessions', and is missing only if all of them were skipped.
  claim (result.overall is none) == every session in result.sessions { session.estimate is none }
  claim if result.overall is some(overall) {
    adds_up(overall.curve, result.sessions, settings.grid)
  }

  // Sessions whose correlations have opposite signs cancel, and what's left never passes for a
  // lead.
  claim if result.overall is some(overall) and signs_disagree(result.sessions) {
    overall.lead.verdict is :unresolved(_)
  }

  // Otherwise a market is named exactly when its lead is clear on the curve that's reported.
  claim is_judged_under(result.overall, overall_conditions(result.sessions, settings))
  claim every i, session in result.sessions {
    is_judged_under(session.estimate, session_conditions(sessions[i], settings))
  }

  // Each session is reported with its own clock uncertainty, and with the one that it went by.
  claim every i, session in result.sessions {
    session.own_uncertainty == sessions[i].clock_uncertainty
      and session.uncertainty(settings) == uncertainty_in(sessions[i], settings)
  }

  // No quote vanishes, and none is written off as outside sessions or halted unless it was.
  claim accounts_for(result.a, a, periods, halts) by {
    feed.counts_add_up(a, periods)
    feed.halted_counts_add_up(a, periods, halts)
  }

  claim accounts_for(result.b, b, periods, halts) by {
    feed.counts_add_up(b, periods)
    feed.halted_counts_add_up(b, periods, halts)
  }

  // Every outage is listed, and just the quotes that passed and lie inside one are counted there.
  claim reports_outages(result.a, a, b, periods, halts, rules)
  claim reports_outages(result.b, b, a, periods, halts, rules)

  var a_summary = summary_of(a, sessions), b_summary = summary_of(b, sessions)
  var results = List<SessionResult>(), a_pool = PooledFeed {}, b_pool = PooledFeed {}
  for at, listed in sessions {
    invariant is_counted_up_to(a_summary.tally, a, periods, at, halts)
    invariant is_counted_up_to(b_summary.tally, b, periods, at, halts)
    invariant results.size == at
    invariant every i, session in results {
      session.period == periods[i]
        and measures(
          session.estimate,
          a,
          b,
          session_pieces(a, b, periods[i], halts, rules),
          settings,
        )
    }

    cut = pieces.cut_session(a, b, listed.period, halts, settings.cut_rules())
    a_summary.add(cut.a)
    b_summary.add(cut.b)
    session = measure(listed, cut, settings)
    if session.estimate is not none {
      a_pool.add(take cut.a)
      b_pool.add(take cut.b)
    }

    results.push(session)
  }

  overall = overall_estimate(a_pool.series, b_pool.series, results, settings)
  doubts = cautions_on(overall, a_pool, b_pool, results, settings)
  Analysis { settings, a: a_summary, b: b_summary, sessions: results, overall, cautions: doubts }
}

pub fn Analysis.has_own_uncertainties(self) -> Bool {
  @sessions.any(session => session.own_uncertainty is not none)
}

pub table Side | label: Str {
  a            | "A"
  b            | "B"
}

pub data FeedOutage { feed: Side, outage: Outage }

// Returns both feeds' outages, earliest first, and then A's before B's.
pub fn Analysis.outages(self) -> List<FeedOutage> {
  var both = @a.outages.map(outage => FeedOutage { feed: :a, outage })
  both.append(@b.outages.map(outage => FeedOutage { feed: :b, outage }))
  both.sort_by_int(listed => listed.outage.start)
  both
}

// How the sessions that have an estimate compare with one another.
pub data Consistency { a_leads: Int, b_leads: Int, unresolved: Int, best_shifts: ShiftRange? }

pub data ShiftRange { lowest: Shift, median: Shift, highest: Shift }

pub fn Consistency.sessions(self) -> Int { @a_leads + @b_leads + @unresolved }

fn range_of(shifts: [Shift]) -> ShiftRange? {
  if shifts.is_empty() { return none }
  rising = shifts.sorted()
  middle_two = i128(rising[(rising.size - 1) / 2]) + rising[rising.size / 2]
  ShiftRange { lowest: rising[0], median: Int(middle_two / 2), highest: rising[rising.size - 1] }
}

pub fn Analysis.consistency(self) -> Consistency {
  claim result.a_leads == @sessions.count(session => session.verdict() == :a_leads)
  claim result.b_leads == @sessions.count(session => session.verdict() == :b_leads)
  claim result.unresolved == @sessions.count(session => session.verdict() is some(:unresolved(_)))

  leads = @sessions.filter_map(session => session.estimate?.lead)
  Consistency {
    a_leads: leads.count(found => found.verdict == :a_leads),
    b_leads: leads.count(found => found.verdict == :b_leads),
    unresolved: leads.count(found => found.verdict is :unresolved(_)),
    best_shifts: range_of(@sessions.filter_map(session => session.estimate?.best_point()?.shift)),
  }
}
