// It doesn't matter which file is given first.
import ../analysis {
  Analysis, Consistency, Market, Settings, ShiftRange, Showing, Step, UncertainSteps, market_with,
  overall_of, session_with, total_outage_time, two_sessions, under,
}
import ../calendar { Period }
import ../estimates { Estimate }

test "swapping the feeds mirrors the answer" {
  market = market_with([5000, 3000])
  forward = overall_of(market.analyze())
  backward = overall_of(market.swapped().analyze())
  expect backward.curve.map(point => point.covariance)
    == forward.curve.reversed().map(point => point.covariance)
  expect forward.lead.verdict == :a_leads and backward.lead.verdict == :b_leads
  expect backward.a == forward.b and backward.b == forward.a
}

fn expect_swapped(forward: Estimate?, backward: Estimate?) {
  expect backward?.a == forward?.b and backward?.b == forward?.a
  (some(before), some(after)) = (forward, backward) else return
  if before.lead.verdict is :unresolved(_) { expect after.lead.verdict == before.lead.verdict }
  for i, point in before.curve.reversed() {
    expect after.correlation(after.curve[i]) == before.correlation(point)
    expect after.corrected_correlation(after.curve[i]) == before.corrected_correlation(point)
  }
}

// The curves and the verdicts are proved to mirror. This covers the rest of the analysis too.
test "swapping any feeds swaps their figures, and keeps the doubts" (
  steps: List<(Showing, Showing)>,
  uncertain_steps: UncertainSteps,
  gap: Step?,
) {
  market = Market { ..two_sessions(steps), halts: [Period { start: 6000, end: 7000 }] }
  settings = Settings { ..under(uncertain_steps * 1000), outlier_factor: 1.0, max_gap: gap }
  forward = market.analyze(settings)
  backward = market.swapped().analyze(settings)
  expect backward.a == forward.b and backward.b == forward.a
  expect backward.cautions == forward.cautions
  expect total_outage_time(backward.sessions) == total_outage_time(forward.sessions)
  expect backward.consistency().a_leads == forward.consistency().b_leads
  expect_swapped(forward.overall, backward.overall)
  for i, session in forward.sessions {
    expect_swapped(session.estimate, backward.sessions[i].estimate)
  }
}

// There are few values, so that shifts often tie.
type Covariance = Int where -2 <= it <= 2

fn consistency_of(curves: [[Covariance; 5]]) -> Consistency {
  sessions = curves.map(curve => session_with(curve.map(value => Int(value))))
  Analysis { ..Market {}.analyze(), sessions }.consistency()
}

test "reversing any sessions' curves mirrors their consistency" (curves: List<[Covariance; 5]>) {
  forward = consistency_of(curves)
  var reversed = copy curves
  for edit curve in reversed { curve.reverse() }
  expect consistency_of(reversed) == Consistency {
    a_leads: forward.b_leads,
    b_leads: forward.a_leads,
    unresolved: forward.unresolved,
    best_shifts: forward.best_shifts.map(range => ShiftRange {
      lowest: -range.highest,
      median: -range.median,
      highest: -range.lowest,
    }),
  }
}
