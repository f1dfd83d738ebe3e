// Proves that it doesn't matter which file is given first.
part of analysis

spec fn are_mirrored(forward: Estimate?, backward: Estimate?) -> Bool {
  first = forward else return backward is none
  backward is some(second)
    and lead.are_mirrored(first.curve, second.curve)
    and first.lead.mirrors(second.lead)
}

// Swapping the feeds finds the same outages, reverses each curve, and names the same market with
// the same lead. The signs are mixed both ways or neither.
pub proof fn swapping_mirrors_the_answer(
  a: Feed,
  b: Feed,
  sessions: Sessions,
  halts: [Period],
  settings: Settings,
) {
  require analyze(a, b, sessions, halts, settings) returns _
  require analyze(b, a, sessions, halts, settings) returns _

  spec forward = analyze(a, b, sessions, halts, settings)
  spec backward = analyze(b, a, sessions, halts, settings)
  claim forward.a.outages == backward.b.outages and forward.b.outages == backward.a.outages
  claim are_mirrored(forward.overall, backward.overall)
  claim (forward.overall?.lead.verdict == :unresolved(:mixed_signs))
    == (backward.overall?.lead.verdict == :unresolved(:mixed_signs))
  claim every i in 0..sessions.size {
    are_mirrored(forward.sessions[i].estimate, backward.sessions[i].estimate)
  }

  prove every i in 0..sessions.size {
    are_mirrored(forward.sessions[i].estimate, backward.sessions[i].estimate)
      and best_covariance(forward.sessions[i].estimate)
        == best_covariance(backward.sessions[i].estimate)
  } by {
    pieces.swapping_keeps_the_pieces(a, b, sessions[i].period, halts, rules_in(settings))
    session_is_mirrored(
      forward.sessions[i].estimate,
      backward.sessions[i].estimate,
      a,
      b,
      session_pieces(a, b, sessions[i].period, halts, rules_in(settings)),
      session_conditions(sessions[i], settings),
      settings,
    )
  }

  if forward.overall is some(first) and backward.overall is some(second) {
    totals_are_mirrored(
      first.curve, second.curve, forward.sessions, backward.sessions, settings.grid,
    )
    spec conditions = overall_conditions(forward.sessions, settings)
    prove conditions == overall_conditions(backward.sessions, settings)
    overall_is_mirrored(first, second, conditions, settings.grid)
  }
}

proof fn covariance_is_mirrored(
  a: Feed,
  b: Feed,
  pieces: [Piece],
  factor: OutlierFactor?,
  shift: Int,
) {
  claim covariance_in(b, a, pieces, factor, -shift) == covariance_in(a, b, pieces, factor, shift)

  if pieces.last() is some(last) {
    covariance_is_mirrored(a, b, pieces[..pieces.size - 1], factor, shift)
    hayashi_yoshida.swapping_negates_the_shift(
      last.changes(a, factor),
      last.changes(b, factor),
      shift,
    )
  }
}

proof fn session_is_mirrored(
  forward: Estimate?,
  backward: Estimate?,
  a: Feed,
  b: Feed,
  pieces: [Piece],
  conditions: Conditions,
  settings: Settings,
) {
  require measures(forward, a, b, pieces, settings), measures(backward, b, a, pieces, settings)
  require is_judged_under(forward, conditions), is_judged_under(backward, conditions)
  claim are_mirrored(forward, backward)
  claim best_covariance(forward) == best_covariance(backward)

  if forward is some(first) and backward is some(second) {
    prove every i, point in first.curve {
      point.mirrors(second.curve[first.curve.size - 1 - i])
    } by {
      covariance_is_mirrored(a, b, pieces, settings.outlier_factor, point.shift)
    }

    lead.mirrored_curves_give_mirrored_peaks(
      first.curve, second.curve, first.lead.peak, second.lead.peak, settings.grid,
    )
    lead.mirrored_curves_give_mirrored_leads(
      first.curve, second.curve, first.lead, second.lead, settings.grid, conditions,
    )
  }
}

proof fn totals_are_mirrored(
  first: [Point],
  second: [Point],
  forward: [SessionResult],
  backward: [SessionResult],
  grid: Grid,
) {
  require adds_up(first, forward, grid), adds_up(second, backward, grid)
  require forward.size == backward.size
  require every i, session in forward { are_mirrored(session.estimate, backward[i].estimate) }
  require every session in forward {
    if session.estimate is some(found) { found.curve.size == first.size }
  }

  claim lead.are_mirrored(first, second)
}

proof fn overall_is_mirrored(
  first: Estimate,
  second: Estimate,
  conditions: Conditions,
  grid: Grid,
) {
  require follows_grid(first.curve, grid), lead.are_mirrored(first.curve, second.curve)
  require is_judged_under(first, conditions), is_judged_under(second, conditions)
  claim first.lead.mirrors(second.lead)
  claim (first.lead.verdict == :unresolved(:mixed_signs))
    == (second.lead.verdict == :unresolved(:mixed_signs))

  // Both are judged under the same conditions, just as one session's leads are.
  lead.mirrored_curves_give_mirrored_leads(
    first.curve, second.curve, first.lead, second.lead, grid, conditions,
  )
}
