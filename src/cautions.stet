// Reasons to doubt the overall figures. They're reported beside the verdict, and never change it.
import ./estimates { Estimate }
import ./hayashi_yoshida
import ./pieces { PooledFeed }
import ./ticks { Series }
import ./volatility { SlowScale, Variance }

// A report gives them in this order.
pub table Caution        | advice: Str {
  few_repeats            | "The leader's price changes less often and has few repeats, which can make it look early."
  slow_scale_too_short   | "The figures without jitter depend on the slow scale. Try a longer --slow-scale."
  could_be_chance        | "The best shift fits no better than chance would explain, compared with no shift."
  peak_at_edge           | "The best shift is the widest that was tried. Raise --shifts or --step."
  flat_peak              | "Several shifts fit exactly as well. The one nearest zero is shown."
  uneven_coverage        | "One feed covers much less time than the other, so the correlations are understated."
  step_too_coarse        | "The lead is within a step of the clock uncertainty, so it may be smaller. Lower --step."
  correlation_beyond_one | "A correlation is beyond 1 in size. There may be too few quotes to estimate it."
  sessions_skipped       | "Some sessions were skipped, because a feed's price never changed in them."
  slow_scale_too_long    | "A stretch is short for the slow scale, so the figures without jitter may be far off. Lower --slow-scale."
  much_outage            | "Outages took over a tenth of the open time. The figures cover only the rest."
}

// All that the cautions go by. The two feeds' series at one position are from the same piece, and
// the times are for all sessions, skipped or not.
pub data Findings {
  overall: read Estimate,
  a: read PooledFeed,
  b: read PooledFeed,
  chosen_scale: SlowScale?,
  skipped_sessions: Int,
  open_time: Int,
  outage_time: Int,
}

pub fn about(findings: Findings) -> List<Caution> {
  Caution.all.filter(caution => applies(caution, findings))
}

fn applies(caution: Caution, findings: Findings) -> Bool {
  Findings { overall, a, b, chosen_scale, skipped_sessions, open_time, outage_time } = findings
  match caution {
    :few_repeats => has_leader_with_few_repeats(overall, a.repeats, b.repeats)
    :slow_scale_too_short => chosen_scale is none
      and (depends_on_slow_scale(a.series, overall.a) or depends_on_slow_scale(b.series, overall.b))
    :could_be_chance => lead_could_be_chance(overall, a.series, b.series)
    :peak_at_edge => has_peak_at_edge(overall)
    :flat_peak => has_flat_peak(overall)
    :uneven_coverage => has_uneven_coverage(a.series, b.series)
    :step_too_coarse => overall.lead.verdict == :unresolved(:within_a_step)
    :correlation_beyond_one => has_correlation_beyond_one(overall)
    :sessions_skipped => skipped_sessions > 0
    :slow_scale_too_long => chosen_scale is some(scale)
      and (has_short_series(a.series, scale) or has_short_series(b.series, scale))
    :much_outage => is_much_outage(outage_time, open_time)
  }
}

fn has_leader_with_few_repeats(overall: Estimate, a_repeats: Int, b_repeats: Int) -> Bool {
  match overall.lead.verdict {
    :a_leads => may_look_early(overall.a.changes, a_repeats, overall.b.changes)
    :b_leads => may_look_early(overall.b.changes, b_repeats, overall.a.changes)
    :unresolved(_) => false
  }
}

// A change's interval starts at the quote before it. Without repeats to shorten them, the intervals
// of the price that changes less often reach further back.
fn may_look_early(changes: Int, repeats: Int, other_changes: Int) -> Bool {
  10 * changes < 9 * other_changes and repeats < 3 * changes
}

// With fewer, noise alone would often set two slow scales a tenth apart.
const least_changes_to_compare = 10_000

// Jitter that lingers from one quote to the next inflates the two-scale volatility, and does so
// less on a longer scale. Takes a feed's series, and what the default scale found in them.
fn depends_on_slow_scale(all_series: [Series], found: Variance) -> Bool {
  if found.changes < least_changes_to_compare { return false }
  scale = found.two_scale?.slow_scale else return false  // A longer one has no estimate either.
  reported = (found.without_jitter() else 0.0).sqrt()
  longer = (volatility.estimate(all_series, 4 * scale).without_jitter() else 0.0).sqrt()
  (longer - reported).abs() > reported / 10.0
}

const false_alarm_rate = 0.05

// Some shift always fits best, even for unrelated markets. This asks whether its gain over no shift
// passes Hoeffding's bound for the luckiest of all the shifts that were tried.
//
// Without `inline`, the built program did this work twice in `about`.
inline fn lead_could_be_chance(overall: Estimate, a: [Series], b: [Series]) -> Bool {
  require a.size == b.size

  if overall.lead.verdict is :unresolved(_) { return false }
  peak = overall.lead.peak
  var from_a = 0.0, from_b = 0.0
  for i in 0..a.size {
    from_a += hayashi_yoshida.chance_variance(a[i], b[i], peak.shift)
    from_b += hayashi_yoshida.chance_variance(b[i], a[i], -peak.shift)
  }

  // The larger of the two makes the answer the same whichever feed is given first.
  gain = F64(peak.strength() - overall.unshifted().strength())
  tries = overall.curve.size - 1
  gain * gain < max(from_a, from_b) * 2.0 * (2.0 * F64(tries) / false_alarm_rate).ln()
}

fn has_peak_at_edge(overall: Estimate) -> Bool {
  peak = overall.lead.peak
  peak.shift != 0 and overall.curve.all(point => point.shift.abs() <= peak.shift.abs())
}

fn has_flat_peak(overall: Estimate) -> Bool {
  peak = overall.lead.peak
  peak.covariance != 0 and overall.curve.count(point => point.strength() == peak.strength()) > 1
}

const least_shared_time = 0.9

// A change that falls where the other feed has no prices adds to a variance, but not to the
// covariance.
fn has_uneven_coverage(a: [Series], b: [Series]) -> Bool {
  require a.size == b.size

  var a_time = 0, b_time = 0, shared_time = 0
  for i in 0..a.size {
    if a[i] is [first, .., last] { a_time += last.time - first.time }
    if b[i] is [first, .., last] { b_time += last.time - first.time }
    if a[i] is [a_first, .., a_last] and b[i] is [b_first, .., b_last] {
      shared_time += max(min(a_last.time, b_last.time) - max(a_first.time, b_first.time), 0)
    }
  }

  F64(shared_time) < least_shared_time * F64(max(a_time, b_time))
}

// A feed's correlation with itself can come out a last bit above 1.
fn has_correlation_beyond_one(overall: Estimate) -> Bool {
  peak = overall.lead.peak
  [overall.correlation(peak), overall.corrected_correlation(peak)].any(
    value => value is some(known) and known.abs() > 1.0 + 1e-9
  )
}

fn has_short_series(all_series: [Series], slow_scale: SlowScale) -> Bool {
  all_series.any(series => volatility.is_short(series, slow_scale))
}

// Outages may take up to this much of the open time without a caution.
const most_outage_percent = 10

fn is_much_outage(outage_time: Int, open_time: Int) -> Bool {
  100 * i128(outage_time) > most_outage_percent * i128(open_time)
}
