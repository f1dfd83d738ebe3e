// Reasons to doubt the overall figures. They're reported beside the verdict, and never change it.
import ./hayashi_yoshida
import ./lead { Lead, Point }
import ./ticks { Series }
import ./volatility { Variance }

pub table Caution        | advice: Str {
  few_repeats            | "The leader's price changes less often and has few repeats, which can make it look early."
  slow_scale_too_short   | "The figures without jitter depend on the slow scale. Try a longer --slow-scale."
  could_be_chance        | "The best shift fits no better than chance would explain, compared with no shift."
  peak_at_edge           | "The best shift is the widest that was tried. Raise --shifts or --step."
  step_too_coarse        | "The lead is within a step of the clock uncertainty, so it may be smaller. Lower --step."
  flat_peak              | "Several shifts fit exactly as well. The one nearest zero is shown."
  uneven_coverage        | "One feed covers much less time than the other, so the correlations are understated."
  correlation_beyond_one | "A correlation is beyond 1 in size. There may be too few quotes to estimate it."
  sessions_skipped       | "Some sessions were skipped, because a feed's price never changed in them."
  slow_scale_too_long    | "A stretch is short for the slow scale, so the figures without jitter may be far off. Lower --slow-scale."
  much_outage            | "Outages took over a tenth of the open time. The figures cover only the rest."
}

const false_alarm_rate = 0.05
const least_shared_time = 0.9

// A change's interval starts at the quote before it. Without repeats to shorten them, the intervals
// of the price that changes less often reach further back.
pub fn may_look_early(changes: Int, repeats: Int, other_changes: Int) -> Bool {
  10 * changes < 9 * other_changes and repeats < 3 * changes
}

// With fewer, noise alone would often set two slow scales a tenth apart.
const least_changes_to_compare = 10_000

// Jitter that lingers from one quote to the next inflates the two-scale volatility, and does so
// less on a longer scale. Takes a feed's series, and what the default scale found in them.
pub fn depends_on_slow_scale(all_series: [Series], found: Variance) -> Bool {
  if found.changes < least_changes_to_compare { return false }
  scale = found.two_scale?.slow_scale else return false  // A longer one has no estimate either.
  reported = (found.without_jitter() else 0.0).sqrt()
  longer = (volatility.estimate(all_series, 4 * scale).without_jitter() else 0.0).sqrt()
  (longer - reported).abs() > reported / 10.0
}

// Some shift always fits best, even for unrelated markets. This asks whether its gain over no shift
// passes Hoeffding's bound for the luckiest of all the shifts that were tried.
fn could_be_chance(a: [Series], b: [Series], peak: Point, unshifted: Point, tries: Int) -> Bool {
  var from_a = 0.0, from_b = 0.0
  for i in 0..a.size {
    from_a += hayashi_yoshida.chance_variance(a[i], b[i], peak.shift)
    from_b += hayashi_yoshida.chance_variance(b[i], a[i], -peak.shift)
  }

  // The larger of the two makes the answer the same whichever feed is given first.
  gain = F64(peak.strength() - unshifted.strength())
  gain * gain < max(from_a, from_b) * 2.0 * (2.0 * F64(tries) / false_alarm_rate).ln()
}

// A change that falls where the other feed has no prices adds to a variance, but not to the
// covariance.
fn has_uneven_coverage(a: [Series], b: [Series]) -> Bool {
  var a_time = 0, b_time = 0, shared_time = 0
  for i in 0..a.size {
    if a[i] is [first, .., last] { a_time += last.time - first.time }
    if b[i] is [first, .., last] { b_time += last.time - first.time }
    if a[i] is [a_first, .., a_last] and b[i] is [b_first, .., b_last] {
      shared_time += max(min(a_last.time, b_last.time) - max(a_first.time, b_first.time), 0)
    }
  }

  F64(shared_time) < least_shared_time * F64(max(a_time, b_time))
}

// Takes the series that `curve` was scanned from, and the lead that was found on it.
pub fn about_scan(a: [Series], b: [Series], curve: [Point], found: Lead) -> List<Caution> {
  require a.size == b.size

  var cautions = List<Caution>()
  peak = found.peak
  if found.verdict is :a_leads | :b_leads
      and could_be_chance(a, b, peak, lead.unshifted(curve), curve.size - 1) {
    cautions.push(:could_be_chance)
  }

  if peak.shift != 0 and curve.all(point => point.shift.abs() <= peak.shift.abs()) {
    cautions.push(:peak_at_edge)
  }

  if peak.covariance != 0 and curve.count(point => point.strength() == peak.strength()) > 1 {
    cautions.push(:flat_peak)
  }

  if has_uneven_coverage(a, b) { cautions.push(:uneven_coverage) }
  cautions
}
