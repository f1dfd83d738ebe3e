// The figures for one session or several, and the correlations that follow from them.
import ./lead { Lead, Point }
import ./ticks { to_variance }
import ./volatility { Variance }

// What was found in one session or several. Both feeds' prices changed in it.
pub data Estimate { a: Variance, b: Variance, curve: List<Point>, lead: Lead }

pub fn Estimate.unshifted(self) -> Point { lead.unshifted(@curve) }

// No shift is the best if the covariance is zero throughout, or if the opposite one fits as well.
pub fn Estimate.best_point(self) -> Point? {
  claim (result?.covariance else 0) == best_covariance(self)

  peak = @lead.peak
  is_tied = peak.shift != 0
    and @curve.any(point => point.shift == -peak.shift and point.strength() == peak.strength())
  if peak.covariance == 0 or is_tied { none } else { peak }
}

// The estimator isn't bounded by 1 in a small sample, and this doesn't hide that.
pub fn Estimate.correlation(self, point: Point) -> F64 {
  to_variance(point.covariance) / (@a.realized * @b.realized).sqrt()
}

// Jitter inflates each realized variance but not the covariance, so it dilutes `correlation`.
pub fn Estimate.corrected_correlation(self, point: Point) -> F64? {
  to_variance(point.covariance) / ((try @a.without_jitter()) * (try @b.without_jitter())).sqrt()
}

// A session's covariance at its own best shift, or zero if it isn't in the range of best shifts.
pub spec fn best_covariance(estimate: Estimate?) -> Int {
  found = estimate else return 0
  if found.lead.peak.ties_with_opposite(found.curve) { 0 } else { found.lead.peak.covariance }
}
