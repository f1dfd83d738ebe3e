// Scans a range of shifts, and decides which market moves first. The likely lead is the shift at
// which the covariance is furthest from zero (Hoffmann, Rosenbaum and Yoshida, 2013).
import parallel
import ./hayashi_yoshida { overlap_sum }
import ./ticks { Series, changes_in }

// Nanoseconds by which A is ahead of B. Every Shift can be negated.
pub type Shift = Int where it > Int.min_value()

// Every session's curve is held in memory, with a point for each shift.
pub const most_shifts = 100_000

pub type ShiftCount = Int where 0 <= it <= most_shifts

// The shifts to try: zero, and `each_way` steps to either side of it.
pub data Grid { step: Int, each_way: ShiftCount } where fits_in_shift(step, each_way)

pub fn fits_in_shift(step: Int, each_way: ShiftCount) -> Bool {
  step > 0 and i128(step) * each_way <= Int.max_value()
}

pub fn Grid.widest(self) -> Shift { @step * @each_way }

pub fn Grid.shifts(self) -> List<Shift> {
  claim result.size == 2 * @each_way + 1
  claim every i, shift in result { shift == (i - @each_way) * @step }

  List.filled_by(2 * @each_way + 1, i => Shift((i - @each_way) * @step))
}

pub data Point { shift: Shift, covariance: i128 }

// Markets that move in opposite directions can lead one another too, so the sign doesn't matter.
pub fn Point.strength(self) -> i128 { @covariance.abs() }

pub fn unshifted(curve: [Point]) -> Point {
  curve.first_where(point => point.shift == 0) else panic("every grid has a zero shift")
}

// Whether a curve has one point for each shift of the grid, from the lowest up.
pub spec fn follows_grid(curve: [Point], grid: Grid) -> Bool {
  curve.size == 2 * grid.each_way + 1
    and every i, point in curve { point.shift == (i - grid.each_way) * grid.step }
}

// The covariance of the stretches before `end`.
pub spec fn stretch_sum(a: [Series], b: [Series], end: Int, shift: Int) -> Int {
  require end <= a.size, end <= b.size

  if end <= 0 { return 0 }
  stretch_sum(a, b, end - 1, shift)
    + overlap_sum(changes_in(a[end - 1]), changes_in(b[end - 1]), shift)
}

fn point_at(a: [Series], b: [Series], shift: Shift) -> Point {
  require a.size == b.size
  claim result.shift == shift and result.covariance == stretch_sum(a, b, a.size, shift)

  var covariance: i128 = 0
  for i in 0..a.size { covariance += hayashi_yoshida.covariance(a[i], b[i], shift) }

  Point { shift, covariance }
}

// Returns the covariance at each shift. Both feeds have a series for each stretch, and a change is
// only ever paired within its own.
pub fn scan(a: [Series], b: [Series], grid: Grid) -> List<Point> {
  require a.size == b.size
  claim follows_grid(result, grid)
  claim every point in result { point.covariance == stretch_sum(a, b, a.size, point.shift) }

  parallel.map(grid.shifts(), shift => point_at(a, b, shift))
}

pub type Verdict = a_leads | b_leads | unresolved(Doubt)

// If several apply, the first is given.
pub table Doubt      | explanation: Str {
  no_covariance      | "the covariance is zero at every shift"
  mixed_signs        | "the correlation changes sign between sessions"
  no_shift           | "the feeds fit best with no shift"
  within_uncertainty | "the best shift is smaller than the clock uncertainty"
  tied               | "shifts in both directions fit equally well"
  within_a_step      | "the best shift is within a step of the clock uncertainty"
}

pub data Lead { peak: Point, verdict: Verdict }

// What a verdict goes by, besides its curve. Only a curve that sums several sessions can have mixed
// signs.
pub data Conditions { uncertainty: Int, step: Int, has_mixed_signs: Bool = false }

spec fn magnitude(point: Point) -> Int { max(point.covariance, -point.covariance) }

spec fn is_as_good(peak: Point, other: Point) -> Bool {
  magnitude(peak) > magnitude(other)
    or (magnitude(peak) == magnitude(other) and peak.shift.abs() <= other.shift.abs())
}

// Returns the strongest point. A tie goes to the smallest shift, so that no lead is overstated.
fn find_peak(curve: [Point]) -> Point {
  require curve.size > 0
  claim curve.has(result)
  claim every point in curve { is_as_good(result, point) }

  var peak = curve[0]
  for point in curve {
    is_closer = point.shift.abs() < peak.shift.abs()
    if point.strength() > peak.strength() or (point.strength() == peak.strength() and is_closer) {
      peak = point
    }
  }

  peak
}

fn judge(curve: [Point], peak: Point, conditions: Conditions) -> Verdict {
  Conditions { uncertainty, step, has_mixed_signs } = conditions
  if peak.covariance == 0 { return :unresolved(:no_covariance) }
  if has_mixed_signs { return :unresolved(:mixed_signs) }
  if peak.shift == 0 { return :unresolved(:no_shift) }
  if peak.shift.abs() < uncertainty { return :unresolved(:within_uncertainty) }

  best = curve.filter(point => point.strength() == peak.strength())
  if best.any(point => point.shift.sign() != peak.shift.sign()) { return :unresolved(:tied) }

  // The true lead lies between grid points, so one under the uncertainty can be rounded up past it.
  if peak.shift.abs() - uncertainty < step { return :unresolved(:within_a_step) }

  if peak.shift > 0 { :a_leads } else { :b_leads }
}

// Whether every best shift is on the side that `direction` gives, by at least `margin`.
spec fn is_clear_lead(curve: [Point], peak: Point, direction: Int, margin: Int) -> Bool {
  peak.covariance != 0 and every point in curve {
    if magnitude(point) == magnitude(peak) { point.shift * direction >= max(margin, 1) }
  }
}

spec fn is_true_doubt(doubt: Doubt, curve: [Point], peak: Point, conditions: Conditions) -> Bool {
  Conditions { uncertainty, step, has_mixed_signs } = conditions
  match doubt {
    :no_covariance => every point in curve { point.covariance == 0 }
    :mixed_signs => has_mixed_signs and peak.covariance != 0
    :no_shift => peak.shift == 0
    :within_uncertainty => peak.shift.abs() < uncertainty
    :tied => any point in curve {
      magnitude(point) == magnitude(peak)
        and (point.shift < 0 < peak.shift or peak.shift < 0 < point.shift)
    }
    // This is only given if none of the others applies.
    :within_a_step => peak.shift.abs() < uncertainty + step
      and (is_clear_lead(curve, peak, 1, uncertainty)
        or is_clear_lead(curve, peak, -1, uncertainty))
  }
}

pub spec fn Point.is_best_of(self, curve: [Point]) -> Bool {
  curve.has(self) and every point in curve { is_as_good(self, point) }
}

pub spec fn Point.ties_with_opposite(self, curve: [Point]) -> Bool {
  @shift != 0 and any other in curve {
    other.shift == -@shift and magnitude(other) == magnitude(self)
  }
}

// Whether a market is named exactly when its lead is clear and the signs aren't mixed.
spec fn Lead.names_just_a_clear_leader(self, curve: [Point], conditions: Conditions) -> Bool {
  margin = conditions.uncertainty + conditions.step
  if conditions.has_mixed_signs { return @verdict is :unresolved(_) }
  (@verdict == :a_leads) == is_clear_lead(curve, @peak, 1, margin)
    and (@verdict == :b_leads) == is_clear_lead(curve, @peak, -1, margin)
}

// Mixed signs come before every other reason but that there's no covariance.
spec fn Lead.gives_a_true_reason(self, curve: [Point], conditions: Conditions) -> Bool {
  :unresolved(doubt) = @verdict else return true
  is_true_doubt(doubt, curve, @peak, conditions)
    and if conditions.has_mixed_signs and @peak.covariance != 0 { doubt == :mixed_signs }
}

// All that's asked of a lead: its peak, its leader and its reason.
pub spec fn Lead.is_right_for(self, curve: [Point], conditions: Conditions) -> Bool {
  @peak.is_best_of(curve)
    and @names_just_a_clear_leader(curve, conditions)
    and @gives_a_true_reason(curve, conditions)
}

pub fn decide(curve: [Point], conditions: Conditions) -> Lead {
  require curve.size > 0, conditions.step > 0
  claim result.is_right_for(curve, conditions)

  // A difference between the clocks is never passed off as a lead.
  claim if -conditions.uncertainty < result.peak.shift < conditions.uncertainty {
    result.verdict is :unresolved(_)
  }

  peak = find_peak(curve)
  Lead { peak, verdict: judge(curve, peak, conditions) }
}

pub spec fn Point.mirrors(self, other: Point) -> Bool {
  @shift == -other.shift and @covariance == other.covariance
}

pub spec fn are_mirrored(forward: [Point], backward: [Point]) -> Bool {
  forward.size == backward.size
    and every i, point in forward { point.mirrors(backward[forward.size - 1 - i]) }
}

// If a shift ties with its opposite, the lead is unresolved, and the peak is the negative one
// whichever feed is first.
pub spec fn Lead.mirrors(self, other: Lead) -> Bool {
  match @verdict {
    :a_leads => other.verdict == :b_leads and @peak.mirrors(other.peak)
    :b_leads => other.verdict == :a_leads and @peak.mirrors(other.peak)
    :unresolved(_) =>
      other.verdict is :unresolved(_) and @peak.shift.abs() == other.peak.shift.abs()
  }
}

pub proof fn mirrored_curves_give_mirrored_peaks(
  forward: [Point],
  backward: [Point],
  first: Point,
  second: Point,
  grid: Grid,
) {
  require follows_grid(forward, grid), are_mirrored(forward, backward)
  require first.is_best_of(forward), second.is_best_of(backward)
  claim magnitude(first) == magnitude(second) and first.shift.abs() == second.shift.abs()
  claim first.ties_with_opposite(forward) == second.ties_with_opposite(backward)
  claim first.ties_with_opposite(forward) or first.mirrors(second)
}

pub proof fn mirrored_curves_give_mirrored_leads(
  forward: [Point],
  backward: [Point],
  first: Lead,
  second: Lead,
  grid: Grid,
  conditions: Conditions,
) {
  require follows_grid(forward, grid), are_mirrored(forward, backward)
  require first.is_right_for(forward, conditions), second.is_right_for(backward, conditions)
  claim first.mirrors(second)
  claim (first.verdict == :unresolved(:mixed_signs))
    == (second.verdict == :unresolved(:mixed_signs))

  prove every point in backward {
    any other in forward { point.mirrors(other) }
  }

  prove every i, point in forward {
    every j, other in forward { i == j or point.shift != other.shift }
  }
}
