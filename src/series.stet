// A pair's difference, made ready for testing: without its seasonal cycle or its stray readings,
// and with an estimate of its noise.
import ./cycles { Fit, Totals }
import ./differences { Point }
import ./noise { min_deviation }
import ./records { Month }
import ./strays

// Any more persistence than this is likelier to come from steps than from noise.
const max_autocorrelation = 0.7

pub type Series {
  pub readonly points: List<Point>,
  // Each point's value, less what's usual in its calendar month.
  pub readonly anomalies: List<F64>,
  // The noise: the mean of n points has this variance over n. It's more than one point's variance
  // if the noise persists, and it's infinite if there are too few points to tell.
  pub readonly variance: F64,
}

// A change of level in degrees, the square of that size in standard errors, and the square of one
// standard error.
pub data Shift { size: F64, score: F64, variance: F64 }

// The square of the difference between two shifts, in its standard errors.
pub fn Shift.score_against(self, other: Shift) -> F64 {
  (@size - other.size).powi(2) / (@variance + other.variance)
}

// A series for the whole year, whose noise is judged from month to month. A new yearly cycle starts
// at each month in `new_cycles`, so that a change of cycle isn't taken for noise.
pub fn Series.new(take points: List<Point>, new_cycles: [Month] = []) -> Series {
  var fit = strays.remove(edit points, Fit.new)
  if not new_cycles.is_empty() { fit = Fit.in_stretches(points, new_cycles) }
  Series { variance: long_run_variance(fit), anomalies: take fit.anomalies, points }
}

// A series that its caller has made ready, as seasons.stet does for one season.
pub fn Series.from_parts(
  take points: List<Point>,
  take anomalies: List<F64>,
  variance: F64,
) -> Series {
  require anomalies.size == points.size

  Series { points, anomalies, variance }
}

// The number of points before `month`.
pub fn Series.position(self, month: Int) -> Int {
  @points.partition_point(point => point.month < month)
}

// The points from position `start` up to `end`, with the whole series' seasons and noise.
pub fn Series.part(self, start: Int, end: Int) -> Series {
  Series { points: @points[start..end], anomalies: @anomalies[start..end], variance: @variance }
}

// Fits first-order autoregressive noise to the changes over one month and over two. A faint step
// spoils only a few of those, while it would inflate a plain variance and so hide itself.
fn long_run_variance(fit: Fit) -> F64 {
  // Each mean that was taken out absorbed a point's worth of the noise.
  if fit.anomalies.size <= fit.means { return F64.infinity() }
  correction = F64(fit.anomalies.size) / F64(fit.anomalies.size - fit.means)
  one_month = max(fit.mean_square_change(1), 2.0 * min_deviation * min_deviation)
  two_months = fit.mean_square_change(2)
  autocorrelation = (two_months / one_month - 1.0).clamp(0.0, max_autocorrelation)
  variance = correction * one_month / (2.0 * (1.0 - autocorrelation))
  variance * (1.0 + autocorrelation) / (1.0 - autocorrelation)
}

// Measures the change between two runs of points. It compares each calendar month only with itself,
// so that a gap can't make the seasons look like a step, and returns none if they share none.
pub fn Series.shift(self, before: [Point], after: [Point]) -> Shift? {
  earlier = Totals(before)
  later = Totals(after)
  (old_means, new_means) = (earlier.means(), later.means())
  var total = 0.0, total_weight = 0.0
  for month in 0..12 {
    if earlier.counts[month] == 0.0 or later.counts[month] == 0.0 { continue }
    weight = 1.0 / (1.0 / earlier.counts[month] + 1.0 / later.counts[month])
    total += weight * (new_means[month] - old_means[month])
    total_weight += weight
  }

  if total_weight == 0.0 { return none }
  size = total / total_weight
  Shift { size, score: size * size * total_weight / @variance, variance: @variance / total_weight }
}
