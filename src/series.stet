// A pair's difference, made ready for testing: without its seasonal cycle or its stray readings,
// and with an estimate of its noise.
import math { pi }
import ./cycles { Cycle, Totals }
import ./differences { Point }
import ./records { Month }

// A reading this many standard deviations from those around it is a slip, and not a step.
const stray_deviations = 5.0

// One that's this far out, by the deviation without it, is wild beyond doubt.
const blunder_deviations = 8.0

// Two thermometers are never taken to agree more closely than this, in degrees.
pub const min_deviation = 0.05

// Any more persistence than this is likelier to come from steps than from noise.
const max_autocorrelation = 0.7

// A step matters to the noise once it's this share of the squares of all changes between points.
const sharp_share = 0.04

pub type Series {
  pub readonly points: List<Point>,
  // Each point's value, less what's usual in its calendar month.
  pub readonly anomalies: List<F64>,
  // The mean of n points has this variance over n, allowing for autocorrelation.
  pub readonly variance: F64,
}

// A change of level in degrees, the square of that size in standard errors, and the square of one
// standard error.
pub data Shift { size: F64, score: F64, variance: F64 }

// The square of the difference between two shifts, in its standard errors.
pub fn Shift.score_against(self, other: Shift) -> F64 {
  (@size - other.size).powi(2) / (@variance + other.variance)
}

// A caller that estimates the noise in its own way can save time with `is_rough`.
pub fn Series.new(take points: List<Point>, is_rough: Bool = false) -> Series {
  // Blunders inflate the limit for strays, enough to hide each other in a short series.
  while find_blunder(points, Fit(points, is_rough: true).anomalies) is some(at) {
    _ = points.remove(at)
  }

  var fit = Fit(points, is_rough)
  strays = find_strays(fit.anomalies)
  if not strays.is_empty() {
    for at in reverse strays { _ = points.remove(at) }
    fit = Fit(points, is_rough)
  }

  Series { variance: fit.long_run_variance(12), anomalies: take fit.anomalies, points }
}

// Starts a new yearly cycle at each of these months, so that a change of cycle isn't taken for
// noise.
pub fn Series.with_cycles_from(take self, months: [Month]) -> Series {
  if months.is_empty() { return self }
  var fit = Fit { anomalies: [], levels: [] }, means = 0
  for end in months.map(month => @position(month)).sorted() + [@points.size] {
    stretch = Fit(@points[fit.anomalies.size..end])
    fit.anomalies += stretch.anomalies
    fit.levels += stretch.levels
    means += min(stretch.anomalies.size, 12)
  }

  Series {
    variance: fit.long_run_variance(means),
    anomalies: take fit.anomalies,
    points: take @points,
  }
}

// For noise that has been estimated in another way.
pub fn Series.set_variance(edit self, variance: F64) { @variance = variance }

// Takes `excess` off the points from position `start` up to `end`.
pub fn Series.lower(edit self, start: Int, end: Int, excess: F64) {
  for edit point in @points[start..end] { point.value -= records.to_degrees(excess) }
  @anomalies = Fit(@points, is_rough: true).anomalies
}

// The number of points before `month`.
pub fn Series.position(self, month: Int) -> Int {
  @points.partition_point(point => point.month < month)
}

// The points from position `start` up to `end`, with the whole series' seasons and noise.
pub fn Series.part(self, start: Int, end: Int) -> Series {
  Series { points: @points[start..end], anomalies: @anomalies[start..end], variance: @variance }
}

fn without_cycle(points: [Point], cycle: Cycle) -> List<F64> {
  points.map(point => F64(point.value) - cycle[point.month % 12])
}

// Each point's value, less the plain mean of its calendar month.
pub fn anomalies_of(points: [Point]) -> List<F64> { without_cycle(points, Totals(points).means()) }

// Anomalies from a cycle that allows for clear steps, and how many of them each level has.
type Fit { anomalies: List<F64>, levels: List<Int> }

// A rough fit allows for steps only where months are read unevenly. It will do to find blunders,
// each of which is a sharp change.
fn Fit.new(points: [Point], is_rough: Bool = false) -> Fit {
  totals = Totals(points)
  plain = without_cycle(points, totals.means())

  // Looking for levels is slow. In most long series, steps hardly affect the means or the noise.
  if totals.is_even() and (is_rough or not has_sharp_change(plain)) {
    return Fit { anomalies: plain, levels: [points.size] }
  }

  // The largest steps make the noise look larger at first, which can hide the others.
  first = Fit.around_steps(points, deviation(plain))
  if first.levels.size == 1 { return first }
  Fit.around_steps(points, max((first.mean_square_change(1) / 2.0).sqrt(), min_deviation))
}

fn Fit.around_steps(points: [Point], noise: F64) -> Fit {
  levels = cycles.find_levels(points, noise)
  Fit { anomalies: without_cycle(points, cycles.fit(points, levels)), levels }
}

fn has_sharp_change(values: [F64]) -> Bool {
  var total = 0.0, largest = 0.0
  for i in 1..values.size {
    square = (values[i] - values[i - 1]).powi(2)
    total += square
    if square > largest { largest = square }
  }

  largest > sharp_share * total
}

// Estimates the standard deviation from the changes between values, which a step hardly affects.
fn deviation(values: [F64]) -> F64 {
  var total_change = 0.0
  for i in 1..values.size { total_change += (values[i] - values[i - 1]).abs() }
  max(total_change / F64(values.size - 1) * pi.sqrt() / 2.0, min_deviation)
}

// The same without one point or those next to it, any of which may be wild.
pub fn deviation_without(points: [Point], at: Int) -> F64 {
  deviation(anomalies_of(points.filter(point => (point.month - points[at].month).abs() > 1)))
}

fn five_around(values: [F64], at: Int) -> [F64] {
  first = (at - 2).clamp(0, values.size - 5)
  values[first..first + 5]
}

// How far a value is above the median of the five around it.
pub fn excess(values: [F64], at: Int) -> F64 { values[at] - five_around(values, at).sorted()[2] }

// The position of the worst blunder, if there is one. Only points at a sharp change are tried.
fn find_blunder(points: [Point], anomalies: [F64]) -> Int? {
  if points.size < 5 { return none }

  // Two blunders in a row inflate the deviation as much as sixty more points' worth of noise would.
  size = F64(points.size)
  limit = blunder_deviations * deviation(anomalies) * size / (size + 60.0)
  var sharp = List<Int>()
  for i in 1..points.size {
    if (anomalies[i] - anomalies[i - 1]).abs() > limit { sharp += [i - 1, i] }
  }

  worst = try sharp.max_by(at => excess(anomalies, at).abs())
  if not is_blunder(points, anomalies, worst) { return none }

  // A slip back to the old level makes the two readings between it and a step look wild too. Only
  // the slip has a sharp change on both sides.
  if sharp.count(at => at == worst) == 2 { return worst }
  sharp.first_where(at => {
    (at - worst).abs() <= 2
      and sharp.count(other => other == at) == 2
      and excess(anomalies, at) * excess(anomalies, worst) < 0.0
      and is_blunder(points, anomalies, at)
  }) else worst
}

fn is_blunder(points: [Point], anomalies: [F64], at: Int) -> Bool {
  excess(anomalies, at).abs() > blunder_deviations * deviation_without(points, at)
}

// Finds the points that are far from the median of the five around them, which a step's aren't.
fn find_strays(values: [F64]) -> List<Int> {
  var strays = List<Int>()
  if values.size < 5 { return strays }
  limit = stray_deviations * deviation(values)
  for i, value in values {
    // One that's near both of those beside it can't be far from three of the five.
    if 0 < i < values.size - 1
        and max((value - values[i - 1]).abs(), (value - values[i + 1]).abs()) <= limit {
      continue
    }

    around = five_around(values, i)
    is_low = around.count(other => other > value + limit) >= 3
    is_high = around.count(other => other < value - limit) >= 3
    if is_low or is_high { strays.push(i) }
  }

  strays
}

// Leaves out the changes from one level to another.
fn Fit.mean_square_change(self, lag: Int) -> F64 {
  var total = 0.0, count = 0, start = 0
  for size in @levels {
    values = @anomalies[start..start + size]
    for i in lag..size { total += (values[i] - values[i - lag]).powi(2) }
    count += max(size - lag, 0)
    start += size
  }

  total / F64(count)
}

// Fits first-order autoregressive noise to the changes over one month and over two. A faint step
// spoils only a few of those, while it would inflate a plain variance and so hide itself.
fn Fit.long_run_variance(self, means: Int) -> F64 {
  // Each mean that was taken out absorbed a point's worth of the noise.
  if @anomalies.size <= means { return F64.infinity() }
  correction = F64(@anomalies.size) / F64(@anomalies.size - means)
  one_month = max(@mean_square_change(1), 2.0 * min_deviation * min_deviation)
  two_months = @mean_square_change(2)
  autocorrelation = (two_months / one_month - 1.0).clamp(0.0, max_autocorrelation)
  variance = correction * one_month / (2.0 * (1.0 - autocorrelation))
  variance * (1.0 + autocorrelation) / (1.0 - autocorrelation)
}

// Measures the change between two runs of points. It compares each calendar month only with itself,
// so that a gap can't make the seasons look like a step, and returns none if they share none.
pub fn Series.shift(self, before: [Point], after: [Point]) -> Shift? {
  earlier = Totals(before)
  later = Totals(after)
  (old_means, new_means) = (earlier.means(), later.means())
  var total = 0.0, total_weight = 0.0
  for month in 0..12 {
    if earlier.counts[month] == 0.0 or later.counts[month] == 0.0 { continue }
    weight = 1.0 / (1.0 / earlier.counts[month] + 1.0 / later.counts[month])
    total += weight * (new_means[month] - old_means[month])
    total_weight += weight
  }

  if total_weight == 0.0 { return none }
  size = total / total_weight
  Shift { size, score: size * size * total_weight / @variance, variance: @variance / total_weight }
}
