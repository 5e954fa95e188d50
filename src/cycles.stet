// Tells a pair's yearly cycle from its steps. A calendar month's plain mean takes in a part of each
// step, and all of one if that month was read on only one side of it.
import ./differences { Point }
import ./noise { min_deviation }
import ./records { Month }

// A step is clear at this score, which is high because it doesn't allow for noise that persists.
const min_level_score = 30.0

// A step matters to the noise once it's this share of the squares of all changes between points.
const sharp_share = 0.04

// A cycle has been fitted once no month of it moves by more than this, in degrees.
const tolerance = 1e-4

// What's usual in each calendar month.
pub type Cycle = [F64; 12]

// Totals for each calendar month.
pub data Totals { sums: [F64; 12] = [0.0; 12], counts: [F64; 12] = [0.0; 12] }

pub fn Totals.new(points: [Point]) -> Totals {
  var totals = Totals {}
  for point in points { totals.add(point.month, F64(point.value)) }
  totals
}

pub fn Totals.add(edit self, month: Month, value: F64) {
  @sums[month % 12] += value
  @counts[month % 12] += 1.0
}

pub fn Totals.remove(edit self, month: Month, value: F64) {
  @sums[month % 12] -= value
  @counts[month % 12] -= 1.0
}

// A month that has no readings gets zero.
pub fn Totals.means(self) -> Cycle {
  var means = [0.0; 12]
  for month in 0..12 {
    if @counts[month] > 0.0 { means[month] = @sums[month] / @counts[month] }
  }

  means
}

// How much of the values' sum of squares their means explain.
pub fn Totals.explained(self) -> F64 {
  var total = 0.0
  for month, mean in @means() { total += mean * @sums[month] }
  total
}

// Whether each month that's read at all is read about as often as any other.
fn Totals.is_even(self) -> Bool {
  @counts.all(count => count == 0.0 or @counts.all(other => other <= 1.25 * count + 1.0))
}

fn without_cycle(points: [Point], cycle: Cycle) -> List<F64> {
  points.map(point => F64(point.value) - cycle[point.month % 12])
}

// Each point's value, less the plain mean of its calendar month.
pub fn anomalies_of(points: [Point]) -> List<F64> { without_cycle(points, Totals(points).means()) }

// Anomalies from a cycle that allows for clear steps. `levels` has the number of points from each
// of those steps to the next, and `means` is how many monthly means were taken out.
pub data Fit { anomalies: List<F64>, levels: List<Int>, means: Int = 12 }

pub fn Fit.new(points: [Point]) -> Fit {
  totals = Totals(points)
  plain = without_cycle(points, totals.means())

  // Looking for levels is slow. In most long series, steps hardly affect the means or the noise.
  if totals.is_even() and not has_sharp_change(plain) {
    return Fit { anomalies: plain, levels: [points.size] }
  }

  Fit.around_steps(points, plain)
}

// This is quicker, and allows for steps only where months are read unevenly. It will do unless the
// noise is to be estimated within its levels.
pub fn Fit.rough(points: [Point]) -> Fit {
  totals = Totals(points)
  plain = without_cycle(points, totals.means())
  if totals.is_even() {
    Fit { anomalies: plain, levels: [points.size] }
  } else {
    Fit.around_steps(points, plain)
  }
}

// Starts a new cycle at each of these months.
pub fn Fit.in_stretches(points: [Point], months: [Month]) -> Fit {
  ends = months.map(month => points.partition_point(point => point.month < month)).sorted()
  var fit = Fit { anomalies: [], levels: [], means: 0 }
  for end in ends + [points.size] {
    stretch = Fit(points[fit.anomalies.size..end])
    fit.anomalies += stretch.anomalies
    fit.levels += stretch.levels
    fit.means += min(stretch.anomalies.size, 12)
  }

  fit
}

// `plain` has the points' anomalies from their plain means.
fn Fit.around_steps(points: [Point], plain: [F64]) -> Fit {
  // The largest steps make the noise look larger at first, which can hide the others.
  first = Fit.with_levels(points, find_levels(points, noise.deviation(plain)))
  if first.levels.size == 1 { return first }
  deviation = max((first.mean_square_change(1) / 2.0).sqrt(), min_deviation)
  levels = find_levels(points, deviation)
  if levels == first.levels { first } else { Fit.with_levels(points, levels) }
}

fn Fit.with_levels(points: [Point], take levels: List<Int>) -> Fit {
  Fit { anomalies: without_cycle(points, best_cycle(points, levels)), levels }
}

// Leaves out the changes from one level to another.
pub fn Fit.mean_square_change(self, lag: Int) -> F64 {
  var total = 0.0, count = 0, start = 0
  for size in @levels {
    values = @anomalies[start..start + size]
    for i in lag..size { total += (values[i] - values[i - lag]).powi(2) }
    count += max(size - lag, 0)
    start += size
  }

  total / F64(count)
}

fn has_sharp_change(values: [F64]) -> Bool {
  var total = 0.0, largest = 0.0
  for i in 1..values.size {
    square = (values[i] - values[i - 1]).powi(2)
    total += square
    if square > largest { largest = square }
  }

  largest > sharp_share * total
}

// The position of the best step, if it's clear. This scores each as `Series.shift` would, comparing
// a calendar month only with itself, but keeps running totals.
fn clear_step(points: [Point], deviation: F64) -> Int? {
  totals = Totals(points)
  means = totals.means()
  var passed = [0.0; 12], excess = 0.0, weight = 0.0
  var best: Int? = none, most_explained = min_level_score * deviation * deviation
  for i, point in points {
    month = point.month % 12
    excess += F64(point.value) - means[month]
    weight += 1.0 - (2.0 * passed[month] + 1.0) / totals.counts[month]
    passed[month] += 1.0

    // A month that's on both sides weighs at least a half, so less is only a rounding error.
    if excess * excess > most_explained * weight and weight > 0.25 {
      (best, most_explained) = (i + 1, excess * excess / weight)
    }
  }

  best
}

// Returns how many points each level has, from one clear step to the next. `deviation` is that of
// the noise.
fn find_levels(points: [Point], deviation: F64) -> List<Int> {
  var bounds: List<Int> = [0], ends: List<Int> = [points.size]
  while ends.pop() is some(end) {
    start = bounds[bounds.size - 1]
    match clear_step(points[start..end], deviation) {
      some(at) => ends += [end, start + at]
      none => bounds.push(end)
    }
  }

  // An early step was placed without knowing of the later ones, and may be a month or two out.
  for i in 1..bounds.size - 1 {
    at = clear_step(points[bounds[i - 1]..bounds[i + 1]], deviation) else continue
    bounds[i] = bounds[i - 1] + at
  }

  List.filled_by(bounds.size - 1, i => bounds[i + 1] - bounds[i])
}

// The cycle that fits best if the points are in levels of these sizes. It fits the cycle and the
// levels' heights in turn. If nothing links two levels, their difference goes to the cycle.
fn best_cycle(points: [Point], sizes: [Int]) -> Cycle {
  var levels = List<Totals>(), start = 0
  for size in sizes {
    levels.push(Totals(points[start..start + size]))
    start += size
  }

  var cycle = Totals(points).means()
  loop {
    var rest = Totals {}
    for level in levels {
      height = level.mean_above(cycle)
      for month in 0..12 {
        rest.sums[month] += level.sums[month] - level.counts[month] * height
        rest.counts[month] += level.counts[month]
      }
    }

    var moved = 0.0
    for month, mean in rest.means() { moved = max(moved, (mean - cycle[month]).abs()) }
    if moved <= tolerance { return cycle }
    cycle = rest.means()
  }
}

fn Totals.mean_above(self, cycle: Cycle) -> F64 {
  var total = 0.0
  for month in 0..12 { total += @sums[month] - @counts[month] * cycle[month] }
  total / @counts.sum()
}
