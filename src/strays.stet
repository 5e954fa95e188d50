// Takes the strays out of a pair's difference. slips.stet says how they differ from wild readings.
import ./cycles { Fit, anomalies_of }
import ./differences { Point }
import ./noise { deviation, excess, five_around }

// A point this many standard deviations from those around it is a stray, and not a step.
const stray_deviations = 5.0

// A stray is gross if it's this far out, by the deviation without it.
const gross_deviations = 8.0

// Removes the strays, and returns the fit of the points that are left.
pub fn remove(edit points: List<Point>, fit_of: fn([Point]) -> Fit) -> Fit {
  // Gross strays inflate the limit for the rest, enough to hide each other in a short series. Each
  // is a sharp change, so a rough fit will show it.
  while find_gross(points, Fit.rough(points).anomalies) is some(at) { _ = points.remove(at) }

  fit = fit_of(points)
  found = find_strays(fit.anomalies)
  if found.is_empty() { return fit }
  for at in reverse found { _ = points.remove(at) }
  fit_of(points)
}

// The position of the worst gross stray, if there is one. Only points at a sharp change are tried.
fn find_gross(points: [Point], anomalies: [F64]) -> Int? {
  if points.size < 5 { return none }

  // Two gross strays in a row inflate the deviation as much as sixty more points' worth of noise
  // would.
  size = F64(points.size)
  limit = gross_deviations * deviation(anomalies) * size / (size + 60.0)
  var sharp = List<Int>()
  for i in 1..points.size {
    if (anomalies[i] - anomalies[i - 1]).abs() > limit { sharp += [i - 1, i] }
  }

  worst = try sharp.max_by(at => excess(anomalies, at).abs())
  if not is_gross(points, anomalies, worst) { return none }

  // A slip back to the old level makes the two readings between it and a step look like strays too.
  // Only the slip has a sharp change on both sides.
  if sharp.count(at => at == worst) == 2 { return worst }
  sharp.first_where(at => {
    (at - worst).abs() <= 2
      and sharp.count(other => other == at) == 2
      and excess(anomalies, at) * excess(anomalies, worst) < 0.0
      and is_gross(points, anomalies, at)
  }) else worst
}

fn is_gross(points: [Point], anomalies: [F64], at: Int) -> Bool {
  excess(anomalies, at).abs() > gross_deviations * deviation_without(points, at)
}

// The standard deviation without one point or those next to it, any of which may be a slip.
pub fn deviation_without(points: [Point], at: Int) -> F64 {
  deviation(anomalies_of(points.filter(point => (point.month - points[at].month).abs() > 1)))
}

// Finds the points that are far from the median of the five around them, which a step's aren't.
fn find_strays(values: [F64]) -> List<Int> {
  var strays = List<Int>()
  if values.size < 5 { return strays }
  limit = stray_deviations * deviation(values)
  for i, value in values {
    // One that's near both of those beside it can't be far from three of the five.
    if 0 < i < values.size - 1
        and max((value - values[i - 1]).abs(), (value - values[i + 1]).abs()) <= limit {
      continue
    }

    around = five_around(values, i)
    is_low = around.count(other => other > value + limit) >= 3
    is_high = around.count(other => other < value - limit) >= 3
    if is_low or is_high { strays.push(i) }
  }

  strays
}
