// Estimates of noise that a few steps or bad readings hardly affect.
import math { pi }
import sorted

// Two thermometers are never taken to agree more closely than this, in degrees.
pub const min_deviation = 0.05

// A change of more than this many standard deviations is a step or an odd year, and isn't noise.
const noise_deviations = 4.0

// Estimates the standard deviation from the changes between values, which a step hardly affects.
pub fn deviation(values: [F64]) -> F64 {
  var total_change = 0.0
  for i in 1..values.size { total_change += (values[i] - values[i - 1]).abs() }
  max(total_change / F64(values.size - 1) * pi.sqrt() / 2.0, min_deviation)
}

// The mean square of those changes that are noise.
pub fn mean_square(changes: [F64]) -> F64 {
  var squares = changes.map(change => change * change)

  // The median square of normal noise is 0.455 of its variance.
  middle = (squares.size - 1) / 2
  sorted.select_nth(edit squares, middle, (a, b) => a < b)
  rough = squares[middle] / 0.455
  limit = noise_deviations.powi(2) * max(rough, min_deviation.powi(2))
  squares.retain(square => square <= limit)
  squares.sum() / F64(squares.size)
}

pub fn five_around(values: [F64], at: Int) -> [F64] {
  first = (at - 2).clamp(0, values.size - 5)
  values[first..first + 5]
}

// How far a value is above the median of the five around it.
pub fn excess(values: [F64], at: Int) -> F64 { values[at] - five_around(values, at).sorted()[2] }
