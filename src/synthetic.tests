// Made-up data whose true breaks are known.
import math { tau }
import random
import ./differences { Point }
import ./records { Degrees, Month }

pub fn degrees(value: F64) -> Degrees {
  Degrees.from_float(value, :half_even) else panic("a test's temperatures are small")
}

pub fn season(month: Month) -> F64 { (tau * F64(month) / 12.0).cos() }

pub fn step_at(start: Int, size: F64, month: Month) -> F64 {
  if month >= start { size } else { 0.0 }
}

// A pair's difference from month 0 on: a seasonal cycle, the signal and white noise.
pub fn difference(seed: Int, months: Size, noise: F64, signal: fn(Month) -> F64) -> List<Point> {
  var rng = random.new(seed), points = List<Point>()
  for month in 0..months {
    value = 2.0 * season(month) + signal(month) + noise * rng.normal()
    points.push(Point { month, value: degrees(value) })
  }

  points
}
