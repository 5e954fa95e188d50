import random
import ./helpers/synthetic { degrees, difference, step_at }

test "the seasonal cycle is removed" {
  series = Series(difference(1, 100, 0.0, _ => 3.0))
  expect series.anomalies.all(value => value.abs() < 1e-9)
}

test "stray readings are left out, and the edges of a step are kept" {
  slips = [0, 50, 51, 599]
  series = Series(difference(each(0..10), 600, 0.3, month => {
    step_at(300, 4.0, month) + if slips.has(month) { -20.0 } else { 0.0 }
  }))

  expect series.points.size == 596
  expect not series.points.any(point => slips.has(point.month))
}

type Months = Int where 37 <= it <= 200
type SlipSize = Int where 8 <= it <= 50

test "one gross stray or two in a row leave the series that empty cells would" (
  seed: u8,
  months: Months,
  at: u8,
  slips: [(SlipSize, Bool); 2],
  is_double: Bool,
) {
  start = at % (months - 1)
  errors = Map.of([0, 1][..1 + Int(is_double)], i => {
    (start + i, F64(if slips[i].1 { slips[i].0 } else { -slips[i].0 }))
  })

  points = difference(seed, months, 0.3, month => errors.get(month) else 0.0)
  expect Series(points) == Series(points.filter(point => not errors.has(point.month)))
}

test "a step hardly changes the estimate of the noise" {
  series = Series(difference(each(0..10), 2400, 0.5, month => step_at(900, 2.0, month)))
  expect 0.22 < series.variance < 0.33
}

type Level = Int where 18 <= it <= 60
type Large = Int where 3 <= it <= 20

test "however large the steps and short the series, they aren't taken for noise" (
  seed: u8,
  levels: [Level; 3],
  steps: [(Large, Bool); 2],
) {
  months = levels[0] + levels[1] + levels[2]
  sizes = steps.map(((size, is_rise)) => F64(if is_rise { size } else { -size }))
  stepped = Series(difference(seed, months, 0.2, month => {
    step_at(levels[0], sizes[0], month) + step_at(levels[0] + levels[1], sizes[1], month)
  }))

  // The estimate is rough in a few years, and leaving out any two changes can double it.
  expect stepped.variance <= 4.0 * Series(difference(seed, months, 0.2, _ => 0.0)).variance
}

test "persistent noise counts for more" {
  var rng = random.new(1), level = 0.0, points = List<Point>()
  for month in 0..12_000 {
    level = 0.5 * level + rng.normal()
    points.push(Point { month, value: degrees(level) })
  }

  // In theory it's 1 / (1 - 0.5)².
  expect 3.5 < Series(points).variance < 4.5
}

test "a shift is measured exactly, even if its winters are missing" {
  points = difference(1, 240, 0.0, month => step_at(125, -0.7, month))
  series = Series(points.filter(point => point.month < 125 or 3 <= point.month % 12 <= 8))
  at = series.position(125)
  shift = series.shift(series.points[..at], series.points[at..]) else panic("both have summers")
  expect degrees(shift.size) == -0.7
  expect series.shift(series.points[..3], series.points[3..6]) is none
}

test "a series too short to show its noise has no significant shift" {
  series = Series(difference(1, each(0..=12), 0.3, _ => 0.0))
  expect series.variance == F64.infinity()
}
