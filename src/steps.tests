import ./differences { Point }
import ./records { Temperature }
import ./helpers/synthetic { difference, seasonal_step, step_at }

fn Step.is_rise(self) -> Bool {
  expect @directions == [1; 4] or @directions == [-1; 4]
  @directions[0] > 0
}

fn dates(points: List<Point>) -> List<(Int, Bool)> {
  find(Series(points)).map(step => (Int(step.month), step.is_rise()))
}

test "without noise, each step is found in its month" {
  expect dates(difference(0, 600, 0.0, _ => 1.0)) == []
  first = each(3, 100, 299)
  expect dates(difference(0, 600, 0.0, m => step_at(first, 0.5, m) + step_at(400, -1.0, m)))
    == [(first, true), (400, false)]
}

test "a staircase isn't taken for a drift" {
  points = difference(1, 800, 0.2, m => F64(m / 200) * 1.5)
  expect dates(points) == [(200, true), (400, true), (600, true)]
}

test "a step that's undone two years later is found in a long series" {
  points = difference(2, 1800, 0.3, m => step_at(900, 1.0, m) - step_at(924, 1.0, m))
  steps = find(Series(points))
  expect steps.size == 2
  expect steps[0].is_rise() and steps[0].earliest <= 900 <= steps[0].latest
  expect not steps[1].is_rise() and steps[1].earliest <= 924 <= steps[1].latest
}

type Length = Int where 24 <= it <= 120

test "each sharp step is found just once, and fits its month" (
  seed: u16,
  runs: [(Length, Bool); 3],
) {
  var jumps = List<(Month, Bool)>(), month = 0
  for (length, is_rise) in runs {
    month += length
    jumps.push((month, is_rise))
  }

  // It takes some luck to mislead the search, so each drawn shape gets several tries.
  for attempt in 0..20 {
    steps = find(Series(difference(20 * Int(seed) + attempt, 600, 0.25, m => {
      jumps.sum(((start, is_rise)) => step_at(start, if is_rise { 3.0 } else { -3.0 }, m))
    })))

    // Noise alone makes a faint step now and then, so this looks only near the true ones.
    for (start, is_rise) in jumps {
      near = steps.filter(step => (step.month - start).abs() <= 2)
      expect near.size == 1 and near[0].fits(start) and near[0].is_rise() == is_rise
    }
  }
}

test "a step in a gap may be anywhere in the gap" {
  points = difference(3, 600, 0.1, m => step_at(310, 2.0, m))
  steps = find(Series(points.filter(point => not (300 <= point.month < 340))))
  expect steps.map(step => [step.earliest, step.month, step.latest]) == [[300, 340, 340]]
}

// How many of 200 noisy centuries with this signal have steps that `accepts` accepts.
fn count_series(signal: fn(Month) -> F64, accepts: fn([Step]) -> Bool) -> Int {
  var count = 0
  for seed in 0..200 {
    count += Int(accepts(find(Series(difference(seed, 1200, 0.4, signal)))))
  }

  count
}

test "noise seldom makes a step" {
  expect count_series(_ => 0.0, steps => not steps.is_empty()) <= 16
}

test "a gradual drift seldom makes a step" {
  expect count_series(m => F64(m) / 1200.0, steps => not steps.is_empty()) <= 40
}

test "a step as small as the noise is nearly always found, and its dates hold the true one" {
  found = count_series(
    m => step_at(500, 0.4, m),
    steps => steps.any(step => step.is_rise() and step.earliest <= 500 <= step.latest),
  )
  expect found >= 185
}

test "any series gives steps in order, inside their own dates" (runs: List<(u8, Temperature)>) {
  var points = List<Point>()
  for (length, value) in runs {
    for _ in 0..length % 32 { points.push(Point { month: points.size, value }) }
  }

  steps = find(Series(points))
  expect steps.map(step => step.month).is_sorted()
  expect steps.all(step => step.earliest <= step.month <= step.latest)
}

test "without noise, a step in some seasons is dated by the first reading that shows it" {
  (sizes, start, first, directions) = each<([F64; 4], Int, Int, Directions)>(
    ([-1.0, 0.0, 1.0, 0.0], 300, 300, [-1, 0, 1, 0]),
    ([-1.0, 0.0, 1.0, 0.0], 302, 305, [-1, 0, 1, 0]),
    ([0.0, 0.0, 1.0, 0.0], 297, 305, [0, 0, 1, 0]),
    ([0.0, 0.0, -8.0, 0.0], 307, 307, [0, 0, -1, 0]),
  )
  [step] = find_by_season(difference(0, 600, 0.0, m => seasonal_step(start, sizes, m)))
    else panic("there's one")
  expect step.month == first and step.directions == directions and step.fits(start)
}

test "a small step with one size is found beside a large one in summer" {
  points =
    difference(1, 600, 0.2, m => seasonal_step(500, [0.0, 0.0, 4.0, 0.0], m) + step_at(200, 0.4, m))
  [summer, small] = find_by_season(points) else panic("there are two")
  expect summer.month == 509 and small.fits(200) and small.is_rise()
}

test "steps that have one size are found just as they are without seasons" {
  end = 200 + each(3..30)
  points = difference(each(0..3), 600, 0.2, m => step_at(200, 2.0, m) - step_at(end, 2.0, m))
  expect find_by_season(points) == find(Series(points))
}

// How many of 200 noisy centuries with this signal have a step that differs by season.
fn count_seasonal(signal: fn(Month) -> F64) -> Int {
  List
    .filled_by(200, seed => difference(seed, 1200, 0.4, signal))
    .count(points => { find_by_season(points).any(step => step.is_seasonal) })
}

test "noise, or a drift in summer, seldom makes a step that differs by season" {
  expect count_seasonal(_ => 0.0) <= 10
  expect count_seasonal(m => seasonal_step(0, [0.0, 0.0, F64(m) / 1200.0, 0.0], m)) <= 50
}

test "any series gives steps by season that are inside their own dates" (
  runs: List<(u8, Temperature, Temperature)>,
) {
  var points = List<Point>(), month = 0
  for (length, winter, summer) in runs {
    for _ in 0..length % 64 {
      month += 1 + length / 128 * (month % 5)
      points.push(Point { month, value: if month % 12 < 6 { winter } else { summer } })
    }
  }

  expect find_by_season(points, [50, 55]).all(step => step.earliest <= step.month <= step.latest)
}
