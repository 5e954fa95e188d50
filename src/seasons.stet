// A pair's difference as four series, one for each season. Each has its own noise, since winters
// are often noisier, and none has an odd year that could pass for a step.
import ./cycles { Fit }
import ./differences { Point }
import ./noise { min_deviation }
import ./records { Month, Season, season_of, to_degrees }
import ./series { Series }
import ./strays

// A season is odd if its mean is this many standard errors beyond both of the years beside it.
const odd_errors = 3.0

// One season of one year: the mean anomaly of the points from position `start` up to `end`.
type Quarter { number: Int, start: Int, end: Int, mean: F64 }

fn quarter_number(month: Month) -> Int { (month + 1) / 3 }

fn Quarter.count(self) -> F64 { F64(@end - @start) }

// One season's points without their strays, and their anomalies.
type Draft { points: List<Point>, anomalies: List<F64> }

fn Draft.new(take points: List<Point>) -> Draft {
  var fit = strays.remove(edit points, Fit.rough)
  Draft { points, anomalies: take fit.anomalies }
}

// Returns a series for each season, in their order.
pub fn split(points: [Point]) -> List<Series> {
  claim result.size == Season.all.size

  var apart = List.filled(Season.all.size, List<Point>()), drafts = List<Draft>()
  for edit own in apart { own.reserve(points.size / 3) }
  for point in points { apart[Int(season_of(point.month))].push(point) }
  for own in take apart { drafts.push(Draft(own)) }

  var quarters = drafts.map(quarters_of), finished = List<Series>()
  for season, draft in take drafts { finished.push(draft.finish(season, edit quarters)) }
  finished
}

// Judges the season's noise, and then by that its odd years. Each is brought into line and not left
// out, so that its readings still count. That's done in `quarters` too, for the years and seasons
// that are judged after it.
fn Draft.finish(take self, season: Int, edit quarters: List<List<Quarter>>) -> Series {
  variance = variance_of(@anomalies, quarters[season])
  var has_odd_year = false
  for at in 0..quarters[season].size {
    excess = odd_excess(quarters, season, at, variance) else continue
    edit odd = quarters[season][at]
    odd.mean -= excess
    for edit point in @points[odd.start..odd.end] { point.value -= to_degrees(excess) }
    has_odd_year = true
  }

  anomalies = if has_odd_year { Fit.rough(@points).anomalies } else { take @anomalies }
  Series.from_parts(take @points, anomalies, variance)
}

fn quarters_of(season: Draft) -> List<Quarter> {
  var quarters = List<Quarter>(), start = 0
  for points in season.points.chunks_by(point => quarter_number(point.month)) {
    end = start + points.size
    mean = season.anomalies[start..end].sum() / F64(points.size)
    quarters.push(Quarter { number: quarter_number(points[0].month), start, end, mean })
    start = end
  }

  quarters
}

// The mean of n of a season's points has this variance over n. It's judged from year to year, since
// a whole winter may be mild. Few years can agree by luck, so single readings set a floor.
fn variance_of(values: [F64], quarters: [Quarter]) -> F64 {
  if quarters.size < 3 or values.size < 6 { return F64.infinity() }
  of_means = List.filled_by(quarters.size - 1, i => {
    weight = 1.0 / (1.0 / quarters[i].count() + 1.0 / quarters[i + 1].count())
    (quarters[i + 1].mean - quarters[i].mean) * weight.sqrt()
  })

  of_readings = List.filled_by(values.size - 1, i => values[i + 1] - values[i])

  // The three monthly means absorb three points' worth of the noise.
  floor = noise.mean_square(of_readings) / 2.0 * F64(values.size) / F64(values.size - 3)
  max(max(noise.mean_square(of_means), floor), min_deviation.powi(2))
}

// The means of the two years nearest to a quarter, the lower first.
fn years_beside(quarters: [Quarter], at: Int) -> (F64, F64) {
  a = quarters[if at == 0 { 2 } else { at - 1 }].mean
  b = quarters[if at == quarters.size - 1 { at - 2 } else { at + 1 }].mean
  (min(a, b), max(a, b))
}

// Whether a quarter is its season's first or last, in a record that goes on for over a year beyond
// it. A jump can then come between it and the rest, and it's all that shows which side they're on.
fn is_at_change_of_schedule(quarters: [List<Quarter>], season: Int, at: Int) -> Bool {
  number = quarters[season][at].number
  (at == 0 and quarters.any(own => own.first() is some(first) and first.number < number - 4))
    or (at == quarters[season].size - 1
      and quarters.any(own => own.last() is some(last) and last.number > number + 4))
}

// The excess of a quarter that's odd by itself. If the one before or after it is off in the same
// way, that may be a jump in all seasons that's undone within two years.
fn odd_excess(quarters: [List<Quarter>], season: Int, at: Int, variance: F64) -> F64? {
  if quarters[season].size < 3 or is_at_change_of_schedule(quarters, season, at) { return none }
  own = quarters[season][at]
  (low, high) = years_beside(quarters[season], at)
  excess = own.mean - own.mean.clamp(low, high)
  if excess.powi(2) * own.count() <= odd_errors.powi(2) * variance { return none }
  for number in [own.number - 1, own.number + 1] {
    beside = quarters[number.floor_mod(4)]
    found = beside.find_where(quarter => quarter.number == number) else continue
    means = beside.map(quarter => quarter.mean)
    if means.size >= 5 and noise.excess(means, found) / excess > 0.5 { return none }
  }

  // Taking the nearer year would count its noise twice, but at a step it's the only one that fits.
  if high - low < excess.abs() { return own.mean - (low + high) / 2.0 }

  // And if the year beyond that one is like this one, it's the nearer year that's odd.
  is_like_next = [at - 2, at + 2].any(other => {
    quarters[season].get(other) is some(beyond)
      and (own.mean - beyond.mean).abs() < excess.abs() / 2.0
  })

  if is_like_next { none } else { excess }
}
