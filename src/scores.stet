// Says how well a step, or a straight line, explains a part of a pair's difference.
import arrays
import ./differences { Point }
import ./series { Series, Shift }
import ./records

// Four sizes fit noise better than one does, so this much is taken off their score.
const seasonal_handicap = 12.0

// A season clearly moves, and two seasons clearly differ, at three standard errors.
const min_clear_score = 9.0

// A season needs two years' readings on each side to show that it differs from another.
const min_season_readings = 6

// The positions from `start` up to `end`.
pub data Run { start: Int, end: Int }

// For each season, 1 if it rises, -1 if it falls, and 0 if it doesn't clearly move.
pub type Sign = i8 where -1 <= it <= 1
pub type Directions = [Sign; 4]

pub trait Scores {
  // How much of the run's variation a step at `at` explains, in units of the noise.
  score(self, run: Run, at: Int) -> F64

  // The same for a straight line.
  drift_score(self, run: Run) -> F64

  // Returns none for a step that's of another kind than these scores are meant to find.
  directions(self, run: Run, at: Int) -> Directions?
}

// Scores steps that have one size. `sums[i]` is the total of the first i anomalies.
pub type OneSize { series: read Series, sums: List<F64> }

pub fn OneSize.new(series: Series) -> OneSize {
  var sums: List<F64> = [0.0]
  for i, value in series.anomalies { sums.push(sums[i] + value) }
  OneSize { series, sums }
}

fn OneSize.rise(self, run: Run, at: Int) -> F64 {
  after = (@sums[run.end] - @sums[at]) / F64(run.end - at)
  before = (@sums[at] - @sums[run.start]) / F64(at - run.start)
  after - before
}

pub OneSize is Scores {
  fn score(self, run: Run, at: Int) -> F64 {
    size = F64(run.end - run.start)
    before = F64(at - run.start)
    gap = before * (@sums[run.end] - @sums[run.start]) - size * (@sums[at] - @sums[run.start])
    gap * gap / (size * before * (size - before) * @series.variance)
  }

  fn drift_score(self, run: Run) -> F64 {
    points = @series.points[run.start..run.end]
    middle = F64(points.sum(point => point.month)) / F64(points.size)
    var covariance = 0.0, spread = 0.0
    for i, point in points {
      time = F64(point.month) - middle
      covariance += time * @series.anomalies[run.start + i]
      spread += time * time
    }

    covariance * covariance / (spread * @series.variance)
  }

  fn directions(self, run: Run, at: Int) -> Directions? {
    if @rise(run, at) > 0.0 { [1; 4] } else { [-1; 4] }
  }
}

// Scores steps that have a size for each season. `positions[i]` says how many of each season's own
// points come before point i.
pub type FourSizes { seasons: List<OneSize>, positions: List<[Int; 4]> }

// `split` has each season of `points`.
pub fn FourSizes.new(points: [Point], split: [Series]) -> FourSizes {
  var next: [Int; 4] = [0; 4], positions: List<[Int; 4]> = [next]
  for point in points {
    season = Int(records.season_of(point.month))
    if split[season].points.get(next[season])?.month == point.month { next[season] += 1 }
    positions.push(next)
  }

  FourSizes { seasons: split.map(season => OneSize(season)), positions }
}

// The same run among one season's own points.
fn FourSizes.run_in(self, season: Int, run: Run) -> Run {
  Run { start: @positions[run.start][season], end: @positions[run.end][season] }
}

// One season's share of a step, if it has this many readings on each side.
fn FourSizes.shift(self, season: Int, run: Run, at: Int, min_readings: Int) -> Shift? {
  own = @run_in(season, run)
  split = @positions[at][season]
  if min(split - own.start, own.end - split) < min_readings { return none }
  size = @seasons[season].rise(own, split)
  variance =
    @seasons[season].series.variance * (1.0 / F64(split - own.start) + 1.0 / F64(own.end - split))
  Shift { size, score: size * size / variance, variance }
}

pub FourSizes is Scores {
  fn score(self, run: Run, at: Int) -> F64 {
    var total = -seasonal_handicap
    for season, scores in @seasons {
      own = @run_in(season, run)
      split = @positions[at][season]
      if own.start < split < own.end { total += scores.score(own, split) }
    }

    total
  }

  fn drift_score(self, run: Run) -> F64 {
    var total = -seasonal_handicap
    for season, scores in @seasons {
      own = @run_in(season, run)
      if own.end - own.start >= 2 { total += scores.drift_score(own) }
    }

    total
  }

  // A step whose seasons don't clearly differ is left to the search for one size.
  fn directions(self, run: Run, at: Int) -> Directions? {
    lasting = [0, 1, 2, 3].filter_map(season => @shift(season, run, at, min_season_readings))
    if not lasting.any(a => lasting.any(b => a.score_against(b) >= min_clear_score)) { return none }

    shifts = arrays.map([0, 1, 2, 3], season => @shift(season, run, at, 1))
    var best = 0.0
    for shift in lasting { best = max(best, shift.score) }
    arrays.map(shifts, found => match found {
      some(shift) if shift.score >= min(best, min_clear_score) => if shift.size > 0.0 {
        Sign(1)
      } else {
        Sign(-1)
      }
      else => Sign(0)
    })
  }
}
