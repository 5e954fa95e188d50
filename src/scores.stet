// Says how well a step, or a straight line, explains a part of a pair's difference.
import ./differences { Point }
import ./series { Series, Shift }
import ./records

// Four sizes fit noise better than one does, so this much is taken off their score.
const seasonal_handicap = 12.0

// A season clearly moves, and two seasons clearly differ, at three standard errors.
const min_clear_score = 9.0

// A season needs two years' readings on each side to show that it differs from another.
const min_lasting_readings = 6

// The positions from `start` up to `end`.
pub data Run { start: Int, end: Int }

fn Run.size(self) -> Int { @end - @start }

// For each season, 1 if it rises, -1 if it falls, and 0 if it doesn't clearly move.
pub type Sign = i8 where -1 <= it <= 1
pub type Directions = [Sign; 4]

pub trait Scores {
  // How much of the run's variation a step at `at` explains, in units of the noise.
  score(self, run: Run, at: Int) -> F64

  // The same for a straight line.
  drift_score(self, run: Run) -> F64

  // Returns none for a step that's of another kind than these scores are meant to find.
  // `bounds` has the positions of all of the series' steps, and its two ends.
  directions(self, bounds: [Int], run: Run, at: Int) -> Directions?
}

// Scores steps that have one size. `sums[i]` is the total of the first i anomalies.
pub type OneSize { series: read Series, sums: List<F64> }

pub fn OneSize.new(series: Series) -> OneSize {
  var sums: List<F64> = [0.0]
  for i, value in series.anomalies { sums.push(sums[i] + value) }
  OneSize { series, sums }
}

fn OneSize.mean(self, run: Run) -> F64 { (@sums[run.end] - @sums[run.start]) / F64(run.size()) }

pub OneSize is Scores {
  fn score(self, run: Run, at: Int) -> F64 {
    size = F64(run.end - run.start)
    before = F64(at - run.start)
    gap = before * (@sums[run.end] - @sums[run.start]) - size * (@sums[at] - @sums[run.start])
    gap * gap / (size * before * (size - before) * @series.variance)
  }

  fn drift_score(self, run: Run) -> F64 {
    points = @series.points[run.start..run.end]
    middle = F64(points.sum(point => point.month)) / F64(points.size)
    var covariance = 0.0, spread = 0.0
    for i, point in points {
      time = F64(point.month) - middle
      covariance += time * @series.anomalies[run.start + i]
      spread += time * time
    }

    covariance * covariance / (spread * @series.variance)
  }

  fn directions(self, _bounds: [Int], run: Run, at: Int) -> Directions? {
    if @mean(Run { ..run, start: at }) > @mean(Run { ..run, end: at }) { [1; 4] } else { [-1; 4] }
  }
}

// Scores steps that have a size for each season. `positions[i]` says how many of each season's own
// points come before point i.
pub type FourSizes { seasons: List<OneSize>, positions: List<[Int; 4]> }

// `split` has each season of `points`.
pub fn FourSizes.new(points: [Point], split: [Series]) -> FourSizes {
  var next: [Int; 4] = [0; 4], positions: List<[Int; 4]> = [next]
  for point in points {
    season = Int(records.season_of(point.month))
    if split[season].points.get(next[season])?.month == point.month { next[season] += 1 }
    positions.push(next)
  }

  FourSizes { seasons: split.map(season => OneSize(season)), positions }
}

// The same run among one season's own points.
fn FourSizes.run_in(self, season: Int, run: Run) -> Run {
  Run { start: @positions[run.start][season], end: @positions[run.end][season] }
}

// One season's change from one run to another, if it has this many readings in each.
fn FourSizes.shift(self, season: Int, before: Run, after: Run, min_readings: Int) -> Shift? {
  (early, late) = (@run_in(season, before), @run_in(season, after))
  if min(early.size(), late.size()) < min_readings { return none }
  series = @seasons[season].series
  series.shift(series.points[early.start..early.end], series.points[late.start..late.end])
}

fn FourSizes.lasting_shifts(self, before: Run, after: Run) -> List<Shift> {
  [0, 1, 2, 3].filter_map(season => @shift(season, before, after, min_lasting_readings))
}

fn FourSizes.differs(self, before: Run, after: Run) -> Bool {
  lasting = @lasting_shifts(before, after)
  lasting.any(a => lasting.any(b => a.score_against(b) >= min_clear_score))
}

// Whether a season is read on only one side, and the rest all clearly move the same way. With a
// size of its own, that season would fit any date, and would be taken not to have moved.
fn FourSizes.is_best_dated_as_one(self, before: Run, after: Run) -> Bool {
  lasting = @lasting_shifts(before, after)
  seasons_read = [0, 1, 2, 3].count(season => {
    max(@run_in(season, before).size(), @run_in(season, after).size()) >= min_lasting_readings
  })

  min(before.size(), after.size()) >= 4 * min_lasting_readings
    and lasting.size < seasons_read
    and lasting.all(shift => shift.score >= min_clear_score and shift.size * lasting[0].size > 0.0)
}

// Whether the seasons differ between the nearest levels around `at` that last two years. A level
// that's shorter, such as one that a slip makes, shouldn't hide a step beside it.
fn FourSizes.differs_around(self, bounds: [Int], at: Int) -> Bool {
  cuts = (bounds.filter(bound => bound != at) + [at]).sorted()
  levels = List
    .filled_by(cuts.size - 1, i => Run { start: cuts[i], end: cuts[i + 1] })
    .filter(level => level.size() >= 4 * min_lasting_readings)
  levels.last_where(level => level.end <= at) is some(before)
    and levels.first_where(level => level.start >= at) is some(after)
    and @differs(before, after)
}

pub FourSizes is Scores {
  fn score(self, run: Run, at: Int) -> F64 {
    var total = -seasonal_handicap
    for season, scores in @seasons {
      own = @run_in(season, run)
      split = @positions[at][season]
      if own.start < split < own.end { total += scores.score(own, split) }
    }

    total
  }

  fn drift_score(self, run: Run) -> F64 {
    var total = -seasonal_handicap
    for season, scores in @seasons {
      own = @run_in(season, run)
      if own.size() >= 2 { total += scores.drift_score(own) }
    }

    total
  }

  // A step whose seasons don't clearly differ is left to the search for one size.
  fn directions(self, bounds: [Int], run: Run, at: Int) -> Directions? {
    (before, after) = (Run { ..run, end: at }, Run { ..run, start: at })
    if not @differs(before, after) and not @differs_around(bounds, at) { return none }
    if @is_best_dated_as_one(before, after) { return none }

    // The season that shows the step best always counts as moving.
    shifts = [0, 1, 2, 3].map(season => @shift(season, before, after, 1))
    best = try shifts.filter_map(shift => shift).max_by(shift => shift.score)
    var directions: Directions = [0; 4]
    for season, found in shifts {
      if found is some(shift) and shift.score >= min(best.score, min_clear_score) {
        directions[season] = if shift.size > 0.0 { 1 } else { -1 }
      }
    }

    directions
  }
}
