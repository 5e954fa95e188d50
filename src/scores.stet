// Says how well a step, or a straight line, explains a part of a pair's difference.
import ./series { Series }

// The positions from `start` up to `end`.
pub data Run { start: Int, end: Int }

// For each season, 1 if it rises, -1 if it falls, and 0 if it doesn't clearly move.
pub type Sign = i8 where -1 <= it <= 1
pub type Directions = [Sign; 4]

pub trait Scores {
  // How much of the run's variation a step at `at` explains, in units of the noise.
  score(self, run: Run, at: Int) -> F64

  // The same for a straight line.
  drift_score(self, run: Run) -> F64

  directions(self, run: Run, at: Int) -> Directions
}

// Scores steps that have one size. `sums[i]` is the total of the first i anomalies.
pub type OneSize { series: read Series, sums: List<F64> }

pub fn OneSize.new(series: Series) -> OneSize {
  var sums: List<F64> = [0.0]
  for i, value in series.anomalies { sums.push(sums[i] + value) }
  OneSize { series, sums }
}

fn OneSize.rise(self, run: Run, at: Int) -> F64 {
  after = (@sums[run.end] - @sums[at]) / F64(run.end - at)
  before = (@sums[at] - @sums[run.start]) / F64(at - run.start)
  after - before
}

pub OneSize is Scores {
  fn score(self, run: Run, at: Int) -> F64 {
    size = F64(run.end - run.start)
    before = F64(at - run.start)
    gap = before * (@sums[run.end] - @sums[run.start]) - size * (@sums[at] - @sums[run.start])
    gap * gap / (size * before * (size - before) * @series.variance)
  }

  fn drift_score(self, run: Run) -> F64 {
    points = @series.points[run.start..run.end]
    middle = F64(points.sum(point => point.month)) / F64(points.size)
    var covariance = 0.0, spread = 0.0
    for i, point in points {
      time = F64(point.month) - middle
      covariance += time * @series.anomalies[run.start + i]
      spread += time * time
    }

    covariance * covariance / (spread * @series.variance)
  }

  fn directions(self, run: Run, at: Int) -> Directions {
    if @rise(run, at) > 0.0 { [1; 4] } else { [-1; 4] }
  }
}
