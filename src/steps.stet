// Finds the sudden steps in one pair's difference, by splitting it again and again where the means
// on the two sides differ most, as the standard normal homogeneity test does.
import ./differences { Point }
import ./records { Month }
import ./scores { Directions, FourSizes, OneSize, Run, Scores }
import ./seasons
import ./series { Series }

// Noise alone reaches this score somewhere in about one century-long series in twenty.
const min_step_score = 12.0

// A known date gives noise just one chance, and it reaches this score about one time in a hundred.
const min_known_score = 6.6

// A split whose score is within this of the best can't be ruled out, at about 95% confidence.
const date_margin = 7.5

// One step, and two in a row, have to fit this much better than a straight line, or they're taken
// for a gradual drift. Splitting turns any drift into a staircase that fits a little better.
const drift_margins = [1.0, 14.0]

const min_run = 3

// This many missing months in a row are a gap. Fewer hardly move a step's date.
const min_gap = 3

// A step that's soon undone hardly shows in a long run, so windows of this size are searched too.
// There are many windows for noise to get lucky in, so they need a higher score.
const window = 96
const min_window_score = 18.0

// `month` is the likeliest first month at the new level, and any from `earliest` to `latest` fits.
// If the pair has a gap in those months, the step may be anywhere in it, and `month` says little.
pub data Step {
  month: Month,
  earliest: Month,
  latest: Month,
  has_gap: Bool,
  directions: Directions,
  score: F64,
  is_seasonal: Bool = false,
}

pub fn Step.fits(self, month: Month) -> Bool { @earliest <= month <= @latest }

// The same step, as the pair's other station sees it.
pub fn Step.mirrored(self) -> Step {
  var mirrored = self
  for edit sign in mirrored.directions { sign = -sign }
  mirrored
}

// Whether the two go the same way in more seasons than they go opposite ways.
pub fn Step.is_like(self, other: Step) -> Bool {
  var agreement = 0
  for season, sign in @directions { agreement += sign * other.directions[season] }
  agreement > 0
}

type Split { at: Int, score: F64 }

type Search<S: Scores> { points: [Point], scores: S }

// Returns the steps that the series shows by itself, in order, and then any fainter ones at the
// months of known changes. A caller that wants only clearer steps can raise `needed_score`.
pub fn find(series: Series, known: [Month] = [], needed_score: F64 = min_step_score) -> List<Step> {
  Search { points: series.points, scores: OneSize(series) }.steps(known, needed_score)
}

// Returns the steps that differ by season, and then those that `find` sees between them. Each of
// those stretches has a yearly cycle of its own, which would otherwise pass for noise or for steps.
pub fn find_by_season(take points: List<Point>, known: [Month] = []) -> List<Step> {
  split = seasons.split(points)
  var steps = Search { points, scores: FourSizes(points, split) }.steps(known, min_step_score)
  for edit step in steps { step.is_seasonal = true }
  for month in reverse steps.map(step => step.month).sorted() {
    later = points.split_off(points.partition_point(point => point.month < month))
    steps += find(Series(later), known)
  }

  steps + find(Series(points), known)
}

fn Search.steps(self, known: [Month], needed_score: F64) -> List<Step> {
  var bounds = @divide()
  @prune(edit bounds, needed_score)

  var steps = List<Step>()
  for i in 1..bounds.size - 1 {
    is_drift = @is_drift(bounds[i - 1..i + 2])
      or (i >= 2 and @is_drift(bounds[i - 2..i + 2]))
      or (i + 3 <= bounds.size and @is_drift(bounds[i - 1..i + 3]))
    if not is_drift
        and @step(bounds, Run { start: bounds[i - 1], end: bounds[i + 1] }, bounds[i])
          is some(step) {
      steps.push(step)
    }
  }

  for month in known {
    if steps.any(step => step.fits(month)) { continue }
    if @known_step(bounds, month) is some(step) { steps.push(step) }
  }

  steps
}

fn Search.known_step(self, bounds: [Int], month: Month) -> Step? {
  at = @points.partition_point(point => point.month < month)
  next = try bounds.find_where(bound => bound > at)
  run = Run { start: bounds[next - 1], end: bounds[next] }
  if min(at - run.start, run.end - at) < min_run { return none }
  if @scores.score(run, at) < min_known_score or @is_drift([run.start, at, run.end]) { return none }
  @step_between(bounds, run, at, at, at)
}

// The score of all of the steps inside these bounds.
fn Search.steps_score(self, bounds: [Int]) -> F64 {
  end = bounds[bounds.size - 1]
  var total = 0.0
  for i in 1..bounds.size - 1 {
    total += @scores.score(Run { start: bounds[i - 1], end }, bounds[i])
  }

  total
}

// Whether a straight line does about as well as the one or two steps inside these bounds.
fn Search.is_drift(self, bounds: [Int]) -> Bool {
  run = Run { start: bounds[0], end: bounds[bounds.size - 1] }
  @steps_score(bounds) < @scores.drift_score(run) + drift_margins[bounds.size - 3]
}

// A run that's too short to split has a score of zero.
fn Search.best_split(self, run: Run) -> Split {
  var best = Split { at: run.start + min_run, score: 0.0 }
  for at in run.start + min_run..=run.end - min_run {
    score = @scores.score(run, at)
    if score > best.score { best = Split { at, score } }
  }

  best
}

fn Search.significant_split(self, run: Run) -> Int? {
  var best = @best_split(run)
  if best.score >= min_step_score { return best.at }
  for start in run.start..run.end - window / 2 by window / 2 {
    split = @best_split(Run { start, end: min(start + window, run.end) })
    if split.score > best.score { best = split }
  }

  if best.score >= min_window_score { best.at } else { none }
}

// Returns the bounds of the level runs, in order, including the two ends of the series.
fn Search.divide(self) -> List<Int> {
  size = @points.size
  var bounds: List<Int> = [0, size], pending: List<Run> = [Run { start: 0, end: size }]
  while pending.pop() is some(run) {
    at = @significant_split(run) else continue
    bounds.push(at)
    pending.push(Run { start: run.start, end: at })
    pending.push(Run { start: at, end: run.end })
  }

  bounds.sort()
  bounds
}

// How much more the two steps inside these bounds explain than the best single one. Two splits on
// either side of one true step can each look significant, and keep each other from moving onto it.
fn Search.gain_over_one(self, bounds: [Int]) -> F64 {
  @steps_score(bounds) - @best_split(Run { start: bounds[0], end: bounds[3] }).score
}

// An early split was made without knowing of the later ones. So this moves each to its best place
// between those beside it, and drops the weakest until all have the needed score.
fn Search.prune(self, edit bounds: List<Int>, needed_score: F64) {
  loop {
    var weakest: Int? = none, lowest_score = needed_score
    for i in 1..bounds.size - 1 {
      split = @best_split(Run { start: bounds[i - 1], end: bounds[i + 1] })
      bounds[i] = split.at
      score = if i == 1 {
        split.score
      } else {
        min(split.score, @gain_over_one(bounds[i - 2..i + 2]))
      }

      if score < lowest_score { (weakest, lowest_score) = (i, score) }
    }

    _ = bounds.remove(weakest else return)
  }
}

fn Search.step(self, bounds: [Int], run: Run, at: Int) -> Step? {
  score = @scores.score(run, at)
  var first = at, last = at
  for other in run.start + 1..run.end {
    if @scores.score(run, other) >= score - date_margin {
      (first, last) = (min(first, other), max(last, other))
    }
  }

  @step_between(bounds, run, first, at, last)
}

fn Search.step_between(self, bounds: [Int], run: Run, first: Int, at: Int, last: Int) -> Step? {
  directions = try @scores.directions(bounds, run, at)

  // The step is dated by the first reading that shows it.
  shown =
    at + try @points[at..].find_where(point => directions[Int(records.season_of(point.month))] != 0)
  end = max(last, shown)
  Step {
    month: @points[shown].month,
    earliest: @points[first - 1].month + 1,
    latest: @points[end].month,
    has_gap: has_gap(@points[first - 1..end + 1]),
    directions,
    score: @scores.score(run, at),
  }
}

fn has_gap(points: [Point]) -> Bool {
  for i in 1..points.size {
    if points[i].month - points[i - 1].month > min_gap { return true }
  }

  false
}
