import random
import ./helpers/synthetic { difference, seasonal_step, step_at }

test "each season gets its own months, without their strays" {
  points = difference(1, 240, 0.3, month => if month == 100 { 20.0 } else { 0.0 })
  months = split(points).map(season => season.points.map(point => Int(point.month)))
  expect months.map(own => copy own[..3]) == [[0, 1, 11], [2, 3, 4], [5, 6, 7], [8, 9, 10]]
  expect months.map(own => own.size) == [60, 59, 60, 60]
}

test "a large step in summer loses no readings, even with months missing" {
  points = difference(1, 600, 0.2, month => seasonal_step(540, [0.0, 0.0, 5.0, 0.0], month))
    .filter(point => point.month % 24 != 6)
  expect split(points).sum(season => season.points.size) == points.size
}

test "each season has its own noise, whether it's by the month or by the whole winter" {
  var rng = random.new(7)
  draws = List.filled_by(6001, _ => rng.normal())
  (run, expected) = each((1, 1.09), (3, 3.09))
  [winter, spring, ..] = split(difference(1, 6000, 0.3, month => {
    if season_of(month) == :djf { draws[(month + 1) / run] } else { 0.0 }
  })) else panic("there are four")

  expect 0.85 < winter.variance / expected < 1.2
  expect 0.85 < spring.variance / 0.09 < 1.2
}

test "a step is still clear of the noise in four years, even if it's in the middle of a season" {
  points = difference(each(0..10), 48, 0.2, month => step_at(24, 3.0, month))
  for season in split(points) {
    expect season.shift(season.points[..6], season.points[6..]) is some(shift)
      and shift.score > 25.0
  }
}

// How far the season's anomalies are from the lowest to the highest.
fn range_of(season: Series) -> F64 {
  in_order = season.anomalies.sorted_by(value => value)
  in_order[in_order.size - 1] - in_order[0]
}

test "one odd summer is brought into line, in any year" {
  start = 12 * each(0..20) + 5
  summer =
    split(difference(1, 240, 0.1, m => step_at(start, 3.0, m) - step_at(start + 3, 3.0, m)))[2]
  expect summer.points.size == 60 and range_of(summer) < 0.8
}

test "two odd summers in a row stay, and so does a whole odd year" {
  sizes = [0.0, 0.0, 3.0, 0.0]
  two = difference(1, 240, 0.1, m => seasonal_step(96, sizes, m) - seasonal_step(120, sizes, m))
  expect range_of(split(two)[2]) > 3.0

  start = each(96..108)
  year = difference(1, 240, 0.1, m => step_at(start, 3.0, m) - step_at(start + 15, 3.0, m))
  expect split(year).all(season => range_of(season) > 2.5)
}

test "a season too short to show its noise has no significant shift" {
  expect split(difference(1, each(0..=23), 0.3, _ => 0.0))[2].variance == F64.infinity()
}
