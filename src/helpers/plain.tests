// Slow and obvious versions of the program's measures, for tests to check it against. They share no
// code with it, so that one slip can't change both.
import ../records { Month, Place, Station }

fn unit_vector(place: Place) -> [F64; 3] {
  north = place.latitude.to_radians()
  east = place.longitude.to_radians()
  [north.cos() * east.cos(), north.cos() * east.sin(), north.sin()]
}

pub fn distance_km(a: Station, b: Station) -> F64 {
  from = unit_vector(a.place)
  to = unit_vector(b.place)
  6371.0 * min(from[0] * to[0] + from[1] * to[1] + from[2] * to[2], 1.0).acos()
}

fn mean(values: [F64]) -> F64 { values.sum() / F64(values.size) }

// Each reading, less the mean of its calendar month.
fn anomalies(station: Station) -> Map<Int, F64> {
  readings = station.record.readings
  normals = List.filled_by(12, season => {
    mean(readings.filter(each => each.month % 12 == season).map(each => F64(each.temperature)))
  })

  Map.of(readings, each => (Int(each.month), F64(each.temperature) - normals[each.month % 12]))
}

// The correlation of two stations' month-to-month changes, if they share 36 of them.
pub fn correlation(a: Station, b: Station) -> F64? {
  xs = anomalies(a)
  ys = anomalies(b)
  changes = xs.keys()
    .filter(month => xs.has(month - 1) and ys.has(month) and ys.has(month - 1))
    .map(month => (xs[month] - xs[month - 1], ys[month] - ys[month - 1]))
  if changes.size < 36 { return none }
  spread = changes.sum(((x, _)) => x * x) * changes.sum(((_, y)) => y * y)
  changes.sum(((x, y)) => x * y) / spread.sqrt()
}

pub fn may_be_neighbors(a: Station, b: Station, radius: F64, min_correlation: F64) -> Bool {
  distance_km(a, b) <= radius and correlation(a, b) is some(found) and found >= min_correlation
}

// How much `own` minus `other` rises at `month`, between the nearest of `bounds` on each side. Only
// readings from the same calendar month are compared.
pub fn step(own: Station, other: Station, month: Int, bounds: [Int]) -> F64 {
  start = bounds.filter(bound => bound < month).max() else 0
  end = bounds.filter(bound => bound > month).min() else Int.max_value()
  theirs = Map.of(other.record.readings, each => (each.month, each.temperature))
  differences = own.record.readings
    .filter(each => start <= each.month < end and theirs.has(each.month))
    .map(each => (each.month, F64(each.temperature - theirs[each.month])))

  var rises = List<F64>()
  for (early, before) in differences {
    for (late, after) in differences {
      if early < month <= late and early % 12 == late % 12 { rises.push(after - before) }
    }
  }

  mean(rises)
}

pub fn are_copies(a: Station, b: Station, radius: F64) -> Bool {
  theirs = Map.of(b.record.readings, each => (each.month, each.temperature))
  shared = a.record.readings.filter(each => theirs.has(each.month))
  differing = shared.count(each => each.temperature != theirs[each.month])
  distance_km(a, b) <= radius and shared.size >= 36 and differing <= shared.size / 10
}

// The ids of a station, its copies, their copies and so on, in order.
pub fn group_of(station: Station, stations: [Station], radius: F64) -> List<Text> {
  var members: List<Station> = [station]
  while stations.first_where(other => {
    not members.any(member => member.id == other.id)
      and members.any(member => are_copies(member, other, radius))
  }) is some(joining) {
    members.push(joining)
  }

  members.map(member => member.id).sorted()
}

// 0 for December to February, and so on.
pub fn season(month: Int) -> Int { [0, 0, 1, 1, 1, 2, 2, 2, 3, 3, 3, 0][month % 12] }

// Whether the two share six readings of a season on each side of `month`.
pub fn has_say(own: Station, other: Station, month: Int, wanted: Int) -> Bool {
  theirs = Set.of(other.record.readings.map(each => each.month))
  shared =
    own.record.readings.filter(each => theirs.has(each.month) and season(each.month) == wanted)
  shared.count(each => each.month < month) >= 6 and shared.count(each => each.month >= month) >= 6
}

// The latest known change that would move the same readings as a break in `month`, or else the
// first reading that shows the jump.
pub fn best_date(own: Station, month: Month, is_moved: fn(Month) -> Bool) -> Month {
  showing = own.record.readings.map(each => each.month).filter(each => is_moved(each))
  before = showing.count(each => each < month)
  own.changes
      .map(change => change.month)
      .filter(known => showing.count(each => each < known) == before)
      .max()
    else showing[before]
}
