// Finds a station's wild readings, so that they can be left out of its correlations.
//
// A *slip* is any bad reading, such as 2.53 for 25.3. It always stays in the records, and there are
// two tests that keep it out of the statistics:
// - A *wild* reading stands out of its station's own record, and the nearest stations don't show
//   it. This module finds those, before the station has any neighbors.
// - A *stray* is a point that stands out of one pair's difference, where the weather has canceled.
//   It may be either station's slip, and may be far too small to be wild. strays.stet leaves those
//   out of that pair's series, the *gross* ones first.
// An *odd* season, in seasons.stet, is no slip. Its readings are off together, as in one hot
// summer.
import ./cycles { anomalies_of }
import ./differences { Point }
import ./noise
import ./records { Kilometers, Month, Record, Station, distance_km }
import ./strays

// A reading that's this many standard deviations from those around it is looked into.
const standout_deviations = 3.5

// It's wild if it's this many from what the nearest stations show in that month. Its own record
// can't settle that, since freak weather stands out just as a slip does.
const wild_deviations = 6.0
const witness_count = 5

// Over fewer readings than this, a slip would pass for what's usual in its season.
const min_comparison_readings = 36

// Returns the anomaly of each of a station's readings, or none for a wild one. The rest are what
// they would be if its cell were empty.
pub fn tame_anomalies(
  own: Size,
  stations: [Station],
  groups: [Size],
  radius: Kilometers,
) -> List<F64?> {
  nearby = nearest_first(own, stations, groups, radius)
  var tame = stations[own].record, removed = List<Int>()

  // A wild reading skews the others in its season, so they go one at a time.
  while find_wildest(tame, nearby, stations, groups) is some(at) {
    tame = Record { readings: tame.readings[..at] + tame.readings[at + 1..] }
    removed.push(at)
  }

  var anomalies: List<F64?> = anomalies_of(points_of(tame)).map(anomaly => some(anomaly))
  for at in reverse removed { anomalies.insert(at, none) }
  anomalies
}

fn points_of(record: Record) -> List<Point> {
  record.readings.map(reading => Point { month: reading.month, value: reading.temperature })
}

// The position of the wild reading that stands out most, if there is one.
fn find_wildest(record: Record, nearby: [Size], stations: [Station], groups: [Size]) -> Int? {
  points = points_of(record)
  if points.size < 5 { return none }
  anomalies = anomalies_of(points)
  var excesses = List.filled_by(points.size, at => noise.excess(anomalies, at).abs())
  while excesses.find_max_by(excess => excess) is some(at) {
    deviation = strays.deviation_without(points, at)
    if excesses[at] <= standout_deviations * deviation { break }
    unexplained = excess_over(record, points[at].month, nearby, stations, groups) else excesses[at]
    if unexplained.abs() > wild_deviations * deviation { return at }
    excesses[at] = 0.0
  }

  none
}

// Leaves out the station's copies, which have its slips too.
fn nearest_first(own: Size, stations: [Station], groups: [Size], radius: Kilometers) -> List<Size> {
  var nearby = List<(F64, Size)>()
  for other, station in stations {
    distance = distance_km(stations[own].place, station.place)
    if groups[other] != groups[own] and distance <= radius { nearby.push((distance, other)) }
  }

  nearby.sorted_by(((distance, _)) => distance).map(((_, other)) => other)
}

// The month's excess in the record's difference from the nearest stations that have it, where the
// weather cancels. Returns the median of those, or none if no station can be asked.
fn excess_over(
  record: Record,
  month: Month,
  nearby: [Size],
  stations: [Station],
  groups: [Size],
) -> F64? {
  var by_group = Map<Size, F64>()
  for other in nearby {
    if by_group.size == witness_count { break }
    if by_group.has(groups[other]) or not stations[other].record.has(month) { continue }
    points = differences.subtract(record, stations[other].record)
    if points.size < min_comparison_readings { continue }
    at = points.partition_point(point => point.month < month)
    by_group[groups[other]] = noise.excess(anomalies_of(points), at)
  }

  if by_group.is_empty() { return none }
  seen = by_group.values().sorted_by(excess => excess)
  (seen[(seen.size - 1) / 2] + seen[seen.size / 2]) / 2.0
}
