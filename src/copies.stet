// Finds the stations that hold the same record under different ids.
import graph
import parallel
import ./breaks { Testimony }
import ./records { Kilometers, Record, Station, distance_km }

const min_shared_readings = 36

// Returns each station's group, as the position of the group's first station. A copy of a copy is
// in the same group, and a station without copies has one to itself.
pub fn find_groups(stations: [Station], radius: Kilometers) -> List<Size> {
  claim result.size == stations.size

  originals = parallel.filled_by(stations.size, later => earlier_copies(later, stations, radius))
  var sets = graph.UnionFind.new()
  for later, own in originals {
    for earlier in own { _ = sets.union(earlier, later) }
  }

  sets.labels(stations.size)
}

fn earlier_copies(later: Size, stations: [Station], radius: Kilometers) -> List<Size> {
  own = stations[later]
  var found = List<Size>()
  for earlier, other in stations[..later] {
    if distance_km(other.place, own.place) <= radius and is_same(other.record, own.record) {
      found.push(earlier)
    }
  }

  found
}

// Whether they share enough months, and at most one in ten of those differs.
fn is_same(own: Record, other: Record) -> Bool {
  var at = 0, shared = 0, differing = 0
  for reading in own.readings {
    while at < other.readings.size and other.readings[at].month < reading.month { at += 1 }
    if other.readings.get(at) is some(same) and same.month == reading.month {
      shared += 1
      differing += Int(same.temperature != reading.temperature)

      // Nearly every pair is ruled out here, long before its end.
      if 10 * differing > own.readings.size { return false }
    }
  }

  shared >= min_shared_readings and 10 * differing <= shared
}

// Keeps one statement from each group: that of the member with the highest standing, or the first
// of those.
pub fn one_voice_each(
  testimony: Testimony,
  groups: [Size],
  standing: fn(Size) -> (Bool, Int),
) -> Testimony {
  var speakers = Map<Size, Size>()
  for member, _ in testimony {
    if speakers.get(groups[member]) is some(speaker) and standing(speaker) >= standing(member) {
      continue
    }

    speakers[groups[member]] = member
  }

  var voices = testimony
  voices.retain((member, _) => speakers.get(groups[member]) == member)
  voices
}
