// Finds the stations that hold the same record under different ids.
import graph
import parallel
import ./breaks { Testimony }
import ./records { Kilometers, Reading, Record, Station, distance_km }

const min_months_in_common = 36

// Returns each station's group, as the position of the group's first station. A copy of a copy is
// in the same group, and a station without copies has one to itself.
pub fn find_groups(stations: [Station], radius: Kilometers) -> List<Size> {
  claim result.size == stations.size
  claim every later in 0..stations.size {
    every earlier in 0..later {
      if are_copies(stations[earlier], stations[later], radius) { result[earlier] == result[later] }
    }
  }

  originals = parallel.filled_by(stations.size, later => earlier_copies(later, stations, radius))
  var sets = graph.UnionFind.new()
  for later, own in originals {
    invariant every done in 0..later {
      every earlier in originals[done] {
        sets.smallest_in_set(earlier) == sets.smallest_in_set(done)
      }
    }

    for earlier in own { _ = sets.union(earlier, later) }
  }

  sets.labels(stations.size)
}

spec fn are_copies(a: Station, b: Station, radius: Kilometers) -> Bool {
  distance_km(a.place, b.place) <= radius and is_mostly_equal(b.record.readings, a.record.readings)
}

spec fn is_mostly_equal(own: [Reading], other: [Reading]) -> Bool {
  shared_count(own, other) >= 36 and 10 * equal_count(own, other) >= 9 * shared_count(own, other)
}

spec fn shared_count(own: [Reading], other: [Reading]) -> Int {
  own.count(reading => other.any(each => each.month == reading.month))
}

spec fn equal_count(own: [Reading], other: [Reading]) -> Int {
  own.count(reading => other.has(reading))
}

fn earlier_copies(later: Size, stations: [Station], radius: Kilometers) -> List<Size> {
  require later < stations.size
  claim every earlier in 0..later {
    result.has(earlier) == are_copies(stations[earlier], stations[later], radius)
  }

  own = stations[later]
  var found = List<Size>()
  for earlier, other in stations[..later] {
    if distance_km(other.place, own.place) <= radius and is_same(own.record, other.record) {
      found.push(earlier)
    }
  }

  found
}

// Whether they share enough months, and at most one in ten of those differs.
fn is_same(own: Record, other: Record) -> Bool {
  claim result == is_mostly_equal(own.readings, other.readings)

  var at = 0, shared = 0, differing = 0
  for i, reading in own.readings {
    invariant shared == shared_count(own.readings[..i], other.readings)
    invariant shared - differing == equal_count(own.readings[..i], other.readings)
    invariant 0 <= at <= other.readings.size
    invariant every j in 0..at {
      i > 0 and other.readings[j].month < own.readings[i - 1].month
    }

    while at < other.readings.size and other.readings[at].month < reading.month { at += 1 }
    if other.readings.get(at) is some(same) and same.month == reading.month {
      shared += 1
      differing += Int(same.temperature != reading.temperature)

      // Nearly every pair is ruled out here, long before its end.
      if 10 * differing > own.readings.size {
        proof differences_only_grow(own.readings, other.readings, i + 1)
        return false
      }
    }
  }

  shared >= min_months_in_common and 10 * differing <= shared
}

proof fn differences_only_grow(own: [Reading], other: [Reading], done: Int) {
  require 0 <= done <= own.size
  claim shared_count(own[..done], other) - equal_count(own[..done], other)
    <= shared_count(own, other) - equal_count(own, other)

  if done < own.size { differences_only_grow(own[..own.size - 1], other, done) }
}

// No two of the witnesses are in one group.
pub spec fn are_distinct(testimony: Testimony, groups: [Size]) -> Bool {
  every a, _ in testimony {
    every b, _ in testimony { a == b or groups.get(a) != groups.get(b) }
  }
}

// Keeps one statement from each group: that of the member with the highest standing, or the first
// of those.
pub fn one_voice_each(
  testimony: Testimony,
  groups: [Size],
  standing: fn(Size) -> (Bool, Int),
) -> Testimony {
  claim every member, step in result { testimony.get(member) == step }
  claim are_distinct(result, groups)

  // No group loses its say.
  claim every member, _ in testimony {
    any speaker, _ in result { groups[speaker] == groups[member] }
  }

  var speakers = Map<Size, Size>()
  for member, _ in testimony {
    invariant every group, speaker in speakers {
      testimony.has(speaker) and groups.get(speaker) == group
    }

    invariant every heard, _ in testimony {
      _rest.has(heard) or (heard < groups.size and speakers.has(groups[heard]))
    }

    if speakers.get(groups[member]) is some(speaker) and standing(speaker) >= standing(member) {
      continue
    }

    speakers[groups[member]] = member
  }

  var voices = testimony
  voices.retain((member, _) => speakers.get(groups[member]) == member)
  voices
}
