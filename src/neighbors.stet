// Chooses the stations that each station is compared with.
import parallel
import ./records { Kilometers, Month, Record, Station, distance_km }
import ./slips
import ./weather { Change, correlation }

pub type Correlation = F64 where 0.0 <= it <= 1.0

// `wanted` is the number of neighbors to seek for each month of a record. With `by_season`, a
// change in a station's yearly cycle is taken for a break, and not for weather of its own.
pub data Criteria {
  radius: Kilometers,
  min_correlation: Correlation,
  wanted: Int,
  by_season: Bool = false,
}

// Returns each station's neighbors, in order. Two stations are neighbors if either chose the other.
// `groups` has each station's group of copies.
pub fn choose(stations: [Station], groups: [Size], criteria: Criteria) -> List<List<Size>> {
  require groups.size == stations.size
  claim result.size == stations.size

  // A neighbor is another station, and each of a pair is the other's neighbor.
  claim every own, others in result {
    every other in others {
      other != own and other < result.size and result[other].has(own)
    }
  }

  // Copies aren't neighbors of one another.
  claim every own, others in result {
    every other in others { groups[other] != groups[own] }
  }

  // No pair is too far apart, or too unlike.
  claim every own, others in result {
    every other in others {
      is_suitable(own, other, stations, groups, criteria)
        or is_suitable(other, own, stations, groups, criteria)
    }
  }

  changes = parallel.filled_by(stations.size, own => weather_at(own, stations, groups, criteria))
  chosen = parallel.filled_by(stations.size, own => {
    candidates = ranked(own, stations, groups, changes, criteria)
    cover(stations[own].record, candidates, stations, groups, criteria.wanted)
  })

  prove every own, others in chosen {
    every other in others {
      other < stations.size
        and groups[other] != groups[own]
        and is_suitable(own, other, stations, groups, criteria)
    }
  }

  both_ways(chosen)
}

fn both_ways(chosen: [List<Size>]) -> List<List<Size>> {
  claim result.size == chosen.size
  claim every own, others in result {
    every other in others {
      other < chosen.size and (chosen[own].has(other) or chosen[other].has(own))
    }
  }

  claim every own, others in chosen {
    every other in others {
      other < chosen.size and result[own].has(other) and result[other].has(own)
    }
  }

  var neighbors = List.filled(chosen.size, List<Size>())
  for own, others in chosen {
    invariant every a, bs in neighbors {
      every b in bs { b < chosen.size and (chosen[a].has(b) or chosen[b].has(a)) }
    }

    invariant every a in 0..own {
      every b in chosen[a] {
        b < chosen.size and neighbors[a].has(b) and neighbors[b].has(a)
      }
    }

    for other in others {
      neighbors[own].push_unique(other)
      neighbors[other].push_unique(own)
    }
  }

  neighbors.map(others => others.sorted())
}

spec fn is_suitable(
  own: Size,
  other: Size,
  stations: [Station],
  groups: [Size],
  criteria: Criteria,
) -> Bool {
  max(own, other) < stations.size
    and is_near(stations[own], stations[other], criteria)
    and is_alike(
      weather_at(own, stations, groups, criteria),
      weather_at(other, stations, groups, criteria),
      criteria,
    )
}

spec fn is_near(own: Station, other: Station, criteria: Criteria) -> Bool {
  not (distance_km(own.place, other.place) > criteria.radius)
}

spec fn is_alike(own: [Change], other: [Change], criteria: Criteria) -> Bool {
  correlation(own, other) is some(likeness) and likeness >= criteria.min_correlation
}

fn weather_at(own: Size, stations: [Station], groups: [Size], criteria: Criteria) -> List<Change> {
  anomalies = slips.tame_anomalies(own, stations, groups, criteria.radius)
  weather.from_anomalies(stations[own].record, anomalies, criteria.by_season)
}

// The stations that meet the criteria, best correlated first.
fn ranked(
  own: Size,
  stations: [Station],
  groups: [Size],
  changes: [List<Change>],
  criteria: Criteria,
) -> List<Size> {
  require own < stations.size, groups.size == stations.size, changes.size == stations.size
  claim every other in result {
    other < stations.size
      and groups[other] != groups[own]
      and is_near(stations[own], stations[other], criteria)
      and is_alike(changes[own], changes[other], criteria)
  }

  var candidates = List<(Size, F64)>()
  for other, station in stations {
    invariant every candidate in candidates {
      candidate.0 < stations.size
        and groups[candidate.0] != groups[own]
        and is_near(stations[own], stations[candidate.0], criteria)
        and is_alike(changes[own], changes[candidate.0], criteria)
    }

    if groups[other] == groups[own]
        or distance_km(stations[own].place, station.place) > criteria.radius {
      continue
    }

    likeness = correlation(changes[own], changes[other]) else continue
    if likeness >= criteria.min_correlation { candidates.push((other, likeness)) }
  }

  candidates.sort_by(((_, likeness)) => -likeness)
  candidates.map(((other, _)) => other)
}

type Need { month: Month, neighbors: Int }

// Takes the first `wanted` candidates for each month of the record. Simply taking the best would
// leave an old record's early years unchecked wherever there are many newer stations. Copies take
// one place together, at the rank of their best, so that each is checked against the same stations.
fn cover(
  record: Record,
  candidates: [Size],
  stations: [Station],
  groups: [Size],
  wanted: Int,
) -> List<Size> {
  claim every other in result { candidates.has(other) }

  var needs = record.readings.map(reading => Need { month: reading.month, neighbors: wanted })
  var chosen = List<Size>()
  for _, members in candidates.group_by(candidate => groups[candidate]) {
    useful = members.filter(member => needs.any(need => stations[member].record.has(need.month)))
    for edit need in needs {
      if useful.any(member => stations[member].record.has(need.month)) { need.neighbors -= 1 }
    }

    chosen.extend(useful)
    needs.retain(need => need.neighbors > 0)
  }

  chosen
}
