// Chooses the stations that each station is compared with.
import parallel
import ./cycles { Totals }
import ./records { Kilometers, Month, Record, Station, distance_km }
import ./seasons
import ./series
import ./slips

// A correlation from fewer shared month-to-month changes than this isn't trusted.
const min_overlap = 36

// Changes whose squares add up to less than this are only the arithmetic's rounding errors.
const min_squares = 1e-12

// A yearly cycle in the changes is clear if it explains this many times the variance of one change.
// Twelve means explain about twelve times that by chance.
const min_cycle_score = 40.0

pub type Correlation = F64 where 0.0 <= it <= 1.0

// `wanted` is the number of neighbors to seek for each month of a record. With `by_season`, a
// change in a station's yearly cycle is taken for a break, and not for weather of its own.
pub data Criteria {
  radius: Kilometers,
  min_correlation: Correlation,
  wanted: Int,
  by_season: Bool = false,
}

// Returns each station's neighbors, in order. Two stations are neighbors if either chose the other.
// `groups` has each station's group of copies.
pub fn choose(stations: [Station], groups: [Size], criteria: Criteria) -> List<List<Size>> {
  require groups.size == stations.size
  claim result.size == stations.size

  // A neighbor is another station, and each of a pair is the other's neighbor.
  claim every own, others in result {
    every other in others {
      other != own and other < result.size and result[other].has(own)
    }
  }

  // Copies aren't neighbors of one another.
  claim every own, others in result {
    every other in others { groups[other] != groups[own] }
  }

  // No pair is too far apart, or too unlike.
  claim every own, others in result {
    every other in others {
      is_suitable(own, other, stations, groups, criteria)
        or is_suitable(other, own, stations, groups, criteria)
    }
  }

  changes =
    parallel.filled_by(stations.size, own => monthly_changes(own, stations, groups, criteria))
  chosen = parallel.filled_by(stations.size, own => {
    candidates = ranked(own, stations, groups, changes, criteria)
    cover(stations[own].record, candidates, stations, groups, criteria.wanted)
  })

  prove every own, others in chosen {
    every other in others {
      other < stations.size
        and groups[other] != groups[own]
        and is_suitable(own, other, stations, groups, criteria)
    }
  }

  both_ways(chosen)
}

fn both_ways(chosen: [List<Size>]) -> List<List<Size>> {
  claim result.size == chosen.size
  claim every own, others in result {
    every other in others {
      other < chosen.size and (chosen[own].has(other) or chosen[other].has(own))
    }
  }

  claim every own, others in chosen {
    every other in others {
      other < chosen.size and result[own].has(other) and result[other].has(own)
    }
  }

  var neighbors = List.filled(chosen.size, List<Size>())
  for own, others in chosen {
    invariant every a, bs in neighbors {
      every b in bs { b < chosen.size and (chosen[a].has(b) or chosen[b].has(a)) }
    }

    invariant every a in 0..own {
      every b in chosen[a] {
        b < chosen.size and neighbors[a].has(b) and neighbors[b].has(a)
      }
    }

    for other in others {
      neighbors[own].push_unique(other)
      neighbors[other].push_unique(own)
    }
  }

  neighbors.map(others => others.sorted())
}

spec fn is_suitable(
  own: Size,
  other: Size,
  stations: [Station],
  groups: [Size],
  criteria: Criteria,
) -> Bool {
  max(own, other) < stations.size
    and is_near(stations[own], stations[other], criteria)
    and is_alike(
      monthly_changes(own, stations, groups, criteria),
      monthly_changes(other, stations, groups, criteria),
      criteria,
    )
}

spec fn is_near(own: Station, other: Station, criteria: Criteria) -> Bool {
  not (distance_km(own.place, other.place) > criteria.radius)
}

spec fn is_alike(own: [Change], other: [Change], criteria: Criteria) -> Bool {
  correlation(own, other) is some(likeness) and likeness >= criteria.min_correlation
}

// How much the anomaly rose from the month before. Stations are correlated by these because the
// seasons would make any two look alike, and because a break spoils only one change.
// There's no value next to a wild reading, which could outweigh all of the weather.
type Change { month: Month, value: F64? }

fn monthly_changes(
  own: Size,
  stations: [Station],
  groups: [Size],
  criteria: Criteria,
) -> List<Change> {
  readings = stations[own].record.readings
  anomalies = slips.tame_anomalies(own, stations, groups, criteria.radius)
  var changes = List<Change>()
  for i in 1..readings.size {
    if readings[i].month == readings[i - 1].month + 1 {
      changes.push(Change { month: readings[i].month, value: rise(anomalies[i - 1], anomalies[i]) })
    }
  }

  limit = min_cycle_score * variance_of(changes)
  var pending: List<(Int, Int)> = [(0, changes.size)]
  while pending.pop() is some((start, end)) {
    if criteria.by_season and new_cycle(changes[start..end], limit) is some(at) {
      pending += [(start, start + at), (start + at, end)]
    } else {
      remove_cycle(edit changes[start..end], limit)
    }
  }

  if criteria.by_season { remove_steps(edit changes, limit) }
  changes
}

// Judged from one year to the next, when a month's changes differ by the weather and seldom by
// more.
fn variance_of(changes: [Change]) -> F64 {
  var latest: [F64?; 12] = [none; 12], rises = List<F64>()
  for change in changes {
    if rise(latest[change.month % 12], change.value) is some(yearly) { rises.push(yearly) }
    latest[change.month % 12] = change.value
  }

  if rises.is_empty() { return F64.infinity() }
  max(seasons.noise_in(rises) / 2.0, series.min_deviation.powi(2))
}

fn totals_of(changes: [Change]) -> Totals {
  var totals = Totals {}
  for change in changes {
    if change.value is some(value) { totals.add(change.month, value) }
  }

  totals
}

// The position at which a second yearly cycle explains most, if that's more than `limit`.
fn new_cycle(changes: [Change], limit: F64) -> Int? {
  var before = Totals {}, after = totals_of(changes)
  var best: Int? = none, most_explained = after.explained() + limit
  for at, change in changes {
    value = change.value else continue
    explained = before.explained() + after.explained()
    if explained > most_explained { (best, most_explained) = (at, explained) }
    before.add(change.month, value)
    after.remove(change.month, value)
  }

  best
}

// A jump that spoils the means of some months more than others spoils some changes in every year.
// This takes out such a cycle if it explains more than `limit`.
fn remove_cycle(edit changes: [Change], limit: F64) {
  totals = totals_of(changes)
  if totals.explained() <= limit { return }
  usual = totals.means()
  for edit change in changes { change.value = rise(usual[change.month % 12], change.value) }
}

// The part of a jump that's the same all year spoils one change. Freak weather comes and goes, so
// it's in two that are close together, and those stay.
fn remove_steps(edit changes: [Change], limit: F64) {
  squares = changes.map(change => change.value.map(value => value * value) else 0.0)
  for at, edit change in changes {
    around = squares[max(at - 2, 0)..min(at + 3, squares.size)]
    if squares[at] > limit and around.count(square => 4.0 * square > squares[at]) == 1 {
      change.value = none
    }
  }
}

fn rise(from: F64?, to: F64?) -> F64? { (try to) - (try from) }

// Changes average about zero, so they aren't centered.
fn correlation(own: [Change], other: [Change]) -> F64? {
  var at = 0, overlap = 0, products = 0.0, own_squares = 0.0, other_squares = 0.0
  for change in own {
    while at < other.size and other[at].month < change.month { at += 1 }
    if at == other.size { break }
    if other[at].month != change.month { continue }

    // A change without a value counts here, so that a slip can't make a record too short.
    overlap += 1
    if change.value is some(ours) and other[at].value is some(theirs) {
      products += ours * theirs
      own_squares += ours * ours
      other_squares += theirs * theirs
    }

    at += 1
  }

  if overlap < min_overlap or min(own_squares, other_squares) < min_squares { return none }
  products / (own_squares * other_squares).sqrt()
}

// The stations that meet the criteria, best correlated first.
fn ranked(
  own: Size,
  stations: [Station],
  groups: [Size],
  changes: [List<Change>],
  criteria: Criteria,
) -> List<Size> {
  require own < stations.size, groups.size == stations.size, changes.size == stations.size
  claim every other in result {
    other < stations.size
      and groups[other] != groups[own]
      and is_near(stations[own], stations[other], criteria)
      and is_alike(changes[own], changes[other], criteria)
  }

  var candidates = List<(Size, F64)>()
  for other, station in stations {
    invariant every candidate in candidates {
      candidate.0 < stations.size
        and groups[candidate.0] != groups[own]
        and is_near(stations[own], stations[candidate.0], criteria)
        and is_alike(changes[own], changes[candidate.0], criteria)
    }

    if groups[other] == groups[own]
        or distance_km(stations[own].place, station.place) > criteria.radius {
      continue
    }

    likeness = correlation(changes[own], changes[other]) else continue
    if likeness >= criteria.min_correlation { candidates.push((other, likeness)) }
  }

  candidates.sort_by(((_, likeness)) => -likeness)
  candidates.map(((other, _)) => other)
}

type Need { month: Month, neighbors: Int }

// Takes the first `wanted` candidates for each month of the record. Simply taking the best would
// leave an old record's early years unchecked wherever there are many newer stations. Copies take
// one place together, at the rank of their best, so that each is checked against the same stations.
fn cover(
  record: Record,
  candidates: [Size],
  stations: [Station],
  groups: [Size],
  wanted: Int,
) -> List<Size> {
  claim every other in result { candidates.has(other) }

  var needs = record.readings.map(reading => Need { month: reading.month, neighbors: wanted })
  var chosen = List<Size>()
  for _, members in candidates.group_by(candidate => groups[candidate]) {
    useful = members.filter(member => needs.any(need => stations[member].record.has(need.month)))
    for edit need in needs {
      if useful.any(member => stations[member].record.has(need.month)) { need.neighbors -= 1 }
    }

    chosen.extend(useful)
    needs.retain(need => need.neighbors > 0)
  }

  chosen
}
