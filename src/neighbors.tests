import sim
import ./plain
import ./records
import ./synthetic { keep_months, network, patchy, step_at }

const criteria = Criteria { radius: 500.0, min_correlation: 0.5, wanted: 20 }

fn km(from: (F64, F64), to: (F64, F64)) -> F64 {
  a = Place { latitude: from.0, longitude: from.1 }
  distance_km(a, Place { latitude: to.0, longitude: to.1 }).round()
}

test "distances follow the globe" {
  expect km((51.5074, -0.1278), (48.8566, 2.3522)) == 344.0  // London to Paris
  expect km((0.0, 179.5), (0.0, -179.5)) == 111.0
  expect km((90.0, 0.0), (90.0, 120.0)) == 0.0
  expect km((12.0, -94.0), (-12.0, 86.0)) == 20_015.0
}

test "stations with the same weather are neighbors, even across a large break" {
  stations =
    network(1, 3, 240, (station, m) => if station == 0 { step_at(99, 8.0, m) } else { 0.0 })
  expect choose(stations, criteria) == [[1, 2], [0, 2], [0, 1]]
}

test "a station that's far away, unlike the others, brief, stuck or empty has no neighbors" {
  var stations = network(1, 7, 240, (_, _) => 0.0)
  stations[2].place.latitude = 40.0
  stations[3].record = network(2, 1, 240, (_, _) => 0.0)[0].record
  keep_months(edit stations[4], month => month < 36)
  stations[5].record = Record {
    readings: stations[5].record.readings.map(each => records.Reading { ..each, temperature: 1 }),
  }

  keep_months(edit stations[6], _ => false)
  expect choose(stations, criteria) == [[1], [0], [], [], [], [], []]
}

test "the best correlated come first" {
  stations = network(1, 4, 240, (station, m) => [0.0, 1.0, 0.0, 0.5][station] * F64(m % 5))
  changes = stations.map(station => monthly_changes(station.record))
  expect ranked(0, stations, changes, criteria) == [2, 3, 1]
}

test "a worse neighbor is taken only for months that the better ones lack" {
  var stations = network(1, 7, 240, (_, _) => 0.0)
  for newer in 1..=3 { keep_months(edit stations[newer], month => month >= 120) }
  expect cover(stations[0].record, [1, 2, 3, 4, 5, 6], stations, 2) == [1, 2, 4, 5]
}

test "records that repeat exactly each year aren't correlated by their rounding errors" {
  var stations = network(1, 2, 360, (_, _) => 0.0)
  for edit station in stations {
    station.record = Record {
      readings: station.record.readings.map(each => {
        records.Reading {
          ..each,
          temperature: synthetic.degrees(synthetic.season(each.month % 12)),
        }
      }),
    }
  }

  expect choose(stations, criteria) == [[], []]
}

test "a station is the neighbor of those that chose it, even if it chose others" {
  stations = network(1, 3, 240, (station, m) => if station == 2 { F64(m % 5) * 0.3 } else { 0.0 })
  neighbors = choose(stations, Criteria { ..criteria, wanted: 1 })
  [chosen] = neighbors[2] else panic("the noisy station has only the neighbor that it chose")
  expect neighbors[chosen] == [1 - chosen, 2]
  expect neighbors[1 - chosen] == [chosen]
}

// For each of a station's months, the best suitable stations that have a reading then.
fn plain_choices(own: Size, stations: [Station], given: Criteria) -> Set<Int> {
  station = stations[own]
  best_first = List
    .filled_by(stations.size, other => Int(other))
    .filter(other => {
      other != own
        and plain.may_be_neighbors(station, stations[other], given.radius, given.min_correlation)
    })
    .sorted_by(other => plain.correlation(station, stations[other]) else panic("it's suitable"))
    .reversed()

  var chosen = Set<Int>()
  for reading in station.record.readings {
    present = best_first.filter(other => {
      stations[other].record.readings.any(each => each.month == reading.month)
    })

    chosen.extend(present.first_items(given.wanted))
  }

  chosen
}

test "neighbors are the best suitable stations for each month, taken both ways" (seed: u8) {
  stations = patchy(seed, 7, 72, (_, _) => 0.0)
  drawn = Criteria {
    radius: F64(100 + 50 * Sim.below(8)),
    min_correlation: F64(Sim.below(10)) / 10.0,
    wanted: 1 + Sim.below(4),
  }

  everyone: List<Size> = List.filled_by(stations.size, station => station)
  choices = everyone.map(own => plain_choices(own, stations, drawn))
  expect choose(stations, drawn) == everyone.map(own => {
    everyone.filter(other => choices[own].has(other) or choices[other].has(own))
  })
}
