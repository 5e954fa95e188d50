import ./records
import ./synthetic { keep_months, network, step_at }

const criteria = Criteria { radius: 500.0, min_correlation: 0.5, wanted: 20 }

fn km(from: (F64, F64), to: (F64, F64)) -> F64 {
  a = Place { latitude: from.0, longitude: from.1 }
  distance_km(a, Place { latitude: to.0, longitude: to.1 }).round()
}

test "distances follow the globe" {
  expect km((51.5074, -0.1278), (48.8566, 2.3522)) == 344.0  // London to Paris
  expect km((0.0, 179.5), (0.0, -179.5)) == 111.0
  expect km((90.0, 0.0), (90.0, 120.0)) == 0.0
  expect km((12.0, -94.0), (-12.0, 86.0)) == 20_015.0
}

test "stations with the same weather are neighbors, even across a large break" {
  stations =
    network(1, 3, 240, (station, m) => if station == 0 { step_at(99, 8.0, m) } else { 0.0 })
  expect choose(stations, criteria) == [[1, 2], [0, 2], [0, 1]]
}

test "a station that's far away, unlike the others, brief, stuck or empty has no neighbors" {
  var stations = network(1, 7, 240, (_, _) => 0.0)
  stations[2].place.latitude = 40.0
  stations[3].record = network(2, 1, 240, (_, _) => 0.0)[0].record
  keep_months(edit stations[4], month => month < 36)
  stations[5].record = Record {
    readings: stations[5].record.readings.map(each => records.Reading { ..each, temperature: 1 }),
  }

  keep_months(edit stations[6], _ => false)
  expect choose(stations, criteria) == [[1], [0], [], [], [], [], []]
}

test "the best correlated come first" {
  stations = network(1, 4, 240, (station, m) => [0.0, 1.0, 0.0, 0.5][station] * F64(m % 5))
  changes = stations.map(station => monthly_changes(station.record))
  expect ranked(0, stations, changes, criteria) == [2, 3, 1]
}

test "a worse neighbor is taken only for months that the better ones lack" {
  var stations = network(1, 7, 240, (_, _) => 0.0)
  for newer in 1..=3 { keep_months(edit stations[newer], month => month >= 120) }
  expect cover(stations[0].record, [1, 2, 3, 4, 5, 6], stations, 2) == [1, 2, 4, 5]
}

test "records that repeat exactly each year aren't correlated by their rounding errors" {
  var stations = network(1, 2, 360, (_, _) => 0.0)
  for edit station in stations {
    station.record = Record {
      readings: station.record.readings.map(each => {
        records.Reading {
          ..each,
          temperature: synthetic.degrees(synthetic.season(each.month % 12)),
        }
      }),
    }
  }

  expect choose(stations, criteria) == [[], []]
}
