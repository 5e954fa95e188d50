import ./helpers/synthetic { keep_months, mistype, network, patchy, separate, steady, step_at }

fn wild_at(own: Size, stations: [Station]) -> List<Int> {
  anomalies = tame_anomalies(own, stations, separate(stations), 500.0)
  record = stations[own].record
  expect anomalies.size == record.readings.size
  record.readings
    .map(each => Int(each.month))
    .filter(month => anomalies[record.position(month)] is none)
}

test "a small slip is found beside a large one, and at either end of the record" {
  var stations = steady(network(1, 4, 60, (_, _) => 0.0))
  for (month, error) in [(0, -25), (30, 25), (31, -5), (59, 5)] {
    mistype(edit stations[0], month, error)
  }

  expect wild_at(0, stations) == [0, 30, 31, 59]
}

test "two wild readings in a row don't hide each other in a short record" {
  (seed, months, start, errors) =
    each((0, 39, 5, [-20, -20]), (6, 37, 6, [20, -20]), (63, 38, 31, [20, 20]))
  var stations = network(seed, 3, months, (_, _) => 0.0)
  for i, error in errors { mistype(edit stations[0], start + i, error) }
  expect wild_at(0, stations) == [start, start + 1]
}

test "neither a large step nor a noisy station's worst month is wild" {
  start = each(24..36)
  expect wild_at(0, steady(network(1, 1, 60, (_, month) => step_at(start, 20.0, month)))) == []
  noisy = patchy(127, 7, 72, (_, _) => 0.0)
  for own in 0..7 { expect wild_at(own, noisy) == [] }
}

test "a reading is weather if most of the five nearest stations with that month show it" {
  (showing, is_wild) = each((2, true), (3, false))
  var stations =
    network(1, 12, 60, (at, m) => if at <= showing + 1 and m == 30 { -20.0 } else { 0.0 })
  for at, edit station in stations {
    station.place = records.Place { latitude: 50.0 + F64(at) / 10.0, longitude: 0.0 }
  }

  keep_months(edit stations[1], month => month != 30)
  expect wild_at(0, stations).has(30) == is_wild
}

test "a record of any length can be searched" {
  expect wild_at(0, network(1, 2, each(0..=13), (_, _) => 0.0)) == []
}

test "a wild reading that no other station has a month for is still found" {
  var stations = steady(network(1, 3, 120, (_, _) => 0.0))
  for newer in 1..3 { keep_months(edit stations[newer], month => month >= 40) }
  mistype(edit stations[0], 30, -23)
  expect wild_at(0, stations) == [30]
}

test "copies of a slip don't vouch for it, in its own record or another" {
  var stations = steady(network(1, 4, 120, (_, _) => 0.0))
  for at in 0..2 { mistype(edit stations[at], 30, -23) }
  copied = each(0, 1)
  groups = separate(stations) + List.filled(4, Size(copied))
  stations += List.filled(4, stations[copied])
  expect tame_anomalies(0, stations, groups, 500.0)[30] is none
}
