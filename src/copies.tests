import ./helpers/synthetic { keep_months, mistype, network }

// Stations at one place, which all have the same record.
fn identical_stations(count: Size, months: Size) -> List<Station> {
  List.filled(count, network(1, 1, months, (_, _) => 0.0)[0])
}

test "stations that only share their weather aren't copies" {
  expect find_groups(network(1, 3, 120, (_, _) => 0.0), 500.0) == [0, 1, 2]
}

test "copies need 36 months in common, which needn't be in a row" {
  (end, is_copy) = each((0, false), (70, false), (72, true))
  var stations = identical_stations(2, 120)
  keep_months(edit stations[each(0, 1)], month => month < end and month % 2 == 1)
  expect find_groups(stations, 500.0) == [0, Int(not is_copy)]
}

test "nine in ten of the months in common have to be equal, to the hundredth" {
  (months, edits, is_copy) = each((40, 4, true), (39, 4, false), (120, 12, true), (120, 13, false))
  var stations = identical_stations(2, 120)
  edited = each(0, 1)
  var readings = copy stations[edited].record.readings[..months]
  for i in 0..edits { readings[i].temperature += 0.01 }
  stations[edited].record = Record { readings }
  expect find_groups(stations, 500.0) == [0, Int(not is_copy)]
}

test "copies have to be within the radius, unless another copy links them" {
  var stations = identical_stations(3, 120)
  expect find_groups(stations, 0.0) == [0, 0, 0]
  stations[1].place.latitude += 2.0
  stations[2].place.latitude += 1.0
  expect find_groups(stations, 111.0) == [0, 1, 2]
  expect find_groups(stations, 112.0) == [0, 0, 0]
}

test "a copy of a copy is in the group, even with no month in common" {
  var stations = identical_stations(4, 120)
  keep_months(edit stations[0], month => month < 60)
  for month in 0..120 { mistype(edit stations[1], month, 1) }
  keep_months(edit stations[2], month => month >= 60)
  expect find_groups(stations, 500.0) == [0, 1, 0, 0]
}
