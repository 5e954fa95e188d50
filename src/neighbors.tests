import sim
import ./helpers/plain
import ./records { Place }
import ./helpers/synthetic {
  jump, keep_months, mistype, moved, network, patchy, separate, steady, step_at,
}

const criteria = Criteria { radius: 500.0, min_correlation: 0.5, wanted: 20 }

fn km(from: (F64, F64), to: (F64, F64)) -> F64 {
  a = Place { latitude: from.0, longitude: from.1 }
  distance_km(a, Place { latitude: to.0, longitude: to.1 }).round()
}

test "distances follow the globe" {
  expect km((51.5074, -0.1278), (48.8566, 2.3522)) == 344.0  // London to Paris
  expect km((0.0, 179.5), (0.0, -179.5)) == 111.0
  expect km((90.0, 0.0), (90.0, 120.0)) == 0.0
  expect km((12.0, -94.0), (-12.0, 86.0)) == 20_015.0
}

test "stations with the same weather are neighbors, even across a large break" {
  stations = moved(1, 3, [jump(0, 99, 8.0)], months: 240)
  expect choose(stations, separate(stations), criteria) == [[1, 2], [0, 2], [0, 1]]
}

test "a station that's far away, unlike the others, brief, stuck or empty has no neighbors" {
  var stations = network(1, 7, 240, (_, _) => 0.0)
  stations[2].place.latitude = 40.0
  stations[3].record = network(2, 1, 240, (_, _) => 0.0)[0].record
  keep_months(edit stations[4], month => month < 36)
  stations[5].record = Record {
    readings: stations[5].record.readings.map(each => records.Reading { ..each, temperature: 1 }),
  }

  keep_months(edit stations[6], _ => false)
  expect choose(stations, separate(stations), criteria) == [[1], [0], [], [], [], [], []]
}

test "the best correlated come first" {
  stations = network(1, 4, 240, (station, m) => [0.0, 1.0, 0.0, 0.5][station] * F64(m % 5))
  expect rankings(stations)[0] == [2, 3, 1]
}

test "a worse neighbor is taken only for months that the better ones lack" {
  var stations = network(1, 7, 240, (_, _) => 0.0)
  for newer in 1..=3 { keep_months(edit stations[newer], month => month >= 120) }
  expect cover(stations[0].record, [1, 2, 3, 4, 5, 6], stations, separate(stations), 2)
    == [1, 2, 4, 5]
}

test "a group of copies takes one place, in each month that any of them has" {
  var stations = network(1, 6, 240, (_, _) => 0.0)
  keep_months(edit stations[1], month => month < 150)
  keep_months(edit stations[3], month => month >= 100)
  groups: List<Size> = [0, 1, 2, 1, 4, 5]
  expect cover(stations[0].record, [1, 3, 2, 4, 5], stations, groups, 2) == [1, 3, 2]
  expect cover(stations[0].record, [1, 3, 2, 4, 5], stations, groups, 3) == [1, 3, 2, 4]
}

test "records that repeat exactly each year aren't correlated by their rounding errors" {
  var stations = network(1, 2, 360, (_, _) => 0.0)
  for edit station in stations {
    station.record = Record {
      readings: station.record.readings.map(each => {
        records.Reading {
          ..each,
          temperature: synthetic.degrees(synthetic.season(each.month % 12)),
        }
      }),
    }
  }

  expect choose(stations, separate(stations), criteria) == [[], []]
}

test "a station is the neighbor of those that chose it, even if it chose others" {
  stations = network(1, 3, 240, (station, m) => if station == 2 { F64(m % 5) * 0.3 } else { 0.0 })
  neighbors = choose(stations, separate(stations), Criteria { ..criteria, wanted: 1 })
  [chosen] = neighbors[2] else panic("the noisy station has only the neighbor that it chose")
  expect neighbors[chosen] == [1 - chosen, 2]
  expect neighbors[1 - chosen] == [chosen]
}

fn plain_ranking(own: Size, stations: [Station], given: Criteria) -> List<Size> {
  station = stations[own]
  everyone: List<Size> = List.filled_by(stations.size, other => other)
  everyone
    .filter(other => {
      other != own
        and plain.may_be_neighbors(station, stations[other], given.radius, given.min_correlation)
    })
    .sorted_by(other => plain.correlation(station, stations[other]) else panic("it's suitable"))
    .reversed()
}

// For each of a station's months, the best suitable stations that have a reading then.
fn plain_choices(own: Size, stations: [Station], given: Criteria) -> Set<Size> {
  best_first = plain_ranking(own, stations, given)
  var chosen = Set<Size>()
  for reading in stations[own].record.readings {
    present = best_first.filter(other => {
      stations[other].record.readings.any(each => each.month == reading.month)
    })

    chosen.extend(present.first_items(given.wanted))
  }

  chosen
}

test "neighbors are the best suitable stations for each month, taken both ways" (seed: u8) {
  stations = patchy(seed, 7, 72, (_, _) => 0.0)
  drawn = Criteria {
    radius: F64(100 + 50 * Sim.below(8)),
    min_correlation: F64(Sim.below(10)) / 10.0,
    wanted: 1 + Sim.below(4),
  }

  everyone: List<Size> = List.filled_by(stations.size, station => station)
  choices = everyone.map(own => plain_choices(own, stations, drawn))
  expect choose(stations, separate(stations), drawn) == everyone.map(own => {
    everyone.filter(other => choices[own].has(other) or choices[other].has(own))
  })
}

// Far more than the weather, in degrees.
type SlipSize = Int where 20 <= it <= 30

// One wild reading, or two in a row, each of which is too high or too low.
type Slip { month: u8, first: (SlipSize, Bool), second: (SlipSize, Bool)? }

// Returns the months that it spoils.
fn Slip.spoil(self, edit station: Station, months: Int) -> List<Int> {
  errors = [some(@first), @second].filter_map(error => error)
  start = @month % (months - errors.size + 1)
  for i, (size, is_high) in errors {
    mistype(edit station, start + i, if is_high { size } else { -size })
  }

  List.filled_by(errors.size, i => start + i)
}

// Each station's suitable neighbors, best first.
fn rankings(stations: [Station]) -> List<List<Size>> {
  groups = separate(stations)
  changes = List.filled_by(stations.size, own => weather_at(own, stations, groups, criteria))
  List.filled_by(stations.size, own => ranked(own, stations, groups, changes, criteria))
}

test "wild readings leave every station ranked as empty cells would" (
  seed: u8,
  is_steady: Bool,
  slips: [Slip?; 3],
) {
  months = 72 + Sim.below(100)
  var stations = network(seed, 7, months, (_, _) => 0.0)
  stations[2].record = network(seed + 1000, 1, months, (_, _) => 0.0)[0].record
  if is_steady { stations = steady(stations) }

  // A wild reading also skews its season in the years that it shares with a newer station.
  keep_months(edit stations[3], month => month >= 18)

  var emptied = copy stations, seasons = List<Int>()
  for at, drawn in slips {
    slip = drawn else continue
    spoiled = slip.spoil(edit stations[at], months)
    keep_months(edit emptied[at], month => not spoiled.has(month))
    seasons.extend(spoiled.map(month => month % 12))
  }

  found = rankings(stations)
  expected = rankings(emptied)
  expect found.map(ranking => ranking.sorted()) == expected.map(ranking => ranking.sorted())

  // Several slips in one season can make a sound reading look wild too, which reorders near ties.
  if Set.of(seasons).size == seasons.size { expect found == expected }
}

test "a record that's only just long enough keeps its neighbors despite a slip" (
  seed: u8,
  is_steady: Bool,
  slip: Slip,
) {
  months = 37 + Sim.below(4)
  var stations = network(seed, 3, months, (_, _) => 0.0)
  if is_steady { stations = steady(stations) }
  _ = slip.spoil(edit stations[0], months)
  expect choose(stations, separate(stations), criteria) == [[1, 2], [0, 2], [0, 1]]
}

test "freak weather that the stations share still counts in their correlations" (seed: u8) {
  freak = Sim.below(72)
  size = F64(8 + Sim.below(12))
  var stations = network(seed, 7, 72, (_, month) => if month == freak { -size } else { 0.0 })
  keep_months(edit stations[3], month => month >= 18)
  for own, ranking in rankings(stations) {
    expect ranking == plain_ranking(own, stations, criteria)
  }
}

test "two stations that are mistyped in the same month keep just the neighbors that they had" {
  var stations = network(1, 5, 120, (_, _) => 0.0)
  stations[4].record = network(2, 1, 120, (_, _) => 0.0)[0].record
  stations = steady(stations)
  for at in [0, each(1, 4)] { mistype(edit stations[at], 30, -25) }
  expect choose(stations, separate(stations), criteria)
    == [[1, 2, 3], [0, 2, 3], [0, 1, 3], [0, 1, 2], []]
}

type Summer = Int where 3 <= it <= 9

test "a jump doesn't cost a station its neighbors when its schedule changes too" (
  seed: u8,
  summer: Summer,
  is_rise: Bool,
  opens: Bool,
) {
  change = Int(seed % 12) + if opens { 300 } else { 48 }
  var stations = steady(network(seed, 4, 360, (_, _) => 0.0))
  synthetic.add_signal(
    edit stations[0],
    month => step_at(change, if is_rise { 4.0 } else { -4.0 }, month),
  )
  keep_months(edit stations[0], month => (month + 8) % 12 < summer or (month >= change) == opens)
  expect choose(stations, separate(stations), criteria)[0] == [1, 2, 3]
}

const by_season = Criteria { ..criteria, by_season: true }

test "by season, a jump of eight degrees that's nearly the same all year costs no neighbors" {
  var stations = steady(network(139, 4, 180, (_, _) => 0.0))
  synthetic.add_signal(
    edit stations[0],
    month => synthetic.seasonal_step(67, [8.0, 8.0, 8.0, 7.0], month),
  )
  expect choose(stations, separate(stations), by_season)[0] == [1, 2, 3]
}

test "by season, records without a jump have just the changes that they had, even in freak weather" {
  freak = each(0.0, -15.0)
  stations = network(each(0..10), 4, 360, (_, month) => if month == 170 { freak } else { 0.0 })
  groups = separate(stations)
  expect weather_at(0, stations, groups, by_season) == weather_at(0, stations, groups, criteria)
}
