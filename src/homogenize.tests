import arrays
import random
import ./helpers/networks {
  CalendarMonth, Early, Hundredths, Position, document, is_summer, summer_only, warmer_summers,
}
import ./helpers/plain
import ./helpers/searches {
  all_pairs, expect_breaks, outline, search, seasonal_search, sizes_of, whole,
}
import ./helpers/synthetic {
  jump, keep_months, moved, network, offset, seasonal_jump, seasonal_step, separate, step_at,
}
import ./records { Month }

test "a jump is blamed on its own station, and on no other" {
  jumps = [jump(each(0, 2, 4), 200, each(-1.0, 1.5))]
  found = search(moved(each(0..3), 5, jumps))
  expect_breaks(found, jumps)
  expect whole(found[0]).supporters.size == 4
}

test "wherever a jump is, its station takes all of it and no neighbor takes any" (
  seed: u8,
  at: Position,
  start: Early,
  excess: Hundredths,
) {
  month = 105 + start
  size = F64(excess + if excess < 0 { -200 } else { 200 }) / 100.0
  stations = moved(seed, 5 + seed % 3, [jump(at, month, size)])
  found = search(stations)

  // Noise alone makes a small break now and then, so this adds up those near the jump.
  for station in 0..stations.size {
    near = found.filter(each => each.station == station and (each.month - month).abs() < 12)
    expect (F64(near.sum(each => whole(each).size)) - if station == at { size } else { 0.0 }).abs()
      <= 0.3
  }
}

test "several stations have several breaks, some at the same time" {
  jumps = [
    jump(0, 60, 1.0),
    jump(0, 150, -2.0),
    jump(0, 250, -1.0),
    jump(3, 150, 1.2),
    jump(5, 170, -1.0),
  ]
  expect_breaks(search(moved(each(0..3), 8, jumps)), jumps)
}

test "two stations that move together don't drag the others along" {
  jumps = [jump(1, 100, 1.0), jump(2, 100, 1.0)]
  expect_breaks(search(moved(1, 6, jumps)), jumps)
}

test "when half of the stations move together, none is adjusted" {
  expect search(moved(1, 6, [jump(0, 100, 1.0), jump(1, 100, 1.0), jump(2, 100, 1.0)])).is_empty()
}

test "a jump that too few neighbors can see is left alone" {
  jumps = [jump(0, 100, 3.0)]
  expect search(moved(1, each(1..=3), jumps)).is_empty()
  expect_breaks(search(moved(1, 3, jumps), min_support: 2), jumps)

  var stations = moved(1, 6, jumps)
  for newer in 3..6 { keep_months(edit stations[newer], month => month >= 110) }
  expect search(stations).is_empty()
}

test "a step that every station shares isn't a break" {
  shared = List.filled_by(6, station => jump(station, 180, 2.0))
  expect search(moved(each(0..3), 6, shared)).is_empty()
  expect_breaks(search(moved(1, 6, shared + [jump(4, 180, -1.0)])), [jump(4, 180, -1.0)])
}

// Each of 20 stations takes a step of -0.5 degrees at its own month within these years.
fn rollout(seed: Int, years: Int, extra_noise: F64) -> List<Station> {
  var rng = random.new(seed + 1000)
  starts = List.filled_by(20, _ => 60 + rng.below(12 * years))
  noise = List.filled_by(20 * 240, _ => extra_noise * rng.normal())
  network(seed, 20, 240, (at, month) => step_at(starts[at], -0.5, month) + noise[240 * at + month])
}

test "a rollout stays in the records, unless it's slow enough to tell the stations apart" {
  (years, extra_noise, expected_left) =
    each((1, 0.0, 0.5), (3, 0.3, 0.5), (10, 0.0, 0.0), (10, 0.2, 0.0))
  found = search(rollout(each(0, 1), years, extra_noise))
  left = 0.5 + F64(found.sum(each => whole(each).size)) / 20.0
  expect (left - expected_left).abs() <= 0.05
}

// The records start at different times and lack different months, and one has a faint break.
fn uneven(seed: Int, shared: [(u8, Hundredths)]) -> List<Station> {
  var stations = network(seed, 4, 120, (station, month) => {
    own = if station == 1 { step_at(60, 0.4, month) } else { 0.0 }
    own + shared.sum(((at, size)) => step_at(at % 120, F64(size) / 100.0, month))
  })

  for i, edit station in stations {
    keep_months(edit station, month => month >= 9 * i and month % 17 != i)
  }

  stations
}

test "no shared steps alter any break" (seed: u8, shared: [(u8, Hundredths); 4]) {
  expect search(uneven(seed, shared)) == search(uneven(seed, []))
}

test "a neighbor that lacks one side of a break doesn't count in the majority" {
  var stations = moved(1, 6, [jump(0, 180, 2.0)])
  (first, is_asked) = each((174, true), (175, false))
  document(edit stations[4], 180)
  document(edit stations[5], 180)
  keep_months(edit stations[5], month => month >= first)
  expect search(stations).map(found => whole(found).supporters.keys())
    == if is_asked { [] } else { [[1, 2, 3]] }
}

type Mishap =
  | jump(Position, Early, [Hundredths; 4])
  | gap(Position, Early, Early)
  | closed(Position, Early, CalendarMonth)
  | known(Position, Early)

// Five stations after these mishaps. Unless `by_season` is set, a jump has its first size all year.
fn after_mishaps(seed: Int, mishaps: [Mishap], by_season: Bool) -> List<Station> {
  jumps = mishaps.filter_map(mishap => {
    :jump(at, start, hundredths) = mishap else return none
    sizes = arrays.map(hundredths, size => F64(size) / 100.0)
    if by_season { seasonal_jump(at, start, sizes) } else { jump(at, start, sizes[0]) }
  })

  // A cold climate leaves room for sixteen rises within the range of a Temperature.
  var stations = network(seed, 5, 150, (station, month) => -25.0 + offset(jumps, station, month))
  for mishap in mishaps {
    match mishap {
      :jump(_, _, _) => {}
      :gap(at, start, end) => keep_months(edit stations[at], month => not (start <= month < end))
      :closed(at, end, from) =>
        keep_months(edit stations[at], month => month >= end or (month + from) % 12 >= 3)
      :known(at, month) => document(edit stations[at], month)
    }
  }

  stations
}

test "whatever befalls the stations, breaks are in order and have readings on both sides" (
  seed: u8,
  mishaps: [Mishap; 16],
) {
  stations = after_mishaps(seed, mishaps, by_season: false)
  found = search(stations, min_support: 2)
  for i, each in found {
    record = stations[each.station].record
    expect 12 <= record.position(each.month) <= record.readings.size - 12
    if i > 0 {
      expect (found[i - 1].station, found[i - 1].month) < (each.station, each.month)
    }

    // A neighbor that's adjusted at the same time is no witness.
    for other in found {
      if other.month == each.month { expect not whole(each).supporters.has(other.station) }
    }
  }
}

fn suspect_at(month: Month) -> Suspect { Suspect { month, first: month, last: month, score: 50.0 } }

test "a neighbor whose own suspect is dismissed is asked again" {
  stations = moved(1, 6, [jump(0, 180, 2.0)])
  var suspected = List.filled(6, List<Suspect>())
  suspected[0].push(suspect_at(180))
  suspected[5].push(suspect_at(182))
  histories = settle(stations, separate(stations), all_pairs(6), edit suspected, 3)
  expect suspected[5].is_empty()
  expect histories.flat_map(history => history).map(found => whole(found).supporters.keys())
    == [[1, 2, 3, 4, 5]]
}

test "a weak suspect that crowds out a strong one is dismissed first" {
  var suspected = List.filled(5, List<Suspect>())
  suspected[0] = [Suspect { ..suspect_at(176), score: 20.0 }, suspect_at(180)]
  stations = moved(1, 5, [jump(0, 180, 2.0)])
  histories = settle(stations, separate(stations), all_pairs(5), edit suspected, 3)
  expect_breaks(histories.flat_map(history => history), [jump(0, 180, 2.0)])
}

// Hears every station in every round.
fn plain_settle(
  stations: [Station],
  neighbors: [List<Size>],
  take suspected: List<List<Suspect>>,
) -> List<List<Break>> {
  loop {
    hearings = List.filled_by(
      stations.size,
      at => hear(at, stations, separate(stations), neighbors[at], suspected, 2),
    )
    if hearings.all(hearing => hearing.revised is none) {
      return hearings.map(hearing => hearing.confirmed)
    }

    for at, hearing in hearings {
      if hearing.revised is some(revised) { suspected[at] = revised }
    }
  }
}

test "hearing only the stations near a dismissal is the same as hearing them all" (
  seed: u8,
  accused: [(Position, Early, Bool); 8],
) {
  guilty = accused.filter(((_, _, is_guilty)) => is_guilty)
  stations = moved(seed, 5, guilty.map(((at, start, _)) => jump(at, start, 1.0)), months: 150)

  // The first and the last aren't neighbors, so a dismissal isn't always near everyone.
  neighbors: List<List<Size>> = [[1, 2, 3], [0, 2, 3, 4], [0, 1, 3, 4], [0, 1, 2, 4], [1, 2, 3]]
  var suspected = List.filled_by(5, station => {
    own = accused.filter(((at, _, _)) => at == station)
    suspects.from_charges(stations[station].record, own.map(((_, month, _)) => blame.Charge {
      month,
      score: F64(month),
    }))
  })

  expected = plain_settle(stations, neighbors, suspected)
  expect settle(stations, separate(stations), neighbors, edit suspected, 2) == expected
}

test "a jump that differs by season gets a size for each" {
  stations = moved(each(0..3), 5, [seasonal_jump(2, 180, warmer_summers)])
  expect outline(seasonal_search(stations)) == ["2 in 180: djf 1, mam 1, jja 2.5, son 1"]
  expect search(stations).map(found => sizes_of(found)) == ["all 1.5"]
}

test "a jump that's the same all year gets the break that it would without seasons" {
  stations = moved(each(0..3), 6, [jump(0, 60, 1.0), jump(0, 250, -2.0), jump(3, 150, 1.2)])
  expect seasonal_search(stations) == search(stations)
}

test "a jump has one size if too few neighbors have a say on a season that it would move" {
  var stations = moved(1, 5, [seasonal_jump(0, 180, [2.0, 1.0, 1.0, 1.0])])
  (first_summer, expected) = each((161, "djf 2, mam 1, jja 1, son 1"), (162, "all 1.5"))
  for late in 3..5 {
    keep_months(edit stations[late], month => month >= first_summer or not is_summer(month))
  }

  expect seasonal_search(stations).map(found => sizes_of(found)) == [expected]
}

test "a season needs no say if the station has no earlier readings in it" {
  var stations = moved(1, 5, [seasonal_jump(0, 180, [2.0, 1.0, 1.0, 1.0])])
  (kept, expected) = each((-1, "djf 2, mam 1, son 1"), (6, "all 1.5"))
  keep_months(edit stations[0], month => month >= 180 or month == kept or not is_summer(month))
  expect seasonal_search(stations).map(found => sizes_of(found)) == [expected]
}

test "the neighbors that have a say needn't be the same in each season" {
  var stations = moved(1, 7, [seasonal_jump(0, 180, warmer_summers)])
  for at in 1..7 {
    keep_months(edit stations[at], month => not is_summer(month + 6 * (at % 2)))
  }

  [found] = seasonal_search(stations) else panic("there's one break")
  expect found.parts.map(part => part.supporters.size) == [3, 6, 3, 6]
}

test "a jump in summer is dated by the latest known change that fits, or else in June" {
  // The last old summer ends with month 175, and the first new one begins with month 185.
  (known, month) = each<(List<Month>, Int)>(
    ([], 185),
    ([175, 186], 185),
    ([176], 176),
    ([177, 182, 179], 182),
    ([178, 185], 185),
  )
  var stations = moved(1, 5, [seasonal_jump(0, 180, summer_only)])
  for change in known { document(edit stations[0], change) }
  expect outline(seasonal_search(stations)) == ["0 in {month}: jja 1.5"]

  // It makes no difference where among those months the suspect starts.
  var suspected = List.filled(5, List<Suspect>())
  suspected[0].push(suspect_at(each(176, 180, 185)))
  histories = settle(stations, separate(stations), all_pairs(5), edit suspected, 3, by_season: true)
  expect outline(histories[0]) == ["0 in {month}: jja 1.5"]
}

test "a large jump by season, here or next door, doesn't hide a small one with one size" {
  at = each(0, 1)
  jumps = [jump(0, 60, 0.5), seasonal_jump(at, 240, [-3.0, 0.0, 3.0, 0.0])]
  found = seasonal_search(moved(1, 4, jumps))
  expect outline(found) == ["0 in 60: all 0.5", "{at} in 240: djf -3, jja 3"]
}

test "an odd autumn beside a cool last one isn't a break" {
  expect seasonal_search(moved(173, 5, [jump(0, 344, -2.2), jump(0, 347, 2.2)])).is_empty()
}

test "a jump is sized by season even if another follows within two years" {
  jumps = [seasonal_jump(0, 180, warmer_summers), jump(0, 198, -2.0)]
  expect outline(seasonal_search(moved(1, 6, jumps)))
    == ["0 in 180: djf 1, mam 1, jja 2.5, son 1", "0 in 198: all -2"]
}

test "two jumps that cancel over the year are both removed, however near they are" {
  sizes = [-1.5, 0.0, 1.5, 0.0]
  found = seasonal_search(moved(1, 5, [
    seasonal_jump(0, 180, sizes),
    seasonal_jump(0, 180 + each(6, 12, 18, 24), sizes),
  ]))
  expect found.all(each => each.station == 0)
  for month, expected in [-3.0, -3.0, 0.0, 0.0, 0.0, 3.0] {
    expect (F64(found.sum(each => each.size_for(month))) - expected).abs() <= 0.3
  }
}

test "no shared steps alter any break by season" (seed: u8, shared: [(u8, [Hundredths; 4]); 3]) {
  var level = uneven(seed, [])
  synthetic.add_signal(edit level[2], month => seasonal_step(70, [-1.0, 0.0, 1.0, 0.0], month))
  var stepped = copy level
  for edit station in stepped {
    synthetic.add_signal(edit station, month => {
      shared.sum(
        ((at, sizes)) => seasonal_step(at % 120, sizes.map(size => F64(size) / 100.0), month)
      )
    })
  }

  expect seasonal_search(stepped) == seasonal_search(level)
}

// Noise alone makes a break now and then, and a faint odd season can add to it, so this counts.
test "one odd season, of any size and in any year, seldom makes a break" {
  size = each(0.5, -1.0, 2.0, -6.0)
  var adjusted = 0
  for quarter in 0..=120 by 3 {
    start = 3 * quarter - 1
    stations = moved(quarter, 5, [jump(0, start, size), jump(0, start + 3, -size)])
    adjusted += Int(not seasonal_search(stations).is_empty())
  }

  expect adjusted <= 1
}

test "winters that are always noisier seldom make a break" {
  run = each(1, 3)
  var adjusted = 0
  for seed in 0..40 {
    var rng = random.new(seed + 1000)
    draws = List.filled_by(361, _ => rng.normal())
    stations = network(seed, 5, 360, (at, month) => {
      if at == 0 {
        seasonal_step(0, [draws[(month + 1) / run], 0.0, 0.0, 0.0], month)
      } else {
        0.0
      }
    })

    adjusted += Int(not seasonal_search(stations).is_empty())
  }

  expect adjusted <= 2
}

test "whatever befalls the stations, a break by season has its readings and its date" (
  seed: u8,
  mishaps: [Mishap; 8],
) {
  stations = after_mishaps(seed, mishaps, by_season: true)
  found = seasonal_search(stations, min_support: 2)
  for each in found.filter(each => each.is_seasonal()) {
    own = stations[each.station]
    for part in each.parts {
      season = Int(part.season else panic("it's sized by season"))
      expect part.supporters.all((at, _) => plain.has_say(own, stations[at], each.month, season))
    }

    for earlier in own.record.readings.filter(reading => reading.month < each.month) {
      says = stations.count(other => {
        other.id != own.id and plain.has_say(own, other, each.month, plain.season(earlier.month))
      })

      expect says >= 2
    }

    // Only the need for twelve readings between breaks can keep it from its best date.
    seen = own.record.readings
      .filter(reading => reading.month < each.month)
      .map(reading => plain.season(reading.month))
    best = plain.best_date(
      own,
      each.month,
      month => each.size_for(month) != 0 or not seen.has(plain.season(month)),
    )
    is_crowded = found.any(other => {
      other.station == each.station
        and other.month != each.month
        and (own.record.position(other.month) - own.record.position(best)).abs() < 24
    })

    expect each.month == best
      or is_crowded
      or not (24 <= own.record.position(best) <= own.record.readings.size - 24)
  }
}
