import arrays
import random
import ./helpers/networks {
  CalendarMonth, Early, Hundredths, Position, Sign, Slot, document, is_summer, summer_only,
  warmer_summers,
}
import ./helpers/plain
import ./helpers/searches {
  all_pairs, expect_breaks, outline, search, seasonal_search, sizes_of, whole,
}
import ./helpers/synthetic {
  jump, keep_months, moved, network, offset, seasonal_jump, seasonal_step, separate, step_at,
}
import ./records { Month }

test "a jump is blamed on its own station, and on no other" {
  jumps = [jump(each(0, 2, 4), 200, each(-1.0, 1.5))]
  found = search(moved(each(0..3), 5, jumps))
  expect_breaks(found, jumps)
  expect whole(found[0]).supporters.size == 4
}

test "wherever a jump is, its station takes all of it and no neighbor takes any" (
  seed: u8,
  at: Position,
  start: Early,
  excess: Hundredths,
) {
  month = 105 + start
  size = F64(excess + if excess < 0 { -200 } else { 200 }) / 100.0
  stations = moved(seed, 5 + seed % 3, [jump(at, month, size)])
  found = search(stations)

  // Noise alone makes a small break now and then, so this adds up those near the jump.
  for station in 0..stations.size {
    near = found.filter(each => each.station == station and (each.month - month).abs() < 12)
    expect (F64(near.sum(each => whole(each).size)) - if station == at { size } else { 0.0 }).abs()
      <= 0.3
  }
}

test "several stations have several breaks, some at the same time" {
  jumps = [
    jump(0, 60, 1.0),
    jump(0, 150, -2.0),
    jump(0, 250, -1.0),
    jump(3, 150, 1.2),
    jump(5, 170, -1.0),
  ]
  expect_breaks(search(moved(each(0..3), 8, jumps)), jumps)
}

test "two stations that move together don't drag the others along" {
  jumps = [jump(1, 100, 1.0), jump(2, 100, 1.0)]
  expect_breaks(search(moved(1, 6, jumps)), jumps)
}

test "when half of the stations move together, none is adjusted" {
  expect search(moved(1, 6, [jump(0, 100, 1.0), jump(1, 100, 1.0), jump(2, 100, 1.0)])).is_empty()
}

test "a jump that too few neighbors can see is left alone" {
  jumps = [jump(0, 100, 3.0)]
  expect search(moved(1, each(1..=3), jumps)).is_empty()
  expect_breaks(search(moved(1, 3, jumps), min_support: 2), jumps)

  var stations = moved(1, 6, jumps)
  for newer in 3..6 { keep_months(edit stations[newer], month => month >= 110) }
  expect search(stations).is_empty()
}

test "a step that every station shares isn't a break" {
  shared = List.filled_by(6, station => jump(station, 180, 2.0))
  expect search(moved(each(0..3), 6, shared)).is_empty()
  expect_breaks(search(moved(1, 6, shared + [jump(4, 180, -1.0)])), [jump(4, 180, -1.0)])
}

// Each of 20 stations takes a step of -0.5 degrees at its own month within these years.
fn rollout(seed: Int, years: Int, extra_noise: F64) -> List<Station> {
  var rng = random.new(seed + 1000)
  starts = List.filled_by(20, _ => 60 + rng.below(12 * years))
  noise = List.filled_by(20 * 240, _ => extra_noise * rng.normal())
  network(seed, 20, 240, (at, month) => step_at(starts[at], -0.5, month) + noise[240 * at + month])
}

test "a rollout stays in the records, unless it's slow enough to tell the stations apart" {
  (years, extra_noise, expected_left) =
    each((1, 0.0, 0.5), (3, 0.3, 0.5), (10, 0.0, 0.0), (10, 0.2, 0.0))
  found = search(rollout(each(0, 1), years, extra_noise))
  left = 0.5 + F64(found.sum(each => whole(each).size)) / 20.0
  expect (left - expected_left).abs() <= 0.05
}

// The records start at different times and lack different months, and one has a faint break.
fn uneven(seed: Int, shared: [(u8, Hundredths)]) -> List<Station> {
  var stations = network(seed, 4, 120, (station, month) => {
    own = if station == 1 { step_at(60, 0.4, month) } else { 0.0 }
    own + shared.sum(((at, size)) => step_at(at % 120, F64(size) / 100.0, month))
  })

  for i, edit station in stations {
    keep_months(edit station, month => month >= 9 * i and month % 17 != i)
  }

  stations
}

test "no shared steps alter any break" (seed: u8, shared: [(u8, Hundredths); 4]) {
  expect search(uneven(seed, shared)) == search(uneven(seed, []))
}

test "a jump during a gap is dated at the first reading after it" {
  var stations = moved(1, 5, [jump(0, 130, 1.0)])
  keep_months(edit stations[0], month => not (100 <= month < 160))
  expect_breaks(search(stations), [jump(0, 160, 1.0)])
}

test "a jump in the last months is left alone, and doesn't spoil the break before it" {
  expect_breaks(search(moved(1, 5, [jump(0, 320, 1.0), jump(0, 352, 4.0)])), [jump(0, 320, 1.0)])
}

test "a small jump in the first or last months doesn't take a large one beside it with it" {
  (large, small) = each((345, 353), (15, 7))
  [found] =
    search(moved(1, 5, [jump(0, large, 4.0), jump(0, small, 1.0)])) else panic("there's one break")
  expect found.station == 0 and found.month == large and 3.7 <= whole(found).size <= 4.3
}

test "a jump that's left alone for want of support doesn't spoil the break after it" {
  // Two of the four stations jump at about the same time, so neither has three supporters.
  fall = jump(0, 200, -0.6)
  expect_breaks(search(moved(1, 4, [jump(0, 180, 2.0), jump(1, 183, -1.0), fall])), [fall])
}

test "a jump that's soon undone doesn't spoil the break before it" {
  rise = jump(0, 130, 1.0)
  expect_breaks(search(moved(1, 6, [rise, jump(0, 150, 3.0), jump(0, 160, -3.0)])), [rise])
}

test "a sharp jump back to an old level is dated in its month" {
  jumps = [jump(1, 36, -1.5), jump(2, 108, 1.5), jump(2, 144, -1.5)]
  expect_breaks(search(moved(35, 5, jumps)), jumps)
}

test "two jumps within a year are one break, or none if they cancel" {
  found = search(moved(1, 5, [
    jump(0, 100, 3.0),
    jump(0, 106, -1.0),
    jump(1, 200, 3.0),
    jump(1, 206, -3.0),
  ]))
  expect found.size == 1
  expect_breaks(found, [jump(0, if found[0].month < 103 { 100 } else { 106 }, 2.0)])
}

test "a chain of jumps, each within a year of the last, is one break" {
  (gap, count, seeds) = each((10, 3, 3), (11, 3, 3), (4, 3, 3), (8, 4, 2))
  jumps = List.filled_by(count, i => jump(0, 150 + gap * i, 1.5))
  [found] = search(moved(each(0..seeds), 6, jumps)) else panic("they make one break")
  expect found.station == 0 and 150 <= found.month <= 150 + gap * (count - 1)
  expect (F64(whole(found).size) - 1.5 * F64(count)).abs() <= 0.15
}

test "when the middle of a chain passes for a drift, the breaks at its ends share all of it" {
  (gap, seed) = each((4, 0), (4, 2))
  jumps = List.filled_by(4, i => jump(0, 150 + gap * i, 1.5))
  expect_breaks(search(moved(seed, 6, jumps)), [jump(0, 150, 3.0), jump(0, 150 + 3 * gap, 3.0)])
}

test "a chain of four jumps is one break if its middle is clear of the noise" {
  (gap, seed) = each((4, 1), (8, 2))
  jumps = List.filled_by(4, i => jump(0, 150 + gap * i, 1.5))
  expect_breaks(search(moved(seed, 6, jumps)), [jump(0, 150 + 3 * gap, 6.0)])
}

test "a steady drift stays, but one that starts and stops is taken for a break at each end" {
  (start, months, expected) = each((0, 1200, 0), (500, 120, 2))
  found = search(network(1, 6, 1200, (at, month) => {
    if at == 0 { 2.0 * F64((month - start).clamp(0, months)) / F64(months) } else { 0.0 }
  }))

  expect found.size == expected and found.all(each => each.station == 0 and whole(each).size >= 0.8)
}

test "jumps a whole year apart are separate breaks" {
  jumps = [jump(0, 150, 1.5), jump(0, 162, 1.5), jump(0, 174, 1.5)]
  expect_breaks(search(moved(1, 6, jumps)), jumps)
}

test "a jump is dated by the neighbors that were open at the time, even if most were closed" {
  jumps = [jump(0, 160, 2.0)]
  var stations = moved(1, 8, jumps)
  for closed in 4..8 {
    keep_months(edit stations[closed], month => not (150 <= month < 220))
  }

  if each(false, true) { document(edit stations[0], 200) }
  expect_breaks(search(stations), jumps)
}

test "a known change dates a jump that no neighbor was open for" {
  jumps = [jump(0, 160, 2.0)]
  var stations = moved(1, 5, jumps)
  for closed in 1..5 {
    keep_months(edit stations[closed], month => not (150 <= month < 220))
  }

  document(edit stations[0], 160)
  expect_breaks(search(stations), jumps)
}

test "a neighbor that lacks one side of a break doesn't count in the majority" {
  var stations = moved(1, 6, [jump(0, 180, 2.0)])
  (first, is_asked) = each((174, true), (175, false))
  document(edit stations[4], 180)
  document(edit stations[5], 180)
  keep_months(edit stations[5], month => month >= first)
  expect search(stations).map(found => whole(found).supporters.keys())
    == if is_asked { [] } else { [[1, 2, 3]] }
}

type Mishap =
  | jump(Position, Early, [Hundredths; 4])
  | gap(Position, Early, Early)
  | closed(Position, Early, CalendarMonth)
  | known(Position, Early)

// Five stations after these mishaps. Unless `by_season` is set, a jump has its first size all year.
fn after_mishaps(seed: Int, mishaps: [Mishap], by_season: Bool) -> List<Station> {
  jumps = mishaps.filter_map(mishap => {
    :jump(at, start, hundredths) = mishap else return none
    sizes = arrays.map(hundredths, size => F64(size) / 100.0)
    if by_season { seasonal_jump(at, start, sizes) } else { jump(at, start, sizes[0]) }
  })

  // A cold climate leaves room for sixteen rises within the range of a Temperature.
  var stations = network(seed, 5, 150, (station, month) => -25.0 + offset(jumps, station, month))
  for mishap in mishaps {
    match mishap {
      :jump(_, _, _) => {}
      :gap(at, start, end) => keep_months(edit stations[at], month => not (start <= month < end))
      :closed(at, end, from) =>
        keep_months(edit stations[at], month => month >= end or (month + from) % 12 >= 3)
      :known(at, month) => document(edit stations[at], month)
    }
  }

  stations
}

test "whatever befalls the stations, breaks are in order and have readings on both sides" (
  seed: u8,
  mishaps: [Mishap; 16],
) {
  stations = after_mishaps(seed, mishaps, by_season: false)
  found = search(stations, min_support: 2)
  for i, each in found {
    record = stations[each.station].record
    expect 12 <= record.position(each.month) <= record.readings.size - 12
    if i > 0 {
      expect (found[i - 1].station, found[i - 1].month) < (each.station, each.month)
    }

    // A neighbor that's adjusted at the same time is no witness.
    for other in found {
      if other.month == each.month { expect not whole(each).supporters.has(other.station) }
    }
  }
}

// Jumps are three years apart or in the same month, where they can cost each other their support.
test "a supporter's step is the pair's jump in that month, whatever other jumps went unadjusted" (
  seed: u8,
  jumps: [(Position, Slot, Bool); 5],
  excused: Slot,
) {
  var sizes = Map<(Int, Int), F64>()
  for (at, slot, is_rise) in jumps {
    sizes[(at, 36 * slot)] = if is_rise { 1.5 } else { -1.5 }
  }

  var stations = moved(seed, 5, sizes.map(((at, month), size) => jump(at, month, size)))
  document(edit stations[4], 36 * excused)

  // Noise alone makes a small break now and then, and can move a date a little.
  for found in search(stations).filter(each => whole(each).size.abs() > 0.5) {
    month = 36 * ((found.month + 18) / 36)
    for neighbor, step in whole(found).supporters {
      expected =
        (sizes.get((found.station, month)) else 0.0) - (sizes.get((neighbor, month)) else 0.0)
      expect (F64(step) - expected).abs() <= 0.5
    }
  }
}

type Level = Int where 18 <= it <= 40
type Large = Int where 3 <= it <= 9

test "however short the record, a clear jump is found beside a larger one" (
  seed: u8,
  levels: [Level; 3],
  large: Large,
  rises: [Bool; 2],
  is_large_first: Bool,
  at: Position,
) {
  sizes = if is_large_first { [F64(large), 1.5] } else { [1.5, F64(large)] }
  jumps = List.filled_by(2, i => {
    jump(
      if sizes[i] == 1.5 { 0 } else { at / 3 },
      levels[0] + i * levels[1],
      if rises[i] { sizes[i] } else { -sizes[i] },
    )
  })

  stations = moved(seed, 5, jumps, months: levels[0] + levels[1] + levels[2])

  // Noise alone makes a small break now and then, and can move a date a little.
  found = search(stations).filter(each => whole(each).size.abs() > 0.5)
  expect found.size == 2
  for expected in jumps {
    expect found.any(each => {
      each.station == expected.station
        and (each.month - expected.month).abs() <= 4
        and (F64(whole(each).size) - expected.size()).abs() <= 0.4
    })
  }
}

test "a faint step in some pairs doesn't pull a large jump off its date" {
  jumps = [jump(0, 25, -1.5), jump(0, 43, 3.0)]
  stations = moved(1, 5, jumps, months: 69)
  expect search(stations).map(found => Int(found.month)) == [25, 43]
}

// A station that's closed for longer has too few month-to-month changes to be anyone's neighbor.
type Winter = Int where 0 <= it <= 9

// A neighbor is closed for some months before a jump and some after it, or for part of every year.
type Closure = once(before: Early, after: Early) | yearly(from: CalendarMonth, months: Winter)

fn Closure.covers(self, month: Month, start: Month) -> Bool {
  match self {
    :once(before, after) => start - before <= month < start + after
    :yearly(from, months) => (month + 12 - from) % 12 < months
  }
}

test "whenever its other neighbors were closed, one that stayed open dates a jump" (
  seed: u8,
  closures: [Closure; 5],
  known: Early?,
) {
  start = 174 + seed % 12
  var stations = moved(seed, 7, [jump(0, start, 3.0)])
  for i, closure in closures {
    keep_months(edit stations[2 + i], month => not closure.covers(month, start))
  }

  if known is some(month) { document(edit stations[0], 105 + month) }

  // Noise alone makes a small break now and then. Two missing months are too few to be a gap.
  large = search(stations, min_support: 2).filter(found => whole(found).size.abs() > 1)
  expect large.all(found => found.station == 0 and (found.month - start).abs() <= 2)

  // Across a gap of most of a record, a step can't be told from a drift.
  expect large.size == 1
    or closures.any(each => each is :once(before, after) and before + after > 180)
}

type Shut = Int where 0 <= it <= 9

// A neighbor jumps by one degree or two, and may be shut for some months before it does.
type Meanwhile { is_large: Bool, is_reversed: Bool, shut: Shut }

test "whatever its neighbors do while a station is closed, each jump goes to its own station" (
  seed: u8,
  is_rise: Bool,
  meanwhile: [Meanwhile; 5],
  spacing: Slot,
) {
  count = 3 + seed % 4
  apart = 12 + 4 * spacing
  jumps = List.filled_by(count - 1, i => {
    size = if meanwhile[i].is_large { 2.0 } else { 1.0 }
    is_reversed = i >= 3 and meanwhile[i].is_reversed
    jump(i + 1, 110 + apart * i, if is_rise != is_reversed { size } else { -size })
  })

  var stations = moved(seed, count, jumps)
  keep_months(edit stations[0], month => not (98 <= month < 98 + apart * jumps.size))
  for i, each in jumps {
    keep_months(
      edit stations[each.station],
      month => not (each.month - meanwhile[i].shut <= month < each.month),
    )
  }

  // Noise alone makes a small break now and then, and can move a date a little.
  large = search(stations, min(count - 1, 3)).filter(found => whole(found).size.abs() > 0.5)
  for found in large {
    expect found.station != 0
    own = jumps[found.station - 1]
    expect own.month - meanwhile[found.station - 1].shut - 4 <= found.month <= own.month + 4
    expect (F64(whole(found).size) - own.size()).abs() <= 0.4
  }

  // One noisy reading can put a pair's step of a degree after the gap, and so cost it a supporter.
  for each in jumps {
    expect each.size().abs() < 2.0 or large.count(found => found.station == each.station) == 1
  }
}

test "a closed station isn't blamed for jumps that have too few supporters to be adjusted" {
  // Each of the four that jump is a neighbor of the closed one, and of two of the others.
  var stations = moved(each(0..3), 5, List.filled_by(4, i => jump(i + 1, 120 + 30 * i, 1.0)))
  keep_months(edit stations[0], month => not (100 <= month < 230))
  ring: List<List<Size>> = [[1, 2, 3, 4], [0, 2, 4], [0, 1, 3], [0, 2, 4], [0, 1, 3]]
  expect find_breaks(stations, separate(stations), ring, 4).all(history => history.is_empty())
}

test "stations that reopen warmer are adjusted, even if several were closed at once" {
  jumps = [jump(0, 170, 1.5), jump(1, 172, 1.5), jump(2, 220, 1.5)]
  var stations = moved(each(0..3), 9, jumps)
  for each in jumps {
    keep_months(edit stations[each.station], month => not (150 <= month < each.month))
  }

  expect_breaks(search(stations), jumps)
}

fn suspect_at(month: Month) -> Suspect { Suspect { month, first: month, last: month, score: 50.0 } }

test "a neighbor whose own suspect is dismissed is asked again" {
  stations = moved(1, 6, [jump(0, 180, 2.0)])
  var suspected = List.filled(6, List<Suspect>())
  suspected[0].push(suspect_at(180))
  suspected[5].push(suspect_at(182))
  histories = settle(stations, separate(stations), all_pairs(6), edit suspected, 3)
  expect suspected[5].is_empty()
  expect histories.flat_map(history => history).map(found => whole(found).supporters.keys())
    == [[1, 2, 3, 4, 5]]
}

test "a weak suspect that crowds out a strong one is dismissed first" {
  var suspected = List.filled(5, List<Suspect>())
  suspected[0] = [Suspect { ..suspect_at(176), score: 20.0 }, suspect_at(180)]
  stations = moved(1, 5, [jump(0, 180, 2.0)])
  histories = settle(stations, separate(stations), all_pairs(5), edit suspected, 3)
  expect_breaks(histories.flat_map(history => history), [jump(0, 180, 2.0)])
}

// Hears every station in every round.
fn plain_settle(
  stations: [Station],
  neighbors: [List<Size>],
  take suspected: List<List<Suspect>>,
) -> List<List<Break>> {
  loop {
    hearings = List.filled_by(
      stations.size,
      at => hear(at, stations, separate(stations), neighbors[at], suspected, 2),
    )
    if hearings.all(hearing => hearing.revised is none) {
      return hearings.map(hearing => hearing.confirmed)
    }

    for at, hearing in hearings {
      if hearing.revised is some(revised) { suspected[at] = revised }
    }
  }
}

test "hearing only the stations near a dismissal is the same as hearing them all" (
  seed: u8,
  accused: [(Position, Early, Bool); 8],
) {
  guilty = accused.filter(((_, _, is_guilty)) => is_guilty)
  stations = moved(seed, 5, guilty.map(((at, start, _)) => jump(at, start, 1.0)), months: 150)

  // The first and the last aren't neighbors, so a dismissal isn't always near everyone.
  neighbors: List<List<Size>> = [[1, 2, 3], [0, 2, 3, 4], [0, 1, 3, 4], [0, 1, 2, 4], [1, 2, 3]]
  var suspected = List.filled_by(5, station => {
    own = accused.filter(((at, _, _)) => at == station)
    suspects.from_charges(stations[station].record, own.map(((_, month, _)) => blame.Charge {
      month,
      score: F64(month),
    }))
  })

  expected = plain_settle(stations, neighbors, suspected)
  expect settle(stations, separate(stations), neighbors, edit suspected, 2) == expected
}

test "a jump that differs by season gets a size for each" {
  stations = moved(each(0..3), 5, [seasonal_jump(2, 180, warmer_summers)])
  expect outline(seasonal_search(stations)) == ["2 in 180: djf 1, mam 1, jja 2.5, son 1"]
  expect search(stations).map(found => sizes_of(found)) == ["all 1.5"]
}

test "a jump that's the same all year gets the break that it would without seasons" {
  stations = moved(each(0..3), 6, [jump(0, 60, 1.0), jump(0, 250, -2.0), jump(3, 150, 1.2)])
  expect seasonal_search(stations) == search(stations)
}

test "a jump has one size if too few neighbors have a say on a season that it would move" {
  var stations = moved(1, 5, [seasonal_jump(0, 180, [2.0, 1.0, 1.0, 1.0])])
  (first_summer, expected) = each((161, "djf 2, mam 1, jja 1, son 1"), (162, "all 1.5"))
  for late in 3..5 {
    keep_months(edit stations[late], month => month >= first_summer or not is_summer(month))
  }

  expect seasonal_search(stations).map(found => sizes_of(found)) == [expected]
}

test "a season needs no say if the station has no earlier readings in it" {
  var stations = moved(1, 5, [seasonal_jump(0, 180, [2.0, 1.0, 1.0, 1.0])])
  (kept, expected) = each((-1, "djf 2, mam 1, son 1"), (6, "all 1.5"))
  keep_months(edit stations[0], month => month >= 180 or month == kept or not is_summer(month))
  expect seasonal_search(stations).map(found => sizes_of(found)) == [expected]
}

test "the neighbors that have a say needn't be the same in each season" {
  var stations = moved(1, 7, [seasonal_jump(0, 180, warmer_summers)])
  for at in 1..7 {
    keep_months(edit stations[at], month => not is_summer(month + 6 * (at % 2)))
  }

  [found] = seasonal_search(stations) else panic("there's one break")
  expect found.parts.map(part => part.supporters.size) == [3, 6, 3, 6]
}

test "a jump in summer is dated by the latest known change that fits, or else in June" {
  // The last old summer ends with month 175, and the first new one begins with month 185.
  (known, month) = each<(List<Month>, Int)>(
    ([], 185),
    ([175, 186], 185),
    ([176], 176),
    ([177, 182, 179], 182),
    ([178, 185], 185),
  )
  var stations = moved(1, 5, [seasonal_jump(0, 180, summer_only)])
  for change in known { document(edit stations[0], change) }
  expect outline(seasonal_search(stations)) == ["0 in {month}: jja 1.5"]

  // It makes no difference where among those months the suspect starts.
  var suspected = List.filled(5, List<Suspect>())
  suspected[0].push(suspect_at(each(176, 180, 185)))
  histories = settle(stations, separate(stations), all_pairs(5), edit suspected, 3, by_season: true)
  expect outline(histories[0]) == ["0 in {month}: jja 1.5"]
}

test "a large jump by season, here or next door, doesn't hide a small one with one size" {
  at = each(0, 1)
  jumps = [jump(0, 60, 0.5), seasonal_jump(at, 240, [-3.0, 0.0, 3.0, 0.0])]
  found = seasonal_search(moved(1, 4, jumps))
  expect outline(found) == ["0 in 60: all 0.5", "{at} in 240: djf -3, jja 3"]
}

test "an odd autumn beside a cool last one isn't a break" {
  expect seasonal_search(moved(173, 5, [jump(0, 344, -2.2), jump(0, 347, 2.2)])).is_empty()
}

test "a jump is sized by season even if another follows within two years" {
  jumps = [seasonal_jump(0, 180, warmer_summers), jump(0, 198, -2.0)]
  expect outline(seasonal_search(moved(1, 6, jumps)))
    == ["0 in 180: djf 1, mam 1, jja 2.5, son 1", "0 in 198: all -2"]
}

test "two jumps that cancel over the year are both removed, however near they are" {
  sizes = [-1.5, 0.0, 1.5, 0.0]
  found = seasonal_search(moved(1, 5, [
    seasonal_jump(0, 180, sizes),
    seasonal_jump(0, 180 + each(6, 12, 18, 24), sizes),
  ]))
  expect found.all(each => each.station == 0)
  for month, expected in [-3.0, -3.0, 0.0, 0.0, 0.0, 3.0] {
    expect (F64(found.sum(each => each.size_for(month))) - expected).abs() <= 0.3
  }
}

test "no shared steps alter any break by season" (seed: u8, shared: [(u8, [Hundredths; 4]); 3]) {
  var level = uneven(seed, [])
  synthetic.add_signal(edit level[2], month => seasonal_step(70, [-1.0, 0.0, 1.0, 0.0], month))
  var stepped = copy level
  for edit station in stepped {
    synthetic.add_signal(edit station, month => {
      shared.sum(
        ((at, sizes)) => seasonal_step(at % 120, sizes.map(size => F64(size) / 100.0), month)
      )
    })
  }

  expect seasonal_search(stepped) == seasonal_search(level)
}

// Noise alone makes a break now and then, and a faint odd season can add to it, so this counts.
test "one odd season, of any size and in any year, seldom makes a break" {
  size = each(0.5, -1.0, 2.0, -6.0)
  var adjusted = 0
  for quarter in 0..=120 by 3 {
    start = 3 * quarter - 1
    stations = moved(quarter, 5, [jump(0, start, size), jump(0, start + 3, -size)])
    adjusted += Int(not seasonal_search(stations).is_empty())
  }

  expect adjusted <= 1
}

test "winters that are always noisier seldom make a break" {
  run = each(1, 3)
  var adjusted = 0
  for seed in 0..40 {
    var rng = random.new(seed + 1000)
    draws = List.filled_by(361, _ => rng.normal())
    stations = network(seed, 5, 360, (at, month) => {
      if at == 0 {
        seasonal_step(0, [draws[(month + 1) / run], 0.0, 0.0, 0.0], month)
      } else {
        0.0
      }
    })

    adjusted += Int(not seasonal_search(stations).is_empty())
  }

  expect adjusted <= 2
}

test "whatever befalls the stations, a break by season has its readings and its date" (
  seed: u8,
  mishaps: [Mishap; 8],
) {
  stations = after_mishaps(seed, mishaps, by_season: true)
  found = seasonal_search(stations, min_support: 2)
  for each in found.filter(each => each.is_seasonal()) {
    own = stations[each.station]
    for part in each.parts {
      season = Int(part.season else panic("it's sized by season"))
      expect part.supporters.all((at, _) => plain.has_say(own, stations[at], each.month, season))
    }

    for earlier in own.record.readings.filter(reading => reading.month < each.month) {
      says = stations.count(other => {
        other.id != own.id and plain.has_say(own, other, each.month, plain.season(earlier.month))
      })

      expect says >= 2
    }

    // Only the need for twelve readings between breaks can keep it from its best date.
    seen = own.record.readings
      .filter(reading => reading.month < each.month)
      .map(reading => plain.season(reading.month))
    best = plain.best_date(
      own,
      each.month,
      month => each.size_for(month) != 0 or not seen.has(plain.season(month)),
    )
    is_crowded = found.any(other => {
      other.station == each.station
        and other.month != each.month
        and (own.record.position(other.month) - own.record.position(best)).abs() < 24
    })

    expect each.month == best
      or is_crowded
      or not (24 <= own.record.position(best) <= own.record.readings.size - 24)
  }
}

type Summer = Int where 2 <= it <= 9
type Years = Int where 3 <= it <= 20

// A station is read in every month for some years at one end of its record, and otherwise for only
// some months of each year.
type Schedule { from: CalendarMonth, months: Summer, full_years: Years, is_full_first: Bool }

fn Schedule.change(self) -> Int {
  if @is_full_first { 12 * @full_years + 5 } else { 353 - 12 * @full_years }
}

fn Schedule.has(self, month: Month) -> Bool {
  (month + 12 - @from) % 12 < @months or (month < @change()) == @is_full_first
}

test "whatever a station's schedule, each reading moves by the jump after it and nothing else" (
  seed: u8,
  schedule: Schedule,
  sign: Sign,
  timing: CalendarMonth,
  by_season: Bool,
) {
  start = schedule.change() + [0, 0, 0, 1, -1, 2, -2, 5, -5, 8, -8, 12][timing]
  var stations = moved(seed, 5, [jump(0, start, 3.0 * F64(sign))])
  keep_months(edit stations[0], month => schedule.has(month))
  found = if by_season { seasonal_search(stations) } else { search(stations) }

  // Noise alone makes a small break now and then.
  for at, station in stations {
    for reading in station.record.readings {
      later = found.filter(each => each.station == at and each.month > reading.month)
      size = if at == 0 and reading.month < start { 3.0 * F64(sign) } else { 0.0 }
      expect (F64(later.sum(each => each.size_for(reading.month))) - size).abs() <= 0.75
    }
  }
}

test "two seasons that differ by chance don't misdate a jump as the other two begin" {
  schedule = Schedule { from: 9, months: 3, full_years: 10, is_full_first: false }
  jumps = [jump(0, schedule.change(), 3.0)]
  var stations = moved(115, 5, jumps)
  keep_months(edit stations[0], month => schedule.has(month))
  expect seasonal_search(stations).map(found => Int(found.month)) == [schedule.change()]
}

test "a new season's one year before a jump isn't taken for an odd one" {
  schedule = Schedule { from: 0, months: 2, full_years: 3, is_full_first: false }
  var stations = moved(0, 5, [jump(0, schedule.change() + 12, 3.0)])
  keep_months(edit stations[0], month => schedule.has(month))
  expect outline(seasonal_search(stations)) == ["0 in {schedule.change() + 12}: all 3"]
}

test "a new schedule alone seldom makes a break" {
  schedule = Schedule {
    from: 5,
    months: each(3, 5),
    full_years: 5,
    is_full_first: each(true, false),
  }

  var adjusted = 0
  for seed in 0..40 {
    var stations = moved(seed, 5, [])
    keep_months(edit stations[0], month => schedule.has(month))
    adjusted += Int(not search(stations).is_empty() or not seasonal_search(stations).is_empty())
  }

  expect adjusted <= 1
}
