import ./helpers/networks { Early, Hundredths, Position, document, summer_only }
import ./helpers/searches { all_pairs, expect_breaks, outline, search, seasonal_search, whole }
import ./helpers/synthetic { jump, keep_months, moved, seasonal_jump, separate }
import ./records { Month }

test "a jump is blamed on its own station, and on no other" {
  jumps = [jump(each(0, 2, 4), 200, each(-1.0, 1.5))]
  found = search(moved(each(0..3), 5, jumps))
  expect_breaks(found, jumps)
  expect whole(found[0]).supporters.size == 4
}

test "wherever a jump is, its station takes all of it and no neighbor takes any" (
  seed: u8,
  at: Position,
  start: Early,
  excess: Hundredths,
) {
  month = 105 + start
  size = F64(excess + if excess < 0 { -200 } else { 200 }) / 100.0
  stations = moved(seed, 5 + seed % 3, [jump(at, month, size)])
  found = search(stations)

  // Noise alone makes a small break now and then, so this adds up those near the jump.
  for station in 0..stations.size {
    near = found.filter(each => each.station == station and (each.month - month).abs() < 12)
    expect (F64(near.sum(each => whole(each).size)) - if station == at { size } else { 0.0 }).abs()
      <= 0.3
  }
}

test "several stations have several breaks, some at the same time" {
  jumps = [
    jump(0, 60, 1.0),
    jump(0, 150, -2.0),
    jump(0, 250, -1.0),
    jump(3, 150, 1.2),
    jump(5, 170, -1.0),
  ]
  expect_breaks(search(moved(each(0..3), 8, jumps)), jumps)
}

test "two stations that move together don't drag the others along" {
  jumps = [jump(1, 100, 1.0), jump(2, 100, 1.0)]
  expect_breaks(search(moved(1, 6, jumps)), jumps)
}

test "when half of the stations move together, none is adjusted" {
  expect search(moved(1, 6, [jump(0, 100, 1.0), jump(1, 100, 1.0), jump(2, 100, 1.0)])).is_empty()
}

test "a jump that too few neighbors can see is left alone" {
  jumps = [jump(0, 100, 3.0)]
  expect search(moved(1, each(1..=3), jumps)).is_empty()
  expect_breaks(search(moved(1, 3, jumps), min_support: 2), jumps)

  var stations = moved(1, 6, jumps)
  for newer in 3..6 { keep_months(edit stations[newer], month => month >= 110) }
  expect search(stations).is_empty()
}

test "a neighbor that lacks one side of a break doesn't count in the majority" {
  var stations = moved(1, 6, [jump(0, 180, 2.0)])
  (first, is_asked) = each((174, true), (175, false))
  document(edit stations[4], 180)
  document(edit stations[5], 180)
  keep_months(edit stations[5], month => month >= first)
  expect search(stations).map(found => whole(found).supporters.keys())
    == if is_asked { [] } else { [[1, 2, 3]] }
}

fn suspect_at(month: Month) -> Suspect { Suspect { month, first: month, last: month, score: 50.0 } }

test "a neighbor whose own suspect is dismissed is asked again" {
  stations = moved(1, 6, [jump(0, 180, 2.0)])
  var suspected = List.filled(6, List<Suspect>())
  suspected[0].push(suspect_at(180))
  suspected[5].push(suspect_at(182))
  histories = settle(stations, separate(stations), all_pairs(6), edit suspected, 3)
  expect suspected[5].is_empty()
  expect histories.flat_map(history => history).map(found => whole(found).supporters.keys())
    == [[1, 2, 3, 4, 5]]
}

test "a weak suspect that crowds out a strong one is dismissed first" {
  var suspected = List.filled(5, List<Suspect>())
  suspected[0] = [Suspect { ..suspect_at(176), score: 20.0 }, suspect_at(180)]
  stations = moved(1, 5, [jump(0, 180, 2.0)])
  histories = settle(stations, separate(stations), all_pairs(5), edit suspected, 3)
  expect_breaks(histories.flat_map(history => history), [jump(0, 180, 2.0)])
}

// Hears every station in every round.
fn plain_settle(
  stations: [Station],
  neighbors: [List<Size>],
  take suspected: List<List<Suspect>>,
) -> List<List<Break>> {
  loop {
    hearings = List.filled_by(
      stations.size,
      at => hear(at, stations, separate(stations), neighbors[at], suspected, 2),
    )
    if hearings.all(hearing => hearing.revised is none) {
      return hearings.map(hearing => hearing.confirmed)
    }

    for at, hearing in hearings {
      if hearing.revised is some(revised) { suspected[at] = revised }
    }
  }
}

test "hearing only the stations near a dismissal is the same as hearing them all" (
  seed: u8,
  accused: [(Position, Early, Bool); 8],
) {
  guilty = accused.filter(((_, _, is_guilty)) => is_guilty)
  stations = moved(seed, 5, guilty.map(((at, start, _)) => jump(at, start, 1.0)), months: 150)

  // The first and the last aren't neighbors, so a dismissal isn't always near everyone.
  neighbors: List<List<Size>> = [[1, 2, 3], [0, 2, 3, 4], [0, 1, 3, 4], [0, 1, 2, 4], [1, 2, 3]]
  var suspected = List.filled_by(5, station => {
    own = accused.filter(((at, _, _)) => at == station)
    suspects.from_charges(stations[station].record, own.map(((_, month, _)) => blame.Charge {
      month,
      score: F64(month),
    }))
  })

  expected = plain_settle(stations, neighbors, suspected)
  expect settle(stations, separate(stations), neighbors, edit suspected, 2) == expected
}

test "a jump in summer is dated by the latest known change that fits, or else in June" {
  // The last old summer ends with month 175, and the first new one begins with month 185.
  (known, month) = each<(List<Month>, Int)>(
    ([], 185),
    ([175, 186], 185),
    ([176], 176),
    ([177, 182, 179], 182),
    ([178, 185], 185),
  )
  var stations = moved(1, 5, [seasonal_jump(0, 180, summer_only)])
  for change in known { document(edit stations[0], change) }
  expect outline(seasonal_search(stations)) == ["0 in {month}: jja 1.5"]

  // It makes no difference where among those months the suspect starts.
  var suspected = List.filled(5, List<Suspect>())
  suspected[0].push(suspect_at(each(176, 180, 185)))
  histories = settle(stations, separate(stations), all_pairs(5), edit suspected, 3, by_season: true)
  expect outline(histories[0]) == ["0 in {month}: jja 1.5"]
}
