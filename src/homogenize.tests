// How suspects are settled. src/tests has the whole search's tests, by subject.
import ./helpers/networks { Early, Position, document, summer_only }
import ./helpers/searches { all_pairs, expect_breaks, outline, seasonal_search, whole }
import ./helpers/synthetic { jump, moved, seasonal_jump, separate }
import ./records { Month }

fn suspect_at(month: Month) -> Suspect { Suspect { month, first: month, last: month, score: 50.0 } }

// Settles these suspects with every station a neighbor of every other.
fn settle_all(
  stations: [Station],
  edit suspected: List<List<Suspect>>,
  by_season: Bool = false,
) -> List<List<Break>> {
  groups = separate(stations)
  neighbors = all_pairs(stations.size)
  settle(Study { stations, groups, neighbors, min_support: 3, by_season }, edit suspected)
}

// Hears every station in every round.
fn plain_settle(study: Study, take suspected: List<List<Suspect>>) -> List<List<Break>> {
  loop {
    heard = List.filled_by(suspected.size, station => Inquiry { study, suspected, station }.hear())
    if heard.all(hearing => hearing.revised is none) {
      return heard.map(hearing => hearing.confirmed)
    }

    for at, hearing in heard {
      if hearing.revised is some(revised) { suspected[at] = revised }
    }
  }
}

test "a neighbor whose own suspect is dismissed is asked again" {
  stations = moved(1, 6, [jump(0, 180, 2.0)])
  var suspected = List.filled(6, List<Suspect>())
  suspected[0].push(suspect_at(180))
  suspected[5].push(suspect_at(182))
  histories = settle_all(stations, edit suspected)
  expect suspected[5].is_empty()
  expect histories.flat_map(history => history).map(found => whole(found).supporters.keys())
    == [[1, 2, 3, 4, 5]]
}

test "a weak suspect that crowds out a strong one is dismissed first" {
  var suspected = List.filled(5, List<Suspect>())
  suspected[0] = [Suspect { ..suspect_at(176), score: 20.0 }, suspect_at(180)]
  stations = moved(1, 5, [jump(0, 180, 2.0)])
  histories = settle_all(stations, edit suspected)
  expect_breaks(histories.flat_map(history => history), [jump(0, 180, 2.0)])
}

test "a jump in summer is dated by the latest known change that fits, or else in June" {
  // The last old summer ends with month 175, and the first new one begins with month 185.
  (known, month) = each<(List<Month>, Int)>(
    ([], 185),
    ([175, 186], 185),
    ([176], 176),
    ([177, 182, 179], 182),
    ([178, 185], 185),
  )
  var stations = moved(1, 5, [seasonal_jump(0, 180, summer_only)])
  for change in known { document(edit stations[0], change) }
  expect outline(seasonal_search(stations)) == ["0 in {month}: jja 1.5"]

  // It makes no difference where among those months the suspect starts.
  var suspected = List.filled(5, List<Suspect>())
  suspected[0].push(suspect_at(each(176, 180, 185)))
  histories = settle_all(stations, edit suspected, by_season: true)
  expect outline(histories[0]) == ["0 in {month}: jja 1.5"]
}

test "hearing only the stations near a dismissal is the same as hearing them all" (
  seed: u8,
  accused: [(Position, Early, Bool); 8],
) {
  guilty = accused.filter(((_, _, is_guilty)) => is_guilty)
  stations = moved(seed, 5, guilty.map(((at, start, _)) => jump(at, start, 1.0)), months: 150)

  // The first and the last aren't neighbors, so a dismissal isn't always near everyone.
  neighbors: List<List<Size>> = [[1, 2, 3], [0, 2, 3, 4], [0, 1, 3, 4], [0, 1, 2, 4], [1, 2, 3]]
  var suspected = List.filled_by(5, station => {
    own = accused.filter(((at, _, _)) => at == station)
    suspects.from_every_charge(stations[station].record, own.map(((_, month, _)) => blame.Charge {
      month,
      score: F64(month),
    }))
  })

  groups = separate(stations)
  study = Study { stations, groups, neighbors, min_support: 2 }
  expected = plain_settle(study, suspected)
  expect settle(study, edit suspected) == expected
}
