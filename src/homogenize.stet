// The whole search: test every pair, blame stations, and confirm their breaks.
import parallel
import ./blame { Pair }
import ./breaks { Break, MinSupport }
import ./differences
import ./hearings { Hearing, Inquiry, stands }
import ./promises { has_one_size, is_spaced, is_supported, is_upheld, stay_apart }
import ./records { Station }
import ./series { Series }
import ./steps
import ./study { Study }
import ./suspects { Suspect, are_apart }

// Returns each station's breaks in order of time. `neighbors` lists each station's neighbors,
// and `groups` has its group of copies. Unless `by_season` is set, every break has one size.
pub fn find_breaks(
  stations: [Station],
  groups: [Size],
  neighbors: [List<Size>],
  min_support: MinSupport,
  by_season: Bool = false,
) -> List<List<Break>> {
  require groups.size == stations.size, neighbors.size == stations.size
  claim result.size == stations.size
  claim every station, history in result { is_supported(history, station, groups, min_support) }
  claim every history in result { by_season or has_one_size(history) }

  // Only a station's neighbors support its breaks.
  claim every station, history in result {
    every found in history {
      every part in found.parts {
        every witness, _ in part.supporters { neighbors[station].has(witness) }
      }
    }
  }

  // Breaks are in order, with twelve readings or more between any two, and from either end.
  claim every station, history in result { is_spaced(history, stations[station].record) }

  study = Study { stations, groups, neighbors, min_support, by_season }
  charges = blame.assign(stations, groups, test_pairs(study), min_support)
  var suspected = List.filled_by(stations.size, station => {
    suspects.from_charges(stations[station].record, charges[station])
  })

  histories = settle(study, edit suspected)
  prove every station, history in histories { is_spaced(history, stations[station].record) } by {
    promises.upheld_is_spaced(history, station, study, suspected)
  }

  histories
}

fn test_pairs(study: Study) -> List<Pair> {
  var pairs = List<(Size, Size)>()
  for first, others in study.neighbors {
    for second in others {
      if first < second { pairs.push((first, second)) }
    }
  }

  stations = study.stations
  parallel.map(pairs, ((first, second)) => {
    known = (stations[first].changes + stations[second].changes).map(change => change.month)
    points = differences.subtract(stations[first].record, stations[second].record)
    found = if study.by_season {
      steps.find_by_season(points, known)
    } else {
      steps.find(Series(points), known)
    }

    Pair { first, second, steps: found }
  })
}

// Dismisses or moves suspects until all that can be measured are confirmed, and returns their
// breaks.
fn settle(study: Study, edit suspected: List<List<Suspect>>) -> List<List<Break>> {
  require suspected.size == study.stations.size
  claim result.size == study.stations.size and suspected.size == study.stations.size
  claim every station, history in result {
    is_supported(history, station, study.groups, study.min_support)
  }

  claim every history in result { study.by_season or has_one_size(history) }
  claim stay_apart(old suspected, suspected, study)

  // No break rests on a measurement that a dismissed suspect shaped.
  claim every station, history in result { is_upheld(history, station, study, suspected) }

  var heard =
    parallel.filled_by(suspected.size, station => Inquiry { study, suspected, station }.hear())
  while heard.any(hearing => hearing.revised is not none) {
    invariant all_stand(heard, study, suspected)

    next_round(study, edit suspected, edit heard)
  }

  heard.map(hearing => hearing.confirmed)
}

// Takes up the revised suspects. That changes the measurements around them, so their stations and
// those stations' neighbors are heard again.
fn next_round(study: Study, edit suspected: List<List<Suspect>>, edit heard: List<Hearing>) {
  proved require all_stand(heard, study, suspected)
  claim all_stand(heard, study, suspected)
  claim stay_apart(old suspected, suspected, study)

  is_stale = List.filled_by(heard.size, station => {
    heard[station].revised is not none
      or study.neighbors[station].any(neighbor => heard[neighbor].revised is not none)
  })

  suspected = List.filled_by(heard.size, station => heard[station].revised else suspected[station])
  heard.parallel_each((station, edit hearing) => {
    invariant every at, each in heard {
      (at >= station and is_stale[at]) or stands(each, at, study, suspected)
    }

    if is_stale[station] { hearing = Inquiry { study, suspected, station }.hear() }
  })
}

spec fn all_stand(heard: [Hearing], study: Study, suspected: [List<Suspect>]) -> Bool {
  heard.size == study.stations.size
    and suspected.size == study.stations.size
    and every station, hearing in heard { stands(hearing, station, study, suspected) }
}
