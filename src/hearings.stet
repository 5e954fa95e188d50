// Puts one station's suspects to its neighbors, and decides what becomes of each.
import ./breaks { Break }
import ./differences
import ./promises { has_one_size, is_supported, is_upheld, rests_on, statement }
import ./records { Season }
import ./seasons
import ./series { Series }
import ./sizing { Panel, Witness, position_of, seasons_asked }
import ./study { Study }
import ./suspects { Finding, Suspect, are_apart }

// One station in one round. `suspected` has every station's suspects as they stand.
pub data Inquiry { study: Study, suspected: [List<Suspect>], station: Size }
  where suspected.size == study.stations.size, station < study.stations.size

// `revised` has the station's suspects for the next round, if one was dismissed or given a new
// date.
pub data Hearing { confirmed: List<Break>, revised: List<Suspect>? }

pub fn Inquiry.hear(self) -> Hearing {
  claim stands(result, @station, @study, @suspected)

  station = @study.stations[@station]
  own = @suspected[@station]

  // A suspect at either end of the record can't be measured, so it's neither confirmed nor
  // dismissed. It stays to keep its readings out of the other measurements.
  measurable = own.filter(suspect => not suspect.is_at_edge(station.record))
  var confirmed = List<Break>(), failures = List<Suspect>()
  for done, verdict in @judge(measurable) {
    invariant if failures.is_empty() {
      confirmed.size == done and every i, found in confirmed {
        rests_on(found, measurable[i], @station, @study, @suspected)
      }
    }

    invariant is_supported(confirmed, @station, @study.groups, @study.min_support)
    invariant @study.by_season or has_one_size(confirmed)

    match verdict {
      some(found) => confirmed.push(found)
      none => failures.push(measurable[done])
    }
  }

  // Only the weakest failure is dismissed in a round, since it may be why the others failed.
  revised = match failures.min_by(suspect => suspect.score) {
    some(failed) => some(own.filter(suspect => suspect != failed))
    none => suspects.redate(own, station, confirmed)
  }

  Hearing { confirmed, revised }
}

// Returns each suspect's break, or none if it lacks support. Sizes by season come first.
fn Inquiry.judge(self, measurable: [Suspect]) -> List<Break?> {
  claim are_sound(result, measurable, self, @study.by_season)

  var verdicts = @size(measurable, @study.by_season)
  if @study.by_season and verdicts.any(verdict => verdict is none) {
    for at, verdict in @size(measurable, by_season: false) {
      if verdicts[at] is none { verdicts[at] = verdict }
    }
  }

  verdicts
}

// Asks every neighbor about each suspect, and sizes it in just one of the two ways.
fn Inquiry.size(self, measurable: [Suspect], by_season: Bool) -> List<Break?> {
  claim are_sound(result, measurable, self, by_season)
  claim before Panel.size_once(panel) { is_complete(panel, self, false) }
  claim before Panel.size_by_season(panel) { is_complete(panel, self, true) }

  if measurable.is_empty() { return [] }

  // A pair's series is slow to make, so each neighbor answers for all of the suspects at once.
  answers = @study.neighbors[@station].map(neighbor => @question(neighbor, measurable, by_season))
  var verdicts = List<Break?>()
  for done, suspect in measurable {
    invariant are_sound(verdicts, measurable[..done], self, by_season)

    panel = Panel {
      study: @study,
      station: @station,
      suspect,
      witnesses: answers.map(own => own[done]),
    }

    prove is_complete(panel, self, by_season)

    verdicts.push(if by_season { panel.size_by_season() } else { panel.size_once() })
  }

  verdicts
}

// What one neighbor finds at each of these suspects.
fn Inquiry.question(self, neighbor: Size, measurable: [Suspect], by_season: Bool) -> List<Witness> {
  require neighbor < @study.stations.size
  claim result.size == measurable.size
  claim every i, witness in result {
    witness.neighbor == neighbor and is_truthful(witness, measurable[i], self, by_season)
  }

  (station, other) = (@study.stations[@station], @study.stations[neighbor])
  (own, others) = (@suspected[@station], @suspected[neighbor])
  series: List<Series> = if by_season {
    seasons.split(differences.subtract(station.record, other.record))
  } else {
    [suspects.whole_year_series(station, other, own, others)]
  }

  asked = seasons_asked(by_season)
  measurable.map(suspect => {
    is_excused = suspect.excuses(station, other)
    findings = asked.map(season => {
      suspect.measure(series[position_of(season)], own, others, season)
        .map(finding => if is_excused { Finding {} } else { finding })
    })

    Witness { neighbor, findings }
  })
}

// What's true of a station's hearing for as long as its suspects and its neighbors' stay the same.
pub spec fn stands(
  hearing: Hearing,
  station: Size,
  study: Study,
  suspected: [List<Suspect>],
) -> Bool {
  if station >= study.stations.size or suspected.size != study.stations.size { return false }
  record = study.stations[station].record
  is_supported(hearing.confirmed, station, study.groups, study.min_support)
    and (study.by_season or has_one_size(hearing.confirmed))
    and match hearing.revised {
      some(revised) => not are_apart(suspected[station], record) or are_apart(revised, record)
      none => is_upheld(hearing.confirmed, station, study, suspected)
    }
}

// Each suspect has a verdict, and each break among those has its support and rests on statements.
spec fn are_sound(
  verdicts: [Break?],
  measurable: [Suspect],
  inquiry: Inquiry,
  by_season: Bool,
) -> Bool {
  Inquiry { study, suspected, station } = inquiry
  verdicts.size == measurable.size and every i, verdict in verdicts {
    if verdict is some(found) {
      is_supported([found], station, study.groups, study.min_support)
        and (by_season or has_one_size([found]))
        and rests_on(found, measurable[i], station, study, suspected)
    }
  }
}

// The panel is this station's, and has the statements of all of its neighbors and of nobody else.
spec fn is_complete(panel: Panel, inquiry: Inquiry, by_season: Bool) -> Bool {
  neighbors = inquiry.study.neighbors[inquiry.station]
  identical(panel.study, inquiry.study)
    and panel.station == inquiry.station
    and panel.witnesses.size == neighbors.size
    and every i, witness in panel.witnesses {
      witness.neighbor == neighbors[i] and is_truthful(witness, panel.suspect, inquiry, by_season)
    }
}

// The witness gives its neighbor's statement on each season, or else on the whole year.
spec fn is_truthful(witness: Witness, suspect: Suspect, inquiry: Inquiry, by_season: Bool) -> Bool {
  Inquiry { study, suspected, station } = inquiry
  neighbor = witness.neighbor
  neighbor < study.stations.size and every season: Season? {
    if (season is not none) == by_season {
      witness.finding(season)?.step == statement(
        suspect,
        season,
        study.stations[station],
        study.stations[neighbor],
        suspected[station],
        suspected[neighbor],
      )
    }
  }
}
