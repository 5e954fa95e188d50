// The terms in which the search's claims are made, and the lemmas that they need. None of this
// runs. It's kept apart from the code that it judges, so that one slip can't change both.
import ./breaks { Break }
import ./copies
import ./differences
import ./records { Degrees, Record, Season, Station }
import ./seasons
import ./study { Study }
import ./suspects { Suspect, are_apart }

pub spec fn is_supported(history: [Break], station: Int, groups: [Size], min_support: Int) -> Bool {
  every found in history {
    found.station == station and every part in found.parts {
      part.supporters.size >= min_support and copies.are_distinct(part.supporters, groups)
    }
  }
}

pub spec fn has_one_size(history: [Break]) -> Bool {
  every found in history { found.parts.size == 1 and found.parts[0].season is none }
}

pub spec fn is_spaced(history: [Break], record: Record) -> Bool {
  every i, found in history {
    12 <= record.position(found.month) <= record.readings.size - 12 and every j in 0..i {
      record.position(history[j].month) + 12 <= record.position(found.month)
    }
  }
}

// Each station's suspects that were apart are still apart.
pub spec fn stay_apart(before: [List<Suspect>], after: [List<Suspect>], study: Study) -> Bool {
  before.size == study.stations.size
    and after.size == study.stations.size
    and every at, station in study.stations {
      if are_apart(before[at], station.record) { are_apart(after[at], station.record) }
    }
}

// The station has a break for each of its suspects that can be measured, and no other. Each
// supporter is a neighbor, whose step is its statement on that suspect.
pub spec fn is_upheld(
  history: [Break],
  station: Size,
  study: Study,
  suspected: [List<Suspect>],
) -> Bool {
  if station >= study.stations.size or suspected.size != study.stations.size { return false }
  own = suspected[station]
  measurable = own.filter(suspect => not suspect.is_at_edge(study.stations[station].record))
  history.size == measurable.size
    and every i, found in history { rests_on(found, measurable[i], station, study, suspected) }
}

pub spec fn rests_on(
  found: Break,
  suspect: Suspect,
  station: Size,
  study: Study,
  suspected: [List<Suspect>],
) -> Bool {
  if station >= study.stations.size or suspected.size != study.stations.size { return false }
  found.month == suspect.month and every part in found.parts {
    every witness, step in part.supporters {
      study.neighbors[station].has(witness)
        and witness < study.stations.size
        and statement(
          suspect,
          part.season,
          study.stations[station],
          study.stations[witness],
          suspected[station],
          suspected[witness],
        ) == step
    }
  }
}

// What a neighbor says of a station's suspect, in one season or in all, or none if it can't be
// asked. Only claims use this. It's no spec function, since they couldn't then assume that it
// returns.
pub fn statement(
  suspect: Suspect,
  season: Season?,
  station: Station,
  neighbor: Station,
  own: [Suspect],
  neighbors_own: [Suspect],
) -> Degrees? {
  series = match season {
    some(one) => seasons.split(differences.subtract(station.record, neighbor.record))[Int(one)]
    none => suspects.whole_year_series(station, neighbor, own, neighbors_own)
  }

  step = try suspect.measure(series, own, neighbors_own, season)?.step
  if suspect.excuses(station, neighbor) { 0 } else { step }
}

pub proof fn upheld_is_spaced(
  history: [Break],
  station: Size,
  study: Study,
  suspected: [List<Suspect>],
) {
  require is_upheld(history, station, study, suspected)
  require are_apart(suspected[station], study.stations[station].record)
  claim is_spaced(history, study.stations[station].record)

  record = study.stations[station].record
  measurable = suspected[station].filter(suspect => not suspect.is_at_edge(record))
  dates_are_spaced(history, measurable, record)
}

proof fn dates_are_spaced(history: [Break], measurable: [Suspect], record: Record) {
  require are_apart(measurable, record), history.size == measurable.size
  require every i, suspect in measurable {
    history[i].month == suspect.month and not suspect.is_at_edge(record)
  }

  claim is_spaced(history, record)

  // A suspect's date is within its own span, so the dates are at least as far apart as the spans.
  prove every suspect in measurable {
    record.position(suspect.first)
      <= record.position(suspect.month)
      <= record.position(suspect.last)
  } by {
    // A later month never has fewer readings before it. The search for that is slow without these.
    records.position_rises(record, suspect.first, suspect.month)  // from the start of the span
    records.position_rises(record, suspect.month, suspect.last)   // to its end
  }
}
