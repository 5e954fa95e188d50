// The whole search: test every pair, blame stations, and confirm their breaks.
import parallel
import ./blame { Pair }
import ./breaks { Break, MinSupport, Testimony }
import ./copies
import ./differences
import ./records { Degrees, Record, Season, Station }
import ./seasons
import ./series { Series }
import ./sizing { Witness }
import ./steps
import ./suspects { Finding, Suspect, are_apart }

// Returns each station's breaks in order of time. `neighbors` lists each station's neighbors,
// and `groups` has its group of copies. Unless `by_season` is set, every break has one size.
pub fn find_breaks(
  stations: [Station],
  groups: [Size],
  neighbors: [List<Size>],
  min_support: MinSupport,
  by_season: Bool = false,
) -> List<List<Break>> {
  require groups.size == stations.size, neighbors.size == stations.size
  claim result.size == stations.size
  claim every station, history in result { is_supported(history, station, groups, min_support) }
  claim every history in result { by_season or has_one_size(history) }

  // Only a station's neighbors support its breaks.
  claim every station, history in result {
    every found in history {
      every part in found.parts {
        every witness, _ in part.supporters { neighbors[station].has(witness) }
      }
    }
  }

  // Breaks are in order, with twelve readings or more between any two, and from either end.
  claim every station, history in result { is_spaced(history, stations[station].record) }

  charges = blame.assign(stations, groups, test_pairs(stations, neighbors, by_season), min_support)
  var suspected = List.filled_by(stations.size, station => {
    record = stations[station].record
    suspects.from_charges(record, suspects.without_faint_ends(record, charges[station]))
  })

  histories = settle(stations, groups, neighbors, edit suspected, min_support, by_season)
  prove every station, history in histories { is_spaced(history, stations[station].record) } by {
    upheld_is_spaced(history, station, stations, neighbors[station], suspected)
  }

  histories
}

// Dismisses or moves suspects until all that can be measured are confirmed, and returns their
// breaks.
fn settle(
  stations: [Station],
  groups: [Size],
  neighbors: [List<Size>],
  edit suspected: List<List<Suspect>>,
  min_support: MinSupport,
  by_season: Bool = false,
) -> List<List<Break>> {
  require neighbors.size == stations.size, suspected.size == stations.size
  claim result.size == stations.size and suspected.size == stations.size
  claim every station, history in result { is_supported(history, station, groups, min_support) }
  claim every history in result { by_season or has_one_size(history) }

  // Suspects that start apart stay apart.
  claim every station, own in suspected {
    if are_apart((old suspected)[station], stations[station].record) {
      are_apart(own, stations[station].record)
    }
  }

  // No break rests on a measurement that a dismissed suspect shaped.
  claim every station, history in result {
    is_upheld(history, station, stations, neighbors[station], suspected)
  }

  // Dismissing or moving a suspect changes the measurements around it, so the station and its
  // neighbors are heard again, until nothing changes.
  var hearings = List.filled(stations.size, Hearing { confirmed: [], revised: none })
  everyone: List<Size> = List.filled_by(stations.size, station => station)
  var pending = everyone
  while not pending.is_empty() {
    invariant every at, own in suspected {
      if are_apart((old suspected)[at], stations[at].record) { are_apart(own, stations[at].record) }
    }

    invariant every i in 0..pending.size {
      every j in 0..i { pending[j] < pending[i] }
    }

    // Each station is still to be heard, or else its last hearing stands.
    invariant every at, hearing in hearings {
      pending.has(at)
        or (hearing.revised is none
          and is_upheld(hearing.confirmed, at, stations, neighbors[at], suspected))
    }

    heard = parallel.map(
      pending,
      station => hear(
        station,
        stations,
        groups,
        neighbors[station],
        suspected,
        min_support,
        by_season,
      ),
    )
    spec heard_among = suspected
    for i, station in pending {
      invariant every at, own in suspected {
        if are_apart((old suspected)[at], stations[at].record) {
          are_apart(own, stations[at].record)
        }
      }

      invariant every at, hearing in hearings {
        is_supported(hearing.confirmed, at, groups, min_support)
          and (by_season or has_one_size(hearing.confirmed))
      }

      invariant every at, hearing in hearings {
        pending[i..].has(at)
          or hearing.revised is not none
          or is_upheld(hearing.confirmed, at, stations, neighbors[at], heard_among)
      }

      // Only a station whose hearing revised them in this round has other suspects.
      invariant every at, hearing in hearings {
        identical(suspected[at], heard_among[at])
          or (hearing.revised is not none and not pending[i..].has(at))
      }

      hearings[station] = heard[i]
      if heard[i].revised is some(revised) { suspected[station] = revised }
    }

    pending = everyone.filter(station => {
      hearings[station].revised is not none
        or neighbors[station].any(neighbor => hearings[neighbor].revised is not none)
    })
  }

  hearings.map(hearing => hearing.confirmed)
}

// The station has a break for each of its suspects that can be measured, and no other. Each
// supporter is a neighbor, whose step is its statement on that suspect.
spec fn is_upheld(
  history: [Break],
  station: Size,
  stations: [Station],
  neighbors: [Size],
  suspected: [List<Suspect>],
) -> Bool {
  if station >= stations.size or suspected.size != stations.size { return false }
  own = suspected[station]
  measurable = own.filter(suspect => not suspect.is_at_edge(stations[station].record))
  history.size == measurable.size and every i, found in history {
    rests_on(found, measurable[i], station, stations, neighbors, suspected)
  }
}

spec fn rests_on(
  found: Break,
  suspect: Suspect,
  station: Size,
  stations: [Station],
  neighbors: [Size],
  suspected: [List<Suspect>],
) -> Bool {
  if station >= stations.size or suspected.size != stations.size { return false }
  found.month == suspect.month and every part in found.parts {
    every witness, step in part.supporters {
      neighbors.has(witness)
        and witness < stations.size
        and statement(
          suspect,
          part.season,
          stations[station],
          stations[witness],
          suspected[station],
          suspected[witness],
        ) == step
    }
  }
}

spec fn is_supported(history: [Break], station: Int, groups: [Size], min_support: Int) -> Bool {
  every found in history {
    found.station == station and every part in found.parts {
      part.supporters.size >= min_support and copies.are_distinct(part.supporters, groups)
    }
  }
}

spec fn has_one_size(history: [Break]) -> Bool {
  every found in history { found.parts.size == 1 and found.parts[0].season is none }
}

spec fn is_spaced(history: [Break], record: Record) -> Bool {
  every i, found in history {
    12 <= record.position(found.month) <= record.readings.size - 12 and every j in 0..i {
      record.position(history[j].month) + 12 <= record.position(found.month)
    }
  }
}

proof fn upheld_is_spaced(
  history: [Break],
  station: Size,
  stations: [Station],
  neighbors: [Size],
  suspected: [List<Suspect>],
) {
  require is_upheld(history, station, stations, neighbors, suspected)
  require are_apart(suspected[station], stations[station].record)
  claim is_spaced(history, stations[station].record)

  record = stations[station].record
  measurable = suspected[station].filter(suspect => not suspect.is_at_edge(record))
  dates_are_spaced(history, measurable, record)
}

proof fn dates_are_spaced(history: [Break], measurable: [Suspect], record: Record) {
  require are_apart(measurable, record), history.size == measurable.size
  require every i, suspect in measurable {
    history[i].month == suspect.month and not suspect.is_at_edge(record)
  }

  claim is_spaced(history, record)

  // A suspect's date is within its own span, so the dates are at least as far apart as the spans.
  prove every suspect in measurable {
    record.position(suspect.first)
      <= record.position(suspect.month)
      <= record.position(suspect.last)
  } by {
    // A later month never has fewer readings before it. The search for that is slow without these.
    records.position_rises(record, suspect.first, suspect.month)  // from the start of the span
    records.position_rises(record, suspect.month, suspect.last)   // to its end
  }
}

// The series that a break with one size is measured in.
fn series_of(
  station: Station,
  neighbor: Station,
  own: [Suspect],
  neighbors_own: [Suspect],
) -> Series {
  seasonal = (own + neighbors_own).filter(suspect => suspect.moved is not none)
  Series(differences.subtract(station.record, neighbor.record))
    .with_cycles_from(seasonal.map(suspect => suspect.month))
}

fn test_pairs(stations: [Station], neighbors: [List<Size>], by_season: Bool) -> List<Pair> {
  var pairs = List<(Size, Size)>()
  for first, others in neighbors {
    for second in others {
      if first < second { pairs.push((first, second)) }
    }
  }

  parallel.map(pairs, ((first, second)) => {
    known = (stations[first].changes + stations[second].changes).map(change => change.month)
    points = differences.subtract(stations[first].record, stations[second].record)
    found = if by_season {
      steps.find_by_season(points, known)
    } else {
      steps.find(Series(points), known)
    }

    Pair { first, second, steps: found }
  })
}

// If only the neighbor had its equipment changed then, their step is no evidence against the
// station. A change may come many months before the first reading of a season that shows it.
fn is_excused_by(station: Station, neighbor: Station, suspect: Suspect) -> Bool {
  if station.change_near(suspect.month) is not none { return false }
  if neighbor.change_near(suspect.month) is not none { return true }
  suspect.moved is some(moved)
    and station.record.dates_like(suspect.month, moved) is some(dates)
    and neighbor.changes.any(change => dates.has(change.month))
}

// Decides which of a group of copies speaks for it. A known change under one id happened to them
// all, so that one comes first. Otherwise it's the one that can measure best.
fn standing(suspect: Suspect, station: Station, member: Station) -> (Bool, Int) {
  (is_excused_by(station, member, suspect), suspect.readings_around(member.record))
}

type Inquiry { suspect: Suspect, testimony: Testimony }

// What a neighbor says of a station's suspect, in one season or in all, or none if it can't be
// asked. Only claims use this. It's no spec function, since they couldn't then assume that it
// returns.
fn statement(
  suspect: Suspect,
  season: Season?,
  station: Station,
  neighbor: Station,
  own: [Suspect],
  neighbors_own: [Suspect],
) -> Degrees? {
  series = match season {
    some(one) => seasons.split(differences.subtract(station.record, neighbor.record))[Int(one)]
    none => series_of(station, neighbor, own, neighbors_own)
  }

  step = try suspect.measure(series, own, neighbors_own, season)?.step
  if is_excused_by(station, neighbor, suspect) { 0 } else { step }
}

// The testimony has the statement of each neighbor that can be asked, and of nobody else.
spec fn is_complete(
  inquiry: Inquiry,
  station: Size,
  stations: [Station],
  neighbors: [Size],
  suspected: [List<Suspect>],
) -> Bool {
  (every witness, _ in inquiry.testimony { neighbors.has(witness) })
    and every neighbor in neighbors {
      station < stations.size
        and neighbor < stations.size
        and suspected.size == stations.size
        and inquiry.testimony.get(neighbor) == statement(
          inquiry.suspect,
          none,
          stations[station],
          stations[neighbor],
          suspected[station],
          suspected[neighbor],
        )
    }
}

// A suspect at either end of the record can't be measured, so it's neither confirmed nor dismissed.
// It stays to keep its readings out of the other measurements.
fn gather_testimony(
  station: Size,
  stations: [Station],
  neighbors: [Size],
  suspected: [List<Suspect>],
) -> List<Inquiry> {
  require station < stations.size, suspected.size == stations.size
  claim identical(
    result.map(inquiry => inquiry.suspect),
    suspected[station].filter(suspect => not suspect.is_at_edge(stations[station].record)),
  )
  claim every inquiry in result {
    is_complete(inquiry, station, stations, neighbors, suspected)
  }

  own = suspected[station]
  var inquiries = own
    .filter(suspect => not suspect.is_at_edge(stations[station].record))
    .map(suspect => Inquiry { suspect, testimony: Map() })
  if inquiries.is_empty() { return inquiries }
  spec measurable = inquiries.map(inquiry => inquiry.suspect)
  for asked, neighbor in neighbors {
    invariant inquiries.size == measurable.size
    invariant every i, inquiry in inquiries {
      identical(inquiry.suspect, measurable[i])
        and is_complete(inquiry, station, stations, neighbors[..asked], suspected)
    }

    difference = series_of(stations[station], stations[neighbor], own, suspected[neighbor])
    for done, edit inquiry in inquiries {
      invariant every i, each in inquiries {
        identical(each.suspect, measurable[i])
          and is_complete(each, station, stations, neighbors[..asked + Int(i < done)], suspected)
      }

      step = inquiry.suspect.measure(difference, own, suspected[neighbor])?.step else continue
      is_excused = is_excused_by(stations[station], stations[neighbor], inquiry.suspect)
      inquiry.testimony[neighbor] = if is_excused { 0 } else { step }
    }
  }

  inquiries
}

// The witness gives its neighbor's statement on each season.
spec fn is_truthful(
  witness: Witness,
  suspect: Suspect,
  station: Size,
  stations: [Station],
  suspected: [List<Suspect>],
) -> Bool {
  neighbor = witness.neighbor
  station < stations.size
    and neighbor < stations.size
    and suspected.size == stations.size
    and every season: Season {
      witness.finding(season)?.step == statement(
        suspect,
        season,
        stations[station],
        stations[neighbor],
        suspected[station],
        suspected[neighbor],
      )
    }
}

// What a neighbor finds in each season, for each of these suspects of a station.
fn question_by_season(
  measurable: [Suspect],
  station: Size,
  neighbor: Size,
  stations: [Station],
  suspected: [List<Suspect>],
) -> List<Witness> {
  require station < stations.size, neighbor < stations.size, suspected.size == stations.size
  claim result.size == measurable.size
  claim every i, witness in result {
    witness.neighbor == neighbor
      and is_truthful(witness, measurable[i], station, stations, suspected)
  }

  split = seasons.split(differences.subtract(stations[station].record, stations[neighbor].record))
  measurable.map(suspect => {
    is_excused = is_excused_by(stations[station], stations[neighbor], suspect)
    findings = Season.all.map(season => {
      suspect.measure(split[Int(season)], suspected[station], suspected[neighbor], season)
        .map(finding => if is_excused { Finding {} } else { finding })
    })

    Witness { neighbor, findings }
  })
}

// Returns the break for each of these suspects that's sized by season, and none for the others.
fn size_by_season(
  measurable: [Suspect],
  station: Size,
  stations: [Station],
  groups: [Size],
  neighbors: [Size],
  suspected: [List<Suspect>],
  min_support: MinSupport,
) -> List<Break?> {
  require station < stations.size, suspected.size == stations.size
  claim result.size == measurable.size
  claim every i, sized in result {
    if sized is some(found) {
      is_supported([found], station, groups, min_support)
        and rests_on(found, measurable[i], station, stations, neighbors, suspected)
    }
  }

  // Every neighbor is asked, and the seasons that need a say are those of the station's own record.
  claim before sizing.confirm(_, record, _, heard, _, _, _) {
    identical(record, stations[station].record)
      and heard.size == neighbors.size
      and every k, witness in heard { witness.neighbor == neighbors[k] }
  }

  if measurable.is_empty() { return [] }
  answers = neighbors.map(
    neighbor => question_by_season(measurable, station, neighbor, stations, suspected)
  )
  var sized = List<Break?>()
  for done, suspect in measurable {
    invariant sized.size == done and every i, each in sized {
      if each is some(found) {
        is_supported([found], station, groups, min_support)
          and rests_on(found, measurable[i], station, stations, neighbors, suspected)
      }
    }

    witnesses = answers.map(own => own[done])
    prove every k, witness in witnesses {
      witness.neighbor == neighbors[k]
        and is_truthful(witness, suspect, station, stations, suspected)
    }

    verdict = sizing.confirm(
      station,
      stations[station].record,
      suspect.month,
      witnesses,
      groups,
      member => standing(suspect, stations[station], stations[member]),
      min_support,
    )
    prove if verdict is some(found) {
      rests_on(found, suspect, station, stations, neighbors, suspected)
    }

    sized.push(verdict)
  }

  sized
}

// Returns the break with one size, if it has its support.
fn size_once(
  inquiry: Inquiry,
  station: Size,
  stations: [Station],
  groups: [Size],
  min_support: MinSupport,
) -> Break? {
  claim if result is some(found) {
    is_supported([found], station, groups, min_support)
      and has_one_size([found])
      and found.month == inquiry.suspect.month
      and every witness, step in found.parts[0].supporters {
        inquiry.testimony.get(witness) == step
      }
  }

  // A group counts once against a break, just as it does for one.
  claim before breaks.confirm(_, _, testimony, _) { copies.are_distinct(testimony, groups) }

  voices = copies.one_voice_each(inquiry.testimony, groups, member => {
    standing(inquiry.suspect, stations[station], stations[member])
  })

  breaks.confirm(station, inquiry.suspect.month, voices, min_support)
}

// `revised` has the station's suspects for the next round, if one was dismissed or given a new
// date.
type Hearing { confirmed: List<Break>, revised: List<Suspect>? }

fn hear(
  station: Size,
  stations: [Station],
  groups: [Size],
  neighbors: [Size],
  suspected: [List<Suspect>],
  min_support: MinSupport,
  by_season: Bool = false,
) -> Hearing {
  require station < stations.size, suspected.size == stations.size
  claim is_supported(result.confirmed, station, groups, min_support)
  claim by_season or has_one_size(result.confirmed)
  claim if result.revised is none {
    is_upheld(result.confirmed, station, stations, neighbors, suspected)
  }

  claim if result.revised is some(revised)
      and are_apart(suspected[station], stations[station].record) {
    are_apart(revised, stations[station].record)
  }

  var confirmed = List<Break>(), failures = List<Suspect>()
  measurable =
    suspected[station].filter(suspect => not suspect.is_at_edge(stations[station].record))
  sized = if by_season {
    size_by_season(measurable, station, stations, groups, neighbors, suspected, min_support)
  } else {
    List.filled<Break?>(measurable.size, none)
  }

  // Nobody is asked for one size if every break has its sizes already.
  asked = if sized.any(found => found is none) { neighbors } else { neighbors[..0] }
  inquiries = gather_testimony(station, stations, asked, suspected)
  for done, inquiry in inquiries {
    invariant if failures.is_empty() {
      confirmed.size == done and every i, found in confirmed {
        rests_on(found, measurable[i], station, stations, neighbors, suspected)
      }
    }

    invariant is_supported(confirmed, station, groups, min_support)
    invariant by_season or has_one_size(confirmed)

    verdict = (copy sized[done]) else size_once(inquiry, station, stations, groups, min_support)
    prove identical(inquiry.suspect, measurable[done])
    prove if sized[done] is none {
      is_complete(inquiry, station, stations, neighbors, suspected)
    }

    prove if verdict is some(found) {
      rests_on(found, measurable[done], station, stations, neighbors, suspected)
    }

    match verdict {
      some(found) => confirmed.push(found)
      none => failures.push(inquiry.suspect)
    }
  }

  // Only the weakest failure is dismissed in a round, since it may be why the others failed.
  revised = match failures.min_by(suspect => suspect.score) {
    some(failed) => some(suspected[station].filter(suspect => suspect != failed))
    none => suspects.redate(suspected[station], stations[station], confirmed)
  }

  Hearing { confirmed, revised }
}
