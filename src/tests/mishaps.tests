// What holds of every break, whatever jumps, gaps and known changes the stations have.
import ../helpers/earlier
import ../helpers/networks { CalendarMonth, Early, Hundredths, Position, document }
import ../helpers/plain
import ../helpers/searches { search, seasonal_search, whole }
import ../helpers/synthetic { jump, keep_months, network, offset, seasonal_jump }
import ../records { Station }

type Mishap =
  | jump(Position, Early, [Hundredths; 4])
  | gap(Position, Early, Early)
  | closed(Position, Early, CalendarMonth)
  | known(Position, Early)

// Five stations after these mishaps. Unless `by_season` is set, a jump has its first size all year.
fn after_mishaps(seed: Int, mishaps: [Mishap], by_season: Bool) -> List<Station> {
  jumps = mishaps.filter_map(mishap => {
    :jump(at, start, hundredths) = mishap else return none
    var sizes = [0.0; 4]
    for season, size in hundredths { sizes[season] = F64(size) / 100.0 }
    if by_season { seasonal_jump(at, start, sizes) } else { jump(at, start, sizes[0]) }
  })

  // A cold climate leaves room for sixteen rises within the range of a Temperature.
  var stations = network(seed, 5, 150, (station, month) => -25.0 + offset(jumps, station, month))
  for mishap in mishaps {
    match mishap {
      :jump(_, _, _) => {}
      :gap(at, start, end) => keep_months(edit stations[at], month => not (start <= month < end))
      :closed(at, end, from) =>
        keep_months(edit stations[at], month => month >= end or (month + from) % 12 >= 3)
      :known(at, month) => document(edit stations[at], month)
    }
  }

  stations
}

test "whatever befalls the stations, breaks are in order and have readings on both sides" (
  seed: u8,
  mishaps: [Mishap; 16],
) {
  stations = after_mishaps(seed, mishaps, by_season: false)
  found = search(stations, min_support: 2)
  for i, each in found {
    record = stations[each.station].record
    expect 12 <= record.position(each.month) <= record.readings.size - 12
    if i > 0 {
      expect (found[i - 1].station, found[i - 1].month) < (each.station, each.month)
    }

    // A neighbor that's adjusted at the same time is no witness.
    for other in found {
      if other.month == each.month { expect not whole(each).supporters.has(other.station) }
    }
  }
}

test "whatever befalls the stations, a break by season has its readings and its date" (
  seed: u8,
  mishaps: [Mishap; 8],
) {
  stations = after_mishaps(seed, mishaps, by_season: true)
  found = seasonal_search(stations, min_support: 2)
  for each in found.filter(each => each.is_seasonal()) {
    own = stations[each.station]
    for part in each.parts {
      season = Int(part.season else panic("it's sized by season"))
      expect part.supporters.all((at, _) => plain.has_say(own, stations[at], each.month, season))
    }

    for earlier in own.record.readings.filter(reading => reading.month < each.month) {
      says = stations.count(other => {
        other.id != own.id and plain.has_say(own, other, each.month, plain.season(earlier.month))
      })

      expect says >= 2
    }

    // Only the need for twelve readings between breaks can keep it from its best date.
    seen = own.record.readings
      .filter(reading => reading.month < each.month)
      .map(reading => plain.season(reading.month))
    best = plain.best_date(
      own,
      each.month,
      month => each.size_for(month) != 0 or not seen.has(plain.season(month)),
    )
    is_crowded = found.any(other => {
      other.station == each.station
        and other.month != each.month
        and (own.record.position(other.month) - own.record.position(best)).abs() < 24
    })

    expect each.month == best
      or is_crowded
      or not (24 <= own.record.position(best) <= own.record.readings.size - 24)
  }
}
