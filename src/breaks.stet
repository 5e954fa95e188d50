// The rule that decides whether a station has a break. Only this module can make a Break, and only
// a Break can change a reading, so no slip in the statistics can get around this rule.
import ./records { Degrees, Month, Moved, Season, season_of }

// One pair can't tell which of its two stations moved.
pub type MinSupport = Int where it >= 2

// The step that a station takes against each neighbor, by the neighbor's position in the network.
// It's zero for a neighbor that has readings before and after, but can't vouch for a step.
pub type Testimony = Map<Size, Degrees>

// A break's size in one season, or in all of them if `season` is none.
pub type Part {
  pub readonly season: Season?,
  pub readonly size: Degrees,
  pub readonly supporters: Testimony,
}
  claim @supporters.size >= 2
  claim every _, step in @supporters { (step > 0 and @size > 0) or (step < 0 and @size < 0) }

// From `month` on, the station reads warmer than it did before, by the size of each part.
pub type Break {
  pub readonly station: Size,
  pub readonly month: Month,
  pub readonly parts: List<Part>,
}
  claim @parts.size > 0 and every part in @parts { not part.supporters.has(@station) }

  // It has one size, or else at most one for each season, in their order.
  claim @parts.size == 1 or are_in_order(@parts)

spec fn are_in_order(parts: [Part]) -> Bool {
  every i, part in parts {
    part.season is some(later) and every j in 0..i {
      parts[j].season is some(earlier) and Int(earlier) < Int(later)
    }
  }
}

pub fn Break.is_seasonal(self) -> Bool { @parts[0].season is not none }

pub fn Break.moved(self) -> Moved {
  var moved: Moved = [false; 4]
  for at, season in Season.all {
    moved[at] = @parts.any(part => part.season is none or part.season == season)
  }

  moved
}

// How much the break moves a reading of this earlier month.
pub fn Break.size_for(self, month: Month) -> Degrees {
  claim every part in @parts {
    if part.season is none or part.season == season_of(month) { result == part.size }
  }

  // A seasonal size moves only its own season's readings.
  claim if @parts.all(part => part.season is some(own) and own != season_of(month)) { result == 0 }

  @parts.first_where(part => part.season is none or part.season == season_of(month))?.size else 0
}

// The station itself counts as one of those that see no step. So if half of the stations in an area
// move together, neither half is adjusted.
fn is_enough(agreeing: Size, asked: Size, min_support: MinSupport) -> Bool {
  agreeing >= min_support and 2 * agreeing > asked + 1
}

// Enough of those asked agree on the part, and its size is never beyond what they saw.
pub spec fn is_backed(part: Part, testimony: Testimony, min_support: Int) -> Bool {
  part.supporters.size >= min_support
    and 2 * part.supporters.size > testimony.size + 1
    and (every neighbor, step in part.supporters { testimony.get(neighbor) == step })
    and part.supporters.any((_, step) => step <= part.size)
    and part.supporters.any((_, step) => step >= part.size)
}

spec fn lacks_support(testimony: Testimony, min_support: Int) -> Bool {
  rising = testimony.count((_, step) => step > 0)
  falling = testimony.count((_, step) => step < 0)
  max(rising, falling) < min_support or 2 * max(rising, falling) <= testimony.size + 1
}

fn agreed_part(season: Season?, testimony: Testimony, min_support: MinSupport) -> Part? {
  claim if result is some(part) {
    part.season == season and is_backed(part, testimony, min_support)
  }

  claim if result is none { lacks_support(testimony, min_support) }

  is_rise = testimony.count((_, step) => step > 0) > testimony.count((_, step) => step < 0)
  var supporters = testimony
  supporters.retain((_, step) => if is_rise { step > 0 } else { step < 0 })
  if not is_enough(supporters.size, testimony.size, min_support) { return none }
  Part { season, size: median(supporters.values()), supporters }
}

// Whether the testimony has all the support that a break would need.
pub fn is_agreed(testimony: Testimony, min_support: MinSupport) -> Bool {
  agreed_part(none, testimony, min_support) is not none
}

// Makes a break with one size.
pub fn confirm(
  station: Size,
  month: Month,
  testimony: Testimony,
  min_support: MinSupport,
) -> Break? {
  require not testimony.has(station)
  claim if result is some(found) {
    found.station == station and found.month == month and every part in found.parts {
      part.season is none and is_backed(part, testimony, min_support)
    }
  }

  // A break that has its support is never refused.
  claim if result is none { lacks_support(testimony, min_support) }

  Break { station, month, parts: [try agreed_part(none, testimony, min_support)] }
}

// Makes a break with a size for each season that has its own support, if any has.
pub fn confirm_by_season(
  station: Size,
  month: Month,
  testimonies: [Testimony],
  min_support: MinSupport,
) -> Break? {
  require testimonies.size == Season.all.size
  require testimonies.all(testimony => not testimony.has(station))
  claim if result is some(found) {
    found.station == station and found.month == month and every part in found.parts {
      part.season is some(season) and is_backed(part, testimonies[Int(season)], min_support)
    }
  }

  // A season that has its support is never left out.
  claim every season: Season {
    lacks_support(testimonies[Int(season)], min_support)
      or (result is some(found) and found.parts.any(part => part.season == season))
  }

  parts =
    Season.all.filter_map(season => agreed_part(season, testimonies[Int(season)], min_support))
  if parts.is_empty() { none } else { Break { station, month, parts } }
}

fn median(steps: [Degrees]) -> Degrees {
  require not steps.is_empty()

  in_order = steps.sorted()
  (in_order[(steps.size - 1) / 2] + in_order[steps.size / 2]).div(2, :half_even)
}
