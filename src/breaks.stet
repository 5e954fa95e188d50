// The rule that decides whether a station has a break. Only `confirm` can make a Break, and only a
// Break can change a reading, so no slip in the statistics can get around this rule.
import ./records { Degrees, Month }

// One pair can't tell which of its two stations moved.
pub type MinSupport = Int where it >= 2

// The step that a station takes against each neighbor, by the neighbor's position in the network.
// It's zero for a neighbor that has readings before and after, but can't vouch for a step.
pub type Testimony = Map<Size, Degrees>

// From `month` on, the station reads `size` warmer than it did before.
pub type Break {
  pub readonly station: Size,
  pub readonly month: Month,
  pub readonly size: Degrees,
  pub readonly supporters: Testimony,
}
  claim @supporters.size >= 2 and not @supporters.has(@station)
  claim every _, step in @supporters { (step > 0 and @size > 0) or (step < 0 and @size < 0) }

// The station itself counts as one of those that see no step. So if half of the stations in an area
// move together, neither half is adjusted.
fn is_enough(agreeing: Size, asked: Size, min_support: MinSupport) -> Bool {
  agreeing >= min_support and 2 * agreeing > asked + 1
}

pub fn confirm(
  station: Size,
  month: Month,
  testimony: Testimony,
  min_support: MinSupport,
) -> Break? {
  require not testimony.has(station)
  claim if result is some(found) {
    found.station == station
      and found.month == month
      and found.supporters.size >= min_support
      and 2 * found.supporters.size > testimony.size + 1
      and every neighbor, step in found.supporters { testimony.get(neighbor) == step }
  }

  // A break that has its support is never refused.
  spec rising = testimony.count((_, step) => step > 0)
  spec falling = testimony.count((_, step) => step < 0)
  claim if result is none {
    max(rising, falling) < min_support or 2 * max(rising, falling) <= testimony.size + 1
  }

  // The size is never beyond what the supporters saw.
  claim if result is some(found) {
    found.supporters.any((_, step) => step <= found.size)
      and found.supporters.any((_, step) => step >= found.size)
  }

  is_rise = testimony.count((_, step) => step > 0) > testimony.count((_, step) => step < 0)
  var supporters = testimony
  supporters.retain((_, step) => if is_rise { step > 0 } else { step < 0 })
  if not is_enough(supporters.size, testimony.size, min_support) { return none }
  Break { station, month, size: median(supporters.values()), supporters }
}

fn median(steps: [Degrees]) -> Degrees {
  require not steps.is_empty()

  in_order = steps.sorted()
  (in_order[(steps.size - 1) / 2] + in_order[steps.size / 2]).div(2, :half_even)
}
