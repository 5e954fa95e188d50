// The networks that several subjects' tests use, and the ranges that they're drawn from.
import sim
import ../neighbors { Criteria }
import ../records { KnownChange, Month, Station }
import ./synthetic { jump, keep_months, moved, offset, patchy }

pub type Position = Int where 0 <= it < 5
pub type Early = Int where 0 <= it < 150
pub type Hundredths = Int where -300 <= it <= 300
pub type Slot = Int where 1 <= it <= 5
pub type CalendarMonth = Int where 0 <= it < 12
pub type Sign = Int where -1 <= it <= 1
pub type Middle = Int where 18 <= it < 42

pub const warmer_summers = [1.0, 1.0, 2.5, 1.0]
pub const summer_only = [0.0, 0.0, 1.5, 0.0]

pub fn is_summer(month: Month) -> Bool { 5 <= month % 12 <= 7 }

// Station S02 reads two degrees warmer from 0006-01 on, and lacks every tenth month.
pub fn one_jump() -> List<Station> {
  var stations = moved(1, 5, [jump(2, 72, 2.0)], months: 120)
  keep_months(edit stations[2], month => month % 10 != 0)
  stations
}

// A made-up network in which only some pairs are near and alike, and three stations jump.
pub fn patchy_with_jumps(
  seed: Int,
  starts: [Middle; 3],
  shared: fn(Month) -> F64,
) -> List<Station> {
  jumps = List.filled_by(3, at => jump(at, starts[at] + 24, [2.5, -1.5, -0.6][at]))
  patchy(seed, 9, 108, (at, month) => offset(jumps, at, month) + shared(month))
}

pub fn drawn_criteria() -> Criteria {
  Criteria {
    radius: F64(200 + 50 * Sim.below(4)),
    min_correlation: F64(5 + Sim.below(5)) / 10.0,
    wanted: 3 + Sim.below(4),
  }
}

// Gives the station a known change.
pub fn document(edit station: Station, month: Month) {
  station.changes.push(KnownChange { month, description: "new sensor" })
}
