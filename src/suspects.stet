// A suspect is a break that hasn't been confirmed yet. This measures one against a neighbor.
import ./blame { Charge }
import ./breaks { Break }
import ./differences
import ./records { Degrees, Month, Moved, Record, Season, Station, to_degrees }
import ./series { Series, Shift }
import ./steps

// A station has to keep a level for this many readings before that level can be measured.
const min_level_readings = 12

// A pair has to share this many of them on each side.
const min_side_readings = 6

// If either station has another suspect among a season's six, one year's worth will do.
const min_crowded_readings = 3

// Readings further from the break than this add more risk of drift than they take away noise.
const max_side_readings = 120

// A neighbor vouches for a step, or for a difference between two seasons, of two standard errors.
const min_vouching_score = 4.0

// A measurement stops at another step of five standard errors. Stopping at fainter ones, which are
// often noise, costs more accuracy than it gains.
const min_bound_score = 25.0

// A step with this many times another's score is about twice as large.
const clearer_factor = 4.0

// The station is at its old level before `first`, and at its new one from `last` on. If it seems to
// differ by season, `moved` has the seasons that show it.
pub data Suspect { month: Month, first: Month, last: Month, score: F64, moved: Moved? = none }

fn Suspect.new(charge: Charge) -> Suspect {
  Charge { month, score, moved } = charge
  Suspect { month, first: month, last: month, score, moved }
}

// Returns a station's suspects in order of time.
pub fn from_charges(record: Record, charges: [Charge]) -> List<Suspect> {
  claim are_apart(result, record)

  // No charge that can be measured is lost.
  claim every charge in charges {
    Suspect(charge).is_at_edge(record)
      or any suspect in result { suspect.first <= charge.month <= suspect.last }
  }

  join(record, charges.filter(charge => not is_faint_end(charge, record, charges)))
}

// Whether a charge is too near an end of the record to measure, and would take a much clearer one
// with it into the same suspect.
fn is_faint_end(faint: Charge, record: Record, charges: [Charge]) -> Bool {
  Suspect(faint).is_at_edge(record) and charges.any(clear => {
    clear.score >= clearer_factor * faint.score
      and not Suspect(clear).is_at_edge(record)
      and (record.position(clear.month) - record.position(faint.month)).abs() < min_level_readings
  })
}

// A run of charges that are each too close to the next to measure apart becomes one suspect, at the
// date of the one that's listed first.
fn join(record: Record, charges: [Charge]) -> List<Suspect> {
  claim are_apart(result, record)

  // No charge is lost.
  claim every charge in charges {
    any suspect in result { suspect.first <= charge.month <= suspect.last }
  }

  by_date = List.filled_by(charges.size, rank => rank).sorted_by(rank => charges[rank].month)
  var suspects = List<Suspect>(), best_rank = 0
  for done, rank in by_date {
    invariant are_apart(suspects, record)
    invariant every suspect in suspects {
      done > 0 and suspect.last <= charges[by_date[done - 1]].month
    }

    invariant every i in 0..done {
      any suspect in suspects { suspect.first <= charges[by_date[i]].month <= suspect.last }
    }

    Charge { month, score, moved } = charges[rank]
    if edit suspects.last() is some(latest)
        and record.position(month) - record.position(latest.last) < min_level_readings {
      latest.last = month
      if rank < best_rank {
        (latest.month, latest.score, latest.moved, best_rank) = (month, score, moved, rank)
      }
    } else {
      suspects.push(Suspect(charges[rank]))
      best_rank = rank
    }
  }

  suspects
}

// They're in order, with twelve readings or more between any two.
pub spec fn are_apart(suspects: [Suspect], record: Record) -> Bool {
  every i, suspect in suspects {
    suspect.first <= suspect.month <= suspect.last and every j in 0..i {
      record.position(suspects[j].last) + 12 <= record.position(suspect.first)
    }
  }
}

// Returns a station's suspects with each break that's sized by season at the best of the dates that
// its readings can't tell apart, or none if none moves. A suspect only moves forward or onto a
// known change, and from there only to a later one, so moving comes to an end.
pub fn redate(suspects: [Suspect], station: Station, confirmed: [Break]) -> List<Suspect>? {
  claim if result is some(revised) and are_apart(suspects, station.record) {
    are_apart(revised, station.record)
  }

  var revised = copy suspects, is_changed = false
  for i, suspect in suspects {
    found = confirmed.first_where(each => each.month == suspect.month and each.is_seasonal())
      else continue
    dates =
      station.record.dates_like(suspect.month, may_have_moved(found, station.record)) else continue
    dated = suspect.at(station.best_of(dates))
    if dated.month != suspect.month
        and dated.has_room(station.record, revised[..i], revised[i + 1..]) {
      revised[i] = dated
      is_changed = true
    }
  }

  if is_changed { revised } else { none }
}

// A season that's first read after a break may have moved too, so the date mustn't pass its
// readings.
fn may_have_moved(found: Break, record: Record) -> Moved {
  earlier = record.readings[..record.position(found.month)]
  var moved = found.moved()
  for at, season in Season.all {
    if not earlier.any(each => records.season_of(each.month) == season) { moved[at] = true }
  }

  moved
}

// The same suspect at another date. An end of its span that was at the old date goes with it.
fn Suspect.at(self, month: Month) -> Suspect {
  Suspect {
    ..self,
    month,
    first: if @first == @month { month } else { min(@first, month) },
    last: if @last == @month { month } else { max(@last, month) },
  }
}

fn Suspect.has_room(self, record: Record, earlier: [Suspect], later: [Suspect]) -> Bool {
  not @is_at_edge(record)
    and earlier.all(
      other => record.position(@first) - record.position(other.last) >= min_level_readings
    )
    and later.all(
      other => record.position(other.first) - record.position(@last) >= min_level_readings
    )
}

// Whether it's too near an end of the record to measure.
pub fn Suspect.is_at_edge(self, record: Record) -> Bool {
  record.position(@first) < min_level_readings
    or record.readings.size - record.position(@last) < min_level_readings
}

// How many readings a record has within ten years of the suspect, on the side that has fewer.
pub fn Suspect.readings_around(self, record: Record) -> Int {
  before = record.readings.count(each => @first - max_side_readings <= each.month < @first)
  after = record.readings.count(each => @last <= each.month < @last + max_side_readings)
  min(before, after)
}

// If only the neighbor had its equipment changed then, their step is no evidence against the
// station. A change may come many months before the first reading of a season that shows it.
pub fn Suspect.excuses(self, station: Station, neighbor: Station) -> Bool {
  if station.change_near(@month) is not none { return false }
  if neighbor.change_near(@month) is not none { return true }
  @moved is some(moved)
    and station.record.dates_like(@month, moved) is some(dates)
    and neighbor.changes.any(change => dates.has(change.month))
}

// The series that a break with one size is measured in.
pub fn whole_year_series(
  station: Station,
  neighbor: Station,
  own: [Suspect],
  neighbors_own: [Suspect],
) -> Series {
  seasonal = (own + neighbors_own).filter(suspect => suspect.moved is not none)
  Series(
    differences.subtract(station.record, neighbor.record),
    new_cycles: seasonal.map(suspect => suspect.month),
  )
}

// The positions in a series of the level before a suspect, and of the level after it.
type Sides { start: Int, before_end: Int, after_start: Int, end: Int }

// Shortens the sides so that they hold none of these suspects.
fn Sides.avoid(edit self, series: Series, month: Month, others: [Suspect]) {
  for other in others {
    if other.month <= month {
      @start = max(@start, series.position(other.last))
    } else {
      @end = min(@end, series.position(other.first))
    }
  }
}

fn Sides.shortest(self) -> Int { min(@before_end - @start, @end - @after_start) }

// Shortens the sides so that they hold none of the pair's other steps. Those needn't be suspects: a
// real jump may have been dismissed, or never charged, for want of support. A step that would leave
// too little to measure can't be told from the suspect's own, and counts as a part of it.
fn Sides.avoid_steps(edit self, series: Series) {
  for step in steps.find(series.part(@start, @before_end), needed_score: min_bound_score) {
    at = series.position(step.month)
    if @before_end - at >= min_side_readings { @start = max(@start, at) }
  }

  for step in steps.find(series.part(@after_start, @end), needed_score: min_bound_score) {
    at = series.position(step.month)
    if at - @after_start >= min_side_readings { @end = min(@end, at) }
  }
}

fn Sides.shift(self, series: Series) -> Shift? {
  series.shift(series.points[@start..@before_end], series.points[@after_start..@end])
}

// What one neighbor sees at a suspect. `step` is zero unless it can vouch for one. `shift` is what
// it measured, however faint, or none if that can't be put down to the station.
pub data Finding { step: Degrees = 0, shift: Shift? = none }

// Measures the step that the station takes against one neighbor, or returns none if the two share
// too few readings to ask. The neighbor doesn't vouch if it sees no clear step, or is itself a
// suspect at the time. `series` is the station minus the neighbor, in one season or in all of them,
// and `own` has all of the station's suspects.
pub fn Suspect.measure(
  self,
  series: Series,
  own: [Suspect],
  neighbors_own: [Suspect],
  season: Season? = none,
) -> Finding? {
  reach = if season is none { max_side_readings } else { max_side_readings / Season.all.size }
  before_end = series.position(@first)
  after_start = series.position(@last)
  var sides = Sides {
    start: max(before_end - reach, 0),
    before_end,
    after_start,
    end: min(after_start + reach, series.points.size),
  }

  if sides.shortest() < min_side_readings { return none }
  needed = if season is none { min_side_readings } else { min_crowded_readings }
  sides.avoid(series, @month, own.filter(other => other.month != @month))
  if sides.shortest() < needed { return none }
  sides.avoid(series, @month, neighbors_own)
  if sides.shortest() < needed { return Finding {} }

  overall = sides.shift(series) else return Finding {}
  sides.avoid_steps(series)
  shift = sides.shift(series) else return Finding {}
  if shift.score < min_vouching_score { return Finding { shift } }

  // If the pair's other steps mostly undo this one, the neighbor may only have taken the same step
  // at another time, as in a rollout.
  if 2.0 * overall.size.abs() < shift.size.abs() { return Finding {} }

  Finding { step: to_degrees(shift.size), shift }
}

// How much more a neighbor sees one season rise than another, or zero if that isn't clear.
pub fn compare(first: Finding, second: Finding) -> Degrees {
  (some(a), some(b)) = (first.shift, second.shift) else return 0
  if a.score_against(b) >= min_vouching_score { to_degrees(a.size - b.size) } else { 0 }
}
