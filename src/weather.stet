// A station's weather, as its changes from month to month, and how alike two stations are in
// that. A station that jumped mustn't lose its neighbors for that, so what a jump leaves in its
// changes is taken out first. That uses the station's own record alone, and has no part in finding
// or sizing breaks.
import ./cycles { Totals }
import ./noise
import ./records { Month, Record }

// A correlation from fewer shared month-to-month changes than this isn't trusted.
const min_overlap = 36

// Changes whose squares add up to less than this are only the arithmetic's rounding errors.
const min_squares = 1e-12

// These scores are in units of the variance of one change. A yearly cycle is clear if it explains
// this much. Twelve means explain about twelve by chance.
const min_cycle_score = 40.0

// A second cycle has twelve means of its own, and has to explain this much more than one does.
const min_new_cycle_score = 40.0

// One change is a step if its square is this much, which is about six times the usual change.
const min_lone_change_score = 40.0

// How much the anomaly rose from the month before. Stations are correlated by these because the
// seasons would make any two look alike, and because a jump shifts every later anomaly, but only
// one change by its whole size. There's no value next to a wild reading, which could outweigh all
// of the weather.
pub data Change { month: Month, value: F64? }

// `anomalies` has one for each of the record's readings, or none for a wild one. With `by_season`,
// a change in the yearly cycle is taken for a jump, and not for weather.
pub fn from_anomalies(record: Record, anomalies: [F64?], by_season: Bool) -> List<Change> {
  var changes = changes_in(record, anomalies)
  variance = variance_of(changes)
  if by_season {
    remove_each_cycle(edit changes, variance)
    remove_steps(edit changes, variance)
  } else {
    remove_cycle(edit changes, variance)
  }

  changes
}

fn changes_in(record: Record, anomalies: [F64?]) -> List<Change> {
  readings = record.readings
  var changes = List<Change>()
  for i in 1..readings.size {
    if readings[i].month == readings[i - 1].month + 1 {
      changes.push(Change { month: readings[i].month, value: rise(anomalies[i - 1], anomalies[i]) })
    }
  }

  changes
}

fn rise(from: F64?, to: F64?) -> F64? { (try to) - (try from) }

// Judged from one year to the next, when a month's changes differ by the weather and seldom by
// more.
fn variance_of(changes: [Change]) -> F64 {
  var latest: [F64?; 12] = [none; 12], rises = List<F64>()
  for change in changes {
    if rise(latest[change.month % 12], change.value) is some(yearly) { rises.push(yearly) }
    latest[change.month % 12] = change.value
  }

  if rises.is_empty() { return F64.infinity() }
  max(noise.mean_square(rises) / 2.0, noise.min_deviation.powi(2))
}

fn totals_of(changes: [Change]) -> Totals {
  var totals = Totals {}
  for change in changes {
    if change.value is some(value) { totals.add(change.month, value) }
  }

  totals
}

// Anomalies are measured from each calendar month's mean. A jump can spoil some of those means more
// than others, and so leave a yearly cycle in the changes. This takes that out if it's clear.
fn remove_cycle(edit changes: [Change], variance: F64) {
  totals = totals_of(changes)
  if totals.explained() <= min_cycle_score * variance { return }
  usual = totals.means()
  for edit change in changes { change.value = rise(usual[change.month % 12], change.value) }
}

// A jump that differs by season begins a new cycle, so each stretch between those has its own.
fn remove_each_cycle(edit changes: [Change], variance: F64) {
  var pending: List<(Int, Int)> = [(0, changes.size)]
  while pending.pop() is some((start, end)) {
    match new_cycle(changes[start..end], variance) {
      some(at) => pending += [(start, start + at), (start + at, end)]
      none => remove_cycle(edit changes[start..end], variance)
    }
  }
}

// The position at which a second yearly cycle explains most, if it's clear.
fn new_cycle(changes: [Change], variance: F64) -> Int? {
  var before = Totals {}, after = totals_of(changes)
  var best: Int? = none, most_explained = after.explained() + min_new_cycle_score * variance
  for at, change in changes {
    value = change.value else continue
    explained = before.explained() + after.explained()
    if explained > most_explained { (best, most_explained) = (at, explained) }
    before.add(change.month, value)
    after.remove(change.month, value)
  }

  best
}

// The part of a jump that's the same all year spoils one change. Freak weather comes and goes, so
// it's in two that are close together, and those stay.
fn remove_steps(edit changes: [Change], variance: F64) {
  limit = min_lone_change_score * variance
  squares = changes.map(change => change.value.map(value => value * value) else 0.0)
  for at, edit change in changes {
    around = squares[max(at - 2, 0)..min(at + 3, squares.size)]
    if squares[at] > limit and around.count(square => 4.0 * square > squares[at]) == 1 {
      change.value = none
    }
  }
}

// Changes average about zero, so they aren't centered.
pub fn correlation(own: [Change], other: [Change]) -> F64? {
  var at = 0, overlap = 0, products = 0.0, own_squares = 0.0, other_squares = 0.0
  for change in own {
    while at < other.size and other[at].month < change.month { at += 1 }
    if at == other.size { break }
    if other[at].month != change.month { continue }

    // A change without a value counts here, so that a slip can't make a record too short.
    overlap += 1
    if change.value is some(ours) and other[at].value is some(theirs) {
      products += ours * theirs
      own_squares += ours * ours
      other_squares += theirs * theirs
    }

    at += 1
  }

  if overlap < min_overlap or min(own_squares, other_squares) < min_squares { return none }
  products / (own_squares * other_squares).sqrt()
}
