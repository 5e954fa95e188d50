// Stations that were closed for a while.
import server/scenarios
import ../helpers/networks { CalendarMonth, Early, Slot, document }
import ../helpers/runs { expect_either_way }
import ../helpers/samples { ashby, brook, colne, denby, month_of }
import ../helpers/searches { expect_breaks, search, whole }
import ../helpers/synthetic { jump, keep_months, moved, separate, with_jumps }
import ../homogenize { find_breaks }
import ../records { Month }

// A station that's closed for longer has too few month-to-month changes to be anyone's neighbor.
type Winter = Int where 0 <= it <= 9

// A neighbor is closed for some months before a jump and some after it, or for part of every year.
type Closure = once(before: Early, after: Early) | yearly(from: CalendarMonth, months: Winter)

fn Closure.covers(self, month: Month, start: Month) -> Bool {
  match self {
    :once(before, after) => start - before <= month < start + after
    :yearly(from, months) => (month + 12 - from) % 12 < months
  }
}

type Shut = Int where 0 <= it <= 9

// A neighbor jumps by one degree or two, and may be shut for some months before it does.
type Meanwhile { is_large: Bool, is_reversed: Bool, shut: Shut }

test "a jump during a gap is dated at the first reading after it" {
  var stations = moved(1, 5, [jump(0, 130, 1.0)])
  keep_months(edit stations[0], month => not (100 <= month < 160))
  expect_breaks(search(stations), [jump(0, 160, 1.0)])
}

test "a station that reopens warmer is adjusted" with scenarios {
  stations = with_jumps(samples.closed_ten_years(), [jump(ashby, month_of("1925-01"), 1.5)])
  expect_either_way(stations, [("Ashby", "1925-01", "all", 1.5)])
}

test "stations that reopen warmer are adjusted, even if several were closed at once" {
  jumps = [jump(0, 170, 1.5), jump(1, 172, 1.5), jump(2, 220, 1.5)]
  var stations = moved(each(0..3), 9, jumps)
  for each in jumps {
    keep_months(edit stations[each.station], month => not (150 <= month < each.month))
  }

  expect_breaks(search(stations), jumps)
}

test "a jump is dated by the neighbors that were open at the time, even if most were closed" {
  jumps = [jump(0, 160, 2.0)]
  var stations = moved(1, 8, jumps)
  for closed in 4..8 {
    keep_months(edit stations[closed], month => not (150 <= month < 220))
  }

  if each(false, true) { document(edit stations[0], 200) }
  expect_breaks(search(stations), jumps)
}

test "a known change dates a jump that no neighbor was open for" {
  jumps = [jump(0, 160, 2.0)]
  var stations = moved(1, 5, jumps)
  for closed in 1..5 {
    keep_months(edit stations[closed], month => not (150 <= month < 220))
  }

  document(edit stations[0], 160)
  expect_breaks(search(stations), jumps)
}

test "whenever its other neighbors were closed, one that stayed open dates a jump" (
  seed: u8,
  closures: [Closure; 5],
  known: Early?,
) {
  start = 174 + seed % 12
  var stations = moved(seed, 7, [jump(0, start, 3.0)])
  for i, closure in closures {
    keep_months(edit stations[2 + i], month => not closure.covers(month, start))
  }

  if known is some(month) { document(edit stations[0], 105 + month) }

  // Noise alone makes a small break now and then. Two missing months are too few to be a gap.
  large = search(stations, min_support: 2).filter(found => whole(found).size.abs() > 1)
  expect large.all(found => found.station == 0 and (found.month - start).abs() <= 2)

  // Across a gap of most of a record, a step can't be told from a drift.
  expect large.size == 1
    or closures.any(each => each is :once(before, after) and before + after > 180)
}

test "a closed station isn't blamed for what its neighbors did meanwhile" with scenarios {
  stations = with_jumps(samples.closed_ten_years(), [
    jump(brook, month_of("1917-01"), 1.0),
    jump(colne, month_of("1920-01"), 1.0),
    jump(denby, month_of("1923-01"), 1.0),
  ])
  expect_either_way(stations, [
    ("Brook", "1917-01", "all", 1),
    ("Colne", "1920-01", "all", 1),
    ("Denby", "1923-01", "all", 1),
  ])
}

test "a closed station isn't blamed for jumps that have too few supporters to be adjusted" {
  // Each of the four that jump is a neighbor of the closed one, and of two of the others.
  var stations = moved(each(0..3), 5, List.filled_by(4, i => jump(i + 1, 120 + 30 * i, 1.0)))
  keep_months(edit stations[0], month => not (100 <= month < 230))
  ring: List<List<Size>> = [[1, 2, 3, 4], [0, 2, 4], [0, 1, 3], [0, 2, 4], [0, 1, 3]]
  expect find_breaks(stations, separate(stations), ring, 4).all(history => history.is_empty())
}

// A long run, with --for, can fail this at a limit that README.md gives: neighbors that jump within
// about twelve readings of one another can pass for the closed station's jump. Don't loosen it.
test "whatever its neighbors do while a station is closed, each jump goes to its own station" (
  seed: u8,
  is_rise: Bool,
  meanwhile: [Meanwhile; 5],
  spacing: Slot,
) {
  count = 3 + seed % 4
  apart = 12 + 4 * spacing
  jumps = List.filled_by(count - 1, i => {
    size = if meanwhile[i].is_large { 2.0 } else { 1.0 }
    is_reversed = i >= 3 and meanwhile[i].is_reversed
    jump(i + 1, 110 + apart * i, if is_rise != is_reversed { size } else { -size })
  })

  var stations = moved(seed, count, jumps)
  keep_months(edit stations[0], month => not (98 <= month < 98 + apart * jumps.size))
  for i, each in jumps {
    keep_months(
      edit stations[each.station],
      month => not (each.month - meanwhile[i].shut <= month < each.month),
    )
  }

  // Noise alone makes a small break now and then, and can move a date a little.
  large = search(stations, min(count - 1, 3)).filter(found => whole(found).size.abs() > 0.5)
  for found in large {
    expect found.station != 0
    own = jumps[found.station - 1]
    expect own.month - meanwhile[found.station - 1].shut - 4 <= found.month <= own.month + 4
    expect (F64(whole(found).size) - own.size()).abs() <= 0.4
  }

  // One noisy reading can put a pair's step of a degree after the gap, and so cost it a supporter.
  for each in jumps {
    expect each.size().abs() < 2.0 or large.count(found => found.station == each.station) == 1
  }
}
