// Stations that are read in only some months of the year, until that changes.
import server/scenarios
import ../helpers/networks { CalendarMonth, Sign }
import ../helpers/runs { expect_either_way }
import ../helpers/samples { brook, month_of }
import ../helpers/searches { outline, search, seasonal_search }
import ../helpers/synthetic { jump, keep_months, moved, with_jumps }
import ../records { Month }

type Summer = Int where 2 <= it <= 9
type Years = Int where 3 <= it <= 20

// A station is read in every month for some years at one end of its record, and otherwise for only
// some months of each year.
type Schedule { from: CalendarMonth, months: Summer, full_years: Years, is_full_first: Bool }

fn Schedule.change(self) -> Int {
  if @is_full_first { 12 * @full_years + 5 } else { 353 - 12 * @full_years }
}

fn Schedule.has(self, month: Month) -> Bool {
  (month + 12 - @from) % 12 < @months or (month < @change()) == @is_full_first
}

test "a jump is found when a summer station opens all year, or the reverse" with scenarios {
  (first, last, change, opens) =
    each((6, 8, "1935-06", true), (5, 9, "1935-10", true), (6, 8, "1905-06", false))
  start = month_of(change)
  var stations = samples.summer_station()
  keep_months(
    edit stations[brook],
    month => first <= month % 12 + 1 <= last or (month >= start) == opens,
  )

  // A new schedule alone is no break.
  if each(true, false) {
    expect_either_way(with_jumps(stations, [jump(brook, start, 2.0)]), [
      ("Brook", change, "all", 2),
    ])
  } else {
    expect_either_way(stations, [])
  }
}

test "whatever a station's schedule, each reading moves by the jump after it and nothing else" (
  seed: u8,
  schedule: Schedule,
  sign: Sign,
  timing: CalendarMonth,
  by_season: Bool,
) {
  start = schedule.change() + [0, 0, 0, 1, -1, 2, -2, 5, -5, 8, -8, 12][timing]
  var stations = moved(seed, 5, [jump(0, start, 3.0 * F64(sign))])
  keep_months(edit stations[0], month => schedule.has(month))
  found = if by_season { seasonal_search(stations) } else { search(stations) }

  // Noise alone makes a small break now and then.
  for at, station in stations {
    for reading in station.record.readings {
      later = found.filter(each => each.station == at and each.month > reading.month)
      size = if at == 0 and reading.month < start { 3.0 * F64(sign) } else { 0.0 }
      expect (F64(later.sum(each => each.size_for(reading.month))) - size).abs() <= 0.75
    }
  }
}

test "two seasons that differ by chance don't misdate a jump as the other two begin" {
  schedule = Schedule { from: 9, months: 3, full_years: 10, is_full_first: false }
  jumps = [jump(0, schedule.change(), 3.0)]
  var stations = moved(115, 5, jumps)
  keep_months(edit stations[0], month => schedule.has(month))
  expect seasonal_search(stations).map(found => Int(found.month)) == [schedule.change()]
}

test "a new season's one year before a jump isn't taken for an odd one" {
  schedule = Schedule { from: 0, months: 2, full_years: 3, is_full_first: false }
  var stations = moved(0, 5, [jump(0, schedule.change() + 12, 3.0)])
  keep_months(edit stations[0], month => schedule.has(month))
  expect outline(seasonal_search(stations)) == ["0 in {schedule.change() + 12}: all 3"]
}

test "a new schedule alone seldom makes a break" {
  schedule = Schedule {
    from: 5,
    months: each(3, 5),
    full_years: 5,
    is_full_first: each(true, false),
  }

  var adjusted = 0
  for seed in 0..40 {
    var stations = moved(seed, 5, [])
    keep_months(edit stations[0], month => schedule.has(month))
    adjusted += Int(not search(stations).is_empty() or not seasonal_search(stations).is_empty())
  }

  expect adjusted <= 1
}
