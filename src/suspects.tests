import ./differences { Point }
import ./seasons
import ./helpers/synthetic { difference, network, seasonal_step, step_at }

fn at(month: Month) -> Suspect { Suspect { month, first: month, last: month, score: 50.0 } }

fn record() -> Record { network(1, 1, 240, (_, _) => 0.0)[0].record }

// For tests that want a suspect for every charge, even a faint one at an end of the record.
pub fn from_every_charge(own: Record, charges: [Charge]) -> List<Suspect> { join(own, charges) }

test "charges less than a year apart become one suspect" {
  charges = [100, 95, 111, 123, 30].map(month => Charge { month, score: 50.0 })
  expect from_charges(record(), charges)
    == [at(30), Suspect { ..at(100), first: 95, last: 111 }, at(123)]
}

test "a charge that's near two others joins them, at the date of the one listed first" {
  months = each([100, 120, 110], [120, 100, 110], [110, 120, 100], [100, 110, 120])
  expect from_charges(record(), months.map(month => Charge { month, score: F64(month) }))
    == [Suspect { month: months[0], first: 100, last: 120, score: F64(months[0]) }]
}

test "a charge near an end is left out if one beside it has four times its score" {
  (score, first) = each((12.5, 15), (12.6, 7))
  charges = [Charge { month: 15, score: 50.0 }, Charge { month: 7, score }]
  expect from_charges(record(), charges) == [Suspect { ..at(15), first }]
}

test "a suspect needs a year of readings on each side" {
  expect [11, 12, 228, 229].map(month => at(month).is_at_edge(record()))
    == [true, false, false, true]
}

test "a step is measured only as far as either station's other suspects" {
  series = Series(difference(1, 240, 0.0, m => {
    step_at(50, 3.0, m) + step_at(100, -0.8, m) + step_at(130, 2.0, m)
  }))

  expect at(100).measure(series, [at(50), at(100)], [at(130)])?.step == -0.8
  expect at(100).measure(series, [at(100), at(130)], [at(50)])?.step == -0.8
}

test "the unsettled months of a suspect aren't measured" {
  series = Series(difference(1, 240, 0.0, m => step_at(100, 3.0, m) + step_at(106, -2.0, m)))
  suspect = Suspect { ..at(100), last: 106 }
  expect suspect.measure(series, [suspect], [])?.step == 1
}

test "nor are the unsettled months of another suspect" {
  series = Series(difference(1, 240, 0.0, m => {
    step_at(50, 3.0, m)
      + step_at(58, 1.0, m)
      + step_at(100, -0.8, m)
      + step_at(130, 1.0, m)
      + step_at(138, 3.0, m)
  }))

  others = [Suspect { ..at(50), last: 58 }, Suspect { ..at(138), first: 130 }]
  expect at(100).measure(series, [at(100)], others)?.step == -0.8
}

test "a measurement stops at a step that's no suspect, if that leaves it six readings" {
  (other, is_apart) = each((94, true), (95, false), (105, false), (106, true))
  series = Series(difference(1, 240, 0.0, m => step_at(100, 1.0, m) + step_at(other, 2.0, m)))
  step = at(100).measure(series, [at(100)], [])?.step else panic("both sides have readings")
  expect if is_apart { step == 1 } else { 2.9 <= step <= 3 }
}

test "a neighbor doesn't vouch for a step that the pair's other steps mostly undo" {
  (undone, expected) = each((-0.5, 1.0), (-0.7, 0.0), (-1.0, 0.0))
  series = Series(difference(1, 240, 0.0, m => step_at(120, 1.0, m) + step_at(144, undone, m)))
  expect at(120).measure(series, [at(120)], [])?.step == synthetic.degrees(expected)
}

test "a step is measured from just 120 readings on each side" {
  // The level is far off, except for this many readings before the step and after it.
  (before, after, expected) = each((120, 120, 1.0), (119, 120, 1.1), (120, 119, 1.1))
  quiet = Series(difference(1, 400, 0.0, m => {
    step_at(200 - before, 12.0, m) + step_at(200, 1.0, m) + step_at(200 + after, 12.0, m)
  }))

  // With this much noise, one far reading isn't a clear step, and is measured.
  series = Series.from_parts(quiet.points, quiet.anomalies, variance: 4.0)
  expect at(200).measure(series, [at(200)], [])?.step == synthetic.degrees(expected)
}

test "a neighbor doesn't vouch for noise, or while it's a suspect itself" {
  series = Series(difference(1, 240, 0.3, m => step_at(200, 1.0, m)))
  expect at(80).measure(series, [at(80), at(200)], [])?.step == 0
  expect at(200).measure(series, [at(200)], [at(each(195..=205))])?.step == 0
}

test "a neighbor that lacks one side isn't asked" {
  series = Series(difference(1, 105, 0.3, m => step_at(100, 1.0, m)))
  expect at(100).measure(series, [at(100)], []) is none
}

// What a neighbor sees in each season, at a suspect in month 200.
fn by_season(points: [Point], own: [Suspect] = []) -> List<Finding?> {
  split = seasons.split(points)
  Season.all.map(season => at(200).measure(split[Int(season)], own, [], season))
}

test "a neighbor has a say on a season if it shares six of its readings on each side" {
  (first, end, expected) = each(
    (176, 224, [true, true, true, true]),
    (177, 224, [true, true, true, false]),
    (176, 223, [true, true, false, true]),
  )
  points = difference(1, end, 0.2, _ => 0.0).filter(point => point.month >= first)
  expect by_season(points).map(finding => finding is not none) == expected
}

test "a year of those readings has to be nearer than the station's other suspects" {
  points = difference(1, 400, 0.2, _ => 0.0)
  expect by_season(points, [at(212)]).all(finding => finding is not none)
  expect by_season(points.filter(point => point.month != 210), [at(212)])
      .map(finding => finding is not none)
    == [true, true, false, true]
}

test "a neighbor can vouch for a season if a year of it is nearer than its own suspects" {
  summers = seasons.split(difference(1, 400, 0.0, m => step_at(200, 1.0, m)))[2]
  expect [211, 212].filter_map(month => at(200).measure(summers, [], [at(month)], :jja)?.step)
    == [0, 1]
}

test "each season is measured by itself, from ten years on each side" {
  points = difference(1, 400, 0.0, m => {
    seasonal_step(200, [-1.0, 0.0, 1.5, 0.0], m) + step_at(80, 0.1, m) + step_at(320, 0.1, m)
  })

  expect by_season(points).filter_map(finding => finding?.step) == [-1, 0, 1.5, 0]
}

test "a neighbor sees that two seasons differ only if that's clear of their noise" {
  points = difference(1, 400, 0.3, m => seasonal_step(200, [1.0, 1.1, 2.0, 0.0], m))
  seen = by_season(points).filter_map(finding => finding)
  expect seen.map(other => F64(compare(seen[0], other)).round()) == [0.0, 0.0, -1.0, 1.0]
    and compare(seen[0], seen[1]) == 0
  expect compare(seen[2], Finding {}) == 0
}

test "a break gets a new date only if it keeps twelve readings from the others and the ends" {
  // It's in the summers from month 101 on, and a change is known in month 92.
  summers: List<breaks.Testimony> = [Map(), Map(), Map.of_pairs([(1, 1), (2, 1)]), Map()]
  found = breaks.confirm_by_season(0, 97, summers, 2) else panic("both agree")
  var station = copy network(1, 1, 240, (_, _) => 0.0)[0]
  expect redate([at(97), at(113)], station, [found]) == [at(101), at(113)]
  expect redate([at(97), at(112)], station, [found]) is none

  station.changes.push(records.KnownChange { month: 92, description: "" })
  expect redate([at(80), at(97)], station, [found]) == [at(80), at(92)]
  expect redate([at(81), at(97)], station, [found]) is none

  synthetic.keep_months(edit station, month => month >= 81)
  expect redate([at(97)], station, [found]) is none
}
