// Jumps that are near one another or an end of the record, and drifts.
import server/scenarios { CommandResult, run_command }
import ../helpers/networks { Position, Slot, document }
import ../helpers/runs { command, expect_either_way, expect_log, saved_log, with_network }
import ../helpers/samples { brook, month_of }
import ../helpers/searches { expect_breaks, search, whole }
import ../helpers/synthetic { degrees, jump, moved, network, with_jumps }
import ../records

type Level = Int where 18 <= it <= 40
type Large = Int where 3 <= it <= 9

test "a jump in the last months is left alone, and doesn't spoil the break before it" {
  expect_breaks(search(moved(1, 5, [jump(0, 320, 1.0), jump(0, 352, 4.0)])), [jump(0, 320, 1.0)])
}

test "a small jump in the first or last months doesn't take a large one beside it with it" {
  (large, small) = each((345, 353), (15, 7))
  [found] =
    search(moved(1, 5, [jump(0, large, 4.0), jump(0, small, 1.0)])) else panic("there's one break")
  expect found.station == 0 and found.month == large and 3.7 <= whole(found).size <= 4.3
}

test "a jump that's left alone for want of support doesn't spoil the break after it" {
  // Two of the four stations jump at about the same time, so neither has three supporters.
  fall = jump(0, 200, -0.6)
  expect_breaks(search(moved(1, 4, [jump(0, 180, 2.0), jump(1, 183, -1.0), fall])), [fall])
}

test "a jump that's soon undone doesn't spoil the break before it" {
  rise = jump(0, 130, 1.0)
  expect_breaks(search(moved(1, 6, [rise, jump(0, 150, 3.0), jump(0, 160, -3.0)])), [rise])
}

test "a sharp jump back to an old level is dated in its month" {
  jumps = [jump(1, 36, -1.5), jump(2, 108, 1.5), jump(2, 144, -1.5)]
  expect_breaks(search(moved(35, 5, jumps)), jumps)
}

// Jumps are three years apart or in the same month, where they can cost each other their support.
test "a supporter's step is the pair's jump in that month, whatever other jumps went unadjusted" (
  seed: u8,
  jumps: [(Position, Slot, Bool); 5],
  excused: Slot,
) {
  var sizes = Map<(Int, Int), F64>()
  for (at, slot, is_rise) in jumps {
    sizes[(at, 36 * slot)] = if is_rise { 1.5 } else { -1.5 }
  }

  var stations = moved(seed, 5, sizes.map(((at, month), size) => jump(at, month, size)))
  document(edit stations[4], 36 * excused)

  // Noise alone makes a small break now and then, and can move a date a little.
  for found in search(stations).filter(each => whole(each).size.abs() > 0.5) {
    month = 36 * ((found.month + 18) / 36)
    for neighbor, step in whole(found).supporters {
      expected =
        (sizes.get((found.station, month)) else 0.0) - (sizes.get((neighbor, month)) else 0.0)
      expect (F64(step) - expected).abs() <= 0.5
    }
  }
}

test "a supporter's own jump isn't in its step, even if it wasn't checked" with scenarios {
  var stations = moved(1, 5, [jump(1, 42, -1.5), jump(0, 58, 2.5)], months: 108)
  for at, edit station in stations {
    station.place = records.Place { latitude: [48.0, 50.0, 51.0, 51.0, 51.0][at], longitude: 0.0 }
  }

  with_network(stations, () => {
    expect run_command("{command} --radius 250").stderr.contains("S00 wasn't checked")
    [entry] = saved_log() else panic("the log has one break")
    expect entry.station == "S01" and -1.7 <= entry.steps["S00"] <= -1.3
  })
}

test "jumps a whole year apart are separate breaks" {
  jumps = [jump(0, 150, 1.5), jump(0, 162, 1.5), jump(0, 174, 1.5)]
  expect_breaks(search(moved(1, 6, jumps)), jumps)
}

test "two jumps within a year are one break, or none if they cancel" {
  found = search(moved(1, 5, [
    jump(0, 100, 3.0),
    jump(0, 106, -1.0),
    jump(1, 200, 3.0),
    jump(1, 206, -3.0),
  ]))
  expect found.size == 1
  expect_breaks(found, [jump(0, if found[0].month < 103 { 100 } else { 106 }, 2.0)])
}

test "two jumps six months apart are logged as one, and one in the last eight months stays"
    with scenarios {
  stations = samples.close_and_late_jumps()
  with_network(stations, () => {
    expect run_command(command) == CommandResult { stdout: "Found 1 break at 1 of 6 stations.\n" }
    expect_log(stations, [("Brook", "1904-01", "all", 3)])
  })
}

test "a chain of jumps, each within a year of the last, is one break" {
  (gap, count, seeds) = each((10, 3, 3), (11, 3, 3), (4, 3, 3), (8, 4, 2))
  jumps = List.filled_by(count, i => jump(0, 150 + gap * i, 1.5))
  [found] = search(moved(each(0..seeds), 6, jumps)) else panic("they make one break")
  expect found.station == 0 and 150 <= found.month <= 150 + gap * (count - 1)
  expect (F64(whole(found).size) - 1.5 * F64(count)).abs() <= 0.15
}

test "when the middle of a chain passes for a drift, the breaks at its ends share all of it" {
  (gap, seed) = each((4, 0), (4, 2))
  jumps = List.filled_by(4, i => jump(0, 150 + gap * i, 1.5))
  expect_breaks(search(moved(seed, 6, jumps)), [jump(0, 150, 3.0), jump(0, 150 + 3 * gap, 3.0)])
}

test "a chain of four jumps is one break if its middle is clear of the noise" {
  (gap, seed) = each((4, 1), (8, 2))
  jumps = List.filled_by(4, i => jump(0, 150 + gap * i, 1.5))
  expect_breaks(search(moved(seed, 6, jumps)), [jump(0, 150 + 3 * gap, 6.0)])
}

test "a steady drift stays, but one that starts and stops is taken for a break at each end" {
  (start, months, expected) = each((0, 1200, 0), (500, 120, 2))
  found = search(network(1, 6, 1200, (at, month) => {
    if at == 0 { 2.0 * F64((month - start).clamp(0, months)) / F64(months) } else { 0.0 }
  }))

  expect found.size == expected and found.all(each => each.station == 0 and whole(each).size >= 0.8)
}

test "in ten years, a jump is found beside a larger one" with scenarios {
  (first, second) = each((2.0, -0.5), (4.0, -1.0))
  stations = with_jumps(samples.two_jumps_in_ten_years(), [
    jump(brook, month_of("1903-01"), first - 2.0),
    jump(brook, month_of("1905-01"), second + 0.5),
  ])
  expect_either_way(stations, [
    ("Brook", "1903-01", "all", degrees(first)),
    ("Brook", "1905-01", "all", degrees(second)),
  ])
}

test "however short the record, a clear jump is found beside a larger one" (
  seed: u8,
  levels: [Level; 3],
  large: Large,
  rises: [Bool; 2],
  is_large_first: Bool,
  at: Position,
) {
  sizes = if is_large_first { [F64(large), 1.5] } else { [1.5, F64(large)] }
  jumps = List.filled_by(2, i => {
    jump(
      if sizes[i] == 1.5 { 0 } else { at / 3 },
      levels[0] + i * levels[1],
      if rises[i] { sizes[i] } else { -sizes[i] },
    )
  })

  stations = moved(seed, 5, jumps, months: levels[0] + levels[1] + levels[2])

  // Noise alone makes a small break now and then, and can move a date a little.
  found = search(stations).filter(each => whole(each).size.abs() > 0.5)
  expect found.size == 2
  for expected in jumps {
    expect found.any(each => {
      each.station == expected.station
        and (each.month - expected.month).abs() <= 4
        and (F64(whole(each).size) - expected.size()).abs() <= 0.4
    })
  }
}

test "a faint step in some pairs doesn't pull a large jump off its date" {
  jumps = [jump(0, 25, -1.5), jump(0, 43, 3.0)]
  stations = moved(1, 5, jumps, months: 69)
  expect search(stations).map(found => Int(found.month)) == [25, 43]
}
