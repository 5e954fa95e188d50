// Bad readings, which mustn't hide a jump or make one.
import sim
import server/scenarios { CommandResult, run_command }
import ../helpers/networks { Early, Hundredths, Position, Sign }
import ../helpers/runs {
  command, expect_adjusted, expect_log, saved_log, saved_supporters, with_network,
}
import ../helpers/samples
import ../helpers/searches { outline, search, seasonal_search }
import ../helpers/synthetic { jump, mistype, moved, seasonal_jump, seasonal_step, steady }

type Typo = Int where -30 <= it <= 30

test "a slip in one month isn't a break" {
  expect search(moved(1, 5, [jump(0, 100, 15.0), jump(0, 101, -15.0)])).is_empty()
}

test "two slips in a row don't hide a jump in a short record" {
  var stations = moved(1, 4, [jump(0, 20, 2.0)], months: 40)
  for i, error in each([-25, 25], [-25, -8]) { mistype(edit stations[2], 5 + i, error) }
  expect search(stations).map(found => (Int(found.station), Int(found.month))) == [(0, 20)]
}

test "a neighbor's slip as large as a jump, two months after it, doesn't hide it" {
  var stations = moved(106, 4, [jump(0, 28, 3.0)], months: 131)
  mistype(edit stations[1], 30, 3)
  expect search(stations).map(found => (Int(found.station), Int(found.month))) == [(0, 28)]
}

test "a mistyped reading doesn't hide its station's jump, and is adjusted too" with scenarios {
  stations = samples.misplaced_point()
  with_network(stations, () => {
    expect run_command(command) == CommandResult { stdout: "Found 1 break at 1 of 5 stations.\n" }
    expect_log(stations, [("Brook", "1907-07", "all", 1.5)])
    expect saved_supporters() == ["Ashby;Colne;Denby;Eaton"]
  })
}

test "two zeros in a row don't cost a station its place as a neighbor" with scenarios {
  stations = samples.two_zeros()
  with_network(stations, () => {
    expect run_command(command) == CommandResult { stdout: "Found 1 break at 1 of 4 stations.\n" }
    expect_log(stations, [("Brook", "1907-07", "all", 1.5)])
    expect saved_supporters() == ["Ashby;Colne;Denby"]
  })
}

test "a mistyped station that doesn't follow the others has no neighbors" with scenarios {
  with_network(samples.unlike_and_mistyped(), () => {
    expect run_command(command) == CommandResult {
      stdout: "Found 0 breaks at 0 of 5 stations.\n",
      stderr: "homogenize: Brook wasn't checked: it has 0 neighbors and needs 3\n",
    }
  })
}

// A long run, with --for, can fail this at a limit that README.md gives: in a record of five years
// or less, a small slip can tip a close case. Don't loosen it.
test "no slip in one reading hides a clear jump" (seed: u8, is_steady: Bool, error: Typo)
    with scenarios {
  // With four stations, the jump needs every one of them.
  months = 48 + Sim.below(100)
  start = 16 + Sim.below(months - 32)
  var stations = moved(seed, 4, [jump(0, start, 3.0)], months)
  if is_steady { stations = steady(stations) }
  mistype(edit stations[Sim.below(4)], Sim.below(months), error)

  size = if is_steady { 0.75 } else { 3.0 }
  with_network(stations, () => {
    expect run_command(command).stderr.is_empty()

    // Noise alone makes a small break now and then, and a slip beside the jump can move its date.
    [found] = saved_log().filter(entry => F64(entry.size).abs() > size / 2.0)
      else panic("the log has one large break")
    expect found.station == "S00" and (found.month - start).abs() <= 2
    expect (F64(found.size) - size).abs() <= size / 4.0
    expect_adjusted(stations, saved_log())
  })
}

test "a small slip a few months before a jump by season doesn't hide it" {
  var stations = moved(0, 5, [seasonal_jump(0, 129, [-3.0, 3.0, 0.0, 3.0])])
  mistype(edit stations[0], 124, 2)
  expect outline(seasonal_search(stations)) == ["0 in 129: djf -3, mam 3, son 3"]
}

test "a small slip in the second year of a jump by season doesn't split it" {
  var stations = moved(24, 5, [seasonal_jump(4, 105, [0.0, -3.0, 0.0, 0.0])])
  mistype(edit stations[4], 124, 2)
  expect outline(seasonal_search(stations)) == ["4 in 110: mam -3"]
}

test "whichever seasons jump, just that station's move, and a slip doesn't hide it" (
  seed: u8,
  at: Position,
  start: Early,
  signs: [Sign; 4],
  slip: (Position, Early, Hundredths),
) {
  sizes = [3.0 * F64(signs[0]), 3.0 * F64(signs[1]), 3.0 * F64(signs[2]), 3.0 * F64(signs[3])]
  var stations = moved(seed, 5, [seasonal_jump(at, 105 + start, sizes)])
  mistype(edit stations[slip.0], 105 + slip.1, slip.2 / 10)
  found = seasonal_search(stations)

  // Noise alone makes a small break now and then, and a slip beside the jump can move its date by
  // two readings, as it can without seasons.
  for station in 0..5 {
    var wrong = 0
    for month in 0..360 {
      size = if station == at and month < 105 + start {
        seasonal_step(0, sizes, month)
      } else {
        0.0
      }

      later = found.filter(each => each.station == station and each.month > month)
      wrong += Int((F64(later.sum(each => each.size_for(month))) - size).abs() > 0.75)
    }

    expect wrong <= 2 * Int(station == at and slip.0 == at and (slip.1 - start).abs() <= 12)
  }
}
