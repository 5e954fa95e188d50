// Steps that every station takes, which have to stay in the records.
import random
import server/scenarios { CommandResult, run_command }
import ../helpers/networks { Hundredths, Middle, drawn_criteria, patchy_with_jumps }
import ../helpers/runs {
  Logged, command, command_with, expect_adjusted, expect_log, printed, saved, saved_log, seasonal,
  temperatures_csv, with_network,
}
import ../helpers/samples
import ../helpers/searches { expect_breaks, search, seasonal_search, whole }
import ../helpers/synthetic { jump, keep_months, moved, network, seasonal_step, separate, step_at }
import ../homogenize
import ../neighbors
import ../records { Station }

type SharedSize = Int where -800 <= it <= 800

// Each of 20 stations takes a step of -0.5 degrees at its own month within these years.
fn rollout(seed: Int, years: Int, extra_noise: F64) -> List<Station> {
  var rng = random.new(seed + 1000)
  starts = List.filled_by(20, _ => 60 + rng.below(12 * years))
  noise = List.filled_by(20 * 240, _ => extra_noise * rng.normal())
  network(seed, 20, 240, (at, month) => step_at(starts[at], -0.5, month) + noise[240 * at + month])
}

// The records start at different times and lack different months, and one has a faint break.
fn uneven(seed: Int, shared: [(u8, Hundredths)]) -> List<Station> {
  var stations = network(seed, 4, 120, (station, month) => {
    own = if station == 1 { step_at(60, 0.4, month) } else { 0.0 }
    own + shared.sum(((at, size)) => step_at(at % 120, F64(size) / 100.0, month))
  })

  for i, edit station in stations {
    keep_months(edit station, month => month >= 9 * i and month % 17 != i)
  }

  stations
}

test "a step that every station shares isn't a break" {
  shared = List.filled_by(6, station => jump(station, 180, 2.0))
  expect search(moved(each(0..3), 6, shared)).is_empty()
  expect_breaks(search(moved(1, 6, shared + [jump(4, 180, -1.0)])), [jump(4, 180, -1.0)])
}

test "a step that every station shares stays in the records" with scenarios {
  stations = network(1, 5, 120, (_, month) => step_at(72, 2.0, month))
  with_network(stations, () => {
    expect run_command(command) == CommandResult { stdout: "Found 0 breaks at 0 of 5 stations.\n" }
    expect saved("adjusted.csv") == temperatures_csv(stations)
    expect saved("breaks.csv").lines().size == 1
  })
}

test "a station that steps further than the rest is adjusted by the excess" with scenarios {
  stations = samples.shared_step_and_excess()
  with_network(stations, () => {
    expect run_command(command) == CommandResult { stdout: "Found 1 break at 1 of 5 stations.\n" }
    expect_log(stations, [("Brook", "1905-01", "all", 1)])
  })
}

test "a step in summer that every station shares stays in the records" with scenarios {
  var stations = samples.winters_down_summers_up()
  for edit station in stations {
    sizes = if station.id == "Brook" { [1.5, 0.0, 0.5, 0.0] } else { [0.0, 0.0, 2.0, 0.0] }
    synthetic.add_signal(edit station, month => seasonal_step(1910 * 12, sizes, month))
  }

  with_network(stations, () => {
    expect run_command(seasonal) == printed("0 breaks at 0 of 5", 0)
    expect_log(stations, [])
  })
}

test "a shared step that makes neighbors of unrelated stations still stays" with scenarios {
  size = each(0.0, 25.0)
  stations = List.filled_by(5, at => {
    Station { ..network(at, 1, 60, (_, month) => step_at(30, size, month))[0], id: "S{at}" }
  })

  with_network(stations, () => {
    result = run_command(command)
    expect result.stderr.lines().size == if size == 0.0 { 5 } else { 0 }
    expect result.stdout == "Found 0 breaks at 0 of 5 stations.\n"
    expect saved("adjusted.csv") == temperatures_csv(stations)
  })
}

test "no shared steps alter any break" (seed: u8, shared: [(u8, Hundredths); 4]) {
  expect search(uneven(seed, shared)) == search(uneven(seed, []))
}

test "no shared steps alter any break by season" (seed: u8, shared: [(u8, [Hundredths; 4]); 3]) {
  var level = uneven(seed, [])
  synthetic.add_signal(edit level[2], month => seasonal_step(70, [-1.0, 0.0, 1.0, 0.0], month))
  var stepped = copy level
  for edit station in stepped {
    synthetic.add_signal(edit station, month => {
      shared.sum(
        ((at, sizes)) => seasonal_step(at % 120, sizes.map(size => F64(size) / 100.0), month)
      )
    })
  }

  expect seasonal_search(stepped) == seasonal_search(level)
}

// A shared step makes stations look more alike, so it can change who their neighbors are. It
// mustn't change anything else.
test "whichever neighbors a shared step leads to, they find what they would without it" (
  seed: u8,
  starts: [Middle; 3],
  shared: [(u8, SharedSize); 2],
) with scenarios {
  level = patchy_with_jumps(seed, starts, _ => 0.0)
  stepped = patchy_with_jumps(seed, starts, month => {
    shared.sum(((at, size)) => step_at(at % 108, F64(size) / 100.0, month))
  })

  criteria = drawn_criteria()
  found = homogenize.find_breaks(
    level,
    separate(level),
    neighbors.choose(stepped, separate(stepped), criteria),
    2,
  )
  expected = found.flat_map(history => history).map(each => Logged {
    station: level[each.station].id,
    month: each.month,
    size: each.parts[0].size,
    steps: Map.of_pairs(each.parts[0].supporters.map((at, step) => (level[at].id, step))),
  })

  with_network(stepped, () => {
    expect run_command(command_with(criteria, 2)).exit_code == 0
    expect saved_log() == expected
    expect_adjusted(stepped, expected)
  })
}

test "a rollout stays in the records, unless it's slow enough to tell the stations apart" {
  (years, extra_noise, expected_left) =
    each((1, 0.0, 0.5), (3, 0.3, 0.5), (10, 0.0, 0.0), (10, 0.2, 0.0))
  found = search(rollout(each(0, 1), years, extra_noise))
  left = 0.5 + F64(found.sum(each => whole(each).size)) / 20.0
  expect (left - expected_left).abs() <= 0.05
}
