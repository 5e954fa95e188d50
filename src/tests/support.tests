// Which station is blamed for a jump, and which neighbors have to agree.
import sim
import server/scenarios { CommandResult, run_command }
import ../helpers/networks {
  Early, Hundredths, Middle, Position, document, drawn_criteria, one_jump, patchy_with_jumps,
}
import ../helpers/plain
import ../helpers/runs {
  command, command_with, expect_log, saved, saved_log, saved_supporters, temperatures_csv,
  with_network,
}
import ../helpers/samples
import ../helpers/searches { expect_breaks, search, whole }
import ../helpers/synthetic { jump, keep_months, moved, network, step_at }
import ../records { Station }

// A suspect within twelve readings of an end isn't logged, but measurements stop at it. So this
// also tries stopping at each of those readings. `month` is no bound, and stands for not stopping.
fn is_size_seen(own: Station, other: Station, month: Int, bounds: [Int], size: F64) -> Bool {
  readings = [own.record.readings[..], other.record.readings[..]]
  starts = readings.flat_map(all => all.first_items(12).map(each => Int(each.month)))
  ends = readings.flat_map(all => all.last_items(12).map(each => Int(each.month)))
  ([month] + starts).any(start => {
    ([month] + ends).any(end => {
      (plain.step(own, other, month, bounds + [start, end]) - size).abs() <= 0.1 + 0.25 * size.abs()
    })
  })
}

fn first_jumps(count: Size) -> List<Station> { moved(1, count, [jump(0, 24, 6.0)], months: 48) }

// How many neighbors support the log's one break, or none if it has no break.
fn only_support() -> Int? {
  lines = saved("breaks.csv").lines()
  expect lines.size <= 2
  line = try lines.get(1)
  line.split(',').list()[4].split(';').count()
}

test "a jump is blamed on its own station, and on no other" {
  jumps = [jump(each(0, 2, 4), 200, each(-1.0, 1.5))]
  found = search(moved(each(0..3), 5, jumps))
  expect_breaks(found, jumps)
  expect whole(found[0]).supporters.size == 4
}

test "wherever a jump is, its station takes all of it and no neighbor takes any" (
  seed: u8,
  at: Position,
  start: Early,
  excess: Hundredths,
) {
  month = 105 + start
  size = F64(excess + if excess < 0 { -200 } else { 200 }) / 100.0
  stations = moved(seed, 5 + seed % 3, [jump(at, month, size)])
  found = search(stations)

  // Noise alone makes a small break now and then, so this adds up those near the jump.
  for station in 0..stations.size {
    near = found.filter(each => each.station == station and (each.month - month).abs() < 12)
    expect (F64(near.sum(each => whole(each).size)) - if station == at { size } else { 0.0 }).abs()
      <= 0.3
  }
}

test "several stations have several breaks, some at the same time" {
  jumps = [
    jump(0, 60, 1.0),
    jump(0, 150, -2.0),
    jump(0, 250, -1.0),
    jump(3, 150, 1.2),
    jump(5, 170, -1.0),
  ]
  expect_breaks(search(moved(each(0..3), 8, jumps)), jumps)
}

test "two stations that move together don't drag the others along" {
  jumps = [jump(1, 100, 1.0), jump(2, 100, 1.0)]
  expect_breaks(search(moved(1, 6, jumps)), jumps)
}

test "when half of the stations move together, none is adjusted" {
  expect search(moved(1, 6, [jump(0, 100, 1.0), jump(1, 100, 1.0), jump(2, 100, 1.0)])).is_empty()
}

test "a step that half of the stations take stays in the records" with scenarios {
  stations = samples.half_rise_together()
  with_network(stations, () => {
    expect run_command(command) == CommandResult { stdout: "Found 0 breaks at 0 of 6 stations.\n" }
    expect_log(stations, [])
  })
}

test "a jump that too few neighbors can see is left alone" {
  jumps = [jump(0, 100, 3.0)]
  expect search(moved(1, each(1..=3), jumps)).is_empty()
  expect_breaks(search(moved(1, 3, jumps), min_support: 2), jumps)

  var stations = moved(1, 6, jumps)
  for newer in 3..6 { keep_months(edit stations[newer], month => month >= 110) }
  expect search(stations).is_empty()
}

test "a neighbor that lacks one side of a break doesn't count in the majority" {
  var stations = moved(1, 6, [jump(0, 180, 2.0)])
  (first, is_asked) = each((174, true), (175, false))
  document(edit stations[4], 180)
  document(edit stations[5], 180)
  keep_months(edit stations[5], month => month >= first)
  expect search(stations).map(found => whole(found).supporters.keys())
    == if is_asked { [] } else { [[1, 2, 3]] }
}

test "a break needs just as many supporters as --min-support says" with scenarios {
  (option, needed) = each(("--min-support 2", 2), ("", 3), ("--min-support 4", 4))
  others = each(1..=4)
  with_network(first_jumps(others + 1), () => {
    result = run_command("{command} {option}")
    expect result.exit_code == 0 and result.stderr.is_empty() == (others >= needed)
    expect only_support() == if others >= needed { others } else { none }
  })
}

test "a station with too few neighbors is named, and left alone" with scenarios {
  (option, shortfall) = each(
    ("--min-support 5", "4 neighbors and needs 5"),
    ("--radius 1", "0 neighbors and needs 3"),
    ("--min-correlation 1", "0 neighbors and needs 3"),
  )
  with_network(one_jump(), () => {
    result = run_command("{command} {option}")
    expect result.exit_code == 0
    expect result.stderr.lines()[2] == "homogenize: S02 wasn't checked: it has {shortfall}"
    expect saved("adjusted.csv") == temperatures_csv(one_jump())
  })
}

test "a station beyond the radius goes unchecked, and the rest do without it" with scenarios {
  stations = samples.one_far_away()
  with_network(stations, () => {
    expect run_command("{command} --radius 200") == CommandResult {
      stdout: "Found 1 break at 1 of 5 stations.\n",
      stderr: "homogenize: Eaton wasn't checked: it has 0 neighbors and needs 3\n",
    }

    expect_log(stations, [("Brook", "1905-01", "all", 1.5)])
    expect saved_supporters() == ["Ashby;Colne;Denby"]
  })
}

test "a station that's too far away or too unlike is no supporter" with scenarios {
  var stations = network(1, 7, 120, (at, month) => {
    if at == 0 { step_at(60, 3.0, month) } else if at == 6 { 1.5 * F64(month % 5) } else { 0.0 }
  })

  stations[5].place.latitude = 53.0
  (options, supporters) = each(
    ("--radius 400 --min-correlation 0.3", ["S01", "S02", "S03", "S04", "S05", "S06"][..]),
    ("--radius 200 --min-correlation 0.3", ["S01", "S02", "S03", "S04", "S06"][..]),
    ("--radius 400 --min-correlation 0.8", ["S01", "S02", "S03", "S04", "S05"][..]),
    ("--radius 200 --min-correlation 0.8", ["S01", "S02", "S03", "S04"][..]),
  )
  with_network(stations, () => {
    expect run_command("{command} {options}").exit_code == 0
    expect saved_supporters() == [supporters.join(";")]
  })
}

test "unless told otherwise, neighbors are within 500 km and have a correlation of 0.5"
    with scenarios {
  (latitude, wobble, is_neighbor) =
    each((54.49, 0.0, true), (54.5, 0.0, false), (50.0, 1.4, true), (50.0, 1.7, false))
  var stations =
    network(1, 3, 120, (at, month) => if at == 2 { wobble * F64(month % 5) } else { 0.0 })
  for i, edit station in stations {
    station.place = records.Place { latitude: if i == 2 { latitude } else { 50.0 }, longitude: 0.0 }
  }

  expect plain.may_be_neighbors(stations[0], stations[2], 500.0, 0.5) == is_neighbor
  with_network(stations, () => {
    expect run_command("{command} --min-support 2").stderr.is_empty() == is_neighbor
  })
}

test "a station is compared with as many neighbors as --neighbors says" with scenarios {
  (option, wanted) =
    each(("--neighbors 3", 3), ("--neighbors 5", 5), ("", 20), ("--neighbors 21", 21))

  // The jump makes station 0 everyone's last choice, so it has only the neighbors that it chose.
  with_network(first_jumps(23), () => {
    expect run_command("{command} {option}").exit_code == 0
    expect only_support() == wanted
  })
}

test "each supporter is near and alike, and its step is in the two stations' readings" (
  seed: u8,
  starts: [Middle; 3],
) with scenarios {
  stations = patchy_with_jumps(seed, starts, _ => 0.0)
  by_id = Map.of(stations, station => (station.id, station))
  jump_months = Map.of([0, 1, 2], at => (stations[at].id, starts[at] + 24))
  criteria = drawn_criteria()
  min_support = 2 + Sim.below(2)
  with_network(stations, () => {
    expect run_command(command_with(criteria, min_support)).exit_code == 0
    log = saved_log()
    for entry in log {
      expect entry.steps.size >= min_support and not entry.steps.has(entry.station)
      own = by_id[entry.station]
      for id, step in entry.steps {
        expect plain.may_be_neighbors(own, by_id[id], criteria.radius, criteria.min_correlation)
        theirs = log.filter(other => other.station == own.id or other.station == id)
        logged = theirs.map(other => Int(other.month))

        // A measurement also stops at a true jump that isn't logged, if the pair shows it clearly.
        // A noisy pair can date that jump some months out.
        jumps = [own.id, id].filter_map(each => jump_months.get(each))
        stops = jumps.flat_map(month => List.filled_by(13, i => month - 6 + i))
        choices = [logged, logged + jumps] + stops.map(stop => logged + [stop])
        expect choices.any(bounds => {
          plain.step(own, by_id[id], entry.month, bounds) * F64(entry.size) > 0.0
            and is_size_seen(own, by_id[id], entry.month, bounds, F64(step))
        })
      }
    }
  })
}
