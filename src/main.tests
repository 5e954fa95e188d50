// These tests run the real main on a simulated machine.
import csv
import sim
import server/scenarios { CommandResult, read_file, run_command, write_file }
import ./helpers/messy
import ./helpers/networks { Middle, drawn_criteria, one_jump, patchy_with_jumps }
import ./helpers/plain
import ./helpers/runs {
  Logged, command, command_with, expect_adjusted, expect_log, log_header, one_station, printed,
  saved, saved_log, saved_supporters, seasonal, temperatures_csv, with_network,
}
import ./helpers/samples
import ./helpers/synthetic {
  jump, keep_months, moved, network, seasonal_jump, seasonal_step, separate, steady, step_at,
}
import ./records { Station }

// Runs `scene` on a machine that has these two files. Only this module can name main.
pub fn with_files(stations: Str, temperatures: Str, scene: fn()) {
  files = [("stations.csv", stations.bytes), ("temperatures.csv", temperatures.bytes)]
  scenarios.run(main, autostart: false, files: files, scene)
}

test "the station that jumped has its past adjusted by the size in the log" with scenarios {
  with_network(one_jump(), () => {
    expect run_command(command) == CommandResult { stdout: "Found 1 break at 1 of 5 stations.\n" }
    expect saved("breaks.csv").starts_with(log_header)
    expect_log(one_jump(), [("S02", "0006-01", "all", 2)])
    expect saved_supporters() == ["S00;S01;S03;S04"]
  })
}

test "the log explains every cell of a messy file" (seed: u8, starts: [Middle; 3]) with scenarios {
  // The second jump at S00 undoes its first, so its earliest readings may need no adjustment.
  jumps = [
    jump(0, starts[0], 2.0),
    jump(0, starts[0] + 20, -2.0),
    jump(3, starts[1], -1.5),
    jump(5, starts[2] + 20, 3.0),
  ]
  var stations = moved(seed, 7, jumps, months: 80)
  for i, edit station in stations { keep_months(edit station, month => (month + seed) % 13 != i) }
  file = messy.File(seed, stations, 80)
  with_network(stations, () => {
    expect run_command("{command}-tidy").exit_code == 0
    write_file("temperatures.csv", file.text())
    expect run_command(command).exit_code == 0
    expect saved("breaks.csv") == read_file("out-tidy/breaks.csv")
    log = saved_log()
    expect Set.of(log.map(entry => entry.station)).size >= 2

    written = csv.rows(saved("adjusted.csv"), ',')
    expect written.size == file.rows.size + 1 and written[0] == file.header
    for i, row in file.rows {
      later = log.filter(entry => entry.station == row.station and entry.month > row.month)
      correction = later.sum(entry => entry.size)
      var expected = copy row.cells
      if row.reading is some(reading) and correction != 0 {
        expected[file.temperature_column] = (reading + correction).text()
      }

      expect written[i + 1] == expected
    }
  })
}

test "a station that's too far away or too unlike is no supporter" with scenarios {
  var stations = network(1, 7, 120, (at, month) => {
    if at == 0 { step_at(60, 3.0, month) } else if at == 6 { 1.5 * F64(month % 5) } else { 0.0 }
  })

  stations[5].place.latitude = 53.0
  (options, supporters) = each(
    ("--radius 400 --min-correlation 0.3", ["S01", "S02", "S03", "S04", "S05", "S06"][..]),
    ("--radius 200 --min-correlation 0.3", ["S01", "S02", "S03", "S04", "S06"][..]),
    ("--radius 400 --min-correlation 0.8", ["S01", "S02", "S03", "S04", "S05"][..]),
    ("--radius 200 --min-correlation 0.8", ["S01", "S02", "S03", "S04"][..]),
  )
  with_network(stations, () => {
    expect run_command("{command} {options}").exit_code == 0
    expect saved_supporters() == [supporters.join(";")]
  })
}

// A suspect within twelve readings of an end isn't logged, but measurements stop at it. So this
// also tries stopping at each of those readings. `month` is no bound, and stands for not stopping.
fn is_size_seen(own: Station, other: Station, month: Int, bounds: [Int], size: F64) -> Bool {
  readings = [own.record.readings[..], other.record.readings[..]]
  starts = readings.flat_map(all => all.first_items(12).map(each => Int(each.month)))
  ends = readings.flat_map(all => all.last_items(12).map(each => Int(each.month)))
  ([month] + starts).any(start => {
    ([month] + ends).any(end => {
      (plain.step(own, other, month, bounds + [start, end]) - size).abs() <= 0.1 + 0.25 * size.abs()
    })
  })
}

test "each supporter is near and alike, and its step is in the two stations' readings" (
  seed: u8,
  starts: [Middle; 3],
) with scenarios {
  stations = patchy_with_jumps(seed, starts, _ => 0.0)
  by_id = Map.of(stations, station => (station.id, station))
  jump_months = Map.of([0, 1, 2], at => (stations[at].id, starts[at] + 24))
  criteria = drawn_criteria()
  min_support = 2 + Sim.below(2)
  with_network(stations, () => {
    expect run_command(command_with(criteria, min_support)).exit_code == 0
    log = saved_log()
    for entry in log {
      expect entry.steps.size >= min_support and not entry.steps.has(entry.station)
      own = by_id[entry.station]
      for id, step in entry.steps {
        expect plain.may_be_neighbors(own, by_id[id], criteria.radius, criteria.min_correlation)
        theirs = log.filter(other => other.station == own.id or other.station == id)
        logged = theirs.map(other => Int(other.month))

        // A measurement also stops at a true jump that isn't logged, if the pair shows it clearly.
        // A noisy pair can date that jump some months out.
        jumps = [own.id, id].filter_map(each => jump_months.get(each))
        stops = jumps.flat_map(month => List.filled_by(13, i => month - 6 + i))
        choices = [logged, logged + jumps] + stops.map(stop => logged + [stop])
        expect choices.any(bounds => {
          plain.step(own, by_id[id], entry.month, bounds) * F64(entry.size) > 0.0
            and is_size_seen(own, by_id[id], entry.month, bounds, F64(step))
        })
      }
    }
  })
}

test "a mistake in the known changes is refused, and nothing is saved" with scenarios {
  with_network(one_jump(), () => {
    write_file("changes.csv", "station,month\nS02,0006-01\nS02,June\n")
    expect run_command("{command} --changes changes.csv") == CommandResult {
      exit_code: 1,
      stderr: "homogenize: changes.csv, line 3: expected a month such as 1950-01, but found \"June\"\n",
    }

    expect read_file("out/breaks.csv") is none
  })
}

test "a step that every station shares stays in the records" with scenarios {
  stations = network(1, 5, 120, (_, month) => step_at(72, 2.0, month))
  with_network(stations, () => {
    expect run_command(command) == CommandResult { stdout: "Found 0 breaks at 0 of 5 stations.\n" }
    expect saved("adjusted.csv") == temperatures_csv(stations)
    expect saved("breaks.csv").lines().size == 1
  })
}

type SharedSize = Int where -800 <= it <= 800

// A shared step makes stations look more alike, so it can change who their neighbors are. It
// mustn't change anything else.
test "whichever neighbors a shared step leads to, they find what they would without it" (
  seed: u8,
  starts: [Middle; 3],
  shared: [(u8, SharedSize); 2],
) with scenarios {
  level = patchy_with_jumps(seed, starts, _ => 0.0)
  stepped = patchy_with_jumps(seed, starts, month => {
    shared.sum(((at, size)) => step_at(at % 108, F64(size) / 100.0, month))
  })

  criteria = drawn_criteria()
  found = homogenize.find_breaks(
    level,
    separate(level),
    neighbors.choose(stepped, separate(stepped), criteria),
    2,
  )
  expected = found.flat_map(history => history).map(each => Logged {
    station: level[each.station].id,
    month: each.month,
    size: each.parts[0].size,
    steps: Map.of_pairs(each.parts[0].supporters.map((at, step) => (level[at].id, step))),
  })

  with_network(stepped, () => {
    expect run_command(command_with(criteria, 2)).exit_code == 0
    expect saved_log() == expected
    expect_adjusted(stepped, expected)
  })
}

test "a shared step that makes neighbors of unrelated stations still stays" with scenarios {
  size = each(0.0, 25.0)
  stations = List.filled_by(5, at => {
    Station { ..network(at, 1, 60, (_, month) => step_at(30, size, month))[0], id: "S{at}" }
  })

  with_network(stations, () => {
    result = run_command(command)
    expect result.stderr.lines().size == if size == 0.0 { 5 } else { 0 }
    expect result.stdout == "Found 0 breaks at 0 of 5 stations.\n"
    expect saved("adjusted.csv") == temperatures_csv(stations)
  })
}

test "a station with too few neighbors is named, and left alone" with scenarios {
  (option, shortfall) = each(
    ("--min-support 5", "4 neighbors and needs 5"),
    ("--radius 1", "0 neighbors and needs 3"),
    ("--min-correlation 1", "0 neighbors and needs 3"),
  )
  with_network(one_jump(), () => {
    result = run_command("{command} {option}")
    expect result.exit_code == 0
    expect result.stderr.lines()[2] == "homogenize: S02 wasn't checked: it has {shortfall}"
    expect saved("adjusted.csv") == temperatures_csv(one_jump())
  })
}

fn first_jumps(count: Size) -> List<Station> { moved(1, count, [jump(0, 24, 6.0)], months: 48) }

// How many neighbors support the log's one break, or none if it has no break.
fn only_support() -> Int? {
  lines = saved("breaks.csv").lines()
  expect lines.size <= 2
  line = try lines.get(1)
  line.split(',').list()[4].split(';').count()
}

test "a break needs just as many supporters as --min-support says" with scenarios {
  (option, needed) = each(("--min-support 2", 2), ("", 3), ("--min-support 4", 4))
  others = each(1..=4)
  with_network(first_jumps(others + 1), () => {
    result = run_command("{command} {option}")
    expect result.exit_code == 0 and result.stderr.is_empty() == (others >= needed)
    expect only_support() == if others >= needed { others } else { none }
  })
}

test "unless told otherwise, neighbors are within 500 km and have a correlation of 0.5"
    with scenarios {
  (latitude, wobble, is_neighbor) =
    each((54.49, 0.0, true), (54.5, 0.0, false), (50.0, 1.4, true), (50.0, 1.7, false))
  var stations =
    network(1, 3, 120, (at, month) => if at == 2 { wobble * F64(month % 5) } else { 0.0 })
  for i, edit station in stations {
    station.place = records.Place { latitude: if i == 2 { latitude } else { 50.0 }, longitude: 0.0 }
  }

  expect plain.may_be_neighbors(stations[0], stations[2], 500.0, 0.5) == is_neighbor
  with_network(stations, () => {
    expect run_command("{command} --min-support 2").stderr.is_empty() == is_neighbor
  })
}

test "a station is compared with as many neighbors as --neighbors says" with scenarios {
  (option, wanted) =
    each(("--neighbors 3", 3), ("--neighbors 5", 5), ("", 20), ("--neighbors 21", 21))

  // The jump makes station 0 everyone's last choice, so it has only the neighbors that it chose.
  with_network(first_jumps(23), () => {
    expect run_command("{command} {option}").exit_code == 0
    expect only_support() == wanted
  })
}

test "the order of the rows doesn't change the log" with scenarios {
  with_network(one_jump(), () => {
    expect run_command(command).exit_code == 0
    for name in ["stations.csv", "temperatures.csv"] {
      text = read_file(name) else panic("the test wrote it")
      lines = text.lines()
      write_file(name, "{lines[0]}\n{lines[1..].reversed().join("\n")}")
    }

    expect run_command("{command}2").exit_code == 0
    expect read_file("out2/breaks.csv") == saved("breaks.csv")
  })
}

test "a mistake in a file is reported with its place" with scenarios {
  with_files(one_station, "station,month,temperature\nB,1950-01,1\n", () => {
    expect run_command(command) == CommandResult {
      exit_code: 1,
      stderr: "homogenize: temperatures.csv, line 2: station \"B\" isn't in the list of stations\n",
    }

    write_file("stations.csv", "station,latitude\n")
    expect run_command(command) == CommandResult {
      exit_code: 1,
      stderr: "homogenize: stations.csv, line 1: there's no column named longitude\n",
    }
  })
}

test "a missing file or a wrong option is reported" with scenarios {
  with_files(one_station, "", () => {
    expect run_command(command.replace("temperatures.csv", "x"))
      == CommandResult { exit_code: 2, stderr: "homogenize: x: no such file or folder\n" }
    expect run_command("").exit_code == 2
    for wrong in ["--min-support 1", "--neighbors 2", "--radius -1", "--min-correlation 2"] {
      expect run_command("{command} {wrong}").exit_code == 2
    }

    expect run_command("--help").stdout.contains("--stations FILE")
  })
}

test "a jump with only fifteen readings after it has one size" with scenarios {
  stations = samples.late_uneven_jump()
  with_network(stations, () => {
    expect run_command(seasonal) == printed("1 break at 1 of 5", 0)
    expect_log(stations, [("Brook", "1918-10", "all", 2)])
  })
}

test "a break is counted once, however many lines it has" with scenarios {
  stations = moved(1, 5, [seasonal_jump(2, 60, [1.0, 1.0, 2.0, 1.0])], months: 120)
  with_network(stations, () => {
    expect run_command(seasonal) == printed("1 break at 1 of 5", 1)
    expect saved_log().map(entry => entry.season) == ["DJF", "MAM", "JJA", "SON"]
    expect_adjusted(stations, saved_log())
  })
}

test "a jump that cancels over the year is found only with --seasonal" with scenarios {
  stations = samples.winters_down_summers_up()
  with_network(stations, () => {
    expect run_command("{command}-plain")
      == CommandResult { stdout: "Found 0 breaks at 0 of 5 stations.\n" }
    expect run_command(seasonal) == printed("1 break at 1 of 5", 1)
    expect_log(stations, [("Brook", "1910-01", "DJF", -1.5), ("Brook", "1910-01", "JJA", 1.6)])
  })
}

test "a large jump by season doesn't leave a tropical station unchecked" with scenarios {
  stations = samples.tropical_seasonal_jump()
  with_network(stations, () => {
    expect run_command(seasonal) == printed("1 break at 1 of 6", 1)
    expect_log(stations, [("Brook", "1915-06", "DJF", -2), ("Brook", "1915-06", "JJA", 2)])
  })
}

type SeasonSize = Int where -4 <= it <= 4
type Years = Int where 15 <= it <= 25

test "whatever its seasons do, a station is checked just if its weather follows the others'" (
  seed: u8,
  years: Years,
  jumps: [([SeasonSize; 4], u8); 2],
  follows: Bool,
) with scenarios {
  months = 12 * years
  var stations = network(seed, 4, months, (_, _) => 0.0)
  if not follows {
    stations[0].record = network(seed + 1000, 1, months, (_, _) => 0.0)[0].record
  }

  stations = steady(stations)
  for (sizes, when) in jumps {
    synthetic.add_signal(
      edit stations[0],
      month => seasonal_step(months * Int(when) / 256, sizes.map(size => F64(size)), month),
    )
  }

  with_network(stations, () => {
    outcome = run_command(seasonal)
    expect outcome.exit_code == 0 and outcome.stderr.is_empty() == follows
    expect follows or outcome.stderr.starts_with("homogenize: S00 wasn't checked: it has 0 ")
  })
}

test "a station with weather of its own goes unchecked with --seasonal too" with scenarios {
  with_network(samples.unlike_and_mistyped(), () => {
    stderr = "homogenize: Brook wasn't checked: it has 0 neighbors and needs 3\n"
    expect run_command(seasonal) == CommandResult { ..printed("0 breaks at 0 of 5", 0), stderr }
  })
}

test "a step in summer that every station shares stays in the records" with scenarios {
  var stations = samples.winters_down_summers_up()
  for edit station in stations {
    sizes = if station.id == "Brook" { [1.5, 0.0, 0.5, 0.0] } else { [0.0, 0.0, 2.0, 0.0] }
    synthetic.add_signal(edit station, month => seasonal_step(1910 * 12, sizes, month))
  }

  with_network(stations, () => {
    expect run_command(seasonal) == printed("0 breaks at 0 of 5", 0)
    expect_log(stations, [])
  })
}

test "a wild reading, one odd summer and noisy winters aren't breaks" with scenarios {
  stations = samples.odd_but_sound()
  with_network(stations, () => {
    expect run_command(seasonal) == printed("0 breaks at 0 of 5", 0)
    expect_log(stations, [])
  })
}

test "the help describes --replace" with scenarios {
  with_files("", "", () => {
    expect run_command("--help").stdout.contains("replace earlier results in --out")
  })
}
