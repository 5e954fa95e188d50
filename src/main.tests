// These tests run the real main on a simulated machine.
import csv
import sim
import server/scenarios { CommandResult, read_file, run_command, write_file }
import ./helpers/messy
import ./helpers/networks { Middle, drawn_criteria, one_jump, patchy_with_jumps }
import ./helpers/plain
import ./helpers/runs {
  command, command_with, expect_log, log_header, one_station, saved, saved_log, saved_supporters,
  temperatures_csv, with_network,
}
import ./helpers/synthetic { jump, keep_months, moved, network, step_at }
import ./records { Station }

// Runs `scene` on a machine that has these two files. Only this module can name main.
pub fn with_files(stations: Str, temperatures: Str, scene: fn()) {
  files = [("stations.csv", stations.bytes), ("temperatures.csv", temperatures.bytes)]
  scenarios.run(main, autostart: false, files: files, scene)
}

test "the station that jumped has its past adjusted by the size in the log" with scenarios {
  with_network(one_jump(), () => {
    expect run_command(command) == CommandResult { stdout: "Found 1 break at 1 of 5 stations.\n" }
    expect saved("breaks.csv").starts_with(log_header)
    expect_log(one_jump(), [("S02", "0006-01", "all", 2)])
    expect saved_supporters() == ["S00;S01;S03;S04"]
  })
}

test "the log explains every cell of a messy file" (seed: u8, starts: [Middle; 3]) with scenarios {
  // The second jump at S00 undoes its first, so its earliest readings may need no adjustment.
  jumps = [
    jump(0, starts[0], 2.0),
    jump(0, starts[0] + 20, -2.0),
    jump(3, starts[1], -1.5),
    jump(5, starts[2] + 20, 3.0),
  ]
  var stations = moved(seed, 7, jumps, months: 80)
  for i, edit station in stations { keep_months(edit station, month => (month + seed) % 13 != i) }
  file = messy.File(seed, stations, 80)
  with_network(stations, () => {
    expect run_command("{command}-tidy").exit_code == 0
    write_file("temperatures.csv", file.text())
    expect run_command(command).exit_code == 0
    expect saved("breaks.csv") == read_file("out-tidy/breaks.csv")
    log = saved_log()
    expect Set.of(log.map(entry => entry.station)).size >= 2

    written = csv.rows(saved("adjusted.csv"), ',')
    expect written.size == file.rows.size + 1 and written[0] == file.header
    for i, row in file.rows {
      later = log.filter(entry => entry.station == row.station and entry.month > row.month)
      correction = later.sum(entry => entry.size)
      var expected = copy row.cells
      if row.reading is some(reading) and correction != 0 {
        expected[file.temperature_column] = (reading + correction).text()
      }

      expect written[i + 1] == expected
    }
  })
}

test "a station that's too far away or too unlike is no supporter" with scenarios {
  var stations = network(1, 7, 120, (at, month) => {
    if at == 0 { step_at(60, 3.0, month) } else if at == 6 { 1.5 * F64(month % 5) } else { 0.0 }
  })

  stations[5].place.latitude = 53.0
  (options, supporters) = each(
    ("--radius 400 --min-correlation 0.3", ["S01", "S02", "S03", "S04", "S05", "S06"][..]),
    ("--radius 200 --min-correlation 0.3", ["S01", "S02", "S03", "S04", "S06"][..]),
    ("--radius 400 --min-correlation 0.8", ["S01", "S02", "S03", "S04", "S05"][..]),
    ("--radius 200 --min-correlation 0.8", ["S01", "S02", "S03", "S04"][..]),
  )
  with_network(stations, () => {
    expect run_command("{command} {options}").exit_code == 0
    expect saved_supporters() == [supporters.join(";")]
  })
}

// A suspect within twelve readings of an end isn't logged, but measurements stop at it. So this
// also tries stopping at each of those readings. `month` is no bound, and stands for not stopping.
fn is_size_seen(own: Station, other: Station, month: Int, bounds: [Int], size: F64) -> Bool {
  readings = [own.record.readings[..], other.record.readings[..]]
  starts = readings.flat_map(all => all.first_items(12).map(each => Int(each.month)))
  ends = readings.flat_map(all => all.last_items(12).map(each => Int(each.month)))
  ([month] + starts).any(start => {
    ([month] + ends).any(end => {
      (plain.step(own, other, month, bounds + [start, end]) - size).abs() <= 0.1 + 0.25 * size.abs()
    })
  })
}

test "each supporter is near and alike, and its step is in the two stations' readings" (
  seed: u8,
  starts: [Middle; 3],
) with scenarios {
  stations = patchy_with_jumps(seed, starts, _ => 0.0)
  by_id = Map.of(stations, station => (station.id, station))
  jump_months = Map.of([0, 1, 2], at => (stations[at].id, starts[at] + 24))
  criteria = drawn_criteria()
  min_support = 2 + Sim.below(2)
  with_network(stations, () => {
    expect run_command(command_with(criteria, min_support)).exit_code == 0
    log = saved_log()
    for entry in log {
      expect entry.steps.size >= min_support and not entry.steps.has(entry.station)
      own = by_id[entry.station]
      for id, step in entry.steps {
        expect plain.may_be_neighbors(own, by_id[id], criteria.radius, criteria.min_correlation)
        theirs = log.filter(other => other.station == own.id or other.station == id)
        logged = theirs.map(other => Int(other.month))

        // A measurement also stops at a true jump that isn't logged, if the pair shows it clearly.
        // A noisy pair can date that jump some months out.
        jumps = [own.id, id].filter_map(each => jump_months.get(each))
        stops = jumps.flat_map(month => List.filled_by(13, i => month - 6 + i))
        choices = [logged, logged + jumps] + stops.map(stop => logged + [stop])
        expect choices.any(bounds => {
          plain.step(own, by_id[id], entry.month, bounds) * F64(entry.size) > 0.0
            and is_size_seen(own, by_id[id], entry.month, bounds, F64(step))
        })
      }
    }
  })
}

test "a mistake in the known changes is refused, and nothing is saved" with scenarios {
  with_network(one_jump(), () => {
    write_file("changes.csv", "station,month\nS02,0006-01\nS02,June\n")
    expect run_command("{command} --changes changes.csv") == CommandResult {
      exit_code: 1,
      stderr: "homogenize: changes.csv, line 3: expected a month such as 1950-01, but found \"June\"\n",
    }

    expect read_file("out/breaks.csv") is none
  })
}

test "a station with too few neighbors is named, and left alone" with scenarios {
  (option, shortfall) = each(
    ("--min-support 5", "4 neighbors and needs 5"),
    ("--radius 1", "0 neighbors and needs 3"),
    ("--min-correlation 1", "0 neighbors and needs 3"),
  )
  with_network(one_jump(), () => {
    result = run_command("{command} {option}")
    expect result.exit_code == 0
    expect result.stderr.lines()[2] == "homogenize: S02 wasn't checked: it has {shortfall}"
    expect saved("adjusted.csv") == temperatures_csv(one_jump())
  })
}

fn first_jumps(count: Size) -> List<Station> { moved(1, count, [jump(0, 24, 6.0)], months: 48) }

// How many neighbors support the log's one break, or none if it has no break.
fn only_support() -> Int? {
  lines = saved("breaks.csv").lines()
  expect lines.size <= 2
  line = try lines.get(1)
  line.split(',').list()[4].split(';').count()
}

test "a break needs just as many supporters as --min-support says" with scenarios {
  (option, needed) = each(("--min-support 2", 2), ("", 3), ("--min-support 4", 4))
  others = each(1..=4)
  with_network(first_jumps(others + 1), () => {
    result = run_command("{command} {option}")
    expect result.exit_code == 0 and result.stderr.is_empty() == (others >= needed)
    expect only_support() == if others >= needed { others } else { none }
  })
}

test "unless told otherwise, neighbors are within 500 km and have a correlation of 0.5"
    with scenarios {
  (latitude, wobble, is_neighbor) =
    each((54.49, 0.0, true), (54.5, 0.0, false), (50.0, 1.4, true), (50.0, 1.7, false))
  var stations =
    network(1, 3, 120, (at, month) => if at == 2 { wobble * F64(month % 5) } else { 0.0 })
  for i, edit station in stations {
    station.place = records.Place { latitude: if i == 2 { latitude } else { 50.0 }, longitude: 0.0 }
  }

  expect plain.may_be_neighbors(stations[0], stations[2], 500.0, 0.5) == is_neighbor
  with_network(stations, () => {
    expect run_command("{command} --min-support 2").stderr.is_empty() == is_neighbor
  })
}

test "a station is compared with as many neighbors as --neighbors says" with scenarios {
  (option, wanted) =
    each(("--neighbors 3", 3), ("--neighbors 5", 5), ("", 20), ("--neighbors 21", 21))

  // The jump makes station 0 everyone's last choice, so it has only the neighbors that it chose.
  with_network(first_jumps(23), () => {
    expect run_command("{command} {option}").exit_code == 0
    expect only_support() == wanted
  })
}

test "the order of the rows doesn't change the log" with scenarios {
  with_network(one_jump(), () => {
    expect run_command(command).exit_code == 0
    for name in ["stations.csv", "temperatures.csv"] {
      text = read_file(name) else panic("the test wrote it")
      lines = text.lines()
      write_file(name, "{lines[0]}\n{lines[1..].reversed().join("\n")}")
    }

    expect run_command("{command}2").exit_code == 0
    expect read_file("out2/breaks.csv") == saved("breaks.csv")
  })
}

test "a mistake in a file is reported with its place" with scenarios {
  with_files(one_station, "station,month,temperature\nB,1950-01,1\n", () => {
    expect run_command(command) == CommandResult {
      exit_code: 1,
      stderr: "homogenize: temperatures.csv, line 2: station \"B\" isn't in the list of stations\n",
    }

    write_file("stations.csv", "station,latitude\n")
    expect run_command(command) == CommandResult {
      exit_code: 1,
      stderr: "homogenize: stations.csv, line 1: there's no column named longitude\n",
    }
  })
}

test "a missing file or a wrong option is reported" with scenarios {
  with_files(one_station, "", () => {
    expect run_command(command.replace("temperatures.csv", "x"))
      == CommandResult { exit_code: 2, stderr: "homogenize: x: no such file or folder\n" }
    expect run_command("").exit_code == 2
    for wrong in ["--min-support 1", "--neighbors 2", "--radius -1", "--min-correlation 2"] {
      expect run_command("{command} {wrong}").exit_code == 2
    }

    expect run_command("--help").stdout.contains("--stations FILE")
  })
}

test "the help describes --replace" with scenarios {
  with_files("", "", () => {
    expect run_command("--help").stdout.contains("replace earlier results in --out")
  })
}
