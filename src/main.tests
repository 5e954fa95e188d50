// The command from end to end. src/tests has a file for each of its other subjects.
import csv
import server/scenarios { CommandResult, read_file, run_command, write_file }
import ./helpers/messy
import ./helpers/networks { Middle, one_jump }
import ./helpers/runs {
  command, expect_log, log_header, one_reading, one_station, saved, saved_log, saved_supporters,
  with_network,
}
import ./helpers/synthetic { jump, keep_months, moved }

// Runs `scene` on a machine that has these two files. Only this module can name main.
pub fn with_files(stations: Str, temperatures: Str, scene: fn()) {
  files = [("stations.csv", stations.bytes), ("temperatures.csv", temperatures.bytes)]
  scenarios.run(main, autostart: false, files: files, scene)
}

test "the station that jumped has its past adjusted by the size in the log" with scenarios {
  with_network(one_jump(), () => {
    expect run_command(command) == CommandResult { stdout: "Found 1 break at 1 of 5 stations.\n" }
    expect saved("breaks.csv").starts_with(log_header)
    expect_log(one_jump(), [("S02", "0006-01", "all", 2)])
    expect saved_supporters() == ["S00;S01;S03;S04"]
  })
}

test "the log explains every cell of a messy file" (seed: u8, starts: [Middle; 3]) with scenarios {
  // The second jump at S00 undoes its first, so its earliest readings may need no adjustment.
  jumps = [
    jump(0, starts[0], 2.0),
    jump(0, starts[0] + 20, -2.0),
    jump(3, starts[1], -1.5),
    jump(5, starts[2] + 20, 3.0),
  ]
  var stations = moved(seed, 7, jumps, months: 80)
  for i, edit station in stations { keep_months(edit station, month => (month + seed) % 13 != i) }
  file = messy.File(seed, stations, 80)
  with_network(stations, () => {
    expect run_command("{command}-tidy").exit_code == 0
    write_file("temperatures.csv", file.text())
    expect run_command(command).exit_code == 0
    expect saved("breaks.csv") == read_file("out-tidy/breaks.csv")
    log = saved_log()
    expect Set.of(log.map(entry => entry.station)).size >= 2

    written = csv.rows(saved("adjusted.csv"), ',')
    expect written.size == file.rows.size + 1 and written[0] == file.header
    for i, row in file.rows {
      later = log.filter(entry => entry.station == row.station and entry.month > row.month)
      correction = later.sum(entry => entry.size)
      var expected = copy row.cells
      if row.reading is some(reading) and correction != 0 {
        expected[file.temperature_column] = (reading + correction).text()
      }

      expect written[i + 1] == expected
    }
  })
}

test "the order of the rows doesn't change the log" with scenarios {
  with_network(one_jump(), () => {
    expect run_command(command).exit_code == 0
    for name in ["stations.csv", "temperatures.csv"] {
      text = read_file(name) else panic("the test wrote it")
      lines = text.lines()
      write_file(name, "{lines[0]}\n{lines[1..].reversed().join("\n")}")
    }

    expect run_command("{command}2").exit_code == 0
    expect read_file("out2/breaks.csv") == saved("breaks.csv")
  })
}

test "a mistake in a file is reported with its place" with scenarios {
  with_files(one_station, "station,month,temperature\nB,1950-01,1\n", () => {
    expect run_command(command) == CommandResult {
      exit_code: 1,
      stderr: "homogenize: temperatures.csv, line 2: station \"B\" isn't in the list of stations\n",
    }

    write_file("stations.csv", "station,latitude\n")
    expect run_command(command) == CommandResult {
      exit_code: 1,
      stderr: "homogenize: stations.csv, line 1: there's no column named longitude\n",
    }
  })
}

test "a code for a missing month is refused, however the file is laid out" with scenarios {
  rows = "3.1,,1900-01,A\r\nNA,,1900-02,A\r\n-99.9,M,1900-03,A\r\n"
  with_files(one_station, "Temperature,flag, Month ,STATION\r\n{rows}", () => {
    reason = "expected a temperature from -90 to 60 Celsius, or an empty cell, but found \"-99.9\""
    expect run_command(command)
      == CommandResult { exit_code: 1, stderr: "homogenize: temperatures.csv, line 4: {reason}\n" }
  })
}

test "a mistake in the known changes is refused, and nothing is saved" with scenarios {
  with_network(one_jump(), () => {
    write_file("changes.csv", "station,month\nS02,0006-01\nS02,June\n")
    expect run_command("{command} --changes changes.csv") == CommandResult {
      exit_code: 1,
      stderr: "homogenize: changes.csv, line 3: expected a month such as 1950-01, but found \"June\"\n",
    }

    expect read_file("out/breaks.csv") is none
  })
}

test "a missing file or a wrong option is reported" with scenarios {
  with_files(one_station, "", () => {
    expect run_command(command.replace("temperatures.csv", "x"))
      == CommandResult { exit_code: 2, stderr: "homogenize: x: no such file or folder\n" }
    expect run_command("").exit_code == 2
    for wrong in ["--min-support 1", "--neighbors 2", "--radius -1", "--min-correlation 2"] {
      expect run_command("{command} {wrong}").exit_code == 2
    }

    expect run_command("--help").stdout.contains("--stations FILE")
  })
}

test "--neighbors can't be below --min-support" with scenarios {
  with_files(one_station, one_reading, () => {
    expect run_command("{command} --neighbors 2") == CommandResult {
      exit_code: 2,
      stderr: "homogenize: --min-support is above --neighbors (see --help)\n",
    }
  })
}

test "the help describes --replace" with scenarios {
  with_files("", "", () => {
    expect run_command("--help").stdout.contains("replace earlier results in --out")
  })
}
