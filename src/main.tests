// These tests run the real main on a simulated machine.
import server/scenarios { CommandResult, run_command, write_file }

const command = "--stations stations.csv --temperatures temperatures.csv"
const one_station = "station,latitude,longitude\nA,50,0\n"

fn with_files(stations: Str, temperatures: Str, scene: fn()) {
  files = [("stations.csv", stations.bytes), ("temperatures.csv", temperatures.bytes)]
  scenarios.run(main, autostart: false, files: files, scene)
}

test "a mistake in a file is reported with its place" with scenarios {
  with_files(one_station, "station,month,temperature\nB,1950-01,1\n", () => {
    expect run_command(command) == CommandResult {
      exit_code: 1,
      stderr: "homogenize: temperatures.csv, line 2: station \"B\" isn't in the list of stations\n",
    }

    write_file("stations.csv", "station,latitude\n")
    expect run_command(command) == CommandResult {
      exit_code: 1,
      stderr: "homogenize: stations.csv, line 1: there's no column named longitude\n",
    }
  })
}

test "a missing file or option is reported" with scenarios {
  with_files(one_station, "", () => {
    expect run_command(command.replace("temperatures.csv", "x"))
      == CommandResult { exit_code: 2, stderr: "homogenize: x: no such file or folder\n" }
    expect run_command("").exit_code == 2
    expect run_command("--help").stdout.contains("--stations FILE")
  })
}
