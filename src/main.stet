import cli
import io
import system
import ./input { Mistake, Network }

// Finds artificial jumps in monthly temperature records by comparing neighboring stations, and
// adjusts the past of the stations that are responsible.
data Options {
  stations: cli.File,      // a CSV file with the columns station, latitude and longitude
  temperatures: cli.File,  // a CSV file with the columns station, month and temperature
}

Options is cli.Cli {
  stations as "--stations FILE", temperatures as "--temperatures FILE"
}

type Failure { exit_code: u8, message: Text }

fn read(file: cli.File) -> Text {
  io.read_text(file.path()) catch e { fail Failure { exit_code: 2, message: e.unquoted() } }
}

fn mistake_in(file: cli.File, mistake: Mistake) -> Failure {
  Failure { exit_code: 1, message: "{file.text()}, line {mistake.line}: {mistake.message}" }
}

fn run(options: Options) {
  var network = Network(read(options.stations)) catch Mistake(mistake) {
    fail mistake_in(options.stations, mistake)
  }

  temperatures = read(options.temperatures)
  network.read_temperatures(temperatures) catch e { fail mistake_in(options.temperatures, e) }
  Console.print("Read {network.stations.size.with_noun("station", "stations")}.")
}

fn main() -> u8 {
  options = cli.read<Options>("homogenize") catch e { return cli.report(e) }
  run(options) catch e {
    return io.report(e.exit_code, "homogenize: {system.unquoted_line(e.message)}")
  }

  0
}
