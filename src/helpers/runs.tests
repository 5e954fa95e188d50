// Runs the real main on a simulated machine, and reads back what it saved.
import csv
import server/scenarios { CommandResult, read_file, run_command }
import ../main { with_files }
import ../neighbors { Criteria }
import ../records { Degrees, Month, Station }

pub const command = "--stations stations.csv --temperatures temperatures.csv --out out"
pub const seasonal = "{command} --seasonal"
pub const replacing = "{command} --replace"
pub const log_header = "station,month,size,support,neighbors,steps,known_change\n"
pub const copies_warning = "homogenize: copies that count as one neighbor: "
pub const one_station = "station,latitude,longitude\nA,50,0\n"
pub const one_reading = "station,month,temperature\nA,1950-01,1\n"

pub fn temperatures_csv(stations: [Station]) -> Text {
  var text = "station,month,temperature\n"
  for station in stations {
    for reading in station.record.readings {
      text.add("{station.id},{records.month_text(reading.month)},{reading.temperature}\n")
    }
  }

  text
}

pub fn with_network(stations: [Station], scene: fn()) {
  rows = stations.map(each => "{each.id},{each.place.latitude},{each.place.longitude}\n")
  with_files("station,latitude,longitude\n{rows.join("")}", temperatures_csv(stations), scene)
}

pub fn command_with(criteria: Criteria, min_support: Int) -> Text {
  "{command} --min-support {min_support} --neighbors {criteria.wanted} --radius {criteria.radius}"
    + " --min-correlation {criteria.min_correlation}"
}

// What a run with --seasonal prints.
pub fn printed(summary: Str, sized_by_season: Int) -> CommandResult {
  CommandResult { stdout: "Found {summary} stations.\nSized by season: {sized_by_season}.\n" }
}

pub fn saved(name: Str) -> Text { read_file("out/{name}") else panic("{name} wasn't saved") }

// A row of the log. `steps` has what each supporter saw, by its id.
pub data Logged {
  station: Text,
  month: Month,
  season: Text = "all",
  size: Degrees,
  steps: Map<Text, Degrees>,
}

fn Logged.moves(self, month: Month) -> Bool {
  seasons = ["DJF", "DJF", "MAM", "MAM", "MAM", "JJA", "JJA", "JJA", "SON", "SON", "SON", "DJF"]
  month < @month and (@season == "all" or @season == seasons[month % 12])
}

fn degrees_in(cell: Str) -> Degrees { Degrees.read(cell) else panic("{cell} isn't in degrees") }

pub fn saved_log() -> List<Logged> {
  rows = csv.rows(saved("breaks.csv"), ',')
  rows[1..].map(row => {
    var cells = copy row
    season = if rows[0][2] == "season" { cells.remove(2) } else { "all" }
    var steps = Map<Text, Degrees>()
    sizes = cells[5].split(';').list()
    for i, id in cells[4].split(';').list() { steps[id] = degrees_in(sizes[i]) }
    expect cells[3] == "{steps.size}" and sizes.size == steps.size
    month = records.parse_month(cells[1]) else panic("that's a month")
    Logged { station: cells[0], month, season, size: degrees_in(cells[2]), steps }
  })
}

// The ids of each line's supporters, joined by semicolons.
pub fn saved_supporters() -> List<Text> { saved_log().map(entry => entry.steps.keys().join(";")) }

// The saved records are these, with each reading moved by its station's later breaks in `log`.
pub fn expect_adjusted(stations: [Station], log: [Logged]) {
  var expected = copy stations
  for edit station in expected {
    own = log.filter(entry => entry.station == station.id)
    station.record = records.Record {
      readings: station.record.readings.map(each => {
        correction = own.filter(entry => entry.moves(each.month)).sum(entry => entry.size)
        records.Reading { ..each, temperature: each.temperature + correction }
      }),
    }
  }

  expect saved("adjusted.csv") == temperatures_csv(expected)
}

// A line that's expected in the log: a station's id, a month, a season and a size.
pub type Line = (Str, Str, Str, Degrees)

// The log has just these lines, to within a tenth of a degree, and it explains the adjusted
// records.
pub fn expect_log(stations: [Station], lines: [Line]) {
  log = saved_log()
  expect log.size == lines.size
  for i, (id, month, season, size) in lines {
    expect log[i].station == id and records.month_text(log[i].month) == month
    expect log[i].season == season and (log[i].size - size).abs() <= 0.1
  }

  expect_adjusted(stations, log)
}

// Runs the command with --seasonal and without, and expects no warning and these lines.
pub fn expect_either_way(stations: [Station], lines: [Line]) {
  options = each(command, seasonal)
  with_network(stations, () => {
    outcome = run_command(options)
    expect outcome.exit_code == 0 and outcome.stderr == ""
    expect_log(stations, lines)
  })
}
