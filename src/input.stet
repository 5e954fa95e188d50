// Reads the data desk's CSV files.
import csv
import ./records {
  KnownChange, Latitude, Longitude, Month, Place, Reading, Record, Station, Temperature,
}

// A mistake in one of the files.
pub data Mistake { line: Int, message: Text }

// The stations in order of their ids, so that the order of a file's rows can't affect a result.
// The rest of the program refers to a station by its position in this list.
pub type Network { pub readonly stations: List<Station>, positions: Map<Text, Size> }
  claim every id, position in @positions {
    position < @stations.size and @stations[position].id == id
  }

// A CSV file with a header, which is read a row at a time.
pub type Table { reader: csv.Reader }

pub fn Table.new(text: Str) -> Table {
  reader = csv.named_reader(text, ',') catch e { fail csv_mistake(e) }
  Table { reader }
}

fn csv_mistake(e: csv.ParseError) -> Mistake {
  Mistake { line: e.line, message: "{e.kind.message()}" }
}

fn is_named(heading: Str, name: Str) -> Bool { heading.trim().equals_no_case_ascii(name) }

fn Table.find_column(self, name: Str) -> Int? {
  // No other column could have been meant.
  claim if succeeds {
    every column, heading in @reader.names { is_named(heading, name) == (result == column) }
  }

  first = try @reader.names.find_where(heading => is_named(heading, name))
  if @reader.names[first + 1..].any(heading => is_named(heading, name)) {
    fail Mistake { line: 1, message: "there's more than one column named {name}" }
  }

  first
}

fn Table.column(self, name: Str) -> Int {
  @find_column(name) else fail Mistake { line: 1, message: "there's no column named {name}" }
}

pub data TemperatureColumns { station: Int, month: Int, temperature: Int }

pub fn Table.temperature_columns(self) -> TemperatureColumns {
  TemperatureColumns {
    station: @column("station"),
    month: @column("month"),
    temperature: @column("temperature"),
  }
}

pub fn Table.headings(self) -> [Text] { @reader.names }
pub fn Table.cells(self) -> [Text] { @reader.row }

pub fn Table.next(edit self) -> Bool {
  @reader.next() catch e { fail csv_mistake(e) }
}

fn Table.cell(self, column: Int) -> Str { @reader.row[column].trim() }

fn Table.mistake(self, message: Str) -> Mistake { Mistake { line: @reader.line, message } }

fn Table.misfit(self, column: Int, expected: Str) -> Mistake {
  @mistake("expected {expected}, but found \"{@cell(column)}\"")
}

pub fn Table.station(self, column: Int, network: Network) -> Size {
  claim if succeeds {
    result < network.stations.size and network.stations[result].id == @cell(column)
  }

  network.positions.get(@cell(column))
    else fail @mistake("station \"{@cell(column)}\" isn't in the list of stations")
}

pub fn Table.month(self, column: Int) -> Month {
  records.parse_month(@cell(column)) else fail @misfit(column, "a month such as 1950-01")
}

// Returns none for a missing month.
pub fn Table.temperature(self, column: Int) -> Temperature? {
  cell = @cell(column)
  if cell is "" | "NA" { return none }
  temperature = records.parse_temperature(cell)
    else fail @misfit(column, "a temperature from -90 to 60 Celsius, or an empty cell")
  temperature
}

fn Table.number(self, column: Int) -> F64 {
  @cell(column).to_float() else fail @misfit(column, "a number")
}

fn Table.place(self, latitude_column: Int, longitude_column: Int) -> Place {
  latitude = Latitude.of(@number(latitude_column))
    else fail @misfit(latitude_column, "a latitude from -90 to 90")
  longitude = Longitude.of(@number(longitude_column))
    else fail @misfit(longitude_column, "a longitude from -180 to 180")
  Place { latitude, longitude }
}

// Reads the list of stations, which have no readings yet.
pub fn Network.new(text: Str) -> Network {
  var rows = Table(text), stations = List<Station>(), seen = Set<Text>()
  id_column = rows.column("station")
  latitude_column = rows.column("latitude")
  longitude_column = rows.column("longitude")
  while rows.next() {
    id = rows.cell(id_column)
    if id.is_empty() { fail rows.mistake("the station has no id") }
    if seen.has(id) { fail rows.mistake("station \"{id}\" is listed twice") }
    seen.add(id)
    place = rows.place(latitude_column, longitude_column)
    stations.push(Station { id, place, record: Record { readings: [] } })
  }

  stations.sort_by(station => station.id[..])
  var positions = Map<Text, Size>()
  for position, station in stations { positions[station.id] = position }
  Network { stations, positions }
}

pub fn Network.read_changes(edit self, text: Str) {
  var rows = Table(text)
  station_column = rows.column("station")
  month_column = rows.column("month")
  description_column = rows.find_column("description")
  while rows.next() {
    station = rows.station(station_column, self)
    description = if description_column is some(column) { rows.cell(column) } else { "" }
    @stations[station].changes.push(KnownChange { month: rows.month(month_column), description })
  }

  for edit station in @stations {
    station.changes.sort_by(change => (change.month, change.description[..]))
  }
}

type Entry { line: Int, month: Month, temperature: Temperature? }

// Gives each station its record, from rows that may come in any order.
pub fn Network.read_temperatures(edit self, text: Str) {
  var rows = Table(text), entries = List.filled(@stations.size, List<Entry>())
  columns = rows.temperature_columns()
  while rows.next() {
    entries[rows.station(columns.station, self)].push(Entry {
      line: rows.reader.line,
      month: rows.month(columns.month),
      temperature: rows.temperature(columns.temperature),
    })
  }

  for position, own in take entries { @stations[position].record = record_of(own) }
}

fn record_of(take entries: List<Entry>) -> Record {
  entries.sort_by_int(entry => entry.month)
  var readings = List<Reading>()
  for i, entry in entries {
    if i > 0 and entries[i - 1].month == entry.month {
      month = records.month_text(entry.month)
      message = "this station's {month} is already on line {entries[i - 1].line}"
      fail Mistake { line: entry.line, message }
    }

    if entry.temperature is some(temperature) {
      readings.push(Reading { month: entry.month, temperature })
    }
  }

  Record { readings }
}
