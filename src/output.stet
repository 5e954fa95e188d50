// Writes the adjusted records and the log of breaks.
import csv
import ./adjust
import ./breaks { Break }
import ./input { Network, Table, TemperatureColumns }
import ./records { KnownChange, Season }

const flush_bytes = 64 * 1024
const season_column = 2

// Copies the file of temperatures, and changes only the cells that a break adjusts. That keeps its
// other columns, the order of its rows and the spelling of its numbers. `histories` has each
// station's breaks.
pub fn write_adjusted<E>(
  temperatures: Str,
  network: Network,
  histories: [List<Break>],
  add: fn([u8]) fails E,
) {
  // The header is written, and then each row as it's read, once, until there are no more.
  claim before csv.Writer.write_row(_, row) {
    csv.Writer.write_row.calls.size == Table.next.calls.size
      and adjusted_row.calls.size == Table.next.calls.size
      and if Table.next called {
        last adjusted_row returned made and made == row
      } else {
        last Table.new returned table and table.headings() == row
      }
  }

  claim before adjusted_row(_, columns, given_network, given_histories) {
    identical(given_network, network)
      and identical(given_histories, histories)
      and last Table.temperature_columns returned found
      and found == columns
  }

  claim if succeeds {
    last Table.next returned false and csv.Writer.write_row.calls.size == Table.next.calls.size
  }

  var rows = Table(temperatures), out = csv.Writer.for_programs(',', line_ending: :lf)
  columns = rows.temperature_columns()
  out.write_row(rows.headings())
  while rows.next() {
    invariant csv.Writer.write_row.calls.size == Table.next.calls.size + 1
    invariant adjusted_row.calls.size == Table.next.calls.size

    out.write_row(adjusted_row(rows, columns, network, histories))
    if out.pending_bytes() >= flush_bytes { add(out.take_text()) }
  }

  add(out.take_text())
}

// Returns the cells to write for the table's current row.
fn adjusted_row(
  rows: Table,
  columns: TemperatureColumns,
  network: Network,
  histories: [List<Break>],
) -> List<Text> {
  require histories.size == network.stations.size
  require every column in [columns.station, columns.month, columns.temperature] {
    0 <= column < rows.cells().size
  }

  spec cells = rows.cells()
  spec recorded = cells[columns.temperature]

  // Every other column is copied.
  claim if succeeds {
    result.size == cells.size
      and every column, cell in cells { column == columns.temperature or result[column] == cell }
  }

  // Missing months stay missing.
  claim if succeeds and recorded.trim() is "" | "NA" { result[columns.temperature] == recorded }

  // A reading is adjusted for its own month, by the breaks of the station that its row names.
  claim if succeeds and not (recorded.trim() is "" | "NA") {
    records.parse_month(cells[columns.month].trim()) is some(month)
      and records.parse_temperature(recorded.trim()) is some(temperature)
      and any position, station in network.stations {
        station.id == cells[columns.station].trim()
          and result[columns.temperature]
            == adjust.adjusted_cell(recorded, temperature, month, histories[position])
      }
  }

  history = histories[rows.station(columns.station, network)]
  month = rows.month(columns.month)
  temperature = rows.temperature(columns.temperature)
  var row = copy rows.cells()
  row[columns.temperature] =
    adjust.adjusted_cell(row[columns.temperature], temperature, month, history)
  row
}

// Has a line for each part of each break. Only a run by season has a column for the part's season.
pub fn break_log(network: Network, histories: [List<Break>], by_season: Bool = false) -> Text {
  var out = csv.Writer.for_programs(',', line_ending: :lf)
  var headings: List<Text> = [
    "station", "month", "size", "support", "neighbors", "steps", "known_change",
  ]
  if by_season { headings.insert(season_column, "season") }
  out.write_row(headings)
  for history in histories {
    for found in history {
      station = network.stations[found.station]
      for part in found.parts {
        var row: List<Text> = [
          station.id,
          records.month_text(found.month),
          part.size.text(),
          "{part.supporters.size}",
          list_cell(part.supporters.map((neighbor, _) => network.stations[neighbor].id)),
          list_cell(part.supporters.map((_, step) => step.text())),
          change_cell(station.change_near(found.month)),
        ]
        if by_season { row.insert(season_column, season_cell(part.season)) }
        out.write_row(row)
      }
    }
  }

  out.take_text()
}

fn season_cell(season: Season?) -> Text { season?.name.upper_ascii() else "all" }

fn change_cell(change: KnownChange?) -> Text {
  known = change else return ""
  "{records.month_text(known.month)} {known.description}".trim_end()
}

// Joins items with semicolons, and quotes any that has one itself.
fn list_cell(items: [Text]) -> Text {
  var out = csv.Writer.for_programs(';', line_ending: :lf)
  out.write_row(items)
  out.take_text().trim_suffix("\n")
}
