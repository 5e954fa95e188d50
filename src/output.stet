// Writes the adjusted records and the log of breaks.
import csv
import ./adjust
import ./breaks { Break }
import ./input { Network, Table }
import ./records { KnownChange }

const flush_bytes = 64 * 1024

// Copies the file of temperatures, and changes only the cells that a break adjusts. That keeps its
// other columns, the order of its rows and the spelling of its numbers. `histories` has each
// station's breaks.
pub fn write_adjusted<E>(
  temperatures: Str,
  network: Network,
  histories: [List<Break>],
  add: fn([u8]) fails E,
) {
  var rows = Table(temperatures), out = csv.Writer.for_programs(',', line_ending: :lf)
  columns = rows.temperature_columns()
  out.write_row(rows.headings())
  while rows.next() {
    history = histories[rows.station(columns.station, network)]
    for column, cell in rows.cells() {
      if column == columns.temperature {
        month = rows.month(columns.month)
        out.write_cell(adjust.adjusted_cell(cell, rows.temperature(column), month, history))
      } else {
        out.write_cell(cell)
      }
    }

    out.end_row()
    if out.pending_bytes() >= flush_bytes { add(out.take_text()) }
  }

  add(out.take_text())
}

pub fn break_log(network: Network, histories: [List<Break>]) -> Text {
  var out = csv.Writer.for_programs(',', line_ending: :lf)
  out.write_row(["station", "month", "size", "support", "neighbors", "steps", "known_change"])
  for history in histories {
    for found in history {
      station = network.stations[found.station]
      out.write_row([
        station.id,
        records.month_text(found.month),
        found.size.text(),
        "{found.supporters.size}",
        list_cell(found.supporters.map((neighbor, _) => network.stations[neighbor].id)),
        list_cell(found.supporters.map((_, step) => step.text())),
        change_cell(station.change_near(found.month)),
      ])
    }
  }

  out.take_text()
}

fn change_cell(change: KnownChange?) -> Text {
  known = change else return ""
  "{records.month_text(known.month)} {known.description}".trim_end()
}

// Joins items with semicolons, and quotes any that has one itself.
fn list_cell(items: [Text]) -> Text {
  var out = csv.Writer.for_programs(';', line_ending: :lf)
  out.write_row(items)
  out.take_text().trim_suffix("\n")
}
