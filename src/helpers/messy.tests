// A file of temperatures as a data desk might send it, with all that the format allows.
import random
import ../records { Degrees, Month, Station }

// `reading` is what the row's temperature should be read as.
pub data Row { station: Text, month: Month, reading: Degrees?, cells: List<Text> }

pub data File { header: List<Text>, temperature_column: Int, rows: List<Row> }

const remarks: List<Text> = [
  "", "NA", "-3.50", " padded ", "a, b", "\"hot\"", "two\nlines", "20 °C",
]

fn pick(edit rng: random.Rng, choices: [Text]) -> Text { choices[rng.below(choices.size)] }

fn padded(edit rng: random.Rng, text: Str) -> Text { pick(edit rng, [text, text, " {text} "]) }

fn spelled(edit rng: random.Rng, reading: Degrees?) -> Text {
  degrees = reading else return pick(edit rng, ["", " ", "NA", " NA"])
  text = degrees.text()
  signed = if degrees > 0 { "+{text}" } else { text }
  pick(edit rng, [text, signed, text.without_trailing_zeros(), "{text}4", " {text} "])
}

// The rows and the columns are shuffled. Half of the missing months have a row.
pub fn File.new(seed: Int, stations: [Station], months: Size) -> File {
  var rng = random.new(seed), order: List<Int> = [0, 1, 2, 3, 4], rows = List<Row>()
  rng.shuffle(edit order)
  for station in stations {
    for month in 0..months {
      reading: Degrees? =
        station.record.readings.first_where(each => each.month == month)?.temperature
      if reading is none and rng.chance(0.5) { continue }
      cells = [
        spelled(edit rng, reading),
        padded(edit rng, station.id),
        padded(edit rng, records.month_text(month)),
        pick(edit rng, remarks),
        "{rng.below(30)}.5",
      ]
      rows.push(Row { station: station.id, month, reading, cells: order.map(at => cells[at]) })
    }
  }

  rng.shuffle(edit rows)
  names: List<Text> = ["Temperature", " station", "month", "remark, if any", "max temperature"]
  temperature_column = order.find(0) else panic("a shuffle loses nothing")
  File { header: order.map(at => names[at]), temperature_column, rows }
}

// Has a byte-order mark, quotes around every cell, CR LF and no last line ending.
pub fn File.text(self) -> Text {
  lines = ([@header] + @rows.map(row => row.cells)).map(cells => {
    cells.map(cell => "\"{cell.replace("\"", "\"\"")}\"").join(",")
  })

  "\u{feff}{lines.join("\r\n")}"
}
