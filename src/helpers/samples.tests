// Made-up networks that are written out reading by reading. Each record begins in 1900, and has a
// year on each line.
import ../records { Latitude, Longitude, Month, Place, Reading, Record, Station }
import ./synthetic { keep_months }

// The positions of the first stations in each sample.
pub const ashby = 0
pub const brook = 1
pub const colne = 2
pub const denby = 3

pub fn month_of(text: Str) -> Month { records.parse_month(text) else panic("that's a month") }

fn station(id: Str, latitude: Latitude, longitude: Longitude, years: Str) -> Station {
  cells = years.words().list()
  var readings = List<Reading>()
  for i, cell in cells {
    if cell == "NA" { continue }
    temperature = records.parse_temperature(cell) else panic("that's a temperature")
    readings.push(Reading { month: 1900 * 12 + i, temperature })
  }

  Station { id, place: Place { latitude, longitude }, record: Record { readings } }
}

// Brook rises by 1.5 degrees in 1907-07, and its 25.3 of 1902-07 was typed as 2.53.
pub fn misplaced_point() -> List<Station> {
  [
    station("Ashby", 1.04, 103.82, """
      29.2 29.2 28.8 28.0 27.2 26.8 26.4 26.3 26.9 27.6 28.2 28.1
      28.4 28.4 27.5 27.5 27.3 27.9 27.7 27.2 28.0 28.2 28.6 29.0
      28.8 28.8 28.7 28.3 27.3 26.9 26.9 27.6 27.6 28.2 28.5 28.7
      28.9 28.3 28.1 27.7 27.9 27.5 27.2 27.4 27.5 27.4 28.2 28.6
      28.5 27.9 27.8 27.9 27.9 27.0 26.5 26.8 27.6 27.7 28.4 28.1
      28.5 28.7 28.1 27.4 26.8 27.1 26.3 26.9 26.5 27.2 27.7 28.3
      29.0 28.6 29.0 28.1 27.5 27.3 26.1 26.5 27.1 27.5 27.9 28.2
      27.6 27.8 27.4 27.1 27.0 27.2 27.4 27.1 27.5 27.3 28.2 28.2
      28.5 28.0 27.9 27.3 27.7 27.7 26.9 27.0 27.2 27.6 28.1 28.4
      28.2 28.1 27.4 27.0 27.1 27.0 27.1 27.5 28.0 27.7 28.3 28.0
      28.2 29.3 28.2 27.8 27.2 26.9 26.9 26.9 27.5 28.3 28.5 28.5
      28.9 29.1 28.5 28.2 27.5 26.8 26.7 27.2 27.9 28.1 28.2 28.6
      29.1 29.2 28.5 27.8 27.0 26.4 26.4 26.9 27.8 28.5 28.9 29.5
      29.1 28.2 28.2 28.8 27.8 27.1 27.0 27.9 27.5 28.2 28.2 28.9
      29.3 28.7 29.3 28.1 27.4 27.5 27.1 28.0 27.9 27.8 28.1 28.4
      """),
    station("Brook", 1.96, 103.81, """
      27.2 27.6 27.1 26.0 25.3 25.3 24.8 24.7 25.2 25.8 26.6 26.5
      26.7 26.8 26.0 26.0 25.8 26.2 25.8 25.8 26.3 26.6 27.0 27.0
      27.1 27.2 27.0 26.3 25.6 25.6 2.53 25.7 25.8 26.7 27.1 26.9
      27.3 26.8 26.3 25.8 26.0 25.7 25.8 26.1 26.0 25.6 26.5 26.5
      27.0 26.6 26.2 26.2 26.5 25.2 25.0 25.1 25.8 26.3 26.7 26.7
      27.0 27.2 26.6 25.5 25.1 25.5 24.8 25.2 25.5 25.8 26.3 26.5
      27.3 27.5 27.3 26.5 25.8 25.4 24.3 24.7 25.2 25.6 26.4 26.5
      25.9 26.0 25.8 25.6 25.5 25.8 27.0 27.0 27.3 27.0 28.2 28.1
      28.4 28.1 27.5 27.1 27.6 27.4 26.8 26.8 26.8 27.3 27.6 28.5
      28.0 28.1 27.5 27.2 27.2 26.7 27.2 27.4 27.7 27.6 28.2 27.6
      28.0 28.9 28.4 27.8 27.4 27.1 26.6 26.6 27.5 27.8 28.3 28.7
      28.7 28.9 28.4 28.2 27.5 26.7 26.4 27.1 27.6 28.1 28.1 28.2
      28.9 29.2 28.2 27.8 26.9 26.3 26.3 26.6 27.5 28.1 28.8 29.2
      28.8 28.0 28.1 28.2 27.9 27.0 26.8 27.4 27.2 27.9 27.9 28.8
      28.8 28.9 28.8 28.0 27.4 27.5 26.7 27.8 27.6 27.4 27.9 28.3
      """),
    station("Colne", 1.63, 103.94, """
      28.6 28.5 28.2 27.1 26.4 26.3 26.0 26.0 26.6 27.0 27.9 27.9
      27.8 27.8 27.2 27.1 26.9 27.3 26.9 27.0 27.6 27.7 28.4 28.1
      28.1 28.5 28.1 27.6 26.8 26.9 26.5 26.9 27.2 27.7 27.9 28.3
      28.4 27.7 27.3 26.8 27.4 26.7 26.8 27.0 27.0 26.8 27.8 27.6
      28.2 27.7 27.5 27.4 27.5 26.5 26.1 26.1 26.9 27.5 27.8 27.5
      28.2 28.5 27.9 27.1 26.1 26.6 25.8 26.0 26.3 27.0 27.4 27.8
      28.4 28.2 28.4 27.5 26.9 26.5 25.5 26.1 26.5 26.7 27.5 27.7
      27.2 27.3 27.0 26.6 26.6 26.8 26.7 26.4 27.0 26.7 27.8 27.6
      28.0 27.5 27.0 26.8 27.2 27.1 26.6 26.7 26.3 27.0 27.3 28.2
      27.5 27.7 27.5 26.5 27.0 26.6 26.7 27.0 27.5 27.3 27.9 27.4
      27.9 28.3 28.0 27.5 27.0 26.6 26.5 26.3 27.0 27.8 27.6 28.2
      28.5 28.5 28.4 27.9 27.2 26.4 26.2 26.8 27.5 27.6 27.6 27.9
      28.8 28.7 27.8 27.5 26.6 25.9 26.1 26.4 27.2 27.8 28.2 28.9
      28.2 27.7 27.8 28.3 27.5 26.6 26.6 27.0 26.7 27.4 27.6 28.2
      28.6 28.3 28.7 27.7 27.1 27.1 26.6 27.4 27.5 27.3 27.5 28.0
      """),
    station("Denby", 1.04, 103.53, """
      29.2 29.5 28.7 28.1 27.2 27.0 26.6 26.5 27.2 27.7 28.6 28.4
      28.6 28.4 27.9 28.0 27.7 27.9 27.7 27.7 28.2 28.6 28.9 29.0
      29.0 28.9 28.9 28.3 27.3 27.2 27.4 27.6 27.9 28.3 28.4 28.9
      29.2 28.4 28.2 27.8 28.0 27.5 27.5 27.9 28.0 27.6 28.4 28.5
      28.9 28.4 27.9 28.4 28.1 27.2 26.8 27.2 27.6 28.2 28.8 28.6
      28.6 29.1 28.8 27.4 27.1 27.0 26.7 26.8 27.1 27.7 27.7 28.3
      29.2 28.9 29.1 28.2 27.8 27.4 26.2 26.8 27.4 27.4 28.2 28.4
      27.7 27.8 27.7 27.3 27.0 27.6 27.4 27.4 27.7 27.4 28.6 28.4
      28.6 28.1 27.8 27.5 28.0 27.6 27.3 27.4 27.2 27.7 28.1 28.5
      28.3 28.5 27.6 27.3 27.6 27.2 27.3 27.7 28.5 27.9 28.5 27.9
      28.5 29.1 28.6 28.2 27.6 27.2 27.1 27.0 28.0 28.3 28.5 28.9
      29.2 29.1 28.9 28.6 27.8 27.0 26.9 27.5 28.2 28.2 28.5 28.7
      29.3 29.5 28.5 28.1 27.3 26.4 26.7 27.2 27.8 28.6 28.9 29.5
      28.8 28.4 28.5 29.1 28.5 27.3 27.2 27.8 27.3 28.4 28.5 29.0
      29.5 28.9 29.4 28.3 27.4 28.0 27.1 28.2 27.9 27.9 28.3 28.7
      """),
    station("Eaton", 1.42, 103.02, """
      28.0 28.3 27.7 26.6 25.8 26.2 25.4 25.4 25.9 26.3 27.0 27.2
      27.2 27.3 26.2 26.6 26.3 26.8 26.7 26.5 26.9 27.2 27.7 27.8
      27.8 27.8 27.6 26.8 26.3 26.2 26.1 26.3 26.5 27.2 27.7 27.5
      28.0 27.3 26.7 26.5 26.9 26.4 26.3 26.6 26.5 26.0 27.2 27.1
      27.8 27.1 26.7 26.8 26.7 25.9 25.6 25.9 26.5 26.9 27.3 27.1
      27.4 27.8 27.5 26.0 25.7 26.1 25.4 25.5 25.8 26.5 26.7 27.3
      28.3 27.8 27.7 26.9 26.5 26.2 24.9 25.4 26.0 25.9 26.9 27.2
      26.4 26.6 26.4 26.1 25.7 26.1 26.2 26.1 26.4 26.1 27.1 27.1
      27.4 26.9 26.5 26.3 26.6 26.5 25.9 25.9 26.0 26.3 26.7 27.4
      27.0 27.2 26.4 26.0 26.3 25.9 26.0 26.6 27.1 26.7 27.3 26.9
      27.0 27.8 27.2 26.6 26.4 26.1 25.7 25.7 26.5 27.2 27.4 27.6
      27.8 27.9 27.6 27.4 26.6 25.8 25.5 26.1 26.9 27.0 27.2 27.6
      28.2 28.1 27.4 26.9 25.9 25.3 25.5 25.9 26.6 27.3 27.8 28.3
      28.0 27.1 27.2 27.9 27.0 26.2 25.9 26.8 26.2 27.1 26.9 27.6
      27.8 27.7 27.9 27.2 26.2 26.6 25.9 26.8 26.6 26.8 27.0 27.3
      """),
  ]
}

// Brook rises by 1.5 degrees in 1907-07, and Colne has two zeros in 1903.
pub fn two_zeros() -> List<Station> {
  [
    station("Ashby", 1.46, 103.31, """
      28.6 27.9 28.0 27.1 27.1 26.0 25.8 25.9 26.1 26.4 26.8 27.3
      27.4 27.6 27.0 25.8 26.4 25.9 25.7 26.5 26.6 27.1 27.1 27.6
      27.2 28.1 27.1 26.7 26.4 26.4 26.1 26.5 25.4 26.2 26.8 27.3
      28.0 27.4 27.2 26.1 26.0 25.4 24.9 26.5 26.9 27.2 27.6 27.3
      27.2 27.3 26.6 26.4 25.8 25.8 25.5 26.3 26.9 27.0 26.5 27.0
      27.3 27.2 26.8 27.2 26.7 25.9 26.4 26.2 26.9 27.1 27.9 28.0
      27.4 27.3 26.9 26.3 26.3 26.4 25.5 25.8 26.2 26.7 27.7 27.4
      27.9 27.5 27.4 26.9 26.4 26.1 26.1 26.9 27.3 27.7 27.7 27.8
      28.1 28.5 27.3 27.3 27.1 27.0 26.5 27.1 27.5 28.4 28.7 28.4
      28.7 28.3 28.0 27.1 26.9 26.9 26.4 26.6 26.8 27.3 28.0 28.0
      27.3 27.3 27.3 27.4 27.0 26.5 26.6 25.9 26.8 26.8 27.5 27.2
      27.4 27.5 27.0 26.7 26.8 26.5 26.5 26.4 26.5 26.6 26.8 27.3
      28.0 27.7 27.2 26.5 26.9 26.7 26.4 26.5 27.0 27.2 27.9 28.3
      27.2 27.5 28.1 27.1 26.7 26.7 26.6 27.0 26.7 26.4 27.1 27.1
      27.1 27.4 27.4 27.2 26.5 26.4 26.2 26.0 26.7 27.0 27.4 28.1
      """),
    station("Brook", 1.86, 103.13, """
      29.3 28.6 28.2 27.8 27.8 26.7 26.6 26.4 26.4 26.9 27.2 27.9
      27.7 28.2 27.5 26.3 26.8 26.5 26.3 26.6 27.0 27.4 27.6 28.1
      27.8 28.4 27.5 27.2 26.8 26.8 26.7 26.8 25.9 26.9 27.3 27.7
      28.5 28.3 27.9 26.8 26.6 26.0 25.6 27.0 27.4 27.7 28.0 27.8
      27.9 27.8 26.8 27.1 26.3 26.2 26.0 27.0 27.6 27.7 27.2 27.6
      27.9 27.5 27.7 27.5 27.0 26.8 26.7 27.0 27.5 27.5 28.4 28.2
      28.0 27.9 27.8 26.8 26.7 26.5 25.9 26.5 26.7 27.1 27.9 27.8
      28.4 28.0 27.6 27.4 27.0 26.8 28.2 29.0 29.3 29.9 30.3 29.8
      30.1 30.5 29.4 29.3 29.2 28.6 28.7 29.3 29.9 30.3 30.8 30.6
      30.7 30.3 29.9 29.2 28.9 29.1 28.6 28.7 28.9 29.2 29.8 30.2
      29.7 29.3 29.5 29.1 29.2 28.7 28.3 27.9 28.8 29.1 29.6 29.4
      29.6 29.6 29.0 28.7 28.6 28.8 28.4 28.3 28.1 28.6 29.3 29.5
      29.9 29.8 29.1 28.7 29.2 28.8 28.7 28.8 28.9 29.1 30.1 30.4
      29.2 29.3 30.3 29.2 28.8 28.8 28.5 28.9 28.8 28.6 29.4 29.4
      29.2 29.7 29.4 29.0 28.5 28.4 28.3 28.4 28.7 29.1 29.5 29.9
      """),
    station("Colne", 1.49, 103.13, """
      27.9 27.3 27.0 26.5 26.3 25.5 25.0 25.0 25.4 25.5 25.8 26.5
      26.5 26.8 26.4 24.8 25.5 25.3 25.0 25.5 25.7 26.3 26.4 26.7
      26.3 27.1 26.3 26.2 25.8 25.6 25.3 25.5 24.7 25.4 26.0 26.4
      27.3 26.8 26.3 25.2 0.0 0.0 24.3 25.7 26.2 26.2 26.8 26.3
      26.4 26.7 25.8 25.8 24.8 25.0 25.0 25.6 26.4 26.2 25.9 26.3
      26.6 26.1 26.3 26.6 25.8 25.3 25.4 25.6 25.9 26.3 27.3 27.3
      26.7 27.0 26.3 25.8 25.3 25.5 24.4 25.0 25.5 26.1 26.6 26.3
      26.8 26.8 26.5 26.2 25.6 25.3 25.3 26.2 26.4 27.0 27.2 27.2
      27.2 27.7 26.7 26.7 26.2 25.7 25.9 26.2 27.1 27.7 27.9 27.8
      27.9 27.4 27.0 26.4 26.1 26.4 25.7 25.9 26.0 26.6 27.3 27.3
      26.9 26.5 26.5 26.4 26.5 26.0 25.9 25.1 25.9 26.1 27.0 26.7
      26.6 27.1 26.5 25.8 25.9 25.6 25.6 25.5 25.5 25.9 26.3 26.8
      27.2 26.9 26.3 25.8 25.8 25.9 25.6 25.9 26.1 26.6 27.3 27.7
      26.5 26.5 27.6 26.2 26.1 26.1 25.6 26.3 25.9 25.9 26.1 26.5
      26.3 26.7 26.6 26.2 25.9 25.6 25.5 25.4 25.8 26.6 26.7 27.2
      """),
    station("Denby", 1.1, 103.56, """
      29.7 28.9 28.5 28.1 27.8 27.1 26.5 26.8 26.8 27.3 27.8 28.0
      28.3 28.5 27.8 26.8 27.0 26.7 26.7 26.9 27.5 27.9 27.9 28.7
      28.3 28.7 28.1 27.6 27.4 27.1 26.8 27.3 26.2 27.1 27.7 28.0
      29.0 28.3 28.3 26.9 26.9 26.2 26.0 27.3 27.7 28.2 28.5 28.0
      28.0 28.2 27.3 27.3 26.5 26.7 26.4 27.3 27.8 27.9 27.5 27.8
      28.0 27.9 27.7 28.1 27.6 27.1 27.1 27.1 27.8 27.8 28.7 28.7
      28.1 28.5 27.9 27.1 27.1 27.3 26.3 26.7 27.2 27.6 28.5 28.1
      28.5 28.4 28.0 27.7 27.1 26.8 27.0 28.0 28.4 28.5 28.8 28.7
      28.9 29.7 28.5 28.1 27.8 27.5 27.6 28.1 28.5 29.2 29.4 29.5
      29.3 29.0 28.4 28.0 27.7 27.7 27.1 27.4 27.8 27.9 28.8 28.9
      28.3 28.0 27.9 28.1 28.1 27.5 27.2 26.6 27.7 27.6 28.6 28.2
      28.4 28.5 27.9 27.4 27.2 27.5 27.4 27.1 27.3 27.5 27.7 28.4
      28.8 28.3 27.9 27.3 27.7 27.4 27.2 27.4 27.9 28.1 28.7 29.1
      28.2 28.4 29.0 27.9 27.4 27.5 27.4 27.7 27.4 27.4 28.1 28.1
      28.0 28.3 28.2 28.0 27.6 27.0 27.2 26.8 27.4 28.0 28.3 28.8
      """),
  ]
}

// Brook has weather of its own, and a wild reading in 1902-07.
pub fn unlike_and_mistyped() -> List<Station> {
  [
    station("Ashby", 1.41, 103.92, """
      27.7 28.0 27.4 27.1 26.7 26.1 26.9 26.5 26.7 27.4 28.0 27.8
      28.0 27.4 27.0 26.7 26.0 25.3 24.9 25.6 26.2 26.5 26.9 26.7
      27.5 27.2 27.4 26.6 26.2 25.2 25.3 25.1 25.1 26.5 26.4 27.2
      27.5 27.5 27.4 27.0 27.0 26.3 26.0 26.0 26.0 26.5 26.8 27.4
      27.1 26.6 26.6 25.6 26.4 25.2 25.4 25.7 26.6 26.3 27.1 27.3
      27.5 27.2 27.3 26.5 26.5 26.2 26.7 25.6 26.6 27.3 27.3 27.8
      27.5 27.9 27.6 27.1 26.4 26.1 25.8 25.7 26.9 26.5 25.8 26.7
      26.9 27.2 26.9 26.8 26.4 26.4 26.0 26.1 27.0 27.3 27.2 28.2
      28.4 27.9 27.0 26.7 26.0 25.6 25.5 25.3 26.3 26.9 26.7 27.3
      27.5 27.8 27.9 27.0 26.7 26.1 25.6 26.0 26.9 27.2 27.4 27.5
      27.5 27.2 26.9 26.3 26.2 25.5 25.7 26.0 25.9 25.7 26.7 27.4
      27.5 26.9 26.7 26.7 26.3 26.3 25.8 26.4 26.8 27.0 26.8 27.0
      27.2 27.7 27.4 26.6 26.5 26.6 26.1 26.0 26.2 27.1 27.4 27.5
      27.6 27.4 26.6 27.1 26.7 26.3 26.2 26.5 26.3 26.6 27.3 27.0
      27.3 27.5 27.5 26.6 26.4 25.5 25.9 26.3 26.6 26.6 26.9 27.7
      """),
    station("Brook", 1.31, 103.23, """
      27.2 27.4 27.1 26.8 26.4 25.7 25.3 25.9 25.3 26.1 26.1 26.9
      26.8 27.0 27.0 26.4 25.7 25.9 26.0 26.6 26.7 26.6 27.4 27.5
      27.5 26.8 26.4 26.5 26.2 26.0 2.62 26.1 25.6 26.4 25.9 26.0
      26.5 26.9 27.0 26.5 26.1 25.1 26.2 26.2 26.4 26.3 27.4 27.4
      27.5 27.0 26.8 26.6 26.2 25.8 25.5 26.1 26.6 27.2 27.6 27.8
      27.6 27.7 27.2 26.3 25.6 25.0 25.6 26.5 26.1 25.9 26.1 26.8
      27.0 27.6 26.9 26.7 26.4 26.1 25.3 25.6 26.3 25.9 26.8 27.7
      27.7 27.5 27.1 27.0 26.5 26.0 27.0 27.8 27.4 28.0 28.6 28.8
      29.5 28.7 28.3 27.6 26.8 27.2 26.7 26.9 27.0 28.1 28.7 28.5
      29.1 28.4 28.1 28.0 27.8 27.3 26.2 27.1 27.5 28.3 29.2 28.8
      29.0 28.1 28.4 28.0 27.9 27.1 27.0 27.1 27.1 28.1 27.6 27.7
      27.9 27.8 27.4 28.0 27.3 27.6 26.9 26.2 27.3 28.3 28.8 29.2
      28.8 28.4 28.1 27.9 27.7 27.1 26.9 27.3 27.6 28.2 28.2 29.0
      29.2 28.7 28.4 27.6 27.4 27.8 27.5 27.1 27.2 27.6 27.7 28.0
      28.5 28.2 28.3 28.1 27.3 27.7 27.8 27.6 27.7 28.1 29.2 28.8
      """),
    station("Colne", 1.62, 103.05, """
      28.4 28.8 28.1 28.0 27.4 26.8 27.6 27.2 27.6 28.2 28.4 28.5
      28.8 28.0 27.7 27.5 26.8 25.9 25.5 26.2 26.6 27.2 27.8 27.7
      28.0 28.2 28.0 27.4 26.8 26.0 26.0 25.6 25.8 27.3 26.9 28.0
      28.5 28.0 28.0 27.9 27.5 27.1 26.7 26.6 26.7 27.5 27.6 28.5
      27.8 27.6 27.3 26.5 27.1 26.0 26.2 26.4 27.4 27.0 28.2 28.1
      28.0 28.0 28.1 27.2 26.9 26.9 27.5 26.4 27.6 28.1 28.2 28.6
      28.3 28.9 28.6 27.8 27.2 27.0 26.4 26.6 27.7 27.3 26.5 27.6
      27.7 28.0 27.9 27.5 27.4 27.2 26.9 26.8 27.9 28.2 28.0 29.1
      29.0 28.3 27.8 27.8 26.6 26.4 26.2 26.1 27.3 27.5 27.2 28.0
      28.4 28.6 28.6 27.8 27.2 27.0 26.3 26.7 27.8 28.1 28.1 28.0
      27.8 27.7 27.5 27.1 26.7 26.3 26.3 26.7 26.7 26.6 27.2 28.1
      28.0 28.0 27.7 27.7 27.0 27.1 26.8 27.0 27.5 27.7 27.6 27.6
      28.1 28.1 27.8 27.5 27.2 27.1 26.9 26.9 26.8 27.9 28.4 28.2
      28.5 28.2 27.6 27.7 27.7 26.9 26.7 27.0 27.2 27.5 28.2 27.7
      28.1 28.4 28.3 27.1 27.1 26.4 26.8 27.2 27.6 27.5 27.7 28.4
      """),
    station("Denby", 1.2, 103.89, """
      28.9 29.2 28.3 28.5 27.5 27.1 27.8 27.4 27.7 28.5 28.9 29.0
      29.2 28.4 28.2 27.6 26.8 26.3 26.0 26.4 26.9 27.6 28.2 28.1
      28.3 28.3 28.4 27.6 27.3 26.5 26.5 26.1 26.3 27.6 27.4 28.4
      28.8 28.4 28.7 27.9 27.8 27.3 26.9 27.0 27.3 27.5 28.0 28.7
      28.2 27.8 27.8 26.7 27.4 26.6 26.5 26.7 27.8 27.3 28.2 28.4
      28.7 28.3 28.3 27.7 27.2 27.4 27.8 26.7 27.9 28.5 28.4 28.8
      28.8 29.3 28.6 27.8 27.8 27.1 27.0 26.9 28.0 27.7 26.7 27.7
      28.0 28.6 28.1 27.9 27.7 27.4 27.2 27.2 28.2 28.5 28.4 29.5
      29.4 28.9 28.1 27.9 27.2 26.5 26.5 26.6 27.6 27.8 27.7 28.5
      28.6 28.9 29.1 28.3 27.7 27.4 26.8 27.5 27.9 28.3 28.6 28.6
      28.3 28.0 28.1 27.3 27.1 26.5 26.8 26.8 26.8 26.8 27.6 28.6
      28.5 28.3 27.8 27.7 27.3 27.3 27.0 27.3 27.8 27.8 27.7 28.2
      28.4 28.7 28.3 27.4 27.4 27.6 27.2 27.3 27.4 28.0 28.7 28.5
      28.7 28.6 27.8 28.3 28.1 27.0 27.1 27.4 27.3 27.8 28.4 28.1
      28.5 28.5 28.7 27.7 27.4 27.0 27.4 27.3 27.7 27.7 28.1 28.7
      """),
    station("Eaton", 1.83, 103.32, """
      27.6 28.2 27.2 27.0 26.4 26.1 26.7 26.6 26.7 27.2 27.8 27.9
      28.1 27.4 27.0 26.3 25.6 25.0 25.0 25.3 25.9 26.3 26.9 27.0
      27.2 27.5 27.4 26.6 26.2 25.2 25.3 24.8 25.3 26.4 26.2 27.1
      27.7 27.4 27.3 27.1 27.0 26.1 26.2 25.9 25.8 26.4 26.8 27.6
      27.1 26.7 26.4 25.6 26.4 25.3 25.4 25.5 26.7 26.5 27.5 27.2
      27.4 27.2 27.3 26.3 26.1 25.9 26.7 25.6 26.6 27.0 27.2 27.6
      27.4 28.0 27.3 26.9 26.4 26.2 26.1 25.6 27.0 26.7 25.7 26.5
      26.9 27.3 27.3 26.7 26.2 26.5 26.0 26.0 27.1 27.2 27.3 28.3
      28.1 27.7 27.0 26.8 26.0 25.5 25.1 25.4 26.2 26.6 26.5 27.4
      27.2 27.5 28.0 27.0 26.5 26.0 25.7 26.1 27.0 27.2 27.3 27.3
      27.2 26.9 26.9 26.2 25.7 25.3 25.8 25.6 25.7 25.6 26.5 27.4
      27.1 27.2 26.8 26.7 26.1 26.1 26.1 26.4 26.6 27.0 26.8 26.8
      27.3 27.3 27.2 26.6 26.3 26.4 26.0 26.1 26.3 26.8 27.5 27.4
      27.5 27.4 26.9 27.0 26.7 26.2 26.1 26.3 26.4 26.6 27.3 26.7
      27.5 27.4 27.3 26.5 26.5 25.9 25.9 26.4 26.6 26.6 27.0 27.8
      """),
  ]
}

// Brook rises by 2 degrees in 1905-01, and is also there as Brook2 and Brook3.
pub fn copies_and_one_other() -> List<Station> {
  stations: List<Station> = [
    station("Ashby", 45.315, 0.054, """
      4.9 6.8 7.4 11.5 15.5 16.1 18.7 19.6 15.2 14.1 8.5 6.8
      4.8 5.6 9.0 11.5 15.0 16.9 20.6 16.6 16.5 11.1 8.8 3.5
      3.6 9.8 7.6 15.4 19.7 16.5 15.9 20.1 16.3 10.3 9.3 4.7
      3.5 5.0 7.4 11.0 15.7 20.2 14.4 17.6 16.5 15.3 10.7 4.6
      8.2 6.9 8.9 14.6 15.1 20.5 19.4 13.7 18.4 11.2 11.2 6.2
      3.1 5.7 11.0 7.9 16.4 17.4 17.1 19.5 18.2 11.2 5.5 3.7
      5.7 6.0 7.9 14.9 11.6 16.0 18.8 21.5 15.5 9.2 6.8 7.1
      9.0 7.8 5.0 12.1 16.5 17.6 21.3 17.2 15.6 12.2 8.1 7.2
      6.7 8.7 8.4 14.7 17.5 17.5 19.8 18.0 14.1 10.5 10.2 9.1
      2.8 5.1 10.4 12.0 17.6 19.2 20.0 18.2 20.6 13.0 5.7 3.6
      """),
    station("Brook", 45.351, 0.024, """
      4.2 6.4 7.3 12.0 16.4 17.5 20.4 21.1 16.4 14.4 8.3 6.1
      4.1 5.0 9.0 12.0 15.9 18.4 22.2 18.3 17.1 11.5 8.3 3.0
      3.3 9.5 7.6 15.9 20.5 17.8 17.3 21.7 17.5 10.5 9.2 4.0
      2.9 4.4 7.1 11.4 16.6 21.6 16.1 19.1 17.3 15.5 10.6 4.1
      7.3 6.2 9.0 15.3 15.7 22.0 20.9 15.4 19.0 11.7 11.0 5.5
      4.7 7.2 12.8 10.4 19.6 20.9 20.6 23.0 21.4 13.6 7.4 5.2
      6.7 7.5 9.7 17.6 14.6 19.4 22.3 24.5 18.3 11.6 8.7 8.8
      10.4 9.2 6.9 14.6 19.4 21.0 24.8 20.9 18.3 14.4 10.0 8.5
      7.9 10.3 10.2 17.1 20.6 21.2 23.4 21.4 17.2 13.0 11.7 10.9
      4.2 7.0 12.0 14.6 20.6 22.4 23.3 21.7 23.7 15.4 7.4 5.1
      """),
  ]
  stations + [Station { ..stations[1], id: "Brook2" }, Station { ..stations[1], id: "Brook3" }]
}

// The same with three sound stations, and Brook3 begins a year late.
pub fn copies_and_three_others() -> List<Station> {
  stations: List<Station> = [
    station("Ashby", 45.284, 0.567, """
      -0.5 0.6 7.3 9.8 11.5 16.5 15.2 15.7 12.2 6.6 3.4 2.1
      0.6 3.2 3.7 7.1 11.5 13.6 15.6 13.8 12.8 8.7 3.1 -4.9
      1.2 -0.0 3.5 6.6 15.0 15.1 14.4 17.0 13.1 10.1 6.6 3.0
      1.1 0.4 3.4 9.3 14.7 13.1 15.7 13.9 12.0 9.9 2.9 0.3
      -2.3 -1.1 2.9 4.9 9.8 17.4 17.2 15.1 9.9 8.4 5.3 2.3
      0.9 2.3 4.8 9.2 11.3 15.3 19.2 15.8 10.6 8.4 4.4 0.7
      0.8 2.9 5.2 8.2 12.4 14.7 16.1 15.8 13.0 9.0 1.7 1.8
      -0.4 -1.0 4.6 9.8 12.6 18.3 14.1 15.3 10.1 10.5 6.1 -0.6
      0.4 1.1 4.8 11.0 11.7 16.2 15.5 13.8 12.0 5.4 2.4 0.4
      -0.5 2.8 4.7 8.4 10.4 13.9 16.3 14.8 11.6 8.0 2.3 1.8
      """),
    station("Brook", 45.479, 0.209, """
      -3.4 -2.1 4.4 7.7 10.4 15.2 14.7 14.7 10.4 5.0 1.1 -0.9
      -2.3 0.0 1.0 5.2 9.8 12.6 14.7 12.8 11.5 6.7 0.9 -7.3
      -1.7 -2.6 0.9 4.7 13.4 14.0 13.6 16.0 11.8 8.2 4.1 0.0
      -1.9 -2.0 1.2 7.2 13.4 12.0 14.8 12.7 10.4 7.9 0.7 -2.2
      -5.3 -3.9 0.6 3.1 8.5 16.2 16.3 14.3 8.8 6.4 2.7 -0.1
      0.1 1.5 4.7 9.1 12.0 16.4 20.0 16.6 11.2 8.6 3.8 0.1
      -0.2 2.2 5.1 8.2 12.9 15.5 17.3 16.9 13.6 8.9 1.3 1.2
      -1.2 -1.6 4.2 9.9 13.3 19.1 15.3 16.5 10.8 10.4 6.0 -1.5
      -0.3 0.1 4.3 11.2 12.7 17.1 16.6 15.0 12.9 5.5 2.1 -0.2
      -1.1 2.1 4.4 8.8 11.4 14.9 17.2 15.9 12.5 8.2 2.0 1.1
      """),
    station("Colne", 45.137, 0.371, """
      0.4 1.7 9.0 12.6 14.9 19.9 19.3 19.7 15.1 9.2 5.6 3.4
      1.6 4.1 5.4 9.6 14.5 17.5 19.6 17.6 16.1 11.2 5.1 -3.8
      2.4 1.5 5.3 9.0 17.9 18.8 18.6 21.0 16.3 12.6 8.4 3.8
      2.0 1.9 5.3 11.9 17.7 16.8 19.5 17.5 15.3 12.3 4.9 1.7
      -1.1 0.3 5.1 7.7 13.2 21.0 20.9 18.7 13.4 10.9 6.9 3.7
      2.2 3.7 7.1 11.7 14.2 19.2 23.2 19.2 13.8 11.0 6.3 1.9
      1.8 4.0 7.3 10.8 15.5 18.1 20.0 19.4 16.0 11.4 3.2 3.2
      0.8 0.5 6.4 12.2 15.4 21.9 18.3 19.2 13.2 13.0 8.3 0.9
      2.0 2.3 6.8 13.6 15.3 19.8 19.5 17.6 15.3 8.1 4.4 1.8
      0.8 4.1 6.7 11.1 13.9 17.5 20.1 18.7 15.0 10.7 4.3 3.0
      """),
    station("Denby", 45.25, 0.29, """
      2.6 3.9 10.8 14.1 16.6 21.7 20.9 21.3 17.1 11.1 7.4 5.3
      3.6 6.1 7.2 11.4 16.1 19.1 21.4 19.4 18.1 13.0 7.0 -1.6
      4.5 3.3 6.8 10.9 19.8 20.6 20.2 22.5 17.9 14.4 10.2 6.0
      4.1 3.7 6.9 13.6 19.6 18.6 21.6 19.3 17.0 14.0 7.0 3.7
      1.0 2.1 6.9 9.5 15.1 22.7 22.6 20.5 15.1 12.8 8.8 5.6
      4.0 5.8 9.1 13.4 16.1 21.0 24.9 21.1 15.8 12.7 8.0 3.7
      3.8 6.1 9.0 12.6 17.3 20.2 22.0 21.4 17.9 13.4 5.3 5.3
      2.5 2.5 8.6 13.9 17.5 23.7 20.2 20.8 15.2 14.7 10.3 2.5
      3.6 4.2 8.7 15.4 17.1 21.7 21.4 19.3 17.3 9.9 6.3 3.8
      2.7 6.1 8.9 12.8 15.8 19.4 21.7 20.2 16.7 12.5 6.3 4.9
      """),
  ]
  var late = Station { ..stations[1], id: "Brook3" }
  keep_months(edit late, month => month >= 1901 * 12)
  stations + [Station { ..stations[1], id: "Brook2" }, late]
}

// Brook rises by 2 degrees in 1905-01. Colne2 is a tenth off Colne in this many of 120 months.
pub fn near_copy(differing: Size) -> List<Station> {
  stations: List<Station> = [
    station("Ashby", 45.457, 0.523, """
      -0.5 0.2 3.4 6.1 13.9 15.2 16.9 16.4 8.6 10.0 6.4 1.7
      0.8 -0.8 5.7 8.7 13.3 15.4 19.8 16.7 14.3 9.9 1.8 -2.1
      -1.7 1.3 5.6 7.9 8.5 15.7 17.3 13.3 10.3 12.6 5.8 1.6
      -0.3 1.5 3.6 8.2 11.8 14.2 16.2 18.2 11.0 5.4 3.3 0.0
      -1.5 1.4 4.4 6.3 11.1 16.2 15.8 15.0 14.1 7.9 2.9 1.2
      -1.0 0.5 4.1 6.6 11.6 12.3 16.5 16.8 13.7 7.7 5.5 -2.5
      -1.3 2.6 5.0 9.9 12.6 17.4 16.3 17.2 11.8 7.4 3.6 -1.1
      -1.4 0.1 2.7 8.7 11.1 15.2 15.3 13.0 12.7 8.0 0.5 2.0
      -0.9 1.4 3.3 8.7 13.9 15.5 19.2 14.4 11.4 9.0 6.8 -0.9
      -1.8 2.8 4.0 7.8 15.0 13.1 16.6 15.0 15.0 8.4 3.2 -1.3
      """),
    station("Brook", 45.331, 0.168, """
      -0.5 0.0 2.6 4.7 11.1 12.0 13.8 13.2 6.1 8.5 5.8 1.5
      0.6 -1.2 4.8 7.2 10.9 12.6 16.4 13.2 11.7 8.2 1.1 -2.0
      -1.7 1.4 4.8 6.1 5.8 12.8 14.0 10.5 8.0 10.8 4.6 1.4
      -0.2 1.5 2.8 6.8 9.4 10.9 12.8 14.7 8.6 3.8 2.5 0.3
      -1.2 1.4 3.8 4.6 8.6 13.0 12.7 11.8 11.6 6.7 2.1 1.0
      1.2 2.4 5.1 6.9 11.3 11.3 14.9 15.6 13.2 8.4 6.9 -0.6
      1.0 4.5 6.3 10.0 12.3 16.5 14.9 16.4 11.5 8.1 4.7 0.8
      0.7 2.0 4.1 9.0 10.7 14.1 14.1 12.2 12.2 8.3 1.8 3.9
      1.0 3.5 4.7 9.2 13.3 14.4 17.6 13.4 11.1 9.3 8.4 0.9
      0.4 4.6 5.2 8.5 14.2 12.2 15.2 13.9 14.3 9.1 4.8 0.5
      """),
    station("Colne", 45.278, 0.323, """
      0.7 1.3 3.9 7.0 14.5 15.9 18.0 17.1 9.5 11.0 7.6 2.6
      1.9 0.2 6.7 9.7 14.5 16.3 20.5 16.8 14.9 10.6 2.8 -1.1
      -0.7 2.3 6.5 9.0 8.9 16.7 18.0 14.4 11.2 13.5 6.7 2.8
      0.8 2.4 4.5 9.5 12.4 14.9 16.7 18.6 11.6 6.4 4.3 1.6
      -0.4 2.5 5.0 7.1 12.1 16.7 16.5 15.5 15.0 8.9 3.8 2.0
      0.2 1.5 4.8 7.6 12.4 13.3 16.7 17.4 14.3 8.7 6.5 -1.7
      -0.1 3.7 6.0 10.6 13.4 17.8 16.7 18.0 12.7 8.3 4.5 0.0
      -0.3 1.1 3.7 9.5 11.6 15.7 15.9 13.9 13.4 8.6 1.6 2.9
      0.1 2.4 4.5 9.5 14.3 16.2 19.8 15.1 12.4 9.6 7.8 0.1
      -0.8 3.8 5.1 8.6 15.5 14.0 17.1 15.6 15.6 9.3 4.5 -0.2
      """),
  ]
  var readings = copy stations[2].record.readings
  for i in 0..differing {
    readings[4 + 9 * i].temperature += if i % 2 == 0 { -0.1 } else { 0.1 }
  }

  stations + [Station { ..stations[2], id: "Colne2", record: Record { readings } }]
}

// Brook rises in 1918-10, more in summer than in winter, and just fifteen readings follow.
pub fn late_uneven_jump() -> List<Station> {
  [
    station("Ashby", 45.128, 0.09, """
      0.2 0.3 1.9 6.3 10.7 16.2 14.5 17.1 12.1 5.9 2.7 -2.4
      -0.4 -4.1 6.2 8.4 10.0 13.4 17.2 12.2 12.4 5.2 2.0 0.3
      -0.6 0.2 1.8 6.3 11.7 10.1 17.0 13.5 9.4 7.7 1.0 -0.7
      -1.4 0.1 1.6 8.7 11.1 11.9 15.4 13.5 10.1 6.2 2.0 -1.6
      -1.0 -0.3 3.3 5.4 10.5 13.0 16.9 13.6 10.8 9.1 1.4 1.9
      -0.5 -1.0 0.9 7.0 9.3 12.9 14.0 14.0 11.3 4.0 3.8 -2.3
      -1.3 -1.7 2.2 4.3 14.2 12.4 13.9 15.3 10.8 4.8 2.9 1.5
      -0.0 0.6 2.7 7.6 10.7 14.0 16.9 12.3 14.5 5.4 2.6 0.2
      -0.7 2.9 1.3 6.8 11.5 15.3 15.1 12.5 10.1 7.5 4.6 -1.8
      0.9 1.0 1.1 10.4 13.2 11.2 15.4 14.1 13.1 4.5 3.4 2.0
      -1.9 0.1 4.2 4.6 7.8 12.5 16.4 13.4 9.8 6.3 3.5 -0.1
      0.3 -0.1 3.5 7.7 9.5 11.5 12.7 15.1 9.9 5.1 4.5 -0.2
      0.1 2.4 1.1 5.3 11.5 15.1 12.5 14.5 13.5 7.6 2.3 1.5
      1.9 2.1 3.9 8.0 12.3 13.6 15.4 13.0 9.0 5.4 3.1 -1.8
      0.5 2.6 1.1 8.9 13.1 14.2 14.7 12.3 10.3 7.5 2.7 -1.3
      -1.6 -1.2 1.6 8.7 10.5 11.8 15.2 13.4 10.7 6.2 4.5 -1.1
      -1.9 -2.9 3.5 5.7 11.9 14.2 15.4 14.2 10.2 5.0 2.6 1.6
      -3.5 0.1 3.0 5.6 9.0 14.7 12.6 17.4 10.0 7.7 1.0 -1.7
      -1.6 0.1 4.9 9.3 12.7 12.3 12.1 14.7 11.9 8.3 2.1 -1.2
      -0.7 -1.7 1.3 8.9 10.0 12.2 14.2 13.9 12.5 7.7 4.6 1.6
      """),
    station("Brook", 45.492, 0.512, """
      2.1 1.8 4.9 9.5 14.7 21.1 19.3 21.5 16.2 9.1 5.3 -0.1
      1.3 -2.0 8.8 11.6 14.0 17.9 22.0 16.8 16.2 8.4 4.4 2.4
      1.4 1.8 4.3 9.9 15.7 14.6 22.0 17.7 13.4 11.1 3.5 1.5
      0.6 2.5 4.3 11.6 15.0 16.7 20.2 17.6 13.8 9.8 5.1 0.1
      0.8 1.9 6.4 8.2 14.5 17.4 21.9 18.1 14.9 12.3 3.8 4.1
      1.3 1.0 2.8 9.7 13.5 17.4 18.8 19.0 15.2 7.4 6.0 -0.4
      0.4 0.6 5.0 7.6 18.3 16.6 18.7 19.7 14.6 8.3 5.8 3.6
      2.1 2.6 5.5 11.4 14.6 18.7 21.8 16.3 18.5 8.5 5.2 2.4
      1.3 5.1 4.1 10.3 15.8 19.6 19.9 16.7 14.3 11.0 7.1 0.7
      3.1 3.5 3.7 13.5 16.7 15.3 19.9 18.3 17.1 7.5 6.2 3.6
      0.2 2.2 7.0 7.8 11.7 17.2 20.6 18.1 13.7 9.5 6.1 2.0
      2.2 2.5 6.1 11.1 13.1 16.3 17.0 19.0 13.3 8.1 7.1 1.9
      2.2 4.0 3.9 8.7 15.8 19.2 17.2 19.1 17.5 10.7 4.8 3.6
      3.7 4.0 6.8 11.7 16.3 18.3 20.0 17.5 13.2 8.3 5.7 0.3
      2.6 4.8 3.4 12.5 17.2 19.0 19.3 17.3 14.3 10.7 5.4 0.7
      0.0 1.0 4.2 11.9 14.4 16.5 19.7 18.1 14.7 9.6 7.2 1.1
      -0.0 -1.0 5.6 8.7 16.1 18.4 20.0 18.7 14.0 8.5 5.1 3.2
      -1.5 2.1 6.3 8.8 13.1 19.2 17.0 21.8 14.1 10.3 3.5 0.2
      0.2 1.9 7.7 12.3 16.4 16.7 16.8 19.1 15.7 13.3 6.7 2.9
      2.4 1.6 5.7 14.5 16.4 19.1 21.3 21.2 18.5 13.6 9.1 5.6
      """),
    station("Colne", 45.588, 0.372, """
      -1.2 -1.4 1.6 5.0 10.1 15.9 14.4 16.9 11.5 4.8 1.9 -3.6
      -2.0 -5.4 5.3 7.7 9.2 13.2 16.6 11.6 11.6 4.6 1.2 -1.0
      -1.5 -1.3 0.6 5.8 11.1 9.7 16.9 12.9 9.0 6.9 -0.3 -1.8
      -2.4 -0.9 0.4 7.6 10.5 11.5 14.9 12.8 8.9 5.5 1.3 -2.7
      -2.4 -1.7 2.7 4.3 9.6 12.3 16.6 13.1 10.7 8.1 -0.0 0.8
      -2.0 -2.4 -0.5 6.2 8.9 12.3 13.6 13.5 10.6 3.6 2.7 -3.8
      -2.5 -2.6 1.3 3.4 13.7 11.8 13.5 14.8 10.2 4.1 2.1 0.1
      -1.2 -0.7 1.9 7.5 9.9 14.0 16.4 11.8 14.1 4.6 1.9 -0.7
      -1.8 1.7 0.4 5.9 11.2 14.9 14.7 11.9 9.7 6.5 3.4 -2.8
      -0.0 0.1 0.2 9.5 12.2 10.2 15.0 13.8 12.8 3.4 2.5 0.1
      -2.9 -1.0 3.1 3.8 6.8 12.1 15.4 12.8 9.0 5.5 2.2 -1.0
      -1.0 -1.2 2.6 6.8 8.6 11.1 11.5 14.4 8.6 3.7 3.5 -1.2
      -1.1 1.5 0.3 5.0 11.3 14.4 12.0 14.0 12.8 6.6 1.2 0.4
      0.5 1.1 3.5 7.2 11.5 13.3 15.0 13.0 8.7 4.1 2.2 -3.2
      -1.0 1.6 -0.2 8.4 12.5 14.2 14.1 12.0 9.5 6.2 1.4 -2.5
      -3.0 -2.3 0.8 7.8 9.6 11.5 14.4 13.0 10.4 5.4 3.9 -2.1
      -3.2 -4.4 2.2 4.6 11.3 13.4 14.8 13.5 9.0 4.3 1.8 0.4
      -4.7 -1.4 2.3 4.8 8.6 14.0 12.1 17.0 9.4 6.2 -0.3 -2.6
      -3.1 -1.2 4.2 8.3 12.1 11.6 11.6 14.0 11.2 7.4 1.0 -1.6
      -2.3 -3.1 0.2 8.6 9.5 11.5 13.8 13.9 11.7 7.6 3.5 0.4
      """),
    station("Denby", 45.201, 0.258, """
      -1.9 -1.9 0.6 4.8 9.7 15.4 13.9 16.2 11.3 4.2 0.9 -4.0
      -2.2 -6.3 4.8 7.2 8.9 12.5 16.1 11.2 11.2 3.8 0.6 -1.7
      -2.4 -2.0 0.1 4.9 10.7 9.5 16.5 12.8 8.5 6.1 -0.5 -2.8
      -3.4 -1.6 -0.2 7.1 10.0 11.7 14.4 12.6 8.9 5.0 0.2 -3.6
      -3.1 -2.4 2.1 4.0 9.3 12.2 16.2 12.6 10.0 7.8 -0.4 -0.1
      -2.8 -2.8 -0.8 5.8 8.4 11.9 13.0 13.3 10.3 3.2 2.0 -4.2
      -3.1 -3.7 0.3 2.9 13.2 11.7 13.6 14.3 9.6 3.6 1.3 -0.6
      -2.1 -1.3 1.0 6.6 9.4 13.2 16.3 11.4 13.7 4.1 1.0 -1.5
      -2.6 1.0 0.2 5.4 10.6 14.3 14.3 11.7 8.9 6.2 3.0 -3.3
      -0.8 -0.5 -0.1 8.9 11.7 10.1 14.6 13.2 12.3 3.0 1.7 -0.3
      -3.6 -1.8 2.7 3.3 6.5 11.9 15.5 12.6 8.6 4.6 1.6 -1.7
      -1.3 -1.8 1.9 6.3 8.2 10.5 11.9 14.0 8.4 3.6 3.0 -2.0
      -1.8 0.3 -0.2 4.1 10.6 14.1 11.8 13.7 12.8 5.8 1.0 -0.2
      -0.3 0.5 3.1 7.0 11.1 12.7 14.8 12.1 7.9 3.2 1.3 -3.8
      -1.5 0.8 -0.5 7.8 11.9 13.4 13.9 11.5 9.1 5.9 1.1 -3.1
      -3.6 -3.0 0.0 7.0 9.4 11.2 14.5 12.5 9.8 5.1 2.8 -2.8
      -3.9 -4.8 1.8 4.3 10.7 13.3 14.7 13.4 9.1 3.9 1.1 -0.1
      -5.5 -2.2 1.7 4.2 7.7 13.7 11.5 16.5 9.0 5.9 -0.7 -3.4
      -3.5 -2.0 3.2 7.7 11.4 11.4 11.2 13.7 10.6 7.1 0.6 -3.0
      -3.0 -3.8 -0.2 7.7 9.0 11.4 13.4 13.4 11.3 6.7 2.7 0.0
      """),
    station("Eaton", 45.111, 0.404, """
      5.6 5.6 7.7 11.6 16.6 22.4 21.1 23.0 18.2 11.4 8.4 3.2
      5.0 1.2 11.8 14.2 15.9 19.5 23.3 18.4 18.4 10.8 7.4 5.6
      5.0 5.1 7.3 12.2 17.7 16.6 23.7 19.8 15.5 13.7 6.7 4.2
      4.2 5.8 7.2 14.5 17.0 18.1 21.2 19.3 15.8 12.1 7.7 3.6
      4.2 5.1 9.2 11.1 16.5 19.0 23.4 19.9 17.1 14.7 6.9 7.2
      4.5 4.0 6.2 12.5 15.4 19.0 20.4 20.7 17.2 9.9 9.1 3.0
      4.2 3.5 8.2 10.2 20.3 18.4 20.2 21.6 17.0 10.8 8.8 6.8
      5.4 5.9 8.4 13.8 16.6 20.3 23.4 18.5 20.6 11.1 8.3 5.7
      5.0 8.3 7.2 12.6 17.9 21.4 21.3 18.7 16.1 13.2 10.0 3.9
      6.4 6.4 6.9 15.6 19.1 17.0 21.9 20.2 19.2 9.8 9.1 7.0
      3.8 5.4 9.7 10.1 13.6 19.0 22.3 19.1 15.5 12.1 8.8 5.4
      5.6 5.6 8.9 13.5 15.3 17.7 18.5 21.1 16.0 10.6 10.0 5.4
      5.3 7.7 6.8 11.1 17.4 20.9 18.8 20.9 20.0 13.4 8.1 7.1
      7.1 7.6 9.9 14.0 18.3 19.9 21.4 19.3 15.0 10.7 8.5 3.3
      5.8 7.9 6.7 15.0 19.2 20.9 21.0 18.7 16.2 13.2 8.5 4.4
      3.6 4.3 7.2 14.5 16.5 18.4 21.4 19.7 16.6 12.2 10.0 4.5
      3.4 2.5 8.7 11.6 17.7 20.2 21.4 20.6 16.3 10.9 8.3 7.0
      2.1 5.4 8.8 11.4 14.9 20.6 18.5 23.3 16.0 13.0 6.3 3.7
      3.7 5.5 10.5 14.9 18.8 18.4 18.2 20.8 17.6 14.0 7.7 4.6
      4.5 3.6 6.7 14.9 16.1 18.3 20.5 20.0 17.9 13.8 10.0 7.2
      """),
  ]
}

// From 1910-01 on, Brook's winters are 1.5 degrees colder, and its summers that much warmer.
pub fn winters_down_summers_up() -> List<Station> {
  [
    station("Ashby", 45.192, 0.111, """
      1.4 0.7 5.3 10.7 12.0 17.5 18.4 15.6 13.8 7.6 4.1 -1.5
      -0.4 4.1 3.7 7.9 11.8 18.2 17.0 18.8 13.1 11.2 6.4 4.7
      -2.3 0.7 7.6 8.3 10.0 15.9 17.0 17.9 14.7 12.0 3.7 2.7
      0.9 2.2 5.1 8.9 13.9 16.3 12.5 17.2 15.0 8.1 5.9 3.5
      4.5 1.6 6.0 10.8 17.4 16.1 15.3 19.3 14.7 10.0 3.0 2.2
      0.1 3.5 7.1 10.7 14.3 17.3 16.7 17.2 14.7 11.9 4.2 1.4
      -2.4 4.1 4.0 10.4 11.9 15.3 18.2 18.0 10.0 10.5 5.4 2.9
      2.9 -0.4 4.8 7.8 15.4 16.0 15.8 15.8 13.3 9.9 6.1 -0.6
      -2.3 4.1 2.3 11.5 14.1 16.5 16.9 16.9 12.5 8.0 4.4 3.4
      0.5 0.9 4.8 9.3 12.8 16.6 19.3 16.8 17.8 8.5 6.7 5.1
      -1.1 1.2 3.9 11.2 13.6 20.2 18.1 16.8 13.7 8.1 6.8 1.6
      -0.3 1.9 6.9 9.9 11.7 15.0 20.8 18.9 17.0 9.7 7.1 3.9
      -0.8 3.7 4.8 9.1 14.4 17.8 20.3 19.3 10.6 9.6 3.8 1.6
      3.1 1.2 3.7 7.8 15.7 16.9 16.5 14.6 10.1 9.3 6.4 -0.2
      -1.3 3.2 1.9 6.5 10.2 17.9 19.5 19.4 13.5 8.1 9.0 1.3
      0.7 -0.4 1.2 7.2 13.0 19.2 20.8 16.0 18.1 9.4 4.1 4.2
      1.9 2.4 2.8 12.1 14.0 18.4 18.6 16.4 12.9 9.7 4.6 2.9
      -0.7 1.7 7.4 7.7 13.4 16.2 18.0 19.4 12.3 8.9 6.6 2.9
      1.1 3.2 5.2 5.2 14.0 18.3 18.5 15.9 13.2 9.1 7.3 2.8
      2.7 1.5 6.5 10.9 11.8 15.6 17.7 19.0 11.2 8.8 3.6 -0.1
      """),
    station("Brook", 45.696, 0.036, """
      5.2 4.4 9.6 14.2 16.0 21.0 22.3 19.2 17.8 11.2 8.0 2.3
      3.6 7.9 7.3 11.8 15.7 21.6 20.5 22.0 16.6 15.2 10.3 8.6
      1.4 4.6 11.0 12.1 13.7 19.8 20.8 21.6 18.6 15.9 7.6 6.5
      5.0 6.4 9.2 12.8 17.8 20.1 16.4 20.7 18.7 11.8 9.7 7.4
      8.4 5.5 10.0 14.8 21.2 19.5 19.6 22.8 18.5 13.8 6.6 6.1
      4.0 7.6 11.0 14.4 18.1 20.8 20.5 20.7 18.5 15.9 8.2 5.2
      1.4 8.2 8.2 14.4 15.5 19.2 21.6 21.1 14.2 14.5 9.3 7.0
      6.6 3.7 8.7 11.6 18.8 19.5 19.5 19.3 17.1 13.7 10.1 3.5
      1.7 8.5 6.0 15.7 18.0 20.5 20.8 20.6 15.9 12.1 8.1 7.7
      4.3 5.0 8.7 13.4 16.4 20.2 23.1 20.1 21.4 12.1 10.8 8.8
      1.3 3.4 7.9 15.0 16.8 25.2 23.6 22.1 17.9 12.0 10.4 4.1
      2.2 4.0 10.7 14.3 15.2 20.5 26.0 24.0 20.9 13.7 10.9 6.4
      1.6 6.1 9.0 12.6 18.4 23.0 25.7 25.1 14.5 13.5 7.3 4.0
      5.5 3.8 7.5 11.5 19.4 21.9 21.8 19.9 14.0 12.9 10.3 1.9
      1.1 5.7 5.8 10.4 13.6 22.8 24.9 24.5 17.3 11.5 12.7 4.1
      3.1 2.0 5.0 11.2 16.9 24.3 25.6 21.2 22.1 13.5 7.5 6.8
      4.7 5.3 7.0 15.6 18.2 23.6 24.0 21.9 16.6 13.3 8.6 5.3
      1.4 4.5 11.3 11.5 16.9 21.6 23.3 24.5 16.2 12.8 10.9 5.0
      3.8 5.6 9.1 8.9 17.8 23.5 23.3 21.3 16.4 13.0 11.2 5.0
      5.3 3.7 10.5 15.0 15.6 20.7 22.9 23.8 15.0 12.6 7.5 2.6
      """),
    station("Colne", 45.548, 0.12, """
      6.1 5.1 9.5 13.6 15.0 19.5 20.7 17.8 16.5 10.6 8.4 2.6
      4.1 8.2 7.3 11.2 14.7 20.2 18.9 21.0 15.4 14.4 10.3 9.0
      1.8 5.1 11.3 11.7 12.9 18.2 19.1 20.4 17.7 15.5 7.7 6.8
      5.6 6.7 9.1 12.6 16.9 18.8 15.0 19.2 17.5 11.3 10.0 7.7
      9.2 6.0 9.8 14.2 20.1 18.3 17.9 21.3 17.2 13.3 6.6 6.8
      4.8 8.3 10.7 14.1 17.3 19.4 18.9 19.1 17.5 15.3 8.6 5.6
      2.3 8.6 7.8 14.0 14.4 17.9 20.0 20.2 12.9 14.1 9.5 7.4
      7.2 3.9 8.7 11.2 18.0 18.3 17.7 18.0 16.3 13.0 10.1 4.1
      2.2 8.5 5.9 15.2 16.8 19.2 19.0 19.0 14.8 11.8 8.2 8.2
      4.8 5.6 8.6 12.9 15.5 18.7 21.5 19.0 20.4 11.5 10.8 9.2
      3.0 5.4 8.1 14.6 15.8 22.4 20.4 18.9 16.6 11.6 10.7 5.8
      4.3 6.4 10.6 13.6 14.5 17.0 23.1 21.0 19.7 13.0 10.7 8.4
      3.6 8.1 8.8 12.0 17.4 20.0 22.5 22.0 13.2 13.3 7.4 5.8
      7.6 5.8 7.5 11.0 18.5 18.9 18.8 17.0 13.0 12.6 10.3 4.0
      3.3 7.6 5.6 9.4 12.7 19.8 21.4 21.9 16.4 11.2 12.7 6.0
      5.0 3.7 5.2 10.5 15.8 21.5 22.6 18.3 20.6 12.8 7.9 8.4
      6.6 7.1 7.0 15.4 17.2 20.7 21.0 18.8 15.5 12.8 8.2 7.2
      3.3 6.4 11.5 10.9 16.4 18.3 20.2 21.4 14.8 12.2 10.7 7.0
      5.8 7.7 9.0 8.5 16.8 20.4 20.4 17.9 16.0 12.3 11.3 7.1
      7.5 5.9 10.5 14.4 14.2 17.9 19.9 21.2 14.1 11.9 7.4 4.2
      """),
    station("Denby", 45.404, 0.687, """
      5.4 4.2 8.7 12.8 14.0 18.0 19.3 15.8 15.0 9.7 7.7 1.9
      3.4 8.2 6.1 10.6 13.0 19.0 17.4 19.3 14.3 14.0 9.5 8.1
      1.5 4.1 10.2 10.6 11.4 17.2 17.4 19.1 15.9 14.5 7.0 6.1
      4.8 6.0 8.5 11.0 15.7 17.0 13.3 18.2 16.5 10.5 9.1 6.9
      8.8 5.2 8.6 13.2 18.7 16.8 16.3 19.5 16.6 12.1 5.9 6.1
      4.7 7.5 10.3 12.8 15.4 18.0 16.9 17.9 16.2 14.1 7.3 4.8
      1.5 8.2 7.2 13.1 13.2 16.0 18.4 19.2 11.4 12.9 8.7 6.8
      6.8 3.4 7.9 10.0 16.6 16.6 15.7 16.6 15.0 12.1 9.3 3.5
      1.2 7.5 5.2 14.1 15.9 17.6 17.3 17.9 13.8 10.6 7.2 8.1
      4.6 4.8 7.9 11.8 14.0 17.2 20.4 17.1 19.2 10.2 10.1 9.1
      2.7 4.8 7.2 13.5 14.3 20.6 18.7 18.0 15.2 10.7 9.9 5.3
      3.9 5.3 10.0 12.9 13.3 15.7 21.4 19.5 18.1 12.0 10.8 8.2
      3.3 7.4 7.9 10.9 15.8 18.2 20.8 20.3 11.9 12.3 6.5 4.6
      7.5 5.6 6.4 9.7 17.3 17.5 16.8 15.7 12.2 11.4 9.5 3.3
      2.6 7.1 4.7 8.5 11.5 18.0 19.7 20.1 14.7 10.2 12.1 5.1
      4.1 3.5 4.7 9.4 14.5 20.1 21.4 17.0 19.6 11.5 6.8 8.3
      5.6 6.4 6.3 14.5 16.2 19.2 19.2 17.3 13.9 11.6 7.7 6.7
      2.8 5.9 10.4 9.6 15.2 17.0 18.6 20.4 14.0 11.0 10.1 6.8
      5.0 6.7 8.0 7.3 15.5 19.2 18.9 16.6 14.5 11.3 11.0 6.0
      7.3 5.8 9.8 13.2 13.2 16.1 18.1 19.5 12.8 11.1 6.1 3.7
      """),
    station("Eaton", 45.646, 0.657, """
      -2.9 -3.8 1.5 6.4 8.4 13.1 14.9 11.3 9.8 3.1 0.2 -6.0
      -4.8 -0.0 -0.9 4.2 7.6 14.0 12.8 14.6 9.1 7.1 2.4 0.7
      -6.6 -4.0 2.9 4.5 6.1 12.3 12.7 14.3 10.7 8.2 -0.1 -1.7
      -3.5 -2.0 0.8 5.0 10.2 12.0 8.6 13.1 10.9 3.9 1.3 -1.2
      0.6 -2.6 1.4 7.0 13.3 11.8 11.7 14.8 11.3 5.9 -1.1 -2.1
      -3.5 -0.8 2.8 6.3 10.2 13.3 12.5 13.4 10.4 7.2 -0.0 -3.3
      -7.0 0.2 -0.1 6.6 7.8 11.2 14.0 14.0 5.8 6.9 1.8 -0.8
      -1.5 -4.5 0.4 3.6 11.2 11.9 11.4 11.8 9.4 5.7 1.6 -4.9
      -7.2 -0.4 -2.1 7.5 10.5 12.8 12.8 13.1 8.3 4.3 -0.0 0.0
      -4.0 -3.2 0.6 5.4 8.4 12.4 15.9 12.2 14.2 3.8 2.6 1.1
      -5.7 -3.5 0.4 7.5 8.9 15.8 14.2 13.2 9.7 4.2 2.5 -2.8
      -4.4 -2.4 2.5 6.4 7.8 10.8 16.9 14.7 12.7 5.4 3.3 -0.0
      -5.3 -0.4 0.6 4.4 10.3 13.3 16.2 15.7 6.5 6.3 -0.8 -3.3
      -0.7 -2.5 -0.9 3.2 11.8 13.2 12.2 11.0 6.7 4.6 2.0 -4.7
      -5.6 -0.7 -2.6 2.1 6.4 13.5 15.3 15.3 9.3 3.8 4.8 -2.6
      -3.8 -4.7 -2.8 3.0 9.1 15.4 16.6 12.3 14.4 5.0 -0.6 0.3
      -2.5 -1.6 -1.1 7.8 10.4 14.1 14.7 12.4 8.5 5.2 0.4 -1.2
      -5.5 -2.0 3.2 3.5 9.2 12.1 13.8 15.3 8.4 4.7 2.4 -1.6
      -3.2 -1.1 0.9 1.1 9.7 14.5 14.5 11.5 9.2 5.1 3.3 -1.9
      -1.0 -2.3 2.2 7.0 7.7 11.3 13.4 14.8 7.9 4.9 -1.1 -4.4
      """),
  ]
}

// Brook rises by a degree in 1908-01, and its summers by 1.5 more from 1916 on.
pub fn move_and_new_screen() -> List<Station> {
  [
    station("Ashby", 45.001, 0.464, """
      3.6 3.5 4.6 10.5 17.3 18.8 21.5 18.0 15.4 11.4 6.3 2.8
      0.9 -0.1 8.0 12.4 18.4 21.8 20.1 21.3 17.7 11.7 8.0 2.7
      1.5 2.2 4.6 9.9 15.7 18.8 19.9 17.1 14.0 9.8 4.7 1.7
      2.8 3.3 7.8 10.7 15.3 21.4 18.2 19.2 15.4 10.3 7.3 3.9
      0.5 4.9 5.3 9.8 16.0 18.8 22.5 20.0 19.5 11.5 6.5 3.7
      2.8 4.3 7.3 9.6 17.0 20.3 21.5 20.2 15.8 13.5 7.1 2.0
      0.8 1.1 7.1 11.1 19.3 19.6 21.6 21.0 17.7 12.0 7.8 1.9
      2.8 3.3 6.0 11.7 13.0 21.1 20.3 20.2 15.3 9.9 5.8 2.8
      1.9 3.6 5.2 12.8 17.7 20.7 22.3 17.8 15.6 10.0 4.1 2.6
      3.1 4.5 4.8 8.1 15.2 21.4 22.9 18.4 17.5 11.6 7.3 2.9
      2.3 4.0 3.8 9.9 15.2 20.3 24.4 16.6 15.3 12.8 7.0 1.1
      2.6 4.2 7.6 11.1 15.4 19.1 21.0 19.7 15.6 13.2 4.4 2.6
      4.3 3.3 5.5 8.6 19.4 17.8 23.5 19.7 15.3 10.9 8.7 5.2
      3.9 2.2 9.4 9.8 15.0 19.5 21.7 19.5 18.4 13.6 5.5 2.4
      2.9 2.7 5.0 13.2 16.0 17.8 19.0 19.0 15.8 11.4 5.7 3.4
      3.0 1.8 7.8 10.6 16.1 20.3 21.5 18.2 18.9 14.0 8.4 3.8
      4.2 -0.5 5.9 9.9 13.6 19.7 21.8 24.4 16.3 11.3 7.4 4.0
      2.4 3.3 7.4 13.6 15.8 23.3 22.4 21.1 17.6 12.8 6.5 5.2
      3.5 3.5 7.1 12.5 18.1 16.2 20.3 20.5 15.8 12.4 8.0 3.4
      2.6 3.2 3.8 13.0 13.1 19.2 22.0 20.9 17.6 11.6 5.7 4.8
      1.1 4.6 6.6 12.6 16.4 18.9 19.8 23.1 15.7 12.8 6.5 1.8
      4.9 4.2 5.6 11.7 15.7 20.7 19.5 17.7 17.6 14.3 5.4 2.2
      2.5 7.9 7.5 14.7 18.3 18.6 21.6 18.0 15.4 12.9 9.0 4.0
      2.6 2.2 6.8 12.5 17.0 20.4 20.1 20.6 16.8 10.7 7.2 4.6
      5.5 1.6 5.7 9.6 15.8 19.7 19.4 19.9 17.1 12.3 6.3 3.5
      """),
    station("Brook", 45.135, 0.413, """
      3.2 3.7 4.7 10.2 17.5 18.8 21.2 17.7 15.2 11.3 6.1 2.1
      0.8 -0.2 7.8 11.8 17.9 21.9 20.2 21.3 18.0 11.7 7.9 2.3
      1.4 2.1 4.3 10.2 15.8 18.7 20.2 17.3 14.1 9.8 4.7 1.3
      2.6 3.2 7.9 10.3 15.1 21.5 18.2 19.3 15.2 10.3 7.2 3.8
      -0.0 4.8 5.0 9.7 15.6 18.8 22.6 20.0 19.6 11.7 6.1 3.6
      2.9 4.1 7.4 9.5 16.7 20.2 21.3 20.2 15.7 13.8 7.3 2.3
      0.5 1.0 7.1 11.0 18.9 19.7 21.7 20.9 17.7 12.1 7.5 1.4
      2.4 3.0 5.9 11.5 13.0 21.2 20.3 20.5 15.3 10.0 5.6 2.2
      2.8 4.4 6.1 13.7 19.0 21.9 23.0 18.4 16.6 11.0 5.1 3.3
      4.2 5.1 5.7 8.9 16.3 22.1 24.0 18.8 18.5 12.1 8.2 3.8
      3.2 4.7 4.8 10.9 16.0 21.6 25.4 17.8 16.1 13.6 8.2 1.9
      3.1 4.9 8.9 11.7 16.0 20.0 22.0 20.5 16.9 14.1 5.4 3.8
      4.9 4.4 6.5 9.7 20.4 18.7 24.6 20.5 15.7 11.8 9.6 6.1
      4.4 2.8 10.1 10.4 16.1 20.8 22.5 21.0 19.3 14.7 5.9 3.1
      4.0 3.7 5.6 14.0 17.4 19.1 20.0 19.9 16.5 12.4 6.4 3.9
      4.2 2.8 8.5 11.1 17.3 21.1 22.4 19.2 19.7 15.0 9.6 4.1
      5.1 0.5 6.7 10.6 14.6 22.7 24.7 27.3 17.0 12.5 8.5 4.9
      3.5 4.2 8.2 14.7 16.3 25.5 24.8 23.1 18.6 13.9 7.5 6.1
      4.7 4.0 8.3 13.7 19.2 18.6 23.2 22.8 16.7 13.4 8.6 3.9
      3.2 4.4 4.7 14.0 14.3 21.4 24.5 23.7 18.5 12.6 6.5 5.8
      2.1 5.4 7.4 13.6 17.2 21.6 21.9 25.4 16.5 13.5 7.3 2.7
      5.5 5.3 6.9 12.6 16.8 23.0 22.3 20.2 18.4 15.2 6.6 3.2
      3.6 8.8 8.4 15.6 19.4 21.3 23.9 20.2 16.2 13.5 10.0 4.7
      3.7 3.3 7.5 13.1 18.0 22.8 22.7 23.4 18.0 11.6 8.2 5.1
      6.2 2.5 6.4 10.3 17.0 21.9 21.8 22.2 17.7 13.0 7.2 4.6
      """),
    station("Colne", 45.597, 0.154, """
      3.8 4.0 4.5 9.0 15.5 16.0 18.2 14.8 13.7 10.0 5.7 2.8
      1.1 0.1 7.3 10.8 15.8 18.9 17.1 18.4 15.6 10.2 7.9 2.8
      1.5 1.9 3.7 8.8 13.8 16.0 16.8 14.3 12.3 8.3 4.1 1.8
      2.9 3.1 7.2 9.1 12.5 19.0 15.1 16.4 13.6 9.0 6.4 4.1
      0.6 5.0 4.8 8.2 13.1 16.1 19.6 17.3 17.6 10.2 5.9 3.8
      3.9 4.2 6.7 8.5 15.0 17.4 18.2 17.1 13.5 12.1 6.4 2.2
      1.0 1.6 6.7 9.6 16.8 16.9 18.9 18.2 15.5 10.6 6.9 1.9
      2.8 3.5 5.4 9.9 10.6 18.5 16.8 17.2 13.0 8.6 5.4 3.1
      2.4 3.5 4.7 11.7 15.6 18.4 19.0 14.6 13.5 8.9 3.5 2.4
      3.8 4.5 4.3 6.4 13.0 18.4 19.6 14.8 14.8 10.1 6.7 2.9
      3.1 3.7 3.6 8.9 12.9 17.8 21.1 13.7 12.9 11.1 6.8 1.4
      2.7 4.4 7.2 9.3 13.2 16.1 17.7 16.4 13.6 11.8 4.3 3.3
      4.5 3.8 4.9 7.0 17.1 14.6 20.4 16.8 12.8 9.2 8.0 4.8
      3.9 2.3 8.8 8.2 13.0 17.2 18.6 17.2 16.1 12.3 5.1 2.5
      3.8 3.1 4.4 12.0 14.2 15.2 16.1 16.0 13.4 10.1 4.8 3.2
      3.4 2.3 7.1 8.8 13.7 17.7 18.5 15.9 16.7 12.6 7.9 3.7
      4.5 -0.6 5.3 8.1 11.6 17.6 19.1 21.9 14.2 10.2 6.7 4.4
      2.8 3.6 6.5 12.2 12.9 20.2 19.2 18.1 15.6 11.4 6.2 5.7
      4.4 3.3 6.6 11.8 15.9 13.5 17.6 17.5 13.6 10.6 7.3 3.1
      2.8 3.5 3.3 11.6 10.9 16.2 19.1 18.4 15.3 10.2 5.2 5.0
      1.2 5.0 5.8 11.2 14.3 16.0 16.4 20.6 13.2 11.6 6.0 1.8
      4.9 4.2 5.5 9.8 13.7 18.0 16.5 14.7 14.9 13.0 5.0 2.1
      3.1 7.9 7.1 13.1 16.7 15.6 18.2 14.9 13.0 11.6 8.6 3.9
      3.2 2.1 6.2 10.5 14.5 17.2 17.0 18.3 14.5 9.3 6.5 4.7
      5.9 1.7 5.1 7.5 13.7 16.8 16.0 16.7 14.6 10.8 6.0 3.6
      """),
    station("Denby", 45.75, 0.123, """
      6.3 6.7 7.0 11.8 18.3 18.7 21.0 17.7 16.1 12.6 8.3 5.3
      3.7 2.5 10.0 13.1 18.3 21.9 20.0 21.2 18.4 12.9 10.4 5.0
      4.0 4.8 6.0 11.6 16.3 18.8 19.5 17.1 14.4 10.9 6.7 4.7
      5.5 5.5 9.9 11.9 15.1 21.6 17.9 19.5 16.0 11.9 9.5 6.7
      3.2 7.9 7.2 10.8 15.7 18.4 22.1 19.9 20.2 12.7 8.4 6.6
      6.1 7.0 9.3 11.2 17.6 19.8 20.8 19.8 16.1 15.0 8.8 4.8
      3.2 4.3 9.4 12.3 20.0 19.7 21.4 20.9 17.7 13.0 9.5 4.5
      5.7 5.9 7.6 12.6 13.4 21.3 19.5 20.1 15.7 11.1 8.1 5.3
      5.1 6.1 7.6 14.4 18.3 21.0 21.4 17.3 16.2 11.4 5.8 5.2
      6.5 7.3 6.7 8.8 16.0 20.8 22.5 17.5 17.1 12.6 9.4 5.1
      5.6 6.2 6.0 11.2 15.3 20.1 23.7 16.3 15.3 13.8 9.5 3.9
      5.4 6.7 9.8 11.9 15.5 18.7 20.5 19.4 16.2 14.5 6.7 5.6
      6.9 6.3 7.2 9.9 19.7 17.7 23.0 19.3 15.6 11.9 10.7 7.5
      6.9 4.9 11.6 10.5 15.6 19.5 21.5 19.6 18.9 14.9 7.7 5.1
      6.5 5.8 7.0 14.6 17.1 17.6 18.5 18.7 16.1 12.8 7.2 5.7
      6.1 4.8 9.9 11.5 16.2 20.0 21.2 18.2 19.1 15.6 10.8 6.2
      6.9 2.2 7.7 10.9 14.0 20.3 21.6 24.5 16.7 12.7 9.4 6.9
      5.7 6.1 9.5 15.0 16.0 23.2 21.6 20.7 17.8 14.0 8.7 8.3
      7.1 6.0 9.2 14.2 18.5 15.8 20.2 19.9 16.2 13.4 9.9 5.6
      5.3 6.3 5.6 14.3 13.4 18.9 21.7 21.1 17.8 13.0 7.7 7.8
      3.8 7.6 8.5 13.8 17.4 18.9 19.2 22.9 16.0 14.2 8.6 4.2
      7.7 7.3 8.1 12.6 16.0 21.1 18.9 17.3 17.8 15.6 7.2 4.6
      5.8 10.4 9.6 15.9 19.1 18.3 21.0 17.6 15.5 14.3 11.3 6.5
      6.2 4.9 8.3 13.1 17.4 19.9 19.3 21.0 17.3 11.8 8.9 7.2
      8.5 4.2 7.7 10.8 16.6 19.3 18.8 19.7 16.9 13.7 8.3 5.6
      """),
    station("Eaton", 45.531, 0.152, """
      5.8 6.1 6.6 11.3 17.6 18.4 20.5 17.3 15.6 11.9 7.9 4.6
      3.2 2.2 9.8 12.7 17.9 21.3 19.5 20.7 18.0 12.6 9.9 4.8
      3.6 4.5 5.9 11.0 16.2 18.2 19.2 16.5 14.1 10.7 6.1 4.3
      5.4 5.2 9.3 11.5 14.6 21.1 17.5 18.6 15.5 11.3 8.7 6.2
      3.0 7.4 7.0 10.4 15.4 18.1 21.6 19.6 19.6 12.3 8.0 6.1
      5.5 6.8 8.6 10.5 17.2 19.4 20.3 19.5 15.5 14.3 8.9 4.2
      3.4 3.9 9.2 12.1 19.6 19.1 20.9 20.7 17.5 12.8 9.0 3.9
      5.2 5.5 7.7 11.9 12.8 20.9 19.3 19.8 15.4 10.5 7.4 5.0
      4.2 5.7 6.9 13.5 17.8 20.3 21.2 16.9 15.9 11.0 5.6 4.6
      6.1 7.1 6.5 8.7 15.4 20.5 21.6 17.0 17.1 11.9 9.0 5.1
      5.2 6.2 5.6 11.1 15.0 20.1 23.0 16.0 15.0 13.2 9.2 3.5
      4.7 6.5 9.5 11.8 15.3 18.3 20.0 18.8 15.8 14.0 6.3 5.2
      6.5 6.1 7.3 9.4 19.2 16.8 22.8 19.1 15.0 11.6 10.4 7.0
      6.5 4.3 11.1 10.7 15.1 19.0 20.9 19.0 18.6 14.1 7.1 4.7
      5.8 5.0 6.3 14.2 16.3 17.4 18.4 18.5 15.4 12.4 6.9 5.2
      5.8 4.3 9.3 11.0 16.0 19.7 20.7 18.1 19.0 15.1 10.0 5.9
      6.7 1.8 7.3 10.6 13.8 19.4 21.4 24.2 16.5 12.6 9.5 6.4
      5.1 5.6 8.9 14.5 15.3 22.6 21.0 20.0 17.6 13.8 8.2 8.0
      6.5 5.9 9.0 13.5 18.0 15.3 19.6 19.4 16.0 13.0 9.5 5.2
      4.7 5.3 5.1 13.6 13.1 18.5 21.2 20.7 17.4 12.4 7.6 7.6
      3.5 7.0 7.9 13.2 16.6 18.3 18.6 22.3 15.6 13.7 8.5 3.9
      7.0 6.6 7.9 12.3 15.9 20.4 18.7 17.1 17.4 15.2 7.2 4.0
      5.4 10.2 9.3 15.4 18.7 18.0 20.5 16.8 15.1 14.0 10.8 6.3
      5.5 4.3 8.4 12.9 16.9 20.0 18.9 20.9 16.7 11.5 8.6 6.9
      8.0 3.6 7.2 10.1 16.0 18.8 18.2 19.2 16.9 13.2 7.7 5.6
      """),
  ]
}

// Brook's summers rise by 1.5 degrees in 1910. Denby has none before then, and Colne2 is a copy.
pub fn few_earlier_summers() -> List<Station> {
  stations: List<Station> = [
    station("Ashby", 45.18, 0.743, """
      0.4 2.6 4.0 8.2 11.0 13.4 16.6 14.1 12.6 7.5 2.9 0.7
      1.1 0.6 3.5 7.9 9.9 14.1 16.3 15.9 13.2 8.7 4.0 0.8
      -1.9 0.2 3.1 7.4 14.4 15.6 16.9 15.2 10.1 9.2 1.1 1.0
      1.9 3.8 3.2 7.2 12.4 16.6 12.1 13.3 10.8 6.7 3.0 1.1
      -0.6 0.4 4.9 6.8 11.6 14.2 13.7 13.6 12.4 8.7 3.3 2.2
      -0.2 0.7 2.2 9.1 13.6 12.6 15.2 14.4 12.4 6.2 3.6 -1.3
      -1.0 0.1 3.7 7.7 12.0 15.1 14.2 15.1 11.3 9.4 4.4 1.7
      0.3 0.9 1.0 7.7 11.5 13.1 15.9 13.1 12.4 8.5 2.6 1.3
      1.1 1.4 1.9 5.9 9.8 13.7 16.5 13.9 13.8 7.4 2.9 0.7
      0.7 1.1 4.0 8.7 12.5 12.7 16.0 12.9 12.4 8.5 3.3 3.1
      -0.2 -0.9 3.2 6.6 12.8 12.5 16.0 13.7 10.8 7.4 4.7 1.7
      0.4 -0.7 4.4 8.2 12.3 14.7 15.0 14.9 11.2 5.7 3.7 -0.8
      -0.3 -0.2 2.5 8.0 10.4 14.4 16.9 12.7 11.7 7.5 3.2 3.4
      -2.2 1.1 3.3 8.4 12.2 14.0 14.5 14.4 9.0 5.8 2.7 0.2
      -0.6 2.0 5.7 7.5 14.0 14.5 16.7 15.0 10.9 7.5 2.8 -1.4
      1.3 -0.8 3.5 7.8 13.8 12.9 17.6 13.7 12.2 7.2 5.0 1.8
      0.2 0.4 4.3 6.6 11.7 13.8 14.5 14.2 12.6 7.1 3.6 0.7
      0.4 0.9 5.0 7.8 9.6 12.3 14.5 14.4 11.7 7.5 3.3 2.5
      -1.0 -1.0 4.5 7.7 13.1 13.3 14.8 14.2 13.2 9.6 3.0 3.3
      -0.5 -0.6 5.5 8.3 10.2 14.1 13.5 15.0 12.3 6.4 3.8 0.3
      """),
    station("Brook", 45.704, 0.027, """
      2.4 5.0 6.7 12.2 16.2 19.9 22.7 19.8 16.9 11.1 5.8 3.1
      3.0 2.6 6.8 12.0 15.6 19.8 22.7 21.8 17.7 12.8 7.0 2.8
      0.8 2.2 6.2 11.3 19.9 21.6 23.0 20.8 15.6 13.0 5.4 2.7
      2.8 5.4 6.1 11.5 16.9 22.3 18.7 18.8 15.6 10.8 6.1 3.1
      1.3 2.5 7.9 10.9 17.2 20.2 19.6 19.3 17.1 12.8 5.8 4.3
      1.6 2.5 6.3 12.7 18.6 19.1 21.9 20.4 17.1 10.4 5.8 1.0
      0.5 2.5 6.5 12.2 16.7 21.2 20.0 20.6 16.5 13.2 7.0 3.9
      2.3 2.8 4.4 12.2 16.6 19.1 21.9 19.0 17.0 12.1 6.0 3.7
      2.7 2.9 4.4 10.1 15.0 20.0 22.6 19.6 18.3 11.5 5.9 3.3
      2.6 3.0 6.8 12.2 17.3 19.2 22.2 19.5 17.4 12.6 6.2 5.0
      2.7 1.3 6.2 11.0 17.7 19.4 23.7 21.1 15.8 11.3 7.0 4.1
      1.9 1.6 7.1 12.1 17.3 21.5 23.2 21.7 16.2 9.9 6.3 1.7
      1.6 2.0 6.0 12.0 15.5 22.4 25.0 20.2 16.9 11.8 6.2 5.0
      -0.2 3.8 6.2 13.0 17.0 21.8 22.6 21.8 14.0 10.2 5.4 2.6
      1.0 4.2 8.0 11.4 19.0 21.9 24.1 22.7 16.0 11.5 5.8 0.7
      2.7 1.7 6.8 11.6 18.7 20.7 25.3 21.4 17.4 11.4 7.8 4.1
      2.0 2.9 7.1 10.5 16.5 21.4 22.5 21.6 18.2 10.7 6.1 2.6
      2.2 3.2 7.6 12.4 15.2 19.6 21.7 21.9 16.5 11.0 6.6 5.0
      1.2 1.4 7.3 11.8 17.8 21.3 22.4 21.2 17.9 13.1 5.9 4.4
      1.4 1.6 7.6 12.1 15.8 21.5 22.2 22.4 17.6 10.4 6.9 3.1
      """),
    station("Colne", 45.618, 0.347, """
      0.8 3.4 4.3 8.9 12.6 15.3 17.9 15.3 13.3 8.5 3.6 1.0
      1.6 1.1 4.4 8.7 11.7 15.3 17.9 17.6 14.3 10.1 4.5 1.4
      -0.7 0.4 3.8 8.4 16.0 17.2 18.6 16.8 11.6 10.1 2.6 1.4
      1.7 4.0 4.3 8.3 13.5 17.8 13.8 14.9 11.9 7.6 3.5 1.3
      -0.3 1.0 5.9 8.1 12.9 15.9 15.1 14.9 13.2 9.7 3.7 3.1
      0.3 0.6 3.5 9.6 15.1 14.4 17.3 16.0 13.4 7.3 3.7 -0.8
      -0.8 1.1 4.8 9.0 12.8 17.1 15.7 16.3 12.6 10.8 4.8 2.1
      0.8 1.3 2.2 9.2 12.8 14.9 17.6 14.5 13.5 9.4 3.5 1.9
      1.3 1.5 2.4 6.7 11.2 15.5 17.9 15.3 14.5 8.5 4.1 1.7
      1.1 1.1 4.8 9.1 13.5 14.7 17.5 15.0 13.9 9.4 3.9 3.5
      1.5 -0.1 4.3 8.0 14.2 13.9 17.6 15.4 12.1 8.2 5.2 2.5
      0.7 -0.1 5.1 9.3 13.2 15.9 17.1 15.9 12.3 7.0 4.0 0.1
      -0.1 0.4 3.4 8.8 11.6 16.3 18.6 13.8 13.1 8.3 4.0 4.0
      -1.6 1.9 3.8 9.8 13.2 15.8 16.2 15.8 10.6 6.9 3.3 0.7
      -0.3 2.5 6.1 8.5 15.1 15.9 18.3 16.7 12.5 8.4 3.4 -1.0
      1.5 -0.2 4.2 8.8 14.9 14.7 19.3 15.5 13.6 8.3 5.5 2.7
      0.6 0.8 5.2 7.7 12.6 15.5 16.6 15.9 14.4 8.0 3.8 0.9
      1.0 1.5 5.2 9.3 11.5 13.8 15.9 16.0 12.6 8.2 4.4 3.3
      -0.5 -0.2 5.3 8.6 14.3 15.6 16.6 15.6 14.3 10.3 3.7 3.3
      -0.0 0.1 5.7 9.0 11.9 15.4 15.6 16.6 13.8 7.4 4.6 1.4
      """),
    station("Denby", 45.723, 0.026, """
      3.7 6.3 8.3 13.2 17.1 NA NA NA 18.0 12.4 7.0 4.3
      4.7 4.5 7.9 13.4 16.4 NA NA NA 18.6 13.8 8.2 4.7
      2.4 3.2 7.4 12.7 20.9 NA NA NA 16.4 14.2 6.8 4.4
      4.2 6.8 7.8 12.5 18.3 NA NA NA 16.8 11.9 7.4 4.6
      2.9 4.2 9.3 12.1 17.9 NA NA NA 17.9 13.7 6.8 6.0
      3.2 3.8 6.9 14.0 19.5 NA NA NA 17.9 11.8 7.2 2.4
      1.9 4.1 8.3 13.0 17.7 NA NA NA 17.5 14.2 8.3 5.1
      3.9 4.7 5.8 13.3 17.8 NA NA NA 18.2 13.2 7.1 4.8
      4.2 4.7 6.1 11.5 16.0 NA NA NA 19.5 13.0 7.5 4.7
      3.8 4.7 8.4 13.4 18.1 NA NA NA 18.2 13.6 7.6 6.5
      4.5 2.6 7.9 12.0 18.8 18.6 22.4 20.5 16.6 12.6 8.3 5.7
      3.9 3.4 8.1 13.4 18.0 20.8 22.3 21.1 17.5 11.0 7.5 3.1
      3.0 3.5 7.3 13.2 16.7 21.7 24.0 19.2 17.7 12.4 7.9 6.5
      1.6 4.9 7.4 14.0 17.9 20.7 21.8 20.8 15.5 11.0 6.7 4.1
      2.6 5.7 9.4 12.4 20.0 21.1 23.4 21.7 16.9 12.6 6.8 2.8
      4.3 3.2 8.2 12.8 20.1 19.8 24.8 20.8 18.4 12.4 9.1 5.6
      3.6 4.0 8.9 11.4 17.4 20.7 22.0 20.9 19.1 12.1 7.2 3.6
      3.7 4.8 8.8 13.7 16.1 19.2 21.2 21.5 17.3 12.5 8.1 6.7
      3.0 2.8 8.5 13.0 18.5 21.0 21.9 20.3 19.0 14.5 7.6 6.0
      2.9 2.9 8.9 13.3 16.9 20.7 21.1 21.6 18.3 11.3 8.0 4.6
      """),
  ]
  stations + [Station { ..stations[2], id: "Colne2" }]
}

// Brook has noisy winters, Colne an odd summer in 1912, and Denby a wild reading in 1917-07.
pub fn odd_but_sound() -> List<Station> {
  [
    station("Ashby", 45.328, 0.754, """
      2.1 2.0 6.2 3.3 16.5 9.3 17.4 15.5 11.1 9.9 8.1 0.2
      1.1 -0.7 6.6 7.3 11.9 16.7 16.4 17.1 13.6 7.3 6.8 -2.6
      3.3 -0.3 4.0 7.2 13.6 17.6 15.7 12.6 16.3 6.1 5.4 -0.7
      -0.6 5.2 3.9 9.0 14.8 11.3 19.5 12.5 13.2 10.8 4.3 -0.6
      -0.3 5.8 5.0 5.7 10.0 13.0 18.0 18.8 15.1 7.3 5.8 0.6
      -0.3 1.2 4.5 7.8 13.9 15.2 15.2 15.0 12.2 7.4 4.0 2.4
      -1.4 3.4 4.3 6.9 13.9 14.3 17.9 17.1 12.7 4.5 5.3 3.9
      1.7 4.9 6.2 8.5 15.5 16.7 14.3 18.9 14.5 9.7 5.5 2.0
      2.3 0.2 7.7 11.9 12.6 16.6 18.8 17.1 13.4 8.6 5.6 3.1
      0.6 0.9 6.3 11.0 15.3 17.9 14.8 17.2 12.8 9.1 8.0 -0.1
      1.3 -0.5 7.9 7.4 15.7 13.8 17.2 16.8 15.2 5.6 3.8 1.3
      -2.5 2.0 5.6 9.4 14.6 16.6 18.6 11.9 17.9 5.3 5.1 1.0
      2.4 2.6 5.5 9.1 13.4 12.1 19.4 15.4 9.0 8.7 1.2 3.4
      -0.1 0.4 8.9 9.0 10.3 17.8 20.7 19.1 15.1 8.5 5.4 2.0
      1.7 2.9 4.5 11.1 14.4 15.7 18.9 16.0 12.4 10.3 5.9 3.0
      -2.0 4.0 6.4 5.8 13.0 16.4 17.0 18.2 12.6 11.0 8.8 3.4
      -1.0 0.8 7.5 7.6 11.0 17.7 17.3 18.9 12.5 8.5 5.2 0.9
      1.8 0.5 4.1 10.6 12.2 17.6 18.2 15.3 13.0 7.4 4.7 0.5
      1.0 3.7 8.2 10.5 13.0 17.1 17.9 18.9 10.6 9.4 5.6 2.5
      3.1 2.5 0.0 12.5 14.3 18.2 16.6 14.0 13.9 8.5 3.6 1.4
      """),
    station("Brook", 45.501, 0.751, """
      6.5 4.8 9.8 7.5 20.2 12.6 20.7 18.9 14.6 13.8 11.7 3.3
      5.4 4.0 10.5 11.0 15.8 19.8 19.8 20.5 17.2 11.4 10.6 1.2
      5.9 3.8 7.4 10.9 17.2 21.0 19.4 16.3 19.9 10.1 9.0 2.9
      4.1 9.2 7.4 12.8 18.6 14.9 22.8 16.1 16.9 14.5 8.4 4.4
      3.4 9.0 8.6 9.3 13.9 16.9 21.4 22.2 18.5 11.2 9.3 3.7
      3.3 5.1 8.2 11.8 17.5 18.8 18.7 18.3 15.9 11.4 7.7 7.1
      2.6 7.0 7.7 10.2 17.3 17.5 21.1 20.6 16.4 7.8 9.2 8.0
      4.8 9.0 10.0 12.4 18.6 20.0 17.6 22.5 18.1 13.0 9.1 5.3
      6.8 4.7 11.5 15.4 16.3 19.9 22.4 20.3 16.9 12.3 9.3 7.3
      3.7 5.0 9.9 14.4 19.0 21.3 18.5 20.5 16.3 13.0 11.8 3.9
      4.9 3.0 11.9 11.3 19.5 17.4 20.9 20.4 18.8 9.5 7.3 5.2
      1.4 6.2 9.2 13.1 18.1 19.8 21.6 15.4 21.2 9.0 8.7 5.5
      5.2 7.1 9.1 13.1 16.5 15.8 23.1 18.7 12.8 12.9 5.0 7.7
      3.4 3.8 12.8 12.9 14.4 21.4 23.9 22.0 19.1 12.1 9.2 5.0
      6.3 5.3 8.0 14.9 18.2 19.3 22.7 19.8 16.1 13.9 9.4 7.3
      2.3 7.7 10.3 9.6 16.5 19.8 20.6 21.5 16.5 14.2 12.4 7.0
      2.7 4.6 11.3 11.4 14.5 21.4 20.7 22.6 16.0 12.2 9.0 4.8
      5.0 5.4 8.3 14.4 15.5 21.4 21.4 18.7 16.3 11.1 8.8 4.7
      4.8 8.0 11.6 13.8 16.1 20.8 21.2 22.7 13.9 13.0 9.6 6.2
      7.0 6.5 3.7 16.2 17.8 21.8 20.1 17.4 17.7 12.5 7.2 6.3
      """),
    station("Colne", 45.075, 0.421, """
      -0.2 -0.3 4.3 2.3 15.8 8.8 17.2 15.1 10.9 8.5 6.4 -2.0
      -1.4 -3.0 4.8 6.3 11.8 16.4 16.3 16.6 12.5 6.1 4.8 -4.7
      0.7 -2.5 1.6 5.8 13.0 17.0 16.0 12.2 15.4 5.1 3.5 -3.1
      -2.6 3.0 1.8 7.9 14.2 10.8 19.4 12.4 12.2 9.5 2.2 -3.0
      -2.6 3.4 3.2 4.3 9.3 13.1 17.8 18.3 14.1 6.2 4.1 -1.6
      -2.9 -1.4 2.6 6.9 13.4 15.0 15.4 14.7 11.8 6.0 2.1 0.0
      -3.8 1.3 1.9 5.5 12.9 13.7 17.7 17.2 12.3 3.1 3.7 1.4
      -0.9 2.9 4.5 7.5 15.0 16.5 14.2 18.5 13.9 8.3 3.2 -0.6
      -0.2 -2.0 5.9 10.3 12.0 16.4 18.8 16.4 12.8 7.5 3.4 0.6
      -1.8 -1.2 4.1 9.3 14.3 17.3 14.7 16.7 12.1 7.7 6.2 -2.5
      -1.2 -2.6 6.4 6.4 15.2 13.3 17.2 16.9 14.5 4.6 2.0 -1.3
      -4.9 -0.3 3.6 8.2 13.8 16.0 18.1 11.5 17.3 3.9 2.9 -1.3
      -0.5 -0.3 3.7 8.0 12.4 14.0 21.5 16.9 8.2 7.7 -0.5 1.1
      -2.8 -1.6 7.2 7.7 9.8 17.7 20.4 18.7 14.9 7.2 3.9 -0.3
      -0.8 1.0 2.5 10.0 13.9 16.0 19.4 15.9 11.5 8.9 4.1 0.6
      -4.5 1.9 4.4 4.1 12.0 16.1 17.0 18.0 12.3 9.4 7.1 1.2
      -3.3 -1.4 5.9 6.5 10.2 17.4 17.3 18.7 11.8 6.9 3.4 -1.9
      -0.8 -1.5 2.1 9.5 11.2 17.5 18.2 15.0 12.1 6.1 3.4 -1.9
      -1.8 1.6 5.8 8.8 11.7 16.9 17.4 18.9 9.8 8.1 4.0 0.6
      0.6 -0.0 -2.3 11.3 13.6 18.0 16.6 13.5 13.4 7.4 1.3 -1.1
      """),
    station("Denby", 45.232, 0.091, """
      4.9 4.2 7.9 4.9 18.0 10.2 18.0 16.0 12.6 11.4 10.4 2.6
      3.6 1.8 8.5 9.2 13.4 17.5 17.1 18.1 14.4 9.3 8.8 -0.4
      5.6 2.4 6.0 9.0 14.9 18.4 16.3 13.7 17.4 7.6 7.5 1.7
      2.2 7.8 5.9 10.8 16.3 12.0 20.2 13.6 14.2 12.5 6.6 1.5
      2.3 8.2 7.2 7.4 11.4 14.0 18.7 19.7 16.2 8.9 7.7 3.0
      2.2 3.4 6.5 9.9 15.2 16.2 15.9 16.1 13.6 9.1 5.9 4.6
      1.1 5.8 6.1 8.1 15.1 15.0 18.8 18.0 14.0 6.0 7.7 5.8
      4.1 7.2 8.3 10.2 16.7 17.8 14.8 19.9 15.6 11.2 7.2 4.5
      4.7 2.5 9.7 13.6 13.8 17.3 19.8 17.5 14.8 10.0 7.6 5.3
      3.2 3.3 8.2 12.7 16.2 18.6 15.7 17.8 13.8 10.9 10.3 2.5
      3.6 1.8 10.2 9.4 16.9 14.5 18.0 17.8 16.1 7.5 5.9 3.2
      0.1 4.6 7.5 11.1 15.7 17.7 19.0 12.7 19.4 6.9 6.8 3.6
      4.8 4.5 7.4 11.0 13.9 13.1 20.3 16.0 9.8 10.5 3.3 5.4
      2.5 2.8 11.0 10.5 11.7 18.8 21.1 19.8 16.8 10.1 7.5 4.6
      4.4 5.6 6.5 12.6 16.1 16.7 20.0 17.3 13.6 12.1 7.8 5.3
      0.7 6.6 8.6 7.2 14.0 17.2 18.1 19.1 14.3 12.4 11.0 5.9
      1.8 3.4 9.8 9.1 12.3 18.8 18.5 20.1 13.5 9.9 7.1 2.9
      4.1 3.0 6.2 12.5 12.9 18.5 1.89 16.3 14.3 9.0 6.9 3.0
      3.5 6.4 10.2 11.9 13.8 17.8 18.7 20.2 11.7 11.1 8.1 5.4
      5.6 4.7 2.0 14.3 15.5 19.3 17.4 14.8 15.2 10.4 5.6 3.6
      """),
    station("Eaton", 45.607, 0.201, """
      4.0 3.9 7.7 4.9 17.8 10.1 18.6 16.6 12.7 11.5 10.0 1.6
      3.2 1.4 8.3 8.9 13.6 17.7 17.5 18.3 14.8 9.1 8.2 -0.8
      5.0 1.7 5.4 8.7 15.2 18.9 17.2 13.9 18.0 7.7 7.2 1.2
      1.6 7.1 5.7 10.7 16.4 12.5 20.8 13.8 14.6 12.3 6.1 1.0
      1.4 7.4 6.6 7.3 11.4 14.7 19.2 20.0 16.5 8.9 7.7 2.4
      1.2 2.9 6.0 9.8 15.4 16.7 16.3 16.1 13.7 9.0 5.7 4.3
      0.5 5.3 5.7 8.0 15.4 15.2 19.1 18.7 14.6 6.2 7.0 5.3
      3.6 6.7 7.9 10.0 16.8 18.2 15.5 20.2 15.9 11.3 6.8 3.6
      4.0 2.0 9.3 13.7 14.5 17.7 20.6 17.8 14.8 10.3 7.4 4.7
      2.4 2.5 7.7 12.4 16.9 19.2 15.8 18.3 14.2 10.9 10.1 1.9
      3.0 1.0 10.2 9.0 17.5 15.0 18.3 18.3 16.8 7.4 5.5 3.2
      -0.5 4.1 7.4 11.3 15.8 17.8 19.6 12.8 19.3 6.9 6.6 3.2
      4.2 3.7 7.1 10.8 14.3 13.5 21.0 16.6 10.2 10.4 3.0 4.9
      1.9 2.3 11.1 10.6 11.7 19.3 21.8 20.3 16.8 10.2 7.3 3.8
      3.4 5.1 6.2 12.6 16.1 17.2 20.2 17.7 13.8 12.0 7.5 5.1
      -0.3 6.1 8.0 7.1 14.1 17.4 18.4 19.7 14.3 12.1 10.7 5.1
      0.9 2.8 9.4 9.4 12.1 19.4 18.7 20.7 13.7 9.6 7.0 2.1
      3.4 2.5 6.0 12.1 13.0 18.8 19.3 16.7 14.4 8.9 6.7 2.3
      2.5 5.7 9.5 11.9 14.2 18.6 19.3 20.2 11.8 11.0 7.8 4.7
      5.2 4.1 1.5 14.2 15.9 19.7 17.7 15.3 15.5 10.5 5.1 3.5
      """),
  ]
}

// Brook rises by 1.5 degrees in 1905-01, and the records are otherwise sound.
pub fn monthly_rerun() -> List<Station> {
  [
    station("Ashby", 46.447, 1.35, """
      7.8 4.5 8.0 13.1 19.1 19.4 21.3 20.6 18.1 15.2 9.2 8.6
      4.9 4.1 11.3 12.7 16.0 22.2 19.3 22.4 19.2 12.3 10.0 9.8
      5.7 8.6 12.5 13.5 19.7 20.4 25.1 22.8 19.1 15.3 11.9 6.6
      6.0 6.9 7.1 12.2 16.3 23.8 22.4 24.3 19.2 15.2 8.8 5.4
      4.1 4.2 7.6 13.3 20.5 19.8 21.1 19.2 19.5 16.3 9.8 6.9
      5.3 6.2 9.8 14.0 16.3 24.0 21.6 18.8 16.2 12.4 8.1 8.4
      5.2 7.3 8.7 15.0 17.5 20.6 19.8 23.9 15.2 10.0 6.3 6.1
      5.9 5.1 11.4 14.2 19.3 18.6 23.0 25.5 18.5 17.2 8.9 7.0
      4.6 5.9 9.5 12.4 20.0 20.7 22.7 21.0 16.2 12.9 10.4 9.1
      5.3 8.4 12.0 14.8 17.9 22.8 23.4 22.6 17.0 11.5 8.9 8.2
      """),
    station("Brook", 45.365, 1.223, """
      5.1 1.4 4.6 9.7 15.5 15.5 17.3 16.8 14.7 11.4 5.6 5.2
      1.9 1.0 7.7 9.2 12.3 18.3 15.4 18.3 15.5 8.8 6.7 6.5
      3.2 5.8 9.0 9.9 15.8 15.9 21.1 18.8 15.9 11.9 8.6 3.7
      3.3 3.9 3.7 9.0 12.8 19.7 18.5 19.9 15.3 11.5 5.2 2.5
      1.4 1.1 4.0 9.7 16.8 15.8 17.0 15.0 15.5 12.9 6.4 4.2
      3.7 4.7 8.6 11.8 14.3 22.0 19.4 16.0 13.7 10.0 6.3 7.2
      3.8 5.8 7.2 13.1 15.1 18.0 17.2 21.1 12.8 8.2 4.9 4.3
      4.2 3.5 9.9 12.3 17.1 16.2 20.5 23.4 16.5 15.4 7.0 5.1
      3.0 4.1 7.2 10.3 17.7 18.2 20.1 18.2 14.1 11.0 9.0 7.9
      4.2 7.3 10.4 12.6 15.6 20.6 20.3 20.1 15.0 10.0 7.2 6.6
      """),
    station("Colne", 45.17, 0.195, """
      -0.3 -4.2 0.9 6.0 13.5 14.6 16.0 15.0 12.4 7.8 0.8 -0.1
      -3.5 -3.9 2.8 5.7 10.1 16.5 14.6 16.9 13.2 5.4 1.6 0.7
      -2.6 0.5 4.2 6.8 13.6 14.7 19.7 17.5 13.6 8.2 4.7 -1.2
      -2.3 -2.2 -1.0 6.2 10.2 17.6 17.0 18.3 12.9 8.1 1.2 -2.5
      -4.5 -4.2 -0.7 6.3 14.7 14.5 16.0 13.4 13.2 9.6 2.1 -1.3
      -3.0 -2.2 2.6 6.7 9.9 19.1 16.9 13.1 10.3 5.3 0.1 0.6
      -2.9 -1.4 1.2 7.7 11.1 15.1 15.4 17.8 8.9 3.3 -1.5 -2.7
      -3.2 -3.2 3.6 7.0 13.1 13.5 18.0 19.7 12.7 10.1 1.3 -1.6
      -3.7 -3.4 1.0 5.3 13.9 15.1 16.9 15.1 10.5 6.0 3.2 1.1
      -2.4 0.5 4.5 8.0 11.4 17.6 16.9 16.7 11.1 4.9 1.4 -0.2
      """),
    station("Denby", 46.423, 0.092, """
      -0.4 -4.0 0.6 5.3 12.2 13.3 14.4 13.5 11.1 7.3 0.8 -0.1
      -3.7 -3.9 2.8 4.9 8.9 14.6 12.6 15.5 12.0 4.8 1.6 0.8
      -2.9 0.7 4.0 5.9 12.5 13.2 17.8 16.1 12.0 7.3 4.0 -1.2
      -2.4 -2.0 -1.4 5.0 8.9 16.1 15.8 16.7 11.7 7.2 0.8 -2.5
      -4.6 -4.1 -1.0 5.7 13.7 12.8 14.5 12.0 12.0 8.9 1.7 -1.5
      -3.0 -1.8 2.4 5.9 8.6 17.6 15.0 11.4 9.1 4.7 -0.2 0.5
      -2.9 -1.6 0.7 7.2 10.2 13.5 13.4 16.4 7.5 2.3 -1.9 -2.6
      -2.9 -3.4 3.4 6.4 11.8 12.0 16.3 18.1 11.2 8.7 1.0 -1.7
      -3.3 -3.1 1.0 4.6 12.9 13.7 15.2 13.7 9.1 5.2 2.9 0.8
      -2.3 0.2 3.9 7.1 10.3 16.0 15.4 15.4 9.7 4.1 1.1 0.1
      """),
    station("Eaton", 45.605, 0.746, """
      5.1 1.4 5.7 11.1 17.9 18.8 20.5 19.3 16.7 13.1 6.7 5.6
      2.1 1.4 8.5 10.5 14.5 20.7 18.3 21.1 17.8 10.4 7.2 6.5
      3.2 6.3 10.0 11.5 18.2 19.0 24.0 21.8 18.0 13.3 9.4 4.2
      3.2 3.8 4.2 10.5 15.0 22.3 21.5 22.7 17.5 13.3 6.4 2.9
      1.2 1.1 4.7 11.3 19.1 18.9 19.9 18.1 18.0 14.4 7.2 4.3
      2.2 3.5 7.9 12.0 15.0 23.4 21.0 17.2 14.7 10.2 5.6 5.9
      2.4 4.0 6.4 12.9 15.9 19.6 19.3 22.4 13.6 8.3 3.8 3.0
      2.8 2.1 9.2 12.1 17.7 17.4 22.2 24.4 17.0 15.2 6.4 4.0
      1.9 2.7 6.5 10.1 18.6 19.5 21.4 19.5 15.1 10.8 8.1 6.1
      2.9 5.9 9.6 12.8 16.5 21.8 21.6 21.2 15.8 9.9 6.5 5.3
      """),
  ]
}

// Ashby is closed from 1915 to 1924. No station jumps.
pub fn closed_ten_years() -> List<Station> {
  [
    station("Ashby", 45.951, 0.256, """
      -3.5 -2.5 2.5 7.4 11.2 12.7 15.0 13.9 13.7 6.8 1.6 -0.5
      -3.1 0.5 -0.6 4.4 10.6 15.3 11.6 13.5 11.3 7.2 2.4 -0.5
      -1.8 0.0 2.8 10.9 10.1 13.8 16.6 17.5 14.5 11.6 1.1 3.9
      -2.7 -1.4 1.6 4.3 13.9 14.6 18.0 15.4 12.1 3.7 5.2 -1.2
      -2.6 0.9 2.2 8.4 9.3 14.8 14.2 14.8 9.4 3.4 3.3 -1.9
      -5.6 0.7 2.4 8.2 10.9 14.2 14.3 18.6 12.1 6.4 4.4 -1.8
      -4.9 -0.9 2.6 7.6 8.2 12.1 16.3 13.4 7.7 7.8 0.8 -2.2
      -4.1 -0.5 3.8 5.6 12.1 15.1 17.3 16.8 12.9 6.7 3.6 0.2
      1.2 -3.1 0.1 9.2 9.5 16.8 16.0 15.6 14.5 6.3 2.4 0.8
      -0.3 0.1 3.4 6.0 9.8 13.5 20.4 13.7 11.1 6.4 1.6 0.3
      -2.0 2.7 1.9 5.2 11.0 15.0 10.9 14.8 13.3 9.6 6.4 -3.7
      -4.9 -1.5 0.7 6.7 11.9 15.0 13.9 14.1 13.7 7.9 1.8 -0.8
      -2.3 1.4 4.2 6.6 10.4 13.4 14.1 16.5 9.3 4.7 0.7 -1.4
      -0.9 0.8 2.3 4.6 10.8 14.3 16.4 9.7 13.3 7.1 5.2 -1.6
      -2.8 1.7 2.8 9.1 7.5 14.4 13.9 14.0 10.0 5.6 2.4 -0.2
      NA NA NA NA NA NA NA NA NA NA NA NA
      NA NA NA NA NA NA NA NA NA NA NA NA
      NA NA NA NA NA NA NA NA NA NA NA NA
      NA NA NA NA NA NA NA NA NA NA NA NA
      NA NA NA NA NA NA NA NA NA NA NA NA
      NA NA NA NA NA NA NA NA NA NA NA NA
      NA NA NA NA NA NA NA NA NA NA NA NA
      NA NA NA NA NA NA NA NA NA NA NA NA
      NA NA NA NA NA NA NA NA NA NA NA NA
      NA NA NA NA NA NA NA NA NA NA NA NA
      1.7 -3.1 3.4 5.7 11.5 15.7 14.3 13.9 8.5 6.2 0.7 0.2
      -2.3 -4.1 2.7 4.5 13.5 15.8 14.1 15.0 13.4 9.5 4.5 2.0
      -3.6 -2.2 1.1 6.9 12.5 15.4 14.7 14.9 8.5 4.8 3.2 -1.5
      -3.5 -1.9 3.5 6.6 11.3 13.6 15.7 15.3 11.9 5.0 3.7 -3.4
      -2.7 -0.8 2.7 7.6 10.7 15.9 14.9 13.5 11.5 9.3 3.4 -0.2
      -1.3 0.9 1.3 6.3 13.4 11.8 16.5 15.2 14.6 8.8 1.0 0.0
      -2.4 -0.6 4.0 5.9 10.2 16.7 17.4 14.9 9.1 7.3 -2.1 -0.1
      -3.2 -0.7 4.2 9.7 10.3 17.5 15.2 16.0 14.8 3.4 1.8 -2.4
      0.1 -0.6 7.6 5.8 10.9 15.0 14.4 17.0 8.4 8.4 5.6 -2.4
      -3.2 -2.5 1.8 6.1 11.3 13.9 17.2 18.4 11.9 5.9 1.9 0.0
      2.9 -0.3 5.9 7.7 14.4 14.1 18.1 12.5 15.5 5.7 1.0 0.9
      -2.5 2.2 4.2 8.7 8.7 14.5 18.9 15.5 14.2 7.0 5.4 -2.3
      -1.8 -5.9 5.3 8.1 11.6 14.6 15.4 15.5 9.8 6.9 3.6 0.6
      -1.9 2.1 2.1 4.9 15.7 14.2 15.2 15.5 12.4 7.5 7.2 -0.5
      2.8 0.8 3.0 7.1 7.1 13.1 15.7 12.1 10.5 4.6 2.5 -2.2
      """),
    station("Brook", 46.282, 0.505, """
      3.5 4.5 9.3 14.2 18.2 19.1 21.8 20.8 20.4 13.8 8.6 6.3
      3.7 7.2 6.3 11.5 17.6 22.0 18.5 20.3 18.1 13.7 9.4 6.3
      5.2 6.8 9.8 17.5 16.9 20.7 23.5 24.2 21.4 18.4 7.7 10.8
      3.9 5.4 8.3 11.0 20.6 21.2 24.6 22.0 18.7 10.4 11.8 5.9
      4.3 7.4 8.7 15.0 16.0 21.5 21.0 21.6 16.3 10.3 10.4 4.6
      1.2 7.5 9.2 14.9 17.7 20.8 20.9 25.1 18.9 13.2 11.0 5.0
      2.0 5.9 9.4 14.5 15.0 19.2 23.2 20.2 14.4 14.8 7.5 4.5
      2.8 6.7 10.6 12.4 19.1 22.0 24.0 23.5 19.4 13.3 10.3 6.8
      8.0 3.5 6.6 15.8 16.3 23.5 22.7 22.4 21.5 13.1 9.3 7.6
      6.4 7.1 10.4 13.0 16.4 20.3 27.1 20.5 18.0 12.9 8.4 7.0
      4.8 9.3 8.5 11.9 17.7 21.8 17.8 21.4 20.0 16.3 13.2 3.2
      1.8 5.3 7.5 13.1 18.6 21.9 20.6 21.1 20.3 14.5 8.3 5.9
      4.4 8.3 11.1 13.4 17.2 20.1 20.8 23.2 16.3 11.5 7.4 5.1
      5.8 7.7 9.0 11.1 17.4 21.1 23.2 16.6 20.1 13.8 11.8 5.2
      3.8 8.8 9.5 15.8 14.4 21.1 20.6 20.8 16.8 12.3 9.2 6.7
      5.5 4.0 9.7 14.5 20.5 21.1 18.5 20.7 18.6 15.5 11.7 9.3
      5.5 3.4 6.8 14.8 17.6 22.4 18.7 20.7 18.0 15.5 9.3 6.0
      3.8 8.3 8.9 13.6 19.5 21.5 21.6 21.8 21.0 13.3 9.6 5.0
      5.2 6.4 12.6 15.4 18.9 18.5 23.8 22.9 16.1 14.6 7.8 9.9
      6.5 6.5 7.3 12.8 18.8 24.0 24.6 21.3 18.8 16.0 10.4 4.4
      4.8 8.0 7.6 15.6 19.4 20.4 24.3 20.6 17.1 11.0 13.1 7.9
      4.3 4.0 13.0 13.2 17.1 20.0 23.1 23.7 19.7 13.2 9.8 5.9
      6.6 7.2 9.5 13.8 16.0 24.0 24.4 20.6 19.6 14.1 8.2 5.9
      6.4 10.1 10.0 13.0 15.6 19.4 24.0 20.6 18.2 16.1 8.7 4.8
      5.7 3.3 9.5 18.3 25.5 25.0 24.8 20.4 14.6 15.7 7.0 8.9
      8.6 4.0 10.5 12.5 18.1 22.4 21.4 20.9 15.6 13.2 7.5 7.2
      4.7 2.8 9.3 11.3 20.2 22.5 20.7 21.7 20.4 16.3 11.1 8.5
      3.4 4.9 8.3 13.7 19.6 22.3 21.7 21.4 15.4 11.3 10.2 5.2
      3.4 4.9 10.2 13.4 18.2 20.3 22.5 22.0 18.4 11.6 10.4 3.2
      4.1 5.8 9.4 14.2 17.3 22.6 21.5 20.3 18.1 15.8 10.2 6.6
      5.4 7.6 8.2 13.2 20.2 18.7 23.3 22.0 21.3 15.3 7.7 6.8
      4.5 6.3 10.7 12.3 17.1 23.3 24.3 21.5 15.6 13.9 4.8 6.8
      3.6 6.3 11.0 16.3 17.2 24.0 22.3 22.6 21.5 10.3 8.6 4.3
      6.5 6.1 14.4 12.7 17.6 21.8 21.2 23.6 15.1 15.4 12.2 4.4
      3.7 4.6 8.6 13.0 18.0 20.8 23.9 25.0 18.6 12.9 8.8 7.1
      9.8 6.6 12.7 14.5 20.9 20.6 25.0 19.2 22.3 12.7 7.9 7.8
      4.7 9.1 10.9 15.5 15.3 21.5 25.5 22.3 20.9 13.6 12.1 4.9
      4.9 1.0 12.4 14.9 18.7 21.2 22.0 21.9 16.6 13.4 10.4 7.6
      4.8 8.8 8.7 11.8 22.5 21.1 22.0 22.4 19.2 14.2 14.2 6.1
      9.5 7.8 9.7 13.9 13.9 19.9 22.6 18.7 17.4 11.5 9.5 4.6
      """),
    station("Colne", 45.635, 0.991, """
      3.6 4.3 8.3 13.4 16.7 17.6 19.5 18.9 18.8 12.4 8.1 6.2
      3.7 6.9 5.4 10.5 16.0 19.9 16.8 18.7 16.7 12.7 8.6 5.6
      4.6 6.5 8.6 16.1 15.3 18.8 21.6 22.3 19.9 17.1 7.1 10.2
      3.7 5.0 7.6 10.0 19.1 19.0 22.9 20.0 17.1 9.6 11.0 5.8
      4.0 7.2 7.7 13.9 14.5 19.8 19.2 19.7 14.9 9.2 9.5 4.2
      1.2 7.4 8.6 13.9 16.4 19.3 19.1 23.2 16.8 12.0 10.0 4.5
      1.9 5.6 9.1 13.3 13.6 17.6 21.2 18.4 13.4 13.8 7.1 4.4
      2.9 6.2 10.2 11.3 17.6 19.9 22.0 21.5 17.9 11.9 9.6 6.4
      7.6 3.1 6.1 14.7 14.7 21.5 21.0 20.5 19.8 11.9 8.4 7.1
      6.3 6.5 9.3 12.0 15.0 18.3 25.0 18.8 16.5 12.0 8.0 6.8
      4.6 9.1 8.0 10.9 16.0 19.9 16.2 19.6 18.3 15.1 12.7 2.7
      1.4 4.8 7.0 12.2 17.0 19.9 18.6 19.1 19.0 13.5 7.7 5.7
      3.9 7.6 10.2 12.5 15.6 18.2 19.1 20.9 14.7 10.6 6.9 4.8
      5.4 7.3 8.4 9.8 15.7 19.1 21.4 14.7 18.3 12.7 11.1 4.5
      3.5 8.3 8.8 14.6 12.8 19.1 18.6 18.7 15.1 10.9 8.7 6.4
      5.3 3.5 8.7 13.4 19.0 19.2 16.7 18.8 17.2 14.4 10.8 8.3
      5.2 2.8 6.3 13.9 16.1 20.4 16.6 18.8 16.5 14.5 8.5 5.7
      3.5 7.6 8.6 12.5 17.5 19.4 19.4 19.9 19.3 12.2 8.5 4.6
      4.9 6.1 11.7 13.9 17.4 16.4 21.7 20.9 14.4 13.3 7.5 9.4
      5.8 6.0 6.2 11.5 17.3 21.9 22.6 19.4 17.4 14.7 9.7 4.0
      4.5 7.5 6.9 14.4 17.8 18.2 22.1 18.4 15.4 10.1 12.1 7.6
      4.3 3.8 12.3 12.1 15.5 18.3 21.4 21.5 18.1 12.1 8.8 5.2
      6.3 6.8 8.9 12.5 14.5 22.4 21.9 18.9 18.1 12.4 7.4 5.2
      6.1 9.4 9.5 12.0 14.1 17.8 21.8 18.6 17.2 14.7 8.1 4.3
      5.6 3.0 8.5 16.9 24.0 22.7 23.1 18.5 13.1 14.3 6.1 8.4
      8.4 3.6 9.3 11.3 16.6 20.6 19.1 18.8 14.0 11.8 6.7 6.7
      4.4 2.4 8.7 10.1 18.6 20.4 18.8 19.9 18.6 15.2 10.1 8.1
      3.1 4.2 7.5 12.5 17.9 20.1 19.5 19.5 14.3 10.7 9.3 4.8
      3.4 4.4 9.5 12.4 16.6 18.4 20.7 19.7 17.0 10.5 9.6 3.0
      3.8 5.1 8.5 12.9 15.8 20.5 19.5 18.6 16.8 14.6 8.7 6.0
      5.4 7.2 7.8 12.3 18.6 16.9 21.6 20.3 20.1 14.2 7.2 6.1
      4.5 6.2 10.1 11.3 15.6 21.8 22.1 19.9 14.1 12.7 4.2 6.3
      3.4 5.8 10.3 15.2 15.9 22.0 20.0 20.9 19.8 9.2 8.1 3.7
      6.3 6.0 13.5 11.3 15.9 19.8 19.0 21.7 13.0 13.9 11.4 4.2
      3.7 4.3 7.9 11.8 16.8 18.9 21.7 23.2 17.0 11.6 8.4 6.5
      9.3 6.1 11.9 13.4 19.4 18.9 23.0 17.1 20.6 11.5 7.0 7.4
      4.1 8.5 10.1 14.1 13.4 19.1 23.2 20.4 19.1 12.5 11.2 4.4
      4.6 0.7 11.4 13.5 17.5 19.4 19.9 20.3 15.2 12.4 9.6 7.2
      4.3 8.1 8.2 10.5 21.0 19.2 20.1 20.8 17.5 13.1 12.9 5.8
      9.4 7.2 9.0 12.8 12.2 18.2 20.9 16.9 15.9 10.4 8.9 4.6
      """),
    station("Denby", 45.599, 0.137, """
      4.1 4.8 9.1 13.5 16.2 17.3 19.3 18.6 18.8 12.7 8.6 6.8
      4.2 7.9 6.1 10.4 15.8 19.7 16.1 18.2 16.8 13.3 9.5 6.8
      5.9 7.2 9.6 16.7 15.3 18.6 21.2 22.3 19.7 17.9 7.7 11.4
      4.8 6.0 8.5 10.0 19.1 19.1 22.2 19.8 17.1 9.6 11.8 6.2
      5.0 8.0 8.5 14.5 14.2 19.2 18.5 19.4 14.6 9.4 9.9 5.1
      2.1 8.1 9.3 14.2 16.1 18.7 18.6 23.2 17.3 12.3 11.1 5.5
      2.8 6.4 9.5 13.7 13.5 16.8 20.8 18.0 12.7 13.9 7.4 5.2
      3.5 7.0 10.7 11.5 17.6 19.9 21.6 21.5 17.9 12.6 10.4 7.7
      8.7 4.0 6.7 15.0 14.6 21.2 20.3 20.3 19.8 12.0 9.0 7.9
      7.1 7.5 10.2 12.2 14.8 18.2 24.9 18.3 16.5 12.4 8.3 7.7
      5.5 10.2 8.4 11.0 16.2 19.7 15.4 19.3 18.4 15.6 13.3 3.8
      2.6 5.7 7.5 12.6 17.2 19.4 17.9 18.6 18.8 13.6 8.5 6.6
      5.2 9.0 11.1 12.7 15.6 17.9 18.4 20.8 14.6 10.8 7.3 5.8
      6.6 8.4 9.1 10.4 15.8 18.7 20.8 14.1 18.5 13.2 11.9 5.8
      4.8 9.0 9.6 15.1 12.6 18.9 18.3 18.7 15.2 11.3 9.1 7.2
      6.6 4.5 9.7 13.8 18.8 18.7 15.8 18.4 17.0 14.4 11.5 9.7
      6.1 3.8 6.7 14.0 16.1 20.3 15.9 18.3 16.4 14.6 9.0 6.4
      4.6 8.7 8.9 12.8 17.6 19.0 19.2 19.3 19.3 12.5 9.6 5.8
      6.2 7.0 12.5 14.5 17.4 16.2 21.2 20.7 14.5 13.5 7.6 10.2
      6.9 6.9 6.8 11.9 17.0 21.8 22.1 18.9 17.0 15.4 10.3 4.9
      5.6 8.6 7.3 14.8 17.7 18.2 22.1 18.6 15.5 10.1 13.0 8.5
      5.2 4.6 13.2 12.5 15.7 17.9 20.8 21.4 17.9 12.6 9.5 6.4
      7.7 8.0 9.5 13.2 14.3 22.0 21.8 18.1 18.1 13.3 8.1 6.2
      7.6 10.6 9.6 12.2 14.1 17.0 21.3 18.0 16.6 15.2 8.5 5.3
      6.4 3.9 9.7 17.5 24.1 22.5 22.6 18.1 13.0 14.9 6.9 9.5
      9.6 4.5 10.3 11.7 16.5 20.0 18.8 18.5 13.7 12.3 7.6 7.7
      5.5 3.5 9.4 10.3 18.7 20.3 18.4 19.7 18.6 15.4 11.3 9.4
      3.9 5.0 7.9 12.8 17.9 20.0 18.9 19.5 13.7 10.5 9.8 6.0
      4.3 5.4 10.3 12.7 16.3 18.0 20.1 19.9 17.0 10.7 10.2 3.6
      5.1 6.5 9.2 13.3 16.0 20.6 19.1 18.1 16.7 15.0 10.3 7.1
      6.4 8.3 8.1 12.3 18.5 16.2 20.8 19.7 19.8 14.6 7.7 7.4
      5.2 6.7 10.7 11.8 15.5 21.1 21.6 19.3 14.0 13.1 4.7 7.2
      4.3 6.6 10.9 15.8 15.7 22.1 19.7 20.7 20.2 9.4 8.8 4.7
      7.6 7.0 14.5 11.9 16.2 19.8 18.9 21.3 13.4 14.4 12.3 5.1
      4.2 5.0 8.5 12.3 16.6 18.5 21.5 22.8 17.1 12.2 8.7 7.7
      10.7 7.2 12.6 13.5 19.3 18.5 22.3 17.1 20.8 11.8 7.8 8.2
      5.1 9.4 11.1 14.8 13.7 18.9 23.0 20.0 19.2 13.0 12.1 5.2
      5.7 1.4 12.0 14.1 17.0 19.1 19.7 19.9 15.0 12.6 10.2 8.0
      5.7 9.4 8.7 11.1 20.9 18.7 19.4 20.2 17.5 13.3 14.2 6.8
      10.3 8.1 9.7 13.3 12.2 17.9 20.2 16.8 15.8 10.6 9.5 5.1
      """),
  ]
}

// Brook is read only from May to September between 1905 and 1935. No station jumps.
pub fn summer_station() -> List<Station> {
  [
    station("Ashby", 45.951, 0.256, """
      -3.5 -2.5 2.5 7.4 11.2 12.7 15.0 13.9 13.7 6.8 1.6 -0.5
      -3.1 0.5 -0.6 4.4 10.6 15.3 11.6 13.5 11.3 7.2 2.4 -0.5
      -1.8 0.0 2.8 10.9 10.1 13.8 16.6 17.5 14.5 11.6 1.1 3.9
      -2.7 -1.4 1.6 4.3 13.9 14.6 18.0 15.4 12.1 3.7 5.2 -1.2
      -2.6 0.9 2.2 8.4 9.3 14.8 14.2 14.8 9.4 3.4 3.3 -1.9
      -5.6 0.7 2.4 8.2 10.9 14.2 14.3 18.6 12.1 6.4 4.4 -1.8
      -4.9 -0.9 2.6 7.6 8.2 12.1 16.3 13.4 7.7 7.8 0.8 -2.2
      -4.1 -0.5 3.8 5.6 12.1 15.1 17.3 16.8 12.9 6.7 3.6 0.2
      1.2 -3.1 0.1 9.2 9.5 16.8 16.0 15.6 14.5 6.3 2.4 0.8
      -0.3 0.1 3.4 6.0 9.8 13.5 20.4 13.7 11.1 6.4 1.6 0.3
      -2.0 2.7 1.9 5.2 11.0 15.0 10.9 14.8 13.3 9.6 6.4 -3.7
      -4.9 -1.5 0.7 6.7 11.9 15.0 13.9 14.1 13.7 7.9 1.8 -0.8
      -2.3 1.4 4.2 6.6 10.4 13.4 14.1 16.5 9.3 4.7 0.7 -1.4
      -0.9 0.8 2.3 4.6 10.8 14.3 16.4 9.7 13.3 7.1 5.2 -1.6
      -2.8 1.7 2.8 9.1 7.5 14.4 13.9 14.0 10.0 5.6 2.4 -0.2
      -1.3 -2.8 2.8 8.0 13.7 14.2 11.4 13.7 11.9 8.7 4.8 2.3
      -1.3 -3.8 -0.1 8.0 10.9 15.7 11.6 14.0 11.4 8.7 2.4 -0.9
      -2.9 1.4 2.2 6.7 12.4 14.3 14.9 14.9 14.4 6.3 2.5 -1.8
      -1.4 -0.5 5.7 8.5 12.1 11.5 16.9 16.2 9.4 7.9 1.1 3.0
      -0.6 -0.6 0.1 5.9 11.6 17.1 18.0 14.6 12.0 9.4 3.3 -2.6
      -1.9 1.2 0.6 8.9 12.6 13.5 17.7 13.9 10.1 3.9 6.2 1.0
      -2.7 -3.1 6.0 6.4 10.5 13.3 16.2 16.7 12.7 6.6 2.7 -1.2
      -0.1 0.5 2.8 7.2 9.0 17.2 17.2 13.6 12.9 7.2 1.2 -1.2
      -0.3 3.2 2.9 6.4 8.9 12.6 17.1 13.7 11.5 9.3 2.0 -1.9
      -0.9 -3.4 2.8 11.3 18.7 17.9 18.2 13.3 7.7 9.0 0.0 2.0
      1.7 -3.1 3.4 5.7 11.5 15.7 14.3 13.9 8.5 6.2 0.7 0.2
      -2.3 -4.1 2.7 4.5 13.5 15.8 14.1 15.0 13.4 9.5 4.5 2.0
      -3.6 -2.2 1.1 6.9 12.5 15.4 14.7 14.9 8.5 4.8 3.2 -1.5
      -3.5 -1.9 3.5 6.6 11.3 13.6 15.7 15.3 11.9 5.0 3.7 -3.4
      -2.7 -0.8 2.7 7.6 10.7 15.9 14.9 13.5 11.5 9.3 3.4 -0.2
      -1.3 0.9 1.3 6.3 13.4 11.8 16.5 15.2 14.6 8.8 1.0 0.0
      -2.4 -0.6 4.0 5.9 10.2 16.7 17.4 14.9 9.1 7.3 -2.1 -0.1
      -3.2 -0.7 4.2 9.7 10.3 17.5 15.2 16.0 14.8 3.4 1.8 -2.4
      0.1 -0.6 7.6 5.8 10.9 15.0 14.4 17.0 8.4 8.4 5.6 -2.4
      -3.2 -2.5 1.8 6.1 11.3 13.9 17.2 18.4 11.9 5.9 1.9 0.0
      2.9 -0.3 5.9 7.7 14.4 14.1 18.1 12.5 15.5 5.7 1.0 0.9
      -2.5 2.2 4.2 8.7 8.7 14.5 18.9 15.5 14.2 7.0 5.4 -2.3
      -1.8 -5.9 5.3 8.1 11.6 14.6 15.4 15.5 9.8 6.9 3.6 0.6
      -1.9 2.1 2.1 4.9 15.7 14.2 15.2 15.5 12.4 7.5 7.2 -0.5
      2.8 0.8 3.0 7.1 7.1 13.1 15.7 12.1 10.5 4.6 2.5 -2.2
      """),
    station("Brook", 46.282, 0.505, """
      3.5 4.5 9.3 14.2 18.2 19.1 21.8 20.8 20.4 13.8 8.6 6.3
      3.7 7.2 6.3 11.5 17.6 22.0 18.5 20.3 18.1 13.7 9.4 6.3
      5.2 6.8 9.8 17.5 16.9 20.7 23.5 24.2 21.4 18.4 7.7 10.8
      3.9 5.4 8.3 11.0 20.6 21.2 24.6 22.0 18.7 10.4 11.8 5.9
      4.3 7.4 8.7 15.0 16.0 21.5 21.0 21.6 16.3 10.3 10.4 4.6
      1.2 7.5 9.2 14.9 17.7 20.8 20.9 25.1 18.9 NA NA NA
      NA NA NA NA 15.0 19.2 23.2 20.2 14.4 NA NA NA
      NA NA NA NA 19.1 22.0 24.0 23.5 19.4 NA NA NA
      NA NA NA NA 16.3 23.5 22.7 22.4 21.5 NA NA NA
      NA NA NA NA 16.4 20.3 27.1 20.5 18.0 NA NA NA
      NA NA NA NA 17.7 21.8 17.8 21.4 20.0 NA NA NA
      NA NA NA NA 18.6 21.9 20.6 21.1 20.3 NA NA NA
      NA NA NA NA 17.2 20.1 20.8 23.2 16.3 NA NA NA
      NA NA NA NA 17.4 21.1 23.2 16.6 20.1 NA NA NA
      NA NA NA NA 14.4 21.1 20.6 20.8 16.8 NA NA NA
      NA NA NA NA 20.5 21.1 18.5 20.7 18.6 NA NA NA
      NA NA NA NA 17.6 22.4 18.7 20.7 18.0 NA NA NA
      NA NA NA NA 19.5 21.5 21.6 21.8 21.0 NA NA NA
      NA NA NA NA 18.9 18.5 23.8 22.9 16.1 NA NA NA
      NA NA NA NA 18.8 24.0 24.6 21.3 18.8 NA NA NA
      NA NA NA NA 19.4 20.4 24.3 20.6 17.1 NA NA NA
      NA NA NA NA 17.1 20.0 23.1 23.7 19.7 NA NA NA
      NA NA NA NA 16.0 24.0 24.4 20.6 19.6 NA NA NA
      NA NA NA NA 15.6 19.4 24.0 20.6 18.2 NA NA NA
      NA NA NA NA 25.5 25.0 24.8 20.4 14.6 NA NA NA
      NA NA NA NA 18.1 22.4 21.4 20.9 15.6 NA NA NA
      NA NA NA NA 20.2 22.5 20.7 21.7 20.4 NA NA NA
      NA NA NA NA 19.6 22.3 21.7 21.4 15.4 NA NA NA
      NA NA NA NA 18.2 20.3 22.5 22.0 18.4 NA NA NA
      NA NA NA NA 17.3 22.6 21.5 20.3 18.1 NA NA NA
      NA NA NA NA 20.2 18.7 23.3 22.0 21.3 NA NA NA
      NA NA NA NA 17.1 23.3 24.3 21.5 15.6 NA NA NA
      NA NA NA NA 17.2 24.0 22.3 22.6 21.5 NA NA NA
      NA NA NA NA 17.6 21.8 21.2 23.6 15.1 NA NA NA
      NA NA NA NA 18.0 20.8 23.9 25.0 18.6 NA NA NA
      NA NA NA NA 20.9 20.6 25.0 19.2 22.3 12.7 7.9 7.8
      4.7 9.1 10.9 15.5 15.3 21.5 25.5 22.3 20.9 13.6 12.1 4.9
      4.9 1.0 12.4 14.9 18.7 21.2 22.0 21.9 16.6 13.4 10.4 7.6
      4.8 8.8 8.7 11.8 22.5 21.1 22.0 22.4 19.2 14.2 14.2 6.1
      9.5 7.8 9.7 13.9 13.9 19.9 22.6 18.7 17.4 11.5 9.5 4.6
      """),
    station("Colne", 45.635, 0.991, """
      3.6 4.3 8.3 13.4 16.7 17.6 19.5 18.9 18.8 12.4 8.1 6.2
      3.7 6.9 5.4 10.5 16.0 19.9 16.8 18.7 16.7 12.7 8.6 5.6
      4.6 6.5 8.6 16.1 15.3 18.8 21.6 22.3 19.9 17.1 7.1 10.2
      3.7 5.0 7.6 10.0 19.1 19.0 22.9 20.0 17.1 9.6 11.0 5.8
      4.0 7.2 7.7 13.9 14.5 19.8 19.2 19.7 14.9 9.2 9.5 4.2
      1.2 7.4 8.6 13.9 16.4 19.3 19.1 23.2 16.8 12.0 10.0 4.5
      1.9 5.6 9.1 13.3 13.6 17.6 21.2 18.4 13.4 13.8 7.1 4.4
      2.9 6.2 10.2 11.3 17.6 19.9 22.0 21.5 17.9 11.9 9.6 6.4
      7.6 3.1 6.1 14.7 14.7 21.5 21.0 20.5 19.8 11.9 8.4 7.1
      6.3 6.5 9.3 12.0 15.0 18.3 25.0 18.8 16.5 12.0 8.0 6.8
      4.6 9.1 8.0 10.9 16.0 19.9 16.2 19.6 18.3 15.1 12.7 2.7
      1.4 4.8 7.0 12.2 17.0 19.9 18.6 19.1 19.0 13.5 7.7 5.7
      3.9 7.6 10.2 12.5 15.6 18.2 19.1 20.9 14.7 10.6 6.9 4.8
      5.4 7.3 8.4 9.8 15.7 19.1 21.4 14.7 18.3 12.7 11.1 4.5
      3.5 8.3 8.8 14.6 12.8 19.1 18.6 18.7 15.1 10.9 8.7 6.4
      5.3 3.5 8.7 13.4 19.0 19.2 16.7 18.8 17.2 14.4 10.8 8.3
      5.2 2.8 6.3 13.9 16.1 20.4 16.6 18.8 16.5 14.5 8.5 5.7
      3.5 7.6 8.6 12.5 17.5 19.4 19.4 19.9 19.3 12.2 8.5 4.6
      4.9 6.1 11.7 13.9 17.4 16.4 21.7 20.9 14.4 13.3 7.5 9.4
      5.8 6.0 6.2 11.5 17.3 21.9 22.6 19.4 17.4 14.7 9.7 4.0
      4.5 7.5 6.9 14.4 17.8 18.2 22.1 18.4 15.4 10.1 12.1 7.6
      4.3 3.8 12.3 12.1 15.5 18.3 21.4 21.5 18.1 12.1 8.8 5.2
      6.3 6.8 8.9 12.5 14.5 22.4 21.9 18.9 18.1 12.4 7.4 5.2
      6.1 9.4 9.5 12.0 14.1 17.8 21.8 18.6 17.2 14.7 8.1 4.3
      5.6 3.0 8.5 16.9 24.0 22.7 23.1 18.5 13.1 14.3 6.1 8.4
      8.4 3.6 9.3 11.3 16.6 20.6 19.1 18.8 14.0 11.8 6.7 6.7
      4.4 2.4 8.7 10.1 18.6 20.4 18.8 19.9 18.6 15.2 10.1 8.1
      3.1 4.2 7.5 12.5 17.9 20.1 19.5 19.5 14.3 10.7 9.3 4.8
      3.4 4.4 9.5 12.4 16.6 18.4 20.7 19.7 17.0 10.5 9.6 3.0
      3.8 5.1 8.5 12.9 15.8 20.5 19.5 18.6 16.8 14.6 8.7 6.0
      5.4 7.2 7.8 12.3 18.6 16.9 21.6 20.3 20.1 14.2 7.2 6.1
      4.5 6.2 10.1 11.3 15.6 21.8 22.1 19.9 14.1 12.7 4.2 6.3
      3.4 5.8 10.3 15.2 15.9 22.0 20.0 20.9 19.8 9.2 8.1 3.7
      6.3 6.0 13.5 11.3 15.9 19.8 19.0 21.7 13.0 13.9 11.4 4.2
      3.7 4.3 7.9 11.8 16.8 18.9 21.7 23.2 17.0 11.6 8.4 6.5
      9.3 6.1 11.9 13.4 19.4 18.9 23.0 17.1 20.6 11.5 7.0 7.4
      4.1 8.5 10.1 14.1 13.4 19.1 23.2 20.4 19.1 12.5 11.2 4.4
      4.6 0.7 11.4 13.5 17.5 19.4 19.9 20.3 15.2 12.4 9.6 7.2
      4.3 8.1 8.2 10.5 21.0 19.2 20.1 20.8 17.5 13.1 12.9 5.8
      9.4 7.2 9.0 12.8 12.2 18.2 20.9 16.9 15.9 10.4 8.9 4.6
      """),
    station("Denby", 45.599, 0.137, """
      4.1 4.8 9.1 13.5 16.2 17.3 19.3 18.6 18.8 12.7 8.6 6.8
      4.2 7.9 6.1 10.4 15.8 19.7 16.1 18.2 16.8 13.3 9.5 6.8
      5.9 7.2 9.6 16.7 15.3 18.6 21.2 22.3 19.7 17.9 7.7 11.4
      4.8 6.0 8.5 10.0 19.1 19.1 22.2 19.8 17.1 9.6 11.8 6.2
      5.0 8.0 8.5 14.5 14.2 19.2 18.5 19.4 14.6 9.4 9.9 5.1
      2.1 8.1 9.3 14.2 16.1 18.7 18.6 23.2 17.3 12.3 11.1 5.5
      2.8 6.4 9.5 13.7 13.5 16.8 20.8 18.0 12.7 13.9 7.4 5.2
      3.5 7.0 10.7 11.5 17.6 19.9 21.6 21.5 17.9 12.6 10.4 7.7
      8.7 4.0 6.7 15.0 14.6 21.2 20.3 20.3 19.8 12.0 9.0 7.9
      7.1 7.5 10.2 12.2 14.8 18.2 24.9 18.3 16.5 12.4 8.3 7.7
      5.5 10.2 8.4 11.0 16.2 19.7 15.4 19.3 18.4 15.6 13.3 3.8
      2.6 5.7 7.5 12.6 17.2 19.4 17.9 18.6 18.8 13.6 8.5 6.6
      5.2 9.0 11.1 12.7 15.6 17.9 18.4 20.8 14.6 10.8 7.3 5.8
      6.6 8.4 9.1 10.4 15.8 18.7 20.8 14.1 18.5 13.2 11.9 5.8
      4.8 9.0 9.6 15.1 12.6 18.9 18.3 18.7 15.2 11.3 9.1 7.2
      6.6 4.5 9.7 13.8 18.8 18.7 15.8 18.4 17.0 14.4 11.5 9.7
      6.1 3.8 6.7 14.0 16.1 20.3 15.9 18.3 16.4 14.6 9.0 6.4
      4.6 8.7 8.9 12.8 17.6 19.0 19.2 19.3 19.3 12.5 9.6 5.8
      6.2 7.0 12.5 14.5 17.4 16.2 21.2 20.7 14.5 13.5 7.6 10.2
      6.9 6.9 6.8 11.9 17.0 21.8 22.1 18.9 17.0 15.4 10.3 4.9
      5.6 8.6 7.3 14.8 17.7 18.2 22.1 18.6 15.5 10.1 13.0 8.5
      5.2 4.6 13.2 12.5 15.7 17.9 20.8 21.4 17.9 12.6 9.5 6.4
      7.7 8.0 9.5 13.2 14.3 22.0 21.8 18.1 18.1 13.3 8.1 6.2
      7.6 10.6 9.6 12.2 14.1 17.0 21.3 18.0 16.6 15.2 8.5 5.3
      6.4 3.9 9.7 17.5 24.1 22.5 22.6 18.1 13.0 14.9 6.9 9.5
      9.6 4.5 10.3 11.7 16.5 20.0 18.8 18.5 13.7 12.3 7.6 7.7
      5.5 3.5 9.4 10.3 18.7 20.3 18.4 19.7 18.6 15.4 11.3 9.4
      3.9 5.0 7.9 12.8 17.9 20.0 18.9 19.5 13.7 10.5 9.8 6.0
      4.3 5.4 10.3 12.7 16.3 18.0 20.1 19.9 17.0 10.7 10.2 3.6
      5.1 6.5 9.2 13.3 16.0 20.6 19.1 18.1 16.7 15.0 10.3 7.1
      6.4 8.3 8.1 12.3 18.5 16.2 20.8 19.7 19.8 14.6 7.7 7.4
      5.2 6.7 10.7 11.8 15.5 21.1 21.6 19.3 14.0 13.1 4.7 7.2
      4.3 6.6 10.9 15.8 15.7 22.1 19.7 20.7 20.2 9.4 8.8 4.7
      7.6 7.0 14.5 11.9 16.2 19.8 18.9 21.3 13.4 14.4 12.3 5.1
      4.2 5.0 8.5 12.3 16.6 18.5 21.5 22.8 17.1 12.2 8.7 7.7
      10.7 7.2 12.6 13.5 19.3 18.5 22.3 17.1 20.8 11.8 7.8 8.2
      5.1 9.4 11.1 14.8 13.7 18.9 23.0 20.0 19.2 13.0 12.1 5.2
      5.7 1.4 12.0 14.1 17.0 19.1 19.7 19.9 15.0 12.6 10.2 8.0
      5.7 9.4 8.7 11.1 20.9 18.7 19.4 20.2 17.5 13.3 14.2 6.8
      10.3 8.1 9.7 13.3 12.2 17.9 20.2 16.8 15.8 10.6 9.5 5.1
      """),
    station("Eaton", 45.915, 0.979, """
      -2.8 -2.2 2.1 6.8 9.7 10.6 12.9 11.8 12.3 6.1 1.4 -0.3
      -2.6 0.6 -1.2 3.8 9.4 13.4 10.0 11.6 10.1 6.1 2.3 -0.8
      -1.4 0.1 2.4 9.8 8.7 12.2 14.7 15.5 13.1 10.5 0.8 3.8
      -2.7 -1.2 1.1 3.5 12.2 12.5 15.9 13.3 10.3 2.8 4.8 -0.5
      -2.2 0.9 1.6 7.4 7.6 13.0 12.5 12.9 8.0 2.5 3.1 -2.1
      -5.1 0.9 2.3 7.4 9.7 12.4 12.3 16.7 10.6 5.5 3.7 -1.6
      -4.2 -0.5 2.5 6.7 6.6 10.7 14.5 11.5 6.5 7.0 0.9 -2.0
      -3.7 -0.4 3.8 4.6 10.8 13.3 15.2 14.6 11.2 5.4 3.3 0.4
      1.5 -3.0 -0.2 8.0 8.1 14.8 14.0 13.6 13.1 5.4 2.0 0.8
      0.0 0.3 3.2 5.2 8.1 11.5 18.2 11.9 9.8 5.3 1.6 0.4
      -1.6 2.7 1.6 4.2 9.2 13.0 9.3 12.7 11.4 8.6 6.1 -3.4
      -4.7 -1.4 0.5 5.4 10.2 13.0 11.7 12.5 12.1 6.9 1.1 -0.6
      -2.2 1.4 3.7 5.6 9.0 11.4 12.1 14.4 8.1 3.9 0.3 -1.4
      -0.6 1.3 2.2 3.4 9.4 12.3 14.5 8.0 11.8 6.2 4.8 -1.5
      -2.6 2.2 2.3 7.9 6.0 12.4 11.6 11.7 8.6 4.4 2.2 0.1
      -0.9 -2.6 2.5 6.7 12.1 12.3 9.7 11.9 10.5 7.7 4.1 2.0
      -1.2 -3.4 -0.2 7.3 9.2 13.5 9.8 11.7 9.9 7.8 2.0 -0.9
      -2.7 1.4 2.3 5.9 10.9 12.7 12.6 13.1 12.5 5.8 2.4 -1.3
      -1.3 -0.3 5.3 7.5 10.4 9.7 14.9 14.2 7.6 6.8 1.1 3.1
      -0.4 -0.2 -0.2 5.0 10.4 15.2 15.6 12.5 10.5 8.2 3.3 -2.4
      -1.8 1.2 0.5 7.7 10.9 11.5 15.4 11.7 9.0 3.2 5.7 1.2
      -2.1 -2.6 5.8 5.4 8.7 11.3 14.6 14.7 11.3 5.7 2.3 -0.8
      0.3 0.5 2.1 6.1 7.5 15.3 15.3 11.9 10.9 5.9 1.2 -0.9
      0.0 3.4 3.2 5.4 7.4 11.2 15.1 11.9 10.5 8.2 1.7 -2.1
      -0.7 -3.2 2.2 10.3 17.3 15.8 16.2 11.5 6.5 7.9 -0.3 2.1
      2.1 -2.6 3.1 4.7 9.7 13.7 12.2 11.9 7.5 5.4 0.5 0.5
      -1.6 -3.6 2.3 3.5 12.0 13.8 12.0 13.0 12.0 8.7 3.9 1.8
      -3.1 -2.0 1.1 5.8 10.9 13.2 12.6 12.5 7.4 4.0 3.0 -1.5
      -2.9 -1.9 3.0 5.7 9.7 11.5 13.9 13.1 10.4 4.0 3.2 -3.2
      -2.4 -1.0 2.1 6.3 9.0 13.9 12.7 11.9 10.1 8.1 2.6 -0.1
      -0.9 1.0 1.3 5.8 11.8 10.0 14.7 13.6 13.4 7.7 0.8 0.0
      -1.7 -0.1 3.9 4.9 8.7 14.9 15.4 12.9 7.4 6.4 -2.3 0.1
      -2.9 -0.4 4.0 8.7 9.0 15.4 13.3 14.4 13.2 2.7 1.8 -2.3
      0.1 -0.5 7.2 4.9 9.3 12.9 12.1 14.8 6.7 7.4 5.1 -2.3
      -2.7 -2.4 1.4 5.2 9.9 12.0 14.7 16.4 10.4 5.6 2.0 0.2
      3.0 -0.3 5.5 6.4 12.7 11.9 15.9 10.4 13.9 4.8 0.8 0.9
      -2.1 2.3 3.7 7.8 6.9 12.4 16.4 13.6 12.5 6.0 5.0 -1.8
      -1.3 -5.6 5.1 6.8 10.4 12.3 13.2 13.4 8.4 5.8 3.0 0.8
      -1.8 2.0 1.6 3.9 14.3 12.4 13.2 14.0 10.8 6.9 6.7 -0.4
      3.1 0.7 2.8 6.1 5.5 11.4 13.8 10.2 9.2 3.8 2.4 -1.8
      """),
  ]
}

// Brook rises by 2 degrees in 1903-01, and falls by 0.5 in 1905-01.
pub fn two_jumps_in_ten_years() -> List<Station> {
  [
    station("Ashby", 45.787, 0.136, """
      5.0 6.9 7.4 11.6 15.5 16.2 18.7 19.7 15.0 14.2 8.3 6.5
      5.0 5.6 8.9 11.4 15.1 16.8 20.6 16.7 16.4 11.2 8.8 3.4
      3.6 9.9 7.5 15.6 19.9 16.5 15.8 20.2 16.2 9.9 9.4 4.8
      3.6 4.9 7.4 11.0 15.7 20.3 14.5 17.6 16.5 15.5 10.9 4.6
      8.1 6.9 8.8 14.5 14.8 20.7 19.5 13.7 18.4 11.2 11.1 6.2
      3.1 5.5 10.9 7.8 16.4 17.5 17.0 19.6 18.2 11.4 5.5 3.5
      5.7 6.1 7.9 14.8 11.5 16.1 18.8 21.3 15.4 9.1 6.7 7.0
      9.1 7.7 4.8 11.9 16.5 17.7 21.3 17.1 15.4 12.2 7.9 7.1
      6.8 8.7 8.3 14.9 17.5 17.5 19.7 18.0 14.0 10.4 10.1 9.3
      2.5 5.2 10.5 12.0 17.5 19.0 20.0 18.1 20.6 13.1 5.6 3.5
      """),
    station("Brook", 45.877, 0.06, """
      4.2 6.4 7.3 12.1 16.5 17.5 20.3 21.2 16.2 14.6 8.1 5.8
      4.2 5.0 8.9 11.9 16.0 18.4 22.2 18.3 17.2 11.6 8.3 2.9
      3.2 9.6 7.6 16.1 20.8 17.8 17.2 21.7 17.5 10.2 9.3 4.1
      5.0 6.4 9.1 13.4 18.6 23.7 18.1 21.1 19.3 17.8 12.7 6.1
      9.2 8.2 10.9 17.2 17.6 24.1 23.0 17.3 21.1 13.6 12.9 7.5
      4.2 6.6 12.3 9.7 19.1 20.5 20.0 22.6 20.9 13.3 6.9 4.5
      6.3 7.0 9.2 17.0 14.1 19.0 21.8 23.9 17.7 10.9 8.0 8.1
      10.0 8.6 6.2 13.9 18.9 20.5 24.3 20.2 17.7 13.9 9.3 7.9
      7.5 9.8 9.6 16.7 20.1 20.7 22.8 21.0 16.6 12.4 11.2 10.4
      3.5 6.5 11.7 14.0 20.1 21.8 22.8 21.1 23.2 15.1 6.8 4.5
      """),
    station("Colne", 45.729, 0.013, """
      5.1 7.0 8.2 13.4 17.8 19.2 22.0 23.0 17.6 15.9 9.2 6.7
      5.0 5.9 9.6 13.2 17.5 20.0 24.1 20.1 18.8 13.0 9.5 3.8
      3.8 10.2 8.3 17.4 22.4 19.8 19.3 23.2 18.9 11.7 10.0 4.7
      3.6 5.0 8.2 12.7 18.3 23.4 18.1 20.9 19.0 17.0 11.7 4.6
      7.8 6.9 9.9 16.4 17.3 23.9 22.8 17.1 20.7 13.1 12.0 6.4
      3.2 5.7 11.7 9.7 19.0 20.8 20.3 22.8 20.9 13.1 6.3 3.8
      5.8 6.3 8.9 16.7 14.1 19.3 22.4 24.5 17.7 10.9 7.6 7.2
      9.0 7.8 5.7 13.8 19.1 20.8 24.7 20.3 18.0 13.6 8.7 7.2
      6.6 8.9 9.1 16.3 20.1 20.8 23.2 21.2 16.6 12.2 10.7 9.5
      2.7 5.6 11.2 13.7 20.0 22.2 23.3 21.4 23.4 14.9 6.2 3.8
      """),
    station("Denby", 45.817, 1.266, """
      2.6 4.6 5.8 11.1 15.8 17.1 19.5 20.7 14.9 13.7 6.0 3.6
      2.7 3.5 7.0 10.7 15.7 17.8 21.9 18.0 16.4 10.7 7.3 1.3
      1.3 7.9 5.5 15.1 20.5 17.2 16.8 21.0 16.3 8.6 7.7 2.5
      1.4 3.0 5.9 10.5 16.1 21.2 16.0 18.6 16.6 15.1 9.4 2.5
      5.4 4.2 7.2 13.6 14.4 22.0 20.8 15.0 18.7 10.6 9.3 3.6
      0.7 3.4 9.1 7.2 16.7 18.8 17.9 20.8 18.4 11.0 3.8 0.9
      3.2 3.7 6.3 14.0 11.6 17.0 20.0 21.7 15.2 8.2 4.8 4.2
      6.9 5.3 2.8 11.1 16.8 18.9 22.3 17.7 15.2 11.3 5.9 4.6
      4.1 6.7 6.5 14.2 17.7 18.6 20.6 18.9 14.2 9.6 8.3 7.2
      -0.4 3.2 9.2 11.4 17.5 19.2 20.8 18.8 20.9 13.0 4.0 1.0
      """),
    station("Eaton", 45.028, 0.595, """
      1.5 3.6 4.9 10.1 14.9 16.0 19.1 19.9 14.5 12.6 5.9 3.0
      1.5 2.3 6.3 10.1 14.4 17.1 21.3 17.0 15.7 9.5 6.1 0.4
      0.4 6.9 5.1 14.1 19.1 16.6 16.3 20.2 15.9 8.5 6.9 1.5
      0.1 2.0 4.9 9.6 15.5 20.3 15.0 18.0 15.7 13.7 8.3 1.3
      4.3 3.5 6.7 13.2 14.2 20.8 19.6 14.1 17.7 9.7 8.5 2.8
      0.0 2.6 8.4 6.6 15.8 17.7 17.3 19.9 17.8 10.0 2.9 0.4
      2.0 2.8 5.3 13.4 11.0 16.3 19.4 21.3 14.8 7.6 4.4 3.7
      5.4 4.4 2.5 10.7 16.1 17.9 21.6 17.5 14.7 10.2 5.2 4.1
      3.2 5.9 5.9 13.2 17.3 17.9 20.2 18.3 13.6 9.3 7.4 5.9
      -0.7 2.1 8.0 10.6 16.9 19.3 20.6 18.5 20.3 11.6 3.1 0.4
      """),
  ]
}

// From 1915-06, Brook's JJA is 2 degrees warmer and its DJF 2 degrees colder.
pub fn tropical_seasonal_jump() -> List<Station> {
  [
    station("Ashby", 1.15, 103.26, """
      27.2 26.2 25.9 25.9 25.3 25.1 25.4 25.1 25.1 25.8 26.6 26.6
      26.7 27.1 26.6 26.0 26.3 25.0 25.2 24.8 25.0 26.3 26.9 26.6
      26.7 26.3 26.0 25.7 26.4 25.5 24.4 24.9 25.2 26.6 26.6 27.0
      27.0 26.2 26.5 25.6 25.9 25.6 25.5 25.4 25.5 26.3 26.8 27.6
      27.4 27.9 27.3 26.2 26.0 26.0 24.7 25.0 25.7 26.5 26.7 26.2
      26.8 26.3 26.8 26.1 25.3 24.9 24.9 24.9 25.1 25.6 26.1 26.7
      26.7 26.3 25.9 25.9 25.6 24.5 25.5 25.0 26.0 25.9 26.0 26.5
      26.5 26.2 26.5 25.4 25.8 25.0 25.7 25.3 25.1 25.7 27.0 27.1
      27.2 27.0 26.0 25.7 24.7 24.5 24.8 25.6 26.1 26.4 27.0 26.5
      26.8 26.5 26.7 26.7 26.6 25.7 26.0 25.4 25.7 26.1 26.2 26.3
      26.0 26.1 25.6 26.1 26.0 25.6 25.5 25.5 25.7 26.4 27.2 26.3
      27.1 26.8 26.8 26.4 25.9 26.1 25.5 25.7 26.0 26.1 27.6 28.0
      27.7 27.6 26.7 25.4 25.6 25.2 24.7 24.3 25.3 26.0 26.7 26.7
      26.6 27.4 26.7 26.4 25.3 25.4 24.8 25.2 25.4 26.1 26.8 27.0
      26.9 26.8 26.5 25.9 25.9 25.4 25.4 26.4 26.1 26.4 26.2 27.3
      26.9 26.4 26.2 25.6 24.8 25.3 25.4 25.4 25.4 26.3 26.5 26.5
      26.8 26.7 26.1 26.0 25.3 25.0 24.9 25.2 25.2 26.0 26.8 27.1
      26.7 26.8 26.4 25.1 24.8 25.0 24.4 24.9 25.9 25.9 26.9 28.2
      27.5 27.2 26.4 25.1 24.8 25.1 25.0 25.4 25.6 26.3 26.6 26.4
      27.0 27.0 25.9 25.3 25.0 25.8 26.2 26.2 26.2 26.4 26.7 27.2
      27.3 26.5 26.4 26.4 25.8 25.2 25.3 25.4 25.8 26.0 26.5 26.3
      27.3 26.9 26.5 26.1 25.7 24.8 24.5 24.6 25.4 25.7 25.9 26.7
      26.9 27.4 26.8 26.5 25.6 25.7 25.4 25.3 25.6 26.0 26.8 28.0
      27.6 27.6 26.5 26.2 25.3 25.3 25.4 25.4 25.6 26.0 26.1 27.0
      26.9 26.8 26.9 26.1 26.2 24.9 24.7 25.4 25.7 25.5 26.0 26.9
      27.7 26.8 25.9 25.3 26.1 25.3 25.4 25.5 25.8 25.9 26.9 27.0
      26.6 26.6 25.7 25.9 25.2 24.9 24.2 25.4 25.9 26.9 26.4 27.0
      27.5 27.6 26.6 25.5 24.9 25.3 25.3 25.6 25.8 26.3 26.9 26.9
      27.3 27.1 26.4 26.4 26.3 26.6 26.2 25.9 25.7 26.2 26.7 26.8
      26.8 26.7 26.3 25.8 25.6 25.0 24.7 25.0 25.0 26.5 27.3 26.8
      """),
    station("Brook", 1.65, 103.14, """
      27.2 26.2 26.1 25.9 25.3 25.0 25.1 25.0 25.1 25.5 26.5 26.7
      26.6 27.2 26.6 25.9 26.4 25.4 25.5 24.8 25.0 26.0 26.9 26.9
      26.7 26.7 25.9 25.9 26.4 25.3 24.3 25.0 25.6 26.6 26.8 26.8
      26.9 26.4 26.6 25.7 25.5 25.5 25.4 25.3 25.1 26.5 26.8 27.3
      27.3 28.0 27.4 26.3 26.1 25.6 24.5 25.0 25.7 26.5 26.5 26.4
      26.6 26.3 26.5 26.0 25.3 25.0 24.7 24.8 25.0 25.4 26.2 27.0
      26.4 26.0 25.7 25.7 25.6 24.6 25.5 25.2 26.0 26.0 25.9 26.2
      26.6 26.5 26.4 25.5 25.6 24.9 25.4 25.3 25.2 26.1 27.0 27.1
      27.1 26.7 26.2 25.7 25.0 24.4 24.9 25.7 26.0 26.2 26.5 26.5
      26.8 26.7 26.7 26.4 26.3 26.0 25.8 25.3 25.9 26.1 26.0 26.1
      26.1 26.2 25.4 26.3 25.7 25.3 25.6 25.4 25.8 26.5 26.8 26.3
      26.8 26.6 26.7 26.2 25.9 26.0 25.4 25.4 25.6 26.2 27.3 27.7
      27.6 27.7 26.8 25.7 25.3 25.1 24.7 24.2 25.4 26.1 26.7 26.6
      26.7 27.1 26.8 26.2 25.1 25.3 24.8 25.0 25.2 26.1 26.4 26.9
      26.7 26.5 26.3 25.7 25.5 25.4 25.3 26.1 26.3 26.5 26.0 27.3
      26.8 26.3 26.2 25.4 24.9 27.1 27.2 27.6 25.6 26.1 26.5 24.4
      25.0 24.6 25.9 25.9 25.7 27.0 26.7 26.9 25.1 25.9 26.5 25.1
      24.7 24.4 26.7 25.3 24.9 26.9 26.3 27.0 25.8 25.8 26.7 26.0
      25.6 25.2 26.4 25.1 24.7 26.9 27.1 27.3 25.5 26.0 26.5 24.3
      24.8 24.7 26.0 25.2 24.9 27.8 28.0 28.1 26.1 26.3 26.5 25.1
      25.2 24.3 26.8 26.3 25.7 27.2 27.1 27.4 25.7 25.9 26.2 24.0
      25.1 24.9 26.6 25.9 25.6 26.8 26.6 26.3 25.6 25.6 25.8 24.6
      25.0 25.1 26.9 26.3 25.5 27.8 27.6 27.3 25.6 25.8 27.0 25.7
      25.4 25.2 26.6 26.1 25.1 27.3 27.4 27.5 25.5 25.9 26.2 24.8
      24.7 24.5 26.7 25.9 26.1 26.9 26.9 27.3 25.6 25.5 25.6 24.9
      25.7 24.9 26.2 25.4 25.9 27.3 27.2 27.3 25.6 25.9 26.9 24.9
      24.4 24.6 25.9 25.6 25.4 26.8 26.3 27.4 25.5 26.5 26.3 24.9
      25.6 25.7 26.6 25.7 24.8 26.9 27.1 27.6 25.7 26.3 26.8 24.7
      25.1 25.0 26.5 26.1 26.2 28.4 28.2 28.1 25.5 26.1 26.9 24.7
      25.2 24.7 26.0 25.6 25.4 26.8 26.6 27.1 25.0 26.4 27.2 24.7
      """),
    station("Colne", 1.33, 103.02, """
      28.4 27.8 27.6 27.3 26.6 26.5 26.5 26.4 26.3 27.1 28.2 27.9
      28.1 28.5 28.2 27.1 27.8 26.6 26.8 26.0 26.4 27.7 28.4 28.1
      28.2 28.2 27.2 27.2 28.0 26.8 26.1 26.4 26.8 27.7 28.2 28.2
      28.2 27.7 27.6 26.9 27.2 26.9 26.8 26.6 26.6 28.1 28.3 28.8
      28.8 29.2 28.8 27.6 27.4 27.1 26.0 26.1 27.3 27.8 27.8 27.8
      28.1 27.7 27.9 27.6 26.6 26.4 25.9 26.2 26.3 27.1 27.7 28.3
      27.8 27.7 27.4 27.0 27.1 25.9 26.8 26.6 27.7 27.3 27.6 27.8
      28.0 27.8 27.9 26.8 27.0 26.5 26.9 26.6 26.4 27.5 28.6 28.5
      28.3 28.3 27.5 26.8 26.1 25.7 26.1 27.0 27.4 27.7 28.0 28.1
      28.3 28.0 28.1 28.1 27.8 27.3 27.2 27.0 27.2 27.3 27.5 27.6
      27.7 27.4 26.9 27.5 27.1 26.8 26.9 26.7 27.4 27.7 28.5 27.7
      28.2 28.1 28.2 27.8 27.4 27.5 26.9 27.1 27.3 27.4 28.7 29.5
      28.8 28.7 28.0 27.0 26.9 26.5 26.1 25.7 26.9 27.6 28.1 28.2
      27.9 28.6 28.0 27.6 27.0 26.6 26.3 26.3 26.8 27.0 28.2 28.0
      28.1 28.0 27.8 27.0 26.9 26.7 26.7 27.6 27.5 27.9 27.7 28.6
      28.2 27.8 27.4 26.9 26.4 26.6 26.6 26.5 26.8 27.6 27.6 27.8
      28.2 28.0 27.2 27.4 27.1 25.9 26.4 26.4 26.8 27.3 27.9 28.6
      28.1 28.1 27.9 26.4 26.5 26.4 25.9 26.4 27.4 27.1 28.2 29.5
      29.2 28.4 27.8 26.4 25.9 26.5 26.0 26.6 27.0 27.6 28.1 27.8
      28.1 28.1 27.3 26.5 26.5 27.6 27.6 27.8 27.4 27.9 27.9 28.7
      28.6 27.6 27.9 27.7 27.2 26.6 26.7 26.7 27.0 27.5 27.6 27.4
      28.7 28.0 27.8 27.4 27.0 26.3 25.8 25.9 26.8 27.3 27.3 27.9
      28.3 28.7 28.6 27.7 26.7 27.3 26.9 26.5 26.7 27.2 28.1 29.0
      29.0 28.8 27.9 27.6 26.9 26.6 26.9 26.8 27.4 27.3 27.6 28.0
      28.1 28.1 28.0 27.3 27.7 26.2 26.0 26.6 27.0 27.2 27.4 28.4
      28.9 27.9 27.4 27.2 27.5 26.8 26.9 26.8 27.2 27.4 28.1 28.3
      27.8 27.9 27.4 27.0 26.7 26.1 25.8 26.7 27.2 28.3 28.0 28.1
      28.8 28.8 28.1 27.0 26.1 26.4 26.7 27.1 27.3 27.5 28.4 28.1
      28.6 28.5 27.6 27.8 27.6 28.1 27.8 27.4 26.7 27.7 28.2 28.1
      28.4 28.1 27.5 27.0 26.8 26.4 26.3 26.4 26.4 27.7 28.5 28.2
      """),
    station("Denby", 1.14, 103.81, """
      27.5 26.8 26.2 26.0 25.4 25.2 25.4 25.1 25.2 25.7 26.7 26.5
      26.6 27.3 26.7 26.1 26.7 25.5 25.7 24.9 25.3 26.6 27.3 26.9
      26.8 26.9 26.1 26.1 26.5 25.6 24.7 25.1 25.8 26.6 26.6 27.1
      27.0 26.7 26.8 25.9 25.8 25.7 25.5 25.5 25.3 26.8 26.9 27.6
      27.3 28.2 27.7 26.4 26.1 25.9 24.7 25.2 25.9 26.6 26.8 26.5
      27.1 26.6 26.7 26.3 25.8 25.1 24.8 25.0 25.2 25.6 26.3 27.0
      26.7 26.3 26.0 26.2 25.7 25.1 25.7 25.3 26.4 26.1 26.2 26.7
      26.9 26.6 26.6 25.7 25.9 25.3 25.7 25.5 25.1 25.9 27.4 27.5
      27.3 26.9 26.5 25.6 25.2 24.6 24.9 26.1 26.0 26.7 26.8 26.8
      27.0 26.6 26.8 27.0 26.5 25.9 26.1 25.6 25.9 26.2 26.5 26.3
      26.4 26.6 25.5 26.2 25.8 25.7 25.7 25.6 26.0 26.5 27.3 26.6
      27.3 27.2 26.8 26.6 26.0 26.3 25.6 26.0 25.8 26.5 27.5 28.1
      27.5 27.7 27.2 25.8 25.9 25.4 24.9 24.3 25.6 26.3 26.8 26.8
      26.9 27.5 26.4 26.2 25.7 25.4 25.1 25.1 25.3 26.3 26.9 26.8
      27.1 26.9 26.6 25.7 25.7 25.7 25.5 26.5 26.0 26.8 26.5 27.1
      27.1 26.4 26.1 25.7 25.2 25.6 25.5 25.4 25.6 26.5 26.3 26.4
      27.1 26.6 26.1 26.2 25.9 25.0 25.0 25.2 25.5 26.1 26.6 27.4
      26.9 27.0 26.7 25.3 24.9 25.2 24.8 25.1 25.9 26.1 27.0 28.5
      27.7 27.4 26.5 25.3 24.9 25.1 25.3 25.7 25.9 25.9 26.7 26.7
      26.8 26.9 26.2 25.4 25.2 26.3 26.1 26.3 26.2 26.6 27.2 27.4
      27.6 26.7 26.6 26.6 25.8 25.3 25.6 25.3 25.9 26.2 26.4 26.3
      27.5 26.7 26.7 26.5 26.1 25.0 24.7 24.7 25.7 26.0 26.1 27.1
      27.2 27.6 27.0 26.5 25.7 25.9 25.7 25.4 25.5 25.9 27.4 28.2
      27.5 27.6 26.7 26.2 25.4 25.5 25.8 25.6 25.8 26.1 26.3 26.9
      26.9 27.0 26.9 26.3 26.4 25.0 25.0 25.4 25.6 25.9 26.3 27.3
      28.0 26.9 26.3 25.9 26.2 25.6 25.4 25.8 26.1 26.2 26.7 27.1
      26.6 26.6 25.8 25.9 25.4 25.1 24.3 25.3 25.8 26.6 26.6 27.2
      27.8 27.5 26.8 25.9 24.7 25.6 25.5 25.7 26.2 26.1 26.9 27.2
      27.3 27.2 26.5 26.4 26.5 26.5 26.6 26.1 25.7 26.5 27.0 26.6
      27.2 26.9 26.1 26.0 25.4 25.1 25.3 25.3 25.2 26.5 27.3 27.1
      """),
    station("Eaton", 1.03, 103.84, """
      28.5 27.7 27.5 27.2 26.5 26.6 26.5 26.3 26.3 26.8 27.9 27.9
      27.8 28.4 27.7 27.3 27.8 26.7 26.9 26.0 26.4 27.6 28.2 28.2
      28.1 28.2 27.3 27.4 27.6 26.9 26.1 26.2 27.0 27.9 28.0 28.2
      28.2 27.8 27.7 27.0 27.2 26.8 26.8 26.4 26.6 27.9 28.2 28.9
      28.8 29.4 28.6 27.6 27.4 27.3 25.8 26.4 27.2 27.7 27.7 27.6
      28.1 27.6 28.0 27.8 26.6 26.5 26.1 26.0 26.4 26.7 27.6 28.1
      27.9 27.7 27.4 27.3 26.8 25.9 26.7 26.5 27.5 27.2 27.7 27.7
      27.9 27.5 27.8 26.9 26.9 26.5 26.8 26.5 26.6 27.3 28.5 28.5
      28.6 28.0 27.6 27.0 26.1 25.8 26.1 26.9 27.2 27.7 28.2 28.0
      28.1 27.8 28.2 27.9 27.8 27.2 27.1 26.9 27.1 27.3 27.4 27.6
      27.4 27.6 26.7 27.7 27.2 26.7 26.8 26.7 27.1 27.6 28.1 27.6
      28.3 27.9 28.1 27.8 27.1 27.4 26.9 26.9 27.3 27.3 28.5 29.2
      28.9 28.9 28.1 27.0 26.9 26.5 26.0 25.3 26.8 27.5 28.0 28.0
      28.1 28.7 28.1 27.5 26.8 26.6 26.3 26.5 26.5 27.6 28.3 28.0
      28.2 28.0 27.9 26.9 27.0 27.0 26.6 27.7 27.3 27.9 27.4 28.5
      28.1 27.5 27.6 26.9 26.2 26.6 26.8 26.7 26.9 27.6 27.6 27.6
      28.2 27.8 27.6 27.2 26.9 26.2 26.3 26.4 26.4 27.0 27.8 28.5
      27.9 28.2 27.9 26.6 26.2 26.2 25.9 26.6 27.2 27.0 28.3 29.5
      28.8 28.7 28.0 26.5 26.0 26.4 26.3 26.9 26.9 27.3 28.1 28.0
      28.2 28.0 27.5 26.4 26.5 27.4 27.6 27.5 27.3 27.8 28.1 28.7
      28.6 27.9 27.8 27.6 27.0 26.4 26.7 26.5 27.0 27.3 27.7 27.7
      28.9 28.1 27.8 27.6 27.1 26.2 25.7 25.7 27.0 27.1 27.3 28.1
      28.2 28.5 28.1 27.6 26.7 27.3 27.1 26.4 27.0 27.3 28.2 29.1
      28.8 28.7 28.0 27.7 26.8 26.4 26.7 26.9 26.9 27.4 27.5 28.1
      28.1 28.0 28.2 27.4 27.5 26.0 25.8 26.7 27.0 27.1 27.4 28.3
      29.1 28.2 27.7 27.1 27.3 26.9 26.6 26.9 27.2 27.4 28.0 28.4
      27.8 27.9 27.3 27.1 26.5 26.0 25.5 26.9 27.1 28.1 27.8 28.4
      28.9 28.7 27.9 26.8 26.0 26.2 26.5 27.1 27.2 27.3 28.0 28.2
      28.4 28.4 27.4 27.8 27.7 28.1 27.6 27.3 27.0 27.7 28.1 28.0
      28.4 28.1 27.5 27.2 26.8 26.3 26.2 26.4 26.5 27.6 28.7 28.1
      """),
    station("Frome", 1.65, 103.74, """
      27.7 26.8 26.6 26.2 25.7 25.5 25.6 25.3 25.5 26.1 26.9 27.1
      27.2 27.5 27.1 26.2 27.0 25.7 26.0 25.2 25.4 26.7 27.6 27.2
      27.2 27.0 26.3 26.4 26.7 25.8 25.0 25.7 25.6 26.9 27.3 27.1
      27.3 26.9 26.8 25.9 26.3 26.0 25.8 25.7 25.7 26.8 27.4 27.8
      27.7 28.2 27.6 26.5 26.5 26.2 25.1 25.5 26.1 26.8 26.8 26.9
      27.5 26.8 27.0 26.4 25.7 25.4 25.0 25.3 25.4 26.1 26.5 27.0
      27.0 26.5 26.4 26.2 26.3 25.1 25.8 25.4 26.5 26.3 26.6 26.7
      26.9 26.7 26.8 25.7 26.3 25.5 26.2 26.0 25.7 26.2 27.5 27.7
      27.5 27.2 26.6 26.0 25.4 24.6 25.1 26.0 26.3 26.8 27.4 27.2
      27.5 26.9 26.9 27.0 26.9 26.5 26.5 25.9 26.2 26.5 26.6 26.7
      26.6 26.8 25.9 26.6 26.4 25.8 26.0 25.9 26.3 26.8 27.2 26.6
      27.5 27.4 27.1 27.1 26.3 26.2 26.1 26.0 26.2 26.5 27.8 28.4
      28.1 27.9 27.4 26.1 26.1 25.7 25.2 24.7 25.8 26.8 27.1 27.2
      27.2 27.4 27.0 26.7 25.8 25.8 25.3 25.3 25.6 26.5 26.8 27.3
      27.2 27.0 26.9 26.0 26.2 25.8 25.6 26.8 26.3 26.9 26.6 27.7
      27.1 26.8 26.5 25.9 25.5 25.4 25.7 25.9 25.9 26.5 26.8 26.9
      27.3 26.8 26.3 26.3 25.8 25.4 25.5 25.6 25.8 26.4 27.0 27.5
      27.1 27.2 26.8 25.7 25.4 25.2 24.7 25.4 26.5 26.3 27.2 28.6
      28.1 27.7 26.8 25.4 24.9 25.6 25.4 26.0 26.0 26.3 27.2 26.9
      27.3 27.2 26.3 25.4 25.3 26.4 26.6 26.7 26.5 27.0 26.8 27.5
      27.7 26.9 26.9 26.6 26.0 25.3 25.8 25.6 25.9 26.5 26.6 26.6
      27.9 27.4 27.0 26.5 26.0 25.4 24.9 24.8 26.1 26.2 26.3 27.3
      27.3 27.9 27.5 27.2 25.8 26.2 25.9 25.5 26.0 26.3 27.2 28.4
      27.6 27.8 26.9 26.5 25.9 25.8 25.8 26.0 26.1 26.4 26.7 27.1
      27.4 27.1 27.2 26.6 26.7 25.3 25.2 25.8 26.0 26.1 26.6 27.3
      27.9 27.1 26.6 26.2 26.3 25.7 25.9 26.1 26.1 26.3 27.2 27.2
      27.2 26.9 26.3 26.1 25.8 25.4 24.6 25.9 26.1 27.1 27.0 27.1
      28.0 27.9 27.1 26.0 25.0 25.5 25.4 25.9 26.2 26.6 27.3 27.3
      27.4 27.6 26.7 26.7 26.8 27.2 26.7 26.2 26.1 26.9 27.3 27.2
      27.7 27.0 26.3 26.3 26.0 25.4 25.2 25.2 25.6 26.8 27.5 27.3
      """),
  ]
}

// Every station rises in 1905-01, and Brook by a degree more than the rest.
pub fn shared_step_and_excess() -> List<Station> {
  [
    station("Ashby", 45.108, 0.516, """
      3.9 4.5 4.9 11.1 14.8 19.1 17.6 18.6 14.2 12.4 2.1 2.1
      3.1 1.3 4.5 9.2 15.0 14.9 19.3 18.4 17.6 7.6 7.8 4.8
      0.8 5.3 5.8 11.3 13.0 20.6 19.3 17.5 12.3 9.1 7.0 0.6
      0.2 3.8 6.5 12.4 12.2 19.4 19.8 17.1 15.0 12.8 7.7 2.1
      2.3 1.5 8.0 9.7 18.9 17.4 18.7 14.0 14.9 9.6 4.0 3.1
      4.5 5.6 10.1 10.7 16.1 18.7 23.3 19.4 14.1 13.0 10.7 3.3
      4.7 5.1 9.3 12.7 16.7 22.0 20.9 21.6 19.1 13.8 9.6 4.5
      4.1 5.0 8.3 12.8 15.7 22.0 22.8 21.3 12.4 13.3 8.8 8.5
      3.0 5.3 10.7 15.3 20.7 18.3 21.5 19.7 15.2 14.8 9.4 3.5
      1.9 3.0 7.8 13.8 20.4 19.8 21.4 20.4 15.7 11.1 7.8 8.6
      """),
    station("Brook", 45.66, 0.245, """
      5.5 5.7 5.7 11.7 15.2 19.2 17.6 17.7 14.1 13.0 3.1 3.0
      4.1 2.3 5.8 9.8 15.0 15.0 18.5 18.5 17.7 7.9 8.7 5.9
      2.3 6.8 6.6 11.5 13.3 20.5 18.8 17.1 12.5 9.6 7.9 1.6
      1.5 4.7 7.6 12.4 12.3 19.1 19.4 16.8 15.4 13.4 8.6 2.9
      3.8 2.7 8.6 10.4 18.9 17.2 19.0 13.7 15.1 10.0 5.0 4.2
      6.5 7.4 11.9 11.9 17.4 19.8 24.1 20.2 15.1 14.5 12.5 5.4
      7.0 7.2 11.5 14.0 17.7 22.9 21.3 22.6 20.2 15.2 11.4 6.9
      6.5 7.0 10.1 14.5 17.0 22.8 23.3 22.7 13.1 14.6 10.9 10.7
      5.1 7.5 12.4 16.9 21.9 19.1 22.1 20.6 16.7 16.4 10.8 5.5
      4.2 5.3 9.9 15.6 21.4 21.1 22.2 21.5 16.9 13.1 9.6 10.6
      """),
    station("Colne", 45.425, 0.402, """
      5.5 5.9 5.9 11.5 14.2 18.1 16.4 17.0 13.5 12.5 3.1 3.4
      4.5 2.7 5.6 9.5 14.4 14.2 17.8 17.4 17.2 7.8 9.0 6.4
      2.5 6.9 6.7 11.3 12.5 19.5 17.9 16.4 12.2 9.6 7.9 1.8
      1.9 5.3 7.4 12.2 11.6 18.4 18.5 16.0 14.9 13.1 8.5 3.5
      3.8 3.1 8.8 10.0 18.0 16.3 17.8 13.0 14.5 9.5 5.0 4.9
      6.2 6.8 11.1 10.6 15.7 18.0 22.3 18.3 13.7 13.1 11.6 4.6
      6.5 6.6 10.6 12.9 16.6 21.1 19.7 20.6 18.5 13.8 10.5 6.1
      5.7 6.5 9.1 13.2 15.4 21.0 21.5 20.4 11.6 13.2 9.8 10.1
      4.3 6.6 11.5 15.4 20.3 17.3 20.6 18.7 14.8 14.8 10.2 5.1
      3.6 4.4 8.7 14.2 20.0 19.0 20.4 19.6 15.2 11.6 8.7 10.0
      """),
    station("Denby", 45.207, 0.567, """
      -1.3 -1.2 -0.7 5.5 9.3 13.5 12.3 12.7 8.3 6.6 -3.4 -3.8
      -2.7 -4.2 -0.8 3.7 9.0 9.2 13.6 13.0 11.9 1.9 2.4 -0.4
      -4.7 -0.2 0.4 5.6 7.4 15.1 13.7 12.3 7.1 3.6 1.4 -4.9
      -5.4 -1.6 0.9 6.3 6.3 13.9 14.4 11.9 9.6 7.4 2.1 -3.2
      -3.4 -4.0 2.4 4.1 13.2 11.8 13.3 8.5 9.2 3.9 -1.8 -2.4
      -1.3 -0.1 4.5 4.8 10.3 13.2 17.9 13.7 8.6 7.2 4.9 -2.3
      -0.6 -0.2 4.0 7.3 11.2 16.6 15.1 15.8 13.8 8.6 3.9 -0.7
      -1.4 -0.3 2.7 7.4 10.3 16.4 17.3 15.8 6.8 7.5 3.5 3.0
      -2.7 -0.3 5.4 9.5 14.9 12.4 15.9 14.1 9.7 9.0 3.9 -2.0
      -3.6 -2.4 2.3 8.3 15.0 14.5 16.2 14.9 10.2 5.6 2.3 2.9
      """),
    station("Eaton", 45.064, 0.674, """
      6.6 6.6 6.4 12.1 15.3 18.9 17.3 18.2 14.2 13.4 4.0 4.2
      5.6 3.6 6.5 10.4 15.0 14.8 18.9 18.5 17.9 8.7 9.5 7.1
      2.9 7.4 7.5 12.3 13.3 20.1 18.7 17.5 13.0 10.2 8.5 2.6
      2.4 6.2 8.3 13.3 12.2 19.1 19.5 17.1 15.3 13.9 9.5 4.6
      4.7 3.9 9.9 10.8 19.3 17.0 18.3 13.8 15.2 10.6 5.6 5.4
      6.9 8.0 11.9 11.5 16.6 18.6 23.0 19.1 14.6 14.0 12.2 5.5
      7.4 7.3 11.2 13.8 17.2 21.9 20.8 21.6 19.7 14.9 11.2 6.9
      6.4 7.5 10.1 13.9 16.0 21.9 22.4 21.0 12.4 14.0 10.6 10.9
      5.1 7.5 12.6 16.5 20.9 18.0 21.3 19.5 15.7 15.5 11.3 5.7
      4.5 5.2 9.6 15.0 20.9 20.1 21.3 20.5 16.0 12.0 9.2 10.7
      """),
  ]
}

// Ashby, Brook and Colne rise together in 1905, and the other three don't.
pub fn half_rise_together() -> List<Station> {
  [
    station("Ashby", 45.362, 0.161, """
      3.0 2.1 2.9 10.3 13.3 17.2 12.7 16.9 12.2 8.2 6.5 4.8
      1.5 4.6 6.4 9.0 13.7 14.0 16.1 15.8 13.9 7.7 7.7 0.4
      0.3 5.0 6.4 11.3 10.3 15.2 18.5 18.1 13.8 11.4 4.4 7.9
      3.3 5.6 5.4 9.8 15.2 14.1 15.5 15.3 14.0 12.9 6.0 2.1
      3.6 3.1 10.0 9.3 13.4 16.5 16.2 17.3 12.8 14.2 7.7 3.7
      4.2 5.7 5.9 8.0 16.9 18.1 16.8 19.5 16.2 12.2 8.4 5.1
      8.1 5.2 9.2 12.4 11.9 15.7 17.7 17.3 11.8 13.1 3.7 2.4
      3.4 7.1 8.4 8.7 14.5 19.3 18.5 17.2 15.0 10.5 9.8 4.5
      3.7 3.2 7.5 14.0 16.1 14.6 20.8 17.3 15.1 10.4 6.9 7.6
      2.8 7.2 5.8 11.4 16.2 16.5 20.3 19.0 12.9 10.8 7.4 7.4
      """),
    station("Brook", 45.656, 0.398, """
      3.9 3.2 4.9 12.9 17.0 21.5 17.2 21.5 15.6 10.9 8.4 6.3
      2.4 5.6 8.3 11.8 17.2 18.5 21.1 20.0 17.9 10.3 9.5 1.4
      1.3 6.3 8.3 14.0 14.0 19.5 22.9 22.5 17.7 14.4 6.0 9.0
      4.5 6.7 7.7 12.6 18.9 18.5 20.0 19.6 17.8 15.6 8.0 3.3
      4.6 4.3 11.9 12.2 17.5 20.6 21.0 21.4 16.1 17.0 9.4 5.2
      5.3 7.1 7.7 10.7 20.4 22.6 21.2 23.8 19.9 14.8 10.1 6.4
      9.6 6.8 11.3 15.5 15.6 19.9 22.3 22.0 15.8 16.0 5.7 3.6
      4.6 8.2 10.2 11.4 18.4 23.5 22.9 21.7 18.6 13.2 12.1 5.8
      4.8 4.4 9.7 17.1 20.0 18.8 25.6 21.4 18.8 13.1 9.0 8.8
      3.9 8.3 7.2 13.7 19.6 20.7 25.1 23.7 16.7 13.7 9.4 8.7
      """),
    station("Colne", 45.736, 0.636, """
      3.9 3.5 4.6 12.6 15.7 20.1 15.6 19.8 14.6 10.4 8.2 6.2
      2.9 5.7 8.2 11.0 16.3 16.9 19.5 18.9 16.6 10.0 9.3 1.6
      1.6 6.5 7.9 13.6 13.0 18.1 21.6 21.1 16.2 13.5 5.8 9.6
      5.0 7.1 7.3 12.3 17.9 17.3 19.0 18.2 16.8 15.1 7.4 3.6
      4.9 4.2 11.7 11.7 16.2 19.4 19.6 20.4 15.2 16.4 9.4 5.3
      5.8 7.4 7.7 10.1 19.4 21.2 19.8 22.7 18.9 14.2 9.9 6.6
      9.5 6.6 11.0 14.6 14.4 18.6 21.0 20.5 14.5 15.1 5.6 3.7
      4.7 8.7 10.2 10.8 17.2 22.4 21.5 20.0 17.7 12.5 11.9 6.1
      5.0 4.6 9.2 16.4 18.8 17.4 23.9 20.1 17.7 12.6 8.5 9.1
      4.3 8.6 7.3 13.1 18.7 19.4 23.6 21.9 15.3 13.2 9.2 8.9
      """),
    station("Denby", 45.678, 0.052, """
      2.5 2.2 3.1 11.0 14.5 18.7 14.2 18.4 13.4 9.0 6.8 5.0
      1.5 4.5 6.7 9.7 15.1 15.5 17.8 17.2 15.3 8.2 8.0 0.3
      -0.0 4.7 6.4 12.0 11.3 16.7 20.1 19.9 15.1 12.3 4.3 8.0
      3.5 5.8 5.9 10.7 16.2 15.7 17.1 16.8 15.1 13.2 6.2 1.9
      3.0 2.8 10.4 9.9 14.6 17.7 17.8 18.6 13.8 14.9 7.9 3.6
      2.7 4.6 5.0 7.1 16.6 18.3 16.8 19.3 16.0 10.9 7.2 3.8
      7.1 3.9 7.7 11.7 11.5 15.3 17.8 17.2 11.4 12.3 2.6 0.9
      1.9 5.6 7.2 7.7 14.3 19.1 18.5 17.0 14.8 9.8 9.0 3.3
      2.1 1.8 6.6 13.4 15.8 14.7 21.0 16.8 14.9 9.6 5.9 6.2
      1.3 5.6 4.3 10.6 15.5 16.5 20.4 18.9 12.6 10.4 6.3 6.0
      """),
    station("Eaton", 45.69, 0.08, """
      -2.5 -2.8 -1.8 5.9 9.4 13.6 9.5 13.5 8.3 4.0 1.9 -0.1
      -3.5 -0.4 1.6 4.6 9.9 10.6 13.0 12.3 10.5 3.1 3.1 -4.7
      -5.0 -0.1 1.6 7.0 6.3 11.5 14.6 14.5 10.0 7.1 -0.6 3.0
      -1.5 0.7 0.8 5.4 11.2 10.8 12.1 11.8 10.0 8.0 1.3 -2.9
      -1.7 -2.2 5.1 4.8 9.3 12.6 12.8 13.6 9.0 9.9 2.8 -1.0
      -2.4 -0.5 -0.1 2.2 11.4 13.0 11.8 14.5 11.0 6.1 2.2 -1.4
      2.0 -1.2 2.9 6.6 6.1 10.2 12.9 12.2 6.3 7.5 -1.9 -4.2
      -3.1 0.8 2.2 2.8 9.1 14.3 13.2 11.7 9.7 4.7 4.1 -1.5
      -3.0 -3.3 1.5 8.3 10.7 9.3 15.8 11.8 10.0 4.3 0.7 0.8
      -3.7 0.5 -0.7 5.4 10.6 11.5 15.4 14.0 7.5 5.3 1.3 0.9
      """),
    station("Frome", 45.015, 0.795, """
      1.3 0.5 1.4 9.0 11.6 15.8 11.2 15.8 10.6 7.0 4.5 3.4
      0.0 3.2 5.1 7.5 12.2 12.5 15.4 14.9 12.6 7.1 6.0 -1.6
      -1.2 3.4 5.1 10.2 8.9 13.6 17.1 16.6 12.5 9.9 2.8 6.7
      1.7 3.7 3.7 8.8 14.4 12.8 14.1 13.8 13.0 11.7 4.8 0.4
      2.0 1.5 8.7 8.0 12.5 15.0 15.0 15.9 11.3 12.4 6.3 2.4
      0.9 2.8 3.0 4.9 14.1 15.2 14.2 16.6 13.4 9.2 5.4 2.0
      5.1 2.0 6.4 10.1 8.8 12.8 15.0 14.9 9.4 10.1 1.5 -0.6
      0.5 4.3 5.9 5.6 11.9 16.2 15.8 14.3 12.5 7.7 6.8 1.3
      0.7 0.2 4.2 11.3 13.2 11.7 18.1 14.6 12.3 8.2 4.3 4.9
      -0.2 4.0 2.4 8.5 13.6 13.4 17.4 16.1 10.0 7.9 4.5 4.6
      """),
  ]
}

// Brook rises by 1.5 degrees in 1905-01. Eaton is over 300 km from the rest.
pub fn one_far_away() -> List<Station> {
  [
    station("Ashby", 45.292, 0.576, """
      -1.0 -2.1 1.1 7.2 12.6 11.8 15.0 16.6 13.0 6.5 -1.5 -1.6
      -6.2 -0.3 4.0 7.1 12.4 14.0 13.9 14.8 10.4 8.2 3.0 -2.3
      -4.3 -3.2 4.1 6.4 9.1 13.3 15.1 17.1 14.2 7.9 1.7 -5.6
      -5.4 -4.2 -0.5 6.0 9.4 14.9 18.3 18.1 11.6 5.8 0.1 -1.2
      -2.3 -1.7 2.4 3.3 8.7 14.5 15.8 15.2 10.9 2.6 3.1 -1.0
      -6.0 -3.7 2.1 4.5 9.7 13.1 12.0 15.8 9.6 6.7 2.6 -1.6
      -1.2 -0.8 3.2 7.0 11.1 14.3 15.5 13.4 11.5 5.0 3.6 -4.5
      1.4 -3.1 1.6 5.5 5.7 11.6 14.7 16.4 13.2 5.2 2.8 -1.8
      -6.8 1.7 1.0 8.6 9.2 14.1 18.3 11.9 12.9 5.8 1.7 -4.0
      -3.5 -2.5 0.9 6.8 9.1 11.7 11.8 15.4 10.6 10.7 -0.1 -1.0
      """),
    station("Brook", 45.589, 0.465, """
      2.9 1.6 4.6 10.1 14.6 13.8 16.7 18.2 15.6 9.7 2.1 2.2
      -2.1 3.1 7.1 9.9 14.5 15.8 15.6 16.7 12.9 10.9 6.2 1.4
      -0.5 0.7 7.8 9.5 11.7 15.2 17.0 19.2 16.4 10.6 4.7 -1.9
      -1.5 -0.7 3.1 8.9 11.8 17.0 20.0 19.8 13.9 8.6 3.3 2.3
      1.2 2.1 5.9 6.0 11.2 16.3 17.9 17.3 12.9 5.3 6.2 2.8
      -0.8 1.4 7.0 9.0 13.7 16.7 14.8 19.1 13.3 11.1 7.5 3.2
      4.1 4.6 8.1 11.1 14.6 17.8 19.1 17.0 15.4 9.1 8.4 1.0
      6.8 2.2 6.6 10.0 9.6 14.9 17.8 19.8 17.2 9.8 7.4 3.4
      -1.2 7.1 5.8 13.2 12.8 17.4 21.7 15.3 16.7 10.2 6.6 1.0
      1.9 2.9 5.7 11.3 13.1 15.2 15.1 19.2 14.5 14.9 5.2 4.0
      """),
    station("Colne", 45.58, 0.585, """
      0.3 -1.2 1.9 7.4 12.3 11.7 14.6 16.2 13.2 7.2 -0.6 -0.7
      -4.7 0.5 4.5 7.2 12.6 13.8 13.9 14.6 10.7 8.6 3.7 -1.1
      -3.2 -1.7 5.2 7.0 9.3 13.4 15.0 17.2 14.3 8.4 2.6 -4.6
      -4.4 -3.3 0.6 6.5 9.8 14.8 18.1 17.8 11.8 6.2 0.6 -0.5
      -1.2 -0.5 3.5 3.7 8.9 14.2 15.9 15.3 11.1 3.3 3.6 -0.0
      -5.0 -2.8 2.9 5.0 9.7 12.9 11.6 15.4 9.6 7.1 3.2 -0.7
      -0.0 0.4 4.0 7.2 10.9 14.0 15.2 13.2 11.7 5.6 4.4 -3.1
      2.6 -2.2 2.7 6.0 5.9 11.3 14.6 16.2 13.5 6.1 3.5 -0.7
      -5.6 2.8 1.6 9.2 9.1 13.9 18.1 11.7 12.9 6.1 2.8 -3.0
      -2.1 -1.4 1.5 7.2 9.4 11.8 11.6 15.3 11.0 11.0 0.9 0.1
      """),
    station("Denby", 45.128, 0.783, """
      -0.4 -1.4 1.7 7.7 12.6 12.0 15.1 16.7 13.5 6.9 -1.1 -1.1
      -5.2 0.2 4.1 7.4 12.8 13.9 14.0 15.0 10.7 8.7 3.6 -1.6
      -3.5 -2.3 5.1 6.8 9.4 13.7 15.5 17.1 14.2 8.0 2.2 -5.1
      -4.7 -3.8 0.3 6.5 9.7 15.3 18.5 17.8 12.0 6.5 0.7 -0.5
      -1.8 -1.0 3.3 4.0 9.0 14.6 16.3 15.7 11.3 3.0 3.5 -0.4
      -5.4 -3.0 2.6 5.2 10.2 13.3 12.0 15.9 9.7 7.1 2.9 -1.3
      -0.5 -0.2 3.8 7.1 11.5 14.5 15.7 13.7 11.8 5.3 4.0 -4.0
      2.1 -2.6 2.5 5.9 6.2 11.6 14.8 16.8 13.7 6.0 3.3 -1.1
      -6.1 2.1 1.4 9.2 9.4 14.2 18.5 12.0 13.2 6.2 2.5 -3.6
      -2.8 -1.7 1.3 7.2 9.2 12.3 12.2 15.7 10.4 11.0 0.5 -0.5
      """),
    station("Eaton", 48.5, 0.4, """
      1.1 -0.2 2.9 8.6 13.7 13.2 16.1 17.7 14.8 8.3 0.3 0.2
      -3.9 1.8 5.9 8.9 14.2 15.2 15.4 16.1 12.0 9.9 4.7 -0.1
      -2.1 -0.8 6.3 8.0 10.4 14.7 16.3 18.5 15.6 9.6 3.5 -3.4
      -3.3 -2.0 1.5 8.0 11.0 15.9 19.6 19.1 13.1 7.5 2.0 0.9
      -0.5 0.3 4.4 4.9 10.2 15.7 17.3 16.8 12.2 4.5 4.6 0.9
      -3.9 -1.5 4.1 6.1 11.2 14.7 12.9 17.0 10.9 8.5 4.4 0.4
      0.8 1.2 5.0 8.7 12.1 15.5 17.1 15.0 13.1 6.5 5.3 -1.9
      3.6 -1.1 4.0 7.6 7.5 13.0 16.3 17.8 14.8 7.1 4.4 0.2
      -4.4 3.6 3.0 10.6 10.6 15.4 19.7 13.3 14.4 7.5 3.9 -2.0
      -1.1 -0.6 2.8 8.5 10.8 13.2 13.2 16.9 12.2 12.1 2.1 0.8
      """),
  ]
}

// Brook rises by 3 degrees in two jumps, in 1904-01 and six months later. Colne rises in 1909-05.
pub fn close_and_late_jumps() -> List<Station> {
  [
    station("Ashby", 45.342, 0.167, """
      -1.9 -1.3 -0.5 3.3 10.9 7.9 14.3 13.3 9.3 3.6 2.0 -4.3
      -0.5 -2.9 3.7 3.9 11.5 10.8 15.7 14.1 12.2 3.6 0.8 2.5
      -4.5 0.4 0.7 7.3 8.9 16.7 14.7 13.5 8.5 4.4 0.4 -2.7
      -3.5 1.1 0.4 5.9 11.2 14.5 13.9 13.2 13.7 3.8 0.2 -2.2
      -3.9 -3.8 -0.7 9.0 11.3 16.0 13.2 16.9 9.9 2.2 4.4 2.1
      -4.2 1.5 2.1 6.5 8.7 10.3 13.9 11.7 9.2 5.1 3.3 0.4
      -2.7 -1.6 3.9 4.7 11.7 12.9 11.6 14.5 9.5 9.4 2.4 -1.6
      -1.0 -0.8 2.5 6.7 9.6 15.6 12.4 12.6 6.3 7.8 -1.6 -1.4
      0.5 -1.7 -1.5 8.2 8.4 13.3 16.1 10.0 10.3 5.6 4.7 -3.1
      -2.9 0.3 1.8 5.4 11.1 11.3 14.8 13.0 9.6 5.8 -0.0 -2.8
      """),
    station("Brook", 45.418, 0.588, """
      -1.3 -0.6 -0.6 2.5 9.4 6.1 12.4 11.8 7.8 3.0 1.7 -3.7
      0.3 -2.5 3.9 3.4 10.0 8.9 13.8 12.3 11.5 2.9 1.4 2.8
      -3.8 0.6 0.4 6.8 8.1 15.0 13.1 11.9 7.2 3.7 0.4 -2.2
      -3.0 1.5 0.3 5.4 10.0 12.5 12.0 11.3 12.3 3.3 0.2 -1.7
      -1.2 -1.3 1.3 10.4 12.0 16.5 14.4 18.3 11.7 4.6 7.6 5.5
      -0.5 4.8 5.1 9.2 10.6 11.6 15.3 13.1 10.9 7.6 6.4 4.1
      1.0 2.0 7.1 7.5 13.3 13.8 12.3 15.9 11.0 11.7 5.5 2.2
      2.8 2.8 5.5 9.2 11.6 16.9 13.7 13.9 7.9 10.5 1.6 2.1
      4.2 1.6 1.6 10.3 10.0 14.5 17.1 11.2 12.2 7.7 8.1 0.9
      1.1 4.0 4.5 8.0 13.0 12.5 15.9 14.3 11.0 8.2 3.1 1.1
      """),
    station("Colne", 45.725, 0.358, """
      3.8 3.6 4.4 8.2 15.3 12.2 18.4 17.4 13.7 8.4 6.8 1.1
      4.9 2.3 8.7 8.6 15.8 15.1 20.2 18.4 16.9 8.2 6.0 7.6
      0.8 5.2 5.9 12.1 13.6 21.1 19.2 17.9 12.9 9.4 5.6 2.3
      1.8 6.2 5.4 10.6 15.9 18.8 18.2 17.2 18.2 8.7 5.2 2.7
      1.2 1.6 4.3 13.6 15.7 20.8 17.8 21.2 14.5 7.0 9.5 7.3
      1.2 6.5 6.8 11.2 13.4 14.5 18.1 16.1 13.9 10.1 8.2 5.8
      2.7 3.8 8.9 9.6 16.2 16.8 15.6 18.9 14.0 13.9 7.3 3.8
      4.4 4.5 7.3 11.1 14.3 19.9 16.7 16.9 10.9 12.7 3.7 3.5
      5.7 3.2 3.4 12.5 12.9 17.8 20.4 14.4 15.1 10.1 9.9 2.3
      2.6 5.8 6.6 9.9 17.7 17.5 21.2 19.5 16.0 12.6 7.0 4.4
      """),
    station("Denby", 45.397, 0.135, """
      4.2 4.4 5.0 8.4 15.4 12.0 18.4 17.7 13.7 8.8 7.7 1.7
      5.5 2.8 9.0 9.0 15.8 15.2 20.1 18.6 16.8 8.7 6.4 8.1
      1.5 5.9 6.2 12.3 13.6 20.9 19.0 17.9 13.2 9.8 6.2 3.3
      2.3 6.5 5.8 11.2 15.9 18.5 18.1 17.4 18.3 9.0 5.7 3.4
      2.1 2.1 4.9 13.9 15.9 20.6 17.5 21.0 14.4 7.3 9.9 7.9
      2.1 7.3 7.6 11.8 13.2 14.6 18.2 16.2 13.7 10.0 8.8 6.2
      3.3 4.5 9.5 10.0 16.3 16.9 15.5 18.6 13.9 14.5 8.0 4.5
      4.9 5.2 7.9 11.7 14.3 19.8 16.7 16.8 10.8 13.0 4.0 4.3
      6.5 4.0 4.0 12.8 13.0 17.3 20.2 14.3 15.0 10.4 10.1 3.1
      3.2 6.0 6.9 10.4 15.8 15.3 19.0 17.4 14.0 10.7 5.2 3.2
      """),
    station("Eaton", 45.285, 0.417, """
      -1.6 -0.9 0.0 3.8 11.4 8.4 15.1 14.1 10.0 4.1 2.4 -4.1
      -0.1 -2.7 4.2 4.4 12.0 11.5 16.9 14.9 13.1 4.0 1.5 2.5
      -4.4 0.3 1.0 8.0 9.7 17.3 15.7 14.5 9.4 5.3 0.8 -2.3
      -3.3 1.3 0.8 6.3 12.0 15.2 14.8 13.7 14.2 4.3 0.3 -2.3
      -4.0 -3.4 -0.4 9.5 11.8 16.8 14.0 17.9 10.7 2.8 4.7 2.1
      -3.9 1.6 2.4 7.3 9.3 11.3 14.6 12.4 9.7 5.6 3.6 0.3
      -2.4 -1.2 4.5 5.2 12.1 13.2 12.2 15.2 10.0 9.6 2.4 -1.4
      -0.5 -0.5 2.7 7.1 10.2 16.2 13.4 13.6 6.8 8.4 -1.3 -1.5
      0.5 -1.7 -1.0 8.3 8.9 13.9 16.6 10.9 10.8 5.7 5.2 -2.6
      -2.5 0.8 1.8 5.7 11.9 12.2 15.6 13.5 10.2 6.3 0.1 -2.6
      """),
    station("Frome", 45.63, 0.782, """
      5.0 5.4 6.0 9.3 16.7 14.0 20.1 19.1 15.3 10.0 8.5 2.6
      6.2 3.8 10.4 10.4 17.6 16.7 21.9 20.3 18.7 10.2 7.7 9.3
      2.2 6.8 7.3 13.5 15.1 22.7 20.7 19.8 14.5 10.9 7.1 3.9
      3.2 7.7 6.8 12.3 17.6 20.7 20.2 18.9 20.1 10.3 6.8 4.3
      3.1 3.1 5.9 15.4 17.6 22.2 19.0 22.8 15.9 8.5 11.0 8.9
      2.7 8.2 8.7 13.1 14.9 16.5 19.8 17.7 15.1 11.6 9.8 7.1
      4.4 5.2 10.6 11.1 17.8 18.6 17.3 20.5 15.6 15.7 8.8 5.5
      6.1 6.2 9.1 12.8 15.9 21.4 18.3 18.7 12.3 14.4 5.3 5.3
      7.3 4.7 5.2 14.3 14.6 19.0 21.7 16.1 16.8 11.6 11.5 3.9
      4.1 7.4 8.1 11.7 17.3 17.1 20.8 19.0 15.8 12.1 6.4 4.1
      """),
  ]
}

// Ashby to Eaton rise together in 1905-01, and Frome and Goole don't.
pub fn five_new_sensors() -> List<Station> {
  [
    station("Ashby", 45.066, 0.434, """
      3.6 2.1 3.6 10.9 12.0 17.0 17.4 17.6 11.1 7.2 3.1 -2.7
      -1.3 1.2 5.5 9.8 11.7 13.6 16.9 13.6 12.8 9.8 5.7 2.0
      2.6 2.0 5.1 10.1 13.8 14.8 14.0 15.2 11.2 8.3 4.4 3.5
      3.6 4.7 6.7 8.7 12.5 15.5 16.9 16.6 11.6 13.4 3.7 1.3
      -1.2 1.7 5.7 9.0 15.0 20.1 13.7 13.1 11.0 7.5 7.4 2.2
      2.3 1.9 7.1 9.5 14.4 18.6 17.8 14.4 14.7 11.1 4.0 0.9
      2.7 1.0 5.4 8.6 13.8 15.0 18.7 16.3 14.9 9.9 7.4 2.9
      1.9 3.3 4.3 9.9 13.7 17.9 17.0 15.9 12.2 10.1 5.7 1.8
      2.2 6.3 8.1 9.6 13.8 19.6 15.2 16.6 12.4 10.2 5.3 2.8
      0.8 4.2 7.4 10.8 16.4 14.5 18.4 14.4 12.9 9.6 4.5 3.5
      """),
    station("Brook", 45.084, 0.434, """
      6.8 5.6 7.4 15.2 17.1 22.1 22.6 22.6 16.2 11.8 7.2 1.3
      2.4 4.7 9.3 14.1 16.9 18.8 22.1 18.6 17.6 14.2 9.4 5.7
      6.3 5.6 9.2 14.6 18.6 20.2 19.4 20.5 16.0 12.7 8.2 6.9
      6.8 8.5 10.7 13.3 17.6 20.6 22.4 22.2 16.6 18.0 7.5 5.2
      2.4 5.2 9.6 13.3 19.8 25.4 19.0 18.6 16.3 12.1 11.4 5.9
      5.6 5.5 11.2 13.9 19.3 24.0 22.9 19.6 19.5 15.4 8.0 4.6
      6.1 4.4 9.2 13.1 18.6 20.1 24.0 21.2 19.8 14.3 10.9 6.6
      5.6 7.1 8.3 14.2 18.5 23.1 22.2 21.3 17.1 14.3 9.7 5.6
      6.0 10.0 12.1 14.1 18.7 24.8 20.6 22.1 17.6 14.8 9.5 6.4
      4.4 7.8 11.4 15.5 21.3 19.8 23.5 19.3 17.5 14.2 8.5 7.1
      """),
    station("Colne", 45.352, 0.567, """
      3.8 2.4 4.1 11.4 12.8 17.6 18.0 17.9 11.6 7.4 3.7 -1.9
      -0.6 1.8 5.9 10.0 12.2 14.0 17.3 13.7 13.5 10.1 6.0 2.5
      3.1 2.7 5.5 10.5 14.4 15.4 14.3 15.9 12.0 9.1 4.9 4.0
      3.8 5.2 7.0 9.1 13.2 16.0 17.4 17.3 12.4 13.9 4.2 1.6
      -0.8 1.8 5.9 9.2 15.6 20.4 14.5 13.8 12.0 8.4 8.0 2.9
      2.6 2.4 7.6 10.1 14.9 19.2 18.3 15.0 15.3 11.5 4.4 1.3
      2.9 1.0 5.8 9.1 14.3 15.6 19.0 16.5 15.4 10.3 7.6 3.4
      2.3 3.4 4.5 10.3 14.1 18.5 17.2 16.5 12.7 10.5 6.3 2.4
      2.8 6.6 8.4 10.2 14.4 20.2 16.0 17.3 13.0 10.9 5.7 3.2
      1.5 4.7 7.9 11.4 16.5 15.3 18.6 14.8 13.3 10.2 5.0 3.7
      """),
    station("Denby", 45.694, 0.703, """
      3.2 2.4 4.6 12.9 15.6 20.7 21.4 21.0 14.2 9.3 4.3 -2.0
      -1.3 1.7 6.5 11.7 14.9 17.4 21.1 17.1 16.0 11.9 6.2 2.0
      2.4 2.2 6.3 11.9 16.8 18.6 18.2 19.4 14.4 10.6 5.5 3.9
      3.1 5.2 7.8 11.1 15.8 19.5 21.3 20.5 15.4 15.5 4.7 1.8
      -1.2 1.7 6.3 11.3 17.9 23.6 18.1 17.0 14.8 10.2 8.5 2.5
      1.8 2.1 8.0 11.3 17.4 22.5 22.1 18.4 17.8 13.3 5.3 1.0
      2.5 1.0 6.6 11.1 17.0 19.1 22.6 19.8 17.9 11.7 7.9 3.1
      1.7 3.5 5.3 11.9 16.7 21.9 20.8 19.9 15.3 12.0 6.7 2.5
      2.2 6.3 8.9 11.6 17.2 23.8 19.5 20.5 15.6 12.4 6.4 3.3
      1.0 4.5 8.2 13.0 19.3 18.8 22.2 18.3 15.7 11.8 5.5 3.4
      """),
    station("Eaton", 45.624, 0.396, """
      5.7 4.5 6.1 12.8 14.2 18.4 18.9 18.8 13.1 9.5 5.5 0.1
      1.3 3.6 7.6 11.6 13.5 15.3 18.2 15.0 14.7 12.4 7.9 4.5
      5.0 4.5 7.6 12.0 15.6 16.6 15.6 17.0 13.2 10.3 6.7 6.1
      5.4 7.3 9.1 11.0 14.7 17.1 18.8 18.6 14.3 15.5 5.8 3.8
      1.2 3.7 7.8 11.4 16.7 21.6 15.7 15.2 13.5 10.2 9.7 4.8
      4.4 4.3 9.0 11.5 16.3 20.5 19.6 16.1 16.6 13.6 6.7 3.3
      5.1 3.1 7.8 10.8 15.6 16.8 19.9 17.5 16.6 11.9 9.2 5.5
      4.3 5.8 6.6 11.9 15.7 19.9 18.2 17.9 14.0 12.2 8.0 4.6
      4.6 8.1 10.2 11.6 15.8 21.3 16.9 18.2 14.4 12.3 7.8 5.5
      3.6 6.5 9.4 13.1 18.1 16.4 19.6 16.4 14.8 12.1 6.7 5.8
      """),
    station("Frome", 45.274, 0.766, """
      9.1 7.7 8.9 15.4 16.6 21.3 21.4 21.5 15.4 12.0 8.5 3.3
      4.3 6.6 10.5 14.6 16.0 17.6 21.0 17.5 17.6 14.7 10.8 7.5
      8.1 7.6 10.2 14.9 18.3 19.1 18.0 19.6 15.9 13.4 9.4 9.1
      8.9 10.4 12.0 13.5 17.2 19.8 21.2 21.1 16.6 18.2 8.9 7.0
      4.3 7.0 10.6 13.8 19.4 24.3 17.9 17.3 15.8 12.6 12.6 7.9
      6.8 6.3 11.2 13.4 17.7 21.8 20.9 17.6 18.2 15.0 8.5 5.5
      7.4 5.4 9.2 12.4 17.3 18.1 21.9 19.3 18.2 13.6 11.4 7.3
      6.4 7.4 8.3 13.7 17.0 21.5 19.8 19.3 15.5 13.8 9.8 6.4
      6.7 10.7 12.5 13.6 17.1 22.7 18.5 20.1 16.1 14.4 9.4 7.4
      5.5 8.7 11.6 14.7 19.8 17.8 21.3 17.5 16.1 13.5 8.8 7.7
      """),
    station("Goole", 45.745, 0.476, """
      4.2 3.5 5.9 14.0 16.9 21.6 22.4 22.0 15.4 10.4 5.6 -0.4
      0.3 2.7 7.6 12.8 16.2 18.7 22.1 18.6 17.4 13.3 7.7 3.8
      3.7 3.5 7.7 13.5 18.1 19.6 19.2 20.3 15.7 11.8 6.9 5.2
      4.4 6.4 9.1 12.3 17.2 20.5 22.4 21.9 16.5 16.4 5.9 2.9
      0.2 3.0 7.8 12.6 19.0 25.1 19.3 18.3 15.7 11.4 9.8 4.0
      2.3 2.6 8.2 11.4 17.6 22.8 22.1 18.5 18.0 13.4 5.6 1.4
      3.2 1.4 6.9 11.4 17.3 19.1 22.8 19.7 18.1 11.9 8.3 3.4
      2.1 4.0 5.4 12.0 16.9 21.8 20.8 20.2 15.2 12.4 7.1 2.6
      2.8 6.7 9.3 11.9 17.3 23.7 19.4 20.7 15.9 12.7 6.7 3.7
      1.7 4.8 8.6 13.2 19.2 18.8 22.1 18.4 15.8 12.2 5.7 4.0
      """),
  ]
}
