// Networks that users have reported. Each record begins in 1900, and has a year on each line.
import ./records { Latitude, Longitude, Place, Reading, Record, Station }

fn station(id: Str, latitude: Latitude, longitude: Longitude, years: Str) -> Station {
  cells = years.words().list()
  readings = List.filled_by(cells.size, i => Reading {
    month: 1900 * 12 + i,
    temperature: records.parse_temperature(cells[i]) else panic("that's a temperature"),
  })

  Station { id, place: Place { latitude, longitude }, record: Record { readings } }
}

// Brook rises by 1.5 degrees in 1907-07, and its 25.3 of 1902-07 was typed as 2.53.
pub fn misplaced_point() -> List<Station> {
  [
    station("Ashby", 1.04, 103.82, """
      29.2 29.2 28.8 28.0 27.2 26.8 26.4 26.3 26.9 27.6 28.2 28.1
      28.4 28.4 27.5 27.5 27.3 27.9 27.7 27.2 28.0 28.2 28.6 29.0
      28.8 28.8 28.7 28.3 27.3 26.9 26.9 27.6 27.6 28.2 28.5 28.7
      28.9 28.3 28.1 27.7 27.9 27.5 27.2 27.4 27.5 27.4 28.2 28.6
      28.5 27.9 27.8 27.9 27.9 27.0 26.5 26.8 27.6 27.7 28.4 28.1
      28.5 28.7 28.1 27.4 26.8 27.1 26.3 26.9 26.5 27.2 27.7 28.3
      29.0 28.6 29.0 28.1 27.5 27.3 26.1 26.5 27.1 27.5 27.9 28.2
      27.6 27.8 27.4 27.1 27.0 27.2 27.4 27.1 27.5 27.3 28.2 28.2
      28.5 28.0 27.9 27.3 27.7 27.7 26.9 27.0 27.2 27.6 28.1 28.4
      28.2 28.1 27.4 27.0 27.1 27.0 27.1 27.5 28.0 27.7 28.3 28.0
      28.2 29.3 28.2 27.8 27.2 26.9 26.9 26.9 27.5 28.3 28.5 28.5
      28.9 29.1 28.5 28.2 27.5 26.8 26.7 27.2 27.9 28.1 28.2 28.6
      29.1 29.2 28.5 27.8 27.0 26.4 26.4 26.9 27.8 28.5 28.9 29.5
      29.1 28.2 28.2 28.8 27.8 27.1 27.0 27.9 27.5 28.2 28.2 28.9
      29.3 28.7 29.3 28.1 27.4 27.5 27.1 28.0 27.9 27.8 28.1 28.4
      """),
    station("Brook", 1.96, 103.81, """
      27.2 27.6 27.1 26.0 25.3 25.3 24.8 24.7 25.2 25.8 26.6 26.5
      26.7 26.8 26.0 26.0 25.8 26.2 25.8 25.8 26.3 26.6 27.0 27.0
      27.1 27.2 27.0 26.3 25.6 25.6 2.53 25.7 25.8 26.7 27.1 26.9
      27.3 26.8 26.3 25.8 26.0 25.7 25.8 26.1 26.0 25.6 26.5 26.5
      27.0 26.6 26.2 26.2 26.5 25.2 25.0 25.1 25.8 26.3 26.7 26.7
      27.0 27.2 26.6 25.5 25.1 25.5 24.8 25.2 25.5 25.8 26.3 26.5
      27.3 27.5 27.3 26.5 25.8 25.4 24.3 24.7 25.2 25.6 26.4 26.5
      25.9 26.0 25.8 25.6 25.5 25.8 27.0 27.0 27.3 27.0 28.2 28.1
      28.4 28.1 27.5 27.1 27.6 27.4 26.8 26.8 26.8 27.3 27.6 28.5
      28.0 28.1 27.5 27.2 27.2 26.7 27.2 27.4 27.7 27.6 28.2 27.6
      28.0 28.9 28.4 27.8 27.4 27.1 26.6 26.6 27.5 27.8 28.3 28.7
      28.7 28.9 28.4 28.2 27.5 26.7 26.4 27.1 27.6 28.1 28.1 28.2
      28.9 29.2 28.2 27.8 26.9 26.3 26.3 26.6 27.5 28.1 28.8 29.2
      28.8 28.0 28.1 28.2 27.9 27.0 26.8 27.4 27.2 27.9 27.9 28.8
      28.8 28.9 28.8 28.0 27.4 27.5 26.7 27.8 27.6 27.4 27.9 28.3
      """),
    station("Colne", 1.63, 103.94, """
      28.6 28.5 28.2 27.1 26.4 26.3 26.0 26.0 26.6 27.0 27.9 27.9
      27.8 27.8 27.2 27.1 26.9 27.3 26.9 27.0 27.6 27.7 28.4 28.1
      28.1 28.5 28.1 27.6 26.8 26.9 26.5 26.9 27.2 27.7 27.9 28.3
      28.4 27.7 27.3 26.8 27.4 26.7 26.8 27.0 27.0 26.8 27.8 27.6
      28.2 27.7 27.5 27.4 27.5 26.5 26.1 26.1 26.9 27.5 27.8 27.5
      28.2 28.5 27.9 27.1 26.1 26.6 25.8 26.0 26.3 27.0 27.4 27.8
      28.4 28.2 28.4 27.5 26.9 26.5 25.5 26.1 26.5 26.7 27.5 27.7
      27.2 27.3 27.0 26.6 26.6 26.8 26.7 26.4 27.0 26.7 27.8 27.6
      28.0 27.5 27.0 26.8 27.2 27.1 26.6 26.7 26.3 27.0 27.3 28.2
      27.5 27.7 27.5 26.5 27.0 26.6 26.7 27.0 27.5 27.3 27.9 27.4
      27.9 28.3 28.0 27.5 27.0 26.6 26.5 26.3 27.0 27.8 27.6 28.2
      28.5 28.5 28.4 27.9 27.2 26.4 26.2 26.8 27.5 27.6 27.6 27.9
      28.8 28.7 27.8 27.5 26.6 25.9 26.1 26.4 27.2 27.8 28.2 28.9
      28.2 27.7 27.8 28.3 27.5 26.6 26.6 27.0 26.7 27.4 27.6 28.2
      28.6 28.3 28.7 27.7 27.1 27.1 26.6 27.4 27.5 27.3 27.5 28.0
      """),
    station("Denby", 1.04, 103.53, """
      29.2 29.5 28.7 28.1 27.2 27.0 26.6 26.5 27.2 27.7 28.6 28.4
      28.6 28.4 27.9 28.0 27.7 27.9 27.7 27.7 28.2 28.6 28.9 29.0
      29.0 28.9 28.9 28.3 27.3 27.2 27.4 27.6 27.9 28.3 28.4 28.9
      29.2 28.4 28.2 27.8 28.0 27.5 27.5 27.9 28.0 27.6 28.4 28.5
      28.9 28.4 27.9 28.4 28.1 27.2 26.8 27.2 27.6 28.2 28.8 28.6
      28.6 29.1 28.8 27.4 27.1 27.0 26.7 26.8 27.1 27.7 27.7 28.3
      29.2 28.9 29.1 28.2 27.8 27.4 26.2 26.8 27.4 27.4 28.2 28.4
      27.7 27.8 27.7 27.3 27.0 27.6 27.4 27.4 27.7 27.4 28.6 28.4
      28.6 28.1 27.8 27.5 28.0 27.6 27.3 27.4 27.2 27.7 28.1 28.5
      28.3 28.5 27.6 27.3 27.6 27.2 27.3 27.7 28.5 27.9 28.5 27.9
      28.5 29.1 28.6 28.2 27.6 27.2 27.1 27.0 28.0 28.3 28.5 28.9
      29.2 29.1 28.9 28.6 27.8 27.0 26.9 27.5 28.2 28.2 28.5 28.7
      29.3 29.5 28.5 28.1 27.3 26.4 26.7 27.2 27.8 28.6 28.9 29.5
      28.8 28.4 28.5 29.1 28.5 27.3 27.2 27.8 27.3 28.4 28.5 29.0
      29.5 28.9 29.4 28.3 27.4 28.0 27.1 28.2 27.9 27.9 28.3 28.7
      """),
    station("Eaton", 1.42, 103.02, """
      28.0 28.3 27.7 26.6 25.8 26.2 25.4 25.4 25.9 26.3 27.0 27.2
      27.2 27.3 26.2 26.6 26.3 26.8 26.7 26.5 26.9 27.2 27.7 27.8
      27.8 27.8 27.6 26.8 26.3 26.2 26.1 26.3 26.5 27.2 27.7 27.5
      28.0 27.3 26.7 26.5 26.9 26.4 26.3 26.6 26.5 26.0 27.2 27.1
      27.8 27.1 26.7 26.8 26.7 25.9 25.6 25.9 26.5 26.9 27.3 27.1
      27.4 27.8 27.5 26.0 25.7 26.1 25.4 25.5 25.8 26.5 26.7 27.3
      28.3 27.8 27.7 26.9 26.5 26.2 24.9 25.4 26.0 25.9 26.9 27.2
      26.4 26.6 26.4 26.1 25.7 26.1 26.2 26.1 26.4 26.1 27.1 27.1
      27.4 26.9 26.5 26.3 26.6 26.5 25.9 25.9 26.0 26.3 26.7 27.4
      27.0 27.2 26.4 26.0 26.3 25.9 26.0 26.6 27.1 26.7 27.3 26.9
      27.0 27.8 27.2 26.6 26.4 26.1 25.7 25.7 26.5 27.2 27.4 27.6
      27.8 27.9 27.6 27.4 26.6 25.8 25.5 26.1 26.9 27.0 27.2 27.6
      28.2 28.1 27.4 26.9 25.9 25.3 25.5 25.9 26.6 27.3 27.8 28.3
      28.0 27.1 27.2 27.9 27.0 26.2 25.9 26.8 26.2 27.1 26.9 27.6
      27.8 27.7 27.9 27.2 26.2 26.6 25.9 26.8 26.6 26.8 27.0 27.3
      """),
  ]
}

// Brook rises by 1.5 degrees in 1907-07, and Colne has two zeros in 1903.
pub fn two_zeros() -> List<Station> {
  [
    station("Ashby", 1.46, 103.31, """
      28.6 27.9 28.0 27.1 27.1 26.0 25.8 25.9 26.1 26.4 26.8 27.3
      27.4 27.6 27.0 25.8 26.4 25.9 25.7 26.5 26.6 27.1 27.1 27.6
      27.2 28.1 27.1 26.7 26.4 26.4 26.1 26.5 25.4 26.2 26.8 27.3
      28.0 27.4 27.2 26.1 26.0 25.4 24.9 26.5 26.9 27.2 27.6 27.3
      27.2 27.3 26.6 26.4 25.8 25.8 25.5 26.3 26.9 27.0 26.5 27.0
      27.3 27.2 26.8 27.2 26.7 25.9 26.4 26.2 26.9 27.1 27.9 28.0
      27.4 27.3 26.9 26.3 26.3 26.4 25.5 25.8 26.2 26.7 27.7 27.4
      27.9 27.5 27.4 26.9 26.4 26.1 26.1 26.9 27.3 27.7 27.7 27.8
      28.1 28.5 27.3 27.3 27.1 27.0 26.5 27.1 27.5 28.4 28.7 28.4
      28.7 28.3 28.0 27.1 26.9 26.9 26.4 26.6 26.8 27.3 28.0 28.0
      27.3 27.3 27.3 27.4 27.0 26.5 26.6 25.9 26.8 26.8 27.5 27.2
      27.4 27.5 27.0 26.7 26.8 26.5 26.5 26.4 26.5 26.6 26.8 27.3
      28.0 27.7 27.2 26.5 26.9 26.7 26.4 26.5 27.0 27.2 27.9 28.3
      27.2 27.5 28.1 27.1 26.7 26.7 26.6 27.0 26.7 26.4 27.1 27.1
      27.1 27.4 27.4 27.2 26.5 26.4 26.2 26.0 26.7 27.0 27.4 28.1
      """),
    station("Brook", 1.86, 103.13, """
      29.3 28.6 28.2 27.8 27.8 26.7 26.6 26.4 26.4 26.9 27.2 27.9
      27.7 28.2 27.5 26.3 26.8 26.5 26.3 26.6 27.0 27.4 27.6 28.1
      27.8 28.4 27.5 27.2 26.8 26.8 26.7 26.8 25.9 26.9 27.3 27.7
      28.5 28.3 27.9 26.8 26.6 26.0 25.6 27.0 27.4 27.7 28.0 27.8
      27.9 27.8 26.8 27.1 26.3 26.2 26.0 27.0 27.6 27.7 27.2 27.6
      27.9 27.5 27.7 27.5 27.0 26.8 26.7 27.0 27.5 27.5 28.4 28.2
      28.0 27.9 27.8 26.8 26.7 26.5 25.9 26.5 26.7 27.1 27.9 27.8
      28.4 28.0 27.6 27.4 27.0 26.8 28.2 29.0 29.3 29.9 30.3 29.8
      30.1 30.5 29.4 29.3 29.2 28.6 28.7 29.3 29.9 30.3 30.8 30.6
      30.7 30.3 29.9 29.2 28.9 29.1 28.6 28.7 28.9 29.2 29.8 30.2
      29.7 29.3 29.5 29.1 29.2 28.7 28.3 27.9 28.8 29.1 29.6 29.4
      29.6 29.6 29.0 28.7 28.6 28.8 28.4 28.3 28.1 28.6 29.3 29.5
      29.9 29.8 29.1 28.7 29.2 28.8 28.7 28.8 28.9 29.1 30.1 30.4
      29.2 29.3 30.3 29.2 28.8 28.8 28.5 28.9 28.8 28.6 29.4 29.4
      29.2 29.7 29.4 29.0 28.5 28.4 28.3 28.4 28.7 29.1 29.5 29.9
      """),
    station("Colne", 1.49, 103.13, """
      27.9 27.3 27.0 26.5 26.3 25.5 25.0 25.0 25.4 25.5 25.8 26.5
      26.5 26.8 26.4 24.8 25.5 25.3 25.0 25.5 25.7 26.3 26.4 26.7
      26.3 27.1 26.3 26.2 25.8 25.6 25.3 25.5 24.7 25.4 26.0 26.4
      27.3 26.8 26.3 25.2 0.0 0.0 24.3 25.7 26.2 26.2 26.8 26.3
      26.4 26.7 25.8 25.8 24.8 25.0 25.0 25.6 26.4 26.2 25.9 26.3
      26.6 26.1 26.3 26.6 25.8 25.3 25.4 25.6 25.9 26.3 27.3 27.3
      26.7 27.0 26.3 25.8 25.3 25.5 24.4 25.0 25.5 26.1 26.6 26.3
      26.8 26.8 26.5 26.2 25.6 25.3 25.3 26.2 26.4 27.0 27.2 27.2
      27.2 27.7 26.7 26.7 26.2 25.7 25.9 26.2 27.1 27.7 27.9 27.8
      27.9 27.4 27.0 26.4 26.1 26.4 25.7 25.9 26.0 26.6 27.3 27.3
      26.9 26.5 26.5 26.4 26.5 26.0 25.9 25.1 25.9 26.1 27.0 26.7
      26.6 27.1 26.5 25.8 25.9 25.6 25.6 25.5 25.5 25.9 26.3 26.8
      27.2 26.9 26.3 25.8 25.8 25.9 25.6 25.9 26.1 26.6 27.3 27.7
      26.5 26.5 27.6 26.2 26.1 26.1 25.6 26.3 25.9 25.9 26.1 26.5
      26.3 26.7 26.6 26.2 25.9 25.6 25.5 25.4 25.8 26.6 26.7 27.2
      """),
    station("Denby", 1.1, 103.56, """
      29.7 28.9 28.5 28.1 27.8 27.1 26.5 26.8 26.8 27.3 27.8 28.0
      28.3 28.5 27.8 26.8 27.0 26.7 26.7 26.9 27.5 27.9 27.9 28.7
      28.3 28.7 28.1 27.6 27.4 27.1 26.8 27.3 26.2 27.1 27.7 28.0
      29.0 28.3 28.3 26.9 26.9 26.2 26.0 27.3 27.7 28.2 28.5 28.0
      28.0 28.2 27.3 27.3 26.5 26.7 26.4 27.3 27.8 27.9 27.5 27.8
      28.0 27.9 27.7 28.1 27.6 27.1 27.1 27.1 27.8 27.8 28.7 28.7
      28.1 28.5 27.9 27.1 27.1 27.3 26.3 26.7 27.2 27.6 28.5 28.1
      28.5 28.4 28.0 27.7 27.1 26.8 27.0 28.0 28.4 28.5 28.8 28.7
      28.9 29.7 28.5 28.1 27.8 27.5 27.6 28.1 28.5 29.2 29.4 29.5
      29.3 29.0 28.4 28.0 27.7 27.7 27.1 27.4 27.8 27.9 28.8 28.9
      28.3 28.0 27.9 28.1 28.1 27.5 27.2 26.6 27.7 27.6 28.6 28.2
      28.4 28.5 27.9 27.4 27.2 27.5 27.4 27.1 27.3 27.5 27.7 28.4
      28.8 28.3 27.9 27.3 27.7 27.4 27.2 27.4 27.9 28.1 28.7 29.1
      28.2 28.4 29.0 27.9 27.4 27.5 27.4 27.7 27.4 27.4 28.1 28.1
      28.0 28.3 28.2 28.0 27.6 27.0 27.2 26.8 27.4 28.0 28.3 28.8
      """),
  ]
}

// Brook has weather of its own, and a wild reading in 1902-07.
pub fn unlike_and_mistyped() -> List<Station> {
  [
    station("Ashby", 1.41, 103.92, """
      27.7 28.0 27.4 27.1 26.7 26.1 26.9 26.5 26.7 27.4 28.0 27.8
      28.0 27.4 27.0 26.7 26.0 25.3 24.9 25.6 26.2 26.5 26.9 26.7
      27.5 27.2 27.4 26.6 26.2 25.2 25.3 25.1 25.1 26.5 26.4 27.2
      27.5 27.5 27.4 27.0 27.0 26.3 26.0 26.0 26.0 26.5 26.8 27.4
      27.1 26.6 26.6 25.6 26.4 25.2 25.4 25.7 26.6 26.3 27.1 27.3
      27.5 27.2 27.3 26.5 26.5 26.2 26.7 25.6 26.6 27.3 27.3 27.8
      27.5 27.9 27.6 27.1 26.4 26.1 25.8 25.7 26.9 26.5 25.8 26.7
      26.9 27.2 26.9 26.8 26.4 26.4 26.0 26.1 27.0 27.3 27.2 28.2
      28.4 27.9 27.0 26.7 26.0 25.6 25.5 25.3 26.3 26.9 26.7 27.3
      27.5 27.8 27.9 27.0 26.7 26.1 25.6 26.0 26.9 27.2 27.4 27.5
      27.5 27.2 26.9 26.3 26.2 25.5 25.7 26.0 25.9 25.7 26.7 27.4
      27.5 26.9 26.7 26.7 26.3 26.3 25.8 26.4 26.8 27.0 26.8 27.0
      27.2 27.7 27.4 26.6 26.5 26.6 26.1 26.0 26.2 27.1 27.4 27.5
      27.6 27.4 26.6 27.1 26.7 26.3 26.2 26.5 26.3 26.6 27.3 27.0
      27.3 27.5 27.5 26.6 26.4 25.5 25.9 26.3 26.6 26.6 26.9 27.7
      """),
    station("Brook", 1.31, 103.23, """
      27.2 27.4 27.1 26.8 26.4 25.7 25.3 25.9 25.3 26.1 26.1 26.9
      26.8 27.0 27.0 26.4 25.7 25.9 26.0 26.6 26.7 26.6 27.4 27.5
      27.5 26.8 26.4 26.5 26.2 26.0 2.62 26.1 25.6 26.4 25.9 26.0
      26.5 26.9 27.0 26.5 26.1 25.1 26.2 26.2 26.4 26.3 27.4 27.4
      27.5 27.0 26.8 26.6 26.2 25.8 25.5 26.1 26.6 27.2 27.6 27.8
      27.6 27.7 27.2 26.3 25.6 25.0 25.6 26.5 26.1 25.9 26.1 26.8
      27.0 27.6 26.9 26.7 26.4 26.1 25.3 25.6 26.3 25.9 26.8 27.7
      27.7 27.5 27.1 27.0 26.5 26.0 27.0 27.8 27.4 28.0 28.6 28.8
      29.5 28.7 28.3 27.6 26.8 27.2 26.7 26.9 27.0 28.1 28.7 28.5
      29.1 28.4 28.1 28.0 27.8 27.3 26.2 27.1 27.5 28.3 29.2 28.8
      29.0 28.1 28.4 28.0 27.9 27.1 27.0 27.1 27.1 28.1 27.6 27.7
      27.9 27.8 27.4 28.0 27.3 27.6 26.9 26.2 27.3 28.3 28.8 29.2
      28.8 28.4 28.1 27.9 27.7 27.1 26.9 27.3 27.6 28.2 28.2 29.0
      29.2 28.7 28.4 27.6 27.4 27.8 27.5 27.1 27.2 27.6 27.7 28.0
      28.5 28.2 28.3 28.1 27.3 27.7 27.8 27.6 27.7 28.1 29.2 28.8
      """),
    station("Colne", 1.62, 103.05, """
      28.4 28.8 28.1 28.0 27.4 26.8 27.6 27.2 27.6 28.2 28.4 28.5
      28.8 28.0 27.7 27.5 26.8 25.9 25.5 26.2 26.6 27.2 27.8 27.7
      28.0 28.2 28.0 27.4 26.8 26.0 26.0 25.6 25.8 27.3 26.9 28.0
      28.5 28.0 28.0 27.9 27.5 27.1 26.7 26.6 26.7 27.5 27.6 28.5
      27.8 27.6 27.3 26.5 27.1 26.0 26.2 26.4 27.4 27.0 28.2 28.1
      28.0 28.0 28.1 27.2 26.9 26.9 27.5 26.4 27.6 28.1 28.2 28.6
      28.3 28.9 28.6 27.8 27.2 27.0 26.4 26.6 27.7 27.3 26.5 27.6
      27.7 28.0 27.9 27.5 27.4 27.2 26.9 26.8 27.9 28.2 28.0 29.1
      29.0 28.3 27.8 27.8 26.6 26.4 26.2 26.1 27.3 27.5 27.2 28.0
      28.4 28.6 28.6 27.8 27.2 27.0 26.3 26.7 27.8 28.1 28.1 28.0
      27.8 27.7 27.5 27.1 26.7 26.3 26.3 26.7 26.7 26.6 27.2 28.1
      28.0 28.0 27.7 27.7 27.0 27.1 26.8 27.0 27.5 27.7 27.6 27.6
      28.1 28.1 27.8 27.5 27.2 27.1 26.9 26.9 26.8 27.9 28.4 28.2
      28.5 28.2 27.6 27.7 27.7 26.9 26.7 27.0 27.2 27.5 28.2 27.7
      28.1 28.4 28.3 27.1 27.1 26.4 26.8 27.2 27.6 27.5 27.7 28.4
      """),
    station("Denby", 1.2, 103.89, """
      28.9 29.2 28.3 28.5 27.5 27.1 27.8 27.4 27.7 28.5 28.9 29.0
      29.2 28.4 28.2 27.6 26.8 26.3 26.0 26.4 26.9 27.6 28.2 28.1
      28.3 28.3 28.4 27.6 27.3 26.5 26.5 26.1 26.3 27.6 27.4 28.4
      28.8 28.4 28.7 27.9 27.8 27.3 26.9 27.0 27.3 27.5 28.0 28.7
      28.2 27.8 27.8 26.7 27.4 26.6 26.5 26.7 27.8 27.3 28.2 28.4
      28.7 28.3 28.3 27.7 27.2 27.4 27.8 26.7 27.9 28.5 28.4 28.8
      28.8 29.3 28.6 27.8 27.8 27.1 27.0 26.9 28.0 27.7 26.7 27.7
      28.0 28.6 28.1 27.9 27.7 27.4 27.2 27.2 28.2 28.5 28.4 29.5
      29.4 28.9 28.1 27.9 27.2 26.5 26.5 26.6 27.6 27.8 27.7 28.5
      28.6 28.9 29.1 28.3 27.7 27.4 26.8 27.5 27.9 28.3 28.6 28.6
      28.3 28.0 28.1 27.3 27.1 26.5 26.8 26.8 26.8 26.8 27.6 28.6
      28.5 28.3 27.8 27.7 27.3 27.3 27.0 27.3 27.8 27.8 27.7 28.2
      28.4 28.7 28.3 27.4 27.4 27.6 27.2 27.3 27.4 28.0 28.7 28.5
      28.7 28.6 27.8 28.3 28.1 27.0 27.1 27.4 27.3 27.8 28.4 28.1
      28.5 28.5 28.7 27.7 27.4 27.0 27.4 27.3 27.7 27.7 28.1 28.7
      """),
    station("Eaton", 1.83, 103.32, """
      27.6 28.2 27.2 27.0 26.4 26.1 26.7 26.6 26.7 27.2 27.8 27.9
      28.1 27.4 27.0 26.3 25.6 25.0 25.0 25.3 25.9 26.3 26.9 27.0
      27.2 27.5 27.4 26.6 26.2 25.2 25.3 24.8 25.3 26.4 26.2 27.1
      27.7 27.4 27.3 27.1 27.0 26.1 26.2 25.9 25.8 26.4 26.8 27.6
      27.1 26.7 26.4 25.6 26.4 25.3 25.4 25.5 26.7 26.5 27.5 27.2
      27.4 27.2 27.3 26.3 26.1 25.9 26.7 25.6 26.6 27.0 27.2 27.6
      27.4 28.0 27.3 26.9 26.4 26.2 26.1 25.6 27.0 26.7 25.7 26.5
      26.9 27.3 27.3 26.7 26.2 26.5 26.0 26.0 27.1 27.2 27.3 28.3
      28.1 27.7 27.0 26.8 26.0 25.5 25.1 25.4 26.2 26.6 26.5 27.4
      27.2 27.5 28.0 27.0 26.5 26.0 25.7 26.1 27.0 27.2 27.3 27.3
      27.2 26.9 26.9 26.2 25.7 25.3 25.8 25.6 25.7 25.6 26.5 27.4
      27.1 27.2 26.8 26.7 26.1 26.1 26.1 26.4 26.6 27.0 26.8 26.8
      27.3 27.3 27.2 26.6 26.3 26.4 26.0 26.1 26.3 26.8 27.5 27.4
      27.5 27.4 26.9 27.0 26.7 26.2 26.1 26.3 26.4 26.6 27.3 26.7
      27.5 27.4 27.3 26.5 26.5 25.9 25.9 26.4 26.6 26.6 27.0 27.8
      """),
  ]
}
