const two_stations = "station,latitude,longitude\nB,51,-1.5\nA,50,0\n"

fn with_temperatures(rows: Str) -> Network {
  var network = Network(two_stations)
  network.read_temperatures("station,month,temperature\n{rows}")
  network
}

test "stations are sorted by id, and their columns are found by name" {
  network = Network("\u{feff}Longitude,name, Station ,latitude\r\n2,\"x, y\",B,1\r\n4,z, A ,3\r\n")
  expect network.stations.map(s => (s.id, F64(s.place.latitude), F64(s.place.longitude)))
    == [("A", 3.0, 4.0), ("B", 1.0, 2.0)]
}

test "readings are sorted by month, and a missing month has none" {
  network = with_temperatures("A,1950-04,7.5\nA,1950-02,\nB,1950-01,NA\nA,1950-01, -2\n")
  expect network.stations[0].record.readings == [
    Reading { month: 1950 * 12, temperature: -2 },
    Reading { month: 1950 * 12 + 3, temperature: 7.5 },
  ]
  expect network.stations[1].record.readings.is_empty()
}

test "a mistake in the stations is refused with its line" {
  row = each("A,0,0", ",0,0", "C,90.1,0", "C,0,181", "C,NaN,0", "C,,0", "C,0", "\"C,0,0")
  expect Network("{two_stations}{row}\n") fails Mistake { line: 4, .. }
}

test "a mistake in the temperatures is refused with its line" {
  row = each("C,1950-02,1", "A,1950-13,1", "A,1950-02,-99.9", "A,1950-01,1", "A,1950-01,", "A,1")
  expect with_temperatures("A,1950-01,1\n{row}\n") fails Mistake { line: 3, .. }
}

test "a file without its columns is refused" {
  expect Network(each("", "station,latitude\n")) fails Mistake { line: 1, .. }
}

test "a file with two columns for the temperature is refused" {
  var network = Network(two_stations)
  expect network.read_temperatures(
    "station,month,Temperature,temperature\nA,1950-01,1,2\n"
  ) fails Mistake { line: 1, message: "there's more than one column named temperature" }
}

test "other columns may differ only in case" {
  expect Network("station,latitude,longitude,flag,Flag\nA,50,0,x,y\n").stations.size == 1
}

test "a damaged file is read or refused, and never crashes" (position: u8, byte: u8?) {
  var bytes = copy "station,month,temperature\nA,1950-01,\"-1.5\"\r\nB,1950-02,NA\n".bytes
  at = Int(position) % bytes.size
  if byte is some(new_byte) { bytes[at] = new_byte } else { bytes.truncate(at) }
  var network = Network(two_stations)
  network.read_temperatures(bytes.utf8_lossy()) catch mistake { expect 1 <= mistake.line <= 4 }
}
