// Results that an earlier run left in the folder out.
import server/scenarios { read_file, write_file }
import ../main { with_files }
import ./runs { one_reading, one_station }

pub const both_names: List<Text> = ["adjusted.csv", "breaks.csv"]

pub fn write_earlier(names: [Text]) {
  for name in names { write_file("out/{name}", "earlier {name}") }
}

pub fn has_earlier_results() -> Bool {
  both_names.all(name => read_file("out/{name}") == "earlier {name}")
}

// Runs `scene` with inputs that have nothing to find, and with earlier results in the folder out.
pub fn with_earlier_results(scene: fn()) {
  with_files(one_station, one_reading, () => {
    write_earlier(both_names)
    scene()
  })
}
