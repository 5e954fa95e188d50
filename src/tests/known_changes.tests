// Known equipment changes, which date a break or excuse a neighbor.
import server/scenarios { CommandResult, run_command, write_file }
import ../helpers/networks { document, one_jump, summer_only }
import ../helpers/runs { command, expect_log, printed, saved, seasonal, with_network }
import ../helpers/samples
import ../helpers/searches { expect_breaks, search, seasonal_search, whole }
import ../helpers/synthetic { jump, moved, seasonal_jump }

test "a known change without a step, or with one that all share, adjusts nothing" {
  size = each(0.0, 2.0)
  var stations = moved(1, 6, List.filled_by(6, station => jump(station, 180, size)))
  for station in 0..each(1, 6) { document(edit stations[station], 180) }
  expect search(stations).is_empty()
}

test "a known change needs the same support as any other break" {
  var stations = moved(1, 3, [jump(0, 180, 2.0)])
  document(edit stations[0], 180)
  expect search(stations).is_empty()
}

test "a known change doesn't move a break whose date is clear" {
  var stations = moved(1, 5, [jump(0, 180, 2.0)])
  document(edit stations[0], each(0, 150, 178, 183, 999))
  expect search(stations).map(found => Int(found.month)) == [180]
}

test "when every station's equipment is changed, the one that jumps is still adjusted" {
  var stations = moved(1, 6, [jump(3, 180, 1.0)])
  for edit station in stations { document(edit station, 180) }
  expect_breaks(search(stations), [jump(3, 180, 1.0)])
}

test "stations that kept their equipment aren't blamed for the many that changed theirs" {
  var stations = moved(1, 7, List.filled_by(5, station => jump(station, 180, 1.0)))
  for station in 0..5 { document(edit stations[station], 180) }
  expect search(stations).is_empty()
}

test "a step at most stations' known changes leaves every record as it was" with scenarios {
  stations = samples.five_new_sensors()
  rows = stations[..5].map(station => "{station.id},1905-01,new sensor\n")
  with_network(stations, () => {
    write_file("changes.csv", "station,month,description\n{rows.join("")}")
    expect run_command("{command} --changes changes.csv")
      == CommandResult { stdout: "Found 0 breaks at 0 of 7 stations.\n" }
    expect_log(stations, [])
  })
}

test "a neighbor with a known change of its own can't agree, but still counts in the majority" {
  // Three of the five neighbors can agree, and with the station itself that's only half.
  var stations = moved(1, 6, [jump(0, 180, 2.0)])
  document(edit stations[5], each(175, 180, 185))
  expect search(stations).map(found => whole(found).supporters.keys()) == [[1, 2, 3, 4]]
  document(edit stations[4], 180)
  expect search(stations).is_empty()
}

test "a faint break is found more often at a known change, and gets its date" {
  at = each(0, 6)
  var unaided = 0, dated = 0
  for seed in 0..30 {
    // A pair's score for this is about 9, which is enough only at a known date.
    var stations = moved(seed, 7, [jump(at, 180, 0.09)])
    unaided += Int(search(stations).any(found => found.station == at))
    document(edit stations[at], 180)
    dated += Int(search(stations).any(found => found.station == at and found.month == 180))
  }

  expect dated > unaided and dated >= 15
}

test "the log names the known change nearest to a break, within five readings" with scenarios {
  (rows, expected) = each(
    ("S02,0005-10,paint\nS02,0006-02,new screen\nS02,0002-01,moved", "0006-02 new screen"),
    ("S02,0006-06,", "0006-06"),
    ("S02,0006-07,late", ""),
  )
  with_network(one_jump(), () => {
    write_file("changes.csv", "station,month,description\n{rows}\n")
    expect run_command("{command} --changes changes.csv").exit_code == 0
    [_, line] = saved("breaks.csv").lines() else panic("the log has one break")
    expect line.starts_with("S02,0006-01,") and line.ends_with(",{expected}")
  })
}

test "a known change dates a jump in summer, and earlier summers move by both breaks"
    with scenarios {
  stations = samples.move_and_new_screen()
  with_network(stations, () => {
    write_file("changes.csv", "station,month,description\nBrook,1916-03,new screen\n")
    expect run_command("{seasonal} --changes changes.csv") == printed("2 breaks at 1 of 5", 1)
    expect_log(stations, [("Brook", "1908-01", "all", 1), ("Brook", "1916-03", "JJA", 1.5)])
    expect saved("breaks.csv").ends_with(",1916-03 new screen\n")
  })
}

test "stations that kept their screens aren't blamed for the summers of the many that didn't" {
  // However long before June the screens were changed, it first shows then.
  changed = each(176, 179, 182, 185)
  var stations = moved(1, 7, List.filled_by(5, at => seasonal_jump(at, changed, summer_only)))
  for station in 0..5 { document(edit stations[station], changed) }
  expect seasonal_search(stations).is_empty()
}

test "a neighbor isn't excused by a change that came before the last summer at the old level" {
  var stations = moved(1, 6, [seasonal_jump(0, 185, summer_only)])
  (changed, expected) = each((175, 5), (176, 4))
  document(edit stations[5], changed)
  expect seasonal_search(stations).map(found => found.parts[0].supporters.size) == [expected]
}
