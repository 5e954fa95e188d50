// One record under several ids.
import sim
import server/scenarios { CommandResult, run_command }
import ../copies
import ../helpers/networks {
  Middle, document, drawn_criteria, is_summer, patchy_with_jumps, warmer_summers,
}
import ../helpers/plain
import ../helpers/runs {
  Logged, command, command_with, copies_warning, expect_log, printed, saved, saved_log,
  saved_supporters, seasonal, temperatures_csv, with_network,
}
import ../helpers/samples
import ../helpers/searches { seasonal_search, strangers, whole }
import ../helpers/synthetic { jump, keep_months, mistype, moved, seasonal_jump, seasonal_step }
import ../homogenize { find_breaks }
import ../records { Station }

// Station 0 jumps in month 180, and the last two of these stations hold one record.
fn with_copy(count: Size) -> List<Station> {
  var stations = moved(1, count, [jump(0, 180, 2.0)])
  stations[count - 1].record = stations[count - 2].record
  stations
}

// The supporters of each break at station 0.
fn supporters(stations: [Station]) -> List<List<Size>> {
  groups = copies.find_groups(stations, 500.0)
  find_breaks(stations, groups, strangers(groups), 3)[0]
    .map(found => whole(found).supporters.keys())
}

// Two of the stations that jump in `patchy_with_jumps`, and two that don't.
type Original = Int where 1 <= it <= 4

// A copy's id ends with its original's, and sorts before all of those or after them.
fn copy_id(number: Int, original: Str) -> Text {
  "{if number % 2 == 0 { "A" } else { "Z" }}{number}-{original}"
}

fn original_id(id: Str) -> Text { id.last_bytes(3) }

// Part of a record, or of an earlier copy, which may have moved north and had some readings edited.
type Recopy { source: u8, from: u8, months: u8, edits: u8, moved: u8 }

fn Recopy.add_to(self, edit stations: List<Station>) {
  var made = stations[stations.size - 1 - @source % stations.size]
  made.id = copy_id(stations.size, original_id(made.id))
  made.place.latitude += F64(@moved % 3)
  keep_months(edit made, month => @from % 54 <= month < @from % 54 + 108 - @months % 80)
  for i in 0..@edits % 14 { mistype(edit made, (stations.size + 7 * i) % 108, 1) }
  stations.push(made)
}

test "one record under three ids doesn't outvote a station that didn't move" with scenarios {
  stations = samples.copies_and_one_other()
  unchecked = stations.map(each => {
    "homogenize: {each.id} wasn't checked: it has 1 neighbor and needs 3\n"
  })

  with_network(stations, () => {
    expect run_command(command) == CommandResult {
      stdout: "Found 0 breaks at 0 of 4 stations.\n",
      stderr: "{copies_warning}Brook, Brook2, Brook3\n{unchecked.join("")}",
    }

    expect saved("adjusted.csv") == temperatures_csv(stations)
  })
}

test "a jump in a copied record is removed under each of its ids" with scenarios {
  stations = samples.copies_and_three_others()
  with_network(stations, () => {
    expect run_command(command) == CommandResult {
      stdout: "Found 3 breaks at 3 of 6 stations.\n",
      stderr: "{copies_warning}Brook, Brook2, Brook3\n",
    }

    expect_log(stations, [
      ("Brook", "1905-01", "all", 2),
      ("Brook2", "1905-01", "all", 2),
      ("Brook3", "1905-01", "all", 2),
    ])
    expect saved_supporters() == ["Ashby;Colne;Denby"; 3]
  })
}

test "a record that's equal to another in nine months of ten is no second supporter"
    with scenarios {
  stations = samples.near_copy(12)
  with_network(stations, () => {
    result = run_command("{command}-of-three")
    expect result.exit_code == 0 and result.stdout == "Found 0 breaks at 0 of 4 stations.\n"
    expect result.stderr.starts_with("{copies_warning}Colne, Colne2\n")
    expect run_command("{command} --min-support 2") == CommandResult {
      stdout: "Found 1 break at 1 of 4 stations.\n",
      stderr: "{copies_warning}Colne, Colne2\n",
    }

    expect_log(stations, [("Brook", "1905-01", "all", 2)])
    expect saved_supporters() == ["Ashby;Colne"]
  })
}

test "a record that differs in one more month counts separately" with scenarios {
  stations = samples.near_copy(13)
  with_network(stations, () => {
    expect run_command(command) == CommandResult { stdout: "Found 1 break at 1 of 4 stations.\n" }
    expect_log(stations, [("Brook", "1905-01", "all", 2)])
    expect saved_supporters() == ["Ashby;Colne;Colne2"]
  })
}

test "the copy with the most readings around a break speaks for its group" {
  // The short one has no readings after the break, just enough to be asked, or a few years.
  (short, long) = each((3, 4), (4, 3))
  end = each(100, 186, 230)
  var stations = with_copy(5)
  keep_months(edit stations[short], month => month < end)
  expect supporters(stations) == [[1, 2, long]]
}

test "a known change under one id excuses the whole group, which counts once against" {
  var stations = with_copy(6)
  for member in each([4][..], [5][..], [4, 5][..]) { document(edit stations[member], 180) }
  expect supporters(stations) == [[1, 2, 3]]
}

test "copies have one voice in each season, and one that's excused has none" {
  var stations = moved(1, 7, [seasonal_jump(0, 180, warmer_summers)])
  stations[6].record = stations[5].record
  keep_months(edit stations[5], month => not is_summer(month) or month > 180)
  keep_months(edit stations[6], month => month >= 120 and (is_summer(month) or month < 300))
  document(edit stations[1], 183)
  [found] = seasonal_search(stations) else panic("there's one break")
  expect found.parts.map(part => part.supporters.keys())
    == [[2, 3, 4, 5], [2, 3, 4, 5], [2, 3, 4, 6], [2, 3, 4, 5]]
}

test "a season needs its own supporters, and a copy isn't another" with scenarios {
  stations = samples.few_earlier_summers()
  stderr = "{copies_warning}Colne, Colne2\n"
  with_network(stations, () => {
    expect run_command("{command}-of-three --seasonal")
      == CommandResult { ..printed("0 breaks at 0 of 5", 0), stderr }
    expect run_command("{seasonal} --min-support 2")
      == CommandResult { ..printed("1 break at 1 of 5", 1), stderr }
    expect_log(stations, [("Brook", "1910-06", "JJA", 1.5)])
    expect saved_supporters() == ["Ashby;Colne"]
  })
}

test "supplying records again changes no break, and each copy gets its original's" (
  seed: u8,
  starts: [Middle; 3],
  copied: [Original; 4],
  by_season: Bool,
) with scenarios {
  var stations = patchy_with_jumps(seed, starts, _ => 0.0)
  if by_season {
    synthetic.add_signal(edit stations[3], month => seasonal_step(54, [-2.0, 0.0, 2.0, 0.0], month))
  }

  mistype(edit stations[copied[0]], Sim.below(108), -25)
  once = copy stations
  for i, at in copied {
    stations.push(Station { ..once[at], id: copy_id(i, once[at].id) })
  }

  options = command_with(drawn_criteria(), 2 + Sim.below(2))
    + if by_season { " --seasonal" } else { "" }

  var log = List<Logged>(), warnings = List<Text>()
  with_network(once, () => {
    warnings = run_command(options).stderr.lines().map(line => copy line)
    log = saved_log()
  })

  with_network(stations, () => {
    stderr = run_command(options).stderr
    for station in stations {
      original = original_id(station.id)
      expect stderr.lines()
          .filter(line => line.starts_with("homogenize: {station.id} "))
          .map(line => line.replace(station.id, original))
        == warnings.filter(line => line.starts_with("homogenize: {original} "))

      own = saved_log().filter(entry => entry.station == station.id)
      as_originals = own.map(entry => {
        steps = Map.of_pairs(entry.steps.map((id, step) => (original_id(id), step)))
        expect steps.size == entry.steps.size
        Logged { ..entry, station: original, steps }
      })

      expect as_originals == log.filter(entry => entry.station == original)
    }
  })
}

test "each group of partial copies is named, and gives a break at most one supporter" (
  seed: u8,
  starts: [Middle; 3],
  recopies: [Recopy; 5],
) with scenarios {
  var stations = patchy_with_jumps(seed, starts, _ => 0.0)
  for recopy in recopies { recopy.add_to(edit stations) }
  criteria = drawn_criteria()
  groups = Map.of(stations, each => (each.id, plain.group_of(each, stations, criteria.radius)))
  var named = groups.values().filter(ids => ids.size > 1).sorted()
  named.dedup()
  with_network(stations, () => {
    result = run_command(command_with(criteria, 2))
    expect result.exit_code == 0 and result.stdout.ends_with(" of 14 stations.\n")
    expect result.stderr.starts_with(
      named.map(ids => "{copies_warning}{ids.join(", ")}\n").join("")
    )
    expect result.stderr.count(copies_warning) == named.size
    for entry in saved_log() {
      involved = [entry.station] + entry.steps.keys()
      expect Set.of(involved.map(id => groups[id])).size == involved.size
    }
  })
}
