// A new folder for the results, and folders that can't be saved.
import file_details
import io
import sim
import server/scenarios {
  CommandResult, check_all_or_nothing, check_concurrent, read_file, run_command, write_file,
}
import ../helpers/earlier { both_names, has_earlier_results, with_earlier_results }
import ../helpers/runs { command, one_reading, one_station, replacing }
import ../main { with_files }

test "nothing that exists is replaced" with scenarios {
  name = each("temperatures.csv", ".")
  with_files(one_station, one_reading, () => {
    expect run_command(command.replace("--out out", "--out {name}")) == CommandResult {
      exit_code: 3,
      stderr: "homogenize: {name} already exists: name a new folder\n",
    }

    expect read_file("temperatures.csv") == one_reading
  })
}

test "whatever fails, both files are saved or neither is" with scenarios {
  with_files(one_station, one_reading, () => check_all_or_nothing(command))
}

test "two runs can't mix their files in one folder" with scenarios {
  with_files(one_station, one_reading, () => {
    write_file("other.csv", "{one_reading}A,1950-02,2\n")
    check_concurrent(command, command.replace("temperatures.csv", "other.csv"), busy: [
      "can't save",
    ])
  })
}

test "without --replace, earlier results are never touched" with scenarios {
  with_earlier_results(() => {
    expect run_command(command) == CommandResult {
      exit_code: 3,
      stderr: "homogenize: out already exists: name a new folder\n",
    }

    expect has_earlier_results()
  })
}

// The inputs have a mistake, so this also shows that they weren't read.
fn expect_unsavable(arguments: Str, out: Str, reason: Str) {
  write_file("temperatures.csv", "station,month,temperature\nA,1900-01,warm\n")
  expect run_command(arguments.replace("--out out", "--out {out}"))
    == CommandResult { exit_code: 3, stderr: "homogenize: can't save --out {out}: {reason}\n" }
}

test "a folder without a parent is refused before any input is read" with scenarios {
  (out, reason) = each(
    ("nowhere/out", "its parent folder doesn't exist"),
    ("stations.csv/out", "its parent isn't a folder"),
  )
  arguments = each(command, replacing)
  with_files(one_station, "", () => {
    beside = io.list_names(".")
    expect_unsavable(arguments, out, reason)
    expect io.list_names(".") == beside
  })
}

test "a folder that would lose its group is refused before any input is read" with scenarios {
  mode = each(0o750, 0o775)
  with_earlier_results(() => {
    file_details.chown("out", none, 50)
    file_details.chmod("out", mode)
    expect_unsavable(
      replacing,
      "out",
      "the new results wouldn't get its group, so give its parent folder that group and chmod g+s",
    )
    kept = file_details.metadata("out", false) else panic("it's still there")
    expect has_earlier_results() and (kept.group, kept.mode) == (50, mode)
  })
}

// A folder's mode, and whether it has another group or another owner.
type Access { mode: u16, is_shared: Bool, is_foreign: Bool }

fn Access.apply(self, folder: Path) {
  // The test itself has to be able to look inside.
  file_details.chmod(folder, Int(@mode % 0o4000) | 0o500)
  file_details.chown(folder, if @is_foreign { 7 } else { 0 }, if @is_shared { 50 } else { 0 })
}

test "a file in the place of the save's hidden folder is named, and kept" with scenarios {
  with_files(one_station, one_reading, () => {
    write_file(".partial-tree-of-out", "mine")
    outcome = run_command(command)
    expect outcome.exit_code == 3
    expect outcome.stderr.starts_with("homogenize: can't save --out out: .partial-tree-of-out: ")
    expect read_file(".partial-tree-of-out") == "mine"
  })
}

test "whatever stops the save is found before any input is read" (
  own: Access,
  parent: Access,
  may_replace: Bool,
  ignores_modes: Bool,
) with scenarios {
  places: List<Text> = [
    "top/out", "top/out/", "top/new", "top/new/.", "top/new/..", "top/new/out", "top/out/new",
    "top/out/breaks.csv/new",
  ]
  out = places[Sim.below(places.size)]
  arguments = (if may_replace { replacing } else { command }).replace("--out out", "--out {out}")
  with_files(one_station, one_reading, () => {
    for name in both_names { write_file("top/out/{name}", "earlier") }
    write_file("wrong.csv", "")
    own.apply("top/out")
    parent.apply("top")
    scenarios.main_host().edit_disk(disk => { disk.ignores_modes = ignores_modes })

    unread = run_command(arguments.replace("temperatures.csv", "wrong.csv"))
    expect io.list_names("top") == ["out"] and io.list_names("top/out") == both_names
    expect both_names.all(name => read_file("top/out/{name}") == "earlier")

    outcome = run_command(arguments)
    if unread.exit_code == 3 {
      expect outcome == unread and unread.stdout == "" and unread.stderr.lines().size == 1
    } else {
      expect unread.exit_code == 1 and outcome.exit_code == 0
    }
  })
}
