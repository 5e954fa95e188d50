// --replace: what it replaces, what it refuses, and what a failure leaves.
import file_details
import io
import sim
import server/scenarios {
  CommandResult, check_all_or_nothing, check_concurrent, read_file, run_command, write_file,
}
import ../helpers/earlier { both_names, has_earlier_results, with_earlier_results, write_earlier }
import ../helpers/networks { one_jump }
import ../helpers/runs {
  command, expect_log, log_header, one_reading, one_station, printed, replacing, saved,
  temperatures_csv, with_network,
}
import ../helpers/samples { brook, month_of }
import ../helpers/synthetic { jump, with_jumps }
import ../main { with_files }

// The search would warn of station A, so this also shows that it didn't begin.
fn refused(reason: Str) -> CommandResult {
  CommandResult { exit_code: 3, stderr: "homogenize: can't replace {reason}\n" }
}

const found_at_brook = "Found 1 break at 1 of 5 stations.\n"

// Whether a run has written adjusted.csv, even if that isn't in its place yet.
fn has_written_records() -> Bool {
  scenarios.main_host().edit_disk(disk => {
    disk.files.any((path, bytes) => path.ends_with("/adjusted.csv") and bytes == one_reading.bytes)
  })
}

test "--replace gives just what a new folder would get" with scenarios {
  earlier = each(both_names[..], both_names[..1], both_names[1..], both_names[..0])
  options = each("", "--seasonal", "--min-support 5")
  with_network(one_jump(), () => {
    io.make_folders("out")
    write_earlier(earlier)
    expected = run_command("{command}-new {options}")
    beside = io.list_names(".")
    expect expected.exit_code == 0 and run_command("{replacing} {options}") == expected
    for name in both_names { expect saved(name) == read_file("out-new/{name}") }
    expect io.list_names("out") == both_names
    expect io.list_names(".") == beside  // No backup is kept.
  })
}

test "monthly reruns replace the results, unless they're refused or fail" with scenarios {
  stations = samples.monthly_rerun()
  sound = with_jumps(stations, [jump(brook, month_of("1905-01"), -1.5)])
  with_network(stations, () => {
    write_file("sound.csv", temperatures_csv(sound))
    write_file("typo.csv", "station,month,temperature\nAshby,1900-01,3.1\nAshby,1900-13,4.0\n")
    expect run_command(replacing) == CommandResult { stdout: found_at_brook }
    expect_log(stations, [("Brook", "1905-01", "all", 1.5)])

    first = both_names.map(saved)
    unasked = run_command(command.replace("temperatures.csv", "sound.csv"))
    expect unasked.exit_code == 3 and unasked.stdout == "" and unasked.stderr.contains("exists")
    expect both_names.map(saved) == first

    expect run_command("{replacing} --seasonal") == printed("1 break at 1 of 5", 0)
    expect saved("breaks.csv").starts_with("station,month,season,")
    expect_log(stations, [("Brook", "1905-01", "all", 1.5)])

    second = both_names.map(saved)
    mistyped = run_command(replacing.replace("temperatures.csv", "typo.csv"))
    expect mistyped.exit_code == 1 and mistyped.stdout == "" and mistyped.stderr.contains("1900-13")
    expect both_names.map(saved) == second

    expect run_command(replacing.replace("temperatures.csv", "sound.csv"))
      == CommandResult { stdout: "Found 0 breaks at 0 of 5 stations.\n" }
    expect both_names.map(saved) == [temperatures_csv(sound), log_header]
  })
}

test "a log without its records is replaced by both" with scenarios {
  with_network(samples.monthly_rerun(), () => {
    write_file("out/breaks.csv", log_header)
    expect run_command(replacing) == CommandResult { stdout: found_at_brook }
    expect_log(samples.monthly_rerun(), [("Brook", "1905-01", "all", 1.5)])
  })
}

test "a folder with any other entry is refused, and the first is named" with scenarios {
  (other, first) = each(
    ("notes.txt", "notes.txt"),
    (".hidden", ".hidden"),
    ("Breaks.csv", "Breaks.csv"),
    ("adjusted.csv.bak", "adjusted.csv.bak"),
    ("old/breaks.csv", "old"),
    ("zebra.txt", "plot.txt"),
  )
  with_earlier_results(() => {
    write_earlier([other, "plot.txt"])
    expect run_command(replacing) == refused("out: it holds {first}")
    expect has_earlier_results() and saved(other) == "earlier {other}"
  })
}

test "notes beside the results, or in the folder's place, are kept" with scenarios {
  (names, reason) = each(
    (
      ["out/adjusted.csv", "out/breaks.csv", "out/notes.txt", "out/plot.txt"][..],
      "it holds notes.txt",
    ),
    (["out"][..], "it isn't a folder"),
  )
  with_network(samples.monthly_rerun(), () => {
    for name in names { write_file(name, "Ask about Brook.\n") }
    expect run_command(replacing) == refused("out: {reason}")
    for name in names { expect read_file(name) == "Ask about Brook.\n" }
  })
}

test "a link or a folder with a result's name is another entry" with scenarios {
  name = each(both_names)
  is_link = each(true, false)
  with_files(one_station, one_reading, () => {
    write_earlier(["plot.txt"])
    if is_link {
      file_details.make_symlink("../stations.csv", "out/{name}")
    } else {
      io.make_folders("out/{name}")
    }

    expect run_command(replacing) == refused("out: its {name} isn't a plain file")
    expect io.list_names("out") == [name, "plot.txt"]
  })
}

test "a file or a symbolic link isn't replaced, however it's spelled" with scenarios {
  (out, reason) = each(
    ("temperatures.csv", "it isn't a folder"),
    ("link", "it's a symbolic link"),
    ("link/", "it's a symbolic link"),
    ("dangling", "it's a symbolic link"),
    ("link/.", "end the path with the folder's own name"),
    (".", "it holds dangling"),
  )
  with_earlier_results(() => {
    file_details.make_symlink("out", "link")
    file_details.make_symlink("nowhere", "dangling")
    expect run_command(replacing.replace("--out out", "--out {out}")) == refused("{out}: {reason}")
    expect has_earlier_results() and read_file("temperatures.csv") == one_reading
  })
}

test "adjusted records can't be adjusted again in their own folder" with scenarios {
  with_files(one_station, "", () => {
    write_file("out/adjusted.csv", one_reading)
    expect run_command(replacing.replace("temperatures.csv", "out/adjusted.csv"))
      == refused("out: its adjusted.csv is an input, so copy that elsewhere first")
    expect saved("adjusted.csv") == one_reading
  })
}

test "an input among the earlier results isn't replaced, however it's named" with scenarios {
  option = each("--stations", "--temperatures", "--changes")
  (path, name) = each(
    ("out/adjusted.csv", "adjusted.csv"),
    ("out/../out/breaks.csv", "breaks.csv"),
    ("file-link", "adjusted.csv"),
    ("folder-link/breaks.csv", "breaks.csv"),
  )
  with_earlier_results(() => {
    write_file("changes.csv", "station,month\n")
    file_details.make_symlink("out/adjusted.csv", "file-link")
    file_details.make_symlink("out", "folder-link")
    arguments = "{replacing} --changes changes.csv".replace("{option[2..]}.csv", path)
    expect run_command(arguments)
      == refused("out: its {name} is an input, so copy that elsewhere first")
    expect has_earlier_results()
  })
}

test "an input that's a hard link to an earlier result is read, and survives" with scenarios {
  with_files(one_station, "{one_reading}\n", () => {
    io.make_folders("out")
    file_details.make_hard_link("temperatures.csv", "out/adjusted.csv")
    expect run_command(replacing).exit_code == 0
    expect saved("adjusted.csv") == one_reading
    expect read_file("temperatures.csv") == "{one_reading}\n"
  })
}

test "a wrong input or option leaves the earlier results" with scenarios {
  (options, exit_code) = each(
    ("--changes stations.csv", 1),
    ("--changes missing.csv", 2),
    ("--changes out/missing.csv", 2),
    ("--changes stations.csv/below", 2),
    ("--min-support 1", 2),
  )
  with_earlier_results(() => {
    outcome = run_command("{replacing} {options}")
    expect outcome.exit_code == exit_code and outcome == run_command("{command}-new {options}")
    expect has_earlier_results()
  })
}

test "whatever fails, the folder has the earlier results or the new ones" with scenarios {
  set_time_limit(120s)
  with_earlier_results(() => check_all_or_nothing(replacing))
}

test "two reruns can't mix their files in one folder" with scenarios {
  with_earlier_results(() => {
    write_file("other.csv", "{one_reading}A,1950-02,2\n")
    check_concurrent(replacing, replacing.replace("temperatures.csv", "other.csv"), busy: [
      "can't save",
    ])
  })
}

test "a file that's put in the folder before the new results are written is kept" with scenarios {
  had_results = each(true, false)
  operation = each(1..=120)
  with_files(one_station, one_reading, () => {
    if had_results { write_earlier(both_names) }
    (outcome, was_early) = sim.pause_at_file_operation(
      operation,
      1m,
      () => run_command(replacing),
      _ => {
        is_early = not has_written_records()
        if is_early { write_file("out/notes.txt", "mine") }
        is_early
      },
    )

    if operation == 1 { expect was_early == true }
    if operation == 120 { expect was_early != true }  // So no operation was left out.
    if was_early == true {
      expect outcome.exit_code == 3 and outcome.stdout == ""
      expect outcome.stderr.ends_with("homogenize: can't replace out: it holds notes.txt\n")
      expect saved("notes.txt") == "mine" and has_earlier_results() == had_results
    }
  })
}

test "a run that a disk error fails leaves the earlier results" with scenarios {
  can_swap = each(true, false)
  change = each(0..=30)
  with_earlier_results(() => {
    scenarios.main_host().edit_disk(disk => {
      disk.supports_swaps = can_swap
      disk.failing_changes = [change]
    })

    outcome = run_command(replacing)
    if outcome.exit_code == 0 {
      expect both_names.map(saved) == [one_reading, log_header]
    } else {
      expect outcome.exit_code == 3 and outcome.stdout == "" and has_earlier_results()
    }

    // So no change was left out.
    if change == 30 {
      expect scenarios.main_host().edit_disk(disk => disk.failing_changes.size) == 1
    }
  })
}

test "if the disk stops working after the swap, the message says which results are there"
    with scenarios {
  syncs = each(0..=8)
  with_earlier_results(() => {
    scenarios.main_host().edit_disk(disk => { disk.syncs_before_failure = syncs })
    outcome = run_command(replacing)
    is_new = outcome.exit_code == 0 or outcome.stderr.contains("the new results are in place")
    expect if is_new {
      both_names.map(saved) == [one_reading, log_header]
    } else {
      has_earlier_results()
    }

    if syncs == 8 { expect outcome.exit_code == 0 }  // So no sync was left out.
  })
}
