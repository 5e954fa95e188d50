import cli
import error
import file_details
import file_trees
import io
import system
import unix { FileInfo, Process }
import ./breaks { Break, MinSupport }
import ./copies
import ./homogenize
import ./input { Mistake, Network }
import ./neighbors { Correlation, Criteria }
import ./output
import ./records { Kilometers }

// Files are only read, apart from one save of a whole folder, and a trial that saves nothing.
claim never uses files except [
  io.read_text,
  io.exists,
  io.stat_no_follow,
  io.list_names,
  io.is_same_file,
  io.is_within,
  io.sync_parent,
  file_details.metadata,
  FileInfo.check_access,
  file_trees.save_tree_with,
  file_trees.TreeWriter.add_file,
]

// The limits list the working folder, but only a file that the command line names is ever read.
claim never uses io.read_text except [read]

// That folder is --out, which has been accepted, and it replaces nothing without --replace.
claim before file_trees.save_tree_with(path, tree, _) {
  (file_trees.save_tree_with never called
      or (file_trees.save_tree_with.calls.size == 1 and try_saving returned _))
    and any cli.read<Options>(_, _, _, _, _) returned given {
      identical(path, given.out.path())
        and tree.replace_target == given.replace
        and refusal(given) returned none
    }
}

const adjusted_name = "adjusted.csv"
const log_name = "breaks.csv"
const in_place = "the new results are in place"

// Finds artificial jumps in monthly temperature records by comparing neighboring stations, and
// adjusts the past of the stations that are responsible.
data Options {
  stations: cli.File,  // a CSV file with the columns station, latitude and longitude
  temperatures: cli.File,  // a CSV file with the columns station, month and temperature
  changes: cli.File?,  // a CSV file of known equipment changes: station, month and description
  out: cli.File,  // a folder for adjusted.csv and breaks.csv, which is new unless you --replace it
  replace: Bool,  // replace earlier results in --out, if it holds nothing else
  min_support: MinSupport = 3,  // how many neighbors have to agree on a break
  neighbor_count: Int = 20,  // how many neighbors to seek for each month
  radius: Kilometers = 500.0,  // how far away a neighbor may be
  min_correlation: Correlation = 0.5,  // how closely a neighbor has to follow the station
  seasonal: Bool,  // also find breaks that differ by season, and size them by season
} where min_support <= neighbor_count, "--min-support is above --neighbors"

Options is cli.Cli {
  stations as "--stations FILE",
  temperatures as "--temperatures FILE",
  changes as "--changes FILE",
  out as "-o --out FOLDER",
  neighbor_count as "--neighbors N",
  radius as "--radius KM",
  min_correlation as "--min-correlation R"
}

type Failure { exit_code: u8, message: Text }

fn unreadable(problem: io.Error) -> Failure {
  Failure { exit_code: 2, message: problem.unquoted() }
}

fn read(file: cli.File) -> Text {
  io.read_text(file.path()) catch e { fail unreadable(e) }
}

fn mistake_in(file: cli.File, mistake: Mistake) -> Failure {
  Failure { exit_code: 1, message: "{file.text()}, line {mistake.line}: {mistake.message}" }
}

fn Options.inputs(self) -> List<cli.File> {
  var files: List<cli.File> = [@stations, @temperatures]
  if @changes is some(file) { files.push(file) }
  files
}

// Whether removing `path` would lose the input. One that's a hard link elsewhere would survive.
fn leads_to(file: cli.File, path: Path) -> Bool {
  // Keep this order, since is_within fails on a pipe such as /dev/fd/63.
  (io.is_same_file(file.path(), path) and io.is_within(file.path(), path)) catch e {
    fail unreadable(e)
  }
}

// Says why the save mustn't take the place of what's at --out, or returns none if it may.
fn refusal(options: Options) -> Text? {
  // What exists is accepted only with --replace, and if it lists nothing but results.
  claim if succeeds and result is none {
    io.exists(options.out.path()) returned false
      or (options.replace and any io.list_names(folder) returned listed {
        identical(folder, options.out.path())
          and every name in listed { name == "adjusted.csv" or name == "breaks.csv" }
      })
  }

  out = options.out.path()
  if not io.exists(out) { return none }
  if not options.replace {
    return "{options.out.text()} already exists: name a new folder"
  }

  prefix = "can't replace {options.out.text()}"
  kind = io.stat_no_follow(out)?.kind
  if kind == :link { return "{prefix}: it's a symbolic link" }
  if kind != :folder { return "{prefix}: it isn't a folder" }

  names = io.list_names(out)
  for name in names {
    if name != adjusted_name and name != log_name { return "{prefix}: it holds {name}" }
    if io.stat_no_follow("{out}/{name}")?.kind != :file {
      return "{prefix}: its {name} isn't a plain file"
    }
  }

  for file in options.inputs() {
    for name in names {
      if leads_to(file, "{out}/{name}") {
        return "{prefix}: its {name} is an input, so copy that elsewhere first"
      }
    }
  }

  // A path such as link/. hides a link, and can't be saved to in any case.
  if out.name() is none { return "{prefix}: end the path with the folder's own name" }
  none
}

fn unsavable(problem: io.Error) -> Failure { Failure { exit_code: 3, message: problem.unquoted() } }

fn check_out(options: Options) {
  reason = refusal(options) catch io.Error(e) { fail unsavable(e) }
  if reason is some(message) { fail Failure { exit_code: 3, message } }
}

fn Options.tree(self) -> system.TreeOptions {
  system.TreeOptions { max_total_bytes: Size.largest(), mode: 0o666, replace_target: @replace }
}

// The save says only that access is denied, so this looks for the cause.
fn why_denied(out: Path) -> Text {
  if file_details.metadata(out, false) is some(folder) {
    if folder.user != Process.user() { return "it belongs to another user" }
    if folder.group != Process.group() and folder.mode / 8 % 8 != folder.mode % 8 {
      return "the new results wouldn't get its group, so give its parent folder that group and chmod g+s"
    }
  }

  "you can't write in its parent folder"
}

fn why_unsavable(out: Path, problem: error.Error) -> Text {
  if problem.code == "missing" { return "its parent folder doesn't exist" }
  if problem.code == "not_folder" { return "its parent isn't a folder" }
  if problem.code != "denied" or problem.subject.contains(".partial-tree-of-") {
    return problem.operator_message()
  }

  why_denied(out) catch e { e.unquoted() }
}

fn cant_save(out: cli.File, reason: Str) -> Failure {
  Failure { exit_code: 3, message: "can't save --out {out.text()}: {reason}" }
}

// A working folder that this user can't enter isn't --out, which has been listed by now.
fn is_working_folder(out: cli.File) -> Bool {
  io.is_same_file(out.path(), ".") catch e {
    if e.reason != :denied { fail unsavable(e) }
    false
  }
}

type Abandoned {}

// Begins the save and abandons it, to find whatever would stop it after the search.
fn try_saving(options: Options) {
  claim file_trees.TreeWriter.add_file never called
  claim if succeeds { file_trees.save_tree_with failed _ }

  out = options.out

  // Only the swap itself would find these two.
  if options.replace and is_working_folder(out) {
    fail cant_save(out, "it's the working folder, so run from outside it")
  }

  if FileInfo.check_access(out.path(), :write) is :failed(:denied) {
    fail cant_save(out, "you can't write in it")
  }

  file_trees.save_tree_with(out.path(), options.tree(), _ => fail Abandoned {}) catch e {
    error.Error(problem) = e else return
    fail cant_save(out, why_unsavable(out.path(), problem))
  }

  panic("a save fails if its function does")
}

fn look_at(out: cli.File) -> io.Stat? {
  io.stat_no_follow(out.path()) catch e { fail unsavable(e) }
}

// Whether another folder has taken the place of the `earlier` one.
fn was_replaced(out: cli.File, earlier: io.Stat?) -> Bool {
  earlier is some(then) and look_at(out) is some(now) and not now.is_same_file(then)
}

// A run that fails has to leave the earlier results. So if the disk reports an error once they've
// been replaced, this tries again to make that last.
fn finish_swap(out: cli.File, problem: error.Error) {
  io.sync_parent(out.path()) catch e {
    fail Failure {
      exit_code: 3,
      message: "{in_place}, but a power cut may undo that: {e.unquoted()}",
    }
  }

  io.print_error("homogenize: {in_place}, despite this: {problem.operator_message()}")
}

// The folder appears, or takes the earlier one's place, whole or not at all. So the records always
// come with their own log.
fn save(options: Options, temperatures: Str, network: Network, histories: [List<Break>]) {
  // The log and the records are written from the same breaks.
  claim before output.break_log(logged_network, logged, has_seasons) {
    identical(logged_network, network)
      and identical(logged, histories)
      and has_seasons == options.seasonal
  }

  claim before output.write_adjusted(text, adjusted_network, applied, _) {
    text == temperatures and identical(adjusted_network, network) and identical(applied, histories)
  }

  out = options.out
  var earlier: io.Stat? = none
  file_trees.save_tree_with(out.path(), options.tree(), (edit folder) => {
    folder.add_file(log_name, add => add(output.break_log(network, histories, options.seasonal)))
    folder.add_file(adjusted_name, add => {
      output.write_adjusted(temperatures, network, histories, add) catch Mistake(_) {
        panic("these rows have been read once already")
      }
    })

    // The search can take minutes, and anything that was put in the folder meanwhile would be lost.
    if options.replace {
      check_out(options)
      earlier = look_at(out)
    }
  }) catch error.Error(e) {
    if not e.had_no_effect() and was_replaced(out, earlier) { return finish_swap(out, e) }
    fail Failure { exit_code: 3, message: "can't save {out.text()}: {e.operator_message()}" }
  }
}

fn warn_of_copies(network: Network, groups: [Size]) {
  var members = List.filled(groups.size, List<Text>())
  for position, station in network.stations { members[groups[position]].push(station.id) }
  for ids in members {
    if ids.size > 1 {
      io.print_error("homogenize: copies that count as one neighbor: {ids.join(", ")}")
    }
  }
}

fn warn_of_unchecked(
  network: Network,
  groups: [Size],
  nearby: [List<Size>],
  min_support: MinSupport,
) {
  for position, station in network.stations {
    count = Set.of(nearby[position].map(neighbor => groups[neighbor])).size
    if count < min_support and not station.record.readings.is_empty() {
      found = count.with_noun("neighbor", "neighbors")
      io.print_error(
        "homogenize: {station.id} wasn't checked: it has {found} and needs {min_support}"
      )
    }
  }
}

fn summary(histories: [List<Break>], by_season: Bool) -> Text {
  found = histories.sum(history => history.size).with_noun("break", "breaks")
  adjusted = histories.count(history => not history.is_empty())
  total = "Found {found} at {adjusted} of {histories.size.with_noun("station", "stations")}."
  if not by_season { return total }
  seasonal = histories.sum(history => history.count(each => each.is_seasonal()))
  "{total}\nSized by season: {seasonal}."
}

fn run(options: Options) {
  // No input is read until --out has been accepted.
  claim before read(_) { refusal(options) returned none }

  // Nor until the save itself has been tried, since only it knows all that could stop it.
  claim before read(_) {
    file_trees.save_tree_with called and try_saving(options) returned _
  }

  // Neighbors are chosen, and breaks confirmed, by the options that were given.
  claim before neighbors.choose(_, _, criteria) {
    criteria.wanted == options.neighbor_count
      and criteria.by_season == options.seasonal
      and identical(criteria.radius, options.radius)
      and identical(criteria.min_correlation, options.min_correlation)
  }

  claim before neighbors.choose(stations, groups, _) {
    any copies.find_groups(compared, radius) returned found {
      identical(compared, stations) and identical(radius, options.radius) and found == groups
    }
  }

  claim before homogenize.find_breaks(stations, groups, candidates, min_support, by_season) {
    min_support == options.min_support
      and by_season == options.seasonal
      and any neighbors.choose(compared, grouped, _) returned chosen {
        identical(compared, stations) and grouped == groups and chosen == candidates
      }
  }

  // What's saved is the result of that search, for the stations that it was given.
  claim before save(given, text, saved_network, saved_histories) {
    identical(given, options)
      and (any Network.read_temperatures(_, searched) returned _ { searched == text })
      and any homogenize.find_breaks(stations, _, _, _, _) returned found {
        identical(stations, saved_network.stations) and identical(found, saved_histories)
      }
  }

  check_out(options)
  try_saving(options)
  var network = Network(read(options.stations)) catch Mistake(mistake) {
    fail mistake_in(options.stations, mistake)
  }

  temperatures = read(options.temperatures)
  network.read_temperatures(temperatures) catch e { fail mistake_in(options.temperatures, e) }
  if options.changes is some(file) {
    network.read_changes(read(file)) catch Mistake(mistake) { fail mistake_in(file, mistake) }
  }

  groups = copies.find_groups(network.stations, options.radius)
  warn_of_copies(network, groups)
  nearby = neighbors.choose(network.stations, groups, Criteria {
    radius: options.radius,
    min_correlation: options.min_correlation,
    wanted: options.neighbor_count,
    by_season: options.seasonal,
  })

  warn_of_unchecked(network, groups, nearby, options.min_support)
  histories =
    homogenize.find_breaks(network.stations, groups, nearby, options.min_support, options.seasonal)
  save(options, temperatures, network, histories)
  report = summary(histories, options.seasonal)
  if options.replace {
    // The earlier results are gone by now, so a lost summary mustn't fail the run.
    io.write_stdout("{report}\n") catch e {
      io.print_error("homogenize: {in_place}, but the summary was lost: {e.reason}")
    }
  } else {
    Console.print(report)
  }
}

fn main() -> u8 {
  options = cli.read<Options>("homogenize") catch e { return cli.report(e) }
  run(options) catch e {
    return io.report(e.exit_code, "homogenize: {system.unquoted_line(e.message)}")
  }

  0
}
