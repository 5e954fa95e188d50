import cli
import file_details
import file_trees
import io
import system
import unix { FileInfo }
import ./breaks { Break, MinSupport }
import ./copies
import ./destination { Destination, in_place }
import ./failure { mistake_in, unreadable }
import ./homogenize
import ./input { Mistake, Network }
import ./neighbors { Correlation, Criteria }
import ./records { Kilometers }

// Files are only read, apart from one save of a whole folder, and a trial that saves nothing.
claim never uses files except [
  io.read_text,
  io.exists,
  io.stat_no_follow,
  io.list_names,
  io.is_same_file,
  io.is_within,
  io.sync_parent,
  file_details.metadata,
  FileInfo.check_access,
  file_trees.save_tree_with,
  file_trees.TreeWriter.add_file,
]

// The limits list the working folder, but only a file that the command line names is ever read.
claim never uses io.read_text except [read]

// The folder that's saved is --out, once it's accepted, and it replaces nothing without --replace.
claim before file_trees.save_tree_with(path, tree, _) {
  (file_trees.save_tree_with never called
      or (file_trees.save_tree_with.calls.size == 1 and Destination.check_savable returned _))
    and any cli.read<Options>(_, _, _, _, _) returned given {
      identical(path, given.out.path())
        and tree.replace_target == given.replace
        and is_accepted(given)
    }
}

// Finds artificial jumps in monthly temperature records by comparing neighboring stations, and
// adjusts the past of the stations that are responsible.
data Options {
  stations: cli.File,  // a CSV file with the columns station, latitude and longitude
  temperatures: cli.File,  // a CSV file with the columns station, month and temperature
  changes: cli.File?,  // a CSV file of known equipment changes: station, month and description
  out: cli.File,  // a folder for adjusted.csv and breaks.csv, which is new unless you --replace it
  replace: Bool,  // replace earlier results in --out, if it holds nothing else
  min_support: MinSupport = 3,  // how many neighbors have to agree on a break
  neighbor_count: Int = 20,  // how many neighbors to seek for each month
  radius: Kilometers = 500.0,  // how far away a neighbor may be
  min_correlation: Correlation = 0.5,  // how closely a neighbor has to follow the station
  seasonal: Bool,  // also find breaks that differ by season, and size them by season
} where min_support <= neighbor_count, "--min-support is above --neighbors"

Options is cli.Cli {
  stations as "--stations FILE",
  temperatures as "--temperatures FILE",
  changes as "--changes FILE",
  out as "-o --out FOLDER",
  neighbor_count as "--neighbors N",
  radius as "--radius KM",
  min_correlation as "--min-correlation R"
}

fn Options.destination(self) -> Destination {
  var inputs: List<cli.File> = [@stations, @temperatures]
  if @changes is some(file) { inputs.push(file) }
  Destination { out: @out, may_replace: @replace, inputs }
}

spec fn is_given(target: Destination, options: Options) -> Bool {
  identical(target.out, options.out) and target.may_replace == options.replace
}

// What's at --out has been looked at, and may be replaced.
spec fn is_accepted(options: Options) -> Bool {
  any Destination.check_contents(checked) returned _ { is_given(checked, options) }
}

fn read(file: cli.File) -> Text {
  io.read_text(file.path()) catch e { fail unreadable(e) }
}

fn warn_of_copies(network: Network, groups: [Size]) {
  var members = List.filled(groups.size, List<Text>())
  for position, station in network.stations { members[groups[position]].push(station.id) }
  for ids in members {
    if ids.size > 1 {
      io.print_error("homogenize: copies that count as one neighbor: {ids.join(", ")}")
    }
  }
}

fn warn_of_unchecked(
  network: Network,
  groups: [Size],
  nearby: [List<Size>],
  min_support: MinSupport,
) {
  for position, station in network.stations {
    count = Set.of(nearby[position].map(neighbor => groups[neighbor])).size
    if count < min_support and not station.record.readings.is_empty() {
      found = count.with_noun("neighbor", "neighbors")
      io.print_error(
        "homogenize: {station.id} wasn't checked: it has {found} and needs {min_support}"
      )
    }
  }
}

fn summary(histories: [List<Break>], by_season: Bool) -> Text {
  found = histories.sum(history => history.size).with_noun("break", "breaks")
  adjusted = histories.count(history => not history.is_empty())
  total = "Found {found} at {adjusted} of {histories.size.with_noun("station", "stations")}."
  if not by_season { return total }
  seasonal = histories.sum(history => history.count(each => each.is_seasonal()))
  "{total}\nSized by season: {seasonal}."
}

fn print_summary(text: Str, has_replaced: Bool) {
  if not has_replaced { return Console.print(text) }

  // The earlier results are gone by now, so a lost summary mustn't fail the run.
  io.write_stdout("{text}\n") catch e {
    io.print_error("homogenize: {in_place}, but the summary was lost: {e.reason}")
  }
}

fn run(options: Options) {
  // No input is read until --out has been accepted.
  claim before read(_) { is_accepted(options) }

  // Nor until the save itself has been tried, since only it knows all that could stop it.
  claim before read(_) {
    file_trees.save_tree_with called
      and any Destination.check_savable(tried) returned _ { is_given(tried, options) }
  }

  // Neighbors are chosen, and breaks confirmed, by the options that were given.
  claim before neighbors.choose(_, _, criteria) {
    criteria.wanted == options.neighbor_count
      and criteria.by_season == options.seasonal
      and identical(criteria.radius, options.radius)
      and identical(criteria.min_correlation, options.min_correlation)
  }

  claim before neighbors.choose(stations, groups, _) {
    any copies.find_groups(compared, radius) returned found {
      identical(compared, stations) and identical(radius, options.radius) and found == groups
    }
  }

  claim before homogenize.find_breaks(stations, groups, candidates, min_support, by_season) {
    min_support == options.min_support
      and by_season == options.seasonal
      and any neighbors.choose(compared, grouped, _) returned chosen {
        identical(compared, stations) and grouped == groups and chosen == candidates
      }
  }

  // What's saved is the result of that search, for the stations that it was given.
  claim before Destination.save(target, text, saved_network, saved_histories, by_season) {
    is_given(target, options)
      and by_season == options.seasonal
      and (any Network.read_temperatures(_, searched) returned _ { searched == text })
      and any homogenize.find_breaks(stations, _, _, _, _) returned found {
        identical(stations, saved_network.stations) and identical(found, saved_histories)
      }
  }

  target = options.destination()
  target.check_contents()
  target.check_savable()

  var network = Network(read(options.stations)) catch Mistake(mistake) {
    fail mistake_in(options.stations, mistake)
  }

  temperatures = read(options.temperatures)
  network.read_temperatures(temperatures) catch e { fail mistake_in(options.temperatures, e) }
  if options.changes is some(file) {
    network.read_changes(read(file)) catch Mistake(mistake) { fail mistake_in(file, mistake) }
  }

  groups = copies.find_groups(network.stations, options.radius)
  warn_of_copies(network, groups)
  nearby = neighbors.choose(network.stations, groups, Criteria {
    radius: options.radius,
    min_correlation: options.min_correlation,
    wanted: options.neighbor_count,
    by_season: options.seasonal,
  })

  warn_of_unchecked(network, groups, nearby, options.min_support)
  histories =
    homogenize.find_breaks(network.stations, groups, nearby, options.min_support, options.seasonal)
  target.save(temperatures, network, histories, options.seasonal)
  print_summary(summary(histories, options.seasonal), options.replace)
}

fn main() -> u8 {
  options = cli.read<Options>("homogenize") catch e { return cli.report(e) }
  run(options) catch e {
    return io.report(e.exit_code, "homogenize: {system.unquoted_line(e.message)}")
  }

  0
}
