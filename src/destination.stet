// Guards the folder that --out names, and saves the results there. Whatever stands in the way,
// these functions fail with a Failure that says so.
import cli
import error
import file_details
import file_trees
import io
import system
import unix { FileInfo, Process }
import ./breaks { Break }
import ./failure { Failure, unreadable, unsaved }
import ./input { Mistake, Network }
import ./output

const adjusted_name = "adjusted.csv"
const log_name = "breaks.csv"

// Begins each message about a problem that came after the earlier results were replaced.
pub const in_place = "the new results are in place"

// Replacing the folder mustn't lose any of the run's `inputs`.
pub data Destination { out: cli.File, may_replace: Bool, inputs: List<cli.File> }

// Refuses --out unless it's missing, or holds only earlier results that may be replaced.
pub fn Destination.check_contents(self) {
  // What exists is accepted only with --replace, and if it lists nothing but results.
  claim if succeeds {
    io.exists(@out.path()) returned false
      or (@may_replace and any io.list_names(folder) returned listed {
        identical(folder, @out.path())
          and every name in listed { name == "adjusted.csv" or name == "breaks.csv" }
      })
  }

  {
    if not io.exists(@out.path()) { return }
    if not @may_replace {
      fail unsaved("{@out.text()} already exists: name a new folder")
    }

    @check_earlier_results()
  } catch io.Error(e) {
    fail unsaved(e.unquoted())
  }
}

fn Destination.check_earlier_results(self) {
  out = @out.path()
  kind = io.stat_no_follow(out)?.kind
  if kind == :link { fail @cant_replace("it's a symbolic link") }
  if kind != :folder { fail @cant_replace("it isn't a folder") }

  names = io.list_names(out)
  for name in names {
    if name != adjusted_name and name != log_name { fail @cant_replace("it holds {name}") }
    if io.stat_no_follow("{out}/{name}")?.kind != :file {
      fail @cant_replace("its {name} isn't a plain file")
    }
  }

  for file in @inputs {
    for name in names {
      if leads_to(file, "{out}/{name}") {
        fail @cant_replace("its {name} is an input, so copy that elsewhere first")
      }
    }
  }

  // A path such as link/. hides a link, and can't be saved to in any case.
  if out.name() is none {
    fail @cant_replace("end the path with the folder's own name")
  }
}

fn Destination.cant_replace(self, reason: Str) -> Failure {
  unsaved("can't replace {@out.text()}: {reason}")
}

// Whether removing `path` would lose the input. One that's a hard link elsewhere would survive.
fn leads_to(file: cli.File, path: Path) -> Bool {
  // Keep this order, since is_within fails on a pipe such as /dev/fd/63.
  (io.is_same_file(file.path(), path) and io.is_within(file.path(), path)) catch e {
    fail unreadable(e)
  }
}

type Abandoned {}

// Refuses --out if the save would fail, so that nobody waits for a search whose results are lost.
// It begins the save and abandons it, since only the save knows all that could stop it.
pub fn Destination.check_savable(self) {
  claim file_trees.TreeWriter.add_file never called
  claim if succeeds { file_trees.save_tree_with failed _ }

  // Only the swap itself would find these two.
  if @may_replace and @is_working_folder() {
    fail @cant_save("it's the working folder, so run from outside it")
  }

  if FileInfo.check_access(@out.path(), :write) is :failed(:denied) {
    fail @cant_save("you can't write in it")
  }

  file_trees.save_tree_with(@out.path(), @tree_options(), _ => fail Abandoned {}) catch e {
    error.Error(problem) = e else return
    fail @cant_save(@explain(problem))
  }

  panic("a save fails if its function does")
}

fn Destination.cant_save(self, reason: Str) -> Failure {
  unsaved("can't save --out {@out.text()}: {reason}")
}

// A working folder that this user can't enter isn't --out, which has been listed by now.
fn Destination.is_working_folder(self) -> Bool {
  io.is_same_file(@out.path(), ".") catch e {
    if e.reason != :denied { fail unsaved(e.unquoted()) }
    false
  }
}

// Words the error from the trial save as something that the user can put right.
fn Destination.explain(self, problem: error.Error) -> Text {
  if problem.code == "missing" { return "its parent folder doesn't exist" }
  if problem.code == "not_folder" { return "its parent isn't a folder" }
  if problem.code != "denied" { return problem.operator_message() }

  // The save works in a hidden folder beside --out, and is denied if something else has that name.
  // Permissions aren't the cause then, and its own message names the entry to remove.
  if problem.subject.contains(".partial-tree-of-") { return problem.operator_message() }

  // Otherwise it says only that access is denied, so this looks for the cause.
  existing = file_details.metadata(@out.path(), false) catch e { return e.unquoted() }
  if existing is some(folder) {
    if folder.user != Process.user() { return "it belongs to another user" }
    if folder.group != Process.group() and has_group_rights(folder.mode) {
      return "the new results wouldn't get its group, so give its parent folder that group and chmod g+s"
    }
  }

  "you can't write in its parent folder"
}

// A mode's last two octal digits are the rights of the group and of everyone else. If they're the
// same, a change of group affects nobody, and the save allows it.
fn has_group_rights(mode: Int) -> Bool { mode / 8 % 8 != mode % 8 }

expect has_group_rights(0o750) and has_group_rights(0o2775) and not has_group_rights(0o755)

fn Destination.tree_options(self) -> system.TreeOptions {
  system.TreeOptions { max_total_bytes: Size.largest(), mode: 0o666, replace_target: @may_replace }
}

// The folder appears, or takes the earlier one's place, whole or not at all. So the records always
// come with their own log.
pub fn Destination.save(
  self,
  temperatures: Str,
  network: Network,
  histories: [List<Break>],
  by_season: Bool,
) {
  // The log and the records are written from the same breaks.
  claim before output.break_log(logged_network, logged, has_seasons) {
    identical(logged_network, network) and identical(logged, histories) and has_seasons == by_season
  }

  claim before output.write_adjusted(text, adjusted_network, applied, _) {
    text == temperatures and identical(adjusted_network, network) and identical(applied, histories)
  }

  var earlier: io.Stat? = none
  file_trees.save_tree_with(@out.path(), @tree_options(), (edit folder) => {
    folder.add_file(log_name, add => add(output.break_log(network, histories, by_season)))
    folder.add_file(adjusted_name, add => {
      output.write_adjusted(temperatures, network, histories, add) catch Mistake(_) {
        panic("these rows have been read once already")
      }
    })

    // The search can take minutes, and anything that was put in the folder meanwhile would be lost.
    if @may_replace {
      @check_contents()
      earlier = @stat()
    }
  }) catch error.Error(e) {
    if not e.had_no_effect() and @was_replaced(earlier) { return @finish_swap(e) }
    fail unsaved("can't save {@out.text()}: {e.operator_message()}")
  }
}

fn Destination.stat(self) -> io.Stat? {
  io.stat_no_follow(@out.path()) catch e { fail unsaved(e.unquoted()) }
}

// Whether another folder has taken the place of the `earlier` one.
fn Destination.was_replaced(self, earlier: io.Stat?) -> Bool {
  earlier is some(then) and @stat() is some(now) and not now.is_same_file(then)
}

// A run that fails has to leave the earlier results. So if the disk reports an error once they've
// been replaced, this tries again to make that last.
fn Destination.finish_swap(self, problem: error.Error) {
  io.sync_parent(@out.path()) catch e {
    fail unsaved("{in_place}, but a power cut may undo that: {e.unquoted()}")
  }

  io.print_error("homogenize: {in_place}, despite this: {problem.operator_message()}")
}
