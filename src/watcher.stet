// Settles the plan whenever inotify reports a change to it, to a recipe or to groceries.txt.
import file_watch { TreeWatch }
import system
import tasks
import unix { Change }
import ./cookbook
import ./groceries
import ./keeper { Keeper }
import ./plan_file { CannotSwap }

// An editor saves a file in several steps. A recipe is left to settle, but the plan is read at
// once, because the next save would erase this one.
const recipe_settling_time = 200ms

// After a failure, the waits between tries double from the first of these to the second. A failure
// is only logged once they have reached the third, since a save in progress causes brief ones.
const first_retry = 5ms
const last_retry = 5s
const retry_worth_logging = 1s

// Some changes are never reported, such as those made from another machine.
const idle_interval = 1m

pub data FolderGone {}

pub FolderGone is Shown {
  fn text(self) -> LogLine { "the folder was moved or removed" }
}

// Returns when the task is canceled.
pub fn watch(folder: Path, plan_name: Str, edit keeper: Keeper) {
  var tree = file_watch.watch_tree_filtered(folder, [], (path, _) => is_unrelated(path, plan_name))
  var retry = first_retry, logged = ""
  while not tasks.is_canceled() {
    var pause = idle_interval
    if try_to_settle(edit keeper) is some(problem) {
      if retry >= retry_worth_logging and problem != logged {
        Log.line("waiting to try again: {system.unquoted_line(problem)}")
        logged = problem
      }

      pause = retry
      retry = min(retry * 2, last_retry)
    } else {
      (retry, logged) = (first_retry, "")
    }

    if wait_for_change(edit tree, plan_name, pause) { retry = first_retry }
  }
}

// Returns what went wrong, if it's something that may pass, such as a full disk.
fn try_to_settle(edit keeper: Keeper) -> Text? {
  keeper.settle() catch e {
    match e {
      CannotSwap(fatal) => fail fatal
      else => return "{e}"
    }
  }

  none
}

fn is_unrelated(path: [u8], plan_name: Str) -> Bool {
  path != plan_name.bytes
    and path != groceries.file_name.bytes
    and path.cut('/').0 != cookbook.folder_name.bytes
}

// Returns false if nothing changed in time.
fn wait_for_change(edit tree: TreeWatch, plan_name: Str, timeout: Duration) -> Bool {
  var changes = next_changes(edit tree, plan_name, timeout) else return false
  while changes.all(change => change.name != plan_name.bytes) {
    changes = next_changes(edit tree, plan_name, recipe_settling_time) else break
  }

  true
}

fn next_changes(edit tree: TreeWatch, plan_name: Str, timeout: Duration) -> List<Change>? {
  changes = try tasks.limit_waits(
    timeout,
    () => tree.next_skipping((path, _) => is_unrelated(path, plan_name)),
  )
  if changes.any(change => change.kind is :watch_ended) { fail FolderGone {} }
  changes
}
