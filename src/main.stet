// mealwatch FOLDER [--plan NAME] [--once]
import cli
import io
import ./keeper { Keeper }
import ./watcher

// Keeps a shopping list inside a meal plan, and repairs saves from old copies.
data Options {
  folder: cli.File,             // the folder that has the plan, and recipes/
  plan: FileName = "plan.txt",  // the name of the plan's file
  once: Bool,                   // bring the plan up to date, and exit
}

Options is cli.Cli { folder as "FOLDER", plan as "--plan NAME" }

type FileName = Text where not it.has('/'), "has to be the name of a file in FOLDER"

data AlreadyWatched { folder: Text }

AlreadyWatched is Shown {
  fn text(self) -> LogLine { "another mealwatch is using {@folder}" }
}

fn run(options: Options) {
  top = io.Folder.open_to_edit(options.folder.path())

  // The system releases the lock however this process ends, so it's never left stale.
  _lock = top.lock(0s) catch io.Error { reason: :busy, .. } {
    fail AlreadyWatched { folder: top.name }
  }

  _ = top.read(options.plan)  // A mistyped name mustn't leave a history behind.
  var keeper = Keeper(top, options.plan)
  if options.once {
    keeper.settle()
  } else {
    watcher.watch(options.folder.path(), options.plan, edit keeper)
  }
}

// Signals are left to end the program at once, since it's safe to kill at any moment.
pub fn main() -> u8 {
  options = cli.read<Options>("mealwatch") catch e { return cli.report(e) }
  run(options) catch e { return io.report(1, "mealwatch: {e}") }
  0
}
