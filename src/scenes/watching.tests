// The watcher as it keeps running.
import tasks
import server/scenarios {
  CommandResult, main_host, read_file, remove_file, run_command, set_disk_fault, wait, write_file,
}
import /src/family { Event, Family }
import /src/kitchen
import ./home {
  before_first_run, burgers_and_soap, command, groceries_file, list, opened, plan, rewrites_within,
  start_watching,
}

fn save(text: Str) {
  write_file(plan, text)
  wait(100ms)
}

test "the watcher makes one revision for each save, and none for its own writes" with scenarios {
  before_first_run(burgers_and_soap, () => {
    watcher = start_watching()
    morning = opened()
    save(morning + "- [ ] milk\n")
    save(morning.replace("Mon: Burgers", "Mon: Burgers x2"))
    expect list() == "- [ ] 600 g beef (for Burgers)|- [ ] soap|- [ ] milk"

    wait(5s)  // The displaced files are cleared away at the next look.
    wait(1m)
    (text, changes) = (opened(), disk_changes())
    wait(5m)
    expect opened() == text and disk_changes() == changes
    expect watcher.stderr().lines().size == 3 and text.contains("Revision 3-")
  })
}

fn disk_changes() -> Int { main_host().edit_disk(disk => disk.changes_tried) }

test "the watcher follows a recipe that's added or changed" with scenarios {
  before_first_run(burgers_and_soap, () => {
    _ = start_watching()
    save(opened().replace("Burgers\n", "Toast\n"))
    expect list().starts_with("> Watcher: there's no recipe for Toast")
    for slices in [4, 6] {
      write_file("home/recipes/toast.md", "- {slices} slices of bread")
      wait(1s)
      expect list() == "- [ ] {slices} slices of bread (for Toast)|- [ ] soap"
    }
  })
}

test "the watcher follows a groceries.txt that's added, changed or removed" with scenarios {
  before_first_run(burgers_and_soap, () => {
    _ = start_watching()
    for name in ["mince", "steak"] {
      expect rewrites_within(900ms, () => write_file(groceries_file, "- {name} = beef")) == 1
      expect list() == "- [ ] 300 g {name} (for Burgers)|- [ ] soap"
      expect read_file(groceries_file) == "- {name} = beef"
    }

    expect rewrites_within(900ms, () => remove_file(groceries_file)) == 1
    expect list() == "- [ ] 300 g beef (for Burgers)|- [ ] soap"
  })
}

test "the watcher waits out a full disk, and says so once" with scenarios {
  before_first_run(burgers_and_soap, () => {
    watcher = start_watching()
    write_file(plan, opened() + "- [ ] milk\n")
    set_disk_fault(:full)
    wait(1m)
    expect watcher.stderr().count("waiting to try again") == 1
    set_disk_fault(:ok)
    wait(10s)
    expect list() == "- [ ] 300 g beef (for Burgers)|- [ ] soap|- [ ] milk"
  })
}

test "a second watcher refuses to start" with scenarios {
  before_first_run(burgers_and_soap, () => {
    _ = start_watching()
    expect run_command(each("home", command))
      == CommandResult { exit_code: 1, stderr: "mealwatch: another mealwatch is using home\n" }
  })
}

test "three people who save from one copy, in any order, all get their items in" with scenarios {
  before_first_run(burgers_and_soap, () => {
    _ = start_watching()
    morning = opened()
    items = ["milk", "eggs", "jam"]
    simulate(only: [], () => {
      _ = tasks.map_index(3, person => {
        // A save that's erased before any program could read it is beyond repair, so each person
        // saves as soon as the file is the watcher's, which may be in the middle of its work.
        while opened().lines().last()?.starts_with("Revision") == false { wait(1ms) }
        write_file(plan, "{morning}{items[person]}\n")
      })
    })

    wait(1m)
    expect list().split('|').list().sorted()
      == ["- [ ] 300 g beef (for Burgers)", "- [ ] soap", "eggs", "jam", "milk"]
  })
}

fn check_watcher_follows(events: [Event]) {
  before_first_run(family.first_plan, () => {
    // The family's model has the Kitchen's recipes, so these replace the usual ones.
    for (key, text) in kitchen.recipe_texts { write_file("home/recipes/{key}.txt", text) }
    var household = Family()
    for event in events { household.follow(event) }

    watcher = start_watching()
    for write in household.writes {
      expected = write.plan_after
      path = "home/{write.path}"
      is_up_to_date = if path == plan { write.text == expected } else { opened() == expected }
      rewrites = rewrites_within(900ms, () => {
        if write.text is some(text) { write_file(path, text) } else { remove_file(path) }
      })

      // The texts have their revisions' numbers, so there was no extra revision either.
      expect opened() == expected
      expect rewrites == if is_up_to_date { 0 } else { 1 }
    }

    // Neither the watcher's next look nor a new run finds anything to do.
    expect rewrites_within(1m, () => {}) == 0
    watcher.signal(:kill)
    expect rewrites_within(1s, () => { expect run_command(command) == CommandResult {} }) == 0
    expect opened() == household.kitchen.open()
  })
}

test "whatever the family does, the watcher writes once and comes to rest" (events: List<Event>)
    with scenarios {
  check_watcher_follows(events)
}
