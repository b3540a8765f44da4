import ./kitchen { Kitchen }
import ./repair { monday, top }

test "a save with no revision line adds, and neither removes nor checks" {
  var kitchen = monday()
  kitchen.save("## Shopping\n- [x] 300 g beef (for Pie)\n- [x] soap\n- [ ] milk\n")
  expect kitchen.shown()
    == "Mon: Pie{top}|> Watcher: {unknown_origin}"
      + "|- [ ] 300 g beef (for Pie)|- [ ] soap|- [ ] milk"
}

test "last week's copy doesn't check off this week's pie by losing its revision line" {
  var kitchen = Kitchen("Mon: Pie\nTue: Pie")
  kitchen.change("[ ] 600", "[x] 600")
  last_week = kitchen.shown().replace("|", "\n")
  kitchen.change("Mon: Pie\nTue: Pie", "Mon:")
  kitchen.change("Mon:", "Mon: Pie")
  kitchen.save(last_week)
  expect kitchen.shown().ends_with("|- [x] 300 g beef (for Pie)|- [ ] 300 g beef (for Pie)")
}

test "a save that's cut short at any line erases nothing" {
  var kitchen = monday()
  before = kitchen.latest().plan
  kitchen.save(kitchen.open().lines()[..each(0..=6)].join("\n"))
  expect Plan { ..kitchen.latest().plan, notices: Map() }
    == Plan { ..before, next_id: before.next_id + 1 }
}

test "a plan whose history was lost keeps its checks, and its rows are still computed" {
  var kitchen = Kitchen("Mon: Chili\nTue: Toast\n\n## Shopping\n- [x] soap")
  kitchen.change("[ ] 500", "[x] 500")
  var restarted = Kitchen(kitchen.open())
  expect restarted.shown() == kitchen.shown()
  restarted.change("Mon: Chili\nTue: Toast", "Mon:")
  expect restarted.shown() == "Mon:{top}|- [x] soap"
}

test "a plan whose history was lost says so, since its rows may now be doubled" {
  var kitchen = monday()
  kitchen.change("[ ] 300", "[x] 300")
  kitchen.change("Pie\n", "Pie x3\n")
  expect Kitchen(kitchen.open()).shown().contains("|> Watcher: this plan's history is gone")
}
