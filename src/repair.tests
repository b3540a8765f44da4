import ./kitchen { Kitchen }

pub fn monday() -> Kitchen { Kitchen("Mon: Pie\n\n## Shopping\n- [ ] soap") }

pub const top = "||## Shopping"

test "the morning's copy keeps what was added, checked and planned since" {
  var kitchen = monday()
  morning = kitchen.open()
  kitchen.change("- [ ] soap", "- [x] soap\n- [ ] milk")
  kitchen.change("Pie\n", "Pie\nTue: Soup\n")
  kitchen.save(morning.replace("[ ] 300", "[x] 300").replace("soap", "soap\nbatteries"))
  expect kitchen.shown()
    == "Mon: Pie|Tue: Soup{top}|- [x] 300 g beef (for Pie)"
      + "|- [ ] 3 leeks (for Soup)|- [ ] 4 onions (for Soup)|- [x] soap|batteries|- [ ] milk"
}

test "a check covers only the amount that the person saw, whichever save comes first" {
  var kitchen = monday()
  saves = [
    kitchen.open().replace("[ ] 300", "[x] 300"),
    kitchen.open().replace("Pie\n", "Pie x3\n"),
  ]
  first = each(0, 1)
  kitchen.save(saves[first])
  kitchen.save(saves[1 - first])
  expect kitchen.shown()
    == "Mon: Pie x3{top}|- [x] 300 g beef (for Pie)|- [ ] 600 g beef (for Pie)|- [ ] soap"
}

test "last week's copy doesn't check off this week's pie" {
  var kitchen = monday()
  last_week = kitchen.open()
  kitchen.change("Mon: Pie", "Mon:")
  kitchen.change("Mon:", "Mon: Pie")
  kitchen.save(last_week.replace("[ ] 300", "[x] 300"))
  expect kitchen.shown() == monday().shown()
}

test "changing a meal leaves the other meals' amounts and a handwritten amount alone" {
  var kitchen = Kitchen("Mon: Pie\nTue: Chili\n\n## Shopping\n- [ ] 500 g beef")
  kitchen.change("[ ] 800", "[x] 800")
  kitchen.change("Tue: Chili", "Tue: Soup")
  kitchen.change("Mon: Pie", "Sat: Pie")
  expect kitchen.shown()
    == "Sat: Pie|Tue: Soup{top}|> Watcher: Pie moved to Sat, so its items stay checked."
      + " Uncheck them if it's a new meal.|- [x] 300 g beef (for Pie)"
      + "|- [ ] 3 leeks (for Soup)|- [ ] 4 onions (for Soup)|- [ ] 500 g beef"
}

test "an old copy that deletes a meal and its row leaves a later meal's amount on the list" {
  var kitchen = monday()
  morning = kitchen.open()
  kitchen.change("Pie\n", "Pie\nThu: Pie\n")
  kitchen.save(morning.replace("Mon: Pie\n", "").replace("- [ ] 300 g beef (for Pie)\n", ""))
  expect kitchen.shown() == "Thu: Pie{top}|- [ ] 300 g beef (for Pie)|- [ ] soap"
}

test "deleting a meal that has been eaten doesn't check off the next one like it" {
  var kitchen = monday()
  kitchen.change("[ ] 300", "[x] 300")
  kitchen.change("Pie\n", "Pie\nThu: Pie\n")
  thursday = each("Thu: Pie", "Thu: Pie (Sam cooks)")
  kitchen.change("Mon: Pie\nThu: Pie", thursday)
  expect kitchen.shown() == "{thursday}{top}|- [ ] 300 g beef (for Pie)|- [ ] soap"
}

test "a deleted row stays off the list until its message is deleted" {
  var kitchen = monday()
  message = "> Watcher: left off the list: beef. Delete this line to undo that."
  kitchen.change("- [ ] 300 g beef (for Pie)\n", "")
  expect kitchen.shown() == "Mon: Pie{top}|{message}|- [ ] soap"
  kitchen.change("{message}\n", "")
  expect kitchen.shown() == monday().shown()
}

test "a reworded row becomes a handwritten item" {
  var kitchen = monday()
  kitchen.change("300 g beef", "400 g lean beef")
  kitchen.change("Mon: Pie", "Mon:")
  expect kitchen.shown() == "Mon:{top}|- [ ] 400 g lean beef (for Pie)|- [ ] soap"
}

test "deleting the whole section starts afresh, apart from what the copy hadn't seen" {
  var kitchen = monday()
  kitchen.change("[ ] 300", "[x] 300")
  copy_text = kitchen.open()
  kitchen.change("soap", "soap\nmilk")
  kitchen.save(copy_text.replace("## Shopping\n- [x] 300 g beef (for Pie)\n- [ ] soap\n\n", ""))
  expect kitchen.shown() == "Mon: Pie{top}|- [ ] 300 g beef (for Pie)|milk"
}

test "two plans for one day are both kept, with a notice until someone has seen it" {
  var kitchen = monday()
  morning = kitchen.open()
  kitchen.change("Mon: Pie", "Mon: Soup")
  for _ in 0..2 { kitchen.merge(morning.replace("Mon: Pie", "Mon: Chili")) }
  expect kitchen.shown().starts_with("Mon: Soup|Mon: Chili{top}|> Watcher: Mon was planned twice")
  kitchen.change("Mon: Soup", "Tue: Soup")
  expect not kitchen.shown().contains("Watcher")
}

const two_weeks = "This week\nMon: Soup\n\nNext week\nTue: Soup\n\n## Shopping\n- [ ] soap"

test "two people who plan the same dinner for different weeks both get it" {
  var kitchen = Kitchen(two_weeks)
  morning = kitchen.open()
  for meal in ["Mon: Soup", "Tue: Soup"] { kitchen.save(morning.replace(meal, "{meal}\nFri: Pie")) }
  expect kitchen.shown().starts_with(
    "This week|Mon: Soup|Fri: Pie||Next week|Tue: Soup|Fri: Pie{top}"
      + "|> Watcher: Fri was planned twice from different copies, so both are kept.|- [ ] 600 g beef"
  )
}

test "an old copy's item doesn't take the place of a meal that reads the same" {
  var kitchen = monday()
  morning = kitchen.open()
  kitchen.change("Pie\n", "Pie\nSat: Pie\n")
  kitchen.save(morning + "- [ ] Sat: Pie")
  expect kitchen.shown()
    == "Mon: Pie|Sat: Pie{top}|- [ ] 600 g beef (for Pie)|- [ ] soap|- [ ] Sat: Pie"
}

table Spot  | after: Str     | end: Str {
  this_week | "Mon: Soup\n"  | "Next week"
  next_week | "Tue: Soup\n"  | "## Shopping"
  list      | "- [ ] soap\n" | "Revision"
}

table Dress | start: Str | is_meal: Bool {
  bare      | ""         | true
  bullet    | "- "       | true
  open      | "- [ ] "   | false
  checked   | "- [x] "   | false
}

data Friday { spot: Spot, dress: Dress }

fn with_fridays(take text: Text, fridays: [Friday]) -> Text {
  for Friday { spot, dress } in fridays {
    text = text.replace(spot.after, "{spot.after}{dress.start}Fri: Pie\n")
  }

  text
}

test "each week has the dinners that either person typed there, whatever else reads the same" (
  ann: List<Friday>,
  bo: List<Friday>,
) {
  var kitchen = Kitchen(two_weeks)
  saves = [ann, bo].map(fridays => with_fridays(kitchen.open(), fridays))
  for text in saves { kitchen.save(text) }

  // Saving again adds nothing, even once the week has another name.
  kitchen.change("This week", "Week 1")
  for text in saves { kitchen.save(text) }

  for spot in Spot.all {
    week = kitchen.open()
      .split_text(spot.after)[1]
      .split_text(spot.end)[0]
      .lines()
      .map(line => copy line)
    typed =
      [ann, bo].map(fridays => fridays.count(each => each.spot == spot and each.dress.is_meal))
    expect week.count(line => line.trim_prefix("- ") == "Fri: Pie") == typed.max()
  }

  // Those captions start no section, so the two weeks are one, and the list is another.
  for at, section in kitchen.open().split_text("## Shopping") {
    items = [ann, bo].map(
      fridays => fridays.count(each => (each.spot is :list) == (at == 1) and not each.dress.is_meal)
    )
    expect section.count("] Fri: Pie") == items.max()
  }
}

test "a meal that's typed under a heading stays there, though someone has reworded the heading" {
  var kitchen = Kitchen("# This week\nMon: Soup\n# Next week\nTue: Soup")
  morning = kitchen.open()
  kitchen.change("# Next week", "# Half term")
  kitchen.save(morning.replace("Tue: Soup", "Mon: Pie\nTue: Soup"))
  expect kitchen.shown().starts_with("# This week|Mon: Soup|# Half term|Mon: Pie|Tue: Soup{top}")
}

test "the line endings follow whoever changed them last" {
  var kitchen = monday()
  morning = kitchen.open()
  kitchen.change("\n", "\r\n")
  kitchen.save(morning.replace("[ ] soap", "[x] soap"))
  expect kitchen.open().contains("(for Pie)\r\n- [x] soap\r\n")
}
