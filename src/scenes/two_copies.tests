// Ann and Bo edit the sections of one revision.
import server/scenarios
import ./home { after_first_run, both_save, both_save_once, list, outline }

test "a dinner stays in this week, though someone starts the next where it was typed"
    with scenarios {
  after_first_run("## Shopping|- [ ] foil||## This week|Mon: Chili", () => {
    both_save(
      [("Mon: Chili", "Mon: Chili|Fri: Pie")],
      [("Mon: Chili", "Mon: Chili||## Next week|Mon: Soup")],
    )
    expect outline()
      == "## Shopping|- [ ] foil||## This week|Mon: Chili|Fri: Pie||## Next week|Mon: Soup"
  })
}

const fortnight = "## This week|### Dinners|Mon: Chili||## Next week|### Dinners|Mon: Soup"

test "the same dinner typed in two weeks is two, and typed in one week is one" with scenarios {
  (above_bos, apples) = each(("Mon: Soup", 6), ("Mon: Chili", 3))
  after_first_run(fortnight, () => {
    both_save([("Mon: Chili", "Mon: Chili|Fri: Pie")], [(above_bos, "{above_bos}|Fri: Pie")])
    next_pie = if apples == 6 { "|Fri: Pie" } else { "" }
    expect outline() == "{fortnight.replace("Chili", "Chili|Fri: Pie")}{next_pie}||## Shopping"
    expect list().starts_with("- [ ] {apples} apples (for Pie)|")
  })
}

const last_week = "## Week of 4 Jan|Mon: Chili|Tue: Pie|"

test "deleting last week leaves all of the week that has replaced it" with scenarios {
  after_first_run(last_week, () => {
    this_week = "## Week of 11 Jan|Mon: Chili|Tue: Soup|"
    both_save([(last_week, this_week)], [(last_week, "")])
    expect outline() == "{this_week}|## Shopping"
    expect list()
      == "- [ ] 1 lb beef (for Chili)|- [ ] 2 leeks (for Soup)|- [ ] 2 onions (for Chili)"
  })
}

test "rewording a heading doesn't keep a line that's deleted below it" with scenarios {
  after_first_run(last_week, () => {
    both_save([("4 Jan", "11 Jan")], [("Tue: Pie|", "")])
    expect outline() == "## Week of 11 Jan|Mon: Chili||## Shopping"
  })
}

test "peas stay on the list, though someone deletes those in the freezer" with scenarios {
  after_first_run("## Shopping|- [ ] foil||## Freezer|- peas|- fish", () => {
    both_save([("- peas|", ""), ("foil", "foil|- [ ] peas")], [("- peas|", "")])
    expect outline() == "## Shopping|- [ ] foil|- [ ] peas||## Freezer|- fish"
  })
}

const rolled_list = "- [ ] 3 apples (for Pie)|- [ ] 2 lb beef (for Chili)"
  + "|- [ ] 2 leeks (for Soup)|- [ ] 4 onions (for Chili)"

test "an old copy's dinner follows its week up the plan, if the headings have dates"
    with scenarios {
  weeks = "## 4 Jan|Mon: Chili|Tue: Pie||## 11 Jan|Mon: Soup|Wed: Pie"
  after_first_run(weeks, () => {
    both_save(
      [(weeks, "## 11 Jan|Mon: Soup|Wed: Pie||## 18 Jan|Mon: Chili")],
      [("Wed: Pie", "Wed: Pie|Fri: Chili")],
    )
    expect outline() == "## 11 Jan|Mon: Soup|Wed: Pie|Fri: Chili||## 18 Jan|Mon: Chili||## Shopping"
    expect list() == rolled_list
  })
}

test "an old copy's dinner stays under Next week, though that week's meals have moved up"
    with scenarios {
  weeks = "## This week|Mon: Chili|Tue: Pie||## Next week|Mon: Soup|Wed: Pie"
  after_first_run(weeks, () => {
    // Ann's save moves the blank line, and a second save would move it again.
    _ = both_save_once(
      [(weeks, "## This week|Mon: Soup|Wed: Pie||## Next week|Thu: Chili")],
      [("Wed: Pie", "Fri: Chili")],
    )
    expect outline()
      == "## This week|Mon: Soup|Wed: Pie||## Next week|Fri: Chili|Thu: Chili||## Shopping"
    expect list() == rolled_list
  })
}
