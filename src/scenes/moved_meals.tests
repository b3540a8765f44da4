// What becomes of the checks when a meal changes its day.
import server/scenarios
import ./home { after_first_run, list, open_stew, opened, plan, put, retype }

const checked_stew = "- [x] 500 g beef (for Stew)|- [x] 2 onions (for Stew)"

fn moved_to(dish: Str, day: Str) -> Text {
  "> Watcher: {dish} moved to {day}, so its items stay checked. Uncheck them if it's a new meal."
}

test "next week's dinner isn't bought or left off with this week's" with scenarios {
  (first, second) = each(("2027-01-04", "2027-01-11"), ("Mon 2026-12-28", "Mon 2027-01-04"))
  after_first_run("{first}: Stew", () => {
    retype("[ ] 500 g beef (for Stew)\n- [ ] 2 onions (for Stew)", "[x] 500 g beef (for Stew)")
    retype(first, second)
    expect list() == open_stew
  })
}

test "a dinner that moves six days stays checked, and says so until the next save" with scenarios {
  after_first_run("2027-01-04: Stew", () => {
    retype("[ ]", "[x]")
    retype("2027-01-04", "2027-01-10")
    expect list() == "{moved_to("Stew", "2027-01-10")}|{checked_stew}"
    put(plan, opened() + "- [ ] milk\n")
    expect list() == "{checked_stew}|- [ ] milk"
  })
}

test "only a check that passes to another day gets a message" with scenarios {
  is_checked = each(true, false)
  after_first_run("Mon: Stew", () => {
    if is_checked { retype("[ ] 500", "[x] 500") }
    rows = list()
    retype("Mon: Stew", "Mon: Stew (with peas)")
    expect list() == rows
    retype("Mon", "Thu")
    expect list() == if is_checked { "{moved_to("Stew", "Thu")}|{rows}" } else { rows }
  })
}

test "rolling two weeks on by one leaves the new week's dinner to buy" with scenarios {
  after_first_run("2027-01-04: Stew\n2027-01-11: Stew", () => {
    retype("[ ]", "[x]")
    retype("2027-01-04: Stew\n2027-01-11: Stew", "2027-01-11: Stew\n2027-01-18: Stew")
    expect list()
      == "- [x] 500 g beef (for Stew)|- [ ] 500 g beef (for Stew)"
        + "|- [x] 2 onions (for Stew)|- [ ] 2 onions (for Stew)"
  })
}

test "a check that's dropped doesn't take a newer copy's check with it" with scenarios {
  after_first_run("2027-01-01: Chili", () => {
    ann = opened()
    retype("01-01", "01-05")
    bo = opened()
    retype("01-05", "01-09")
    rows = "- [ ] 1 lb beef (for Chili)|- [ ] 2 onions (for Chili)"
    put(plan, ann.replace("[ ] 1 lb", "[x] 1 lb"))
    expect list() == rows
    put(plan, bo.replace("[ ]", "[x]"))
    expect list() == "{moved_to("Chili", "2027-01-09")}|{rows.replace("[ ]", "[x]")}"
  })
}

test "an old copy's check reaches neither a dinner that has crept a week away nor a new one"
    with scenarios {
  after_first_run("2027-01-01: Pie|2027-03-01: Pie", () => {
    ann = opened()
    retype("01-01", "01-05")
    retype("01-05", "01-09")
    retype("03-01: Pie", "03-01: Pie\n2027-05-01: Pie")
    put(plan, ann.replace("[ ] 6 apples", "[x] 6 apples"))
    expect list() == "- [x] 3 apples (for Pie)|- [ ] 6 apples (for Pie)"
  })
}
