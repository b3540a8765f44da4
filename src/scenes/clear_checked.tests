// What "clear checked" does.
import server/scenarios { run_command, wait, write_file }
import ./home {
  above_revision_line, after_first_run, both_save, command, left_off, list, open_stew, opened,
  outline, plan, put, retype, rewrites_within, settle, start_watching, two_aisles,
}

const shopped = """
  Mon: Chili
  - [x] thaw the beef

  ## Shopping
  ### Produce
  - [ ] 2 onions (for Chili)
  - [x] pears
  - [ ] apples
  ### Meat
  - [x] 1 lb beef (for Chili)
  - [x] ham
  ### Other
  - [x] coffee
  - [ ] foil
  ask about boxes

  ## Chores
  - [x] bins
  """

const tidied = """
  Mon: Chili
  - [x] thaw the beef

  ## Shopping
  > Watcher: cleared: pears, ham, coffee.
  ### Produce
  - [ ] 2 onions (for Chili)
  - [ ] apples
  ### Meat
  - [x] 1 lb beef (for Chili)
  ### Other
  - [ ] foil
  ask about boxes

  ## Chores
  - [x] bins
  """

const onions_row = "- [ ] 2 onions (for Chili)\n"

fn type_shopped_plan() {
  retype(above_revision_line(), shopped)
  expect above_revision_line() == shopped
}

test "one write clears the checked items of the shopping section, and names them" with scenarios {
  after_first_run("Mon: Chili", groceries: two_aisles, () => {
    type_shopped_plan()
    _ = start_watching()
    saved = opened().replace("## Shopping", "## Shopping\nclear checked")
    expect rewrites_within(900ms, () => write_file(plan, saved)) == 1
    wait(1m)
    expect opened().starts_with("{tidied}\n\nRevision 3-")
  })
}

test "two requests count as one, and go by what their own save checks and types" with scenarios {
  after_first_run("Mon: Chili", groceries: two_aisles, () => {
    type_shopped_plan()
    saved = opened()
      .replace("[ ] apples", "[x] apples")
      .replace("[ ] 2 onions", "[x] 2 onions")
      .replace("[x] ham", "[ ] ham")
      .replace("foil", "foil\n- [x] gum")
      .replace("bins", "bins\nclear checked")
    put(plan, "  Clear Checked \n{saved}")
    expect above_revision_line()
      == tidied
        .replace("ham, coffee.", "apples, coffee, gum.")
        .replace("[ ] 2 onions (for Chili)\n- [ ] apples", "[x] 2 onions (for Chili)")
        .replace("### Other", "- [ ] ham\n### Other")
  })
}

test "a request acts once, and a cleared item can be typed again" with scenarios {
  after_first_run("Mon: Chili", groceries: two_aisles, () => {
    type_shopped_plan()
    for _ in 0..2 { retype("## Shopping", "## Shopping\nclear checked") }
    message = "cleared: pears, ham, coffee."
    expect above_revision_line() == tidied.replace(message, "nothing was cleared.")

    retyped = tidied.replace("> Watcher: {message}\n", "").replace("foil", "foil\n- [ ] coffee")
    retype("foil", "foil\n- [ ] coffee")
    expect above_revision_line() == retyped
    retype("[ ] coffee", "[x] coffee")
    expect above_revision_line() == retyped.replace("[ ] coffee", "[x] coffee")
  })
}

test "with a bullet, a checkbox or other words, it's an ordinary line" with scenarios {
  after_first_run("Mon: Chili", groceries: two_aisles, () => {
    type_shopped_plan()
    typed = "foil\n- [ ] clear checked\n- clear checked\nclear checked items"
    retype("foil", typed)
    expect above_revision_line() == shopped.replace("foil", typed)
  })
}

test "clearing reaches below a typed ### heading, in a save that deletes a row" with scenarios {
  after_first_run("Mon: Chili", groceries: two_aisles, () => {
    type_shopped_plan()
    typed = "boxes\n### Pharmacy\n- [x] aspirin\nclear checked"
    put(plan, opened().replace("boxes", typed).replace(onions_row, ""))
    expect above_revision_line()
      == tidied
        .replace("coffee.", "coffee, aspirin.\n{left_off("onions")}")
        .replace(onions_row, "")
        .replace("boxes", "boxes\n### Pharmacy")
  })
}

test "a request can take a meal's place, and an aisle that's left empty goes" with scenarios {
  after_first_run("Mon: Chili", groceries: two_aisles, () => {
    type_shopped_plan()
    retype("Mon: Chili", "clear checked")
    expect above_revision_line()
      == tidied
        .replace("Mon: Chili\n", "")
        .replace(onions_row, "")
        .replace("### Meat\n- [x] 1 lb beef (for Chili)\n", "")
  })
}

test "whatever fails while items are cleared, the next run has one message for them"
    with scenarios {
  after_first_run("Mon: Chili", groceries: two_aisles, () => {
    type_shopped_plan()
    write_file(plan, "clear checked\n{opened()}")
    _ = simulate(() => run_command(command))
    _ = settle()
    expect above_revision_line() == tidied
  })
}

test "the same request saved twice clears once, and gets no second message" with scenarios {
  after_first_run("Mon: Chili", groceries: two_aisles, () => {
    type_shopped_plan()
    saved = "clear checked\n{opened()}"
    for _ in 0..2 { put(plan, saved) }
    expect above_revision_line() == tidied
  })
}

test "if it finds nothing to clear, its message counts as the later save's" with scenarios {
  after_first_run("Mon: Stew", () => {
    saved = "clear checked\n{opened()}"
    put(plan, saved)
    between = opened()
    put(plan, saved)
    put(plan, between + "milk")
    expect list() == "> Watcher: nothing was cleared.|{open_stew}|milk"
  })
}

test "a request may follow a byte-order mark, and its line endings are kept" with scenarios {
  after_first_run("## Shopping|- [x] ham|- [ ] foil", () => {
    put(plan, "\u{feff}clear checked\n{opened()}".replace("\n", "\r\n"))
    expect opened().cut_text("Revision ").0
      == "## Shopping\r\n> Watcher: cleared: ham.\r\n- [ ] foil\r\n\r\n"
    expect opened().ends_with("as it is)\r\n")
  })
}

test "the list doesn't take the freezer's steaks" with scenarios {
  freezer = "||## Freezer|### Meat|- [x] 2 steaks"
  after_first_run("Mon: Chili||## Shopping|- [ ] foil{freezer}", groceries: two_aisles, () => {
    aisles = "### Produce|- [ ] 2 onions (for Chili)|### Meat|- [ ] 1 lb beef (for Chili)"
      + "|### Other|- [ ] foil"
    expect list() == "{aisles}{freezer}"
    put(plan, "clear checked\n{opened()}")
    expect list() == "> Watcher: nothing was cleared.|{aisles}{freezer}"
  })
}

test "a new chore isn't cleared, though someone has moved the list below the chores"
    with scenarios {
  first = "## Shopping|- [x] foil||## Chores|- [ ] bins"
  after_first_run(first, () => {
    both_save(
      [("bins", "bins|- [x] plumber")],
      [(first, "## Chores|- [ ] bins||## Shopping|- [x] foil")],
    )
    put(plan, "clear checked\n{opened()}")
    expect outline() == "## Chores|- [ ] bins|- [x] plumber||## Shopping|> Watcher: cleared: foil."
  })
}
