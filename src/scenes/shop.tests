// How groceries.txt arranges the list.
import server/scenarios { read_file, remove_file, run_command, write_file }
import ./home {
  after_first_run, before_first_run, burgers_and_soap, command, groceries_file, left_off, list,
  list_in, open_stew, opened, plan, put, retype, settle,
}

const unusable = "> Watcher: groceries.txt can't be used (it isn't UTF-8 text), so"

test "an unusable groceries.txt gives way to the last usable one, if any" with scenarios {
  before_first_run(burgers_and_soap, () => {
    put(groceries_file, "\0")
    expect list() == "{unusable} it's ignored.|- [ ] 300 g beef (for Burgers)|- [ ] soap"
    put(groceries_file, "- mince = beef")
    if each(true, false) { remove_file(groceries_file) }
    _ = settle()
    put(groceries_file, "\0")
    expect list()
      == "{unusable} the last usable one applies.|- [ ] 300 g mince (for Burgers)|- [ ] soap"
  })
}

test "a plan that's called groceries.txt isn't read as its own groceries" with scenarios {
  before_first_run(burgers_and_soap, () => {
    write_file(groceries_file, "Mon: Burgers\n## Shopping\n- mince = beef\n")
    expect run_command("{command} --plan groceries.txt").exit_code == 0
    expect read_file(groceries_file)?.contains("## Shopping\n- [ ] 300 g beef (for Burgers)\n")
      == true
  })
}

test "a thing that's left off in two units is named once" with scenarios {
  after_first_run("Mon: Stew", () => {
    put(groceries_file, "- filling = beef = onions")
    retype("- [ ] 2 filling (for Stew)\n- [ ] 500 g filling (for Stew)\n", "")
    expect list() == left_off("filling")
  })
}

const beef_at_home = "> Watcher: should be at home: beef."

test "things at home get one message, which changes nothing if it's deleted" with scenarios {
  after_first_run("Mon: Stew", () => {
    retype("[ ] 500 g beef (for Stew)\n- [ ] 2 onions (for Stew)", "[x] 500 g beef (for Stew)")
    before = list()
    put(groceries_file, "# At home\n- Onions\n- leeks\n- beef")
    retype("{list()}\n", "")
    expect list() == "> Watcher: should be at home: beef, Onions."
    put(groceries_file, "")
    expect list() == before
  })
}

test "a new week clears a check that's hidden at home, unless it's from an old copy"
    with scenarios {
  after_first_run("Mon: Stew", () => {
    retype("[ ]", "[x]")
    put(groceries_file, "# At home\n- beef")
    expect list() == "{beef_at_home}|- [x] 2 onions (for Stew)"
    new_week = without_section(opened())
    is_old = each(true, false)
    if is_old { put(groceries_file, "") }
    put(plan, new_week)
    put(groceries_file, "")
    expect list() == if is_old { open_stew.replace("[ ] 500", "[x] 500") } else { open_stew }
  })
}

fn without_section(text: Str) -> Text {
  "{text.cut_text("## Shopping").0}Revision {text.split_text("Revision ")[1]}"
}

const shop = """
  # Produce
  - onions = onion = medium onion
  - garlic = garlic clove
  - carrots
  # Meat
  - beef = ground beef
  # Dairy
  - sour cream
  # At home
  - salt
  """

const both_meals = "Mon: Nachos\nTue: Tacos"
const salt_at_home = "> Watcher: should be at home: salt."
const all_produce = "### Produce|- [ ] 3 onions (for Nachos, Tacos)"
const all_meat = "### Meat|- [ ] 1 lb 12 oz beef (for Nachos, Tacos)"
const nachos_other = "### Other|- [ ] 1 can beans, drained (for Nachos)"
const all_other = "{nachos_other}|- [ ] 1 red onion (for Tacos)"
const whole_list = "{salt_at_home}|{all_produce}|{all_meat}|{all_other}"

test "each thing has one row under its aisle, and a check stays with its meal" with scenarios {
  after_first_run(both_meals, groceries: shop, () => {
    expect list() == whole_list
    retype("[ ] 1 lb", "[x] 1 lb")
    retype("Tue: Tacos\n", "")
    expect list()
      == "{salt_at_home}|### Produce|- [ ] 1 onion (for Nachos)"
        + "|### Meat|- [x] 1 lb beef (for Nachos)|{nachos_other}"
  })
}

test "a thing's units add up if they convert, and other lines keep their words" with scenarios {
  after_first_run("Mon: Dip", groceries: shop, () => {
    expect list()
      == "### Produce|- [ ] 2-3 carrots, peeled (for Dip)|- [ ] 7 cloves garlic (for Dip)"
        + "|### Dairy|- [ ] 50 g sour cream (for Dip)|- [ ] 10 tbsp 1 1/2 tsp sour cream (for Dip)"
        + "|### Other|- [ ] 1-2 tsp salt (for Dip)|- [ ] 2 boneless, skinless thighs (for Dip)"
        + "|- [ ] 1 tsp cumin (for Dip)|- [ ] 1 tbsp cumin (for Dip)"
    retype("Mon: Dip", "Mon: Dip x2")
    expect list().contains(
      "### Dairy|- [ ] 100 g sour cream (for Dip)|- [ ] 1 cup 5 tbsp sour cream (for Dip)|### Other"
    )
  })
}

test "a copy from before groceries.txt acts on just the amounts of its own rows" with scenarios {
  after_first_run(both_meals, () => {
    saved =
      opened().replace("[ ] 1 onion,", "[x] 1 onion,").replace("- [ ] 12 oz beef (for Tacos)\n", "")
    put(groceries_file, shop)
    put(plan, saved)
    expect list()
      == "{salt_at_home}|{left_off("beef")}"
        + "|### Produce|- [x] 1 onion (for Nachos)|- [ ] 2 onions (for Tacos)"
        + "|### Meat|- [ ] 1 lb beef (for Nachos)|{all_other}"
    remove_file(groceries_file)
    expect list_in(settle()) == "{left_off("beef")}|{list_in(saved)}"
  })
}

test "a thing that moves home and back keeps its check, until a new week" with scenarios {
  after_first_run(both_meals, groceries: shop, () => {
    retype("[ ] 1 lb", "[x] 1 lb")
    checked = list()
    beef = "\n- beef = ground beef"
    put(groceries_file, shop.replace(beef, "") + beef)
    expect list() == "> Watcher: should be at home: beef, salt.|{all_produce}|{all_other}"
    put(groceries_file, shop)
    expect list() == checked
    put(plan, without_section(opened()))
    expect list() == whole_list
  })
}

test "a mistake in groceries.txt gets a message, and leaves the rows alone" with scenarios {
  after_first_run(both_meals, groceries: shop, () => {
    put(groceries_file, shop.replace("# Meat", "# Meat\n- shallots = onion"))
    expect list()
      == "> Watcher: onion is on more than one line of groceries.txt, so the first is used."
        + "|{whole_list}"
    put(groceries_file, shop)
    expect list() == whole_list
    write_file(groceries_file, [0xff, 0xfe])
    expect list_in(settle()) == "{unusable} the last usable one applies.|{whole_list}"
  })
}

test "an old copy's line waits under Other until its aisle is back" with scenarios {
  after_first_run("Mon: Nachos", groceries: shop, () => {
    saved = opened()
      .replace("### Produce\n- [ ] 1 onion (for Nachos)\n", "")
      .replace("[ ] 1 lb beef (for Nachos)", "[x] 1 lb beef (for Nachos)\n- [ ] ham")
    put(
      plan,
      opened().replace("Mon: Nachos", both_meals).replace("### Meat", "- [ ] apples\n### Meat"),
    )
    put(groceries_file, shop.replace("Meat", "Butcher"))
    put(plan, saved)
    start =
      "{salt_at_home}|{left_off("onions")}|### Produce|- [ ] 2 onions (for Tacos)|- [ ] apples"
    beef = "- [x] 1 lb beef (for Nachos)|- [ ] 12 oz beef (for Tacos)"
    expect list() == "{start}|### Butcher|{beef}|{all_other}|- [ ] ham"
    put(groceries_file, shop)
    expect list() == "{start}|### Meat|{beef}|- [ ] ham|{all_other}"
  })
}

test "a typed line stays below its aisle's rows, and keeps the aisle on the list" with scenarios {
  after_first_run("Mon: Nachos", groceries: shop, () => {
    put(
      plan,
      opened()
        .replace("Produce\n", "Produce\n- [ ] 2 onions\n")
        .replace("\n\nRev", "\n- [ ] carrots\n\nRev"),
    )
    expect list()
      == "{salt_at_home}|### Produce|- [ ] 1 onion (for Nachos)|- [ ] 2 onions"
        + "|### Meat|- [ ] 1 lb beef (for Nachos)|{nachos_other}|- [ ] carrots"
    for deleted in ["Mon: Nachos\n", "### Produce\n"] {
      retype(deleted, "")
      expect list() == "### Produce|- [ ] 2 onions|### Other|- [ ] carrots"
    }
  })
}

test "a meal that moves a week takes its own amount out of a checked row" with scenarios {
  after_first_run("2027-01-04: Nachos\n2027-01-05: Tacos", groceries: shop, () => {
    retype("[ ] 1 lb", "[x] 1 lb")
    retype("2027-01-04", "2027-01-11")
    meat = "### Meat|- [x] 12 oz beef (for Tacos)|- [ ] 1 lb beef (for Nachos)"
    expect list() == whole_list.replace(all_meat, meat)
  })
}
