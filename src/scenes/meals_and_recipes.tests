// Which lines are meals, and what their recipes put on the list.
import server/scenarios { remove_file, write_file }
import ./home { after_first_run, list, open_stew, opened, put, retype, settle }

fn not_a_meal(line: Str) -> Text {
  "> Watcher: \"{line}\" isn't read as a meal. Write a meal like \"Mon: Chili\".|"
}

test "a line that names a day and a recipe is a meal, or has a message until it is" with scenarios {
  misses: List<Text> = ["Mon - Pie", "**Tue:** Leek soup", "## Thu: Pie", "Fri/Sat: Pie"]
  others = "Monday is bin day\nSunday piece of cake\n- [ ] Sat buy a pie dish"
  text = "Weds: Pie\n{misses.join("\n")}\n{others}\n"
  after_first_run(text, () => {
    expect list() == misses.map(line => not_a_meal(line)).join("") + "- [ ] 3 apples (for Pie)"
    expect opened().starts_with(text)
    retype("\nMon - Pie", "\nMon: Pie")
    expect list() == misses[1..].map(line => not_a_meal(line)).join("") + "- [ ] 6 apples (for Pie)"
  })
}

test "that message lasts just as long as the recipe has a file, usable or not" with scenarios {
  after_first_run("Mon - Toast\nMon - Toast", () => {
    put("home/recipes/toast/photo", "")
    expect not opened().contains("Watcher")
    put("home/recipes/toast.md", each("- bread", "ask Ann"))
    expect "{list()}|" == not_a_meal("Mon - Toast")
    retype(list(), "milk")
    expect list() == "{not_a_meal("Mon - Toast")}milk"
    remove_file("home/recipes/toast.md")
    expect not settle().contains("Watcher")
  })
}

test "a second file for a recipe on the menu gets a message" with scenarios {
  after_first_run("Mon: Stew", () => {
    put("home/recipes/stew.md", "- 1 kg lamb")
    expect list()
      == "> Watcher: Stew has more than one file, so stew.md is used and stew.txt is ignored."
        + "|- [ ] 1 kg lamb (for Stew)"
    remove_file("home/recipes/stew.md")
    _ = settle()
    expect list() == open_stew
    put("home/recipes/stew.md", "- 1 kg lamb")
    retype("Mon: Stew", "Mon: Leek soup")
    expect list() == "- [ ] 3 leeks (for Leek soup)"
  })
}

test "each of a recipe's files is either on the list or said to be ignored" with scenarios {
  var names = List<Text>()
  for name in ["Leek Pie.txt", "leek-pie", "leek-pie.md", "leek_pie.txt"] {
    if each(true, false) { names.push(name) }
  }

  after_first_run("Mon: Leek pie", () => {
    for name in names { write_file("home/recipes/{name}", "- what {name} says") }
    put("home/recipes/leek-pie.md~", "- a backup")
    if names.is_empty() { return }
    row = "- [ ] what {names[0]} says (for Leek pie)"
    expect list().ends_with(row) and (list() == row) == (names.size == 1)
    expect list().count(" is ignored") == names.size - 1
    for name in names[1..] {
      expect list().contains(" {names[0]} is used") and list().contains(" {name} is ignored")
    }
  })
}

test "a line break in a file's name can't add a line to the plan" with scenarios {
  after_first_run("Mon: Pie", () => {
    put("home/recipes/pie\n.txt", "")
    expect list()
      == "> Watcher: Pie has more than one file, so pie\u{fffd}.txt is used and pie.txt is ignored."
  })
}

const cake_file = "home/recipes/cake.txt"

test "a step of the method isn't something to buy" with scenarios {
  heading = each("## Preparation", "**Method**", "**Directions:**")
  after_first_run("Mon: Cake", () => {
    put(cake_file, "- 2 eggs\n{heading}\n- Heat the oven")
    expect list() == "- [ ] 2 eggs (for Cake)"
  })
}

test "another heading in bold doesn't end the ingredients" with scenarios {
  after_first_run("Mon: Cake", () => {
    put(cake_file, "- 2 eggs\n**Icing**\n- 100 g sugar")
    expect list() == "- [ ] 2 eggs (for Cake)|- [ ] 100 g sugar (for Cake)"
  })
}

test "two cakes need twice all of an amount, however it's written" with scenarios {
  (line, row) = each(
    ("200 g/7 oz flour", "2 x 200 g/7 oz flour"),
    ("1 cup/240 ml milk", "2 x 1 cup/240 ml milk"),
    ("1 pound, 4 ounces pork", "2 x 1 pound, 4 ounces pork"),
    ("1 and a half cups oats", "2 x 1 and a half cups oats"),
    ("2 sticks (226 g) butter", "2 x 2 sticks (226 g) butter"),
    ("1 can (400 g) tomatoes", "2 cans (400 g) tomatoes"),
    ("1 cup half and half", "2 cups half and half"),
    ("200 g 70% chocolate", "400 g 70% chocolate"),
  )
  after_first_run("Mon: Cake|Tue: Cake", () => {
    put(cake_file, "- {line}")
    expect list() == "- [ ] {row} (for Cake)"
  })
}
