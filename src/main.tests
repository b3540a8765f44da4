// These tests run the real main on a simulated machine.
import codec
import sim
import tasks
import server/scenarios {
  CommandResult, HostProcess, main_host, read_file, read_file_bytes, remove_file, run_command,
  set_disk_fault, start_command, wait, write_file,
}
import ./family { Event, Family }
import ./kitchen

const plan = "home/plan.txt"
const history = "home/.plan.txt.history"
const command = "home --once"

const nachos = "- 1 lb ground beef\n- 1 onion, diced\n- 1 tsp salt\n- 1 can beans, drained"
const tacos = "- 12 oz beef\n- 2 Medium Onions, finely chopped\n- 1 red onion\n- salt, to taste"

const dip = """
  - 1/2 cup sour cream
  - 2 tbsp sour cream, to serve
  - 1 1/2 tsp sour cream
  - 50 g sour cream
  - 3 cloves garlic, minced
  - 4 garlic cloves
  - 2-3 carrots, peeled
  - 2 boneless, skinless thighs
  - 1 tsp cumin
  - 1 tbsp cumin
  - 1-2 tsp salt
  """

// Runs a scene in a folder that has these recipes and this plan, in which "|" is a line break.
fn before_first_run(text: Str, groceries: Str? = none, scene: fn()) {
  lines = text.replace("|", "\n")
  var files: List<(Str, [u8])> = [
    (plan, lines),
    ("home/recipes/burgers.txt", "- 300 g beef\n"),
    ("home/recipes/chili.txt", "- 1 lb beef\n- 2 onions"),
    ("home/recipes/dip.txt", dip),
    ("home/recipes/leek-soup.txt", "- 3 leeks\n"),
    ("home/recipes/nachos.txt", nachos),
    ("home/recipes/pie.txt", "- 3 apples"),
    ("home/recipes/soup.txt", "- 2 leeks"),
    ("home/recipes/stew.txt", "- 500 g beef\n- 2 onions\n"),
    ("home/recipes/tacos.txt", tacos),
  ]
  if groceries is some(listed) { files.push((groceries_file, listed.bytes)) }
  scenarios.run(main, autostart: false, files: files, scene)
}

// Does the same, once the plan has had its first list.
fn after_first_run(text: Str, groceries: Str? = none, scene: fn()) {
  before_first_run(text, groceries, () => {
    settle_for_good()
    scene()
  })
}

const burgers_and_soap = "Mon: Burgers||## Shopping|- [ ] soap|"

fn opened() -> Text { read_file(plan) else panic("the plan is there") }

// The plan from its shopping heading to its revision line, with "|" for a line break.
fn list() -> Text { list_in(opened()) }

fn list_in(text: Str) -> Text {
  text.split_text("## Shopping\n")[1].split_text("\n\nRevision ")[0].replace("\n", "|")
}

fn settle() -> Text {
  expect run_command(command).exit_code == 0
  opened()
}

test "the first run adds the list and a revision line, and the second does nothing" with scenarios {
  before_first_run(burgers_and_soap, () => {
    first = settle()
    expect list() == "- [ ] 300 g beef (for Burgers)|- [ ] soap" and first.contains("\nRevision 1-")
    expect run_command(command) == CommandResult {} and opened() == first
  })
}

test "a save from an old copy is merged by a later run" with scenarios {
  before_first_run(burgers_and_soap, () => {
    morning = settle()
    write_file(plan, morning.replace("Mon: Burgers", "Mon: Soup") + "- [ ] milk\n")
    _ = settle()
    write_file(plan, morning.replace("[ ] soap", "[x] soap"))
    expect run_command(command).stderr == "revision 3: merged a save from revision 1\n"
    expect list() == "- [ ] 2 leeks (for Soup)|- [x] soap|- [ ] milk"

    latest = opened()
    write_file(plan, morning)
    expect settle() == latest
  })
}

test "a changed recipe changes the list" with scenarios {
  before_first_run(burgers_and_soap, () => {
    write_file(plan, settle().replace("[ ] 300", "[x] 300"))
    write_file("home/recipes/burgers.txt", "- 400 g beef\n")
    _ = settle()
    expect list() == "- [x] 300 g beef (for Burgers)|- [ ] 100 g beef (for Burgers)|- [ ] soap"
  })
}

test "a save that isn't text is set aside, and the plan comes back" with scenarios {
  before_first_run(burgers_and_soap, () => {
    _ = settle()
    write_file(plan, [0xff, 0xfe, 'a', 0])
    _ = settle()
    [notice, "- [ ] 300 g beef (for Burgers)", "- [ ] soap"] =
      list().split('|').map(line => line) else panic("{list()}")
    expect read_file_bytes("home/{notice.split_text(" as ")[1]}") == [0xff, 0xfe, 'a', 0]
  })
}

test "what can't be done is refused, and the file is left alone" with scenarios {
  before_first_run(burgers_and_soap, () => {
    expect run_command("{command} --plan typo").stderr
      == "mealwatch: \"home/typo\": no such file or folder\n"
    expect run_command("{command} --plan ../plan.txt").exit_code == 2

    write_file(plan, [0xe8])
    expect run_command(command)
      == CommandResult { exit_code: 1, stderr: "mealwatch: \"home/plan.txt\" isn't UTF-8 text\n" }
    expect read_file_bytes(plan) == [0xe8]
  })
}

test "a message stays when an untouched copy that shows it is saved" with scenarios {
  before_first_run(burgers_and_soap, () => {
    morning = settle()
    write_file(plan, "milk\n")
    with_message = settle()
    write_file(plan, morning + "eggs\n")
    latest = settle()
    write_file(plan, with_message)
    expect settle() == latest and latest.contains("> Watcher: ")
  })
}

test "a save from a revision whose file was deleted can only add" with scenarios {
  before_first_run(burgers_and_soap, () => {
    morning = save_over_milk()
    remove_file("{history}/1")
    write_file(plan, morning.replace("soap", "eggs"))
    _ = settle()
    expect list()
      .ends_with("taken.|- [ ] 300 g beef (for Burgers)|- [ ] eggs|- [ ] soap|- [ ] milk")
  })
}

// Leaves a save from revision 1 in the file, when the latest is revision 2. Returns revision 1.
fn save_over_milk() -> Text {
  morning = settle()
  write_file(plan, morning + "- [ ] milk\n")
  _ = settle()
  write_file(plan, morning + "- [ ] eggs\n")
  morning
}

test "whatever fails while a save is merged, the next run finishes it" with scenarios {
  before_first_run(burgers_and_soap, () => {
    _ = save_over_milk()
    _ = simulate(() => run_command(command))
    _ = settle()
    expect list() == "- [ ] 300 g beef (for Burgers)|- [ ] soap|- [ ] eggs|- [ ] milk"
  })
}

test "a save at any moment of a run is never written over" with scenarios {
  before_first_run(burgers_and_soap, () => {
    morning = save_over_milk()
    operation = each(1..=200)
    (_, saved) = sim.pause_at_file_operation(
      operation,
      1m,
      () => run_command(command),
      _ => write_file(plan, morning + "- [ ] eggs\n- [ ] jam\n"),
    )

    if operation == 200 { expect saved is none }  // So no operation was left out.
    _ = settle()
    jam = if saved is none { "" } else { "- [ ] jam|" }
    expect list() == "- [ ] 300 g beef (for Burgers)|- [ ] soap|- [ ] eggs|{jam}- [ ] milk"
  })
}

fn start_watching() -> HostProcess {
  watcher = start_command("home")
  wait(1s)
  watcher
}

fn save(text: Str) {
  write_file(plan, text)
  wait(100ms)
}

test "the watcher makes one revision for each save, and none for its own writes" with scenarios {
  before_first_run(burgers_and_soap, () => {
    watcher = start_watching()
    morning = opened()
    save(morning + "- [ ] milk\n")
    save(morning.replace("Mon: Burgers", "Mon: Burgers x2"))
    expect list() == "- [ ] 600 g beef (for Burgers)|- [ ] soap|- [ ] milk"

    wait(5s)  // The displaced files are cleared away at the next look.
    wait(1m)
    (text, changes) = (opened(), disk_changes())
    wait(5m)
    expect opened() == text and disk_changes() == changes
    expect watcher.stderr().lines().size == 3 and text.contains("Revision 3-")
  })
}

fn disk_changes() -> Int { main_host().edit_disk(disk => disk.changes_tried) }

test "the watcher follows a recipe that's added or changed" with scenarios {
  before_first_run(burgers_and_soap, () => {
    _ = start_watching()
    save(opened().replace("Burgers\n", "Toast\n"))
    expect list().starts_with("> Watcher: there's no recipe for Toast")
    for slices in [4, 6] {
      write_file("home/recipes/toast.md", "- {slices} slices of bread")
      wait(1s)
      expect list() == "- [ ] {slices} slices of bread (for Toast)|- [ ] soap"
    }
  })
}

test "the watcher waits out a full disk, and says so once" with scenarios {
  before_first_run(burgers_and_soap, () => {
    watcher = start_watching()
    write_file(plan, opened() + "- [ ] milk\n")
    set_disk_fault(:full)
    wait(1m)
    expect watcher.stderr().count("waiting to try again") == 1
    set_disk_fault(:ok)
    wait(10s)
    expect list() == "- [ ] 300 g beef (for Burgers)|- [ ] soap|- [ ] milk"
  })
}

test "a second watcher refuses to start" with scenarios {
  before_first_run(burgers_and_soap, () => {
    _ = start_watching()
    expect run_command(each("home", command))
      == CommandResult { exit_code: 1, stderr: "mealwatch: another mealwatch is using home\n" }
  })
}

test "three people who save from one copy, in any order, all get their items in" with scenarios {
  before_first_run(burgers_and_soap, () => {
    _ = start_watching()
    morning = opened()
    items = ["milk", "eggs", "jam"]
    simulate(only: [], () => {
      _ = tasks.map_index(3, person => {
        // A save that's erased before any program could read it is beyond repair, so each person
        // saves as soon as the file is the watcher's, which may be in the middle of its work.
        while opened().lines().last()?.starts_with("Revision") == false { wait(1ms) }
        write_file(plan, "{morning}{items[person]}\n")
      })
    })

    wait(1m)
    expect list().split('|').list().sorted()
      == ["- [ ] 300 g beef (for Burgers)", "- [ ] soap", "eggs", "jam", "milk"]
  })
}

// Each rewrite of the plan leaves one of these, for at least a second.
fn displaced_files() -> Set<Text> {
  main_host()
    .edit_disk(disk => Set.of(disk.files.keys().filter(path => path.contains("/displaced/"))))
}

fn rewrites_within(time: Duration, change: fn()) -> Int {
  earlier = displaced_files()
  change()
  wait(time)
  displaced_files().difference(earlier).size
}

fn check_watcher_follows(events: [Event]) {
  before_first_run(family.first_plan, () => {
    // The family's model has the Kitchen's recipes, so these replace the usual ones.
    for (key, text) in kitchen.recipe_texts { write_file("home/recipes/{key}.txt", text) }
    var household = Family()
    watcher = start_watching()
    for event in events {
      household.follow(event)
      if household.tidying is some(text) {
        expect rewrites_within(900ms, () => write_file(plan, text)) == 1
      }

      (write, expected) = (household.last_write, household.kitchen.open())
      path = "home/{write.path}"
      is_up_to_date = if path == plan { write.text == expected } else { opened() == expected }
      rewrites = rewrites_within(900ms, () => {
        if write.text is some(text) { write_file(path, text) } else { remove_file(path) }
      })

      // The texts have their revisions' numbers, so there was no extra revision either.
      expect opened() == expected
      expect rewrites == if is_up_to_date { 0 } else { 1 }
    }

    // Neither the watcher's next look nor a new run finds anything to do.
    expect rewrites_within(1m, () => {}) == 0
    watcher.signal(:kill)
    expect rewrites_within(1s, () => { expect run_command(command) == CommandResult {} }) == 0
    expect opened() == household.kitchen.open()
  })
}

test "whatever the family does, the watcher writes once and comes to rest" (events: List<Event>)
    with scenarios {
  check_watcher_follows(events)
}

// Settles the plan. A second run has to find nothing to do.
fn settle_for_good() {
  _ = settle()
  expect rewrites_within(1ms, () => { expect run_command(command) == CommandResult {} }) == 0
}

fn put(path: Str, text: Str) {
  write_file(path, text)
  settle_for_good()
}

// Reloads the plan, replaces some of its text and saves it.
fn retype(before: Str, after: Str) {
  expect opened().contains(before)
  put(plan, opened().replace(before, after))
}

const open_stew = "- [ ] 500 g beef (for Stew)|- [ ] 2 onions (for Stew)"
const checked_stew = "- [x] 500 g beef (for Stew)|- [x] 2 onions (for Stew)"

fn moved_to(dish: Str, day: Str) -> Text {
  "> Watcher: {dish} moved to {day}, so its items stay checked. Uncheck them if it's a new meal."
}

test "next week's dinner isn't bought or left off with this week's" with scenarios {
  (first, second) = each(("2027-01-04", "2027-01-11"), ("Mon 2026-12-28", "Mon 2027-01-04"))
  after_first_run("{first}: Stew", () => {
    retype("[ ] 500 g beef (for Stew)\n- [ ] 2 onions (for Stew)", "[x] 500 g beef (for Stew)")
    retype(first, second)
    expect list() == open_stew
  })
}

test "a dinner that moves six days stays checked, and says so until the next save" with scenarios {
  after_first_run("2027-01-04: Stew", () => {
    retype("[ ]", "[x]")
    retype("2027-01-04", "2027-01-10")
    expect list() == "{moved_to("Stew", "2027-01-10")}|{checked_stew}"
    put(plan, opened() + "- [ ] milk\n")
    expect list() == "{checked_stew}|- [ ] milk"
  })
}

test "only a check that passes to another day gets a message" with scenarios {
  is_checked = each(true, false)
  after_first_run("Mon: Stew", () => {
    if is_checked { retype("[ ] 500", "[x] 500") }
    rows = list()
    retype("Mon: Stew", "Mon: Stew (with peas)")
    expect list() == rows
    retype("Mon", "Thu")
    expect list() == if is_checked { "{moved_to("Stew", "Thu")}|{rows}" } else { rows }
  })
}

test "rolling two weeks on by one leaves the new week's dinner to buy" with scenarios {
  after_first_run("2027-01-04: Stew\n2027-01-11: Stew", () => {
    retype("[ ]", "[x]")
    retype("2027-01-04: Stew\n2027-01-11: Stew", "2027-01-11: Stew\n2027-01-18: Stew")
    expect list()
      == "- [x] 500 g beef (for Stew)|- [ ] 500 g beef (for Stew)"
        + "|- [x] 2 onions (for Stew)|- [ ] 2 onions (for Stew)"
  })
}

fn not_a_meal(line: Str) -> Text {
  "> Watcher: \"{line}\" isn't read as a meal. Write a meal like \"Mon: Chili\".|"
}

test "a line that names a day and a recipe is a meal, or has a message until it is" with scenarios {
  misses: List<Text> = ["Mon - Pie", "**Tue:** Leek soup", "## Thu: Pie", "Fri/Sat: Pie"]
  others = "Monday is bin day\nSunday piece of cake\n- [ ] Sat buy a pie dish"
  text = "Weds: Pie\n{misses.join("\n")}\n{others}\n"
  after_first_run(text, () => {
    expect list() == misses.map(line => not_a_meal(line)).join("") + "- [ ] 3 apples (for Pie)"
    expect opened().starts_with(text)
    retype("\nMon - Pie", "\nMon: Pie")
    expect list() == misses[1..].map(line => not_a_meal(line)).join("") + "- [ ] 6 apples (for Pie)"
  })
}

test "that message lasts just as long as the recipe has a file, usable or not" with scenarios {
  after_first_run("Mon - Toast\nMon - Toast", () => {
    put("home/recipes/toast/photo", "")
    expect not opened().contains("Watcher")
    put("home/recipes/toast.md", each("- bread", "ask Ann"))
    expect "{list()}|" == not_a_meal("Mon - Toast")
    retype(list(), "milk")
    expect list() == "{not_a_meal("Mon - Toast")}milk"
    remove_file("home/recipes/toast.md")
    expect not settle().contains("Watcher")
  })
}

test "a second file for a recipe on the menu gets a message" with scenarios {
  after_first_run("Mon: Stew", () => {
    put("home/recipes/stew.md", "- 1 kg lamb")
    expect list()
      == "> Watcher: Stew has more than one file, so stew.md is used and stew.txt is ignored."
        + "|- [ ] 1 kg lamb (for Stew)"
    remove_file("home/recipes/stew.md")
    _ = settle()
    expect list() == open_stew
    put("home/recipes/stew.md", "- 1 kg lamb")
    retype("Mon: Stew", "Mon: Leek soup")
    expect list() == "- [ ] 3 leeks (for Leek soup)"
  })
}

test "each of a recipe's files is either on the list or said to be ignored" with scenarios {
  var names = List<Text>()
  for name in ["Leek Pie.txt", "leek-pie", "leek-pie.md", "leek_pie.txt"] {
    if each(true, false) { names.push(name) }
  }

  after_first_run("Mon: Leek pie", () => {
    for name in names { write_file("home/recipes/{name}", "- what {name} says") }
    put("home/recipes/leek-pie.md~", "- a backup")
    if names.is_empty() { return }
    row = "- [ ] what {names[0]} says (for Leek pie)"
    expect list().ends_with(row) and (list() == row) == (names.size == 1)
    expect list().count(" is ignored") == names.size - 1
    for name in names[1..] {
      expect list().contains(" {names[0]} is used") and list().contains(" {name} is ignored")
    }
  })
}

test "a line break in a file's name can't add a line to the plan" with scenarios {
  after_first_run("Mon: Pie", () => {
    put("home/recipes/pie\n.txt", "")
    expect list()
      == "> Watcher: Pie has more than one file, so pie\u{fffd}.txt is used and pie.txt is ignored."
  })
}

test "an old copy doesn't clear a message that has gone and come again" with scenarios {
  message = "> Watcher: a save had no known revision line, so only its new lines were taken."
  after_first_run("Mon: Stew", () => {
    put(plan, "Mon: Stew\n- [ ] milk\n")
    old_copy = opened()
    put(plan, old_copy + "- [ ] eggs\n")
    expect old_copy.contains(message) and not opened().contains(message)
    put(plan, "Tue: Leek soup\n")
    expect opened().contains(message)
    put(plan, old_copy + "- [ ] jam\n")
    for line in ["Mon: Stew", "Tue: Leek soup", "- [ ] milk", "- [ ] eggs", "- [ ] jam", message] {
      expect opened().lines().has(line)
    }

    retype("[ ] jam", "[x] jam")
    expect not opened().contains(message)
  })
}

// A save that gets a message.
table Mishap    | words: Str {
  no_revision   | "no known revision line"
  nothing_new   | "no known revision line"
  not_text      | "wasn't UTF-8"
  moved         | "Stew moved to Thu"
  planned_twice | "Sun was planned twice"
}

fn Mishap.happen(self, serial: Int) {
  match self {
    :no_revision => put(plan, "item {serial}\n")
    :nothing_new => put(plan, "## Shopping\n")
    :not_text => put(plan, "\0")
    :moved => {
      retype("Thu: Stew", "Fri: Stew")
      retype("Fri: Stew", "Thu: Stew")
    }
    :planned_twice => {
      both = opened()
      for cook in ["Ann", "Bo"] { put(plan, "Sun: ({cook} {serial})\n{both}") }
    }
  }
}

// A number counts back through the copies, one of which is made after each step.
type Step = mishap(Mishap) | change_copy(u8) | save_untouched(u8)
type Steps = List<Step> where it.size <= 6

fn check_messages(steps: [Step]) {
  after_first_run("Thu: Stew", () => {
    retype("[ ]", "[x]")
    var copies: List<Text> = [opened()]
    var first_copies = Map<Text, Int>()  // for each message, the first copy made after its save
    for step in steps {
      match step {
        :mishap(mishap) => {
          mishap.happen(copies.size)
          if mishap is :moved | :planned_twice { first_copies.clear() }  // These reload.
          first_copies[mishap.words] = copies.size
        }
        :change_copy(age) => {
          picked = copies.size - 1 - Int(age) % copies.size
          put(plan, "{copies[picked]}item {copies.size}\n")
          first_copies.retain((_, first) => first > picked)
        }
        :save_untouched(age) => put(plan, copies[copies.size - 1 - Int(age) % copies.size])
      }

      copies.push(opened())
      for mishap in Mishap.all {
        expect opened().count(mishap.words) == if first_copies.has(mishap.words) { 1 } else { 0 }
      }
    }
  })
}

test "a message goes just when a copy from after its save is changed" (steps: Steps)
    with scenarios {
  check_messages(steps)
}

test "two messages in the same words count as the later, even for the same save" with scenarios {
  mishap = each(Mishap.all)
  between = each(Step.change_copy(0), Step.change_copy(1), Step.save_untouched(0))
  check_messages([:mishap(mishap), between, :mishap(mishap), :change_copy(u8(each(0..=3)))])
}

// A revision as the last release stored it, in base 64, and its text.
const old_revision = """
  hMYN2XAre5+zgnZrZLwDG3yOYUeGswi7MAs8g0xCUtjHAGAFogRsLX82zj6xe0NQaWWD3zDMObLyRGJlZWYawMYtwIQyoQWu
  AKsrzDnYXaTNAaECzDmkjBrAxi2C/AGyxQBKMjAyNy0wMS0wNBrAxi0DwNdvQ3BpZUNQaWWD3zDMObLyRm9uaW9ucxngLsBF
  5KEFrgCrK8w52F2kzQGhAsw5pIwZ4C6C/AGyxQBKMjAyNy0wMS0wNBngLgTA129DcGllYVhEYSBzYXZlIGhhZCBubyBrbm93
  biByZXZpc2lvbiBsaW5lLCBzbyBvbmx5IGl0cyBuZXcgbGluZXMgd2VyZSB0YWtlbi6jBa4AUB3YXeCTy5oAgubSPfaDp2Yg
  nXvHQMAu50BPMjAyNy0wMS0wNDogUGllAEDgAILm0j32g6dmIJ17x0DALudAQAHg4ACC5tI99oOnZiCde8dAwC7nQEsjIyBT
  aG9wcGluZwLg4KYCUB0XMoLm0j32g6dmIJ17x0DALudATzIwMjctMDEtMDQ6IFBpZcFEEwCC5tI99oOnZiCde8dAwC7nQEDB
  RBMBgubSPfaDp2YgnXvHQMAu50BLIyMgU2hvcHBpbmfBRBMCgubSPfaDp2YgnXvHQMAu50BYTz4gV2F0Y2hlcjogYSBzYXZl
  IGhhZCBubyBrbm93biByZXZpc2lvbiBsaW5lLCBzbyBvbmx5IGl0cyBuZXcgbGluZXMgd2VyZSB0YWtlbi7AFiyC5tI99oOn
  ZiCde8dAwNdvRi0gW3hdIFQ1MDAgZyBiZWVmIChmb3IgUGllKcF1WaEFrgCrK8w52F2kzQGhAsw5pIwawMYtgvwBssUASjIw
  MjctMDEtMDQawMYtA8DXb4Lm0j32g6dmIJ17x0DA129GLSBbeF0gUjIgb25pb25zIChmb3IgUGllKcF1WaEFrgCrK8w52F2k
  zQGhAsw5pIwZ4C6C/AGyxQBKMjAyNy0wMS0wNBngLgTA129YIGVjYTM4OWJkOGIwYmNlOGQ4OThlZjZmMTM5YjVlNmNi
  """

const old_text = """
  2027-01-04: Pie

  ## Shopping
  > Watcher: a save had no known revision line, so only its new lines were taken.
  - [x] 500 g beef (for Pie)
  - [x] 2 onions (for Pie)

  Revision 3-47618e7c (please leave this line as it is)
  """

test "a history from before meals had dates follows the same rules" with scenarios {
  before_first_run(burgers_and_soap, () => {
    stored = codec.from_base64(old_revision.replace("\n", "")) else panic("it's base 64")
    write_file("{history}/3", stored)

    // This is the recipe that the revision was made with.
    write_file("home/recipes/pie.txt", "- 500 g beef\n- 2 onions\n")
    if each(true, false) {
      put(plan, "{old_text}\n")
      expect opened() == "{old_text}\n"
    }

    put(plan, old_text.replace("01-04", "01-11"))
    expect list() == "- [ ] 500 g beef (for Pie)|- [ ] 2 onions (for Pie)"
  })
}

const groceries_file = "home/groceries.txt"

test "the watcher follows a groceries.txt that's added, changed or removed" with scenarios {
  before_first_run(burgers_and_soap, () => {
    _ = start_watching()
    for name in ["mince", "steak"] {
      expect rewrites_within(900ms, () => write_file(groceries_file, "- {name} = beef")) == 1
      expect list() == "- [ ] 300 g {name} (for Burgers)|- [ ] soap"
      expect read_file(groceries_file) == "- {name} = beef"
    }

    expect rewrites_within(900ms, () => remove_file(groceries_file)) == 1
    expect list() == "- [ ] 300 g beef (for Burgers)|- [ ] soap"
  })
}

const unusable = "> Watcher: groceries.txt can't be used (it isn't UTF-8 text), so"

test "an unusable groceries.txt gives way to the last usable one, if any" with scenarios {
  before_first_run(burgers_and_soap, () => {
    put(groceries_file, "\0")
    expect list() == "{unusable} it's ignored.|- [ ] 300 g beef (for Burgers)|- [ ] soap"
    put(groceries_file, "- mince = beef")
    if each(true, false) { remove_file(groceries_file) }
    _ = settle()
    put(groceries_file, "\0")
    expect list()
      == "{unusable} the last usable one applies.|- [ ] 300 g mince (for Burgers)|- [ ] soap"
  })
}

test "a plan that's called groceries.txt isn't read as its own groceries" with scenarios {
  before_first_run(burgers_and_soap, () => {
    write_file(groceries_file, "Mon: Burgers\n## Shopping\n- mince = beef\n")
    expect run_command("{command} --plan groceries.txt").exit_code == 0
    expect read_file(groceries_file)?.contains("## Shopping\n- [ ] 300 g beef (for Burgers)\n")
      == true
  })
}

test "a thing that's left off in two units is named once" with scenarios {
  after_first_run("Mon: Stew", () => {
    put(groceries_file, "- filling = beef = onions")
    retype("- [ ] 2 filling (for Stew)\n- [ ] 500 g filling (for Stew)\n", "")
    expect list() == left_off("filling")
  })
}

fn left_off(names: Str) -> Text {
  "> Watcher: left off the list: {names}. Delete this line to undo that."
}

const beef_at_home = "> Watcher: should be at home: beef."

test "things at home get one message, which changes nothing if it's deleted" with scenarios {
  after_first_run("Mon: Stew", () => {
    retype("[ ] 500 g beef (for Stew)\n- [ ] 2 onions (for Stew)", "[x] 500 g beef (for Stew)")
    before = list()
    put(groceries_file, "# At home\n- Onions\n- leeks\n- beef")
    retype("{list()}\n", "")
    expect list() == "> Watcher: should be at home: beef, Onions."
    put(groceries_file, "")
    expect list() == before
  })
}

test "a new week clears a check that's hidden at home, unless it's from an old copy"
    with scenarios {
  after_first_run("Mon: Stew", () => {
    retype("[ ]", "[x]")
    put(groceries_file, "# At home\n- beef")
    expect list() == "{beef_at_home}|- [x] 2 onions (for Stew)"
    new_week = without_section(opened())
    is_old = each(true, false)
    if is_old { put(groceries_file, "") }
    put(plan, new_week)
    put(groceries_file, "")
    expect list() == if is_old { open_stew.replace("[ ] 500", "[x] 500") } else { open_stew }
  })
}

fn without_section(text: Str) -> Text {
  "{text.cut_text("## Shopping").0}Revision {text.split_text("Revision ")[1]}"
}

const shop = """
  # Produce
  - onions = onion = medium onion
  - garlic = garlic clove
  - carrots
  # Meat
  - beef = ground beef
  # Dairy
  - sour cream
  # At home
  - salt
  """

const both_meals = "Mon: Nachos\nTue: Tacos"
const salt_at_home = "> Watcher: should be at home: salt."
const all_produce = "### Produce|- [ ] 3 onions (for Nachos, Tacos)"
const all_meat = "### Meat|- [ ] 1 lb 12 oz beef (for Nachos, Tacos)"
const nachos_other = "### Other|- [ ] 1 can beans, drained (for Nachos)"
const all_other = "{nachos_other}|- [ ] 1 red onion (for Tacos)"
const whole_list = "{salt_at_home}|{all_produce}|{all_meat}|{all_other}"

test "each thing has one row under its aisle, and a check stays with its meal" with scenarios {
  after_first_run(both_meals, groceries: shop, () => {
    expect list() == whole_list
    retype("[ ] 1 lb", "[x] 1 lb")
    retype("Tue: Tacos\n", "")
    expect list()
      == "{salt_at_home}|### Produce|- [ ] 1 onion (for Nachos)"
        + "|### Meat|- [x] 1 lb beef (for Nachos)|{nachos_other}"
  })
}

test "a thing's units add up if they convert, and other lines keep their words" with scenarios {
  after_first_run("Mon: Dip", groceries: shop, () => {
    expect list()
      == "### Produce|- [ ] 2-3 carrots, peeled (for Dip)|- [ ] 7 cloves garlic (for Dip)"
        + "|### Dairy|- [ ] 50 g sour cream (for Dip)|- [ ] 10 tbsp 1 1/2 tsp sour cream (for Dip)"
        + "|### Other|- [ ] 1-2 tsp salt (for Dip)|- [ ] 2 boneless, skinless thighs (for Dip)"
        + "|- [ ] 1 tsp cumin (for Dip)|- [ ] 1 tbsp cumin (for Dip)"
    retype("Mon: Dip", "Mon: Dip x2")
    expect list().contains(
      "### Dairy|- [ ] 100 g sour cream (for Dip)|- [ ] 1 cup 5 tbsp sour cream (for Dip)|### Other"
    )
  })
}

test "a copy from before groceries.txt acts on just the amounts of its own rows" with scenarios {
  after_first_run(both_meals, () => {
    saved =
      opened().replace("[ ] 1 onion,", "[x] 1 onion,").replace("- [ ] 12 oz beef (for Tacos)\n", "")
    put(groceries_file, shop)
    put(plan, saved)
    expect list()
      == "{salt_at_home}|{left_off("beef")}"
        + "|### Produce|- [x] 1 onion (for Nachos)|- [ ] 2 onions (for Tacos)"
        + "|### Meat|- [ ] 1 lb beef (for Nachos)|{all_other}"
    remove_file(groceries_file)
    expect list_in(settle()) == "{left_off("beef")}|{list_in(saved)}"
  })
}

test "a thing that moves home and back keeps its check, until a new week" with scenarios {
  after_first_run(both_meals, groceries: shop, () => {
    retype("[ ] 1 lb", "[x] 1 lb")
    checked = list()
    beef = "\n- beef = ground beef"
    put(groceries_file, shop.replace(beef, "") + beef)
    expect list() == "> Watcher: should be at home: beef, salt.|{all_produce}|{all_other}"
    put(groceries_file, shop)
    expect list() == checked
    put(plan, without_section(opened()))
    expect list() == whole_list
  })
}

test "a mistake in groceries.txt gets a message, and leaves the rows alone" with scenarios {
  after_first_run(both_meals, groceries: shop, () => {
    put(groceries_file, shop.replace("# Meat", "# Meat\n- shallots = onion"))
    expect list()
      == "> Watcher: onion is on more than one line of groceries.txt, so the first is used."
        + "|{whole_list}"
    put(groceries_file, shop)
    expect list() == whole_list
    write_file(groceries_file, [0xff, 0xfe])
    expect list_in(settle()) == "{unusable} the last usable one applies.|{whole_list}"
  })
}

test "an old copy's line waits under Other until its aisle is back" with scenarios {
  after_first_run("Mon: Nachos", groceries: shop, () => {
    saved = opened()
      .replace("### Produce\n- [ ] 1 onion (for Nachos)\n", "")
      .replace("[ ] 1 lb beef (for Nachos)", "[x] 1 lb beef (for Nachos)\n- [ ] ham")
    put(
      plan,
      opened().replace("Mon: Nachos", both_meals).replace("### Meat", "- [ ] apples\n### Meat"),
    )
    put(groceries_file, shop.replace("Meat", "Butcher"))
    put(plan, saved)
    start =
      "{salt_at_home}|{left_off("onions")}|### Produce|- [ ] 2 onions (for Tacos)|- [ ] apples"
    beef = "- [x] 1 lb beef (for Nachos)|- [ ] 12 oz beef (for Tacos)"
    expect list() == "{start}|### Butcher|{beef}|{all_other}|- [ ] ham"
    put(groceries_file, shop)
    expect list() == "{start}|### Meat|{beef}|- [ ] ham|{all_other}"
  })
}

test "a typed line stays below its aisle's rows, and keeps the aisle on the list" with scenarios {
  after_first_run("Mon: Nachos", groceries: shop, () => {
    put(
      plan,
      opened()
        .replace("Produce\n", "Produce\n- [ ] 2 onions\n")
        .replace("\n\nRev", "\n- [ ] carrots\n\nRev"),
    )
    expect list()
      == "{salt_at_home}|### Produce|- [ ] 1 onion (for Nachos)|- [ ] 2 onions"
        + "|### Meat|- [ ] 1 lb beef (for Nachos)|{nachos_other}|- [ ] carrots"
    for deleted in ["Mon: Nachos\n", "### Produce\n"] {
      retype(deleted, "")
      expect list() == "### Produce|- [ ] 2 onions|### Other|- [ ] carrots"
    }
  })
}

test "a meal that moves a week takes its own amount out of a checked row" with scenarios {
  after_first_run("2027-01-04: Nachos\n2027-01-05: Tacos", groceries: shop, () => {
    retype("[ ] 1 lb", "[x] 1 lb")
    retype("2027-01-04", "2027-01-11")
    meat = "### Meat|- [x] 12 oz beef (for Tacos)|- [ ] 1 lb beef (for Nachos)"
    expect list() == whole_list.replace(all_meat, meat)
  })
}

const shopped = """
  Mon: Chili
  - [x] thaw the beef

  ## Shopping
  ### Produce
  - [ ] 2 onions (for Chili)
  - [x] pears
  - [ ] apples
  ### Meat
  - [x] 1 lb beef (for Chili)
  - [x] ham
  ### Other
  - [x] coffee
  - [ ] foil
  ask about boxes

  ## Chores
  - [x] bins
  """

const tidied = """
  Mon: Chili
  - [x] thaw the beef

  ## Shopping
  > Watcher: cleared: pears, ham, coffee.
  ### Produce
  - [ ] 2 onions (for Chili)
  - [ ] apples
  ### Meat
  - [x] 1 lb beef (for Chili)
  ### Other
  - [ ] foil
  ask about boxes

  ## Chores
  - [x] bins
  """

const onions_row = "- [ ] 2 onions (for Chili)\n"

fn above_revision_line() -> Text { opened().cut_text("\n\nRevision ").0 }

const two_aisles = "# Produce\n- onions\n# Meat\n- beef"

fn type_shopped_plan() {
  retype(above_revision_line(), shopped)
  expect above_revision_line() == shopped
}

test "one write clears the checked items of the shopping section, and names them" with scenarios {
  after_first_run("Mon: Chili", groceries: two_aisles, () => {
    type_shopped_plan()
    _ = start_watching()
    saved = opened().replace("## Shopping", "## Shopping\nclear checked")
    expect rewrites_within(900ms, () => write_file(plan, saved)) == 1
    wait(1m)
    expect opened().starts_with("{tidied}\n\nRevision 3-")
  })
}

test "two requests count as one, and go by what their own save checks and types" with scenarios {
  after_first_run("Mon: Chili", groceries: two_aisles, () => {
    type_shopped_plan()
    saved = opened()
      .replace("[ ] apples", "[x] apples")
      .replace("[ ] 2 onions", "[x] 2 onions")
      .replace("[x] ham", "[ ] ham")
      .replace("foil", "foil\n- [x] gum")
      .replace("bins", "bins\nclear checked")
    put(plan, "  Clear Checked \n{saved}")
    expect above_revision_line()
      == tidied
        .replace("ham, coffee.", "apples, coffee, gum.")
        .replace("[ ] 2 onions (for Chili)\n- [ ] apples", "[x] 2 onions (for Chili)")
        .replace("### Other", "- [ ] ham\n### Other")
  })
}

test "a request acts once, and a cleared item can be typed again" with scenarios {
  after_first_run("Mon: Chili", groceries: two_aisles, () => {
    type_shopped_plan()
    for _ in 0..2 { retype("## Shopping", "## Shopping\nclear checked") }
    message = "cleared: pears, ham, coffee."
    expect above_revision_line() == tidied.replace(message, "nothing was cleared.")

    retyped = tidied.replace("> Watcher: {message}\n", "").replace("foil", "foil\n- [ ] coffee")
    retype("foil", "foil\n- [ ] coffee")
    expect above_revision_line() == retyped
    retype("[ ] coffee", "[x] coffee")
    expect above_revision_line() == retyped.replace("[ ] coffee", "[x] coffee")
  })
}

test "with a bullet, a checkbox or other words, it's an ordinary line" with scenarios {
  after_first_run("Mon: Chili", groceries: two_aisles, () => {
    type_shopped_plan()
    typed = "foil\n- [ ] clear checked\n- clear checked\nclear checked items"
    retype("foil", typed)
    expect above_revision_line() == shopped.replace("foil", typed)
  })
}

test "clearing reaches below a typed ### heading, in a save that deletes a row" with scenarios {
  after_first_run("Mon: Chili", groceries: two_aisles, () => {
    type_shopped_plan()
    typed = "boxes\n### Pharmacy\n- [x] aspirin\nclear checked"
    put(plan, opened().replace("boxes", typed).replace(onions_row, ""))
    expect above_revision_line()
      == tidied
        .replace("coffee.", "coffee, aspirin.\n{left_off("onions")}")
        .replace(onions_row, "")
        .replace("boxes", "boxes\n### Pharmacy")
  })
}

test "a request can take a meal's place, and an aisle that's left empty goes" with scenarios {
  after_first_run("Mon: Chili", groceries: two_aisles, () => {
    type_shopped_plan()
    retype("Mon: Chili", "clear checked")
    expect above_revision_line()
      == tidied
        .replace("Mon: Chili\n", "")
        .replace(onions_row, "")
        .replace("### Meat\n- [x] 1 lb beef (for Chili)\n", "")
  })
}

test "whatever fails while items are cleared, the next run has one message for them"
    with scenarios {
  after_first_run("Mon: Chili", groceries: two_aisles, () => {
    type_shopped_plan()
    write_file(plan, "clear checked\n{opened()}")
    _ = simulate(() => run_command(command))
    _ = settle()
    expect above_revision_line() == tidied
  })
}

test "the same request saved twice clears once, and gets no second message" with scenarios {
  after_first_run("Mon: Chili", groceries: two_aisles, () => {
    type_shopped_plan()
    saved = "clear checked\n{opened()}"
    for _ in 0..2 { put(plan, saved) }
    expect above_revision_line() == tidied
  })
}

test "if it finds nothing to clear, its message counts as the later save's" with scenarios {
  after_first_run("Mon: Stew", () => {
    saved = "clear checked\n{opened()}"
    put(plan, saved)
    between = opened()
    put(plan, saved)
    put(plan, between + "milk")
    expect list() == "> Watcher: nothing was cleared.|{open_stew}|milk"
  })
}

const cake_file = "home/recipes/cake.txt"

test "a step of the method isn't something to buy" with scenarios {
  heading = each("## Preparation", "**Method**", "**Directions:**")
  after_first_run("Mon: Cake", () => {
    put(cake_file, "- 2 eggs\n{heading}\n- Heat the oven")
    expect list() == "- [ ] 2 eggs (for Cake)"
  })
}

test "another heading in bold doesn't end the ingredients" with scenarios {
  after_first_run("Mon: Cake", () => {
    put(cake_file, "- 2 eggs\n**Icing**\n- 100 g sugar")
    expect list() == "- [ ] 2 eggs (for Cake)|- [ ] 100 g sugar (for Cake)"
  })
}

test "two cakes need twice all of an amount, however it's written" with scenarios {
  (line, row) = each(
    ("200 g/7 oz flour", "2 x 200 g/7 oz flour"),
    ("1 cup/240 ml milk", "2 x 1 cup/240 ml milk"),
    ("1 pound, 4 ounces pork", "2 x 1 pound, 4 ounces pork"),
    ("1 and a half cups oats", "2 x 1 and a half cups oats"),
    ("2 sticks (226 g) butter", "2 x 2 sticks (226 g) butter"),
    ("1 can (400 g) tomatoes", "2 cans (400 g) tomatoes"),
    ("1 cup half and half", "2 cups half and half"),
    ("200 g 70% chocolate", "400 g 70% chocolate"),
  )
  after_first_run("Mon: Cake|Tue: Cake", () => {
    put(cake_file, "- {line}")
    expect list() == "- [ ] {row} (for Cake)"
  })
}

test "a check that's dropped doesn't take a newer copy's check with it" with scenarios {
  after_first_run("2027-01-01: Chili", () => {
    ann = opened()
    retype("01-01", "01-05")
    bo = opened()
    retype("01-05", "01-09")
    rows = "- [ ] 1 lb beef (for Chili)|- [ ] 2 onions (for Chili)"
    put(plan, ann.replace("[ ] 1 lb", "[x] 1 lb"))
    expect list() == rows
    put(plan, bo.replace("[ ]", "[x]"))
    expect list() == "{moved_to("Chili", "2027-01-09")}|{rows.replace("[ ]", "[x]")}"
  })
}

fn is_row(line: Str) -> Bool { line.contains(" (for ") }

// The plan without its rows and its revision line.
fn outline() -> Text {
  above_revision_line().lines().filter(line => not is_row(line)).join("|")
}

// Ann and Bo each replace some of one revision's text, and save in either order. Returns their
// texts.
fn both_save_once(ann: [(Str, Str)], bo: [(Str, Str)]) -> List<Text> {
  saves = each([ann, bo], [bo, ann]).map(changes => {
    var text = opened().replace("\n", "|")
    for (before, after) in changes {
      expect text.contains(before)
      text = text.replace(before, after)
    }

    text.replace("|", "\n")
  })

  for text in saves { put(plan, text) }
  saves
}

// Here they then save the same texts again, which has to change no line.
fn both_save(ann: [(Str, Str)], bo: [(Str, Str)]) {
  saves = both_save_once(ann, bo)
  merged = above_revision_line()
  for text in saves {
    put(plan, text)
    expect above_revision_line() == merged
  }
}

test "a dinner stays in this week, though someone starts the next where it was typed"
    with scenarios {
  after_first_run("## Shopping|- [ ] foil||## This week|Mon: Chili", () => {
    both_save(
      [("Mon: Chili", "Mon: Chili|Fri: Pie")],
      [("Mon: Chili", "Mon: Chili||## Next week|Mon: Soup")],
    )
    expect outline()
      == "## Shopping|- [ ] foil||## This week|Mon: Chili|Fri: Pie||## Next week|Mon: Soup"
  })
}

const fortnight = "## This week|### Dinners|Mon: Chili||## Next week|### Dinners|Mon: Soup"

test "the same dinner typed in two weeks is two, and typed in one week is one" with scenarios {
  (above_bos, apples) = each(("Mon: Soup", 6), ("Mon: Chili", 3))
  after_first_run(fortnight, () => {
    both_save([("Mon: Chili", "Mon: Chili|Fri: Pie")], [(above_bos, "{above_bos}|Fri: Pie")])
    next_pie = if apples == 6 { "|Fri: Pie" } else { "" }
    expect outline() == "{fortnight.replace("Chili", "Chili|Fri: Pie")}{next_pie}||## Shopping"
    expect list().starts_with("- [ ] {apples} apples (for Pie)|")
  })
}

const last_week = "## Week of 4 Jan|Mon: Chili|Tue: Pie|"

test "deleting last week leaves all of the week that has replaced it" with scenarios {
  after_first_run(last_week, () => {
    this_week = "## Week of 11 Jan|Mon: Chili|Tue: Soup|"
    both_save([(last_week, this_week)], [(last_week, "")])
    expect outline() == "{this_week}|## Shopping"
    expect list()
      == "- [ ] 1 lb beef (for Chili)|- [ ] 2 leeks (for Soup)|- [ ] 2 onions (for Chili)"
  })
}

test "rewording a heading doesn't keep a line that's deleted below it" with scenarios {
  after_first_run(last_week, () => {
    both_save([("4 Jan", "11 Jan")], [("Tue: Pie|", "")])
    expect outline() == "## Week of 11 Jan|Mon: Chili||## Shopping"
  })
}

test "peas stay on the list, though someone deletes those in the freezer" with scenarios {
  after_first_run("## Shopping|- [ ] foil||## Freezer|- peas|- fish", () => {
    both_save([("- peas|", ""), ("foil", "foil|- [ ] peas")], [("- peas|", "")])
    expect outline() == "## Shopping|- [ ] foil|- [ ] peas||## Freezer|- fish"
  })
}

test "the list doesn't take the freezer's steaks" with scenarios {
  freezer = "||## Freezer|### Meat|- [x] 2 steaks"
  after_first_run("Mon: Chili||## Shopping|- [ ] foil{freezer}", groceries: two_aisles, () => {
    aisles = "### Produce|- [ ] 2 onions (for Chili)|### Meat|- [ ] 1 lb beef (for Chili)"
      + "|### Other|- [ ] foil"
    expect list() == "{aisles}{freezer}"
    put(plan, "clear checked\n{opened()}")
    expect list() == "> Watcher: nothing was cleared.|{aisles}{freezer}"
  })
}

// An earlier release stored this plan's ham below the chores, and showed it by its aisle.
const revision_with_ham = """
  hMYN2XAre5+zgnZrZLwDG1gIgCOKAACzCLswCzzuSINMQlInWjHB2McCAGAFgpMHRqIBg5lw/HtO0WCiAmwtU6JBQsFJBUFi
  QUHBSQVBYWBgYGNFIyMjIEFFIyMjIEJJIyMjIE90aGVyYKUGrgBQHdhd4JPLmlOiAILm0j32g6dmIJ17x0DALudASyMjIFNo
  b3BwaW5nAODgwIhFAILm0j32g6dmIJ17x0DALudARXBlYXJzAeDgwUkFQWEAgubSPfaDp2YgnXvHQMAu50BJIyMgQ2hvcmVz
  A+ACwIhFAILm0j32g6dmIJ17x0DALudARGJpbnME4ALAiEUAgubSPfaDp2YgnXvHQMAu50BDaGFtAuDgwUkFQWKoAlAdFzKC
  5tI99oOnZiCde8dAwC7nQEsjIyBTaG9wcGluZ8FEEwCC5tI99oOnZiCde8dAwC7nQEUjIyMgQsFdiMFJBUFigubSPfaDp2Yg
  nXvHQMAu50BDaGFtwUQTAoLm0j32g6dmIJ17x0DALudARSMjIyBBwV2IwUkFQWGC5tI99oOnZiCde8dAwC7nQEVwZWFyc8FE
  EwGC5tI99oOnZiCde8dAwC7nQEkjIyMgT3RoZXLBXYjAiEWC5tI99oOnZiCde8dAwC7nQEkjIyBDaG9yZXPBRBMDgubSPfaD
  p2YgnXvHQMAu50BEYmluc8FEEwRYIGFhYWE1MDkwNjZjODU2ZTljYTc5MDBhYTUxNGJmNzBl
  """

test "a history from before that keeps each line in the section that showed it" with scenarios {
  before_first_run(burgers_and_soap, () => {
    stored = codec.from_base64(revision_with_ham.replace("\n", "")) else panic("it's base 64")
    write_file("{history}/3", stored)
    write_file(groceries_file, "# B\n# A")
    shown = "## Shopping|### B|ham|### A|pears|### Other|## Chores|bins"
    text = "{shown.replace("|", "\n")}\n\nRevision 3-23800858 (please leave this line as it is)\n"
    put(plan, text)
    expect opened() == text
    put(groceries_file, "# A")
    put(plan, text.replace("ham", "ham\npork"))
    expect list() == "### A|pears|### Other|ham|pork|## Chores|bins"
  })
}

const rolled_list = "- [ ] 3 apples (for Pie)|- [ ] 2 lb beef (for Chili)"
  + "|- [ ] 2 leeks (for Soup)|- [ ] 4 onions (for Chili)"

test "an old copy's dinner follows its week up the plan, if the headings have dates"
    with scenarios {
  weeks = "## 4 Jan|Mon: Chili|Tue: Pie||## 11 Jan|Mon: Soup|Wed: Pie"
  after_first_run(weeks, () => {
    both_save(
      [(weeks, "## 11 Jan|Mon: Soup|Wed: Pie||## 18 Jan|Mon: Chili")],
      [("Wed: Pie", "Wed: Pie|Fri: Chili")],
    )
    expect outline() == "## 11 Jan|Mon: Soup|Wed: Pie|Fri: Chili||## 18 Jan|Mon: Chili||## Shopping"
    expect list() == rolled_list
  })
}

test "an old copy's dinner stays under Next week, though that week's meals have moved up"
    with scenarios {
  weeks = "## This week|Mon: Chili|Tue: Pie||## Next week|Mon: Soup|Wed: Pie"
  after_first_run(weeks, () => {
    // Ann's save moves the blank line, and a second save would move it again.
    _ = both_save_once(
      [(weeks, "## This week|Mon: Soup|Wed: Pie||## Next week|Thu: Chili")],
      [("Wed: Pie", "Fri: Chili")],
    )
    expect outline()
      == "## This week|Mon: Soup|Wed: Pie||## Next week|Fri: Chili|Thu: Chili||## Shopping"
    expect list() == rolled_list
  })
}

test "a new chore isn't cleared, though someone has moved the list below the chores"
    with scenarios {
  first = "## Shopping|- [x] foil||## Chores|- [ ] bins"
  after_first_run(first, () => {
    both_save(
      [("bins", "bins|- [x] plumber")],
      [(first, "## Chores|- [ ] bins||## Shopping|- [x] foil")],
    )
    put(plan, "clear checked\n{opened()}")
    expect outline() == "## Chores|- [ ] bins|- [x] plumber||## Shopping|> Watcher: cleared: foil."
  })
}

test "an old copy's check reaches neither a dinner that has crept a week away nor a new one"
    with scenarios {
  after_first_run("2027-01-01: Pie|2027-03-01: Pie", () => {
    ann = opened()
    retype("01-01", "01-05")
    retype("01-05", "01-09")
    retype("03-01: Pie", "03-01: Pie\n2027-05-01: Pie")
    put(plan, ann.replace("[ ] 6 apples", "[x] 6 apples"))
    expect list() == "- [x] 3 apples (for Pie)|- [ ] 6 apples (for Pie)"
  })
}

test "a request may follow a byte-order mark, and its line endings are kept" with scenarios {
  after_first_run("## Shopping|- [x] ham|- [ ] foil", () => {
    put(plan, "\u{feff}clear checked\n{opened()}".replace("\n", "\r\n"))
    expect opened().cut_text("Revision ").0
      == "## Shopping\r\n> Watcher: cleared: ham.\r\n- [ ] foil\r\n\r\n"
    expect opened().ends_with("as it is)\r\n")
  })
}

test "two plans in one folder each have their own history" with scenarios {
  after_first_run("Mon: Chili", () => {
    write_file("home/party.txt", "Sat: Pie")
    expect run_command("{command} --plan party.txt").exit_code == 0
    party = read_file("home/party.txt") else panic("it's there")
    for name in ["plan", "party"] {
      expect read_file_bytes("home/.{name}.txt.history/1") is not none
    }

    put(plan, party.replace("(for Pie)", "(for Pie)\n- [ ] hats"))
    expect above_revision_line() == """
      Sat: Pie
      Mon: Chili

      ## Shopping
      > Watcher: a save had no known revision line, so only its new lines were taken.
      - [ ] 3 apples (for Pie)
      - [ ] 1 lb beef (for Chili)
      - [ ] 2 onions (for Chili)
      - [ ] hats
      """
    expect read_file("home/party.txt") == party
  })
}
