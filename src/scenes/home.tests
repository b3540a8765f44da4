// A family's folder on a simulated machine, where the scenes run the real main.
import server/scenarios {
  CommandResult, HostProcess, main_host, read_file, run_command, start_command, wait, write_file,
}
import /src/main

pub const plan = "home/plan.txt"
pub const history = "home/.plan.txt.history"
pub const groceries_file = "home/groceries.txt"
pub const command = "home --once"

const nachos = "- 1 lb ground beef\n- 1 onion, diced\n- 1 tsp salt\n- 1 can beans, drained"
const tacos = "- 12 oz beef\n- 2 Medium Onions, finely chopped\n- 1 red onion\n- salt, to taste"

const dip = """
  - 1/2 cup sour cream
  - 2 tbsp sour cream, to serve
  - 1 1/2 tsp sour cream
  - 50 g sour cream
  - 3 cloves garlic, minced
  - 4 garlic cloves
  - 2-3 carrots, peeled
  - 2 boneless, skinless thighs
  - 1 tsp cumin
  - 1 tbsp cumin
  - 1-2 tsp salt
  """

// Runs a scene in a folder that has these recipes and this plan, in which "|" is a line break.
pub fn before_first_run(text: Str, groceries: Str? = none, scene: fn()) {
  lines = text.replace("|", "\n")
  var files: List<(Str, [u8])> = [
    (plan, lines),
    ("home/recipes/burgers.txt", "- 300 g beef\n"),
    ("home/recipes/chili.txt", "- 1 lb beef\n- 2 onions"),
    ("home/recipes/dip.txt", dip),
    ("home/recipes/leek-soup.txt", "- 3 leeks\n"),
    ("home/recipes/nachos.txt", nachos),
    ("home/recipes/pie.txt", "- 3 apples"),
    ("home/recipes/soup.txt", "- 2 leeks"),
    ("home/recipes/stew.txt", "- 500 g beef\n- 2 onions\n"),
    ("home/recipes/tacos.txt", tacos),
  ]
  if groceries is some(listed) { files.push((groceries_file, listed.bytes)) }
  scenarios.run(main.main, autostart: false, files: files, scene)
}

// Does the same, once the plan has had its first list.
pub fn after_first_run(text: Str, groceries: Str? = none, scene: fn()) {
  before_first_run(text, groceries, () => {
    settle_for_good()
    scene()
  })
}

pub const burgers_and_soap = "Mon: Burgers||## Shopping|- [ ] soap|"

pub const two_aisles = "# Produce\n- onions\n# Meat\n- beef"

pub fn opened() -> Text { read_file(plan) else panic("the plan is there") }

// The plan from its shopping heading to its revision line, with "|" for a line break.
pub fn list() -> Text { list_in(opened()) }

pub fn list_in(text: Str) -> Text {
  text.split_text("## Shopping\n")[1].split_text("\n\nRevision ")[0].replace("\n", "|")
}

pub fn above_revision_line() -> Text { opened().cut_text("\n\nRevision ").0 }

fn is_row(line: Str) -> Bool { line.contains(" (for ") }

// The plan without its rows and its revision line.
pub fn outline() -> Text {
  above_revision_line().lines().filter(line => not is_row(line)).join("|")
}

pub fn settle() -> Text {
  expect run_command(command).exit_code == 0
  opened()
}

// Settles the plan. A second run has to find nothing to do.
fn settle_for_good() {
  _ = settle()
  expect rewrites_within(1ms, () => { expect run_command(command) == CommandResult {} }) == 0
}

pub fn put(path: Str, text: Str) {
  write_file(path, text)
  settle_for_good()
}

// Reloads the plan, replaces some of its text and saves it.
pub fn retype(before: Str, after: Str) {
  expect opened().contains(before)
  put(plan, opened().replace(before, after))
}

pub fn start_watching() -> HostProcess {
  watcher = start_command("home")
  wait(1s)
  watcher
}

// Each rewrite of the plan leaves one of these, for at least a second.
fn displaced_files() -> Set<Text> {
  main_host()
    .edit_disk(disk => Set.of(disk.files.keys().filter(path => path.contains("/displaced/"))))
}

pub fn rewrites_within(time: Duration, change: fn()) -> Int {
  earlier = displaced_files()
  change()
  wait(time)
  displaced_files().difference(earlier).size
}

// Ann and Bo each replace parts of one revision, and save in either order. Returns their texts.
pub fn both_save_once(ann: [(Str, Str)], bo: [(Str, Str)]) -> List<Text> {
  saves = each([ann, bo], [bo, ann]).map(changes => {
    var text = opened().replace("\n", "|")
    for (before, after) in changes {
      expect text.contains(before)
      text = text.replace(before, after)
    }

    text.replace("|", "\n")
  })

  for text in saves { put(plan, text) }
  saves
}

// Here they then save the same texts again, which has to change no line.
pub fn both_save(ann: [(Str, Str)], bo: [(Str, Str)]) {
  saves = both_save_once(ann, bo)
  merged = above_revision_line()
  for text in saves {
    put(plan, text)
    expect above_revision_line() == merged
  }
}

pub const open_stew = "- [ ] 500 g beef (for Stew)|- [ ] 2 onions (for Stew)"

pub fn left_off(names: Str) -> Text {
  "> Watcher: left off the list: {names}. Delete this line to undo that."
}
