// Reads the recipes and groceries.txt, which are beside the plan, and says what's wrong with a
// recipe's files.
import io
import printf
import ./groceries { GroceryFile }
import ./meals { Dish }
import ./recipes { Ingredient }

pub const folder_name = "recipes"

// What the recipes' folder holds, by the recipes' keys, and what groceries.txt does.
pub data Cookbook {
  readings: Map<Text, Reading> = Map(),  // of those on the menu
  names: Map<Text, List<Text>> = Map(),  // of their files, of which the first is read
  filed: Set<Text> = Set(),              // all that have a file
  groceries: GroceryFile = :missing,
}

pub fn Cookbook.get(self, key: Str) -> read Reading? { @readings.get(key) }

// What a recipe's file says, or why it can't be read.
pub type Reading = ingredients(List<Ingredient>) | unreadable(Text)

// Reads the recipes with these keys. One that has no file is left out. A failure is reported in the
// plan, where the family will see it, and doesn't hold up anyone's save.
pub fn load(top: io.Folder, keys: [Text]) -> Cookbook {
  entries = top.list(folder_name) catch e {
    if e.reason is :missing { return Cookbook {} }
    return Cookbook { readings: Map.of(keys, key => (key, :unreadable("{e}"))) }
  }

  wanted = Set.of(keys)
  var cookbook = Cookbook {}
  for io.Entry { name, stat } in entries {
    key = recipes.key(name.strip_suffix(".txt") else name.strip_suffix(".md") else name)
    if stat.kind is not :folder { cookbook.filed.add(key) }
    if wanted.has(key) { cookbook.names.get_or_insert(key, []).push(name) }
  }

  for key, names in cookbook.names {
    path = "{folder_name}/{names[0]}"
    cookbook.readings[key] = read_recipe(top, path)
  }

  cookbook
}

pub fn load_groceries(top: io.Folder) -> GroceryFile {
  text = read_text(top, groceries.file_name) catch e {
    return if e.is_missing { :missing } else { :unusable(e.reason) }
  }

  :usable(groceries.parse(text))
}

data Unusable { reason: Text, is_missing: Bool = false }

fn read_text(top: io.Folder, path: Str) -> Text {
  finished = read_finished(top, path) catch e {
    fail Unusable { reason: "{e.reason}", is_missing: e.reason is :missing }
  }

  contents = finished else fail Unusable { reason: "it's still being written" }
  if contents.utf8() is some(text) and not text.has(0) { return text }
  fail Unusable { reason: "it isn't UTF-8 text" }
}

fn read_finished(top: io.Folder, path: Str) -> List<u8>? {
  contents = top.read(path)
  if top.is_open_for_writing(path) == true or top.read(path) != contents { none } else { contents }
}

fn read_recipe(top: io.Folder, path: Str) -> Reading {
  text = read_text(top, path) catch e { return :unreadable(e.reason) }

  // An empty file is how to say that there's nothing to buy, as for leftovers.
  ingredients = recipes.parse(text)
  if ingredients.is_empty() and not text.is_blank() {
    return :unreadable("no line starts with \"- \"")
  }

  :ingredients(ingredients)
}

// Returns the messages about the menu's recipes. `listed` has those that the list has amounts for.
pub fn Cookbook.problems(self, menu: Map<Text, List<Dish>>, listed: Set<Text>) -> List<Text> {
  rivals = menu.filter_map((recipe, dishes) => rival_files(dishes[0].title, try @names.get(recipe)))
  rivals + menu.filter_map(
    (recipe, dishes) => problem_with(dishes[0].title, @get(recipe), listed.has(recipe))
  )
}

fn rival_files(title: Str, names: [Text]) -> Text? {
  if names.size < 2 { return none }
  ignored = names[1..].map(name => " and {name} is ignored").join("")

  // A line break in a name would come back as a handwritten line.
  choice = printf.replace_control_chars("{names[0]} is used{ignored}")
  "{title} has more than one file, so {choice}."
}

fn problem_with(title: Str, reading: Reading?, is_listed: Bool) -> Text? {
  problem = match reading {
    some(:ingredients(mentions)) if is_listed or mentions.is_empty() => return none
    some(:ingredients(_)) => "{title} needs too much to add up"
    some(:unreadable(reason)) => "can't use the recipe for {title} ({reason})"
    none => "there's no recipe for {title}"
  }

  outcome = if is_listed { "its earlier one is used" } else { "nothing is listed for it" }
  "{problem}, so {outcome}."
}
