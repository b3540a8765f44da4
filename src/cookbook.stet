// Reads recipes from the folder beside the plan.
import io
import ./recipes
import ./shopping { Cookbook, Reading }

pub const folder_name = "recipes"

// Reads the recipes with these keys. One that has no file is left out. A failure is reported in the
// plan, where the family will see it, and doesn't hold up anyone's save.
pub fn load(top: io.Folder, keys: [Text]) -> Cookbook {
  entries = top.list(folder_name) catch e {
    if e.reason is :missing { return Cookbook {} }
    return Cookbook { readings: Map.of(keys, key => (key, :unreadable("{e}"))) }
  }

  wanted = Set.of(keys)
  var cookbook = Cookbook {}
  for io.Entry { name, stat } in entries {
    key = recipes.key(name.strip_suffix(".txt") else name.strip_suffix(".md") else name)
    if stat.kind is not :folder { cookbook.filed.add(key) }
    if wanted.has(key) { cookbook.names.get_or_insert(key, []).push(name) }
  }

  for key, names in cookbook.names {
    path = "{folder_name}/{names[0]}"
    cookbook.readings[key] = read_recipe(top, path) catch e { :unreadable("{e.reason}") }
  }

  cookbook
}

fn read_recipe(top: io.Folder, path: Str) -> Reading {
  contents = top.read(path)
  if top.is_open_for_writing(path) == true or top.read(path) != contents {
    return :unreadable("it's still being written")
  }

  text = contents.utf8() else return :unreadable("it isn't UTF-8 text")
  if text.has(0) { return :unreadable("it isn't UTF-8 text") }

  // An empty file is how to say that there's nothing to buy, as for leftovers.
  ingredients = recipes.parse(text)
  if ingredients.is_empty() and not text.is_blank() {
    return :unreadable("no line starts with \"- \"")
  }

  :ingredients(ingredients)
}
