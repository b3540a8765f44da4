import system { FakeDisk }

with Fs, Disk, FileInfo, FileControl = FakeDisk.new()

fn loaded(key: Str) -> Text {
  match load(io.Folder.open_or_create("home"), [key]).get(key) {
    some(:ingredients(found)) => found.map(ingredient => ingredient.name).join(", ")
    some(:unreadable(reason)) => "unreadable: {reason}"
    none => "missing"
  }
}

test "a recipe is found by its file's name, and an editor's backups aren't recipes" {
  expect loaded("leek soup") == "missing"
  for name in ["leek-soup.txt~", ".leek-soup.txt.swp"] {
    Fs.files["home/recipes/{name}"] = "- x".bytes
  }

  expect loaded("leek soup") == "missing"
  Fs.files["home/recipes/{each("leek-soup.txt", "Leek Soup.md", "leek_soup")}"] = "- 2 leeks".bytes
  expect loaded("leek soup") == "leeks"
}

test "a recipe that can't be used says why" {
  Fs.files["home/recipes/empty"] = []
  Fs.files["home/recipes/prose"] = "2 leeks".bytes
  Fs.files["home/recipes/latin"] = ['-', ' ', 0xe8]
  Fs.files["home/recipes/wide"] = ['-', ' ', 'a', 0]
  Fs.files["home/recipes/folder/a"] = []
  expect loaded("empty") == ""
  expect loaded("prose") == `unreadable: no line starts with "- "`
  expect loaded(each("latin", "wide")) == "unreadable: it isn't UTF-8 text"
  expect loaded("folder").starts_with("unreadable")
}

test "a recipe that's half written isn't used" {
  io.make_folders("home/recipes")
  file = io.open_to_write("home/recipes/soup")
  file.add("- 2 le")
  expect loaded("soup") == "unreadable: it's still being written"
  file.add("eks")
  file.close()
  expect loaded("soup") == "leeks"
}

test "groceries.txt is missing, unusable or usable, even with no bullets" {
  top = io.Folder.open_or_create("home")
  expect load_groceries(top) == :missing
  file = io.open_to_write("home/groceries.txt")
  file.add("a note")
  expect load_groceries(top) == :unusable("it's still being written")
  file.close()
  expect load_groceries(top) == :usable(groceries.Groceries {})
  top.remove("groceries.txt")
  top.make_folders("groceries.txt")
  expect load_groceries(top) is :unusable(_)
}
