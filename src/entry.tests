fn parts(line: Str) -> (Text, Checkbox) {
  entry = Entry(line)
  (entry.words, entry.style.checkbox)
}

test parts {
  "- [ ] milk"     => ("milk", :open)
  "  * [X]  milk " => ("milk", :checked)
  "-[x ]milk"      => ("milk", :checked)
  "[] milk"        => ("milk", :open)
  "- [✓] crème"    => ("crème", :checked)
  "- milk"         => ("milk", :absent)
  "milk"           => ("milk", :absent)
  "- [soy] milk"   => ("[soy] milk", :absent)
  "---"            => ("---", :absent)
  "   "            => ("", :absent)
}

test "any line is written back just as it was typed" (line: Text) {
  for start in ["", "- ", " * [x] ", "-[", "[ ]"] {
    expect Entry("{start}{line}").text() == "{start}{line}"
  }
}

test "the shopping heading may be plain or Markdown, but an item is never one" {
  expect Entry(each("## Shopping", "SHOPPING:", "# Shopping list ")).is_shopping_heading()
  expect not Entry(each("- [ ] shopping", "- shopping", "Shopping bags")).is_shopping_heading()
}
