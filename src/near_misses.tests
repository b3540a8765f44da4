import ./kitchen { Kitchen }

table First | text: Str    | is_day: Bool {
  short     | "Mon"        | true
  long      | "SATURDAY"   | true
  weds      | "weds"       | true
  date      | "2027-01-11" | true
  year      | "2027"       | false
  fish      | "Monkfish"   | false
  accented  | "Monté"      | false
  recipe    | "Pie"        | false
}

table Later   | text: Str             | is_recipe: Bool {
  pie         | "PIE"                 | true
  two_words   | "Crème  brûlée"       | true
  hyphen      | "CRÈME-BRÛLÉE"        | true
  apostrophe  | "Sam’s stew"          | true
  half        | "crème"               | false
  interrupted | "crème or brûlée"     | false
  prefix      | "piece"               | false
  suffix      | "magpie"              | false
  remark      | "out (no (more) pie)" | false
  no_file     | "toast"               | false
  day         | "Tue"                 | false
}

table Gap   | text: Str {
  space     | " "
  colon     | ": "
  dash      | " - "
  hyphen    | "-"
  long_dash | "—"
  slash     | "/"
  bold      | "**"
  italic    | "_"
  heading   | "## "
  remark    | "(Sam)"
}

test "a day and a recipe make a meal or a message, however they're punctuated" (
  start: Gap?,
  first: First,
  later: List<(Gap, Later)>,
  has_checkbox: Bool,
) {
  var kitchen = Kitchen("## Shopping")
  for key in ["crème brûlée", "sam's stew", "&"] { kitchen.book[key] = :ingredients([]) }
  words = "{start?.text else ""}{first.text}"
    + later.map(((gap, word)) => "{gap.text}{word.text}").join("")
  line = if has_checkbox { "- [ ] {words}" } else { words }
  kitchen.save("{line}\n{kitchen.open()}")

  is_meal = meals.meal_in(Entry(line)) is not none
  is_missed =
    first.is_day and later.any(((_, word)) => word.is_recipe) and not has_checkbox and not is_meal
  expect kitchen.open().count("isn't read as a meal") == if is_missed { 1 } else { 0 }
  expect kitchen.open().starts_with("{line}\n")
  if is_missed {
    expect kitchen.open().contains("> Watcher: \"{line.trim_prefix(" - ").trim()}\" isn't")
  }
}
