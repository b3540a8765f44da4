import ./kitchen { numbered }

fn cookbook() -> Map<Text, Reading> {
  Map.of_pairs([
    ("chili", :ingredients(recipes.parse("- 500 g beef\n- 1 onion\n- salt\n- salt"))),
    ("pie", :ingredients(recipes.parse("- 2 onions\n- 0.5 kg beef\n- 100 g beef"))),
    ("stew", :unreadable("permission denied")),
  ])
}

fn restocked(needs: [Need], meal_lines: Str, book: Map<Text, Reading> = cookbook()) -> Restocked {
  var next_id: Size = 0
  restock(needs, meals.menu(numbered(meal_lines)), Cookbook { readings: book }, edit next_id)
}

fn Restocked.listed(self) -> Text {
  (rows(@needs, [], Map()).map(row => row.words) + @problems).join("|")
}

fn listed(meal_lines: Str) -> Text { restocked([], meal_lines).listed() }

test listed {
  "Mon: Pie"                  => "600 g beef (for Pie)|2 onions (for Pie)"
  "Mon: Chili|Tue: Pie"       => "1.1 kg beef (for Chili, Pie)|3 onions (for Chili, Pie)|salt (for Chili)"
  "Mon: Chili x1/2"           => "250 g beef (for Chili)|1/2 onion (for Chili)|salt (for Chili x1/2)"
  "Mon: Pie|Tue: pie x2"      => "1.8 kg beef (for Pie)|6 onions (for Pie)"
  "Mon: Toast"                => "there's no recipe for Toast, so nothing is listed for it."
  "Mon: Pie x999999999999999" => "Pie needs too much to add up, so nothing is listed for it."
}

expect listed("Mon: Stew").starts_with("can't use the recipe for Stew (permission denied)")

test "a recipe whose file has gone is remembered while it's on the menu" {
  needs = restocked([], "Mon: Pie").needs
  expect restocked(needs, "Mon: Pie", Map()).needs == needs
  expect restocked(needs, "Mon: Pie x2", Map()).listed()
    == "1.2 kg beef (for Pie)|4 onions (for Pie)|there's no recipe for Pie, so its earlier one is used."
}

test "changing one meal leaves the other meals' needs as they were" {
  needs = restocked([], "Mon: Chili|Tue: Pie").needs
  after = restocked(needs, each("|Tue: Pie", "Mon: Chili x3|Tue: Pie")).needs
  expect after.filter(need => need.recipe == "pie") == needs.filter(need => need.recipe == "pie")
}

test "a meal that moves to another day takes its portions along" {
  needs = restocked([], "Mon: Chili|Tue: Pie").needs
  var moved = needs.filter(need => need.recipe == "pie")
  for edit need in moved {
    need.portions[0].allotments[0].meal = MealId { line: 0, day: "sat" }
  }

  expect restocked(needs, "Sat: Pie|Sun: Toast").needs == moved
}

test "a second look says the same of a missing recipe that needs too much" {
  too_much = "Mon: Pie x999999999999999"
  first = restocked(restocked([], "Mon: Pie").needs, too_much, Map())
  expect first.listed() == "there's no recipe for Pie, so nothing is listed for it."
  expect restocked(first.needs, too_much, Map()) == first
}

test "a recipe whose own amounts are too large to add up lists nothing" {
  text = "- 1 onion\n" + "- 999999999999999 g beef\n".repeat(2)
  expect restocked([], "Mon: Pie", Map.of_pairs([("pie", :ingredients(recipes.parse(text)))]))
      .listed()
    == "Pie needs too much to add up, so nothing is listed for it."
}

fn with_recipes(meal_lines: Str, soup: Str, stew: Str) -> Text {
  book: Map<Text, Reading> = Map.of_pairs([
    ("soup", :ingredients(recipes.parse(soup))),
    ("stew", :ingredients(recipes.parse(stew))),
  ])
  restocked([], meal_lines, book).listed()
}

test with_recipes {
  "Mon: Soup + Stew", "- 2-3 leeks", "- 2-3 leeks" => "2 x 2-3 leeks (for Soup, Stew)"
  "Mon: Soup", "- 2-3 leeks\n- 2-3 leeks", ""      => "2 x 2-3 leeks (for Soup)"
}

test "an amount that can't be added up says how many times it's needed" {
  words = each("2-3 leeks", "juice of 1 lemon", "1 lb 4 oz beef", "⅜ cup oil")
  (in_soup, in_stew, soups) = (each(1..=2), each(0..=2), each(1..=2))
  line = "- {words}\n"
  row = with_recipes("Mon: Soup x{soups}|Tue: Stew", line.repeat(in_soup), line.repeat(in_stew))
  times = soups * in_soup + in_stew
  expect row.cut_text(" (for ").0 == if times == 1 { words } else { "{times} x {words}" }
}

fn with_things(meal_lines: Str, soup: Str) -> Text {
  book: Map<Text, Reading> = Map.of_pairs([("soup", :ingredients(recipes.parse(soup)))])
  things = groceries.parse("- peas = pea\n- salt\n- pears\n- rice = rice kg").things
  rows(restocked([], meal_lines, book).needs, things, meals.menu(numbered(meal_lines)))
    .map(row => row.words)
    .join("|")
}

test with_things {
  "Mon: Soup", "- 1/2 peas, split"              => "1/2 pea (for Soup)"
  "Mon: Soup", "- 1 pea\n- 1/2 pea, split"      => "1 1/2 peas (for Soup)"
  "Mon: Soup", "- 1 can pea\n- 1 pear"          => "1 pears (for Soup)|1 can peas (for Soup)"
  "Mon: Soup", "- 1 tsp salt\n- Salt, to taste" => "salt (for Soup)|1 tsp salt (for Soup)"
  "Mon: Soup", "- salt\n- salt, to taste"       => "salt (for Soup)"
  "Mon: Soup x1/3", "- salt\n- salt, to taste"  => "salt (for Soup x1/3)"
  "Mon: Soup x2", "- salt, 1-2 tsp"             => "2 x salt, 1-2 tsp (for Soup)"
  "Mon: Soup", "- 2 rice kg\n- 500 g rice"      => "2.5 kg rice (for Soup)"
  "Mon: Soup", "- 1 cup rice\n- 1 oz rice"      => "1 cup rice (for Soup)|1 oz rice (for Soup)"
}

expect with_things("Mon: Soup", "- 999999999999999 cups rice\n- 1 tsp rice")
  == "999999999999999 cups 1 tsp rice (for Soup)"

test "a thing's total is exact for any fraction of a batch" {
  expect with_things("Mon: Soup x0.75", "- 1/8 tsp salt") == "3/32 tsp salt (for Soup)"
  expect with_things("Mon: Soup x1/3", "- 1/3 cup rice\n- 1 tsp rice")
    == "1 tbsp 2 2/3 tsp rice (for Soup)"
}

type Cuts = List<(u8, Bool)> where it.size <= 20

test "however a batch is split among meals, its things add up the same" (cuts: Cuts) {
  var meal_lines = "", left = 6000
  for (size, is_new_meal) in cuts {
    meal_lines.add("{if is_new_meal { "|Tue:" } else { " +" }} Soup x{Int(size) + 1}/6000")
    left -= Int(size) + 1
  }

  soup = "- 1/3 cup rice\n- 1/8 tsp rice\n- 1 1/3 lb peas\n- 1 oz peas"
  expect with_things("Mon: Soup x{left}/6000{meal_lines}", soup)
    == "1 lb 6 1/3 oz peas (for Soup)|5 tbsp 1 1/8 tsp rice (for Soup)"
}
