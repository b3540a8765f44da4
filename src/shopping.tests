import ./kitchen { numbered }
import ./rows { rows_for }

fn first_recipes() -> Map<Text, Reading> {
  Map.of_pairs([
    ("chili", :ingredients(recipes.parse("- 500 g beef\n- 1 onion\n- salt\n- salt"))),
    ("pie", :ingredients(recipes.parse("- 2 onions\n- 0.5 kg beef\n- 100 g beef"))),
    ("stew", :unreadable("permission denied")),
  ])
}

pub fn restocked(
  needs: [Need],
  meal_lines: Str,
  book: Map<Text, Reading> = first_recipes(),
) -> Restocked {
  var next_id: Size = 0
  restock(needs, meals.menu(numbered(meal_lines)), Cookbook { readings: book }, edit next_id)
}

fn Restocked.listed(self) -> Text {
  (rows_for(@needs, [], Map()).map(row => row.words) + @problems).join("|")
}

pub fn listed(meal_lines: Str, book: Map<Text, Reading> = first_recipes()) -> Text {
  restocked([], meal_lines, book).listed()
}

test listed {
  "Mon: Pie"                  => "600 g beef (for Pie)|2 onions (for Pie)"
  "Mon: Chili|Tue: Pie"       => "1.1 kg beef (for Chili, Pie)|3 onions (for Chili, Pie)|salt (for Chili)"
  "Mon: Chili x1/2"           => "250 g beef (for Chili)|1/2 onion (for Chili)|salt (for Chili x1/2)"
  "Mon: Pie|Tue: pie x2"      => "1.8 kg beef (for Pie)|6 onions (for Pie)"
  "Mon: Toast"                => "there's no recipe for Toast, so nothing is listed for it."
  "Mon: Pie x999999999999999" => "Pie needs too much to add up, so nothing is listed for it."
}

expect listed("Mon: Stew").starts_with("can't use the recipe for Stew (permission denied)")

test "a recipe whose file has gone is remembered while it's on the menu" {
  needs = restocked([], "Mon: Pie").needs
  expect restocked(needs, "Mon: Pie", Map()).needs == needs
  expect restocked(needs, "Mon: Pie x2", Map()).listed()
    == "1.2 kg beef (for Pie)|4 onions (for Pie)|there's no recipe for Pie, so its earlier one is used."
}

test "changing one meal leaves the other meals' needs as they were" {
  needs = restocked([], "Mon: Chili|Tue: Pie").needs
  after = restocked(needs, each("|Tue: Pie", "Mon: Chili x3|Tue: Pie")).needs
  expect after.filter(need => need.recipe == "pie") == needs.filter(need => need.recipe == "pie")
}

test "a meal that moves to another day takes its portions along" {
  needs = restocked([], "Mon: Chili|Tue: Pie").needs
  var moved = needs.filter(need => need.recipe == "pie")
  for edit need in moved {
    need.portions[0].allotments[0].meal = MealId { line: 0, day: "sat" }
  }

  expect restocked(needs, "Sat: Pie|Sun: Toast").needs == moved
}

test "a second look says the same of a missing recipe that needs too much" {
  too_much = "Mon: Pie x999999999999999"
  first = restocked(restocked([], "Mon: Pie").needs, too_much, Map())
  expect first.listed() == "there's no recipe for Pie, so nothing is listed for it."
  expect restocked(first.needs, too_much, Map()) == first
}

test "a recipe whose own amounts are too large to add up lists nothing" {
  text = "- 1 onion\n" + "- 999999999999999 g beef\n".repeat(2)
  expect restocked([], "Mon: Pie", Map.of_pairs([("pie", :ingredients(recipes.parse(text)))]))
      .listed()
    == "Pie needs too much to add up, so nothing is listed for it."
}
