import ./cookbook { Reading }
import ./kitchen { numbered }
import ./shopping { listed, restocked }

fn with_recipes(meal_lines: Str, soup: Str, stew: Str) -> Text {
  book: Map<Text, Reading> = Map.of_pairs([
    ("soup", :ingredients(recipes.parse(soup))),
    ("stew", :ingredients(recipes.parse(stew))),
  ])
  listed(meal_lines, book)
}

test with_recipes {
  "Mon: Soup + Stew", "- 2-3 leeks", "- 2-3 leeks" => "2 x 2-3 leeks (for Soup, Stew)"
  "Mon: Soup", "- 2-3 leeks\n- 2-3 leeks", ""      => "2 x 2-3 leeks (for Soup)"
}

test "an amount that can't be added up says how many times it's needed" {
  words = each("2-3 leeks", "juice of 1 lemon", "1 lb 4 oz beef", "⅜ cup oil")
  (in_soup, in_stew, soups) = (each(1..=2), each(0..=2), each(1..=2))
  line = "- {words}\n"
  row = with_recipes("Mon: Soup x{soups}|Tue: Stew", line.repeat(in_soup), line.repeat(in_stew))
  times = soups * in_soup + in_stew
  expect row.cut_text(" (for ").0 == if times == 1 { words } else { "{times} x {words}" }
}

fn with_things(meal_lines: Str, soup: Str) -> Text {
  book: Map<Text, Reading> = Map.of_pairs([("soup", :ingredients(recipes.parse(soup)))])
  things = groceries.parse("- peas = pea\n- salt\n- pears\n- rice = rice kg").things
  rows_for(restocked([], meal_lines, book).needs, things, meals.menu(numbered(meal_lines)))
    .map(row => row.words)
    .join("|")
}

test with_things {
  "Mon: Soup", "- 1/2 peas, split"              => "1/2 pea (for Soup)"
  "Mon: Soup", "- 1 pea\n- 1/2 pea, split"      => "1 1/2 peas (for Soup)"
  "Mon: Soup", "- 1 can pea\n- 1 pear"          => "1 pears (for Soup)|1 can peas (for Soup)"
  "Mon: Soup", "- 1 tsp salt\n- Salt, to taste" => "salt (for Soup)|1 tsp salt (for Soup)"
  "Mon: Soup", "- salt\n- salt, to taste"       => "salt (for Soup)"
  "Mon: Soup x1/3", "- salt\n- salt, to taste"  => "salt (for Soup x1/3)"
  "Mon: Soup x2", "- salt, 1-2 tsp"             => "2 x salt, 1-2 tsp (for Soup)"
  "Mon: Soup", "- 2 rice kg\n- 500 g rice"      => "2.5 kg rice (for Soup)"
  "Mon: Soup", "- 1 cup rice\n- 1 oz rice"      => "1 cup rice (for Soup)|1 oz rice (for Soup)"
}

expect with_things("Mon: Soup", "- 999999999999999 cups rice\n- 1 tsp rice")
  == "999999999999999 cups 1 tsp rice (for Soup)"

test "a thing's total is exact for any fraction of a batch" {
  expect with_things("Mon: Soup x0.75", "- 1/8 tsp salt") == "3/32 tsp salt (for Soup)"
  expect with_things("Mon: Soup x1/3", "- 1/3 cup rice\n- 1 tsp rice")
    == "1 tbsp 2 2/3 tsp rice (for Soup)"
}

type Cuts = List<(u8, Bool)> where it.size <= 20

test "however a batch is split among meals, its things add up the same" (cuts: Cuts) {
  var meal_lines = "", left = 6000
  for (size, is_new_meal) in cuts {
    meal_lines.add("{if is_new_meal { "|Tue:" } else { " +" }} Soup x{Int(size) + 1}/6000")
    left -= Int(size) + 1
  }

  soup = "- 1/3 cup rice\n- 1/8 tsp rice\n- 1 1/3 lb peas\n- 1 oz peas"
  expect with_things("Mon: Soup x{left}/6000{meal_lines}", soup)
    == "1 lb 6 1/3 oz peas (for Soup)|5 tbsp 1 1/8 tsp rice (for Soup)"
}
