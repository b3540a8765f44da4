// Reads an ingredient, and writes what two batches need.
fn doubled(line: Str) -> Text {
  Ingredient { name, unit, amount } = Ingredient(line)
  describe(name, unit, 2 * i128(amount))
}

test doubled {
  "250 g beef"             => "500 g beef"
  "750g  beef"             => "1.5 kg beef"
  "0.25 L of stock"        => "500 ml stock"
  "1 1/2 cups flour"       => "3 cups flour"
  "½ cup milk"             => "1 cup milk"
  "1⅓ Tbsp. oil"           => "2 2/3 tbsp oil"
  "2 large onions"         => "4 large onions"
  "2 éclairs"              => "4 éclairs"
  "2 14 oz cans tomatoes"  => "4 14 oz cans tomatoes"
  "4 cloves"               => "8 cloves"
  "salt"                   => "salt"
  "2-3 carrots"            => "2-3 carrots"
  "7up"                    => "7up"
  "12"                     => "12"
  "1 1/7 cups rice"        => "1 1/7 cups rice"
  "2 - 3 carrots"          => "2 - 3 carrots"
  "2 to 3 carrots"         => "2 to 3 carrots"
  "1 lb 4 oz beef"         => "1 lb 4 oz beef"
  "1 and 1/2 cups oats"    => "1 and 1/2 cups oats"
  "1 cup (240 ml) milk"    => "1 cup (240 ml) milk"
  "2 ⅜ cups sugar"         => "2 ⅜ cups sugar"
  "1 can (400 g) tomatoes" => "2 cans (400 g) tomatoes"
  "2 x 400g tins beans"    => "4 x 400g tins beans"
  "200 g 70% chocolate"    => "400 g 70% chocolate"
  "1 lb 80/20 beef"        => "2 lb 80/20 beef"
  "1 tsp salt and pepper"  => "2 tsp salt and pepper"
  "9999999999999 kg rice"  => "9999999999999 kg rice"
}

// A total could only multiply the first of the two.
test "a line whose amount has two parts keeps its own words" {
  first = each("1", "1 1/2", "1 large", "1 lb", "200g", "2 cans")
  joint = each(
    " and ",
    " & ",
    " plus ",
    " + ",
    " or ",
    " OR ",
    " to ",
    " - ",
    " -",
    " — ",
    " / ",
    ", plus ",
  )
  line = "{first}{joint}{each("2", "1/2 cup", "½", "4oz")} beans"
  expect doubled(line) == line
}

test "so does one that's measured twice" {
  line = "{each("1 lb", "200g", "1 1/2 cups")} {each("4 oz beans", "4oz beans", "(2 sticks) butter", "milk (about 0.4 l)")}"
  expect doubled(line) == line
}

test "whatever stands between its two measures" {
  first = each("200 g", "200g", "1 1/2 cups", "1 Lb.", "1 pound", "1 heaped tbsp")
  joint =
    "{each("", " ")}{each("/", ",", ";", "+", "-", "–", "|", "=", "(", " and ")}{each("", " ")}"
  line = "{first}{joint}{each("7 oz", "240ml", "½ cup", "1.5 tbsp", "four ounces")} flour"
  expect Ingredient(line).has_own_words()
}

test "or if its second part is spelled out" {
  first = each("1", "2 cups", "1 large", "1 onion")
  part = each("a half", "half", "one-half", "A Quarter", "two thirds", "a 1/2", "a tablespoon")
  line = "{first} {each("and", "&", "plus")} {part} {each("cups oats", "of rice")}"
  expect doubled(line) == line
}

test "a weight or a volume in parentheses after a count is known to be each one's only for a can" {
  containers: [Str] = ["can", "cans", "Tin", "tins", "jar", "large jars"]
  thing = each(containers + ["sticks", "bunches", "cloves", "pecans", "tiny"])
  size = each(
    "226 g",
    "400g/14oz",
    "14-ounce",
    "about 1.5 lbs.",
    "~½ cup",
    "8 fl oz",
    "half a pint",
    "1 heaped cup",
  )
  line = each("2 {thing} ({size}) x", "2 ({size}) {thing} x", "2 {thing} x({size})")
  expect Ingredient(line).has_own_words() == not containers.has(thing)
}

test "a number that's no part of the amount doesn't stop a line from adding up" {
  name = each(
    "omega-3 eggs",
    "tortillas (8 inch)",
    "eggs (2 for the glaze)",
    "eggs (size L)",
    "lemons, half juiced and half sliced",
    "cups milk or half and half",
    "steaks, 8 oz each",
    "x 400 g/14 oz tins beans",
    "cans 14 oz beans",
    "cups half-and-half",
    "pints half & half",
    "tsp five spice",
    "cups 2% milk",
    "tsp salt and a little pepper",
  )
  expect doubled("2 {name}") == "4 {name}"
}

test "so does one with a fraction that can't be read" {
  line = "1 {each("⅜", "1\u{2044}2", "1/7", "½-2")} cups rice"
  expect doubled(line) == line
}

fn is_same_product(a: Str, b: Str) -> Bool { Ingredient(a).product() == Ingredient(b).product() }

test is_same_product {
  "1 onion", "2 Onions"        => true
  "1 tomato", "2 tomatoes"     => true
  "1 cookie", "2 cookies"      => true
  "1 kg flour", "200 g flour"  => true
  "1 cup flour", "200 g flour" => false
  "1 red onion", "1 onion"     => false
}

test "the ingredients are the bullets above the method" {
  text = "# Soup\r\nServes 4\r\n- 2 leeks\r\n* [ ] salt\r\n- \r\n\r\n## Method\r\n- Chop.\r\n"
  expect parse(text).map(ingredient => ingredient.name) == ["leeks", "salt"]
}

test "a heading ends the ingredients just if it names the method, however it's dressed" {
  endings: [Str] = ["Method", "steps", "DIRECTIONS", "Instructions", "Preparation"]
  others: [Str] = ["Icing", "Preparation time", "Preparation: 10 minutes"]
  title = each(endings + others)
  bold = each("", "**", "__", "***")
  (inside, outside) = each(("", ""), (":", ""), ("", ": "))
  heading = "{each("", "  ", "# ", "### ")}{bold}{title}{inside}{bold}{outside}"
  expect parse("- 2 eggs\n{heading}\n- sugar").size == if endings.has(title) { 1 } else { 2 }
}

test "a pasted ingredient counts, though it has another bullet" {
  expect parse("- 2 leeks\n• 1 onion").map(ingredient => ingredient.name) == ["leeks", "onion"]
}

test "every common bullet makes an ingredient, however it's spaced" {
  bullet = "{each("", "  ", "\t")}{each("-", "*", "+", "•", "–")}{each(" ", "\t", "\u{a0}", "")}"
  words = each("2 leeks", "salt")
  expect parse("{bullet}{words}") == [Ingredient(words)]
}

test "a rule or a remark in Markdown doesn't" {
  expect parse(each("---", "***", "- - -", "**Sauce**", "*Serves 4*", "*Tip:* stir")).is_empty()
}

expect key("Mac and  Cheese") == key("mac-and_cheese")
