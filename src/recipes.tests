// Reads an ingredient, and writes what two batches need.
fn doubled(line: Str) -> Text {
  Ingredient { name, unit, amount } = Ingredient(line)
  describe(name, unit, 2 * i128(amount))
}

test doubled {
  "250 g beef"             => "500 g beef"
  "750g  beef"             => "1.5 kg beef"
  "0.25 L of stock"        => "500 ml stock"
  "1 1/2 cups flour"       => "3 cups flour"
  "½ cup milk"             => "1 cup milk"
  "1⅓ Tbsp. oil"           => "2 2/3 tbsp oil"
  "2 large onions"         => "4 large onions"
  "2 éclairs"              => "4 éclairs"
  "2 14 oz cans tomatoes"  => "4 14 oz cans tomatoes"
  "4 cloves"               => "8 cloves"
  "salt"                   => "salt"
  "2-3 carrots"            => "2-3 carrots"
  "7up"                    => "7up"
  "12"                     => "12"
  "1 1/7 cups rice"        => "1 1/7 cups rice"
  "2 - 3 carrots"          => "2 - 3 carrots"
  "2 to 3 carrots"         => "2 to 3 carrots"
  "1 lb 4 oz beef"         => "1 lb 4 oz beef"
  "1 and 1/2 cups oats"    => "1 and 1/2 cups oats"
  "1 cup (240 ml) milk"    => "1 cup (240 ml) milk"
  "2 ⅜ cups sugar"         => "2 ⅜ cups sugar"
  "1 can (400 g) tomatoes" => "2 cans (400 g) tomatoes"
  "2 x 400g tins beans"    => "4 x 400g tins beans"
  "200 g 70% chocolate"    => "400 g 70% chocolate"
  "1 lb 80/20 beef"        => "2 lb 80/20 beef"
  "1 tsp salt and pepper"  => "2 tsp salt and pepper"
  "9999999999999 kg rice"  => "9999999999999 kg rice"
}

// A total could only multiply the first of the two.
test "a line whose amount has two parts keeps its own words" {
  first = each("1", "1 1/2", "1 large", "1 lb", "200g", "2 cans")
  joint = each(
    " and ",
    " & ",
    " plus ",
    " + ",
    " or ",
    " OR ",
    " to ",
    " - ",
    " -",
    " — ",
    " / ",
    ", plus ",
  )
  line = "{first}{joint}{each("2", "1/2 cup", "½", "4oz")} beans"
  expect doubled(line) == line
}

test "so does one that's measured twice" {
  line = "{each("1 lb", "200g", "1 1/2 cups")} {each("4 oz beans", "4oz beans", "(2 sticks) butter", "milk (about 0.4 l)")}"
  expect doubled(line) == line
}

test "so does one with a fraction that can't be read" {
  line = "1 {each("⅜", "1\u{2044}2", "1/7", "½-2")} cups rice"
  expect doubled(line) == line
}

fn is_same_product(a: Str, b: Str) -> Bool { Ingredient(a).product() == Ingredient(b).product() }

test is_same_product {
  "1 onion", "2 Onions"        => true
  "1 tomato", "2 tomatoes"     => true
  "1 cookie", "2 cookies"      => true
  "1 kg flour", "200 g flour"  => true
  "1 cup flour", "200 g flour" => false
  "1 red onion", "1 onion"     => false
}

test "the ingredients are the bullets above the method" {
  text = "# Soup\r\nServes 4\r\n- 2 leeks\r\n* [ ] salt\r\n- \r\n\r\n## Method\r\n- Chop.\r\n"
  expect parse(text).map(ingredient => ingredient.name) == ["leeks", "salt"]
}

test "a heading ends the ingredients just if it names the method, however it's dressed" {
  endings: [Str] = ["Method", "steps", "DIRECTIONS", "Instructions", "Preparation"]
  others: [Str] = ["Icing", "Preparation time", "Preparation: 10 minutes"]
  title = each(endings + others)
  bold = each("", "**", "__", "***")
  (inside, outside) = each(("", ""), (":", ""), ("", ": "))
  heading = "{each("", "  ", "# ", "### ")}{bold}{title}{inside}{bold}{outside}"
  expect parse("- 2 eggs\n{heading}\n- sugar").size == if endings.has(title) { 1 } else { 2 }
}

test "a pasted ingredient counts, though it has another bullet" {
  expect parse("- 2 leeks\n• 1 onion").map(ingredient => ingredient.name) == ["leeks", "onion"]
}

test "every common bullet makes an ingredient, however it's spaced" {
  bullet = "{each("", "  ", "\t")}{each("-", "*", "+", "•", "–")}{each(" ", "\t", "\u{a0}", "")}"
  words = each("2 leeks", "salt")
  expect parse("{bullet}{words}") == [Ingredient(words)]
}

test "a rule or a remark in Markdown doesn't" {
  expect parse(each("---", "***", "- - -", "**Sauce**", "*Serves 4*", "*Tip:* stir")).is_empty()
}

expect key("Mac and  Cheese") == key("mac-and_cheese")
