// What a recipe's file says to buy.
import unicode
import ./amounts { Amount, starts_with_number }
import ./entry { Entry }
import ./second_amounts { has_second_amount }
import ./units { Unit, unit_named }

pub data Ingredient { name: Text, unit: Unit, amount: Amount }

// Ingredients with the same key are the same thing to buy.
pub data Product { name: Text, unit: Unit }

// Reads "500 g beef" or "500g beef", where the amount is the first `end` bytes.
fn measured(text: Str, end: Size) -> Ingredient? {
  amount = try amounts.parse(text[..end])
  rest = text[end..].trim_start()
  if rest.cut(' ') is (word, some(name)) and unit_named(word) is some((unit, factor)) {
    return Ingredient {
      name: name.trim_prefix("of "),
      unit,
      amount: try Amount.of(try amount.checked_mul(factor)),
    }
  }

  if text.get(end) != ' ' or continues_amount(rest) { return none }
  Ingredient { name: rest, unit: :count, amount }
}

// Whether what follows a number is more of the amount, as in "2 to 3 carrots" or "1 1/7 cups".
fn continues_amount(rest: Str) -> Bool {
  match rest.words().list() {
    ["-" | "–" | "to" | "or", ..] => true
    [first, ..] => starts_with_number(first)
      and (not first[0].is_digit() or first.has('/') or first.contains("\u{2044}"))
    [] => false
  }
}

// A line with no amount that can be added up is listed in its own words.
pub fn Ingredient.new(line: Str) -> Ingredient {
  words = line.words().list()
  text = words.join(" ")

  // The amount may end at a unit that's joined to it, or be two words, as in "1 1/2", or one.
  first_letter = text.bytes.find_where(byte => byte.is_letter()) else text.size
  ends = [first_letter, words.first_items(2).join(" ").size, text.find_or_end(' ')]
  for end in ends {
    ingredient = measured(text, end) else continue
    if not has_second_amount(ingredient.unit, ingredient.name) { return ingredient }
  }

  Ingredient { name: text, unit: :unmeasured, amount: amounts.one }
}

// Whether it says nothing of how much, as "salt" doesn't.
pub fn Ingredient.has_no_number(self) -> Bool {
  @unit is :unmeasured and not unicode.words(@name).any(word => starts_with_number(word))
}

// Whether it has a number that can't be added up, as "2-3 carrots" does.
pub fn Ingredient.has_own_words(self) -> Bool { @unit is :unmeasured and not @has_no_number() }

pub fn Ingredient.product(self) -> Product {
  Product { name: without_plural(unicode.name_key(@name)), unit: @unit }
}

// Gives the singular and the plural of most English nouns one spelling, which is never shown.
pub fn without_plural(name: Str) -> Text {
  for (ending, stem) in [("ies", "y"), ("ie", "y"), ("oes", "o"), ("ches", "ch"), ("shes", "sh")] {
    if name.strip_suffix(ending) is some(start) { return "{start}{stem}" }
  }

  name.trim_suffix("s")
}

// Writes a total of something, such as "1.5 kg beef".
pub fn describe(name: Str, unit: Unit, total: i128) -> Text {
  require total > 0

  match unit {
    :unmeasured => name
    :count => "{amounts.as_fraction(total)} {name}"
    :gram | :milliliter => if total >= 1000 * amounts.one and total % amounts.one == 0 {
      "{amounts.as_decimal(total / 1000)} {if unit is :gram { "kg" } else { "l" }} {name}"
    } else {
      "{amounts.as_decimal(total)} {unit.singular} {name}"
    }
    else => "{amounts.as_fraction(total)} {unit.word(total > amounts.one)} {name}"
  }
}

// Recipes are pasted from anywhere, so they have more kinds of bullet than the plan does.
fn after_bullet(line: Str) -> Str? {
  for bullet in ["-", "*", "+", "•", "–"] {
    rest = unicode.trim(line).strip_prefix(bullet) else continue
    is_emphasis = bullet == "*" and rest.has('*') and rest == unicode.trim(rest)
    if not is_emphasis and not rest.starts_with(bullet) { return unicode.trim(rest) }
  }

  none
}

// Returns the words of a line that has a bullet, unless it's just a rule such as "- - -".
pub fn item_in(line: Str) -> Text? {
  words = Entry(try after_bullet(line)).words
  if words.trim_chars(ascii_set("-* ")).is_blank() { none } else { words }
}

fn is_method_heading(line: Str) -> Bool {
  title = Entry(line.trim_chars(ascii_set("#*_: \t"))).title()
  title is "method" | "steps" | "directions" | "instructions" | "preparation"
}

// Every line with a bullet is an ingredient, down to the heading of the method.
pub fn parse(text: Str) -> List<Ingredient> {
  var ingredients = List<Ingredient>()
  for line in text.trim_prefix("\u{feff}").lines() {
    if item_in(line) is some(words) {
      ingredients.push(Ingredient(words))
    } else if is_method_heading(line) {
      break
    }
  }

  ingredients
}

// Matches a dish to its file, so that "Mac and Cheese" finds mac-and-cheese.
pub fn key(title: Str) -> Text {
  unicode.name_key(title.replace("-", " ").replace("_", " ").words().list().join(" "))
}
