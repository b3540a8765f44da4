// Finds the lines that have more of their amount after its first number, as "1 lb 4 oz beef" does.
// A total would multiply just the first.
part of recipes

fn Ingredient.has_second_amount(self) -> Bool {
  terms = terms_in(@name)
  @has_second_number()
    or @has_second_measure(terms)
    or is_joined_by_sign(terms)
    or is_joined_in_words(terms)
}

fn Unit.is_measure(self) -> Bool {
  self is :gram | :milliliter | :teaspoon | :tablespoon | :ounce | :pound | :cup
}

const joining_signs = ascii_set("-+/&")

// As in "1 cup plus 2 tbsp flour". The size in "1 can (400 g) tomatoes" is meant to stay.
fn Ingredient.has_second_number(self) -> Bool {
  words = unicode.words(@name).map(
    word => word.trim_chars(ascii_set("(),")).lower_ascii().replace("–", "-").replace("—", "-")
  )
  for at, word in words {
    number = word.trim_start_chars(joining_signs)
    if not starts_with_number(number) { continue }

    is_joined = words.get(at - 1) is some("and" | "or" | "plus" | "to" | "-" | "+" | "/" | "&")
    if is_joined or number != word { return true }

    unit: Str = if number.bytes.find_where(byte => byte.is_letter()) is some(start) {
      number[start..]
    } else {
      words.get(at + 1) else ""
    }

    if @unit.is_measure() and (unit_named(unit) is not none or @name.starts_with("(")) {
      return true
    }
  }

  false
}

// What a word, a number or a sign says about an amount. A measure is a unit of weight or volume.
type Term =
  | figure
  | numeral
  | fraction
  | article
  | measure
  | container
  | conjunction
  | slash
  | opening
  | closing
  | other

fn Term.new(text: Str) -> Term? {
  if starts_with_number(text) { return :figure }
  if unit_named(text) is some((unit, _)) {
    if unit.is_measure() { return :measure }
    if unit is :can | :tin | :jar { return :container }
  }

  match text {
    "-" | "–" | "." | "fl" | "fluid" => return none  // as in "8 fl. oz" or "14-ounce"
    "a" | "an" | "of" => return :article
    "and" | "&" | "plus" | "+" => return :conjunction
    else => {}
  }

  match text.trim_suffix("s") {
    "one" | "two" | "three" | "four" | "five" | "six" => :numeral
    "seven" | "eight" | "nine" | "ten" | "eleven" | "twelve" => :numeral
    "half" | "third" | "quarter" | "fourth" | "eighth" => :fraction
    "pint" | "pt" | "quart" | "qt" | "gallon" | "gal" | "floz" | "tb" | "tbsp" | "tsp" => :measure
    "milliliter" | "millilitre" | "ml" | "cl" | "dl" | "mg" | "gm" | "gr" | "gramme" | "kg" =>
      :measure
    "/" => :slash
    "(" => :opening
    ")" => :closing
    else => :other
  }
}

// Spaces needn't separate them, so "g/7oz" has four.
fn terms_in(name: Str) -> List<Term> {
  lower = name.lower_ascii()
  var terms = List<Term>(), rest: Str = lower
  while rest.bytes.decode_char(0) is some((first, first_size)) {
    run = if is_figure(first) {
      unicode.split_prefix_where(rest, is_figure).0
    } else {
      unicode.split_prefix_where(rest, unicode.is_letter).0
    }

    size = max(run.size, first_size)
    if not first.is_space() and Term(rest[..size]) is some(term) { terms.push(term) }
    rest = rest[size..]
  }

  terms
}

// As in "1 pound, 4 ounces pork". In parentheses after a count, a measure could be each one's or
// the total, unless it's the size of a can.
fn Ingredient.has_second_measure(self, terms: [Term]) -> Bool {
  is_packed = @unit is :can | :tin | :jar or terms.has(:container)
  var is_measured = @unit.is_measure(), is_in_parentheses = false
  for at, term in terms {
    if term is :opening | :closing { is_in_parentheses = term is :opening }
    if term is not :measure { continue }

    is_in_doubt = is_in_parentheses and not is_packed and not @unit.is_measure()
    match terms.get(at - 1) {
      some(:figure | :numeral | :fraction) => if is_measured or is_in_doubt { return true }
      some(:article) => if is_in_doubt { return true }
      // "(1 heaped cup)"
      some(:other) if is_in_doubt and terms.get(at - 2) == :figure => return true
      else => if not is_packed and not is_in_parentheses { is_measured = true }
    }
  }

  false
}

// As in "1 stick/113 g butter" or "1 cup(2 sticks) butter".
fn is_joined_by_sign(terms: [Term]) -> Bool {
  at = terms.find(:figure) else return false
  terms[..at].last_items(2) is [_, :slash | :conjunction] | [:measure, :opening]
}

// As in "1 and a half cups oats", but not "1 cup half and half".
fn is_joined_in_words(terms: [Term]) -> Bool {
  for at, term in terms {
    if term is not :conjunction { continue }
    match terms[at + 1..] {
      [:article | :numeral, :fraction | :figure | :measure, ..] => return true
      [:fraction, :article | :measure, ..] => return true
      else => {}
    }
  }

  terms is [:conjunction, :fraction, ..]
}
