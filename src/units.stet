// The units that recipes use, and all the ways to spell them.

// `unmeasured` is for "salt", or "2-3 carrots". Its amount is how many times that's needed.
pub table Unit | singular: Str | plural: Str | spellings: Str {
  unmeasured   | ""            | ""          | ""
  count        | ""            | ""          | ""
  gram         | "g"           | "g"         | "g gram grams"
  milliliter   | "ml"          | "ml"        | "ml"
  teaspoon     | "tsp"         | "tsp"       | "tsp teaspoon teaspoons"
  tablespoon   | "tbsp"        | "tbsp"      | "tbsp tablespoon tablespoons"
  ounce        | "oz"          | "oz"        | "oz ounce ounces"
  pound        | "lb"          | "lb"        | "lb lbs pound pounds"
  cup          | "cup"         | "cups"      | "cup cups"
  can          | "can"         | "cans"      | "can cans"
  tin          | "tin"         | "tins"      | "tin tins"
  jar          | "jar"         | "jars"      | "jar jars"
  clove        | "clove"       | "cloves"    | "clove cloves"
  bunch        | "bunch"       | "bunches"   | "bunch bunches"
}

pub fn Unit.word(self, is_plural: Bool) -> Text {
  if is_plural { @plural } else { @singular }
}

// A measure is a unit of weight or volume.
pub fn Unit.is_measure(self) -> Bool {
  self is :gram | :milliliter | :teaspoon | :tablespoon | :ounce | :pound | :cup
}

pub fn Unit.is_container(self) -> Bool { self is :can | :tin | :jar }

const units_by_spelling: Map<Text, Unit> =
  Map.of_pairs(Unit.all.flat_map(unit => unit.spellings.words().map(word => (copy word, unit))))

// Returns the unit that a word names, and how many of that unit it stands for.
pub fn unit_named(word: Str) -> (Unit, Int)? {
  spelling = word.trim_suffix(".").lower_ascii()
  match spelling {
    "kg" | "kilo" | "kilos" | "kilogram" | "kilograms" => (:gram, 1000)
    "l" | "liter" | "liters" | "litre" | "litres" => (:milliliter, 1000)
    else => (try units_by_spelling.get(spelling), 1)
  }
}

// Whether a word in lower case is a measure that `unit_named` doesn't know. Such a word can show
// that a line has two amounts, but it stays in the ingredient's name, and is never converted.
pub fn is_other_measure(word: Str) -> Bool {
  match word.trim_suffix("s") {
    "pint" | "pt" | "quart" | "qt" | "gallon" | "gal" | "floz" | "tb" => true
    "milliliter" | "millilitre" | "cl" | "dl" | "mg" | "gm" | "gr" | "gramme" => true
    else => word is "tbsps" | "tsps" | "mls" | "kgs"
  }
}
