// Adds up one thing's amounts in units that convert, such as tsp, tbsp and cups.
import ./amounts
import ./recipes
import ./units { Unit }

// A measure counts parts this small, so that any fraction of a batch is held exactly.
pub const one = amounts.one * amounts.one

pub data Measure { unit: Unit, amount: i128 }

// Units convert if they have the same smallest one.
pub table smallest(unit: Unit) -> Unit {
  :tablespoon or :cup => :teaspoon
  :pound              => :ounce
  else                => unit
}

// How many of its smallest unit.
table size_of(unit: Unit) -> Int {
  :tablespoon => 3
  :cup        => 48
  :pound      => 16
  else        => 1
}

// In teaspoons, in ounces, or else in the measure's own unit.
spec fn worth(measure: Measure) -> Int {
  match measure.unit {
    :tablespoon => 3 * measure.amount
    :cup => 16 * 3 * measure.amount
    :pound => 16 * measure.amount
    else => measure.amount
  }
}

spec fn converts(unit: Unit, other: Unit) -> Bool {
  unit == other
    or (unit is :teaspoon | :tablespoon | :cup and other is :teaspoon | :tablespoon | :cup)
    or (unit is :ounce | :pound and other is :ounce | :pound)
}

claim every unit: Unit {
  every other: Unit { (smallest(unit) == smallest(other)) == converts(unit, other) }
}

// Returns the sum of measures that convert. A mixed one has whole larger units first.
pub fn total(measures: [Measure]) -> List<Measure> {
  require not measures.is_empty()
  claim result.sum(part => worth(part)) == measures.sum(each => worth(each))
  claim every part in result { converts(part.unit, measures[0].unit) }

  first = measures[0].unit
  if measures.all(each => each.unit == first) {
    return [Measure { unit: first, amount: measures.sum(each => each.amount) }]
  }

  var rest = measures.sum(each => each.amount * size_of(each.unit)), parts = List<Measure>()
  for unit in [Unit.cup, Unit.tablespoon, Unit.pound] {
    amount = rest / (size_of(unit) * one) * one
    if smallest(unit) == smallest(first) and amount > 0 {
      parts.push(Measure { unit, amount })
      rest -= amount * size_of(unit)
    }
  }

  if rest != 0 { parts.push(Measure { unit: smallest(first), amount: rest }) }
  parts
}

// Writes a total with no rounding, such as "1 lb 12 oz beef".
pub fn describe(name: Str, parts: [Measure]) -> Text {
  var words = copy name
  for Measure { unit, amount } in reverse parts {
    has_exact_decimal = amount % (one / 1000) == 0
    words = if has_exact_decimal {
      recipes.describe(words, unit, amount / amounts.one)
    } else {
      quantity = "{amounts.as_ratio(amount, one)} {unit.word(amount > one)}"
      "{quantity.trim_end()} {words}"
    }
  }

  words
}
