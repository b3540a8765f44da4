// Adds up what the meals need into the rows of the list, and words them.
import unicode
import ./amounts
import ./catalog { Catalog }
import ./groceries { Location, Thing }
import ./meals { Dish, MealId }
import ./measures { Measure }
import ./portions { Portion, Status }
import ./recipes { Product }
import ./shopping { Need }

// All the portions of one product that have one status. `thing` is its position in groceries.txt.
pub data Row {
  name: Text,
  words: Text,
  status: Status,
  portions: List<Portion>,
  thing: Size?,
  location: Location,
}

// A thing's product has its first name, and the smallest of the units that add up.
data RowKey { product: Product, thing: Size?, status: Status }

data Share { key: RowKey, need: read Need, portions: List<Portion>, measure: Measure }

// The rows are in alphabetical order, so that none moves when it's checked off or a meal changes.
pub fn rows_for(needs: [Need], things: [Thing], menu: Map<Text, List<Dish>>) -> List<Row> {
  // However things are named, each amount is behind a row that's checked as it is.
  claim every need in needs {
    every portion in need.portions {
      any row in result { row.status == portion.status and row.portions.has(portion) }
    }
  }

  catalog = Catalog(things)
  rows_of(needs.flat_map(need => shares_of(need, catalog, menu)), catalog)
}

fn rows_of(shares: [Share], catalog: Catalog) -> List<Row> {
  claim every share in shares {
    any row in result {
      row.status == share.key.status
        and every portion in share.portions { row.portions.has(portion) }
    }
  }

  groups = shares.group_by(share => share.key)
  keys = groups.keys().sorted_by(key => (key.product.name, Int(key.product.unit), Int(key.status)))
  prove every share in shares { keys.has(share.key) and groups[share.key].has(share) }
  keys.map(key => row(key, groups[key], catalog))
}

// Returns what a need adds to each of its rows.
fn shares_of(need: Need, catalog: Catalog, menu: Map<Text, List<Dish>>) -> List<Share> {
  claim every portion in need.portions {
    any share in result {
      share.key.status == portion.status and share.portions.has(portion)
    }
  }

  found = catalog.find(need.ingredient)
  (unit, factor) = (found?.unit else need.ingredient.unit, found?.factor else 1)
  product = match found?.thing {
    some(at) => Product {
      name: unicode.name_key(catalog.things[at].name),
      unit: measures.smallest(unit),
    }
    none => need.ingredient.product()
  }

  excess = rounding_in(need, menu.get(need.recipe) else [])
  need.portions.group_by(portion => portion.status).map((status, portions) => Share {
    key: RowKey { product, thing: found?.thing, status },
    need,
    portions,
    measure: Measure {
      unit,
      amount: (amount_of(portions) * amounts.one - excess[Int(status)]) * factor,
    },
  })
}

// Each dish's share is stored rounded up, as for a third of 1/3 cup. Returns how much that has
// added to the amount of each status, in a measure's parts.
fn rounding_in(need: Need, dishes: [Dish]) -> [i128; 3] {
  var by_meal = Map<MealId, i128>(), by_status = [i128(0); 3]
  for dish in dishes {
    rest = i128(need.ingredient.amount) * dish.batches % amounts.one
    if rest > 0 { by_meal.get_or_insert(dish.meal, 0) += amounts.one - rest }
  }

  for portion in need.portions {
    for each in portion.allotments {
      edit left = by_meal.get(each.meal) else continue

      // No stored part is all rounding.
      added = min(left, i128(each.amount) * (amounts.one - 1))
      by_status[Int(portion.status)] += added
      left -= added
    }
  }

  by_status
}

fn amount_of(portions: [Portion]) -> i128 { portions.sum(portion => i128(portion.amount)) }

fn row(key: RowKey, shares: [Share], catalog: Catalog) -> Row {
  claim result.status == key.status and result.portions == shares.flat_map(share => share.portions)

  found = key.thing.map(at => catalog.things[at])
  (name, total) = match found {
    some(thing) => (thing.name, total_of_thing(shares, thing))
    none => name_and_total(shares)
  }

  Row {
    name,
    words: "{total} (for {titles(shares).join(", ")})",
    status: key.status,
    portions: shares.flat_map(share => share.portions),
    thing: key.thing,
    location: found?.location else catalog.location_of_unmatched(shares[0].need.ingredient),
  }
}

fn total_of_thing(shares: [Share], thing: Thing) -> Text {
  parts = measures.total(shares.map(share => share.measure))
  match parts[0].unit {
    :unmeasured => thing.name
    :count if parts[0].amount <= measures.one => measures.describe(thing.singular(), parts)
    else => measures.describe(thing.name, parts)
  }
}

// Both are in the recipes' own words.
fn name_and_total(shares: [Share]) -> (Text, Text) {
  amount = shares.sum(share => amount_of(share.portions))

  // Of "onion" and "onions", the longer is the plural.
  names = shares.map(share => share.need.ingredient.name).sorted_by(name => name.size)
  name = if amount > amounts.one { names[names.size - 1] } else { names[0] }

  // A row reads as a total, so a number that can't be multiplied says how often it's needed.
  first = shares[0].need.ingredient
  is_repeated = first.has_own_words() and amount != amounts.one
  times = if is_repeated { "{amounts.as_fraction(amount)} x " } else { "" }
  (name, "{times}{recipes.describe(name, first.unit, amount)}")
}

// Names each recipe once. One that has "salt" and "salt, to taste" needs salt once for each batch.
fn titles(shares: [Share]) -> List<Text> {
  var largest = Map<Text, Size>()
  for at, share in shares {
    edit best = largest.get_or_insert(share.need.recipe, at)
    if share.measure.amount > shares[best].measure.amount { best = at }
  }

  has_no_number = shares[0].need.ingredient.has_no_number()
  largest.map((_, at) => {
    (title, batches) = (shares[at].need.title, amount_of(shares[at].portions))
    shows_batches = has_no_number and batches != amounts.one
    if shows_batches { "{title} x{amounts.as_fraction(batches)}" } else { title }
  })
}
