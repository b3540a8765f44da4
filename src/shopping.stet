// The computed part of the shopping list: what the meals need, and the rows that show it.
import ./amounts { Amount }
import ./meals { Dish }
import ./portions { Portion, Status }
import ./recipes { Ingredient, Product }

// One ingredient of one recipe, for all the meals that use the recipe.
pub data Need {
  recipe: Text,  // its key
  title: Text,
  ingredient: Ingredient,  // for one batch
  portions: List<Portion>,
}

// What each recipe's file says, by the recipe's key, or why it can't be read.
pub type Cookbook = Map<Text, Reading>
pub type Reading = ingredients(List<Ingredient>) | unreadable(Text)

pub data Restocked { needs: List<Need> = [], problems: List<Text> = [] }

data TooMuch {}

// Works out what the menu needs. An ingredient that was already needed keeps its portions.
pub fn restock(
  needs: [Need],
  menu: Map<Text, List<Dish>>,
  cookbook: Cookbook,
  edit next_id: Size,
) -> Restocked {
  earlier = needs.group_by(need => need.recipe)
  var restocked = Restocked {}
  for recipe, dishes in menu {
    title = dishes[0].title
    had: [Need] = earlier.get(recipe) else []
    (ingredients, problem) = consult(cookbook.get(recipe), title, had)
    if problem is some(text) { restocked.problems.push(text) }

    totals = add_up(ingredients, dishes) catch TooMuch {} {
      restocked.problems.push("{title} needs too much to add up, so nothing is listed for it.")
      continue
    }

    had_portions = Map.of(had, need => (need.ingredient.product(), need.portions))
    for product, (ingredient, wanted) in totals {
      portions = portions.resized(had_portions.get(product) else [], wanted, edit next_id)
      restocked.needs.push(Need { recipe, title, ingredient, portions })
    }
  }

  restocked
}

// Returns a recipe's ingredients, and anything that's wrong with it. If its file is gone or broken,
// they stay as they were, so that what has been checked off isn't forgotten.
fn consult(reading: Reading?, title: Str, had: [Need]) -> (List<Ingredient>, Text?) {
  problem = match reading {
    some(:ingredients(ingredients)) => return (ingredients, none)
    some(:unreadable(reason)) => "can't use the recipe for {title} ({reason})"
    none => "there's no recipe for {title}"
  }

  outcome = if had.is_empty() { "nothing is listed for it" } else { "its earlier one is used" }
  (had.map(need => need.ingredient), "{problem}, so {outcome}.")
}

// Returns each product's ingredient for one batch, and the amount that all the dishes need.
fn add_up(ingredients: [Ingredient], dishes: [Dish]) -> Map<Product, (Ingredient, Amount)> {
  var totals = Map<Product, (Ingredient, Amount)>()
  for product, mentions in ingredients.group_by(ingredient => ingredient.product()) {
    per_batch = if product.unit is :unmeasured {
      amounts.one
    } else {
      total(mentions.map(mention => some(mention.amount)))
    }

    wanted = total(dishes.map(dish => amounts.times(per_batch, dish.batches)))
    totals[product] = (Ingredient { ..mentions[0], amount: per_batch }, wanted)
  }

  totals
}

fn total(parts: [Amount?]) -> Amount {
  require not parts.is_empty()

  var sum = 0
  for part in parts {
    sum = sum.checked_add(part else fail TooMuch {}) else fail TooMuch {}
  }

  sum
}

// All the portions of one product that have one status.
pub data Row { name: Text, words: Text, status: Status, portions: List<Portion> }

data Share { need: Need, portions: List<Portion> }

// The rows are in alphabetical order, so that none moves when it's checked off or a meal changes.
pub fn rows(needs: [Need]) -> List<Row> {
  var groups = Map<(Product, Status), List<Share>>()
  for need in needs {
    for status, portions in need.portions.group_by(portion => portion.status) {
      groups.get_or_insert((need.ingredient.product(), status), []).push(Share { need, portions })
    }
  }

  groups.keys()
    .sorted_by(((product, status)) => (product.name, Int(product.unit), Int(status)))
    .map(key => row(groups[key], key.0.unit, key.1))
}

fn amount_of(portions: [Portion]) -> i128 { portions.sum(portion => i128(portion.amount)) }

fn row(shares: [Share], unit: recipes.Unit, status: Status) -> Row {
  portions = shares.flat_map(share => share.portions)
  amount = amount_of(portions)

  // Of "onion" and "onions", the longer is the plural.
  names = shares.map(share => share.need.ingredient.name).sorted_by(name => name.size)
  name = if amount > amounts.one { names[names.size - 1] } else { names[0] }

  titles = shares.map(share => {
    batches = amount_of(share.portions)
    shows_batches = unit is :unmeasured and batches != amounts.one
    if shows_batches {
      "{share.need.title} x{amounts.as_fraction(batches)}"
    } else {
      share.need.title
    }
  })

  words = "{recipes.describe(name, unit, amount)} (for {titles.join(", ")})"
  Row { name, words, status, portions }
}
