// Works out what the meals need, ingredient by ingredient.
import ./amounts { Amount }
import ./cookbook { Cookbook, Reading }
import ./meals { Dish, MealId }
import ./portions { Allotment, Portion }
import ./recipes { Ingredient, Product }

// One ingredient of one recipe, for all the meals that use the recipe.
pub data Need {
  recipe: Text,  // its key
  title: Text,
  ingredient: Ingredient,  // for one batch
  portions: List<Portion>,
}

pub data Restocked { needs: List<Need> = [], problems: List<Text> = [] }

// Whether two needs are for the same ingredient of the same recipe.
pub spec fn is_same(need: Need, other: Need) -> Bool {
  need.recipe == other.recipe and need.ingredient.product() == other.ingredient.product()
}

spec fn are_apart(need: Need, other: Need) -> Bool {
  not is_same(need, other) and every portion in need.portions {
    every another in other.portions { portion.id != another.id }
  }
}

// No need is listed twice, and no two portions share an id.
pub spec fn have_own_ids(needs: [Need], next_id: Int) -> Bool {
  every at, need in needs {
    portions.have_own_ids(need.portions, next_id)
      and every other in 0..at { are_apart(need, needs[other]) }
  }
}

// Whether one of a need's portions was there before, for the same need, and is checked as it was.
pub spec fn is_carried_over(portion: Portion, need: Need, earlier: [Need]) -> Bool {
  any was in earlier {
    is_same(need, was) and portions.is_left_of(portion, was.portions)
  }
}

pub spec fn is_split_off(portion: Portion, need: Need, earlier: [Need], first_new_id: Int) -> Bool {
  any was in earlier {
    is_same(need, was)
      and any whole in was.portions { portions.is_split_off(portion, whole, first_new_id) }
  }
}

pub spec fn are_real_splits(needs: [Need], earlier: [Need], first_new_id: Int) -> Bool {
  opaque
  every need in needs {
    every was in earlier {
      if is_same(need, was) {
        portions.are_real_splits(need.portions, was.portions, first_new_id)
      }
    }
  }
}

// Restocking splits nothing, and makes no portion larger.
pub proof fn splits_stay_real(
  earlier: [Need],
  marked: [Need],
  restocked: [Need],
  first_new_id: Int,
  next_id: Int,
) {
  require have_own_ids(earlier, first_new_id), have_own_ids(marked, next_id)
  require are_real_splits(marked, earlier, first_new_id)
  require are_carried_over_or_new(restocked, marked, first_new_id)
  claim are_real_splits(restocked, earlier, first_new_id)
}

pub spec fn are_carried_over_or_new(needs: [Need], earlier: [Need], first_new_id: Int) -> Bool {
  every need in needs {
    every portion in need.portions {
      is_carried_over(portion, need, earlier) or portions.is_new(portion, first_new_id)
    }
  }
}

// Whether each meal that needs no less of an ingredient has kept its amounts and their checks.
pub spec fn spare_each_meal(needs: [Need], earlier: [Need]) -> Bool {
  every need in needs {
    every was in earlier {
      if is_same(need, was) { portions.spare_each_meal(need.portions, was.portions) }
    }
  }
}

// Whether no amount has passed between meals whose dates are seven or more days apart.
pub spec fn stay_within_a_week(needs: [Need], earlier: [Need]) -> Bool {
  every need in needs {
    every was in earlier {
      if is_same(need, was) { portions.stay_within_a_week(need.portions, was.portions) }
    }
  }
}

pub spec fn needs_of(needs: [Need], recipe: Str) -> [Need] {
  needs.filter(need => need.recipe == recipe)
}

// Each dish adds its own share, rounded up.
spec fn shares(per_batch: Amount, dishes: [Dish]) -> Int {
  opaque
  dishes.sum(dish => (per_batch * dish.batches).ceil_div(amounts.one))
}

spec fn share_of(meal: MealId, per_batch: Amount, dishes: [Dish]) -> Int {
  opaque
  dishes.sum(dish => if dish.meal == meal {
    (per_batch * dish.batches).ceil_div(amounts.one)
  } else {
    0
  })
}

spec fn all_fit(ingredients: [Ingredient], dishes: [Dish]) -> Bool {
  every each in ingredients {
    dishes.size > 0 and shares(each.amount, dishes) <= Int.max_value()
  }
}

spec fn is_enough(need: Need, dishes: [Dish]) -> Bool {
  dishes.size > 0
    and need.title == dishes[0].title
    and portions.total(need.portions) == shares(need.ingredient.amount, dishes)
    and portions.total(need.portions) <= Int.max_value()
    and portions.are_whole(need.portions)
    and every meal: MealId {
      portions.held_for(need.portions, meal) == share_of(meal, need.ingredient.amount, dishes)
    }
}

// Whether one recipe's needs are just what its dishes call for.
pub spec fn is_stocked(needs: [Need], dishes: [Dish], reading: Reading?) -> Bool {
  opaque
  if reading is some(:ingredients(mentions)) {
    ingredients = add_up(mentions)
    if not all_fit(ingredients, dishes) { return needs.size == 0 }
    if needs.map(need => need.ingredient) != ingredients { return false }
  }

  needs.all_distinct(need => need.ingredient.product())
    and every need in needs { is_enough(need, dishes) }
}

// Whether the needs are just those of the menu's recipes, in its order.
pub spec fn is_menu_stocked(
  needs: [Need],
  menu: Map<Text, List<Dish>>,
  cookbook: Cookbook,
) -> Bool {
  opaque
  is_in_order = needs == menu.keys().flat_map(recipe => needs_of(needs, recipe))
  is_in_order and every recipe, dishes in menu {
    is_stocked(needs_of(needs, recipe), dishes, cookbook.get(recipe))
  }
}

// Works out what the menu needs. An ingredient that was already needed keeps its portions.
pub fn restock(
  needs: [Need],
  menu: Map<Text, List<Dish>>,
  cookbook: Cookbook,
  edit next_id: Size,
) -> Restocked {
  // A check never passes to another recipe or ingredient, and an id is never used again.
  claim next_id >= old next_id
  claim are_carried_over_or_new(result.needs, needs, old next_id)
  claim if have_own_ids(needs, old next_id) { have_own_ids(result.needs, next_id) }

  // The list asks for just what the menu needs.
  claim every need in result.needs { menu.has(need.recipe) }
  claim every recipe, dishes in menu {
    if have_own_ids(needs, old next_id) {
      is_stocked(needs_of(result.needs, recipe), dishes, cookbook.get(recipe))
    }
  }

  // A recipe that has what it needs is left alone, whatever happens to the others.
  claim every recipe, dishes in menu {
    if is_stocked(needs_of(needs, recipe), dishes, cookbook.get(recipe)) {
      needs_of(result.needs, recipe) == needs_of(needs, recipe)
    }
  }

  // So is a meal, even if the one that changes has the same recipe.
  claim if have_own_ids(needs, old next_id) { spare_each_meal(result.needs, needs) }

  // Next week's meal never gets this week's checks.
  claim if have_own_ids(needs, old next_id) { stay_within_a_week(result.needs, needs) }

  // Doing it again changes nothing.
  claim if have_own_ids(needs, old next_id) { is_menu_stocked(result.needs, menu, cookbook) }
  claim if is_menu_stocked(needs, menu, cookbook) {
    result.needs == needs and next_id == old next_id
  }

  claim result.problems == problems_with(result.needs, menu, cookbook)

  earlier = needs.group_by(need => need.recipe)
  keys = menu.keys()
  var listed = List<Need>()
  for at, recipe in keys {
    // This is why a recipe's needs can't clash with those listed so far.
    invariant every need in listed { keys[..at].has(need.recipe) }
    invariant next_id >= old next_id
    invariant are_carried_over_or_new(listed, needs, old next_id)
    invariant if have_own_ids(needs, old next_id) { have_own_ids(listed, next_id) }
    invariant if have_own_ids(needs, old next_id) { spare_each_meal(listed, needs) }
    invariant if have_own_ids(needs, old next_id) { stay_within_a_week(listed, needs) }
    invariant every key in keys[..at] {
      if have_own_ids(needs, old next_id) {
        is_stocked(needs_of(listed, key), menu[key], cookbook.get(key))
      }
    }

    invariant every key in keys[..at] {
      if is_stocked(needs_of(needs, key), menu[key], cookbook.get(key)) {
        needs_of(listed, key) == needs_of(needs, key)
      }
    }

    invariant listed == keys[..at].flat_map(key => needs_of(listed, key))
    invariant if is_menu_stocked(needs, menu, cookbook) { next_id == old next_id }

    had: [Need] = earlier.get(recipe) else []
    prove had == needs_of(needs, recipe)
    prove if have_own_ids(needs, old next_id) { have_own_ids(had, next_id) }
    stocked = restock_recipe(had, recipe, menu[recipe], cookbook.get(recipe), edit next_id)
    proof one_more_recipe(listed, keys[..at], stocked, recipe)
    listed.append(stocked)
  }

  prove if is_menu_stocked(needs, menu, cookbook) { listed == needs } by {
    flat_map_same(keys, key => needs_of(listed, key), keys, key => needs_of(needs, key))
  }

  Restocked { problems: problems_with(listed, menu, cookbook), needs: listed }
}

proof fn one_more_recipe(listed: [Need], keys: [Text], stocked: [Need], recipe: Text) {
  require not keys.has(recipe), every need in listed { keys.has(need.recipe) }
  require every need in stocked { need.recipe == recipe }
  require listed == keys.flat_map(key => needs_of(listed, key))
  claim needs_of(listed + stocked, recipe) == stocked
  claim every key in keys { needs_of(listed + stocked, key) == needs_of(listed, key) }
  claim listed + stocked == (keys + [recipe]).flat_map(key => needs_of(listed + stocked, key))

  flat_map_same(keys, key => needs_of(listed, key), keys, key => needs_of(listed + stocked, key))
}

// Returns nothing if an amount is too large to add up.
fn restock_recipe(
  had: [Need],
  recipe: Str,
  dishes: [Dish],
  reading: Reading?,
  edit next_id: Size,
) -> List<Need> {
  proved require every need in had { need.recipe == recipe }
  claim every need in result { need.recipe == recipe }
  claim next_id >= old next_id
  claim are_carried_over_or_new(result, had, old next_id)
  claim if have_own_ids(had, old next_id) { have_own_ids(result, next_id) }
  claim if have_own_ids(had, old next_id) { spare_each_meal(result, had) }
  claim if have_own_ids(had, old next_id) { stay_within_a_week(result, had) }

  claim if have_own_ids(had, old next_id) { is_stocked(result, dishes, reading) }
  claim if is_stocked(had, dishes, reading) { result == had and next_id == old next_id }

  // This comes first, since using up an id would change the plan at every look.
  ingredients = batch(reading, had)
  if not can_add_up(ingredients, dishes) { return [] }

  spec was_stocked = is_stocked(had, dishes, reading)
  prove all_fit(ingredients, dishes)
  prove if was_stocked { had.map(need => need.ingredient) == ingredients }
  prove if was_stocked { had.all_distinct(need => need.ingredient.product()) }
  prove if was_stocked {
    every need in had { is_enough(need, dishes) }
  }

  had_portions = Map.of(had, need => (need.ingredient.product(), need.portions))
  var needs = List<Need>()
  for at, ingredient in ingredients {
    invariant next_id >= old next_id and needs.size == at
    invariant every done, need in needs {
      need.recipe == recipe and need.ingredient == ingredients[done]
    }

    invariant are_carried_over_or_new(needs, had, old next_id)
    invariant if have_own_ids(had, old next_id) { have_own_ids(needs, next_id) }
    invariant if have_own_ids(had, old next_id) { spare_each_meal(needs, had) }
    invariant if have_own_ids(had, old next_id) { stay_within_a_week(needs, had) }

    invariant every need in needs { is_enough(need, dishes) }
    invariant if was_stocked { needs == had[..at] and next_id == old next_id }

    wanted = allotments_for(ingredient.amount, dishes)
    portions =
      portions.resized(had_portions.get(ingredient.product()) else [], wanted, edit next_id)
    needs.push(Need { recipe, title: dishes[0].title, ingredient, portions })
  }

  prove needs.map(need => need.ingredient) == ingredients
  prove if have_own_ids(had, old next_id) { needs.all_distinct(need => need.ingredient.product()) }
  needs
}

// Returns the ingredients of one batch. If the recipe's file is gone or broken, they stay as they
// were, so that what has been checked off isn't forgotten.
fn batch(reading: Reading?, had: [Need]) -> List<Ingredient> {
  claim if had.all_distinct(need => need.ingredient.product()) {
    result.all_distinct(each => each.product())
  }

  some(:ingredients(mentions)) = reading else return had.map(need => need.ingredient)
  add_up(mentions)
}

// Returns one ingredient for each product, or nothing if an amount is too large to add up.
fn add_up(mentions: [Ingredient]) -> List<Ingredient> {
  claim result.all_distinct(each => each.product())

  var totals = Map<Product, Ingredient>()
  for mention in mentions {
    invariant every key, total in totals { total.product() == key }

    product = mention.product()
    edit total = totals.get(product) else {
      totals[product] = mention
      continue
    }

    if not mention.has_no_number() {
      total.amount = total.amount.checked_add(mention.amount) else return []
    }
  }

  totals.values()
}

fn can_add_up(ingredients: [Ingredient], dishes: [Dish]) -> Bool {
  claim result == all_fit(ingredients, dishes)

  ingredients.all(each => amount_for(each.amount, dishes) is not none)
}

// Returns none if the amount that all the dishes need is too large to hold.
fn amount_for(per_batch: Amount, dishes: [Dish]) -> Amount? {
  claim if result is some(amount) { amount == shares(per_batch, dishes) }
  claim (result is none) == (dishes.is_empty() or shares(per_batch, dishes) > Int.max_value())

  var sum = 0
  for at, dish in dishes {
    invariant sum == shares(per_batch, dishes[..at]) and sum >= at

    sum = try sum.checked_add(try amounts.times(per_batch, dish.batches))
  }

  Amount.of(sum)
}

fn allotments_for(per_batch: Amount, dishes: [Dish]) -> List<Allotment> {
  claim portions.sum_of(result) == shares(per_batch, dishes)
  claim every meal: MealId {
    portions.sum_for(result, meal) == share_of(meal, per_batch, dishes)
  }

  dishes.map(dish => Allotment {
    meal: dish.meal,
    amount: amounts.times(per_batch, dish.batches) else panic("every amount fits"),
  })
}

// This goes by what's listed now, and not by what was, so that a second look says the same.
fn problems_with(needs: [Need], menu: Map<Text, List<Dish>>, cookbook: Cookbook) -> List<Text> {
  cookbook.problems(menu, listed: Set.of(needs.map(need => need.recipe)))
}
