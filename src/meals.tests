import ./kitchen { numbered }

fn dishes(line: Str) -> Text {
  meal = meal_in(Entry(line)) else return "not a meal"
  meal.dishes
    .map(text => Dish(text, MealId { line: 0, day: meal.day }))
    .map(dish => "{amounts.as_fraction(dish.batches)} {dish.title}")
    .join(", ")
}

test dishes {
  "Mon: Chili"                           => "1 Chili"
  "- thurs. 14 Jan:Tex Mex  Soup x2"     => "2 Tex Mex Soup"
  "2027-01-08: Chili x 1/2 + Rice ×1.5"  => "1/2 Chili, 1 1/2 Rice"
  "Sat 18:30: Pizza X3 (Sam + Jo: late)" => "3 Pizza"
  "Sun: Pork xiao long bao"              => "1 Pork xiao long bao"
  "Sun: Chili x0"                        => "1 Chili x0"
  "WEDS.: Pie"                           => "1 Pie"
  "Fri:"                                 => ""
  "Fri: (eating out)"                    => ""
  "Idea: Chili"                          => "not a meal"
  "Monkfish: ask at the market"          => "not a meal"
  "- [ ] Sat: cake"                      => "not a meal"
  "Monday"                               => "not a meal"
}

fn dated(line: Str) -> Text {
  number = date_of(Entry(line)) else return "no date"
  "{Date.from_day_number(number)}"
}

test dated {
  "- 2027-01-11: Pie"                           => "2027-01-11"
  "Mon 18:30,2027-01-11: Pie"                   => "2027-01-11"
  "Mon (José: 2027-01-11): Pie"                 => "2027-01-11"
  "2027-02-29 or 2028-02-29 or 2028-03-01: Pie" => "2028-02-29"
  "Mon 12027-01-11 2027-01-110: Pie"            => "no date"
  "Mon: Pie (2027-01-11)"                       => "no date"
}

test "meals that share a recipe are grouped under it" {
  found = menu(numbered("Mon: Chili + Rice|milk|Tue: CHILI x2"))
  expect found.map((key, dishes) => "{key} {dishes.size}") == ["chili 2", "rice 1"]
}
