// Finds the dinners among the plan's lines. A meal reads "Tue: Chili x2 + Rice (Sam cooks)".
import time { Date, DayNumber }
import unicode
import ./amounts { Amount }
import ./entry { Entry }
import ./lines { Line }
import ./recipes

pub data Meal { day: Text, dishes: List<Text> }

// A meal is known by its line's id. Rewording makes a new line, and then its day's key is the clue.
pub data MealId { line: Size, day: Text, date: DayNumber? = none }

// Such meals are never taken for one that has moved.
pub fn are_a_week_apart(one: DayNumber?, other: DayNumber?) -> Bool {
  one is some(first) and other is some(second) and (first - second).abs() >= 7
}

pub data Dish { meal: MealId, title: Text, batches: Amount }

const weekdays: List<Text> = [
  "monday", "tuesday", "wednesday", "weds", "thursday", "friday", "saturday", "sunday",
]

// A day begins with a weekday, or at least its first three letters, or with a date like 2027-01-08.
pub fn is_day(label: Str) -> Bool {
  first = label.words().first() else return false
  word = first.trim_chars(ascii_set(".,")).lower_ascii()
  if word.size >= 3 and weekdays.any(day => day.starts_with(word)) { return true }
  date_at(word, 0) == word
}

// Returns what's written like a date at this offset, even if the calendar has no such day.
pub fn date_at(text: Str, at: Size) -> Str? {
  if text.get(at - 1)?.is_digit() == true or text.get(at + 10)?.is_digit() == true { return none }
  date = try text.slice(at, at + 10)
  for place, byte in date.bytes {
    fits = if place is 4 | 7 { byte == '-' } else { byte.is_digit() }
    if not fits { return none }
  }

  date
}

// Returns the first real date before a meal's colon, even one in a remark.
pub fn date_of(meal: Entry) -> DayNumber? {
  var depth = 0
  for at, byte in meal.words.bytes {
    match byte {
      '(' => depth += 1
      ')' if depth > 0 => depth -= 1
      ':' if depth == 0 and not is_in_time(meal.words, at) => break
      else => if date_at(meal.words, at) is some(text) and Date.parse(text) is some(date) {
        return date.day_number()
      }
    }
  }

  none
}

pub fn without_remarks(text: Str) -> Text {
  var kept = "", depth = 0
  for char in text.chars {
    match char {
      '(' => depth += 1
      ')' if depth > 0 => depth -= 1
      else => if depth == 0 { kept.push_char(char) }
    }
  }

  kept
}

fn Dish.new(text: Str, meal: MealId) -> Dish {
  whole = text.words().list().join(" ")
  for sign in [" x", " X", " ×"] {
    (title, count) = whole.cut_last_text(sign)
    if count is some(number) and amounts.parse(number.trim()) is some(batches) {
      return Dish { meal, title, batches }
    }
  }

  Dish { meal, title: whole, batches: amounts.one }
}

fn is_in_time(text: Str, at: Size) -> Bool {
  text.get(at - 1)?.is_digit() == true and text.get(at + 1)?.is_digit() == true
}

// Splits a line at its first colon, apart from that of a time, as in "Sat 18:30: Pizza".
fn cut_label(text: Str) -> (Str, Str)? {
  for at, byte in text.bytes {
    if byte == ':' and not is_in_time(text, at) { return (text[..at].trim(), text[at + 1..]) }
  }

  none
}

// Returns none for a line that isn't a meal. One with a checkbox is an item, whatever it says.
pub fn meal_in(line: Entry) -> Meal? {
  if line.style.checkbox is not :absent { return none }
  text = without_remarks(line.words)
  (day, dishes) = try cut_label(text)
  if not is_day(day) { return none }
  Meal { day, dishes: dishes.split('+').filter(dish => not dish.is_blank()).map(dish => copy dish) }
}

// Groups the dishes of all the meals by their recipe's key, in the order that they first appear.
pub fn menu(lines: [Line]) -> Map<Text, List<Dish>> {
  var by_recipe = Map<Text, List<Dish>>()
  for line in lines {
    meal = meal_in(line.entry) else continue
    id = MealId { line: line.id, day: unicode.name_key(meal.day), date: date_of(line.entry) }
    for text in meal.dishes {
      dish = Dish(text, id)
      by_recipe.get_or_insert(recipes.key(dish.title), []).push(dish)
    }
  }

  by_recipe
}
