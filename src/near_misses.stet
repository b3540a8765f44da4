// Finds the lines that were probably meant as meals, such as "Mon - Pie".
import ./entry { Entry }
import ./lines { Line }
import ./meals
import ./words { words_in }

// Returns a message for each line that begins with a day and names a recipe, but isn't a meal.
pub fn problems(lines: [Line], recipe_keys: Set<Text>) -> List<Text> {
  names = Set.of(recipe_keys.map(key => words_in(key)).filter(name => not name.is_empty()))
  lengths = Set.of(names.map(name => name.size))
  var texts = Set<Text>()
  for line in lines {
    words = words_after_day(line.entry) else continue
    if lengths.any(length => has_name(words, names, length)) {
      texts.add("\"{line.entry.words}\" isn't read as a meal. Write a meal like \"Mon: Chili\".")
    }
  }

  texts.keys()
}

// Returns none for an item, a meal, or a line that doesn't begin with a day.
fn words_after_day(entry: Entry) -> List<Text>? {
  if entry.style.checkbox is not :absent or meals.meal_in(entry) is not none { return none }

  // The space keeps apart the words on either side of a remark.
  words = words_in(meals.without_remarks(entry.words.replace("(", " (")))
  if meals.is_day(try words.first()) { words[1..] } else { none }
}

fn has_name(words: [Text], names: Set<List<Text>>, length: Size) -> Bool {
  for end in length..=words.size {
    if names.has(words[end - length..end]) { return true }
  }

  false
}
