// Tells the family when two copies have each planned a meal for one day.
import unicode
import ./lines { Edit, Line }
import ./meals
import ./outline { Outline }

// `first_new_id` is the first id that was given to a line of this save.
pub fn notices(merged: [Line], change: Edit, first_new_id: Size) -> List<Text> {
  contested_days(merged, change, first_new_id)
    .map(day => "{day} was planned twice from different copies, so both are kept.")
}

// Returns the days for which this save added a meal, and so did another that it hadn't seen. Unless
// it has a date, one section's Friday isn't another's.
fn contested_days(merged: [Line], change: Edit, first_new_id: Size) -> List<Text> {
  outline = Outline.of(merged, line => line.entry)
  var theirs = Set<(Size?, Text)>(), mine = List<(Size?, Text)>()
  for at, line in merged {
    if change.seen.has(line.id) { continue }
    day = meals.meal_in(line.entry)?.day else continue
    section = if meals.date_of(line.entry) is none { some(outline.sections[at]) } else { none }
    if line.id < first_new_id {
      theirs.add((section, unicode.name_key(day)))
    } else {
      mine.push((section, day))
    }
  }

  mine
    .filter(((section, day)) => theirs.has((section, unicode.name_key(day))))
    .map(((_, day)) => day)
}
