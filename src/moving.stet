// Tells the family when a check has passed to another day, since the file can't show whether a meal
// has moved or is a new one.
import ./meals
import ./plan { Plan }
import ./portions { Allotment }

// Returns the messages for a save from `base`, which has turned `latest` into `merged`.
pub fn notices(merged: Plan, latest: Plan, base: Plan) -> List<Text> {
  // A check was for the latest plan's meals, or else it's this save's, and for those of its copy.
  seen = base.portions_by_id()
  var checked_for = Map<Size, [Allotment]>()
  for need in latest.needs {
    for portion in need.portions {
      if portion.status is :checked {
        checked_for[portion.id] = portion.allotments
      } else if seen.get(portion.id_among(seen)) is some(was) {
        checked_for[portion.id] = was.allotments
      }
    }
  }

  var titles_by_line = Map<Size, Set<Text>>()
  for need in merged.needs {
    for portion in need.portions {
      if portion.status is :checked and checked_for.get(portion.id) is some(earlier) {
        for line in lines_of_new_days(portion.allotments, earlier) {
          titles_by_line.get_or_insert(line, Set()).add(need.title)
        }
      }
    }
  }

  var texts = List<Text>()
  for line in merged.lines {
    titles = titles_by_line.get(line.id) else continue
    meal = meals.meal_in(line.entry) else panic("only a meal has amounts")
    for title in titles {
      texts.push(
        "{title} moved to {meal.day}, so its items stay checked. Uncheck them if it's a new meal."
      )
    }
  }

  texts
}

// Returns the ids of the meals whose days have more of a portion than they had.
fn lines_of_new_days(now: [Allotment], earlier: [Allotment]) -> List<Size> {
  // A portion that was stored before Portion had `allotments` doesn't say which meals it was for.
  if now == earlier or earlier.is_empty() { return [] }

  var gains = Map<Text, Int>()
  for each in now { gains.get_or_insert(each.meal.day, 0) += each.amount }
  for each in earlier { gains.get_or_insert(each.meal.day, 0) -= each.amount }
  now.filter(each => gains[each.meal.day] > 0).map(each => each.meal.line)
}
