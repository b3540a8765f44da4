// Finds the place for a shopping heading that a save has deleted.
import ./lines { Line, SavedLine }
import ./meals
import ./outline { Outline }

// Puts the shopping heading back into a save that deleted it, with the blank line before it. So it
// stays where it is, above any items that the save hadn't seen.
pub fn put_back(edit saved: List<SavedLine>, lines: [Line]) {
  outline = Outline.of(lines, line => line.entry)
  (list_start, list_end) = outline.bounds_of(outline.shopping else return)
  at = list_start - 1
  start = if lines.get(at - 1)?.entry.is_blank() == true { at - 1 } else { at }
  old_place = heading_place(saved, lines[..start], lines[list_start..])
  place = past_own_lines(saved, old_place, lines[list_start..list_end])
  if start < at and saved.get(place)?.entry.is_blank() == true { saved.remove(place) }

  // A blank line that was typed elsewhere may have been taken for that one.
  for edit line in saved {
    if line.id == lines[start].id { line.id = none }
  }

  for line in reverse lines[start..=at] {
    saved.insert(place, SavedLine { entry: line.entry, id: line.id, is_put_back: true })
  }
}

// The heading goes after what's left of the lines that were above it, and after the meals that were
// typed there, unless this family keeps its meals below the list.
fn heading_place(saved: [SavedLine], above: [Line], below: [Line]) -> Size {
  ids = Set.of(above.map(line => some(line.id)))
  has_meals_above = has_meals(above) or not has_meals(below)

  // Blank lines all look alike, so they can't show where the lines from above end.
  start =
    (saved.find_last_where(line => ids.has(line.id) and not line.entry.is_blank()) else -1) + 1
  var place = start
  for at in start..saved.size {
    SavedLine { entry, id, .. } = saved[at]
    if id is not none and not entry.is_blank() { break }
    if ids.has(id) or (has_meals_above and meals.meal_in(entry) is not none) { place = at + 1 }
  }

  place
}

// Under another heading, it mustn't cut off that section's lines. Those are the ones that weren't
// in the list, and any that were typed right below them.
fn past_own_lines(saved: [SavedLine], start: Size, list: [Line]) -> Size {
  if not saved[..start].any(line => line.entry.is_main_heading()) { return start }

  listed = Set.of(list.map(line => some(line.id)))
  var place = start
  for at in start..saved.size {
    SavedLine { entry, id, .. } = saved[at]
    if entry.is_blank() or listed.has(id) { continue }
    if entry.is_main_heading() { break }
    if id is not none or (place == at and not saved[at - 1].entry.is_blank()) { place = at + 1 }
  }

  place
}

fn has_meals(lines: [Line]) -> Bool { lines.any(line => meals.meal_in(line.entry) is not none) }
