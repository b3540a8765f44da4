// Works out which aisle a save has each of its handwritten lines under.
import ./entry { Entry }
import ./groceries { Location }
import ./lines { SavedLine }
import ./outline { Section }
import ./plan { PageLine }
import ./revision { Revision }

// Where a copy showed a line. `kept_heading` is the nearest one above it that the save still has.
data Spot { location: Location = :other, kept_heading: Size? = none }

fn spots_on(page: [PageLine], origins: [Size?]) -> List<Spot> {
  var spot = Spot {}, spots = List<Spot>()
  for at, line in page {
    if line.source is :heading(location) {
      spot.location = location
      if origins.has(at) { spot.kept_heading = at }
    }

    spots.push(spot)
  }

  spots
}

// A line of a save, and what it's shown under there, which is Other if its own aisle is gone. If
// its copy had it under that too, `slot` is its position among the plan's lines.
data Found { line: SavedLine, under: Location, slot: Size? }

// Returns a save's handwritten lines. `origins` has each entry's position on the page of `base`.
pub fn handwritten(entries: [Entry], origins: [Size?], base: Revision) -> List<SavedLine> {
  spots = spots_on(base.page, origins)
  base_top = base.page.find_where(line => line.entry.is_shopping_heading()) else base.page.size
  var slots = Map<Size, Size>()
  for at, line in base.plan.lines { slots[line.id] = at }

  var found = List<Found>(), here = Spot {}, section = Section.above
  for at, entry in entries {
    var line = SavedLine { entry, id: none, location: here.location }, slot: Size? = none
    if origins[at] is some(was) {
      if base.page[was].source is :heading(_) { here.kept_heading = was }

      // A line that has passed no heading shows where a deleted one stood.
      has_stayed = spots[was].kept_heading == here.kept_heading
      if has_stayed { here = copy spots[was] }

      :handwritten(id) = base.page[was].source else continue
      line.id = id
      if has_stayed and was > base_top { slot = slots[id] }
      if has_stayed { line.location = base.plan.lines[slots[id]].location }
    }

    section = section.next(entry)
    line.is_listed = section is :shopping
    found.push(Found { line, under: here.location, slot })
  }

  top = found.find_where(each => each.line.entry.is_shopping_heading()) else -1
  found[..top + 1].map(each => SavedLine { ..each.line, location: :other })
    + in_stored_order(found[top + 1..])
}

// The plan's lines aren't stored in the order of their aisles, which may change. This undoes that
// grouping, so that it isn't taken for a move. Each aisle's lines keep the order that they're given
// in.
fn in_stored_order(found: [Found]) -> List<SavedLine> {
  var free_slots = Map<Location, List<Size>>()
  for each in found {
    if each.slot is some(slot) { free_slots.get_or_insert(each.under, []).push(slot) }
  }

  for _, edit slots in free_slots { slots.sort_by_int(slot => -slot) }

  // A newcomer follows the line above it, as far as its own aisle's order allows.
  var place = -1, last_places = Map<Location, Int>(), placed = List<(Int, SavedLine)>()
  for Found { line, under, slot } in found {
    edit slots = free_slots.get_or_insert(under, [])
    if slots.last() is some(next) {
      place = if slot is none { min(place, next) } else { next }
    }

    if slot is not none { _ = slots.pop() }
    if last_places.get(under) is some(last) { place = max(place, last) }
    last_places[under] = place
    placed.push((place, line))
  }

  placed.sort_by_int(((at, _)) => at)
  placed.map(((_, line)) => line)
}
