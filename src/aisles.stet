// Works out which aisle a save has each of its handwritten lines under.
import ./entry { Entry }
import ./groceries { Location }
import ./lines { SavedLine }
import ./outline { Outline }
import ./plan { PageLine }
import ./revision { Revision }

// Where a copy showed a line. `kept_heading` is the nearest one above it that the save still has.
data Spot { location: Location = :other, kept_heading: Size? = none }

fn spots_on(page: [PageLine], origins: [Size?]) -> List<Spot> {
  var spot = Spot {}, spots = List<Spot>()
  for at, line in page {
    if line.source is :heading(location) {
      spot.location = location
      if origins.has(at) { spot.kept_heading = at }
    }

    spots.push(spot)
  }

  spots
}

// Where a line is shown that its copy had there too. That's under Other if its own aisle is gone.
// `position` is where it's stored among the plan's lines.
data Stay { under: Location, position: Size }

// A save's handwritten lines, in its own order.
pub type Handwritten { pub lines: List<SavedLine>, stays: Map<Size, Stay> }

// `traced` has each entry's position on the page of `base`.
pub fn Handwritten.new(entries: [Entry], traced: [Size?], base: Revision) -> Handwritten {
  (list_start, list_end) = Outline.of(base.page, line => line.entry).list_bounds()
  origins = without_typed_headings(entries, traced, base, was => list_start <= was < list_end)
  spots = spots_on(base.page, origins)
  var positions = Map<Size, Size>()
  for at, line in base.plan.lines { positions[line.id] = at }

  var found = Handwritten { lines: [], stays: Map() }, here = Spot {}
  for at, entry in entries {
    var line = SavedLine { entry, id: none, location: here.location }
    if origins[at] is some(was) {
      if base.page[was].source is :heading(_) { here.kept_heading = was }

      // A line that has passed no heading shows where a deleted one stood.
      has_stayed = spots[was].kept_heading == here.kept_heading
      if has_stayed { here = copy spots[was] }

      :handwritten(id) = base.page[was].source else continue
      line.id = id
      if has_stayed and was >= list_start {
        found.stays[id] = Stay { under: here.location, position: positions[id] }
      }

      if has_stayed { line.location = base.plan.lines[positions[id]].location }
    }

    found.lines.push(line)
  }

  mark_listed(edit found.lines)
  found
}

pub fn mark_listed(edit lines: [SavedLine]) {
  outline = Outline.of(lines, line => line.entry)
  for at, edit line in lines { line.is_listed = outline.is_in_shopping(at) }
}

// A heading that reads like an aisle's is the family's own if it's over their lines, in a section
// that has nothing else of the list.
fn without_typed_headings(
  entries: [Entry],
  take origins: List<Size?>,
  base: Revision,
  was_listed: fn(Size) -> Bool,
) -> List<Size?> {
  if not base.page.any(line => line.source is :heading(_)) { return origins }

  outline = Outline(entries)
  var with_list = Set.of([outline.shopping]), headings = List<Size>()
  for at, origin in origins {
    was = origin else continue
    match base.page[was].source {
      :heading(_) => headings.push(at)
      :handwritten(_) if entries[at].is_blank() or not was_listed(was) => {}
      else => with_list.add(outline.sections[at])
    }
  }

  for at in headings.filter(at => not with_list.has(outline.sections[at])) {
    next = entries[at + 1..].first_where(entry => not entry.is_blank())
    if next?.is_heading() == false { origins[at] = none }
  }

  origins
}

// Returns the lines as they're stored. Only those of the shopping section have aisles.
pub fn Handwritten.stored(take self) -> List<SavedLine> {
  (start, end) = Outline.of(@lines, line => line.entry).list_bounds()
  for at, edit line in @lines {
    if not (start <= at < end) { line.location = :other }
  }

  close_list(edit @lines)
  @lines[..start] + in_stored_order(@lines[start..end], @stays) + @lines[end..]
}

// Blank lines that are typed at the end of the shopping section stay there, below all its aisles.
pub fn close_list(edit lines: [SavedLine]) {
  (start, end) = Outline.of(lines, line => line.entry).list_bounds()
  for edit line in reverse lines[start..end] {
    if line.id is not none or not line.entry.is_blank() { break }
    line.location = :other
  }
}

// The plan's lines aren't stored in the order of their aisles, which may change. This undoes that
// grouping, so that it isn't taken for a move. Each aisle's lines keep the order that they're given
// in.
fn in_stored_order(lines: [SavedLine], stays: Map<Size, Stay>) -> List<SavedLine> {
  var free_positions = Map<Location, List<Size>>()
  for line in lines {
    Stay { under, position } = stays.get(line.id else continue) else continue
    free_positions.get_or_insert(under, []).push(position)
  }

  for _, edit positions in free_positions { positions.sort_by_int(position => -position) }

  // A newcomer follows the line above it, as far as its own aisle's order allows.
  var place = -1, last_places = Map<Location, Int>(), placed = List<(Int, SavedLine)>()
  for line in lines {
    stay = if line.id is some(id) { stays.get(id) } else { none }
    under = stay?.under else line.location
    edit positions = free_positions.get_or_insert(under, [])
    if positions.last() is some(next) {
      place = if stay is none { min(place, next) } else { next }
    }

    if stay is not none { _ = positions.pop() }
    if last_places.get(under) is some(last) { place = max(place, last) }
    last_places[under] = place
    placed.push((place, line))
  }

  placed.sort_by_int(((at, _)) => at)
  placed.map(((_, line)) => line)
}
