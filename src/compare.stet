// Works out which lines of a save are the lines that its copy started with.
import diff
import ./entry { Entry }
import ./outline { Outline }
import ./pairing { pair_leftovers }
import ./rewording

// Returns, for each line of `after`, its position in `before`, or none if it's new. A line that was
// moved or checked off is still the same line. One that was reworded is a new one.
pub fn origins(before: [Entry], after: [Entry]) -> List<Size?> {
  var aligned = List.filled<Size?>(after.size, none)
  (old_texts, new_texts) = (before.map(entry => entry.text()), after.map(entry => entry.text()))
  for change in diff.items(old_texts, new_texts) {
    if change is :same(was, now) { aligned[now] = was }
  }

  var found = copy aligned
  pair_entries(before, after, _ => 0, _ => 0, edit found)
  (earlier, later) = (Outline(before), Outline(after))
  sections = Sections { earlier, later, sources: rewording.sources(before, after, found) }
  if List.filled_by(found.size, at => sections.route(found[at], at)).all(route => route is none) {
    return found
  }

  // Of the lines that read the same, the first round prefers one of the same section. The second
  // lets the diff's choice stand where other lines must have gone the same way.
  var routes = Set<Route>()
  for _ in 0..2 {
    for at, edit origin in found {
      if later.starts_section(at) { continue }
      is_doubtful = sections.route(aligned[at], at) is some(route) and not routes.has(route)
      origin = if is_doubtful { none } else { aligned[at] }
    }

    pair_entries(
      before,
      after,
      at => earlier.sections[at],
      at => sections.sources[later.sections[at]],
      edit found,
    )
    pair_entries(before, after, _ => 0, _ => 0, edit found)
    for at, origin in found {
      if not after[at].is_blank() and sections.route(origin, at) is some(route) {
        routes.add(route)
      }
    }
  }

  found
}

// Pairs the lines that are left, where they have the same group. Exact matches go first, so that a
// checked "milk" isn't taken for an open one beside it.
fn pair_entries(
  before: [Entry],
  after: [Entry],
  old_group: fn(Size) -> Size?,
  new_group: fn(Size) -> Size?,
  edit found: [Size?],
) {
  if not found.has(none) { return }
  pair_leftovers(
    List.filled_by(before.size, at => (old_group(at), before[at].text())),
    List.filled_by(after.size, at => (new_group(at), after[at].text())),
    edit found,
  )
  pair_leftovers(
    List.filled_by(before.size, at => (old_group(at), before[at].words)),
    List.filled_by(after.size, at => (new_group(at), after[at].words)),
    edit found,
  )
}

// From a section of a copy to one of its save.
type Route = (Size, Size)

// `sources` has, for each section of the save, the one of the copy that it carries on.
type Sections { earlier: Outline, later: Outline, sources: List<Size?> }

// Returns none if the line at `now` is in the section that it came from.
fn Sections.route(self, was: Size?, now: Size) -> Route? {
  (from, to) = (@earlier.sections[try was], @later.sections[now])
  if @sources[to] == from { none } else { (from, to) }
}
