// Works out which lines of a save are the lines that its copy started with.
import diff
import ./entry { Entry }
import ./groceries { Location }
import ./homes { Home }
import ./outline { Outline }
import ./rewording

// Returns, for each line of `after`, its position in `before`, or none if it's new. A line that was
// moved or checked off is still the same line. One that was reworded is a new one.
pub fn origins(before: [Entry], after: [Entry]) -> List<Size?> {
  var aligned = List.filled<Size?>(after.size, none)
  (old_texts, new_texts) = (before.map(entry => entry.text()), after.map(entry => entry.text()))
  for change in diff.items(old_texts, new_texts) {
    if change is :same(was, now) { aligned[now] = was }
  }

  var found = copy aligned
  pair_entries(before, after, _ => 0, _ => 0, edit found)
  (earlier, later) = (Outline(before), Outline(after))
  sections = Sections { earlier, later, sources: rewording.sources(before, after, found) }
  if List.filled_by(found.size, at => sections.route(found[at], at)).all(route => route is none) {
    return found
  }

  // Of the lines that read the same, the first round prefers one of the same section. The second
  // lets the diff's choice stand where other lines must have gone the same way.
  var routes = Set<Route>()
  for _ in 0..2 {
    for at, edit origin in found {
      if later.starts_section(at) { continue }
      is_doubtful = sections.route(aligned[at], at) is some(route) and not routes.has(route)
      origin = if is_doubtful { none } else { aligned[at] }
    }

    pair_entries(
      before,
      after,
      at => earlier.sections[at],
      at => sections.sources[later.sections[at]],
      edit found,
    )
    pair_entries(before, after, _ => 0, _ => 0, edit found)
    for at, origin in found {
      if not after[at].is_blank() and sections.route(origin, at) is some(route) {
        routes.add(route)
      }
    }
  }

  found
}

// Pairs the lines that are left, where they have the same group. Exact matches go first, so that a
// checked "milk" isn't taken for an open one beside it.
fn pair_entries(
  before: [Entry],
  after: [Entry],
  old_group: fn(Size) -> Size?,
  new_group: fn(Size) -> Size?,
  edit found: [Size?],
) {
  if not found.has(none) { return }
  pair_leftovers(
    List.filled_by(before.size, at => (old_group(at), before[at].text())),
    List.filled_by(after.size, at => (new_group(at), after[at].text())),
    edit found,
  )
  pair_leftovers(
    List.filled_by(before.size, at => (old_group(at), before[at].words)),
    List.filled_by(after.size, at => (new_group(at), after[at].words)),
    edit found,
  )
}

// From a section of a copy to one of its save.
type Route = (Size, Size)

// `sources` has, for each section of the save, the one of the copy that it carries on.
type Sections { earlier: Outline, later: Outline, sources: List<Size?> }

// Returns none if the line at `now` is in the section that it came from.
fn Sections.route(self, was: Size?, now: Size) -> Route? {
  (from, to) = (@earlier.sections[try was], @later.sections[now])
  if @sources[to] == from { none } else { (from, to) }
}

// A line that one of two copies added. A meal or a heading has captions: the one that it's under,
// and the one that it was typed under.
pub data Added {
  entry: Entry,
  home: Home,
  under: Text?,
  typed_under: Text?,
  location: Location,
  typed_in: Size? = none,  // the id of its heading, which tells where it's from if that's gone
  earlier_words: List<Text> = [],  // for a heading that has been reworded since it was added
}

fn Added.key(self, caption: Text?) -> (Text, Home, Text?) { (@entry.words, @home, caption) }

// Returns, for each line of `typed`, the position of a line of `others` that means the same. That's
// one with the same words in the same section, and for a meal, a meal under the same caption.
pub fn twins(others: [Added], typed: [Added]) -> List<Size?> {
  var found = List.filled<Size?>(typed.size, none)

  if typed.any(line => line.typed_in is not none) {
    pair_leftovers(
      others.map(line => some((line.entry.words, line.typed_under, line.typed_in))),
      typed.map(line => line.typed_in.map(id => (line.entry.words, line.under, some(id)))),
      edit found,
    )
  }

  // A line is paired with one that's checked as it is, if there is one, and first in its own aisle.
  if others.any(line => line.location is not :other) {
    pair_leftovers(
      others.map(line => (line.key(line.under), line.entry.is_checked(), line.location)),
      typed.map(line => (line.key(line.under), line.entry.is_checked(), line.location)),
      edit found,
    )
  }

  pair_leftovers(
    others.map(line => (line.key(line.under), line.entry.is_checked())),
    typed.map(line => (line.key(line.under), line.entry.is_checked())),
    edit found,
  )

  keys = typed.map(line => line.key(line.under))
  pair_leftovers(others.map(line => line.key(line.under)), keys, edit found)
  pair_leftovers(others.map(line => line.key(line.typed_under)), keys, edit found)

  reworded =
    Map.of_pairs(others.flat_map(line => line.earlier_words.map(was => (was, line.entry.words))))
  if not reworded.is_empty() {
    pair_leftovers(
      others.map(line => (some(line.entry.words), line.home, line.under)),
      typed.map(
        line => (reworded.get(line.entry.words).map(words => copy words), line.home, line.under)
      ),
      edit found,
    )
  }

  found
}

fn pair_leftovers<T: Key + Copy>(before: [T], after: [T], edit found: [Size?]) {
  paired = Set.of(found.filter_map(origin => origin))
  var unpaired = Map<T, List<Size>>()
  for at, key in reverse before {
    if not paired.has(at) { unpaired.get_or_insert(key, []).push(at) }
  }

  for at, key in after {
    if found[at] is none and edit unpaired.get(key) is some(positions) {
      found[at] = positions.pop()
    }
  }
}
