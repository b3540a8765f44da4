// Works out which lines of a save are the lines that its copy started with.
import diff
import ./entry { Entry }
import ./groceries { Location }

// Returns, for each line of `after`, its position in `before`, or none if it's new. A line that was
// moved or checked off is still the same line. One that was reworded is a new one.
pub fn origins(before: [Entry], after: [Entry]) -> List<Size?> {
  var found = List.filled<Size?>(after.size, none)
  (old_texts, new_texts) = (before.map(entry => entry.text()), after.map(entry => entry.text()))
  for change in diff.items(old_texts, new_texts) {
    if change is :same(was, now) { found[now] = was }
  }

  // Exact matches go first, so that a checked "milk" isn't taken for an open one beside it.
  pair_leftovers(old_texts, new_texts, edit found)
  pair_leftovers(before.map(entry => entry.words), after.map(entry => entry.words), edit found)
  found
}

// A line that one of two copies added. Only a meal has captions: the one that it's under, and the
// one that it was typed under.
pub data Added { entry: Entry, under: Text?, typed_under: Text?, location: Location }

// Returns, for each line of `typed`, the position of a line of `others` that means the same. That's
// one with the same words, wherever it is, except that a meal has to be a meal of the same week.
pub fn twins(others: [Added], typed: [Added]) -> List<Size?> {
  var found = List.filled<Size?>(typed.size, none)

  // A line is paired with one that's checked as it is, if there is one, and first in its own aisle.
  if others.any(line => line.location is not :other) {
    pair_leftovers(
      others.map(line => (line.entry.words, line.under, line.entry.is_checked(), line.location)),
      typed.map(line => (line.entry.words, line.under, line.entry.is_checked(), line.location)),
      edit found,
    )
  }

  pair_leftovers(
    others.map(line => (line.entry.words, line.under, line.entry.is_checked())),
    typed.map(line => (line.entry.words, line.under, line.entry.is_checked())),
    edit found,
  )

  keys = typed.map(line => (line.entry.words, line.under))
  pair_leftovers(others.map(line => (line.entry.words, line.under)), keys, edit found)
  pair_leftovers(others.map(line => (line.entry.words, line.typed_under)), keys, edit found)
  found
}

fn pair_leftovers<T: Key + Copy>(before: [T], after: [T], edit found: [Size?]) {
  paired = Set.of(found.filter_map(origin => origin))
  var unpaired = Map<T, List<Size>>()
  for at, key in reverse before {
    if not paired.has(at) { unpaired.get_or_insert(key, []).push(at) }
  }

  for at, key in after {
    if found[at] is none and edit unpaired.get(key) is some(positions) {
      found[at] = positions.pop()
    }
  }
}
