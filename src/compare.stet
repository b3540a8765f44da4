// Works out which lines of a save are the lines that its copy started with.
import diff
import ./entry { Entry }

// Returns, for each line of `after`, its position in `before`, or none if it's new. A line that was
// moved or checked off is still the same line. One that was reworded is a new one.
pub fn origins(before: [Entry], after: [Entry]) -> List<Size?> {
  var found = List.filled<Size?>(after.size, none)
  for change in diff.items(before.map(entry => entry.text()), after.map(entry => entry.text())) {
    if change is :same(was, now) { found[now] = was }
  }

  // Exact matches go first, so that a checked "milk" isn't taken for an open one beside it.
  pair_leftovers(before, after, edit found, entry => entry.text())
  pair_leftovers(before, after, edit found, entry => entry.words)
  found
}

// Returns, for each line of `typed`, the position of a line of `others` that has the same words,
// wherever that is. A line is paired with one that's checked as it is, if there is one.
pub fn twins(others: [Entry], typed: [Entry]) -> List<Size?> {
  var found = List.filled<Size?>(typed.size, none)
  pair_leftovers(others, typed, edit found, entry => "{entry.is_checked()} {entry.words}")
  pair_leftovers(others, typed, edit found, entry => entry.words)
  found
}

fn pair_leftovers(before: [Entry], after: [Entry], edit found: [Size?], key: fn(Entry) -> Text) {
  paired = Set.of(found.filter_map(origin => origin))
  var unpaired = Map<Text, List<Size>>()
  for at, entry in reverse before {
    if not paired.has(at) { unpaired.get_or_insert(key(entry), []).push(at) }
  }

  for at, entry in after {
    if found[at] is none and edit unpaired.get(key(entry)) is some(positions) {
      found[at] = positions.pop()
    }
  }
}
