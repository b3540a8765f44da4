// Finds the lines that two copies have both added, so that each appears once. That happens when two
// people think of the same thing, and whenever one editor saves twice.
import ./entry { Entry }
import ./groceries { Location }
import ./homes { Home }
import ./pairing { pair_leftovers }

// A line that one of two copies added. A meal or a heading has captions: the one that it's under,
// and the one that it was typed under.
pub data Added {
  entry: Entry,
  home: Home,
  under: Text?,
  typed_under: Text?,
  location: Location,
  typed_in: Size? = none,  // the id of its heading, which tells where it's from if that's gone
  earlier_words: List<Text> = [],  // for a heading that has been reworded since it was added
}

// Twins have the same words in the same section, and under the same caption if they have one.
fn Added.key(self) -> (Text, Home, Text?) { (@entry.words, @home, @under) }

// Returns, for each line of `typed`, the position of its twin in `others`. Each pass takes only the
// lines that those above it have left.
pub fn find(others: [Added], typed: [Added]) -> List<Size?> {
  var found = List.filled<Size?>(typed.size, none)
  pair_under_lost_headings(others, typed, edit found)

  // If a line could have several twins, the best is checked as it is, and in its own aisle.
  if others.any(line => line.location is not :other) {
    pair_by(others, typed, line => (line.key(), line.entry.is_checked(), line.location), edit found)
  }

  // The next best is checked as it is.
  pair_by(others, typed, line => (line.key(), line.entry.is_checked()), edit found)

  // Failing that, any will do.
  pair_by(others, typed, line => line.key(), edit found)

  pair_under_earlier_captions(others, typed, edit found)
  pair_with_reworded_headings(others, typed, edit found)
  found
}

fn pair_by<T: Key + Copy>(
  others: [Added],
  typed: [Added],
  key: fn(Added) -> T,
  edit found: [Size?],
) {
  pair_leftovers(others.map(key), typed.map(key), edit found)
}

// Two lines that were typed under one heading are twins, wherever they've landed now that it's
// gone. This comes first, so that neither is taken for a line of the section that it has landed in.
fn pair_under_lost_headings(others: [Added], typed: [Added], edit found: [Size?]) {
  if typed.all(line => line.typed_in is none) { return }
  pair_leftovers(
    others.map(line => some((line.entry.words, line.typed_under, line.typed_in))),
    typed.map(line => line.typed_in.map(id => (line.entry.words, line.under, some(id)))),
    edit found,
  )
}

// Saving again mustn't double a meal, just because someone has since changed the caption above it.
fn pair_under_earlier_captions(others: [Added], typed: [Added], edit found: [Size?]) {
  pair_leftovers(
    others.map(line => (line.entry.words, line.home, line.typed_under)),
    typed.map(line => line.key()),
    edit found,
  )
}

// Nor must it double a heading that someone has since reworded.
fn pair_with_reworded_headings(others: [Added], typed: [Added], edit found: [Size?]) {
  reworded =
    Map.of_pairs(others.flat_map(line => line.earlier_words.map(was => (was, line.entry.words))))
  if reworded.is_empty() { return }
  pair_leftovers(
    others.map(line => (some(line.entry.words), line.home, line.under)),
    typed.map(
      line => (reworded.get(line.entry.words).map(words => copy words), line.home, line.under)
    ),
    edit found,
  )
}
