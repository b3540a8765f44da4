// Works out which sections of a save are those of its copy, though their headings were reworded.
import ./entry { Entry }
import ./outline { Outline }

type Pairing {
  sources: List<Size?>,  // by section of the save
  taken: List<Size?>,  // by section of the copy, its own number once it's paired
  shopping: Size?,  // the copy's. Its heading is put back if it's deleted, so it needs no other.
}

fn Pairing.pair(edit self, was: Size, now: Size) {
  if @sources[now] is none and @taken[was] is none {
    @sources[now] = was
    @taken[was] = was
  }
}

// A new heading that stands over some of the lines of one that's gone.
data Overlap { was: Size, now: Size, shared: Size, is_whole: Bool }

// Returns, for each section of `after`, the one of `before` that it carries on, or none if it's
// new. `origins` has the position in `before` of each line of `after`.
pub fn sources(before: [Entry], after: [Entry], origins: [Size?]) -> List<Size?> {
  (earlier, later) = (Outline(before), Outline(after))
  var pairing = Pairing {
    sources: List.filled<Size?>(later.section_count(), none),
    taken: List.filled<Size?>(earlier.section_count(), none),
    shopping: earlier.shopping,
  }

  pairing.pair(0, 0)
  for now, heading in later.headings() {
    if heading is some(at) and origins[at] is some(was) and earlier.starts_section(was) {
      pairing.pair(earlier.sections[was], now)
    }
  }

  if (earlier.shopping, later.shopping) is (some(was), some(now)) { pairing.pair(was, now) }
  if not (pairing.sources.has(none) and pairing.taken.has(none)) { return pairing.sources }

  var routes = Set<(Size, Size)>()
  for at, origin in origins {
    if origin is some(was) and not after[at].is_blank() {
      routes.add((earlier.sections[was], later.sections[at]))
    }
  }

  (old_words, new_words) = (contents(before, earlier), contents(after, later))
  pairing.pair_by_lines(routes.map(((was, now)) => {
    shared = count_shared(old_words[was], new_words[now])
    Overlap { was, now, shared, is_whole: shared == old_words[was].size }
  }))

  pairing.pair_by_place()
  pairing.sources
}

// Returns the words of each section's lines.
fn contents(entries: [Entry], outline: Outline) -> List<Set<Text>> {
  var words = List.filled(outline.section_count(), Set<Text>())
  for at, entry in entries {
    if not (outline.starts_section(at) or entry.is_blank()) {
      words[outline.sections[at]].add(entry.words)
    }
  }

  words
}

fn count_shared(one: Set<Text>, other: Set<Text>) -> Size {
  if one.size < other.size {
    one.count(words => other.has(words))
  } else {
    other.count(words => one.has(words))
  }
}

// A section that has moved has to have all its lines, or a new week that repeats a dinner would be
// taken for an old one that was deleted.
fn Pairing.pair_by_lines(edit self, take overlaps: List<Overlap>) {
  overlaps.sort_by(each => (each.was == @shopping, -each.shared, (each.now - each.was).abs()))
  for each in overlaps.filter(each => each.is_whole) { @pair(each.was, each.now) }

  (old_gaps, new_gaps) = (gaps(@taken), gaps(@sources))
  for Overlap { was, now, .. } in overlaps.sorted_by(each => each.now) {
    if old_gaps[was].above == new_gaps[now].above or old_gaps[was].below == new_gaps[now].below {
      @pair(was, now)
    }
  }
}

// The nearest sections on either side that are paired, by their numbers in the copy.
data Gap { above: Size? = none, below: Size? = none }

fn gaps(paired: [Size?]) -> List<Gap> {
  var found = List.filled(paired.size, Gap {})
  for at in 1..paired.size { found[at].above = paired[at - 1] else found[at - 1].above }
  for at in reverse 1..paired.size { found[at - 1].below = paired[at] else found[at].below }
  found
}

// Pairs each new heading with one that stood just below the same section, or else just above.
fn Pairing.pair_by_place(edit self) {
  for now in 1..@sources.size {
    was = (@sources[now - 1] else continue) + 1
    if was < @taken.size and was != @shopping { @pair(was, now) }
  }

  var below: Size? = @taken.size
  for now in reverse 1..@sources.size {
    if below is some(next) and next - 1 != @shopping { @pair(next - 1, now) }
    below = @sources[now]
  }
}
