// Prepares a save for merging, by what it and the saves since have done to its copy's sections.
import ./branches { Branch }
import ./entry { Entry }
import ./lines { Edit, Line, SavedLine }
import ./outline { Outline }
import ./rewording
import ./version { Heading, Version }

// A reworded heading is a new line, so this is how an old copy knows its section.
pub data Lineage {
  replaced: List<Wording> = [],  // latest first
  restarts: Size = 0,            // how often its section has been deleted, leaving a heading
}

pub data Wording { id: Size, words: Text }

// Returns the earlier words that the heading has had since a copy with these ids was made.
pub fn Lineage.words_since<T>(self, seen: Map<Size, T>) -> List<Text> {
  end = @replaced.find_where(each => seen.has(each.id)) else @replaced.size
  @replaced[..end].map(each => each.words)
}

// Returns the save as it's to be merged. The text can't show whether a line that's in another
// section was moved or typed there. So where that matters, the line counts as a new one: the
// save's loses its id, and the latest plan's is no longer among those that the save has seen.
pub fn reconciled(latest: [Line], take change: Edit) -> Edit {
  claim result.revision == (old change).revision
  claim every id, _ in result.seen { (old change).seen.has(id) }

  base = Version.of_copy(change)
  follow_headings(edit change.saved, change.seen, base)
  (theirs, mine) = branches.both(base, latest, change.saved)
  for edit line in change.saved {
    if line.id is some(id) and mine.has_typed(id, theirs) { line.id = none }
  }

  change.seen.retain((id, _) => not theirs.has_typed(id, mine))
  change
}

// Gives a lineage to each heading that the save has reworded, or has had put back.
fn follow_headings(edit saved: List<SavedLine>, seen: Map<Size, Line>, base: Version) {
  if not saved.any(line => line.is_put_back or (line.id is none and line.entry.is_heading())) {
    return
  }

  origins = saved.map(line => if line.is_put_back { none } else { base.positions.get(try line.id) })
  entries = saved.map(line => if line.is_put_back { Entry("") } else { line.entry })
  headings = Outline(entries).headings()
  for section, source in rewording.sources(seen.map((_, line) => line.entry), entries, origins) {
    edit heading = saved[headings[section] else continue]
    some(Heading { id: some(id), words, lineage }) =
      base.headings[source else continue] else continue
    if heading.id is none {
      heading.lineage.replaced = [Wording { id, words }] + lineage.replaced
    }
  }

  count_restarts(edit saved, base)
}

// Such a heading restarts its section if the save deletes some of its lines, and leaves none there.
fn count_restarts(edit saved: List<SavedLine>, base: Version) {
  mine = Branch(base, Version.of_save(saved))
  var cut = Set<Size>(), continued = Set<Size>()
  for at, line in base.lines {
    if line.is_blank or base.outline.starts_section(at) { continue }
    shift = mine.shifts.get(line.id else continue)
    if shift is none { cut.add(base.outline.sections[at]) }
    if shift == :stayed { continued.add(base.outline.sections[at]) }
  }

  for section, source in mine.sources {
    was = source else continue
    edit heading = saved[mine.version.outline.heading_of(section) else continue]
    heading.lineage.restarts = (base.headings[was] else continue).lineage.restarts
    if (heading.id is none or heading.is_put_back) and cut.has(was) and not continued.has(was) {
      heading.lineage.restarts += 1
    }
  }
}
