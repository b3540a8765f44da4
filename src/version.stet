// The handwritten lines of one text, with just what's needed to follow their sections. The text is
// a save, the copy that it started from, or the latest plan.
import ./entry { Entry }
import ./lines { Edit, Line, SavedLine }
import ./outline { Outline }
import ./sections { Lineage }

// A section's content is all but its heading, its subheadings and its blank lines.
pub data Member { id: Size?, is_blank: Bool, is_content: Bool }

pub data Heading { id: Size?, words: Text, lineage: Lineage }

pub data Version {
  lines: List<Member> = [],
  outline: Outline = Outline([]),
  headings: List<Heading?> = [none],   // by section
  positions: Map<Size, Size> = Map(),  // by id
}

pub fn Version.of_copy(change: Edit) -> Version {
  var version = Version {}
  for id, line in change.seen { version.add(id, line.entry, line.lineage) }
  version
}

pub fn Version.of_save(saved: [SavedLine]) -> Version {
  var version = Version {}
  for line in saved { version.add(line.id, line.entry, line.lineage) }
  version
}

pub fn Version.of_latest(latest: [Line]) -> Version {
  var version = Version {}
  for line in latest { version.add(line.id, line.entry, line.lineage) }
  version
}

fn Version.add(edit self, id: Size?, entry: Entry, lineage: Lineage) {
  at = @lines.size
  @outline.add(entry)
  is_blank = entry.is_blank()
  is_content = not (is_blank or @outline.starts_section(at) or entry.is_subheading())
  @lines.push(Member { id, is_blank, is_content })
  if id is some(known) { @positions[known] = at }
  if @outline.starts_section(at) { @headings.push(Heading { id, words: entry.words, lineage }) }
}

pub fn Version.has(self, line: Member) -> Bool { line.id is some(id) and @positions.has(id) }

pub fn Version.section_of(self, id: Size) -> Size? { @outline.sections[try @positions.get(id)] }

// Returns the section that has another version's heading, in those or earlier words.
pub fn Version.section_under(self, heading: Heading?) -> Size? {
  Heading { id, lineage, .. } = heading else return 0
  ids = [id] + lineage.replaced.map(each => some(each.id))
  at = try ids.filter_map(each => @positions.get(try each)).first()
  if @outline.starts_section(at) { @outline.sections[at] } else { none }
}

// Returns all the words that a section's heading has had.
pub fn Version.wordings(self, section: Size) -> Set<Text> {
  heading = @headings[section] else return Set()
  Set.of([heading.words] + heading.lineage.replaced.map(each => each.words))
}
