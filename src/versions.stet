// What has become of a copy's sections and lines, in its own save or in all the others since.
part of sections

// How one of the copy's lines has come to be in its section. If the save and the latest lines
// disagree, the later case wins.
type Shift =
  | stayed
  | carried  // to another section, by adding or deleting a heading above it
  | held     // under a reworded heading, whose section the other version deleted
  | moved

// A section's content is all but its heading, its subheadings and its blank lines.
data Member { id: Size?, is_blank: Bool, is_content: Bool }
data Heading { id: Size?, words: Text, lineage: Lineage }

// The lines of a save's copy, or what that save or all the others since have made of them.
type Version {
  lines: List<Member> = [],
  outline: Outline = Outline([]),
  headings: List<Heading?> = [none],  // by section
  positions: Map<Size, Size> = Map(),  // by id
  sources: List<Size?> = [],  // for each section, the copy's that it carries on
  heirs: Map<Size, Size> = Map(),  // for a section of the copy, the one that carries it on
  shifts: Map<Size, Shift> = Map(),  // by id
  continued: Set<Size> = Set(),  // the copy's sections that it hasn't deleted
  gutted: Set<Size> = Set(),  // those that have lost at least half their lines
  extended: Set<Size> = Set(),  // and those that have new ones
  rewordings: Map<Size, Set<Text>> = Map(),  // the words that each one's heading has been given
}

// Returns what the latest lines have made of the copy, and what the save has.
fn versions(latest: [Line], saved: [SavedLine], base: Version) -> (Version, Version) {
  var theirs = Version {}, mine = Version(saved, base)
  for line in latest { theirs.add(line.id, line.entry, line.lineage) }
  theirs.compare_with(base)
  theirs.hold_reworded(mine)
  mine.hold_reworded(theirs)
  (theirs, mine)
}

fn base_of(change: Edit) -> Version {
  var base = Version {}
  for id, line in change.seen { base.add(id, line.entry, line.lineage) }
  base
}

fn Version.new(saved: [SavedLine], base: Version) -> Version {
  var version = Version {}
  for line in saved { version.add(line.id, line.entry, line.lineage) }
  version.compare_with(base)
  version
}

fn Version.add(edit self, id: Size?, entry: Entry, lineage: Lineage) {
  at = @lines.size
  @outline.add(entry)
  is_blank = entry.is_blank()
  is_content = not (is_blank or @outline.starts_section(at) or entry.is_subheading())
  @lines.push(Member { id, is_blank, is_content })
  if id is some(known) { @positions[known] = at }
  if @outline.starts_section(at) { @headings.push(Heading { id, words: entry.words, lineage }) }
}

fn Version.compare_with(edit self, base: Version) {
  @sources = @headings.map(heading => base.section_under(heading))
  @find_heirs(base)
  @weigh_changes(base)
  @find_shifts(base)
  @find_retyped_headings(base)
}

// Returns the section that has this heading, in these or earlier words.
fn Version.section_under(self, heading: Heading?) -> Size? {
  Heading { id, lineage, .. } = heading else return 0
  ids = [id] + lineage.replaced.map(each => some(each.id))
  at = try ids.filter_map(each => @positions.get(try each)).first()
  if @outline.starts_section(at) { @outline.sections[at] } else { none }
}

// If two people have reworded a heading, its lines are under the last. But one that's put back is
// still its section's.
fn Version.find_heirs(edit self, base: Version) {
  for section, source in @sources {
    was = source else continue
    kept_at = if base.headings[was]?.id is some(id) { @positions.get(id) } else { none }
    @heirs[was] = if kept_at is some(at) { @outline.sections[at] } else { section }
    if @headings[section] is some(heading) and heading.id != base.headings[was]?.id {
      earlier = heading.lineage.words_since(base.positions)
      @rewordings.get_or_insert(was, Set()).extend([heading.words] + earlier)
    }

    restarts = @headings[section]?.lineage.restarts else 0
    if restarts <= (base.headings[was]?.lineage.restarts else 0) { @continued.add(was) }
  }
}

fn Version.weigh_changes(edit self, base: Version) {
  var surpluses = Map<Size, Int>()
  for at, line in base.lines {
    if not line.is_content { continue }
    surpluses.get_or_insert(base.outline.sections[at], 0) += if @has(line) { 1 } else { -1 }
  }

  for was, surplus in surpluses {
    if surplus <= 0 { @gutted.add(was) }
  }

  for at, line in @lines {
    if not line.is_content or base.has(line) { continue }
    if @sources[@outline.sections[at]] is some(was) { @extended.add(was) }
  }
}

fn Version.has(self, line: Member) -> Bool { line.id is some(id) and @positions.has(id) }

fn Version.find_shifts(edit self, base: Version) {
  var old_anchors = List<Size>(), new_anchors = List<Size>()
  for was in 0..base.outline.section_count() {
    old_anchors.push(if @heirs.has(was) { was } else { old_anchors[was - 1] })
  }

  for now, source in @sources { new_anchors.push(source else new_anchors[now - 1]) }

  for step in diff.items(base.lines.map(line => line.id), @lines.map(line => line.id)) {
    :same(_, at) | :added(at) = step else continue
    id = @lines[at].id else continue
    (was, now) =
      (base.outline.sections[base.positions.get(id) else continue], @outline.sections[at])
    is_in_place = step is :same(_, _) and old_anchors[was] == new_anchors[now]

    // What's left of a gutted section, with no heading, was picked out and moved.
    @shifts[id] = if @sources[now] == was {
      :stayed
    } else if is_in_place and (@heirs.has(was) or not @gutted.has(was)) {
      :carried
    } else {
      :moved
    }
  }
}

// A section that's cut in one save and pasted in the next is still the place for its new lines.
fn Version.find_retyped_headings(edit self, base: Version) {
  var by_words = Map<Text, Size>()
  for section, source in @sources {
    if source is none and @headings[section] is some(heading) { by_words[heading.words] = section }
  }

  for was in 0..base.outline.section_count() {
    heading = base.headings[was] else continue
    if by_words.get(heading.words) is some(section) { _ = @heirs.get_or_insert(was, section) }
  }
}

// Whether a section has the very heading that the copy had.
fn Version.has_old_heading(self, section: Size) -> Bool {
  heading = @headings[section] else return true
  heading.id is some(id) and @shifts.has(id)
}

fn Version.hold_reworded(edit self, other: Version) {
  are_held = List.filled_by(@headings.size, section => {
    was = @sources[section] else return false
    not @has_old_heading(section) and (not other.continued.has(was) or @rivals(was, other))
  })

  for id in @shifts.keys() {
    if are_held[@outline.sections[@positions[id]]] and @shifts[id] is :stayed {
      @shifts[id] = :held
    }
  }
}

// Whether the two versions have made different sections of one of the copy's. That's when they've
// reworded its heading differently, and one of them has also replaced its lines.
fn Version.rivals(self, was: Size, other: Version) -> Bool {
  if not (@has_replaced(was) or other.has_replaced(was)) { return false }
  mine = @rewordings.get(was) else return false
  theirs = other.rewordings.get(was) else return false
  not mine.has_any(theirs)
}

fn Version.has_replaced(self, was: Size) -> Bool { @gutted.has(was) and @extended.has(was) }

// Whether the merge leaves a section of this version with no heading.
fn Version.loses_heading(self, section: Size, other: Version) -> Bool {
  @has_old_heading(section) and @sources[section] is some(was) and not other.heirs.has(was)
}

// Whether one of the copy's lines has to stay where this version has it, though the other has
// deleted it or wants it somewhere else.
fn Version.has_typed(self, id: Size, other: Version) -> Bool {
  shift = @shifts.get(id) else return false
  at = @positions[id]
  if shift is :stayed or @outline.starts_section(at) { return false }
  if @lines[at].is_blank { return shift is :held and not other.shifts.has(id) }

  other_shift = other.shifts.get(id) else return true
  if shift is :carried or other_shift is :stayed | :carried { return false }
  (here, there) = (@outline.sections[at], other.outline.sections[other.positions[id]])
  not (@is_same(here, other, there)
    or @loses_heading(here, other)
    or other.loses_heading(there, self))
}

fn Version.is_same(self, section: Size, other: Version, other_section: Size) -> Bool {
  if @sources[section] != other.sources[other_section] { return false }
  if @sources[section] is some(was) { return not @rivals(was, other) }
  @wordings(section).has_any(other.wordings(other_section))
}

fn Version.wordings(self, section: Size) -> Set<Text> {
  heading = @headings[section] else return Set()
  Set.of([heading.words] + heading.lineage.replaced.map(each => each.words))
}

// If the lines above the first heading have all been given one, that's where theirs belong.
fn Version.first_section(self) -> Size {
  first = @lines.find_where(line => not line.is_blank) else return 0
  if not @outline.starts_section(first) or @sources[1] is not none { return 0 }
  (_, end) = @outline.bounds_of(1)
  if @lines[first..end].any(line => @is_carried(line)) { 1 } else { 0 }
}

fn Version.is_carried(self, line: Member) -> Bool {
  not line.is_blank and line.id is some(id) and @shifts.get(id) == :carried
}
