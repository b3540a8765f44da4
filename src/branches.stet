// What has become of a copy's sections and lines. Two branches lead from the copy: *mine* is its
// own save, and *theirs* is all the other saves since, which have made the latest lines.
//
// Here `was` is always the number of one of the copy's sections.
import diff
import ./lines { Line, SavedLine }
import ./version { Member, Version }

// How one of the copy's lines has come to be in its section. If the branches disagree, the later
// case wins.
pub type Shift =
  | stayed
  | carried  // to another section, by adding or deleting a heading above it
  | held     // under a reworded heading, whose section the other branch deleted
  | moved

// What a branch has done to one of the copy's sections.
data Fate {
  heir: Size? = none,             // the branch's section that carries it on
  is_deleted: Bool = true,        // which includes being restarted under a heading
  is_gutted: Bool = false,        // whether it has lost at least half its content
  is_extended: Bool = false,      // whether it has new content
  rewordings: Set<Text> = Set(),  // the words that its heading has been given
}

// A version, compared with the copy that it comes from.
pub type Branch {
  pub readonly version: Version,
  pub readonly sources: List<Size?>,              // for each section, the copy's that it carries on
  pub readonly shifts: Map<Size, Shift> = Map(),  // by id, for the copy's lines that are left
  fates: List<Fate>,                              // by section of the copy
}

// Returns theirs, and then mine.
pub fn both(base: Version, latest: [Line], saved: [SavedLine]) -> (Branch, Branch) {
  var theirs = Branch(base, Version.of_latest(latest)), mine = Branch(base, Version.of_save(saved))
  theirs.hold_reworded(mine)
  mine.hold_reworded(theirs)
  (theirs, mine)
}

// No line is `held` yet, since that depends on the other branch.
pub fn Branch.new(base: Version, take version: Version) -> Branch {
  sources = version.headings.map(heading => base.section_under(heading))
  var branch = Branch { version, sources, fates: List.filled(base.headings.size, Fate {}) }
  branch.find_heirs(base)
  branch.weigh_changes(base)
  branch.find_shifts(base)
  branch.find_retyped_headings(base)
  branch
}

// If two people have reworded a heading, its lines are under the last. But one that's put back is
// still its section's.
fn Branch.find_heirs(edit self, base: Version) {
  for section, source in @sources {
    was = source else continue
    (heading, original) = (@version.headings[section], base.headings[was])
    edit fate = @fates[was]
    kept_in = if original?.id is some(id) { @version.section_of(id) } else { none }
    fate.heir = kept_in else section
    if heading is some(reworded) and reworded.id != original?.id {
      fate.rewordings.extend([reworded.words] + reworded.lineage.words_since(base.positions))
    }

    has_restarted = (heading?.lineage.restarts else 0) > (original?.lineage.restarts else 0)
    if not has_restarted { fate.is_deleted = false }
  }
}

fn Branch.weigh_changes(edit self, base: Version) {
  var surpluses = Map<Size, Int>()  // how many more lines each section has kept than lost
  for at, line in base.lines {
    if not line.is_content { continue }
    surpluses.get_or_insert(base.outline.sections[at], 0) += if @version.has(line) { 1 } else { -1 }
  }

  for was, surplus in surpluses { @fates[was].is_gutted = surplus <= 0 }
  for at, line in @version.lines {
    if not line.is_content or base.has(line) { continue }
    if @sources[@version.outline.sections[at]] is some(was) { @fates[was].is_extended = true }
  }
}

fn Branch.find_shifts(edit self, base: Version) {
  // A section's anchor is the nearest one that both versions have, from itself upwards.
  var old_anchors = List<Size>(), new_anchors = List<Size>()
  for was, fate in @fates {
    old_anchors.push(if fate.heir is none { old_anchors[was - 1] } else { was })
  }

  for now, source in @sources { new_anchors.push(source else new_anchors[now - 1]) }

  for step in diff.items(base.lines.map(line => line.id), @version.lines.map(line => line.id)) {
    :same(_, at) | :added(at) = step else continue
    id = @version.lines[at].id else continue
    (was, now) = (base.section_of(id) else continue, @version.outline.sections[at])
    is_in_place = step is :same(_, _) and old_anchors[was] == new_anchors[now]

    // What's left of a gutted section, with no heading, was picked out and moved.
    is_picked_out = @fates[was].is_gutted and @fates[was].heir is none
    @shifts[id] = if @sources[now] == was {
      :stayed
    } else if is_in_place and not is_picked_out {
      :carried
    } else {
      :moved
    }
  }
}

// A section that's cut in one save and pasted in the next is still the place for its new lines.
fn Branch.find_retyped_headings(edit self, base: Version) {
  var by_words = Map<Text, Size>()
  for section, source in @sources {
    if source is none and @version.headings[section] is some(heading) {
      by_words[heading.words] = section
    }
  }

  for was, edit fate in @fates {
    if fate.heir is none and base.headings[was] is some(heading) {
      fate.heir = by_words.get(heading.words)
    }
  }
}

fn Branch.hold_reworded(edit self, other: Branch) {
  are_held = List.filled_by(@sources.size, section => {
    was = @sources[section] else return false
    not @has_old_heading(section) and (other.fates[was].is_deleted or @rivals(was, other))
  })

  for id, at in @version.positions {
    if are_held[@version.outline.sections[at]] and @shifts.get(id) == :stayed {
      @shifts[id] = :held
    }
  }
}

// Whether a section has the very heading that the copy had.
fn Branch.has_old_heading(self, section: Size) -> Bool {
  heading = @version.headings[section] else return true
  heading.id is some(id) and @shifts.has(id)
}

// Whether the branches have made different sections of one of the copy's. That's when they've
// reworded its heading differently, and one of them has also replaced its lines.
fn Branch.rivals(self, was: Size, other: Branch) -> Bool {
  (fate, other_fate) = (@fates[was], other.fates[was])
  if fate.rewordings.is_empty() or other_fate.rewordings.is_empty() { return false }
  (fate.is_replaced() or other_fate.is_replaced())
    and not fate.rewordings.has_any(other_fate.rewordings)
}

fn Fate.is_replaced(self) -> Bool { @is_gutted and @is_extended }

pub fn Branch.heir_of(self, was: Size) -> Size? { @fates[was].heir }

// Whether one of the copy's lines has to stay where this branch has it, though the other has
// deleted it or wants it somewhere else.
pub fn Branch.has_typed(self, id: Size, other: Branch) -> Bool {
  shift = @shifts.get(id) else return false
  if shift is :stayed { return false }

  at = @version.positions[id]
  if @version.outline.starts_section(at) { return false }
  if @version.lines[at].is_blank { return shift is :held and not other.shifts.has(id) }

  (here, there) = (@version.outline.sections[at], other.version.section_of(id) else return true)
  if shift is :carried or other.shifts[id] is :stayed | :carried { return false }
  not (@is_same(here, other, there)
    or @loses_heading(here, other)
    or other.loses_heading(there, self))
}

fn Branch.is_same(self, section: Size, other: Branch, other_section: Size) -> Bool {
  if @sources[section] != other.sources[other_section] { return false }
  if @sources[section] is some(was) { return not @rivals(was, other) }
  @version.wordings(section).has_any(other.version.wordings(other_section))
}

// Whether the merge leaves a section of this branch with no heading.
fn Branch.loses_heading(self, section: Size, other: Branch) -> Bool {
  @has_old_heading(section) and @sources[section] is some(was) and other.heir_of(was) is none
}

// Returns the section that has the lines from above the copy's first heading. That's 1 if they've
// all been given a heading, and otherwise 0.
pub fn Branch.first_section(self) -> Size {
  Version { lines, outline, .. } = @version
  first = lines.find_where(line => not line.is_blank) else return 0
  if not outline.starts_section(first) or @sources[1] is not none { return 0 }
  (_, end) = outline.bounds_of(1)
  if lines[first..end].any(line => @is_carried(line)) { 1 } else { 0 }
}

fn Branch.is_carried(self, line: Member) -> Bool {
  not line.is_blank and line.id is some(id) and @shifts.get(id) == :carried
}
