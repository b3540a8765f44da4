// Keeps each line in its own section when a save is merged with the latest lines.
import diff
import ./entry { Entry }
import ./lines { Edit, Line, SavedLine }
import ./outline { Outline }
import ./rewording

// A reworded heading is a new line, so this is how an old copy knows its section.
pub data Lineage {
  replaced: List<Wording> = [],  // latest first
  restarts: Size = 0,            // how often its section has been deleted, leaving a heading
}

pub data Wording { id: Size, words: Text }

// Returns the earlier words that the heading has had since a copy with these lines was made.
pub fn Lineage.words_since(self, seen: Map<Size, Line>) -> List<Text> {
  end = @replaced.find_where(each => seen.has(each.id)) else @replaced.size
  @replaced[..end].map(each => each.words)
}

// Returns the save as it's to be merged. The text can't show whether a line that's in another
// section was moved or typed there. So where that matters, the line counts as a new one.
pub fn reconciled(latest: [Line], take change: Edit) -> Edit {
  claim result.revision == (old change).revision
  claim every id, _ in result.seen { (old change).seen.has(id) }

  base = base_of(change)
  follow_headings(edit change.saved, change.seen, base)
  (theirs, mine) = versions(latest, change.saved, base)
  for edit line in change.saved {
    if line.id is some(id) and mine.has_typed(id, theirs) { line.id = none }
  }

  change.seen.retain((id, _) => not theirs.has_typed(id, mine))
  change
}

// Gives a lineage to each heading that the save has reworded, or has had put back.
fn follow_headings(edit saved: List<SavedLine>, seen: Map<Size, Line>, base: Version) {
  if not saved.any(line => line.is_put_back or (line.id is none and line.entry.is_heading())) {
    return
  }

  origins = saved.map(line => if line.is_put_back { none } else { base.positions.get(try line.id) })
  entries = saved.map(line => if line.is_put_back { Entry("") } else { line.entry })
  headings = Outline(entries).headings
  for section, source in rewording.sources(seen.map((_, line) => line.entry), entries, origins) {
    edit heading = saved[headings[section] else continue]
    some(Heading { id: some(id), words, lineage }) =
      base.headings[source else continue] else continue
    if heading.id is none {
      heading.lineage.replaced = [Wording { id, words }] + lineage.replaced
    }
  }

  count_restarts(edit saved, base)
}

// Such a heading restarts its section if the save deletes some of its lines, and leaves none there.
fn count_restarts(edit saved: List<SavedLine>, base: Version) {
  version = Version(saved, base)
  var cut = Set<Size>(), continued = Set<Size>()
  for at, line in base.lines {
    if line.is_blank or base.outline.is_heading(at) { continue }
    shift = version.shifts.get(line.id else continue)
    if shift is none { cut.add(base.outline.sections[at]) }
    if shift == :stayed { continued.add(base.outline.sections[at]) }
  }

  for section, source in version.sources {
    was = source else continue
    edit heading = saved[version.outline.headings[section] else continue]
    heading.lineage.restarts = (base.headings[was] else continue).lineage.restarts
    if (heading.id is none or heading.is_put_back) and cut.has(was) and not continued.has(was) {
      heading.lineage.restarts += 1
    }
  }
}

// How one of the copy's lines has come to be in its section. If the save and the latest lines
// disagree, the later case wins.
type Shift =
  | stayed
  | carried  // to another section, by adding or deleting a heading above it
  | held     // under a reworded heading, whose section the other version deleted
  | moved

data Member { id: Size?, is_blank: Bool }
data Heading { id: Size?, words: Text, lineage: Lineage }

// The lines of a save's copy, or what that save or all the others since have made of them.
type Version {
  lines: List<Member> = [],
  outline: Outline = Outline {},
  headings: List<Heading?> = [none],   // by section
  positions: Map<Size, Size> = Map(),  // by id
  sources: List<Size?> = [],           // for each section, the copy's that it carries on
  heirs: Map<Size, Size> = Map(),      // for a section of the copy, the one that carries it on
  shifts: Map<Size, Shift> = Map(),    // by id
  continued: Set<Size> = Set(),        // the copy's sections that it hasn't deleted
}

// Returns what the latest lines have made of the copy, and what the save has.
fn versions(latest: [Line], saved: [SavedLine], base: Version) -> (Version, Version) {
  var theirs = Version {}, mine = Version(saved, base)
  for line in latest { theirs.add(line.id, line.entry, line.lineage) }
  theirs.compare_with(base)
  theirs.hold_reworded(mine)
  mine.hold_reworded(theirs)
  (theirs, mine)
}

fn base_of(change: Edit) -> Version {
  var base = Version {}
  for id, line in change.seen { base.add(id, line.entry, line.lineage) }
  base
}

fn Version.new(saved: [SavedLine], base: Version) -> Version {
  var version = Version {}
  for line in saved { version.add(line.id, line.entry, line.lineage) }
  version.compare_with(base)
  version
}

fn Version.add(edit self, id: Size?, entry: Entry, lineage: Lineage) {
  at = @lines.size
  @lines.push(Member { id, is_blank: entry.is_blank() })
  @outline.add(entry)
  if id is some(known) { @positions[known] = at }
  if @outline.is_heading(at) { @headings.push(Heading { id, words: entry.words, lineage }) }
}

fn Version.compare_with(edit self, base: Version) {
  @sources = @headings.map(heading => base.section_under(heading))
  @find_heirs(base)
  @find_shifts(base)
  @find_retyped_headings(base)
}

// Returns the section that has this heading, in these or earlier words.
fn Version.section_under(self, heading: Heading?) -> Size? {
  Heading { id, lineage, .. } = heading else return 0
  ids = [id] + lineage.replaced.map(each => some(each.id))
  at = try ids.filter_map(each => @positions.get(try each)).first()
  if @outline.is_heading(at) { @outline.sections[at] } else { none }
}

// If two people have reworded a heading, its lines are under the last. But one that's put back is
// still its section's.
fn Version.find_heirs(edit self, base: Version) {
  for section, source in @sources {
    was = source else continue
    kept_at = if base.headings[was]?.id is some(id) { @positions.get(id) } else { none }
    @heirs[was] = if kept_at is some(at) { @outline.sections[at] } else { section }
    restarts = @headings[section]?.lineage.restarts else 0
    if restarts <= (base.headings[was]?.lineage.restarts else 0) { @continued.add(was) }
  }
}

fn Version.find_shifts(edit self, base: Version) {
  var old_anchors = List<Size>(), new_anchors = List<Size>()
  for was in 0..base.outline.headings.size {
    old_anchors.push(if @heirs.has(was) { was } else { old_anchors[was - 1] })
  }

  for now, source in @sources { new_anchors.push(source else new_anchors[now - 1]) }

  // A section has lost more than its heading if half its lines are gone. Then any that are left
  // in its place were moved there.
  var surpluses = List.filled(old_anchors.size, 0)
  for at, line in base.lines {
    if line.is_blank or base.outline.is_heading(at) { continue }
    surpluses[base.outline.sections[at]] += if line.id is some(id) and @positions.has(id) {
      1
    } else {
      -1
    }
  }

  for step in diff.items(base.lines.map(line => line.id), @lines.map(line => line.id)) {
    :same(_, at) | :added(at) = step else continue
    id = @lines[at].id else continue
    (was, now) =
      (base.outline.sections[base.positions.get(id) else continue], @outline.sections[at])
    is_in_place = step is :same(_, _) and old_anchors[was] == new_anchors[now]
    @shifts[id] = if @sources[now] == was {
      :stayed
    } else if is_in_place and (@heirs.has(was) or surpluses[was] > 0) {
      :carried
    } else {
      :moved
    }
  }
}

// A section that's cut in one save and pasted in the next is still the place for its new lines.
fn Version.find_retyped_headings(edit self, base: Version) {
  var by_words = Map<Text, Size>()
  for section, source in @sources {
    if source is none and @headings[section] is some(heading) { by_words[heading.words] = section }
  }

  for was in 0..base.outline.headings.size {
    heading = base.headings[was] else continue
    if by_words.get(heading.words) is some(section) { _ = @heirs.get_or_insert(was, section) }
  }
}

// Whether a section has the very heading that the copy had.
fn Version.has_old_heading(self, section: Size) -> Bool {
  heading = @headings[section] else return true
  heading.id is some(id) and @shifts.has(id)
}

fn Version.hold_reworded(edit self, other: Version) {
  for id in @shifts.keys() {
    section = @outline.sections[@positions[id]]
    is_deleted = @sources[section] is some(was) and not other.continued.has(was)
    if is_deleted and @shifts[id] is :stayed and not @has_old_heading(section) {
      @shifts[id] = :held
    }
  }
}

// Whether the merge leaves a section of this version with no heading.
fn Version.loses_heading(self, section: Size, other: Version) -> Bool {
  @has_old_heading(section) and @sources[section] is some(was) and not other.heirs.has(was)
}

// Whether one of the copy's lines has to stay where this version has it, though the other has
// deleted it or wants it somewhere else.
fn Version.has_typed(self, id: Size, other: Version) -> Bool {
  shift = @shifts.get(id) else return false
  at = @positions[id]
  if shift is :stayed or @outline.is_heading(at) { return false }
  if @lines[at].is_blank { return shift is :held and not other.shifts.has(id) }

  other_shift = other.shifts.get(id) else return true
  if shift is :carried or other_shift is :stayed | :carried { return false }
  (here, there) = (@outline.sections[at], other.outline.sections[other.positions[id]])
  not (@is_same(here, other, there)
    or @loses_heading(here, other)
    or other.loses_heading(there, self))
}

fn Version.is_same(self, section: Size, other: Version, other_section: Size) -> Bool {
  source = @sources[section]
  source == other.sources[other_section]
    and (source is not none or @wordings(section).has_any(other.wordings(other_section)))
}

fn Version.wordings(self, section: Size) -> Set<Text> {
  heading = @headings[section] else return Set()
  Set.of([heading.words] + heading.lineage.replaced.map(each => each.words))
}

// If the lines above the first heading have all been given one, that's where theirs belong.
fn Version.first_section(self) -> Size {
  first = @lines.find_where(line => not line.is_blank) else return 0
  if not @outline.is_heading(first) or @sources[1] is not none { return 0 }
  end = (@outline.headings.get(2) else none) else @lines.size
  if @lines[first..end].any(line => @is_carried(line)) { 1 } else { 0 }
}

fn Version.is_carried(self, line: Member) -> Bool {
  not line.is_blank and line.id is some(id) and @shifts.get(id) == :carried
}

// Stands for a line while it's being merged. The latest lines come first, and then the save's.
pub type Slot = Size

// A merged section is known by its heading.
pub type Home = top | under(Slot)

// Says which section each line belongs in. One whose heading is gone belongs in none.
pub type Homes {
  latest: Version,
  saved: Version,
  saved_lines: [SavedLine],
  of_latest: List<Home?> = [],  // by section
  of_saved: List<Home?> = [],
  twins: Map<Size, Size> = Map(),    // positions among the latest lines, by position in the save
  retyped: Map<Size, Size> = Map(),  // and the other way round
}

pub fn Homes.new(latest: [Line], change: Edit) -> Homes {
  (theirs, mine) = versions(latest, change.saved, base_of(change))
  var homes = Homes { latest: theirs, saved: mine, saved_lines: change.saved }
  homes.join(Map())
  homes
}

// Works out the merged sections. `twins` has the latest line that each new one of the save is taken
// for, if any.
pub fn Homes.join(edit self, twins: Map<Size, Size>) {
  @twins = twins
  @retyped = Map.of_pairs(twins.map((saved_at, slot) => (slot, saved_at)))
  own_latest = @latest.outline.headings.map(heading => {
    id = try @latest.lines[try heading].id
    if @latest.shifts.has(id) and not @saved.positions.has(id) { none } else { heading }
  })

  own_saved = @saved.outline.headings.map(heading => @slot(try heading))
  @of_latest = @latest.homes(own_latest, @saved, own_saved)
  @of_saved = @saved.homes(own_saved, @latest, own_latest)
}

// `kept` has the headings that the merge keeps, by section. One that it doesn't may have been
// reworded in the other version.
fn Version.homes(self, kept: [Slot?], other: Version, other_kept: [Slot?]) -> List<Home?> {
  List.filled_by(kept.size, section => {
    if section == 0 {
      return other_kept[other.first_section()].map(slot => Home.under(slot)) else Home.top
    }

    some(Home.under(kept[section] else try other_kept[try other.heirs.get(try @sources[section])]))
  })
}

// Returns none for a line of the save that someone else has deleted.
fn Homes.slot(self, saved_at: Size) -> Slot? {
  if @saved.lines[saved_at].id is some(id) { return @latest.positions.get(id) }
  @twins.get(saved_at) else (@latest.lines.size + saved_at)
}

pub fn Homes.is_heading(self, slot: Slot) -> Bool {
  saved_at = Size.of(slot - @latest.lines.size) else return @latest.outline.is_heading(slot)
  @saved.outline.is_heading(saved_at)
}

pub fn Homes.is_listed(self, latest_at: Size) -> Bool {
  @latest.outline.sections[latest_at] == @latest.outline.shopping
}

pub fn Homes.heading_id(self, saved_at: Size) -> Size? {
  @saved.lines[try @saved.outline.headings[@saved.outline.sections[saved_at]]].id
}

pub fn Homes.has_lost_heading(self, saved_at: Size) -> Bool {
  @of_saved[@saved.outline.sections[saved_at]] is none
}

// Returns a new line's section, or the one above that if it's gone.
pub fn Homes.nearest(self, slot: Slot) -> Home {
  above = match Size.of(slot - @latest.lines.size) {
    some(saved_at) => @of_saved[..=@saved.outline.sections[saved_at]]
    none => @of_latest[..=@latest.outline.sections[slot]]
  }

  some(some(home)) = above.last_where(each => each is not none) else panic("the top is never gone")
  home
}

fn Homes.of_typed(self, saved_at: Size) -> Home? {
  line = @saved_lines[saved_at]
  if not line.may_be_listed { return @of_saved[@saved.outline.sections[saved_at]] }
  if line.location is :aisle(_) { @of_latest[try @latest.outline.shopping] } else { none }
}

// Returns the sections that a line may be in.
fn Homes.allowed(self, slot: Slot) -> [Home?; 2] {
  if Size.of(slot - @latest.lines.size) is some(saved_at) { return [@of_typed(saved_at), none] }

  theirs = @of_latest[@latest.outline.sections[slot]]
  if @retyped.get(slot) is some(saved_at) { return [theirs else @of_typed(saved_at), none] }
  Member { id: some(id), is_blank } = @latest.lines[slot] else panic("the latest lines have ids")
  (some(their_shift), some(my_shift)) =
    (@latest.shifts.get(id), @saved.shifts.get(id)) else return [theirs, none]

  // An old blank line belongs as much to the heading below it.
  if is_blank { return [none, none] }
  mine = @of_saved[@saved.outline.sections[@saved.positions[id]]]
  if my_shift == their_shift and my_shift is not :moved { return [theirs, mine] }
  [if Int(my_shift) >= Int(their_shift) { mine else theirs } else { theirs else mine }, none]
}

// A position among the merged lines, and then one among the latest and one among the save's.
type Rank = (Int, Int, Int)

// Takes each merged line that has landed in another section back to its own. It goes below the
// nearest line there that was above it. `outline` has their sections as they've landed.
pub fn Homes.regroup(self, edit merged: List<Slot>, outline: Outline) {
  var sections = Map<Slot, Size>(), ranks = Map<Slot, Rank>(), strays = Set<Slot>()
  for at, slot in merged {
    sections[slot] = outline.sections[at]
    ranks[slot] = (at, 0, 0)
  }

  for at, slot in merged {
    allowed = @allowed(slot)
      .filter_map(home => if try home is :under(heading) { sections[heading] } else { 0 })
    if outline.is_heading(at) or allowed.is_empty() or allowed.has(sections[slot]) { continue }
    sections[slot] = allowed[0]
    strays.add(slot)
  }

  tops: List<Rank> = outline.headings.map(heading => (heading else -1, 0, 0))
  var last = copy tops
  for slot in 0..@latest.lines.size {
    section = sections.get(slot) else continue
    if strays.has(slot) { ranks[slot] = (last[section].0, slot + 1, 0) }
    last[section] = ranks[slot]
  }

  last = tops
  for at in 0..@saved.lines.size {
    slot = @slot(at) else (@latest.lines.size + at)
    section = sections.get(slot) else continue
    if strays.has(slot) and @is_placed_by_save(slot) {
      ranks[slot] = (last[section].0, last[section].1, at + 1)
    }

    last[section] = ranks[slot]
  }

  merged.sort_by(slot => ranks[slot])
}

fn Homes.is_placed_by_save(self, slot: Slot) -> Bool {
  slot >= @latest.lines.size or @allowed(slot)[0] != @of_latest[@latest.outline.sections[slot]]
}
