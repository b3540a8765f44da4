// Says which of the merged sections each line belongs in, and puts it there.
import ./branches { Branch }
import ./lines { Edit, Line, SavedLine }
import ./outline { Outline }
import ./version { Member, Version }

// Stands for a line while it's being merged. The latest lines come first, and then the save's.
pub type Slot = Size

// A merged section is known by its heading.
pub type Home = top | under(Slot)

// A line whose heading is gone belongs in no section, and stays wherever it lands.
pub type Homes {
  theirs: Branch,
  mine: Branch,
  saved_lines: [SavedLine],
  of_latest: List<Home?> = [],  // by section
  of_saved: List<Home?> = [],
  twins: Map<Size, Size> = Map(),    // positions among the latest lines, by position in the save
  retyped: Map<Size, Size> = Map(),  // and the other way round
}

// The branches that `sections.reconciled` found won't do here. It has since made new lines of some
// old ones, which changes what the others have moved past, and which sections are gutted.
pub fn Homes.new(latest: [Line], change: Edit) -> Homes {
  (theirs, mine) = branches.both(Version.of_copy(change), latest, change.saved)
  var homes = Homes { theirs, mine, saved_lines: change.saved }
  homes.join(Map())
  homes
}

// Works out the merged sections. `twins` has the latest line that each new one of the save is taken
// for, if any.
pub fn Homes.join(edit self, twins: Map<Size, Size>) {
  @twins = twins
  @retyped = Map.of_pairs(twins.map((saved_at, slot) => (slot, saved_at)))
  own_latest = @theirs.version.outline.headings().map(heading => {
    id = try @theirs.version.lines[try heading].id
    if @theirs.shifts.has(id) and not @mine.version.positions.has(id) { none } else { heading }
  })

  own_saved = @mine.version.outline.headings().map(heading => @slot(try heading))
  @of_latest = homes_of(@theirs, own_latest, @mine, own_saved)
  @of_saved = homes_of(@mine, own_saved, @theirs, own_latest)
}

// `kept` has the headings that the merge keeps, by section. One that it doesn't may have been
// reworded in the other branch.
fn homes_of(branch: Branch, kept: [Slot?], other: Branch, other_kept: [Slot?]) -> List<Home?> {
  List.filled_by(kept.size, section => {
    if section == 0 {
      return other_kept[other.first_section()].map(slot => Home.under(slot)) else Home.top
    }

    some(
      Home.under(kept[section] else try other_kept[try other.heir_of(try branch.sources[section])])
    )
  })
}

// Returns none for a line of the save that someone else has deleted.
fn Homes.slot(self, saved_at: Size) -> Slot? {
  if @mine.version.lines[saved_at].id is some(id) { return @theirs.version.positions.get(id) }
  @twins.get(saved_at) else (@theirs.version.lines.size + saved_at)
}

pub fn Homes.starts_section(self, slot: Slot) -> Bool {
  saved_at = Size.of(slot - @theirs.version.lines.size)
    else return @theirs.version.outline.starts_section(slot)
  @mine.version.outline.starts_section(saved_at)
}

pub fn Homes.is_listed(self, latest_at: Size) -> Bool {
  @theirs.version.outline.is_in_shopping(latest_at)
}

pub fn Homes.heading_id(self, saved_at: Size) -> Size? {
  @mine.version.lines[
    try @mine.version.outline.heading_of(@mine.version.outline.sections[saved_at])
  ].id
}

pub fn Homes.has_lost_heading(self, saved_at: Size) -> Bool {
  @of_saved[@mine.version.outline.sections[saved_at]] is none
}

// Returns a new line's section, or the one above that if it's gone.
pub fn Homes.nearest(self, slot: Slot) -> Home {
  above = match Size.of(slot - @theirs.version.lines.size) {
    some(saved_at) => @of_saved[..=@mine.version.outline.sections[saved_at]]
    none => @of_latest[..=@theirs.version.outline.sections[slot]]
  }

  some(some(home)) = above.last_where(each => each is not none) else panic("the top is never gone")
  home
}

fn Homes.of_typed(self, saved_at: Size) -> Home? {
  line = @saved_lines[saved_at]
  if not line.may_be_listed { return @of_saved[@mine.version.outline.sections[saved_at]] }
  if line.location is :aisle(_) { @of_latest[try @theirs.version.outline.shopping] } else { none }
}

// Returns the sections that a line may be in.
fn Homes.allowed(self, slot: Slot) -> [Home?; 2] {
  if Size.of(slot - @theirs.version.lines.size) is some(saved_at) {
    return [@of_typed(saved_at), none]
  }

  theirs = @of_latest[@theirs.version.outline.sections[slot]]
  if @retyped.get(slot) is some(saved_at) { return [theirs else @of_typed(saved_at), none] }
  Member { id: some(id), is_blank, .. } =
    @theirs.version.lines[slot] else panic("the latest lines have ids")
  (some(their_shift), some(my_shift)) =
    (@theirs.shifts.get(id), @mine.shifts.get(id)) else return [theirs, none]

  // An old blank line belongs as much to the heading below it.
  if is_blank { return [none, none] }
  mine = @of_saved[@mine.version.outline.sections[@mine.version.positions[id]]]
  if my_shift == their_shift and my_shift is not :moved { return [theirs, mine] }
  [if Int(my_shift) >= Int(their_shift) { mine else theirs } else { theirs else mine }, none]
}

// A position among the merged lines, and then one among the latest and one among the save's.
type Rank = (Int, Int, Int)

// Takes each merged line that has landed in another section back to its own. It goes below the
// nearest line there that was above it. `outline` has their sections as they've landed.
pub fn Homes.regroup(self, edit merged: List<Slot>, outline: Outline) {
  var sections = Map<Slot, Size>(), ranks = Map<Slot, Rank>(), strays = Set<Slot>()
  for at, slot in merged {
    sections[slot] = outline.sections[at]
    ranks[slot] = (at, 0, 0)
  }

  for at, slot in merged {
    allowed = @allowed(slot)
      .filter_map(home => if try home is :under(heading) { sections[heading] } else { 0 })
    if outline.starts_section(at) or allowed.is_empty() or allowed.has(sections[slot]) { continue }
    sections[slot] = allowed[0]
    strays.add(slot)
  }

  tops: List<Rank> = outline.headings().map(heading => (heading else -1, 0, 0))
  var last = copy tops
  for slot in 0..@theirs.version.lines.size {
    section = sections.get(slot) else continue
    if strays.has(slot) { ranks[slot] = (last[section].0, slot + 1, 0) }
    last[section] = ranks[slot]
  }

  last = tops
  for at in 0..@mine.version.lines.size {
    slot = @slot(at) else (@theirs.version.lines.size + at)
    section = sections.get(slot) else continue
    if strays.has(slot) and @is_placed_by_save(slot) {
      ranks[slot] = (last[section].0, last[section].1, at + 1)
    }

    last[section] = ranks[slot]
  }

  merged.sort_by(slot => ranks[slot])
}

fn Homes.is_placed_by_save(self, slot: Slot) -> Bool {
  slot >= @theirs.version.lines.size
    or @allowed(slot)[0] != @of_latest[@theirs.version.outline.sections[slot]]
}
