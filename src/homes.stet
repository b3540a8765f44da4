// Says which of the merged sections each line belongs in, and puts it there.
part of sections

// Stands for a line while it's being merged. The latest lines come first, and then the save's.
pub type Slot = Size

// A merged section is known by its heading.
pub type Home = top | under(Slot)

// A line whose heading is gone belongs in no section, and stays wherever it lands.
pub type Homes {
  latest: Version,
  saved: Version,
  saved_lines: [SavedLine],
  of_latest: List<Home?> = [],  // by section
  of_saved: List<Home?> = [],
  twins: Map<Size, Size> = Map(),    // positions among the latest lines, by position in the save
  retyped: Map<Size, Size> = Map(),  // and the other way round
}

pub fn Homes.new(latest: [Line], change: Edit) -> Homes {
  (theirs, mine) = versions(latest, change.saved, base_of(change))
  var homes = Homes { latest: theirs, saved: mine, saved_lines: change.saved }
  homes.join(Map())
  homes
}

// Works out the merged sections. `twins` has the latest line that each new one of the save is taken
// for, if any.
pub fn Homes.join(edit self, twins: Map<Size, Size>) {
  @twins = twins
  @retyped = Map.of_pairs(twins.map((saved_at, slot) => (slot, saved_at)))
  own_latest = @latest.outline.headings().map(heading => {
    id = try @latest.lines[try heading].id
    if @latest.shifts.has(id) and not @saved.positions.has(id) { none } else { heading }
  })

  own_saved = @saved.outline.headings().map(heading => @slot(try heading))
  @of_latest = @latest.homes(own_latest, @saved, own_saved)
  @of_saved = @saved.homes(own_saved, @latest, own_latest)
}

// `kept` has the headings that the merge keeps, by section. One that it doesn't may have been
// reworded in the other version.
fn Version.homes(self, kept: [Slot?], other: Version, other_kept: [Slot?]) -> List<Home?> {
  List.filled_by(kept.size, section => {
    if section == 0 {
      return other_kept[other.first_section()].map(slot => Home.under(slot)) else Home.top
    }

    some(Home.under(kept[section] else try other_kept[try other.heirs.get(try @sources[section])]))
  })
}

// Returns none for a line of the save that someone else has deleted.
fn Homes.slot(self, saved_at: Size) -> Slot? {
  if @saved.lines[saved_at].id is some(id) { return @latest.positions.get(id) }
  @twins.get(saved_at) else (@latest.lines.size + saved_at)
}

pub fn Homes.starts_section(self, slot: Slot) -> Bool {
  saved_at = Size.of(slot - @latest.lines.size) else return @latest.outline.starts_section(slot)
  @saved.outline.starts_section(saved_at)
}

pub fn Homes.is_listed(self, latest_at: Size) -> Bool { @latest.outline.is_in_shopping(latest_at) }

pub fn Homes.heading_id(self, saved_at: Size) -> Size? {
  @saved.lines[try @saved.outline.heading_of(@saved.outline.sections[saved_at])].id
}

pub fn Homes.has_lost_heading(self, saved_at: Size) -> Bool {
  @of_saved[@saved.outline.sections[saved_at]] is none
}

// Returns a new line's section, or the one above that if it's gone.
pub fn Homes.nearest(self, slot: Slot) -> Home {
  above = match Size.of(slot - @latest.lines.size) {
    some(saved_at) => @of_saved[..=@saved.outline.sections[saved_at]]
    none => @of_latest[..=@latest.outline.sections[slot]]
  }

  some(some(home)) = above.last_where(each => each is not none) else panic("the top is never gone")
  home
}

fn Homes.of_typed(self, saved_at: Size) -> Home? {
  line = @saved_lines[saved_at]
  if not line.may_be_listed { return @of_saved[@saved.outline.sections[saved_at]] }
  if line.location is :aisle(_) { @of_latest[try @latest.outline.shopping] } else { none }
}

// Returns the sections that a line may be in.
fn Homes.allowed(self, slot: Slot) -> [Home?; 2] {
  if Size.of(slot - @latest.lines.size) is some(saved_at) { return [@of_typed(saved_at), none] }

  theirs = @of_latest[@latest.outline.sections[slot]]
  if @retyped.get(slot) is some(saved_at) { return [theirs else @of_typed(saved_at), none] }
  Member { id: some(id), is_blank, .. } =
    @latest.lines[slot] else panic("the latest lines have ids")
  (some(their_shift), some(my_shift)) =
    (@latest.shifts.get(id), @saved.shifts.get(id)) else return [theirs, none]

  // An old blank line belongs as much to the heading below it.
  if is_blank { return [none, none] }
  mine = @of_saved[@saved.outline.sections[@saved.positions[id]]]
  if my_shift == their_shift and my_shift is not :moved { return [theirs, mine] }
  [if Int(my_shift) >= Int(their_shift) { mine else theirs } else { theirs else mine }, none]
}

// A position among the merged lines, and then one among the latest and one among the save's.
type Rank = (Int, Int, Int)

// Takes each merged line that has landed in another section back to its own. It goes below the
// nearest line there that was above it. `outline` has their sections as they've landed.
pub fn Homes.regroup(self, edit merged: List<Slot>, outline: Outline) {
  var sections = Map<Slot, Size>(), ranks = Map<Slot, Rank>(), strays = Set<Slot>()
  for at, slot in merged {
    sections[slot] = outline.sections[at]
    ranks[slot] = (at, 0, 0)
  }

  for at, slot in merged {
    allowed = @allowed(slot)
      .filter_map(home => if try home is :under(heading) { sections[heading] } else { 0 })
    if outline.starts_section(at) or allowed.is_empty() or allowed.has(sections[slot]) { continue }
    sections[slot] = allowed[0]
    strays.add(slot)
  }

  tops: List<Rank> = outline.headings().map(heading => (heading else -1, 0, 0))
  var last = copy tops
  for slot in 0..@latest.lines.size {
    section = sections.get(slot) else continue
    if strays.has(slot) { ranks[slot] = (last[section].0, slot + 1, 0) }
    last[section] = ranks[slot]
  }

  last = tops
  for at in 0..@saved.lines.size {
    slot = @slot(at) else (@latest.lines.size + at)
    section = sections.get(slot) else continue
    if strays.has(slot) and @is_placed_by_save(slot) {
      ranks[slot] = (last[section].0, last[section].1, at + 1)
    }

    last[section] = ranks[slot]
  }

  merged.sort_by(slot => ranks[slot])
}

fn Homes.is_placed_by_save(self, slot: Slot) -> Bool {
  slot >= @latest.lines.size or @allowed(slot)[0] != @of_latest[@latest.outline.sections[slot]]
}
