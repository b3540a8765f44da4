// Says which of the merged sections each line belongs in.
import ./branches { Branch }
import ./lines { Edit, Line, SavedLine, Slot }
import ./version { Member, Version }

// A merged section is known by its heading.
pub type Home = top | under(Slot)

// `homes` is by section. One whose heading is gone has none, and its lines stay wherever they land.
data Side { branch: Branch, homes: List<Home?> = [] }

fn Side.version(self) -> read Version { @branch.version }

fn Side.section_at(self, at: Size) -> Size { @version().outline.sections[at] }

fn Side.home_at(self, at: Size) -> Home? { @homes[@section_at(at)] }

pub type Homes {
  theirs: Side,
  mine: Side,
  saved: [SavedLine],
  twins: Map<Size, Size> = Map(),    // positions among the latest lines, by position in the save
  retyped: Map<Size, Size> = Map(),  // and the other way round
}

// The branches that `sections.reconciled` found won't do here. It has since made new lines of some
// old ones, which changes what the others have moved past, and which sections are gutted.
pub fn Homes.new(latest: [Line], change: Edit) -> Homes {
  (theirs, mine) = branches.both(Version.of_copy(change), latest, change.saved)
  var homes = Homes {
    theirs: Side { branch: theirs },
    mine: Side { branch: mine },
    saved: change.saved,
  }

  homes.join(Map())
  homes
}

// Works out the merged sections. `twins` has the latest line that each new one of the save is taken
// for, if any.
pub fn Homes.join(edit self, twins: Map<Size, Size>) {
  @twins = twins
  @retyped = Map.of_pairs(twins.map((saved_at, latest_at) => (latest_at, saved_at)))
  their_headings = @theirs.version().outline.headings().map(at => @slot_of_latest(try at))
  my_headings = @mine.version().outline.headings().map(at => @slot_of_saved(try at))
  @theirs.homes = homes_of(@theirs.branch, their_headings, @mine.branch, my_headings)
  @mine.homes = homes_of(@mine.branch, my_headings, @theirs.branch, their_headings)
}

// `kept` has the headings that the merge keeps, by section. One that it doesn't may have been
// reworded in the other branch.
fn homes_of(branch: Branch, kept: [Slot?], other: Branch, other_kept: [Slot?]) -> List<Home?> {
  List.filled_by(kept.size, section => {
    if section == 0 {
      return other_kept[other.first_section()].map(slot => Home.under(slot)) else Home.top
    }

    heading = kept[section] else other_kept[try other.heir_of(try branch.sources[section])]
    some(Home.under(try heading))
  })
}

// Returns none for a line that the save has deleted.
fn Homes.slot_of_latest(self, at: Size) -> Slot? {
  id = try @theirs.version().lines[at].id
  is_deleted = @theirs.branch.shifts.has(id) and not @mine.version().positions.has(id)
  if is_deleted { none } else { :latest(at) }
}

// Returns none for a line that someone else has deleted.
pub fn Homes.slot_of_saved(self, at: Size) -> Slot? {
  if @saved[at].id is some(id) { return :latest(try @latest_position(id)) }
  if @twins.get(at) is some(twin) { :latest(twin) } else { :saved(at) }
}

pub fn Homes.latest_position(self, id: Size) -> Size? { @theirs.version().positions.get(id) }

pub fn Homes.starts_section(self, slot: Slot) -> Bool {
  match slot {
    :latest(at) => @theirs.version().outline.starts_section(at)
    :saved(at) => @mine.version().outline.starts_section(at)
  }
}

pub fn Homes.is_in_shopping(self, latest_at: Size) -> Bool {
  @theirs.version().outline.is_in_shopping(latest_at)
}

pub fn Homes.heading_id(self, saved_at: Size) -> Size? {
  @mine.version().headings[@mine.section_at(saved_at)]?.id
}

pub fn Homes.has_lost_heading(self, saved_at: Size) -> Bool { @mine.home_at(saved_at) is none }

// Returns a new line's section, or the one above that if it's gone.
pub fn Homes.nearest(self, slot: Slot) -> Home {
  above = match slot {
    :latest(at) => @theirs.homes[..=@theirs.section_at(at)]
    :saved(at) => @mine.homes[..=@mine.section_at(at)]
  }

  some(some(home)) = above.last_where(each => each is not none) else panic("the top is never gone")
  home
}

// Returns the sections that a line may be in, best first. With none at all, it may be anywhere.
pub fn Homes.allowed(self, slot: Slot) -> [Home?; 2] {
  match slot {
    :latest(at) => @allowed_for_latest(at)
    :saved(at) => [@of_typed(at), none]
  }
}

fn Homes.of_typed(self, saved_at: Size) -> Home? {
  line = @saved[saved_at]
  if not line.may_be_listed { return @mine.home_at(saved_at) }
  if line.location is not :aisle(_) { return none }
  @theirs.homes[try @theirs.version().outline.shopping]
}

fn Homes.allowed_for_latest(self, at: Size) -> [Home?; 2] {
  theirs = @theirs.home_at(at)
  if @retyped.get(at) is some(saved_at) { return [theirs else @of_typed(saved_at), none] }
  Member { id: some(id), is_blank, .. } =
    @theirs.version().lines[at] else panic("the latest lines have ids")
  (some(their_shift), some(my_shift)) =
    (@theirs.branch.shifts.get(id), @mine.branch.shifts.get(id)) else return [theirs, none]

  // An old blank line belongs as much to the heading below it.
  if is_blank { return [none, none] }
  mine = @mine.home_at(@mine.version().positions[id])
  if my_shift == their_shift and my_shift is not :moved { return [theirs, mine] }
  [if Int(my_shift) >= Int(their_shift) { mine else theirs } else { theirs else mine }, none]
}

// Whether it's the save, and not the latest plan, that says which section a line belongs in.
pub fn Homes.is_placed_by_save(self, slot: Slot) -> Bool {
  :latest(at) = slot else return true
  @allowed(slot)[0] != @theirs.home_at(at)
}
