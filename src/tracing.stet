// Works out which of the latest lines each line of a save stands for, and which lines are new.
import ./homes { Home, Homes }
import ./lines { Edit, Line, SavedLine, Slot }
import ./outline
import ./twins { Added }

// `homes` is here because the two depend on each other. Lines are twins only within one section,
// and two new sections are one if their headings are twins.
pub type Trace {
  pub readonly latest: [Line],
  pub readonly change: read Edit,
  pub readonly homes: Homes,
  twins: Map<Size, Size> = Map(),  // positions in `latest`, by position in the save
  saved_captions: List<Text?>,     // by position in the save
}

pub fn Trace.new(latest: [Line], change: Edit) -> Trace {
  saved_captions = outline.captions(change.saved.map(line => line.entry))
  var trace = Trace { latest, change, homes: Homes(latest, change), saved_captions }
  trace.find_twins()
  trace
}

// What a line of the save turns out to be. The positions are among the latest lines.
pub type Finding =
  | kept(Size)  // an old line that's still there
  | twin(Size)  // a line that has also been added since the save's copy was made
  | added
  | dropped  // an old line that someone else has deleted

pub fn Trace.finding(self, saved_at: Size) -> Finding {
  line = @change.saved[saved_at]
  if line.id is some(id) and @homes.latest_position(id) is some(at) { return :kept(at) }
  if not @change.asks_for(line) { return :dropped }
  if @twins.get(saved_at) is some(at) { :twin(at) } else { :added }
}

// Returns, for each of the latest lines, where the save has it or its twin.
pub fn Trace.saved_positions(self) -> List<Size?> {
  var positions = List.filled<Size?>(@latest.size, none)
  for saved_at in 0..@change.saved.size {
    if @finding(saved_at) is :kept(at) | :twin(at) { positions[at] = saved_at }
  }

  positions
}

// Returns the positions in the save of the lines that it adds.
pub fn Trace.additions(self) -> List<Size> {
  List.filled_by(@change.saved.size, at => Size(at)).filter(at => @finding(at) is :added)
}

pub fn Trace.new_line(self, saved_at: Size, id: Size) -> Line {
  SavedLine { entry, location, lineage, .. } = @change.saved[saved_at]
  Line {
    id,
    entry,
    typed_on: @change.revision,
    typed_under: @saved_captions[saved_at],
    location,
    typed_in: @homes.heading_id(saved_at),
    lineage,
  }
}

// Where a line's twin may be.
type Scope = same_section | any_section

// Pairs the lines that the save would add with those that were added since its copy was made.
fn Trace.find_twins(edit self) {
  unseen =
    List.filled_by(@latest.size, at => Size(at)).filter(at => not @change.seen.has(@latest[at].id))
  if unseen.is_empty() { return }
  wanted = @additions()
  if wanted.is_empty() { return }

  // The headings come first, since they say which sections are the same.
  captions = outline.captions(@latest.map(line => line.entry))
  @pair(
    unseen.filter(at => @homes.starts_section(:latest(at))),
    wanted.filter(at => @homes.starts_section(:saved(at))),
    captions,
    :any_section,
  )
  @homes.join(@twins)
  @pair(unseen, wanted, captions, :same_section)

  // A save that has lost its shopping heading has the list's lines in some other section.
  doubtful = wanted.filter(at => @change.saved[at].may_be_listed)
  if not doubtful.is_empty() {
    @pair(unseen.filter(at => @homes.is_in_shopping(at)), doubtful, captions, :any_section)
  }

  @homes.join(@twins)
}

// Pairs those of these lines that are left. `captions` are those of the latest lines.
fn Trace.pair(edit self, unseen: [Size], wanted: [Size], captions: [Text?], scope: Scope) {
  paired = Set.of(@twins.values())
  theirs = unseen.filter(at => not paired.has(at))
  others = theirs.map(at => Added {
    entry: @latest[at].entry,
    home: @home_within(scope, :latest(at)),
    under: captions[at],
    // A line that was stored before Line had `typed_under` has none.
    typed_under: @latest[at].typed_under else captions[at],
    location: @latest[at].location,
    typed_in: @latest[at].typed_in,
    earlier_words: @latest[at].lineage.words_since(@change.seen),
  })

  mine = wanted.filter(at => not @twins.has(at))
  typed = mine.map(at => Added {
    entry: @change.saved[at].entry,
    home: @home_within(scope, :saved(at)),
    under: @saved_captions[at],
    typed_under: @saved_captions[at],
    location: @change.saved[at].location,
    typed_in: if @homes.has_lost_heading(at) { @homes.heading_id(at) } else { none },
  })

  for index, twin in twins.find(others, typed) {
    if twin is some(other) { @twins[mine[index]] = theirs[other] }
  }
}

fn Trace.home_within(self, scope: Scope, slot: Slot) -> Home {
  if scope is :any_section { :top } else { @homes.nearest(slot) }
}
