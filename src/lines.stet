// The handwritten lines of the plan, and how one save's changes are applied to the latest ones.
//
// Each line has an id for as long as it's in the plan, and its words never change. So a save can
// only remove the very lines that its copy had, and not later ones that happen to read the same.
import diff
import ./entry { Entry }
import ./groceries { Location }
import ./homes { Home, Homes }
import ./outline
import ./regrouping { Rank, Regrouping }
import ./sections { Lineage }
import ./twins { Added }

pub data Line {
  id: Size,
  entry: Entry,
  flips: Size = 0,  // how many times it has been checked or unchecked
  typed_on: u32?,  // the number of the revision that its author had open, if that's known
  typed_under: Text? = none,  // for a meal or a heading, the caption that its author had above it
  location: Location = :other,  // the aisle that it was put under, even if that's gone
  // the id of its section's heading, if its author's copy started with that
  typed_in: Size? = none,
  lineage: Lineage = Lineage {},  // for a heading
}

// A line of a save, with the id that it had in the save's own copy. It has none if it's new.
pub data SavedLine {
  entry: Entry,
  id: Size?,
  location: Location = :other,
  is_listed: Bool = false,      // whether the save has it in the shopping section
  may_be_listed: Bool = false,  // whether it may be below a shopping heading that the save has lost
  is_put_back: Bool = false,    // whether it's the shopping heading, which the save had deleted
  lineage: Lineage = Lineage {},
}

// One person's save. `seen` has the lines that their copy started with, in order and by id.
pub data Edit { revision: u32?, seen: Map<Size, Line>, saved: List<SavedLine> }

// Stands for a line while it's being merged, by its position among the latest lines. Only one that
// the save adds goes by its position in the save.
pub type Slot = latest(Size) | saved(Size)

// Orders the merged lines. It's the position of one of the latest lines, and then 0 for that line
// itself, or more for those that the save puts after it.
type Place = (Int, Int)

// What a save says about the latest lines, by id, and the lines that it adds.
data Findings {
  saved: Map<Size, SavedLine> = Map(),
  additions: List<(Slot, Line)> = [],  // These have yet to be given ids.
  order: Map<Slot, Rank> = Map(),
}

pub spec fn holds(lines: [Line], line: Line) -> Bool {
  any other in lines {
    other.id == line.id and other.entry.words == line.entry.words
  }
}

pub spec fn have_own_ids(lines: [Line], next_id: Int) -> Bool {
  lines.all_distinct(line => line.id) and every line in lines { line.id < next_id }
}

// Whether `now` is what a save from `revision` may leave of a line that it hadn't seen. That's the
// very same line, checkbox and all, unless it's an unchecked one that this editor may have typed.
pub spec fn is_spared(line: Line, now: Line, revision: u32?) -> Bool {
  if line.entry.is_checked() or line.flips > 0 or revision is none or line.typed_on != revision {
    now == line
  } else {
    now.id == line.id and now.entry.words == line.entry.words
  }
}

spec fn is_placed(placed: [(Rank, Line)], line: Line, revision: u32?) -> Bool {
  any other in placed { is_spared(line, other.1, revision) }
}

pub fn merge(latest: [Line], change: Edit, edit next_id: Size) -> List<Line> {
  // A line that the save's copy didn't have is still there, in the same words.
  claim every line in latest {
    if not change.seen.has(line.id) { holds(result, line) }
  }

  // It keeps its check too.
  claim every line in latest {
    if not change.seen.has(line.id) {
      any now in result { is_spared(line, now, change.revision) }
    }
  }

  // A line is one of the latest, or has an id that has never been used.
  claim next_id >= old next_id
  claim every line in result { holds(latest, line) or line.id >= old next_id }
  claim if have_own_ids(latest, old next_id) { have_own_ids(result, next_id) }

  spec had_own_ids = have_own_ids(latest, next_id)
  findings = examine(latest, change)
  var placed = List<(Rank, Line)>()
  for at, line in latest {
    invariant every done in latest[..at] {
      if not change.seen.has(done.id) { is_placed(placed, done, change.revision) }
    }

    invariant every other in placed { holds(latest[..at], other.1) }
    invariant if had_own_ids { placed.all_distinct(other => other.1.id) }

    if line.after(change, findings.saved.get(line.id)) is some(kept) {
      placed.push((findings.order[:latest(at)], kept))
    }
  }

  for (slot, added) in findings.additions {
    invariant every line in latest {
      if not change.seen.has(line.id) { is_placed(placed, line, change.revision) }
    }

    invariant every other in placed {
      holds(latest, other.1) or old next_id <= other.1.id < next_id
    }

    invariant if had_own_ids { placed.all_distinct(other => other.1.id) }

    placed.push((findings.order[slot], Line { ..added, id: next_id }))
    next_id += 1
  }

  placed.sort_by(((place, _)) => place)
  placed.map(((_, line)) => line)
}

// Returns what becomes of one of the latest lines, given how the save has it, if at all.
fn Line.after(self, change: Edit, saved: SavedLine?) -> Line? {
  seen = change.seen.get(@id) else {
    // An editor that hasn't reloaded may check off a line that it added in an earlier save. It
    // can't uncheck one, since that may be somebody else's, who has bought it.
    may_be_theirs = @typed_on is not none and @typed_on == change.revision and @flips == 0
    may_restyle = may_be_theirs and not @entry.is_checked()
    return if may_restyle and saved is some(twin) { @styled_as(twin.entry) } else { self }
  }

  was_flipped_since = @flips != seen.flips
  SavedLine { entry, location, lineage, .. } = saved else {
    is_wanted_again = was_flipped_since and not @entry.is_checked()
    return if is_wanted_again { self } else { none }
  }

  keeps_style = entry.style == seen.entry.style or was_flipped_since
  var line = if keeps_style { self } else { @styled_as(entry) }
  if location != seen.location { line.location = location }
  line.lineage.restarts = max(@lineage.restarts, lineage.restarts)
  line
}

fn Line.styled_as(self, saved: Entry) -> Line {
  flips = if saved.is_checked() == @entry.is_checked() { @flips } else { @flips + 1 }
  Line { ..self, entry: Entry { words: @entry.words, style: saved.style }, flips }
}

// Follows a save down the latest lines, to find where each of its own belongs.
type Cursor {
  latest: [Line],
  change: read Edit,
  positions: Map<Size, Size>,   // by id
  stretches: List<Size>,        // for each line, how many captions down to it the save had seen
  twins: Map<Size, Size>,       // positions in `latest`, by position in the save
  saved_captions: List<Text?>,  // by position in the save
  homes: Homes,
  at: Int = -1,
}

fn Cursor.new(latest: [Line], change: Edit) -> Cursor {
  saved_captions = outline.captions(change.saved.map(line => line.entry))
  var cursor = Cursor {
    latest,
    change,
    positions: Map(),
    stretches: [],
    twins: Map(),
    saved_captions,
    homes: Homes(latest, change),
  }

  var captions = 0
  for at, line in latest {
    if change.seen.has(line.id) and outline.is_caption(line.entry) { captions += 1 }
    cursor.stretches.push(captions)
    cursor.positions[line.id] = at
  }

  cursor.find_twins()
  cursor
}

fn Cursor.new_line(self, saved_at: Size) -> Line {
  SavedLine { entry, location, lineage, .. } = @change.saved[saved_at]
  Line {
    id: 0,
    entry,
    typed_on: @change.revision,
    typed_under: @saved_captions[saved_at],
    location,
    typed_in: @homes.heading_id(saved_at),
    lineage,
  }
}

// Pairs the lines that the save would add with those that were added since its copy was made.
fn Cursor.find_twins(edit self) {
  var unseen = List<Size>(), wanted = List<Size>()
  for at, line in @latest {
    if not @change.seen.has(line.id) { unseen.push(at) }
  }

  for at, line in @change.saved {
    is_present = line.id is some(id) and @positions.has(id)
    if not is_present and @change.asks_for(line) { wanted.push(at) }
  }

  if unseen.is_empty() or wanted.is_empty() { return }

  // The headings come first, since they say which sections are the same.
  captions = outline.captions(@latest.map(line => line.entry))
  @pair(
    unseen.filter(at => @homes.starts_section(:latest(at))),
    wanted.filter(at => @homes.starts_section(:saved(at))),
    captions,
    home: :top,
  )
  @homes.join(@twins)
  @pair(unseen, wanted, captions)

  doubtful = wanted.filter(at => @change.saved[at].may_be_listed)
  if not doubtful.is_empty() {
    @pair(unseen.filter(at => @homes.is_in_shopping(at)), doubtful, captions, home: :top)
  }

  @homes.join(@twins)
}

// Pairs those of these lines that are left. With a `home`, they all count as being in that one.
fn Cursor.pair(edit self, unseen: [Size], wanted: [Size], captions: [Text?], home: Home? = none) {
  paired = Set.of(@twins.values())
  theirs = unseen.filter(at => not paired.has(at))
  others = theirs.map(at => Added {
    entry: @latest[at].entry,
    home: home else @homes.nearest(:latest(at)),
    under: captions[at],
    typed_under: @latest[at].typed_under else captions[at],  // An earlier release stored none.
    location: @latest[at].location,
    typed_in: @latest[at].typed_in,
    earlier_words: @latest[at].lineage.words_since(@change.seen),
  })

  mine = wanted.filter(at => not @twins.has(at))
  typed = mine.map(at => Added {
    entry: @change.saved[at].entry,
    home: home else @homes.nearest(:saved(at)),
    under: @saved_captions[at],
    typed_under: @saved_captions[at],
    location: @change.saved[at].location,
    typed_in: if @homes.has_lost_heading(at) { @homes.heading_id(at) } else { none },
  })

  for index, twin in twins.find(others, typed) {
    if twin is some(other) { @twins[mine[index]] = theirs[other] }
  }
}

// Moves to a line that the save had seen. If that's gone, it passes what took its place.
fn Cursor.pass(edit self, id: Size) {
  if @positions.get(id) is some(at) {
    @at = at
    return
  }

  rank = outline.rank(@change.seen[id].entry)
  for next in @latest[@at + 1..] {
    next_rank = outline.rank(next.entry)
    if @change.seen.has(next.id) or next_rank > rank { return }
    @at += 1
    if next_rank == rank { return }
  }
}

// Returns the id of a line with the same words that was added since the save's copy was made. That
// happens when two people think of the same thing, and whenever one editor saves twice.
fn Cursor.pass_twin(edit self, saved_at: Size) -> Size? {
  twin = try @twins.get(saved_at)
  entry = @change.saved[saved_at].entry
  stretch = if @at < 0 { 0 } else { @stretches[@at] }
  is_nearby = if entry.is_blank() { twin == @at + 1 } else { @stretches[twin] == stretch }
  if is_nearby { @at = twin }
  @latest[twin].id
}

fn examine(latest: [Line], change: Edit) -> Findings {
  var cursor = Cursor(latest, change), findings = Findings {}, places = Map<Slot, Place>()
  seen_ids: List<Size?> = change.seen.map((id, _) => some(id))
  for step in diff.items(seen_ids, change.saved.map(line => line.id)) {
    if step is :same(was, _) | :removed(was) and seen_ids[was] is some(id) { cursor.pass(id) }
    at = match step {
      :same(_, now) | :added(now) => now
      :removed(_) => continue
    }

    line = change.saved[at]
    place = (cursor.at, at + 1)
    if line.id is some(kept) and cursor.positions.has(kept) {
      findings.saved[kept] = line
      if step is :added(_) { places[:latest(cursor.positions[kept])] = place }
    } else if change.asks_for(line) {
      if cursor.pass_twin(at) is some(twin) {
        findings.saved[twin] = line
      } else {
        findings.additions.push((:saved(at), cursor.new_line(at)))
        places[:saved(at)] = place
      }
    }
  }

  var landed = copy findings.additions
  for at, line in latest {
    kept = line.after(change, findings.saved.get(line.id)) else continue
    _ = places.get_or_insert(:latest(at), (at, 0))
    landed.push((:latest(at), kept))
  }

  landed.sort_by(each => places[each.0])
  regrouping = Regrouping(latest, change, cursor.homes, landed)
  for (slot, _) in landed { findings.order[slot] = regrouping.rank_of(slot) }
  findings
}

// Whether the person typed this line, or unchecked it. Either puts it on the list, even if someone
// else has cleared it away.
fn Edit.asks_for(self, line: SavedLine) -> Bool {
  id = line.id else return true
  @seen.get(id)?.entry.is_checked() == true and not line.entry.is_checked()
}
