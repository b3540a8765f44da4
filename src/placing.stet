// Finds a place among the latest lines for each line that a save adds or moves. It goes by the
// line's neighbors alone, and leaves its section to regrouping.stet.
import diff
import ./lines { Slot }
import ./outline
import ./tracing { Trace }

// Orders the merged lines. It's the position of one of the latest lines, and then 0 for that line
// itself, or more for those that the save puts after it.
pub type Place = (Int, Int)

pub type Placing { changed: Map<Slot, Place> }

pub fn Placing.new(trace: Trace) -> Placing {
  var cursor = Cursor(trace), changed = Map<Slot, Place>()
  seen_ids: List<Size?> = trace.change.seen.map((id, _) => some(id))
  for step in diff.items(seen_ids, trace.change.saved.map(line => line.id)) {
    if step is :same(was, _) | :removed(was) and seen_ids[was] is some(id) { cursor.pass(id) }
    :same(_, saved_at) | :added(saved_at) = step else continue
    place = (cursor.at, saved_at + 1)
    match trace.finding(saved_at) {
      :kept(at) => if step is :added(_) { changed[:latest(at)] = place }
      :twin(at) => cursor.pass_twin(at, saved_at)
      :added => changed[:saved(saved_at)] = place
      :dropped => {}
    }
  }

  Placing { changed }
}

pub fn Placing.place_of(self, slot: Slot) -> Place {
  if slot is :latest(at) { @changed.get(slot) else (at, 0) } else { @changed[slot] }
}

// Follows a save down the latest lines.
type Cursor {
  trace: read Trace,
  stretches: List<Size> = [],  // for each line, how many captions down to it the save had seen
  at: Int = -1,
}

fn Cursor.new(trace: Trace) -> Cursor {
  var cursor = Cursor { trace }, captions = 0
  for line in trace.latest {
    if trace.change.seen.has(line.id) and outline.is_caption(line.entry) { captions += 1 }
    cursor.stretches.push(captions)
  }

  cursor
}

// Moves to a line that the save had seen. If that's gone, it passes what took its place.
fn Cursor.pass(edit self, id: Size) {
  if @trace.homes.latest_position(id) is some(at) {
    @at = at
    return
  }

  seen = @trace.change.seen
  rank = outline.rank(seen[id].entry)
  for next in @trace.latest[@at + 1..] {
    next_rank = outline.rank(next.entry)
    if seen.has(next.id) or next_rank > rank { return }
    @at += 1
    if next_rank == rank { return }
  }
}

// Moves to the twin of one of the save's lines, unless that would take the lines that follow it
// under another caption. Blank lines all look alike, so one of those has to be the very next.
fn Cursor.pass_twin(edit self, twin: Size, saved_at: Size) {
  is_blank = @trace.change.saved[saved_at].entry.is_blank()
  stretch = if @at < 0 { 0 } else { @stretches[@at] }
  is_nearby = if is_blank { twin == @at + 1 } else { @stretches[twin] == stretch }
  if is_nearby { @at = twin }
}
