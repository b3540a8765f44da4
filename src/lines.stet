// The handwritten lines of the plan, and how one save's changes are applied to the latest ones.
//
// Each line has an id for as long as it's in the plan, and its words never change. So a save can
// only remove the very lines that its copy had, and not later ones that happen to read the same.
//
// A save gets here in two steps. `compare.origins` tells which of its lines are its copy's, and
// `sections.reconciled` decides which of those count as typed anew. `merge` then takes three more:
// - tracing.stet finds each line of the save among the latest lines, or calls it new.
// - placing.stet puts the new and the moved lines beside their neighbors.
// - regrouping.stet takes any that have landed in the wrong section back to their own.
import ./entry { Entry }
import ./groceries { Location }
import ./placing { Placing }
import ./regrouping { Regrouping }
import ./sections { Lineage }
import ./tracing { Trace }

pub data Line {
  id: Size,
  entry: Entry,
  flips: Size = 0,  // how many times it has been checked or unchecked
  typed_on: u32?,  // the number of the revision that its author had open, if that's known
  typed_under: Text? = none,  // for a meal or a heading, the caption that its author had above it
  location: Location = :other,  // the aisle that it was put under, even if that's gone
  // the id of its section's heading, if its author's copy started with that
  typed_in: Size? = none,
  lineage: Lineage = Lineage {},  // for a heading
}

// A line of a save, with the id that it had in the save's own copy. It has none if it's new.
pub data SavedLine {
  entry: Entry,
  id: Size?,
  location: Location = :other,
  is_listed: Bool = false,      // whether the save has it in the shopping section
  may_be_listed: Bool = false,  // whether it may be below a shopping heading that the save has lost
  is_put_back: Bool = false,    // whether it's the shopping heading, which the save had deleted
  lineage: Lineage = Lineage {},
}

// One person's save. `seen` has the lines that their copy started with, in order and by id.
pub data Edit { revision: u32?, seen: Map<Size, Line>, saved: List<SavedLine> }

// Stands for a line while it's being merged, by its position among the latest lines. Only one that
// the save adds goes by its position in the save.
pub type Slot = latest(Size) | saved(Size)

pub spec fn holds(lines: [Line], line: Line) -> Bool {
  any other in lines {
    other.id == line.id and other.entry.words == line.entry.words
  }
}

pub spec fn have_own_ids(lines: [Line], next_id: Int) -> Bool {
  lines.all_distinct(line => line.id) and every line in lines { line.id < next_id }
}

// Whether `now` is what a save from `revision` may leave of a line that it hadn't seen. That's the
// very same line, checkbox and all, unless it's an unchecked one that this editor may have typed.
pub spec fn is_spared(line: Line, now: Line, revision: u32?) -> Bool {
  if line.entry.is_checked() or line.flips > 0 or revision is none or line.typed_on != revision {
    now == line
  } else {
    now.id == line.id and now.entry.words == line.entry.words
  }
}

spec fn is_spared_in(merged: [(Slot, Line)], line: Line, revision: u32?) -> Bool {
  any other in merged { is_spared(line, other.1, revision) }
}

pub fn merge(latest: [Line], change: Edit, edit next_id: Size) -> List<Line> {
  // A line that the save's copy didn't have is still there, in the same words and with its check.
  claim every line in latest {
    if not change.seen.has(line.id) {
      any now in result { is_spared(line, now, change.revision) }
    }
  }

  // A line is one of the latest, or has an id that has never been used.
  claim next_id >= old next_id
  claim every line in result { holds(latest, line) or line.id >= old next_id }
  claim if have_own_ids(latest, old next_id) { have_own_ids(result, next_id) }

  spec had_own_ids = have_own_ids(latest, next_id)
  trace = Trace(latest, change)
  saved_positions = trace.saved_positions()
  var merged = List<(Slot, Line)>()
  for at, line in latest {
    invariant every done in latest[..at] {
      if not change.seen.has(done.id) { is_spared_in(merged, done, change.revision) }
    }

    invariant every other in merged { holds(latest[..at], other.1) }
    invariant if had_own_ids { merged.all_distinct(other => other.1.id) }

    saved = saved_positions[at].map(saved_at => change.saved[saved_at])
    if line.after(change, saved) is some(kept) { merged.push((:latest(at), kept)) }
  }

  for saved_at in trace.additions() {
    invariant every line in latest {
      if not change.seen.has(line.id) { is_spared_in(merged, line, change.revision) }
    }

    invariant every other in merged {
      holds(latest, other.1) or old next_id <= other.1.id < next_id
    }

    invariant if had_own_ids { merged.all_distinct(other => other.1.id) }

    merged.push((:saved(saved_at), trace.new_line(saved_at, next_id)))
    next_id += 1
  }

  put_in_order(edit merged, trace)
  merged.map(((_, line)) => line)
}

fn put_in_order(edit merged: List<(Slot, Line)>, trace: Trace) {
  claim is_permutation(merged, old merged)

  placing = Placing(trace)
  merged.sort_by(((slot, _)) => placing.place_of(slot))
  regrouping = Regrouping(trace, merged)
  merged.sort_by(((slot, _)) => regrouping.rank_of(slot))
}

// Returns what becomes of one of the latest lines, given how the save has it, if at all.
fn Line.after(self, change: Edit, saved: SavedLine?) -> Line? {
  seen = change.seen.get(@id) else {
    // An editor that hasn't reloaded may check off a line that it added in an earlier save. It
    // can't uncheck one, since that may be somebody else's, who has bought it.
    may_be_theirs = @typed_on is not none and @typed_on == change.revision and @flips == 0
    may_restyle = may_be_theirs and not @entry.is_checked()
    return if may_restyle and saved is some(twin) { @styled_as(twin.entry) } else { self }
  }

  was_flipped_since = @flips != seen.flips
  SavedLine { entry, location, lineage, .. } = saved else {
    is_wanted_again = was_flipped_since and not @entry.is_checked()
    return if is_wanted_again { self } else { none }
  }

  keeps_style = entry.style == seen.entry.style or was_flipped_since
  var line = if keeps_style { self } else { @styled_as(entry) }
  if location != seen.location { line.location = location }
  line.lineage.restarts = max(@lineage.restarts, lineage.restarts)
  line
}

fn Line.styled_as(self, saved: Entry) -> Line {
  flips = if saved.is_checked() == @entry.is_checked() { @flips } else { @flips + 1 }
  Line { ..self, entry: Entry { words: @entry.words, style: saved.style }, flips }
}

// Whether the person typed this line, or unchecked it. Either puts it on the list, even if someone
// else has cleared it away.
pub fn Edit.asks_for(self, line: SavedLine) -> Bool {
  id = line.id else return true
  @seen.get(id)?.entry.is_checked() == true and not line.entry.is_checked()
}
