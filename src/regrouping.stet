// Takes each merged line that has landed in another section back to its own.
import ./homes { Homes }
import ./lines { Line, Slot }
import ./outline { Outline }
import ./tracing { Trace }

// Orders the regrouped lines. It's the landed position of a line that's in its own section. A stray
// that goes below that line adds its position among the latest lines, or among the save's.
pub type Rank = (Int, Int, Int)

// `section` is the one that the line belongs in. A stray has landed in another.
data Landing { section: Size, is_stray: Bool, rank: Rank }

pub type Regrouping { landings: Map<Slot, Landing>, heading_ranks: List<Rank> }

// A stray goes below the nearest line of its own section that was above it.
pub fn Regrouping.new(trace: Trace, landed: [(Slot, Line)]) -> Regrouping {
  outline = Outline.of(landed, each => each.1.entry)
  var regrouping = Regrouping {
    landings: landings_of(landed.map(each => each.0), outline, trace.homes),
    heading_ranks: outline.headings().map(heading => (heading else -1, 0, 0)),
  }

  regrouping.follow_latest(trace)
  regrouping.follow_save(trace)
  regrouping
}

pub fn Regrouping.rank_of(self, slot: Slot) -> Rank { @landings[slot].rank }

fn landings_of(landed: [Slot], outline: Outline, homes: Homes) -> Map<Slot, Landing> {
  var landings = Map<Slot, Landing>()
  for at, slot in landed {
    landings[slot] = Landing { section: outline.sections[at], is_stray: false, rank: (at, 0, 0) }
  }

  for at, slot in landed {
    if outline.starts_section(at) { continue }
    allowed = homes.allowed(slot)
      .filter_map(home => if try home is :under(heading) { landings[heading].section } else { 0 })
    if allowed is [best, ..] and not allowed.has(outline.sections[at]) {
      landings[slot] = Landing { ..landings[slot], section: best, is_stray: true }
    }
  }

  landings
}

// Ranks the strays by where the latest plan has them.
fn Regrouping.follow_latest(edit self, trace: Trace) {
  var last_ranks = copy @heading_ranks
  for at in 0..trace.latest.size {
    edit landing = @landings.get(:latest(at)) else continue
    edit last = last_ranks[landing.section]
    if landing.is_stray { landing.rank = (last.0, at + 1, 0) }
    last = landing.rank
  }
}

// Ranks those that the save has placed by where it has them instead.
fn Regrouping.follow_save(edit self, trace: Trace) {
  var last_ranks = copy @heading_ranks
  for at in 0..trace.change.saved.size {
    // A line that someone else has deleted may be back, since the save has unchecked it.
    slot = trace.homes.slot_of_saved(at) else Slot.saved(at)
    edit landing = @landings.get(slot) else continue
    edit last = last_ranks[landing.section]
    if landing.is_stray and trace.homes.is_placed_by_save(slot) {
      landing.rank = (last.0, last.1, at + 1)
    }

    last = landing.rank
  }
}
