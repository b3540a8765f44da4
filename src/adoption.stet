// Takes in a save that has no known revision line.
import ./aisles
import ./clearing
import ./cookbook { Cookbook }
import ./entry { Entry }
import ./groceries { Location }
import ./lines { Edit, SavedLine }
import ./meals
import ./moving
import ./outline { Outline }
import ./plan { Plan, follows_across_revisions, is_message }
import ./portions { Mark }
import ./save { Save }
import ./shopping

pub const unknown_origin = "a save had no known revision line, so only its new lines were taken."

const lost_history =
  "this plan's history is gone, so look for items that are doubled or have come back."

// Takes in a save that doesn't say where it started, such as the very first, or one that was cut
// short. What it lacks may be what it never saw, so it can only add.
pub fn adopt(latest: Plan?, take saved: Save, read_recipes: fn([Text]) -> Cookbook) -> Plan {
  claim if latest is some(before) {
    every line in before.lines { result.lines.has(line) }
  }

  // It neither checks nor unchecks an amount that was already there.
  claim if latest is some(before) {
    every need in result.needs {
      every portion in need.portions {
        portion.id >= before.next_id or shopping.is_carried_over(portion, need, before.needs)
      }
    }
  }

  // It clears no message.
  claim if latest is some(before) {
    every text, _ in before.notices { result.notices.has(text) }
  }

  claim if latest is some(before) { result.follows(before) } else { result.has_own_ids() }

  var plan = latest else Plan { uses_crlf: saved.uses_crlf }
  asks_to_clear = clearing.take_requests(edit saved, () => plan.page().map(line => line.entry))
  earlier_ids = plan.line_ids()
  first_new_id = plan.next_id
  plan.follow_groceries(read_recipes([]).groceries)
  change = Edit { revision: none, seen: Map(), saved: typed_lines(saved, plan) }
  plan.lines = lines.merge(plan.lines, change, edit plan.next_id)
  plan.ensure_shopping_heading()
  plan.restock(read_recipes)
  reclaim_rows(edit plan, earlier_ids, first_new_id)
  plan.notify(adoption_notices(plan, latest, saved))
  if asks_to_clear { clearing.clear(edit plan, change, earlier_ids) }
  plan
}

// Tells the watcher's lines from the family's by their words, since such a save has no copy to be
// compared with.
type Clues {
  aisle_headings: Set<Text>,  // present and former
  row_words: Set<Text>,
  aisle_lines: Set<Text>,  // the handwritten lines that the plan has under an aisle
  outline: Outline,        // of the save

  // Whether the save lacks the shopping heading that the plan has. A first file hasn't lost one.
  has_lost_heading: Bool,
}

fn Clues.new(saved: Save, plan: Plan) -> Clues {
  in_aisles = plan.lines.filter(line => line.location is :aisle(_))
  outline = Outline(saved.entries)
  has_lost_heading = not plan.lines.is_empty() and outline.shopping is none
  Clues {
    aisle_headings: plan.headings().union(plan.past_headings),
    row_words: plan.row_words(),
    aisle_lines: Set.of(in_aisles.map(line => line.entry.text())),
    outline,
    has_lost_heading,
  }
}

fn Clues.is_row_or_message(self, entry: Entry) -> Bool {
  is_message(entry) or @row_words.has(entry.words)
}

// Returns the lines of the save that the watcher didn't write.
fn typed_lines(saved: Save, plan: Plan) -> List<SavedLine> {
  clues = Clues(saved, plan)
  (aisles_start, aisles_end) = clues.aisle_bounds(saved.entries)

  // A list with no heading may start at the top, or at any of the watcher's lines. It can run as
  // far as the next main heading.
  var typed = List<SavedLine>(), location = Location.other, may_be_in_list = true
  for at, entry in saved.entries {
    is_among_aisles = aisles_start <= at < aisles_end
    if is_among_aisles and clues.aisle_headings.has(entry.words) {
      (location, may_be_in_list) = (groceries.location_under(entry.words), true)
    } else if clues.is_row_or_message(entry) {
      may_be_in_list = true
    } else {
      if entry.is_main_heading() { (location, may_be_in_list) = (Location.other, false) }
      may_be_listed = clues.has_lost_heading
        and may_be_in_list
        and (is_among_aisles or meals.meal_in(entry) is none)
      typed.push(SavedLine { entry, id: none, location, may_be_listed })
    }
  }

  aisles.mark_listed(edit typed)
  aisles.close_list(edit typed)
  typed
}

// The aisles run from the top of the list through Other's heading, or to the end of their section.
fn Clues.aisle_bounds(self, entries: [Entry]) -> (Size, Size) {
  start = if @has_lost_heading { @first_aisle(entries) } else { @outline.list_bounds().0 }
  for at in start..entries.size {
    entry = entries[at]
    if entry.is_main_heading() and not @is_row_or_message(entry) { return (start, at) }
    if @aisle_headings.has(entry.words) and groceries.location_under(entry.words) is not :aisle(_) {
      return (start, at + 1)
    }
  }

  (start, entries.size)
}

fn Clues.first_aisle(self, entries: [Entry]) -> Size {
  for at, entry in entries {
    if @aisle_headings.has(entry.words) and @is_aisle_over(entries[at + 1..]) { return at }
  }

  entries.size
}

// With no shopping heading above it, only the lines below can show that a heading is an aisle's.
fn Clues.is_aisle_over(self, below: [Entry]) -> Bool {
  lines = below[..below.find_where(entry => entry.is_heading()) else below.size]
  lines.is_empty()
    or lines.any(entry => entry.words.contains(" (for ") or @aisle_lines.has(entry.text()))
}

fn adoption_notices(plan: Plan, latest: Plan?, saved: Save) -> List<Text> {
  if latest is some(before) {
    return [unknown_origin] + moving.notices(plan, before, before)
  }

  had_history = saved.stamp is not none
  if had_history and plan.page().map(line => line.entry) != saved.entries {
    [lost_history]
  } else {
    []
  }
}

// The meals that were just added may have come with their rows, as when the history has been lost.
// Those lines aren't handwritten, and their checks still count. But not for a portion that was
// already in the plan, since there's no telling whether the save had seen it.
fn reclaim_rows(edit plan: Plan, earlier_ids: Set<Size>, first_new_id: Size) {
  claim every line in old plan.lines {
    if earlier_ids.has(line.id) { plan.lines.has(line) }
  }

  claim every need in plan.needs {
    every portion in need.portions {
      portion.id >= first_new_id or shopping.is_carried_over(portion, need, old plan.needs)
    }
  }

  claim plan.follows(old plan) and identical(plan.notices, old plan.notices)

  rows = Map.of(plan.rows(), row => (row.words, row.portions))
  var marks = Map<Size, Mark>()
  for line in plan.lines.filter(line => not earlier_ids.has(line.id) and line.entry.is_checked()) {
    invariant every id, _ in marks { id >= first_new_id }

    for portion in rows.get(line.entry.words) else [] {
      if portion.id >= first_new_id { marks[portion.id] = Mark { status: :checked, seen_flips: 0 } }
    }
  }

  computed = plan.past_rows.union(Set.of(rows.keys()))
  plan.lines.retain(line => earlier_ids.has(line.id) or not computed.has(line.entry.words))
  spec reclaimed = plan
  prove reclaimed.follows(old plan)
  plan.mark_whole(marks)
  proof follows_across_revisions(old plan, reclaimed, plan)
}
