// Takes in a save that has no known revision line.
import ./aisles
import ./clearing
import ./entry { Entry }
import ./groceries { Location }
import ./lines { Edit, SavedLine }
import ./meals
import ./moving
import ./outline { Outline }
import ./plan { Plan, follows_across_revisions, is_message }
import ./portions { Mark }
import ./save { Save }
import ./shopping { Cookbook }

pub const unknown_origin = "a save had no known revision line, so only its new lines were taken."

const lost_history =
  "this plan's history is gone, so look for items that are doubled or have come back."

// Takes in a save that doesn't say where it started, such as the very first, or one that was cut
// short. What it lacks may be what it never saw, so it can only add.
pub fn adopt(latest: Plan?, take saved: Save, read_recipes: fn([Text]) -> Cookbook) -> Plan {
  claim if latest is some(before) {
    every line in before.lines { result.lines.has(line) }
  }

  // It neither checks nor unchecks an amount that was already there.
  claim if latest is some(before) {
    every need in result.needs {
      every portion in need.portions {
        portion.id >= before.next_id or shopping.is_carried_over(portion, need, before.needs)
      }
    }
  }

  // It clears no message.
  claim if latest is some(before) {
    every text, _ in before.notices { result.notices.has(text) }
  }

  claim if latest is some(before) { result.follows(before) } else { result.has_own_ids() }

  var plan = latest else Plan { uses_crlf: saved.uses_crlf }
  asks_to_clear = clearing.take_requests(edit saved, () => plan.page().map(line => line.entry))
  earlier_ids = plan.line_ids()
  first_new_id = plan.next_id
  plan.follow_groceries(read_recipes([]).groceries)
  change = Edit { revision: none, seen: Map(), saved: typed_lines(saved, plan) }
  plan.lines = lines.merge(plan.lines, change, edit plan.next_id)
  plan.ensure_shopping_heading()
  plan.restock(read_recipes)
  reclaim_rows(edit plan, earlier_ids, first_new_id)
  plan.notify(adoption_notices(plan, latest, saved))
  if asks_to_clear { clearing.clear(edit plan, change, earlier_ids) }
  plan
}

// Returns the lines of such a save that the watcher didn't write, as far as their words can show.
fn typed_lines(saved: Save, plan: Plan) -> List<SavedLine> {
  (headings, row_words) = (plan.headings().union(plan.past_headings), plan.row_words())

  // The aisles run from the shopping heading to Other, or to the end of its section. A copy may
  // have lost that heading, but a family's first file has no aisles without it.
  has_lost_heading =
    not plan.lines.is_empty() and not saved.entries.any(entry => entry.is_shopping_heading())
  in_aisles =
    Set.of(plan.lines.filter(line => line.location is :aisle(_)).map(line => line.entry.text()))
  var is_among_aisles = false, has_had_aisles = false, may_be_listed = has_lost_heading
  var typed = List<SavedLine>(), location = Location.other
  (list_start, _) = Outline(saved.entries).list_bounds()
  for at, entry in saved.entries {
    if at == list_start { is_among_aisles = true }
    may_be_first = has_lost_heading and not has_had_aisles
    if headings.has(entry.words)
        and (is_among_aisles
          or (may_be_first and is_aisle_over(saved.entries[at + 1..], in_aisles))) {
      has_had_aisles = true
      location = groceries.location_under(entry.words)
      is_among_aisles = location is :aisle(_)
      may_be_listed = has_lost_heading
    } else if is_message(entry) or row_words.has(entry.words) {
      may_be_listed = has_lost_heading
    } else {
      if entry.is_main_heading() {
        (location, is_among_aisles, may_be_listed) = (Location.other, false, false)
      }

      typed.push(SavedLine {
        entry,
        id: none,
        location,
        may_be_listed: may_be_listed and (is_among_aisles or meals.meal_in(entry) is none),
      })
    }
  }

  aisles.mark_listed(edit typed)
  aisles.close_list(edit typed)
  typed
}

// With no shopping heading above it, only the lines below can show that a heading is an aisle's.
fn is_aisle_over(below: [Entry], in_aisles: Set<Text>) -> Bool {
  lines = below[..below.find_where(entry => entry.is_heading()) else below.size]
  lines.is_empty()
    or lines.any(entry => entry.words.contains(" (for ") or in_aisles.has(entry.text()))
}

fn adoption_notices(plan: Plan, latest: Plan?, saved: Save) -> List<Text> {
  if latest is some(before) {
    return [unknown_origin] + moving.notices(plan, before, before)
  }

  had_history = saved.stamp is not none
  if had_history and plan.page().map(line => line.entry) != saved.entries {
    [lost_history]
  } else {
    []
  }
}

// The meals that were just added may have come with their rows, as when the history has been lost.
// Those lines aren't handwritten, and their checks still count. But not for a portion that was
// already in the plan, since there's no telling whether the save had seen it.
fn reclaim_rows(edit plan: Plan, earlier_ids: Set<Size>, first_new_id: Size) {
  claim every line in old plan.lines {
    if earlier_ids.has(line.id) { plan.lines.has(line) }
  }

  claim every need in plan.needs {
    every portion in need.portions {
      portion.id >= first_new_id or shopping.is_carried_over(portion, need, old plan.needs)
    }
  }

  claim plan.follows(old plan) and identical(plan.notices, old plan.notices)

  rows = Map.of(plan.rows(), row => (row.words, row.portions))
  var marks = Map<Size, Mark>()
  for line in plan.lines.filter(line => not earlier_ids.has(line.id) and line.entry.is_checked()) {
    invariant every id, _ in marks { id >= first_new_id }

    for portion in rows.get(line.entry.words) else [] {
      if portion.id >= first_new_id { marks[portion.id] = Mark { status: :checked, seen_flips: 0 } }
    }
  }

  computed = plan.past_rows.union(Set.of(rows.keys()))
  plan.lines.retain(line => earlier_ids.has(line.id) or not computed.has(line.entry.words))
  spec reclaimed = plan
  prove reclaimed.follows(old plan)
  plan.mark(marks)
  proof follows_across_revisions(old plan, reclaimed, plan)
}
