// Works out what one save changed, and applies that to the latest plan.
import unicode
import ./aisles { Handwritten }
import ./clearing
import ./compare
import ./entry { Entry }
import ./groceries { Location }
import ./lines { Edit, Line, SavedLine }
import ./meals
import ./moving
import ./outline { Outline }
import ./plan { Plan, Source, follows_across_revisions, is_message }
import ./portions { Mark, Status }
import ./revision { Revision }
import ./save { Save }
import ./sections
import ./shopping { Cookbook }

// Applies a save that started from `base`.
pub fn apply(
  latest: Plan,
  base: Revision,
  take saved: Save,
  read_recipes: fn([Text]) -> Cookbook,
) -> Plan {
  // A save never erases or rewords a handwritten line that wasn't in the revision it started from.
  claim every line in latest.lines {
    if base.plan.lines.all(seen => seen.id != line.id) { lines.holds(result.lines, line) }
  }

  // Nor does it uncheck one, or touch one that was typed on another revision.
  claim every line in latest.lines {
    if base.plan.lines.all(seen => seen.id != line.id) {
      any now in result.lines { lines.is_spared(line, now, base.stamp.number) }
    }
  }

  // An amount that its copy didn't show is checked just as it was, or is new and open. An old copy
  // doesn't count as showing what's at home.
  claim every need in result.needs {
    every portion in need.portions {
      was_shown(portion.id, base, latest)
        or shopping.is_carried_over(portion, need, latest.needs)
        or shopping.is_split_off(portion, need, latest.needs, latest.next_id)
        or portions.is_new(portion, latest.next_id)
    }
  }

  // It never clears a message that its copy didn't show, or that has been given again since.
  claim every text, given in latest.notices {
    if not base.plan.notices.has(text) or given > base.plan.next_id { result.notices.has(text) }
  }

  claim result.follows(latest)

  asks_to_clear = clearing.take_requests(edit saved, () => base.entries())
  changes = changes_in(saved, base, is_latest: base.plan == latest)
  var plan = copy latest
  change = sections.reconciled(latest.lines, changes.lines)
  prove every line in latest.lines {
    if base.plan.lines.all(seen => seen.id != line.id) { not change.seen.has(line.id) }
  }

  plan.lines = lines.merge(latest.lines, change, edit plan.next_id)
  marks = latest.extend_marks(base.plan, changes.marks)
  prove every id, _ in marks { was_shown(id, base, latest) }
  plan.mark_from(base.plan, marks)

  if saved.uses_crlf != base.plan.uses_crlf { plan.uses_crlf = saved.uses_crlf }

  contested = contested_days(plan.lines, change, latest.next_id)
    .map(day => "{day} was planned twice from different copies, so both are kept.")
  plan.clear_notices_seen_in(base.plan)
  plan.ensure_shopping_heading()
  prove every line in latest.lines {
    change.seen.has(line.id)
      or any now in plan.lines { lines.is_spared(line, now, base.stamp.number) }
  }

  prove plan.follows(latest)
  plan.restock(read_recipes)
  prove every need in plan.needs {
    every portion in need.portions {
      marks.has(portion.id)
        or shopping.is_carried_over(portion, need, latest.needs)
        or shopping.is_split_off(portion, need, latest.needs, latest.next_id)
        or portions.is_new(portion, latest.next_id)
    }
  }

  plan.notify(contested + moving.notices(plan, latest, base.plan))
  spec merged = plan
  if asks_to_clear { clearing.clear(edit plan, change, latest.line_ids()) }
  prove every line in latest.lines {
    every now in merged.lines {
      if now.id == line.id and not change.seen.has(line.id) { plan.lines.has(now) }
    }
  }

  prove every line in latest.lines {
    change.seen.has(line.id)
      or any now in plan.lines { lines.is_spared(line, now, base.stamp.number) }
  }

  proof follows_across_revisions(latest, merged, plan)
  plan
}

pub const unknown_origin = "a save had no known revision line, so only its new lines were taken."

const lost_history =
  "this plan's history is gone, so look for items that are doubled or have come back."

// Takes in a save that doesn't say where it started, such as the very first, or one that was cut
// short. What it lacks may be what it never saw, so it can only add.
pub fn adopt(latest: Plan?, take saved: Save, read_recipes: fn([Text]) -> Cookbook) -> Plan {
  claim if latest is some(before) {
    every line in before.lines { result.lines.has(line) }
  }

  // It neither checks nor unchecks an amount that was already there.
  claim if latest is some(before) {
    every need in result.needs {
      every portion in need.portions {
        portion.id >= before.next_id or shopping.is_carried_over(portion, need, before.needs)
      }
    }
  }

  // It clears no message.
  claim if latest is some(before) {
    every text, _ in before.notices { result.notices.has(text) }
  }

  claim if latest is some(before) { result.follows(before) } else { result.has_own_ids() }

  var plan = latest else Plan { uses_crlf: saved.uses_crlf }
  asks_to_clear = clearing.take_requests(edit saved, () => plan.page().map(line => line.entry))
  earlier_ids = plan.line_ids()
  first_new_id = plan.next_id
  plan.follow_groceries(read_recipes([]).groceries)
  change = Edit { revision: none, seen: Map(), saved: typed_lines(saved, plan) }
  plan.lines = lines.merge(plan.lines, change, edit plan.next_id)
  plan.ensure_shopping_heading()
  plan.restock(read_recipes)
  reclaim_rows(edit plan, earlier_ids, first_new_id)
  plan.notify(adoption_notices(plan, latest, saved))
  if asks_to_clear { clearing.clear(edit plan, change, earlier_ids) }
  plan
}

// Returns the lines of such a save that the watcher didn't write, as far as their words can show.
fn typed_lines(saved: Save, plan: Plan) -> List<SavedLine> {
  (headings, row_words) = (plan.headings().union(plan.past_headings), plan.row_words())

  // The aisles run from the shopping heading to Other, or to the end of its section. A copy may
  // have lost that heading, but a family's first file has no aisles without it.
  has_lost_heading =
    not plan.lines.is_empty() and not saved.entries.any(entry => entry.is_shopping_heading())
  in_aisles =
    Set.of(plan.lines.filter(line => line.location is :aisle(_)).map(line => line.entry.text()))
  var is_among_aisles = false, has_had_aisles = false, may_be_listed = has_lost_heading
  var typed = List<SavedLine>(), location = Location.other
  (list_start, _) = Outline(saved.entries).list_bounds()
  for at, entry in saved.entries {
    if at == list_start { is_among_aisles = true }
    may_be_first = has_lost_heading and not has_had_aisles
    if headings.has(entry.words)
        and (is_among_aisles
          or (may_be_first and is_aisle_over(saved.entries[at + 1..], in_aisles))) {
      has_had_aisles = true
      location = groceries.location_under(entry.words)
      is_among_aisles = location is :aisle(_)
      may_be_listed = has_lost_heading
    } else if is_message(entry) or row_words.has(entry.words) {
      may_be_listed = has_lost_heading
    } else {
      if entry.is_main_heading() {
        (location, is_among_aisles, may_be_listed) = (Location.other, false, false)
      }

      typed.push(SavedLine {
        entry,
        id: none,
        location,
        may_be_listed: may_be_listed and (is_among_aisles or meals.meal_in(entry) is none),
      })
    }
  }

  aisles.mark_listed(edit typed)
  aisles.close_list(edit typed)
  typed
}

// With no shopping heading above it, only the lines below can show that a heading is an aisle's.
fn is_aisle_over(below: [Entry], in_aisles: Set<Text>) -> Bool {
  lines = below[..below.find_where(entry => entry.is_heading()) else below.size]
  lines.is_empty()
    or lines.any(entry => entry.words.contains(" (for ") or in_aisles.has(entry.text()))
}

fn adoption_notices(plan: Plan, latest: Plan?, saved: Save) -> List<Text> {
  if latest is some(before) {
    return [unknown_origin] + moving.notices(plan, before, before)
  }

  had_history = saved.stamp is not none
  if had_history and plan.page().map(line => line.entry) != saved.entries {
    [lost_history]
  } else {
    []
  }
}

// The meals that were just added may have come with their rows, as when the history has been lost.
// Those lines aren't handwritten, and their checks still count. But not for a portion that was
// already in the plan, since there's no telling whether the save had seen it.
fn reclaim_rows(edit plan: Plan, earlier_ids: Set<Size>, first_new_id: Size) {
  claim every line in old plan.lines {
    if earlier_ids.has(line.id) { plan.lines.has(line) }
  }

  claim every need in plan.needs {
    every portion in need.portions {
      portion.id >= first_new_id or shopping.is_carried_over(portion, need, old plan.needs)
    }
  }

  claim plan.follows(old plan) and identical(plan.notices, old plan.notices)

  rows = Map.of(plan.rows(), row => (row.words, row.portions))
  var marks = Map<Size, Mark>()
  for line in plan.lines.filter(line => not earlier_ids.has(line.id) and line.entry.is_checked()) {
    invariant every id, _ in marks { id >= first_new_id }

    for portion in rows.get(line.entry.words) else [] {
      if portion.id >= first_new_id { marks[portion.id] = Mark { status: :checked, seen_flips: 0 } }
    }
  }

  computed = plan.past_rows.union(Set.of(rows.keys()))
  plan.lines.retain(line => earlier_ids.has(line.id) or not computed.has(line.entry.words))
  spec reclaimed = plan
  prove reclaimed.follows(old plan)
  plan.mark(marks)
  proof follows_across_revisions(old plan, reclaimed, plan)
}

// `marks` is by portion.
data Changes { lines: Edit, marks: Map<Size, Mark> }

spec fn shows(source: Source, id: Size, is_latest: Bool) -> Bool {
  if source is :at_home(_) and not is_latest { return false }
  source is :row(portions) | :left_off(portions) | :at_home(portions)
    and portions.any(portion => portion.id == id)
}

// Whether a copy of `base` showed this portion, or one that it has since been split from.
spec fn was_shown(id: Size, base: Revision, latest: Plan) -> Bool {
  base.page.any(line => shows(line.source, id, base.plan == latest)) or any earlier_id: Size {
    latest.has_split(id, earlier_id)
      and base.page.any(line => shows(line.source, earlier_id, base.plan == latest))
  }
}

fn changes_in(saved: Save, base: Revision, is_latest: Bool) -> Changes {
  claim every id, _ in result.lines.seen { base.plan.lines.any(line => line.id == id) }

  // A save can only check, uncheck or leave off the portions that its own copy showed.
  claim every id, _ in result.marks { base.page.any(line => shows(line.source, id, is_latest)) }

  origins = compare.origins(base.entries(), saved.entries)
  var own = Handwritten(saved.entries, origins, base)
  var kept = List.filled<Entry?>(base.page.size, none)
  for at, origin in origins {
    if origin is some(was) { kept[was] = saved.entries[at] }
  }

  // Deleting the whole section, heading and all, starts the list afresh.
  starts_afresh = not own.lines.any(line => line.entry.is_shopping_heading())
  if starts_afresh { restore_heading(edit own.lines, base.plan.lines) }

  var marks = Map<Size, Mark>()
  for at, line in base.page {
    (portions, status) = match line.source {
      :row(portions) => (portions, row_status(kept[at], starts_afresh))
      :left_off(portions) if kept[at] is none => (portions, Status.open)
      :at_home(portions) if kept[at] is none and starts_afresh and is_latest =>
        (portions, Status.open)
      else => continue
    }

    for portion in portions.filter(portion => portion.status != status) {
      marks[portion.id] = Mark { status, seen_flips: portion.flips }
    }
  }

  seen = Map.of(base.plan.lines, line => (line.id, line))
  Changes { lines: Edit { revision: base.stamp.number, seen, saved: own.stored() }, marks }
}

fn row_status(kept: Entry?, starts_afresh: Bool) -> Status {
  entry = kept else return if starts_afresh { :open } else { :left_off }
  if entry.is_checked() { :checked } else { :open }
}

// Puts the shopping heading back into a save that deleted it, with the blank line before it. So it
// stays where it is, above any items that the save hadn't seen.
fn restore_heading(edit saved: List<SavedLine>, lines: [Line]) {
  outline = Outline.of(lines, line => line.entry)
  (list_start, list_end) = outline.bounds_of(outline.shopping else return)
  at = list_start - 1
  start = if lines.get(at - 1)?.entry.is_blank() == true { at - 1 } else { at }
  old_place = heading_place(saved, lines[..start], lines[list_start..])
  place = past_own_lines(saved, old_place, lines[list_start..list_end])
  if start < at and saved.get(place)?.entry.is_blank() == true { saved.remove(place) }

  // A blank line that was typed elsewhere may have been taken for that one.
  for edit line in saved {
    if line.id == lines[start].id { line.id = none }
  }

  for line in reverse lines[start..=at] {
    saved.insert(place, SavedLine { entry: line.entry, id: line.id, is_put_back: true })
  }
}

// The heading goes after what's left of the lines that were above it, and after the meals that were
// typed there, unless this family keeps its meals below the list.
fn heading_place(saved: [SavedLine], above: [Line], below: [Line]) -> Size {
  ids = Set.of(above.map(line => some(line.id)))
  has_meals_above = not days_in(above).is_empty() or days_in(below).is_empty()

  // Blank lines all look alike, so they can't show where the lines from above end.
  start =
    (saved.find_last_where(line => ids.has(line.id) and not line.entry.is_blank()) else -1) + 1
  var place = start
  for at in start..saved.size {
    SavedLine { entry, id, .. } = saved[at]
    if id is not none and not entry.is_blank() { break }
    if ids.has(id) or (has_meals_above and meals.meal_in(entry) is not none) { place = at + 1 }
  }

  place
}

// Under another heading, it mustn't cut off that section's lines. Those are the ones that weren't
// in the list, and any that were typed right below them.
fn past_own_lines(saved: [SavedLine], start: Size, list: [Line]) -> Size {
  if not saved[..start].any(line => line.entry.is_main_heading()) { return start }

  listed = Set.of(list.map(line => some(line.id)))
  var place = start
  for at in start..saved.size {
    SavedLine { entry, id, .. } = saved[at]
    if entry.is_blank() or listed.has(id) { continue }
    if entry.is_main_heading() { break }
    if id is not none or (place == at and not saved[at - 1].entry.is_blank()) { place = at + 1 }
  }

  place
}

// Returns the days for which this save added a meal, and so did another that it hadn't seen. Unless
// it has a date, one section's Friday isn't another's.
fn contested_days(merged: [Line], change: Edit, first_new_id: Size) -> List<Text> {
  outline = Outline.of(merged, line => line.entry)
  var theirs = Set<(Size?, Text)>(), mine = List<(Size?, Text)>()
  for at, line in merged {
    if change.seen.has(line.id) { continue }
    day = meals.meal_in(line.entry)?.day else continue
    section = if meals.date_of(line.entry) is none { some(outline.sections[at]) } else { none }
    if line.id < first_new_id {
      theirs.add((section, unicode.name_key(day)))
    } else {
      mine.push((section, day))
    }
  }

  mine
    .filter(((section, day)) => theirs.has((section, unicode.name_key(day))))
    .map(((_, day)) => day)
}

fn days_in(lines: [Line]) -> List<Text> { lines.filter_map(line => meals.meal_in(line.entry)?.day) }
