// Works out what one save changed, and applies that to the latest plan.
import ./aisles { Handwritten }
import ./clearing
import ./compare
import ./contested
import ./cookbook { Cookbook }
import ./deleted_heading
import ./entry { Entry }
import ./lines { Edit }
import ./moving
import ./plan { Plan, Source, follows_across_revisions }
import ./portions { Mark, Status }
import ./revision { Revision }
import ./save { Save }
import ./sections
import ./shopping

// Applies a save that started from `base`.
pub fn apply(
  latest: Plan,
  base: Revision,
  take saved: Save,
  read_recipes: fn([Text]) -> Cookbook,
) -> Plan {
  // A save never erases, rewords or unchecks a handwritten line that its copy didn't have. It
  // doesn't touch one at all that was typed on another revision.
  claim every line in latest.lines {
    if base.plan.lines.all(seen => seen.id != line.id) {
      any now in result.lines { lines.is_spared(line, now, base.stamp.number) }
    }
  }

  // An amount that its copy didn't show is checked just as it was, is new and open, or is split off
  // one that it did show. An old copy doesn't count as showing what's at home.
  claim every need in result.needs {
    every portion in need.portions {
      was_shown(portion.id, base, latest)
        or shopping.is_carried_over(portion, need, latest.needs)
        or portions.is_new(portion, latest.next_id)
        or (shopping.is_split_off(portion, need, latest.needs, latest.next_id)
          and was_shown(portion.split_from[0], base, latest))
    }
  }

  // A part that's split off comes out of its whole. So it's never a second copy of a checked
  // amount, which could take the place of an open one.
  claim if latest.has_own_ids() {
    shopping.are_real_splits(result.needs, latest.needs, latest.next_id)
  }

  // It never clears a message that its copy didn't show, or that has been given again since.
  claim every text, given in latest.notices {
    if not base.plan.notices.has(text) or given > base.plan.next_id { result.notices.has(text) }
  }

  claim result.follows(latest)

  asks_to_clear = clearing.take_requests(edit saved, () => base.entries())
  changes = changes_in(saved, base, is_latest: base.plan == latest)
  var plan = copy latest
  change = sections.reconciled(latest.lines, changes.lines)
  prove every line in latest.lines {
    if base.plan.lines.all(seen => seen.id != line.id) { not change.seen.has(line.id) }
  }

  plan.lines = lines.merge(latest.lines, change, edit plan.next_id)
  marks = latest.extend_marks(base.plan, changes.marks)
  prove every id, _ in marks { was_shown(id, base, latest) }
  spec first_split_id = plan.next_id
  plan.mark_from(base.plan, marks)
  prove every need in plan.needs {
    every portion in need.portions {
      if latest.has_own_ids() { portion.id < latest.next_id or portion.id >= first_split_id }
    }
  }

  prove if latest.has_own_ids() {
    shopping.are_real_splits(plan.needs, latest.needs, latest.next_id)
  }

  if saved.uses_crlf != base.plan.uses_crlf { plan.uses_crlf = saved.uses_crlf }

  planned_twice = contested.notices(plan.lines, change, latest.next_id)
  plan.clear_notices_seen_in(base.plan)
  plan.ensure_shopping_heading()
  prove every line in latest.lines {
    change.seen.has(line.id)
      or any now in plan.lines { lines.is_spared(line, now, base.stamp.number) }
  }

  prove plan.follows(latest)
  spec marked = plan
  plan.restock(read_recipes)
  prove if latest.has_own_ids() {
    shopping.are_real_splits(plan.needs, latest.needs, latest.next_id)
  } by {
    shopping.splits_stay_real(
      latest.needs, marked.needs, plan.needs, latest.next_id, marked.next_id,
    )
  }

  prove every need in plan.needs {
    every portion in need.portions {
      marks.has(portion.id)
        or shopping.is_carried_over(portion, need, latest.needs)
        or portions.is_new(portion, latest.next_id)
        or (shopping.is_split_off(portion, need, latest.needs, latest.next_id)
          and marks.has(portion.split_from[0]))
    }
  }

  plan.notify(planned_twice + moving.notices(plan, latest, base.plan))
  spec merged = plan
  if asks_to_clear { clearing.clear(edit plan, change, latest.line_ids()) }
  prove every line in latest.lines {
    every now in merged.lines {
      if now.id == line.id and not change.seen.has(line.id) { plan.lines.has(now) }
    }
  }

  prove every line in latest.lines {
    change.seen.has(line.id)
      or any now in plan.lines { lines.is_spared(line, now, base.stamp.number) }
  }

  proof follows_across_revisions(latest, merged, plan)
  plan
}

// `marks` is by portion.
data Changes { lines: Edit, marks: Map<Size, Mark> }

spec fn shows(source: Source, id: Size, is_latest: Bool) -> Bool {
  if source is :at_home(_) and not is_latest { return false }
  source is :row(portions) | :left_off(portions) | :at_home(portions)
    and portions.any(portion => portion.id == id)
}

// Whether a copy of `base` showed this portion, or one that it has since been split from.
spec fn was_shown(id: Size, base: Revision, latest: Plan) -> Bool {
  base.page.any(line => shows(line.source, id, base.plan == latest)) or any earlier_id: Size {
    latest.has_split(id, earlier_id)
      and base.page.any(line => shows(line.source, earlier_id, base.plan == latest))
  }
}

fn changes_in(saved: Save, base: Revision, is_latest: Bool) -> Changes {
  claim every id, _ in result.lines.seen { base.plan.lines.any(line => line.id == id) }

  // A save can only check, uncheck or leave off the portions that its own copy showed.
  claim every id, _ in result.marks { base.page.any(line => shows(line.source, id, is_latest)) }

  origins = compare.origins(base.entries(), saved.entries)
  var own = Handwritten(saved.entries, origins, base)
  var kept = List.filled<Entry?>(base.page.size, none)
  for at, origin in origins {
    if origin is some(was) { kept[was] = saved.entries[at] }
  }

  // Deleting the whole section, heading and all, starts the list afresh.
  starts_afresh = not own.lines.any(line => line.entry.is_shopping_heading())
  if starts_afresh { deleted_heading.put_back(edit own.lines, base.plan.lines) }

  var marks = Map<Size, Mark>()
  for at, line in base.page {
    (portions, status) = match line.source {
      :row(portions) => (portions, row_status(kept[at], starts_afresh))
      :left_off(portions) if kept[at] is none => (portions, Status.open)
      :at_home(portions) if kept[at] is none and starts_afresh and is_latest =>
        (portions, Status.open)
      else => continue
    }

    for portion in portions.filter(portion => portion.status != status) {
      marks[portion.id] = Mark { status, seen_flips: portion.flips }
    }
  }

  seen = Map.of(base.plan.lines, line => (line.id, line))
  Changes { lines: Edit { revision: base.stamp.number, seen, saved: own.stored() }, marks }
}

fn row_status(kept: Entry?, starts_afresh: Bool) -> Status {
  entry = kept else return if starts_afresh { :open } else { :left_off }
  if entry.is_checked() { :checked } else { :open }
}
