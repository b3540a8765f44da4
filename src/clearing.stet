// Clears away the items that have been bought, when a save has a line that says "clear checked".
import diff
import unicode
import ./entry { Entry }
import ./lines { Edit, Line }
import ./meals
import ./outline { Outline }
import ./plan { PageLine, Plan }
import ./save { Save }

fn is_request(entry: Entry) -> Bool {
  entry.style.before.is_blank() and unicode.trim(entry.words).equals_no_case_ascii("clear checked")
}

// Takes the requests out of a save, and returns whether it made one. `shown` gives the lines that
// it started with. If those words were already there, they're no request of this person's.
pub fn take_requests(edit saved: Save, shown: fn() -> List<Entry>) -> Bool {
  end = saved.entries.size - saved.appended
  (above, below) = (saved.entries[..end], saved.entries[end..])
  if not above.any(is_request) { return false }

  steps = diff.items(shown().map(entry => entry.text()), above.map(entry => entry.text()))
  if not steps.any(step => step is :added(at) and is_request(above[at])) { return false }

  saved.entries = above.filter(entry => not is_request(entry)) + below
  save.drop_blank_end(edit saved.entries)
  true
}

// Whether the page has this position between its first shopping heading and the section's end.
spec fn is_in_section(page: [PageLine], at: Int) -> Bool {
  page.find_where(line => line.entry.is_shopping_heading()) is some(top)
    and top <= at < page.size
    and every between in top + 1..=at { not page[between].entry.is_main_heading() }
}

spec fn lists(page: [PageLine], id: Size) -> Bool {
  any at, line in page { line.source == :handwritten(id) and is_in_section(page, at) }
}

spec fn has_bought_seen(change: Edit, id: Size) -> Bool {
  change.seen.has(id)
    and any line in change.saved { line.id == id and line.is_listed and line.entry.is_checked() }
}

spec fn has_bought_typed(change: Edit, words: Text) -> Bool {
  any line in change.saved {
    line.id is none and line.entry.words == words and line.is_listed and line.entry.is_checked()
  }
}

// Whether the save has this line checked in its own shopping section.
spec fn has_bought(change: Edit, earlier_ids: Set<Size>, line: Line) -> Bool {
  if earlier_ids.has(line.id) {
    has_bought_seen(change, line.id)
  } else {
    has_bought_typed(change, line.entry.words)
  }
}

// Removes the bought items from a plan whose lines had `earlier_ids` until `change` was merged.
// Either the save or the plan may be the one that's out of date, so both have to have an item
// checked and in the shopping section.
pub fn clear(edit plan: Plan, change: Edit, earlier_ids: Set<Size>) {
  // It removes just those items, and leaves every other line exactly as it is.
  claim every line in old plan.lines {
    plan.lines.has(line)
      != (line.entry.is_checked()
        and lists((old plan).page(), line.id)
        and has_bought(change, earlier_ids, line))
  }

  // So nobody loses a meal, a note, something that's still to buy, or a line that this save hadn't
  // seen.
  claim every line in old plan.lines {
    if meals.meal_in(line.entry) is not none or line.entry.style.checkbox is :absent | :open {
      plan.lines.has(line)
    }
  }

  claim every line in old plan.lines {
    if earlier_ids.has(line.id) and not change.seen.has(line.id) { plan.lines.has(line) }
  }

  // Every computed amount stays as it is, whether it's checked, open or left off.
  claim identical(plan, Plan {
    ..old plan,
    lines: plan.lines,
    notices: plan.notices,
    next_id: plan.next_id,
  })

  claim every text, _ in old plan.notices { plan.notices.has(text) }
  claim plan.follows(old plan)

  places = places_in_section(plan.page())
  basket = Basket(change, earlier_ids)
  prove every line in plan.lines {
    basket.holds(line) == (line.entry.is_checked() and has_bought(change, earlier_ids, line))
  }

  prove every line in plan.lines { places.has(line.id) == lists(plan.page(), line.id) }
  cleared = plan.lines.filter(line => places.has(line.id) and basket.holds(line))
  plan.lines.retain(line => not (places.has(line.id) and basket.holds(line)))
  plan.notify([notice(cleared.sorted_by(line => places[line.id]))])
}

// Returns the position of each handwritten line of the shopping section, by id.
fn places_in_section(page: [PageLine]) -> Map<Size, Size> {
  claim every id: Size { result.has(id) == lists(page, id) }

  spec top = page.find_where(line => line.entry.is_shopping_heading()) else page.size
  var places = Map<Size, Size>(), outline = Outline([])
  for at, line in page {
    invariant outline.sections.size == at and (outline.shopping is none) == (at <= top)
    invariant (outline.shopping is some(section) and section + 1 == outline.section_count())
      == is_in_section(page, at - 1)
    invariant every id, place in places {
      place < at and page[place].source == :handwritten(id) and is_in_section(page, place)
    }

    invariant every done in 0..at {
      if page[done].source is :handwritten(id) and is_in_section(page, done) { places.has(id) }
    }

    outline.add(line.entry)
    if outline.is_in_shopping(at) and line.source is :handwritten(id) { places[id] = at }
  }

  places
}

// The checked items in one save's shopping section. Those that it typed had no ids yet.
data Basket { ids: Set<Size>, typed_words: Set<Text>, earlier_ids: Set<Size> }

fn Basket.new(change: Edit, earlier_ids: Set<Size>) -> Basket {
  claim result.earlier_ids == earlier_ids
  claim every id: Size { result.ids.has(id) == has_bought_seen(change, id) }
  claim every words: Text {
    result.typed_words.has(words) == has_bought_typed(change, words)
  }

  var basket = Basket { ids: Set(), typed_words: Set(), earlier_ids }
  for line in change.saved {
    if not (line.is_listed and line.entry.is_checked()) { continue }
    match line.id {
      some(id) => if change.seen.has(id) { basket.ids.add(id) }
      none => basket.typed_words.add(line.entry.words)
    }
  }

  basket
}

// A line that's typed again may be somebody else's, so only a new one is known by its words.
fn Basket.holds(self, line: Line) -> Bool {
  if not line.entry.is_checked() { return false }
  if @earlier_ids.has(line.id) { @ids.has(line.id) } else { @typed_words.has(line.entry.words) }
}

pub const nothing_cleared = "nothing was cleared."

fn notice(cleared: [Line]) -> Text {
  if cleared.is_empty() { return nothing_cleared }
  "cleared: {cleared.map(line => name_of(line.entry)).join(", ")}."
}

fn name_of(item: Entry) -> Text {
  if item.words.is_empty() { item.text().trim() } else { item.words }
}
