// Clears away the items that have been bought, when a save has a line that says "clear checked".
import diff
import unicode
import ./entry { Entry }
import ./lines { Edit, Line }
import ./outline { Section }
import ./plan { PageLine, Plan }
import ./save { Save }

fn is_request(entry: Entry) -> Bool {
  entry.style.before.is_blank() and unicode.trim(entry.words).equals_no_case_ascii("clear checked")
}

// Takes the requests out of a save, and returns whether it made one. `shown` gives the lines that
// it started with. If those words were already there, they're no request of this person's.
pub fn take_requests(edit saved: Save, shown: fn() -> List<Entry>) -> Bool {
  end = saved.entries.size - saved.appended
  (above, below) = (saved.entries[..end], saved.entries[end..])
  if not above.any(is_request) { return false }

  steps = diff.items(shown().map(entry => entry.text()), above.map(entry => entry.text()))
  if not steps.any(step => step is :added(at) and is_request(above[at])) { return false }

  saved.entries = above.filter(entry => not is_request(entry)) + below
  save.drop_blank_end(edit saved.entries)
  true
}

// Removes the bought items from a plan whose lines had `earlier_ids` until `change` was merged.
// Either the save or the plan may be the one that's out of date, so both have to have an item
// checked and in the shopping section.
pub fn clear(edit plan: Plan, change: Edit, earlier_ids: Set<Size>) {
  places = places_in_section(plan.page())
  basket = Basket(change, earlier_ids)
  cleared = plan.lines.filter(line => places.has(line.id) and basket.holds(line))
  plan.lines.retain(line => not (places.has(line.id) and basket.holds(line)))
  plan.notify([notice(cleared.sorted_by(line => places[line.id]))])
}

// Returns the position of each handwritten line of the shopping section, by id.
fn places_in_section(page: [PageLine]) -> Map<Size, Size> {
  var places = Map<Size, Size>(), section = Section.above
  for at, line in page {
    section = section.next(line.entry)
    if section is :shopping and line.source is :handwritten(id) { places[id] = at }
  }

  places
}

// The checked items in one save's shopping section. Those that it typed had no ids yet.
data Basket { ids: Set<Size>, typed_words: Set<Text>, earlier_ids: Set<Size> }

fn Basket.new(change: Edit, earlier_ids: Set<Size>) -> Basket {
  bought = change.saved.filter(line => line.is_listed and line.entry.is_checked())
  Basket {
    ids: Set.of(bought.filter_map(line => line.id).filter(id => change.seen.has(id))),
    typed_words: Set.of(bought.filter(line => line.id is none).map(line => line.entry.words)),
    earlier_ids,
  }
}

// A line that's typed again may be somebody else's, so only a new one is known by its words.
fn Basket.holds(self, line: Line) -> Bool {
  if not line.entry.is_checked() { return false }
  if @earlier_ids.has(line.id) { @ids.has(line.id) } else { @typed_words.has(line.entry.words) }
}

pub const nothing_cleared = "nothing was cleared."

fn notice(cleared: [Line]) -> Text {
  if cleared.is_empty() { return nothing_cleared }
  "cleared: {cleared.map(line => name_of(line.entry)).join(", ")}."
}

fn name_of(item: Entry) -> Text {
  if item.words.is_empty() { item.text().trim() } else { item.words }
}
