// Clears away the items that have been bought, when a save has a line that says "clear checked".
import diff
import unicode
import ./entry { Entry }
import ./save { Save }

fn is_request(entry: Entry) -> Bool {
  entry.style.before.is_blank() and unicode.trim(entry.words).equals_no_case_ascii("clear checked")
}

// Takes the requests out of a save, and returns whether it made one. `shown` gives the lines that
// it started with. If those words were already there, they're no request of this person's.
pub fn take_requests(edit saved: Save, shown: fn() -> List<Entry>) -> Bool {
  end = saved.entries.size - saved.appended
  (above, below) = (saved.entries[..end], saved.entries[end..])
  if not above.any(is_request) { return false }

  steps = diff.items(shown().map(entry => entry.text()), above.map(entry => entry.text()))
  if not steps.any(step => step is :added(at) and is_request(above[at])) { return false }

  saved.entries = above.filter(entry => not is_request(entry)) + below
  save.drop_blank_end(edit saved.entries)
  true
}
