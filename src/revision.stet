// A version of the plan as it was published, which a save may have started from.
import bytes { Bytes }
import sha256
import ./entry { Entry }
import ./outline { Outline }
import ./plan { PageLine, Plan }
import ./save { Stamp }

// The page is kept, and not worked out again, so that a copy is always compared with what it really
// showed, even after the program has changed.
pub data Revision {
  stamp: Stamp,
  plan: Plan,
  page: List<PageLine>,
  last_save: Text,  // the digest of the last save that changed anything
}

pub Revision is Bytes {
  is_saved = true
  version = 2

  fn upgrade(take old: RevisionV1) -> Revision {
    (start, end) = Outline.of(old.page, line => line.entry).list_bounds()
    var ranks = Map<Size, Size>()
    for at, line in old.page {
      if line.source is :handwritten(id) {
        ranks[id] = if start <= at < end { start } else { at }
      }
    }

    old.plan.lines.sort_by(line => ranks.get(line.id) else start)
    Revision { stamp: old.stamp, plan: old.plan, page: old.page, last_save: old.last_save }
  }
}

// A revision from when an aisle's line was shown in the list wherever it was stored. So only its
// page says which section a line is in.
data RevisionV1 { stamp: Stamp, plan: Plan, page: List<PageLine>, last_save: Text }

pub RevisionV1 is Bytes

pub fn Revision.new(previous: Stamp?, take plan: Plan, last_save: Str = "") -> Revision {
  page = plan.page()
  shown = page.map(line => line.entry.text()).join("\n")
  hash = sha256.sha256("{previous?.name() else ""}\n{shown}")
  tag = hash.be32(0) else panic("a hash has 32 bytes")
  Revision { stamp: Stamp { number: (previous?.number else 0) + 1, tag }, plan, page, last_save }
}

pub fn Revision.entries(self) -> List<Entry> { @page.map(line => line.entry) }

pub fn Revision.text(self) -> Text {
  save.file_text(@page.map(line => line.entry.text()), @stamp, @plan.uses_crlf)
}
