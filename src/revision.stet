// A version of the plan as it was published, which a save may have started from.
import sha256
import ./plan { PageLine, Plan }
import ./save { Stamp }

// The page is kept, and not worked out again, so that a copy is always compared with what it really
// showed, even after the program has changed.
pub data Revision { stamp: Stamp, plan: Plan, page: List<PageLine> }

pub fn Revision.new(previous: Stamp?, take plan: Plan) -> Revision {
  page = plan.page()
  shown = page.map(line => line.entry.text()).join("\n")
  hash = sha256.sha256("{previous?.name() else ""}\n{shown}")
  tag = hash.be32(0) else panic("a hash has 32 bytes")
  Revision { stamp: Stamp { number: (previous?.number else 0) + 1, tag }, plan, page }
}

pub fn Revision.text(self) -> Text {
  save.file_text(@page.map(line => line.entry.text()), @stamp, @plan.uses_crlf)
}
