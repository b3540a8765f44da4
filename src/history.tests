import system { FakeDisk, FakeLog }
import ./plan { Plan }

with Fs, Disk, FileInfo, FileControl = FakeDisk.new(), Log = FakeLog.new()

// Returns the stamps of a new history of 12 revisions.
fn filled(top: io.Folder) -> List<Stamp> {
  var history = History.open(top, "plan"), stamps = List<Stamp>()
  for next_id in 0..12 {
    revision = Revision(stamps.last(), Plan { next_id })
    stamps.push(revision.stamp)
    history.add(revision)
  }

  stamps
}

test "every revision outlasts a power failure, and is found only by its own tag" {
  stamps = filled(io.Folder.open_or_create("home"))
  Disk.restart(each(0..5))
  top = io.Folder.open_to_edit("home")
  history = History.open(top, "plan")
  expect history.latest?.stamp == stamps[11]
  expect history.find(stamps[2])?.plan == Plan { next_id: 2 }
  expect history.find(Stamp { number: 3, tag: 0 }) is none
}

test "a damaged old revision is unknown, and a damaged latest one is refused" {
  top = io.Folder.open_or_create("home")
  stamps = filled(top)
  top.save(".plan.history/{stamps[2].number}", "junk")
  expect History.open(top, "plan").find(stamps[2]) is none
  top.save(".plan.history/{stamps[11].number}", "junk")
  expect History.open(top, "plan") fails Damaged { .. }
}

// A save can fail after its file has appeared, and the next revision then has the same number.
test "a revision that was never published gives way to the one that took its number" {
  top = io.Folder.open_or_create("home")
  stamps = filled(top)
  var failed = History.open(top, "plan"), retried = History.open(top, "plan")
  rivals = [false, true].map(has_notice => Revision(stamps[11], Plan {
    notices: if has_notice { Map.of_pairs([("a", 0)]) } else { Map() },
  }))

  first = each(0, 1)
  failed.add(rivals[first])
  retried.add(rivals[1 - first])
  expect History.open(top, "plan").latest == rivals[1 - first]
}

test "a revision that a killed run left unsynced is durable once the history is opened" {
  top = io.Folder.open_or_create("home")
  revision = Revision(filled(top)[11], Plan {})
  top.save(".plan.history/draft", bytes.encode(revision))
  top.rename(".plan.history/draft", ".plan.history/13", durable: false)
  expect History.open(top, "plan").latest == revision
  Disk.restart(each(0..5))
  reopened = io.Folder.open_to_edit("home")
  expect History.open(reopened, "plan").latest == revision
}
