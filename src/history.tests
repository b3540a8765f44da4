import system { FakeDisk, FakeLog }
import ./plan { Plan }

with Fs, Disk, FileInfo, FileControl = FakeDisk.new(), Log = FakeLog.new()

// Returns the stamps of a new history of 12 revisions.
fn filled(top: io.Folder) -> List<Stamp> {
  var history = History.open(top, "plan"), stamps = List<Stamp>()
  for next_id in 0..12 {
    revision = Revision(stamps.last(), Plan { next_id })
    stamps.push(revision.stamp)
    history.add(revision)
  }

  stamps
}

test "every revision outlasts a power failure, and is found only by its own tag" {
  stamps = filled(io.Folder.open_or_create("home"))
  Disk.restart(each(0..5))
  top = io.Folder.open_to_edit("home")
  history = History.open(top, "plan")
  expect history.latest?.stamp == stamps[11]
  expect history.find(stamps[2])?.plan == Plan { next_id: 2 }
  expect history.find(Stamp { number: 3, tag: 0 }) is none
}

test "a damaged old revision is unknown, and a damaged latest one is refused" {
  top = io.Folder.open_or_create("home")
  stamps = filled(top)
  top.save(".plan.history/{stamps[2].name()}", "junk")
  expect History.open(top, "plan").find(stamps[2]) is none
  top.save(".plan.history/{stamps[11].name()}", "junk")
  expect History.open(top, "plan") fails Damaged { .. }
}
