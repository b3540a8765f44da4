import clock { FakeRandom }
import file_details
import system { FakeDisk, FakeLog }

with Fs, Disk, FileInfo, FileControl = FakeDisk.new(),
  Random = FakeRandom.new(),
  Log = FakeLog.new()

fn home() -> io.Folder {
  top = io.Folder.open_or_create("home")
  top.save("plan", "## Shopping\n")
  top
}

test "a displaced save that's still being written is reported, and merged once it's closed" {
  top = home()
  var keeper = Keeper(top, "plan")
  keeper.settle()

  displaced = ".plan.history/displaced"
  editor = top.open_to_write("{displaced}/{top.list_names(displaced)[0]}")
  editor.add("mi")
  expect keeper.settle() fails io.Error { reason: :busy, .. }
  editor.add("lk\n")
  editor.close()
  keeper.settle()
  expect top.read_text("plan").lines().filter(line => line.starts_with("mi")) == ["milk"]
}

test "a save that's read again before the file can be rewritten gets no second revision" {
  top = home()
  var keeper = Keeper(top, "plan")
  keeper.settle()
  contents = each("milk", "\0")
  for _ in 0..3 { keeper.take_in(contents) }
  expect keeper.latest().stamp.number == 2
}

test "the history is private" {
  top = home()
  var keeper = Keeper(top, "plan")
  keeper.settle()
  expect file_details.metadata_in(top, ".plan.history")?.mode == 0o700
}
