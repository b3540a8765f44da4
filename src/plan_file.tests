import clock { FakeRandom }
import file_details
import system { FakeDisk }

with Fs, Disk, FileInfo, FileControl = FakeDisk.new(), Random = FakeRandom.new()

fn home() -> io.Folder {
  top = io.Folder.open_or_create("home")
  top.save("plan", "first")
  top
}

fn PlanFile.collected(self) -> Text {
  var saves = List<Text>()
  has_all = @collect_displaced(contents => saves.push(contents.utf8_lossy()))
  saves.join(", ") + if has_all { "" } else { "(waiting)" }
}

test "the new text has the old file's permissions, and the old file is cleared away later" {
  top = home()
  file_details.chmod("home/plan", 0o660)
  file = PlanFile(top, "plan", "work")
  file.publish("merged", file.read())
  expect file.read() == "merged" and file_details.metadata_in(top, "plan")?.mode == 0o660
  expect file.collected() == "" and top.list_names("work/displaced").size == 1
  _ = tasks.sleep(2s)
  expect file.collected() == "" and top.list_names("work/displaced").is_empty()
}

test "a save between the read and the write is handed over, once" {
  top = home()
  file = PlanFile(top, "plan", "work")
  found = file.read()
  top.save("plan", "second")
  file.publish("merged", found)
  _ = tasks.sleep(each(0s, 2h))
  expect file.collected() == "second"
  expect file.collected() == ""
}

test "a file that's open for writing is neither read nor replaced" {
  top = home()
  file = PlanFile(top, "plan", "work")
  editor = top.open_to_write("plan")
  expect file.read() fails io.Error { reason: :busy, .. }
  expect file.publish("merged", "first") fails io.Error { reason: :busy, .. }
  editor.close()
  expect file.read() == "first"
}

test "what's written to a file after it was displaced is waited for" {
  top = home()
  file = PlanFile(top, "plan", "work")
  file.publish("merged", file.read())
  editor = top.open_to_write("work/displaced/{top.list_names("work/displaced")[0]}")
  _ = tasks.sleep(2h)
  expect file.collected() == "(waiting)"
  editor.add(" and more")
  editor.close()
  expect file.collected() == "first and more"
}

test "where Linux can't tell whether a file is open, one that's still growing isn't read" {
  top = home()
  FileInfo.has_writer_in.answer_next(:unknown)
  (was_busy, _) = tasks.all(
    () => {
      _ = PlanFile(top, "plan", "work").read()
      false
    } catch e {
      e.reason is :busy
    },
    () => {
      _ = tasks.sleep(300ms)
      Fs.files["home/plan"] = "first half".bytes
    },
  )
  expect was_busy
}

test "a disk that can't swap is refused, and the file is left alone" {
  top = home()
  Fs.supports_swaps = false
  expect PlanFile(top, "plan", "work").publish("merged", "first") fails CannotSwap {}
  expect top.read("plan") == "first"
}

test "a displaced file that may be open is kept for an hour" {
  top = home()
  file = PlanFile(top, "plan", "work")
  file.publish("merged", file.read())
  for files_left in [1, 0] {
    _ = tasks.sleep(59m)
    FileInfo.has_writer_in.answer_next(:unknown)
    expect file.collected() == "" and top.list_names("work/displaced").size == files_left
  }
}
