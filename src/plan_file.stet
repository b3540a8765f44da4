// Reads and replaces the plan's file, which any editor may be saving at any moment.
//
// Editors take no locks, so there's no way to check the file and then write it in one step. The new
// text is swapped in instead (renameat2's RENAME_EXCHANGE), which keeps whatever was there at that
// instant as a *displaced* file. Its name has the digest of the contents that are accounted for. If
// it turns out to hold anything else, now or after a crash, that's a save which is yet to be
// merged.
import codec
import io
import sha256
import tasks
import ./save

// `work` is the path of a private folder below `top`.
pub type PlanFile { top: read io.Folder, name: Text, work: Text }

pub fn PlanFile.new(top: io.Folder, name: Str, work: Str) -> PlanFile {
  PlanFile { top, name, work }
}

pub data CannotSwap {}

pub CannotSwap is Shown {
  fn text(self) -> LogLine {
    "this disk can't swap two files, so a write could lose someone's save"
  }
}

pub fn digest(contents: [u8]) -> Text { codec.hex(sha256.sha256(contents)[..16]) }

// How long a file that may be half written has to stay the same.
const settling_time = 500ms
const settling_step = 10ms

// Fails with :busy if somebody is in the middle of saving it.
pub fn PlanFile.read(self) -> List<u8> { @read_finished(@name) }

// Contents whose digest is `known` have been found whole before.
fn PlanFile.read_finished(self, path: Str, known: Str? = none) -> List<u8> {
  contents = @top.read(path)

  // Linux can tell by a lease, but not for another user's file, or one that's still being created.
  has_writer = @top.is_open_for_writing(path)
  if has_writer == true or @top.read(path) != contents { fail @top.error(path, :busy) }

  // Then only the revision line shows that the file is whole.
  is_in_doubt = (has_writer is none or contents.is_empty()) and known != digest(contents)
  if is_in_doubt and save.parse(contents)?.stamp is none {
    for _ in 0..settling_time.ms() / settling_step.ms() {
      if tasks.sleep(settling_step) is not :woke { fail @top.error(path, :canceled) }
      if @top.read(path) != contents { fail @top.error(path, :busy) }
    }
  }

  contents
}

pub fn PlanFile.displaced_folder(self) -> Text { "{@work}/displaced" }

// Puts `text` in place of the file, which held `found` when it was last read.
pub fn PlanFile.publish(self, text: Str, found: [u8]) {
  @top.make_folders(@displaced_folder(), mode: 0o700)

  // The draft is whole before it's among the displaced files, or a crash could leave a part of it
  // to be taken for a save.
  draft = "{@work}/draft"
  @top.remove(draft, durable: false)
  @top.stage(@name, text, at: draft)
  path = @path_of(Displaced {
    ms: Clock.now().ms(),
    nonce: Random.below(1 << 32),
    digest: digest(found),
  })

  @top.rename_new(draft, path)
  if not @top.swap(path, @name) { fail CannotSwap {} }
}

// What a displaced file's name says.
data Displaced { ms: Int, nonce: Int, digest: Text }

fn PlanFile.path_of(self, displaced: Displaced) -> Text {
  "{@displaced_folder()}/{displaced.ms}_{displaced.nonce}_{displaced.digest}"
}

fn Displaced.from_name(name: Str) -> Displaced? {
  [ms, nonce, digest] = name.split('_').list() else return none
  Displaced { ms: try ms.to_int(), nonce: try nonce.to_int(), digest }
}

// Passes each save that was displaced to `take_in`, oldest first, and removes the files that can no
// longer change. Returns false if one of them is still being written.
pub fn PlanFile.collect_displaced<E>(self, take_in: fn([u8]) fails E) -> Bool {
  names = @top.list_names(@displaced_folder()) catch io.Error { reason: :missing, .. } { [] }
  var has_all = true
  for displaced in names.filter_map(name => Displaced.from_name(name)) {
    path = @path_of(displaced)

    // This comes first, so that nothing is written after the read.
    may_remove = @has_lingered(displaced)
    contents = @read_finished(path, known: displaced.digest) catch io.Error { reason: :busy, .. } {
      has_all = false
      continue
    }

    if digest(contents) != displaced.digest {
      take_in(contents)
      @top.rename(path, @path_of(Displaced { ..displaced, digest: digest(contents) }))
    } else if may_remove {
      @top.remove(path, durable: false)
    }
  }

  has_all
}

// An editor may have begun to open the file just before it was displaced, so it's kept for a while,
// and for much longer if there's no way to tell whether it's open.
fn PlanFile.has_lingered(self, displaced: Displaced) -> Bool {
  linger = if @top.is_open_for_writing(@path_of(displaced)) == false { 1s } else { 1h }
  (i128(Clock.now().ms()) - displaced.ms).abs() > linger.ms()
}
