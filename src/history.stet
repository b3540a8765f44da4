// Every revision that has been published, each in a file of its own. There's no telling how long an
// editor will stay open, so none is ever removed.
import bytes
import io
import ./plan { Plan }
import ./revision { Revision }
import ./save { Stamp }

// `path` is that of the history's folder, below `top`.
pub type History { top: read io.Folder, pub readonly path: Text, pub readonly latest: Revision? }

pub data Damaged { path: Text }

pub Damaged is Shown {
  fn text(self) -> LogLine { "{@path} is damaged. Remove it to carry on." }
}

pub fn History.open(top: io.Folder, plan_name: Str) -> History {
  var history = History { top, path: ".{plan_name}.history", latest: none }
  history.make_folder()
  top.sync(history.path)  // A run that was killed may have left its last revision unsynced.
  numbers = top.list_names(history.path).filter_map(name => u32.of(try name.to_u64()))
  if numbers.max() is some(number) { history.latest = history.load(number) }
  history
}

// It's private, since it holds all that the plan ever said.
pub fn History.make_folder(self) { @top.make_folders(@path, mode: 0o700) }

// The name has no tag, so a revision whose save failed is replaced by the next with its number.
fn History.file_of(self, number: u32) -> Text { "{@path}/{number}" }

fn History.load(self, number: u32) -> Revision? {
  path = @file_of(number)
  saved = @top.read(path) catch io.Error { reason: :missing, .. } { return none }
  bytes.try_decode<Revision>(saved) else fail Damaged { path: @top.name_of(path) }
}

// Returns none if that revision isn't known, or can no longer be read.
pub fn History.find(self, stamp: Stamp) -> Revision? {
  if @latest?.stamp == stamp { return @latest }
  found = @load(stamp.number) catch Damaged(damaged) {
    Log.line("{damaged.path} is damaged, so a save from that revision can only add lines")
    return none
  }

  if found?.stamp == stamp { found } else { none }
}

// Merging goes by ids, so no revision may have one twice, or use an old one again.
pub spec fn History.may_continue_with(self, plan: Plan) -> Bool {
  if @latest is some(last) { plan.follows(last.plan) } else { plan.has_own_ids() }
}

// The revision is durable when this returns, so nobody is ever shown one that could be forgotten.
pub fn History.add(edit self, take revision: Revision) {
  proved require @may_continue_with(revision.plan)

  @make_folder()
  @top.save(@file_of(revision.stamp.number), bytes.encode(revision))
  @latest = revision
}

// Keeps a save that can't be merged, and returns where.
pub fn History.set_aside(self, contents: [u8], digest: Str) -> Text {
  path = "{@path}/unreadable-{digest}"
  @make_folder()
  @top.save(path, contents)
  path
}
