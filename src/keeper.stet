// Brings the plan's file and its history into agreement.
import io
import ./adoption
import ./clearing
import ./cookbook { Cookbook }
import ./groceries
import ./history { History }
import ./plan { Plan }
import ./plan_file { PlanFile }
import ./repair
import ./revision { Revision }
import ./save { Save }

pub type Keeper {
  top: read io.Folder,
  plan_name: Text,
  history: History,
  owes_rewrite: Bool = false,  // whether the file has yet to be rewritten since the last save
}

pub data NotText { path: Text }

pub NotText is Shown {
  fn text(self) -> LogLine { "{@path} isn't UTF-8 text" }
}

pub fn Keeper.new(top: io.Folder, plan_name: Str) -> Keeper {
  Keeper { top, plan_name, history: History.open(top, plan_name) }
}

// Merges every save that's waiting, and writes the result back, until the file shows the latest
// revision. It goes by contents alone, so it can be called at any time, and again after a failure.
// Fails with :busy if somebody is still saving.
pub fn Keeper.settle(edit self) {
  // The file is only rewritten if it differs from what would be written, and once it's taken in.
  claim before PlanFile.publish(_, text, replaced) { text.bytes != replaced }
  claim before PlanFile.publish(_, _, replaced) {
    last Keeper.take_in(contents: replaced) returned _
  }

  file = PlanFile(@top, @plan_name, @history.path)
  loop {
    has_all = file.collect_displaced(contents => @take_in(contents))
    found = file.read()
    @take_in(found)
    text = @refresh()
    if found == text.bytes {
      if has_all { return }
      fail @top.error(@plan_name, :busy)
    }

    file.publish(text, found)
    @owes_rewrite = false
  }
}

// When this returns, whatever the contents changed is in a durable revision.
fn Keeper.take_in(edit self, contents: [u8]) {
  // The watcher's own write is never taken for a save.
  claim if old @history.latest is some(own) and own.text().bytes == contents {
    History.add never called
  }

  digest = plan_file.digest(contents)
  is_repeat = @history.latest?.last_save == digest
  if is_repeat and @owes_rewrite { return }
  if @history.latest is some(latest) and latest.text().bytes == contents { return }

  (plan, reason) = if is_repeat { @repeated(contents, digest) } else { @merged(contents, digest) }
  @commit(plan, digest, reason)
  @owes_rewrite = true
}

// The last save has come again, so there's nothing to merge. But if it has a message for being what
// it is, that now counts as the later one's.
fn Keeper.repeated(self, contents: [u8], digest: Str) -> (Plan, LogLine) {
  claim if succeeds { @history.may_continue_with(result.0) }

  var saved = save.parse(contents) else return @merged(contents, digest)
  var plan = copy @latest().plan
  if plan.notices.has(adoption.unknown_origin) and @base_of(saved) is none {
    plan.notify([adoption.unknown_origin])
  }

  if plan.notices.has(clearing.nothing_cleared) {
    base = @base_of(saved) else @latest()
    if clearing.take_requests(edit saved, () => base.entries()) {
      plan.notify([clearing.nothing_cleared])
    }
  }

  (plan, "took in the same save again")
}

fn Keeper.base_of(self, saved: Save) -> Revision? { @history.find(try saved.stamp) }

// Returns the plan with a save applied, and what to say of that in the log.
fn Keeper.merged(self, contents: [u8], digest: Str) -> (Plan, LogLine) {
  claim if succeeds { @history.may_continue_with(result.0) }

  latest = @history.latest?.plan
  saved = save.parse(contents) else {
    var plan = latest else fail NotText { path: @top.name_of(@plan_name) }
    path = @history.set_aside(contents, digest)
    plan.notify(["a save wasn't UTF-8 text, so it was set aside as {path}"])
    return (plan, "set aside a save that wasn't UTF-8 text")
  }

  if latest is some(plan) and @base_of(saved) is some(base) {
    // Nobody has touched the watcher's own write, however old it is.
    if base.text().bytes == contents { return (plan, "nothing changed") }
    merged = repair.apply(plan, base, saved, keys => @cookbook(keys))
    return (merged, "merged a save from revision {base.stamp.number}")
  }

  (adoption.adopt(latest, saved, keys => @cookbook(keys)), "took in a file with no known revision")
}

fn Keeper.cookbook(self, keys: [Text]) -> Cookbook {
  var book = cookbook.load(@top, keys)

  // If the plan were read as its own groceries, each write could set off another.
  if @plan_name != groceries.file_name { book.groceries = cookbook.load_groceries(@top) }
  book
}

// Follows any change to the recipes or the groceries, and returns the text of the latest revision.
fn Keeper.refresh(edit self) -> Text {
  var plan = copy @latest().plan
  plan.restock(keys => @cookbook(keys))
  changed: LogLine = if plan.shop == @latest().plan.shop { "the recipes" } else { "groceries.txt" }
  @commit(plan, @latest().last_save, "followed a change to {changed}")
  @latest().text()
}

fn Keeper.latest(self) -> read Revision { @history.latest else panic("the file has been taken in") }

// Makes a revision, unless the plan is as it was.
fn Keeper.commit(edit self, take plan: Plan, last_save: Str, reason: LogLine) {
  proved require @history.may_continue_with(plan)

  if @history.latest?.plan == plan { return }
  @history.add(Revision(@history.latest?.stamp, plan, last_save))
  Log.line("revision {@latest().stamp.number}: {reason}")
}
