// Three people edit the plan from copies of any age. After each save, the rules are checked on the
// file's text alone, with none of the program's own parsing.
import ./groceries
import ./kitchen { Errand, Kitchen }
import ./ledger {
  Dinner, Layout, Ledger, Rewrite, at_home_message, dinners_in, is_left_off_message,
}
import ./plan { Plan }
import ./recipes

const heading = "## Shopping"

pub type Person = ann | bo | cy

table beef_in(dinner: Dinner) -> Int {
  :pie        => 300
  :chili      => 500
  :two_chilis => 1000
  :soup       => 0
}

table onions_in(dinner: Dinner) -> Int {
  :pie                 => 0
  :chili               => 2
  :two_chilis or :soup => 4
}

// Things that several people may think of.
pub table Staple | line: Str {
  milk           | "- [ ] item milk"
  checked_milk   | "- [x] item milk"
  eggs           | "- [ ] item eggs"
  checked_eggs   | "- [x] item eggs"
}

// A number picks one of the lines that the action suits.
pub type Action =
  | add_item
  | add_staple(Staple)
  | toggle(u8)
  | delete(u8)
  | plan_meal(Dinner)
  | change_meal(u8, Dinner)
  | toggle_row(u8)
  | delete_row(u8)
  | reword_row(u8)
  | undo_left_off
  | delete_section
  | add_under_aisle(u8)
  | delete_aisle_heading(u8)
  | ask_to_clear(u8)

pub data Turn { person: Person, actions: List<Action>, reloads: Bool }

pub type Event =
  | save(Turn)
  | save_without_revision_line(Turn)
  | change_recipe(Dinner, Rewrite)
  | change_groceries(Layout)

// `added` and `flipped` have the words of the lines that came into the plan, and of those that were
// checked or unchecked, since the editor loaded its copy. `may_be_mine` has those that were added
// from a copy of the same revision, and not flipped since.
data Editor {
  loaded: List<Text>,
  lines: List<Text>,
  ledger: Ledger,  // as it was loaded
  added: Set<Text> = Set(),
  flipped: Set<Text> = Set(),
  may_be_mine: Set<Text> = Set(),
  request_at: u8? = none,  // where it has "clear checked", which isn't among `lines`
}

fn lines_of(text: Str) -> List<Text> { text.lines().map(line => copy line) }

fn Editor.new(text: Str, ledger: Ledger) -> Editor {
  Editor { loaded: lines_of(text), lines: lines_of(text), ledger }
}

fn is_meal(line: Str) -> Bool { line.starts_with("Mon ") }
fn is_item(line: Str) -> Bool { line.contains("] item ") }

fn is_row(line: Str) -> Bool {
  line.contains("(for ") and not is_item(line) and not line.starts_with("> Watcher: cleared: ")
}

fn is_aisle(line: Str) -> Bool { line.starts_with("### ") }
fn words(line: Str) -> Str { line.trim_prefix("- [ ] ").trim_prefix("- [x] ") }

// The handwritten lines by their words, which no copy has twice.
fn handwritten(lines: [Text]) -> Map<Text, Text> {
  Map.of(lines.filter(line => is_meal(line) or is_item(line)), line => (copy words(line), line))
}

fn is_computed(line: Str) -> Bool {
  is_row(line) or is_left_off_message(line) or line == at_home_message
}

fn is_planned(line: Str) -> Bool { is_meal(line) or is_item(line) or is_computed(line) }

// Splits off the old rows that came back as handwritten lines. The computed ones are the first
// below each heading.
fn split_strays(lines: [Text], ledger: Ledger) -> (List<Text>, List<Text>) {
  var others = List<Text>(), strays = List<Text>(), computed_left = 0
  for line in lines {
    if line == heading { computed_left = ledger.lines().size }
    if is_aisle(line) {
      computed_left = ledger.count_rows_in(line.trim_prefix("### "))
    }

    if is_computed(line) { computed_left -= 1 }
    if is_computed(line) and computed_left < 0 { strays.push(line) } else { others.push(line) }
  }

  (others, strays)
}

// Takes out one line for each stray, which is the very same line if there is one.
fn without_strays(lines: [Text], strays: [Text]) -> List<Text> {
  var rest = copy lines, toggled = List<Text>()
  for stray in strays {
    if rest.find(stray) is some(at) { rest.remove(at) } else { toggled.push(stray) }
  }

  for stray in toggled {
    if rest.find_where(line => words(line) == words(stray)) is some(at) { rest.remove(at) }
  }

  rest
}

// If a row and a stray read the same, the file can't show which was changed, so neither is picked.
fn Editor.pick(self, number: u8, suits: fn(Str) -> Bool) -> Int? {
  strays = Set.of(split_strays(@loaded, @ledger).1.map(line => copy words(line)))
  positions = List
    .filled_by(@lines.size, at => at)
    .filter(at => suits(@lines[at]) and not strays.has(words(@lines[at])))
  if positions.is_empty() { none } else { positions[Int(number) % positions.size] }
}

fn Editor.toggle(edit self, at: Int) {
  @lines[at] = "- [{if @lines[at].contains("[x]") { " " } else { "x" }}] {words(@lines[at])}"
}

fn Editor.act(edit self, action: Action, serial: Int, has_dates: Bool) {
  date = if serial % 3 == 0 { "2027-01-04" } else { "2027-01-11" }
  day = if has_dates { "Mon {serial}, {date}" } else { "Mon {serial}" }
  match action {
    :add_item => @lines.insert(@lines.size - 2, "- [ ] item {serial}")
    :add_staple(staple) => if not handwritten(@lines).has(words(staple.line)) {
      @lines.insert(@lines.size - 2, staple.line)
    }
    :plan_meal(dinner) => @lines.insert(0, "{day}: {dinner.dish}")
    :change_meal(number, dinner) => if @pick(number, is_meal) is some(at) {
      @lines[at] = "{day}: {dinner.dish}"
    }
    :toggle(number) => if @pick(number, line => is_item(line) or is_row(line)) is some(at) {
      @toggle(at)
    }
    :delete(number) => if @pick(number, line => is_item(line) or is_meal(line)) is some(at) {
      @lines.remove(at)
    }
    :toggle_row(number) => if @pick(number, is_row) is some(at) { @toggle(at) }
    :delete_row(number) => if @pick(number, is_row) is some(at) { @lines.remove(at) }
    :reword_row(number) => if @pick(number, is_row) is some(at) {
      @lines[at] = @lines[at].replace("] ", "] item {serial} of ")
    }
    :undo_left_off => @lines.retain(line => not is_left_off_message(line))
    :delete_section => if @lines.find(heading) is some(at) {
      @lines.remove_range(at, @lines.size - 2)
    }
    :add_under_aisle(number) => if @pick(number, is_aisle) is some(at) {
      @lines.insert(at + 1, "- [ ] item {serial}")
    }
    :delete_aisle_heading(number) => if @pick(number, is_aisle) is some(at) { @lines.remove(at) }
    :ask_to_clear(number) => @request_at = number
  }
}

// Adds up the rows of one ingredient that start with `box`, in grams or by count.
fn listed(lines: [Text], box: Str, ingredient: Str) -> Int {
  rows = lines.filter(line => is_row(line) and line.starts_with(box) and line.contains(ingredient))
  rows.sum(row => {
    number = words(row).cut(' ').0.to_float() else panic("a row starts with a number")
    (if row.contains(" kg ") { number * 1000.0 } else { number }).round().to_int_clamped(0, 1 << 40)
  })
}

fn Editor.note_changes(edit self, started_from: [Text], before: [Text], after: [Text]) {
  was = handwritten(before)
  for key, line in handwritten(after) {
    if not was.has(key) {
      @added.add(key)
      _ = @may_be_mine.swap_remove(key)
      if started_from == @loaded { @may_be_mine.add(key) }
    } else if was[key] != line {
      @flipped.add(key)
      _ = @may_be_mine.swap_remove(key)
    }
  }
}

// Returns the words of the lines above the heading. One that's deleted is put back below those that
// it had.
fn above_heading(lines: [Text], loaded: [Text]) -> Set<Text> {
  top = lines.find(heading) else {
    had = above_heading(loaded, loaded)
    (lines.find_last_where(line => had.has(words(line))) else -1) + 1
  }

  Set.of(handwritten(lines[..top]).keys())
}

fn check_handwritten(editor: Editor, before: [Text], after: [Text]) {
  saved = handwritten(editor.lines)
  (was, now) = (handwritten(before), handwritten(after))
  expect now.size == after.count(line => is_meal(line) or is_item(line))  // Nothing is doubled.

  // A line that one has put in the other section, and another has deleted, counts as typed there.
  (had, mine, theirs) = (
    above_heading(editor.loaded, []),
    above_heading(editor.lines, editor.loaded),
    above_heading(before, []),
  )
  var loaded = handwritten(editor.loaded)
  loaded.retain((key, _) => {
    is_deleted = editor.added.has(key) or not was.has(key)
    if saved.has(key) {
      not is_deleted or mine.has(key) == had.has(key)
    } else {
      is_deleted or theirs.has(key) == had.has(key)
    }
  })

  for key in loaded.keys() + saved.keys() + was.keys() + now.keys() {
    if loaded.get(key) == saved.get(key) {
      expect now.get(key) == was.get(key)  // They hadn't seen it, or didn't touch it.
    } else if not loaded.has(key) and not was.has(key) {
      expect now.get(key) == saved[key]  // They typed it.
    } else if not loaded.has(key) {
      // It has been typed twice, which may add a check, and never takes one away.
      checks_it = editor.may_be_mine.has(key) and saved[key].contains("[x]")
      expect now.get(key) == if checks_it { saved[key] } else { was[key] }
    } else if editor.added.has(key) and was.has(key) {
      expect now.get(key) == was[key]  // It has gone and come back, so it isn't the line they saw.
    } else if not saved.has(key) {
      is_wanted_again = editor.flipped.has(key) and was.get(key)?.contains("[ ]") == true
      expect now.has(key) == is_wanted_again  // They deleted it.
    } else if not was.has(key) {
      expect now.has(key) == saved[key].contains("[ ]")  // Unchecking brings it back.
    } else {
      expect now[key] == if editor.flipped.has(key) { was[key] } else { saved[key] }
    }
  }
}

fn check_only_added(editor: Editor, before: [Text], after: [Text]) {
  expect handwritten(after) == handwritten(editor.lines + before)
  expect handwritten(after).size == after.count(line => is_meal(line) or is_item(line))
}

// Meals stay above the heading, and items below it.
fn check_sections(after: [Text]) {
  at = after.find(heading) else panic("there's a shopping section")
  expect not after[..at].any(line => is_item(line))
  expect not after[at..].any(line => is_meal(line))
}

// The headings are those of the file's aisles that aren't empty, once each, and then Other.
fn check_aisles(after: [Text], ledger: Ledger) {
  shown = after.filter(line => is_aisle(line))
  expect shown == ledger.aisles().map(aisle => "### {aisle}").filter(line => shown.has(line))
  expect shown.is_empty() or (shown.size > 1 and shown.has("### Other"))
  for at, line in after {
    if is_aisle(line) and line != "### Other" { expect after[at + 1].starts_with("- [") }
  }
}

fn check_amounts(after: [Text], ledger: Ledger) {
  // Every check is there, on the very amounts that it was made on, whatever meals have changed.
  expect after.filter(line => is_computed(line)) == ledger.lines()

  // The totals of the first recipes are known without the model.
  dinners = dinners_in(after)
  if dinners.any(dinner => ledger.rewrites.has(dinner.recipe)) { return }
  if ledger.layout is :beef_at_home {
    expect after.has(at_home_message) == (dinners.sum(beef_in) > 0)
  } else {
    expect listed(after, "- [", "beef") + 100 * ledger.count_left_off(:beef) == dinners.sum(beef_in)
  }

  expect listed(after, "- [", "onions") + ledger.count_left_off(:onions) == dinners.sum(onions_in)
}

fn check_nothing_else_is_bought(editor: Editor, before: [Text], after: [Text]) {
  for ingredient in ["beef", "onions"] {
    expect listed(after, "- [x]", ingredient)
      <= listed(before, "- [x]", ingredient) + listed(editor.lines, "- [x]", ingredient)
  }
}

// Returns the new items that are above all that's left of the aisles, and so go under Other.
fn Editor.typed_above_aisles(self) -> List<Text> {
  start = @loaded.find_where(line => is_aisle(line)) else return []
  in_aisles = @loaded[start..@loaded.size - 2].map(line => copy words(line))
  end = @lines.find_where(line => in_aisles.has(words(line))) else return []
  @lines[..end].filter(line => is_item(line) and not handwritten(@loaded[..start]).has(words(line)))
}

fn Editor.has_moved_a_line(self) -> Bool {
  (loaded, saved) = (@loaded.map(line => copy words(line)), @lines.map(line => copy words(line)))
  loaded.filter(line => line != "" and saved.has(line))
    != saved.filter(line => line != "" and loaded.has(line))
}

// A second look at the recipes changes nothing. Nor would merging the watcher's own write, were it
// taken for a save, apart from clearing the messages that the saver has seen.
fn check_at_rest(kitchen: Kitchen) {
  var again = copy kitchen
  again.refresh()
  expect again.open() == kitchen.open()
  again.merge(kitchen.open())
  expect again.latest().plan == Plan { ..kitchen.latest().plan, notices: Map() }
}

// The same save again changes nothing, even if it's merged in full. But a line that it moved is
// moved again, perhaps past one that it hadn't seen.
fn check_repeat(kitchen: Kitchen, editor: Editor) {
  var again = copy kitchen
  again.merge(editor.lines.join("\n"))
  if editor.has_moved_a_line() {
    expect again.shown().split('|').list().sorted() == kitchen.shown().split('|').list().sorted()
  } else {
    expect again.open() == kitchen.open()
  }
}

pub const first_plan = "Mon 1: Chili\nMon 2: Pie\n\n## Shopping\n- [ ] item 3\n- [x] item 4"

// A file in the plan's folder, which is removed if it has no text. `plan_after` is what the watcher
// has to make of the plan.
pub data Write { path: Text, text: Text?, plan_after: Text }

pub type Family {
  pub readonly kitchen: Kitchen,
  pub readonly writes: List<Write> = [],  // all that the family has written, in order
  ledger: Ledger,
  editors: List<Editor>,
  serial: Int = 4,
  has_dates: Bool,

  // False once a save has had neither a heading nor a revision line, to say where its items go.
  has_sections: Bool = true,
}

pub fn Family.new(has_dates: Bool = false) -> Family {
  text = first_plan.replace(":", if has_dates { ", 2027-01-04:" } else { ":" })
  kitchen = Kitchen(text)
  ledger = Ledger(lines_of(text))
  Family { kitchen, ledger, has_dates, editors: List.filled(3, Editor(kitchen.open(), ledger)) }
}

pub fn Family.follow(edit self, event: Event) {
  match event {
    :save(turn) => @take_turn(turn, has_revision_line: true)
    :save_without_revision_line(turn) => @take_turn(turn, has_revision_line: false)
    :change_recipe(dinner, rewrite) => @change_recipe(dinner.recipe, rewrite)
    :change_groceries(layout) => @change_groceries(layout)
  }

  expect @lines().count(line => line == heading) == 1
  if @has_sections { check_sections(@lines()) }
  check_amounts(split_strays(@lines(), @ledger).0, @ledger)
  check_aisles(@lines(), @ledger)
  check_at_rest(@kitchen)
}

fn Family.lines(self) -> List<Text> { lines_of(@kitchen.open()) }

fn Family.write_plan(edit self, lines: [Text]) {
  text = lines.join("\n")
  @kitchen.save(text)
  @record_write("plan.txt", text)
}

fn Family.record_write(edit self, path: Str, text: Str?) {
  @writes.push(Write { path, text, plan_after: @kitchen.open() })
}

fn Family.take_turn(edit self, turn: Turn, has_revision_line: Bool) {
  for action in turn.actions {
    @serial += 1
    @editors[Int(turn.person)].act(action, @serial, @has_dates)
  }

  editor = copy @editors[Int(turn.person)]

  // The checks go by words alone. So if this save would give an item a namesake, someone else
  // deletes that item first, in a save of their own.
  if not @has_sections { @save_deleting(@namesakes_after(editor, has_revision_line)) }

  (before, earlier) = (@lines(), copy @kitchen)
  if has_revision_line { @save(editor) } else { @save_without_revision_line(editor) }

  // Now that the rest of the save has been checked, it's taken back and made again with its
  // request.
  if editor.request_at is some(number) {
    @kitchen = earlier
    _ = @writes.pop()
    @save_with_request(editor, number, has_revision_line)
  }

  after = @lines()
  started_from: [Text] = if has_revision_line { editor.loaded } else { [] }
  for edit other in @editors { other.note_changes(started_from, before, after) }
  if turn.reloads {
    @editors[Int(turn.person)] = Editor(@kitchen.open(), @ledger)
  }
}

// Returns the words that this save would leave both above the heading and in the list. Those are in
// different sections, so they stay two lines.
fn Family.namesakes_after(self, editor: Editor, has_revision_line: Bool) -> List<Text> {
  var trial = copy @kitchen
  trial.merge(editor.lines[..editor.lines.size - if has_revision_line { 0 } else { 1 }].join("\n"))
  merged = lines_of(trial.open())
  top = merged.find(heading) else panic("there's a shopping section")
  (above, listed) = (handwritten(merged[..top]), handwritten(merged[top..]))
  expect above.size + listed.size == merged.count(line => is_meal(line) or is_item(line))
  above.keys().filter(key => listed.has(key))
}

// Someone reloads the plan, deletes any items that have these words, and saves it.
fn Family.save_deleting(edit self, unwanted: [Text]) {
  var tidier = Editor(@kitchen.open(), @ledger)
  tidier.lines.retain(line => not (is_item(line) and unwanted.has(words(line))))
  if tidier.lines == tidier.loaded { return }
  @save(tidier)
  after = @lines()
  for edit other in @editors { other.note_changes(tidier.loaded, tidier.loaded, after) }
}

fn Family.save(edit self, editor: Editor) {
  has_latest = editor.loaded == @lines()
  (before, strays_before) = split_strays(@lines(), @ledger)
  @write_plan(editor.lines)
  @ledger.follow_save(editor.ledger, editor.lines, has_latest)
  @ledger.follow_meals(@lines())

  (after, strays) = split_strays(@lines(), @ledger)
  check_handwritten(editor, before, after)
  check_nothing_else_is_bought(editor, before, after)
  check_repeat(@kitchen, editor)
  expect strays.all(line => strays_before.has(line))
  if editor.lines.has(heading) { expect strays.sorted() == strays_before.sorted() }

  // Whoever has the latest revision gets just what they saved.
  if has_latest {
    adrift = editor.typed_above_aisles()
    expect handwritten(after).values().filter(line => not adrift.has(line))
      == handwritten(editor.lines).values().filter(line => not adrift.has(line))
    expect adrift.all(line => after[after.find("### Other") else 0..].has(line))
  }
}

fn Family.save_without_revision_line(edit self, editor: Editor) {
  (before, strays_before) = split_strays(@lines(), @ledger)
  lines = editor.lines[..editor.lines.size - 1]
  if not lines.has(heading) { @has_sections = false }
  @write_plan(lines)
  @ledger.follow_unknown_save(without_strays(lines, strays_before), @lines())

  (after, strays) = split_strays(@lines(), @ledger)
  check_only_added(editor, before, after)
  expect strays_before.all(line => strays.has(line))
  expect strays.all(line => strays_before.has(line) or lines.has(line))
}

// This family types no headings, so its section runs to the end.
fn checked_in_section(lines: [Text]) -> List<Text> {
  top = lines.find(heading) else return []
  lines[top..].filter(line => line.starts_with("- [x] "))
}

// The request has to remove the bought items and name them, and to change nothing else.
fn Family.save_with_request(edit self, editor: Editor, number: u8, has_revision_line: Bool) {
  var lines = copy editor.lines, unasked = copy @kitchen
  if not has_revision_line { _ = lines.pop() }
  unasked.merge(lines.join("\n"))
  lines.insert(Int(number) % (editor.lines.size - 1), "clear checked")
  (before, was) = (@kitchen.shown(), handwritten(@lines()))
  is_repeat = lines.join("\n") == @kitchen.latest().last_save
  @write_plan(lines)
  if is_repeat {
    expect @kitchen.shown() == before
    return
  }

  merged = lines_of(unasked.open())
  bought = checked_in_section(merged).filter(line => checked_in_section(lines).has(line))
  cleared = bought.filter(line => {
    has_seen = handwritten(editor.loaded).has(words(line)) and not editor.added.has(words(line))
    is_item(line) and ((has_revision_line and has_seen) or not was.has(words(line)))
  })

  // The text can't show which of the old rows that came back this editor has seen.
  (others, strays) = split_strays(merged, @ledger)
  (others_left, strays_left) = split_strays(@lines(), @ledger)
  cleared_strays = without_strays(strays, strays_left)
  expect cleared_strays.all(line => bought.has(line))
  expect others_left.filter(line => is_planned(line))
    == others.filter(line => is_planned(line) and not cleared.has(line))

  if cleared_strays.is_empty() {
    names = cleared.map(line => copy words(line)).join(", ")
    message = if names == "" { "nothing was cleared" } else { "cleared: {names}" }
    expect @lines().has("> Watcher: {message}.")
  }
}

fn Family.change_recipe(edit self, recipe: Str, rewrite: Rewrite) {
  before = @lines()
  key = recipe.lower_ascii()
  match rewrite.text {
    none => _ = @kitchen.book.swap_remove(key)
    some(_) if rewrite is :prose => @kitchen.book[key] = :unreadable(`no line starts with "- "`)
    some(text) => @kitchen.book[key] = :ingredients(recipes.parse(text))
  }

  @kitchen.refresh()
  @record_write("recipes/{key}.txt", rewrite.text)
  @ledger.rewrite(recipe, rewrite)
  @ledger.follow_meals(before)
  expect handwritten(@lines()).values() == handwritten(before).values()
}

fn Kitchen.lay_out(edit self, layout: Layout) {
  @shop = match layout.text {
    none => :missing
    some(_) if layout is :broken => :unusable("it isn't UTF-8 text")
    some(text) => :usable(groceries.parse(text))
  }

  @refresh()
}

fn Family.change_groceries(edit self, layout: Layout) {
  (before, earlier) = (@lines(), copy @kitchen)
  @kitchen.lay_out(layout)
  @record_write("groceries.txt", layout.text)
  @ledger.lay_out(layout)
  expect handwritten(@lines()) == handwritten(before)

  // Changing it back gives the same list, unless that's to a broken file, which changes nothing.
  if earlier.shop is :unusable(_) { return }
  var undone = copy @kitchen
  undone.shop = earlier.shop
  undone.refresh()
  expect undone.shown() == earlier.shown()
}

test "the rules hold whoever saves, from however old a copy" (turns: List<Turn>) {
  var family = Family()
  for turn in turns { family.follow(:save(turn)) }
}

test "they hold when revision lines are lost, and recipes change" (events: List<Event>) {
  var family = Family()
  for event in events { family.follow(event) }
}

test "they hold when the meals have dates a week apart" (events: List<Event>) {
  var family = Family(has_dates: true)
  for event in events { family.follow(event) }
}

test "they hold when groceries.txt changes under open copies" (steps: List<(Layout?, Turn)>) {
  var family = Family()
  for (change, turn) in steps {
    if change is some(layout) { family.follow(:change_groceries(layout)) }
    family.follow(:save(turn))
  }
}

test "they hold when people keep checking items and clearing them" (
  layout: Layout,
  steps: List<(Turn, Staple, u8, u8?)>,
) {
  var family = Family()
  family.follow(:change_groceries(layout))
  for (turn, staple, toggled, request_at) in steps {
    var actions = turn.actions + [:add_staple(staple), :toggle(toggled)]
    if request_at is some(number) { actions.push(:ask_to_clear(number)) }
    family.follow(:save(Turn { ..turn, actions }))
  }
}

test "they hold when an aisle's new item follows one that's above the list" {
  var family = Family()
  family.follow(:change_groceries(:produce_first))
  turns = [
    Turn { person: :bo, actions: [], reloads: true },
    Turn { person: :ann, actions: [:delete_section, :add_staple(:eggs)], reloads: false },
    Turn {
      person: :bo,
      actions: [:add_staple(:checked_eggs), :delete_aisle_heading(2), :add_item],
      reloads: false,
    },
  ]
  for turn in turns { family.follow(:save_without_revision_line(turn)) }
}

test "losing the history leaves a plan as it was, or says that it's gone" (turns: List<Turn>) {
  var family = Family()
  for turn in turns { family.follow(:save(turn)) }
  restarted = Kitchen(family.kitchen.open()).shown()
  expect restarted == family.kitchen.shown() or restarted.contains("history is gone")
}

type Weeks = List<(Dinner, Errand)> where 1 <= it.size <= 10

// A meal's line, and what became of the beef that it added.
data Planned { line: Text, dinner: Dinner, errand: Errand = :wait }

fn Kitchen.run_errand(edit self, errand: Errand) {
  row = lines_of(@open()).first_where(line => listed([line], "- [ ]", "beef") > 0) else return
  match errand {
    :wait => {}
    :buy => @change(row, row.replace("[ ]", "[x]"))
    :leave_off => @change("{row}\n", "")
  }
}

test "changing a meal, from any copy, adjusts only the beef that it added" (
  steps: Weeks,
  picks: (u8, u8),
  replacement: Dinner?,
) {
  // The meals are all on Mondays, so that only their lines tell them apart.
  var kitchen = Kitchen(heading), planned = List<Planned>(), copies = List<Text>()
  for week, (dinner, errand) in steps {
    planned.push(Planned { line: "Mon (week {week}): {dinner.dish}\n", dinner })
    kitchen.change(heading, "{planned[week].line}{heading}")
    kitchen.run_errand(errand)
    copies.push(kitchen.open())
    for edit meal in planned {
      if meal.errand is :wait { meal.errand = errand }
    }
  }

  opened = Int(picks.0) % steps.size
  changed = planned.remove(Int(picks.1) % (opened + 1))
  new_line = if replacement is some(dinner) { "Tue: {dinner.dish}\n" } else { "" }
  kitchen.save(copies[opened].replace(changed.line, new_line))

  wanted = replacement.map(beef_in) else 0
  is_same_recipe = replacement?.recipe == changed.dinner.recipe
  kept = if is_same_recipe { min(wanted, beef_in(changed.dinner)) } else { 0 }
  var beef = Map.of(Errand.all, errand => (errand, 0))
  for meal in planned { beef[meal.errand] += beef_in(meal.dinner) }
  beef[changed.errand] += kept
  beef[:wait] += wanted - kept
  expect listed(lines_of(kitchen.open()), "- [ ]", "beef") == beef[:wait]
  expect listed(lines_of(kitchen.open()), "- [x]", "beef") == beef[:buy]
}
