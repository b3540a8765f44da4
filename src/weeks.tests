// Two people edit copies of one revision that has several sections.
import ./kitchen { Kitchen }

fn Kitchen.handwritten(self) -> Text {
  @latest().page
    .filter(line => line.source is :handwritten(_))
    .map(line => line.entry.text())
    .join("|")
}

// Returns the merged lines. Saving both texts again has to add none and remove none but those that
// `may_go`.
fn in_turn(base: Str, first: Str, second: Str, may_go: [Text] = []) -> Text {
  var kitchen = Kitchen(base.replace("|", "\n"))
  saves = [first, second].map(text => kitchen.with_lines(text))
  for text in saves { kitchen.save(text) }
  merged = kitchen.handwritten()
  for text in saves { kitchen.save(text) }
  again = kitchen.handwritten()
  kept = merged.split('|').filter(line => not may_go.has(line) or again.split('|').has(line))
  expect again.split('|').list().sorted() == kept.sorted()
  merged
}

// Returns the lines above the shopping section, which mustn't depend on who saves first.
fn both(base: Str, ann: Str, bo: Str) -> Text {
  [start, one, other] =
    [base, ann, bo].map(text => "{text}|## Shopping") else panic("there are three")
  merged = in_turn(start, one, other)
  expect in_turn(start, other, one) == merged
  merged.trim_suffix("|## Shopping")
}

test "a new line doesn't follow its neighbor into another section" {
  expect both("# A|a||# B|b", "# A||# B|a|b", "# A|a|new||# B|b") == "# A|new||# B|a|b"
  expect both("# A|a|# B|b", "# A2|# B|a|b", "# A|a|new|# B|b") == "# A2|new|# B|a|b"
  expect both("# A|a|# B|b", "# A2|# B2|a|b", "# A|a|new|# B|b") == "# A2|new|# B2|a|b"
}

test "nor does a new heading take it" {
  expect both("# A|a|b", "# A|a||# B|b", "# A|a|b|new") == "# A|a|new||# B|b"
  expect both("# A|a|b|c", "# A2|a|# B|b|c", "# A|a|b|new|c") == "# A2|a|new|# B|b|c"
  expect both("# A|a", "# B|b|# A2|a", "# A|new|a") == "# B|b|# A2|new|a"
  expect both("a", "a|# B|b", "a|new") == "a|new|# B|b"
}

test "it keeps its place in a section that moves" {
  heading = each("# B", "# B2")
  expect both("# A|a|b|c|# B|x|y", "{heading}|x|y|# A|a|b|c", "# A|a|1|b|c|# B|x|2|y|3")
    == "{heading}|x|2|y|3|# A|a|1|b|c"
}

test "it stays with the first lines if they're all given a heading" {
  expect both("a", "# A|a|# B|b", "a|new") == "# A|a|new|# B|b"
}

test "it's kept if its heading is deleted" {
  expect both("# A|a|# B|b|# C", "# A|a|# C", "# A|a|# B|b|new|# C") == "# A|a|new|# C"
}

test "a section is still known after several saves have changed all of it" {
  var kitchen = Kitchen("# A\na\n# B\nb\n## Shopping")
  old_copy = kitchen.with_lines("# A|new|a|# B|b|## Shopping")
  for text in ["# A2|a|# B|b", "# A2|x|# B|b", "# C|c|# B|b|# A2|x", "# C|c|# B|b|# A3|x"] {
    kitchen.save(kitchen.with_lines("{text}|## Shopping"))
  }

  kitchen.save(old_copy)
  expect kitchen.handwritten() == "# C|c|# B|b|# A3|new|x|## Shopping"
}

test "so is one that's cut in one save and pasted in the next" {
  var kitchen = Kitchen("# A\na\n# B\nb\n## Shopping")
  old_copy = kitchen.with_lines("# A|new|a|# B|b|## Shopping")
  for text in ["# B|b", "# B|b|# A|a"] { kitchen.save(kitchen.with_lines("{text}|## Shopping")) }
  kitchen.save(old_copy)
  expect kitchen.handwritten() == "# B|b|# A|new|a|## Shopping"
}

test "a heading that's made into an item starts no section" {
  expect both("# A|a", "new|[ ] # A|a", "# A|a") == "new|[ ] # A|a"
}

test "lines that read the same in two sections aren't mixed up" {
  expect both("# A|[ ] x|# B|[ ] x", "# B|[ ] x|# A|[ ] x", "# A|[x] x|# B|[ ] x")
    == "# B|[ ] x|# A|[x] x"
  expect both("# A|[ ] x|# B", "# A|[x] x|# B|[ ] x", "# A|# B") == "# A|# B|[ ] x"
}

test "the same words typed in two sections are two lines" {
  line = each("Fri: Pie", "- [ ] peas", "- [x] peas", "ask Sam", "### Dinners", "")
  expect both("a|# A|b|# A|c", "a|{line}|# A|b|# A|c", "a|# A|b|{line}|# A|c")
    == "a|{line}|# A|b|{line}|# A|c"
  expect both("# A|b|# A|c", "# A|b|{line}|# A|c", "# A|b|# A|c|{line}")
    == "# A|b|{line}|# A|c|{line}"
}

test "two new weeks that share a line stay apart" {
  line = each("Dinners", "### Dinners", "## Dinners", "Fri: Pie")
  (start, ann, bo) = ("Shopping|# 1|a", "# 2|{line}|Mon: Pie", "# 3|{line}|Tue: Soup")
  expect in_turn(start, "{start}|{ann}", "{start}|{bo}") == "{start}|{bo}|{ann}"
}

test "the same words typed in one section are one line, whatever becomes of its heading" {
  line = each("Fri: Pie", "- [ ] peas")
  heading = each("# B|", "# B2|", "")
  expect both("# A|# B|- b", "# A|{heading}- b|{line}", "# A|# B|- b|{line}")
    == "# A|{heading}- b|{line}"
  expect both("# A", "# A|# B|{line}", "# A|# B|{line}") == "# A|# B|{line}"
}

test "saving again doesn't double a new section that someone has reworded" {
  var kitchen = Kitchen("## Shopping")
  first = kitchen.with_lines("## Shopping|# Party|Sat: Pie")
  kitchen.save(first)
  kitchen.change("# Party", "# Fair")
  kitchen.save(each(first, first.cut_text("Revision").0))
  expect kitchen.handwritten() == "## Shopping|# Fair|Sat: Pie"
}

test "my line isn't dropped for someone else's that has since left the section" {
  var kitchen = Kitchen("## Shopping\n# A\n# B")
  typed = kitchen.with_lines("## Shopping|# A|Fri: Pie|# B")
  kitchen.save(typed)
  kitchen.save(kitchen.with_lines("## Shopping|# A|# B|Fri: Pie"))
  kitchen.save(typed)
  expect kitchen.handwritten() == "## Shopping|# A|Fri: Pie|# B|Fri: Pie"
}

test "a save with no revision line adds a line that only another section has" {
  var kitchen = Kitchen("## Shopping\n- [ ] peas\n## Freezer\n- fish")
  kitchen.save(each("## Shopping\n", "") + "## Freezer\n- fish\n- peas")
  expect kitchen.handwritten() == "## Shopping|- [ ] peas|## Freezer|- fish|- peas"
}

test "if it has lost its heading too, a meal doesn't follow an item into the list" {
  var kitchen = Kitchen("## Shopping\n- [ ] peas")
  kitchen.save("- [ ] peas\nMon: Pie")
  expect kitchen.handwritten() == "Mon: Pie|## Shopping|- [ ] peas"
}

test "a day is planned twice only in one section, unless it has a date" {
  (day, is_contested) = each(("Fri", false), ("2027-01-15", true))
  var kitchen = Kitchen("# A\n# B\n## Shopping")
  saves = ["# A|{day}: Pie|# B", "# A|# B|{day}: Soup"].map(
    text => kitchen.with_lines("{text}|## Shopping")
  )
  for text in saves { kitchen.save(text) }
  expect kitchen.shown().contains("was planned twice") == is_contested
}

test "a reworded section keeps all that it shows, however much of it someone deletes with its heading" {
  reworded = "# A|a|# B2|x||y|new|# C|c"
  expect both("# A|a|# B|x||y|z|# C|c", reworded, "# A|a|{each("", "x|y|", "x||y|")}# C|c")
    == reworded
}

test "it does even if they put another in its place, or move one of its lines" {
  (start, reworded) = ("Shopping|# A|x|y|# B", "Shopping|# A2|x|# B")
  expect in_turn(start, reworded, "Shopping|# A3|z|# B") == "Shopping|# A2|x|# A3|z|# B"
  expect in_turn(start, "Shopping|# A3|z|# B", reworded) == "Shopping|# A3|z|# A2|x|# B"
  expect both("# A|x|y|# B", "# A2|x|# B", "# B|x") == "# A2|x|# B|x"
  expect both("# B|# A|x|y", "# B|# A2|x", "# B|x") == "# B|x|# A2|x"
}

test "two different weeks that replace one each keep all their own lines" {
  ann = "# 11|### Dinners|Mon: Chili|Tue: Soup"
  bo = "# 18|### Dinners|{each("Mon: Chili|Wed: Pie", "Mon: Soup|Tue: Pie", "Mon: Chili|Tue: Pie")}"
  (first, second) = each((ann, bo), (bo, ann))
  expect in_turn(
    "Shopping|# 4|### Dinners|Mon: Chili|Tue: Pie",
    "Shopping|{first}",
    "Shopping|{second}",
  ) == "Shopping|{first}|{second}"
}

test "two rewordings of one heading double no line" {
  expect in_turn("Shopping|# A|x|y", "Shopping|# B|x|y|z", "Shopping|# C|x")
    == "Shopping|# B|z|# C|x"
}

test "deleting all of a section's lines isn't deleting the section" {
  expect both("# A|x", "# A2|x", "# A") == "# A2"
  (reworded, emptied) = ("## Shopping (Aldi)|foil", "## Shopping")
  (first, second) = each((reworded, emptied), (emptied, reworded))
  expect in_turn("## Shopping|foil", first, second) == "## Shopping|## Shopping (Aldi)"
}

test "a line that's put in another section outlasts a deletion, and one that's moved within its own doesn't" {
  put = each("# A|a|# B|b|x", "# A|a|# New|x|# B|b", "a|x|# B|b")
  expect both("# A|a|x|# B|b", put, "# A|a|# B|b") == put
  expect both("# A|a|x", "# A|x|a", "# A|a") == "# A|a"
}

test "a line that two people move is in each section that they put it in" {
  start = "# A|[ ] x|# B|# C"
  expect both(start, "# A|# B|[ ] x|# C", "# A|# B|# C|[ ] x") == "# A|# B|[ ] x|# C|[ ] x"
  expect both(start, "# A|# B|[ ] x|# C", each("# A|# B|[x] x|# C", "# A|[x] x|# B|# C"))
    == "# A|# B|[x] x|# C"
}

table Area | heading: Str   | reworded: Str      | is_old: Bool {
  this     | "## This week" | "## Week 1"        | true
  list     | "Shopping"     | "## Shopping list" | true
  next     | "## Next week" | "## Week 2"        | true
  freezer  | "## Freezer"   | "##Cellar"         | true
  party    | "## Party"     | "## Party"         | false
  guests   | "## Guests"    | "## Guests"        | false
}

table Kind | start: Str {
  meal     | "Fri: "
  item     | "- [ ] "
  note     | "- ask about "
}

// A number picks a position.
type Action =
  | type_line(Area, Kind, u8)
  | type_common_line(Area, Kind, u8)
  | move_line(Area, Kind, Area, u8)
  | add_section(Area, u8)
  | move_section(Area, u8)
  | reword(Area)
  | delete_line(Area, Kind)
  | delete_section(Area)

data Block { lines: List<Text> = [], is_reworded: Bool = false }

// One person's copy.
data Draft { blocks: Map<Area, Block>, order: List<Area>, has_moved_section: Bool = false }

fn old_line(area: Area, kind: Kind) -> Text { "{kind.start}{area.name} {kind.name}" }

// Most of a section's lines are never touched, so that the text can show which one a reworded
// heading's is.
fn Draft.new() -> Draft {
  order = Area.all.filter(area => area.is_old)
  blocks = Map.of(order, area => {
    untouched = List.filled_by(4, at => "- {area.name} {at}")
    (area, Block { lines: Kind.all.map(kind => old_line(area, kind)) + untouched })
  })

  Draft { blocks, order }
}

fn Draft.put(edit self, area: Area, line: Str, pick: u8) {
  edit lines = @blocks[area].lines
  if not lines.has(line) { lines.insert(Int(pick) % (lines.size + 1), line) }
}

fn Draft.shows(self, area: Area, line: Str) -> Bool { @blocks.get(area)?.lines.has(line) == true }

// A section that one save moves, rewords and edits looks like a new one, so nobody does all three.
fn Draft.act(edit self, action: Action, author: Str) {
  match action {
    :type_line(area, kind, pick) => if @blocks.has(area) {
      @put(area, "{kind.start}{author} {kind.name}", pick)
    }
    :type_common_line(area, kind, pick) => if @blocks.has(area) {
      @put(area, "{kind.start}everyone's {kind.name}", pick)
    }
    :move_line(from, kind, to, pick) => if @shows(from, old_line(from, kind))
        and to.is_old
        and @blocks.has(to) {
      @blocks[from].lines.retain(line => line != old_line(from, kind))
      @put(to, old_line(from, kind), pick)
    }
    :delete_line(area, kind) => if @blocks.has(area) {
      @blocks[area].lines.retain(line => line != old_line(area, kind))
    }
    :delete_section(area) => {
      _ = @blocks.swap_remove(area)
      @order.retain(other => other != area)

      // Any of the list's lines that were left could look as if only its heading had been deleted.
      for _, edit block in @blocks {
        block.lines.retain(line => not (area is :list and line.contains("list")))
      }
    }
    :add_section(area, pick) => if not area.is_old and not @blocks.has(area) {
      @blocks[area] = Block {}
      @order.insert(Int(pick) % (@order.size + 1), area)
    }
    :move_section(area, pick) => if @blocks.has(area)
        and not @blocks.any((_, block) => block.is_reworded) {
      @order.retain(other => other != area)
      @order.insert(Int(pick) % (@order.size + 1), area)
      @has_moved_section = true
    }
    :reword(area) => if @blocks.has(area) and not @has_moved_section {
      @blocks[area].is_reworded = true
    }
  }
}

fn Draft.text(self) -> Text {
  @order
    .flat_map(area => {
      heading: Text = if @blocks[area].is_reworded { area.reworded } else { area.heading }
      [heading] + @blocks[area].lines
    })
    .join("|")
}

// Returns each line with the section that it's in.
fn placed_in(text: Str) -> List<(Area?, Text)> {
  var placed = List<(Area?, Text)>(), here: Area? = none
  for line in text.split('|') {
    match Area.all.first_where(area => line == area.heading or line == area.reworded) {
      some(area) => here = area
      none => placed.push((here, line))
    }
  }

  placed
}

fn check_merging(ann: [Action], bo: [Action]) {
  var drafts = [Draft(), Draft()]
  for action in ann { drafts[0].act(action, "Ann's") }
  for action in bo { drafts[1].act(action, "Bo's") }

  // A line may be anywhere if its heading is gone. The list's is always put back.
  var housed = List<(Area, Text)>(), homeless = List<Text>()
  for (area, line) in meant(drafts[0], drafts[1]).union(meant(drafts[1], drafts[0])) {
    is_deleted = area.is_old and drafts.any(draft => not draft.blocks.has(area))
    if is_deleted and area is not :list and not drafts.any(draft => draft.rewords(area)) {
      homeless.push(line)
    } else {
      housed.push((area, line))
    }
  }

  // So one that was moved may land back where the other person's next save deletes it.
  moved = homeless.filter(line => not line.contains("'s"))
  placed = placed_in(in_turn(Draft().text(), drafts[0].text(), drafts[1].text(), may_go: moved))
  var left = copy placed
  for (area, line) in housed {
    expect left.has((area, line))
    left.remove(left.find((area, line)) else panic("it's there"))
  }

  for (_, line) in left {
    expect left.count(each => each.1 == line) <= homeless.count(each => each == line)
  }

  expect homeless.all(line => placed.any(each => each.1 == line))
}

fn Draft.rewords(self, area: Area) -> Bool { @blocks.get(area)?.is_reworded == true }

// Returns the lines that have to stay where my copy has them. Those are the ones that I put there,
// that both of us left there, or whose heading I reworded while they deleted it.
fn meant(mine: Draft, theirs: Draft) -> Set<(Area, Text)> {
  var lines = Set<(Area, Text)>()
  start = Draft()
  for area, block in mine.blocks {
    is_held = block.is_reworded and not theirs.blocks.has(area)
    for line in block.lines {
      if is_held or theirs.shows(area, line) or not start.shows(area, line) {
        lines.add((area, line))
      }
    }
  }

  lines
}

test "a line whose heading is gone isn't mixed up with another in the same words" {
  typed = Area.all.map(area => Action.type_common_line(area, :note, 0))
  (this, next, freezer) = (typed[0], typed[2], typed[3])
  check_merging(
    [:move_section(:freezer, 0), this],
    [:delete_section(:this), freezer, :add_section(:guests, 3)],
  )
  check_merging(
    [:add_section(:party, 2), next, this],
    [:delete_section(:next), :delete_section(:this), :add_section(:party, 0)],
  )
}

test "each section ends with just the lines that the two people meant it to have" (
  ann: List<Action>,
  bo: List<Action>,
) {
  check_merging(ann, bo)
  check_merging(bo, ann)
}
