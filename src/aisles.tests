import ./adoption
import ./kitchen { Kitchen }

const shop = "# Produce\n- onions\n# Meat\n- beef"
const reversed_shop = "# Meat\n- beef\n# Produce\n- onions"

// The shopping section, with "|" for a line break, "#" for "### ", and one word for each row.
fn Kitchen.section(self) -> Text {
  @shown()
    .replace("- [ ] 2 onions (for Chili)", "ONIONS")
    .replace("- [ ] 500 g beef (for Chili)", "BEEF")
    .replace("### ", "#")
    .trim_prefix("Mon: Chili||## Shopping|")
}

// Returns the lines of a plan whose section is written in that short form.
fn in_full(section: Str) -> Text {
  lines = section
    .replace("#", "### ")
    .replace("ONIONS", "- [ ] 2 onions (for Chili)")
    .replace("BEEF", "- [ ] 500 g beef (for Chili)")
  "Mon: Chili||## Shopping|{lines}"
}

const stocked_section = "#Produce|ONIONS|figs|#Meat|BEEF|ham|#Other|soap"

fn stocked() -> Kitchen {
  var kitchen = Kitchen("Mon: Chili")
  kitchen.change_groceries(shop)
  kitchen.save(kitchen.with_lines(in_full(stocked_section)))
  kitchen
}

fn after_saving(section: Str) -> Text {
  var kitchen = stocked()
  kitchen.save(kitchen.with_lines(in_full(section)))
  kitchen.section()
}

test "lines stay where they're typed or moved to" {
  section = each(
    "#Produce|ONIONS|#Meat|BEEF|figs|ham|#Other|soap",
    "#Produce|ONIONS|soap|ham|figs|#Meat|BEEF|#Other",
    "#Produce|ONIONS|figs|soap||#Dairy|milk|#Meat|BEEF|ham|#Other|soap|#Meat|pork",
  )
  expect after_saving(section) == section
}

test "deleting any of the headings changes nothing, even for lines that are typed meanwhile" {
  typed = each(stocked_section, "#Produce|ONIONS|a|figs|b|#Meat|BEEF|c|ham|#Other|soap|d")
  var section = copy typed
  for heading in ["#Produce|", "#Meat|", "#Other|"] {
    if each(true, false) { section = section.replace(heading, "") }
  }

  expect after_saving(section) == typed
}

expect after_saving("#Meat|ONIONS|ham|#Produce|figs|#Other|soap|BEEF") == stocked_section
expect after_saving("tea|{stocked_section}") == stocked_section.replace("soap", "tea|soap")

test "a save while the aisles are in another order, or gone, moves no line" {
  var kitchen = stocked()
  kitchen.change_groceries("")
  kitchen.save(kitchen.with_lines(in_full("BEEF|ONIONS|soap|figs|tea|ham")))
  kitchen.change_groceries(reversed_shop)
  expect kitchen.section() == "#Meat|BEEF|ham|#Produce|ONIONS|figs|#Other|soap|tea"
  kitchen.change("tea", "- [x] tea")
  kitchen.change_groceries("")
  expect kitchen.section() == "BEEF|ONIONS|soap|figs|- [x] tea|ham"
}

test "an old copy doesn't put a line back in the aisle where it had it" {
  var kitchen = stocked()
  old_copy = kitchen.open()
  kitchen.save(kitchen.with_lines(in_full("#Produce|ONIONS|#Meat|BEEF|ham|figs|#Other|soap")))
  kitchen.save(old_copy.replace("figs", "- [x] figs"))
  expect kitchen.section() == "#Produce|ONIONS|#Meat|BEEF|ham|- [x] figs|#Other|soap"
}

test "an editor that never reloads can type the same words under two aisles" {
  var kitchen = stocked()
  first = kitchen.open().replace("ham", "ham\nbags")
  for text in [first, first.replace("figs", "figs\nbags")] { kitchen.save(text) }
  expect kitchen.section() == "#Produce|ONIONS|figs|bags|#Meat|BEEF|ham|bags|#Other|soap"
}

test "a line that's moved above the list leaves its aisle, even one that's gone" {
  var kitchen = stocked()
  kitchen.change_groceries(each(shop, ""))
  kitchen.save("figs\n" + kitchen.open().replace("figs\n", ""))
  kitchen.change_groceries(shop)
  expect kitchen.shown().starts_with("figs|Mon")
}

test "a line stays in the list, though the one that it was typed below has moved out of it" {
  var kitchen = stocked()
  old_copy = kitchen.open()
  kitchen.save("figs\n" + kitchen.open().replace("figs\n", ""))
  kitchen.save(old_copy.replace("figs", "figs\nplums"))
  expect kitchen.section().contains("#Produce|ONIONS|plums|#Meat")
  kitchen.change_groceries("")
  expect kitchen.section().ends_with("ONIONS|plums|ham|soap")
}

test "an aisle called Shopping isn't the list's own heading" {
  var kitchen = Kitchen("Mon: Chili")
  kitchen.change_groceries("# Shopping\n- onions")
  kitchen.change("\n## Shopping", "")
  expect kitchen.section() == "#Shopping|ONIONS|#Other|BEEF"
}

test "a blank line doesn't keep an aisle on the list" {
  var kitchen = stocked()
  kitchen.change("ham", "")
  kitchen.change_groceries("# Produce\n- onions\n- beef\n# Meat")
  expect kitchen.section() == "#Produce|BEEF|ONIONS|figs|#Other||soap"
}

type Corner = produce | meat | other

// The numbers pick a line, and a position in the corner.
type Move = type_line(Corner, u8) | move_line(Corner, u8, Corner, u8) | delete(Corner, u8)

test "whatever order the aisles have had, a fresh copy gets just what it saved" (
  saves: List<(Bool, List<Move>)>,
) {
  var kitchen = stocked(), serial = 0
  var corners: List<List<Text>> = [["|figs"], ["|ham"], ["|soap"]]
  for (is_reversed, moves) in saves {
    kitchen.change_groceries(if is_reversed { reversed_shop } else { shop })
    for move in moves {
      serial += 1
      var line = "|item {serial}"
      if move is :move_line(from, pick, _, _) | :delete(from, pick) {
        edit lines = corners[Int(from)]
        if not lines.is_empty() { line = lines.remove(Int(pick) % lines.size) }
      }

      if move is :move_line(_, _, to, pick) | :type_line(to, pick) {
        edit lines = corners[Int(to)]
        lines.insert(Int(pick) % (lines.size + 1), line)
      }
    }

    (produce, meat) = ("#Produce|ONIONS{corners[0].join("")}", "#Meat|BEEF{corners[1].join("")}")
    both = if is_reversed { "{meat}|{produce}" } else { "{produce}|{meat}" }
    section = "{both}|#Other{corners[2].join("")}"
    kitchen.save(kitchen.with_lines(in_full(section)))
    expect kitchen.section() == section
  }
}

test "a copy that has lost its revision line brings back no row or heading" {
  shops: [Str] = [shop, "", "# Butcher\n- mince = beef\n# At home\n- onions"]
  var kitchen = stocked()
  kitchen.change_groceries(each(shops))
  cut_short = kitchen.shown().replace("|", "\n").replace(each("## Shopping\n", "soap"), "")
  kitchen.change_groceries(each(shops))
  before = kitchen.section()
  kitchen.save(cut_short)
  expect kitchen.section() == "> Watcher: {adoption.unknown_origin}|{before}"
}

test "its new lines go under their aisles, even one that's gone for now" {
  var kitchen = stocked()
  cut_short = kitchen.shown().replace("ham", "ham|pork").replace("|", "\n")
  kitchen.change_groceries(each(shop, ""))
  kitchen.save(cut_short)
  kitchen.change_groceries(shop)
  expect kitchen.section().ends_with("|#Meat|BEEF|ham|pork|#Other|soap")
}

test "a plan whose history was lost keeps its aisles and its own headings" {
  var kitchen = stocked()
  kitchen.save("### Meat\n{kitchen.open().replace("[ ] 500", "[x] 500")}### Meat\npork")
  expect Kitchen(kitchen.open(), kitchen.shop).shown() == kitchen.shown()
}

test "a first file's aisles all come before its next section" {
  kitchen = Kitchen(
    "Mon: Chili\n\n## Shopping\ncoffee\n### Produce\npears\n\n## Chores\nbins",
    stocked().shop,
  )
  expect kitchen.section() == "#Produce|ONIONS|pears|#Meat|BEEF|#Other|coffee||## Chores|bins"
}

test "a heading that's typed in another section isn't an aisle's, even in a save that has no list" {
  var kitchen = stocked()
  freezer = "## Freezer\n### Meat\nsteaks\n"
  text = "Mon: Chili\n{freezer}"
  kitchen.save(each(text, kitchen.with_lines(text)))
  expect kitchen.open().contains(freezer)
}

table Typed | start: Str {
  item      | "- [ ] own"
  section   | "## own"
}

// A number picks a line, or a position.
type Step = type_line(Typed, u8) | move_line(u8, u8) | delete(u8) | change_shop(u8)

// Returns the family's own lines that are above the shopping section, in it and below it. The
// aisles may reorder only the second lot.
fn own_lines(text: Str) -> List<List<Text>> {
  var parts: List<List<Text>> = [[]]
  for line in text.lines() {
    if line == "## Shopping" or (parts.size == 2 and line.starts_with("## ")) { parts.push([]) }
    if line.contains("own ") { parts[parts.size - 1].push(line) }
  }

  parts[1].sort()
  parts
}

fn Kitchen.check_aisles(self, saved: Str) {
  expect own_lines(@open()) == own_lines(saved)
  below = @open().split_text("## Shopping")[1].cut_text("\n## ").1.map(rest => copy rest) else ""
  expect not below.contains("(for ")
}

test "no aisle takes a line into the shopping section or out of it" (
  first: List<(Typed, Corner?)>,
  steps: List<Step>,
) {
  var text = "Mon: Chili\n## Shopping\n"
  for at, (typed, corner) in first {
    if corner is some(aisle) { text.add("### {["Produce", "Meat", "Other"][Int(aisle)]}\n") }
    text.add("{typed.start} first {at}\n")
  }

  var kitchen = Kitchen(text, stocked().shop)
  kitchen.check_aisles(text)
  shops: [Str] = [shop, reversed_shop, "", "# Produce\n- onions\n# Butcher\n- beef"]
  for serial, step in steps {
    var lines = kitchen.open().lines().map(line => copy line), line: Text? = none
    own = lines.filter(each => each.contains("own "))
    match step {
      :type_line(typed, _) => line = "{typed.start} {serial}"
      :move_line(pick, _) | :delete(pick) => if not own.is_empty() {
        line = own[Int(pick) % own.size]
      }
      :change_shop(pick) => kitchen.change_groceries(shops[Int(pick) % shops.size])
    }

    lines.retain(each => each != line)
    if line is some(placed) and step is :type_line(_, pick) | :move_line(_, pick) {
      lines.insert(Int(pick) % (lines.size - 1), placed)
    }

    kitchen.save(lines.join("\n"))
    kitchen.check_aisles(lines.join("\n"))
  }
}

test "a first file's own headings aren't aisles" {
  kitchen = Kitchen("### Meat\nMon: Pie", stocked().shop)
  expect kitchen.shown().starts_with("### Meat|Mon: Pie||## Shopping|### Meat|- [ ] 300 g beef")
}
