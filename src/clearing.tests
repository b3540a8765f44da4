import ./adoption { unknown_origin }
import ./kitchen { Kitchen }

test "a request is those two words alone, in any case" {
  expect is_request(Entry(each("clear checked", "  Clear Checked ", "\tCLEAR CHECKED\u{a0}")))
  for start in ["- ", "* ", "• ", "- [ ] ", "[x] ", "# ", "> ", "please "] {
    expect not is_request(Entry("{start}clear checked"))
  }

  expect not is_request(Entry(each("clear checked items", "clear checked.", "clear", "")))
}

// Returns what's left of a save that makes a request. "|" is a line break, and "@" a revision line.
fn without_requests(shown: Str, text: Str) -> Text? {
  stamp = "Revision 7-0000beef (please leave this line as it is)"
  var saved = save.parse(text.replace("@", stamp).replace("|", "\n")) else panic("it's text")
  if not take_requests(edit saved, () => shown.split('|').map(line => Entry(line))) { return none }
  saved.entries.map(entry => entry.text()).join("|")
}

test without_requests {
  "milk", "clear checked|milk|Clear checked||@"              => "milk"
  "milk", "milk||clear checked|@"                            => "milk"
  "milk", "clear checked|milk|||@|"                          => "milk"
  "milk", "milk|clear checked"                               => "milk"
  "- clear checked", "clear checked||@"                      => ""
  "milk", "milk||@|clear checked||"                          => none
  "milk", "clear checked|milk||@|clear checked"              => "milk|clear checked"
  "milk|clear checked", "tea|milk|clear checked|jam||@"      => none
  "milk|jam|clear checked", "clear checked|milk|jam||@"      => "milk|jam"
  "milk|clear checked", "clear checked|milk|clear checked|@" => "milk"
}

const errands = "## Shopping|[x] ham|[ ] foil|## Chores|[x] bins"

fn shopped() -> Kitchen { Kitchen(errands.replace("|", "\n")) }

fn Kitchen.list(self) -> Text {
  @shown().replace("> Watcher: ", "").trim_prefix("## Shopping|")
}

// Two people save from one revision, and the second asks to clear.
fn cleared_after(theirs: Str, mine: Str = "[x] ham|[ ] foil|## Chores|[x] bins") -> Text {
  var kitchen = shopped()
  for text in [
    kitchen.with_lines("## Shopping|{theirs}"),
    kitchen.with_lines("## Shopping|clear checked|{mine}"),
  ] {
    kitchen.save(text)
  }

  kitchen.list()
}

test "an old copy doesn't clear what has been added, checked or unchecked since" {
  expect cleared_after("[x] ham|[x] foil|[x] gum") == "cleared: ham.|[x] foil|[x] gum"
  expect cleared_after("[ ] ham") == "nothing was cleared.|[ ] ham"
}

test "nor a line of someone else's that it types too" {
  expect cleared_after(each("[ ] gum", "[x] gum"), "[x] gum|[x] tea") == "cleared: tea.|[x] gum"
}

test "nor an item that either of them has outside the section" {
  theirs = "[x] bins|[ ] foil|## Chores|[x] ham"
  expect cleared_after(theirs) == "nothing was cleared.|{theirs}"
  expect cleared_after("[x] ham|[x] bins") == "cleared: ham.|[x] bins"
  expect cleared_after("# Done|[x] ham") == "nothing was cleared.|# Done|[x] ham"
}

test "an item that has gone isn't named again" {
  expect cleared_after("clear checked|[x] ham") == "cleared: ham.|nothing was cleared."
}

test "last week's copy doesn't clear this week's ham" {
  var kitchen = shopped()
  last_week = kitchen.with_lines("## Shopping|clear checked|[x] ham")
  kitchen.save(last_week)
  kitchen.save(kitchen.with_lines("## Shopping|[x] ham"))
  kitchen.save(last_week)
  expect kitchen.list() == "nothing was cleared.|[x] ham"
}

test "an old copy brings a cleared item back only by unchecking it" {
  var kitchen = shopped()
  saves = [
    kitchen.with_lines("## Shopping|[x] ham|tea"),
    kitchen.with_lines("## Shopping|[ ] ham|tea"),
  ]
  kitchen.save(kitchen.with_lines("## Shopping|clear checked|[x] ham"))
  kitchen.save(saves[0])
  expect kitchen.list() == "cleared: ham.|tea"
  kitchen.save(saves[1])
  expect kitchen.list() == "cleared: ham.|[ ] ham|tea"
}

test "below the revision line it's an ordinary line, and the next save clears nothing" {
  var kitchen = shopped()
  kitchen.save(kitchen.open() + "clear checked")
  kitchen.change("foil", "bags")
  expect kitchen.shown() == errands.replace("foil", "bags") + "|clear checked"
}

test "a save with no shopping heading clears nothing" {
  var kitchen = shopped()
  kitchen.change("## Shopping", "clear checked")
  expect kitchen.list() == "nothing was cleared.|{shopped().list()}"
}

test "each item is named, however it's checked and whatever it says" {
  var kitchen = shopped()
  kitchen.save(
    kitchen.with_lines("## Shopping|clear checked|[x] ham|  * [✓] ham |- [X]|- [x] Mon: Pie")
  )
  expect kitchen.list() == "cleared: ham, ham, - [X], Mon: Pie."
}

test "a handwritten item that reads like a row goes, and the row stays checked" {
  var kitchen = Kitchen("Mon: Pie")
  row = "- [x] 300 g beef (for Pie)"
  kitchen.change("- [ ] 300 g beef (for Pie)", "{row}\n{row}")
  kitchen.change("Mon", "clear checked\nMon")
  expect kitchen.list() == "Mon: Pie||## Shopping|cleared: 300 g beef (for Pie).|{row}"
}

test "a save with no revision line clears only what it adds to the section" {
  var kitchen = shopped()
  cut_short = "clear checked\n{errands.replace("|", "\n")}"
  kitchen.save(cut_short)
  messages = "{unknown_origin}|nothing was cleared."
  expect kitchen.list() == "{messages}|{shopped().list()}"
  kitchen.save(cut_short.replace("foil", "foil\n[x] gum") + "\n[x] lawn")
  expect kitchen.list() == "{messages}|cleared: gum.|{shopped().list()}|[x] lawn"
}

test "a plan whose history was lost is cleared, and its rows keep their checks" {
  var kitchen = Kitchen("Mon: Pie\n## Shopping\n- [ ] ham")
  kitchen.change("[ ]", "[x]")
  expect Kitchen("clear checked\n{kitchen.open()}").list()
    == "Mon: Pie|## Shopping|cleared: ham.|- [x] 300 g beef (for Pie)"
}
