const seventh = Stamp { number: 7, tag: 0xbeef }
const footer = "\nRevision 7-0000beef (please leave this line as it is)\n"

fn parsed(text: Str) -> Save { parse(text) else panic("it's text") }
fn Save.lines(self) -> List<Text> { @entries.map(entry => entry.text()) }

expect file_text(["milk"], seventh, false) == "milk\n{footer}"

test "what's written reads back" (stamp: Stamp, uses_crlf: Bool) {
  lines: List<Text> = ["# Plan", "", "- [x] milk "]
  saved = parsed(file_text(lines, stamp, uses_crlf))
  expect saved.lines() == lines and saved.stamp == stamp and saved.uses_crlf == uses_crlf
}

test "a line that's appended below the revision line joins the end of the list" {
  saved = parsed("\u{feff}milk\n{footer}eggs\n\n")
  expect saved.lines() == ["milk", "eggs"] and saved.stamp == seventh
}

test "a file that's cut short names no revision" {
  text = "milk\n{footer}"
  expect parsed(text[..each(0..text.size - 1)]).stamp is none
}

test "a file with two different revision lines names neither" {
  expect parsed("{footer}milk\n{footer.replace("7-", "8-")}").stamp is none
  expect parsed("{footer}milk\n{footer}").stamp == seventh
}

test "only UTF-8 text is read" {
  expect parse([0x63, 0xe8]) is none
  expect parse([0x63, 0x00]) is none
}

test "a revision line that has been retyped is an ordinary line" {
  saved = parsed(footer.replace("7-0000", each("7-", "07-0000", "70000")))
  expect saved.stamp is none and saved.lines().size == 2
}
