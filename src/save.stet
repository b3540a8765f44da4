// The plan's file as somebody saved it: its lines, and the revision that it says it started from.
import ./entry { Entry }

// Names one revision. The tag tells it from one of the same number in a history that was lost, or
// that belongs to another plan.
pub data Stamp { number: u32, tag: u32 }

// `appended` is how many of the entries were below the revision line.
pub data Save { entries: List<Entry>, appended: Size, stamp: Stamp?, uses_crlf: Bool }

const stamp_start = "Revision "
const stamp_end = " (please leave this line as it is)"

pub fn Stamp.name(self) -> Text { "{@number}-{@tag.hex(8)}" }

fn Stamp.from_name(name: Str) -> Stamp? {
  (number, some(tag)) = name.cut('-') else return none
  stamp = Stamp {
    number: try u32.of(try number.parse_digits(10)),
    tag: try u32.of(try tag.parse_digits(16)),
  }

  if stamp.name() == name { stamp } else { none }
}

fn stamp_in(line: Str) -> Stamp? {
  Stamp.from_name(try (try line.trim().strip_prefix(stamp_start)).strip_suffix(stamp_end))
}

// Returns none if the bytes aren't UTF-8 text.
pub fn parse(contents: [u8]) -> Save? {
  text = try contents.utf8()
  if text.has(0) { return none }

  var entries = List<Entry>(), stamps = List<Stamp>(), stamp_at: Size? = none
  for line in text.trim_prefix("\u{feff}").split('\n') {
    if stamp_in(line) is some(stamp) {
      stamps.push_unique(stamp)
      if entries.last()?.is_blank() == true { _ = entries.pop() }  // `file_text` wrote this too.
      stamp_at = entries.size
    } else {
      entries.push(Entry(line.trim_end_chars("\r")))
    }
  }

  drop_blank_end(edit entries)
  appended = if stamp_at is some(at) and at < entries.size { entries.size - at } else { 0 }

  // Text that was pasted together from several revisions didn't start from any one of them.
  stamp = if stamps is [only] { only } else { none }
  Save { entries, appended, stamp, uses_crlf: text.contains("\r\n") }
}

pub fn drop_blank_end(edit entries: List<Entry>) {
  while entries.last()?.is_blank() == true { _ = entries.pop() }
}

// The revision line comes last, so a save that was cut short has none, and can't be mistaken for
// someone deleting the rest of the file.
pub fn file_text(lines: [Text], stamp: Stamp, uses_crlf: Bool) -> Text {
  newline = if uses_crlf { "\r\n" } else { "\n" }
  var text = ""
  for line in lines { text.add("{line}{newline}") }
  text + "{newline}{stamp_start}{stamp.name()}{stamp_end}{newline}"
}
