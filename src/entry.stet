// One line of the plan's file, split into what it says and how it's dressed. Checking off an item
// changes only the second, which is how it's still known for the same item.
import unicode

// `before` has the indent, the bullet and the checkbox, and `after` the trailing spaces.
pub data Style { before: Text, after: Text, checkbox: Checkbox }

pub type Checkbox = absent | open | checked

pub data Entry { words: Text, style: Style }

const spaces = ascii_set(" \t")

// What people and their editors put between a checkbox's brackets.
table checkbox_holding(inside: Str) -> Checkbox {
  ""                       => :open
  "x" or "X" or "✓" or "✔" => :checked
  else                     => :absent
}

// Returns what follows a list's bullet, or none if the text has no bullet.
fn after_bullet(text: Str) -> Str? {
  start = text.trim_start_chars(spaces)
  start.strip_prefix("- ") else start.strip_prefix("* ")
}

fn cut_checkbox(text: Str) -> (Checkbox, Str) {
  opened = text.trim_prefix("-").strip_prefix("[") else return (:absent, text)
  (inside, some(rest)) = opened.cut(']') else return (:absent, text)
  checkbox = checkbox_holding(inside.trim())
  (checkbox, if checkbox is :absent { text } else { rest })
}

pub fn Entry.new(line: Str) -> Entry {
  (checkbox, rest) = cut_checkbox((after_bullet(line) else line).trim_start_chars(spaces))
  start = line.size - rest.trim_start_chars(spaces).size
  words = line[start..].trim_end_chars(spaces)
  Entry {
    words,
    style: Style { before: line[..start], after: line[start + words.size..], checkbox },
  }
}

pub fn Entry.text(self) -> Text { "{@style.before}{@words}{@style.after}" }

pub fn Entry.is_checked(self) -> Bool { @style.checkbox is :checked }

// A bullet or a checkbox with no words isn't a blank line.
pub fn Entry.is_blank(self) -> Bool { @words.is_blank() and @style.before.is_blank() }

// Whether it reads like a heading of any level. Only an Outline can say if it starts a section.
pub fn Entry.is_heading(self) -> Bool { @words.starts_with("#") or @is_shopping_heading() }

// A main heading has just one or two #s, and no bullet or checkbox.
pub fn Entry.is_main_heading(self) -> Bool {
  @style.before.is_blank() and @words.starts_with("#") and not @is_subheading()
}

pub fn Entry.is_subheading(self) -> Bool { @words.starts_with("###") }

pub fn Entry.is_shopping_heading(self) -> Bool {
  @style.before.is_blank() and @title() is "shopping" | "shopping list"
}

// The words as a heading's title, so that "## Method" and "METHOD:" are both "method".
pub fn Entry.title(self) -> Text { unicode.name_key(@words.trim_chars(ascii_set("#: \t"))) }
