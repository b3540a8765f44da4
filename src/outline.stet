// How a family divides its plan, as into this week and the next.
import ./entry { Entry }
import ./meals

// A caption is a heading, or plain words that may be serving as one, such as "Next week".
pub fn is_caption(entry: Entry) -> Bool {
  has_words = not entry.words.trim_chars(ascii_set("-=_*")).is_blank()  // It's no underline.
  has_words and entry.style.before.is_blank() and meals.meal_in(entry) is none
}

// How much of the plan a line stands over. A line that's reworded usually keeps its rank.
pub fn rank(entry: Entry) -> Int {
  if not is_caption(entry) { 0 } else if entry.is_heading() { 2 } else { 1 }
}

// Returns, for each meal, the title of the nearest caption above it in its section. A heading with
// two
// #s gets that of the nearest with one, and other lines get none.
pub fn captions(entries: [Entry]) -> List<Text?> {
  outline = Outline(entries)
  var caption = "", part = "", found = List.filled<Text?>(entries.size, none)
  for at, entry in entries {
    if outline.is_heading(at) {
      caption = ""
      if outline.sections[at] == outline.shopping { continue }
      if entry.words.starts_with("##") { found[at] = part } else { part = entry.title() }
    } else if is_caption(entry) {
      caption = entry.title()
    } else if meals.meal_in(entry) is not none {
      found[at] = caption
    }
  }

  found
}

// Whether a line is above the shopping section, in it or below it.
pub type Section = above | shopping | below

// Returns the section of a line, given that of the line above it.
pub fn Section.next(self, entry: Entry) -> Section {
  match self {
    :above if entry.is_shopping_heading() => :shopping
    :shopping if ends_section(entry) => :below
    else => self
  }
}

// A heading with three or more #s, such as an aisle's, is a part of the section.
pub fn ends_section(entry: Entry) -> Bool {
  entry.style.before.is_blank()
    and entry.words.starts_with("#")
    and not entry.words.starts_with("###")
}

// The sections of some lines. They're numbered from 0, which is all that's above the first heading.
pub data Outline {
  sections: List<Size> = [],       // by line
  headings: List<Size?> = [none],  // their positions, by section
  shopping: Size? = none,
}

pub fn Outline.new(entries: [Entry]) -> Outline {
  var outline = Outline {}
  for entry in entries { outline.add(entry) }
  outline
}

pub fn Outline.add(edit self, entry: Entry) {
  starts_shopping = @shopping is none and entry.is_shopping_heading()
  if starts_shopping { @shopping = @headings.size }
  if starts_shopping or ends_section(entry) { @headings.push(@sections.size) }
  @sections.push(@headings.size - 1)
}

pub fn Outline.is_heading(self, at: Size) -> Bool { @headings[@sections[at]] == at }

// Returns where the lines below the shopping heading start, and where its section ends.
pub fn list_bounds(entries: [Entry]) -> (Size, Size) {
  claim result.0 <= result.1 <= entries.size

  top = entries.find_where(entry => entry.is_shopping_heading())
    else return (entries.size, entries.size)
  below = entries[top + 1..]
  (top + 1, top + 1 + (below.find_where(ends_section) else below.size))
}
