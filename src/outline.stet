// How a family divides its plan, as into this week, the next and the shopping list.
//
// A *section* starts at each main heading, and at the first shopping heading, however that's
// written. The lines above them all are a section too. The *list* is the shopping section without
// its heading.
import ./entry { Entry }
import ./meals

// The sections of some lines. They're numbered from 0, which is the one with no heading.
pub type Outline {
  pub readonly sections: List<Size> = [],  // by line
  pub readonly shopping: Size? = none,
  starts: List<Size> = [],  // the positions of the headings
}
  claim @starts.size <= @sections.size and (@shopping else 0) <= @starts.size
  claim every at, start in @starts {
    start < @sections.size and (at == 0 or @starts[at - 1] < start)
  }

pub fn Outline.new(entries: [Entry]) -> Outline { Outline.of(entries, entry => entry) }

pub fn Outline.of<T>(lines: [T], entry_of: fn(T) -> read Entry) -> Outline {
  var outline = Outline {}
  for line in lines { outline.add(entry_of(line)) }
  outline
}

pub fn Outline.add(edit self, entry: Entry) {
  starts_shopping = @shopping is none and entry.is_shopping_heading()
  if starts_shopping or entry.is_main_heading() { @starts.push(@sections.size) }
  if starts_shopping { @shopping = @starts.size }
  @sections.push(@starts.size)
}

pub fn Outline.section_count(self) -> Size { @starts.size + 1 }

pub fn Outline.heading_of(self, section: Size) -> Size? {
  if section == 0 { none } else { @starts[section - 1] }
}

// Returns the position of each section's heading.
pub fn Outline.headings(self) -> List<Size?> {
  List.filled_by(@section_count(), section => @heading_of(section))
}

pub fn Outline.starts_section(self, at: Size) -> Bool { @heading_of(@sections[at]) == at }

pub fn Outline.is_in_shopping(self, at: Size) -> Bool { @sections[at] == @shopping }

// Returns where the lines below a section's heading start, and where they end.
pub fn Outline.bounds_of(self, section: Size) -> (Size, Size) {
  claim result.0 <= result.1 <= @sections.size

  ((@heading_of(section) else -1) + 1, @starts.get(section) else @sections.size)
}

// With no shopping heading, the list is empty, and below the last line.
pub fn Outline.list_bounds(self) -> (Size, Size) {
  claim result.0 <= result.1 <= @sections.size

  if @shopping is some(section) { @bounds_of(section) } else { (@sections.size, @sections.size) }
}

// A caption is a heading, or plain words that may be serving as one, such as "Next week".
pub fn is_caption(entry: Entry) -> Bool {
  has_words = not entry.words.trim_chars(ascii_set("-=_*")).is_blank()  // It's no underline.
  has_words and entry.style.before.is_blank() and meals.meal_in(entry) is none
}

// How much of the plan a line stands over. A line that's reworded usually keeps its rank.
pub fn rank(entry: Entry) -> Int {
  if not is_caption(entry) { 0 } else if entry.is_heading() { 2 } else { 1 }
}

// Returns the title that each line stands under, which tells apart two lines in the same words.
// For a meal, that's the nearest caption above it in its section. For a "##" heading, it's the
// nearest "#" heading above it. The title is "" if there's no such line. Any other kind of line
// gets none, as does the shopping heading.
pub fn captions(entries: [Entry]) -> List<Text?> {
  outline = Outline(entries)
  var caption = "", part = "", found = List.filled<Text?>(entries.size, none)
  for at, entry in entries {
    if outline.starts_section(at) {
      caption = ""
      if outline.is_in_shopping(at) { continue }
      if entry.words.starts_with("##") { found[at] = part } else { part = entry.title() }
    } else if meals.meal_in(entry) is not none {
      found[at] = caption
    } else if is_caption(entry) {
      caption = entry.title()
    }
  }

  found
}
