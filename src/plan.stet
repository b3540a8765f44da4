// One version of the plan, and the page that shows it.
import ./entry { Entry }
import ./lines { Line }
import ./meals
import ./portions { Mark, Portion }
import ./shopping { Cookbook, Need }

pub data Plan {
  lines: List<Line> = [],
  needs: List<Need> = [],
  problems: List<Text> = [],  // with the recipes, for as long as they last
  notices: List<Text> = [],   // about saves, until someone who has seen them saves
  uses_crlf: Bool = false,
  next_id: Size = 0,  // for lines and portions
}

// A line of the file, and what it stands for.
pub data PageLine { entry: Entry, source: Source }

pub type Source = handwritten(Size) | row(List<Portion>) | left_off(List<Portion>) | message

const message_start = "> Watcher: "

pub fn is_message(entry: Entry) -> Bool { entry.words.starts_with(message_start) }

// `marks` is by portion.
pub fn Plan.mark(edit self, marks: Map<Size, Mark>) {
  claim @lines == old @lines
  claim @needs.size == old @needs.size
  claim every at, need in old @needs {
    @needs[at].portions == need.portions.map(portion => portion.marked(marks.get(portion.id)))
  }

  for edit need in @needs {
    need.portions = need.portions.map(portion => portion.marked(marks.get(portion.id)))
  }
}

// Brings the computed items up to date. `read_recipes` is given the keys of those on the menu.
pub fn Plan.restock(edit self, read_recipes: fn([Text]) -> Cookbook) {
  // Whatever the meals and the recipes say, the handwritten lines are left alone.
  claim @lines == old @lines

  menu = meals.menu(@lines.map(line => line.entry))
  restocked = shopping.restock(@needs, menu, read_recipes(menu.keys()), edit @next_id)
  (@needs, @problems) = (restocked.needs, restocked.problems)
}

pub fn Plan.ensure_shopping_heading(edit self) {
  claim every line in old @lines { @lines.has(line) }

  if @lines.any(line => line.entry.is_shopping_heading()) { return }
  if @lines.last()?.entry.is_blank() == false { @append("") }
  @append("## Shopping")
}

fn Plan.append(edit self, text: Str) {
  @lines.push(Line { id: @next_id, entry: Entry(text), typed_on: none })
  @next_id += 1
}

// The handwritten lines, with the watcher's own just below the first shopping heading.
pub fn Plan.page(self) -> List<PageLine> {
  handwritten = @lines.map(line => PageLine { entry: line.entry, source: :handwritten(line.id) })
  heading = @lines.find_where(line => line.entry.is_shopping_heading())
  split = heading.map(at => at + 1) else @lines.size
  handwritten[..split] + @computed_lines() + handwritten[split..]
}

fn message(text: Str, source: Source = :message) -> PageLine {
  PageLine { entry: Entry("{message_start}{text}"), source }
}

fn Plan.computed_lines(self) -> List<PageLine> {
  rows = shopping.rows(@needs)
  var page = (@notices + @problems).map(text => message(text))

  // Deleted rows stay in sight, or something could be missing from the list with no way to tell.
  left_off = rows.filter(row => row.status is :left_off)
  if not left_off.is_empty() {
    names = left_off.map(row => row.name).join(", ")
    source = Source.left_off(left_off.flat_map(row => row.portions))
    page.push(message("left off the list: {names}. Delete this line to undo that.", source))
  }

  for row in rows {
    checkbox = match row.status {
      :checked => "[x]"
      :open => "[ ]"
      :left_off => continue
    }

    page.push(PageLine { entry: Entry("- {checkbox} {row.words}"), source: :row(row.portions) })
  }

  page
}
