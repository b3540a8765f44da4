// A plan and its history in memory, for tests of what saves do to it.
import ./adoption
import ./cookbook { Cookbook, Reading }
import ./entry { Entry }
import ./groceries { GroceryFile }
import ./lines { Line }
import ./plan { Plan }
import ./recipes
import ./repair
import ./revision { Revision }
import ./save

fn filed(readings: Map<Text, Reading>, shop: GroceryFile) -> Cookbook {
  Cookbook { readings, filed: Set.of(readings.keys()), groceries: shop }
}

pub const recipe_texts: List<(Text, Text)> = [
  ("chili", "- 500 g beef\n- 2 onions"),
  ("pie", "- 300 g beef"),
  ("soup", "- 3 leeks\n- 4 onions"),
]

fn first_recipes() -> Map<Text, Reading> {
  Map.of(recipe_texts, ((key, text)) => (key, Reading.ingredients(recipes.parse(text))))
}

// Splits a text at each "|", and gives the lines their positions as ids.
pub fn numbered(text: Str) -> List<Line> {
  parts = text.split('|').list()
  List.filled_by(parts.size, id => Line { id, entry: Entry(parts[id]), typed_on: none })
}

// What someone does about a row that's still to buy.
pub type Errand = wait | buy | leave_off

pub type Kitchen {
  pub revisions: List<Revision>,
  pub book: Map<Text, Reading>,
  pub shop: GroceryFile,
}

pub fn Kitchen.new(text: Str, shop: GroceryFile = :missing) -> Kitchen {
  plan = adoption.adopt(
    none,
    save.parse(text) else panic("it's text"),
    _ => filed(first_recipes(), shop),
  )
  Kitchen { revisions: [Revision(none, plan, text)], book: first_recipes(), shop }
}

pub fn Kitchen.latest(self) -> Revision { @revisions[@revisions.size - 1] }

// What an editor would load now.
pub fn Kitchen.open(self) -> Text { @latest().text() }

// The file without its revision line, and with "|" for a line break.
pub fn Kitchen.shown(self) -> Text { @latest().page.map(line => line.entry.text()).join("|") }

// Returns a save of the latest revision that has other lines. "|" is a line break.
pub fn Kitchen.with_lines(self, text: Str) -> Text {
  "{text.replace("|", "\n")}\n\nRevision {@open().split_text("Revision ")[1]}"
}

// As the watcher does, this ignores an untouched copy. A repeat of the last save only renews its
// message.
pub fn Kitchen.save(edit self, text: Str) {
  if @base_of(text)?.text() == text { return }
  if text != @latest().last_save {
    @merge(text)
    return
  }

  var plan = @latest().plan, messages = List<Text>()
  if @base_of(text) is none { messages.push(adoption.unknown_origin) }
  if text.lines().has("clear checked") { messages.push("nothing was cleared.") }
  plan.notify(messages.filter(message => plan.notices.has(message)))
  @commit(plan, text)
}

fn Kitchen.base_of(self, text: Str) -> Revision? {
  stamp = save.parse(text)?.stamp
  @revisions.first_where(revision => revision.stamp == stamp)
}

pub fn Kitchen.merge(edit self, text: Str) {
  saved = save.parse(text) else panic("it's text")
  plan = match @base_of(text) {
    some(base) => repair.apply(@latest().plan, base, saved, _ => filed(@book, @shop))
    none => adoption.adopt(@latest().plan, saved, _ => filed(@book, @shop))
  }

  @commit(plan, text)
}

// Follows any change to the book or the shop.
pub fn Kitchen.refresh(edit self) {
  var plan = @latest().plan
  plan.restock(_ => filed(@book, @shop))
  @commit(plan, @latest().last_save)
}

pub fn Kitchen.change_groceries(edit self, text: Str) {
  @shop = :usable(groceries.parse(text))
  @refresh()
}

fn Kitchen.commit(edit self, plan: Plan, last_save: Str) {
  if plan != @latest().plan { @revisions.push(Revision(@latest().stamp, plan, last_save)) }
}

// Opens the latest revision, replaces some of its text and saves it.
pub fn Kitchen.change(edit self, before: Str, after: Str) {
  expect @open().contains(before)
  @save(@open().replace(before, after))
}
