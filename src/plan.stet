// One version of the plan, and the page that shows it.
import bytes { Bytes }
import ./cookbook { Cookbook }
import ./entry { Entry }
import ./groceries { Aisle, GroceryFile, Location, Shop }
import ./lines { Line }
import ./meals { Dish }
import ./near_misses
import ./outline { Outline }
import ./portions { Mark, Portion }
import ./rows { Row, rows_for }
import ./shopping { Need, is_stocked, needs_of }

pub data Plan {
  lines: List<Line> = [],
  needs: List<Need> = [],
  problems: List<Text> = [],         // with the files or the meals, for as long as they last
  notices: Map<Text, Size> = Map(),  // about saves, each with `next_id` as it was just afterwards
  uses_crlf: Bool = false,
  next_id: Size = 0,  // for lines, portions and notices
  shop: Shop = Shop {},

  // What changes to the shop have replaced, to know it in a save that has no revision line.
  past_headings: Set<Text> = Set(),
  past_rows: Set<Text> = Set(),
}

pub Plan is Bytes {
  version = 2

  fn upgrade(take old: PlanV1) -> Plan {
    dates = Map.of(old.lines, line => (line.id, meals.date_of(line.entry)))
    for edit need in old.needs {
      for edit portion in need.portions {
        for edit each in portion.allotments {
          if dates.get(each.meal.line) is some(date) { each.meal.date = date }
        }
      }
    }

    Plan {
      lines: old.lines,
      needs: old.needs,
      problems: old.problems,
      notices: Map.of(old.notices, text => (text, old.next_id)),
      uses_crlf: old.uses_crlf,
      next_id: old.next_id,
    }
  }
}

// A plan as it was stored before meals had dates, and before notices said when they were given.
data PlanV1 {
  lines: List<Line> = [],
  needs: List<Need> = [],
  problems: List<Text> = [],
  notices: List<Text> = [],
  uses_crlf: Bool = false,
  next_id: Size = 0,
}

pub PlanV1 is Bytes

// This isn't a claim on the type, which would compare every pair of lines whenever one is read.
pub spec fn Plan.has_own_ids(self) -> Bool {
  lines.have_own_ids(@lines, @next_id) and shopping.have_own_ids(@needs, @next_id)
}

// Whether the portion's id stood for at least as much of the same need.
pub spec fn had_portion(needs: [Need], need: Need, portion: Portion) -> Bool {
  any was in needs {
    shopping.is_same(need, was)
      and any other in was.portions { other.id == portion.id and other.amount >= portion.amount }
  }
}

// Whether each id that an earlier plan had given out still stands for the same thing, or for
// nothing, and each notice that has been given since is known for a later one.
pub spec fn Plan.follows(self, earlier: Plan) -> Bool {
  keeps_lines = every line in @lines {
    line.id >= earlier.next_id or lines.holds(earlier.lines, line)
  }

  keeps_portions = every need in @needs {
    every portion in need.portions {
      portion.id >= earlier.next_id or had_portion(earlier.needs, need, portion)
    }
  }

  has_later_notices = every text, given in @notices {
    given > earlier.next_id or earlier.notices.get(text) == given
  }

  @next_id >= earlier.next_id
    and has_later_notices
    and keeps_lines
    and keeps_portions
    and (@has_own_ids() or not earlier.has_own_ids())
}

// So the latest plan follows that of any old copy, however many came between.
pub proof fn follows_across_revisions(first: Plan, second: Plan, third: Plan) {
  require second.follows(first), third.follows(second)
  claim third.follows(first)
}

// An id in an old copy never stands for other words, or for more than the copy showed.
pub proof fn ids_keep_their_meaning(base: Plan, latest: Plan) {
  require base.has_own_ids(), latest.follows(base)
  claim every seen in base.lines {
    every line in latest.lines {
      if line.id == seen.id { line.entry.words == seen.entry.words }
    }
  }

  claim every was in base.needs {
    every need in latest.needs {
      every seen in was.portions {
        every portion in need.portions {
          if portion.id == seen.id {
            shopping.is_same(need, was) and portion.amount <= seen.amount
          }
        }
      }
    }
  }
}

// A line of the file, and what it stands for.
pub data PageLine { entry: Entry, source: Source }

pub type Source =
  | handwritten(Size)
  | row(List<Portion>)
  | left_off(List<Portion>)
  | message
  | at_home(List<Portion>)
  | heading(Location)

const message_start = "> Watcher: "

pub fn is_message(entry: Entry) -> Bool { entry.words.starts_with(message_start) }

// Applies marks, by portion, that were made on this very plan's rows. No meal can have moved since,
// so each covers its whole portion. Marks from a copy of some revision need `mark_from`.
pub fn Plan.mark_whole(edit self, marks: Map<Size, Mark>) {
  claim @lines == old @lines
  claim @needs.size == old @needs.size
  claim every at, need in old @needs {
    @needs[at].portions == need.portions.map(portion => portion.marked(marks.get(portion.id)))
  }

  claim @follows(old self)

  for edit need in @needs {
    need.portions = need.portions.map(portion => portion.marked(marks.get(portion.id)))
  }
}

// Applies the marks that were made on a copy of `base`. Meals may have moved since, so a mark may
// reach just a part of its portion, which is then split.
pub fn Plan.mark_from(edit self, base: Plan, marks: Map<Size, Mark>) {
  claim @lines == old @lines
  claim @needs.size == old @needs.size
  claim every at, was in old @needs {
    @needs[at] == Need { ..was, portions: @needs[at].portions }
      and every portion in @needs[at].portions {
        portions.comes_from(portion, was.portions, marks, old @next_id)
      }
  }

  // An amount that has no mark stays just as it is, and a split never doubles one that has.
  claim every at, was in old @needs {
    portions.keeps_unmarked(@needs[at].portions, was.portions, marks)
  }

  claim if (old self).has_own_ids() { shopping.are_real_splits(@needs, old @needs, old @next_id) }
  claim @follows(old self)

  seen = base.portions_by_id()
  for at in 0..@needs.size {
    invariant @next_id >= old @next_id and @needs.size == old @needs.size
    invariant every later in at..@needs.size { @needs[later] == (old @needs)[later] }
    invariant every done, was in (old @needs)[..at] {
      @needs[done] == Need { ..was, portions: @needs[done].portions }
        and every portion in @needs[done].portions {
          portions.comes_from(portion, was.portions, marks, old @next_id)
        }
    }

    invariant every done, was in (old @needs)[..at] {
      portions.keeps_unmarked(@needs[done].portions, was.portions, marks)
    }

    invariant every done, was in (old @needs)[..at] {
      if (old self).has_own_ids() {
        portions.are_real_splits(@needs[done].portions, was.portions, old @next_id)
      }
    }

    invariant if (old self).has_own_ids() { shopping.have_own_ids(@needs, @next_id) }

    @needs[at].portions = portions.marked_from(@needs[at].portions, marks, seen, edit @next_id)
  }
}

// Whether the portion with this id was once a part of the one with the other.
pub spec fn Plan.has_split(self, id: Size, earlier_id: Size) -> Bool {
  any need in @needs {
    any portion in need.portions { portion.id == id and portion.split_from.has(earlier_id) }
  }
}

// Extends the marks of a copy of `base` to what has since been split off their portions.
pub fn Plan.extend_marks(self, base: Plan, marks: Map<Size, Mark>) -> Map<Size, Mark> {
  claim every id, _ in result {
    marks.has(id) or any earlier_id, _ in marks { @has_split(id, earlier_id) }
  }

  seen = base.portions_by_id()
  var extended = copy marks
  for need in @needs {
    for portion in need.portions {
      if marks.get(portion.id_among(seen)) is some(mark) { extended[portion.id] = mark }
    }
  }

  extended
}

pub fn Plan.line_ids(self) -> Set<Size> { Set.of(@lines.map(line => line.id)) }

pub fn Plan.portions_by_id(self) -> Map<Size, Portion> {
  Map.of(@needs.flat_map(need => need.portions), portion => (portion.id, portion))
}

// Adds messages about the save that's being taken in. Each uses up an id, so that every copy from
// before this save has a lower `next_id`, even if the save changed nothing else.
pub fn Plan.notify(edit self, texts: [Text]) {
  claim identical(self, Plan { ..old self, notices: @notices, next_id: @next_id })
  claim @follows(old self)
  claim every text, _ in old @notices { @notices.has(text) }
  claim every text in texts { @notices.get(text) is some(given) and given > old @next_id }

  for text in texts {
    @next_id += 1
    @notices[text] = @next_id
  }
}

// Clears the messages about the saves that came before a copy of `base` was made.
pub fn Plan.clear_notices_seen_in(edit self, base: Plan) {
  @notices.retain((text, given) => given > base.next_id or not base.notices.has(text))
}

// Brings the computed items up to date. `read_recipes` is given the keys of those on the menu.
pub fn Plan.restock(edit self, read_recipes: fn([Text]) -> Cookbook) {
  // Whatever the meals and the recipes say, the handwritten lines are left alone.
  claim @lines == old @lines
  claim shopping.are_carried_over_or_new(@needs, old @needs, old @next_id)
  claim if (old self).has_own_ids() { shopping.spare_each_meal(@needs, old @needs) }
  claim if (old self).has_own_ids() { shopping.stay_within_a_week(@needs, old @needs) }
  claim @follows(old self)

  menu = @menu()
  cookbook = read_recipes(menu.keys())
  @follow_groceries(cookbook.groceries)
  restocked = shopping.restock(@needs, menu, cookbook, edit @next_id)
  @needs = restocked.needs
  @problems = restocked.problems
    + near_misses.problems(@lines, cookbook.filed)
    + @shop.problems(cookbook.groceries)
}

pub fn Plan.follow_groceries(edit self, file: GroceryFile) {
  claim identical(self, Plan {
    ..old self,
    shop: @shop,
    past_headings: @past_headings,
    past_rows: @past_rows,
  })

  shop = @shop.after(file)
  if shop == @shop { return }
  earlier_rows = @row_words()
  @past_headings.add_all(@headings())
  @shop = shop
  @past_rows.add_all(earlier_rows.difference(@row_words()))
}

pub fn Plan.row_words(self) -> Set<Text> { Set.of(@rows().map(row => row.words)) }

// These include the headings of empty aisles.
pub fn Plan.headings(self) -> Set<Text> {
  Set.of(groceries.with_other(@shop.groceries().aisles).map(aisle => aisle.heading()))
}

fn Plan.menu(self) -> Map<Text, List<Dish>> { meals.menu(@lines) }

// However the lines change, a recipe whose own dishes are the same keeps its amounts and its
// checks. This is only here to be proved.
pub fn other_meals_are_left_alone(
  take plan: Plan,
  changed: List<Line>,
  cookbook: Cookbook,
  recipe: Text,
) -> ProofOnly<Bool> {
  proved require plan.has_own_ids()
  claim result

  proof unfold Plan.restock
  menu = plan.menu()
  plan.restock(_ => cookbook)
  spec before = needs_of(plan.needs, recipe)
  prove if menu.has(recipe) {
    is_stocked(before, menu[recipe], cookbook.get(recipe))
  } else {
    before.size == 0
  }

  plan.lines = changed
  new_menu = plan.menu()
  plan.restock(_ => cookbook)
  spec after = needs_of(plan.needs, recipe)
  prove if not new_menu.has(recipe) { after.size == 0 }

  proof_only(new_menu.get(recipe) != menu.get(recipe) or after == before)
}

// While the recipes read the same, a second look finds nothing to change, and so nothing to write.
// This is only here to be proved.
pub fn comes_to_rest(take plan: Plan, cookbook: Cookbook) -> Bool {
  proved require plan.has_own_ids()
  claim result

  proof unfold Plan.restock
  plan.restock(_ => cookbook)
  first = copy plan
  plan.restock(_ => cookbook)
  plan == first
}

// Whatever groceries.txt is changed to, every line, amount and check stays as it was. Changing it
// back restores all that the page is made from. This is only here to be proved.
pub fn groceries_only_change_the_view(
  take plan: Plan,
  cookbook: Cookbook,
  changed: GroceryFile,
) -> Bool {
  proved require plan.has_own_ids()
  claim result

  proof unfold Plan.restock
  proof unfold shopping.is_menu_stocked
  plan.restock(_ => cookbook)
  first = copy plan
  plan.restock(_ => Cookbook { ..cookbook, groceries: changed })
  if plan.lines != first.lines or plan.needs != first.needs { return false }

  plan.restock(_ => cookbook)
  has_same_shop =
    plan.shop.groceries() == first.shop.groceries() and plan.problems == first.problems
  plan.lines == first.lines
    and plan.needs == first.needs
    and plan.notices == first.notices
    and (has_same_shop or cookbook.groceries is :unusable(_))
}

pub fn Plan.ensure_shopping_heading(edit self) {
  claim every line in old @lines { @lines.has(line) }
  claim @follows(old self)

  if @lines.any(line => line.entry.is_shopping_heading()) { return }
  if @lines.last()?.entry.is_blank() == false { @append("") }
  @append("## Shopping")
}

fn Plan.append(edit self, text: Str) {
  @lines.push(Line { id: @next_id, entry: Entry(text), typed_on: none })
  @next_id += 1
}

// The handwritten lines, with the watcher's own just below the first shopping heading.
pub fn Plan.page(self) -> List<PageLine> {
  // No handwritten line is hidden or doubled, whatever has become of its aisle.
  claim every line in @lines {
    result.has(PageLine { entry: line.entry, source: :handwritten(line.id) })
  }

  claim result.count(line => line.source is :handwritten(_)) == @lines.size

  // The aisles only arrange the shopping section. All that's above it or below it stays there.
  claim @outline().list_bounds() is (start, end)
    and result.first_items(start) == @lines[..start].map(handwritten)
    and result.last_items(@lines.size - end) == @lines[end..].map(handwritten)

  (start, end) = @outline().list_bounds()
  (above, below) = (@lines[..start].map(handwritten), @lines[end..].map(handwritten))
  prove above.count(line => line.source is :handwritten(_)) == start
  above + @list(@lines[start..end]) + below
}

fn Plan.outline(self) -> Outline { Outline.of(@lines, line => line.entry) }

fn handwritten(line: Line) -> PageLine {
  PageLine { entry: line.entry, source: :handwritten(line.id) }
}

// What's below the shopping heading, given the handwritten lines of its section.
fn Plan.list(self, own: [Line]) -> List<PageLine> {
  claim every line in own { result.has(handwritten(line)) }
  claim result.count(line => line.source is :handwritten(_)) == own.size

  rows = @rows()
  listed = rows.filter(row => row.location is not :at_home and row.status is not :left_off)
  aisles = @aisles_in_use(listed, own)

  // The page is sorted by rank. An aisle's is its position, and what has no aisle comes last.
  var ranks = Map<Location, Int>()
  var ranked = @messages(rows).map(line => (message_rank, line))
  for at, aisle in aisles {
    invariant every each in ranked { each.1.source is not :handwritten(_) }

    ranks[aisle.location] = at
    ranked.push((at, PageLine { entry: Entry(aisle.heading()), source: :heading(aisle.location) }))
  }

  last_rank = max(aisles.size - 1, 0)
  ranked += listed.map(row => (ranks.get(row.location) else last_rank, row_line(row)))

  prove every each in ranked { each.1.source is not :handwritten(_) }
  for at, line in own {
    invariant ranked.count(each => each.1.source is :handwritten(_)) == at

    ranked.push((ranks.get(line.location) else last_rank, handwritten(line)))
  }

  ranked.sort_by(((rank, _)) => rank)
  ranked.map(((_, line)) => line)
}

const message_rank = -1

fn Plan.aisles_in_use(self, listed: [Row], own: [Line]) -> List<Aisle> {
  var in_use = Set.of(listed.map(row => row.location))
  for line in own {
    if line.location is :aisle(_) and not line.entry.is_blank() { in_use.add(line.location) }
  }

  groceries.with_other(@shop.groceries().aisles.filter(aisle => in_use.has(aisle.location)))
}

fn row_line(row: Row) -> PageLine {
  checkbox = if row.status is :checked { "[x]" } else { "[ ]" }
  PageLine { entry: Entry("- {checkbox} {row.words}"), source: :row(row.portions) }
}

fn message(text: Str, source: Source = :message) -> PageLine {
  PageLine { entry: Entry("{message_start}{text}"), source }
}

pub fn Plan.rows(self) -> List<Row> {
  things = @shop.groceries().things

  // Only a thing's row needs the menu, for its exact total.
  rows_for(@needs, things, if things.is_empty() { Map() } else { @menu() })
}

// A thing is named once, however many rows it has.
fn names_of(rows: [Row]) -> Text {
  var named = Set<Size>()
  rows.filter(row => row.thing.map(at => named.add(at)) else true).map(row => row.name).join(", ")
}

fn Plan.messages(self, rows: [Row]) -> List<PageLine> {
  claim every line in result { line.source is not :handwritten(_) }

  var page = (@notices.keys() + @problems).map(text => message(text))

  at_home = rows.filter(row => row.location is :at_home)
  if not at_home.is_empty() {
    source = Source.at_home(at_home.flat_map(row => row.portions))
    page.push(message("should be at home: {names_of(at_home)}.", source))
  }

  // Deleted rows stay in sight, or something could be missing from the list with no way to tell.
  left_off = rows.filter(row => row.status is :left_off and row.location is not :at_home)
  if not left_off.is_empty() {
    names = names_of(left_off)
    source = Source.left_off(left_off.flat_map(row => row.portions))
    page.push(message("left off the list: {names}. Delete this line to undo that.", source))
  }

  page
}
