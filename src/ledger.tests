// A slow, plain model of the computed items. It follows every onion and every 100 g of beef on its
// own, from the file's text alone, and uses none of the program's code.

pub table Dinner | dish: Str  | recipe: Str | batches: Int {
  pie            | "Pie"      | "Pie"       | 1
  chili          | "Chili"    | "Chili"     | 1
  two_chilis     | "Chili x2" | "Chili"     | 2
  soup           | "Soup"     | "Soup"      | 1
}

pub fn dinners_in(lines: [Text]) -> List<Dinner> {
  lines.filter_map(line => Dinner.all.first_where(dinner => line.ends_with(": {dinner.dish}")))
}

// Either no meal has a date, or each has a Monday's, after a comma.
fn week_of(meal: Str) -> Str? { meal.cut(':').0.cut(',').1 }

pub type Food = beef | leeks | onions

fn Food.words(self, count: Int, layout: Layout) -> Text {
  name = name_in(layout, self)
  if self is not :beef { return "{count} {name}" }
  if count < 10 { "{count * 100} g {name}" } else { "{F64(count) / 10.0} kg {name}" }
}

// What groceries.txt may be changed to.
pub table Layout | text: Str?                             | aisles: Str {
  missing        | none                                   | ""
  produce_first  | "# Produce\n- onions\n- leeks\n# Meat\n- beef" | "Produce Meat"
  meat_first     | "# Meat\n- minced beef = beef\n# Produce\n- onions" | "Meat Produce"
  beef_at_home   | "# At home\n- beef\n# Roots\n- onions" | "Roots"
  broken         | "\0"                                   | ""
}

table aisle_in(layout: Layout, food: Food) -> Str {
  :produce_first or :meat_first | :beef   => "Meat"
  :produce_first                | _       => "Produce"
  :meat_first                   | :onions => "Produce"
  :beef_at_home                 | :beef   => "At home"
  :beef_at_home                 | :onions => "Roots"
  _                             | _       => "Other"
}

fn name_in(layout: Layout, food: Food) -> Text {
  if (layout, food) is (:meat_first, :beef) { "minced beef" } else { food.name }
}

// The pieces in one batch of each of the kitchen's recipes.
table batch_of(recipe: Str, food: Food) -> Int {
  "Pie"   | :beef   => 3
  "Chili" | :beef   => 5
  "Chili" | :onions => 2
  "Soup"  | :leeks  => 3
  "Soup"  | :onions => 4
  _       | _       => 0
}

// What a recipe's file may be changed to, and the pieces in a batch, if it can be used.
pub table Rewrite | text: Str?                  | beef: Int? | onions: Int {
  less            | "- 100 g beef"              | 1          | 0
  more            | "- 6 onions\n- 0.7 kg beef" | 7          | 6
  no_beef         | "- 2 onions"                | 0          | 2
  empty           | ""                          | 0          | 0
  prose           | "ask Ann"                   | none       | 0
  removed         | none                        | none       | 0
}

// When less is needed, the pieces are kept in this order.
table State | box: Str {
  bought    | "- [x] "
  left_off  | ""
  to_buy    | "- [ ] "
}

// `meal` is the text of the line that it's for.
data Piece {
  serial: Int,
  meal: Text,
  recipe: Text,
  food: Food,
  state: State = :to_buy,
  changes: Int = 0,
}

data Row { words: Text, state: State, pieces: List<Piece>, aisle: Text }

fn Row.line(self) -> Text { "{@state.box}{@words}" }

pub type Ledger {
  pieces: List<Piece> = [],
  serial: Int = 0,
  pub readonly rewrites: Map<Text, Rewrite> = Map(),
  batches: Map<(Text, Food), Int> = Map(),  // those of the recipes on the menu
  pub readonly layout: Layout = :missing,   // the one that applies
  last_usable: Layout = :missing,
}

pub fn Ledger.lay_out(edit self, layout: Layout) {
  if layout is not :missing | :broken { @last_usable = layout }
  @layout = if layout is :missing { layout } else { @last_usable }
}

pub fn Ledger.aisles(self) -> List<Text> {
  "{@layout.aisles} Other".words().map(aisle => copy aisle)
}

pub fn Ledger.rewrite(edit self, recipe: Str, rewrite: Rewrite) { @rewrites[recipe] = rewrite }

fn Ledger.batch(self, recipe: Str, food: Food) -> Int {
  rewrite = @rewrites.get(recipe) else return batch_of(recipe, food)
  beef = rewrite.beef else return @batches.get((recipe, food)) else 0
  match food {
    :beef => beef
    :leeks => 0
    :onions => rewrite.onions
  }
}

pub fn Ledger.new(lines: [Text]) -> Ledger {
  var ledger = Ledger {}
  ledger.follow_meals(lines)
  ledger
}

// Each meal keeps the pieces that it still needs, whatever happens to the others. One that needs
// more takes what the others of its week let go, before any new ones.
pub fn Ledger.follow_meals(edit self, lines: [Text]) {
  var spare = replace(edit @pieces, []).sorted_by(piece => (Int(piece.state), piece.serial))
  var batches = Map<(Text, Food), Int>(), lacking = List<Piece>()
  for meal in lines {
    dinner = dinners_in([meal]).first() else continue
    for food in Food.all {
      batches[(dinner.recipe, food)] = @batch(dinner.recipe, food)
      for _ in 0..dinner.batches * @batch(dinner.recipe, food) {
        if spare.find_where(piece => piece.meal == meal and piece.food == food) is some(at) {
          @pieces.push(spare.remove(at))
        } else {
          @serial += 1
          lacking.push(Piece { serial: @serial, meal, recipe: dinner.recipe, food })
        }
      }
    }
  }

  for new in lacking {
    found = spare.find_where(
      piece => (piece.recipe, piece.food, week_of(piece.meal))
        == (new.recipe, new.food, week_of(new.meal))
    )
    @pieces.push(if found is some(at) { Piece { ..spare.remove(at), meal: new.meal } } else { new })
  }

  recipes = dinners_in(lines).map(dinner => copy dinner.recipe)
  @pieces.sort_by(piece => recipes.find(piece.recipe) else panic("it's on the menu"))
  @batches = batches
}

fn Ledger.rows(self) -> List<Row> {
  var rows = List<Row>()
  for food in Food.all {
    for state in State.all {
      pieces = @pieces.filter(piece => piece.food == food and piece.state == state)
      titles = Set.of(pieces.map(piece => piece.recipe)).keys().join(", ")
      if not pieces.is_empty() {
        words = "{food.words(pieces.size, @layout)} (for {titles})"
        rows.push(Row { words, state, pieces, aisle: aisle_in(@layout, food) })
      }
    }
  }

  rows
}

pub fn Ledger.count_left_off(self, food: Food) -> Int {
  @pieces.count(piece => piece.food == food and piece.state is :left_off)
}

fn Ledger.rows_left_off(self) -> List<Row> {
  @rows().filter(row => row.state is :left_off and row.aisle != "At home")
}

fn Ledger.rows_at_home(self) -> List<Row> { @rows().filter(row => row.aisle == "At home") }

fn Ledger.rows_listed(self) -> List<Row> {
  rows = @rows().filter(row => row.state is not :left_off)
  @aisles().flat_map(aisle => rows.filter(row => row.aisle == aisle))
}

pub fn Ledger.count_rows_in(self, aisle: Str) -> Int {
  @rows_listed().count(row => row.aisle == aisle)
}

pub const at_home_message = "> Watcher: should be at home: beef."

const left_off_start = "> Watcher: left off the list: "

pub fn is_left_off_message(line: Str) -> Bool { line.starts_with(left_off_start) }

// The lines that the file has to show.
pub fn Ledger.lines(self) -> List<Text> {
  var lines = @rows_listed().map(row => row.line())
  names = @rows_left_off().map(row => name_in(@layout, row.pieces[0].food)).sorted().join(", ")
  if names != "" {
    lines.insert(0, "{left_off_start}{names}. Delete this line to undo that.")
  }

  if not @rows_at_home().is_empty() { lines.insert(0, at_home_message) }
  lines
}

// Takes in a save of these lines, from a copy that showed `loaded`.
pub fn Ledger.follow_save(edit self, loaded: Ledger, lines: [Text], is_latest: Bool) {
  shown = loaded.lines()
  if_deleted: State = if lines.has("## Shopping") { :left_off } else { :to_buy }
  for row in loaded.rows_listed().filter(row => not lines.has(row.line())) {
    toggled = Row { ..row, state: if row.state is :bought { :to_buy } else { :bought } }
    text = toggled.line()
    was_toggled = lines.count(line => line == text) > shown.count(line => line == text)
    @set_state(row, if was_toggled { toggled.state } else { if_deleted })
  }

  if not lines.any(line => is_left_off_message(line)) {
    for row in loaded.rows_left_off() { @set_state(row, :to_buy) }
  }

  if is_latest and not lines.has("## Shopping") {
    for row in loaded.rows_at_home() { @set_state(row, :to_buy) }
  }
}

// Takes in a save with no revision line, after which the file had the lines `after`. A meal that it
// brings back may come with its checked row, which counts for no piece that was already there.
pub fn Ledger.follow_unknown_save(edit self, lines: [Text], after: [Text]) {
  earlier = copy self
  @follow_meals(after)
  for row in @rows().filter(row => lines.has("{State.bought.box}{row.words}")) {
    if row.state is :to_buy and earlier.rows().all(other => other.words != row.words) {
      @set_state(
        Row { ..row, pieces: row.pieces.filter(piece => piece.serial > earlier.serial) },
        :bought,
      )
    }
  }
}

fn Ledger.set_state(edit self, seen: Row, state: State) {
  if state == seen.state { return }

  changes_seen = Map.of(seen.pieces, piece => (piece.serial, piece.changes))
  for edit piece in @pieces {
    changes = changes_seen.get(piece.serial) else continue
    wins_anyway = (piece.state, state) is (:bought, :left_off) | (:left_off, :to_buy)
    if changes == piece.changes or wins_anyway {
      piece.state = state
      piece.changes += 1
    }
  }
}
