// What groceries.txt says: the shop's aisles, and which names are one thing.
import unicode
import ./entry { Entry }
import ./recipes

pub const file_name = "groceries.txt"

// An aisle is known by its title in lower case.
pub type Location = aisle(Text) | other | at_home

pub data Aisle { location: Location, title: Text }

// Other comes last, if there are any aisles at all.
pub fn with_other(take aisles: List<Aisle>) -> List<Aisle> {
  if not aisles.is_empty() { aisles.push(Aisle { location: :other, title: "Other" }) }
  aisles
}

pub fn Aisle.heading(self) -> Text { "### {@title}" }

pub data Thing { name: Text, later_names: List<Text>, location: Location }

pub data Groceries {
  aisles: List<Aisle> = [],
  things: List<Thing> = [],
  repeated_names: List<Text> = [],  // those that were dropped, since an earlier line had them
}

pub type GroceryFile = missing | usable(Groceries) | unusable(Text)

// Plurals that `recipes.without_plural` leaves apart. They can't be added there, since stored
// amounts are told apart by it.
const more_plurals: List<(Text, Text)> = [
  ("leave", "leaf"),
  ("loave", "loaf"),
  ("halve", "half"),
  ("sse", "s"),
  ("xe", "x"),
  ("che", "ch"),
  ("i", "y"),
]

// Names that differ only in case, spacing or the plural have one key.
pub fn key(name: Str) -> Text {
  stem = recipes.without_plural(unicode.name_key(tidied(name)))
  for (ending, replacement) in more_plurals {
    if stem.strip_suffix(ending) is some(start) { return "{start}{replacement}" }
  }

  stem
}

fn tidied(text: Str) -> Text { unicode.words(text).join(" ") }

pub fn location_under(heading: Str) -> Location {
  title = Entry(tidied(heading)).title()
  match title {
    "" | "other" => :other
    "at home" => :at_home
    else => :aisle(title)
  }
}

pub fn parse(text: Str) -> Groceries {
  var aisles = Map<Text, Aisle>(), things = List<Thing>(), location = Location.other
  var taken = Set<Text>(), repeated = Map<Text, Text>()
  for line in text.trim_prefix("\u{feff}").lines() {
    if line.trim_start().starts_with("#") {
      location = location_under(line)
      if location is :aisle(aisle) and not aisles.has(aisle) {
        aisles[aisle] = Aisle { location, title: tidied(line.trim_chars(ascii_set("#: \t"))) }
      }
    } else if recipes.item_in(line) is some(item) {
      var names = item.split('=').map(name => tidied(name)).filter(name => name != "")
      for name in names {
        if taken.has(key(name)) and not repeated.has(key(name)) { repeated[key(name)] = name }
      }

      names.retain(name => not taken.has(key(name)))
      taken.extend(names.map(name => key(name)))
      if names is [name, ..] {
        things.push(Thing { name, later_names: names[1..], location })
      }
    }
  }

  Groceries { aisles: aisles.values(), things, repeated_names: repeated.values() }
}

// Returns the singular of the first name if that's listed too, and otherwise the first name.
pub fn Thing.singular(self) -> Text {
  @later_names.first_where(name => name.size < @name.size and key(name) == key(@name)) else @name
}

// What a plan remembers of the file.
pub data Shop { last_usable: Groceries? = none, has_file: Bool = false }

pub fn Shop.after(take self, file: GroceryFile) -> Shop {
  match file {
    :usable(groceries) => Shop { last_usable: groceries, has_file: true }
    :unusable(_) => Shop { ..self, has_file: true }
    :missing => Shop { ..self, has_file: false }
  }
}

// Returns those that apply now.
pub fn Shop.groceries(self) -> Groceries {
  if @has_file and @last_usable is some(groceries) { groceries } else { Groceries {} }
}

pub fn Shop.problems(self, file: GroceryFile) -> List<Text> {
  repeats = @groceries().repeated_names
    .map(name => "{name} is on more than one line of {file_name}, so the first is used.")
  :unusable(reason) = file else return repeats
  outcome = if @last_usable is none { "it's ignored" } else { "the last usable one applies" }
  ["{file_name} can't be used ({reason}), so {outcome}."] + repeats
}
