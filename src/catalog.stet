// Finds the things of groceries.txt in the recipes' own words.
import unicode
import ./groceries { Location, Thing }
import ./words { words_in }
import ./recipes { Ingredient }
import ./units { Unit }

// A name of the thing at this position. A bare count of it stands for `factor` of `unit`.
data Name { thing: Size, length: Size, unit: Unit, factor: Int }

pub type Catalog {
  pub readonly things: [Thing],
  names: Map<Text, Name> = Map(),    // by key
  phrases: Map<Text, Name> = Map(),  // by the key of their words alone
  phrase_sizes: Set<Size> = Set(),   // in words
}

pub fn Catalog.new(things: [Thing]) -> Catalog {
  var catalog = Catalog { things }
  for at, thing in things {
    catalog.add(thing.name, at, none)
    for name in thing.later_names { catalog.add(name, at, unit_ending(name)) }
  }

  catalog
}

fn unit_ending(name: Str) -> (Unit, Int)? { units.unit_named(try unicode.words(name).last()) }

fn Catalog.add(edit self, text: Str, thing: Size, counts: (Unit, Int)?) {
  (unit, factor) = counts else (Unit.count, 1)
  name = Name { thing, length: text.char_count(), unit, factor }
  words = words_in(text)
  _ = @names.get_or_insert(groceries.key(text), name)
  _ = @phrases.get_or_insert(groceries.key(words.join(" ")), name)
  if not words.is_empty() { @phrase_sizes.add(words.size) }
}

// An ingredient as one of the things. Each 1 of its amount stands for `factor` of `unit`.
pub data Match { thing: Size, unit: Unit, factor: Int }

pub fn Catalog.find(self, ingredient: Ingredient) -> Match? {
  if @things.is_empty() or ingredient.has_own_words() { return none }
  Name { thing, unit, factor, .. } = try @longest_name_starting(ingredient.name)
  if ingredient.unit is :count { return Match { thing, unit, factor } }
  Match { thing, unit: ingredient.unit, factor: 1 }
}

fn Catalog.longest_name_starting(self, text: Str) -> Name? {
  var end = text.size
  loop {
    if @names.get(groceries.key(text[..end])) is some(name) { return name }
    end = try text[..end].find_last(',')
  }
}

// Returns where an ingredient goes that's none of the things.
pub fn Catalog.location_of_unmatched(self, ingredient: Ingredient) -> Location {
  if not ingredient.has_own_words() { return :other }

  words = words_in(ingredient.name)
  var held = List<(Name, Size)>()
  for size in @phrase_sizes {
    for start in 0..=words.size - size {
      phrase = groceries.key(words[start..start + size].join(" "))
      if @phrases.get(phrase) is some(name) { held.push((name, start)) }
    }
  }

  (longest, _) = held.min_by(((name, start)) => (-name.length, start)) else return :other
  location = @things[longest.thing].location
  if location is :at_home { :other } else { location }
}
