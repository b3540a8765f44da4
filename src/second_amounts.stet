// Finds the lines that have more of their amount after its first number, as "1 lb 4 oz beef" does.
// A total would multiply just the first.
import ./terms { Phrase, Term, Word, text_of }
import ./units { Unit, unit_named }

// `unit` is that of the line's first number, and `rest` is all that follows those two.
pub fn has_second_amount(unit: Unit, rest: Str) -> Bool {
  lower = rest.lower_ascii()
  Phrase { words, terms } = Phrase(lower)

  // The checks overlap. Beside each is a line that none of the others would find.
  has_joined_number(words)  // 1 large or 2 small onions
    or has_joined_first_figure(terms)              // 1 stick/113 g butter
    or has_spelled_out_part(terms)                 // 1 and a half cups oats
    or has_second_measure(unit, terms)             // 1 pound four ounces pork
    or has_count_after_measure(unit, rest, words)  // 10 g garlic, 2 cloves
}

// Whether any word is a number that has a joining word or sign before it, as in "1 cup plus 2 tbsp"
// or "1 lb -2 lb". A sign inside a word doesn't count, as in "omega-3".
fn has_joined_number(words: [Word]) -> Bool {
  for at, word in words {
    start = word.find_where(token => not token.is_joining_sign()) else continue
    follows_joint = words.get(at - 1) is some([only]) and only.term.joins_numbers()
    if word[start].term is :figure and (start > 0 or follows_joint) { return true }
  }

  false
}

// Before the first figure, a sign counts even inside a word, as in "1 cup(2 sticks) butter". A
// later one may be part of a name, as in "1 lb 80/20 beef".
fn has_joined_first_figure(terms: [Term]) -> Bool {
  at = terms.find(:figure) else return false
  terms[..at].last_items(2) is [_, :slash | :conjunction] | [:measure, :opening]
}

// Whether a conjunction leads on to more of the amount in words, unlike in "1 cup half and half".
fn has_spelled_out_part(terms: [Term]) -> Bool {
  for at, term in terms {
    if term is not :conjunction { continue }
    match terms[at + 1..] {
      [:article | :numeral, :fraction | :figure | :measure, ..] => return true
      [:fraction, :article | :measure, ..] => return true
      else => {}
    }
  }

  terms is [:conjunction, :fraction, ..]
}

// Whether a weight or a volume follows another, whatever is between them. One in parentheses after
// a count will do too, as in "2 sticks (226 g) butter". That could be each one's or the total,
// unless it's the size of a can.
fn has_second_measure(unit: Unit, terms: [Term]) -> Bool {
  is_packed = unit.is_container() or terms.has(:container)
  var is_measured = unit.is_measure(), is_in_parentheses = false
  for at, term in terms {
    if term is :opening | :closing { is_in_parentheses = term is :opening }
    if term is not :measure { continue }

    is_in_doubt = is_in_parentheses and not is_packed and not unit.is_measure()
    match terms.get(at - 1) {
      some(:figure | :numeral | :fraction) => if is_measured or is_in_doubt { return true }
      some(:article) => if is_in_doubt { return true }
      // "(1 heaped cup)"
      some(:other | :range) if is_in_doubt and terms.get(at - 2) == :figure => return true
      else => if not is_packed and not is_in_parentheses { is_measured = true }
    }
  }

  false
}

// Whether a weight or a volume is followed by a number of any unit at all. If a parenthesis comes
// straight after it, any number will do, as in "1 cup (2 sticks) butter".
fn has_count_after_measure(unit: Unit, rest: Str, words: [Word]) -> Bool {
  if not unit.is_measure() { return false }

  for at, word in words {
    if word.first()?.term != :figure { continue }
    if rest.starts_with("(") or starts_with_quantity(words[at..]) { return true }
  }

  false
}

// A number's unit starts at the first letter of its word, as in "4oz", or is the next word.
fn starts_with_quantity(words: [Word]) -> Bool {
  number = text_of(words[0])
  match number.bytes.find_where(byte => byte.is_letter()) {
    some(start) => unit_named(number[start..]) is not none
    none => words.get(1) is some(next) and unit_named(text_of(next)) is not none
  }
}
