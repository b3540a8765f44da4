// Reads an ingredient's words for what they say about an amount.
import unicode
import ./amounts { is_figure, starts_with_number }
import ./units

pub type Term =
  | figure
  | numeral
  | fraction
  | article
  | measure  // a unit of weight or volume
  | container
  | conjunction
  | range
  | hyphen
  | slash
  | opening
  | closing
  | filler
  | other

fn Term.new(text: Str) -> Term {
  if starts_with_number(text) { return :figure }
  if units.unit_named(text) is some((unit, _)) {
    if unit.is_measure() { return :measure }
    if unit.is_container() { return :container }
  }

  if units.is_other_measure(text) { return :measure }
  match text {
    "a" | "an" | "of" => :article
    "and" | "&" | "plus" | "+" => :conjunction
    "or" | "to" | "—" => :range
    "-" | "–" => :hyphen
    "/" => :slash
    "(" => :opening
    ")" => :closing
    "." | "fl" | "fluid" => :filler
    else => match text.trim_suffix("s") {
      "one" | "two" | "three" | "four" | "five" | "six" => :numeral
      "seven" | "eight" | "nine" | "ten" | "eleven" | "twelve" => :numeral
      "half" | "third" | "quarter" | "fourth" | "eighth" => :fraction
      else => :other
    }
  }
}

pub fn Term.joins_numbers(self) -> Bool { self is :conjunction | :range | :hyphen | :slash }

// A run of figures, a run of letters, or any other single character. So "g/7oz" has four.
pub data Token { text: Str, term: Term }

pub fn Token.is_joining_sign(self) -> Bool { @term.joins_numbers() and not @text[0].is_letter() }

// What's between two spaces, without any parentheses or commas around it.
pub type Word = List<Token>

pub fn text_of(word: Word) -> Text { word.map(token => token.text).join("") }

// Two views of the same tokens. `words` shows where the spaces are. `terms` doesn't, and leaves out
// hyphens and fillers too, so that "8 fl. oz" and "8-ounce" are each a figure and a measure.
pub data Phrase { words: List<Word> = [], terms: List<Term> = [] }

// The text has to be in lower case.
pub fn Phrase.new(text: Str) -> Phrase {
  var phrase = Phrase {}
  for word in unicode.words(text) {
    tokens = tokens_in(word)
    for token in tokens {
      if token.term is not :hyphen | :filler { phrase.terms.push(token.term) }
    }

    phrase.words.push(trimmed(tokens))
  }

  phrase
}

fn tokens_in(word: Str) -> List<Token> {
  var tokens = List<Token>(), rest = word
  while rest.bytes.decode_char(0) is some((first, first_size)) {
    run = if is_figure(first) {
      unicode.split_prefix_where(rest, is_figure).0
    } else {
      unicode.split_prefix_where(rest, unicode.is_letter).0
    }

    text = rest[..max(run.size, first_size)]
    tokens.push(Token { text, term: Term(text) })
    rest = rest[text.size..]
  }

  tokens
}

fn trimmed(take tokens: List<Token>) -> Word {
  tokens.truncate((tokens.find_last_where(is_kept) else -1) + 1)
  tokens.remove_range(0, tokens.find_where(is_kept) else 0)
  tokens
}

fn is_kept(token: Token) -> Bool { token.text is not "(" | ")" | "," }
