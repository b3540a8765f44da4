// Splits a text into words, so that a name can be found in it however it's punctuated.
import unicode
import ./meals

fn is_separator(char: Char) -> Bool {
  char.is_space() or unicode.is_punctuation_or_symbol(char) or unicode.is_default_ignorable(char)
}

// Returns the words in lower case. A date is one word.
pub fn words_in(text: Str) -> List<Text> {
  lower = unicode.name_key(text)
  var words = List<Text>(), rest: Str = lower
  loop {
    rest = unicode.split_prefix_where(rest, is_separator).1
    if rest.is_empty() { return words }
    word =
      meals.date_at(rest, 0) else unicode.split_prefix_where(rest, char => not is_separator(char)).0
    words.push(word)
    rest = rest[word.size..]
  }
}
