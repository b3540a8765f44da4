// Amounts as recipes write them: 2, 1.5, 1 1/2 or 1½.

// An amount counts parts this small, so that thousandths, thirds and sixteenths add up exactly.
pub const one = 6000

pub type Amount = Int where it > 0

table glyph_value(glyph: Str) -> Amount? {
  "½"  => one / 2
  "⅓"  => one / 3
  "⅔"  => 2 * one / 3
  "¼"  => one / 4
  "¾"  => 3 * one / 4
  "⅛"  => one / 8
  else => none
}

pub fn is_figure(char: Char) -> Bool { char is '0'..='9' | '¼'..='¾' | '⅐'..='⅞' }

pub fn starts_with_number(word: Str) -> Bool { word.char_list().first().map(is_figure) == true }

const digits = ascii_set("0123456789")

// Returns none unless the ratio can be held exactly.
fn exact(numerator: Int, denominator: Int) -> Amount? {
  parts = try numerator.checked_mul(one)
  if denominator > 0 and parts % denominator == 0 { Amount.of(parts / denominator) } else { none }
}

fn whole(text: Str) -> Int? { Int.of(try text.parse_digits(10)) }

fn fraction(text: Str) -> Amount? {
  (top, some(bottom)) = text.cut('/') else return glyph_value(text)
  exact(try whole(top), try whole(bottom))
}

// Reads a text that's just an amount. Returns none for zero, and for what can't be held exactly.
pub fn parse(text: Str) -> Amount? {
  if text.cut('.') is (units, some(places)) {
    return exact(try whole("{units}{places}"), try 10.checked_pow(places.size))
  }

  if fraction(text) is some(amount) { return amount }

  end = text.bytes.skip(0, digits)
  units = try exact(try whole(text[..end]), 1)
  if end == text.size { return units }
  Amount.of(try units.checked_add(try fraction(text[end..].trim_start())))
}

// Rounds up, so that the cook is never short. Returns none if the product is too large to hold.
pub fn times(amount: Amount, batches: Amount) -> Amount? {
  Amount.of(try Int.of((i128(amount) * i128(batches) + one - 1) / one))
}

// Writes 1.5, rounded up to three places.
pub fn as_decimal(parts: i128) -> Text {
  require parts > 0

  thousandths = (parts * 1000 + one - 1) / one
  "{thousandths / 1000}.{Int(thousandths % 1000).zero_pad(3)}".without_trailing_zeros()
}

// Writes 1 1/2, or a decimal if no kitchen fraction is exact.
pub fn as_fraction(parts: i128) -> Text {
  require parts > 0

  rest = parts % one
  is_kitchen_fraction = rest > 0 and (rest * 6 % one == 0 or rest * 16 % one == 0)
  if is_kitchen_fraction { as_ratio(parts, one) } else { as_decimal(parts) }
}

// Writes `parts` over `per_unit` in lowest terms, such as 1 7/12.
pub fn as_ratio(parts: i128, per_unit: Int) -> Text {
  require per_unit > 0, parts % per_unit > 0

  (units, rest) = (parts / per_unit, Int(parts % per_unit))
  part = "{rest / rest.gcd(per_unit)}/{per_unit / rest.gcd(per_unit)}"
  if units == 0 { part } else { "{units} {part}" }
}
