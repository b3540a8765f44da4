import ./recipes { Ingredient }

fn added(sum: Str) -> Text {
  ingredients = sum.split('+').map(term => Ingredient("{term} x"))
  describe("x", total(ingredients.map(each => Measure {
    unit: each.unit,
    amount: each.amount * amounts.one,
  })))
}

test added {
  "1 lb + 12 oz"                 => "1 lb 12 oz x"
  "1/2 lb + 4 oz"                => "12 oz x"
  "1 1/2 lb + 8 oz"              => "2 lb x"
  "12 oz + 12 oz"                => "24 oz x"
  "1/2 cup + 2 tbsp + 1 1/2 tsp" => "10 tbsp 1 1/2 tsp x"
  "32 tbsp + 1 tsp"              => "2 cups 1 tsp x"
  "1/3 cup + 1/4 cup"            => "7/12 cup x"
  "1 tbsp + 1 1/3 tsp + 1/4 tsp" => "1 tbsp 1 7/12 tsp x"
  "1 lb + 0.1 oz"                => "1 lb 0.1 oz x"
  "1 kg + 500 g"                 => "1.5 kg x"
  "1/3 + 1"                      => "1 1/3 x"
}

table Spoon | word: Str | teaspoons: Int {
  small     | "tsp"     | 1
  large     | "tbsp"    | 3
  cup       | "cup"     | 48
}

// Reads "1 cup 2 1/2 tsp x", in 6,000ths of a teaspoon.
fn read_back(text: Str) -> Int {
  var sum = 0, number = 0
  for word in text.trim_suffix(" x").words() {
    if Spoon.all.first_where(spoon => word.starts_with(spoon.word)) is some(spoon) {
      sum += replace(edit number, 0) * spoon.teaspoons
    } else {
      number += amounts.parse(word) else panic("{word} is a number")
    }
  }

  sum
}

type Terms = List<(u16, Spoon)> where not it.is_empty()

test "a written total reads back as exactly what was added" (terms: Terms) {
  sum = terms.map(((parts, spoon)) => "{Int(parts) + 1}/6000 {spoon.word}").join("+")
  expect read_back(added(sum)) == terms.sum(((parts, spoon)) => (Int(parts) + 1) * spoon.teaspoons)
}
