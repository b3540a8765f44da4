// Returns the checks that find a second amount in what follows "1 cup".
fn checks_that_find(rest: Str) -> Text {
  Phrase { words, terms } = Phrase(rest)
  answers = [
    ("joined number", has_joined_number(words)),
    ("first figure", has_joined_first_figure(terms)),
    ("spelled out", has_spelled_out_part(terms)),
    ("second measure", has_second_measure(:cup, terms)),
    ("count", has_count_after_measure(:cup, rest, words)),
  ]
  answers.filter(answer => answer.1).map(answer => answer.0).join(", ")
}

test checks_that_find {
  "or 2 handfuls rice" => "joined number"
  "butter/2 sticks"    => "first figure"
  "and a half oats"    => "spelled out"
  "milk, eight fl. oz" => "second measure"
  "garlic, 20 cloves"  => "count"
  "(2 sticks) butter"  => "count"
  "omega-3 eggs"       => ""
  "80/20 beef"         => ""
  "half and half"      => ""
}
