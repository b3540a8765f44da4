fn split(text: Str) -> Text { words_in(text).join("|") }

test split {
  "## Mon/2027-01-11-PIE!"        => "mon|2027-01-11|pie"
  "2027-01-110 7-up"              => "2027|01|110|7|up"
  "🍽\u{fe0f} Mon\u{a0}mac+cheese" => "mon|mac|cheese"
  "--"                            => ""
}
