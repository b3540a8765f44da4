fn captions_in(text: Str) -> Text {
  captions(text.split('|').map(line => Entry(line))).filter_map(caption => caption).join("|")
}

test captions_in {
  "Dinners|# May|Mon: Pie|## Week 2|Mon: Pie" => "|may|"
  "Mon: Pie|### Week 2|Mon: Pie||Tue: Pie"    => "|week 2|week 2"
  "Next week:|-----|- [ ] milk|- Mon: Pie"    => "next week"
}

fn shopping_section(text: Str) -> Text {
  lines = text.split('|').list()
  outline = Outline(lines.map(line => Entry(line)))
  (start, end) = outline.list_bounds()
  top = if outline.shopping is none { start } else { start - 1 }
  for at in 0..lines.size { expect outline.is_in_shopping(at) == (top <= at < end) }
  lines[top..end].join("|")
}

test shopping_section {
  "# Plan|a|## Shopping|b|### Meat|#### Cold||c" => "## Shopping|b|### Meat|#### Cold||c"
  "Shopping|- [x] #2 nails|Chores|## Chores|b"   => "Shopping|- [x] #2 nails|Chores"
  "Shopping|a|#|b|### Meat|c|Shopping|d"         => "Shopping|a"
  "Shopping|a|  ##Chores|b"                      => "Shopping|a"
  "## Shopping|a|## Shopping|b"                  => "## Shopping|a"
  "a|### Meat|b"                                 => ""
}
