fn captions(text: Str) -> Text {
  meal_captions(text.split('|').map(line => Entry(line))).filter_map(caption => caption).join("|")
}

test captions {
  "Mon: Pie|## Week 2|Mon: Pie||Tue: Pie"  => "|week 2|week 2"
  "Next week:|-----|- [ ] milk|- Mon: Pie" => "next week"
}
