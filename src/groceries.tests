// A "|" stands for a line break.
fn parsed(text: Str) -> Groceries { parse(text.replace("|", "\r\n")) }

fn things_in(text: Str) -> Text {
  parsed(text).things
    .map(thing => {
      place: Str = match thing.location {
        :aisle(aisle) => aisle
        :other => "none"
        :at_home => "home"
      }

      "{([thing.name] + thing.later_names).join("=")} in {place}"
    })
    .join("|")
}

test things_in {
  "# Meat|- beef =  ground  beef|a note|* ham" => "beef=ground beef in meat|ham in meat"
  "\u{feff}## MEAT:|• [ ] ham"                 => "ham in meat"
  "- jam|# AT  HOME|- salt|# Other|- tea"      => "jam in none|salt in home|tea in none"
  "# Meat|#|- = ham =|- =|---"                 => "ham in none"
  "- onions|# Meat|- Onion = shallots|- onion" => "onions in none|shallots in meat"
}

test "aisles of one name are one, in the place and the words of the first" {
  aisles = parsed("# Meat|# Other|# Dairy|# At home|## meat").aisles
  expect aisles.map(aisle => aisle.title) == ["Meat", "Dairy"]
}

test "a name is repeated only if it's on two lines" {
  expect parsed("- onions = onion = onions").repeated_names.is_empty()
  expect parsed("- onions|- shallots = onion|- Onions").repeated_names == ["onion"]
}

fn singular_in(line: Str) -> Text { parse("- {line}").things[0].singular() }

test singular_in {
  "onions = leek = onion" => "onion"
  "onions = leek"         => "onions"
  "onion = onions"        => "onion"
  "Onions = onions"       => "Onions"
  "berries = berry"       => "berry"
  "bay leaves = bay leaf" => "bay leaf"
  "chilies = chili"       => "chili"
  "quiches = quiche"      => "quiche"
  "cake mixes = cake mix" => "cake mix"
  "sea basses = sea bass" => "sea bass"
}
