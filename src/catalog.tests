const shop = """
  # Produce
  - onions = onion = medium onion
  - garlic = garlic clove
  - carrots
  # Meat
  - beef
  - boneless, skinless thighs
  # Frozen
  - chopped onions = onions, frozen
  - peas
  - bay cloves = bay clove
  # At home
  - garlic salt
  """

fn found(line: Str) -> Text? {
  things = groceries.parse(shop).things
  Match { thing, unit, .. } = try Catalog(things).find(Ingredient(line))
  "{things[thing].name} by {unit.name}"
}

test found {
  "2 Medium Onions, finely chopped"   => "onions by count"
  "1 onion , peeled, diced"           => "onions by count"
  "onions, to serve"                  => "onions by unmeasured"
  "1 cup onions, frozen, thawed"      => "chopped onions by cup"
  "1 boneless, skinless thigh, cubed" => "boneless, skinless thighs by count"
  "4 garlic cloves, minced"           => "garlic by clove"
  "1 garlic"                          => "garlic by count"
  "1 cup garlic cloves"               => "garlic by cup"
  "1 bay clove"                       => "bay cloves by count"
  "1 red onion"                       => none
  "1 cup beef stock"                  => none
  "carrots, 2 or 3"                   => none
}

fn unmatched(line: Str) -> Location {
  things = groceries.parse(shop).things
  Catalog(things).location_of_unmatched(Ingredient(line))
}

test unmatched {
  "2-3 Carrots, peeled"           => :aisle("produce")
  "1 or 2 big (carrot) sticks"    => :aisle("produce")
  "2-3 cups chopped onions"       => :aisle("frozen")
  "1-2 lb beef or carrots"        => :aisle("produce")
  "1-2 lb beef or peas"           => :aisle("meat")
  "1-2 lb peas or beef"           => :aisle("frozen")
  "2-3 boneless, skinless thighs" => :aisle("meat")
  "2-3 beefsteak tomatoes"        => :other
  "1-2 tsp garlic salt"           => :other
  "1 red onion"                   => :other
  "a few carrots"                 => :other
}
