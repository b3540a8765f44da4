import ./recipes

fn soup() -> Cookbook {
  ingredients = recipes.parse("- 2 leeks\n- 1 l stock")
  Cookbook { readings: Map.of_pairs([("soup", :ingredients(ingredients))]) }
}

fn planned(text: Str) -> Plan {
  var plan = Plan {}
  for line in text.lines() { plan.append(line) }
  plan.ensure_shopping_heading()
  plan.restock(_ => soup())
  plan
}

fn Plan.shown(self) -> Text { @page().map(line => line.entry.text()).join("\n") }

test "a plan with no shopping section gets one at its end" {
  expect planned("Mon: Soup\nTue: Toast").shown() == """
    Mon: Soup
    Tue: Toast

    ## Shopping
    > Watcher: there's no recipe for Toast, so nothing is listed for it.
    - [ ] 2 leeks (for Soup)
    - [ ] 1 l stock (for Soup)
    """
}

test "the rows go under the family's own heading, and show what's checked or left off" {
  var plan = planned("SHOPPING\nsoap\n\nMon: Soup")
  plan.needs[0].portions[0].status = :left_off
  plan.needs[1].portions[0].status = :checked
  expect plan.shown() == """
    SHOPPING
    > Watcher: left off the list: leeks. Delete this line to undo that.
    - [x] 1 l stock (for Soup)
    soap

    Mon: Soup
    """
}

test "a recipe that needs too much of its last ingredient uses up no ids" {
  var plan = planned("Mon: Soup x99999999999999")
  before = copy plan
  plan.restock(_ => soup())
  expect plan == before and plan.shown().contains("needs too much")
}
