import ./kitchen { Kitchen }
import ./repair { top }

// Replaces all of a plan but its revision line, and returns the handwritten lines.
fn rewritten(first: Str, typed: Str) -> Text {
  var kitchen = Kitchen(first.replace("|", "\n"))
  kitchen.change(kitchen.shown().replace("|", "\n"), typed.replace("|", "\n"))
  kitchen.latest().plan.lines.map(line => line.entry.text()).join("|")
}

test rewritten {
  "Mon: Pie||Notes|## Shopping|soap", "Mon: Pie||milk"         => "Mon: Pie{top}|milk"
  "Mon: Pie{top}|soap", "Mon: Soup"                            => "Mon: Soup{top}"
  "Mon: Pie{top}|soap", "Mon: Pie||milk"                       => "Mon: Pie{top}|milk"
  "Mon: Pie{top}|soap", "Mon: Soup||Tue: Pie|milk"             => "Mon: Soup||Tue: Pie{top}|milk"
  "Mon: Pie{top}|soap||Notes", "Mon: Soup|||Notes|Sun: Pie"    => "Mon: Soup{top}||Notes|Sun: Pie"
  "## Shopping|soap||Mon: Pie|Tue: Pie", "|Mon: Soup|Tue: Pie" => "## Shopping||Mon: Soup|Tue: Pie"
}

test "a heading that's put back takes no line from under another" {
  first = "## A|Mon: Pie{top}|soap|## B|bins"
  expect rewritten(first, "## A|Mon: Pie|## C|Mon: Soup|thaw")
    == "## A|Mon: Pie|## C|Mon: Soup|thaw{top}"
  expect rewritten(first, "## A|Mon: Pie|thaw||milk") == "## A|Mon: Pie|thaw{top}|milk"
  expect rewritten(first, "## A|## B|Mon: Pie||bins") == "## A|## B|Mon: Pie||bins{top}"
  expect rewritten(first, "## A|## B|Mon: Pie|soap|bins") == "## A|## B|Mon: Pie|soap|bins{top}"
}
