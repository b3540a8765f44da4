fn traced(before: Str, after: Str) -> Text {
  found =
    origins(before.split('|').map(line => Entry(line)), after.split('|').map(line => Entry(line)))
  found.map(origin => if origin is some(at) { "{at}" } else { "new" }).join(" ")
}

test traced {
  "a|b|c", "a|b|c"                        => "0 1 2"
  "a|b|c", "c|a|d"                        => "2 0 new"
  "a|[ ] b", "- [x] b|a"                  => "1 0"
  "milk", "oat milk"                      => "new"
  "milk", "milk|milk"                     => "0 new"
  "[x] milk|[ ] milk", "[ ] milk"         => "1"
  "[x] milk|[ ] milk|a|b", "a|b|[ ] milk" => "2 3 1"
}
