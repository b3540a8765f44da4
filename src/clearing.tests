test "a request is those two words alone, in any case" {
  expect is_request(Entry(each("clear checked", "  Clear Checked ", "\tCLEAR CHECKED\u{a0}")))
  for start in ["- ", "* ", "• ", "- [ ] ", "[x] ", "# ", "> ", "please "] {
    expect not is_request(Entry("{start}clear checked"))
  }

  expect not is_request(Entry(each("clear checked items", "clear checked.", "clear", "")))
}

// Returns what's left of a save that makes a request. "|" is a line break, and "@" a revision line.
fn without_requests(shown: Str, text: Str) -> Text? {
  stamp = "Revision 7-0000beef (please leave this line as it is)"
  var saved = save.parse(text.replace("@", stamp).replace("|", "\n")) else panic("it's text")
  if not take_requests(edit saved, () => shown.split('|').map(line => Entry(line))) { return none }
  saved.entries.map(entry => entry.text()).join("|")
}

test without_requests {
  "milk", "clear checked|milk|Clear checked||@"              => "milk"
  "milk", "milk||clear checked|@"                            => "milk"
  "milk", "clear checked|milk|||@|"                          => "milk"
  "milk", "milk|clear checked"                               => "milk"
  "- clear checked", "clear checked||@"                      => ""
  "milk", "milk||@|clear checked||"                          => none
  "milk", "clear checked|milk||@|clear checked"              => "milk|clear checked"
  "milk|clear checked", "tea|milk|clear checked|jam||@"      => none
  "milk|jam|clear checked", "clear checked|milk|jam||@"      => "milk|jam"
  "milk|clear checked", "clear checked|milk|clear checked|@" => "milk"
}
