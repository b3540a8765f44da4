import ./compare

// A plan of handwritten lines alone, with all its revisions. A "|" stands for a line break.
type Pad { revisions: List<List<Line>> = [[]], next_id: Size = 0 }

fn Pad.new(text: Str) -> Pad {
  var pad = Pad {}
  _ = pad.save(0, text)
  pad
}

// Saves over a copy of that revision, and returns the merged lines. The first text is revision 1.
fn Pad.save(edit self, revision: u32, text: Str) -> Text {
  base = @revisions[revision]
  entries = text.split('|').map(line => Entry(line))
  var saved = List<SavedLine>()
  for at, origin in compare.origins(base.map(line => line.entry), entries) {
    saved.push(SavedLine { entry: entries[at], id: origin.map(was => base[was].id) })
  }

  latest = @revisions[@revisions.size - 1]
  change = sections.reconciled(latest, Edit {
    revision,
    seen: Map.of(base, line => (line.id, line)),
    saved,
  })

  merged = merge(latest, change, edit @next_id)
  @revisions.push(merged)
  merged.map(line => line.entry.text()).join("|")
}

// Two people open `base`, and save one after the other.
fn both(base: Str, first: Str, second: Str) -> Text {
  var pad = Pad(base)
  _ = pad.save(1, first)
  pad.save(1, second)
}

test both {
  "a", "a|b", "a|c"                           => "a|c|b"
  "a|b", "a|b|c", "b"                         => "b|c"
  "a|b", "b", "a|b|c"                         => "b|c"
  "[ ] a|[ ] b", "[x] a|[ ] b", "[ ] a|[x] b" => "[x] a|[x] b"
  "[ ] a ", "[ ] a", "[x] a "                 => "[x] a "
  "a|b|c", "a|b|c|d", "c|a|b"                 => "c|a|b|d"
  "a|b", "a|[ ] c|b", "a|b|- [ ] c"           => "a|- [ ] c|b"
  "a", "a|[x] milk", "a|[ ] milk"             => "a|[x] milk"
  "a", "a|[x] milk", "a|milk"                 => "a|[x] milk"
  "a", "a|[ ] milk", "a|[x] milk"             => "a|[x] milk"
  "a", "a|[x] b", "a|[ ] b|[x] b"             => "a|[ ] b|[x] b"
  "a", "a|[ ] b", "a|[x] b|[ ] b"             => "a|[x] b|[ ] b"
  "a|b|c", "a|b1|c", "a|b2|c"                 => "a|b1|b2|c"
  "a|b|c", "a1|b1|c", "a|b2|c"                => "a1|b1|b2|c"
  "a|b", "a1|b", "b"                          => "a1|b"
  "a|[ ] b", "a|[x] b", "a"                   => "a"
  "a|[x] b", "a|[ ] b", "a"                   => "a|[ ] b"
  "a|[x] b", "a", "a|[ ] b"                   => "a|[ ] b"
  "# A|a|# B", "# A|# B", "# A|a|b|# B"       => "# A|b|# B"
  "# A|# B", "# A|x|# B", "# A|# B|x|y"       => "# A|x|# B|x|y"
}

test "an old copy can't delete or check off a later item that reads the same" {
  var pad = Pad("a|[ ] milk")
  _ = pad.save(1, "a")
  _ = pad.save(2, "a|[ ] milk")
  expect pad.save(1, each("a", "a|[x] milk")) == "a|[ ] milk"
}

test "an editor that never reloads can go on adding and checking off" {
  var pad = Pad("a")
  _ = pad.save(1, "a||# Party|[ ] cake")
  expect pad.save(1, "a||# Party|[x] cake|[ ] hats") == "a||# Party|[x] cake|[ ] hats"
}

test "saving again doesn't repeat a check that someone has undone" {
  var pad = Pad("[ ] a")
  _ = pad.save(1, "[x] a|[x] b")
  _ = pad.save(2, "[ ] a|[ ] b")
  expect pad.save(1, "[x] a|[x] b") == "[ ] a|[ ] b"
}

test "saving again repeats a move, and keeps the saver's own lines in their order" {
  var pad = Pad("a|b|c|d|e")
  _ = pad.save(1, "a|b|c|d|x|y|e")
  expect pad.save(1, "b|c|d|a") == "b|c|d|x|y|a"
  expect pad.save(1, "b|c|d|a") == "b|c|d|x|a|y"
}

table Sample | text: Str {
  blank      | ""
  heading    | "# A"
  bare       | "a"
  open       | "[ ] a"
  checked    | "[x] a"
  other      | "[ ] b"
}

fn joined(samples: [Sample]) -> Text { samples.map(sample => sample.text).join("|") }

test "a save of the latest revision is taken just as it is" (base: [Sample], saved: [Sample]) {
  var pad = Pad(joined(base))
  expect pad.save(1, joined(saved)) == joined(saved)
}

test "an untouched old copy changes nothing" (base: [Sample], other: [Sample]) {
  expect both(joined(base), joined(other), joined(base)) == joined(other)
}

type Kind = heading | caption | meal | item
data Reworded { kind: Kind, is_reworded: Bool, has_item_added: Bool }

fn Kind.line(self, words: Str) -> Text {
  match self {
    :heading => "# {words}"
    :caption => "Week {words}"
    :meal => "Mon: {words}"
    :item => "- [ ] #{words}"
  }
}

test "a new line stays in its section, whatever has been reworded or added since" (
  lines: [Reworded],
  pick: u8,
) {
  var base: List<Text> = ["- top"], first: List<Text> = ["- top"]
  for at, line in lines {
    base.push(line.kind.line("{at}"))
    first.push(line.kind.line(if line.is_reworded { "{at} again" } else { "{at}" }))
    if line.has_item_added { first.push("- after {at}") }
  }

  place = Int(pick) % base.size
  var second = copy base
  second.insert(place + 1, "- new")
  above = both(base.join("|"), first.join("|"), second.join("|")).cut_text("- new").0
  expect above.count("|# ") + above.count("|Week ")
    == lines[..place].count(line => line.kind is :heading | :caption)
}
