fn for_line(line: Size, amount: Amount) -> Allotment {
  Allotment { meal: MealId { line, day: "mon" }, amount }
}

// Resizes 5 that are open and 3 that are checked off.
fn resized_to(wanted: Amount) -> Text {
  var next_id: Size = 2
  portions = [
    Portion { id: 0, amount: 5, allotments: [for_line(0, 5)] },
    Portion { id: 1, amount: 3, status: :checked, allotments: [for_line(0, 3)] },
  ]
  resized(portions, [for_line(0, wanted)], edit next_id)
    .map(each => "#{each.id} {each.amount} {each.status.name}")
    .join(", ")
}

test resized_to {
  8  => "#0 5 open, #1 3 checked"
  10 => "#1 3 checked, #0 5 open, #2 2 open"
  4  => "#1 3 checked, #0 1 open"
  2  => "#1 2 checked"
}

test "portions stored without allotments keep their checks, which go to the first meals" {
  var next_id: Size = 2
  stored = [Portion { id: 0, amount: 3 }, Portion { id: 1, amount: 6, status: :checked }]
  wanted = [for_line(0, 3), for_line(1, 3), for_line(2, 3)]
  expect resized(stored, wanted, edit next_id) == [
    Portion { ..stored[1], allotments: wanted[..2] },
    Portion { ..stored[0], allotments: wanted[2..] },
  ]
}

// Applies a mark from a copy that was made before the portion got its status.
fn marked_late(current: Status, mark: Status) -> Status {
  portion = Portion { id: 0, amount: 1, status: current, flips: 1 }
  portion.marked(Mark { status: mark, seen_flips: 0 }).status
}

test marked_late {
  :open, :checked     => :open
  :open, :left_off    => :open
  :checked, :open     => :checked
  :checked, :left_off => :left_off
  :left_off, :checked => :left_off
  :left_off, :open    => :open
}
