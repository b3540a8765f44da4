// Resizes 5 that are open and 3 that are checked off.
fn resized_to(wanted: Amount) -> Text {
  var next_id: Size = 2
  portions = [Portion { id: 0, amount: 5 }, Portion { id: 1, amount: 3, status: :checked }]
  resized(portions, wanted, edit next_id)
    .map(each => "#{each.id} {each.amount} {each.status.name}")
    .join(", ")
}

test resized_to {
  8  => "#0 5 open, #1 3 checked"
  10 => "#1 3 checked, #0 5 open, #2 2 open"
  4  => "#1 3 checked, #0 1 open"
  2  => "#1 2 checked"
}

// Applies a mark from a copy that was made before the portion got its status.
fn marked_late(current: Status, mark: Status) -> Status {
  portion = Portion { id: 0, amount: 1, status: current, flips: 1 }
  portion.marked(Mark { status: mark, seen_flips: 0 }).status
}

test marked_late {
  :open, :checked     => :open
  :open, :left_off    => :open
  :checked, :open     => :checked
  :checked, :left_off => :left_off
  :left_off, :checked => :left_off
  :left_off, :open    => :open
}
