// How much of one recipe's ingredient is still to buy, and how much is checked off.
//
// What's needed is kept as portions, and a portion never grows: when a meal needs more, that's a
// new portion with a new id. So checking off a line covers only the amount that the person saw.
import ./amounts { Amount }

// `left_off` is for an amount whose line someone deleted. When less is needed, the cases are kept
// in this order, so that nobody is sent to buy what they already have.
pub type Status = checked | left_off | open

pub data Portion {
  id: Size,
  amount: Amount,
  status: Status = :open,
  flips: Size = 0,  // how many times its status has changed
}

// What a save did to a portion, and how the save's copy had it.
pub data Mark { status: Status, seen_flips: Size }

// Whether a mark still counts when someone else has changed the status since.
table overrides(mark: Status, current: Status) -> Bool {
  :left_off | :checked  => true
  :open     | :left_off => true
  _         | _         => false
}

pub fn Portion.marked(self, mark: Mark?) -> Portion {
  claim result.id == @id and result.amount == @amount
  claim if mark is none { result == self }

  // A check is never dropped, unless someone else has changed this portion since.
  claim if mark is some(made) and made.seen_flips == @flips { result.status == made.status }

  Mark { status, seen_flips } = mark else return self
  applies = if seen_flips == @flips { status != @status } else { overrides(status, @status) }
  if applies { Portion { ..self, status, flips: @flips + 1 } } else { self }
}

pub spec fn total(portions: [Portion]) -> Int { portions.sum(portion => portion.amount) }

// How much the list doesn't ask anyone to buy.
spec fn settled(portions: [Portion]) -> Int {
  portions.sum(portion => if portion.status is :open { 0 } else { portion.amount })
}

pub spec fn have_own_ids(portions: [Portion], next_id: Int) -> Bool {
  portions.all_distinct(portion => portion.id)
    and every portion in portions { portion.id < next_id }
}

// Whether a portion is all or part of an earlier one, and is checked as that was.
pub spec fn is_left_of(portion: Portion, earlier: [Portion]) -> Bool {
  any was in earlier {
    portion.id == was.id and portion.amount <= was.amount and portion.status == was.status
  }
}

pub spec fn is_new(portion: Portion, first_new_id: Int) -> Bool {
  portion.id >= first_new_id and portion.status is :open
}

pub fn resized(portions: [Portion], wanted: Amount, edit next_id: Size) -> List<Portion> {
  claim total(result) == wanted
  claim if total(portions) == wanted { result == portions and next_id == old next_id }

  // Changing a meal never makes anything count as bought.
  claim settled(result) <= settled(portions)

  // A portion never grows. More is a new one, with an id that has never been used.
  claim next_id >= old next_id
  claim every portion in result {
    is_left_of(portion, portions) or is_new(portion, old next_id)
  }

  claim if have_own_ids(portions, old next_id) { have_own_ids(result, next_id) }

  if portions.sum(portion => portion.amount) == wanted { return copy portions }

  var kept = List<Portion>(), left: Int = wanted
  ordered = portions.sorted_by(portion => Int(portion.status))
  for at, portion in ordered {
    invariant settled(kept) <= settled(ordered[..at])
    invariant left >= 0 and total(kept) + left == wanted
    invariant every other in kept { is_left_of(other, ordered[..at]) }
    invariant if ordered.all_distinct(other => other.id) { kept.all_distinct(other => other.id) }

    if left > 0 {
      amount = min(portion.amount, left)
      kept.push(Portion { ..portion, amount })
      left -= amount
    }
  }

  if left > 0 {
    kept.push(Portion { id: next_id, amount: left })
    next_id += 1
  }

  kept
}
