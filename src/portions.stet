// How much of one recipe's ingredient is still to buy, and how much is checked off.
//
// What's needed is kept as portions, and a portion never grows: when a meal needs more, that's a
// new portion with a new id. So checking off a line covers only the amount that the person saw.
// Each portion says which meals it's for, so that changing one meal leaves the others' alone.
part allotting

import time { DayNumber }
import ./amounts { Amount }
import ./meals { MealId, are_a_week_apart }

// `left_off` is for an amount whose line someone deleted. When a meal needs less, it keeps the
// cases in this order, so that nobody is sent to buy what they already have.
pub type Status = checked | left_off | open

pub data Allotment { meal: MealId, amount: Amount }

pub data Portion {
  id: Size,
  amount: Amount,
  status: Status = :open,
  flips: Size = 0,  // how many times its status has changed
  allotments: List<Allotment> = [],  // empty if it was stored before this field was added
  split_from: List<Size> = [],  // the ids of the portions that it has been part of, latest first
}

// Returns the id that an earlier plan had this amount under, if it had it at all.
pub fn Portion.id_among(self, earlier: Map<Size, Portion>) -> Size {
  if earlier.has(@id) { @id } else { @split_from.first_where(id => earlier.has(id)) else @id }
}

// What a save did to a portion, and how the save's copy had it.
pub data Mark { status: Status, seen_flips: Size }

// Whether a mark still counts when someone else has changed the status since.
table overrides(mark: Status, current: Status) -> Bool {
  :left_off | :checked  => true
  :open     | :left_off => true
  _         | _         => false
}

pub fn Portion.marked(self, mark: Mark?) -> Portion {
  claim result.id == @id and result.amount == @amount
  claim if mark is none { result == self }

  // A check is never dropped, unless someone else has changed this portion since.
  claim if mark is some(made) and made.seen_flips == @flips { result.status == made.status }

  Mark { status, seen_flips } = mark else return self
  applies = if seen_flips == @flips { status != @status } else { overrides(status, @status) }
  if applies { Portion { ..self, status, flips: @flips + 1 } } else { self }
}

// Applies the marks of a copy that had the portions `seen`. By several moves, a meal may now be a
// week from where that copy has it. Its amount stays as it is, for a newer copy to mark.
pub fn marked_from(
  portions: [Portion],
  marks: Map<Size, Mark>,
  seen: Map<Size, Portion>,
  edit next_id: Size,
) -> List<Portion> {
  claim next_id >= old next_id
  claim every part in result { comes_from(part, portions, marks, old next_id) }
  claim if have_own_ids(portions, old next_id) { have_own_ids(result, next_id) }
  claim if have_own_ids(portions, old next_id) { are_real_splits(result, portions, old next_id) }
  claim keeps_unmarked(result, portions, marks)

  spec had_own_ids = have_own_ids(portions, next_id)
  reaches = reaches_in(portions, marks, seen)
  var parts = List<Portion>()
  for at, portion in portions {
    invariant every part in parts { comes_from(part, portions[..at], marks, old next_id) }
    invariant if had_own_ids { are_real_splits(parts, portions[..at], old next_id) }

    marked = portion.marked(marks.get(portion.id))
    is_settled = marked.status != portion.status and marked.status is not :open
    if is_settled and reaches.get(portion.id) is some(Reach { near, far }) {
      if Amount.of(near.sum(each => each.amount)) is some(amount) {
        split_from = [portion.id] + portion.split_from
        rest = Amount(portion.amount - amount)
        parts.push(Portion { ..marked, amount, allotments: near })
        parts.push(Portion { ..portion, id: next_id, amount: rest, allotments: far, split_from })
        next_id += 1
      } else {
        parts.push(portion)
      }
    } else {
      parts.push(marked)
    }
  }

  parts
}

// Whether a part has been changed or split off only if there's a mark for it.
pub spec fn comes_from(
  part: Portion,
  earlier: [Portion],
  marks: Map<Size, Mark>,
  first_new_id: Int,
) -> Bool {
  any was in earlier {
    if marks.has(was.id) {
      (part.id == was.id and part.amount <= was.amount) or is_split_off(part, was, first_new_id)
    } else {
      part == was
    }
  }
}

pub spec fn keeps_unmarked(parts: [Portion], earlier: [Portion], marks: Map<Size, Mark>) -> Bool {
  every was in earlier { marks.has(was.id) or parts.has(was) }
}

// Whether a portion is new, and names this one as the last that it was part of.
spec fn names_as_whole(part: Portion, whole: Portion, first_new_id: Int) -> Bool {
  part.id >= first_new_id and part.split_from.first() == whole.id
}

// Whether a portion is part of an earlier one under a new id, and is checked as that was.
pub spec fn is_split_off(part: Portion, whole: Portion, first_new_id: Int) -> Bool {
  names_as_whole(part, whole, first_new_id)
    and part.amount < whole.amount
    and part.status == whole.status
}

// Whether each split is a real one, and not a copy. At most one part is split off an earlier
// portion, and what stays under the old id is smaller by at least that much.
pub spec fn are_real_splits(parts: [Portion], earlier: [Portion], first_new_id: Int) -> Bool {
  every whole in earlier {
    every part in parts {
      not names_as_whole(part, whole, first_new_id) or every other in parts {
        if other.id == whole.id {
          other.amount + part.amount <= whole.amount
        } else {
          other.id == part.id or not names_as_whole(other, whole, first_new_id)
        }
      }
    }
  }
}

// So a checked amount can't appear a second time, in the place of an open one. While all that was
// checked or left off is still there, only an open part can have been split off.
pub proof fn checks_are_never_copied(parts: [Portion], earlier: [Portion], first_new_id: Int) {
  require are_real_splits(parts, earlier, first_new_id)
  require every was in earlier { was.status is :open or is_left_of(was, parts) }
  claim every part in parts {
    every whole in earlier {
      not is_split_off(part, whole, first_new_id) or part.status is :open
    }
  }
}

// How much of a portion could have passed straight from the meals that a copy had it for, and how
// much couldn't.
data Reach { near: List<Allotment>, far: List<Allotment> }

// Returns those of the marked portions that aren't wholly near, by id.
fn reaches_in(
  portions: [Portion],
  marks: Map<Size, Mark>,
  seen: Map<Size, Portion>,
) -> Map<Size, Reach> {
  var reaches = Map<Size, Reach>()
  if not portions.any(portion => marks.has(portion.id)) { return reaches }

  // A portion's parts are judged together, or one of the copy's meals could count for each.
  whole = portions.filter(portion => portion.allotted() == portion.amount)
  for id, parts in whole.sorted_by(part => part.id).group_by(part => part.id_among(seen)) {
    was = seen.get(id) else continue
    wanted = allotments_in(parts)
    if wanted == was.allotments { continue }

    var short = tally(wanted)
    var reachable = tally(allotments_in(reused([was], wanted, edit short)))
    for part in parts {
      (near, far) = divided(part.allotments, edit reachable)
      if not far.is_empty() { reaches[part.id] = Reach { near, far } }
    }
  }

  reaches
}

pub spec fn total(portions: [Portion]) -> Int { portions.sum(portion => portion.amount) }

// How much the list doesn't ask anyone to buy.
spec fn settled(portions: [Portion]) -> Int {
  portions.sum(portion => if portion.status is :open { 0 } else { portion.amount })
}

pub spec fn have_own_ids(portions: [Portion], next_id: Int) -> Bool {
  portions.all_distinct(portion => portion.id)
    and every portion in portions { portion.id < next_id }
}

// Whether a portion is all or part of an earlier one, and is checked as that was.
pub spec fn is_left_of(portion: Portion, earlier: [Portion]) -> Bool {
  any was in earlier {
    portion.id == was.id
      and portion.amount <= was.amount
      and portion.status == was.status
      and portion.split_from == was.split_from
  }
}

pub spec fn is_new(portion: Portion, first_new_id: Int) -> Bool {
  portion.id >= first_new_id and portion.status is :open and portion.split_from.is_empty()
}

pub spec fn sum_of(allotments: [Allotment]) -> Int { allotments.sum(each => each.amount) }

pub spec fn sum_for(allotments: [Allotment], meal: MealId) -> Int {
  allotments.sum(each => if each.meal == meal { each.amount } else { 0 })
}

pub spec fn held_for(portions: [Portion], meal: MealId) -> Int {
  portions.sum(portion => sum_for(portion.allotments, meal))
}

// Whether all of each portion is for some meal.
pub spec fn are_whole(portions: [Portion]) -> Bool {
  every portion in portions { sum_of(portion.allotments) == portion.amount }
}

// Whether each meal has just what it wants, with nothing left over.
spec fn are_allotted(portions: [Portion], wanted: [Allotment]) -> Bool {
  total(portions) == sum_of(wanted)
    and are_whole(portions)
    and every meal: MealId { held_for(portions, meal) == sum_for(wanted, meal) }
}

// Whether a meal still has all that it had of each earlier portion, checked as it was.
spec fn keeps_its_own(meal: MealId, portions: [Portion], earlier: [Portion]) -> Bool {
  every was in earlier {
    sum_for(was.allotments, meal) == 0 or any now in portions {
      now.id == was.id
        and now.status == was.status
        and sum_for(now.allotments, meal) >= sum_for(was.allotments, meal)
    }
  }
}

spec fn are_all_kept(portions: [Portion], earlier: [Portion]) -> Bool {
  every was in earlier { is_left_of(was, portions) }
}

pub spec fn spare_each_meal(portions: [Portion], earlier: [Portion]) -> Bool {
  opaque
  every meal: MealId {
    if are_whole(earlier) and held_for(earlier, meal) <= held_for(portions, meal) {
      keeps_its_own(meal, portions, earlier)
    }
  }
}

spec fn are_far_apart(one: MealId, other: MealId) -> Bool {
  one.date is some(first) and other.date is some(second) and not (first - 7 < second < first + 7)
}

// Whether each meal that has gained part of a portion is less than a week from a meal that had part
// of it, and now has less in all.
pub spec fn stay_within_a_week(portions: [Portion], earlier: [Portion]) -> Bool {
  opaque
  not are_whole(earlier) or every now in portions {
    every was in earlier {
      every meal: MealId {
        if now.id == was.id and sum_for(now.allotments, meal) > sum_for(was.allotments, meal) {
          any giver: MealId {
            sum_for(was.allotments, giver) > 0
              and held_for(portions, giver) < held_for(earlier, giver)
              and not are_far_apart(giver, meal)
          }
        }
      }
    }
  }
}

spec fn is_barred(meal: MealId, earlier: [Portion], wanted: [Allotment]) -> Bool {
  any giver: MealId {
    sum_for(wanted, giver) < held_for(earlier, giver) and are_far_apart(giver, meal)
  }
}

pub fn resized(portions: [Portion], wanted: [Allotment], edit next_id: Size) -> List<Portion> {
  claim are_allotted(result, wanted)
  claim if are_allotted(portions, wanted) { result == portions and next_id == old next_id }

  // A meal that wants as much as before keeps its own, whatever happens to the others.
  claim spare_each_meal(result, portions)

  // While as much is wanted, no check is lost, unless a meal moves by a week or more.
  claim if total(portions) <= sum_of(wanted) {
    are_all_kept(result, portions) or any now in result {
      is_new(now, old next_id)
        and every each in now.allotments { is_barred(each.meal, portions, wanted) }
    }
  }

  // Nothing passes between meals whose dates are seven or more days apart.
  claim if have_own_ids(portions, old next_id) { stay_within_a_week(result, portions) }

  // Changing a meal never makes anything count as bought.
  claim settled(result) <= settled(portions)

  // A portion never grows. More is a new one, with an id that has never been used.
  claim next_id >= old next_id
  claim every portion in result {
    is_left_of(portion, portions) or is_new(portion, old next_id)
  }

  claim if have_own_ids(portions, old next_id) { have_own_ids(result, next_id) }

  var short = tally(wanted)
  is_all_allotted = portions.all(portion => portion.allotted() == portion.amount)
  has_total = portions.sum(portion => portion.amount) == wanted.sum(each => each.amount)
  if has_total and is_all_allotted and tally(allotments_in(portions)) == short {
    return copy portions
  }

  var kept = reused(portions, wanted, edit short)
  allotments = still_wanted(short)
  if Amount.of(allotments.sum(each => each.amount)) is some(amount) {
    kept.push(Portion { id: next_id, amount, allotments })
    next_id += 1
  }

  kept
}
