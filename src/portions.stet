// How much of one recipe's ingredient is still to buy, and how much is checked off.
//
// What's needed is kept as portions, and a portion never grows: when a meal needs more, that's a
// new portion with a new id. So checking off a line covers only the amount that the person saw.
// Each portion says which meals it's for, so that changing one meal leaves the others' alone.
part allotting

import time { DayNumber }
import ./amounts { Amount }
import ./meals { MealId, are_a_week_apart }

// `left_off` is for an amount whose line someone deleted. When a meal needs less, it keeps the
// cases in this order, so that nobody is sent to buy what they already have.
pub type Status = checked | left_off | open

pub data Allotment { meal: MealId, amount: Amount }

pub data Portion {
  id: Size,
  amount: Amount,
  status: Status = :open,
  flips: Size = 0,                   // how many times its status has changed
  allotments: List<Allotment> = [],  // An earlier release stored none.
}

// What a save did to a portion, and how the save's copy had it.
pub data Mark { status: Status, seen_flips: Size }

// Whether a mark still counts when someone else has changed the status since.
table overrides(mark: Status, current: Status) -> Bool {
  :left_off | :checked  => true
  :open     | :left_off => true
  _         | _         => false
}

pub fn Portion.marked(self, mark: Mark?) -> Portion {
  claim result.id == @id and result.amount == @amount
  claim if mark is none { result == self }

  // A check is never dropped, unless someone else has changed this portion since.
  claim if mark is some(made) and made.seen_flips == @flips { result.status == made.status }

  Mark { status, seen_flips } = mark else return self
  applies = if seen_flips == @flips { status != @status } else { overrides(status, @status) }
  if applies { Portion { ..self, status, flips: @flips + 1 } } else { self }
}

// Returns as much of a portion as could have passed straight from the meals that `seen` was for.
fn Portion.within_reach_of(self, seen: Portion) -> Portion? {
  claim if result is some(part) {
    part.id == @id and part.status == @status and part.amount <= @amount
  }

  if @allotments == seen.allotments or @allotted() != @amount { return self }
  var short = tally(@allotments)
  as_seen = Portion { ..self, amount: seen.amount, allotments: seen.allotments }
  kept = reused([as_seen], @allotments, edit short)
  prove short.values().sum() >= 0 by {
    prove every lack in short.values() { lack >= 0 }
  }

  kept.first()
}

// Cuts down in that way each portion that the marks would check or leave off. Both maps are by id.
pub fn within_reach(
  portions: [Portion],
  marks: Map<Size, Mark>,
  seen: Map<Size, Portion>,
) -> List<Portion> {
  claim are_parts_of(result, portions)

  var kept = List<Portion>()
  for at, portion in portions {
    invariant are_parts_of(kept, portions[..at])

    status = portion.marked(marks.get(portion.id)).status
    if status != portion.status and status is not :open and seen.get(portion.id) is some(was) {
      if portion.within_reach_of(was) is some(part) { kept.push(part) }
    } else {
      kept.push(portion)
    }
  }

  kept
}

pub spec fn are_parts_of(parts: [Portion], earlier: [Portion]) -> Bool {
  (parts.all_distinct(each => each.id) or not earlier.all_distinct(each => each.id))
    and every part in parts { is_left_of(part, earlier) }
}

pub spec fn total(portions: [Portion]) -> Int { portions.sum(portion => portion.amount) }

// How much the list doesn't ask anyone to buy.
spec fn settled(portions: [Portion]) -> Int {
  portions.sum(portion => if portion.status is :open { 0 } else { portion.amount })
}

pub spec fn have_own_ids(portions: [Portion], next_id: Int) -> Bool {
  portions.all_distinct(portion => portion.id)
    and every portion in portions { portion.id < next_id }
}

// Whether a portion is all or part of an earlier one, and is checked as that was.
pub spec fn is_left_of(portion: Portion, earlier: [Portion]) -> Bool {
  any was in earlier {
    portion.id == was.id and portion.amount <= was.amount and portion.status == was.status
  }
}

pub spec fn is_new(portion: Portion, first_new_id: Int) -> Bool {
  portion.id >= first_new_id and portion.status is :open
}

pub spec fn sum_of(allotments: [Allotment]) -> Int { allotments.sum(each => each.amount) }

pub spec fn sum_for(allotments: [Allotment], meal: MealId) -> Int {
  allotments.sum(each => if each.meal == meal { each.amount } else { 0 })
}

pub spec fn held_for(portions: [Portion], meal: MealId) -> Int {
  portions.sum(portion => sum_for(portion.allotments, meal))
}

// Whether all of each portion is for some meal.
pub spec fn are_whole(portions: [Portion]) -> Bool {
  every portion in portions { sum_of(portion.allotments) == portion.amount }
}

// Whether each meal has just what it wants, with nothing left over.
spec fn are_allotted(portions: [Portion], wanted: [Allotment]) -> Bool {
  total(portions) == sum_of(wanted)
    and are_whole(portions)
    and every meal: MealId { held_for(portions, meal) == sum_for(wanted, meal) }
}

// Whether a meal still has all that it had of each earlier portion, checked as it was.
spec fn keeps_its_own(meal: MealId, portions: [Portion], earlier: [Portion]) -> Bool {
  every was in earlier {
    sum_for(was.allotments, meal) == 0 or any now in portions {
      now.id == was.id
        and now.status == was.status
        and sum_for(now.allotments, meal) >= sum_for(was.allotments, meal)
    }
  }
}

spec fn are_all_kept(portions: [Portion], earlier: [Portion]) -> Bool {
  every was in earlier { is_left_of(was, portions) }
}

pub spec fn spare_each_meal(portions: [Portion], earlier: [Portion]) -> Bool {
  opaque
  every meal: MealId {
    if are_whole(earlier) and held_for(earlier, meal) <= held_for(portions, meal) {
      keeps_its_own(meal, portions, earlier)
    }
  }
}

spec fn are_far_apart(one: MealId, other: MealId) -> Bool {
  one.date is some(first) and other.date is some(second) and not (first - 7 < second < first + 7)
}

// Whether each meal that has gained part of a portion is less than a week from a meal that had part
// of it, and now has less in all.
pub spec fn stay_within_a_week(portions: [Portion], earlier: [Portion]) -> Bool {
  opaque
  not are_whole(earlier) or every now in portions {
    every was in earlier {
      every meal: MealId {
        if now.id == was.id and sum_for(now.allotments, meal) > sum_for(was.allotments, meal) {
          any giver: MealId {
            sum_for(was.allotments, giver) > 0
              and held_for(portions, giver) < held_for(earlier, giver)
              and not are_far_apart(giver, meal)
          }
        }
      }
    }
  }
}

spec fn is_barred(meal: MealId, earlier: [Portion], wanted: [Allotment]) -> Bool {
  any giver: MealId {
    sum_for(wanted, giver) < held_for(earlier, giver) and are_far_apart(giver, meal)
  }
}

pub fn resized(portions: [Portion], wanted: [Allotment], edit next_id: Size) -> List<Portion> {
  claim are_allotted(result, wanted)
  claim if are_allotted(portions, wanted) { result == portions and next_id == old next_id }

  // A meal that wants as much as before keeps its own, whatever happens to the others.
  claim spare_each_meal(result, portions)

  // While as much is wanted, no check is lost, unless a meal moves by a week or more.
  claim if total(portions) <= sum_of(wanted) {
    are_all_kept(result, portions) or any now in result {
      is_new(now, old next_id)
        and every each in now.allotments { is_barred(each.meal, portions, wanted) }
    }
  }

  // Nothing passes between meals whose dates are seven or more days apart.
  claim if have_own_ids(portions, old next_id) { stay_within_a_week(result, portions) }

  // Changing a meal never makes anything count as bought.
  claim settled(result) <= settled(portions)

  // A portion never grows. More is a new one, with an id that has never been used.
  claim next_id >= old next_id
  claim every portion in result {
    is_left_of(portion, portions) or is_new(portion, old next_id)
  }

  claim if have_own_ids(portions, old next_id) { have_own_ids(result, next_id) }

  var short = tally(wanted)
  is_all_allotted = portions.all(portion => portion.allotted() == portion.amount)
  has_total = portions.sum(portion => portion.amount) == wanted.sum(each => each.amount)
  if has_total and is_all_allotted and tally(allotments_in(portions)) == short {
    return copy portions
  }

  var kept = reused(portions, wanted, edit short)
  allotments = still_wanted(short)
  if Amount.of(allotments.sum(each => each.amount)) is some(amount) {
    kept.push(Portion { id: next_id, amount, allotments })
    next_id += 1
  }

  kept
}
