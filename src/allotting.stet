// Shares out one ingredient's portions among the meals that want it.
part of portions

// How much each meal has yet to be given.
type Shortfall = Map<MealId, Int>

spec fn lack_of(short: Shortfall, meal: MealId) -> Int { short.get(meal) else 0 }

fn tally(allotments: [Allotment]) -> Map<MealId, Int> {
  claim result.values().sum() == sum_of(allotments)
  claim every meal: MealId { lack_of(result, meal) == sum_for(allotments, meal) }
  claim every _, amount in result { amount > 0 }

  var amounts = Map<MealId, Int>()
  for at, each in allotments {
    invariant amounts.values().sum() == sum_of(allotments[..at])
    invariant every meal: MealId { lack_of(amounts, meal) == sum_for(allotments[..at], meal) }

    amounts[each.meal] = (amounts.get(each.meal) else 0) + each.amount
  }

  amounts
}

fn allotments_in(portions: [Portion]) -> List<Allotment> {
  claim every meal: MealId { sum_for(result, meal) == held_for(portions, meal) }

  portions.flat_map(portion => portion.allotments)
}

fn Portion.allotted(self) -> Int { @allotments.sum(each => each.amount) }

// Returns as much of the portions as the meals can use, and takes that off `short`.
fn reused(portions: [Portion], wanted: [Allotment], edit short: Shortfall) -> List<Portion> {
  proved require every meal: MealId { lack_of(short, meal) == sum_for(wanted, meal) }
  claim if total(portions) <= (old short).values().sum() { are_all_kept(result, portions) }
  claim are_whole(result) and settled(result) <= settled(portions)
  claim total(result) + short.values().sum() == (old short).values().sum()
  claim every portion in result { is_left_of(portion, portions) }
  claim if portions.all_distinct(each => each.id) { result.all_distinct(each => each.id) }
  claim every meal: MealId {
    lack_of(short, meal) >= 0
      and held_for(result, meal) + lack_of(short, meal) == lack_of(old short, meal)
  }

  claim every meal: MealId {
    if are_whole(portions) and held_for(portions, meal) <= lack_of(old short, meal) {
      keeps_its_own(meal, result, portions)
    }
  }

  ordered = portions.sorted_by(portion => (Int(portion.status), portion.id))
  prove every meal: MealId { held_for(ordered, meal) == held_for(portions, meal) }
  prove are_whole(ordered) == are_whole(portions) and settled(ordered) == settled(portions)
  prove if portions.all_distinct(each => each.id) { ordered.all_distinct(each => each.id) }
  drafts = shared_out(ordered, wanted, edit short)
  prove total(drafts) == total(portions) by { prove total(drafts) == total(ordered) }
  prove if not are_whole(drafts) { short.values().sum() == 0 } by {
    prove every meal, lack in short { lack == lack_of(short, meal) }
    prove every lack in short.values() { lack == 0 }
  }

  prove settled(drafts) == settled(ordered)

  trimmed(drafts)
}

// Whether the drafts are the portions, allotted in such a way that `short` is left of `wanted`.
spec fn are_drafts(
  drafts: [Portion],
  portions: [Portion],
  wanted: Shortfall,
  short: Shortfall,
) -> Bool {
  drafts.size == portions.size
    and (every at, draft in drafts {
      draft.id == portions[at].id
        and draft.status == portions[at].status
        and sum_of(draft.allotments) <= draft.amount
        and draft.amount == portions[at].amount
    })
    and drafts.sum(draft => sum_of(draft.allotments)) + short.values().sum()
      == wanted.values().sum()
    and every meal: MealId {
      lack_of(short, meal) >= 0
        and held_for(drafts, meal) + lack_of(short, meal) == lack_of(wanted, meal)
    }
}

// Whether each meal that wants no less than it had has its own part of the first `count` portions.
spec fn have_own_parts(
  drafts: [Portion],
  portions: [Portion],
  wanted: Shortfall,
  count: Int,
) -> Bool {
  count <= drafts.size and count <= portions.size and every meal: MealId {
    if are_whole(portions) and held_for(portions, meal) <= lack_of(wanted, meal) {
      every at in 0..count {
        sum_for(drafts[at].allotments, meal) >= sum_for(portions[at].allotments, meal)
      }
    }
  }
}

// A meal keeps its own first. What it lets go passes to a meal of the same day, and then to any.
fn shared_out(portions: [Portion], wanted: [Allotment], edit short: Shortfall) -> List<Portion> {
  proved require every meal: MealId { lack_of(short, meal) == sum_for(wanted, meal) }
  claim are_whole(result) or every meal: MealId { lack_of(short, meal) == 0 }
  claim are_drafts(result, portions, old short, short)
  claim have_own_parts(result, portions, old short, portions.size)

  var drafts = portions.map(portion => Portion { ..portion, allotments: [] })
  for at, portion in portions {
    invariant are_drafts(drafts, portions, old short, short)
    invariant have_own_parts(drafts, portions, old short, at)
    invariant every later in at..drafts.size { drafts[later].allotments.is_empty() }
    invariant every meal: MealId {
      lack_of(short, meal) >= lack_of(old short, meal) - held_for(portions[..at], meal)
    }

    drafts[at].allot(portion.allotments, edit short)
  }

  waiting = wanted.filter(each => short[each.meal] > 0)
  for at, portion in portions {
    invariant are_drafts(drafts, portions, old short, short)
    invariant have_own_parts(drafts, portions, old short, portions.size)
    invariant every meal: MealId { lack_of(short, meal) <= sum_for(waiting, meal) }

    drafts[at].allot(offers_by_day(portion, waiting, short), edit short)
  }

  for at in 0..drafts.size {
    invariant are_drafts(drafts, portions, old short, short)
    invariant have_own_parts(drafts, portions, old short, portions.size)
    invariant every meal: MealId { lack_of(short, meal) <= sum_for(waiting, meal) }
    invariant are_whole(drafts[..at]) or every meal: MealId { lack_of(short, meal) == 0 }

    drafts[at].allot(waiting, edit short)
  }

  drafts
}

// Offers what was for the meals that have gone to those that have taken their days.
fn offers_by_day(portion: Portion, waiting: [Allotment], short: Shortfall) -> List<Allotment> {
  var let_go = Map<Text, Int>(), offers = List<Allotment>()
  for each in portion.allotments {
    if not short.has(each.meal) { let_go.get_or_insert(each.meal.day, 0) += each.amount }
  }

  if let_go.is_empty() { return [] }
  for each in waiting {
    edit left = let_go.get(each.meal.day) else continue
    amount = Amount.of(min(left, short[each.meal])) else continue
    offers.push(Allotment { meal: each.meal, amount })
    left -= amount
  }

  offers
}

// Gives each meal what it's offered, as far as it's short and the portion lasts.
fn Portion.allot(edit self, offers: [Allotment], edit short: Shortfall) {
  proved require sum_of(@allotments) <= @amount, every meal: MealId { lack_of(short, meal) >= 0 }
  claim @has_drawn(old self, old short, short, offers)

  var spare = @amount - @allotted()
  if spare == 0 { return }
  for at, offer in offers {
    invariant @has_drawn(old self, old short, short, offers[..at])
    invariant spare == @amount - sum_of(@allotments)

    lack = short.get(offer.meal) else continue
    amount = Amount.of(min(offer.amount, min(lack, spare))) else continue
    @allotments.push(Allotment { meal: offer.meal, amount })
    short[offer.meal] = lack - amount
    spare -= amount
  }
}

spec fn Portion.has_drawn(
  self,
  was: Portion,
  was_short: Shortfall,
  short: Shortfall,
  offers: [Allotment],
) -> Bool {
  given = sum_of(@allotments) - sum_of(was.allotments)
  @id == was.id
    and @status == was.status
    and @amount == was.amount
    and sum_of(@allotments) <= @amount
    and given <= sum_of(offers)
    and given == was_short.values().sum() - short.values().sum()
    and every meal: MealId {
      gain = sum_for(@allotments, meal) - sum_for(was.allotments, meal)
      most = min(sum_for(offers, meal), lack_of(was_short, meal))
      0 <= gain <= most
        and gain == lack_of(was_short, meal) - lack_of(short, meal)
        and (gain == most or sum_of(was.allotments) + sum_of(offers) > @amount)
        and (gain == most or sum_of(@allotments) == @amount)
    }
}

// Cuts each portion down to what's allotted.
fn trimmed(drafts: [Portion]) -> List<Portion> {
  proved require every draft in drafts { sum_of(draft.allotments) <= draft.amount }
  claim are_trimmed(result, drafts)

  var kept = List<Portion>()
  for at, draft in drafts {
    invariant are_trimmed(kept, drafts[..at])

    if Amount.of(draft.allotted()) is some(amount) { kept.push(Portion { ..draft, amount }) }
  }

  kept
}

spec fn are_trimmed(kept: [Portion], drafts: [Portion]) -> Bool {
  are_whole(kept)
    and (kept == drafts or not are_whole(drafts))
    and total(kept) == drafts.sum(draft => sum_of(draft.allotments))
    and settled(kept) <= settled(drafts)
    and (every portion in kept { is_left_of(portion, drafts) })
    and (kept.all_distinct(each => each.id) or not drafts.all_distinct(each => each.id))
    and every meal: MealId {
      held_for(kept, meal) == held_for(drafts, meal) and keeps_its_own(meal, kept, drafts)
    }
}

fn still_wanted(short: Shortfall) -> List<Allotment> {
  proved require every meal: MealId { lack_of(short, meal) >= 0 }
  claim sum_of(result) == short.values().sum()
  claim every meal: MealId { sum_for(result, meal) == lack_of(short, meal) }

  short.filter_map((meal, lack) => Allotment { meal, amount: try Amount.of(lack) })
}
