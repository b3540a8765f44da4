// Shares out one ingredient's portions among the meals that want it.
part of portions

// How much each meal has yet to be given.
type Shortfall = Map<MealId, Int>

spec fn lack_of(short: Shortfall, meal: MealId) -> Int { short.get(meal) else 0 }

fn tally(allotments: [Allotment]) -> Map<MealId, Int> {
  claim result.values().sum() == sum_of(allotments)
  claim every meal: MealId { lack_of(result, meal) == sum_for(allotments, meal) }
  claim every _, amount in result { amount > 0 }

  var amounts = Map<MealId, Int>()
  for at, each in allotments {
    invariant amounts.values().sum() == sum_of(allotments[..at])
    invariant every meal: MealId { lack_of(amounts, meal) == sum_for(allotments[..at], meal) }

    amounts[each.meal] = (amounts.get(each.meal) else 0) + each.amount
  }

  amounts
}

fn allotments_in(portions: [Portion]) -> List<Allotment> {
  claim every meal: MealId { sum_for(result, meal) == held_for(portions, meal) }

  portions.flat_map(portion => portion.allotments)
}

fn Portion.allotted(self) -> Int { @allotments.sum(each => each.amount) }

// Returns as much of the portions as the meals can use, and takes that off `short`.
fn reused(portions: [Portion], wanted: [Allotment], edit short: Shortfall) -> List<Portion> {
  proved require every meal: MealId { lack_of(short, meal) == sum_for(wanted, meal) }
  claim are_all_kept(result, portions) or total(result) < total(portions)
  claim are_all_kept(result, portions) or every meal: MealId {
    lack_of(short, meal) == 0 or is_barred(meal, portions, wanted)
  }

  claim every now in result {
    not are_whole(portions) or any was in portions {
      now.id == was.id and is_inherited(now.allotments, was, portions, wanted)
    }
  }

  claim are_whole(result) and settled(result) <= settled(portions)
  claim total(result) + short.values().sum() == (old short).values().sum()
  claim every portion in result { is_left_of(portion, portions) }
  claim if portions.all_distinct(each => each.id) { result.all_distinct(each => each.id) }
  claim every meal: MealId {
    lack_of(short, meal) >= 0
      and held_for(result, meal) + lack_of(short, meal) == lack_of(old short, meal)
  }

  claim every meal: MealId {
    if are_whole(portions) and held_for(portions, meal) <= lack_of(old short, meal) {
      keeps_its_own(meal, result, portions)
    }
  }

  ordered = portions.sorted_by(portion => (Int(portion.status), portion.id))
  prove every meal: MealId { held_for(ordered, meal) == held_for(portions, meal) }
  prove are_whole(ordered) == are_whole(portions) and settled(ordered) == settled(portions)
  prove if portions.all_distinct(each => each.id) { ordered.all_distinct(each => each.id) }
  drafts = shared_out(ordered, wanted, edit short)
  prove total(drafts) == total(portions) by { prove total(drafts) == total(ordered) }
  prove every draft in drafts { is_left_of(draft, portions) }
  prove settled(drafts) == settled(ordered)
  prove every at, draft in drafts {
    not are_whole(portions) or is_inherited(draft.allotments, ordered[at], portions, wanted)
  }

  trimmed(drafts)
}

// Whether the drafts are the portions, allotted in such a way that `short` is left of `wanted`.
spec fn are_drafts(
  drafts: [Portion],
  portions: [Portion],
  wanted: Shortfall,
  short: Shortfall,
) -> Bool {
  drafts.size == portions.size
    and (every at, draft in drafts {
      draft.id == portions[at].id
        and draft.status == portions[at].status
        and draft.split_from == portions[at].split_from
        and sum_of(draft.allotments) <= draft.amount
        and draft.amount == portions[at].amount
    })
    and drafts.sum(draft => sum_of(draft.allotments)) + short.values().sum()
      == wanted.values().sum()
    and every meal: MealId {
      lack_of(short, meal) >= 0
        and held_for(drafts, meal) + lack_of(short, meal) == lack_of(wanted, meal)
    }
}

// Whether each meal that wants no less than it had has its own part of the first `count` portions.
spec fn have_own_parts(
  drafts: [Portion],
  portions: [Portion],
  wanted: Shortfall,
  count: Int,
) -> Bool {
  count <= drafts.size and count <= portions.size and every meal: MealId {
    if are_whole(portions) and held_for(portions, meal) <= lack_of(wanted, meal) {
      every at in 0..count {
        sum_for(drafts[at].allotments, meal) >= sum_for(portions[at].allotments, meal)
      }
    }
  }
}

// What a meal has let go of the portion at `at`. The meal is unknown if the portion was stored
// before Portion had `allotments`.
data Spare { at: Size, meal: MealId?, amount: Int } where amount >= 0

spec fn spare_in(spares: [Spare], at: Int) -> Int {
  spares.sum(spare => if spare.at == at { spare.amount } else { 0 })
}

// Whether the spares are just what isn't allotted of the drafts.
spec fn are_the_rest(spares: [Spare], drafts: [Portion]) -> Bool {
  (every spare in spares { spare.at < drafts.size }) and every at, draft in drafts {
    sum_of(draft.allotments) + spare_in(spares, at) == draft.amount
  }
}

// Whether a meal had part of a portion, and wants less than it had of them all.
spec fn lets_go(meal: MealId, was: Portion, earlier: [Portion], wanted: [Allotment]) -> Bool {
  sum_for(was.allotments, meal) > 0 and sum_for(wanted, meal) < held_for(earlier, meal)
}

// Whether each meal that has gained part of a portion is less than a week from one that let it go.
spec fn is_inherited(
  now: [Allotment],
  was: Portion,
  earlier: [Portion],
  wanted: [Allotment],
) -> Bool {
  opaque
  every meal: MealId {
    sum_for(now, meal) <= sum_for(was.allotments, meal) or any giver: MealId {
      lets_go(giver, was, earlier, wanted) and not are_far_apart(giver, meal)
    }
  }
}

spec fn Spare.is_let_go(self, portions: [Portion], wanted: [Allotment]) -> Bool {
  @at < portions.size
    and if @meal is some(meal) {
      lets_go(meal, portions[@at], portions, wanted)
    } else {
      not are_whole(portions)
    }
}

spec fn Spare.is_used_up(self, short: Shortfall) -> Bool {
  @amount == 0 or every meal: MealId {
    lack_of(short, meal) == 0 or (@meal is some(giver) and are_far_apart(giver, meal))
  }
}

spec fn are_inherited(drafts: [Portion], portions: [Portion], wanted: [Allotment]) -> Bool {
  drafts.size <= portions.size and every at, draft in drafts {
    not are_whole(portions) or is_inherited(draft.allotments, portions[at], portions, wanted)
  }
}

// A meal keeps its own first. What it lets go passes to a meal of the same day, and then to any,
// unless their dates are a week apart. That goes for an open amount too, which an old copy may
// check.
fn shared_out(portions: [Portion], wanted: [Allotment], edit short: Shortfall) -> List<Portion> {
  proved require every meal: MealId { lack_of(short, meal) == sum_for(wanted, meal) }
  claim are_whole(result) or every meal: MealId {
    lack_of(short, meal) == 0 or is_barred(meal, portions, wanted)
  }

  claim are_drafts(result, portions, old short, short)
  claim have_own_parts(result, portions, old short, portions.size)
  claim are_inherited(result, portions, wanted)

  var spares = List<Spare>()
  var drafts = own_parts(portions, wanted, edit spares, edit short)
  var waiting = short.keys().filter(meal => short[meal] > 0)
  put_in_order(edit spares, edit waiting, portions)

  var by_day = waiting.group_by(meal => meal.day)
  for next in 0..spares.size {
    invariant are_drafts(drafts, portions, old short, short) and are_the_rest(spares, drafts)
    invariant have_own_parts(drafts, portions, old short, portions.size)
    invariant are_inherited(drafts, portions, wanted)
    invariant every spare in spares { spare.is_let_go(portions, wanted) }

    Spare { at, meal, .. } = spares[next]
    if meal is some(giver) and edit by_day.get(giver.day) is some(same_day) {
      drafts[at].pass_on(edit spares[next], edit same_day, edit short)
    }
  }

  for next in 0..spares.size {
    invariant are_drafts(drafts, portions, old short, short) and are_the_rest(spares, drafts)
    invariant are_inherited(drafts, portions, wanted)
    invariant every spare in spares { spare.is_let_go(portions, wanted) }
    invariant every meal: MealId { lack_of(short, meal) == 0 or waiting.has(meal) }
    invariant every spare in spares[..next] { spare.is_used_up(short) }

    at = spares[next].at
    drafts[at].pass_on(edit spares[next], edit waiting, edit short)
  }

  proof only_dates_leave_spares(drafts, spares, portions, wanted, short)
  drafts
}

proof fn only_dates_leave_spares(
  drafts: [Portion],
  spares: [Spare],
  portions: [Portion],
  wanted: [Allotment],
  short: Shortfall,
) {
  require are_the_rest(spares, drafts)
  require every spare in spares {
    spare.is_let_go(portions, wanted) and spare.is_used_up(short)
  }

  claim are_whole(drafts) or every meal: MealId {
    lack_of(short, meal) == 0 or is_barred(meal, portions, wanted)
  }
}

// Returns the portions with just what their own meals still want, and adds the rest to `spares`.
fn own_parts(
  portions: [Portion],
  wanted: [Allotment],
  edit spares: List<Spare>,
  edit short: Shortfall,
) -> List<Portion> {
  proved require spares.is_empty(),
    every meal: MealId { lack_of(short, meal) == sum_for(wanted, meal) }
  claim are_drafts(result, portions, old short, short) and are_the_rest(spares, result)
  claim have_own_parts(result, portions, old short, portions.size)
  claim are_inherited(result, portions, wanted)
  claim every spare in spares { spare.is_let_go(portions, wanted) }

  var drafts = List<Portion>()
  for at, portion in portions {
    invariant are_drafts(drafts, portions[..at], old short, short) and are_the_rest(spares, drafts)
    invariant have_own_parts(drafts, portions, old short, at)
    invariant are_inherited(drafts, portions, wanted)
    invariant every spare in spares { spare.is_let_go(portions, wanted) }
    invariant every meal: MealId {
      lack_of(short, meal) >= lack_of(old short, meal) - held_for(portions[..at], meal)
    }

    if portion.allotted() == portion.amount {
      (allotments, let_go) = divided(portion.allotments, edit short)
      drafts.push(Portion { ..portion, allotments })
      spares.append(as_spares(let_go, at))
    } else {
      drafts.push(Portion { ..portion, allotments: [] })
      spares.push(Spare { at, meal: none, amount: portion.amount })
    }
  }

  drafts
}

// `at` is the position of the portion that the meals have let go of.
fn as_spares(let_go: [Allotment], at: Size) -> List<Spare> {
  claim spare_in(result, at) == sum_of(let_go)
  claim every spare in result {
    spare.at == at and let_go.any(each => spare.meal == each.meal)
  }

  let_go.map(each => Spare { at, meal: each.meal, amount: each.amount })
}

// Returns what the meals still want of what they had, and what they let go.
fn divided(had: [Allotment], edit short: Shortfall) -> (List<Allotment>, List<Allotment>) {
  proved require every meal: MealId { lack_of(short, meal) >= 0 }
  claim is_divided(had, result.0, result.1, old short, short)

  var kept = List<Allotment>(), let_go = List<Allotment>()
  for done, each in had {
    invariant is_divided(had[..done], kept, let_go, old short, short)

    amount = min(each.amount, short.get(each.meal) else 0)
    if amount > 0 {
      kept.push(Allotment { meal: each.meal, amount })
      short[each.meal] -= amount
    }

    if amount < each.amount {
      let_go.push(Allotment { meal: each.meal, amount: each.amount - amount })
    }
  }

  (kept, let_go)
}

spec fn is_divided(
  had: [Allotment],
  kept: [Allotment],
  let_go: [Allotment],
  was_short: Shortfall,
  short: Shortfall,
) -> Bool {
  sum_of(kept) + sum_of(let_go) == sum_of(had)
    and sum_of(kept) == was_short.values().sum() - short.values().sum()
    and (every each in let_go { sum_for(had, each.meal) > lack_of(was_short, each.meal) })
    and every meal: MealId {
      sum_for(kept, meal) == min(sum_for(had, meal), lack_of(was_short, meal))
        and sum_for(kept, meal) == lack_of(was_short, meal) - lack_of(short, meal)
    }
}

// Puts the meal to serve first at the end of `waiting`. That's the plan's first, unless dates bar
// some moves. Then they're paired in order of date, which leaves the fewest checks with no meal.
fn put_in_order(edit spares: List<Spare>, edit waiting: List<MealId>, portions: [Portion]) {
  claim every spare in spares { (old spares).has(spare) }
  claim every at: Int { spare_in(spares, at) == spare_in(old spares, at) }
  claim every meal in old waiting { waiting.has(meal) }

  dates = spares.filter_map(spare => spare.meal?.date)
  if dates.any(date => waiting.any(meal => are_a_week_apart(date, meal.date))) {
    spares.sort_by(spare => (portions[spare.at].status is :open, date_order(spare.meal?.date)))
    waiting.sort_by(meal => date_order(meal.date))
  }

  waiting.reverse()
}

// A meal with no date suits any other, so it goes last.
fn date_order(date: DayNumber?) -> Int { date else Int.max_value() }

// Gives one of this portion's spares to the meals that may have it, starting from the end of
// `waiting`. Those that have enough are dropped from it.
fn Portion.pass_on(
  edit self,
  edit spare: Spare,
  edit waiting: List<MealId>,
  edit short: Shortfall,
) {
  proved require every meal: MealId { lack_of(short, meal) >= 0 }
  claim @has_drawn(old self, old spare, spare, old short, short)
  claim every meal in old waiting { lack_of(short, meal) == 0 or waiting.has(meal) }
  claim spare.amount == 0
    or every meal in waiting { spare.meal is some(giver) and are_far_apart(giver, meal) }

  date = spare.meal?.date
  while spare.amount > 0 {
    invariant @has_drawn(old self, old spare, spare, old short, short)
    invariant every meal in old waiting { lack_of(short, meal) == 0 or waiting.has(meal) }

    next = waiting.find_last_where(meal => not are_a_week_apart(date, meal.date)) else return
    meal = waiting[next]
    if Amount.of(min(spare.amount, short[meal])) is some(amount) {
      @allotments.push(Allotment { meal, amount })
      short[meal] -= amount
      spare.amount -= amount
    } else {
      waiting.remove(next)
    }
  }
}

spec fn Portion.has_drawn(
  self,
  was: Portion,
  had: Spare,
  spare: Spare,
  was_short: Shortfall,
  short: Shortfall,
) -> Bool {
  given = sum_of(@allotments) - sum_of(was.allotments)
  @id == was.id
    and @status == was.status
    and @split_from == was.split_from
    and @amount == was.amount
    and spare.at == had.at
    and spare.meal == had.meal
    and given == had.amount - spare.amount
    and given == was_short.values().sum() - short.values().sum()
    and every meal: MealId {
      gain = sum_for(@allotments, meal) - sum_for(was.allotments, meal)
      0 <= gain <= lack_of(was_short, meal)
        and gain == lack_of(was_short, meal) - lack_of(short, meal)
        and not (gain > 0 and had.meal is some(giver) and are_far_apart(giver, meal))
    }
}

// Cuts each portion down to what's allotted.
fn trimmed(drafts: [Portion]) -> List<Portion> {
  proved require every draft in drafts { sum_of(draft.allotments) <= draft.amount }
  claim are_trimmed(result, drafts)
  claim result == drafts or total(result) < total(drafts)

  var kept = List<Portion>()
  for at, draft in drafts {
    invariant are_trimmed(kept, drafts[..at])

    if Amount.of(draft.allotted()) is some(amount) { kept.push(Portion { ..draft, amount }) }
  }

  kept
}

spec fn are_trimmed(kept: [Portion], drafts: [Portion]) -> Bool {
  are_whole(kept)
    and (kept == drafts or not are_whole(drafts))
    and total(kept) == drafts.sum(draft => sum_of(draft.allotments))
    and settled(kept) <= settled(drafts)
    and (every portion in kept { is_left_of(portion, drafts) })
    and (every portion in kept {
      any draft in drafts {
        draft.id == portion.id and draft.allotments == portion.allotments
      }
    })
    and (kept.all_distinct(each => each.id) or not drafts.all_distinct(each => each.id))
    and every meal: MealId {
      held_for(kept, meal) == held_for(drafts, meal) and keeps_its_own(meal, kept, drafts)
    }
}

fn still_wanted(short: Shortfall) -> List<Allotment> {
  proved require every meal: MealId { lack_of(short, meal) >= 0 }
  claim sum_of(result) == short.values().sum()
  claim every meal: MealId { sum_for(result, meal) == lack_of(short, meal) }

  short.filter_map((meal, lack) => Allotment { meal, amount: try Amount.of(lack) })
}
