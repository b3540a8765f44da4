// What becomes of checks when meals change their days. The answers are worked out from the days
// alone, with none of the program's code.
import ./kitchen { Errand, Kitchen }

// Days from 2026-12-24, so that they run over the end of a year. A meal with no date has none.
type Day = Int where 0 <= it <= 16

fn label(day: Day?) -> Text {
  count = day else return "Mon"
  if count < 8 { "2026-12-{24 + count}" } else { "Mon 2027-01-0{count - 7}" }
}

fn are_near(one: Day?, other: Day?) -> Bool {
  (some(first), some(second)) = (one, other) else return true
  (first - second).abs() <= 6
}

// Tries every way to pair the meals that have gone with new ones.
fn most_moves(gone: [Day?], new: [Day?]) -> Int {
  if gone.is_empty() { return 0 }
  var most = most_moves(gone[1..], new)
  for at, day in new {
    if are_near(gone[0], day) {
      most = max(most, 1 + most_moves(gone[1..], new[..at] + new[at + 1..]))
    }
  }

  most
}

fn row(box: Str, pies: Int) -> Text {
  amount = if pies < 4 { "{pies * 300} g" } else { "{F64(pies * 3) / 10.0} kg" }
  "- [{box}] {amount} beef (for Pie)\n"
}

fn Kitchen.pies(self, box: Str) -> Int {
  for pies in 1..=8 {
    if @open().contains(row(box, pies)) { return pies }
  }

  0
}

fn after_errand(text: Str, errand: Errand, pies: Int = 1) -> Text {
  match errand {
    :buy => text.replace(row(" ", pies), row("x", pies))
    :leave_off => text.replace(row(" ", pies), "")
    :wait => text
  }
}

data Planned { day: Day?, errand: Errand, stays: Bool }

type Earlier = List<Planned> where it.size <= 4
type Days = List<Day?> where it.size <= 4

fn check_replacing(planned: [Planned], new: [Day?]) {
  var kitchen = Kitchen("## Shopping"), deleted = List<Text>()
  for at, meal in planned.sorted_by(meal => meal.errand is :wait) {
    line = "{label(meal.day)}: Pie (old {at})\n"
    kitchen.change("##", "{line}##")
    kitchen.save(after_errand(kitchen.open(), meal.errand))
    if not meal.stays { deleted.push(line) }
  }

  var text = kitchen.open()
  for line in deleted { text = text.replace(line, "") }

  // The new days are written differently, since a meal of the same day would be served first.
  kitchen.save(new.map(day => "{label(day)} at six: Pie\n").join("") + text)

  kept = [[Errand.buy, Errand.buy], [:leave_off, :leave_off], [:buy, :leave_off]].map(errands => {
    meals = planned.filter(meal => errands.has(meal.errand))
    gone = meals.filter(meal => not meal.stays).map(meal => meal.day)
    meals.size - gone.size + most_moves(gone, new)
  })

  settled = planned.count(meal => meal.stays) + new.size - kitchen.pies(" ")
  expect kitchen.pies("x") <= kept[0] and settled - kitchen.pies("x") <= kept[1]
  expect settled == kept[2]
}

test "as much stays checked or left off as the dates allow, and no more" (
  planned: Earlier,
  new: Days,
) {
  check_replacing(planned, new)
}

test "two dinners that move together lose nothing, in whatever order they were typed" {
  (first, second) = each((4, 11), (11, 4))
  shift = each(-4, 1, 4)
  planned = [(first, Errand.buy), (second, each(Errand.buy, Errand.leave_off))].map(
    ((day, errand)) => Planned { day, errand, stays: false }
  )
  check_replacing(planned, [second + shift, first + shift])
}

test "a reworded meal gets its own day's amount, and so no message" {
  var kitchen = Kitchen("Tue: Pie")
  kitchen.change("[ ]", "[x]")
  kitchen.change("Tue", "Mon: Pie\nTue")
  kitchen.change("Mon: Pie\nTue: Pie", "Mon (2027-01-04): Pie\nTUE (2027-01-05): Pie")
  expect kitchen.messages_of_moves().is_empty()
  kitchen.change("Mon (2027-01-04): Pie\n", "")
  check_outcome(kitchen, :buy, none)
  kitchen.change("2027-01-05", "2027-01-12")
  check_outcome(kitchen, :wait, none)
}

test "a save with no revision line says so too, if a recipe has just made room for its meal" {
  var kitchen = Kitchen("Mon: Chili")
  kitchen.change("[ ]", "[x]")
  kitchen.book["chili"] = kitchen.book["pie"]
  kitchen.save("Thu: Chili")
  expect kitchen.messages_of_moves() == ["> Watcher: Chili moved to Thu"]
}

fn Kitchen.messages_of_moves(self) -> List<Text> {
  @open().lines().filter(line => line.contains(" moved to ")).map(line => copy line.cut(',').0)
}

test "a check follows a meal only to a near day, and says so, even from an old copy" (
  first: Day?,
  later: Days,
  errand: Errand,
  is_late: Bool,
) {
  check_following(first, later, errand, is_late)
}

test "an old copy's check doesn't reach a meal that has crept a week away" {
  check_following(0, [each<Day?>(6, none), each(6, 7, 12)], each(Errand.all), is_late: true)
}

fn check_following(first: Day?, later: [Day?], errand: Errand, is_late: Bool) {
  var kitchen = Kitchen("{label(first)}: Pie"), last = first, is_followed = true
  shopped = after_errand(kitchen.open(), errand)
  if not is_late { kitchen.save(shopped) }
  for day in later {
    if day == last { continue }
    kitchen.change("{label(last)}: Pie", "{label(day)}: Pie")
    is_followed = is_followed and are_near(last, day)
    last = day
    check_outcome(kitchen, if is_followed and not is_late { errand } else { :wait }, label(day))
  }

  if is_late {
    kitchen.save(shopped)
    outcome = if is_followed and are_near(first, last) { errand } else { :wait }
    check_outcome(kitchen, outcome, if last == first { none } else { label(last) })
  }
}

fn check_outcome(kitchen: Kitchen, outcome: Errand, new_day: Text?) {
  expect (kitchen.pies("x") == 1) == (outcome is :buy)
  expect (kitchen.pies(" ") == 1) == (outcome is :wait)
  expected = if outcome is :buy and new_day is some(day) {
    "> Watcher: Pie moved to {day}"
  } else {
    ""
  }

  expect kitchen.messages_of_moves().join("|") == expected
}

// How many days one save moves each of three pies. They share a row, and are months apart.
type Delay = Int where 0 <= it <= 6
type Delays = List<[Delay; 3]> where 2 <= it.size <= 4

fn pies_on(days: [Int; 3]) -> Text {
  List.filled_by(3, pie => "2027-0{1 + 2 * pie}-{days[pie].zero_pad(2)}: Pie\n").join("")
}

// Each errand is saved from one of the copies that were made as the pies moved.
fn check_errands(moves: [[Delay; 3]], errands: [(u8, Errand)]) {
  var days = [1, 1, 1], kitchen = Kitchen(pies_on(days))
  var copies: List<(Text, [Int; 3])> = [(kitchen.open(), days)]
  for delays in moves {
    before = pies_on(days)
    for pie, delay in delays { days[pie] += delay }
    kitchen.change(before, pies_on(days))
    copies.push((kitchen.open(), days))
  }

  var outcomes = [Errand.wait; 3]
  for (pick, errand) in errands {
    (text, shown) = copies[Int(pick) % copies.size]
    kitchen.save(after_errand(text, errand, pies: 3))
    for pie, edit outcome in outcomes {
      counts = outcome is :wait or errand is :leave_off
      if not counts or days[pie] - shown[pie] >= 7 { continue }
      outcome = errand
      message = "> Watcher: Pie moved to {pies_on(days).lines()[pie][..10]}"
      if errand is :buy {
        expect kitchen.messages_of_moves().has(message) == (days[pie] != shown[pie])
      }
    }

    expect kitchen.pies("x") == outcomes.count(outcome => outcome is :buy)
    expect kitchen.pies(" ") == outcomes.count(outcome => outcome is :wait)
  }
}

test "an old copy acts on each meal that's still near, whatever other copies have tried" (
  moves: Delays,
  errands: List<(u8, Errand)>,
) {
  check_errands(moves, errands)
}

test "that holds when each newer copy reaches one more of a row's meals" {
  errands = List.filled_by(3, _ => (u8(each(0..3)), each(Errand.buy, Errand.leave_off)))
  check_errands([[1, 4, 4], [1, 4, 4], [1, 1, 4]], errands)
}
