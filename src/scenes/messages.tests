// How long a message about a save stays.
import server/scenarios { write_file }
import ./home {
  after_first_run, before_first_run, burgers_and_soap, opened, plan, put, retype, settle,
}

test "a message stays when an untouched copy that shows it is saved" with scenarios {
  before_first_run(burgers_and_soap, () => {
    morning = settle()
    write_file(plan, "milk\n")
    with_message = settle()
    write_file(plan, morning + "eggs\n")
    latest = settle()
    write_file(plan, with_message)
    expect settle() == latest and latest.contains("> Watcher: ")
  })
}

test "an old copy doesn't clear a message that has gone and come again" with scenarios {
  message = "> Watcher: a save had no known revision line, so only its new lines were taken."
  after_first_run("Mon: Stew", () => {
    put(plan, "Mon: Stew\n- [ ] milk\n")
    old_copy = opened()
    put(plan, old_copy + "- [ ] eggs\n")
    expect old_copy.contains(message) and not opened().contains(message)
    put(plan, "Tue: Leek soup\n")
    expect opened().contains(message)
    put(plan, old_copy + "- [ ] jam\n")
    for line in ["Mon: Stew", "Tue: Leek soup", "- [ ] milk", "- [ ] eggs", "- [ ] jam", message] {
      expect opened().lines().has(line)
    }

    retype("[ ] jam", "[x] jam")
    expect not opened().contains(message)
  })
}

// A save that gets a message.
table Mishap    | words: Str {
  no_revision   | "no known revision line"
  nothing_new   | "no known revision line"
  not_text      | "wasn't UTF-8"
  moved         | "Stew moved to Thu"
  planned_twice | "Sun was planned twice"
}

fn Mishap.happen(self, serial: Int) {
  match self {
    :no_revision => put(plan, "item {serial}\n")
    :nothing_new => put(plan, "## Shopping\n")
    :not_text => put(plan, "\0")
    :moved => {
      retype("Thu: Stew", "Fri: Stew")
      retype("Fri: Stew", "Thu: Stew")
    }
    :planned_twice => {
      both = opened()
      for cook in ["Ann", "Bo"] { put(plan, "Sun: ({cook} {serial})\n{both}") }
    }
  }
}

// A number counts back through the copies, one of which is made after each step.
type Step = mishap(Mishap) | change_copy(u8) | save_untouched(u8)
type Steps = List<Step> where it.size <= 6

fn check_messages(steps: [Step]) {
  after_first_run("Thu: Stew", () => {
    retype("[ ]", "[x]")
    var copies: List<Text> = [opened()]
    var first_copies = Map<Text, Int>()  // for each message, the first copy made after its save
    for step in steps {
      match step {
        :mishap(mishap) => {
          mishap.happen(copies.size)
          if mishap is :moved | :planned_twice { first_copies.clear() }  // These reload.
          first_copies[mishap.words] = copies.size
        }
        :change_copy(age) => {
          picked = copies.size - 1 - Int(age) % copies.size
          put(plan, "{copies[picked]}item {copies.size}\n")
          first_copies.retain((_, first) => first > picked)
        }
        :save_untouched(age) => put(plan, copies[copies.size - 1 - Int(age) % copies.size])
      }

      copies.push(opened())
      for mishap in Mishap.all {
        expect opened().count(mishap.words) == if first_copies.has(mishap.words) { 1 } else { 0 }
      }
    }
  })
}

test "a message goes just when a copy from after its save is changed" (steps: Steps)
    with scenarios {
  check_messages(steps)
}

test "two messages in the same words count as the later, even for the same save" with scenarios {
  mishap = each(Mishap.all)
  between = each(Step.change_copy(0), Step.change_copy(1), Step.save_untouched(0))
  check_messages([:mishap(mishap), between, :mishap(mishap), :change_copy(u8(each(0..=3)))])
}
