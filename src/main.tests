// These tests run the command with --once. The rest of its tests are in scenes/, by topic.
import sim
import server/scenarios {
  CommandResult, read_file, read_file_bytes, remove_file, run_command, write_file,
}
import ./scenes/home {
  above_revision_line, after_first_run, before_first_run, burgers_and_soap, command, history, list,
  opened, plan, put, settle,
}

test "the first run adds the list and a revision line, and the second does nothing" with scenarios {
  before_first_run(burgers_and_soap, () => {
    first = settle()
    expect list() == "- [ ] 300 g beef (for Burgers)|- [ ] soap" and first.contains("\nRevision 1-")
    expect run_command(command) == CommandResult {} and opened() == first
  })
}

test "a save from an old copy is merged by a later run" with scenarios {
  before_first_run(burgers_and_soap, () => {
    morning = settle()
    write_file(plan, morning.replace("Mon: Burgers", "Mon: Soup") + "- [ ] milk\n")
    _ = settle()
    write_file(plan, morning.replace("[ ] soap", "[x] soap"))
    expect run_command(command).stderr == "revision 3: merged a save from revision 1\n"
    expect list() == "- [ ] 2 leeks (for Soup)|- [x] soap|- [ ] milk"

    latest = opened()
    write_file(plan, morning)
    expect settle() == latest
  })
}

test "a changed recipe changes the list" with scenarios {
  before_first_run(burgers_and_soap, () => {
    write_file(plan, settle().replace("[ ] 300", "[x] 300"))
    write_file("home/recipes/burgers.txt", "- 400 g beef\n")
    _ = settle()
    expect list() == "- [x] 300 g beef (for Burgers)|- [ ] 100 g beef (for Burgers)|- [ ] soap"
  })
}

test "a save that isn't text is set aside, and the plan comes back" with scenarios {
  before_first_run(burgers_and_soap, () => {
    _ = settle()
    write_file(plan, [0xff, 0xfe, 'a', 0])
    _ = settle()
    [notice, "- [ ] 300 g beef (for Burgers)", "- [ ] soap"] =
      list().split('|').map(line => line) else panic("{list()}")
    expect read_file_bytes("home/{notice.split_text(" as ")[1]}") == [0xff, 0xfe, 'a', 0]
  })
}

test "what can't be done is refused, and the file is left alone" with scenarios {
  before_first_run(burgers_and_soap, () => {
    expect run_command("{command} --plan typo").stderr
      == "mealwatch: \"home/typo\": no such file or folder\n"
    expect run_command("{command} --plan ../plan.txt").exit_code == 2

    write_file(plan, [0xe8])
    expect run_command(command)
      == CommandResult { exit_code: 1, stderr: "mealwatch: \"home/plan.txt\" isn't UTF-8 text\n" }
    expect read_file_bytes(plan) == [0xe8]
  })
}

test "two plans in one folder each have their own history" with scenarios {
  after_first_run("Mon: Chili", () => {
    write_file("home/party.txt", "Sat: Pie")
    expect run_command("{command} --plan party.txt").exit_code == 0
    party = read_file("home/party.txt") else panic("it's there")
    for name in ["plan", "party"] {
      expect read_file_bytes("home/.{name}.txt.history/1") is not none
    }

    put(plan, party.replace("(for Pie)", "(for Pie)\n- [ ] hats"))
    expect above_revision_line() == """
      Sat: Pie
      Mon: Chili

      ## Shopping
      > Watcher: a save had no known revision line, so only its new lines were taken.
      - [ ] 3 apples (for Pie)
      - [ ] 1 lb beef (for Chili)
      - [ ] 2 onions (for Chili)
      - [ ] hats
      """
    expect read_file("home/party.txt") == party
  })
}

// Leaves a save from revision 1 in the file, when the latest is revision 2. Returns revision 1.
fn save_over_milk() -> Text {
  morning = settle()
  write_file(plan, morning + "- [ ] milk\n")
  _ = settle()
  write_file(plan, morning + "- [ ] eggs\n")
  morning
}

test "a save from a revision whose file was deleted can only add" with scenarios {
  before_first_run(burgers_and_soap, () => {
    morning = save_over_milk()
    remove_file("{history}/1")
    write_file(plan, morning.replace("soap", "eggs"))
    _ = settle()
    expect list()
      .ends_with("taken.|- [ ] 300 g beef (for Burgers)|- [ ] eggs|- [ ] soap|- [ ] milk")
  })
}

test "whatever fails while a save is merged, the next run finishes it" with scenarios {
  before_first_run(burgers_and_soap, () => {
    _ = save_over_milk()
    _ = simulate(() => run_command(command))
    _ = settle()
    expect list() == "- [ ] 300 g beef (for Burgers)|- [ ] soap|- [ ] eggs|- [ ] milk"
  })
}

test "a save at any moment of a run is never written over" with scenarios {
  before_first_run(burgers_and_soap, () => {
    morning = save_over_milk()
    operation = each(1..=200)
    (_, saved) = sim.pause_at_file_operation(
      operation,
      1m,
      () => run_command(command),
      _ => write_file(plan, morning + "- [ ] eggs\n- [ ] jam\n"),
    )

    if operation == 200 { expect saved is none }  // So no operation was left out.
    _ = settle()
    jam = if saved is none { "" } else { "- [ ] jam|" }
    expect list() == "- [ ] 300 g beef (for Burgers)|- [ ] soap|- [ ] eggs|{jam}- [ ] milk"
  })
}
