#!/usr/bin/env python3
# Saves from old copies just as the built program, $PROGRAM, is writing back the save before, and
# kills it now and then. No item may be lost or doubled.
import os
import random
import subprocess
import time
from pathlib import Path

SAVES = 300
plan = Path("home/plan.txt")
history = Path("home/.plan.txt.history")
random.seed(1)


def wait_for(condition):
    deadline = time.monotonic() + 30
    while not condition():
        assert time.monotonic() < deadline, plan.read_text()
        time.sleep(0.0002)


def revisions():
    return sum(name[0].isdigit() for name in os.listdir(history)) if history.exists() else 0


def start():
    return subprocess.Popen([os.environ["PROGRAM"], "home"], stderr=subprocess.DEVNULL)


def pause():
    time.sleep(random.choice([0, 0.001, 0.005]) * random.random())


def save_in_place(text):
    with open(plan, "w") as file:
        file.write(text[: len(text) // 2])
        file.flush()
        pause()
        file.write(text[len(text) // 2 :])


def save_by_rename(text):
    Path("home/.new").write_text(text)
    os.rename("home/.new", plan)


def items():
    return sorted(line for line in plan.read_text().splitlines() if line.startswith("- [ ] item"))


plan.parent.mkdir()
plan.write_text("## Shopping\n")
watcher = start()
try:
    wait_for(lambda: "Revision 1-" in plan.read_text())
    copies = [plan.read_text()]
    for number in range(SAVES):
        random.choice([save_in_place, save_by_rename])(f"{random.choice(copies)}- [ ] item {number}\n")
        if number % 10 == 0:
            pause()
            watcher.kill()
            watcher.wait()
            watcher = start()

        # The revision is stored just before it's written back, so the next save races with that.
        wait_for(lambda: revisions() == number + 2)
        pause()
        if (text := plan.read_text()).splitlines()[-1].startswith("Revision"):
            copies.append(text)

    wait_for(lambda: f"Revision {SAVES + 1}-" in plan.read_text())
    assert items() == sorted(f"- [ ] item {number}" for number in range(SAVES)), items()
finally:
    watcher.kill()
    watcher.wait()
