#!/usr/bin/env python3
# Runs the built program, $PROGRAM, on far more than a family would have: 1,000 recipes, ten years
# of dinners, 20,000 handwritten items and 3,000 things in groceries.txt.
import os
import random
import re
import subprocess
import time
from datetime import date, timedelta
from pathlib import Path

plan = Path("home/plan.txt")


def save(what, lines):
    plan.write_text("\n".join(lines) + "\n")
    started = time.monotonic()
    subprocess.run([os.environ["PROGRAM"], "home", "--once"], check=True, timeout=60)
    print(f"{what}: {time.monotonic() - started:.2f} s")
    return plan.read_text().splitlines()


Path("home/recipes").mkdir(parents=True)
for recipe in range(1000):
    spices = "".join(f"- 1 tsp spice {(recipe * 7 + n) % 3000}\n" for n in range(15))
    Path(f"home/recipes/dish-{recipe}.txt").write_text("- 100 g rice\n" + spices)

meals = [f"Mon {day}: Dish {day % 1000}" for day in range(3650)]
items = [f"- [ ] item {number}" for number in range(20000)]
morning = save("the first run", meals + ["## Shopping"] + items)
assert any(line.startswith("- [ ] 365 kg rice (for ") for line in morning)

save("one more item", morning + ["- [ ] milk"])
latest = save("everything checked", [line.replace("[ ]", "[x]") for line in morning])
assert [line for line in latest if "[ ]" in line] == ["- [ ] milk"]

random.seed(1)
shuffled = save("everything shuffled", random.sample(morning, len(morning)))
assert sum("item" in line for line in shuffled) == 20000 and "- [ ] milk" in shuffled

# The lines that the shuffle put in another section outlast an old copy's deleting them.
top = shuffled.index("## Shopping")
crossed = [line for line in shuffled[:top] if "] item " in line]
crossed += [line for line in shuffled[top:] if line.startswith("Mon ")]
latest = save("everything deleted", morning[-1:])
own = [line for line in latest[:-1] if line and "(for " not in line]
assert sorted(own) == sorted(crossed + ["## Shopping", "- [ ] milk"])
latest = save("the rest deleted", latest[-1:])
assert [line for line in latest[:-1] if line] == ["## Shopping"]

# One recipe every day, whose checks all have to pass to reworded meals.
daily = save("one dish every day", [f"Mon (day {day}): Dish 0" for day in range(3650)] + latest)
daily = save("its rows checked", [line.replace("[ ]", "[x]") for line in daily])
daily = save("every meal reworded", [line.replace("(day", "(night") for line in daily])
assert "- [x] 365 kg rice (for Dish 0)" in daily


def dated(first_day, form="{}: Dish 0"):
    return [form.format(date(2027, 1, 4) + timedelta(first_day + day)) for day in range(3650)]


def replanned(what, new_meals, lines):
    return save(what, new_meals + [line for line in lines if not re.match(r"Mon |\d{4}-", line)])


daily = replanned("every meal dated", dated(0), daily)
assert "- [x] 365 kg rice (for Dish 0)" in daily and sum("moved to" in line for line in daily) == 3650
daily = replanned("the next ten years", dated(3650), daily)
assert "- [x] 600 g rice (for Dish 0)" in daily and sum("moved to" in line for line in daily) == 6
daily = replanned("every colon left out", dated(0, "{} - Dish 999"), daily)
assert sum("isn't read as a meal" in line for line in daily) == 3650


def lay_out(aisles):
    Path("home/groceries.txt").write_text("# At home\n- rice\n" + "".join(
        f"# Aisle {aisle}\n" + "".join(f"- herb {n} = spice {n}\n" for n in range(aisle, 3000, 100))
        for aisle in aisles))


def aisles_of_items(lines):
    aisle, found = None, {}
    for line in lines:
        if line.startswith("### "):
            aisle = line
        elif "] item " in line:
            found[int(line.split()[-1])] = aisle
    return found


# Every item is moved into an aisle, from a copy whose aisles have been reordered since.
plain = save("the first plan again", meals + ["## Shopping"] + items + daily[-1:])
lay_out(range(100))
grouped = save("100 aisles", plain)
moved = []
for line in grouped:
    if "] item " not in line:
        moved.append(line)
    if line.startswith("### Aisle "):
        moved += items[int(line.split()[-1])::100]
lay_out(reversed(range(100)))
grouped = save("every item moved to an aisle", moved)
grouped = save("everything checked in the aisles", [line.replace("[ ]", "[x]") for line in grouped])
assert aisles_of_items(grouped) == {number: f"### Aisle {number % 100}" for number in range(20000)}
assert sum(line.startswith("- [x]") and " herb " in line for line in grouped) == 3000

# The list's order is that of its aisles, and not the one that the items were typed in.
bought = [line for line in grouped if line.startswith("- [x] ") and "(for " not in line]
cleared = save("everything cleared", ["clear checked"] + grouped)
cleared.remove("> Watcher: cleared: " + ", ".join(line[6:] for line in bought) + ".")
gone = set(bought)
assert len(gone) >= 20000 and cleared[:-1] == [line for line in grouped[:-1] if line not in gone]


def weekly(form, weeks, extra=()):
    return [line for week in weeks for line in
            [form.format(week), "### Dinners"] + meals[7 * week:7 * week + 7] + list(extra) + [""]]


# Ten years of weeks, which one person rewords and reverses while another adds to each.
weeks = range(521)
both = save("521 weeks", weekly("## Week {}", weeks) + ["## Shopping"] + items + cleared[-1:])
rest = both[both.index("## Shopping"):]
save("every week reworded and moved", weekly("## Menu {}", reversed(weeks)) + rest)
merged = save("a note in every week", weekly("## Week {}", weeks, ["- thaw"]) + rest)
assert merged[:merged.index("## Shopping")] == weekly("## Menu {}", reversed(weeks), ["- thaw"])
