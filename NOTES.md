# Notes

## Rules that must always hold
1. My save from an old copy never erases a line that I hadn't seen, and never checks off an amount
   that I hadn't seen.
2. What I type ends up in the plan, apart from `clear checked` and what that clears. What I didn't touch
   isn't put back to how my copy had it.
3. The list asks for just what the meals need. Changing a meal adjusts only the quantities that it
   contributed, and leaves handwritten items alone.
4. The watcher's own write never sets off another rewrite, and nor does any message.
5. The watcher never writes over a save that it hasn't read, even if it's killed or the power fails.
6. Each line and each amount has an id of its own, which is never used again.
7. No check or left-off amount ever passes between two meals dated seven or more days apart.
8. My save from an old copy never clears a message about a save that came after my copy.
9. Changing groceries.txt changes only how the list is shown. No amount, check or handwritten line is
   lost or gained, and changing it back gives the same list. The watcher never writes that file.
10. My save from an old copy acts on just the amounts that its rows showed, however groceries.txt has
    changed since. Its rows and aisle headings don't come back as handwritten lines.
11. A row's total is exactly what its meals need, whatever their units.
12. Clearing never removes an unchecked item, a meal or a note, nor any item outside the shopping section.
13. Clearing never changes a computed amount, or whether it's checked or left off.
14. Whoever saves first, a line that I type stays in the section where I typed it, until someone who has
    seen it moves, deletes or clears it, or its heading is deleted.
15. The watcher never takes a handwritten line into the shopping section or out of it on account of an aisle.

## Other rules
Sections:
- A line that two people move to different sections is in both, with no message.
- Adding or deleting a heading puts the lines below it in another section, so they stay even if someone
  else deletes them. But if someone moves one, it goes where they put it.
- If I save again without reloading, after someone has moved my new line to another section, it's in both.
- A save rewords a heading if it deletes one and types another in the same place, or over all the same
  lines. If it moves a section, rewords it and takes a line out of it, that's a new section.
- A save deletes a section if it deletes the heading. So does one that rewords the heading, deletes some
  of its lines and leaves none of the others there.
- If two people reword a heading differently, both stay, and its old lines are under the second. But if
  one of them also deletes at least half of those and types another, each heading keeps all that it showed.
- The lines above the first heading are a section. If someone puts a heading over all of them, a line that
  I typed among them goes under it too.
- If my new line's neighbor leaves the section, mine goes below the nearest line above it that stays.
- If two copies add the same heading, they've added one section, even if it has been reworded in between.
  But `##` headings under different `#` headings are two.

Handwritten lines:
- Two saves from one revision are two people's. So an editor that hasn't reloaded can't undo its own
  save, and a line that it added comes back if it saves again after someone deleted it, or moved it
  to another section.
- Rewording a line is deleting it and adding another. If two people reword it, both versions stay.
  If they're meals of one day, a message says that it was planned twice. Meals in different sections
  are of one day only if they have a date.
- When one of two identical meals is deleted, the lines around them decide which.
- If two copies add the same words to one section, the line appears once, and stays checked if it was. The
  second checks it only if both are copies of one revision, and nobody has checked or unchecked it since.
- But two meals are one only if they have the same caption, which is the nearest heading or line of
  plain words above them there, such as "Next week". An item is never taken for a meal. So typing a note
  above your own new meal, without reloading, doubles it, with that message.
- If an editor moves a line and saves twice without reloading, the second save moves it again, which
  may take it past lines that the editor hasn't seen.
- A check or an uncheck is ignored if someone else has checked or unchecked that line since.
- Unchecking an item wins over someone else's deleting it, whichever is saved first.
- A line with a checkbox is never a meal. Any other line that starts with a day is one, wherever it
  is, and remarks in parentheses are ignored. A weekday may be cut to three letters or more, or be Weds.
- A line with no checkbox that isn't a meal has a message for as long as its first word is a day, and
  its later words include the whole name of a recipe that has a file. Case and remarks don't count,
  and punctuation outside a date only separates words. Lines in the same words share one message.

Computed items:
- They go just under the first `Shopping` or `Shopping list` heading, in alphabetical order.
- A check belongs to one meal's amount, and goes when the meal is deleted. If the same save adds a meal
  of that recipe, as moving or rewording does, the check passes to that, and first to one of the same
  day. It doesn't pass to a meal that was already there, or to another recipe.
- A date in a remark before the colon is the meal's date, as in "Mon (2027-01-11): Pie".
- Each save's move is judged alone, so a meal that moves six days, and later six more, stays checked.
- If dates bar some of one save's moves, the meals are paired in order of date.
- A check that passes to a day that's written differently gets a message about that save. Case and
  remarks don't count as a difference.
- An old copy's check on a meal that has moved since gets that message too. It's dropped if any of the
  moves, or all of them together, came to seven days or more. That meal's amount then stays as it is, and
  a newer copy can still check it.
- When a meal needs less, its open amount shrinks before its checked one.
- A change to a computed item is ignored if someone else has changed that amount since, except that
  deleting it wins over a check, and putting it back on the list wins over a deletion.
- A heading that's deleted is put back where it was, below any meals that were just typed there. Below
  another heading, it also goes below that section's own lines, and any that were typed right under them.
- Rewording a computed item leaves it off the list, and makes the new words a handwritten item.
- Amounts that groceries.txt doesn't name add up if the name and the unit match, whatever the case or
  the English plural. Only g and kg, and ml and l, are converted. A line like "salt", "2-3 carrots" or
  "1 lb 4 oz beef" is listed in its own words, with how many times it's needed. A total of theirs
  that's no kitchen fraction is written rounded up to three places.
- Of a recipe's files, the first by name is used, even if it's unusable.
- A recipe's bullets may be -, *, +, • or –, with or without a space.
- The heading of its method may have any *s or _s around it, so italics count as bold does.
- A recipe that's missing or unusable gets a message in the plan, and its earlier ingredients are
  used while it stays on the menu. An empty recipe means that there's nothing to buy.

Things in groceries.txt:
- Its bullets are a recipe's, and it's unusable when a recipe would be, except that it needs no bullets.
  A plan that's itself called groceries.txt has no such file.
- A name that an earlier line has is dropped from the later one, which goes by its first remaining name.
- A row in one unit stays in it, as in "24 oz beef". One that mixes units may use any of their kind.
  A thing's amount that no decimal gives exactly is a fraction, as in "7/12 cup".
- A thing with no number, like "salt, to taste", has a row apart from its measured amounts. It counts
  once for each batch, however often the recipe names it.
- A message names a thing once, by its first name, whatever the count.
- A thing at home is named in that message even if it's checked or left off, and in no other. Deleting
  just that message changes nothing.
- Deleting the section clears a check that's hidden at home only if it's done from the latest revision.
- A file that was removed still counts as the last usable one, if an unusable one appears later.
- A line like "1-2 tsp garlic salt" has no aisle if its longest name is at home. Punctuation only
  separates its words, and it's sorted by its own words.
- A change to the file's things or aisles makes a new revision, even if the list reads the same.

Aisles:
- An aisle's name ignores case, extra #s and a last colon, and shows as it's first written. Things
  above the first aisle, under a bare # or under `# Other` have no aisle.
- Moving a handwritten line under another heading changes its aisle. Moving a row doesn't.
- If a save deletes a heading, its lines keep their aisle unless they pass a heading that's still there.
  A line that's typed below one of them gets that aisle too.
- A line that's typed above the first aisle has none. Blank lines alone don't make an aisle show.
- A heading that I type is a handwritten line, even if it names an aisle.
- A line that leaves the shopping section loses its aisle. If I start a section among the aisles, the
  handwritten lines below it are in that section, and the aisles' headings and rows go back to the list.
- If two copies add the same words under different aisles, the line stays where it was first saved.

Clearing:
- An item goes only if it's checked and in the shopping section both in that save and in the merged plan.
  One that was added since its copy was opened stays, even if the save types the same words.
- A save with no known revision line clears only the checked items that it adds. On the first run, or once
  the history is gone, that's all of them.
- Below the revision line, `clear checked` is an ordinary line. Later saves that leave it there clear nothing.
- The #s that end the section may be indented, but can't follow a bullet or a checkbox.
- A save with no shopping heading has no section, so it clears nothing.
- The message names each item, even two in the same words. One with no words is named by its checkbox.
- A request also removes any ordinary `clear checked` line that its copy had.
- The very same save, twice in a row, clears once and gets no second message.

Odd saves:
- A save with no known revision line, such as one that was cut short, only adds lines, and gets a
  message. Old meals and rows in it come back as handwritten lines. A checked row counts only if it
  matches the new total, and only for the amounts that this save's meals added.
- In such a save, the headings of present and former aisles count as aisles, from the shopping heading
  down to `### Other` or the next section. With no shopping heading, they start at the first that's over
  a row or one of an aisle's lines. Rows that a change to groceries.txt replaced are ignored.
- If it has no shopping heading either, a line that may have been in the list isn't added if the list has
  it. That's one above the first heading, or below a row or a message in its section. A meal counts
  only if it's under an aisle.
- If the whole history is gone, the list is worked out again, with a message if it comes out different.
- A message about a save goes only when someone saves a change from a copy that was made after that
  save. Two in the same words show once, and count as the later.
- A save that isn't UTF-8 is set aside in the history's folder, and the plan is put back. On the
  first run, such a file is refused and left alone.
- Line endings follow whoever changed them last. A byte-order mark and blank last lines are dropped.

The system:
- A plan that's open for writing, or missing, is waited for and never recreated. With `--once` that's
  an error, and so is a plan that's missing at the start.
- The plan keeps its permissions and its group. It comes to belong to the watcher's user, unless that's
  root. Links to it or to recipes aren't followed.
- A disk that can't swap two files, such as NFS, is refused. So is a second watcher in one folder.
- The history is private to the watcher's user, and is never pruned. Its older files can be deleted,
  after which a save from one of those revisions can only add.
- The exit code is 1 for a failure, and 2 for a wrong command line.
