# Notes

## Rules that must always hold
1. My save from an old copy never erases a line that I hadn't seen. It acts on just the amounts that its
   rows showed, however groceries.txt has changed since.
2. What I type ends up in the plan, apart from `clear checked` and what that clears. What I didn't touch
   isn't put back to how my copy had it, and its rows and aisle headings don't come back as handwritten lines.
3. A row's total is exactly what its meals need, whatever their units. Changing a meal adjusts only the
   quantities that it contributed, and leaves handwritten items alone.
4. The watcher's own write never sets off another rewrite, and nor does any message.
5. The watcher never writes over a save that it hasn't read, even if it's killed or the power fails.
6. Each line and each amount has an id of its own, which is never used again.
7. No check or left-off amount ever passes between two meals dated seven or more days apart.
8. My save from an old copy never clears a message about a save that came after my copy.
9. Changing groceries.txt changes only how the list is shown. No amount, check or handwritten line is
   lost or gained, and changing it back gives the same list. The watcher never writes that file.
10. Clearing never removes an unchecked item, a meal, a note or anything outside the shopping section. It
    never changes a computed amount, or whether that's checked or left off.
11. Whoever saves first, a line that I type stays in the section where I typed it, until someone who has
    seen it moves, deletes or clears it, or its heading is deleted. No aisle takes it into the shopping
    section or out of it.

## Other rules
Sections:
- A section starts at the first `Shopping` or `Shopping list` heading, and at each line that starts with
  just one or two #s. Those may be indented, but can't follow a bullet or a checkbox.
- The lines above the first heading are a section. If someone puts a heading over all of them, a line that
  I typed among them goes under it too.
- A line that I put in another section is kept, even if someone deletes it from the old one. If two people
  put it in different sections, it's in both, with no message.
- Adding or deleting a heading puts the lines below it in another section in that way. But if someone
  moves one of them, it goes where they put it.
- If my new line's heading is deleted, the line joins a neighboring section, which may be the shopping
  list. If just its neighbor leaves the section, it goes below the nearest line above it that stays.
- A save rewords a heading if it deletes one and types another in the same place, or over all the same
  lines. That moves no line. If it moves a section, rewords it and takes a line out, that's a new section.
- A save deletes a section if it deletes the heading. So does one that rewords the heading, deletes some
  of its lines and leaves none of the others there. If I reword it meanwhile, all that I show there is kept.
- If two people reword a heading differently, both stay, and its old lines are under the second. But if
  one of them also deletes at least half of those and types another, each heading keeps all that it showed.
- If two copies add the same heading, they've added one section, even if it has been reworded in between.
  But `##` headings under different `#` headings are two.
- A deleted shopping heading is put back where it was, below any meals that were just typed there. Below
  another heading, it also goes below that section's own lines, and any that were typed right under them.

Handwritten lines:
- If I save again without reloading, a line that I added comes back where I typed it, even if someone has
  deleted it. If they've moved it to another section, it's in both. A line that I moved is moved again,
  which may take it past lines that I haven't seen.
- Rewording a line is deleting it and adding another. Rewording a row leaves it off the list, and makes
  the new words a handwritten item.
- If two copies add the same words to one section, the line appears once, under the aisle where it was
  first saved, and stays checked if it was. The second checks it only if both are copies of one revision,
  and nobody has checked or unchecked it since. The same words in two sections are two lines.
- But two meals are one only if they have the same caption, which is the nearest heading or line of
  plain words above them there. So typing a note above my own new meal, without reloading, doubles it.
- If two copies add meals for one day, a message says that it was planned twice. Meals in different
  sections are of one day only if they have a date.
- When one of two identical meals is deleted, the lines around them decide which. If those can't show it,
  the wrong one's checks may go.
- A check or an uncheck is ignored if someone else has checked or unchecked that line since. Unchecking an
  item wins over someone else's deleting it, whichever is saved first.

Meals and recipes:
- A line with a checkbox is never a meal, or taken for one. A meal may be anywhere, and its remarks in
  parentheses are ignored. A weekday may be cut to three letters or more, or be Weds.
- A meal's date is the first real one before its colon, even in a remark, as in `Mon (2027-01-11): Pie`.
- A line like `Mon - Chili`, with no checkbox, has a message for as long as its first word is a day, and
  its later words include the whole name of a recipe that has a file. Case and remarks don't count, and
  punctuation outside a date only separates words. Lines in the same words share one message.
- A recipe's file may also end in .md. Of several, the first by name is used, even if it's unusable, and a
  message names them all.
- Its bullets may be -, *, +, • or –, with or without a space. Its ingredients end at `Method`,
  `Preparation`, `Steps`, `Directions` or `Instructions`, with any #s, *s or _s around that.
- A recipe that's missing or unusable gets a message, and its earlier ingredients are used while it stays
  on the menu. An empty one has nothing to buy. One with an amount that's too large to add up loses all
  its rows and checks, with a message.

Computed items:
- They go just under the shopping heading, in alphabetical order.
- Amounts that groceries.txt doesn't name add up if the name and the unit match, whatever the case or the
  English plural. Only g and kg, and ml and l, are converted. A total that's no kitchen fraction is
  rounded up to three places.
- A line like `salt`, `1 lb 4 oz beef` or `1 and a half cups oats` is listed in its own words, with how many
  times it's needed. So is `2 sticks (226 g) butter`, which has a weight or a volume in parentheses after a
  count, unless the line says can, tin or jar, or their plurals.
- A check belongs to one meal's amount, and goes when the meal is deleted. If the same save adds a meal
  of that recipe, the checks and left-off amounts pass to that, and first to one of the same day. They
  don't pass to a meal that was already there. If dates bar some moves, the meals are paired in order of date.
- A check that passes to a day that's written differently gets a message. Case and remarks don't count.
- Each save's move is judged alone, so a meal that moves six days, and later six more, stays checked.
- An old copy's check on a meal that has moved since gets that message too. It's dropped if any of the
  moves, or all of them together, came to seven days or more. A newer copy can still check that amount.
- When a meal needs less, its open amount shrinks before its checked one.
- A change to a computed item is ignored if someone else has changed that amount since, except that
  deleting it wins over a check, and putting it back on the list wins over a deletion.

Things in groceries.txt:
- It's watched and read like a recipe, but needs no bullets. A change to its things or aisles makes a new
  revision, even if the list reads the same. A plan that's itself called groceries.txt has no such file.
- While it's unusable, there's a message, and the last usable one applies, even if that was removed.
- A name on two lines belongs to the first, with a message. The later goes by its first remaining name.
- An ingredient is a thing if it has one of its names, alone or before a comma, whatever the case or the
  plural. A later name that ends in a unit makes `4 garlic cloves` `4 cloves garlic`.
- A row uses a listed singular for a count of one or less. A message names a thing once, by its first name.
- A row in one unit stays in it, as in `24 oz beef`. One that mixes units may use any of their kind.
  An amount that no decimal gives exactly is a fraction, as in `7/12 cup`.
- A thing with no number, like `salt, to taste`, has a row apart from its measured amounts. It counts
  once for each batch, however often the recipe names it.
- A line whose number can't be added up keeps its own row, and is sorted by its own words. It takes the
  aisle of the longest name that it holds as whole words, whatever the punctuation, or on a tie the
  earliest. If that name is at home, as in `1-2 tsp salt`, it goes under Other.
- A thing at home is named in that message even if it's checked or left off, and in no other. Deleting
  just that message changes nothing. Deleting the section clears its check only from the latest revision.

Aisles:
- They're in the file's order, and then comes `### Other`. An aisle's name ignores case, extra #s and a
  last colon, and shows as it's first written. Blank lines alone don't make it show.
- Things and typed lines above the first aisle have none. Nor do things under a bare # or `# Other`.
- A line that I type or move under an aisle stays there, and waits under Other while that aisle isn't in
  the file. Moving a row changes nothing.
- If a save deletes an aisle's heading, its lines keep their aisle unless they pass a heading that's still
  there. A line that's typed below one of them gets that aisle too.
- A heading that I type is a handwritten line, even if it names an aisle.
- A line that leaves the shopping section loses its aisle. If I start a section among the aisles, the
  handwritten lines below it are in that section, and the aisles' headings and rows go back to the list.

Clearing:
- The request's case and surrounding spaces don't matter, and two count as one. With a bullet, a checkbox
  or other words, or below the revision line, it's an ordinary line. Saves that leave it there clear nothing.
- An item goes only if it's checked and in the shopping section both in that save and in the merged plan,
  so a save with no shopping heading clears nothing. The same save may have checked or typed it. One that
  was added since its copy was opened stays, even if I added it, or type the same words.
- Cleared items are gone as if I had deleted them. So is the request, and any ordinary `clear checked` line
  that its copy had.
- A message names each item, even two in the same words, or says that nothing was cleared. One with no
  words is named by its checkbox.
- If I don't reload, my next save asks again. But the very same save, twice in a row, clears once and gets
  no second message.

Odd saves:
- A save with no known revision line gets a message. One that's cut off in `Mon: Pie x2` adds `Mon: Pie`.
  A checked row counts only if it matches the new total, and only for the amounts that this save's meals
  added. It clears only the checked items that it adds, which is all of them if there's no history.
- In such a save, the headings of present and former aisles count as aisles, from the shopping heading
  down to `### Other` or the next section. With no shopping heading, they start at the first that's over
  a row or one of an aisle's lines. Rows that a change to groceries.txt replaced are ignored, and other old
  rows become handwritten lines.
- If it has no shopping heading either, a line that may have been in the list isn't added if the list has
  it. That's one above the first heading, or below a row or a message in its section. A meal counts
  only if it's under an aisle.
- If the whole history is gone, the list is worked out again, with a message if it comes out different.
- A message about a save goes only when someone saves a change from a copy that was made after that
  save. Two in the same words show once, and count as the later.
- A save that isn't UTF-8 is set aside in the history's folder, and the plan is put back. On the
  first run, such a file is refused and left alone.
- Line endings follow whoever changed them last. A byte-order mark and blank last lines are dropped.

The system:
- A plan that's open for writing, or missing, is waited for and never recreated. With `--once` that's
  an error, and so is a plan that's missing at the start.
- Links to the plan or to recipes aren't followed.
- A disk that can't swap two files, such as NFS, is refused. So is a second watcher in one folder.
- The history is private to the watcher's user, and is never pruned. Its older files can be deleted,
  after which a save from one of those revisions can only add.
- The exit code is 1 for a failure, and 2 for a wrong command line.
