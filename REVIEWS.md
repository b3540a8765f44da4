# Reviews

## 2027-01-08, of 435f47d
Seven bugs, all seen in the built program. None gives a warning when it happens.

Below, `|` separates lines, and `_` is a blank line. Computed rows are left out where they don't
matter. Chili is `1 lb beef` and `2 onions`, and Pie and Soup have recipes too. Where there's a
groceries.txt, it's `# Produce | - onions | # Meat | - beef`. To clear is to reload, type
`clear checked` as the first line, and save.

### Bugs, worst first
**1. An old copy's new heading captures someone else's new lines, so a dinner changes week.**
- Input: Ann and Bo both open `## Shopping | - [ ] foil | _ | ## This week | Mon: Chili`. Ann types
  `Fri: Pie` below the chili, and saves. Bo types `_ | ## Next week | Mon: Soup` there, and saves.
- Right: the pie stays under This week. Ann typed it there, and Bo never saw it. README.md says that a
  new meal stays in the week where it was typed.
- Got: `## This week | Mon: Chili | _ | ## Next week | Mon: Soup | Fri: Pie`.
- The same with items: the plan ends with `## Shopping | - [ ] foil`. Ann adds `- [ ] milk`, and then Bo's
  old copy adds `_ | ## Chores | - [ ] bins`. The milk becomes the last chore. Once it's checked,
  clearing leaves it, and says `nothing was cleared.`

**2. The first run takes another section's items into the shopping list, where clearing deletes them.**
- Input: with groceries.txt, start on
  `Mon: Chili | _ | ## Shopping | - [ ] foil | _ | ## Freezer | ### Meat | - [x] 2 steaks`. Then clear.
- Right: the freezer's heading and steaks stay where they are (rules 2 and 12). They do if
  groceries.txt is added after the first run.
- Got: the first run empties `## Freezer`, and puts the steaks in the list's Meat aisle. Clearing then
  says `cleared: 2 steaks.`, and they're gone.

**3. Some ingredients with two amounts get a wrong total.**
- Input: `Mon: Cake | Tue: Cake`, where the recipe has the lines on the left.
- Right: twice the amount, or the line's own words after `2 x`, as NOTES.md says of `1 lb 4 oz beef`.
  `200g/7oz rice` and `1 cup / 240 ml water` do get that.
- Got, in each case with one part not doubled:

  | Recipe | List |
  |-|-|
  | `1 cup/240 ml milk` | `2 cup/240 ml milk` |
  | `200 g/7 oz flour` | `400 g/7 oz flour` |
  | `1 pound, 4 ounces pork` | `2 pound, 4 ounces pork` |
  | `1 and a half cups oats` | `2 and a half cups oats` |
  | `2 sticks (226 g) butter` | `4 sticks (226 g) butter` |

**4. Moving a section leaves its unseen lines in the shopping list, where clearing deletes them.**
- Input: Ann and Bo both open
  `Mon: Chili | _ | ## Shopping | - [ ] foil | - [ ] soap | _ | ## Chores | - [x] bins`. Ann types
  `- [x] pay the plumber` below the bins, and saves. Bo moves `## Chores` and the bins to the top of
  the file, and saves. Then clear.
- Right: the plumber stays under Chores (rule 12). It does if Bo saves first.
- Got: Bo's save leaves it below the soap, and clearing says `cleared: pay the plumber.`

**5. A later section lands in the middle of the shopping list, and cuts the list short.**
- Input: with groceries.txt, start on `Mon: Chili | _ | ## Shopping | - [x] coffee | ### Produce |
  - [x] pears | _ | ## Chores | - [x] bins`. Then clear.
- Right: all the aisles come before `## Chores`, and both the coffee and the pears are cleared. They
  were both typed in the shopping section.
- Got: `### Meat`, the beef's row, `### Other` and the coffee are all below `## Chores | - [x] bins`.
  Clearing says `cleared: pears.`, and leaves the coffee.
- On a running plan, deleting `### Other` and its lines in the save that types `## Chores` at the end
  also leaves `### Other` below the chores.

**6. A line that was moved out of the list jumps back when its aisle returns, and is cleared.**
- Input: with groceries.txt, start on `Mon: Chili | _ | ## Shopping | _ | ## Chores | - [ ] bins`. Type
  `- [ ] order turkey` under Meat. Rename Meat to Butcher in groceries.txt. Reload, move the line from
  Other to below the bins, check it, and save. Rename Butcher back to Meat. Then clear.
- Right: it stays under Chores, where it was put (rules 2 and 12).
- Got: it goes back under Meat, and clearing says `cleared: order turkey.`

**7. Renaming an aisle can put its items in a later section.**
- Input: with groceries.txt, start on `Mon: Chili`. Type `- [ ] pears` under Produce and `- [x] ham`
  under Meat. Put Meat before Produce in groceries.txt. Reload, type `_ | ## Chores | - [ ] bins` at the
  end, and save. Rename Meat to Butcher. Then clear.
- Right: the ham waits under Other, in the list, as README.md says. Then it's cleared.
- Got: `### Other | _ | ## Chores | - [ ] bins | - [x] ham`, and `nothing was cleared.`

### For the owner to decide
These follow README.md, NOTES.md or the ticket, but could hurt. I saw each. There's no message unless
I give one.
- **A wanted item can count as bought.** Ann adds milk, and later checks it. Bo types `- [ ] milk` in the
  morning's copy. There's one milk, checked, and the next clearing removes it. Likewise, his
  `- [ ] bulbs` in the list is dropped if she has added `- [x] bulbs` under Chores.
- **Correcting yourself without reloading keeps both versions.** Type `Tue: Pie`, save, change it to
  `Wed: Pie` and save again, and the list has two pies' apples. A check that you take back stays too,
  and the next clearing removes that item. A note above your new meal doubles it, with a message.
- **An editor that isn't reloaded goes on clearing** whatever it checks, with the usual message.
- **`clear checked` below the revision line** clears nothing and joins the list. A later save that only
  moves two items from just above it to just below it does clear, though nobody asked then.
- **A plain caption doesn't end the section.** With the list first, and then
  `This week | Mon: Chili | - [x] thaw the beef`, clearing removes the reminder, and names it.
- **Rewording the heading as `## Shopping (Aldi)`** puts a new `## Shopping` above it, so the family's own
  items are outside the section, and clearing finds none.
- **Next week's undated meal is already bought,** if one save replaces this Monday's chili with it.
- **Remarks hide amounts and dishes.** `Mon: Chili (x2)` lists one batch, and
  `Mon: Chili (Sam cooks + Pie` lists no pie.
- **A recipe in two parts loses the second,** if the first part has a `Method` heading.
- **`1 t sugar` and `1 T sugar` add up to `2 t sugar`,** since case is ignored. T is a tablespoon.
- **A recipe's checks are lost** if its file is empty for a while, or if another of its meals is too
  large to add up, which does get a message.
- **A save that's cut off** in `Mon: Pie x2` adds a third pie, with the message about the revision line.
- **Of two saves while the watcher is stopped,** the first is lost.

### Tried, and found right
- 3,000 random saves from fresh and old copies, with repeated words, moves and clearing, with and without
  aisles. None failed or set off a second rewrite, and each fresh copy kept just the lines that a plain
  model did.
- A request with CR LF and a byte-order mark, just above the revision line, and in a save that's cut short.
- The running watcher, with an emptied plan, one piped into itself, a save through a symbolic link, a
  plan replaced by a link, recipes/ swapped for another folder, and the history removed.
- 20,000 items shuffled, reversed, double-spaced, all alike, or all checked and cleared, and ten years
  of meals redated. Each save took under 0.2 s.

I didn't try several logins, or a power failure.

## 2027-01-08, second review, of 18fe14e
Six more bugs, all seen in the built program. None gives a warning. The code is the same as above, so
bugs 1 to 7 are still open, and the numbers and notation carry on. Ann and Bo open the same revision, and
Ann saves first.

### Bugs, worst first
**8. An old copy erases a line that it never saw, if that has the words of a deleted one.**
- Input: the plan is `## Week of 4 Jan | Mon: Chili | Tue: Pie`. Ann replaces those lines with
  `## Week of 11 Jan | Mon: Chili | Tue: Soup`. Bo just deletes the three old lines.
- Right: Ann's whole week stays. Bo never saw it (SPEC.md, and rules 1 and 2).
- Got, whoever saves first: `## Week of 11 Jan | Tue: Soup`. Monday's dinner, its beef and its onions
  are gone.
- The same with items: the plan is `## Shopping | - [ ] foil | _ | ## Freezer | - peas | - fish`. Both
  delete `- peas`, and Ann also types `- [ ] peas` below the foil. The plan ends with no peas at all.

**9. A meal that's typed for next week is dropped, if someone has added the same one to this week.**
- Input: the plan is `## This week | ### Dinners | Mon: Chili | _ | ## Next week | ### Dinners | Mon: Soup`.
  Ann types `Fri: Pie` below the chili, and Bo types it below the soup.
- Right: a pie in each week, and apples for two (rule 2). NOTES.md's rule on the nearest caption allows
  what happens, but README.md says that a new meal stays in the week where it was typed.
- Got: Bo's pie is gone, and the list has apples for one. Likewise with `Mon: Chili | --- | Mon: Soup`.

**10. A new line follows its neighbor to another week, or out of the list.** No heading is added or
moved here, as one is in bugs 1 and 4.
- Input: the plan is `## This week | Mon: Chili | _ | ## Next week | Wed: Soup`. Ann moves the chili to
  just under `## Next week`. Bo types `Tue: Pie` below the chili, under This week.
- Right: the pie is in this week, where it was typed (README.md). It is if Bo saves first.
- Got: `## This week | _ | ## Next week | Mon: Chili | Tue: Pie | Wed: Soup`.
- The same with items: the plan is `## Shopping | - [ ] foil | - [ ] stamps | _ | ## Chores | - [ ] bins`.
  Ann moves the stamps below the bins, and Bo types `- [ ] milk` below the stamps. The milk is a chore.

**11. Two new weeks that share a line are folded into one.**
- Input: below `## Week 1 | Mon: Chili`, Ann types `_ | ## Week 2 | Dinners | Mon: Pie`, and Bo types
  `_ | ## Week 3 | Dinners | Tue: Soup`.
- Right: each dinner stays under its own week (README.md). It does without the `Dinners` lines.
- Got: `## Week 3 | ## Week 2 | Dinners | Tue: Soup | Mon: Pie`, so week 3 is empty.

**12. An ingredient's amount is lost if it's in parentheses, or has an x or a ~ before it.**
- Input: `Mon: Cake`, whose recipe is `## Sponge | - butter (50 g) | ## Icing | - butter (50 g)`.
- Right: `2 x butter (50 g)`, since the cake needs 100 g (rule 11). `butter 50 g` does get its `2 x`.
- Got: `butter (50 g) (for Cake)`, which is half. Two lines of `eggs x2` also count once.
- With groceries.txt, `beef, ground (500 g)` becomes just `beef (for Cake)`, and `beef, ~500 g` loses its
  amount too. README.md says that such a line keeps its own words, as `beef, ground 500 g` does. It also
  says that it's never at home, but `butter, soft (500 g)` gets no row if butter is under `# At home`.

**13. Two versions of one meal are both bought for, with no message, if one writes the day differently.**
- Input: the plan is `Mon: Chili`. Ann makes it `Mon 2027-01-11: Chili`, as README.md advises, and Bo
  makes it `Mon: Chili x2`.
- Right: both stay, with the message that Monday was planned twice (README.md and NOTES.md).
- Got: both stay, with 3 lb of beef and no message. Likewise if Ann writes `Monday:` or `Mon 18:30:`, or
  if Bo writes `2027-01-11: Chili x2`.

### For the owner to decide
README.md and NOTES.md allow these or don't say, but they could hurt. I saw each. There's no message
unless I give one.
- **Restoring a backup does nothing.** Delete a meal and an item by mistake, and save. Then save the
  earlier text, as an editor's undo or a backup would. The watcher deletes them again.
- **While any program has the plan open for writing, saves erase each other.** Ann's milk was lost to
  Bo's save three seconds later, with the watcher running. Only its log said that the plan was busy.
- **Dropping the finished week can make the next one bought.** This week is `Mon: Chili | Tue: Pie`, all
  checked, and next week is `Mon: Chili | Tue: Soup`. Delete from the first chili through `## Next week`.
  The open beef and onions go, and the checked ones stay.
- **A note that's just `shopping`,** above `## Shopping`, takes the list's rows. Clearing then removes
  `- [x] book the dentist` below that note, and names it, but leaves the real list's items.
- **groceries.txt drops whatever follows a comma.** `1 onion, 2 carrots` lists no carrots, and
  `salt, pepper, saffron` says only that salt should be at home. A 14 oz and a 28 oz can count alike.
- **`pepper` under `# At home` hides `2 peppers`,** with the message that pepper should be at home.
- **Any first number is a count.** Two batches give `18 inch pie crust` and `10 spice powder`, and
  `1 500 g flour` gives `2 500 g flour`.
- **Some dinners list nothing:** `Monday: | - Chili`, `Next Mon: Soup`, `1. Wed: Pie` and `11 Jan: Soup`.
  Nor does an ingredient with no known bullet, among others that have one.
- **`Mon: Chili (veggie)` buys beef,** even if there's a `chili (veggie).txt`.
- **A note can end up under the wrong thing.** One typed under the beef's row goes below the last row.
  If Ann and Bo each add a dinner with `- Sam cooks` below it, Bo's dinner loses its note.
- **Taking one name out of "left off the list"** puts them all back. The edited message then stays as a
  handwritten line, and still says that the rest are left off.
- **Changing `2 onions` to `2 onions, diced` unchecks them,** though with groceries.txt the row is the same.
- **A hard link to the plan works for one save.** Later saves through it never reach the plan.
- **Each save adds 3.4 MB to the history,** for a 74 KB plan with ten years of dinners.

### Tried, and found right
- Histories written by the releases before each of the last three tickets, and then an old copy's check,
  aisles, clearing and a week's move.
- 400 random pairs of saves that check, uncheck, add and delete. Both orders gave the same lines, though
  I didn't compare their places.
- The running watcher, with saves 2 ms apart, 1,200 rewrites of a recipe while it was being read, 20,000
  new files while it was paused, and a history that couldn't be written for a while.
- Pipes, dangling links and a name that isn't UTF-8 in recipes/, the folder reached by a link or moved,
  odd `--plan` names, and a revision's file cut short. The plan keeps its ACL and extended attributes.

I didn't try several logins or a power failure either.
