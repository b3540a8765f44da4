# Reviews

## 2027-01-08, of 435f47d
Seven bugs, all seen in the built program. None gives a warning when it happens.

Below, `|` separates lines, and `_` is a blank line. Computed rows are left out where they don't
matter. Chili is `1 lb beef` and `2 onions`, and Pie and Soup have recipes too. Where there's a
groceries.txt, it's `# Produce | - onions | # Meat | - beef`. To clear is to reload, type
`clear checked` as the first line, and save.

### Bugs, worst first
**1. An old copy's new heading captures someone else's new lines, so a dinner changes week.**
- Input: Ann and Bo both open `## Shopping | - [ ] foil | _ | ## This week | Mon: Chili`. Ann types
  `Fri: Pie` below the chili, and saves. Bo types `_ | ## Next week | Mon: Soup` there, and saves.
- Right: the pie stays under This week. Ann typed it there, and Bo never saw it. README.md says that a
  new meal stays in the week where it was typed.
- Got: `## This week | Mon: Chili | _ | ## Next week | Mon: Soup | Fri: Pie`.
- The same with items: the plan ends with `## Shopping | - [ ] foil`. Ann adds `- [ ] milk`, and then Bo's
  old copy adds `_ | ## Chores | - [ ] bins`. The milk becomes the last chore. Once it's checked,
  clearing leaves it, and says `nothing was cleared.`

**2. The first run takes another section's items into the shopping list, where clearing deletes them.**
- Input: with groceries.txt, start on
  `Mon: Chili | _ | ## Shopping | - [ ] foil | _ | ## Freezer | ### Meat | - [x] 2 steaks`. Then clear.
- Right: the freezer's heading and steaks stay where they are (rules 2 and 12). They do if
  groceries.txt is added after the first run.
- Got: the first run empties `## Freezer`, and puts the steaks in the list's Meat aisle. Clearing then
  says `cleared: 2 steaks.`, and they're gone.

**3. Some ingredients with two amounts get a wrong total.**
- Input: `Mon: Cake | Tue: Cake`, where the recipe has the lines on the left.
- Right: twice the amount, or the line's own words after `2 x`, as NOTES.md says of `1 lb 4 oz beef`.
  `200g/7oz rice` and `1 cup / 240 ml water` do get that.
- Got, in each case with one part not doubled:

  | Recipe | List |
  |-|-|
  | `1 cup/240 ml milk` | `2 cup/240 ml milk` |
  | `200 g/7 oz flour` | `400 g/7 oz flour` |
  | `1 pound, 4 ounces pork` | `2 pound, 4 ounces pork` |
  | `1 and a half cups oats` | `2 and a half cups oats` |
  | `2 sticks (226 g) butter` | `4 sticks (226 g) butter` |

**4. Moving a section leaves its unseen lines in the shopping list, where clearing deletes them.**
- Input: Ann and Bo both open
  `Mon: Chili | _ | ## Shopping | - [ ] foil | - [ ] soap | _ | ## Chores | - [x] bins`. Ann types
  `- [x] pay the plumber` below the bins, and saves. Bo moves `## Chores` and the bins to the top of
  the file, and saves. Then clear.
- Right: the plumber stays under Chores (rule 12). It does if Bo saves first.
- Got: Bo's save leaves it below the soap, and clearing says `cleared: pay the plumber.`

**5. A later section lands in the middle of the shopping list, and cuts the list short.**
- Input: with groceries.txt, start on `Mon: Chili | _ | ## Shopping | - [x] coffee | ### Produce |
  - [x] pears | _ | ## Chores | - [x] bins`. Then clear.
- Right: all the aisles come before `## Chores`, and both the coffee and the pears are cleared. They
  were both typed in the shopping section.
- Got: `### Meat`, the beef's row, `### Other` and the coffee are all below `## Chores | - [x] bins`.
  Clearing says `cleared: pears.`, and leaves the coffee.
- On a running plan, deleting `### Other` and its lines in the save that types `## Chores` at the end
  also leaves `### Other` below the chores.

**6. A line that was moved out of the list jumps back when its aisle returns, and is cleared.**
- Input: with groceries.txt, start on `Mon: Chili | _ | ## Shopping | _ | ## Chores | - [ ] bins`. Type
  `- [ ] order turkey` under Meat. Rename Meat to Butcher in groceries.txt. Reload, move the line from
  Other to below the bins, check it, and save. Rename Butcher back to Meat. Then clear.
- Right: it stays under Chores, where it was put (rules 2 and 12).
- Got: it goes back under Meat, and clearing says `cleared: order turkey.`

**7. Renaming an aisle can put its items in a later section.**
- Input: with groceries.txt, start on `Mon: Chili`. Type `- [ ] pears` under Produce and `- [x] ham`
  under Meat. Put Meat before Produce in groceries.txt. Reload, type `_ | ## Chores | - [ ] bins` at the
  end, and save. Rename Meat to Butcher. Then clear.
- Right: the ham waits under Other, in the list, as README.md says. Then it's cleared.
- Got: `### Other | _ | ## Chores | - [ ] bins | - [x] ham`, and `nothing was cleared.`

### For the owner to decide
These follow README.md, NOTES.md or the ticket, but could hurt. I saw each. There's no message unless
I give one.
- **A wanted item can count as bought.** Ann adds milk, and later checks it. Bo types `- [ ] milk` in the
  morning's copy. There's one milk, checked, and the next clearing removes it. Likewise, his
  `- [ ] bulbs` in the list is dropped if she has added `- [x] bulbs` under Chores.
- **Correcting yourself without reloading keeps both versions.** Type `Tue: Pie`, save, change it to
  `Wed: Pie` and save again, and the list has two pies' apples. A check that you take back stays too,
  and the next clearing removes that item. A note above your new meal doubles it, with a message.
- **An editor that isn't reloaded goes on clearing** whatever it checks, with the usual message.
- **`clear checked` below the revision line** clears nothing and joins the list. A later save that only
  moves two items from just above it to just below it does clear, though nobody asked then.
- **A plain caption doesn't end the section.** With the list first, and then
  `This week | Mon: Chili | - [x] thaw the beef`, clearing removes the reminder, and names it.
- **Rewording the heading as `## Shopping (Aldi)`** puts a new `## Shopping` above it, so the family's own
  items are outside the section, and clearing finds none.
- **Next week's undated meal is already bought,** if one save replaces this Monday's chili with it.
- **Remarks hide amounts and dishes.** `Mon: Chili (x2)` lists one batch, and
  `Mon: Chili (Sam cooks + Pie` lists no pie.
- **A recipe in two parts loses the second,** if the first part has a `Method` heading.
- **`1 t sugar` and `1 T sugar` add up to `2 t sugar`,** since case is ignored. T is a tablespoon.
- **A recipe's checks are lost** if its file is empty for a while, or if another of its meals is too
  large to add up, which does get a message.
- **A save that's cut off** in `Mon: Pie x2` adds a third pie, with the message about the revision line.
- **Of two saves while the watcher is stopped,** the first is lost.

### Tried, and found right
- 3,000 random saves from fresh and old copies, with repeated words, moves and clearing, with and without
  aisles. None failed or set off a second rewrite, and each fresh copy kept just the lines that a plain
  model did.
- A request with CR LF and a byte-order mark, just above the revision line, and in a save that's cut short.
- The running watcher, with an emptied plan, one piped into itself, a save through a symbolic link, a
  plan replaced by a link, recipes/ swapped for another folder, and the history removed.
- 20,000 items shuffled, reversed, double-spaced, all alike, or all checked and cleared, and ten years
  of meals redated. Each save took under 0.2 s.

I didn't try several logins, or a power failure.
