# Notes

## Open questions
- **Should a second save from the same old copy be able to take back the first?** The file can't
  show whether two saves of one revision came from one editor or from two people. They are taken to
  be two people, since the other guess erases items. So until an editor reloads, it can't undo its
  own earlier save, and a line that it added comes back if it saves again after someone deleted it.
- **What if two people change the same meal?** Neither has seen the other's, so both are kept.

## Rules that must always hold
1. My save from an old copy never erases a line that I hadn't seen, and never checks off an amount
   that I hadn't seen.
2. What I type ends up in the plan, and what I didn't touch isn't put back to how my copy had it.
3. The list asks for just what the meals need. Changing a meal adjusts only the quantities that it
   contributed, and leaves handwritten items alone.
4. The watcher's own write never sets off another rewrite.
5. The watcher never writes over a save that it hasn't read, even if it's killed or the power fails.
