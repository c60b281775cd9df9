# Notes

## Rules that must always hold
1. I'm told rightly whether the rounds die away, even for a table that's right on the edge. If they
   don't, I'm told why, and I see no multiplier and no eventual total.
2. Before they're rounded, the parts that I'm shown add up to their whole:
   - The rounds so far plus the effect still to come equal the directly solved total.
   - The purchases that are given as the cause of a round's change add up to that change.
   - Direct, Indirect and Induced add up to Total in each column.
3. Money spent on imports never comes back as local production.
4. Wages take no demand, and are never part of All local or a multiplier.
5. With household spending off, the verdict and every figure for production, imports and multipliers
   are those of the table without households. With it on, the verdict and every bar's figures are
   those of the table with households as an ordinary industry.
6. What I see belongs to the table, the demand, the round and the setting for household spending on
   the screen, however I got there, and changing one scenario never changes the other.
7. My table, and each amount that I type, is read exactly as I wrote it, or I'm told what's wrong.
   With dollar signs, commas, dashes or a textbook's extra rows and columns, it gives the same figures
   as when it's written plainly.
8. A table that I've edited is printed when the program ends, unless I've edited it again or undone
   the edit. That holds whatever the program is doing when a signal ends it.
9. A bar's color means the same on every page and in both scenarios, and a bar for wages or imports
   never has the green or red of local production.

## Other rules

### The rounds
- The verdict is about the whole table. If any group keeps the rounds going, every multiplier and
  eventual total is withheld, even for a change that never reaches that group.
- If several groups of industries keep the rounds going, the explanation names only the one that's
  complete earliest in the table's order. Households come last in that order, so they're named just
  when it's their spending that makes the rounds endless, however long the loop is.
- An industry may buy more than it makes, and the rounds may still die away. What's left of its
  column shows in red.
- The model is linear, so demand can fall by any amount, and can change for several industries at once.
- Playing stops when all that's to come rounds to 0.00. Otherwise it goes on until it's paused, by
  Space, a step through the rounds, opening a box, or going to the Table or Effects page.

### The screen
- Each figure is rounded by itself, a half away from zero. One that needs more than 10 characters
  is written with an exponent. "B − A" is the difference between the two rounded figures, so it can be
  a cent away from Induced.
- A figure in a column is never shown in part. One that the edge of a narrow screen would cut is left
  out, with "…" in its place if that fits. On the Compare page, names are shortened first. From 80
  columns up, a heading's numbers are whole too, and its name is shortened to make room.
- Two long names that differ only in the middle can look the same once they're shortened.
- An ordinary industry's bar is green or red even if it's called Wages, since it's part of All local.
- A cause's bar has the color of the seller's kind of money, whoever the buyer is, and is never cyan.
  So what households buy from an industry is green, and what an industry imports is yellow.
- The selection and the table's cursor stay on the same industry through an edit, an undo or a switch
  of scenarios, or at the same place if it isn't there. Adding an industry takes the cursor to it,
  and opening a table selects its first. Where there are no households, Imports takes the place of
  Wages, and the last industry that of the Households column.
- The Effects page is the same in every round, so it has no keys for the rounds. If Wages or Imports
  is picked, it marks that column. Induced reads "off" while spending is off, even if the rounds are
  endless.

### Comparing
- Industries are matched by name, whatever its case, both between scenarios and in a file. An
  ordinary industry called Wages or Households is never matched with the other scenario's households.
- The Compare page lists A's industries, and then those that only B has. ↑, ↓, Page Up and Page Down
  follow that order there, and stop at the ends. They pass over All local and any row that the picked
  scenario lacks, which don't count toward a page's ten rows.
- If both scenarios die away and their changes in demand differ, the Compare page's summary says so.
  An industry that a scenario lacks counts as 0.

### Editing
- On the Table page, a digit, a point, a comma, `$` or a long dash opens the box and goes into it.
- Removing an industry turns what it sold to the others into their imports.
- Undo takes back changes to demand, tables and household spending, in either scenario, but not
  steps through the rounds.
- `w` is an edit, so `u` undoes it and the table is printed at the end.

### Files
- There may be spaces after an amount's `$`, as in a spreadsheet's accounting format. An amount with
  commas may have a `+` or an exponent, as a plain one may.
- A row that's left out may have any number of cells, and a name that's left out may come twice. Every
  other row needs a cell under each heading, even one that's left out. Otherwise a missing cell, or
  `1,700` without its quotes, would move amounts into the wrong columns.
- `o` refuses a link that leads out of the working folder. The command line can name any table.
- Opening a table goes back to round 0, and keeps the change in demand for industries of the same
  name. If that leaves none, the first industry gets +100.

### Ending
- A table with households is printed with their column last, even if its file had none.
- SIGTERM, SIGINT, SIGHUP and SIGQUIT each end the program by that signal within five seconds. The key
  that's being worked out is then dropped, with any that wait behind it.
- The program exits with 1 if a table on the command line can't be read, and with 130 after Ctrl-C.
