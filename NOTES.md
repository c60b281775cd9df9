# Notes

## Open questions about the spec
- **Is "the rounds die away" a fact about the table, or about one change in demand?** It's taken to
  be about the table. If any group of industries keeps the rounds going, every multiplier and
  eventual total is withheld, even for a change that never reaches that group.
- **Do wages get spent again?** No. Only purchases between industries make a round, so these are
  Type I multipliers. A table can list households as an industry to get Type II.
- **Should edits be saved?** The spec only speaks of opening tables, so the program writes no file.
  It prints the edited tables when it ends, so closing the terminal loses them.
- **Should the causes on the screen add up to the cent?** Each is rounded by itself, so with 71
  industries a change of +0.08 can have causes that all read 0.00. The alternatives are more decimal
  places, or sharing out the odd cents, which would make a line disagree with its own working.
- **Is a wait acceptable for a very large table, or a very late round?** The arithmetic is exact, so
  it's taken to be, and README.md gives the times. No key interrupts it. The alternative is to work
  in the background, or to give up exactness.

## Rules that must always hold
1. I'm told that the rounds die away only if they do, and that they don't only if they don't, even
   for a table that's right on the edge.
2. If the rounds don't die away, I'm told why, and I see no multiplier and no eventual total.
3. The rounds so far plus the effect still to come equal the directly solved total, apart from
   display rounding.
4. Money spent on imports never comes back as local production.
5. The purchases that I'm shown as the cause of a round's change add up to that change, before
   they're rounded.
6. What I see belongs to the table, the demand and the round on the screen, however I got there,
   and changing one scenario never changes the other.
7. My table is read exactly as I wrote it, or I'm told what's wrong with it.
8. A table that I've edited is printed when the program ends, unless I've edited it again or undone
   the edit.

## Other rules
- Round 0 is the change in final demand itself. Imports for one round's production count in the next
  round, as local purchases do.
- The model is linear, so demand can fall by any amount, and can change for several industries at once.
- An industry may buy more than it makes. Its wages and profit then show in red, and the verdict
  depends on the whole table as usual.
- If several groups of industries keep the rounds going, the explanation names only the one that's
  complete earliest in the table's order.
- Each figure is rounded by itself, a half away from zero. One that needs more than 10 characters
  is written with an exponent. "B − A" is the difference between the two rounded figures.
- A figure in a column is never shown in part. One that the edge of a narrow screen would cut is left
  out, with "…" in its place if that fits. On the Compare page, names are shortened first. From 80
  columns up, a heading's numbers are whole too, and its name is shortened to make room.
- Industries are matched by name, whatever its case, both in a file and between scenarios. None may
  be called Imports or Total output.
- Two long names that differ only in the middle can look the same once they're shortened.
- `o` refuses a link that leads out of the working folder. The command line can name any table.
- Opening a table goes back to round 0, and keeps the change in demand for industries of the same
  name. If that leaves none, the first industry gets +100.
- Removing an industry turns what it sold to the others into their imports.
- The selection and the table's cursor stay on the same industry through an edit, an undo or a switch
  of scenarios, or at the same place if it isn't there. Adding an industry takes the cursor to it,
  and opening a table selects its first.
- Undo takes back changes to demand and tables, in either scenario, but not steps through the rounds.
- Playing stops when all that's to come rounds to 0.00, and otherwise goes on until it's paused.
- The program exits with 1 if a table on the command line can't be read, and with 130 after Ctrl-C.
