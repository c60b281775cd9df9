# Notes

## Open questions about the spec
- **Is "the rounds die away" a fact about the table, or about one change in demand?** It's taken to
  be about the table. If any group of industries keeps the rounds going, every multiplier and
  eventual total is withheld, even for a change that never reaches that group.
- **Do wages get spent again?** No. Only purchases between industries make a round, so these are
  Type I multipliers. A table can list households as an industry to get Type II.
- **Should edits be saved?** The spec only speaks of opening tables, so the program writes no file.

## Rules that must always hold
1. I'm told that the rounds die away only if they do, and that they don't only if they don't, even
   for a table that's right on the edge.
2. If the rounds don't die away, I'm told why, and I see no multiplier and no eventual total.
3. The rounds so far plus the effect still to come equal the directly solved total, apart from
   display rounding.
4. Money spent on imports never comes back as local production.
5. The purchases that I'm shown as the cause of a round's change add up to that change.
6. What I see belongs to the table, the demand and the round on the screen, however I got there,
   and changing one scenario never changes the other.
7. My table is read exactly as I wrote it, or I'm told what's wrong with it.
