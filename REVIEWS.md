# Reviews

## 2027-01-06, at abc9f70

**No bug found.**

### What was tried
All on the built program, in a terminal.
- The ticket's six cases, about 60 odd amounts, and about 30 odd files: byte-order marks, other line
  endings, cells of several lines, stray quotes, a table twice over, and files cut short.
- Tables right on the edge of dying away, and one part in 10^18 inside it. Round 2000 of an endless one.
- Textbook tables of 71, 120 and 250 industries. All local agreed with a separate sum of the rounds.
- Pasting into a cell. Getting an edited table back after `o`, `d`, `u`, Ctrl-C and four signals.
- Links, pipes, odd file names, and a file removed while it's open.
- About 40,000 random actions in 266 sessions, with extreme amounts, wide and very long names, and
  resizing down to one row or column. Nothing panicked, and every table printed at the end opened again.

### Gaps for the owner to decide
Each was seen, follows from a rule in README.md or NOTES.md, and could hurt a user. The worst is first.

1. **A textbook's closed table gets larger multipliers, with no warning.** Such a table often calls
   both the row and the column `Households`, which makes them an ordinary industry. With `Farms,150,500,50`,
   `Factories,200,100,400`, `Households,300,500,50` and `Total output,1000,2000,1000`, Farms has a
   multiplier of 2.46, since income counts as production. Call that row `Wages` and press `h`, and
   it's 1.89. Should the screen say which it's showing?
2. **"Type II" can be just Type I.** In the ticket's case 1, call the `Value added` row `Wages`, and
   press `h`. The screen says "Type II" and "Households spend each round's wages in the next", but
   with no column they buy nothing, so Induced is 0.00 and the total stays 151.82. Should it say so?
3. **Two slips in one row can cancel, and move amounts into the wrong columns.** Under the headings
   `A,B,Final demand`, the row `Total output,1,500,2000` has an unquoted 1,500 and no last cell. It
   opens with outputs of 1 and 500. With `A,150,500,350` and `B,200,100,1700`, the rounds are then said
   never to die away, where the table that was meant gives 131.85. Likewise `1.000` for a thousand is
   read as 1, and a file cut short inside its last number opens. Should a column that buys far more
   than it makes get a warning when it's opened? Only the Table page marks it now.
4. **A typed amount can lose its first character.** On the Table page, type `-$5` or `,5` and press
   Enter, and the cell is 5. The `-` nudges and the comma is ignored, before the box opens. Both are
   refused in a file.
5. **Closing the terminal loses every edit,** since they're only printed there. An edited table is
   also printed without its final demand and value added, so copying it over its file loses those.
6. **Large tables can be slower than README.md says,** and no key interrupts the wait. With cents and
   outputs up to a billion, 120 industries open in 4.8 s, not 1.5, and each `+` on the Table page takes
   15 s. With six decimal places and outputs near the limit, that's 9 s and 38 s. With 250 industries
   and whole amounts, one `+` takes 129 s.
7. **Some files saved from a spreadsheet are still refused,** though README.md says that one "opens
   as it is": one with an en dash saved as Windows-1252, an empty last column, a caption above the
   table or a source below it, a heading on two lines, or a number such as `0.30000000000000004`. The
   message for an empty column or a caption is "line 1: an industry needs a name".
8. **The causes may show nothing.** With 71 industries, a change of +0.11 in round 4 had only causes
   of 0.00 in the list that Enter opens.
9. **Different industries can look the same.** At 80 columns, "Manufacture of wood products" and
   "Manufacture of food products" are both `Manuf…roducts`.
