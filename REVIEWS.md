# Reviews

## 2027-01-06, at abc9f70

**No bug found.**

### What was tried
All on the built program, in a terminal.
- The ticket's six cases, about 60 odd amounts, and about 30 odd files: byte-order marks, other line
  endings, cells of several lines, stray quotes, a table twice over, and files cut short.
- Tables right on the edge of dying away, and one part in 10^18 inside it. Round 2000 of an endless one.
- Textbook tables of 71, 120 and 250 industries. All local agreed with a separate sum of the rounds.
- Pasting into a cell. Getting an edited table back after `o`, `d`, `u`, Ctrl-C and four signals.
- Links, pipes, odd file names, and a file removed while it's open.
- About 40,000 random actions in 266 sessions, with extreme amounts, wide and very long names, and
  resizing down to one row or column. Nothing panicked, and every table printed at the end opened again.

### Gaps for the owner to decide
Each was seen, follows from a rule in README.md or NOTES.md, and could hurt a user. The worst is first.

1. **A textbook's closed table gets larger multipliers, with no warning.** Such a table often calls
   both the row and the column `Households`, which makes them an ordinary industry. With `Farms,150,500,50`,
   `Factories,200,100,400`, `Households,300,500,50` and `Total output,1000,2000,1000`, Farms has a
   multiplier of 2.46, since income counts as production. Call that row `Wages` and press `h`, and
   it's 1.89. Should the screen say which it's showing?
2. **"Type II" can be just Type I.** In the ticket's case 1, call the `Value added` row `Wages`, and
   press `h`. The screen says "Type II" and "Households spend each round's wages in the next", but
   with no column they buy nothing, so Induced is 0.00 and the total stays 151.82. Should it say so?
3. **Two slips in one row can cancel, and move amounts into the wrong columns.** Under the headings
   `A,B,Final demand`, the row `Total output,1,500,2000` has an unquoted 1,500 and no last cell. It
   opens with outputs of 1 and 500. With `A,150,500,350` and `B,200,100,1700`, the rounds are then said
   never to die away, where the table that was meant gives 131.85. Likewise `1.000` for a thousand is
   read as 1, and a file cut short inside its last number opens. Should a column that buys far more
   than it makes get a warning when it's opened? Only the Table page marks it now.
4. **A typed amount can lose its first character.** On the Table page, type `-$5` or `,5` and press
   Enter, and the cell is 5. The `-` nudges and the comma is ignored, before the box opens. Both are
   refused in a file.
5. **Closing the terminal loses every edit,** since they're only printed there. An edited table is
   also printed without its final demand and value added, so copying it over its file loses those.
6. **Large tables can be slower than README.md says,** and no key interrupts the wait. With cents and
   outputs up to a billion, 120 industries open in 4.8 s, not 1.5, and each `+` on the Table page takes
   15 s. With six decimal places and outputs near the limit, that's 9 s and 38 s. With 250 industries
   and whole amounts, one `+` takes 129 s.
7. **Some files saved from a spreadsheet are still refused,** though README.md says that one "opens
   as it is": one with an en dash saved as Windows-1252, an empty last column, a caption above the
   table or a source below it, a heading on two lines, or a number such as `0.30000000000000004`. The
   message for an empty column or a caption is "line 1: an industry needs a name".
8. **The causes may show nothing.** With 71 industries, a change of +0.11 in round 4 had only causes
   of 0.00 in the list that Enter opens.
9. **Different industries can look the same.** At 80 columns, "Manufacture of wood products" and
   "Manufacture of food products" are both `Manuf…roducts`.

## 2027-01-06, at 9d57a6a

**Two bugs found:** a rare loss of edits, and arrow keys that go the wrong way.

### What was tried
All on the built program at 80 by 24, where the review above didn't look.
- Comparing tables whose industries differ or come in another order, with one or both sides endless.
- A rise and a fall together with spending on, the help, the keypad, and scrolling a long list of causes.
- Signals, Ctrl-C and pausing while the program is busy. Late rounds with 71 and 120 industries.
- Undo across pages, and a history of 5,000 changes.
- Renaming an industry to eleven awkward names, such as `Taxes` and `a,"b"`. Each table that was
  printed opened again the same.
- Subtotals, a table of coefficients, and unrelated files of 8,000 columns or two million rows.

### Bugs
1. **A signal during a long wait loses every edited table.**
   - **Input:** save what this prints as big.csv, the only .csv file in the working folder.
     ```python
     n = range(250)
     print("Big", *(f"I{j}" for j in n), sep=",")
     for i in n: print(f"I{i}", *((i * j + i) % 97 for j in n), sep=",")
     print("Total output", *(30000 + j for j in n), sep=",")
     ```
     Start with no arguments. Edit Cedar Valley with `t`, `77` and Enter. Press `s` and `o`, and open
     big.csv. The screen stands still for about a minute, and Ctrl-C doesn't end the wait, so a user may
     well take it for hung. `kill` it from another terminal.
   - **Right answer:** the edited Cedar Valley is printed, by rule 8 in NOTES.md. It is after the same
     `kill` when the program is idle, and after Ctrl-C once the wait is over.
   - **What it did:** it ended 5 s later with "stopped: the grace period after a signal ran out", and
     printed no table, though its terminal was still open. SIGINT and SIGHUP do the same, and so does
     a `kill` during one `+` on the Table page with 120 industries and cents.
2. **On the Compare page, ↑ can move the selection down, and ↓ can move it up or skip rows.**
   - **Input:** start with no arguments, and press `t`, `x`, `c` and `s`. B is picked, with the mark on
     Sawmills in the top row, and B's Construction is listed last, under Services. Press ↓ five times.
   - **Right answer:** the mark is on Construction, since it's B's next bar down.
   - **What it did:** it went from Services to Wages. Construction is reached only by ↑ from the top
     row. And with two files headed `P,Farms,Mills,Shops` and `Q,Shops,Mills,Farms`, and B picked, ↑
     moves down from Farms to Mills to Shops, and ↓ moves back up and then jumps to Imports.

### Gaps for the owner to decide
Each was seen, and follows from a rule in README.md or NOTES.md. The worst is first.

1. **A subtotal, or the outside world, counts as a local industry, with no warning.** Under
   `T,Farms,Factories,Total`, the rows `Farms,150,500,650`, `Factories,200,100,300`, `Total,350,600,950`
   and `Total output,1000,2000,3000` give Farms a multiplier of 2.97, against 1.52 without the subtotal.
   Likewise, if imports and exports are a row and a column called `Rest of world`, imports are part of
   All local, and come back as local production. Should such names get a warning?
2. **Undo doesn't say what it undid, and there's no redo.** Edit a cell, change the demand, go back to
   the Table page and press `u`. Nothing on the screen changes, and a second `u` loses the edit.
3. **The Compare page's summary doesn't say when the demands differ.** From the start, press `0`, ↓, `>`
   and `c`. It says that B, with imported lumber, "makes $79.11 less than A", but A's demand is for
   Sawmills and B's is still for Construction. Only the rows above it show that.
4. **A large table slows the other scenario too.** Name a table of 120 industries with cents on the
   command line, so that it's also B, and open Runaway Gulch as A. Stepping to round 120 takes 52 s and
   500 MB, against 0.03 s with a sample as B.
