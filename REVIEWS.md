# Reviews

## 2027-01-08, after Combine was added

One small bug was found. No wrong arithmetic, wrong verdict or panic was seen.

### Bug: factors from a later suggestion can be lost when other rows are chosen

- **Input.** Open the link that ends in `#2_1_7~3_1_5.0_0.0`. Click "Make my own move", "Combine" and
  "Clear y", which changes the factors from 2 and −3 to 1 and −1. Set the row to change to row 1, and
  then the row to use to row 2.
- **The right answer.** The factors are still 1 and −1, for R₁ ← R₁ − R₂. The ticket says "If the
  student has changed either, both are kept when other rows are chosen", and README.md says that "any
  suggestion but the first" is kept. Typing 1 and −1 does keep them.
- **What it did.** The factors became 3 and −2, and "Make this move" made R₁ ← 3R₁ − 2R₂, which
  clears x and not y.
- **Also seen** with Add on the same system, where the −1 from "Clear y" became −2/3. And on
  `#1_1_1_6~2_3_1_11~3_1_2_11.0_0.0`, a Combine's "Clear y" gives 1 and −3, which became 2 and −3
  after choosing to change row 3, and then to use row 2.

### For the owner to decide

README.md names each of these, so none is counted as a bug. But each could hurt a student.

1. **Some slips now pass with no warning.** Checking `2 4 5; 3 6 7` and then `2 4 5; 0 0 99`, where
   −1 was meant, says "Both matrices are right". It records R₂ ← −198R₂ + 297R₁ as the student's own
   move. So does `2 3 0; 3 -1 0` and then `2 3 0; 0 -7 0`, where −11 was meant, with factors of 14/11
   and −21/11. That follows the ticket, but these are just the steps that used to be called filled in.
2. **One click loses the typed working.** Check four matrices with a slip in the second, click an
   example, and then Undo. The system comes back, but the box has only its first matrix, so the rest
   must be typed again. README.md says that the text goes, but also "None of your work is lost".
3. **A long pasted factor is cut short without a word.** On `2 3 7; 3 -1 5`, a fraction with 27 digits
   above and below the line lost the last 13, and the move could be made with that other number.
4. **The largest working stalls the tab for minutes.** Thirty unrelated matrices of 12-digit fractions,
   with six rows and a last column of zeros, took 3 minutes to check and 1½ to reload. With one-digit
   entries, they took 7 and 8 seconds.
5. **A link that's cut short can open as other work.** A Combine's link that ended in `_2_-35` opens
   without its last digit, as a different move.

### What was tried

All of it was on the built page, in Chromium.

- About 190 random systems of up to six equations in six unknowns, some with 12-digit fractions, and
  about 490 Combines. Suggestions, workings, formulas, reduced matrices, solutions, families and traces
  all matched a separate exact model. Each notebook came back after a reload, and by Back.
- As many random workings, with rows that were multiplied, added to or combined, and some with slips.
  The verdicts and marked rows matched the model, and no such row took more than one move.
- The same move twice, checking a route that's already there, changing an earlier step, erasing
  twice, Undo of an Undo, and Back with a move or a dialog open.
- Odd and zero factors, pasted brackets and dashes, damaged links, an old link, and a phone's width.
- Reducing six equations of 12-digit fractions by 30 suggested Combines. No move took over half a
  second.
- Holding an arrow key down. The address, and so "Copy link", then lags by up to half a second.

Printing, touch and other browsers weren't tried.

## 2027-01-08, a second look: touch, printing, the picture and the keys

Two new bugs were found, both in how the page is worked or drawn. No wrong arithmetic or panic was
seen. The code hasn't changed since the review above, so its bug is still open too.

### Bug 1: on a phone, one tap on a row can make a move that the student never confirmed

- **Input.** On a touch screen of 390 by 844 pixels, open "Five unknowns". Without scrolling, tap the
  first entry of row 1, once.
- **The right answer.** The Multiply form opens for row 1 and waits for a factor, with the page still
  at step 0. That's what a mouse's click there does. README.md says to "click a row to multiply it",
  and the move is the student's to choose.
- **What it did.** The page scrolled the matrix out of sight, and the same tap pressed "Make this
  move". It went to step 1 of a new "Your route 1", with R₁ ← (1/2)R₁ recorded as the student's own.
  The second entry does the same. A tap on the third or fourth presses "Cancel", so the page jumps
  and no form is left open.
- **Also seen** on the opening example at 390 by 664, scrolled down by 100 pixels or so, where a tap
  on row 1's first entry makes the same move. And at 375 by 553, on "Five unknowns" with one route of
  the student's, a tap on row 2's last entry jumps to step 8 of the method. It depends on where the
  row is on the screen: 9 of 102 taps on entries, at five sizes, pressed some button.

### Bug 2: in a high-contrast theme, every entry is ringed as if it were the pivot

- **Input.** Turn on forced colors, as a contrast theme in Windows does. In Chromium's developer
  tools, that's `forced-colors: active`. Open the page, and go to step 1.
- **The right answer.** Only the pivot, the 1 in row 1, has a solid ring. SPEC.md has the student
  watch the method choose pivots, and README.md says that it "rings each pivot".
- **What it did.** Every entry has the same solid ring, but for the dashed one that's being cleared,
  so the pivot can't be told from the rest. The matrices under "Working" are ringed all over too. The
  chosen route's name is also barely legible. Light and dark themes both do this.

### For the owner to decide

README.md allows each of these, so none is counted as a bug.

1. **A double click on a route's ✕ erases two routes,** since the next moves up under the pointer.
   One notice says "Route 1 was erased", and Undo brings back only the second. The browser's Back
   does reach the first, but the page doesn't say so.
2. **A decimal of 12 places can be refused with a puzzling reason.** `.333333333333` gets "That has
   too many digits. The most is 12." It's the fraction's denominator that has 13.
3. **Long fractions print too small to read.** With six equations in six unknowns, entries such as
   `3.17` give digits under 5 pixels high. Six-digit fractions give under 1, and one part is cut off.

### What was tried

All of it was on the built page, in Chromium. Touch and forced colors were emulated.

- Taps, drags, a second finger and a cancelled touch. Dragging by touch worked.
- Printing a solution, a family, a trace and a slip to PDF, one of them from dark mode. The pages
  that were looked at were right, though the picture's heading can be left on the page before it.
- The picture of 200 random systems, some with 12-digit entries, at three steps each. Lines and the
  solution's dot agreed with the rows and the grid's numbers. Planes were only checked to be there.
- About 15,000 random clicks, keys, drags, checks, Undos and uses of Back, with no error. Some 280
  reloads among them were compared with the page before, and two differed. One was just in the order
  of a tag's classes. The other wasn't recorded, and didn't recur in two more runs of its seed.
- Shortcuts in fields and dialogs. Back while playing, and while the address lags behind a held key.
- About 30 odd numbers, such as `1 1/2`, `1,5` and `1e3`, and working with Windows line ends and
  no-break spaces. Each was read rightly or refused.

The browser's driver hung once, as in the review above. It didn't when the run was repeated, and the
cause wasn't found. A real phone, a screen reader and other browsers weren't tried.
