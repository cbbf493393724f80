# Reviews

## 2027-01-08, after Combine was added

One small bug was found. No wrong arithmetic, wrong verdict or panic was seen.

### Bug: factors from a later suggestion can be lost when other rows are chosen

- **Input.** Open the link that ends in `#2_1_7~3_1_5.0_0.0`. Click "Make my own move", "Combine" and
  "Clear y", which changes the factors from 2 and −3 to 1 and −1. Set the row to change to row 1, and
  then the row to use to row 2.
- **The right answer.** The factors are still 1 and −1, for R₁ ← R₁ − R₂. The ticket says "If the
  student has changed either, both are kept when other rows are chosen", and README.md says that "any
  suggestion but the first" is kept. Typing 1 and −1 does keep them.
- **What it did.** The factors became 3 and −2, and "Make this move" made R₁ ← 3R₁ − 2R₂, which
  clears x and not y.
- **Also seen** with Add on the same system, where the −1 from "Clear y" became −2/3. And on
  `#1_1_1_6~2_3_1_11~3_1_2_11.0_0.0`, a Combine's "Clear y" gives 1 and −3, which became 2 and −3
  after choosing to change row 3, and then to use row 2.

### For the owner to decide

README.md names each of these, so none is counted as a bug. But each could hurt a student.

1. **Some slips now pass with no warning.** Checking `2 4 5; 3 6 7` and then `2 4 5; 0 0 99`, where
   −1 was meant, says "Both matrices are right". It records R₂ ← −198R₂ + 297R₁ as the student's own
   move. So does `2 3 0; 3 -1 0` and then `2 3 0; 0 -7 0`, where −11 was meant, with factors of 14/11
   and −21/11. That follows the ticket, but these are just the steps that used to be called filled in.
2. **One click loses the typed working.** Check four matrices with a slip in the second, click an
   example, and then Undo. The system comes back, but the box has only its first matrix, so the rest
   must be typed again. README.md says that the text goes, but also "None of your work is lost".
3. **A long pasted factor is cut short without a word.** On `2 3 7; 3 -1 5`, a fraction with 27 digits
   above and below the line lost the last 13, and the move could be made with that other number.
4. **The largest working stalls the tab for minutes.** Thirty unrelated matrices of 12-digit fractions,
   with six rows and a last column of zeros, took 3 minutes to check and 1½ to reload. With one-digit
   entries, they took 7 and 8 seconds.
5. **A link that's cut short can open as other work.** A Combine's link that ended in `_2_-35` opens
   without its last digit, as a different move.

### What was tried

All of it was on the built page, in Chromium.

- About 190 random systems of up to six equations in six unknowns, some with 12-digit fractions, and
  about 490 Combines. Suggestions, workings, formulas, reduced matrices, solutions, families and traces
  all matched a separate exact model. Each notebook came back after a reload, and by Back.
- As many random workings, with rows that were multiplied, added to or combined, and some with slips.
  The verdicts and marked rows matched the model, and no such row took more than one move.
- The same move twice, checking a route that's already there, changing an earlier step, erasing
  twice, Undo of an Undo, and Back with a move or a dialog open.
- Odd and zero factors, pasted brackets and dashes, damaged links, an old link, and a phone's width.
- Reducing six equations of 12-digit fractions by 30 suggested Combines. No move took over half a
  second.
- Holding an arrow key down. The address, and so "Copy link", then lags by up to half a second.

Printing, touch and other browsers weren't tried.
