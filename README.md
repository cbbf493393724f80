# Row Reduction Notebook

A web page that reduces a system of linear equations in exact fractions. You can take over at any
step, and Gauss-Jordan elimination finishes from wherever you leave off.

- **Enter a system** of up to six equations in six unknowns, or pick an example. An entry is a whole
  number, a fraction or a decimal, with up to 12 digits above and below the line. Wherever you type
  a number, a hyphen, a minus sign or an en dash makes it negative.
- **Play or step** through the method. It rings each pivot, says why it moves, and works the move out
  on the equations. With two or three unknowns, the rows are also drawn as lines or planes.
- **Take over.** Rewind, and drag one row onto another to add or swap, or click or tap a row to
  multiply it. That only opens a form, and no move is made until you confirm it. "Make my own move"
  does the same without a pointer, and `?` lists the keys.
- **Combine two rows** in one move, such as R₂ ← 2R₂ − 3R₁, to keep to whole numbers.
- **Compare routes.** A map shows where each of yours branched off, and how many moves it takes.
  Making the same moves again goes to the route that you have already. A swap is the same move
  whichever row is named first, and a Combine whose first factor is 1 is the same as that Add.
- **Read the result:** one solution, a family whose free variables you can slide, or a contradiction
  added up from the original rows.
- **Check your working.** Type the matrices that you wrote on paper, and the page finds the first
  slip. The ones that are right become a route of yours.

The notebook is kept in the page's address, so you can reload it, bookmark it or send it.

It's written in Stet, whose pages are experimental, and has only been tried in Chromium.

    stet run --watch                  # serves the page, and needs Node 22.15 or later
    stet prove --thorough             # proves the claims
    stet test --thorough --scripts    # runs the tests, some of them in Chromium
    stet release                      # writes the site to site/dist

## Combine

- **The move** is beside Add, Multiply and Swap. The row to change becomes its own factor times
  itself, plus the other factor times the row to use, and no other row changes. Its own factor always
  comes first. It's one step, which can be rewound, traced and sent in a link. The method never
  makes it.
- **Neither factor can be zero,** and the rows must differ. A first factor of zero would multiply a
  row by zero, and a second would leave just a Multiply.
- **A suggestion** such as "Clear x" has the smallest whole factors that clear that unknown, with the
  first one positive. The factors start as the first suggestion, or as 1 and 1 if there's none.
- **If you've typed either factor,** or clicked any suggestion but the first, both are kept however
  often you choose other rows in the form.

## Check my working

- **What you give.** Up to 30 matrices, a row to a line, with blank lines between them. Spaces and
  tabs separate entries, and `|`, `[` and `]` count as spaces. The first is the system, and all have
  its shape and the editor's limits. Other text changes nothing, and you're told its first faulty
  line.
- **Each system keeps its own text** until a reload, exactly as you typed it, however that system is
  opened again. Checked text belongs to the system that it starts with, and replaces what that one
  had. Other text belongs to the system that was open while you typed it. A system with no text
  starts with its own matrix.
- **A matrix is right** just when legal moves, however many, lead to it from the one before. So **a
  slip passes if legal moves could have made it**, even if they aren't the moves that you meant.
- **Checking stops at the first that isn't right.** Each of its rows that isn't a sum of multiples of
  the rows before is marked, with what the solution gives there if the system has just one. If no
  row is marked, an equation was lost.
- **Your route** passes through each right matrix in order, and the method finishes from the last.
  It uses one move where that's enough. Where each changed row was just multiplied, given a multiple
  of an unchanged row, or combined with one, it uses one for each, top row first. That's a Combine
  only if no Multiply or Add makes the row. Otherwise the page fills in legal moves, and says so.
- **None of your work is lost.** On the open system the route joins the notebook, unless it's there
  already. Another system replaces the notebook, with Undo, as it does from the editor.

## Limits

- A factor can have 5,000 digits, and long ones are slow. A 6 KB link with three factors of 1,000
  digits stalls the tab for about 7 seconds.
- Work is kept only in the address. Closing the tab leaves it only in the browser's history. A reload
  loses a system or a move that's half typed, and the text and the verdict of "Check my working".
- A link has no checksum. One that's cut short can still be valid, and then opens with fewer moves or
  another factor.
- Wide rows shrink to fit the paper, which is tested for entries of two digits. With long fractions,
  they can be too small to read, or be cut off.
- The tab waits while working is checked. Thirty matrices of a textbook problem in six unknowns take
  about 2 seconds. Filling in moves between the largest matrices of 12-digit fractions takes from 1
  to 10 seconds for each. The worst case that's been tried took 3½ minutes, and its 1 MB link took 2
  minutes to open.
- A double click on a route's ✕ erases two routes, since the next one moves up under the pointer.
  Undo brings back only the second, but the browser's Back reaches both.
- A factor's field takes 40 characters more than its longest suggestion has. A longer factor that
  you paste is cut off without a word, and the move can be made with the number that's left.
- A decimal of 12 places, such as `.333333333333`, can be refused for having too many digits. The
  limit is on its fraction in lowest terms, whose denominator has 13.
- With forced colors, as in a high-contrast theme, the map doesn't show which steps are written, and
  the picture's legend loses its colors.
- While an arrow key is held down, the address and "Copy link" can lag by half a second.

## The rules, and what's proved

A solution here is one in rational numbers. A notebook is one system with all of its routes, and a
step is written once you've reached it. The proofs build on the claims of Stet's big integers.

| Rule | Where, in site/src |
|-|-|
| Sums, products and reciprocals are exact, and in lowest terms. | math/fraction.stet |
| A move is refused just when it multiplies by zero, uses a row on itself, or names a row that isn't there. A refused move changes nothing. | math/move.stet, model/notebook.stet |
| A legal move swaps, multiplies, adds or combines just the rows that it names, and neither gains nor loses a solution. | math/matrix.stet |
| A Combine changes just one row, to exactly what its formula says. The formula has that row's own factor first. | math/matrix.stet, model/notation.stet |
| A Combine has a suggestion for each unknown that both rows have. Each clears that unknown, and makes no fraction out of whole numbers. Its factors are the smallest whole ones that do, and the first is positive. | model/suggestion.stet, model/draft.stet |
| From any matrix, the method comes to an end, in reduced row echelon form. | math/method.stet |
| Every legal route ends at the same reduced matrix. That rests on a proof that the reduced form is unique, and not on a check as the page runs. | math/echelon.stet, math/route.stet, model/notebook.stet |
| A system is called impossible just when it has no solution, and just when a row of its reduced matrix says that zero equals something else. Such a row at an earlier step also means that there's no solution. | math/outcome.stet |
| A single solution solves the original system, and nothing else does. | math/outcome.stet |
| A family's formulas are true of every solution of the original system, and of nothing else. | model/answer.stet, math/family.stet |
| Any values that you try for the free variables give a solution of the original system, which has those values. | model/answer.stet |
| When values are put back in the original equations, each total is right. They get a full set of ✓s just when they solve the system. | model/answer.stet |
| A contradiction is traced just when the system has no solution. Each line of the trace is the multiple of an original row that its label says. They add up to the contradiction, which is in the row that's named, at the first step that has one. | model/answer.stet, math/trace.stet |
| A move's working has the equations that the move makes, and the multiples of rows that they come from. | model/commentary.stet |
| The move that you set up is allowed just when it's legal, and has the kind, the rows and the factors that you gave, as those were read. | model/draft.stet |
| Factors that are marked as your choice stay, however often you choose other rows in the form. | model/draft.stet |
| Your move is recorded as yours, after the steps that led to it. They're written as they were made, unless a route already had the same moves. It changes no route but the one that you end up on. | model/notebook.stet |
| Within a notebook, nothing but erasing loses a written step, and nothing changes the system or the method's own route. | model/notebook.stet |
| Going to a step changes no route's moves. Erasing removes just that route, and keeps your place unless you were on it. | model/notebook.stet |
| A route from a link is either refused, or added with every one of its moves. The other routes are left alone. | model/notebook.stet |
| No route is listed twice, even with a swap's rows the other way round or an Add made as a Combine, unless the notebook came from a link that has it twice. | math/move.stet, math/route.stet, model/notebook.stet |
| Merging two notebooks on one system, as Undo does, keeps every written step of both, though a route that both have keeps just one wording. | model/notebook.stet |
| A matrix of your working is called right just when legal moves lead to it from the one before. The slip is the first that isn't, and comes with the one before it. | math/bridge.stet, model/review.stet |
| A row of the slip is marked just when it isn't a sum of multiples of the previous matrix's rows. | math/span.stet, model/review.stet |
| Your checked route passes through each right matrix, exactly and in order, by moves that are recorded as yours. The notebook opens at the last of them, and the route ends at the same reduced matrix as every other. | model/review.stet, model/notebook.stet |
| Checking working on the open system keeps every route and written step that was there. Working with no moves adds no route. | model/notebook.stet |

### Where the proofs stop

- They start once what you typed has been read as numbers, and stop before anything is drawn. In a
  formula or a label, they cover each term's minus sign, number and name.
- Only a Combine's formula is proved to match its move. The formulas for Add, Multiply and Swap are
  only tested. So are each move's words, the label "new R₂" in a working, and that rows and unknowns
  are named in the right order.
- They keep your work safe only within one notebook. Opening an example, entering a system or checking
  another one replaces the notebook, and getting it back by Undo or Back is only tested.
- They say that an answer is right if one is given. The method is also proved to finish, unless it
  runs out of memory or stack. That the rest doesn't crash or hang is only tested.
- They hold for numbers and matrices of any size, except that only six rows and six unknowns have
  names. So formulas, traces, workings and suggestions are covered up to the page's own limit.
- Three things are checked on every call, and not proved: a route that you visit or erase exists, the
  method's own route isn't erased, and a checked route starts from its notebook's system.

## What's only tested

The generated systems have up to six equations in six unknowns. Some have small whole entries, and
others have fractions and decimals of up to 12 digits, with rows that depend on each other.

- Reading typed numbers, making a system or a run of matrices of them, and naming a faulty line.
- That each system keeps its own text in "Check my working".
- Which moves a checked route uses, and when they're said to be filled in.
- That an equation was lost when a slip has no marked row, which is compared with a model that counts
  independent rows. The verdict's count of moves left, and what it says that the solution gives.
- Writing numbers, equations and explanations. Formulas and traces are read back from their text, on
  the page too, and checked against the original system.
- Which pivot the method picks, the suggestions for Add and Multiply, and the reason for a refusal.
- Putting a suggestion's factors in the form, and marking typed ones or a later suggestion's as your
  choice.
- Whether your move starts a new route or carries on with the one that you're on, and that moves
  which do different things are never taken for the same.
- That a saved link is accepted, and gives back the same notebook. Its moves go through the proved
  rules.
- That Undo is offered whenever a button or a check puts your work away, and that it's given the
  right notebook.
- That the method's steps are marked as its own, and how much work it takes to open a link.
- The map of routes, and the picture, which uses floats but never feeds back into a matrix.
- That a tap, a click or a drag on a row presses nothing else, on screens of many sizes.
- The rings and the contrast of text with forced colors on, by test/forced-colors.mjs.
- All that the page draws and does, including dragging, playing, the keys, and passing the right
  values to the proved functions.

## Choices where the brief is silent

- The last column is reduced too, so an impossible system always ends with 0 = 1. Otherwise two
  routes could end differently. The trace shows the first contradiction on your route, and if that
  isn't 0 = 1, the result says why they differ.
- Every example fits a phone that's 390 pixels wide, with no sideways scrolling. There, a matrix with
  four unknowns or more has its equations under it.
- A high-contrast theme rings the same entries as the others, solid for a pivot and dashed for one
  that's being cleared. The chosen route has the theme's own highlight.
- When an answer wraps, a minus sign stays with its number.
- The method takes a 1 as its pivot if there's one to be had, and otherwise the first entry that
  isn't 0.
- Adding zero times a row is refused too. So is adding a row to itself, which could wipe it out.
- A factor isn't held to 12 digits, since clearing an entry can take far more. You can type 40
  characters more than the longest suggestion has. No number of over 5,000 digits is read.
- A route is worked out all at once. That's quick for a textbook problem, but six equations full of
  12-digit fractions take a second or two, and each route in a link adds to that.
- Undo is offered for the last route that you erased, or the last routes or typed system that you
  replaced. It keeps what you've done since, or on another system offers to bring that back. The
  browser's Back goes further.
- Escape closes the editor, and keeps what you've typed for the next time. Cancel discards it.
- In "Check my working", Close and Escape both keep the text. A matrix with too few rows is refused
  at its first line, one with too many at the first extra row, and an empty box at line 1.
- If the browser's Back opens another system while the box is open, the box changes to that system's
  text. Text that you've closed the box on, and then check unchanged, moves to the system that it
  starts with, and leaves no copy behind.
- One checked matrix can have some rows multiplied, and others added to or combined with different
  unchanged rows. Each still gets one move. The moves that the page fills in are never Combines.
- A lone matrix that's the open system keeps your routes, and goes to step 0. Working that you've
  mended or added to is a new route, beside the one from the earlier check.
- The verdict stays while you step or take over. It goes when you put it away, erase a route, open a
  system, or use Undo or the browser's Back.
- A factor that you've typed is kept when you choose other rows, but not another kind of move. So is
  any suggestion but the first. Clicking the first lets the factors follow the rows again. Dragging
  or clicking other rows of the matrix begins a new move, with its own first suggestion.
- A route keeps the wording that its moves were first made in. A route of yours stands apart from
  the method's own, even with the same moves. A link that has a route twice lists it twice.
- The arrow keys step through the route, unless you've tabbed to something that uses them: a field,
  a slider, the planes, or anything that's wide enough to scroll.

## Stet's parts

The page uses the look, icons, dialog, toasts, tooltips, shortcuts, extra/gestures, and
extra/code_view's field, whose line numbers the messages refer to. It leaves out:

- extra/sortable, which drops a row *between* others, where this page drops one *onto* another.
- extra/data_table and its grid, which are for records with fixed fields. A matrix changes width,
  is typeset in brackets, and mustn't be sorted or filtered.
- widgets/tabs for the four kinds of move, which are one field of a form. They use the look's
  segmented buttons.
- extra/diff_view for a slip and the matrix before it. It marks whatever changed, where a right row
  can change and the page mustn't guess at an entry.

## The code

In site/src, math/ has the mathematics, and model/ has the notebook and its wording. Each keeps its
longer proofs in proofs/. geometry/ has the picture's shapes. None of those has a var or a view.
desk.stet holds the notebook that's open, and app.stet and views/ draw it. test/ has a script for
what a page test can't see, which needs Node and `chromium` on the PATH.
