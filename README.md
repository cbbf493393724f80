# Row Reduction Notebook

This web page is for students of linear algebra. It reduces a system of linear equations by
Gauss-Jordan elimination, a step at a time and in exact fractions. You can take over at any step,
and the method finishes from wherever you leave off. It can also find the first slip in working that
you did on paper.

## Start it

You need Stet, and Node 22.15 or later. Run this in the project's folder, and then open
http://127.0.0.1:8080.

    stet run --watch

The page runs wholly in the browser. Stet's pages are experimental, and this one has only been tried
in Chromium.

## Reduce a system

This example solves 2x + 3y = 7 and 3x − y = 5.

1. Click "Enter a system", and click each − button once, to have two equations in two unknowns. Type
   `2`, `3` and `7` in the first row, and `3`, `-1` and `5` in the second. Click "Reduce it".
2. Click "Next". The method makes the move R₁ ← (1/2)R₁, and row 1 becomes `1 3/2 7/2`.
3. To put off those fractions, click "Back", "Make my own move" and "Combine". The form suggests the
   factors 2 and −3. Click "Make this move", and row 2 becomes `0 −11 −11`.
4. Click "Finish from here". The page gives (x, y) = (2, 1), and puts that back in both equations.
   Under "Routes", the method's route and yours each have 4 moves.
5. Now suppose that you'd made a slip on paper. Click "Check my working", replace the text with
   this, and click "Check it".

       2 3 7
       3 -1 5

       2 3 7
       0 -11 -10

   The page says "The slip is in matrix 2", and marks row 2, where the solution gives −11 and not
   −10.

A *route* is a run of moves from a system to its reduced matrix, and a *notebook* is one system with
all of its routes. A step is *written* once you've reached it. A move's *calculation* is the sum of
equations that's shown beside it.

## What's proved

Stet proves each of these for every input. A solution here is one in rational numbers, and the
proofs build on the claims of Stet's big integers. The files are in site/src.

| The mathematics | Where |
|-|-|
| Sums, products and reciprocals are exact, and in lowest terms. | math/fraction.stet |
| A move is refused just when it multiplies by zero, uses a row on itself, or names a row that isn't there. A refused move changes nothing. | math/move.stet, model/notebook.stet |
| A legal move changes just the rows that it names, exactly as it says, and neither gains nor loses a solution. | math/matrix.stet |
| From any matrix, the method comes to an end, in reduced row echelon form. | math/method.stet |
| Every legal route ends at the same reduced matrix. That rests on a proof that the reduced form is unique, and not on a check as the page runs. | math/echelon.stet, math/route.stet, model/notebook.stet |

| The result | Where |
|-|-|
| A system is called impossible just when it has no solution, and just when a row of its reduced matrix says that zero equals something else. Such a row at an earlier step also means that there's no solution. | math/outcome.stet |
| A single solution solves the original system, and nothing else does. | math/outcome.stet |
| A family's formulas are true of every solution of the original system, and of nothing else. | model/answer.stet, math/family.stet |
| Any values that you try for the free variables give a solution of the original system, which has those values. | model/answer.stet |
| When values are put back in the original equations, each total is right. They get a full set of ✓s just when they solve the system. | model/answer.stet |
| A contradiction is traced just when the system has no solution. Each line of the trace is the multiple of an original row that its label says. They add up to the contradiction, which is in the row that's named, at the first step that has one. | model/answer.stet, math/trace.stet |

| Your moves and routes | Where |
|-|-|
| The move that you set up is allowed just when it's legal, and has the kind, the rows and the factors that you gave, as those were read. | model/draft.stet |
| A move's calculation has the equations that the move makes, and the multiples of rows that they come from. | model/commentary.stet |
| A Combine's formula has its rows and its factors, with the changed row's own factor first. | model/notation.stet |
| A Combine has a suggestion for each unknown that both rows have. Each clears that unknown, and makes no fraction out of whole numbers. Its factors are the smallest whole ones that do, and the first is positive. | model/suggestion.stet, model/draft.stet |
| Factors stay once they're marked as [chosen](#factors). | model/draft.stet |
| Your move is recorded as yours, after the steps that led to it. It changes no route but the one that you end up on. | model/notebook.stet |
| The first two rules under [Routes that are the same](#routes-that-are-the-same) hold. A route that wasn't there before has your moves word for word. | math/move.stet, math/route.stet, model/notebook.stet |
| Within a notebook, nothing but erasing loses a written step, and nothing changes the system or the method's own route. | model/notebook.stet |
| Going to a step changes no route's moves. Erasing removes just that route, and keeps your place unless you were on it. | model/notebook.stet |
| A route from a link is either refused, or added with every one of its moves. The other routes are left alone. | model/notebook.stet |
| Merging two notebooks on one system, as Undo does, keeps every written step of both, though perhaps in the other's wording. | model/notebook.stet |

| "Check my working" | Where |
|-|-|
| A matrix is called right just when legal moves, however many, lead to it from the one before. The slip is the first that isn't, and comes with the one before it. | math/bridge.stet, model/review.stet |
| A row of the slip is marked just when it isn't a sum of multiples of the previous matrix's rows. | math/span.stet, model/review.stet |
| Your checked route passes through each right matrix, exactly and in order, by moves that are recorded as yours. The notebook opens at the last of them, and the method finishes from there. | model/review.stet, model/notebook.stet |
| Checking working on the open system keeps every route and written step that was there. Working with no moves adds no route. | model/notebook.stet |

### Where the proofs stop

- They start once what you typed has been read as numbers, and stop before anything is drawn. In a
  formula or a label, they cover each term's minus sign, number and name.
- They keep your work safe only within one notebook, and not when another replaces it.
- They say that an answer is right if one is given. The method is also proved to finish, unless it
  runs out of memory or stack. That the rest doesn't crash or hang is only tested.
- They hold for numbers and matrices of any size, except that only six rows and six unknowns have
  names. So formulas, traces, calculations and suggestions are covered up to the page's own limit.
- Three things are checked on every call, and not proved: a route that you visit or erase exists, the
  method's own route isn't erased, and a checked route starts from its notebook's system.

## What's only tested

The tests generate systems of up to six equations in six unknowns. Some have small whole entries,
and others have fractions and decimals of up to 12 digits, with rows that depend on each other.

- **Reading.** Tests cover how typed numbers are read, how they make a system or a run of matrices,
  and which faulty line is named.
- **Writing.** They cover how numbers, equations and explanations are written. That includes the
  formulas for Add, Multiply and Swap, each move's words, the label "new R₂", and the order in which
  rows and unknowns are named. Formulas and traces are read back from their text, on the page too,
  and checked against the original system.
- **The method.** They cover which pivot it picks, and that its steps are marked as its own.
- **The form.** They cover the suggestions for Add and Multiply, the reason for a refusal, putting a
  suggestion's factors in the form, and when factors are marked as chosen.
- **Routes.** They cover when your move carries on with a route, and which wording Undo keeps. They
  check that moves which do different things, or have different authors, are never taken for the
  same.
- **Checking.** They cover whose text is whose, which moves a checked route uses, and when those are
  said to be filled in. They cover the verdict's count of moves left, and what it says that the
  solution gives. That an equation was lost is compared with a model that counts independent rows.
- **Links and Undo.** They check that a saved link gives back the same notebook, and how much work it
  takes to open. They check that Undo is offered whenever a button or a check puts your work away,
  and that Undo or Back brings back the right notebook.
- **The page.** All that it draws and does is only tested, including dragging, playing, the keys,
  and passing the right values to the proved functions. So are the map of routes, the look with
  forced colors, and that a tap, a click or a drag on a row presses nothing else. So is the picture,
  which uses floats but never feeds back into a matrix.

## The rules

These add to the proved rules above, and settle what SPEC.md leaves open.

### Entering a system

- A system has up to six equations in six unknowns. You can type one, or pick an example.
- An entry is a whole number, a fraction or a decimal, with up to 12 digits above and below the line.
- Wherever you type a number, a hyphen, a minus sign or an en dash makes it negative.
- Escape closes the editor, and keeps what you've typed for the next time. Cancel discards it.

### The method and its result

- You can play the method or step through it. It rings each pivot, says why it moves, and works the
  move out on the equations. With two or three unknowns, the rows are also drawn as lines or planes.
- It takes a 1 as its pivot if there's one to be had, and otherwise the first entry that isn't 0.
- The result is one solution, a family whose free variables you can slide, or a contradiction that's
  added up from the original rows.
- The last column is reduced too, so an impossible system always ends with 0 = 1. Otherwise two
  routes could end differently. If the contradiction that's traced isn't 0 = 1, the result says why
  they differ.

### Your own moves

- Drag one row onto another to add or swap, or click or tap a row to multiply it. "Make my own move"
  does the same without a pointer. Each only opens a form, and no move is made until you confirm it.
- The moves are Add, Multiply, Swap and Combine. A Combine, such as R₂ ← 2R₂ − 3R₁, lets you keep to
  whole numbers. The row to change becomes its own factor times itself, plus the other factor times
  the row to use. It's one step, like any other, but the method never makes it.
- No factor can be zero. Adding zero times a row would change nothing, and in a Combine it would
  leave just a Multiply. Nor can a row be used on itself, which could wipe it out.

### Factors

- The factors start as the first suggestion, such as "Clear x". If there's none, they start as 1, or
  as 2 for a Multiply. They're suggested afresh when you choose other rows in the form.
- They're *chosen* once you type either, or click any suggestion but the first. Then both are kept,
  however often you choose other rows in the form.
- Clicking the first suggestion lets them follow the rows again. So does beginning a new move, by
  choosing another kind of move, or by dragging or clicking other rows of the matrix.
- A factor isn't held to 12 digits, since clearing an entry can take far more. Its field takes 40
  characters more than the longest suggestion has. No number of over 5,000 digits is read.

### Routes

- A map shows where each of your routes branched off, and how many moves it takes.
- Your move carries on with a route of yours if you're at its last written step, and that isn't its
  end. Anywhere else, it begins a new route.

### Routes that are the same

- No route is listed twice, unless the notebook came from a link that has it twice. Moves that are
  played, checked or brought back by Undo join the route that already has them.
- A swap is the same move whichever row is named first, and a Combine whose first factor is 1 is the
  same as that Add.
- A route keeps the wording that its moves were first made in.
- A route of yours stands apart from the method's own, even with the same moves.

### Checking your working

- You give up to 30 matrices, a row to a line, with blank lines between them. Spaces and tabs
  separate entries, and `|`, `[` and `]` count as spaces. The first is the system, and all have its
  shape and the editor's limits.
- Other text changes nothing, and you're told its first faulty line. A matrix with too few rows is
  refused at its first line, one with too many at the first extra row, and an empty box at line 1.
- **A slip passes if legal moves could have made it**, even if they aren't the moves that you meant.
- Checking stops at the slip. If the system has just one solution, you're told what that gives in
  each marked row. If no row is marked, an equation was lost.
- Your route gets from one matrix to the next by one move where that's enough. Where each changed
  row was just multiplied, given a multiple of an unchanged row, or combined with one, it uses one
  move for each, top row first. The rows needn't all be changed in the same way, or by the same row.
  A move is a Combine only if no Multiply or Add makes the row.
- Otherwise the page fills in legal moves, which are never Combines, and says so.
- On the open system, the route joins the notebook. Working that you've mended or added to is a new
  route, beside the one from the earlier check, and a lone matrix just goes to step 0. Another
  system replaces the notebook, as it does from the editor.
- The verdict stays while you step or take over. It goes when you put it away, erase a route, open a
  system, or use Undo or the browser's Back.

### The text in "Check my working"

- Each system keeps its own text until a reload, exactly as you typed it, however that system is
  opened again. A system with no text starts with its own matrix.
- Checked text belongs to the system that it starts with, and replaces what that one had. If you'd
  closed the box on it, and then check it unchanged, it leaves no copy behind.
- Other text belongs to the system that was open while you typed it. Close and Escape both keep it.
- If the browser's Back opens another system while the box is open, the box changes to that system's
  text.

### Links and Undo

- The notebook is kept in the page's address, so you can reload it, bookmark it or send it. A link's
  moves are made again by the proved rules.
- Undo is offered for the last route that you erased, or the last routes or typed system that you
  replaced. It keeps what you've done since, or on another system offers to bring that back. The
  browser's Back goes further.

### Keys and screens

- `?` lists the keys. The arrow keys step through the route, unless you've tabbed to something that
  uses them: a field, a slider, the planes, or anything that's wide enough to scroll.
- Every example fits a phone that's 390 pixels wide, with no sideways scrolling. There, a matrix with
  four unknowns or more has its equations under it.
- When an answer wraps, a minus sign stays with its number.
- A high-contrast theme rings the same entries as the others, solid for a pivot and dashed for one
  that's being cleared. The chosen route has the theme's own highlight.

## Limits

- Long factors are slow. A 6 KB link with three factors of 1,000 digits stalls the tab for about 7
  seconds.
- A route is worked out all at once. That's quick for a textbook problem, but six equations full of
  12-digit fractions take a second or two, and each route in a link adds to that.
- Closing the tab leaves your work only in the browser's history. A reload loses whatever isn't in
  the address, such as a verdict, or a system or a move that's half typed.
- A link has no checksum. One that's cut short can still be valid, and then opens with fewer moves or
  another factor.
- Wide rows shrink to fit the paper, which is tested for entries of two digits. With long fractions,
  they can be too small to read, or be cut off.
- The tab waits while working is checked. Thirty matrices of a textbook problem in six unknowns take
  about 2 seconds. Filling in moves between the largest matrices of 12-digit fractions takes from 1
  to 10 seconds for each. The worst case that's been tried took 3½ minutes, and its 1 MB link took 2
  minutes to open.
- A double click on a route's ✕ erases two routes, since the next one moves up under the pointer.
  Undo brings back only the second, but the browser's Back reaches both.
- A pasted factor that's too long for its field is cut off without a word, and the move can be made
  with the number that's left.
- A decimal of 12 places, such as `.333333333333`, can be refused for having too many digits. The
  limit is on its fraction in lowest terms, whose denominator has 13.
- With forced colors, as in a high-contrast theme, the map doesn't show which steps are written, and
  the picture's legend loses its colors.
- While an arrow key is held down, the address and "Copy link" can lag by half a second.

## The code

    stet prove --thorough             # proves the claims
    stet test --thorough --scripts    # runs the tests, some of them in Chromium
    stet release                      # writes the site to site/dist

The program is in site/src.

- math/ has the mathematics, model/ has the notebook and its wording, and geometry/ has the picture's
  shapes. None of those has a var or a view. Longer proofs are in proofs/, and the plain laws of
  arithmetic are in math/laws.stet.
- state/ has what changes as the page is used. desk.stet holds the open notebook, saves it by
  address.stet, and clears findings.stet when it's replaced. playing.stet, drafting.stet and
  undo.stet each build on the desk.
- app.stet and views/ draw the page. views/checker.stet keeps the typed text, in a `Folder`, since a
  field can edit only its own file's var.

In the code, "working" means only what a student types to be checked. The part of the page that's
headed "Working" is the journal. The tests share helpers.tests and math/helpers.tests. test/ has a
script for forced colors, which a page test can't turn on. It needs Node and `chromium` on the PATH.

## Stet's parts

The page uses the look, icons, dialog, toasts, tooltips, shortcuts, extra/gestures, and
extra/code_view's field, whose line numbers the messages refer to. It leaves out these:

- extra/sortable drops a row *between* others, where this page drops one *onto* another.
- extra/data_table and its grid are for records with fixed fields. A matrix changes width,
  is typeset in brackets, and mustn't be sorted or filtered.
- widgets/tabs doesn't suit the four kinds of move, which are one field of a form. They use the
  look's segmented buttons.
- extra/diff_view doesn't suit a slip and the matrix before it. It marks whatever changed, where a
  right row can change and the page mustn't guess at an entry.
