# Row Reduction Notebook

A web page that reduces a system of linear equations in exact fractions. You can take over at any
step, and Gauss-Jordan elimination finishes from wherever you leave off.

- **Enter a system** of up to six equations in six unknowns, or pick an example. An entry is a whole
  number, a fraction or a decimal, with up to 12 digits above and below the line.
- **Play or step** through the method. It rings each pivot, says why it moves, and works the move out
  on the equations. With two or three unknowns, the rows are also drawn as lines or planes.
- **Take over.** Rewind, and drag one row onto another to add or swap, or click a row to multiply
  it. "Make my own move" does the same without a pointer, and `?` lists the keys.
- **Compare routes.** A map shows where each of yours branched off, and how many moves it takes.
- **Read the result:** one solution, a family whose free variables you can slide, or a contradiction
  added up from the original rows.

The notebook is kept in the page's address, so you can reload it, bookmark it or send it.

It's written in Stet, whose pages are experimental, and has only been tried in Chromium.

    stet run --watch                  # serves the page, and needs Node 22.15 or later
    stet prove --thorough             # proves the claims
    stet test --thorough --scripts    # runs the tests, some of them in Chromium
    stet release                      # writes the site to site/dist

## The rules, and what's proved

These are proved for matrices and numbers of any size that fits in memory. A solution here is one in
rational numbers. The proofs build on the claims of Stet's big integers.

| Rule | Where, in site/src |
|-|-|
| Sums, products and reciprocals are exact, and in lowest terms. | math/fraction.stet |
| A move is refused just when it multiplies by zero, uses a row on itself, or names a row that isn't there. A refused move changes nothing. | math/move.stet, model/notebook.stet |
| A legal move does what it says, and neither gains nor loses a solution. | math/matrix.stet |
| From any matrix, the method comes to an end, in reduced row echelon form. | math/method.stet |
| Every legal route ends at the same reduced matrix. That rests on a proof that the reduced form is unique, and not on a check as the page runs. | math/echelon.stet, math/route.stet, model/notebook.stet |
| A system is called impossible just when a row of its reduced matrix says that zero equals something else, and then the original has no solution. | math/outcome.stet |
| A single solution solves the original system, and nothing else does. | math/outcome.stet |
| A family's starting point solves the original system. Each free variable's direction changes no left side and no other free variable, and no two solutions agree on all the free variables. | math/outcome.stet |
| The weights that trace a row back to the original rows do add up to that row. | math/trace.stet |
| Making a move loses no step that's already written in the notebook. | model/notebook.stet |

## What's only tested

- Reading typed numbers, and writing numbers, equations and explanations.
- Which pivot the method picks, and which factors it suggests to you.
- Turning a family into formulas and trial values, and a trace's weights into the lines you see.
- Saving to a link and reading it back. A link's moves go through the proved rules.
- The map of routes, and the picture, which uses floats but never feeds back into a matrix.
- All that the page draws and does, including dragging, playing and the keys.

## Choices where the brief is silent

- The last column is reduced too, so an impossible system always ends with 0 = 1. Otherwise two
  routes could end differently. The trace shows the first contradiction on your route.
- The method takes a 1 as its pivot if there's one to be had, and otherwise the first entry that
  isn't 0.
- Adding zero times a row is refused too. So is adding a row to itself, which could wipe it out.
- A route is worked out all at once. That's quick for a textbook problem, but six equations full of
  nine-digit fractions take several seconds.

## Stet's parts

The page uses the look, icons, dialog, toasts, tooltips, shortcuts and extra/gestures. It leaves out:

- extra/sortable, which drops a row *between* others, where this page drops one *onto* another.
- extra/data_table and its grid, which are for records with fixed fields. A matrix changes width,
  is typeset in brackets, and mustn't be sorted or filtered.
- widgets/tabs for the three kinds of move, which are one field of a form. They use the look's
  segmented buttons.

## The code

In site/src, math/ has the mathematics, with its longer proofs in math/proofs/. model/ has the
notebook and its wording, and geometry/ has the picture's shapes. None of those has a var or a view.
desk.stet holds the notebook that's open, and app.stet and views/ draw it.
