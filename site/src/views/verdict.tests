import test_tabs { BrowserTab, css, open_tab }
import ../helpers { check_working, my_routes, step, symbols }
import ../math/helpers as math { textbook, x_cleared }

with test_tabs

fn after_checking(working: Str) -> BrowserTab {
  tab = open_tab("/")
  check_working(tab, working)
  tab
}

fn verdict(tab: BrowserTab) -> List<Text> { tab.texts(css(".verdict h2, .verdict p")) }

fn marked(tab: BrowserTab) -> List<Text> { symbols(tab, ".verdict .marked .name") }

fn answer(tab: BrowserTab) -> Text {
  tab.press("f")
  symbols(tab, ".answer")[0]
}

test "working that's all right is told how many moves are left" {
  tab = after_checking("{textbook} → {x_cleared} → 1 1 1 6; 0 1 -1 -1; 0 0 -3 -9")
  expect tab.is_focused(css(".verdict"))
  tab.press("right")
  expect verdict(tab)
    == ["All 3 matrices are right", "From your last matrix, the method needs 4 more moves."]
}

test "the first slip is shown with the matrix before it, and later ones get no verdict" {
  tab = after_checking(
    "{textbook} → {x_cleared} → 1 1 1 6; 0 1 -1 -1; 0 0 -3 -5 → 1 1 1 6; 0 1 -1 -1; 0 0 1 5/3"
  )
  expect verdict(tab) == [
    "The slip is in matrix 3",
    "Row 3 isn’t a sum of multiples of the rows of matrix 2. The system’s solution gives −9 there, and not −5.",
  ]
  expect tab.texts(css(".verdict h3")) == ["Matrix 2", "Matrix 3"] and marked(tab) == ["✗R₃"]
  expect symbols(tab, ".verdict .equation")
    == ["x+y+z=6", "y−z=−1", "−2y−z=−7", "x+y+z=6", "y−z=−1", "−3z=−5"]
  expect step(tab) == "Step 2 of 7" and answer(tab) == "(x,y,z)=(1,2,3)"
}

test "each wrong row is marked, and a slip in the second matrix adds no route" {
  tab = after_checking("{textbook} → 1 1 1 6; 0 1 -1 1; 0 -2 1 -7")
  expect verdict(tab)[0] == "The slip is in matrix 2" and marked(tab) == ["✗R₂", "✗R₃"]
  expect verdict(tab)[1].ends_with("gives −1 there, and not 1.")
  expect verdict(tab)[2].ends_with("gives −1 there, and not −7.")
  expect step(tab) == "Step 0 of 7" and tab.count(css(".routes li")) == 1
  tab.resize(390, 800)
  expect not tab.overflows_horizontally(css("html, .scroller"))
}

test "the verdict names the matrices whose moves were filled in" {
  tab = after_checking("[2 3 | 7]; [3 –1 | 5] → 2 3 7; 0 -11 -11 → 2 3 7; 0 -11 -11 → 1 0 2; 0 1 1")
  expect verdict(tab) == [
    "All 4 matrices are right",
    "Your last matrix is fully reduced.",
    "The page filled in the moves that lead to matrix 4. They may not be the ones that you made.",
  ]
  expect symbols(tab, ".journal .formula")[0] == "R₂←2R₂−3R₁"
  expect symbols(tab, ".journal li:nth-child(2) .equation") == ["2x+3y=7", "−11y=−11"]
  tab.reload()
  expect step(tab) == "Step 4 of 4" and answer(tab) == "(x,y)=(2,1)"
}

test "several matrices can have their moves filled in" {
  tab = after_checking("2 3 7; 3 -1 5 → 4 6 14; 0 -11 -11 → 2 3 7; 0 -11 -11 → 1 0 2; 0 1 1")
  expect verdict(tab)[2].starts_with("The page filled in the moves that lead to matrices 2 and 4.")
}

test "rows that were combined get a move each, and nothing is filled in" {
  tab = after_checking("2 1 -1 8; 3 1 2 1; 5 2 1 9 → 2 1 -1 8; 0 -1 7 -22; 0 -1 7 -22")
  expect verdict(tab)
    == ["Both matrices are right", "From your last matrix, the method needs 4 more moves."]
  expect symbols(tab, ".journal .formula") == ["R₂←2R₂−3R₁", "R₃←2R₃−5R₁"]
  expect step(tab) == "Step 2 of 6"
}

test "of two Combines that make a row, the one with the higher row is recorded" {
  tab = after_checking("1 0 1; 0 1 2; 1 1 3 → 1 0 1; 0 1 2; 3 2 7")
  expect symbols(tab, ".journal .formula") == ["R₃←2R₃+R₁"] and step(tab) == "Step 1 of 3"
  expect verdict(tab)
    == ["Both matrices are right", "From your last matrix, the method needs 2 more moves."]
}

test "where no row is marked, an equation was lost" {
  tab = after_checking("1 1 3; 1 -1 1 → {each("0 2 2; 0 -2 -2", "1 1 3; 0 0 0")}")
  expect verdict(tab)[1]
    .starts_with("An equation was lost in matrix 2, as when a row is multiplied by zero.")
  expect marked(tab) == []
}

test "a row that says nothing new may vanish" {
  tab = after_checking("1 2 3; 2 4 6 → 1 2 3; 0 0 0")
  expect verdict(tab) == ["Both matrices are right", "Your last matrix is fully reduced."]
}

test "a contradiction that's a slip doesn't make the system impossible" {
  tab = after_checking("1 2 3; 2 4 6 → 1 2 3; 0 0 1")
  expect verdict(tab)
    == ["The slip is in matrix 2", "Row 2 isn’t a sum of multiples of the rows of matrix 1."]
  expect marked(tab) == ["✗R₂"] and answer(tab) == "x=3−2yyisfree"
}

test "a contradiction that's right is traced along the student's route" {
  tab = after_checking("1 2 3; 2 4 13 → 1 2 3; 0 0 7")
  expect verdict(tab)[1].ends_with("needs 2 more moves.") and answer(tab) == "0=7"
  expect symbols(tab, ".outcome .label") == ["−2R₁", "R₂", "total"]
  expect tab.has_text(css(".difference"), "The matrix now shows 0 = 1 because")
}

test "a lone matrix just enters its system" {
  tab = after_checking(
    "7 3 -2 5 1 9 4; 2 -8 1 4 6 3 -7; 5 1 9 -3 2 8 1; -4 6 2 7 -9 1 5; 3 2 -6 1 8 -5 9; 1 9 4 -2 3 7 -6"
  )
  expect verdict(tab)[0] == "There’s only the system so far"
  expect step(tab) == "Step 0 of 36" and tab.count(css(".routes li")) == 1
  expect answer(tab).ends_with(",−1366157/698449)")
}

test "a verdict goes when it's put away, or when its system does" {
  tab = after_checking("1 1 3; 1 -1 1 → 1 1 3; 0 -2 2")
  expect marked(tab) == ["✗R₂"]
  if each(true, false) {
    tab.back()
  } else {
    tab.click(each("Put the verdict away", "Three planes"))
  }

  expect verdict(tab) == []
}

test "a verdict stays while the student takes over, and goes when a route is erased" {
  tab = after_checking("2 3 7; 3 -1 5 → 2 3 7; 0 -11 -11")
  said: List<Text> = [
    "Both matrices are right",
    "From your last matrix, the method needs 3 more moves.",
  ]
  expect verdict(tab) == said
  tab.click(css("#row-2"))
  tab.click("Make this move")
  expect verdict(tab) == said and my_routes(tab).size == 1 and step(tab) == "Step 2 of 4"
  for label in ["Check my working", "Check it"] { tab.click(label) }
  expect my_routes(tab).size == 2 and step(tab) == "Step 1 of 4"
  tab.click("Erase route 1")
  expect verdict(tab) == [] and my_routes(tab).size == 1 and step(tab) == "Step 1 of 4"
}
