import test_tabs { css, open_tab }
import ../helpers { equations, make_move, open_form, step, symbols }

with test_tabs

test "each move is written beside the equations that it led to" {
  tab = open_tab("/")
  tab.click("Two lines")
  expect tab.count(css(".journal li")) == 1
  tab.click("Finish from here")
  expect symbols(tab, ".journal .formula") == ["R₁←1/2R₁", "R₂←R₂−4R₁", "R₂←−1/7R₂", "R₁←R₁−3/2R₂"]
  expect symbols(tab, ".journal .changed .equation")
    == ["x+3/2y=7/2", "−7y=−12", "y=12/7", "x=13/14"]
  expect tab.has_text(css(".journal .current"), "The pivot clears the 3/2 from the y column.")
}

test "returning to a step keeps the later ones, until a different move is made" {
  tab = open_tab("/")
  for label in ["Two lines", "Finish from here", "Return to step 1"] { tab.click(label) }
  expect step(tab) == "Step 1 of 4" and tab.count(css(".journal li")) == 5
  make_move(tab, "Swap")
  expect symbols(tab, ".journal .formula") == ["R₁←1/2R₁", "R₁↔R₂"]
  expect tab.count(css(".journal .yours")) == 1
  expect symbols(tab, ".journal .current .changed .equation") == equations(tab)
}

test "a step has the same words before it's made as in the journal, and only the method says why" {
  tab = open_tab("/#0_2_4~3_1_5.0_0.0")
  (next, current) = (css(".next :is(h3, .why)"), css(".journal .current :is(h3, .why)"))
  words = "Swap rows 1 and 2. A pivot can’t be 0, so the 3 in the x column comes up to do the job."
  expect tab.texts(next) == ["The method’s next move", words]
  tab.click("Next")
  expect tab.texts(current) == ["The method", words]
  open_form(tab, "Multiply")
  tab.type("Factor", "1/2")
  tab.click("Make this move")
  expect tab.texts(current) == ["You", "Multiply row 2 by 1/2."]
  tab.click("Back")
  expect tab.texts(next) == ["Your next move", "Multiply row 2 by 1/2."]
}
