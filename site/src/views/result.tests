import test_tabs { css, open_tab }
import ../helpers { symbols }

with test_tabs

test "a single solution is given at the end, and checked in the original equations" {
  tab = open_tab("/")
  expect not tab.is_visible("One solution")
  tab.click("Finish from here")
  expect tab.is_visible("One solution")
  expect symbols(tab, ".answer") == ["(x,y,z)=(1,2,3)"]
  expect symbols(tab, ".substitutions li")
    == ["2(1)+(2)−(3)=1✓", "(1)−(2)+2(3)=5✓", "−(1)+2(2)+(3)=6✓"]
}

test "a family is written in its free variables, which can be tried out" {
  tab = open_tab("/")
  tab.click("A free variable")
  tab.click("Finish from here")
  expect symbols(tab, ".answer li") == ["x=1−z", "y=1+z", "zisfree"]
  tab.type("Value of z", "3")
  expect symbols(tab, ".member") == ["(x,y,z)=(−2,4,3)"]
  expect symbols(tab, ".substitutions li")[0] == "(−2)+2(4)−(3)=3✓"

  tab.click("Five unknowns")
  tab.click("Finish from here")
  expect symbols(tab, ".answer li") == ["x₁=2−3x₂−2x₄", "x₂isfree", "x₃=2+2x₄", "x₄isfree", "x₅=3"]
}

test "a contradiction is pointed out when it appears, and is traced to the original rows" {
  tab = open_tab("/")
  tab.click("A contradiction")
  for _ in 0..4 { tab.click("Next") }
  expect tab.count(css(".rows .contradiction")) == 0 and tab.count(css(".next .danger")) == 0
  tab.click("Next")
  expect symbols(tab, ".rows .contradiction .equation") == ["0=14"]
  expect tab.has_text(css(".next .danger"), "Row 3 says 0 = 14")
  tab.click("Finish from here")
  expect tab.is_visible("No solution")
    and tab.has_text(css(".outcome"), "Row 3 came to say this at step 5.")
  expect symbols(tab, ".outcome .label") == ["2R₁", "−R₂", "R₃", "total"]
  expect symbols(tab, ".outcome .equation") == ["2x−2y−2z=2", "−x−y+3z=−3", "−x+3y−z=15", "0=14"]
}
