import test_tabs { css, open_tab, role }
import ../helpers { enter, equations, step, symbols }

with test_tabs

test "fractions and decimals are solved exactly" {
  tab = open_tab("/")
  enter(tab, "0.1 0.2 0.3; 1/3 -1 1/7")
  expect equations(tab) == ["1/10x+1/5y=3/10", "1/3x−y=1/7"]
  tab.click("Finish from here")
  expect symbols(tab, ".answer") == ["(x,y)=(69/35,18/35)"]
}

test "a bad entry is named, and can be mended" {
  tab = open_tab("/")
  enter(tab, "1 2 3; 4 5/0 6")
  expect tab.texts(role(:alert)) == ["Row 2, y: A fraction can’t have 0 on the bottom."]
  expect tab.is_focused("Row 2, y")
  tab.type("Row 2, y", "")
  tab.press("enter")
  expect equations(tab) == ["x+2y=3", "4x=6"]
}

test "changing the size keeps the right sides, and ignores what's hidden" {
  tab = open_tab("/")
  tab.click("Enter a system")
  tab.type("Row 1, z", "oops")
  tab.click("Fewer unknowns")
  tab.click("More equations")
  tab.click("Reduce it")
  expect equations(tab) == ["2x+y=1", "x−y=5", "−x+2y=6", "0=0"]
}

test "cancelling leaves the work as it was" {
  tab = open_tab("/")
  for label in ["Next", "Enter a system", "Clear", "Cancel"] { tab.click(label) }
  expect step(tab) == "Step 1 of 9"
}

test "what's been typed is still there after Escape, until it's cancelled or sent" {
  tab = open_tab("/")
  for key in ["e", "7", "escape", "e"] { tab.press(key) }
  expect tab.value("Row 1, x") == "7"
  tab.click(each("Cancel", "Reduce it"))
  for label in ["A free variable", "Enter a system"] { tab.click(label) }
  expect tab.value("Row 1, x") == "1"
}

test "a form that was only looked at doesn't outlast its system" {
  tab = open_tab("/")
  for key in ["e", "escape"] { tab.press(key) }
  for label in ["A free variable", "Enter a system"] { tab.click(label) }
  expect tab.value("Row 1, x") == "1"
}

test "a blank system isn't impossible, since everything solves it" {
  tab = open_tab("/")
  for label in ["Enter a system", "Clear", "Reduce it"] { tab.click(label) }
  expect symbols(tab, ".answer li") == ["xisfree", "yisfree", "zisfree"]
    and tab.is_disabled("Replay")
}

test "a row can be impossible as it's entered" {
  tab = open_tab("/")
  enter(tab, "0 5")
  tab.click("Finish from here")
  expect symbols(tab, ".answer") == ["0=5"]
    and tab.has_text(css(".outcome"), "Row 1 said this as it was entered")
}

test "a random system has a solution, even with more equations than unknowns" {
  tab = open_tab("/")
  for label in ["Enter a system", "More equations", "Random", "Reduce it", "Finish from here"] {
    tab.click(label)
  }

  expect tab.is_visible("One solution")
}

test "typing straight away replaces the first entry" {
  tab = open_tab("/")
  tab.click("Enter a system")
  for key in ["7", "enter"] { tab.press(key) }
  expect equations(tab)[0] == "7x+y−z=1"
}
