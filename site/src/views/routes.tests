import test_tabs { BrowserTab, css, open_tab }
import ../helpers { equations, step, symbols }

with test_tabs

// After the method's first move, the student swaps the rows, and the method has to swap them back.
fn with_a_detour() -> BrowserTab {
  tab = open_tab("/")
  for label in ["Two lines", "Next", "Make my own move", "Swap", "Make this move"] {
    tab.click(label)
  }

  tab
}

test "a route branches off where the student took over" {
  tab = with_a_detour()
  expect tab.texts(css(".routes .name")) == ["The method 4 moves", "Your route 1 6 moves"]
  expect tab.count(css(".stop")) == 10 and tab.count(css(".stop.written")) == 3
  expect tab.attribute(css(".stop.yours[aria-current=true]"), "aria-label")
    == "Your route 1, step 2"
}

test "any stop can be visited, and one that's shared stays on the chosen route" {
  tab = with_a_detour()
  tab.click("The method, step 1")
  expect step(tab) == "Step 1 of 6"
  tab.click("The method, step 2")
  expect step(tab) == "Step 2 of 4" and equations(tab) == ["x+3/2y=7/2", "−7y=−12"]
  tab.click("Your route 1, step 6")
  expect equations(tab) == ["x=13/14", "y=12/7"]
}

test "a route can be erased" {
  tab = with_a_detour()
  tab.click("Erase route 1")
  expect tab.count(css(".stop")) == 5 and step(tab) == "Step 0 of 4"
}

test "a route's name goes to where it was left off" {
  tab = with_a_detour()
  tab.click("The method 4 moves")
  expect step(tab) == "Step 1 of 4"
  tab.click("Your route 1 6 moves")
  expect step(tab) == "Step 2 of 6"
}

test "making the same two moves again doesn't add the same route again" {
  tab = open_tab("/")
  for _ in 0..3 {
    for key in ["r", "m", "enter", "m", "enter"] { tab.press(key) }
  }

  // There's the method's route, the one with both moves, and the one with just the first.
  expect tab.count(css(".routes .name")) == 3
  expect tab.texts(css(".routes .name[aria-pressed=true] strong")) == ["Your route 1"]
}
