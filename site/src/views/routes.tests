import test_tabs { BrowserTab, css, open_tab }
import ../helpers { check_working, equations, make_move, my_routes, open_form, step, symbols }

with test_tabs

// After the method's first move, the student swaps the rows, and the method has to swap them back.
fn with_a_detour() -> BrowserTab {
  tab = open_tab("/")
  for label in ["Two lines", "Next"] { tab.click(label) }
  make_move(tab, "Swap")
  tab
}

test "a route branches off where the student took over" {
  tab = with_a_detour()
  expect tab.texts(css(".routes .name")) == ["The method 4 moves", "Your route 1 6 moves"]
  expect tab.count(css(".stop")) == 10 and tab.count(css(".stop.written")) == 3
  expect tab.attribute(css(".stop.yours[aria-current=true]"), "aria-label")
    == "Your route 1, step 2"
}

test "any stop can be visited, and one that's shared stays on the chosen route" {
  tab = with_a_detour()
  tab.click("The method, step 1")
  expect step(tab) == "Step 1 of 6"
  tab.click("The method, step 2")
  expect step(tab) == "Step 2 of 4" and equations(tab) == ["x+3/2y=7/2", "−7y=−12"]
  tab.click("Your route 1, step 6")
  expect equations(tab) == ["x=13/14", "y=12/7"]
}

test "a route can be erased" {
  tab = with_a_detour()
  tab.click("Erase route 1")
  expect tab.count(css(".stop")) == 5 and step(tab) == "Step 0 of 4"
}

test "a route's name goes to where it was left off" {
  tab = with_a_detour()
  tab.click("The method 4 moves")
  expect step(tab) == "Step 1 of 4"
  tab.click("Your route 1 6 moves")
  expect step(tab) == "Step 2 of 6"
}

test "making the same two moves again doesn't add the same route again" {
  tab = open_tab("/")
  for _ in 0..3 {
    for key in ["r", "m", "enter", "m", "enter"] { tab.press(key) }
  }

  // There's the method's route, the one with both moves, and the one with just the first.
  expect tab.count(css(".routes .name")) == 3
  expect tab.texts(css(".routes .name[aria-pressed=true] strong")) == ["Your route 1"]
}

test "a second move carries on with the route, and a move after going back begins another" {
  tab = open_tab("/#2_3_7~3_-1_5.0_0.0")
  make_move(tab, "Combine")
  tab.click(css("#row-2"))
  tab.click("Make this move")
  expect my_routes(tab) == ["Your route 1 4 moves"] and step(tab) == "Step 2 of 4"
  expect tab.address() == "/#2_3_7~3_-1_5.1_2.0.2~0_combine_0_1_2_-3~1_scale_1_-1%2F11"
  tab.click("Back")
  make_move(tab, "Swap")
  expect my_routes(tab) == ["Your route 1 4 moves", "Your route 2 6 moves"]
  expect step(tab) == "Step 2 of 6"
}

// Goes back to the start, and makes this kind of move as it's first set up.
fn start_with(tab: BrowserTab, kind: Str) {
  tab.press("r")
  make_move(tab, kind)
}

fn start_with_reversed_swap(tab: BrowserTab) {
  tab.press("r")
  open_form(tab, "Swap")
  tab.type("Row to use", "row 2")
  tab.type("Row to change", "row 1")
  tab.click("Make this move")
}

fn is_on_first_route(tab: BrowserTab) -> Bool {
  tab.texts(css(".routes [aria-pressed=true] strong")) == ["Your route 1"]
    and step(tab) == "Step 1 of 3"
    and symbols(tab, "#row-2 .entry") == ["0", "−10", "−16"]
}

test "an Add and its Combine are one route, and so is a swap either way round" {
  (first, second) = each(("Combine", "Add"), ("Add", "Combine"))
  tab = open_tab("/#1_3_7~3_-1_5.0_0.0")
  for kind in [first, second] { start_with(tab, kind) }
  expect my_routes(tab) == ["Your route 1 3 moves"] and is_on_first_route(tab)
  check_working(tab, "1 3 7; 3 -1 5 → 1 3 7; 0 -10 -16")
  expect my_routes(tab) == ["Your route 1 3 moves"] and is_on_first_route(tab)
  start_with(tab, "Swap")
  start_with_reversed_swap(tab)
  expect my_routes(tab) == ["Your route 1 3 moves", "Your route 2 5 moves"]
}

test "a swap keeps its wording, and is found again by checked working or by Undo" {
  tab = open_tab("/#1_3_7~3_-1_5.0_0.0")
  start_with_reversed_swap(tab)
  if each(true, false) {
    check_working(tab, "1 3 7; 3 -1 5 → 3 -1 5; 1 3 7")
  } else {
    tab.click("Erase route 1")
    start_with(tab, "Swap")
    tab.click("Undo")
  }

  expect my_routes(tab) == ["Your route 1 5 moves"]
  expect symbols(tab, ".journal .formula") == ["R₂↔R₁"]
}

test "a route that Undo brings back has its own wording and written steps" {
  tab = open_tab("/#1_3_7~3_-1_5.0_0.0")
  make_move(tab, "Combine")
  for label in ["Finish from here", "Erase route 1"] { tab.click(label) }
  make_move(tab, "Add")
  tab.click("Undo")
  expect my_routes(tab) == ["Your route 1 3 moves"] and step(tab) == "Step 3 of 3"
  expect tab.texts(css(".journal li:nth-child(2) .why"))
    == ["Multiply row 2 by 1, and subtract 3 times row 1."]
}

test "an old link with a Combine by 1 opens, and its Add adds no route" {
  tab = open_tab("/#1_3_7~3_-1_5.1_1.0.1~0_combine_0_1_1_-3")
  expect is_on_first_route(tab)
  start_with(tab, "Add")
  expect my_routes(tab).size == 1 and is_on_first_route(tab)
}

test "an old link that has a route twice opens at the same step and matrix" {
  tab = open_tab("/#1_3_7~3_-1_5.2_1.0.1~0_combine_0_1_1_-3.1~0_add_0_1_-3")
  expect step(tab) == "Step 1 of 3" and symbols(tab, "#row-2 .entry") == ["0", "−10", "−16"]
  expect my_routes(tab) == ["Your route 1 3 moves", "Your route 2 3 moves"]
}
