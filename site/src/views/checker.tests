import random
import test_tabs { BrowserTab, css, open_tab, role }
import ../helpers { check_working, equations, make_move, saved, step, symbols }
import ../math/helpers as math { as_typed, text_of, textbook, x_cleared }

with test_tabs

const working = "{textbook} → {x_cleared} → 1 1 1 6; 0 1 -1 -1; 0 0 -3 -9"

fn routes(tab: BrowserTab) -> Int { tab.count(css(".routes li")) }

fn text_in_box(tab: BrowserTab) -> Text {
  tab.click("Check my working")
  text = tab.value("Your matrices")
  tab.click("Close")
  text
}

test "the right matrices become one route of the student's, which survives a reload" {
  tab = open_tab("/")
  check_working(tab, working)
  if each(false, true) {
    check_working(tab, working)
    tab.reload()
  }

  expect step(tab) == "Step 3 of 7" and routes(tab) == 2
  expect symbols(tab, ".journal .formula") == ["R₂←R₂−2R₁", "R₃←R₃−3R₁", "R₃←R₃+2R₂"]
  expect tab.count(css(".journal .yours")) == 3
}

test "a checked route can be rewound, taken over and erased" {
  tab = open_tab("/")
  check_working(tab, working)
  tab.click("Back")
  make_move(tab, "Swap")
  expect routes(tab) == 3
  tab.click("Erase route 1")
  expect routes(tab) == 2 and equations(tab) == ["y−z=−1", "x+y+z=6", "−2y−z=−7"]
}

test "working on another system replaces the notebook, and Undo or Back brings it back" {
  tab = open_tab("/")
  make_move(tab, "Swap")
  before = tab.address()
  check_working(tab, working)
  expect equations(tab)[0] == "x+y+z=6"
  if each(true, false) { tab.click("Undo") } else { tab.back() }
  expect tab.address() == before
}

test "working on the open system keeps its routes, even if it's a lone matrix" {
  tab = open_tab("/")
  check_working(tab, textbook)
  expect step(tab).starts_with("Step 0 of") and routes(tab) == 1
  make_move(tab, "Swap")
  check_working(tab, textbook)
  expect step(tab).starts_with("Step 0 of") and routes(tab) == 2
  check_working(tab, working)
  expect step(tab) == "Step 3 of 7" and routes(tab) == 3 and not tab.is_visible("Undo")
}

test "text that's refused stays to be mended, and changes nothing" {
  (text, message) = each(
    ("1 2 3; 4 5 6 → 1 2 3; 0 -3", "Line 5: This row has 2 entries, and needs 3."),
    ("", "Line 1: The box is empty. Start with your system, a row to a line."),
  )
  tab = open_tab("/")
  make_move(tab, "Swap")
  before = tab.address()
  check_working(tab, text)
  expect tab.texts(role(:alert)) == [message] and tab.is_focused("Your matrices")
  tab.press("escape")
  expect text_in_box(tab) == as_typed(text) and tab.address() == before
}

test "the box first holds the open system, and then whatever text that system has" {
  tab = open_tab("/")
  expect text_in_box(tab) == "2 1 -1 1\n1 -1 2 5\n-1 2 1 6"
  check_working(tab, working)
  tab.click("Erase route 1")
  expect text_in_box(tab) == as_typed(working)
  tab.click("Two lines")
  expect text_in_box(tab) == "2 3 7\n4 -1 2"
  tab.back()
  expect text_in_box(tab) == as_typed(working)
}

test "checked working comes back with its system, by Undo or by the browser's Back" {
  slipped = "1 1 3; 1 -1 1 → 1 1 3; 0 -2 4 → 1 1 3; 0 1 -2 → 1 0 5; 0 1 -2"
  tab = open_tab("/")
  check_working(tab, slipped)
  tab.click("Two lines")
  if each(true, false) { tab.click("Undo") } else { tab.back() }
  expect tab.count(css(".verdict")) == 0 and text_in_box(tab) == as_typed(slipped)
  for label in ["Check my working", "Check it"] { tab.click(label) }
  expect tab.texts(css(".verdict h2")) == ["The slip is in matrix 2"]
}

test "text that's left on one system, and then checked as another's, leaves no copy" {
  typed = as_typed("1 1 3; 1 -1 1 → 1 1 3; 0 -2 -2")
  tab = open_tab("/")
  for label in ["Two lines", "Check my working"] { tab.click(label) }
  tab.type("Your matrices", typed)
  for label in ["Close", "Check my working", "Check it"] { tab.click(label) }
  expect tab.texts(css(".verdict h2")) == ["Both matrices are right"] and step(tab) == "Step 1 of 3"
  tab.click("Two lines")
  expect text_in_box(tab) == as_typed("2 3 7; 4 -1 2")
  tab.click("Undo")
  expect text_in_box(tab) == typed
}

test "unfinished text stays with the system that it was typed on, until a reload" {
  unfinished = as_typed("2 3 7; 4 -1 2 → 2 3 7; 0 -7")
  tab = open_tab("/")
  for label in ["Two lines", "Check my working"] { tab.click(label) }
  tab.type("Your matrices", unfinished)
  for label in ["Close", "Three planes"] { tab.click(label) }
  expect text_in_box(tab) == as_typed("2 1 -1 1; 1 -1 2 5; -1 2 1 6")
  tab.click("Two lines")
  expect text_in_box(tab) == unfinished
  tab.reload()
  expect text_in_box(tab) == as_typed("2 3 7; 4 -1 2")
}

test "going Back while the box is open leaves its text with the system that it was typed on" {
  tab = open_tab("/")
  for label in ["Two lines", "Check my working"] { tab.click(label) }
  tab.type("Your matrices", "2 3")
  tab.back()
  expect tab.value("Your matrices") == as_typed("2 1 -1 1; 1 -1 2 5; -1 2 1 6")
  for label in ["Close", "Two lines"] { tab.click(label) }
  expect text_in_box(tab) == "2 3"
}

// The open system, as the box would have it.
fn open_system(tab: BrowserTab) -> Text { as_typed(text_of(saved(tab).system())) }

type Deed =
  | leave
  | check
  | leave_then_check
  | check_in_vain
  | leave_by_back
  | try_example
  | enter
  | undo
  | back

test "whatever is typed, checked and opened, each system has its own text" {
  set_time_limit(120s)
  var rng = random.new(each(0..4)), texts = Map<Text, Text>()
  var deeds = List.filled_by(3 * Deed.all.size, i => Deed.all[i / 3])
  rng.shuffle(edit deeds)
  tab = open_tab("/#7_7.0_0.0")
  for turn, deed in deeds {
    was_open = open_system(tab)
    start = as_typed(["2 3 7; 4 -1 2", "1 3 7; 4 -1 2", "1 2"][rng.below(3)])
    typed = " {start}{" ".repeat(turn)}\n"
    can_go_back = was_open != "7 7"
    if deed is :leave | :check | :leave_then_check | :check_in_vain | :leave_by_back {
      tab.click("Check my working")
      tab.type("Your matrices", if deed == :check_in_vain { typed + "?" } else { typed })
    }

    match deed {
      :leave | :leave_by_back => {
        if deed == :leave_by_back and can_go_back { tab.back() }
        tab.click("Close")
        texts[was_open] = typed
      }
      :check => {
        tab.click("Check it")
        texts[start] = typed
      }
      :leave_then_check => {
        for label in ["Close", "Check my working", "Check it"] { tab.click(label) }
        _ = texts.swap_remove(was_open)
        texts[start] = typed
      }
      :check_in_vain => {
        for label in ["Check it", "Close"] { tab.click(label) }
        texts[was_open] = typed + "?"
      }
      :try_example => tab.click("Two lines")
      :enter => {
        tab.click("Enter a system")
        tab.type("Row 1, x", "{1 + rng.below(2)}")
        tab.click("Reduce it")
      }
      :undo => if tab.is_visible("Undo") { tab.click("Undo") }
      :back => if can_go_back { tab.back() }
    }

    now_open = open_system(tab)
    expect text_in_box(tab) == (texts.get(now_open) else now_open)
  }
}

test "opening the box stops the playing, and typing in it is no shortcut" {
  tab = open_tab("/")
  for label in ["Play", "Check my working"] { tab.click(label) }
  for key in ["f", "escape"] { tab.press(key) }
  expect step(tab) == "Step 1 of 9" and tab.is_visible("Play")
}

test "Tab leaves the box for its buttons, and spares text that's selected" {
  (key, button) = each(("tab", "Close"), ("shift+tab", "Check it"))
  tab = open_tab("/")
  tab.click("Check my working")
  tab.type("Your matrices", " 1 2")
  tab.press("shift+left")
  tab.press(key)
  expect tab.is_focused(button) and tab.value("Your matrices") == " 1 2"
}

test "thirty matrices make a long route, whose last steps can be read and returned to" {
  set_time_limit(120s)
  tab = open_tab("/")
  check_working(tab, "2 3 7; 3 -1 5 → 5 2 12; 4 7 15 → ".repeat(15))

  // It takes three moves to get to the second matrix, and four to get back.
  expect step(tab) == "Step 101 of 105"
  tab.focus("Return to step 98")
  expect symbols(tab, ".journal li:nth-child(99) .equation") == ["2x+3y=7", "3x−y=5"]
  tab.press("enter")
  expect step(tab) == "Step 98 of 105"
}
