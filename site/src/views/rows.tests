import random
import test_tabs { BrowserTab, css, open_blank_tab, open_tab, wait }
import ../helpers { chosen_kind, equations, step, symbols }
import ../model/examples { Example }

with test_tabs

const untouched: List<Text> = ["2x+y−z=1", "x−y+2z=5", "−x+2y+z=6"]

fn carry_row_2_over_row_3(tab: BrowserTab) {
  tab.point_at(css("#row-2"), 20.0, 20.0)
  tab.pointer_down()
  tab.point_at(css("#row-3"), 20.0, 20.0)
  expect tab.is_visible("Let go to use row 2 on row 3.")
}

test "dropping a row on another offers the multiple that clears an entry" {
  tab = open_tab("/")
  tab.drag(css("#row-2"), css("#row-1"))
  expect tab.value("Factor") == "-2" and equations(tab) == untouched
  tab.press("enter")
  expect equations(tab) == ["3y−5z=−9", "x−y+2z=5", "−x+2y+z=6"]
}

test "clicking a row offers to make it lead with 1" {
  tab = open_tab("/")
  tab.click(css("#row-3"))
  tab.click("Make this move")
  expect equations(tab)[2] == "x−2y−z=−6"
}

test "after a click on the last row, the other kinds of move use the first" {
  tab = open_tab("/")
  tab.click(css("#row-3"))
  expect chosen_kind(tab) == ["Multiply"] and tab.value("Factor") == "-1"
  tab.click("Add")
  expect symbols(tab, ".composer .label") == ["R₃", "1/2R₁", "newR₃"]
  expect tab.value("Factor") == "1/2"
  expect tab.texts(css(".suggestions button")) == ["Clear x", "Clear y", "Clear z"]
  tab.click("Combine")
  expect tab.value("Factor for the row to change") == "2"
  expect tab.value("Factor for the row to use") == "1"
  tab.click("Make this move")
  expect symbols(tab, ".journal .formula") == ["R₃←2R₃+R₁"]
  expect symbols(tab, "#row-3 .entry") == ["0", "5", "1", "13"] and step(tab) == "Step 1 of 9"
}

test "a drag comes to nothing if it's dropped elsewhere, or Escape is pressed" {
  tab = open_tab("/")
  carry_row_2_over_row_3(tab)
  if each(true, false) { tab.press("escape") } else { tab.point_at(css("h1"), 5.0, 5.0) }
  tab.pointer_up()
  expect tab.count(css(".dragged, .target, .composer")) == 0 and equations(tab) == untouched
}

test "the method doesn't move a row that's being held" {
  tab = open_tab("/")
  tab.click("Play")
  wait(1s)
  carry_row_2_over_row_3(tab)
  wait(5s)
  tab.pointer_up()
  expect step(tab) == "Step 1 of 9" and tab.value("Factor") == "1/2"
}

test "a finger can drag a row" {
  tab = open_blank_tab()
  tab.add_touch_screen()
  tab.visit("/")
  tab.finger_down(css("#row-1 .handle"), 10.0, 10.0)
  tab.finger_move(css("#row-3 .handle"), 10.0, 10.0)
  tab.finger_up()
  expect tab.value("Factor") == "1/2"
}

test "a row is let go if a key changes the matrix in the middle of a drag" {
  tab = open_tab("/")
  carry_row_2_over_row_3(tab)
  tab.press("right")
  tab.pointer_up()
  expect step(tab) == "Step 1 of 9" and tab.count(css(".dragged, .target, .composer")) == 0
}

fn on_touch_screen(width: Int, height: Int, example: Str) -> BrowserTab {
  tab = open_blank_tab()
  tab.add_touch_screen()
  tab.resize(width, height)
  tab.visit("/")
  tab.tap(example)
  tab
}

test "a tap on a row opens Multiply, and it takes a second tap to make the move" {
  tab = on_touch_screen(390, 844, "Five unknowns")
  tab.tap(css("#row-1 .entry:nth-child({each(1..=6)})"))
  expect step(tab) == "Step 0 of 10" and tab.count(css(".routes li")) == 1
  expect chosen_kind(tab) == ["Multiply"] and tab.value("Factor") == "1/2"
  tab.tap("Make this move")
  expect step(tab) == "Step 1 of 10" and symbols(tab, ".journal .formula") == ["R₁←1/2R₁"]
}

test "a tap on a row opens Multiply on a page that's been scrolled" {
  tab = on_touch_screen(390, 664, "Three planes")
  tab.scroll_by(css("h1"), 0.0, 100.0)
  tab.tap(css("#row-1 .entry:first-child"))
  expect step(tab) == "Step 0 of 9" and chosen_kind(tab) == ["Multiply"]
}

// Presses `x` pixels along the bottom of these entries. A drag goes just into the next row, and is
// short enough for a browser to call it a tap.
fn press(tab: BrowserTab, entries: Str, x: F64, is_finger: Bool, is_drag: Bool) {
  y = tab.bounding_box(entries).height - 4.0
  if is_finger {
    tab.finger_down(entries, x, y)
    if is_drag { tab.finger_move(entries, x, y + 8.0) }
    tab.finger_up()
  } else {
    tab.point_at(entries, x, y)
    tab.pointer_down()
    if is_drag { tab.point_at(entries, x, y + 8.0) }
    tab.pointer_up()
  }
}

test "wherever a row is on any screen, a press or a drag on it only opens its form" {
  set_time_limit(120s)
  (example, is_drag) = (each(Example.all), each(false, true))
  var rng = random.stream(Int(example), Int(is_drag))
  tab = on_touch_screen(390, 844, example.title)
  before = tab.address()
  for turn in 0..8 {
    height = 400 + rng.below(500)
    row = rng.below(example.rows.size - Int(is_drag))
    entries = css("#row-{row + 1} .entries")
    tab.resize(320 + rng.below(500), height)
    tab.hover(entries)
    tab.scroll_by(entries, 0.0, tab.bounding_box(entries).y - F64(rng.below(height - 100)))
    x = 1.0 + rng.float() * min(tab.bounding_box(entries).width - 2.0, 240.0)
    is_finger = turn % 4 != 3
    press(tab, entries, x, is_finger, is_drag)

    // Anything else that was pressed would have taken the focus.
    expect tab.address() == before and tab.is_focused("Make this move")
    expect chosen_kind(tab) == [if is_drag { "Add" } else { "Multiply" }]
    expect tab.value("Row to change") == "{row + Int(is_drag)}"
    tab.press("escape")
  }
}
