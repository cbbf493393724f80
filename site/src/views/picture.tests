import test_tabs { BrowserTab, css, open_tab, wait }
import ../helpers { enter, make_move, step }

with test_tabs

fn measure(tab: BrowserTab, target: Str, name: Str) -> F64 {
  tab.attribute(target, name)?.to_float() else panic("it has no such number")
}

test "the lines swing round to x = 1 and y = 2, and cross at the dot" {
  tab = open_tab("/")
  enter(tab, "1 1 3; 1 -1 -1")
  (first, second) = (css("line.ink-0"), css("line.ink-1"))

  // The dot is at 0, 0 and y runs down the screen, so x + y = 3 is where the coordinates are equal.
  expect measure(tab, css(".solution"), "cx") == 0.0 and measure(tab, css(".solution"), "cy") == 0.0
  expect (measure(tab, first, "x1") - measure(tab, first, "y1")).abs() < 0.01
  tab.click("Finish from here")
  wait(2s)
  expect measure(tab, first, "x1").abs() < 0.01 and measure(tab, second, "y1").abs() < 0.01
  expect tab.texts(css(".tick[x='0']")) == ["1"] and tab.texts(css(".tick[y='4']")) == ["2"]
}

test "three planes cut each other into twelve pieces, and can be turned" {
  tab = open_tab("/")
  expect tab.count(css(".picture polygon")) == 12
  x_label = css(".picture text", text: "x")
  before = measure(tab, x_label, "x")
  tab.point_at(css(".drawing svg"), 100.0, 100.0)
  tab.pointer_down()
  tab.point_at(css(".drawing svg"), 160.0, 100.0)
  tab.pointer_up()
  expect measure(tab, x_label, "x") > before
  tab.press("right")
  expect step(tab) == "Step 1 of 9"
}

test "the arrow keys turn the planes, the way that a drag does" {
  (key, across, down) =
    each(("right", 15.0, 0.0), ("left", -15.0, 0.0), ("down", 0.0, 15.0), ("up", 0.0, -15.0))
  (tab, by_mouse) = (open_tab("/"), open_tab("/"))
  (x_label, axis) = (css(".picture text", text: "x"), if down == 0.0 { "x" } else { "y" })
  before = measure(tab, x_label, axis)
  by_mouse.point_at(css(".drawing svg"), 0.0, 0.0)
  by_mouse.pointer_down()
  by_mouse.point_at(css(".drawing svg"), across, down)
  dragged = measure(by_mouse, x_label, axis) - before

  tab.press_in("Make my own move", "tab")
  tab.press(key)
  expect (measure(tab, x_label, axis) - before) * dragged > 0.0 and step(tab) == "Step 0 of 9"
}

test "a family's dot slides along the shared line" {
  tab = open_tab("/")
  tab.click("A free variable")
  tab.click("Finish from here")
  tab.type("Value of z", "2")
  expect tab.count(css(".shared")) == 1 and measure(tab, css(".solution"), "cx") > 20.0
  expect tab.has_text(css(".caption"), "Row 3 says 0 = 0, so it isn’t drawn.")
}

test "a contradiction has no dot, and five unknowns have no picture" {
  tab = open_tab("/")
  tab.click("A contradiction")
  expect tab.count(css(".picture")) == 1 and tab.count(css(".solution")) == 0
  tab.click("Five unknowns")
  expect tab.count(css(".picture")) == 0
}

test "a swap moves no line" {
  tab = open_tab("/")
  tab.click("Two lines")
  before = measure(tab, css("line.ink-0"), "x1")
  make_move(tab, "Swap")
  wait(2s)
  expect measure(tab, css("line.ink-0"), "x1") == before
  expect tab.texts(css(".legend .ink-0")) == ["R₂"]
}
