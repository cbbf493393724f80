import test_tabs { BrowserTab, css, open_tab, role, wait }
import ../helpers { equations, step, symbols }
import ../keys { commands }

with test_tabs

// The system is 2x + 3y = 7 and 4x − y = 2.
fn composing() -> BrowserTab {
  tab = open_tab("/")
  tab.click("Two lines")
  tab.click("Make my own move")
  tab
}

test "a move is previewed, and the method finishes from it" {
  tab = composing()
  expect tab.value("Factor") == "-2"
  tab.click("Clear y")
  expect symbols(tab, ".composer .equation") == ["4x−y=2", "2/3x+y=7/3", "14/3x=13/3"]
  expect equations(tab) == ["2x+3y=7", "4x−y=2"]
  tab.click("Make this move")
  expect equations(tab) == ["2x+3y=7", "14/3x=13/3"] and not tab.is_visible("Make this move")
  tab.click("Finish from here")
  expect equations(tab) == ["x=13/14", "y=12/7"]
}

test "multiplying by zero is refused, however it's spelled" {
  tab = composing()
  tab.click("Multiply")
  tab.type("Factor", each("0", "-0.0", "0/5"))
  expect tab.has_text(role(:alert), "can’t be multiplied by zero")
    and tab.is_disabled("Make this move")
  tab.press("enter")
  expect step(tab) == "Step 0 of 4"
  tab.type("Factor", "0.5")
  tab.press("enter")
  expect equations(tab) == ["2x+3y=7", "2x−1/2y=1"]
}

test "a row can't be cancelled with itself, and a factor has to be a number" {
  tab = composing()
  tab.type("Row to use", "row 2")
  expect tab.texts(role(:alert)) == ["Choose two different rows."]
  tab.type("Row to change", "row 1")
  expect tab.value("Factor") == "-1/2"
  tab.type("Factor", each("", "two", "1/0"))
  expect tab.is_disabled("Make this move")
}

test "a factor that was typed is kept when the rows are changed" {
  tab = composing()
  tab.type("Factor", "3")
  tab.type("Row to use", "row 2")
  tab.type("Row to change", "row 1")
  tab.click("Make this move")
  expect equations(tab) == ["14x=13", "4x−y=2"]
}

test "a factor that was typed is kept when the same kind of move is chosen again" {
  tab = composing()
  tab.type("Factor", "3")
  for label in ["Add", "Make this move"] { tab.click(label) }
  expect equations(tab) == ["2x+3y=7", "10x+8y=23"]
}

test "no key or button changes a typed factor, while the move is otherwise the same" {
  tab = composing()
  tab.type("Factor", "3")
  if each(true, false) {
    tab.press_in("Make this move", each(commands).keys)
  } else {
    tab.click(each(tab.texts(css(".bench button:enabled:not(.icon, .suggestions *)"))))
  }

  if tab.texts(css(".segmented [aria-pressed=true]")) == ["Add"] {
    expect tab.value(css(".composer input")) == "3"
  }
}

test "rows can be swapped, and rewinding shows whose move it was" {
  tab = composing()
  tab.click("Swap")
  tab.click("Make this move")
  expect equations(tab) == ["4x−y=2", "2x+3y=7"]
  tab.click("Back")
  expect tab.is_visible("Your next move")
}

test "a half-made move is dropped when the student does something else" {
  tab = composing()
  tab.click(each("Cancel", "Next", "Play", "Five unknowns"))
  expect not tab.is_visible("Make this move")
}

test "taking over pauses the method" {
  tab = open_tab("/")
  tab.click("Play")
  tab.click("Make my own move")
  wait(10s)
  expect step(tab) == "Step 1 of 9"
}

test "a long factor that was suggested can be changed, and then used" {
  tab = open_tab("/#999999999989/123456789011_1~-987654321011/555555555557_0.0_0.0")
  tab.drag(css("#row-1"), css("#row-2"))
  expect tab.value("Factor") == "121932631124857491210121/555555555550888888888873"
  for key in ["home", "-", "enter"] { tab.press_in("Factor", key) }
  expect equations(tab)[1].starts_with("−1975308642022/555555555557x=")
}
