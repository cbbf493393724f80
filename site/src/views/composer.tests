import test_tabs { BrowserTab, css, open_tab, role, wait }
import ../helpers { chosen_kind, equations, make_move, my_routes, open_form, step, symbols }
import ../keys { commands }
import ../model/examples { Example }

with test_tabs

// The system is 2x + 3y = 7 and 4x − y = 2.
fn composing() -> BrowserTab {
  tab = open_tab("/")
  tab.click("Two lines")
  tab.click("Make my own move")
  tab
}

test "a move is previewed, and the method finishes from it" {
  tab = composing()
  expect tab.value("Factor") == "-2"
  tab.click("Clear y")
  expect symbols(tab, ".composer .equation") == ["4x−y=2", "2/3x+y=7/3", "14/3x=13/3"]
  expect equations(tab) == ["2x+3y=7", "4x−y=2"]
  tab.click("Make this move")
  expect equations(tab) == ["2x+3y=7", "14/3x=13/3"] and not tab.is_visible("Make this move")
  tab.click("Finish from here")
  expect equations(tab) == ["x=13/14", "y=12/7"]
}

test "multiplying by zero is refused, however it's spelled" {
  tab = composing()
  tab.click("Multiply")
  tab.type("Factor", each("0", "-0.0", "0/5"))
  expect tab.has_text(role(:alert), "can’t be multiplied by zero")
    and tab.is_disabled("Make this move")
  tab.press("enter")
  expect step(tab) == "Step 0 of 4"
  tab.type("Factor", "0.5")
  tab.press("enter")
  expect equations(tab) == ["2x+3y=7", "2x−1/2y=1"]
}

test "a row can't be cancelled with itself, and a factor has to be a number" {
  tab = composing()
  tab.type("Row to use", "row 2")
  expect tab.texts(role(:alert)) == ["Choose two different rows."]
  tab.type("Row to change", "row 1")
  expect tab.value("Factor") == "-1/2"
  tab.type("Factor", each("", "two", "1/0"))
  expect tab.is_disabled("Make this move")
}

test "a factor that was typed is kept when the rows are changed" {
  tab = composing()
  tab.type("Factor", "3")
  tab.type("Row to use", "row 2")
  tab.type("Row to change", "row 1")
  tab.click("Make this move")
  expect equations(tab) == ["14x=13", "4x−y=2"]
}

test "a factor that was typed is kept when the same kind of move is chosen again" {
  tab = composing()
  tab.type("Factor", "3")
  for label in ["Add", "Make this move"] { tab.click(label) }
  expect equations(tab) == ["2x+3y=7", "10x+8y=23"]
}

test "no key or button changes a typed factor, while the move is otherwise the same" {
  tab = composing()
  tab.type("Factor", "3")
  if each(true, false) {
    tab.press_in("Make this move", each(commands).keys)
  } else {
    tab.click(each(tab.texts(css(".bench button:enabled:not(.icon, .suggestions *)"))))
  }

  if chosen_kind(tab) == ["Add"] { expect tab.value(css(".composer input")) == "3" }
}

test "rows can be swapped, and rewinding shows whose move it was" {
  tab = open_tab("/")
  tab.click("Two lines")
  make_move(tab, "Swap")
  expect equations(tab) == ["4x−y=2", "2x+3y=7"]
  tab.click("Back")
  expect tab.is_visible("Your next move")
}

test "a half-made move is dropped when the student does something else" {
  tab = composing()
  tab.click(each("Cancel", "Next", "Play", "Five unknowns"))
  expect not tab.is_visible("Make this move")
}

test "taking over pauses the method" {
  tab = open_tab("/")
  tab.click("Play")
  tab.click("Make my own move")
  wait(10s)
  expect step(tab) == "Step 1 of 9"
}

test "a long factor that was suggested can be changed, and then used" {
  tab = open_tab("/#999999999989/123456789011_1~-987654321011/555555555557_0.0_0.0")
  tab.drag(css("#row-1"), css("#row-2"))
  expect tab.value("Factor") == "121932631124857491210121/555555555550888888888873"
  for key in ["home", "-", "enter"] { tab.press_in("Factor", key) }
  expect equations(tab)[1].starts_with("−1975308642022/555555555557x=")
}

test "a lone equation opens Multiply, and has no other row to add" {
  tab = open_tab("/#3_6.0_0.0")
  tab.click("Make my own move")
  expect chosen_kind(tab) == ["Multiply"] and tab.value("Factor") == "1/3"
  tab.click("Make this move")
  expect symbols(tab, ".rows .entry") == ["1", "2"] and step(tab) == "Step 1 of 1"
  expect my_routes(tab) == ["Your route 1 1 move"]
  tab.click("Make my own move")
  expect chosen_kind(tab) == ["Multiply"] and tab.value("Factor") == "2"
  expect tab.count(css(".suggestions button")) == 0
  tab.click("Add")
  expect tab.texts(role(:alert)) == ["Choose two different rows."]
}

const factor_fields = ["Factor for the row to change", "Factor for the row to use"]

// Sets out to change row 2 by using row 1, on a system that's written as it is in a link.
fn combining(system: Str = "2_3_7~3_-1_5") -> BrowserTab {
  tab = open_tab("/#{system}.0_0.0")
  open_form(tab, "Combine")
  tab
}

fn factors(tab: BrowserTab) -> List<Text> { factor_fields.map(field => tab.value(field)) }

test "a Combine starts as its first suggestion, and its calculation has both multiples" {
  tab = combining()
  expect factors(tab) == ["2", "-3"]
    and symbols(tab, ".suggestions [aria-pressed=true]") == ["Clearx"]
  expect symbols(tab, ".composer .label") == ["2R₂", "−3R₁", "newR₂"]
  expect symbols(tab, ".composer .equation") == ["6x−2y=10", "−6x−9y=−21", "−11y=−11"]
  tab.click("Clear y")
  expect factors(tab) == ["3", "1"] and symbols(tab, ".composer .result .equation") == ["11x=22"]
  tab.type(factor_fields[0], "4")
  expect tab.count(css(".suggestions [aria-pressed=true]")) == 0
}

test "a Combine is one step, which can be reloaded, rewound and finished from" {
  tab = combining()
  tab.click("Make this move")
  if each(false, true) { tab.reload() }
  expect step(tab) == "Step 1 of 4" and equations(tab) == ["2x+3y=7", "−11y=−11"]
  expect symbols(tab, ".journal .formula") == ["R₂←2R₂−3R₁"]
  expect tab.has_text(css(".journal .current"), "Multiply row 2 by 2, and subtract 3 times row 1.")
  tab.click("Back")
  expect equations(tab) == ["2x+3y=7", "3x−y=5"]
  expect symbols(tab, ".next .label") == ["2R₂", "−3R₁", "newR₂"]
  tab.click("Finish from here")
  expect symbols(tab, ".answer") == ["(x,y)=(2,1)"]
}

test "a Combine fits a phone, on every example and on a system that was entered" {
  tab = open_tab("/#2_3_7~3_-1_5.0_0.0")
  tab.resize(390, 800)
  if each(true, false) { tab.click(each(Example.all).title) }
  open_form(tab, "Combine")
  expect not tab.overflows_horizontally(css("html, .composer, .prose, .segmented, .scroller"))
}

test "a long first factor that was suggested can be changed, and then used" {
  tab = combining("999999999989_1~1/555555555557_0")
  expect factors(tab) == ["555555555550888888888873", "-1"]
  expect tab.attribute(factor_fields[0], "maxlength") == "64"
  for key in ["home", "-", "enter"] { tab.press_in(factor_fields[0], key) }
  expect equations(tab)[1] == "−1999999999978x=−1"
}

test "a Combine's factors can be fractions or decimals" {
  tab = combining()
  tab.type(factor_fields[0], "-1/2")
  tab.type(factor_fields[1], "0.25")
  tab.press("enter")
  expect symbols(tab, ".rows .entry") == ["2", "3", "7", "−1", "5/4", "−3/4"]
}

test "a Combine is refused if either factor is zero or isn't a number, or its rows are the same" {
  (field, text, reason) = each(
    (factor_fields[0], "abc", "Write a number like 3, -2/5 or 0.75."),
    (factor_fields[1], "abc", "Write a number like 3, -2/5 or 0.75."),
    (factor_fields[0], "0", "A row can’t be multiplied by zero."),
    (factor_fields[1], "0", "Zero times a row adds nothing."),
    ("Row to use", "row 2", "Choose two different rows."),
  )
  tab = combining()
  tab.type(field, text)
  expect tab.has_text(role(:alert), reason) and tab.is_disabled("Make this move")
  tab.press_in(factor_fields[0], "enter")
  expect step(tab) == "Step 0 of 4"
}

type Deed = click(Text) | type_first(Text) | type_second(Text)

// Does these in a Combine's form, and then chooses to change `row` by using row 2. It gives the
// factors that the form has then, and the row that they make.
fn after_choosing_rows(system: Str, deeds: [Deed], row: Int) -> Text {
  tab = combining(system)
  for deed in deeds {
    match deed {
      :click(label) => tab.click(label)
      :type_first(text) => tab.type(factor_fields[0], text)
      :type_second(text) => tab.type(factor_fields[1], text)
    }
  }

  tab.type("Row to change", "row {row}")
  tab.type("Row to use", "row 2")
  shown = if tab.is_visible("Factor") { tab.value("Factor") } else { factors(tab).join(" and ") }
  tab.click("Make this move")
  "{shown}: {symbols(tab, "#row-{row} .entry").join(" ")}"
}

test after_choosing_rows {
  // Factors that are left alone follow the rows.
  "2_3_7~3_-1_5", [], 1                                     => "3 and -2: 0 11 11"

  // Both are kept if either was typed, or if they came from a later suggestion.
  "2_3_7~3_-1_5", [:type_first("5")], 1                     => "5 and -3: 1 18 20"
  "2_3_7~3_-1_5", [:type_second("5")], 1                    => "2 and 5: 19 1 39"
  "2_3_7~3_-1_5", [:click("Clear y")], 1                    => "3 and 1: 9 8 26"

  // That holds even where they match the first suggestion for the rows that are passed on the way.
  "2_3_7~3_-1_5", [:type_first("1"), :type_second("-1")], 1 => "1 and -1: −1 4 2"
  "2_1_7~3_1_5", [:click("Combine"), :click("Clear y")], 1  => "1 and -1: −1 0 2"
  "2_1_7~3_1_5", [:click("Add"), :click("Clear y")], 1      => "-1: −1 0 2"
  "1_1_1_6~2_3_1_11~3_1_2_11", [:click("Combine"), :click("Clear y")], 3 => "1 and -3: −3 −8 −1 −22"

  // The first suggestion, or another kind of move, lets them follow the rows again.
  "2_3_7~3_-1_5", [:type_first("5"), :click("Clear x")], 1  => "3 and -2: 0 11 11"
  "2_1_7~3_1_5", [:click("Clear y"), :click("Clear x")], 1  => "3 and -2: 0 1 11"
  "2_1_7~3_1_5", [:click("Clear y"), :click("Add"), :click("Combine")], 1 => "3 and -2: 0 1 11"
}

test "a contradiction is traced through a Combine" {
  tab = combining("2_4_5~3_6_7")
  tab.click("Make this move")
  expect equations(tab) == ["2x+4y=5", "0=−1"]
  tab.click("Finish from here")
  expect tab.has_text(css(".outcome"), "No solution") and symbols(tab, ".answer") == ["0=−1"]
  expect symbols(tab, ".outcome .label") == ["−3R₁", "2R₂", "total"]
}
