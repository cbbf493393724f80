import random
import test_tabs { BrowserTab, becomes_true, css, open_tab, wait }
import ./helpers { check_working, enter, equations, open_form, step, symbols }

with test_tabs

test "the README's example runs as shown" {
  tab = open_tab("/")
  enter(tab, "2 3 7; 3 -1 5")
  tab.click("Next")
  expect symbols(tab, ".journal .formula") == ["R₁←1/2R₁"]
  expect symbols(tab, "#row-1 .entry") == ["1", "3/2", "7/2"]
  tab.click("Back")
  open_form(tab, "Combine")
  expect symbols(tab, ".composer .label") == ["2R₂", "−3R₁", "newR₂"]
  tab.click("Make this move")
  expect symbols(tab, "#row-2 .entry") == ["0", "−11", "−11"]
  tab.click("Finish from here")
  expect symbols(tab, ".answer") == ["(x,y)=(2,1)"]
    and tab.count(css(".substitutions .solved")) == 2
  expect tab.texts(css(".routes .name")) == ["The method 4 moves", "Your route 1 4 moves"]
  check_working(tab, "2 3 7; 3 -1 5 → 2 3 7; 0 -11 -10")
  expect tab.texts(css(".verdict h2")) == ["The slip is in matrix 2"]
  expect symbols(tab, ".verdict .marked .name") == ["✗R₂"]
  expect tab.has_text(css(".verdict"), "gives −11 there, and not −10.")
}

test "each row is beside its equation, and the next move is worked out" {
  tab = open_tab("/")
  tab.click("Two lines")
  expect symbols(tab, ".rows .entry") == ["2", "3", "7", "4", "−1", "2"]
  expect equations(tab) == ["2x+3y=7", "4x−y=2"]
  tab.click("Next")
  expect equations(tab) == ["x+3/2y=7/2", "4x−y=2"]
  expect symbols(tab, ".rows .pivot") == ["1"] and symbols(tab, ".rows .cleared") == ["4"]
  expect symbols(tab, ".next .formula") == ["R₂←R₂−4R₁"]
  expect symbols(tab, ".next .equation") == ["4x−y=2", "−4x−6y=−14", "−7y=−12"]
}

test "a pivot is marked before it's swapped up, and its row keeps its color" {
  tab = open_tab("/")
  expect symbols(tab, ".rows .ink-1 .pivot") == ["1"]
  tab.click("Next")
  expect equations(tab)[0] == "x−y+2z=5"
  expect symbols(tab, ".rows .ink-1 .equation") == ["x−y+2z=5"]
}

test "the method can be finished at once, and rewound" {
  tab = open_tab("/")
  tab.click("Two lines")
  tab.click("Finish from here")
  expect equations(tab) == ["x=13/14", "y=12/7"] and tab.is_disabled("Next")
  tab.click("Back")
  expect step(tab) == "Step 3 of 4"
  tab.click("Rewind to the start")
  expect equations(tab) == ["2x+3y=7", "4x−y=2"] and tab.is_disabled("Back")
}

test "playing runs to the end, and can be replayed" {
  tab = open_tab("/")
  tab.click("Play")
  wait(30s)
  expect equations(tab) == ["x=1", "y=2", "z=3"]
  tab.click("Replay")
  wait(2s)
  expect step(tab) == "Step 1 of 9"
}

test "any other control stops the playing" {
  tab = open_tab("/")
  tab.click("Play")
  tab.click(each("Pause", "Next", "Back", "Two lines"))
  stopped_at = step(tab)
  wait(10s)
  expect step(tab) == stopped_at and tab.is_visible("Play")
}

test "the keyboard can step, take over and finish" {
  tab = open_tab("/")
  for key in ["right", "right", "left", "m", "escape"] { tab.press(key) }
  expect step(tab) == "Step 1 of 9" and not tab.is_visible("Make this move")
  for key in ["m", "enter"] { tab.press(key) }
  expect equations(tab)[1] == "3y−5z=−9"
  tab.press("f")
  expect equations(tab) == ["x=1", "y=2", "z=3"]
  for key in ["r", "p", "?"] { tab.press(key) }
  wait(5s)
  tab.click("Close")
  expect step(tab) == "Step 1 of 9"
}

test "the help tells of Combine" {
  tab = open_tab("/")
  tab.click("How it works")
  expect tab.has_text(css(".help"), "in one move, such as R₂ ← 2R₂ − 3R₁, so you can")
}

test "the arrow keys are left to a field or a slider that has the focus" {
  tab = open_tab("/")
  tab.click("A free variable")
  tab.click("Finish from here")
  tab.press_in("Value of z", "left")
  tab.click("Make my own move")
  tab.press_in("Factor", "left")
  expect step(tab) == "Step 5 of 5" and tab.is_visible("Make this move")
}

test "the arrow keys scroll a matrix that's too wide for the window" {
  tab = open_tab("/#100001_200002_300003_400004_500005_6~1_3_1_0_0_4.0_0.0")
  tab.resize(360, 740)
  tab.press_in("Finish from here", "tab")
  before = tab.bounding_box(css("#row-1")).x
  tab.press("right")
  expect step(tab).starts_with("Step 0 of")
  expect becomes_true(5s, () => tab.bounding_box(css("#row-1")).x < before)
}

test "whatever Tab reaches keeps the arrow keys if it has something to scroll" {
  set_time_limit(120s)
  system = "999999999989_1/123456789011_1~1/555555555557_987654321011_2"
  tab = open_tab("/#{system}.{each("0_1.1", "0_4.4")}")
  tab.resize(360, 740)
  shown = step(tab)
  var scrollers = 0
  tab.focus("Five unknowns")
  while not tab.is_focused("Return to step 1") {
    tab.press("tab")
    if not tab.overflows_horizontally(css(":focus")) { continue }
    scrollers += 1
    for key in ["left", "right"] {
      tab.press(key)
      expect step(tab) == shown
    }
  }

  // There's the matrix, the next move's calculation or the answer, and two written steps.
  expect scrollers == 4
}

test "the page fits a phone" {
  tab = open_tab("/")
  tab.resize(360, 740)
  expect not tab.overflows_horizontally(css(".rows .scroller"))
  for label in ["Five unknowns", "Finish from here", "Make my own move"] {
    tab.click(label)
    expect not tab.overflows_horizontally(css("html"))
  }
}

test "no step of any example scrolls sideways on a phone" {
  set_time_limit(120s)
  example = each(Example.all)
  tab = open_tab("/")
  tab.resize(390, 800)
  tab.click(example.title)
  loop {
    expect equations(tab).size == example.rows.size
    expect not tab.overflows_horizontally(css("html, .scroller, .answer, .member"))
    if tab.is_disabled("Next") { break }
    tab.press("right")
  }
}

test "on a phone, a wide matrix has all of its equations under it" {
  tab = open_tab("/")
  tab.resize(390, 800)
  tab.click("Five unknowns")
  var bottom = 0.0
  for box in tab.bounding_boxes(css(".rows .entries"))
      + tab.bounding_boxes(css(".rows .equation")) {
    expect box.y.round() >= bottom.round()
    bottom = box.y + box.height
  }

  frame = tab.bounding_box(css(".rows .scroller"))
  expect bottom <= frame.y + frame.height
}

// The window is as wide as an A4 sheet, inside its margins.
fn expect_to_fit_on_paper(tab: BrowserTab) {
  tab.resize(700, 1000)
  tab.set_printing(true)
  expect not tab.overflows_horizontally(css("html, .scroller, .answer"))
}

test "a printout has the whole of each equation" {
  tab = open_tab("/")
  for label in [
    "Five unknowns", "Enter a system", "More unknowns", "Random", "Reduce it", "Finish from here",
  ] {
    tab.click(label)
  }

  expect_to_fit_on_paper(tab)
}

test "systems of two-digit numbers print whole, with each kind of result" {
  set_time_limit(120s)
  (height, unknowns) = each((6, 6), (6, 5), (4, 6), (3, 3))
  var rng = random.new(height * unknowns)
  rows = List.filled_by(
    height,
    _ => List.filled_by(unknowns + 1, _ => "{rng.below(199) - 99}").join("_"),
  )
  tab = open_tab("/#{rows.join("~")}.0_0.0")
  for key in ["f", "left"] {
    tab.press(key)
    expect_to_fit_on_paper(tab)
  }
}

test "nothing that's done at random breaks the page" {
  set_time_limit(120s)
  tab = open_tab("/")
  tab.click(each("Three planes", "Two lines", "A contradiction", "Five unknowns"))
  tab.run_random_steps(40)
}
