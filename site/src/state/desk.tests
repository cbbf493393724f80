import test_tabs { BrowserTab, css, open_tab }
import ../helpers { enter, equations, fragment_of, make_move, saved, step }

with test_tabs

fn after_a_swap() -> BrowserTab {
  tab = open_tab("/")
  tab.click("Two lines")
  make_move(tab, "Swap")
  tab
}

fn shows_the_swap(tab: BrowserTab) -> Bool {
  equations(tab) == ["4x−y=2", "2x+3y=7"] and tab.count(css(".stop.yours")) == 1
}

test "the work survives a reload" {
  tab = after_a_swap()
  tab.reload()
  expect shows_the_swap(tab)
  tab.click("Next")
  tab.reload()
  expect step(tab) == "Step 2 of 5"
}

test "a copied link opens the same notebook in another browser" {
  tab = after_a_swap()
  tab.click("Copy link")
  fragment = fragment_of(try tab.copied())
  expect shows_the_swap(open_tab("/#{fragment}", browser: "friend"))
}

test "a route that's been put away comes back, by Undo or by the browser's Back" {
  tab = after_a_swap()
  tab.click(each("A contradiction", "Two lines", "Erase route 1"))
  expect not shows_the_swap(tab)
  if each(true, false) { tab.click("Undo") } else { tab.back() }
  expect shows_the_swap(tab)
}

test "undoing an erasure keeps the route that's been made since" {
  tab = after_a_swap()
  for label in ["Erase route 1", "Make my own move", "Make this move", "Undo"] { tab.click(label) }
  expect equations(tab) == ["4x−y=2", "2x+3y=7"] and tab.count(css(".stop.yours")) == 2
  tab.click("Your route 2, step 1")
  expect equations(tab) == ["2x+3y=7", "−7y=−12"]
}

test "an Undo that puts away work on another system can be undone too" {
  tab = after_a_swap()
  for label in ["Three planes", "Make my own move", "Make this move", "Undo"] { tab.click(label) }
  expect shows_the_swap(tab)
  tab.click("Undo")
  expect equations(tab)[1] == "−3/2y+5/2z=9/2"
}

test "a system that was typed in comes back by Undo, even if it has no routes" {
  tab = open_tab("/")
  enter(tab, "1 2 3; 4 5 6")
  for label in ["Two lines", "Undo"] { tab.click(label) }
  expect equations(tab) == ["x+2y=3", "4x+5y=6"]
}

// The examples and the method's own route can always be had again, so they don't count as work.
fn has_the_work_of(tab: BrowserTab, earlier: Notebook) -> Bool {
  now = saved(tab)
  if now.system() != earlier.system() {
    return earlier.attempts.size == 1
      and Example.all.any(example => example.system() == earlier.system())
  }

  earlier.attempts[1..].all(
    was => now.attempts.any(
      kept => kept.written >= was.written
        and kept.route.steps[..was.written] == was.route.steps[..was.written]
    )
  )
}

table Deed    | labels: List<Text> {
  move        | ["Rewind to the start", "Make my own move", "Make this move"]
  finish      | ["Finish from here"]
  erase       | ["Erase route 1"]
  start_over  | ["Two lines"]
  try_another | ["A contradiction"]
  enter_one   | ["Enter a system", "Random", "Reduce it"]
  undo        | ["Undo"]
}

fn Deed.try_on(self, tab: BrowserTab) {
  for label in @labels {
    if tab.is_visible(label) and tab.is_enabled(label) { tab.click(label) }
  }
}

test "whatever is pressed, the student's work is still there, or Undo brings it back" {
  tab = after_a_swap()
  each(Deed.erase, Deed.try_another).try_on(tab)
  each(Deed.move, Deed.enter_one, Deed.undo).try_on(tab)
  before = saved(tab)
  each(Deed.all).try_on(tab)
  if not has_the_work_of(tab, before) { tab.click("Undo") }
  expect has_the_work_of(tab, before)
}

test "going back to the bare address shows the first example again" {
  tab = after_a_swap()
  tab.back()
  expect step(tab) == "Step 0 of 9"
}

test "a link that multiplies by zero is turned away" {
  tab = open_tab("/#1_2.1_1.0.1~0_scale_0_0")
  expect tab.has_text(css(".toasts"), "That link is damaged") and step(tab) == "Step 0 of 9"
}

test "each system that's entered by the keyboard is its own step for Back" {
  tab = open_tab("/")
  for key in ["e", "7", "enter", "e", "8", "enter"] { tab.press(key) }
  tab.back()
  expect equations(tab)[0] == "7x+y−z=1"
}

test "a value tried for a free variable doesn't carry over to the next system" {
  tab = open_tab("/")
  for _ in 0..2 {
    tab.click("A free variable")
    tab.click("Finish from here")
    expect tab.value("Value of z") == "0"
    tab.type("Value of z", "2")
  }
}
