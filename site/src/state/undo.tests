import test_tabs { BrowserTab, css, open_tab }
import ../helpers { after_a_swap, enter, equations, saved, shows_the_swap }

with test_tabs

test "a route that's been put away comes back, by Undo or by the browser's Back" {
  tab = after_a_swap()
  tab.click(each("A contradiction", "Two lines", "Erase route 1"))
  expect not shows_the_swap(tab)
  if each(true, false) { tab.click("Undo") } else { tab.back() }
  expect shows_the_swap(tab)
}

test "undoing an erasure keeps the route that's been made since" {
  tab = after_a_swap()
  for label in ["Erase route 1", "Make my own move", "Make this move", "Undo"] { tab.click(label) }
  expect equations(tab) == ["4x−y=2", "2x+3y=7"] and tab.count(css(".stop.yours")) == 2
  tab.click("Your route 2, step 1")
  expect equations(tab) == ["2x+3y=7", "−7y=−12"]
}

test "an Undo that puts away work on another system can be undone too" {
  tab = after_a_swap()
  for label in ["Three planes", "Make my own move", "Make this move", "Undo"] { tab.click(label) }
  expect shows_the_swap(tab)
  tab.click("Undo")
  expect equations(tab)[1] == "−3/2y+5/2z=9/2"
}

test "a system that was typed in comes back by Undo, even if it has no routes" {
  tab = open_tab("/")
  enter(tab, "1 2 3; 4 5 6")
  for label in ["Two lines", "Undo"] { tab.click(label) }
  expect equations(tab) == ["x+2y=3", "4x+5y=6"]
}

// The examples and the method's own route can always be had again, so they don't count as work.
fn has_the_work_of(tab: BrowserTab, earlier: Notebook) -> Bool {
  now = saved(tab)
  if now.system() != earlier.system() {
    return earlier.attempts.size == 1
      and Example.all.any(example => example.system() == earlier.system())
  }

  earlier.attempts[1..].all(
    was => now.attempts.any(
      kept => kept.written >= was.written
        and kept.route.steps[..was.written] == was.route.steps[..was.written]
    )
  )
}

table Deed    | labels: List<Text> {
  move        | ["Rewind to the start", "Make my own move", "Make this move"]
  finish      | ["Finish from here"]
  erase       | ["Erase route 1"]
  start_over  | ["Two lines"]
  try_another | ["A contradiction"]
  enter_one   | ["Enter a system", "Random", "Reduce it"]
  undo        | ["Undo"]
}

fn Deed.try_on(self, tab: BrowserTab) {
  for label in @labels {
    if tab.is_visible(label) and tab.is_enabled(label) { tab.click(label) }
  }
}

test "whatever is pressed, the student's work is still there, or Undo brings it back" {
  tab = after_a_swap()
  each(Deed.erase, Deed.try_another).try_on(tab)
  each(Deed.move, Deed.enter_one, Deed.undo).try_on(tab)
  before = saved(tab)
  each(Deed.all).try_on(tab)
  if not has_the_work_of(tab, before) { tab.click("Undo") }
  expect has_the_work_of(tab, before)
}
