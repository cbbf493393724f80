// What the page tests share.
import test_tabs { BrowserTab, css }
import ./math/helpers as math { as_typed }
import ./model/notation { unknown_names }

// Spaces are left out, since where they fall between typeset pieces depends on the layout.
pub fn symbols(tab: BrowserTab, selector: Str) -> List<Text> {
  tab.texts(css(selector)).map(text => text.words().list().join(""))
}

pub fn equations(tab: BrowserTab) -> List<Text> { symbols(tab, ".rows .equation") }

pub fn step(tab: BrowserTab) -> Text { tab.texts(css(".bench h2")).join("") }

// Enters a system such as "1 2 3; 4 5 6" on a page that's showing three equations in three
// unknowns.
pub fn enter(tab: BrowserTab, system: Str) {
  rows = system.split(';').list().map(row => row.words().list())
  unknowns = rows[0].size - 1
  tab.click("Enter a system")
  set_size(tab, "equations", rows.size)
  set_size(tab, "unknowns", unknowns)
  names = unknown_names(unknowns) + ["right side"]
  for row, entries in rows {
    for column, entry in entries { tab.type("Row {row + 1}, {names[column]}", entry) }
  }

  tab.click("Reduce it")
}

fn set_size(tab: BrowserTab, noun: Str, size: Int) {
  for _ in size..3 { tab.click("Fewer {noun}") }
  for _ in 3..size { tab.click("More {noun}") }
}

// Checks some working, such as "1 2 3; 2 4 6 → 1 2 3; 0 0 0".
pub fn check_working(tab: BrowserTab, working: Str) {
  tab.click("Check my working")
  tab.type("Your matrices", as_typed(working))
  tab.click("Check it")
}
