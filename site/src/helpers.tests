// What the page tests share.
import test_tabs { BrowserTab, css, open_tab }
import ./math/helpers as math { as_typed }
import ./model/link
import ./model/notation { unknown_names }
import ./model/notebook { Notebook }

// Spaces are left out, since where they fall between typeset pieces depends on the layout.
pub fn symbols(tab: BrowserTab, selector: Str) -> List<Text> {
  tab.texts(css(selector)).map(text => text.words().list().join(""))
}

pub fn equations(tab: BrowserTab) -> List<Text> { symbols(tab, ".rows .equation") }

pub fn step(tab: BrowserTab) -> Text { tab.texts(css(".bench h2")).join("") }

pub fn my_routes(tab: BrowserTab) -> List<Text> { tab.texts(css(".routes .yours .name")) }

// The part of an address that has the notebook.
pub fn fragment_of(address: Str) -> Text {
  address.cut('#').1 else panic("the address has no notebook")
}

pub fn saved(tab: BrowserTab) -> Notebook {
  text = fragment_of(tab.address()).replace("%2F", "/")
  link.decode(text) else panic("the page wrote a damaged link")
}

pub fn open_form(tab: BrowserTab, kind: Str) {
  for label in ["Make my own move", kind] { tab.click(label) }
}

pub fn chosen_kind(tab: BrowserTab) -> List<Text> {
  tab.texts(css(".segmented [aria-pressed=true]"))
}

// Makes this kind of move as it's first set up, on rows 1 and 2.
pub fn make_move(tab: BrowserTab, kind: Str) {
  open_form(tab, kind)
  tab.click("Make this move")
}

// Enters a system such as "1 2 3; 4 5 6" on a page that's showing three equations in three
// unknowns.
pub fn enter(tab: BrowserTab, system: Str) {
  rows = system.split(';').list().map(row => row.words().list())
  unknowns = rows[0].size - 1
  tab.click("Enter a system")
  set_size(tab, "equations", rows.size)
  set_size(tab, "unknowns", unknowns)
  names = unknown_names(unknowns) + ["right side"]
  for row, entries in rows {
    for column, entry in entries { tab.type("Row {row + 1}, {names[column]}", entry) }
  }

  tab.click("Reduce it")
}

fn set_size(tab: BrowserTab, noun: Str, size: Int) {
  for _ in size..3 { tab.click("Fewer {noun}") }
  for _ in 3..size { tab.click("More {noun}") }
}

// Checks some working, such as "1 2 3; 2 4 6 → 1 2 3; 0 0 0".
pub fn check_working(tab: BrowserTab, working: Str) {
  tab.click("Check my working")
  tab.type("Your matrices", as_typed(working))
  tab.click("Check it")
}

// On "Two lines", the student has one route, which begins with a swap.
pub fn after_a_swap() -> BrowserTab {
  tab = open_tab("/")
  tab.click("Two lines")
  make_move(tab, "Swap")
  tab
}

pub fn shows_the_swap(tab: BrowserTab) -> Bool {
  equations(tab) == ["4x−y=2", "2x+3y=7"] and tab.count(css(".stop.yours")) == 1
}
