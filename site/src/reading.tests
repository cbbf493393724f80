// Reads the page back for the page tests.
import test_tabs { BrowserTab, css }

// Spaces are left out, since where they fall between typeset pieces depends on the layout.
pub fn symbols(tab: BrowserTab, selector: Str) -> List<Text> {
  tab.texts(css(selector)).map(text => text.words().list().join(""))
}

pub fn equations(tab: BrowserTab) -> List<Text> { symbols(tab, ".rows .equation") }

pub fn step(tab: BrowserTab) -> Text { tab.texts(css(".bench h2")).join("") }
