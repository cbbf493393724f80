import test_tabs { css, open_tab }
import ../helpers { after_a_swap, equations, fragment_of, shows_the_swap, step }

with test_tabs

test "the work survives a reload" {
  tab = after_a_swap()
  tab.reload()
  expect shows_the_swap(tab)
  tab.click("Next")
  tab.reload()
  expect step(tab) == "Step 2 of 5"
}

test "a copied link opens the same notebook in another browser" {
  tab = after_a_swap()
  tab.click("Copy link")
  fragment = fragment_of(try tab.copied())
  expect shows_the_swap(open_tab("/#{fragment}", browser: "friend"))
}

test "going back to the bare address shows the first example again" {
  tab = after_a_swap()
  tab.back()
  expect step(tab) == "Step 0 of 9"
}

test "a link that multiplies by zero is turned away" {
  tab = open_tab("/#1_2.1_1.0.1~0_scale_0_0")
  expect tab.has_text(css(".toasts"), "That link is damaged") and step(tab) == "Step 0 of 9"
}

test "each system that's entered by the keyboard is its own step for Back" {
  tab = open_tab("/")
  for key in ["e", "7", "enter", "e", "8", "enter"] { tab.press(key) }
  tab.back()
  expect equations(tab)[0] == "7x+y−z=1"
}
