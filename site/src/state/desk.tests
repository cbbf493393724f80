import test_tabs { open_tab }

with test_tabs

test "a value tried for a free variable doesn't carry over to the next system" {
  tab = open_tab("/")
  for _ in 0..2 {
    tab.click("A free variable")
    tab.click("Finish from here")
    expect tab.value("Value of z") == "0"
    tab.type("Value of z", "2")
  }
}
