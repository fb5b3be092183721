import test_tabs { css, open_tab, role, wait }

with test_tabs

test "the manual opens and closes, and a control's name explains it" {
  tab = open_tab("/")
  tab.click("Manual")
  expect tab.count(css(".manual dt")) == 8
  tab.press("escape")
  expect tab.count(role(:dialog)) == 0

  tab.hover(css(".slot-level .name"))
  wait(1s)
  expect tab.has_text(role(:tooltip), "The voltage at which each sweep starts.")
}
