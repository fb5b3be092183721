import test_tabs { css, open_tab, role, wait }

with test_tabs

test "the manual opens and closes, and a control's name explains it" {
  tab = open_tab("/")
  tab.click("Manual")
  expect tab.count(css(".manual dt")) == 13
  tab.press("escape")
  expect tab.count(role(:dialog)) == 0

  tab.hover(css(".slot-level .name"))
  wait(1s)
  expect tab.has_text(role(:tooltip), "The voltage at which each sweep starts.")
}

test "the manual says that Stop isn't the same as triggering" {
  tab = open_tab("/")
  tab.click("Manual")
  expect tab.has_text(
    css(".manual"),
    "Stop freezes the picture, but that isn't the same as triggering it.",
  )
}

test "the manual gives the limits for an answer and for a trace's height" {
  tab = open_tab("/")
  tab.click("Manual")
  expect tab.has_text(css(".manual"), "it's within 5% of the truth")
  expect tab.has_text(css(".manual"), "the trace's height is within 3% of the truth")
}

test "the manual covers Delay, Holdoff and an unsteady trace" {
  tab = open_tab("/")
  tab.click("Manual")
  expect tab.texts(css(".manual dt")).filter(it => it is "Delay" | "Holdoff")
    == ["Delay", "Holdoff"]
  expect tab.has_text(css(".manual"), "it isn't unsteady")
}

test "the card and the manual explain Cycles" {
  tab = open_tab("/")
  expect tab.has_text(css("#job-card"), "Or span several, and set Cycles to how many.")
  tab.click("Manual")
  expect tab.texts(css(".manual dt")).has("Cycles")
  expect tab.has_text(css(".manual"), "it's all of them together that have to be in view")
}

// A tooltip hangs on a control's name, which the keyboard can't reach.
test "whatever a tooltip says is in the manual too" {
  tab = open_tab("/")
  tips = tab.texts(css("[data-tip]"))
    .filter_map(name => tab.attribute(css("[data-tip]", text: name), "data-tip"))
  tab.click("Manual")
  expect tips.size == 14
  expect tips.filter(tip => not tab.has_text(css(".manual"), tip)) == []
}
