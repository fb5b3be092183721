// Whatever gets the focus is scrolled into sight, clear of the screen and the answer's bar.
import test_tabs { css, open_tab, wait }
import ./helpers { dial, set }

with test_tabs

test "on a phone, handing in from beside the knobs brings the verdict into sight" {
  tab = open_tab("/")
  tab.resize(390, 800)
  tab.click("Falling")
  tab.click("Hand in")
  wait(1s)
  expect 0.0 <= tab.bounding_box(css("#summary")).y <= 700.0
}

test "in a narrow window, a knob that's tabbed back to isn't hidden behind the screen" {
  tab = open_tab("/")
  tab.resize(600, 800)
  tab.focus("Normal")
  while not tab.is_focused(dial("Time/div")) { tab.press("shift+tab") }
  expect not tab.bounding_box(css(".screen")).overlaps(tab.bounding_box(dial("Time/div")))
}

test "each of the scope's controls is in sight when it's tabbed to, from either side" {
  set_time_limit(120s)
  (width, height) = each((340, 600), (600, 800), (700, 720), (900, 600))
  tab = open_tab("/")
  tab.resize(width, height)

  // A count can make the bar that holds the answer a line taller.
  set(tab, "Cycles", each("1", "20"))
  tab.focus("Hand in")

  // The scope has nine knobs and eleven keys.
  for key in List.filled(20, "tab") + List.filled(19, "shift+tab") {
    tab.press(key)
    focused = tab.bounding_box(css(".scope :focus"))
    expect 0.0 <= focused.y and focused.y + focused.height <= F64(height)
    expect not tab.bounding_boxes(css(".screen, .answer")).any(cover => cover.overlaps(focused))
  }

  expect tab.is_focused(dial("Volts/div"))
}
