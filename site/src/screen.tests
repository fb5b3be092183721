import test_tabs { css, open_tab, wait }
import ./helpers { drawn_heights, text_of }

with test_tabs

test "the first screen rolls, and says how it's set" {
  tab = open_tab("/")
  expect text_of(tab, ".readouts span")
    == "Rolling | Rising at 3.20 V | 1 V/div DC | 500 µs/div | Sampling 50 kHz"
  before = drawn_heights(tab)
  wait(200ms)
  expect drawn_heights(tab) != before and tab.count(css(".afterglow")) == 3
}
