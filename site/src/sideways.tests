// On a phone that's on its side, the screen has to be in sight of the knobs.
import test_tabs { BoundingBox, BrowserTab, css, open_blank_tab, wait }
import ./helpers { lies_within, shown_on, text_of }

with test_tabs

data Phone { tab: BrowserTab, window: BoundingBox }

fn Phone.new(size: (Int, Int)) -> Phone {
  tab = open_blank_tab()
  tab.add_touch_screen()
  tab.resize(size.0, size.1)
  tab.visit("/?seed=7")
  tab.set_frame_rate(10)
  Phone { tab, window: BoundingBox { x: 0.0, y: 0.0, width: F64(size.0), height: F64(size.1) } }
}

fn Phone.shows(self, target: Str) -> Bool { lies_within(@tab.bounding_box(target), @window) }

// Swipes near the window's right edge, and stops as soon as the target has come into sight.
fn Phone.swipe_to(self, target: Str) {
  for _ in 0..20 {
    if @shows(target) { return }
    (x, y) = (@window.width - 30.0, @window.height / 2.0 - @tab.bounding_box(css(".page")).y)
    way = if @tab.bounding_box(target).y < 0.0 { 1.0 } else { -1.0 }
    @tab.finger_down(css(".page"), x, y)
    @tab.finger_move(css(".page"), x, y + way * 170.0)
    @tab.finger_up()
  }

  panic("a finger can't scroll there")
}

test "the whole screen is in sight of each control, and an answer is handed in by touch" {
  set_time_limit(120s)
  phone = Phone(each((667, 375), (844, 390)))
  for control in ["Raise Volts/div", "Lower Level", "Normal", "Auto", "Raise Cycles"] {
    phone.swipe_to(control)
    phone.tab.tap(control)
    expect phone.shows(css(".screen"))
  }

  expect ["Volts/div", "Level", "Cycles"].map(knob => shown_on(phone.tab, knob))
    == ["2 V", "3.00 V", "2"]
  phone.swipe_to(css("#job-card h2"))
  phone.swipe_to("Hand in")
  phone.tab.tap("Hand in")
  wait(1s)
  expect text_of(phone.tab, ".said") == "800 Hz" and phone.shows(css("#summary"))
}
