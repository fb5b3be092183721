// On a phone that's on its side, the screen has to be in sight of the knobs.
import random
import test_tabs { BoundingBox, BrowserTab, css, open_blank_tab, wait }
import ./helpers { lies_within, open_job, shown_on, start_job, text_of, use_every_control }
import ./rules/jobs { Job }

with test_tabs

data Phone { tab: BrowserTab, window: BoundingBox }

fn Phone.new(size: (Int, Int)) -> Phone {
  tab = open_blank_tab()
  tab.add_touch_screen()
  tab.resize(size.0, size.1)
  tab.visit("/?seed=7")
  tab.set_frame_rate(10)
  Phone { tab, window: BoundingBox { x: 0.0, y: 0.0, width: F64(size.0), height: F64(size.1) } }
}

fn Phone.shows(self, target: Str) -> Bool { lies_within(@tab.bounding_box(target), @window) }

// Swipes down through the middle of the window's right edge.
fn Phone.swipe(self, distance: F64) {
  (x, y) = (@window.width - 30.0, @window.height / 2.0 - @tab.bounding_box(css(".page")).y)
  @tab.finger_down(css(".page"), x, y - distance / 2.0)
  @tab.finger_move(css(".page"), x, y + distance / 2.0)
  @tab.finger_up()
}

// Stops as soon as the target has come into sight.
fn Phone.swipe_to(self, target: Str) {
  for _ in 0..20 {
    if @shows(target) { return }
    @swipe(if @tab.bounding_box(target).y < 0.0 { 170.0 } else { -170.0 })
  }

  panic("a finger can't scroll there")
}

test "the whole screen is in sight of each control, and an answer is handed in by touch" {
  set_time_limit(120s)
  phone = Phone(each((667, 375), (844, 390)))
  for control in ["Raise Volts/div", "Lower Level", "Normal", "Auto", "Raise Cycles"] {
    phone.swipe_to(control)
    phone.tab.tap(control)
    expect phone.shows(css(".screen"))
  }

  expect ["Volts/div", "Level", "Cycles"].map(knob => shown_on(phone.tab, knob))
    == ["2 V", "3.00 V", "2"]
  phone.swipe_to(css("#job-card h2"))
  phone.swipe_to("Hand in")
  phone.tab.tap("Hand in")
  wait(1s)
  expect text_of(phone.tab, ".said") == "800 Hz" and phone.shows(css("#summary"))
}

test "a marker follows the finger, though the trace has shrunk to fit" {
  tab = Phone((844, 300)).tab
  tab.finger_down(css("#display"), 1020.0, -320.0)
  tab.finger_move(css("#display"), 1020.0, 250.0)
  tab.finger_up()
  tab.finger_down(css("#display"), 250.0, 0.0)
  tab.finger_move(css("#display"), 900.0, 0.0)
  expect (shown_on(tab, "Level"), shown_on(tab, "Cursor A")) == ("−2.50 V", "4.50 ms")
}

// Two common phones, sizes between them, and phones that are smaller and larger.
const sizes = [
  (667, 375), (844, 390), (667, 390), (844, 375), (719, 380), (720, 380), (780, 385), (568, 320),
  (667, 300), (932, 430),
]

// A run takes seconds, so each job has one fixed seed and one size.
test "the whole screen is in sight whichever control is used, and covers none" {
  set_time_limit(120s)
  job = each(Job.all)
  var rng = random.new(job.number())
  phone = Phone(sizes[Int(job)])
  tab = phone.tab
  open_job(tab, job.title)
  if job.number() % 3 == 0 { tab.click("Hand in") }
  use_every_control(tab, edit rng, () => {
    expect phone.shows(css(".screen")) and phone.shows(css(".scope :focus"))
    screen = tab.bounding_box(css(".screen"))
    expect not tab.bounding_boxes(css("#job-card, .knob, .keys")).any(it => it.overlaps(screen))
    expect not tab.overflows_horizontally(css("html, .scope, .panel"))
  })
}

test "however far the page is scrolled, no control shows without the whole screen" {
  set_time_limit(120s)
  phone = Phone(each(sizes))
  var reached = Set<Int>()
  controls = css(".dial, .keys")
  for _ in 0..14 {
    for i, control in phone.tab.bounding_boxes(controls) {
      if lies_within(control, phone.window) { reached.add(i) }
      if control.overlaps(phone.window) { expect phone.shows(css(".screen")) }
    }

    phone.swipe(-140.0)
  }

  expect reached.size == phone.tab.count(controls)
}

test "the screen is left of the card from 568 to 959 wide and under 560 tall, and else below it" {
  set_time_limit(120s)
  tab = start_job("Test tone")
  for (width, height, is_sideways) in [
    (568, 320, true), (959, 559, true), (567, 320, false), (960, 559, false), (959, 560, false),
  ] {
    tab.resize(width, height)
    (screen, card) = (tab.bounding_box(css(".screen")), tab.bounding_box(css("#job-card")))
    expect (screen.x + screen.width <= card.x) == is_sideways
    expect (screen.y >= card.y + card.height) != is_sideways
  }
}
