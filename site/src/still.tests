// The scope stays where it is while it's being worked.
import random
import test_tabs { BoundingBox, BrowserTab, css }
import ./helpers { dial, lies_within, place_of, set, start_job, text_of, use_every_control }
import ./rules/jobs { Job }

with test_tabs

fn places(tab: BrowserTab) -> List<BoundingBox> {
  tab.bounding_boxes(css(".screen, #display, .dial, .keys"))
}

test "on a phone, the scope doesn't jump as the T marker is dragged through the wave" {
  set_time_limit(120s)
  (width, height) = each((390, 844), (412, 915))
  tab = start_job("Test tone")
  tab.resize(width, height)
  (before, display) = (places(tab), tab.bounding_box(css("#display")))
  var hints: List<Text> = [text_of(tab, "#hint")]

  // The finger is placed on the page, so that it wouldn't follow a screen that moved.
  tab.finger_down(css("#display"), 1020.0, -320.0)
  for clicks in reverse -15..=15 {
    y = display.y + display.height * F64(424 - 20 * clicks) / 848.0
    for x in [6.0, 7.0] {
      tab.finger_move(css(".page"), display.x + display.width - x, y)
      expect place_of(tab, "Level") == 2 * clicks
    }

    expect places(tab) == before
    if hints.last() != text_of(tab, "#hint") { hints.push(text_of(tab, "#hint")) }
  }

  expect hints.size == 3
}

fn boxes_in(tab: BrowserTab, outer: Str, inner: Str) -> List<BoundingBox> {
  origin = tab.bounding_box(css(outer))
  tab.bounding_boxes(css(inner))
    .map(it => BoundingBox { ..it, x: it.x - origin.x, y: it.y - origin.y })
}

// The test scrolls to reach each control, so this leaves the scrolling out. It has the card, since
// even one that's beside the scope could change the page's length, and so scroll it.
fn layout(tab: BrowserTab) -> List<BoundingBox> {
  boxes_in(tab, ".page", "#job-card, .scope, .dial, .keys")
    + boxes_in(tab, ".screen", ".screen, #display")
}

const windows = [
  (320, 568), (360, 740), (390, 844), (412, 915), (600, 800), (667, 375), (720, 900), (844, 390),
  (1000, 500), (1080, 600),
]

// A run takes seconds, so each job has one fixed seed, and one window for each half.
test "no control moves the scope or cuts off the hint, before an answer or after" {
  set_time_limit(120s)
  (job, is_debrief) = (each(Job.all), each(false, true))
  var rng = random.new(job.number())
  tab = start_job(job.title)
  (width, height) = windows[(Int(job) + if is_debrief { 2 } else { 5 }) % windows.size]
  tab.resize(width, height)
  if job != :tone { tab.click("Show hints") }
  if is_debrief { tab.click("Hand in") }
  before = layout(tab)
  use_every_control(tab, edit rng, () => {
    expect layout(tab) == before
    if not is_debrief {
      hint = tab.bounding_box(css("#hint"))
      expect tab.bounding_boxes(css("#hint *")).all(part => lies_within(part, hint))
    }
  })
}

test "the longest that the card and the legend can say doesn't move the scope" {
  set_time_limit(120s)
  (width, height) = each(windows)
  tab = start_job("Test tone")
  tab.resize(width, height)
  before = layout(tab)
  set(tab, "Cycles", "11")
  expect layout(tab) == before
  tab.click("Normal")
  expect tab.is_visible("There's no trace to measure.") and layout(tab) == before

  tab.click("Auto")
  tab.click("Hand in")
  debriefed = layout(tab)
  tab.press_in(dial("Time/div"), "end")
  for key in ["AC", "×10"] { tab.click(key) }
  expect text_of(tab, ".legend")
    == "Real signal, too fast to make out, less its DC, at the marked scale"
  expect tab.is_visible("Put back my settings") and layout(tab) == debriefed
}
