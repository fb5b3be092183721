// Where the screen's readouts lie, at any width.
import random
import test_tabs { BoundingBox, BrowserTab, css }
import ./helpers { lies_within, set, start_job, text_of, use_every_control }
import ./rules/jobs { Job }

with test_tabs

fn widened(box: BoundingBox, by: F64) -> BoundingBox {
  BoundingBox { ..box, x: box.x - by, width: box.width + 2.0 * by }
}

// Each readout is whole and inside the frame, with a space between it and the next.
fn expect_clear_readouts(tab: BrowserTab) {
  expect not tab.overflows_horizontally(css("html, .readouts, .readouts span, .legend"))
  glass = widened(tab.bounding_box(css(".screen")), -7.0)
  parts = tab.bounding_boxes(css(".readouts span, .legend, #display"))
  expect parts.size == 9
  for i, part in parts {
    expect lies_within(part, glass)
    expect not parts[..i].any(other => other.overlaps(widened(part, 5.0)))
  }
}

test "the readouts above a stopped trace are whole, apart and inside the frame" {
  set_time_limit(120s)
  tab = start_job("Motor drive")
  tab.click("Falling")
  tab.click(each("Stop", "Hand in"))
  for width in [320, 360, 375, 720, 768, 1080] {
    tab.resize(width, 800)
    expect text_of(tab, "#trigger-state, #gap, .readouts .trigger")
      == "Stopped, not triggered | Δ 3.50 V | Falling at −500 mV"
    expect_clear_readouts(tab)
  }
}

test "the longest readouts are clear at every width" {
  set_time_limit(120s)

  // Level and Delay get their longest figures from a finer scale than the one that's left set.
  tab = start_job("Servo", settings: [
    ("Sweep", "Stop"), ("Volts/div", "10 mV"), ("Level", "−1.00 mV"), ("Volts/div", "500 mV"),
    ("Time/div", "500 ns"), ("Delay", "49.75 µs"), ("Time/div", "2 µs"),
  ])
  expect tab.texts(css(".readouts span")) == [
    "Stopped, not triggered", "Δ 10.0 µs", "Falling at −1.00 mV", "500 mV/div DC", "2 µs/div",
    "Delay 49.75 µs", "Sampling 12.5 MHz",
  ]
  for width in 320..=1520 by 20 {
    tab.resize(width, 800)
    expect_clear_readouts(tab)
  }

  // A short window has a layout of its own.
  for width in [320, 567, 568, 667, 844, 959, 960] {
    for height in [280, 375, 559] {
      tab.resize(width, height)
      expect_clear_readouts(tab)
    }
  }

  // Here Time/div is the longer, and Sampling the shorter.
  set(tab, "Time/div", "500 ns")
  for width in [340, 560, 720, 840, 900, 1080, 1280] {
    tab.resize(width, 800)
    expect_clear_readouts(tab)
  }
}

// A run takes seconds, so each job has one fixed seed.
test "the readouts are clear whatever is done, before an answer and after" {
  set_time_limit(120s)
  job = each(Job.all)
  var rng = random.new(job.number())
  tab = start_job(job.title)
  tab.resize([320, 360, 480, 720, 1080][Int(job) / 2], 800)
  if job.number() % 2 == 0 { tab.click("Hand in") }
  use_every_control(tab, edit rng, () => expect_clear_readouts(tab))
}
