// Where the screen's readouts lie, at any width.
import test_tabs { BoundingBox, BrowserTab, css }
import ./helpers { lies_within, start_job, text_of }

with test_tabs

fn widened(box: BoundingBox, by: F64) -> BoundingBox {
  BoundingBox { ..box, x: box.x - by, width: box.width + 2.0 * by }
}

// Each readout is whole and inside the frame, with a space between it and the next.
fn expect_clear_readouts(tab: BrowserTab) {
  expect not tab.overflows_horizontally(css("html, .readouts, .readouts span, .legend"))
  glass = widened(tab.bounding_box(css(".screen")), -7.0)
  parts = tab.bounding_boxes(css(".readouts span, .legend, #display"))
  expect parts.size == 9
  for i, part in parts {
    expect lies_within(part, glass)
    expect not parts[..i].any(other => other.overlaps(widened(part, 5.0)))
  }
}

test "the readouts above a stopped trace are whole, apart and inside the frame" {
  set_time_limit(120s)
  tab = start_job("Motor drive")
  tab.click("Falling")
  tab.click(each("Stop", "Hand in"))
  for width in [320, 360, 375, 720, 768, 1080] {
    tab.resize(width, 800)
    expect text_of(tab, "#trigger-state, #gap, .readouts .trigger")
      == "Stopped, not triggered | Δ 3.50 V | Falling at −500 mV"
    expect_clear_readouts(tab)
  }
}
