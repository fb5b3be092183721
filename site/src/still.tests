// The scope stays where it is while it's being worked.
import test_tabs { BoundingBox, BrowserTab, css }
import ./helpers { place_of, start_job, text_of }

with test_tabs

fn places(tab: BrowserTab) -> List<BoundingBox> {
  tab.bounding_boxes(css(".screen, #display, .dial, .keys"))
}

test "on a phone, the scope doesn't jump as the T marker is dragged through the wave" {
  set_time_limit(120s)
  (width, height) = each((390, 844), (412, 915))
  tab = start_job("Test tone")
  tab.resize(width, height)
  (before, display) = (places(tab), tab.bounding_box(css("#display")))
  var hints: List<Text> = [text_of(tab, "#hint")]

  // The finger is placed on the page, so that it wouldn't follow a screen that moved.
  tab.finger_down(css("#display"), 1020.0, -320.0)
  for clicks in reverse -15..=15 {
    y = display.y + display.height * F64(424 - 20 * clicks) / 848.0
    for x in [6.0, 7.0] {
      tab.finger_move(css(".page"), display.x + display.width - x, y)
      expect place_of(tab, "Level") == 2 * clicks
    }

    expect places(tab) == before
    if hints.last() != text_of(tab, "#hint") { hints.push(text_of(tab, "#hint")) }
  }

  expect hints.size == 3
}
