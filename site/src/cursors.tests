import test_tabs { BrowserTab, css, open_tab }
import ./helpers { place_cursors, place_of, set, shown_on, start_job, text_of, turn }

with test_tabs

fn drag(tab: BrowserTab, from: (F64, F64), to: (F64, F64)) {
  tab.point_at(css("#display"), from.0, from.1)
  tab.pointer_down()
  tab.point_at(css("#display"), to.0, to.1)
  tab.pointer_up()
}

test "the cursors' knobs move their lines, and the gap follows the scale" {
  tab = open_tab("/")
  turn(tab, "Cursor A", 50)
  expect tab.attribute(css(".cursor-a line"), "x1") == "300"
  expect shown_on(tab, "Cursor A") == "1.50 ms" and text_of(tab, "#gap") == "Δ 2.25 ms"
  set(tab, "Time/div", "200 µs")
  expect text_of(tab, "#gap") == "Δ 900 µs"
}

test "a drag takes the nearest cursor, keeps it past the other, and stops at the edge" {
  tab = open_tab("/")
  drag(tab, (600.0, 0.0), (100.0, 50.0))
  expect (shown_on(tab, "Cursor A"), shown_on(tab, "Cursor B")) == ("1.25 ms", "500 µs")
  drag(tab, (260.0, 0.0), (1200.0, 0.0))
  tab.point_at(css("#display"), 500.0, 0.0)
  expect shown_on(tab, "Cursor A") == "5.00 ms"
}

test "a right click moves no cursor, and a left press exactly between them brings A" {
  tab = start_job("Test tone")
  tab.right_click(css("#display"))
  expect (shown_on(tab, "Cursor A"), shown_on(tab, "Cursor B")) == ("1.25 ms", "3.75 ms")
  tab.point_at(css("#display"), 500.0, 0.0)
  tab.pointer_down()
  expect (shown_on(tab, "Cursor A"), shown_on(tab, "Cursor B")) == ("2.50 ms", "3.75 ms")
}

test "a cursor doesn't jump when it's picked up" {
  tab = open_tab("/")
  drag(tab, (265.0, 0.0), (315.0, 0.0))
  expect shown_on(tab, "Cursor A") == "1.50 ms"
}

test "the markers at the edges drag Position and Level" {
  tab = open_tab("/")
  drag(tab, (-60.0, 0.0), (-60.0, 100.0))
  drag(tab, (1020.0, -220.0), (1020.0, 50.0))
  expect (shown_on(tab, "Position"), shown_on(tab, "Level")) == ("−1.00 div", "500 mV")
  expect text_of(tab, "#trigger-state") == "Triggered"
}

test "an interrupted touch leaves the cursor where it was" {
  tab = open_tab("/")
  tab.finger_down(css("#display"), 400.0, 0.0)
  tab.cancel_touch()
  tab.point_at(css("#display"), 100.0, 0.0)
  expect shown_on(tab, "Cursor A") == "2.00 ms"
}

test "a voltage cursor is dragged up and down, and its line stays level" {
  tab = start_job("Guitar pedal")
  drag(tab, (500.0, -350.0), (300.0, -120.0))
  expect shown_on(tab, "Cursor A") == "240 mV" and text_of(tab, "#reading") == "940 mV"
  for end in ["y1", "y2"] { expect tab.attribute(css(".cursor-a line"), end) == "-120" }
}

test "a cursor at the edge is picked up by its tag, and Level is left alone" {
  tab = open_tab("/")
  drag(tab, (750.0, 0.0), (1200.0, 0.0))
  drag(tab, (1010.0, -404.0), (810.0, -404.0))
  expect (shown_on(tab, "Cursor B"), shown_on(tab, "Level")) == ("4.00 ms", "3.20 V")
}

// The x and y of a tag's top left and bottom right corners, just inside what's drawn.
fn tag_corners(tab: BrowserTab, cursor: Str) -> ((F64, F64), (F64, F64)) {
  [x, y, width, height] = ["x", "y", "width", "height"].filter_map(
    name => tab.attribute(css(".cursor-{cursor} rect"), name)?.to_float()
  ) else panic("a tag is a rectangle")
  ((x + 2.0, y + 2.0), (x + width - 2.0, y + height - 2.0))
}

test "a press on any corner of a tag picks up that cursor, and nothing else" {
  set_time_limit(120s)

  // Tags overhang the margins at the ends, and lie side by side when level cursors are close.
  (title, a, b) = each(
    ("Test tone", -40, 1000),
    ("Test tone", 990, -30),
    ("Test tone", 480, 520),
    ("Guitar pedal", 400, -400),
    ("Guitar pedal", 110, 100),
    ("Guitar pedal", -100, -100),
  )
  tab = start_job(title)
  for (knob, place) in [("Cursor A", a), ("Cursor B", b)] {
    (from, to) = (F64(place_of(tab, knob)), F64(place))
    if title == "Test tone" {
      drag(tab, (from, 0.0), (to, 0.0))
    } else {
      drag(tab, (500.0, -from), (500.0, -to))
    }
  }

  settings = text_of(tab, ".panel .shown")
  for (cursor, place) in [("a", a), ("b", b)] {
    for corner in 0..4 {
      place_cursors(tab, a, b)
      ((left, top), (right, bottom)) = tag_corners(tab, cursor)
      (x, y) = ([left, right][corner % 2], [top, bottom][corner / 2])
      step = if place > 0 { -30 } else { 30 }
      drag(tab, (x, y), (x + F64(step), y - F64(step)))
      expect (place_of(tab, "Cursor A"), place_of(tab, "Cursor B"))
        == if cursor == "a" { (a + step, b) } else { (a, b + step) }
      expect text_of(tab, ".panel .shown") == settings
    }
  }
}
