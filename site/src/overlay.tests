import math { tau }
import test_tabs { css }
import ./helpers { drawn_heights, points_of, set, shown_on, start_job, text_of, turn }

with test_tabs

test "the real signal is hidden until the debrief, and then lies on a sound trace" {
  tab = start_job("Test tone", settings: [("Level", "0 V"), ("Position", "1.00 div")])
  expect tab.count(css(".truth")) == 0
  tab.click("Hand in")

  // The tone peaks at 1.879 V and repeats every 1161 µs, and a point is 10 mV by 5 µs.
  for (line, slack) in [(".trace", 1.0), (".truth", 3.5)] {
    for (x, height) in points_of(tab, line) {
      expect F64(height).is_near(100.0 + 187.9 * (tau * F64(5 * x) / 1161.0).sin(), slack)
    }
  }

  tab.click("Try a new signal")
  expect tab.count(css(".truth")) == 0
}

test "the real signal shows the cycles that a false wave hides" {
  tab = start_job("Sonar")
  tab.click("Hand in")

  // In the sweep's 10 ms, there are 254.3 real cycles and 4.3 false ones.
  expect crests(points_of(tab, ".trace")) == 5
  outline = points_of(tab, ".truth")
  expect crests(outline[..outline.size / 2]) == 255
  expect text_of(tab, ".legend") == "Real signal, too fast to make out"
}

fn crests(points: [(Int, Int)]) -> Int {
  var count = 0
  for i in 1..points.size {
    if points[i].0 >= 0 and points[i - 1].1 < 250 <= points[i].1 { count += 1 }
  }

  count
}

test "the real signal is drawn at the scale that the screen claims" {
  tab = start_job("Motor drive", settings: [("Volts/div", "5 V")])
  tab.click("Hand in")
  expect drawn_heights(tab).max() == 21
  expect points_of(tab, ".truth").map(point => point.1).max() == 213
  expect text_of(tab, ".legend") == "Real signal, at the marked scale"
}

test "AC coupling is taken out of the real signal too, and the screen says so" {
  tab = start_job("Ripple", settings: [("Coupling", "AC"), ("Volts/div", "20 mV")])
  tab.click("Hand in")
  heights = points_of(tab, ".truth").map(point => point.1)
  expect (heights.min(), heights.max()) == (-299, 261)
  expect text_of(tab, ".legend") == "Real signal, less its DC"
}

test "the settings that were handed in can be put back" {
  tab = start_job("Guitar pedal")
  tab.click("Hand in")
  expect not tab.is_visible("Put back my settings")
  set(tab, "Volts/div", "1 V")
  turn(tab, "Cursor A", -50)
  tab.click("Put back my settings")
  expect (shown_on(tab, "Volts/div"), shown_on(tab, "Cursor A")) == ("200 mV", "700 mV")
}
