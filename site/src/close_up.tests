import test_tabs { BrowserTab, css, wait }
import ./helpers { points_of, set, start_job, text_of }

with test_tabs

// The picture's top is at a height of 0, and its bottom at -170.
fn range_of(tab: BrowserTab, shape: Str) -> (Int?, Int?) {
  heights = points_of(tab, ".close-up {shape}").map(point => point.1)
  (heights.min(), heights.max())
}

test "a false wave has about one sample on each real cycle" {
  tab = start_job("Sonar")
  tab.click("Hand in")
  expect text_of(tab, "figcaption span") == "787 µs of real signal | 20 samples of yours"
  expect tab.count(css(".close-up circle")) == 20
}

test "clipped samples stop short of the real peaks" {
  tab = start_job("Guitar pedal")
  tab.click("Hand in")

  // The note runs from -2.142 V to 2.613 V, and the screen from -0.8 V to 0.8 V.
  expect range_of(tab, "polygon") == (-170, 0)
  expect range_of(tab, "polyline") == (-122, -64)
}

test "a wrong multiplier leaves the samples a tenth as tall, wherever Position is" {
  tab = start_job("Motor drive", settings: [("Position", "−1.00 div")])
  tab.click("Hand in")
  expect range_of(tab, "polyline") == (-170, -153)
}

test "a glitch that the sweep missed is still shown" {
  tab = start_job("Glitch")
  wait(200ms)
  tab.click("Hand in")
  expect range_of(tab, "polygon") == (-170, 0)
  expect text_of(tab, "figcaption span") == "19.1 µs of real signal | 0 samples of yours"
}

test "sound samples lie on the real signal, and stay there when the knobs move on" {
  tab = start_job("Ripple", settings: [("Coupling", "AC"), ("Volts/div", "20 mV")])
  tab.click("Hand in")
  set(tab, "Volts/div", "5 mV")

  (outline, samples) = (points_of(tab, ".close-up polygon"), points_of(tab, ".close-up polyline"))
  expect samples.size == 101 and samples[100].0 == 520
  for (x, height) in samples { expect (outline[x].1 - height).abs() <= 5 }
}

test "a pulse that's late in the sweep is shown with its samples" {
  tab = start_job("Servo", settings: [("Level", "8.00 V"), ("Time/div", "2 ms")])
  wait(400ms)
  tab.click("Hand in")
  expect range_of(tab, "polyline") == (-170, 0)
}
