// When a voltage's top and bottom count as in view. With seed 7, the motor's drive is 10.7 V and
// the pedal's note is 4.75 V.
import test_tabs { BrowserTab }
import ./helpers { findings_on, hand_in, outcome, shown_on, sound_hint, start_job, text_of, turn }

with test_tabs

fn turn_until(tab: BrowserTab, knob: Str, way: Int, wanted: Str) {
  for _ in 0..30 {
    if shown_on(tab, knob) == wanted { return }
    turn(tab, knob, way)
  }

  panic("the knob never got there")
}

fn motor_at(time: Str, slope: Str, level: Str) -> BrowserTab {
  tab = start_job("Motor drive")
  for key in ["Show hints", "×10", slope] { tab.click(key) }
  turn_until(tab, "Time/div", -1, time)
  turn_until(tab, "Level", 1, level)
  tab
}

fn pedal_at(level: Str) -> BrowserTab {
  tab = start_job("Guitar pedal")
  turn_until(tab, "Volts/div", 1, "1 V")
  turn_until(tab, "Time/div", -1, "200 µs")
  turn_until(tab, "Level", -1, level)
  tab
}

test "a drive whose flat top and bottom are both on the screen is trusted" {
  (time, slope, level) = each(
    ("5 µs", "Rising", "8.00 V"),
    ("5 µs", "Rising", "6.00 V"),
    ("5 µs", "Falling", "4.00 V"),
    ("2 µs", "Rising", "500 mV"),
  )
  tab = motor_at(time, slope, level)
  expect text_of(tab, "#hint") == sound_hint
  hand_in(tab, 0, 213)
  expect outcome(tab) == "Trusted | 10.7 V | 10.7 V"
}

test "a drive whose top is 1.16% short is out of view" {
  tab = motor_at("1 µs", "Rising", "500 mV")
  hand_in(tab, 0, 211)
  expect outcome(tab) == "Flagged | 10.6 V | 10.7 V"
  expect findings_on(tab) == "Out of view: Time/div at 1 µs"
}

test "a drive that never shows its bottom is blamed on Slope, if the other slope is sound" {
  tab = motor_at("2 µs", "Rising", "8.00 V")
  expect text_of(tab, ".lit .name") == "Slope"
  tab.click("Falling")
  expect text_of(tab, "#hint") == sound_hint
  tab.click("Rising")
  hand_in(tab, 0, 213)
  expect findings_on(tab) == "Out of view: Slope at Rising"
}

test "a note whose bottom is 0.1% short is trusted" {
  tab = pedal_at("−2.10 V")
  hand_in(tab, -214, 261)
  expect outcome(tab) == "Trusted | 4.75 V | 4.75 V"
}

test "a note whose bottom is 1.16% short is out of view" {
  tab = pedal_at("−2.00 V")
  hand_in(tab, -209, 261)
  expect outcome(tab) == "Flagged | 4.70 V | 4.75 V"
  expect findings_on(tab) == "Out of view: Slope at Rising"
}
