// When a voltage's top and bottom count as in view, and when its samples miss one. With seed 7, the
// motor's drive is 10.7 V, the pedal's note is 4.75 V and the ripple is 112 mV.
import test_tabs { BrowserTab }
import ./helpers {
  drawn_heights, findings_on, hand_in, outcome, set, sound_hint, start_job, text_of,
}

with test_tabs

test "a drive whose flat top and bottom are both on the screen is trusted" {
  (time, slope, level) = each(
    ("5 µs", "Rising", "8.00 V"),
    ("5 µs", "Rising", "6.00 V"),
    ("5 µs", "Falling", "4.00 V"),
    ("2 µs", "Rising", "500 mV"),
  )
  tab = start_job("Motor drive", settings: [
    ("Probe", "×10"),
    ("Time/div", time),
    ("Slope", slope),
    ("Level", level),
  ])
  tab.click("Show hints")
  expect text_of(tab, "#hint") == sound_hint
  hand_in(tab, 0, 213)
  expect outcome(tab) == "Trusted | 10.7 V | 10.7 V"
}

test "a drive whose top is 1.16% short is out of view" {
  tab = start_job("Motor drive", settings: [
    ("Probe", "×10"), ("Time/div", "1 µs"), ("Slope", "Rising"), ("Level", "500 mV"),
  ])
  tab.click("Show hints")
  hand_in(tab, 0, 211)
  expect outcome(tab) == "Flagged | 10.6 V | 10.7 V"
  expect findings_on(tab) == "Out of view: Time/div at 1 µs"
}

test "a drive that never shows its bottom is blamed on Slope, if the other slope is sound" {
  tab = start_job("Motor drive", settings: [
    ("Probe", "×10"), ("Time/div", "2 µs"), ("Slope", "Rising"), ("Level", "8.00 V"),
  ])
  tab.click("Show hints")
  expect text_of(tab, ".lit .name") == "Slope"
  tab.click("Falling")
  expect text_of(tab, "#hint") == sound_hint
  tab.click("Rising")
  hand_in(tab, 0, 213)
  expect findings_on(tab) == "Out of view: Slope at Rising"
}

test "a note whose bottom is 0.1% short is trusted" {
  tab = start_job("Guitar pedal", settings: [
    ("Volts/div", "1 V"), ("Time/div", "200 µs"), ("Level", "−2.10 V"),
  ])
  hand_in(tab, -214, 261)
  expect outcome(tab) == "Trusted | 4.75 V | 4.75 V"
}

test "a note whose bottom is 1.16% short is out of view" {
  tab = start_job("Guitar pedal", settings: [
    ("Volts/div", "1 V"), ("Time/div", "200 µs"), ("Level", "−2.00 V"),
  ])
  hand_in(tab, -209, 261)
  expect outcome(tab) == "Flagged | 4.70 V | 4.75 V"
  expect findings_on(tab) == "Out of view: Slope at Rising"
}

fn top_and_bottom(tab: BrowserTab) -> (Int?, Int?) {
  (drawn_heights(tab).max(), drawn_heights(tab).min())
}

test "a ripple that's drawn 4.5% short is blamed on Time/div, whatever the cursors read" {
  (a, expected) = each((51, "Misled | 106 mV | 112 mV"), (52, "Flagged | 107 mV | 112 mV"))
  tab = start_job("Ripple", settings: [
    ("Coupling", "AC"), ("Volts/div", "100 mV"), ("Time/div", "10 ms"),
  ])
  expect top_and_bottom(tab) == (52, -55)
  hand_in(tab, a, -55)
  expect outcome(tab) == expected
  expect findings_on(tab) == "Missed a peak: Time/div at 10 ms"
}

test "the hint for a ripple that's drawn 4.5% short lights Time/div" {
  tab = start_job("Ripple", settings: [
    ("Coupling", "AC"), ("Volts/div", "100 mV"), ("Time/div", "10 ms"),
  ])
  tab.click("Show hints")
  expect text_of(tab, ".lit .name") == "Time/div"
  set(tab, "Time/div", "5 ms")
  expect text_of(tab, "#hint") == sound_hint
}

test "on a faster sweep, cursors just inside the ripple are trusted" {
  tab = start_job("Ripple", settings: [
    ("Coupling", "AC"), ("Volts/div", "100 mV"), ("Time/div", "5 ms"),
  ])
  expect top_and_bottom(tab) == (52, -58)
  hand_in(tab, 51, -57)
  expect outcome(tab) == "Trusted | 108 mV | 112 mV"
}

test "cursors just inside a ripple that's drawn 2.7% short are trusted" {
  tab = start_job("Ripple", settings: [
    ("Coupling", "AC"), ("Volts/div", "50 mV"), ("Time/div", "10 ms"), ("Level", "10.0 mV"),
  ])
  expect top_and_bottom(tab) == (102, -116)
  hand_in(tab, 101, -115)
  expect outcome(tab) == "Trusted | 108 mV | 112 mV"
}
