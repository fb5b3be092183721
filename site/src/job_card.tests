import test_tabs { css, open_tab }
import ./helpers { open_job, place_cursors, set, shown_on, sound_hint, start_job, text_of, turn }

with test_tabs

test "the reading follows the cursors, and says when there's none" {
  tab = open_tab("/")
  expect text_of(tab, "#reading") == "400 Hz"
  place_cursors(tab, 750, 750)
  expect text_of(tab, "#reading") == "Move the cursors apart."
  tab.click("Normal")
  expect text_of(tab, "#reading") == "There's no trace to measure."
}

test "a voltage is measured by level cursors, through the multiplier" {
  tab = open_tab("/")
  open_job(tab, "Motor drive")
  expect text_of(tab, "#probe-tag") == "×10" and text_of(tab, "#reading") == "3.50 V"
  expect tab.attribute(css(".cursor-a line"), "y1") == "-350"
  tab.click("×10")
  set(tab, "Position", "−1.00 div")
  expect text_of(tab, "#reading") == "35.0 V" and shown_on(tab, "Cursor A") == "22.5 V"
}

test "each job keeps its own settings" {
  tab = open_tab("/")
  set(tab, "Time/div", "200 µs")
  open_job(tab, "Ripple")
  expect shown_on(tab, "Time/div") == "5 ms"
  open_job(tab, "Test tone")
  expect shown_on(tab, "Time/div") == "200 µs"
}

test "the first job's hints light the control to turn, until the trace is sound" {
  tab = open_tab("/")
  expect text_of(tab, "#hint") == "Turn Level down until it's well inside the signal's swing."
  expect text_of(tab, ".lit .name") == "Level"
  set(tab, "Level", "200 mV")
  expect text_of(tab, "#hint") == sound_hint
  expect tab.count(css(".lit")) == 0
}

test "later jobs give no hint until they're asked" {
  tab = open_tab("/")
  open_job(tab, "Ripple")
  expect tab.count(css("#hint, .lit")) == 0
  tab.click("Show hints")
  expect text_of(tab, ".lit .name") == "Coupling"
}

test "hints that were asked for stay on for a new signal" {
  tab = open_tab("/")
  open_job(tab, "Servo")
  tab.click("Show hints")
  tab.click("Hand in")
  tab.click("Try a new signal")
  expect text_of(tab, "#hint") == "Change Slope, so that the sweep starts on the first edge."
}

test "the hint for a kick whose first peak comes before the sweep lights Level" {
  tab = start_job("Relay kick", settings: [
    ("Probe", "×100"), ("Mode", "Normal"), ("Volts/div", "50 V"), ("Time/div", "2 µs"),
    ("Holdoff", "1 ms"), ("Level", "0 V"),
  ])
  tab.click("Show hints")
  expect text_of(tab, "#hint, .lit .name")
    == "Turn Level up, so that the very first rise crosses it. | Level"
  turn(tab, "Level", 1)
  expect shown_on(tab, "Level") == "5.00 V" and text_of(tab, "#hint") == sound_hint
}
