// With seed 7, the tone's period is 1.161 ms, the motor's drive is 10.672 V, the sonar's period is
// 39.33 µs, the servo's pulse is 1.681 ms and the glitch is 3.817 µs.
import test_tabs { css, wait }
import ./helpers {
  drawn_heights, findings_on, hand_in, open_job, outcome, place_cursors, set, shown_on, start_job,
  text_of,
}

with test_tabs

test "a steady trace and careful cursors are trusted" {
  tab = start_job("Test tone", settings: [("Level", "0 V")])
  hand_in(tab, 250, 480)
  expect outcome(tab) == "Trusted | 870 Hz | 861 Hz" and tab.count(css(".finding")) == 0
  expect text_of(tab, "#error") == "That's 1.0% high, and 5% is allowed."
}

test "the example in README.md is trusted" {
  tab = start_job("Test tone", settings: [("Level", "0 V")])
  place_cursors(tab, 0, 232)
  expect (shown_on(tab, "Cursor A"), shown_on(tab, "Cursor B")) == ("0 s", "1.16 ms")
  tab.click("Hand in")
  expect outcome(tab) == "Trusted | 862 Hz | 861 Hz"
}

test "the same right number is flagged if the trace was clipped" {
  tab = start_job("Test tone", settings: [("Level", "0 V"), ("Volts/div", "200 mV")])
  hand_in(tab, 250, 480)
  expect outcome(tab) == "Flagged | 870 Hz | 861 Hz"
  expect findings_on(tab) == "Clipped: Volts/div at 200 mV"
  expect tab.has_text(css(".finding"), "ran 5.40 div past the edge")
  expect text_of(tab, ".lit .name") == "Volts/div"
}

test "the right number is flagged if the trace was undersampled" {
  tab = start_job("Sonar")
  hand_in(tab, 250, 254)
  expect outcome(tab) == "Flagged | 25.0 kHz | 25.4 kHz"
  expect findings_on(tab) == "Undersampled: Time/div at 1 ms"
  expect tab.has_text(css(".finding"), "Sampling at 25 kHz can't follow a wave of 25.4 kHz")
}

test "a wrong multiplier misleads by ten times" {
  tab = start_job("Motor drive", settings: [("Level", "500 mV")])
  hand_in(tab, 213, 0)
  expect outcome(tab) == "Misled | 1.07 V | 10.7 V"
  expect findings_on(tab) == "Wrong multiplier: Probe at ×1"
  expect tab.has_text(css(".finding"), "really a ×10, so every voltage read 10 times too small")
}

test "cursors that are off are told how far apart they belonged" {
  tone = start_job("Test tone", settings: [("Level", "0 V")])
  hand_in(tone, 250, 714)
  expect outcome(tone) == "Misread | 431 Hz | 861 Hz"
  expect text_of(tone, ".remark")
    == "Your cursors were 2.00 cycles apart, and should span just one."

  servo = start_job("Servo", settings: [("Slope", "Rising")])
  hand_in(servo, 250, 750)
  expect text_of(servo, ".remark") == "Your cursors were 5.00 div apart, and should span 3.36 div."
}

test "every misleading setting is named" {
  tab = start_job("Ripple")
  tab.click("Hand in")
  expect findings_on(tab) == "Too flat: Coupling at DC | Not triggered: Coupling at DC"
  expect tab.texts(css(".finding p")) == [
    "The signal stood only 0.02 div tall, which is too little to read. "
      + "Set Coupling to AC, which takes away the steady voltage.",
    "No click of Level lay inside the signal's swing, so each sweep started somewhere different. "
      + "Set Coupling to AC, which takes away the steady voltage.",
  ]

  open_job(tab, "Motor drive")
  tab.click("Hand in")
  expect tab.has_text(css("#job-card"), "Turn Level up until it's well inside the signal's swing.")
  tab.click("Logbook")
  expect tab.texts(css("tbody td:last-child"))
    == ["Probe at ×1, Level at −500 mV", "Coupling at DC"]
}

test "the glitch is caught in Normal, on a falling slope" {
  tab = start_job("Glitch", settings: [
    ("Level", "2.00 V"), ("Time/div", "1 µs"), ("Mode", "Normal"), ("Slope", "Falling"),
  ])
  hand_in(tab, 0, 380)
  expect outcome(tab) == "Trusted | 3.80 µs | 3.82 µs"
}

test "the sweep that was handed in stays, and mending it afterward doesn't change the verdict" {
  tab = start_job("Test tone")
  wait(300ms)
  handed_in = drawn_heights(tab)
  hand_in(tab, 250, 480)
  wait(300ms)
  expect drawn_heights(tab) == handed_in and tab.is_disabled("Run")

  set(tab, "Level", "0 V")
  expect drawn_heights(tab) != handed_in and outcome(tab) == "Flagged | 870 Hz | 861 Hz"
}

test "a new signal starts the job afresh" {
  tab = start_job("Guitar pedal")
  first = drawn_heights(tab)
  set(tab, "Volts/div", "1 V")
  tab.click("Hand in")
  tab.click("Try a new signal")
  expect shown_on(tab, "Volts/div") == "200 mV" and drawn_heights(tab) != first
  expect tab.is_enabled("Hand in") and tab.is_focused(css("#job-card"))
}

test "a new signal for one job leaves another's verdict alone" {
  tab = start_job("Sonar")
  hand_in(tab, 250, 254)
  open_job(tab, "Servo")
  tab.click("Hand in")
  tab.click("Try a new signal")
  open_job(tab, "Sonar")
  expect outcome(tab) == "Flagged | 25.0 kHz | 25.4 kHz"
}

test "the job after the last is the first, and the last keeps its debrief" {
  tab = start_job("Reply")
  tab.click("Hand in")
  tab.click("Next job")
  expect text_of(tab, "#job-card h2") == "Test tone"
  open_job(tab, "Reply")
  expect outcome(tab) == "Misled | 250 µs | 76.0 µs"
}

test "nothing can be handed in from a blank screen, or from cursors that lie together" {
  tab = start_job("Test tone")
  tab.click("Normal")
  expect tab.is_disabled("Hand in")
  tab.click("Auto")
  place_cursors(tab, 750, 750)
  expect tab.is_disabled("Hand in")
}

test "a double click on Hand in doesn't skip the debrief" {
  tab = start_job("Servo", settings: [("Slope", "Rising")])
  tab.point_at("Hand in", 30.0, 15.0)
  tab.double_click("Hand in")
  expect outcome(tab) == "Misread | 2.50 ms | 1.68 ms"
  tab.double_click("Next job")
  expect text_of(tab, "#job-card h2") == "Ripple" and tab.is_enabled("Hand in")
}
