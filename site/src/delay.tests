// With seed 7, the servo's pulse is 1.681 ms wide, and the scope starts triggered on its end.
import test_tabs { css }
import ./helpers {
  findings_on, hand_in, outcome, points_of, set, shown_on, sound_hint, start_job, text_of, turn,
}

with test_tabs

test "with Delay at 0, the servo's missing pulse is blamed on Slope" {
  tab = start_job("Servo")
  tab.click("Hand in")
  expect findings_on(tab) == "Out of view: Slope at Falling"
}

test "a negative Delay shows the pulse that came before the trigger" {
  tab = start_job("Servo")
  turn(tab, "Delay", -10)
  expect shown_on(tab, "Delay") == "−2.5 ms" and text_of(tab, "#delay") == "Delay −2.5 ms"
  expect tab.attribute(css(".trigger-place"), "transform") == "translate(500 400)"

  // The pulse runs from 1.62 to 4.98 div, and samples are 0.04 div apart.
  high = points_of(tab, ".trace").filter(point => point.1 > 125)
  expect (high.first()?.0, high.last()?.0) == (164, 496)
  hand_in(tab, 162, 498)
  expect (shown_on(tab, "Cursor A"), shown_on(tab, "Cursor B")) == ("−1.69 ms", "−10.0 µs")
  expect outcome(tab) == "Trusted | 1.68 ms | 1.68 ms"
}

test "on a faster sweep the trigger stays in mid-screen, and the hint asks for less Delay" {
  tab = start_job("Servo", settings: [("Delay", "−2.5 ms")])
  tab.click("Show hints")
  set(tab, "Time/div", "200 µs")
  expect shown_on(tab, "Delay") == "−1 ms"
  expect points_of(tab, ".trace").last_where(point => point.1 >= 100)?.0 == 500
  expect text_of(tab, "#hint, .lit .name") == "Turn Delay down to look earlier. | Delay"

  turn(tab, "Delay", -8)
  expect shown_on(tab, "Delay") == "−1.8 ms" and text_of(tab, "#hint") == sound_hint
}

test "a Delay that hid the pulse is named in the debrief and the logbook" {
  tab = start_job("Servo", settings: [("Delay", "10.25 ms")])
  tab.click("Hand in")
  expect text_of(tab, ".finding")
    == "Out of view: Delay at 10.25 ms The sweep ended too soon to show all that you had to measure. Turn Delay up to look later."
  tab.click("Logbook")
  expect text_of(tab, "tbody td:last-child") == "Delay at 10.25 ms"
}
