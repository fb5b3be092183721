import test_tabs { BrowserTab, css, wait }
import ./helpers {
  drawn_heights, findings_on, hand_in, open_job, outcome, points_of, start_job, text_of, turn,
}

with test_tabs

// This is 50 V and 2 µs a division, with Level at 20 V, so it hops from the first ring to the
// third.
fn hopping_kick() -> BrowserTab {
  tab = start_job("Relay kick")
  for key in ["×100", "Normal"] { tab.click(key) }
  turn(tab, "Volts/div", 2)
  turn(tab, "Time/div", -6)
  tab
}

// The highest point of the bright sweep, and of the faint one.
fn peaks(tab: BrowserTab) -> (Int?, Int?) {
  (drawn_heights(tab).max(), points_of(tab, ".faint").map(point => point.1).max())
}

const first_ring = (some(365), some(90))
const third_ring = (some(90), some(365))

test "a kick that says Triggered hops between two rings, and Stop holds either" {
  tab = hopping_kick()
  expect text_of(tab, "#trigger-state") == "Triggered" and peaks(tab) == first_ring
  wait(600ms)
  expect text_of(tab, "#trigger-state") == "Triggered" and peaks(tab) == third_ring
  tab.click("Stop")
  wait(400ms)
  expect peaks(tab) == third_ring
  tab.click("Run")
  wait(400ms)
  expect peaks(tab) == first_ring
}

test "the right number from a hopping kick is flagged, until Holdoff or Level steadies it" {
  (knob, clicks, grade, found) = each(
    ("Holdoff", 0, "Flagged", "Unsteady: Holdoff at Off"),
    ("Holdoff", 1, "Trusted", ""),
    ("Level", 16, "Trusted", ""),
  )
  tab = hopping_kick()
  turn(tab, knob, clicks)
  hand_in(tab, 365, -257)
  expect outcome(tab) == "{grade} | 311 V | 311 V" and findings_on(tab) == found
  expect tab.count(css(".faint")) == if clicks == 0 { 1 } else { 0 }
}

test "the bright sweep is judged, and the debrief stays on it" {
  (waited, bright, found) = each(
    (0ms, first_ring, "Clipped: Position at 1.00 div | Unsteady: Holdoff at Off"),
    (600ms, third_ring, "Unsteady: Holdoff at Off"),
  )
  tab = hopping_kick()
  wait(waited)
  turn(tab, "Position", 10)
  tab.click("Hand in")
  expect findings_on(tab) == found

  // The clock runs on while another job is open.
  open_job(tab, "Sonar")
  wait(500ms)
  open_job(tab, "Relay kick")
  turn(tab, "Position", -10)
  expect peaks(tab) == bright
  turn(tab, "Holdoff", 1)
  expect drawn_heights(tab).max() == 365 and tab.count(css(".faint")) == 0
}
