import test_tabs { BrowserTab, css, wait }
import ./helpers {
  drawn_heights, findings_on, hand_in, open_job, outcome, points_of, set, start_job, text_of,
}

with test_tabs

// With these, the kick hops from its first ring to its third.
const hopping: [(Str, Str)] = [
  ("Probe", "×100"), ("Mode", "Normal"), ("Volts/div", "50 V"), ("Time/div", "2 µs"),
  ("Level", "20.0 V"),
]

// The highest point of the bright sweep, and of the faint one.
fn peaks(tab: BrowserTab) -> (Int?, Int?) {
  (drawn_heights(tab).max(), points_of(tab, ".faint").map(point => point.1).max())
}

const first_ring = (some(365), some(90))
const third_ring = (some(90), some(365))

test "a kick that says Triggered hops between two rings, and Stop holds either" {
  tab = start_job("Relay kick", settings: hopping)
  expect text_of(tab, "#trigger-state") == "Triggered" and peaks(tab) == first_ring
  wait(600ms)
  expect text_of(tab, "#trigger-state") == "Triggered" and peaks(tab) == third_ring
  tab.click("Stop")
  wait(400ms)
  expect peaks(tab) == third_ring
  tab.click("Run")
  wait(400ms)
  expect peaks(tab) == first_ring
}

test "the right number from a hopping kick is flagged, until Holdoff or Level steadies it" {
  (knob, setting, grade, found) = each(
    ("Holdoff", "Off", "Flagged", "Unsteady: Holdoff at Off"),
    ("Holdoff", "1 ms", "Trusted", ""),
    ("Level", "100 V", "Trusted", ""),
  )
  tab = start_job("Relay kick", settings: hopping)
  set(tab, knob, setting)
  hand_in(tab, 365, -257)
  expect outcome(tab) == "{grade} | 311 V | 311 V" and findings_on(tab) == found
  expect tab.count(css(".faint")) == if setting == "Off" { 1 } else { 0 }
}

test "the bright sweep is judged, and the debrief stays on it" {
  (waited, bright, found) = each(
    (0ms, first_ring, "Clipped: Position at 1.00 div | Unsteady: Holdoff at Off"),
    (600ms, third_ring, "Unsteady: Holdoff at Off"),
  )
  tab = start_job("Relay kick", settings: hopping)
  wait(waited)
  set(tab, "Position", "1.00 div")
  tab.click("Hand in")
  expect findings_on(tab) == found

  // The clock runs on while another job is open.
  open_job(tab, "Sonar")
  wait(500ms)
  open_job(tab, "Relay kick")
  set(tab, "Position", "0.00 div")
  expect peaks(tab) == bright
  set(tab, "Holdoff", "1 ms")
  expect drawn_heights(tab).max() == 365 and tab.count(css(".faint")) == 0
}
