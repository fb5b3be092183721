// With seed 7, Remote's first pulse is 1.691 ms wide, and Reply's fifth is 76.0 µs.
import test_tabs { BrowserTab, css, wait }
import ./helpers {
  drawn_heights, findings_on, hand_in, outcome, points_of, set, shown_on, sound_hint, start_job,
  text_of, turn, turn_to,
}
import ./rules/jobs { Job }

with test_tabs

const more_holdoff = "Turn Holdoff up until the trace stands still."

// Where each pulse that starts on the screen has its first sample above halfway.
fn rises(tab: BrowserTab) -> List<Int> {
  points = points_of(tab, ".trace")
  List
    .filled_by(260, i => i)
    .filter(i => points[i].1 < 125 <= points[i + 1].1)
    .map(i => points[i + 1].0)
}

test "Remote hops through four sweeps in order, under three times a second" {
  tab = start_job("Remote")
  signal = Job.remote.source(7).signal
  wait(200ms)
  for ms in [0, 6, 12, 18, 0] {
    // 2.6 V is crossed 500 ns into a pulse, samples are 20 µs apart, and a point is 20 mV.
    expected = List.filled_by(
      261,
      i => (signal.voltage_at(1_000_000 * ms + 500 + 20_000 * (i - 10)) + 10_000) / 20_000,
    )
    expect drawn_heights(tab) == expected and tab.count(css(".faint")) == 3
    expect text_of(tab, "#trigger-state") == "Triggered"
    wait(400ms)
  }
}

test "stopping on Remote's first pulse doesn't make it trusted, and Holdoff does" {
  (holdoff, grade, found, faint) =
    each(("Off", "Flagged", "Unsteady: Holdoff at Off", 3), ("20 ms", "Trusted", "", 0))
  tab = start_job("Remote")
  tab.click("Stop")
  set(tab, "Holdoff", holdoff)
  wait(600ms)
  expect rises(tab) == [0, 600, 900] and tab.count(css(".faint")) == faint
  hand_in(tab, 0, 338)
  expect outcome(tab) == "{grade} | 1.69 ms | 1.69 ms" and findings_on(tab) == found
}

test "the hint turns Holdoff toward the nearest click that steadies Remote" {
  tab = start_job("Remote", seed: each(1, 7))
  tab.click("Show hints")
  less_holdoff = "Turn Holdoff down until the trace stands still."
  for (ms, hint) in [
    (19, more_holdoff),
    (20, sound_hint),
    (44, sound_hint),
    (45, less_holdoff),
    (64, more_holdoff),
    (65, sound_hint),
  ] {
    turn_to(tab, "Holdoff", ms)
    expect shown_on(tab, "Holdoff") == "{ms} ms" and text_of(tab, "#hint") == hint
    expect text_of(tab, ".lit .name") == if hint == sound_hint { "" } else { "Holdoff" }
  }
}

test "a slow sweep can steady Remote, or be too long for Holdoff to" {
  (time, found, logged) = each(
    ("2 ms", "Undersampled: Time/div at 2 ms", "Time/div at 2 ms"),
    ("10 ms", "Unsteady: Time/div at 10 ms | Undersampled: Time/div at 10 ms", "Time/div at 10 ms"),
  )
  tab = start_job("Remote", settings: [("Time/div", time)])
  tab.click("Hand in")
  expect findings_on(tab) == found
  tab.click("Logbook")
  expect text_of(tab, "tbody td:last-child") == logged
}

test "a sweep that's too long for Holdoff to help is explained" {
  tab = start_job("Remote", settings: [("Time/div", "10 ms")])
  tab.click("Hand in")
  expect tab.texts(css(".finding p"))[0]
    == "The sweeps were triggered at 2 different points of the signal, and ended too late for "
      + "Holdoff to help. Turn Time/div down to look more closely."
}

test "Reply hops between its first pulse and its fourth, and is only unsteady" {
  tab = start_job("Reply")
  expect rises(tab) == [0, 400, 800]
  wait(600ms)
  expect rises(tab) == [0, 600] and tab.count(css(".faint")) == 1
  tab.click("Hand in")
  expect text_of(tab, ".finding")
    == "Unsteady: Holdoff at Off The sweeps were triggered at 2 different points of the signal. {more_holdoff}"
}

test "once Reply is steady, its fifth pulse needs Delay" {
  tab = start_job("Reply", settings: [("Holdoff", "1 ms")])
  tab.click("Show hints")
  expect text_of(tab, "#hint") == "Turn Delay up to look later."
  tab.click("Hand in")
  expect findings_on(tab) == "Out of view: Delay at 0 s"
}

test "with 800 µs of Delay, Reply is trusted with or without Holdoff" {
  tab = start_job("Reply", settings: [("Holdoff", each("Off", "1 ms")), ("Delay", "800 µs")])
  expect rises(tab) == [200]
  expect tab.count(css(".trigger-place .pointer")) == 1
  hand_in(tab, 200, 352)
  expect shown_on(tab, "Cursor A") == "900 µs" and outcome(tab) == "Trusted | 76.0 µs | 76.0 µs"
}

test "Reply's Delay keeps its time on a faster sweep, even beyond the knob's end" {
  tab = start_job("Reply", settings: [("Holdoff", "1 ms"), ("Delay", "800 µs")])
  tab.click("Show hints")
  set(tab, "Time/div", "20 µs")
  expect shown_on(tab, "Delay") == "800 µs" and rises(tab) == [500]
  expect text_of(tab, "#hint") == sound_hint

  set(tab, "Time/div", "5 µs")
  turn(tab, "Delay", 1)
  expect shown_on(tab, "Delay") == "800 µs" and tab.is_disabled("Raise Delay")
  tab.click("Hand in")
  expect findings_on(tab) == "Out of view: Time/div at 5 µs"
  expect tab.has_text(css(".finding"), "lasted only 50 µs, and no click of Delay would show it all")
  turn(tab, "Delay", -1)
  expect shown_on(tab, "Delay") == "497.5 µs"
}

// The left and the width of each shaded pulse.
fn shaded(tab: BrowserTab, picture: Str) -> List<(Int, Int)> {
  List.filled_by(tab.count(css("{picture} .asked")), i => {
    band = css("{picture} > rect.asked:nth-of-type({i + 1})")
    [left, width] = ["x", "width"].filter_map(name => tab.attribute(band, name)?.to_int())
      else panic("it's a rectangle")
    (left, width)
  })
}

test "the debrief shades the asked pulse in the whole burst, and on the screen if it's there" {
  tab = start_job("Reply", settings: [("Delay", "800 µs")])
  expect tab.count(css(".asked")) == 0
  tab.click("Hand in")
  expect text_of(tab, "figcaption span")
    == "1.17 ms of real signal | 147 samples of yours | The pulse that you were asked for"

  // The close-up is 520 wide, and starts 97.6 µs before the burst.
  expect shaded(tab, ".close-up svg") == [(442, 34)] and shaded(tab, "#display") == [(200, 152)]
  for (delay, on_screen) in [("950 µs", [(-40, 92)]), ("425 µs", [(950, 50)])] {
    set(tab, "Delay", delay)
    expect shaded(tab, "#display") == on_screen
  }

  set(tab, "Delay", "0 s")
  expect shaded(tab, "#display") == [] and shaded(tab, ".close-up svg") == [(442, 34)]
}

test "each of Remote's first pulses is shaded, and a later sweep's first pulse isn't" {
  tab = start_job("Remote")
  wait(600ms)
  tab.click("Hand in")
  expect shaded(tab, "#display") == [] and shaded(tab, ".close-up svg").size == 1
  set(tab, "Time/div", "5 ms")
  set(tab, "Holdoff", "70 ms")
  expect shaded(tab, "#display") == [(0, 34), (900, 34)]
}

test "a job without a burst has nothing shaded" {
  tab = start_job("Servo")
  tab.click("Hand in")
  expect tab.count(css(".asked, .pointed-out")) == 0
}
