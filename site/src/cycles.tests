// With the seed 7, Test tone is really 861 Hz, and Sonar 25.4 kHz.
import test_tabs { BrowserTab, css }
import ./helpers {
  dial, drawn_heights, findings_on, hand_in, open_job, outcome, place_cursors, set, shown_on,
  sound_hint, start_job, text_of, turn,
}

with test_tabs

fn reading_on(tab: BrowserTab) -> Text { text_of(tab, ".answer p") }

fn logbook_of(tab: BrowserTab) -> Text {
  tab.reload()
  tab.click("Logbook")
  text_of(tab, "tbody tr:has(strong)")
}

test "Cycles clicks from 1 to 20, and leaves the trace and Δ alone" {
  tab = start_job("Test tone", settings: [("Level", "0 V"), ("Time/div", "1 ms"), ("Cycles", "1")])
  place_cursors(tab, 0, 580)
  drawn = drawn_heights(tab)
  for (clicks, shown) in [(0, "1"), (-1, "1"), (1, "2"), (18, "20"), (1, "20")] {
    turn(tab, "Cycles", clicks)
    expect shown_on(tab, "Cycles") == shown
    expect drawn_heights(tab) == drawn and text_of(tab, "#gap") == "Δ 5.80 ms"
  }
}

test "five cycles are timed together, trusted and logged" {
  tab = start_job("Test tone", settings: [("Level", "0 V"), ("Time/div", "1 ms"), ("Cycles", "5")])
  place_cursors(tab, 0, 580)
  expect text_of(tab, "#gap") == "Δ 5.80 ms"
  expect reading_on(tab) == "Frequency, by your cursors over 5 cycles | 862 Hz"
  tab.click("Hand in")
  expect outcome(tab) == "Trusted | 862 Hz | 861 Hz"
  expect logbook_of(tab) == "1 Test tone 862 Hz 861 Hz Trusted"
}

test "a miscount is misread, and the remark gives the counts that were handed in" {
  (cycles, card, answer, against) = each(
    (4, "Frequency, by your cursors over 4 cycles", "690 Hz", "Cycles was 4"),
    (1, "Frequency, by your cursors", "172 Hz", "should span just one"),
  )
  tab = start_job("Test tone", settings: [
    ("Level", "0 V"),
    ("Time/div", "1 ms"),
    ("Cycles", "{cycles}"),
  ])
  place_cursors(tab, 0, 580)
  expect reading_on(tab) == "{card} | {answer}"
  tab.click("Hand in")
  turn(tab, "Cycles", each(0, 3))
  expect outcome(tab) == "Misread | {answer} | 861 Hz"
  expect text_of(tab, ".remark") == "Your cursors were 5.00 cycles apart, and {against}."
}

test "a cycle that's too narrow by itself can be timed with others" {
  (cycles, b, grade, found) = each(
    (1, 58, "Flagged", "Too narrow: Time/div at 2 ms"),
    (2, 116, "Trusted", ""),
    (10, 580, "Trusted", ""),
  )
  tab = start_job("Test tone", settings: [
    ("Level", "0 V"),
    ("Time/div", "2 ms"),
    ("Cycles", "{cycles}"),
  ])
  place_cursors(tab, 0, b)
  tab.click("Hand in")
  expect outcome(tab) == "{grade} | 862 Hz | 861 Hz" and findings_on(tab) == found
}

test "cycles that don't fit are out of view, until Time/div is turned up" {
  tab = start_job("Test tone", settings: [
    ("Level", "0 V"), ("Time/div", "500 µs"), ("Cycles", "4"),
  ])
  place_cursors(tab, 0, 929)
  expect text_of(tab, "#hint, #reading") == "{sound_hint} | 861 Hz"
  set(tab, "Cycles", "5")
  expect text_of(tab, "#hint, .lit .name") == "Turn Time/div up to fit more in. | Time/div"
  set(tab, "Time/div", "1 ms")
  expect text_of(tab, "#hint") == sound_hint
  set(tab, "Time/div", "500 µs")
  tab.click("Hand in")
  expect findings_on(tab) == "Out of view: Time/div at 500 µs"
}

test "a count that no Time/div suits is blamed on Cycles" {
  tab = start_job("Test tone", settings: [("Level", "0 V"), ("Time/div", "2 ms"), ("Cycles", "17")])
  place_cursors(tab, 0, 987)
  expect text_of(tab, "#hint, #reading") == "{sound_hint} | 861 Hz"
  set(tab, "Cycles", "18")
  expect text_of(tab, "#hint, .lit .name") == "Turn Cycles down until they all fit. | Cycles"
  tab.click("Hand in")
  expect findings_on(tab) == "Out of view: Cycles at 18"
  expect logbook_of(tab) == "1 Test tone 912 Hz 861 Hz Misled Cycles at 18"
}

test "ten of the sonar's cycles are trusted" {
  tab = start_job("Sonar", settings: [("Time/div", "50 µs"), ("Cycles", "10")])
  hand_in(tab, 0, 787)
  expect outcome(tab) == "Trusted | 25.4 kHz | 25.4 kHz"
}

test "Cycles is kept, put back and reset with its own job, and can't change a verdict" {
  tab = start_job("Test tone", settings: [("Level", "0 V"), ("Time/div", "1 ms"), ("Cycles", "5")])
  place_cursors(tab, 0, 580)
  tab.click("Hand in")
  set(tab, "Cycles", "7")
  expect outcome(tab) == "Trusted | 862 Hz | 861 Hz"
  tab.click("Put back my settings")
  expect shown_on(tab, "Cycles") == "5"
  open_job(tab, "Sonar")
  expect shown_on(tab, "Cycles") == "1"
  open_job(tab, "Servo")
  expect tab.count(dial("Cycles")) == 0
  open_job(tab, "Test tone")
  expect shown_on(tab, "Cycles") == "5"
  tab.click("Try a new signal")
  expect shown_on(tab, "Cycles") == "1"
}

test "the largest answer is logged, and outlasts a reload" {
  tab = start_job("Test tone", settings: [
    ("Level", "0 V"), ("Time/div", "100 ns"), ("Cycles", "20"),
  ])
  place_cursors(tab, 0, 1)
  tab.click("Hand in")
  expect outcome(tab) == "Misled | 20.0 GHz | 861 Hz"
  expect logbook_of(tab) == "1 Test tone 20.0 GHz 861 Hz Misled Time/div at 100 ns"
}
