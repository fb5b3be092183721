import test_tabs { open_tab }
import ./helpers { dial, number_in, set, shown_on, start_job, turn, turn_to }

with test_tabs

test "a knob turns by its buttons and keys, and stops at its ends" {
  tab = open_tab("/")
  tab.click("Lower Volts/div")
  expect shown_on(tab, "Volts/div") == "500 mV"
  turn(tab, "Volts/div", 11)
  expect shown_on(tab, "Volts/div") == "5 V" and tab.is_disabled("Raise Volts/div")
  tab.press("home")
  expect shown_on(tab, "Volts/div") == "1 mV" and tab.is_disabled("Lower Volts/div")
}

test "the right and left arrows turn a knob, and an arrow with Ctrl, Alt or Meta doesn't" {
  tab = start_job("Test tone")
  for (key, shown) in [
    ("right", "1 ms"), ("left", "500 µs"), ("left", "200 µs"), ("ctrl+up", "200 µs"),
    ("alt+up", "200 µs"), ("meta+up", "200 µs"),
  ] {
    tab.press_in(dial("Time/div"), key)
    expect shown_on(tab, "Time/div") == shown
  }
}

test "a knob follows a drag there and back, until it's let go" {
  tab = open_tab("/")
  tab.point_at(dial("Time/div"), 25.0, 25.0)
  tab.pointer_down()
  tab.point_at(dial("Time/div"), 25.0, -19.0)
  expect shown_on(tab, "Time/div") == "2 ms"
  tab.point_at(dial("Time/div"), 25.0, 25.0)
  tab.pointer_up()
  tab.point_at(dial("Time/div"), 45.0, 25.0)
  expect shown_on(tab, "Time/div") == "500 µs"
}

test "an interrupted touch lets go of the knob" {
  tab = open_tab("/")
  tab.finger_down(dial("Position"), 25.0, 25.0)
  tab.finger_move(dial("Position"), 65.0, 25.0)
  tab.cancel_touch()
  tab.point_at(dial("Position"), 10.0, 25.0)
  expect shown_on(tab, "Position") == "1.00 div"
}

test "small turns of the wheel add up to a click" {
  tab = open_tab("/")
  tab.scroll_by(dial("Time/div"), 0.0, -25.0)
  expect shown_on(tab, "Time/div") == "500 µs"
  tab.scroll_by(dial("Time/div"), 0.0, -25.0)
  expect shown_on(tab, "Time/div") == "1 ms"
}

test "turning up a Level that's already beyond the knob's reach doesn't lower it" {
  tab = open_tab("/")
  set(tab, "Volts/div", "200 mV")
  turn(tab, "Level", 1)
  expect shown_on(tab, "Level") == "3.20 V"
}

type Gesture = key | wheel | drag

// Level is the one setting that can lie between its knob's clicks, or beyond its ends.
test "Level goes the way that it's turned, or stays at its end, at every scale" {
  set_time_limit(120s)
  (gesture, way, side) = (each(Gesture.all), each(-1, 1), each(-1, 1))
  tab = start_job("Test tone")
  for rescale in -9..=2 {
    // The wheel and a drag need Chromium, which is slow, so they get one scale of each kind.
    if gesture != :key and rescale is not -3 | 0 | 1 { continue }
    turn_to(tab, "Level", 13 * side)
    turn(tab, "Volts/div", rescale)
    (before, is_at_end) = (number_in(shown_on(tab, "Level")), rescale <= -3 and way == side)
    match gesture {
      :key => turn(tab, "Level", way)
      :wheel => tab.scroll_by(dial("Level"), 0.0, F64(-50 * way))
      :drag => {
        tab.point_at(dial("Level"), 25.0, 25.0)
        tab.pointer_down()
        tab.point_at(dial("Level"), 25.0, F64(25 - 4 * way))
        tab.pointer_up()
      }
    }

    moved = F64(way) * (number_in(shown_on(tab, "Level")) - before)
    expect if is_at_end { moved == 0.0 } else { moved > 0.0 }
    turn(tab, "Volts/div", -rescale)
  }
}
