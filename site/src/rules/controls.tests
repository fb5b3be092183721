import ./settings { scales }
import ./signal { microsecond, millisecond, millivolt, volt }

test "the scale knobs stop at their ends" {
  var settings = scales(volt, millisecond)
  settings = turned(settings, :volts, -3)
  settings = turned(settings, :time, -1)
  expect (settings.sensitivity(), settings.time_per_division()) == (millivolt, 100)
  settings = turned(settings, :volts, 99)
  settings = turned(settings, :time, 99)
  expect (settings.sensitivity(), settings.time_per_division()) == (5 * volt, 50 * millisecond)
}

test "the level keeps its voltage when the scale changes" {
  var settings = scales(volt, millisecond)
  settings = turned(settings, :level, 15)
  settings = turned(settings, :volts, settings.volts_step - 1)
  expect (settings.shown_level(), click_of(:level, settings)) == (1500 * millivolt, 30)
}

test "one click brings back a level that was left far off the screen" {
  var settings = Settings { ..scales(millivolt, millisecond), level: 5 * volt }
  settings = turned(settings, :level, click_of(:level, settings) - 1)
  expect settings.level == 7900
}

test "Delay clicks by half a division, from −10 to 100 of them" {
  var settings = Settings { volts_step: 0, time_step: each(0..=last_time_step) }
  for (to, halves) in [(-21, -20), (-1, -1), (0, 0), (7, 7), (201, 200)] {
    settings = turned(settings, :delay, to)
    expect 2 * settings.delay_time() == halves * settings.time_per_division()
    expect click_of(:delay, settings) == halves
  }
}

test "when Time/div changes, a negative Delay keeps its divisions, and a positive one its time" {
  (clicks, kept) = each((-10, -millisecond), (10, 2500 * microsecond))
  var settings = scales(volt, 500 * microsecond)
  settings = turned(settings, :delay, clicks)
  settings = turned(settings, :time, settings.time_step - 1)
  expect settings.delay_time() == kept
}

test "one click brings back a Delay that was left beyond its knob's end" {
  var settings = Settings { ..scales(volt, microsecond), delay: :after(millisecond) }
  expect (settings.delay_time(), click_of(:delay, settings)) == (millisecond, 200)
  settings = turned(settings, :delay, click_of(:delay, settings) - 1)
  expect settings.delay_time() == 99_500
}

test "a control is at the click that it was turned to, or else at its end" (settings: Settings) {
  (control, past) = (each(Control.all), each(-1, 0, 1))
  for (end, way) in [(control.first, -1), (control.last, 1)] {
    expect click_of(control, turned(settings, control, end + past * way))
      == end + min(past, 0) * way
  }
}
