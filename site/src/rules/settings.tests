import ./signal { microsecond, millisecond, volt }

test "the scale knobs stop at their ends" {
  var settings = scales(volt, millisecond)
  settings.turn_volts(-3)
  settings.turn_time(-1)
  expect (settings.sensitivity(), settings.time_per_division()) == (millivolt, 100)
  settings.turn_volts(99)
  settings.turn_time(99)
  expect (settings.sensitivity(), settings.time_per_division()) == (5 * volt, 50 * millisecond)
}

test "a division holds a whole number of samples at every speed" {
  settings = Settings { volts_step: 0, time_step: each(0..=last_time_step) }
  expect settings.sample_interval() * 25 == settings.time_per_division()
}

test "the multiplier changes the labels, and moves nothing" {
  settings = Settings { ..scales(200 * millivolt, microsecond), level: 300 * millivolt }
  times_ten = Settings { ..settings, multiplier: :x10 }
  expect (times_ten.volts_per_division(), times_ten.shown_level()) == (2 * volt, 3 * volt)
  expect settings.level_height() == 150 and times_ten.level_height() == 150
}

test "the level keeps its voltage when the scale changes" {
  var settings = scales(volt, millisecond)
  settings.turn_level(15)
  settings.turn_volts(settings.volts_step - 1)
  expect (settings.shown_level(), settings.level_clicks()) == (1500 * millivolt, 30)
}

test "one click brings back a level that was left far off the screen" {
  var settings = Settings { ..scales(millivolt, millisecond), level: 5 * volt }
  settings.turn_level(settings.level_clicks() - 1)
  expect settings.level == 7900
}

test "Delay clicks by half a division, from −10 to 100 of them" {
  var settings = Settings { volts_step: 0, time_step: each(0..=last_time_step) }
  for (to, halves) in [(-21, -20), (-1, -1), (0, 0), (7, 7), (201, 200)] {
    settings.turn_delay(to)
    expect 2 * settings.delay_time() == halves * settings.time_per_division()
    expect settings.delay_clicks() == halves
  }
}

test "when Time/div changes, a negative Delay keeps its divisions, and a positive one its time" {
  (clicks, kept) = each((-10, -millisecond), (10, 2500 * microsecond))
  var settings = scales(volt, 500 * microsecond)
  settings.turn_delay(clicks)
  settings.turn_time(settings.time_step - 1)
  expect settings.delay_time() == kept
}

test "one click brings back a Delay that was left beyond its knob's end" {
  var settings = Settings { ..scales(volt, microsecond), delay: :after(millisecond) }
  expect (settings.delay_time(), settings.delay_clicks()) == (millisecond, 200)
  settings.turn_delay(settings.delay_clicks() - 1)
  expect settings.delay_time() == 99_500
}
