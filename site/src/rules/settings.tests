import ./signal { microsecond, millisecond, volt }

test "the scale knobs stop at their ends" {
  var settings = scales(volt, millisecond)
  settings.turn_volts(-3)
  settings.turn_time(-1)
  expect (settings.sensitivity(), settings.time_per_division()) == (millivolt, 100)
  settings.turn_volts(99)
  settings.turn_time(99)
  expect (settings.sensitivity(), settings.time_per_division()) == (5 * volt, 50 * millisecond)
}

test "a division holds a whole number of samples at every speed" {
  settings = Settings { volts_step: 0, time_step: each(0..=last_time_step) }
  expect settings.sample_interval() * 25 == settings.time_per_division()
}

test "the multiplier changes the labels, and moves nothing" {
  settings = Settings { ..scales(200 * millivolt, microsecond), level: 300 * millivolt }
  times_ten = Settings { ..settings, multiplier: :x10 }
  expect (times_ten.volts_per_division(), times_ten.shown_level()) == (2 * volt, 3 * volt)
  expect settings.level_height() == 150 and times_ten.level_height() == 150
}

test "the level keeps its voltage when the scale changes" {
  var settings = scales(volt, millisecond)
  settings.turn_level(15)
  settings.turn_volts(settings.volts_step - 1)
  expect (settings.shown_level(), settings.level_clicks()) == (1500 * millivolt, 30)
}

test "one click brings back a level that was left far off the screen" {
  var settings = Settings { ..scales(millivolt, millisecond), level: 5 * volt }
  settings.turn_level(settings.level_clicks() - 1)
  expect settings.level == 7900
}
