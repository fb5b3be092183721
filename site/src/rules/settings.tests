import ./signal { microsecond, volt }

test "a division holds a whole number of samples at every speed" {
  settings = Settings { volts_step: 0, time_step: each(0..=last_time_step) }
  expect settings.sample_interval() * 25 == settings.time_per_division()
}

test "the multiplier changes the labels, and moves nothing" {
  settings = Settings { ..scales(200 * millivolt, microsecond), level: 300 * millivolt }
  times_ten = Settings { ..settings, multiplier: :x10 }
  expect (times_ten.volts_per_division(), times_ten.shown_level()) == (2 * volt, 3 * volt)
  expect settings.level_height() == 150 and times_ten.level_height() == 150
}
