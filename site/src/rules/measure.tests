import ./log { Amount }
import ./settings { scales }
import ./shapes
import ./signal { microsecond, millisecond, millivolt, volt }

test "the cursors read through the scales and the multiplier, whichever way round they are" {
  settings = Settings { ..scales(50 * millivolt, 200 * microsecond), multiplier: :x10 }
  cursors = each(Cursors { a: -30, b: 220 }, Cursors { a: 220, b: -30 })
  expect Quantity.width.reading(settings, cursors) == 500 * microsecond
  expect Quantity.frequency.reading(settings, cursors) == 2_000_000
  expect Quantity.peak_to_peak.reading(settings, cursors) == 1250 * millivolt
}

test "cursors read nothing only when they're together" (quantity: Quantity, settings: Settings) {
  expect quantity.reading(settings, Cursors { a: 7, b: 7 }) is none
  expect quantity.reading(settings, Cursors { a: 7, b: 8 }) is some(reading) and reading > 0
}

test "the truth comes from the signal alone" {
  servo = shapes.pulse(20 * millisecond, 1500 * microsecond, volt, 5 * volt)
  expect Quantity.all.map(quantity => quantity.truth(servo)) == [50_000, 4_000_000, 1_500_000]
}

test "a frequency is Cycles over the cursors' time, and nothing else that they read heeds it" {
  settings = Settings { ..scales(volt, millisecond), cycles: 5 }
  readings = Quantity.all.map(quantity => quantity.reading(settings, Cursors { a: 0, b: 580 }))
  expect readings == [some(862_068), some(5800 * millivolt), some(5800 * microsecond)]
}

test "the logbook can hold whatever the cursors read" (quantity: Quantity, settings: Settings) {
  (first, last) = quantity.reach()
  reading = quantity.reading(settings, Cursors { a: first, b: each(first + 1, last) })
  expect reading is some(amount) and Amount.of(amount) is not none
}
