import ./rules/controls { turned }
import ./rules/measure { Cursors, Quantity }
import ./rules/settings { scales }
import ./rules/shapes
import ./rules/signal { Signal, microsecond, millisecond, millivolt, second, volt }
import ./rules/trace { Source, swept }
import ./rules/verdict { judge }

fn told(signal: Signal, settings: Settings, quantity: Quantity) -> Text {
  trace = swept(Source { signal, probe: :x1 }, settings)
  given = judge(trace, quantity, Cursors { a: 0, b: 100 }) else panic("the cursors are apart")
  findings_of(given).map(it => "{it.setting}. {it.explanation}").join(" ")
}

// The glitch is 2 V tall and 4 µs wide, and comes twice a second.
fn told_of_glitch(settings: Settings) -> Text {
  told(shapes.pulse(500 * millisecond, 4 * microsecond, -volt, volt), settings, :width)
}

fn normal(sensitivity: Int, time_per_division: Int) -> Settings {
  Settings { ..scales(sensitivity, time_per_division), mode: :normal }
}

test "each bad setting is explained with its own figures" {
  expect told_of_glitch(normal(volt, microsecond)) == ""
  expect told_of_glitch(scales(volt, microsecond))
    == "Mode at Auto. Auto waits 50 ms for a crossing, but they come 500 ms apart."
  expect told_of_glitch(normal(5 * volt, microsecond))
    == "Volts/div at 5 V. The signal stood only 0.40 div tall, which is too little to read."
  expect told_of_glitch(normal(volt, 200))
    == "Time/div at 200 ns. The sweep lasted only 2 µs, and ended too soon to show it all."
  expect told_of_glitch(normal(volt, 5 * microsecond))
    == "Time/div at 5 µs. What you had to time was only 0.80 div wide, which is too little to read."
  expect told_of_glitch(normal(volt, 50 * microsecond))
    == "Time/div at 50 µs. Samples came 2 µs apart, but detail that lasts 4.00 µs needs one every 400 ns."
  expect told_of_glitch(Settings { ..normal(volt, microsecond), position: -35 })
    == "Position at −3.50 div. The signal ran 0.50 div past the edge of the screen, and was cut off flat."
  expect told_of_glitch(Settings { ..normal(volt, microsecond), slope: :falling })
    == "Slope at Falling. The sweep started too late to show all that you had to measure."
}

test "a level that's too high or too low is blamed, even if the signal is a rare one" {
  (level, shown) = each((2 * volt, "2.00 V"), (-2 * volt, "−2.00 V"))
  expect told_of_glitch(Settings { ..scales(volt, microsecond), level })
    == "Level at {shown}. The signal never crossed that level, so each sweep started somewhere different."
}

test "a multiplier that's too large is said to read too large" {
  chosen = Settings { ..scales(volt, millisecond), multiplier: :x100 }
  expect told(shapes.sine(millisecond, volt), chosen, :peak_to_peak)
    == "Probe at ×100. The probe is really a ×1, so every voltage read 100 times too large."
}

test "a wave is only called false if it had under two samples a cycle" {
  are_false = [79_999, 80_001].map(period => {
    told(shapes.sine(period, volt), scales(volt, millisecond), :frequency)
      .contains("a false, slower one")
  })

  expect are_false == [true, false]
}

test "a kick whose first peak comes before the sweep is blamed on Level, once it's steady" {
  kick = shapes.ringing_kick(second, 10 * microsecond, 3 * volt)
  expect told(kick, normal(volt, 2 * microsecond), :peak_to_peak)
    == "Holdoff at Off. The sweeps were triggered at 3 different points of the signal."
  expect told(kick, Settings { ..normal(volt, 2 * microsecond), holdoff_ms: 1 }, :peak_to_peak)
    == "Level at 0 V. The sweep started too late to show all that you had to measure."
}

test "a peak that fell between two samples is blamed on Time/div" {
  supply = shapes.rippling_supply(10 * millisecond, 12 * volt, 119 * millivolt)
  var chosen = Settings {
    ..scales(100 * millivolt, 10 * millisecond),
    coupling: :ac,
    level: 40 * millivolt,
  }

  expect told(supply, chosen, :peak_to_peak)
    == "Time/div at 10 ms. A peak fell between two samples, so the trace stood 1.13 div tall, and not 1.19 div."
  chosen = turned(chosen, :time, chosen.time_step - 1)
  expect told(supply, chosen, :peak_to_peak) == ""
}

test "an error is never rounded into the wrong verdict" {
  errors = [500_000, 476_191, 476_100, 600_000].map(peak => {
    source = Source { signal: shapes.sine(millisecond, peak), probe: :x1 }
    trace = swept(source, scales(volt, millisecond))
    error_of(judge(trace, :peak_to_peak, Cursors { a: 0, b: 100 }) else panic("they're apart"))
  })

  expect errors == [
    "Spot on.",
    "That's 5.0% high, and 5% is allowed.",
    "That's just over 5.0% high, and 5% is allowed.",
    "That's 16.7% low, and 5% is allowed.",
  ]
}

test "samples that are barely too far apart aren't said to be just what's needed" {
  note = shapes.plucked_note(3995 * microsecond, 2 * volt)
  expect told(note, scales(volt, 5 * millisecond), :peak_to_peak)
    == "Time/div at 5 ms. Samples came 200 µs apart, but detail that lasts 2.00 ms needs them a little closer."
}

test "however nearly a trace has enough samples, it isn't told to take the ones that it did" {
  chosen = Settings { ..scales(volt, millisecond), time_step: each(3..=17) }
  enough = 10 * chosen.sample_interval()
  said = told(shapes.sine(enough - each(1, enough / 400, enough / 20), volt), chosen, :peak_to_peak)
  taken = seconds(chosen.sample_interval())
  expect said.contains("Samples came {marking(taken)} apart") and not said.ends_with(" {taken}.")
}

test "the counted cycles are explained together" {
  told_of_count = [(2, 90), (5, 500), (20, 150)].map(((cycles, period)) => {
    chosen = Settings { ..scales(volt, 200 * microsecond), cycles }
    told(shapes.sine(period * microsecond, volt), chosen, :frequency)
  })

  expect told_of_count == [
    "Time/div at 200 µs. What you had to time was only 0.90 div wide, which is too little to read.",
    "Time/div at 200 µs. The sweep lasted only 2 ms, and ended too soon to show it all.",
    "Cycles at 20. The sweep lasted only 2 ms, too short for that many cycles, and a slower one would be undersampled.",
  ]
}
