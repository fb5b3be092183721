import ./controls { turned }
import ./settings { scales }
import ./shapes
import ./signal { microsecond, millivolt, second, volt }

// This is 1 kHz, with peaks at 2 V. At 100 µs a division, one cycle fills the screen.
fn tone(probe: Probe = :x1) -> Source {
  Source { signal: shapes.sine(millisecond, 2 * volt), probe }
}

pub fn swept(source: Source, settings: Settings, armed_at: Int = 777_777) -> Trace {
  sweep(source, settings, armed_at) else panic("the scope should have swept")
}

fn range_of(trace: Trace) -> (Int?, Int?) { (trace.heights.min(), trace.heights.max()) }

test "the trace follows the signal through the scales and the position" {
  trace = swept(tone(), Settings { ..scales(volt, 100 * microsecond), position: 5 })
  at_grid_lines = List.filled_by(11, line => trace.heights[10 + 25 * line])

  // 200 sin 36° is 117.56, and the straight line between two corners passes just under 117.5.
  expect at_grid_lines == [50, 167, 240, 240, 167, 50, -67, -140, -140, -67, 50]
}

test "a ×10 probe shrinks the trace, whatever the multiplier says" {
  settings = Settings { ..scales(volt, 100 * microsecond), multiplier: each(:x1, :x10) }
  expect range_of(swept(tone(:x10), settings)) == (-20, 20)
}

test "a signal that's too tall is cut off flat" {
  trace = swept(tone(), scales(200 * millivolt, 100 * microsecond))
  expect trace.heights[30..110].all(height => height == 400)
  expect trace.heights[155..235].all(height => height == -400)
}

test "AC coupling takes away the steady voltage, and leaves the ripple" {
  signal = shapes.rippling_supply(10 * millisecond, 12 * volt, 80 * millivolt)
  supply = Source { signal, probe: :x1 }
  settings = scales(20 * millivolt, 2 * millisecond)
  expect range_of(swept(supply, settings)) == (400, 400)

  // The ripple's mean is 53.4% of the way up it, and its lowest sample is 0.8% of the way up.
  trace =
    swept(supply, Settings { ..settings, coupling: :ac, level: volt }, armed_at: 20 * microsecond)
  expect range_of(trace) == (-210, 186)
}

test "a fast signal that's sampled slowly draws a false slow wave" {
  // Samples 40 µs apart each fall a fiftieth of a cycle further round, so 25.5 kHz looks like 500
  // Hz.
  settings = scales(volt, millisecond)
  fast = swept(Source { signal: shapes.sine(39_216, 2 * volt), probe: :x1 }, settings)
  slow = swept(Source { signal: shapes.sine(2 * millisecond, 2 * volt), probe: :x1 }, settings)
  for i, height in fast.heights { expect (height - slow.heights[i]).abs() <= 4 }
}

test "a triggered sweep starts on the level's marker, and heads the chosen way" (armed_at: u32) {
  var settings = Settings { ..scales(100 * millivolt, 100 * microsecond), position: -7 }
  settings.slope = each(:rising, :falling)
  settings = turned(settings, :level, each(-15, 0, 12))
  trace = swept(tone(:x10), settings, armed_at)
  expect trace.is_triggered and trace.heights[10] == settings.level_height()
  expect (trace.heights[11] > trace.heights[9]) == (settings.slope == :rising)
  expect trace.heights == swept(tone(:x10), settings, 0).heights
}

test "with no crossing, Auto sweeps anyway and Normal doesn't" {
  settings = Settings { ..scales(volt, 100 * microsecond), level: 3 * volt }
  trace = swept(tone(), settings, armed_at: 123)
  expect not trace.is_triggered and trace.start == 123
  expect sweep(tone(), Settings { ..settings, mode: :normal }, 123) is none
}

test "Auto gives up on a rare glitch after 50 ms, and Normal waits for it" {
  line = Source { signal: shapes.pulse(second, 4 * microsecond, 3 * volt, volt), probe: :x1 }
  settings = Settings { ..scales(volt, microsecond), level: 2 * volt, slope: :falling }
  expect not swept(line, settings, armed_at: 950 * millisecond - 1).is_triggered
  expect swept(line, settings, armed_at: 950 * millisecond).start == second
  expect swept(line, Settings { ..settings, mode: :normal }).start == second
}

test "Delay slides the sweep along the signal, from the trigger or else from the arming" {
  settings = Settings { ..scales(volt, 100 * microsecond), level: each(0, 3 * volt) }
  plain = swept(tone(), settings)
  early = swept(tone(), Settings { ..settings, delay: :before(4) })
  late = swept(tone(), Settings { ..settings, delay: :after(300 * microsecond) })
  expect early.heights[50..] == plain.heights[..211] and late.heights[..186] == plain.heights[75..]
}
