import ./settings { Cycles, Settings, scales }
import ./shapes
import ./signal { Corner, Pulse, Signal, microsecond, millisecond, millivolt, volt }
import ./trace { Source, swept }

fn flaws_in(signal: Signal, settings: Settings, quantity: Quantity) -> List<Flaw> {
  flaws_of(swept(Source { signal, probe: :x1 }, settings), quantity)
}

const usual = scales(volt, 200 * microsecond)

test "a trace may touch the edge of the screen, but not go past it" {
  quantity = each(Quantity.frequency, Quantity.peak_to_peak)
  tall = shapes.sine(960 * microsecond, 4 * volt)
  expect flaws_in(tall, usual, quantity) == []
  expect flaws_in(tall, Settings { ..usual, position: each(-1, 1) }, quantity) == [:clipped]
}

test "a cycle needs ten samples, and a division if it's to be timed" {
  expect flaws_in(shapes.sine(79_999, volt), usual, :frequency) == [:undersampled]
  expect flaws_in(shapes.sine(79_999, volt), usual, :peak_to_peak) == [:undersampled]
  expect flaws_in(shapes.sine(199_999, volt), usual, :frequency) == [:too_narrow]
  expect flaws_in(shapes.sine(200_000, volt), usual, :frequency) == []

  // Ten samples fall 4.9% short if they start at 0°, and land on both peaks if they start at 18°.
  barely = shapes.sine(80_000, volt)
  expect flaws_in(barely, usual, :peak_to_peak) == [:missed_peak]
  expect flaws_in(barely, Settings { ..usual, level: 309 * millivolt }, :peak_to_peak) == []
}

test "a signal has to be a division tall" {
  expect flaws_in(shapes.sine(millisecond, 490 * millivolt), usual, :frequency) == [:too_flat]
  expect flaws_in(shapes.sine(millisecond, 500 * millivolt), usual, :frequency) == []
}

test "a wrong multiplier spoils a voltage, and not a time" {
  settings = Settings { ..usual, multiplier: :x10 }
  expect flaws_in(shapes.sine(millisecond, volt), settings, :peak_to_peak) == [:wrong_multiplier]
  expect flaws_in(shapes.sine(millisecond, volt), settings, :frequency) == []
}

test "a trace that rolls is flagged" {
  settings = Settings { ..usual, level: 2 * volt }
  expect flaws_in(shapes.sine(millisecond, volt), settings, :frequency) == [:untriggered]
}

test "part of a cycle can show both peaks, but not the frequency" {
  expect flaws_in(shapes.sine(2500 * microsecond, volt), usual, :frequency) == [:out_of_view]
  expect flaws_in(shapes.sine(2500 * microsecond, volt), usual, :peak_to_peak) == []
  expect flaws_in(shapes.sine(3 * millisecond, volt), usual, :peak_to_peak) == [:out_of_view]
}

// The sweep and its strip run from −80 µs to 2 ms, and the real peaks, at ±1 V, come long after.
fn showing(top: Int, bottom: Int) -> List<Flaw> {
  corners = [(0, 0), (2000, top), (3000, volt), (6000, -volt), (9920, bottom)].map(
    ((time, voltage)) => Corner { time: time * microsecond, voltage }
  )
  flaws_in(Signal(corners, 10 * millisecond, millisecond), usual, :peak_to_peak)
}

test "a sweep may be exactly 1% short of the top and of the bottom, and no more" {
  near = 980 * millivolt
  expect showing(near, -near) == []
  expect showing(near - 1, -near) == [:out_of_view] and showing(near, 1 - near) == [:out_of_view]
}

test "a sweep that starts at the end of a pulse doesn't show its width" {
  servo = shapes.pulse(20 * millisecond, millisecond, -volt, volt)
  expect flaws_in(servo, usual, :width) == []
  expect flaws_in(servo, Settings { ..usual, slope: :falling }, :width) == [:out_of_view]
}

// A wave from −1 V to 0.94 V, whose spike up to `peak` falls between two samples.
fn spiked(peak: Int) -> Signal {
  top = 940 * millivolt
  corners = [(0, 0), (80, top), (82, top), (84, peak), (86, top), (400, -volt), (800, -volt)].map(
    ((time, voltage)) => Corner { time: time * microsecond, voltage }
  )
  Signal(corners, millisecond, millisecond)
}

test "a trace may be exactly 3% short, and no more" {
  expect flaws_in(spiked(volt), usual, :peak_to_peak) == []
  expect flaws_in(spiked(volt + 1), usual, :peak_to_peak) == [:missed_peak]
  expect flaws_in(spiked(volt + 1), usual, :frequency) == []
}

test "a missed peak gives way to any flaw that would explain the trace's height" {
  found = [
    Settings { ..usual, position: 35 },
    scales(5 * volt, 200 * microsecond),
    Settings { ..usual, level: 3 * volt },
    scales(volt, 5 * millisecond),
    scales(volt, 20 * microsecond),
    Settings { ..usual, multiplier: :x10 },
  ].map(chosen => flaws_in(spiked(2 * volt), chosen, :peak_to_peak))

  expect found == [
    [:clipped],
    [:too_flat],
    [:untriggered],
    [:undersampled],
    [:out_of_view],
    [:wrong_multiplier, :missed_peak],
  ]
}

// A pulse at the trigger and a later one that's asked for, in microseconds. A sample comes every 8.
fn pair(first_width: Int, start: Int, width: Int) -> List<Flaw> {
  pulses = [(0, first_width), (start, width)].map(it => Pulse {
    start: it.0 * microsecond,
    width: it.1 * microsecond,
  })

  chosen = Settings { ..usual, level: volt, holdoff_ms: 5 }
  source = Source { signal: shapes.burst(20 * millisecond, pulses, 1, 2 * volt), probe: :x1 }
  flaws_of(swept(source, chosen, armed_at: 10 * millisecond), :width)
}

test "a burst's sampling goes by its narrowest pulse, and its size and view by the asked one" {
  expect pair(80, 1000, 200) == [] and pair(79, 1000, 200) == [:undersampled]
  expect pair(400, 1000, 199) == [:too_narrow]
  expect pair(400, 1800, 200) == [] and pair(400, 1801, 200) == [:out_of_view]
}

// A division lasts 200 µs, and with the dim strip, the sweep lasts 2.08 ms.
fn counted(cycles: Cycles, period: Int) -> List<Flaw> {
  flaws_in(shapes.sine(period, volt), Settings { ..usual, cycles }, :frequency)
}

test "the counted cycles together have to be a division wide, and all in view" {
  expect counted(2, 99_999) == [:too_narrow] and counted(2, 100_000) == []
  expect counted(5, 416_000) == [] and counted(5, 416_001) == [:out_of_view]
}

test "however many are counted, each cycle needs ten samples" {
  expect counted(20, 79_999) == [:undersampled] and counted(20, 80_000) == []
}
