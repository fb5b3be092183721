import ./settings { Settings, scales }
import ./shapes
import ./signal { microsecond, millisecond, millivolt, volt }
import ./trace { Source, swept }

// Measures a sine that's 4 V from peak to peak.
fn measured(period: Int, settings: Settings, quantity: Quantity, gap: Int) -> Verdict {
  trace = swept(Source { signal: shapes.sine(period, 2 * volt), probe: :x1 }, settings)
  judge(trace, quantity, Cursors { a: -20, b: gap - 20 }) else panic("the cursors are apart")
}

test "an answer may be up to 5% out" {
  settings = scales(volt, 200 * microsecond)
  grades =
    [379, 380, 420, 421].map(gap => measured(millisecond, settings, :peak_to_peak, gap).grade)
  expect grades == [:misread, :trusted, :trusted, :misread]
}

test "the exact frequency is flagged if the trace is clipped" {
  verdict = measured(millisecond, scales(200 * millivolt, 200 * microsecond), :frequency, 500)
  expect (verdict.answer, verdict.truth) == (1_000_000, 1_000_000)
  expect verdict.grade == :flagged and verdict.flaws == [:clipped]
}

test "a false slow wave has the right height and the wrong frequency, and neither is trusted" {
  settings = scales(volt, millisecond)
  height = measured(39_216, settings, :peak_to_peak, 400)
  expect height.grade == :flagged and height.flaws == [:undersampled]

  frequency = measured(39_216, settings, :frequency, 200)
  expect (frequency.answer, frequency.truth) == (500_000, 25_499_796)
  expect frequency.grade == :misled
}

test "a wrong number from a clipped trace is blamed on the trace, and not on the cursors" {
  verdict = measured(millisecond, scales(200 * millivolt, 200 * microsecond), :peak_to_peak, 400)
  expect (verdict.answer, verdict.truth) == (800 * millivolt, 4 * volt)
  expect verdict.grade == :misled and verdict.flaws == [:clipped]
}
